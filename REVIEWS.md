# Reviews

## 2027-01-09, at 830d6e0

### What I tried
All of it was on the built program, which is called `pace` here. These found nothing:
- About 1,200 random tables against a model of my own, with pages from 64 bytes to 2 MiB, long ties,
  odd text and the extreme integers. The scans mixed every method and option, and paged by bookmark.
- 1,200 files that were cut short, added to, or had a bit or a page changed, and 80 inserts with a
  kill at a random time.
- Inserts, analyzes and scans at once, a table inside another, a table or a bookmark behind a link,
  a scan piped into its own table, closed standard streams, and odd CSV and arguments.
- Time and memory on 2,000,000 rows, with the smallest and largest pages and `--memory 0`.

### Bug 1: an insert destroys another table that takes its folder's name, and exits with 0
    pace create t id:int name:text --index id
    printf 'id,name\n1,old\n' | pace insert t
    (printf 'id,name\n2,late\n'; sleep 2) | pace insert t &
    sleep 1; mv t t.old
    pace create t id:int name:text --index id
    printf 'id,name\n10,new\n11,newer\n' | pace insert t
    wait; pace scan t id

**The right answer** has rows 10 and 11. Their insert succeeded, and by README.md they're "saved for
good". The slow insert should either put row 2 in one of the tables or fail, and harm neither.

**What it did:** every command exited with 0, and each method prints rows 1 and 2 for `t`. Rows 10
and 11 are in no file. Row 1 was never inserted into this table, and `t.old` still has it too.

The same happens if the table is reached through a link that's switched, and it needs no slow pipe.
I made an empty `v1`, a `v2` with 30,000 of the demo's media, and a link `cur` to `v1`. Half a
second into `demo/rows.sh media 1 2000000 | pace insert cur`, I ran `ln -sfn v2 cur`. The insert
printed "inserted 2,000,000 rows" and exited with 0. Then `v1` had no rows, and `v2` had lost its
catalog and its index, and was refused as damaged.

README.md rules out copying a backup during an insert, but nothing is copied here.

### Bug 2: with `--value`, the smooth scan goes over both of the ceilings on a screen's cost
Every value below is one that a row has, so the exception in NOTES.md doesn't apply. The rows are
right, and the tables have the columns and indexes of test/paging.sh.

On the 1,000,000 places, with 715 values:

    pace compare places visits $(seq -f --value=%g 0 140 99999) --sorted --where 'id<0' --limit 20

**The right answer** is at most 17,955, since NOTES.md and README.md allow three times the table
scan's 5,985 if no row passes. **It cost** 24,360, which is 4.1 times. With 500 values (a step of
200) it's 3.3 times, and `--descending` is much the same. On the media, 3,000 values of `bytes` cost
3.2 times.

On the 2,000,000 media, inserted as the first 1,950,000 and then the rest, with 22 values:

    pace compare media bytes $(awk -F, 'NR % 90000 == 0 { print "--value=" $5 }' media.csv) \
      --descending --limit 20

**The right answer** is at most 1,000, "for any screen without conditions". **It cost** 1,028. On
media that were inserted at once, I saw no more than 720.

### For the owner to decide
I tried each of these, and each could hurt a user. README.md or NOTES.md names all but the first.
1. **A snapshot made of hard links isn't a backup.** After `cp -al t snapshot`, I inserted 20,000
   rows into `t`, and then just a header into `snapshot`. That exited with 0, and cut those rows off
   `t`, which is now refused as damaged. Should an insert refuse a rows.pace that's shared, or
   should README.md warn of it?
2. **An access list can turn into wider access.** I gave a table's files mode 600 and a list that
   lets one more user read them. The next indexes-N.pace and statistics.pace had mode 640 and no
   list. So the whole group, which was kept out, can read the keys, and that user can't. README.md
   doesn't promise access lists, but rule 8 in NOTES.md has no such exception.
3. **Files that are copied in by hand lose rows with no warning.** With an earlier catalog put back,
   a scan left out the later 1,000 rows, and the next insert destroyed them. With the rows.pace of a
   copy that had since had other rows, the table scan printed none of 500 matches. None of these
   gave an error.
4. **A bookmark shows a private table's key.** With the table's files at mode 600, a new bookmark
   had mode 644, and base64 gives back the row's title from it.
5. **A mistyped condition on text gives a wrong list, and no error.** `--where 'name<>ab'` means
   less than `>ab`, and `--where 'name==ab'` means equal to `=ab`. Both printed no rows and exited
   with 0, on a table that has `ab` and four other names.

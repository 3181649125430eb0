# Reviews

## 2027-01-09, at 830d6e0

### What I tried
All of it was on the built program, which is called `pace` here. These found nothing:
- About 1,200 random tables against a model of my own, with pages from 64 bytes to 2 MiB, long ties,
  odd text and the extreme integers. The scans mixed every method and option, and paged by bookmark.
- 1,200 files that were cut short, added to, or had a bit or a page changed, and 80 inserts with a
  kill at a random time.
- Inserts, analyzes and scans at once, a table inside another, a table or a bookmark behind a link,
  a scan piped into its own table, closed standard streams, and odd CSV and arguments.
- Time and memory on 2,000,000 rows, with the smallest and largest pages and `--memory 0`.

### Bug 1: an insert destroys another table that takes its folder's name, and exits with 0
    pace create t id:int name:text --index id
    printf 'id,name\n1,old\n' | pace insert t
    (printf 'id,name\n2,late\n'; sleep 2) | pace insert t &
    sleep 1; mv t t.old
    pace create t id:int name:text --index id
    printf 'id,name\n10,new\n11,newer\n' | pace insert t
    wait; pace scan t id

**The right answer** has rows 10 and 11. Their insert succeeded, and by README.md they're "saved for
good". The slow insert should either put row 2 in one of the tables or fail, and harm neither.

**What it did:** every command exited with 0, and each method prints rows 1 and 2 for `t`. Rows 10
and 11 are in no file. Row 1 was never inserted into this table, and `t.old` still has it too.

The same happens if the table is reached through a link that's switched, and it needs no slow pipe.
I made an empty `v1`, a `v2` with 30,000 of the demo's media, and a link `cur` to `v1`. Half a
second into `demo/rows.sh media 1 2000000 | pace insert cur`, I ran `ln -sfn v2 cur`. The insert
printed "inserted 2,000,000 rows" and exited with 0. Then `v1` had no rows, and `v2` had lost its
catalog and its index, and was refused as damaged.

README.md rules out copying a backup during an insert, but nothing is copied here.

### Bug 2: with `--value`, the smooth scan goes over both of the ceilings on a screen's cost
Every value below is one that a row has, so the exception in NOTES.md doesn't apply. The rows are
right, and the tables have the columns and indexes of test/paging.sh.

On the 1,000,000 places, with 715 values:

    pace compare places visits $(seq -f --value=%g 0 140 99999) --sorted --where 'id<0' --limit 20

**The right answer** is at most 17,955, since NOTES.md and README.md allow three times the table
scan's 5,985 if no row passes. **It cost** 24,360, which is 4.1 times. With 500 values (a step of
200) it's 3.3 times, and `--descending` is much the same. On the media, 3,000 values of `bytes` cost
3.2 times.

On the 2,000,000 media, inserted as the first 1,950,000 and then the rest, with 22 values:

    pace compare media bytes $(awk -F, 'NR % 90000 == 0 { print "--value=" $5 }' media.csv) \
      --descending --limit 20

**The right answer** is at most 1,000, "for any screen without conditions". **It cost** 1,028. On
media that were inserted at once, I saw no more than 720.

### For the owner to decide
I tried each of these, and each could hurt a user. README.md or NOTES.md names all but the first.
1. **A snapshot made of hard links isn't a backup.** After `cp -al t snapshot`, I inserted 20,000
   rows into `t`, and then just a header into `snapshot`. That exited with 0, and cut those rows off
   `t`, which is now refused as damaged. Should an insert refuse a rows.pace that's shared, or
   should README.md warn of it?
2. **An access list can turn into wider access.** I gave a table's files mode 600 and a list that
   lets one more user read them. The next indexes-N.pace and statistics.pace had mode 640 and no
   list. So the whole group, which was kept out, can read the keys, and that user can't. README.md
   doesn't promise access lists, but rule 8 in NOTES.md has no such exception.
3. **Files that are copied in by hand lose rows with no warning.** With an earlier catalog put back,
   a scan left out the later 1,000 rows, and the next insert destroyed them. With the rows.pace of a
   copy that had since had other rows, the table scan printed none of 500 matches. None of these
   gave an error.
4. **A bookmark shows a private table's key.** With the table's files at mode 600, a new bookmark
   had mode 644, and base64 gives back the row's title from it.
5. **A mistyped condition on text gives a wrong list, and no error.** `--where 'name<>ab'` means
   less than `>ab`, and `--where 'name==ab'` means equal to `=ab`. Both printed no rows and exited
   with 0, on a table that has `ab` and four other names.

## 2027-01-09, a second review, at 4947024

The code hasn't changed since the review above, so its two bugs still stand.

### What I tried
I looked where that review didn't, again on the built program. These found nothing:
- Over 5,000 inserts and scans with a bookmark, each with one system call made to fail, or a signal
  sent at it, by strace. No exit code misled about the rows, and no mark passed an unprinted row.
- Ctrl-C on a pipeline into an insert, a reset connection, pipes, sockets and terminals that don't
  block, a stalled reader, few file descriptors, and odd folder names, `$TMPDIR` and `STET_CORES`.
- Tables written by four earlier releases, built from the history, and then paged through and grown.
- About 19,000 searches on 1,900 random tables of up to 150,000 rows, on 1 to 8 cores. The rows
  matched my model. The runs didn't change with the memory, the cores or a condition that every row
  passes. Without `--value`, or with just one, the runs and guess were those of the last release.
- The pages that `compare` counts, against the bytes that `scan` really reads and spills.
- Keys of up to 16 MB, long shared prefixes, and 20,000,000 narrow rows. No command took over 15 s.
- 16,000 ranges of the places' visits, where the smooth scan cost at most 1.5 times the better one.

### Bug 1: an insert wipes whatever file rows.pace links to, even another user's, and exits with 0
README.md provides for root inserting into a user's table. That user can then have root empty any
file on the machine, by making rows.pace a link. As root, with user 1234's link set up for them:

    mkdir -m 700 private; echo precious > private/notes
    pace create theirs id:int --index id
    ln -sf ../private/notes theirs/rows.pace; chown -hR 1234:1234 theirs
    printf 'id\n1\n' | pace insert theirs
    wc -c private/notes

**The right answer** leaves private/notes as it was. User 1234 can't even read it, and it's no part
of any table. With such a link in place of statistics.pace, `analyze` exits with 1 and harms
nothing.

**What it did:** it printed "inserted 1 row" and exited with 0, and private/notes had 0 bytes. With
the link on the rows.pace of root's own table in private/, an insert of just a header wiped that
table's 100,000 rows.

This needs no race, unlike bug 1 above. README.md says that its proofs assume no two tables share a
rows.pace, and that files copied in by hand can harm that table. Neither covers other files.

### Bug 2: a screen where no row passes costs over three table scans, without `--value` too
On the 2,000,000 media, inserted at once as in test/paging.sh:

    pace compare media album --descending --to 4966 --where 'id<0' --limit 20 --memory 0

**The right answer** is at most 38,991, which is three times the table scan's 12,997. NOTES.md makes
no exception for a range or for little memory, and test/paging.sh holds `--memory 0` to it.

**It cost** 40,573, which is 3.1 times, and 40,474 with `--memory 1000000`. It read 4,611 index
pages, where most nearby ranges take under 800. With the default memory it cost 36,833, so that's
within the ceiling, but over README.md's "worst seen" of 2.6. It's rare, and the rows are right.
A cure for bug 2 above that only deals with `--value` would leave this one.

### Bug 3: a value that isn't UTF-8 is taken for some other text, with no error
This is "café" from a caller that uses Latin-1, in bash:

    pace create u id:int name:text --index name
    printf 'id,name\n1,café\n2,cafe\n3,caf한\n' | pace insert u
    pace scan u name --value $'caf\xe9'
    pace scan u name --to $'caf\xe9' --sorted

**The right answer** is to exit with 2 and print nothing. By NOTES.md, text is UTF-8, and that's
what a bad value gets. An insert does refuse these same bytes.

**What it did:** both exited with 0. The first printed just the header. The second printed all three
rows, though by its bytes row 3 comes after the value. `--from` and `--where` accept it too. So does
`create` in a column's name, which `scan` then prints with U+10FEE9 in place of that byte.

### Bug 4: `compare --limit 0` accepts a column with no index
With the table above, `pace compare u id --limit 0` **should** exit with 1, since by NOTES.md
`compare` refuses such a column. **It printed** a cost of 0 for each method, and exited with 0.

### For the owner to decide
1. **One unclosed quote takes memory by the size of the input.** With `"Untitled` as a title on line
   3 of a 940 MB file, the insert took 3.5 GB before it named that line. Sound inserts of up to
   20,000,000 short rows took 50 to 125 MB. Should it give up once a row can't fit in a page?
2. **The largest pages can take more than the "60 to 230 MB" in NOTES.md.** An unsorted scan of
   20,000,000 rows of one integer took 290 MB, and a sorted scan of 40 rows with 16 MB keys took
   1.2 GB. The demo's media stayed within it. Is that figure a promise?

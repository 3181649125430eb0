# Notes

## Open questions about the spec
None.

## Rules that must always hold
1. I get every row that matches exactly once, and no other row.
2. If I ask for sorted output, I get it in index order, or in exactly the reverse with
   `--descending`, however little memory I allow.
3. The scan that changes pace never reads a table page twice, whatever the options.
4. Its runs grow or shrink only because of the matches that it has seen. Wrong statistics can't
   slow it down.
5. An insert is kept whole or not at all, and once it has succeeded, no crash loses it.
6. A damaged file gives me an error, and never wrong rows. That stops short of the files copied in
   by hand that README.md lists.
7. If an insert exits with 1 or 2, I can run it again and get each of its rows once.
8. No insert or analyze shows my rows or keys to someone whom the table's files kept out.
9. If I page to the end of a list, I get each matching row that was there when I began exactly once,
   in order, whatever is inserted meanwhile.
10. A bookmark never moves past a matching row that wasn't printed, even if the scan fails or is
    killed.

## Other rules
- A single index lookup reads one page and keeps every match on it, from the first lookup on.
- Only the scan that changes pace never reads a table page twice. The plain index scan is the
  yardstick, and reads a page again whenever the index comes back to it.
- Among equal keys, index order is the order in which the rows were inserted.
- The costs that `compare` prints are measurements, so they follow the engine. Tuning may change
  its index pages, spill pages, seeks and costs, but not its rows, table pages or runs.
- The smooth scan isn't promised to stay within twice the cost of a plain scan. The rule for the run
  length stays, and so do the ceilings in test/bursts.sh.
- `--from` and `--to` are both included, and either may be left out.
- With `--value`, a row is in the range if its cell equals one of the values. Their order and any
  repeats make no difference, and a single one gives the rows, runs and guess of `--from V --to V`.
- A value is read as `--from`'s is, whole and untrimmed, and no row need have it. A bad one, or
  `--value` with `--from` or `--to`, exits with 2 and prints nothing.
- Integers have 64 bits. Text is UTF-8, and compares by its bytes. There are no nulls.
- Without `--sorted`, rows come in no promised order, and `--limit` gives any that many of them.
- `--descending` and `--bookmark` imply `--sorted`. In either direction `--from` is the least value,
  and `--limit` counts from the top of the list.
- A row matches if it's in the range and passes every `--where`, and `--limit` counts only those.
- A condition's operator is the longest that fits at its first `=`, `!`, `<` or `>`, and all the
  rest is the value, untrimmed. So a column with one of those in its name can't have a condition.
  An unknown column, a missing operator or a bad value exits with 2, and prints nothing.
- A row in the range that fails a condition still counts as a match for the run length, and in
  `--runs`. One that isn't after the bookmark doesn't. A condition that every row passes changes no
  run.
- With `--sorted` and `--limit`, only the rows within the limit count as matches for the run length.
  That reaches further along the index as rows fail, by the rule in README.md.
- A bookmark is a place in the order, and never expires. The range or values, conditions, limit,
  memory and method may change between screens. A row that's inserted meanwhile appears if it's
  after the mark.
- A bookmark's file that's missing or has no bytes starts the list at its top. A mark may have a
  line end or none. Anything else is damaged, even a blank line.
- A mark that's damaged, or from another table, column or direction, exits with 1, prints nothing,
  and names its file. README.md says how far tables are told apart.
- `scan` replaces the mark once all its output is written, unless it printed no row. If it can't, it
  exits with 1 and the file stays as it was. If the last sync fails, it puts the old mark back. If
  it can't do that either, the new one stands and it exits with 0. `compare` never writes a mark.
- Scans that share a bookmark's file don't wait for each other, so they may print the same screen.
- With `--limit 20`, on the demo's 2,000,000 media and 1,000,000 places, the smooth scan costs at
  most 1,000 for any screen without conditions, 4,000 for the newest photos in album 8, and three
  times the table scan if no row passes. A value that no row has may add a lookup to that.
- On those media, inserted at once, the smooth scan reads at most 20 index pages for albums 8 and
  4000.
- With or without conditions, the sorted smooth scan stops with an error if the index reaches an
  entry whose row it hasn't found, with that key and in that place.
- A run stops short at pages that have been read. If it's dense, the run length grows to twice the
  pages that it did read, or else stays as it is.
- If `--limit` ends the scan inside a run, `--runs` shows the pages that were read by then, and the
  matches up to the page where it ended.
- A second match on the page that the index pointed to, or one that's been seen within eight pages
  of the run, counts as one more page with a match.
- The smooth and index scans refuse a column with no index, and so does `compare`.
- An insert's header names every column once, in any order. Blank lines are skipped, and one bad
  row rejects the whole insert.
- An insert that's rejected or interrupted keeps its space in rows.pace until the next insert.
- Inserts into one table wait for each other. Scans never wait, and see the table as it was when
  they began.
- Statistics only change on `analyze`. If they're damaged, `compare` fails until the next one.
  Their guess only goes by the range or the values, and by the first 256 bytes of a key.
- In `compare`, a read or write is a seek unless it starts where the last one in that file ended.
  Each spill counts as a file of its own, and its pages count once when they're written and once
  when they're read. Opening the table and checking a bookmark are free.
- A descending walk reads up to 256 KiB of the index ahead, to save seeks, and keeps about 1 MB for
  it. `compare` counts those pages even if the scan ends before it needs them.
- After small inserts, an index has a second tree for the latest rows, and `compare` counts the
  pages and seeks of both.
- `--memory` covers the held rows. Each spill keeps up to one more page in memory, so a
  very small one isn't written at all. The matches in the stretch of table that's being read, up to
  2 MiB or one page, only count as held once the scan goes on to read more.
- With conditions, the sorted smooth scan also keeps the key and place of each row that fails before
  its turn. Those get 1 MiB, and what the held rows leave of `--memory`. Beyond that they spill,
  which `compare` counts.
- Sorting takes about 4 MB for each core beyond `--memory`. With less than 256 KiB of `--memory`, a
  sorted scan keeps to one core and smaller buffers. The sorted smooth scan also keeps up to about
  1 MiB of index entries, to compare the held rows with. Every scan takes a few pages for each core
  too, which comes to 60 to 230 MB with the largest pages.
- Rows, indexes or a catalog from another table count as damaged, once a page is read that doesn't
  belong with the catalog. Beyond that, a table needn't be safe from files that are copied into its
  folder by hand, and the format isn't to change for them.
- An insert fails, and changes nothing, if the catalog counts pages in rows.pace and none of them
  belongs with it. One sound page is enough for it to go on.
- An indexes-N.pace that an earlier release wrote isn't tied to its table. The next insert replaces
  it, unless there's still no row after those N.
- Earlier releases refuse a table that this one has created or inserted into, as damaged.
- Apart from an insert's 3, the exit code is 2 for a mistake in the command line, and 1 for any
  other failure. A scan that fails may already have printed some rows. `scan` and `compare` end
  quietly with 141 if their reader goes away, and `--help` exits with 101 if it can't be printed.
- An `insert` or `analyze` that has saved its change, and can't print that, says so on standard
  error. The insert exits with 3, even if it had no rows, and `analyze` with 1.
- An insert can't tell whether its rows are in if the catalog's rename fails with an I/O error. If
  that's refused for another reason, such as a full disk, it exits with 1.
- If catalog.pace or statistics.pace is a link, the file that it leads to is replaced. That has to
  exist, inside the table's folder.
- An indexes-N.pace that a failed insert left isn't part of the table. So one that takes its name
  counts as new, and gets the permissions of rows.pace.
- A new file's permissions are those that rows.pace has when the command starts to write that file.
- Unless root runs the command, a new or replaced file belongs to the user who ran it. The table's
  owner then has the rights of its group, or of everyone else.
- If a replaced file can't keep its permissions, the command exits with 1 and changes nothing. It
  may lose a group that has the same rights as everyone else.
- Only root can replace a read-only statistics.pace. So if rows.pace is read-only, others can
  analyze the table once, and then have to remove that file or make it writable.

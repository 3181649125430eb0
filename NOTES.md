# Notes

## Open questions about the spec
- **What is a "single index lookup"?** A lookup that took only its own row would have to read that
  page again for the page's other matches, which the spec forbids. So a lookup reads one page and
  keeps every match on it, from the first lookup on.
- **Does "no table page is read twice" bind the plain index scan?** It's taken to be a rule of the
  scan that changes pace. The plain index scan is the yardstick, and reads a page again whenever
  the index comes back to it.
- **What is index order among equal keys?** The order in which the rows were inserted.

## Rules that must always hold
1. I get every row that matches exactly once, and no other row.
2. If I ask for sorted output, I get it in index order, however little memory I allow.
3. The scan that changes pace never reads a table page twice.
4. Its runs grow or shrink only because of the matches that it has seen. Wrong statistics can't
   slow it down.
5. An insert is kept whole or not at all, and once it has succeeded, no crash loses it.
6. A damaged file gives me an error, and never wrong rows.

# Notes

## Open questions about the spec
- **How do overlapping corrections compose?** Taken as: a correction states which row a sensor was
  really on, and where two name the same sensor at the same time, the one entered later wins. It is
  not a further swap on top of the earlier one, so entering a correction twice does no harm.
- **What do the files look like?** The spec doesn't say. Taken as one CSV file for each row and
  month, with a time and an energy on each line. README.md has the format.
- **May someone edit a reading in a corrected file?** Taken as no, since the original could no longer
  be restored. Adding readings at the end is fine.

## Rules that must always hold
1. Every reading belongs to exactly one row: none is lost, doubled or altered.
2. The farm's total for each interval never changes.
3. Two sensors never have the same row at once.
4. Withdrawing all corrections restores the original files exactly.
5. Only the readings that are in the wrong row move, and no other file is rewritten.
6. Connected files change together or not at all, even if the program is killed halfway.

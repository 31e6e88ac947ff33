# Notes

## Rules that must always hold
These hold with any options.
1. Every report is in exactly one outage, or is marked isolated.
2. The order in which the reports arrive never changes the answer. Nor do copies: with `--skip-copies`, a
   valid file prints the same however often its rows are repeated, and the same as it does without the option.
3. Repeat calls about one line count once toward a crowd, and one household alone is never an outage.
4. Where the subscribers that a grouping counts are denser, it never takes fewer lines to make a crowd.
5. In each grouping, crowds that touch are one outage, and crowds that nothing links are never merged.
   Only the steps of `--trace` move a report after that.
6. Equipment is named only if it serves every line in the outage, and nothing nearer does.
7. An outage starts at its first report, and its area covers every line in it.
8. No outage has a silence between its reports that's longer than `--window`, or with `--trace`, longer
   than both `--window` and `--hold`.
9. Taking in follow-ups never changes an outage's start or its equipment, and an outage never takes in one
   that's more than 100 km from its own first report.

## Other rules
README.md has the main rules. These are the finer points that it leaves out.

### Reading
- One bad row stops the run, even a report about an unknown line.
- Headings are matched whatever their case, but names are case-sensitive.
- A name that's empty once its spaces are dropped is refused, and so is equipment that's unknown or upstream
  of itself. A piece has at most one parent, so a ring or a second feed can't be described.
- If a cell is quoted, a space of any kind outside its quotes isn't dropped, and the file is refused.
- The test for ditto marks covers headings too, and looks at a cell before its spaces are dropped. A lone
  carriage return counts as a line break. It's reported before any other mistake in the row's cells.
- With `--skip-copies`, times are compared to the microsecond. If a row has an earlier row's name, and its
  time or line is itself a mistake, the message is the usual one for that mistake.

### Grouping
- Distances are straight lines between points on a spherical earth, so they can be off by about 0.5%.
- 0, 0 is an ordinary place, so lines that an export puts there for want of an address are neighbors.
- The radius and the window include their ends. `--share` and `--agree` are met by exactly that percentage,
  and nothing is rounded.
- A report that's equally near two clusters joins the one nearer in time, then the one with the earlier
  neighbor, and then the one whose neighbor's name sorts first.
- A repeat call shows that its line is still down, so it may link crowds. If one cabinet fails at 9:00 and
  the next at 10:30, repeats at 9:30 and 10:00 can make them one outage.

### Tracing
- Strays leave an outage once. Neither what stays nor the parts that it's cut into are measured against
  `--agree` again, and they need no crowd, so they may have as few as two lines.
- The strays of two outages are never grouped together in step 1, nor with reports that were already
  isolated, nor with a part about one line. Steps 2 and 3 treat such a part like any isolated report.
- The 100 km are measured from an outage's first report, by time and then name, before it takes anything
  in. A follow-up at that same moment may be listed ahead of it. An outage's own lines may be farther away.
- An outage that takes nothing has still had its turn, so no later one takes it in.

### Printing
- An area is a circle around the middle of the outage's lines, each counted once, rounded up to a meter.
- Times print in UTC.
- In the text, a name's control characters and direction marks print as U+FFFD. The JSON keeps them.
- In the text, a report's name that's wider than 40 columns prints in full, but out of line with the rest.

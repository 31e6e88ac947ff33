# Notes

## Open questions for the owner
None.

## Rules that must always hold
Rules 1 to 7 hold with or without `--trace`, and all but 10 to 12 with or without `--skip-copies`.
1. Every report is in exactly one outage, or is marked isolated.
2. The order in which the reports arrive never changes the answer.
3. Repeat calls about one line count once toward a crowd, and one household alone is never an outage.
4. Where the subscribers that a grouping counts are denser, it never takes fewer lines to make a crowd.
5. In each grouping, crowds that touch are one outage, and crowds that nothing links are never merged.
   Only the steps of `--trace` split or join outages after that.
6. Equipment is named only if it serves every line in the outage, and nothing nearer does.
7. An outage starts at its first report, and its area covers every line in it.
8. Without `--trace`, no report is moved after the grouping, and no count of subscribers is printed.
9. Taking in follow-ups never changes an outage's start or its equipment, and an outage never takes in one
   that's more than 100 km from its own first report.
10. With `--skip-copies`, repeating rows of a valid reports file never changes what's printed.
11. On a file with no copies, `--skip-copies` changes nothing.
12. Without `--skip-copies`, a report that's listed twice is refused.
13. No outage has a silence between its reports that's longer than both `--window` and `--hold`.
    Without `--trace`, none is longer than `--window`.

## Other rules
- A report that's equally near two clusters joins the one nearer in time, then the one with the earlier
  neighbor, and then the one whose neighbor's name sorts first.
- A repeat call shows that its line is still down, so it may link crowds. If one cabinet fails at 9:00 and
  the next at 10:30, repeats at 9:30 and 10:00 can make them one outage.
- An outage may have fewer lines than `--min-lines`, and as few as two. Part of its crowd may be nearer to
  another outage, leave as strays, or be cut off by a silence.
- Without `--trace`, an unrelated call from next to an outage joins it. A piece farther up is then named,
  or none, and the start may be too early.
- The radius and the window include their ends.
- Distances are straight lines between points on a spherical earth, so they can be off by about 0.5%.
- An area is a circle around the middle of the outage's lines, each counted once, rounded up to a meter.
- Outages are numbered by their start. Reports are listed by time and then name, and times print in UTC.
- 0, 0 is an ordinary place, so lines that an export puts there for want of an address are neighbors.
- One bad row stops the run, even a report about an unknown line.
- Names are case-sensitive. A name that's empty once its spaces are dropped, or listed twice in
  its own file, is refused, and so is equipment that's unknown or upstream of itself. The one exception is
  a report's copy under `--skip-copies`.
- If a cell is quoted, a space of any kind outside its quotes isn't dropped, and the file is refused.
- Headings are matched whatever their case. A file is refused if a column that's used is missing or is
  there twice, or if a row has more or fewer cells than the header.
- The test for ditto marks covers headings too, and looks at a cell before its spaces are dropped. A lone
  carriage return counts as a line break. It's reported before any other mistake in the row's cells.
- In the text, a name's control characters and direction marks print as U+FFFD. The JSON keeps them.
- In the text, a report's name that's wider than 40 columns prints in full, but out of line with the rest.
- Each piece of equipment has at most one parent, so a ring or a second feed can't be described.

With `--trace`:
- Strays leave an outage once. What stays isn't measured against `--agree` again, and needs no crowd.
  Nor do the parts that it's cut into, and each of those names the nearest equipment of its own lines.
- A part about one line isn't grouped with the strays. Steps 2 and 3 treat it like any isolated report.
- The strays of two outages are never grouped together in step 1, nor with reports that were already isolated.
- The 100 km are measured from an outage's first report, by time and then name, before it takes anything
  in. A follow-up at that same moment may be listed ahead of it. An outage's own lines may be farther away.
- An outage that takes nothing has still had its turn, so no later one takes it in.
- `--agree` and `--share` are met by exactly that percentage, and nothing is rounded.

With `--skip-copies`:
- A copy has an earlier row's report name, time and line. Times are compared as moments, to the microsecond,
  so the offset that they're written with doesn't matter.
- A row with an earlier row's name and another time or line stops the run with exit code 1. If that time or
  line is itself a mistake, the message is the usual one for that mistake.

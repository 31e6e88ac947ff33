# Notes

## Open questions for the owner
- **May one household's repeat calls join two outages?** They may now: a line counts once in each crowd,
  but each of its calls can link crowds. Say that one cabinet fails at 9:00 and the next at 10:30. If a
  line on the first calls again at 9:30 and 10:00, there's one outage from 9:00, and the exchange is named.
  Letting only a line's first call in a run of repeats make links would keep them apart, but could split
  one long outage. src/outages.tests has a case.
- **What do the real exports look like?** The spec gives no format. The command reads three CSV
  files: the equipment, every subscriber's line, and the reports. A report's location is its line's,
  and the density of subscribers is counted from the lines. If an export writes 0, 0 for an unknown
  address, those lines are taken for neighbors. They could be refused, or their reports marked isolated.
- **How big is a crowd?** The spec gives no numbers. The defaults (300 m, 30 minutes, 3 lines, 2% of
  nearby subscribers) are guesses, to be tuned on past outages. Among 1,000 homes, they miss a
  pole that serves fewer than 20.
- **How many calls can one neighborhood make in half an hour?** The spec speaks of a trickle. The time
  grows with the square of that number: 10,000 take 2 seconds, and 40,000 half a minute. Far more would
  need a search that handles a block of reports at a time.
- **Is a cluster of one line an outage?** DBSCAN can leave one, when every other line in a report's
  crowd is nearer to some other cluster. Its reports are marked isolated here, so that nobody is sent
  to shared equipment for one household.
- **May an outage have fewer lines than `--min-lines`?** It may now. It takes a full crowd to form one,
  but a report at the crowd's edge goes to another outage if that's nearer, which can leave as few as
  two lines. Marking those isolated would hide reports that had a full crowd. src/outages.tests has a case.
- **Should one stray call be able to hide the equipment at fault?** Reports are grouped by place and
  time alone, so an unrelated call from next to an outage joins it. As the spec requires, the equipment
  must then serve that line too, so a piece farther up is named, or none, and the start may be too early.
  In test/large.sh, two strays hide an exchange that serves the other 40,000 lines. Making reports
  neighbors only if they share some equipment would avoid that case.
- **Should one bad row stop the run?** It does now, even a report about an unknown line, since that
  report has no location, and leaving it out would break rule 1.

## Rules that must always hold
1. Every report is in exactly one outage, or is marked isolated.
2. The order in which the reports arrive never changes the answer.
3. Repeat calls about one line count once toward a crowd, and one household alone is never an outage.
4. Where subscribers are denser, it never takes fewer lines to make a crowd.
5. Crowds that touch are one outage, and crowds that nothing links are never merged.
6. Equipment is named only if it serves every line in the outage, and nothing nearer does.
7. An outage starts at its first report, and its area covers every line in it.

## Other rules
- A report that's equally near two clusters joins the one nearer in time, then the one with the earlier
  neighbor, and then the one whose neighbor's name sorts first.
- The radius and the window include their ends.
- Distances are straight lines between points on a spherical earth, so they can be off by about 0.5%.
- An area is a circle around the middle of the outage's lines, each counted once, rounded up to a meter.
- Outages are numbered by their start. Reports are listed by time and then name, and times print in UTC.
- Names are case-sensitive, and spaces around them are dropped. A name that's empty, or listed twice in
  its own file, is refused, and so is equipment that's unknown or upstream of itself.
- Headings are matched whatever their case. A file is refused if a column that's used is missing or is
  there twice, or if a row has more or fewer cells than the header.
- In the text, a name's control characters and direction marks print as U+FFFD. The JSON keeps them.
- In the text, a report's name that's wider than 40 columns prints in full, but out of line with the rest.
- Each piece of equipment has at most one parent, so a ring or a second feed can't be described.

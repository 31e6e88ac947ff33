# Notes

## Open questions for the owner
- **What do the real exports look like?** The spec gives no format. The command reads three CSV
  files: the equipment, every subscriber's line, and the reports. A report's location is its line's,
  and the density of subscribers is counted from the lines.
- **How big is a crowd?** The spec gives no numbers. The defaults (300 m, 30 minutes, 3 lines, 2% of
  nearby subscribers) are guesses, to be tuned on past outages.
- **Is a cluster of one line an outage?** DBSCAN can leave one, when every other line in a report's
  crowd is nearer to some other cluster. Its reports are marked isolated here, so that nobody is sent
  to shared equipment for one household.

## Rules that must always hold
1. Every report is in exactly one outage, or is marked isolated.
2. The order in which the reports arrive never changes the answer.
3. Repeat calls about one line count once toward a crowd, and one household alone is never an outage.
4. Where subscribers are denser, it never takes fewer lines to make a crowd.
5. Crowds that touch are one outage, and crowds that nothing links are never merged.
6. Equipment is named only if it serves every line in the outage, and nothing nearer does.
7. An outage starts at its first report, and its area covers every line in it.

# outages

Groups an internet provider's fault reports by place and time, to tell shared outages from isolated
household problems. For each outage it gives the start, the affected area and the nearest equipment
that its lines have in common.

Build it with `stet build`, and try it on the example:

    tmp/main --equipment example/equipment.csv --lines example/lines.csv example/reports.csv

The output begins like this, and example/findings.txt has all of it. Add `--json` for JSON.

    12 reports: 8 in 2 outages, 4 isolated

    Outage 1
      Start      2027-01-08T09:02:00Z
      Area       within 116 m of 50.7267, -3.52578
      Equipment  CAB-HILL
      5 reports about 4 lines
        R02  2027-01-08T09:02:00Z  L02
        R04  2027-01-08T09:06:00Z  L03

## Input
There are three CSV files, in UTF-8 and with a header row. Rows and columns may be in any order, and
other columns are ignored.

| File | Columns | |
|-|-|-|
| `--equipment` | `equipment`, `parent` | The parent is what feeds it, and is empty at the top. |
| `--lines` | `line`, `latitude`, `longitude`, `equipment` | List every subscriber, since density is counted from these. |
| The reports, or standard input | `report`, `time`, `line` | A time needs its offset, as in `2027-01-08T10:30:00+01:00`. |

It exits with 1 for a mistake in a file, with 2 for a wrong option or a file that can't be read, and
with 3 if the output can't be written.

## How reports are grouped
It uses DBSCAN, with a bar that rises with the density of subscribers.
1. Two reports are *neighbors* if they're within `--radius` meters (300) and `--window` (30m).
2. A report has a *crowd* if it and its neighbors are about at least `--min-lines` different lines (3),
   and those are at least `--share` percent (2) of the subscribers within its radius. So it takes
   3 lines in a village, and 20 among 1,000 homes.
3. Neighbors that both have crowds are in one cluster. Any other report joins its nearest neighbor
   that has a crowd, or is isolated if there's none.
4. A cluster is an outage if it has more than one line. Otherwise its reports are isolated.

The time taken grows with the number of pairs of neighbors. With a million lines, 140,000 reports
took 3 seconds. When every line called within an hour, it took about a minute and 400 MB.

## What's proved
For every run that finishes, from the parsed input to the findings:
- Every report is in exactly one outage or is isolated, and any order of the reports gives the same
  findings.
- Neighbors and crowds are exactly as in steps 1 and 2. So repeat calls count once, and more
  subscribers never lower the bar.
- Neighbors that both have crowds get the same cluster, and no report gets a cluster unless a chain of
  crowds leads to it. A report gets none only if no neighbor has a crowd.
- Every outage has at least two lines.
- The equipment that's named serves every line in the outage, and nothing nearer does. It's left
  unnamed only if nothing serves them all.
- An outage starts at its first report, and its area covers every line in it.

## What's only tested
- Reading the files and options, and printing the findings.
- Turning latitudes and longitudes into distances, which the proofs take as given, and how tightly
  an area fits.
- That a report between two clusters joins the nearer, that each cluster of several lines becomes one
  outage, its count of lines, and the order of the lists. These are compared with a plain model on
  random towns, in src/model.tests.

# outages

Groups an internet provider's fault reports by place and time, to tell shared outages from isolated
household problems. For each outage it gives the start, the affected area and the nearest equipment
that its lines have in common.

Build it with `stet build`, and try it on the example:

    tmp/main --equipment example/equipment.csv --lines example/lines.csv example/reports.csv

The output begins like this, and example/findings.txt has all of it. Add `--json` for JSON,
and `--trace` to [trace each outage to its equipment](#tracing-outages-to-their-equipment).

    12 reports: 8 in 2 outages, 4 isolated

    Outage 1
      Start      2027-01-08T09:02:00Z
      Area       within 116 m of 50.7267, -3.52578
      Equipment  CAB-HILL
      5 reports about 4 lines
        R02  2027-01-08T09:02:00Z  L02
        R04  2027-01-08T09:06:00Z  L03

## Input
There are three CSV files, in UTF-8 and with a header row. Rows and columns may be in any order, and
other columns are ignored. Spaces around a cell or a heading are dropped, including no-break spaces
(U+00A0) and byte order marks (U+FEFF). Inside a name they stay.

| File | Columns | |
|-|-|-|
| `--equipment` | `equipment`, `parent` | The parent is what feeds it, and is empty at the top. |
| `--lines` | `line`, `latitude`, `longitude`, `equipment` | List every subscriber, since density is counted from these. |
| The reports, or standard input | `report`, `time`, `line` | A time needs its offset, as in `2027-01-08T10:30:00+01:00`. |

A bare `"`, used as a ditto mark in two rows, would make one cell of everything between them. So a cell
in any column is refused if it holds a line break, and has a comma at one end and a comma or line break
at the other. Other notes of several lines are accepted.

It exits with 1 for a mistake in a file, with 2 for a wrong option or a file that can't be read, and
with 3 if the output can't be written. A closed pipe, as with `| head`, ends it quietly with 141.

### Reports that were exported twice
A report that's listed twice is refused. If you've joined overlapping exports under one header, add
`--skip-copies`. It keeps the first row of each report and skips its copies without a message, however
many there are and wherever they are.
- A copy has the same report name, time and line. Its time may be written with another offset, and the
  columns that are ignored may differ. Rows with different report names are never copies.
- Rows with one name but different times or lines are still refused, with exit code 1. Keeping the first
  would let the order of the rows change the findings.
- A copy is checked like any other row, so a mistake in it stops the run.
- A line or a piece of equipment that's listed twice is still refused.

With a million lines and 140,000 reports, each listed twice, a run took 3 seconds.

## How reports are grouped
It uses DBSCAN, with a bar that rises with the density of subscribers.
1. Two reports are *neighbors* if they're within `--radius` meters (300) and `--window` (30m).
2. A report has a *crowd* if it and its neighbors are about at least `--min-lines` different lines (3),
   and those are at least `--share` percent (2) of the subscribers within its radius. So it takes
   3 lines in a village, and 20 among 1,000 homes.
3. Neighbors that both have crowds are in one cluster. Any other report joins its nearest neighbor
   that has a crowd, or is isolated if there's none.
4. A cluster is an outage if it has more than one line. Otherwise its reports are isolated.

The time taken grows mainly with the number of pairs of neighbors. With a million lines, 140,000 reports
took 3 seconds. At `--radius 2000` they took half a minute, nearly all for one outage of 40,000 lines.
When every line called within an hour, it took one to two minutes and 500 MB. A quiet month of 140,000
reports took 2 seconds at `--radius 5000 --share 0.03`, and 10 at `--radius 5000 --window 1d`, where each
report has 1,600 neighbors.

## Tracing outages to their equipment
Place and time alone can point at the wrong equipment. One unrelated call from next door hides a
cabinet, a pole's few lines are lost in a city, and a rural exchange shows as many small outages.
`--trace` groups the reports as above, and then takes three more steps. Each counts different lines,
however often they called. A piece *serves* the lines on it and on everything downstream.

1. **Strays.** In each outage, it finds the piece farthest downstream that serves at least `--agree`
   percent of the lines (a whole number from 51 to 100; 80 by default). Reports about lines that the
   piece doesn't serve leave. If there's no such piece, none do. One outage's strays are grouped again
   among themselves, with all subscribers counting toward density, and this step applies to any outage
   that they form. The rest are isolated. What stays in an outage is cut wherever the time from one
   report to the next is longer than both `--window` and `--hold`. Each part about two or more lines is an
   outage, and a part about one line is isolated.
2. **Small faults.** For each piece, the isolated reports about lines directly on it are grouped again,
   as though those lines were the only subscribers.
3. **Follow-ups.** The outages take turns: most lines first, and then by first report. An outage's *span*
   runs from its start until `--hold` after its last report, including both ends. (That's written like
   `--window`, may be zero, and is 2h by default.) It takes in each isolated report in the span whose
   line its equipment serves. It also takes in the whole of each outage that's still waiting, starts in
   the span and has only such lines. Every line that it takes in has to be at most 100 km from the line of
   its own first report, and what it can't take is left for later turns. None of that lengthens the span.
   It takes nothing if it names no equipment, or if its lines are fewer than `--share` percent of those
   that its equipment serves.

Each outage is then described from its final reports. The text gains a row under `Equipment`, such as
`Serves     1,024 subscribers`, and the JSON gains `subscribers`. If no equipment is named, the row is
left out and the field is null. `--agree` and `--hold` are refused without `--trace`.

With a million lines and 140,000 reports, tracing added about a second, whether there were two outages
or 40,000. The time also grows with how far the lines are below the top of the network: with a chain of
10,000 pieces it added 3 seconds, and with one of 250,000 more than half a minute. With 20,000 outages
at once on one piece, all over 100 km apart, it added about 10 seconds.

## Limits
- Other stray quotes can still hide rows, and other names that look alike still differ.
- A file that's cut short between rows or in its last cell may be accepted.
- Lines that report every minute for hours are slow to group.
- A rural fault may show as several outages, or as none if its homes are farther apart than `--radius`.

With `--trace`:
- Neighboring pieces that fail together may show as one fault upstream.
- A misplaced line within 100 km still stretches an area, and a fault wider than that may show as several
  outages.
- At the default `--agree`, one stray hides a fault of three lines.

## What's proved
These hold for every run that succeeds. They take the CSV, JSON and time libraries' own claims as given.

**Reading** (src/sheet.stet, src/input.stet)
- A file is accepted only if it has each column that's used exactly once.
- Each row of a file becomes exactly one piece of equipment, line or report, with a name of its own.
  With `--skip-copies`, several rows may become one report.
- A piece has the parent that its row names, a line has its row's equipment, and a report has its row's
  time and line.
- A line's place comes from its own row's latitude and longitude. Converting those is only tested.
- With `--skip-copies`, every row's name, time and line are still in a report, no report is made up, and
  no two share a name. So a row that differs from the one that's kept is never skipped.
- Reordering or repeating rows, or adding `--skip-copies`, never changes which reports are read.
  That a file with copies is accepted under `--skip-copies` is only tested.

**Grouping, without `--trace`** (`find` in src/outages.stet, against the definitions in src/rules.stet)
- Every report is in exactly one outage or is isolated, and any order of the reports gives the same
  findings.
- The outages are exactly those that the [four steps of grouping](#how-reports-are-grouped) give, even
  when a report lies between two of them.
- The equipment that's named serves every line in the outage, and nothing nearer does. It's left
  unnamed only if nothing serves them all.
- An outage starts at its first report, counts each line once, and has an area that covers them all.
  With the same center, a radius of a meter less wouldn't.
- No outage has a silence between its reports that's longer than `--window`.
- Outages are listed by their start, and reports by time and then name.

**What can't go wrong, without `--trace`** (src/harms.stet)
- If all the reports are about fewer than `--min-lines` lines, there's no outage, however often those call.
- Every outage has a report with a full crowd around it. Part of that crowd may be nearer to another
  outage, so the outage itself is only sure to have two lines.
- A burst of calls is always in one outage, whatever else is reported. In a burst, the reports are all
  neighbors of each other, and are about enough different lines to give each of them a crowd.
- If a group of reports has no neighbor outside it, no outage mixes its reports with any others.
- Adding subscribers who don't call never creates a crowd.

**With `--trace`** (`find` in src/tracing.stet, and the three steps that it calls)

It's proved that no report is lost and that each outage is described correctly. That tracing finds the
right outages, and misses none, is only tested.
- Every report is in exactly one outage or is isolated, and any order of the reports gives the same
  findings. One household alone is never an outage.
- Each outage's equipment, start, count of lines and area are right for its final reports, and the lists
  are in order, all as under Grouping.
- No outage has a silence between its reports that's longer than both `--window` and `--hold`.
- A piece's count of subscribers is the number of lines that it serves.
- The piece that step 1 picks is the farthest downstream that serves `--agree` percent of the lines, and
  it picks one whenever there is one.
- Each outage that's left after step 3 has the start and equipment that it had before it took in
  follow-ups, and all of its own reports. It took in no line that's more than 100 km from its own first
  report.
- In step 3, a follow-up goes to the first outage in turn that can take it. Only that choice is proved.
  The order, times and equipment that it's based on, and acting on it, are only tested.

**Printing** (src/output.stet, `run` in src/main.stet)
- The command skips copies only when `--skip-copies` is given.
- The command groups all the reports that it read, with the options' thresholds, and prints those findings.
  It prints traced findings exactly when `--trace` is given, using `--agree` and `--hold` or their defaults.
- The JSON reads back as exactly the findings.
- The text has one row for each report, with its name, time and line, under its own outage's heading or
  under "Isolated". No cell is padded by more than 40 spaces. What the summary and the headings say is
  only tested.

## What's checked on every run
- That the library which puts equipment after its parents returns every piece once, and none too early.
  The command would panic otherwise.

## What's only tested
- Reading the options, opening the right files, and passing all of their text on to be read.
- That valid input is accepted and the run finishes in good time.
- That a row with too few or too many cells is refused, and so are rows that ditto marks have joined.
- The messages and exit codes for bad input.
- Turning latitudes and longitudes into points, which the proofs take as given. Distances are compared
  with the haversine formula.
- Where an area is centered.
- With `--trace`: which reports leave as strays and how they're grouped again, that what stays is cut only
  at long silences, which small faults are found, and which follow-ups each outage ends up with.
- The text's summary, its alignment and each outage's heading (number, start, area, equipment,
  subscribers and counts), and the names of the JSON's fields.

Random towns go through the whole command as untidy CSV files, with and without `--trace`, and both
outputs are compared with the plain model in src/model.tests. With `--skip-copies`, they have to print
the same with random copies or none. test/large.sh, test/scattered.sh and test/storm.sh run
a million lines through the built program.

# outages

`outages` is a command for an internet provider's fault desk. It groups fault reports by place and time,
to tell shared outages from isolated household problems. For each outage it gives the start, the affected
area and the nearest equipment that the lines have in common.

## Running it
The command needs three CSV files, which list your equipment, your subscribers' lines and the reports.
To build it and try it on the files in example/, run this from the top of the project:

    stet build
    tmp/main --equipment example/equipment.csv --lines example/lines.csv example/reports.csv

It prints these findings:

    12 reports: 8 in 2 outages, 4 isolated

    Outage 1
      Start      2027-01-08T09:02:00Z
      Area       within 116 m of 50.7267, -3.52578
      Equipment  CAB-HILL
      5 reports about 4 lines
        R02  2027-01-08T09:02:00Z  L02
        R04  2027-01-08T09:06:00Z  L03
        R05  2027-01-08T09:11:00Z  L01
        R07  2027-01-08T09:19:00Z  L02
        R09  2027-01-08T09:41:00Z  L04

    Outage 2
      Start      2027-01-08T14:30:00Z
      Area       within 31 m of 50.718, -3.5306
      Equipment  POLE-3
      3 reports about 3 lines
        R10  2027-01-08T14:30:00Z  L07
        R11  2027-01-08T14:38:00Z  L06
        R12  2027-01-08T14:55:00Z  L08

    Isolated
        R01  2027-01-08T07:15:00Z  L05
        R03  2027-01-08T09:04:00Z  L09
        R06  2027-01-08T09:12:00Z  L09
        R08  2027-01-08T09:20:00Z  L09

The last three isolated reports are close together, but they're all about one line, so they aren't an
outage. Outages are numbered by their start, and reports are listed by time and then name. Add `--json`
if another program will read the findings. `--help` lists all the options.

### When to add `--trace`
Add `--trace` when you need to know which equipment to repair, since place and time alone can point at
the wrong piece. It helps in three cases:
- An unrelated call from next door joins an outage. The start may then be too early, and a piece farther
  up is named, or none is.
- A pole's few lines fail in a city, where they're too small a share of the subscribers to be noticed.
- A rural exchange fails, and shows as many small outages.

[Tracing outages to their equipment](#tracing-outages-to-their-equipment) says what it does about each.

## Input
The files are in UTF-8, and each has a header row. Rows and columns may be in any order, and other columns
are ignored. Spaces around a cell or a heading are dropped, including no-break spaces (U+00A0) and byte
order marks (U+FEFF). Inside a name they stay.

| File | Columns | Notes |
|-|-|-|
| `--equipment` | `equipment`, `parent` | The parent is what feeds it, and is empty at the top. |
| `--lines` | `line`, `latitude`, `longitude`, `equipment` | List every subscriber, since density is counted from these. |
| The reports, or standard input | `report`, `time`, `line` | A time needs its offset, as in `2027-01-08T10:30:00+01:00`. |

A file is refused if a column that's used is missing or is there twice, if a row has more or fewer cells
than the header, or if it lists a name twice.

A bare `"`, used as a ditto mark in two rows, would make one cell of everything between them. So a cell
in any column is refused if it holds a line break, and has a comma at one end and a comma or line break
at the other. Other notes of several lines are accepted.

The command exits with 1 for a mistake in a file, with 2 for a wrong option or a file that can't be read,
and with 3 if the output can't be written. A closed pipe, as with `| head`, ends it quietly with 141.

### Reports that were exported twice
A report that's listed twice is refused. If you've joined overlapping exports under one header, add
`--skip-copies`. It keeps the first row of each report and skips its copies without a message, however
many there are and wherever they are.
- A copy has the same report name, time and line. Its time may be written with another offset, and the
  columns that are ignored may differ. Rows with different report names are never copies.
- Rows with one name but different times or lines are still refused, with exit code 1. Keeping the first
  would let the order of the rows change the findings.
- A copy is checked like any other row, so a mistake in it stops the run.
- A line or a piece of equipment that's listed twice is still refused.

## How reports are grouped
The command uses DBSCAN, which grows groups from crowded neighborhoods. It asks for a larger crowd where
subscribers are dense. The numbers in parentheses are the defaults.
1. Two reports are *neighbors* if they're within `--radius` meters (300) and `--window` (30m).
2. A report has a *crowd* if it and its neighbors are about at least `--min-lines` different lines (3),
   and those are at least `--share` percent (2) of the subscribers within its radius. So it takes
   3 lines in a village, and 20 among 1,000 homes.
3. Neighbors that both have crowds are in one cluster. Any other report joins its nearest neighbor
   that has a crowd, or is isolated if there's none.
4. A cluster is an outage if it has more than one line. Otherwise its reports are isolated.

So an outage may have fewer lines than `--min-lines`, if part of its crowd is nearer to another outage.

## Tracing outages to their equipment
`--trace` groups the reports as above, and then takes three more steps. Each counts different lines,
however often they called. A piece *serves* the lines on it and on everything downstream.

1. **Strays.** In each outage, it finds the piece farthest downstream that serves at least `--agree`
   percent of the lines (a whole number from 51 to 100; 80 by default). Reports about lines that the
   piece doesn't serve leave. If there's no such piece, none do. One outage's strays are grouped again
   among themselves, with all subscribers counting toward density, and this step applies to any outage
   that they form. The rest are isolated. What stays in an outage is cut wherever the time from one
   report to the next is longer than both `--window` and `--hold`. Each part about two or more lines is an
   outage, and a part about one line is isolated.
2. **Small faults.** For each piece, the isolated reports about lines directly on it are grouped again,
   as though those lines were the only subscribers.
3. **Follow-ups.** The outages take turns: most lines first, and then by first report. An outage's *span*
   runs from its start until `--hold` after its last report, including both ends. (That's written like
   `--window`, may be zero, and is 2h by default.) It takes in each isolated report in the span whose
   line its equipment serves. It also takes in the whole of each outage that's still waiting, starts in
   the span and has only such lines. Every line that it takes in has to be at most 100 km from the line of
   its own first report, and what it can't take is left for later turns. None of that lengthens the span.
   It takes nothing if it names no equipment, or if its lines are fewer than `--share` percent of those
   that its equipment serves.

Each outage is then described from its final reports. The text gains a row under `Equipment`, such as
`Serves     1,024 subscribers`, and the JSON gains `subscribers`. If no equipment is named, the row is
left out and the field is null. `--agree` and `--hold` are refused without `--trace`.

## Limits
- Stray quotes can hide rows, apart from the ditto marks that are refused.
- Names that only look alike are different names, unless they differ just in the spaces that are dropped.
- A file that's cut short between rows or in its last cell may be accepted.
- Lines that report every minute for hours are slow to group.
- A rural fault may show as several outages, or as none if its homes are farther apart than `--radius`.

`--trace` has these limits too:
- Neighboring pieces that fail together may show as one fault upstream.
- A misplaced line within 100 km still stretches an area, and a fault wider than that may show as several
  outages.
- At the default `--agree`, one stray hides a fault of three lines.

## Speed
The time grows mainly with the number of pairs of neighbors. With `--trace`, it also grows with how far the
lines are below the top of the network. Each of these runs had a million lines, and 140,000 reports unless
it says otherwise.

| Run | Time |
|-|-|
| The default options, or each report listed twice with `--skip-copies` | 3 seconds |
| `--radius 2000`, with one outage of 40,000 lines | half a minute |
| A report about every line within an hour | one to two minutes, and 500 MB |
| A quiet month at `--radius 5000 --share 0.03` | 2 seconds |
| A quiet month at `--radius 5000 --window 1d`, where each report has 1,600 neighbors | 10 seconds |
| `--trace`, with two outages or 40,000 | about a second more |
| `--trace`, with a chain of 10,000 pieces | 3 seconds more |
| `--trace`, with a chain of 250,000 pieces | over half a minute more |
| `--trace`, with 20,000 outages at once on one piece, all over 100 km apart | about 10 seconds more |

## What's proved
`stet prove` proves the statements below for every run that succeeds. It takes the CSV, JSON and time
libraries' own claims as given. Anything else is [only tested](#whats-only-tested).

**Reading** (src/sheet.stet, src/input.stet)
- A file is accepted only if it has each column that's used exactly once.
- Each row of a file becomes exactly one piece of equipment, line or report, with a name of its own.
  With `--skip-copies`, several rows may become one report.
- A piece has the parent that its row names, a line has its row's equipment, and a report has its row's
  time and line.
- A line's place comes from its own row's latitude and longitude.
- With `--skip-copies`, every row's name, time and line are still in a report, no report is made up, and
  no two share a name. So a row that differs from the one that's kept is never skipped.
- Reordering or repeating rows, or adding `--skip-copies`, never changes which reports are read.

**Grouping, without `--trace`** (`find` in src/outages.stet, against the definitions in src/rules.stet)
- Every report is in exactly one outage or is isolated, and any order of the reports gives the same
  findings.
- The outages are exactly those that the [four steps of grouping](#how-reports-are-grouped) give, even
  when a report lies between two of them.
- The equipment that's named serves every line in the outage, and nothing nearer does. It's left
  unnamed only if nothing serves them all.
- An outage starts at its first report, counts each line once, and has an area that covers them all.
  With the same center, a radius of a meter less wouldn't.
- No outage has a silence between its reports that's longer than `--window`.
- Outages are listed by their start, and reports by time and then name.

**What can't go wrong, without `--trace`** (src/harms.stet)
- If all the reports are about fewer than `--min-lines` lines, there's no outage, however often those call.
- Every outage has a report with a full crowd around it. Part of that crowd may be nearer to another
  outage, so the outage itself is only sure to have two lines.
- A burst of calls is always in one outage, whatever else is reported. In a burst, the reports are all
  neighbors of each other, and are about enough different lines to give each of them a crowd.
- If a group of reports has no neighbor outside it, no outage mixes its reports with any others.
- Adding subscribers who don't call never creates a crowd.

**With `--trace`** (`find` in src/tracing.stet, and the three steps that it calls)
- Every report is in exactly one outage or is isolated, and any order of the reports gives the same
  findings. One household alone is never an outage.
- Each outage's equipment, start, count of lines and area are right for its final reports, and the lists
  are in order, all as under Grouping.
- No outage has a silence between its reports that's longer than both `--window` and `--hold`.
- A piece's count of subscribers is the number of lines that it serves.
- The piece that step 1 picks is the farthest downstream that serves `--agree` percent of the lines, and
  it picks one whenever there is one.
- Each outage that's left after step 3 has the start and equipment that it had before it took in
  follow-ups, and all of its own reports. It took in no line that's more than 100 km from its own first
  report.
- Given the order of the turns, and each outage's span and equipment, step 3 chooses for each follow-up
  the first outage that can take it.

**Printing** (src/output.stet, src/main.stet)
- The command skips copies only when `--skip-copies` is given.
- The command groups all the reports that it read, with the options' thresholds, and prints those findings.
  It prints traced findings exactly when `--trace` is given, using `--agree` and `--hold` or their defaults.
- The JSON reads back as exactly the findings.
- The text has one row for each report, with its name, time and line, under its own outage's heading or
  under "Isolated". No cell is padded by more than 40 spaces.

One rule is checked on every run instead. A library puts the equipment in order, and the command panics
unless that order has every piece once, and each after its parent.

## What's only tested
- The command reads its options, opens the right files and passes all of their text on to be read.
- Valid input is accepted, including a file with copies under `--skip-copies`, and the run finishes in
  good time.
- Bad input gets the right message and exit code. That includes a row with too few or too many cells, and
  rows that ditto marks have joined.
- Latitudes and longitudes are turned into the right points, which the proofs take as given. The tests
  compare distances with the haversine formula.
- An area is centered on the middle of its lines.
- `--trace` finds the right outages, and misses none. That covers which reports leave as strays and how
  they're grouped again, that what stays is cut only at long silences, and which small faults are found.
  In step 3 it covers the turns, spans and equipment that the choice is based on, and that each follow-up
  ends up in the outage that was chosen.
- The text is aligned, and has the right summary and the right heading for each outage (its number, start,
  area, equipment, subscribers and counts). The JSON's fields have the right names.

`stet test --scripts` runs the tests. Those in src/command run the whole command, and have a file for each
topic. One of them writes random towns as untidy CSV files, and compares the text and the JSON, with and
without `--trace`, with the plain model in src/model.tests. With `--skip-copies`, those towns have to print
the same with random copies or none. The scripts in test/ run the built program, and large.sh, scattered.sh
and storm.sh give it a million lines.

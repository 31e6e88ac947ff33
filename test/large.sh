#!/bin/sh
# A region of a million lines, 20 m apart, with a trickle of 100,000 unrelated calls over four weeks.
# A cabinet's 100 lines fail on the 5th, and an exchange's 40,000 on the 9th, and all of them call.
set -eu
. "$(dirname "$0")/common.sh"

awk 'BEGIN {
  print "equipment,parent" > "equipment.csv"
  print "line,latitude,longitude,equipment" > "lines.csv"
  for (row = 0; row < 1000; row++) for (column = 0; column < 1000; column++) {
    line = row * 1000 + column
    cabinet = "CAB-" int(row / 10) "-" int(column / 10)
    exchange = "EX-" int(row / 200) "-" int(column / 200)
    if (row % 10 == 0 && column % 10 == 0) print cabinet "," exchange > "equipment.csv"
    if (row % 200 == 0 && column % 200 == 0) print exchange "," > "equipment.csv"
    printf "L%d,52.%05d,1.%05d,%s\n", line, row * 18, column * 29, cabinet > "lines.csv"
    if (cabinet == "CAB-7-7") print 4.5 * 86400 + (row % 10) * 60, line
    if (exchange == "EX-2-3") print 8.5 * 86400 + (line * 7) % 3600, line
  }
}' > calls
scattered_calls 100000 24 618033 >> calls
write_reports < calls

outages reports.csv > out
grep -v '^    R' out > summary

# Sixteen calls of the trickle fall in the second outage. One is its first report, and two are from
# just outside the exchange's area, so that exchange mustn't be named.
diff - summary <<'END'
140,100 reports: 40,116 in 2 outages, 99,984 isolated

Outage 1
  Start      2027-01-05T12:00:00Z
  Area       within 128 m of 52.01341, 1.0216
  Equipment  CAB-7-7
  100 reports about 100 lines

Outage 2
  Start      2027-01-09T11:35:12Z
  Area       within 2,803 m of 52.08991, 1.20286
  Equipment  (none serves every line)
  40,016 reports about 40,002 lines

Isolated
END

# Two exports of the same reports, joined under one header.
{ cat reports.csv; tail -n +2 reports.csv; } > twice.csv
outages twice.csv --skip-copies > skipped
cmp out skipped

outages reports.csv --trace > out
grep -v '^    R' out > summary

# The two strays leave, so the exchange is named. Its last report is at 13:24, and it takes in the
# eight calls from its own lines in the next two hours.
diff - summary <<'END'
140,100 reports: 40,122 in 2 outages, 99,978 isolated

Outage 1
  Start      2027-01-05T12:00:00Z
  Area       within 128 m of 52.01341, 1.0216
  Equipment  CAB-7-7
  Serves     100 subscribers
  100 reports about 100 lines

Outage 2
  Start      2027-01-09T11:35:12Z
  Area       within 2,803 m of 52.08991, 1.20286
  Equipment  EX-2-3
  Serves     40,000 subscribers
  40,022 reports about 40,000 lines

Isolated
END

outages --trace --skip-copies < twice.csv > skipped
cmp out skipped

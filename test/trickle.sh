#!/bin/sh
# A trickle of unrelated calls has to be quick to dismiss, however many subscribers are around them.
# Each run takes a few seconds, and is killed after a minute of processor time.
set -eu
ulimit -t 60

printf 'equipment,parent\nEXCHANGE,\n' > equipment.csv

# A different line calls every 24 seconds, for four weeks.
awk 'BEGIN {
  print "report,time,line"
  for (call = 0; call < 100000; call++) {
    second = call * 24
    printf "R%d,2027-01-%02dT%02d:%02d:%02dZ,L%d\n", call, 1 + int(second / 86400),
      int(second / 3600) % 24, int(second / 60) % 60, second % 60, (call * 618033) % 1000000
  }
}' > reports.csv

# Writes a square of a million lines, this many meters apart.
lay_out_lines() {
  awk -v meters="$1" 'BEGIN {
    print "line,latitude,longitude,equipment"
    for (row = 0; row < 1000; row++) for (column = 0; column < 1000; column++) {
      printf "L%d,52.%06d,1.%06d,EXCHANGE\n", row * 1000 + column, row * meters * 9,
        column * meters * 15
    }
  }' > lines.csv
}

expect_no_outage() {
  "$PROGRAM" --equipment equipment.csv --lines lines.csv reports.csv "$@" > out
  [ "$(head -n 1 out)" = '100,000 reports: 0 in 0 outages, 100,000 isolated' ]
}

lay_out_lines 20
expect_no_outage --radius 5000
expect_no_outage --radius 30000000

# Tower blocks, and then an export that puts every line at one address.
for meters in 1 0; do
  lay_out_lines "$meters"
  expect_no_outage
done

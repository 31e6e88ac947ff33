#!/bin/sh
# Scattered calls have to be quick to dismiss, however many subscribers are around them, and even
# with options that look for a very wide outage. Each run takes a few seconds, and is killed at the
# limit of processor time that's set above it.
set -eu
. "$(dirname "$0")/common.sh"

printf 'equipment,parent\nX,\n' > equipment.csv

# Writes 1,000 rows of 1,000 lines: lay_out_lines LATITUDE LONGITUDE DEGREES_NORTH DEGREES_EAST
lay_out_lines() {
  awk -v latitude="$1" -v longitude="$2" -v north="$3" -v east="$4" 'BEGIN {
    print "line,latitude,longitude,equipment"
    for (row = 0; row < 1000; row++) for (column = 0; column < 1000; column++) {
      printf "L%d,%.6f,%.6f,X\n", row * 1000 + column, latitude + row * north,
        longitude + column * east
    }
  }' > lines.csv
}

expect_no_outage() { expect_summary "$total reports: 0 in 0 outages, $total isolated" "$@"; }

# Far from a crowd. A different line calls every 24 seconds for four weeks, at the default share.
ulimit -t 60
scattered_calls 100000 24 618033 | write_reports
total=100,000

lay_out_lines 52 1 .00018 .0003  # About 20 m apart.
expect_no_outage --radius 5000
expect_no_outage --radius 30000000

# Tower blocks, and then an export that puts every line at one address.
for steps in '.000009 .000015' '0 0'; do
  lay_out_lines 52 1 $steps
  expect_no_outage
done

# Close to a crowd. A different line calls every 18 seconds, at a small share or a long window.
ulimit -t 45
scattered_calls 140000 18 618437 | write_reports
total=140,000

lay_out_lines 50 0 .0002 .0003  # About 22 m apart.
expect_no_outage --radius 5000 --share 0.03
expect_no_outage --radius 5000 --window 1d

# About 0.02% of the lines call within any one window. At a share just above that, a report can be
# dismissed only by finding most of the subscribers around it, however they're laid out.
for radius in 2000 10000 30000000; do
  expect_no_outage --radius "$radius" --share 0.05
done

# Tower blocks, a single road, and one address.
for steps in '.00001 .000015' '.00001 0' '0 0'; do
  lay_out_lines 50 0 $steps
  expect_no_outage --share 0.05
done

#!/bin/sh
# A quiet month has to be quick to dismiss, even with options that look for a very wide outage.
# Each run takes a few seconds, and is killed after 45 seconds of processor time.
set -eu
ulimit -t 45

printf 'equipment,parent\nX,\n' > equipment.csv

# A million lines, about 22 m apart.
awk 'BEGIN {
  print "line,latitude,longitude,equipment"
  for (i = 0; i < 1e6; i++) printf "L%d,%.4f,%.4f,X\n", i, 50 + int(i / 1000) * .0002, i % 1000 * .0003
}' > lines.csv

# A different line calls every 18 seconds.
awk 'BEGIN {
  print "report,time,line"
  for (i = 0; i < 140000; i++) {
    t = i * 18
    printf "R%d,2027-01-%02dT%02d:%02d:%02dZ,L%d\n", i, 1 + t / 86400, t / 3600 % 24, t / 60 % 60,
      t % 60, i * 618437 % 1e6
  }
}' > reports.csv

expect_no_outage() {
  "$PROGRAM" --equipment equipment.csv --lines lines.csv reports.csv "$@" > out
  [ "$(head -n 1 out)" = '140,000 reports: 0 in 0 outages, 140,000 isolated' ]
}

expect_no_outage --radius 5000 --share 0.03
expect_no_outage --radius 5000 --window 1d

# About 0.02% of the lines call within any one window. At a share just above that, a report can be
# dismissed only by finding most of the subscribers around it, however they're laid out.
for radius in 2000 10000 30000000; do
  expect_no_outage --radius "$radius" --share 0.05
done

# Tower blocks, a single road, and one address. Each pair is the step to the north and to the east.
for steps in '.00001 .000015' '.00001 0' '0 0'; do
  echo "$steps" | awk '{
    print "line,latitude,longitude,equipment"
    for (i = 0; i < 1e6; i++) printf "L%d,%.6f,%.6f,X\n", i, 50 + int(i / 1000) * $1, i % 1000 * $2
  }' > lines.csv
  expect_no_outage --share 0.05
done

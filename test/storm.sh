#!/bin/sh
# Tracing has to stay quick when there are very many outages, strays and follow-ups at once.
# Each run takes a few seconds, and is killed after a minute of processor time.
set -eu
ulimit -t 60
. "$(dirname "$0")/common.sh"

# A million lines, in 20,000 hamlets of 50 that are a kilometer apart. In each, a cabinet serves 49
# lines and a mast serves the last. All the cabinets fail at 9:00. Five of each one's lines call at
# once, with a stray from the mast, and a sixth calls at 10:30.
awk 'BEGIN {
  print "equipment,parent\nEXCHANGE,\nMAST," > "equipment.csv"
  print "line,latitude,longitude,equipment" > "lines.csv"
  day = 7 * 86400
  for (hamlet = 0; hamlet < 20000; hamlet++) {
    print "CAB-" hamlet ",EXCHANGE" > "equipment.csv"
    for (home = 0; home < 50; home++) {
      line = hamlet * 50 + home
      printf "L%d,%.5f,%.5f,%s\n", line, 52 + int(hamlet / 200) * 0.009,
        1 + (hamlet % 200) * 0.015 + home * 0.00005, home < 49 ? "CAB-" hamlet : "MAST" > "lines.csv"
      if (home < 5 || home == 49) print day + 9 * 3600, line
      if (home == 5) print day + 10.5 * 3600, line
    }
  }
}' | write_reports

expect_summary '140,000 reports: 120,000 in 20,000 outages, 20,000 isolated' --trace
[ "$(grep -c '^  Serves     49 subscribers$' out)" = 20000 ]

# With no crowd anywhere, every report is grouped again among its own piece's lines.
expect_summary '140,000 reports: 0 in 0 outages, 140,000 isolated' --trace --min-lines 7

# With every line on the exchange, an outage takes in all the others within 100 km. The region is
# 200 km wide, so that takes three.
sed -E '2,$s/[^,]*$/EXCHANGE/' lines.csv > flat.csv
mv flat.csv lines.csv
expect_summary '140,000 reports: 140,000 in 3 outages, 0 isolated' --trace --share 0

# Moves the hamlets into rows of 160, with this many degrees between rows and between hamlets.
move_hamlets() {
  awk -F, -v OFS=, -v north="$1" -v east="$2" 'NR > 1 {
    hamlet = int((NR - 2) / 50)
    $2 = (int(hamlet / 160) - 62) * north
    $3 = (hamlet % 160 - 80) * east
  } 1' lines.csv > moved.csv
  mv moved.csv lines.csv
}

# When they're all within 100 km, the first outage takes in all the others.
move_hamlets 0.004 0.004
expect_summary '140,000 reports: 140,000 in 1 outage, 0 isolated' --trace --share 0

# When no two are, all 20,000 outages are open on the exchange at once, and each takes in only its
# own follow-up.
move_hamlets 0.95 2.2
expect_summary '140,000 reports: 140,000 in 20,000 outages, 0 isolated' --trace --share 0

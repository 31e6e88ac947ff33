# Helpers for the scripts that run a million lines through the built program.

# Writes reports.csv from standard input. That has a row for each call, with its time in seconds
# from the start of January 2027, and the number of its line.
write_reports() {
  awk 'BEGIN { print "report,time,line" } {
    printf "R%d,2027-01-%02dT%02d:%02d:%02dZ,L%d\n", NR, 1 + int($1 / 86400), int($1 / 3600) % 24,
      int($1 / 60) % 60, $1 % 60, $2
  }' > reports.csv
}

# Prints unrelated calls, for write_reports: scattered_calls COUNT SECONDS_APART LINES_APART
scattered_calls() {
  awk -v count="$1" -v seconds="$2" -v stride="$3" 'BEGIN {
    for (call = 0; call < count; call++) print call * seconds, (call * stride) % 1000000
  }'
}

outages() { "$PROGRAM" --equipment equipment.csv --lines lines.csv "$@"; }

# Saves the findings in the file out, and checks their first line: expect_summary LINE OPTION...
expect_summary() {
  expected=$1
  shift
  outages reports.csv "$@" > out
  [ "$(head -n 1 out)" = "$expected" ] || { echo "with $*: $(head -n 1 out)"; exit 1; }
}

# Reviews

## 2027-01-08, at 5f5b5e0
I found one bug, which is a slow case, and no wrong answer, lost report or panic.

### Bug: a quiet month takes two minutes with a wide radius and a small share
**Input.** A million lines about 22 m apart, and 140,000 unrelated calls, one every 18 seconds.
The options look for a wide outage: about 50 lines, among the 165,000 within 5 km.

    printf 'equipment,parent\nX,\n' > equipment.csv
    awk 'BEGIN {
      print "line,latitude,longitude,equipment"
      for (i = 0; i < 1e6; i++) printf "L%d,%.4f,%.4f,X\n", i, 50 + int(i / 1000) * .0002, i % 1000 * .0003
    }' > lines.csv
    awk 'BEGIN {
      print "report,time,line"
      for (i = 0; i < 140000; i++) {
        t = i * 18
        printf "R%d,2027-01-%02dT%02d:%02d:%02dZ,L%d\n", i, 1 + t / 86400, t / 3600 % 24, t / 60 % 60,
          t % 60, i * 618437 % 1e6
      }
    }' > reports.csv
    tmp/main --equipment equipment.csv --lines lines.csv reports.csv --radius 5000 --share 0.03

**The right answer** is no outage, in seconds. The tickets ask for seconds at this size, and
test/trickle.sh says that a trickle is quick to dismiss, however many subscribers are around it.
README.md allows time for pairs of neighbors and for the subscribers around each crowd, but here a
report has about 30 neighbors, and there's no crowd. The slowness that the owner accepted was for many
calls at once.

**The program** printed the right findings, but took 105 s in one run and 137 s in another. The same
files and radius take 2 s at `--share 2` or `--share 0`, and 27 s at `--share 0.1`. Adding
`--min-lines 50` to the slow command finds no outage in 1 s.

### For the owner to decide
1. **`--skip-copies` refuses a report that was corrected between exports.** Add
   `R02,2027-01-08T09:03:00Z,L02` to example/reports.csv. The run stops with exit code 1 and
   `report "R02" is listed twice, with a different time or line`, so someone still has to edit the file
   during an outage. The ticket says to keep the first. I don't count it as a bug, since keeping the first
   would let the rows' order change the findings. It's the open question in NOTES.md.
2. **A file that's cut short can be accepted without a warning,** if the cut is between rows or in the
   last cell. Three calls about L10, L11 and L12 were an outage. Without the file's last two bytes, the
   third was about the distant L1, and all three were isolated, with exit code 0. CSV needs no final
   newline, so that's a valid file. Should a missing one get a warning?
3. **With `--trace`, one stray still hides a fault of three lines.** Three lines on a cabinet called at
   9:00, and a neighbor on another cabinet at 8:40. The exchange was named, and the start was 8:40.
   That follows the ticket, since 3 of 4 is under the default `--agree` of 80.

I also saw each limit that the owner has already settled, and each named the exchange in place of a
cabinet: repeat calls that link two faults, a stray without `--trace`, cabinets that fail together, and
lines at 0, 0.

### What else I tried
- **The rules.** 4,000 random towns matched a separate model in Python, in the JSON and the text's
  headings. They had many ties, calls at the ends of windows and spans, several trees, the poles and the
  180th meridian, shuffled rows and columns, and each mix of `--trace` and `--skip-copies`. The owner's
  15 cases give their output and exit codes.
- **Copies** with other offsets, spaces, quotes or case, mistakes in copies, a second header, and lines
  or equipment listed twice.
- **Odd values:** years 0 and 9999, leap seconds, NaN and huge coordinates, rings of equipment, the ends
  of the options' ranges, and names with line breaks, escapes or an outage's heading in them.
- **Files:** the example cut at every byte, a link, a pipe that stalls for 35 s, a folder, closed streams,
  a full disk, and the program's own output as its input.
- **A million lines and 140,000 reports:** each listed twice, all in ten minutes, all about one line,
  50,000 lines at 0, 0, a piece for each line, the largest radius and a window of 30 days. Each took under 9 s.

## 2027-01-08, at 6462d4e
This review looked where the one above didn't. I found no new bug, but its slow case is still open.

### The open bug also happens at the default share
**Input.** The three files above, with `--radius 5000 --window 1d`.

**The right answer** is no outage, in seconds, since there's still no crowd.

**The program** printed that after 70 s. The extra neighbors don't account for the time: adding
`--min-lines 2000` finds no outage in 10 s, and adding `--share 0` groups every report in 9 s.

### For the owner to decide
Each of these follows the tickets or the documented rules, so I don't count it as a bug.
1. **With `--trace`, one line at 0, 0 ruins an outage's area.** Add `L11,0,0,POLE-1` to the example's
   lines and `R13,2027-01-08T09:15:00Z,L11` to its reports. Outage 1 takes the call in as a follow-up, and
   its area goes from 116 m in Exeter to `within 4,495,159 m of 41.25165, -2.52776`, in Spain. Without
   `--trace`, the call is isolated. Should a distant follow-up count toward the area?
2. **With `--trace`, a rural exchange's fault can still show as many outages, or none.** README.md gives
   that fault as a reason for the option, but its "Its limit" mentions none of these cases.
   - Ten villages 2 km apart had a cabinet each, and all 200 lines called at 9:00. There were ten
     outages, and none named the exchange.
   - Three villages were directly on the exchange. Three lines called from one at 9:00, four from the next
     at 9:01 and five from the last at 9:02. That gave three outages, all naming the exchange. With the
     times reversed it gave one, since an outage never takes in a larger or an earlier one.
   - All 50 lines of a cabinet called at 9:00, from farms 445 m apart along a road, and all were isolated.
     `--radius 500` found the outage.
3. **Strays can join two faults, which stay joined after the strays leave.** Fifty of a cabinet's lines
   called at 9:00, and the other fifty at 15:00. With `--trace`, those were two outages. I then added a
   call every 20 minutes between them, from lines on the cabinet next door. Those calls left as strays,
   but the two faults were now one outage from 9:00. Should what stays be grouped again?
4. **Two stray quotes in an ignored column can hide reports without a warning.** Give the example's
   reports a `note` column, with a bare `"` as a ditto mark for R11 and R12. R12 is read as part of R11's
   note, so it prints 11 reports and loses Outage 2, with exit code 0. That's valid CSV, and matters only if
   the file is edited by hand or the export doesn't escape quotes.
5. **`--skip-copies` misses a copy whose name has an invisible character.** With a no-break space after
   `R02`, or a byte order mark before it, a copy of that row is counted as a 13th report.
6. **Very frequent repeats are slow.** When 400 neighboring lines of a million each reported once a minute
   for nearly six hours, the 140,000 reports took 49 s at the default options. Once every ten minutes took
   1 s. README.md allows for that, and it matters only if automatic alarms are fed in as reports.

### What else I tried
- **Larger towns with `--trace --skip-copies`.** 2,000 of them, with about 370 reports each and up to 40
  pieces, matched a new model in Python in every field of the JSON, including the area's center and radius.
  They had strays of strays three deep, 4,900 small faults and 9,900 outages that were taken in.
- **Spellings:** about 80 ways of writing the options and the times, such as `1h30m`, `0.005` and `+0100`.
- **Other exports:** UTF-16, lone CRs, semicolons, rows of only commas, headers with no rows, and a quoted
  note that holds a report's row. Each was read correctly or refused.
- **Streams:** a file that's replaced or rewritten during the run, a named pipe, nonblocking pipes, partly
  read standard input, odd file names, a limit on the output's size, and 4.4 GB of reports through a pipe.
- **A million lines** with 210,000 shuffled pieces, with a chain or a ring of a million pieces, with long
  names, or spread over the globe. Each took under 4 s. A year's two million reports took 34 s with
  `--trace`. Storms among tower blocks, or with a fifth of the lines at 0, 0, took 30 to 70 s, which is the
  slowness that the owner accepted.

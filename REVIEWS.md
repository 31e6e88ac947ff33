# Reviews

## 2027-01-08, at 5f5b5e0
I found one bug, which is a slow case, and no wrong answer, lost report or panic.

### Bug: a quiet month takes two minutes with a wide radius and a small share
**Input.** A million lines about 22 m apart, and 140,000 unrelated calls, one every 18 seconds.
The options look for a wide outage: about 50 lines, among the 165,000 within 5 km.

    printf 'equipment,parent\nX,\n' > equipment.csv
    awk 'BEGIN {
      print "line,latitude,longitude,equipment"
      for (i = 0; i < 1e6; i++) printf "L%d,%.4f,%.4f,X\n", i, 50 + int(i / 1000) * .0002, i % 1000 * .0003
    }' > lines.csv
    awk 'BEGIN {
      print "report,time,line"
      for (i = 0; i < 140000; i++) {
        t = i * 18
        printf "R%d,2027-01-%02dT%02d:%02d:%02dZ,L%d\n", i, 1 + t / 86400, t / 3600 % 24, t / 60 % 60,
          t % 60, i * 618437 % 1e6
      }
    }' > reports.csv
    tmp/main --equipment equipment.csv --lines lines.csv reports.csv --radius 5000 --share 0.03

**The right answer** is no outage, in seconds. The tickets ask for seconds at this size, and
test/trickle.sh says that a trickle is quick to dismiss, however many subscribers are around it.
README.md allows time for pairs of neighbors and for the subscribers around each crowd, but here a
report has about 30 neighbors, and there's no crowd. The slowness that the owner accepted was for many
calls at once.

**The program** printed the right findings, but took 105 s in one run and 137 s in another. The same
files and radius take 2 s at `--share 2` or `--share 0`, and 27 s at `--share 0.1`. Adding
`--min-lines 50` to the slow command finds no outage in 1 s.

### For the owner to decide
1. **`--skip-copies` refuses a report that was corrected between exports.** Add
   `R02,2027-01-08T09:03:00Z,L02` to example/reports.csv. The run stops with exit code 1 and
   `report "R02" is listed twice, with a different time or line`, so someone still has to edit the file
   during an outage. The ticket says to keep the first. I don't count it as a bug, since keeping the first
   would let the rows' order change the findings. It's the open question in NOTES.md.
2. **A file that's cut short can be accepted without a warning,** if the cut is between rows or in the
   last cell. Three calls about L10, L11 and L12 were an outage. Without the file's last two bytes, the
   third was about the distant L1, and all three were isolated, with exit code 0. CSV needs no final
   newline, so that's a valid file. Should a missing one get a warning?
3. **With `--trace`, one stray still hides a fault of three lines.** Three lines on a cabinet called at
   9:00, and a neighbor on another cabinet at 8:40. The exchange was named, and the start was 8:40.
   That follows the ticket, since 3 of 4 is under the default `--agree` of 80.

I also saw each limit that the owner has already settled, and each named the exchange in place of a
cabinet: repeat calls that link two faults, a stray without `--trace`, cabinets that fail together, and
lines at 0, 0.

### What else I tried
- **The rules.** 4,000 random towns matched a separate model in Python, in the JSON and the text's
  headings. They had many ties, calls at the ends of windows and spans, several trees, the poles and the
  180th meridian, shuffled rows and columns, and each mix of `--trace` and `--skip-copies`. The owner's
  15 cases give their output and exit codes.
- **Copies** with other offsets, spaces, quotes or case, mistakes in copies, a second header, and lines
  or equipment listed twice.
- **Odd values:** years 0 and 9999, leap seconds, NaN and huge coordinates, rings of equipment, the ends
  of the options' ranges, and names with line breaks, escapes or an outage's heading in them.
- **Files:** the example cut at every byte, a link, a pipe that stalls for 35 s, a folder, closed streams,
  a full disk, and the program's own output as its input.
- **A million lines and 140,000 reports:** each listed twice, all in ten minutes, all about one line,
  50,000 lines at 0, 0, a piece for each line, the largest radius and a window of 30 days. Each took under 9 s.

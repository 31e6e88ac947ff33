// The subscribers' lines, and the reports about them.
import ./equipment { Equipment }
import ./geo { Point }

// `piece` is the index of the equipment that the line is plugged into.
pub data Line { name: Text, point: Point, piece: Size }

// `lines` has every subscriber, whether or not they've called.
pub data Network { equipment: Equipment, lines: List<Line> }
  where every line in lines { line.piece < equipment.pieces.size }

// One call to the fault line. `line` is an index into the network's lines.
pub data Report { time: Moment, name: Text, line: Size }

// By time, and then by name.
pub Report is Ordered

// Whether a piece serves the line that a report is about.
pub fn Network.is_served(self, report: Report, piece: Size) -> Bool {
  @equipment.feeds(piece, @lines[report.line].piece)
}

// The order comes from the fields' order, which the lists and the tie-breaks rely on.
pub proof fn sorts_by_time_and_name(a: Report, b: Report) {
  claim if a.time < b.time or (a.time == b.time and a.name < b.name) { a < b }
}

// The subscribers' lines, and the reports about them.
import ./equipment { Equipment }
import ./geo { Point }

// `piece` is the index of the equipment that the line is plugged into.
pub data Line { name: Text, point: Point, piece: Size }

// `lines` has every subscriber, whether or not they've called.
pub data Network { equipment: Equipment, lines: List<Line> }
  where every line in lines { line.piece < equipment.pieces.size }

// One call to the fault line. `line` is an index into the network's lines.
pub data Report { time: Moment, name: Text, line: Size }

// By time, and then by name.
pub Report is Ordered

// The order comes from the fields' order, which the lists and the tie-breaks rely on.
pub proof fn sorts_by_time_and_name(a: Report, b: Report) {
  claim if a.time < b.time or (a.time == b.time and a.name < b.name) { a < b }
}

pub spec fn is_in_order(reports: [Report]) -> Bool {
  every j in 0..reports.size {
    every i in 0..j { reports[i] <= reports[j] }
  }
}

// The groups are in the order of their first reports.
pub spec fn start_in_order(groups: [List<Report>]) -> Bool {
  every j in 0..groups.size {
    every i in 0..j {
      groups[i].first() is some(a) and groups[j].first() is some(b) and a <= b
    }
  }
}

pub spec fn is_reported(reports: [Report], line: Int) -> Bool {
  any report in reports { report.line == line }
}

// Whether a piece serves the line that a report is about.
pub fn Network.is_served(self, report: Report, piece: Size) -> Bool {
  @equipment.feeds(piece, @lines[report.line].piece)
}

pub spec fn serves_line(network: Network, piece: Int, line: Int) -> Bool {
  network.lines.get(line) is some(found) and network.equipment.serves(piece, found.piece)
}

pub spec fn serves_all(network: Network, piece: Int, reports: [Report]) -> Bool {
  every report in reports {
    network.lines.get(report.line) is some(line) and network.equipment.serves(piece, line.piece)
  }
}

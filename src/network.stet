// The subscribers' lines, and the reports about them.
import ./equipment { Equipment }
import ./geo { Point }

part proofs/network

// `piece` is the index of the equipment that the line is plugged into.
pub data Line { name: Text, point: Point, piece: Size }

// `lines` has every subscriber, whether or not they've called.
pub data Network { equipment: Equipment, lines: List<Line> }
  where every line in lines { line.piece < equipment.pieces.size }

// One call to the fault line. `line` is an index into the network's lines.
pub data Report { time: Moment, name: Text, line: Size }

// By time, and then by name.
pub Report is Ordered

// The order comes from the fields' order, which the lists and the tie-breaks rely on.
pub proof fn sorts_by_time_and_name(a: Report, b: Report) {
  claim if a.time < b.time or (a.time == b.time and a.name < b.name) { a < b }
}

pub spec fn is_in_order(reports: [Report]) -> Bool {
  every j in 0..reports.size {
    every i in 0..j { reports[i] <= reports[j] }
  }
}

// The groups are in the order of their first reports.
pub spec fn start_in_order(groups: [List<Report>]) -> Bool {
  every j in 0..groups.size {
    every i in 0..j {
      groups[i].first() is some(a) and groups[j].first() is some(b) and a <= b
    }
  }
}

pub spec fn is_reported(reports: [Report], line: Int) -> Bool {
  any report in reports { report.line == line }
}

// Each of these lines once, which is how repeat calls come to count once.
pub fn different_lines(lines: [Size]) -> Set<Size> {
  claim every line: Size { result.has(line) == lines.has(line) }

  // So counting them is the same as going through all `total` lines, and counting those given.
  claim every total: Size {
    if every line in lines { line < total } {
      are_picked(result.keys(), total, line => any given in lines { given == line })
    }
  } by {
    distinct_are_picked(result.keys(), total, line => any given in lines { given == line })
  }

  Set.of(lines)
}

// `found` has each of the first `total` lines that's wanted, once and in any order.
pub spec fn are_picked(found: [Size], total: Int, is_wanted: fn(Int) -> Bool) -> Bool {
  opaque

  claim if result { found.size == range_list(0, total).count(is_wanted) }

  is_permutation(found.map(line => Int(line)), range_list(0, total).filter(is_wanted))
}

// The lines that the reports are about, each once.
pub fn Network.lines_of(self, reports: [Report]) -> List<Size> {
  require every report in reports { report.line < @lines.size }
  claim every report in reports { result.has(report.line) }
  claim every line in result { is_reported(reports, line) }
  claim are_picked(result, @lines.size, line => is_reported(reports, line))

  different_lines(reports.map(report => report.line)).keys()
}

// Whether a piece serves the line that a report is about.
pub fn Network.is_served(self, report: Report, piece: Size) -> Bool {
  @equipment.feeds(piece, @lines[report.line].piece)
}

pub spec fn serves_line(network: Network, piece: Int, line: Int) -> Bool {
  network.lines.get(line) is some(found) and network.equipment.serves(piece, found.piece)
}

pub spec fn serves_all(network: Network, piece: Int, reports: [Report]) -> Bool {
  every report in reports {
    network.lines.get(report.line) is some(line) and network.equipment.serves(piece, line.piece)
  }
}

// The last step of tracing: an outage takes in the later calls about the equipment that it names.
import ./crowds { Percent, Window }
import ./equipment { Equipment }
import ./network { Network, Report }
import ./outages { Findings, Outage }

// An outage or an isolated report. Cases are referred to by their turn, and the isolated come last.
data Case {
  reports: List<Report>,
  start: Moment,
  piece: Size?,       // The nearest equipment that serves all of its lines.
  span_end: Moment?,  // This is none if it takes nothing in.
}

fn Case.of_report(network: Network, report: Report) -> Case {
  Case {
    reports: [report],
    start: report.time,
    piece: network.lines[report.line].piece,
    span_end: none,
  }
}

fn Case.of_outage(outage: Outage, subscribers: [Size], share: Percent, hold: Window) -> Case {
  Outage { reports, line_count, start, piece, .. } = outage
  is_large_enough =
    piece is some(named) and line_count * 100 * 100 >= subscribers[named] * share.units
  last = reports[reports.size - 1].time
  Case { reports, start, piece, span_end: if is_large_enough { last + hold } else { none } }
}

fn Case.lasts_until(self, time: Moment) -> Bool { @span_end is some(end) and time <= end }

// The first in turn of the outages whose spans are open on a case's piece or upstream of it.
fn first_open(
  equipment: Equipment,
  cases: [Case],
  edit open: List<List<Size>>,
  turn: Size,
) -> Size {
  var first = turn, next = cases[turn].piece
  while next is some(piece) {
    open[piece].retain(other => cases[other].lasts_until(cases[turn].start))
    for other in open[piece] { first = min(first, other) }
    next = equipment.pieces[piece].parent
  }

  first
}

// The case that each one ends up in, which is itself unless it's taken in.
//
// Giving each outage its turn would have it search all that happened in its span, which is slow in
// a storm. But only an outage that starts no later can take a case in. So this goes in order of
// time, and gives each case to the outage that would have reached it first.
fn find_takers(equipment: Equipment, cases: [Case]) -> List<Size> {
  var takers = List.filled_by(cases.size, turn => Size(turn))
  var open = List.filled(equipment.pieces.size, List<Size>())
  for turn in takers.sorted_by(turn => (cases[turn].start, turn)) {
    takers[turn] = first_open(equipment, cases, edit open, turn)
    if takers[turn] == turn and cases[turn].piece is some(piece) { open[piece].push(turn) }
  }

  takers
}

// `subscribers` has how many lines each piece serves.
pub fn take_in(
  network: Network,
  take earlier: Findings,
  subscribers: [Size],
  share: Percent,
  hold: Window,
) -> Findings {
  in_turn = earlier.outages.sorted_by(outage => (-outage.line_count, outage.reports[0]))
  cases = in_turn.map(outage => Case.of_outage(outage, subscribers, share, hold))
    + earlier.isolated.map(report => Case.of_report(network, report))
  takers = find_takers(network.equipment, cases)

  var groups = List.filled(cases.size, List<Report>())
  for turn, case in cases { groups[takers[turn]].extend(case.reports) }

  var findings = Findings { outages: [], isolated: [] }
  for turn, reports in groups {
    if turn >= in_turn.size {
      findings.isolated.extend(reports)
    } else if takers[turn] == turn {
      findings.outages.push(Outage.of(network, reports.sorted()))
    }
  }

  findings
}

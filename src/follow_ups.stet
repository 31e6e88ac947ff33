// The last step of tracing: an outage takes in the later calls about the equipment that it names.
import ./equipment { serving_is_transitive }
import ./findings { Findings, Outage, are_sound, one_more_is_sound, sorting_keeps_outages_sound }
import ./geo { Meters, Point, are_within }
import ./network { Network, Report, serves_all }
import ./rules { squared_gap }
import ./silences { is_silent_after, is_unbroken }
import ./thresholds { Percent, Window, meets_share }

part proofs/follow_ups

// How far from an outage's first report a follow-up may be: 100 km. The claims don't use this, and
// `is_within_100_km` gives the limit again, so that a slip in either one fails the proof.
const reach: Meters = 100_000

// An outage or an isolated report. Cases are referred to by their turn, and the isolated come last.
data Case {
  reports: List<Report>,
  start: Moment,
  origin: Point,      // The place of its first report.
  piece: Size?,       // The nearest equipment that serves all of its lines.
  span_end: Moment?,  // This is none if it takes nothing in.
}

fn Case.of_report(network: Network, report: Report) -> Case {
  claim result.reports == [report]
  claim every max_silence: Window { result.is_sound(network, max_silence) }

  Case {
    reports: [report],
    start: report.time,
    origin: network.lines[report.line].point,
    piece: network.lines[report.line].piece,
    span_end: none,
  }
}

fn Case.of_outage(
  network: Network,
  outage: Outage,
  subscribers: [Size],
  share: Percent,
  hold: Window,
) -> Case {
  claim every max_silence: Window {
    if hold <= max_silence and outage.is_sound(network, max_silence) {
      result.is_sound(network, max_silence)
    }
  }

  Outage { reports, line_count, start, piece, .. } = outage
  is_large_enough = piece is some(named) and meets_share(line_count, subscribers[named], share)
  last = reports[reports.size - 1].time
  origin = network.lines[reports[0].line].point
  Case { reports, start, origin, piece, span_end: if is_large_enough { last + hold } else { none } }
}

fn Case.lasts_until(self, time: Moment) -> Bool { @span_end is some(end) and time <= end }

fn Case.reaches(self, network: Network, other: Case) -> Bool {
  claim result == are_within_100_km(network, @origin, other.reports)

  other.reports.all(report => are_within(@origin, network.lines[report.line].point, reach))
}

// Whether the other case starts within this one's span, and has only lines that its piece serves
// and that are within reach.
spec fn Case.covers(self, network: Network, other: Case) -> Bool {
  @span_end is some(end)
    and @start <= other.start <= end
    and @piece is some(upper)
    and other.piece is some(lower)
    and network.equipment.serves(upper, lower)
    and are_within_100_km(network, @origin, other.reports)
}

// What taking turns gives this case: it goes to the first outage that covers it and wasn't taken in
// itself, unless its own turn comes before that.
spec fn is_settled(network: Network, cases: [Case], takers: [Size], turn: Int) -> Bool {
  taker = takers.get(turn) else return false
  takers.size == cases.size
    and taker <= turn
    and takers[taker] == taker
    and (taker == turn or cases[taker].covers(network, cases[turn]))
    and every other in 0..taker {
      takers[other] != other or not cases[other].covers(network, cases[turn])
    }
}

// The first in turn of the outages that reach a case and whose spans are open on its piece or
// upstream of it, or the case itself if that's sooner. `open` lists the outages by piece, and loses
// those that have ended.
fn first_open(network: Network, cases: [Case], edit open: List<List<Size>>, turn: Size) -> Size {
  proved require turn < cases.size and are_open(network, cases, open, cases[turn].start)
  claim drops_only_ended(cases, old open, open, cases[turn].start)
  claim result == turn
    or (result < turn
      and is_listed(cases, old open, result)
      and cases[result].covers(network, cases[turn]))
  claim every other in 0..result {
    if is_listed(cases, old open, other) { not cases[other].covers(network, cases[turn]) }
  }

  var first = turn, next = cases[turn].piece
  while next is some(piece) {
    invariant drops_only_ended(cases, old open, open, cases[turn].start)
    invariant if next is some(at) {
      cases[turn].piece is some(own) and every upper: Int {
        if network.equipment.serves(upper, at) { network.equipment.serves(upper, own) }
      }
    }

    invariant every other in 0..first {
      if is_listed(cases, old open, other) and cases[other].covers(network, cases[turn]) {
        next is some(at)
          and cases[other].piece is some(upper)
          and network.equipment.serves(upper, at)
      }
    }

    open[piece].retain(other => cases[other].lasts_until(cases[turn].start))
    reaching = open[piece].filter(other => cases[other].reaches(network, cases[turn]))
    first = min(first, reaching.min() else turn)
    next = network.equipment.pieces[piece].parent
  }

  first
}

// The case that each one ends up in, which is itself unless it's taken in.
//
// Giving each outage its turn would have it search all that happened in its span, which is slow in
// a storm. But only an outage that starts no later can take a case in. So this goes in order of
// time, and gives each case to the outage that would have reached it first.
fn find_takers(network: Network, cases: [Case]) -> List<Size> {
  claim result.size == cases.size
  claim every turn in 0..cases.size { is_settled(network, cases, result, turn) }

  var takers = List.filled_by(cases.size, turn => Size(turn))
  var open = List.filled(network.equipment.pieces.size, List<Size>())
  by_time = takers.sorted_by(turn => (cases[turn].start, turn))
  for done, turn in by_time {
    invariant every piece, turns in open {
      every other in turns {
        other < cases.size
          and cases[other].piece == piece
          and takers[other] == other
          and is_done(cases, by_time, done, other)
      }
    }

    invariant every other in 0..cases.size {
      if is_done(cases, by_time, done, other) { is_settled(network, cases, takers, other) }
    }

    invariant every other in 0..cases.size {
      if done < by_time.size
          and is_done(cases, by_time, done, other)
          and takers[other] == other
          and cases[other].piece is not none
          and cases[other].lasts_until(cases[by_time[done]].start) {
        is_listed(cases, open, other)
      }
    }

    proof one_more_is_done(cases, by_time, done)
    takers[turn] = first_open(network, cases, edit open, turn)
    if takers[turn] == turn and cases[turn].piece is some(piece) { open[piece].push(turn) }
  }

  takers
}

// The reports that each case ends up with.
fn gather(cases: [Case], takers: [Size]) -> List<List<Report>> {
  require takers.size == cases.size
  claim are_gathered(cases, takers, result, cases.size)
  claim every report: Report {
    result.sum(group => group.count_of(report)) == cases.sum(case => case.reports.count_of(report))
  }

  var groups = List.filled(cases.size, List<Report>())
  for turn, case in cases { groups[takers[turn]].extend(case.reports) }

  groups
}

// Points are in centimeters, so 100 km is 10,000,000.
spec fn is_within_100_km(network: Network, origin: Point, report: Report) -> Bool {
  opaque

  network.lines.get(report.line) is some(line)
    and squared_gap(origin, line.point) <= 10_000_000 * 10_000_000
}

spec fn are_within_100_km(network: Network, origin: Point, reports: [Report]) -> Bool {
  opaque

  every report in reports { is_within_100_km(network, origin, report) }
}

// The place of the first of these reports.
spec fn origin_of(network: Network, reports: [Report]) -> Point? {
  network.lines.get((try reports.first()).line)?.point
}

// The outage still has all of its reports, and the same start and equipment. Any others are near
// its own first report.
pub spec fn is_extended(network: Network, before: Outage, after: Outage) -> Bool {
  after.start == before.start
    and after.piece == before.piece
    and (every report in before.reports { after.reports.has(report) })
    and origin_of(network, before.reports) is some(origin)
    and every report in after.reports {
      before.reports.has(report) or is_within_100_km(network, origin, report)
    }
}

// `reports` has the outage's own and those that it took in.
fn extended(
  network: Network,
  outage: Outage,
  reports: [Report],
  max_silence: ProofOnly<Duration>,
) -> Outage {
  proved require outage.is_sound(network, max_silence), is_unbroken(reports, max_silence)
  proved require every report in outage.reports { reports.has(report) }
  proved require every report in reports { is_own_or_follow_up(network, outage, report) }
  claim is_permutation(result.reports, reports)
  claim result.is_sound(network, max_silence) and is_extended(network, outage, result)

  grown = Outage.of(network, reports.sorted())
  proof piece_is_kept(network, outage, grown)
  grown
}

// `subscribers` has how many lines each piece serves. A follow-up comes within the hold, so it
// makes no silence longer than `max_silence`.
pub fn take_in(
  network: Network,
  take earlier: Findings,
  subscribers: [Size],
  share: Percent,
  hold: Window,
  max_silence: ProofOnly<Duration>,
) -> Findings {
  proved require hold <= max_silence
  proved require are_sound(network, earlier.outages, max_silence)
  claim every report: Report {
    result.times_listed(report) == (old earlier).times_listed(report)
  }

  claim are_sound(network, result.outages, max_silence)

  // Taking in follow-ups never changes an outage's start or its equipment, and none of them is
  // more than 100 km from its first report.
  claim every outage in result.outages {
    any before in (old earlier).outages { is_extended(network, before, outage) }
  }

  in_turn = earlier.outages.sorted_by(outage => (-outage.line_count, outage.reports[0]))
  proof sorting_keeps_outages_sound(network, (old earlier).outages, in_turn, max_silence)
  shared = in_turn.map(outage => Case.of_outage(network, outage, subscribers, share, hold))
  lone = earlier.isolated.map(report => Case.of_report(network, report))
  proof cases_list_every_report(old earlier, in_turn, shared, lone)
  cases = shared + lone

  takers = find_takers(network, cases)
  groups = gather(cases, takers)

  var findings = Findings { outages: [], isolated: [] }
  for turn, reports in groups {
    invariant every report: Report {
      findings.times_listed(report) == groups[..turn].sum(group => group.count_of(report))
    }

    invariant are_sound(network, findings.outages, max_silence)

    if turn >= in_turn.size {
      findings.isolated.extend(reports)
    } else if takers[turn] == turn {
      proof group_fits_its_taker(network, cases, takers, groups, turn, max_silence)
      proof group_is_unbroken(network, cases, takers, groups, turn, max_silence)
      grown = extended(network, in_turn[turn], reports, max_silence)
      proof one_more_is_sound(network, findings.outages, grown, max_silence)
      findings.outages.push(grown)
    }
  }

  findings
}

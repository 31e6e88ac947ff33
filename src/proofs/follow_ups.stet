// Why going in order of time gives the same answer as taking turns, and why follow-ups change no
// outage's start or equipment.
part of follow_ups

spec fn is_listed(cases: [Case], open: [List<Size>], turn: Int) -> Bool {
  cases.get(turn) is some(case)
    and case.piece is some(piece)
    and open.get(piece) is some(turns)
    and any other in turns { other == turn }
}

// Each piece lists only cases that name it and have started.
spec fn are_open(network: Network, cases: [Case], open: [List<Size>], now: Moment) -> Bool {
  open.size == network.equipment.pieces.size and every piece, turns in open {
    every turn in turns {
      turn < cases.size and cases[turn].piece == piece and cases[turn].start <= now
    }
  }
}

spec fn drops_only_ended(
  cases: [Case],
  before: [List<Size>],
  after: [List<Size>],
  now: Moment,
) -> Bool {
  after.size == before.size and every piece in 0..before.size {
    (every turn in after[piece] { before[piece].has(turn) }) and every turn in before[piece] {
      if turn < cases.size and cases[turn].lasts_until(now) { after[piece].has(turn) }
    }
  }
}

spec fn comes_before(cases: [Case], a: Int, b: Int) -> Bool {
  cases.get(a) is some(first)
    and cases.get(b) is some(second)
    and (first.start < second.start or (first.start == second.start and a < b))
}

spec fn is_by_time(cases: [Case], order: [Size]) -> Bool {
  (every turn in order { turn < cases.size })
    and (every turn in 0..cases.size {
      any at in 0..order.size { order[at] == turn }
    })
    and every j in 0..order.size {
      every i in 0..j { comes_before(cases, order[i], order[j]) }
    }
}

spec fn is_done(cases: [Case], order: [Size], done: Int, turn: Int) -> Bool {
  next = order.get(done) else return true
  comes_before(cases, turn, next)
}

proof fn one_more_is_done(cases: [Case], order: [Size], done: Int) {
  require is_by_time(cases, order), 0 <= done < order.size
  claim every turn in 0..cases.size {
    is_done(cases, order, done + 1, turn)
      == (is_done(cases, order, done, turn) or turn == order[done])
  }
}

// Each group has the reports of those of the first `done` cases that went to it, and no others.
spec fn are_gathered(cases: [Case], takers: [Size], groups: [List<Report>], done: Int) -> Bool {
  groups.size == cases.size
    and takers.size == cases.size
    and 0 <= done <= cases.size
    and (every turn in 0..done {
      takers[turn] < groups.size
        and every report in cases[turn].reports { groups[takers[turn]].has(report) }
    })
    and every taker, group in groups {
      every report in group {
        any turn in 0..done { takers[turn] == taker and cases[turn].reports.has(report) }
      }
    }
}

spec fn is_follow_up(
  network: Network,
  start: Moment,
  origin: Point?,
  piece: Size?,
  report: Report,
) -> Bool {
  report.time >= start
    and piece is some(named)
    and network.lines.get(report.line) is some(line)
    and network.equipment.serves(named, line.piece)
    and origin is some(point)
    and is_within_100_km(network, point, report)
}

spec fn is_own_or_follow_up(network: Network, outage: Outage, report: Report) -> Bool {
  origin = origin_of(network, outage.reports)
  outage.reports.has(report) or is_follow_up(network, outage.start, origin, outage.piece, report)
}

// What `Outage.is_sound` is for an outage: the case's start, origin and piece are right for its
// reports, and it has no long silence, even up to the end of its span.
spec fn Case.is_sound(self, network: Network, max_silence: Duration) -> Bool {
  opaque

  (any report in @reports { report.time == @start })
    and (every report in @reports { report.time >= @start })
    and origin_of(network, @reports) == @origin
    and (if @piece is some(named) { serves_all(network, named, @reports) })
    and is_unbroken(@reports, max_silence)
    and if @span_end is some(end) {
      any report in @reports { end.micros() <= report.time.micros() + max_silence.micros() }
    }
}

proof fn covered_reports_follow_up(
  network: Network,
  taker: Case,
  taken: Case,
  max_silence: Duration,
) {
  require taken.is_sound(network, max_silence), taker.covers(network, taken)
  claim every report in taken.reports {
    is_follow_up(network, taker.start, taker.origin, taker.piece, report)
  } by {
    if taker.piece is some(upper) and taken.piece is some(middle) {
      serving_is_transitive(network.equipment, upper, middle, network.lines[report.line].piece)
    }
  }
}

proof fn group_fits_its_taker(
  network: Network,
  cases: [Case],
  takers: [Size],
  groups: [List<Report>],
  taker: Size,
  max_silence: Duration,
) {
  require are_gathered(cases, takers, groups, cases.size), taker < cases.size
  require every turn in 0..cases.size {
    cases[turn].is_sound(network, max_silence) and is_settled(network, cases, takers, turn)
  }

  claim every report in groups[taker] {
    cases[taker].reports.has(report)
      or is_follow_up(network, cases[taker].start, cases[taker].origin, cases[taker].piece, report)
  }

  prove every turn in 0..cases.size {
    if takers[turn] == taker and turn != taker {
      every report in cases[turn].reports {
        is_follow_up(network, cases[taker].start, cases[taker].origin, cases[taker].piece, report)
      }
    }
  } by {
    covered_reports_follow_up(network, cases[taker], cases[turn], max_silence)
  }
}

proof fn cases_list_every_report(
  findings: Findings,
  in_turn: [Outage],
  shared: [Case],
  lone: [Case],
) {
  require is_permutation(in_turn, findings.outages)
  require shared.size == in_turn.size,
    every at, case in shared { case.reports == in_turn[at].reports }
  require lone.size == findings.isolated.size,
    every at, case in lone { case.reports == [findings.isolated[at]] }
  claim every report: Report {
    (shared + lone).sum(case => case.reports.count_of(report)) == findings.times_listed(report)
  } by {
    prove shared.map(case => case.reports.count_of(report))
      == in_turn.map(outage => outage.reports.count_of(report))
    prove shared.sum(case => case.reports.count_of(report))
      == in_turn.sum(outage => outage.reports.count_of(report))
  }
}

proof fn piece_is_kept(network: Network, before: Outage, after: Outage) {
  require before.is_shared(),
    before.names_nearest_piece(network),
    after.names_nearest_piece(network)
  require every report in before.reports { after.reports.has(report) }
  require every report in after.reports { is_own_or_follow_up(network, before, report) }
  claim after.piece == before.piece
}

proof fn group_is_unbroken(
  network: Network,
  cases: [Case],
  takers: [Size],
  groups: [List<Report>],
  taker: Size,
  max_silence: Duration,
) {
  require are_gathered(cases, takers, groups, cases.size),
    taker < cases.size,
    takers[taker] == taker
  require every turn in 0..cases.size {
    cases[turn].is_sound(network, max_silence) and is_settled(network, cases, takers, turn)
  }

  claim is_unbroken(groups[taker], max_silence)

  // Each case would be on one side of a silence, and on the same side as its taker.
  prove every from: Int {
    not is_silent_after(groups[taker], from, max_silence.micros())
  } by {
    if is_silent_after(groups[taker], from, max_silence.micros()) {
      prove every turn in 0..cases.size {
        if takers[turn] == taker {
          every report in cases[turn].reports {
            (report.time.micros() <= from) == (cases[taker].start.micros() <= from)
          }
        }
      } by {
        stays_with_its_taker(network, cases[taker], cases[turn], from, max_silence)
      }
    }
  }
}

proof fn stays_with_its_taker(
  network: Network,
  taker: Case,
  taken: Case,
  from: Int,
  max_silence: Duration,
) {
  require taker.is_sound(network, max_silence),
    taken.is_sound(network, max_silence),
    taken == taker or taker.covers(network, taken)
  require every report in taker.reports {
    not (from < report.time.micros() <= from + max_silence.micros())
  }

  require every report in taken.reports {
    not (from < report.time.micros() <= from + max_silence.micros())
  }

  claim every report in taken.reports {
    (report.time.micros() <= from) == (taker.start.micros() <= from)
  }

  prove not is_silent_after(taker.reports, from, max_silence.micros())
  prove not is_silent_after(taken.reports, from, max_silence.micros())
}

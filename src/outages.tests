import ./equipment { Equipment }
import ./findings { Outage }
import ./geo { Circle, Position }
import ./street { call, lines_at }

const usual = Thresholds { radius: 100, window: 30m, min_lines: 3, share: 0 }

fn network_at(distances: [Int]) -> Network {
  var equipment = Equipment.new()
  _ = equipment.add("cabinet", none)
  Network { equipment, lines: lines_at(distances) }
}

test "an outage has all of its lines' calls, but counts and weighs each line once" {
  calls = [call(2, 5), call(1, 6), call(0, 7), call(0, 8), call(0, 9)]
  area = Circle { center: Position { latitude: 0, longitude: 0 }, radius: 50 }
  outage = Outage { reports: calls, line_count: 3, start: Moment.epoch() + 5m, area, piece: 0 }
  expect find(network_at([-50, 0, 50, 900]), calls.reversed() + [call(3, 6)], usual)
    == Findings { outages: [outage], isolated: [call(3, 6)] }
}

test "the same lines can have two outages on one day" {
  calls = [call(0, 0), call(1, 0), call(2, 0), call(0, 300), call(1, 300), call(2, 300)]
  expect find(network_at([0, 0, 0]), calls, usual).outages.map(outage => outage.start)
    == [Moment.epoch(), Moment.epoch() + 5h]
}

test "one line's repeat calls can join two outages into one" {
  // Line 0 has a crowd with the early calls at minute 30, and with the late ones at minute 60.
  network = network_at([0, 0, 0, 0, 0, 0])
  calls: List<Report> = [call(0, 0), call(1, 0), call(2, 0), call(3, 90), call(4, 90), call(5, 90)]
  repeats = [call(0, 30), call(0, 60)]
  expect find(network, calls, usual).outages.map(outage => outage.line_count) == [3, 3]
  expect find(network, calls + repeats, usual).outages.map(outage => outage.line_count) == [6]
}

test "a line whose whole crowd went to other outages is isolated" {
  // Line 0 is a core, with lines 1 and 2 on one side and 3 and 4 on the other. But each of those is
  // nearer to a core of the outage on its own side.
  network = network_at([0, -100, -100, 100, 100, -150, 150, -250, -250, 250, 250])
  lone = [call(0, 0), call(0, 1)]
  others = List.filled_by(10, at => call(at + 1, 0))
  findings = find(network, lone + others, Thresholds { ..usual, min_lines: 5 })
  expect findings.outages.map(outage => outage.line_count) == [5, 5]
  expect findings.isolated == lone
}

test "an outage can be smaller than its crowd, if part of that is nearer to another" {
  // Line 1 has a crowd with lines 0 and 2. But line 2 calls again, in a later outage that takes
  // both of its calls.
  early: List<Report> = [call(0, 0), call(1, 0)]
  late: List<Report> = [call(2, 30), call(2, 60), call(3, 70), call(4, 70)]
  findings = find(network_at([0, 100, 200, 300, 300]), early + late, usual)
  expect findings.outages.map(outage => outage.reports) == [early, late]
}

test "no reports, no findings" {
  expect find(network_at([]), [], usual) == Findings { outages: [], isolated: [] }
}

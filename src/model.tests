// Compares `outages.find` and `tracing.find` with a slow, plain version of the rules, on small
// random towns.
import random { Rng }
import ./equipment { Equipment }
import ./geo { Point }
import ./network { Line, Network, Report }
import ./outages
import ./output { Answer }
import ./thresholds { Percent, Thresholds }
import ./tracing { Tracing }

// `route` lists a home's equipment, from the nearest up.
pub data Home { point: Point, route: List<Size> }
pub data Call { name: Text, minute: Int, home: Size }

pub data Trace { agree: Int, hold: Int }

pub data Town {
  homes: List<Home>,
  calls: List<Call>,  // By time, and then by name.
  radius: Int,
  window: Int,
  min_lines: Int,
  percent: Int,
  trace: Trace? = none,
}

pub data Incident { calls: List<Text>, homes: Int, start: Int, piece: Size?, subscribers: Int? }
pub data Verdict { incidents: List<Incident>, isolated: List<Text> }

// The route up from each piece. There are two trees.
pub const routes: List<List<Size>> = [
  [0],
  [1, 0],
  [2, 1, 0],
  [3, 1, 0],
  [4, 0],
  [5, 4, 0],
  [6],
  [7, 6],
]

// The town is flat, and places and times are coarse, so that ties and exact limits are common.
pub fn Town.random(edit rng: Rng) -> Town {
  homes = List.filled_by(1 + rng.below(40), _ => {
    block = rng.below(routes.size * 2)
    point = Point { x: 637_100_880, y: block * 5000, z: rng.below(3) * 5000 }
    Home { point, route: routes[block / 2] }
  })

  calls = List.filled_by(rng.below(60), n => Call {
    name: "{n}",
    minute: rng.below(6) * 10,
    home: rng.below(homes.size),
  })

  Town {
    homes,
    calls: calls.sorted_by(call => (call.minute, call.name)),
    radius: 50 + rng.below(3) * 25,
    window: rng.below(4) * 10,
    min_lines: 2 + rng.below(4),
    percent: rng.below(4) * 20,
  }
}

// Some homes are wired to far-off equipment, and the calls go on for longer. The town may be in up
// to four districts, 50 km apart.
pub fn Town.random_traced(edit rng: Rng) -> Town {
  var town = Town.random(edit rng)
  districts = [1, 1, 3, 4][rng.below(4)]
  for edit home in town.homes {
    if rng.below(3) == 0 { home.route = routes[rng.below(routes.size)] }
    home.point.z += rng.below(districts) * 5_000_000
  }

  shifts = 1 + rng.below(3)
  for edit call in town.calls { call.minute += rng.below(shifts) * 60 }
  town.calls.sort_by(call => (call.minute, call.name))
  town.trace = Trace { agree: [51, 60, 75, 80, 100][rng.below(5)], hold: rng.below(4) * 20 }
  town
}

// In square centimeters.
pub fn Home.distance_squared(self, other: Point) -> Int {
  (@point.x - other.x).pow(2) + (@point.y - other.y).pow(2) + (@point.z - other.z).pow(2)
}

fn Town.gap(self, a: Call, b: Call) -> (Int, Int) {
  (@homes[a.home].distance_squared(@homes[b.home].point), (a.minute - b.minute).abs())
}

fn Town.are_close(self, a: Call, b: Call) -> Bool {
  (place, time) = @gap(a, b)
  place <= (@radius * 100).pow(2) and time <= @window
}

fn count_homes(calls: [Call]) -> Int { Set.of(calls.map(call => call.home)).size }

fn Town.is_crowded(self, call: Call) -> Bool {
  callers = count_homes(@calls.filter(other => @are_close(call, other)))
  center = @homes[call.home].point
  subscribers = @homes.count(home => home.distance_squared(center) <= (@radius * 100).pow(2))
  callers >= @min_lines and callers * 100 >= subscribers * @percent
}

// Each core call swallows every group so far that it's close to.
fn Town.group(self, cores: [Call]) -> List<List<Call>> {
  var groups = List<List<Call>>()
  for core in cores {
    touched = groups.filter(group => group.any(other => @are_close(core, other)))
    groups.retain(group => not touched.has(group))
    groups.push(touched.flatten() + [core])
  }

  groups
}

fn Town.nearest_core(self, cores: [Call], call: Call) -> Call? {
  cores
    .filter(core => @are_close(call, core))
    .min_by(core => (@gap(call, core), core.minute, core.name))
}

fn Town.clusters(self) -> List<List<Call>> {
  cores = @calls.filter(call => @is_crowded(call))
  @group(cores)
    .map(
      group => @calls.filter(call => @nearest_core(cores, call) is some(core) and group.has(core))
    )
    .filter(calls => count_homes(calls) > 1)
}

fn Town.serves(self, piece: Size, call: Call) -> Bool { @homes[call.home].route.has(piece) }

fn Town.common_piece(self, calls: [Call]) -> Size? {
  @homes[calls[0].home].route.first_where(piece => calls.all(call => @serves(piece, call)))
}

fn Town.count_served(self, piece: Size) -> Int { @homes.count(home => home.route.has(piece)) }

fn Town.calls_outside(self, clusters: [List<Call>]) -> List<Call> {
  @calls.filter(call => not clusters.any(cluster => cluster.has(call)))
}

// The parts that have two homes or more, when the calls are cut at each long silence.
fn Town.cut_at_silences(self, calls: [Call], hold: Int) -> List<List<Call>> {
  var parts: List<List<Call>> = [[calls[0]]]
  for at in 1..calls.size {
    silence = calls[at].minute - calls[at - 1].minute
    if silence > @window and silence > hold { parts.push([]) }
    parts[parts.size - 1].push(calls[at])
  }

  parts.filter(part => count_homes(part) >= 2)
}

// What's left of a cluster when its strays leave, and the clusters that they form.
fn Town.without_strays(self, cluster: List<Call>, trace: Trace) -> List<List<Call>> {
  agreed = routes.filter(route => {
    served = cluster.filter(call => @serves(route[0], call))
    count_homes(served) * 100 >= count_homes(cluster) * trace.agree
  })

  longest = agreed.max_by(route => route.size) else return [cluster]
  piece = longest[0]
  strays = cluster.filter(call => not @serves(piece, call))
  formed = Town { ..self, calls: strays }.clusters()
  @cut_at_silences(cluster.filter(call => @serves(piece, call)), trace.hold)
    + formed.flat_map(calls => @without_strays(calls, trace))
}

// The clusters that these calls would form if the homes directly on a piece were the only ones.
fn Town.clusters_on(self, piece: Size, calls: [Call]) -> List<List<Call>> {
  var town = Town { ..self, calls: calls.filter(call => @homes[call.home].route[0] == piece) }
  for edit home in town.homes {
    if home.route[0] != piece { home.point = Point { x: 0, y: 0, z: 0 } }  // Far from any call.
  }

  town.clusters()
}

fn Town.are_within_100_km(self, a: Call, b: Call) -> Bool { @gap(a, b).0 <= 10_000_000.pow(2) }

fn Town.with_follow_ups(self, clusters: [List<Call>], hold: Int) -> List<List<Call>> {
  var waiting = clusters.sorted_by(calls => (-count_homes(calls), calls[0].minute, calls[0].name))
  var isolated = @calls_outside(clusters), finished = List<List<Call>>()
  while not waiting.is_empty() {
    own = waiting.remove(0)
    var members = copy own
    if @common_piece(own) is some(piece)
        and count_homes(own) * 100 >= @count_served(piece) * @percent {
      (start, end) = (own[0].minute, own[own.size - 1].minute + hold)
      eligible = @calls.filter(call => @serves(piece, call) and @are_within_100_km(own[0], call))
      members += isolated.filter(call => start <= call.minute <= end and eligible.has(call))
      members += waiting
        .filter(calls => start <= calls[0].minute <= end and calls.all(call => eligible.has(call)))
        .flatten()
    }

    isolated.retain(call => not members.has(call))
    waiting.retain(calls => not members.has(calls[0]))
    finished.push(@calls.filter(call => members.has(call)))
  }

  finished
}

fn Town.traced_clusters(self, trace: Trace) -> List<List<Call>> {
  large = @clusters().flat_map(cluster => @without_strays(cluster, trace))
  small = routes.flat_map(route => @clusters_on(route[0], @calls_outside(large)))
  @with_follow_ups(large + small, trace.hold)
}

fn Town.describe(self, calls: [Call]) -> Incident {
  piece = @common_piece(calls)
  Incident {
    calls: calls.map(call => call.name),
    homes: count_homes(calls),
    start: calls[0].minute,
    piece,
    subscribers: if @trace is none { none } else { piece.map(named => @count_served(named)) },
  }
}

pub fn Town.expected(self) -> Verdict {
  found = if @trace is some(trace) { @traced_clusters(trace) } else { @clusters() }
  clusters = found.sorted_by(calls => (calls[0].minute, calls[0].name))
  Verdict {
    incidents: clusters.map(calls => @describe(calls)),
    isolated: @calls_outside(clusters).map(call => call.name),
  }
}

// Runs the real code, with the calls in a random order.
fn Town.answer(self, edit rng: Rng) -> Answer {
  var equipment = Equipment.new()
  for route in routes { _ = equipment.add("", route.get(1)) }
  lines = @homes.map(home => Line { name: "", point: home.point, piece: home.route[0] })

  var reports = @calls.map(call => Report {
    name: call.name,
    time: Moment.epoch() + 1m * call.minute,
    line: call.home,
  })

  rng.shuffle(edit reports)
  thresholds = Thresholds {
    radius: @radius,
    window: 1m * @window,
    min_lines: @min_lines,
    share: Percent.units(@percent * 100),
  }

  network = Network { equipment, lines }
  trace = @trace else return :grouped(outages.find(network, reports, thresholds))
  settings = Tracing { agree: trace.agree, hold: 1m * trace.hold }
  :traced(tracing.find(network, reports, thresholds, settings))
}

fn Verdict.of(answer: Answer) -> Verdict {
  findings = answer.findings()
  incidents = findings.outages.map(outage => Incident {
    calls: outage.reports.map(report => report.name),
    homes: outage.line_count,
    start: outage.start.seconds() / 60,
    piece: outage.piece,
    subscribers: if answer is :traced(traced) and outage.piece is some(piece) {
      Int(traced.subscribers[piece])
    } else {
      none
    },
  })

  Verdict { incidents, isolated: findings.isolated.map(report => report.name) }
}

test "the findings match the model's, in any order" (seed: u64) {
  var rng = random.new(seed)
  town = Town.random(edit rng)
  answer = town.answer(edit rng)
  expect Verdict.of(answer) == town.expected()
  expect town.answer(edit rng) == answer
}

test "the traced findings match the model's, in any order" (seed: u64) {
  var rng = random.new(seed)
  town = Town.random_traced(edit rng)
  answer = town.answer(edit rng)
  expect Verdict.of(answer) == town.expected()
  expect town.answer(edit rng) == answer
}

test "calls that go on all day leave no long silence in a traced outage" (seed: u64) {
  var rng = random.new(seed)
  var town = Town.random_traced(edit rng)

  // Every home is near every other, so calls about any equipment can link two faults.
  town.radius = 200_000
  town.percent = 0
  for edit call in town.calls { call.minute = rng.below(town.calls.size) * 10 }
  town.calls.sort_by(call => (call.minute, call.name))

  answer = town.answer(edit rng)
  limit = 1m * max(town.window, town.trace?.hold else panic("it's traced"))
  for outage in answer.findings().outages {
    for at in 1..outage.reports.size {
      expect outage.reports[at].time - outage.reports[at - 1].time <= limit
    }
  }

  expect Verdict.of(answer) == town.expected()
}

test "a second call at the same time from every caller changes no outage" (seed: u64) {
  var rng = random.new(seed)
  town = if each(false, true) { Town.random_traced(edit rng) } else { Town.random(edit rng) }
  repeats = town.calls.map(call => Call { ..call, name: "{call.name} again" })
  once = town.answer(edit rng).findings().outages
  twice = Town { ..town, calls: town.calls + repeats }.answer(edit rng).findings().outages
  expect twice.map(outage => (outage.start, outage.area, outage.piece, outage.line_count))
    == once.map(outage => (outage.start, outage.area, outage.piece, outage.line_count))
}

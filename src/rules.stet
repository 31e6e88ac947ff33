// The rules for grouping reports, in terms of the input alone. Nothing here runs or calls the code
// that does: these are the definitions that the code is proved to follow.
import ./crowds { Thresholds }
import ./geo { Point }
import ./network { Line, Report }

// `homes` has the place of each subscriber's line.
pub spec data Region { homes: List<Point>, reports: List<Report>, thresholds: Thresholds }

pub spec fn Region.of(lines: [Line], reports: [Report], thresholds: Thresholds) -> Region {
  Region { homes: lines.map(line => line.point), reports: reports.sorted(), thresholds }
}

// In square centimeters.
spec fn squared_gap(a: Point, b: Point) -> Int {
  (a.x - b.x) * (a.x - b.x) + (a.y - b.y) * (a.y - b.y) + (a.z - b.z) * (a.z - b.z)
}

spec fn delay(a: Report, b: Report) -> Int { (a.time.micros() - b.time.micros()).abs() }

// Whether this line is within the radius of a report, reported or not.
pub spec fn Region.is_near(self, report: Report, line: Int) -> Bool {
  @homes.get(report.line) is some(center)
    and @homes.get(line) is some(home)
    and squared_gap(center, home) <= (@thresholds.radius * 100) * (@thresholds.radius * 100)
}

// Two reports are neighbors if they're close in both place and time. Each is its own neighbor.
pub spec fn Region.are_neighbors(self, a: Report, b: Report) -> Bool {
  @is_near(a, b.line) and delay(a, b) <= @thresholds.window.micros()
}

// Whether any of a report's neighbors is about this line. It makes no difference how many are.
pub spec fn Region.is_reported_near(self, report: Report, line: Int) -> Bool {
  any other in @reports { other.line == line and @are_neighbors(report, other) }
}

pub spec fn Region.subscribers_near(self, report: Report) -> Int {
  range_list(0, @homes.size).count(line => @is_near(report, line))
}

pub spec fn Region.lines_reported_near(self, report: Report) -> Int {
  range_list(0, @homes.size).count(line => @is_reported_near(report, line))
}

pub spec fn Region.has_crowd(self, report: Report) -> Bool {
  opaque

  @thresholds.is_crowd(@lines_reported_near(report), @subscribers_near(report))
}

// The rules for grouping reports, in terms of the input alone. Nothing here runs or calls the code
// that does: these are the definitions that the code is proved to follow.
import ./geo { Point }
import ./network { Line, Report }
import ./thresholds { Thresholds }

// `homes` has the place of each subscriber's line.
pub spec data Region { homes: List<Point>, reports: List<Report>, thresholds: Thresholds }

pub spec fn Region.of(lines: [Line], reports: [Report], thresholds: Thresholds) -> Region {
  Region { homes: lines.map(line => line.point), reports: reports.sorted(), thresholds }
}

// In square centimeters.
pub spec fn squared_gap(a: Point, b: Point) -> Int {
  (a.x - b.x) * (a.x - b.x) + (a.y - b.y) * (a.y - b.y) + (a.z - b.z) * (a.z - b.z)
}

spec fn delay(a: Report, b: Report) -> Int { (a.time.micros() - b.time.micros()).abs() }

// Whether this line is within the radius of a report, reported or not.
pub spec fn Region.is_near(self, report: Report, line: Int) -> Bool {
  @homes.get(report.line) is some(center)
    and @homes.get(line) is some(home)
    and squared_gap(center, home) <= (@thresholds.radius * 100) * (@thresholds.radius * 100)
}

// Two reports are neighbors if they're close in both place and time. Each is its own neighbor.
pub spec fn Region.are_neighbors(self, a: Report, b: Report) -> Bool {
  @is_near(a, b.line) and delay(a, b) <= @thresholds.window.micros()
}

// Whether any of a report's neighbors is about this line. It makes no difference how many are.
pub spec fn Region.is_reported_near(self, report: Report, line: Int) -> Bool {
  any other in @reports { other.line == line and @are_neighbors(report, other) }
}

pub spec fn Region.subscribers_near(self, report: Report) -> Int {
  range_list(0, @homes.size).count(line => @is_near(report, line))
}

pub spec fn Region.lines_reported_near(self, report: Report) -> Int {
  range_list(0, @homes.size).count(line => @is_reported_near(report, line))
}

// Whether this many lines are a crowd in a neighborhood of this many subscribers. The share's
// units are hundredths of a percent.
pub spec fn is_crowd(thresholds: Thresholds, lines: Int, subscribers: Int) -> Bool {
  lines >= thresholds.min_lines and lines * 100 * 100 >= subscribers * thresholds.share.units
}

pub spec fn Region.has_crowd(self, report: Report) -> Bool {
  opaque

  is_crowd(@thresholds, @lines_reported_near(report), @subscribers_near(report))
}

pub spec fn Region.are_linked(self, a: Report, b: Report) -> Bool {
  @are_neighbors(a, b) and @has_crowd(a) and @has_crowd(b)
}

// No link leads into or out of `side`.
pub spec fn Region.is_cut_off(self, side: [Report]) -> Bool {
  every a in @reports {
    every b in @reports {
      if @are_linked(a, b) { side.has(a) == side.has(b) }
    }
  }
}

// Whether a chain of links joins two reports: however the reports are divided into two sides with
// no link between them, these two are on the same side.
pub spec fn Region.are_chained(self, a: Report, b: Report) -> Bool {
  opaque

  every side: List<Report> {
    if @is_cut_off(side) { side.has(a) == side.has(b) }
  }
}

// Whether `a` is nearer to the report than `b` is: in place, or else in time. In a tie, it's the
// one that sorts first.
pub spec fn Region.is_nearer(self, report: Report, a: Report, b: Report) -> Bool {
  here = @homes.get(report.line) else return false
  home_a = @homes.get(a.line) else return false
  home_b = @homes.get(b.line) else return false
  (to_a, to_b) = (squared_gap(here, home_a), squared_gap(here, home_b))
  if to_a != to_b { return to_a < to_b }
  if delay(report, a) != delay(report, b) { return delay(report, a) < delay(report, b) }
  a < b
}

// Whether `core` decides the report's cluster. That's the report itself if it has a crowd, and
// otherwise its nearest neighbor that has one.
pub spec fn Region.is_anchor(self, report: Report, core: Report) -> Bool {
  opaque

  if @has_crowd(report) { return core == report }
  @has_crowd(core) and @are_neighbors(report, core) and every other in @reports {
    if @has_crowd(other) and @are_neighbors(report, other) { not @is_nearer(report, other, core) }
  }
}

pub spec fn Region.share_cluster(self, a: Report, b: Report) -> Bool {
  opaque

  any first in @reports {
    any second in @reports {
      @is_anchor(a, first) and @is_anchor(b, second) and @are_chained(first, second)
    }
  }
}

// `members` is the whole of one cluster, and nothing else.
pub spec fn is_cluster(region: Region, members: [Report]) -> Bool {
  opaque

  every a in members {
    region.reports.has(a)
      and every b in region.reports { members.has(b) == region.share_cluster(a, b) }
  }
}

// The report is in no cluster, or in one that has no other line.
pub spec fn is_alone(region: Region, report: Report) -> Bool {
  opaque

  every other in region.reports {
    if region.share_cluster(report, other) { other.line == report.line }
  }
}

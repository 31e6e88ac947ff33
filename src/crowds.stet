// Decides which reports are neighbors, and which have a crowd around them.
import ./census { Census }
import ./geo { squared_distance }
import ./grid { Grid }
import ./network { Line, Report, different_lines }
import ./rules { Region, is_crowd }
import ./thresholds { Thresholds, whole }

// The fewest subscribers among whom this many lines aren't a crowd, or none if they always are.
fn too_many_subscribers(thresholds: Thresholds, lines: Size) -> Int? {
  claim every subscribers: Size {
    is_crowd(thresholds, lines, subscribers)
      == if result is some(too_many) { subscribers < too_many } else { true }
  }

  if lines < thresholds.min_lines { return 0 }
  if thresholds.share == 0 { return none }
  lines * whole / thresholds.share.units + 1
}

// Reports are referred to by their index here.
pub type Neighborhoods {
  pub readonly reports: List<Report>,
  pub readonly thresholds: Thresholds,
  subscribers: Frozen<Census>,  // A point for each line.
  callers: Grid,                // A point for each report.
}
  claim @callers.radius == @thresholds.radius
  claim @callers.points.size == @reports.size
  claim every index, report in @reports {
    report.line < @subscribers.points.size
      and @callers.points.get(index) == @subscribers.points[report.line]
  }
  // The reports are in order of time, so those in any window are a range of indexes.
  claim every j in 0..@reports.size {
    every i in 0..j {
      @reports[i].time <= @reports[j].time and @reports[i] <= @reports[j]
    }
  }

pub fn Neighborhoods.new(
  lines: [Line],
  reports: [Report],
  thresholds: Thresholds,
) -> Neighborhoods {
  require every report in reports { report.line < lines.size }
  claim result.reports == reports.sorted() and result.thresholds == thresholds
  claim result.region() == Region.of(lines, reports, thresholds)

  in_order = reports.sorted()
  Neighborhoods {
    subscribers: Frozen.of(Census.new(lines.map(line => line.point))),
    callers: Grid.new(in_order.map(report => lines[report.line].point), thresholds.radius),
    reports: in_order,
    thresholds,
  }
}

// The neighborhoods of other reports among the same subscribers, who aren't filed all over again.
pub fn Neighborhoods.with_reports(self, reports: [Report]) -> Neighborhoods {
  claim result.reports == reports.sorted()
  claim result.region() == Region { ..@region(), reports: reports.sorted() }

  in_order = reports.sorted()
  Neighborhoods {
    subscribers: @subscribers,
    callers: Grid.new(in_order.map(report => @subscribers.points[report.line]), @thresholds.radius),
    reports: in_order,
    thresholds: @thresholds,
  }
}

pub spec fn Neighborhoods.region(self) -> Region {
  Region { homes: @subscribers.points, reports: @reports, thresholds: @thresholds }
}

pub spec fn Neighborhoods.are_neighbors(self, a: Int, b: Int) -> Bool {
  0 <= a < @reports.size
    and 0 <= b < @reports.size
    and @region().are_neighbors(@reports[a], @reports[b])
}

pub fn Neighborhoods.neighbors(self, at: Size) -> List<Size> {
  require at < @reports.size
  claim every other in result { other < @reports.size and @are_neighbors(at, other) }
  claim every other in 0..@reports.size {
    if @are_neighbors(at, other) { result.has(other) }
  }

  now = @reports[at].time.micros()
  window = @thresholds.window.micros()
  start = @reports.partition_point(report => now - report.time.micros() > window)
  end = @reports.partition_point(report => report.time.micros() - now <= window)
  @callers.near(@callers.points[at], start, end)
}

// How far apart two reports are, for comparing: first in place, and then in time.
fn Neighborhoods.separation(self, a: Size, b: Size) -> (Int, Int) {
  require a < @reports.size, b < @reports.size

  delay = @reports[a].time.micros() - @reports[b].time.micros()
  (squared_distance(@callers.points[a], @callers.points[b]), delay.abs())
}

// The one of `others` that's nearest to a report.
pub fn Neighborhoods.nearest(self, at: Size, others: [Size]) -> Size? {
  proved require at < @reports.size, every other in others { other < @reports.size }
  claim (result is none) == others.is_empty()
  claim if result is some(best) {
    others.has(best) and every other in others {
      not @region().is_nearer(@reports[at], @reports[other], @reports[best])
    }
  }

  others.min_by(other => (@separation(at, other), other))
}

// DBSCAN calls a report with a crowd around it a core point.
pub spec fn Neighborhoods.is_core(self, at: Int) -> Bool {
  0 <= at < @reports.size and @region().has_crowd(@reports[at])
}

// Whether a report has at least this many subscribers around it.
fn Neighborhoods.has_subscribers(self, at: Size, count: Int) -> Bool {
  require at < @reports.size
  claim result == (@region().subscribers_near(@reports[at]) >= count)

  @subscribers.has_near(@callers.points[at], @thresholds.radius, count)
}

fn Neighborhoods.count_reported_lines(self, at: Size) -> Size {
  require at < @reports.size
  claim result == @region().lines_reported_near(@reports[at])

  neighbors = @neighbors(at)
  lines = different_lines(neighbors.map(other => @reports[other].line))
  spec report = @reports[at]
  spec total = @subscribers.points.size
  prove every other in neighbors { lines.has(@reports[other].line) }
  prove every line in 0..total { lines.has(line) == @region().is_reported_near(report, line) }
  prove network.are_picked(lines.keys(), total, line => @region().is_reported_near(report, line))
  lines.size
}

pub fn Neighborhoods.has_crowd(self, at: Size) -> Bool {
  require at < @reports.size
  claim result == @is_core(at)

  too_many = too_many_subscribers(@thresholds, @count_reported_lines(at)) else return true
  not @has_subscribers(at, too_many)
}

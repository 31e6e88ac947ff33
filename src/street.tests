// Helpers for tests that take place along one straight street.
import ./geo { Point }
import ./network { Line, Report }

// A line at each of these distances along the street, in meters.
pub fn lines_at(distances: [Int]) -> List<Line> {
  distances.map(meters => Line {
    name: "at {meters} m",
    point: Point { x: 637_100_880, y: meters * 100, z: 0 },
    piece: 0,
  })
}

pub fn call(line: Size, minute: Int) -> Report {
  Report { name: "line {line} at minute {minute}", time: Moment.epoch() + 1m * minute, line }
}

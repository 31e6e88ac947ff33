import ./street { call, lines_at }
import ./thresholds { CrowdSize, Thresholds }

// The labels when a line at each distance calls, one after another.
fn labels_of(distances: [Int], min_lines: CrowdSize, minutes_apart: Int = 1) -> List<Label?> {
  reports = List.filled_by(distances.size, line => call(line, line * minutes_apart))
  thresholds = Thresholds { radius: 100, window: 30m, min_lines, share: 0 }
  cluster(Neighborhoods.new(lines_at(distances), reports, thresholds))
}

test "a cluster grows along a street, far beyond one radius" {
  expect labels_of([0, 100, 200, 300, 400, 501], 3) == [1, 1, 1, 1, 1, none]
}

test "a cluster lasts as long as calls keep coming" {
  expect labels_of([0, 0, 0, 0, 0], 3, minutes_apart: 30) == [1, 1, 1, 1, 1]
  expect labels_of([0, 0, 0], 3, minutes_apart: 31) == [none, none, none]
}

test "a report between two clusters joins the nearer, and doesn't merge them" {
  expect labels_of([0, 0, 0, 50, 141, 230, 280, 280, 280], 4) == [0, 0, 0, 0, 5, 5, 5, 5, 5]
  expect labels_of([0, 0, 0, 50, 139, 230, 280, 280, 280], 4) == [0, 0, 0, 0, 0, 5, 5, 5, 5]
}

test "a tie in distance goes to the nearer in time, and then to the earlier" {
  expect labels_of([0, 0, 50, 0, 140, 230, 280, 280, 280], 4) == [0, 0, 0, 0, 5, 5, 5, 5, 5]
  expect labels_of([0, 0, 0, 50, 140, 230, 280, 280, 280], 4) == [0, 0, 0, 0, 0, 5, 5, 5, 5]
}

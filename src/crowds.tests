import ./street { call, lines_at }

const usual = Thresholds { radius: 100, window: 30m, min_lines: 3, share: 10 }

fn crowds(distances: [Int], reports: [Report]) -> List<Bool> {
  neighborhoods = Neighborhoods.new(lines_at(distances), reports, usual)
  List.filled_by(reports.size, at => neighborhoods.has_crowd(at))
}

test "the share of subscribers is rounded up, and never goes below the minimum" {
  expect [2, 3, 4, 99, 100].map(lines => too_many_subscribers(usual, lines))
    == [0, 31, 41, 991, 1001]
}

test "the radius and the window include their ends" {
  expect crowds([0, 100, 200], [call(0, 0), call(1, 30), call(2, 60)]) == [false, true, false]
  expect crowds([0, 100, 201], [call(0, 0), call(1, 30), call(2, 60)]) == [false, false, false]
  expect crowds([0, 100, 200], [call(0, 0), call(1, 30), call(2, 61)]) == [false, false, false]
  expect crowds([0, 100, 200], [call(0, -1), call(1, 30), call(2, 60)]) == [false, false, false]
}

test "repeat calls count once, but two lines at one address count twice" {
  expect not crowds([0, 0, 0], [call(0, 0), call(0, 1), call(1, 2), call(1, 3)]).has(true)
  expect crowds([0, 0, 0], [call(0, 0), call(1, 1), call(2, 2)]) == [true, true, true]
}

test "subscribers raise the bar only if they're nearby" {
  reports = [call(0, 0), call(1, 1), call(2, 2)]
  block = List.filled(30, 0)
  expect crowds(block + [101], reports) == [true, true, true]
  expect crowds(block + [100], reports) == [false, false, false]
}

// Why numbering the lines again leaves the reports' times in place.
part of small_faults

proof fn sorting_keeps_times(reports: [Report]) {
  require every j in 0..reports.size {
    every i in 0..j { reports[i].time <= reports[j].time }
  }

  claim every at, report in reports.sorted() { report.time == reports[at].time }

  before = reports.map(report => report.time.micros())
  after = reports.sorted().map(report => report.time.micros())
  permutation_sorted(before, after, (a, b) => a < b)
}

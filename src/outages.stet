// Groups the reports by place and time, into shared outages and isolated problems.
import ./crowds { Neighborhoods }
import ./dbscan
import ./findings { Findings, is_no_outage }
import ./labels { Label, labeled, labeled_members }
import ./network { Network, Report }
import ./rules { Region, is_alone, is_cluster }
import ./silences { is_unbroken, labeled_is_unbroken }
import ./thresholds { Thresholds }

part proofs/outages

// `find`, for a caller that already has the neighborhoods.
pub fn group(network: Network, nearby: Neighborhoods) -> Findings {
  claim every report: Report {
    result.times_listed(report) == nearby.reports.count_of(report)
  }

  claim every outage in result.outages { outage.is_accurate(network) and outage.is_shared() }
  claim every outage in result.outages { is_cluster(nearby.region(), outage.reports) }
  claim every outage in result.outages { is_unbroken(outage.reports, nearby.thresholds.window) }
  claim every report in result.isolated { is_alone(nearby.region(), report) }
  claim result.are_in_order()

  labels = dbscan.cluster(nearby)
  prove every label: Label? {
    fits_label(nearby.region(), label, labeled(nearby.reports, labels, label))
  } by {
    label_is_cluster(nearby.region(), labels, label, labeled(nearby.reports, labels, label))
  }

  proof labeled_is_unbroken(nearby.reports, labels, nearby.thresholds.window)
  Findings.of_labels(network, nearby.reports, labels)
}

pub fn find(network: Network, reports: [Report], thresholds: Thresholds) -> Findings {
  require every report in reports { report.line < network.lines.size }

  // Every report is in exactly one outage or is isolated, and none is made up.
  claim every report: Report { result.times_listed(report) == reports.count_of(report) }

  // Each outage has the right equipment, start and count of lines, and an area that fits them.
  claim every outage in result.outages { outage.is_accurate(network) }

  // One household alone is never an outage.
  claim every outage in result.outages { outage.is_shared() }

  // No outage has a silence that's longer than the window.
  claim every outage in result.outages { is_unbroken(outage.reports, thresholds.window) }

  // Each outage is exactly one of the clusters that the thresholds give.
  spec region = Region.of(network.lines, reports, thresholds)
  claim every outage in result.outages { is_cluster(region, outage.reports) }

  // A report is isolated only if no other line shares its cluster.
  claim every report in result.isolated { is_alone(region, report) }

  // Outages are listed by their start, and reports by time and then name.
  claim result.are_in_order()

  group(network, Neighborhoods.new(network.lines, reports, thresholds))
}

// The order in which the reports arrive never changes the answer.
pub proof fn order_is_ignored(network: Network, a: [Report], b: [Report], thresholds: Thresholds) {
  require is_permutation(a, b), every report in a { report.line < network.lines.size }
  claim if find(network, a, thresholds) returns first {
    if find(network, b, thresholds) returns second { first == second }
  }

  prove a.sorted() == b.sorted()
  prove identical(
    Neighborhoods.new(network.lines, a, thresholds),
    Neighborhoods.new(network.lines, b, thresholds),
  )
}

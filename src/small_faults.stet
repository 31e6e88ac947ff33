// The second step of tracing: a few calls that are lost among their neighbors can still be a crowd
// among the lines on their own piece of equipment.
import ./crowds { Neighborhoods }
import ./dbscan
import ./findings { Findings, are_sound }
import ./network { Network, Report, is_in_order }
import ./silences
import ./thresholds { Thresholds }

part proofs/small_faults

// Groups the reports as though `lines` were the only subscribers. Both lists are in order.
fn group_among(
  network: Network,
  lines: [Size],
  reports: [Report],
  thresholds: Thresholds,
) -> Findings {
  proved require is_in_order(reports)
  claim every report: Report { result.times_listed(report) == reports.count_of(report) }
  claim are_sound(network, result.outages, thresholds.window)

  // Numbering the lines again keeps the reports' order, so the labels fit the originals too.
  renumbered = reports.map(report => Report {
    ..report,
    line: lines.partition_point(line => line < report.line),
  })

  nearby = Neighborhoods.new(lines.map(line => network.lines[line]), renumbered, thresholds)
  labels = dbscan.cluster(nearby)
  proof sorting_keeps_times(renumbered)
  proof silences.only_times_matter(nearby.reports, reports, labels, thresholds.window)
  proof silences.labeled_is_unbroken(reports, labels, thresholds.window)
  Findings.of_labels(network, reports, labels)
}

// The reports about the lines that are directly on each piece.
fn group_by_piece(network: Network, reports: [Report]) -> Map<Size, List<Report>> {
  require every report in reports { report.line < network.lines.size }
  claim if is_in_order(reports) {
    every _, group in result { is_in_order(group) }
  }

  claim every report: Report {
    result.entry_list().sum(group => group.value.count_of(report)) == reports.count_of(report)
  }

  groups = reports.group_by(report => network.lines[report.line].piece)
  prove every report: Report {
    groups.entry_list().sum(group => group.value.count_of(report)) == reports.count_of(report)
  } by {
    prove every list: List<Report> {
      list.count_of(report) == list.sum(other => Int(other == report))
    }
  }

  groups
}

// Groups the isolated reports again, a piece at a time.
pub fn find(network: Network, take earlier: Findings, thresholds: Thresholds) -> Findings {
  claim every report: Report {
    result.times_listed(report) == (old earlier).times_listed(report)
  }

  // It leaves the earlier outages as they are, and those that it adds are sound.
  claim every outage in result.outages {
    (old earlier).outages.has(outage) or outage.is_sound(network, thresholds.window)
  }

  lines_on = List
    .filled_by(network.lines.size, line => Size(line))
    .group_by(line => network.lines[line].piece)
  groups = group_by_piece(network, earlier.isolated.sorted()).entry_list()

  var findings = Findings { outages: earlier.outages, isolated: [] }
  for at, group in groups {
    invariant every report: Report {
      findings.times_listed(report)
        == (old earlier).outages.sum(outage => outage.reports.count_of(report))
          + groups[..at].sum(done => done.value.count_of(report))
    }

    found = group_among(network, lines_on[group.key], group.value, thresholds)
    findings.outages.extend(found.outages)
    findings.isolated.extend(found.isolated)
  }

  findings
}

// The second step of tracing: a few calls that are lost among their neighbors can still be a crowd
// among the lines on their own piece of equipment.
import ./crowds { Neighborhoods, Thresholds }
import ./dbscan
import ./network { Network, Report }
import ./outages { Findings }

// Groups the reports as though `lines` were the only subscribers. Both lists are in order.
fn group_among(
  network: Network,
  lines: [Size],
  reports: [Report],
  thresholds: Thresholds,
) -> Findings {
  // Numbering the lines again keeps the reports' order, so the labels fit the originals too.
  renumbered = reports.map(report => Report {
    ..report,
    line: lines.partition_point(line => line < report.line),
  })

  nearby = Neighborhoods.new(lines.map(line => network.lines[line]), renumbered, thresholds)
  Findings.of_labels(network, reports, dbscan.cluster(nearby))
}

// Groups the isolated reports again, a piece at a time.
pub fn find(network: Network, take earlier: Findings, thresholds: Thresholds) -> Findings {
  lines_on = List
    .filled_by(network.lines.size, line => Size(line))
    .group_by(line => network.lines[line].piece)
  reports_on = earlier.isolated.sorted().group_by(report => network.lines[report.line].piece)

  var findings = Findings { outages: earlier.outages, isolated: [] }
  for piece, reports in reports_on {
    found = group_among(network, lines_on[piece], reports, thresholds)
    findings.outages.extend(found.outages)
    findings.isolated.extend(found.isolated)
  }

  findings
}

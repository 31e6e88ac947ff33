// Why what stays in an outage has more than one line.
part of strays

proof fn shared_outage_has_two_lines(network: Network, outage: Outage) {
  require outage.is_accurate(network), outage.is_shared()
  claim outage.line_count >= 2

  spec counted = range_list(0, network.lines.size).filter(line => is_reported(outage.reports, line))
  prove every report in outage.reports { counted.has(report.line) } by {
    prove range_list(0, network.lines.size)[report.line] == report.line
  }
}

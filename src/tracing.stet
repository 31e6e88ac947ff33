// What --trace does: it groups the reports as usual, and then traces each outage to its equipment.
import ./crowds { Neighborhoods, Thresholds, Window }
import ./follow_ups
import ./network { Network, Report }
import ./outages { Findings }
import ./small_faults
import ./strays { Agreement }

pub data Tracing { agree: Agreement, hold: Window }

pub fn find(
  network: Network,
  reports: [Report],
  thresholds: Thresholds,
  tracing: Tracing,
) -> Findings {
  require every report in reports { report.line < network.lines.size }

  nearby = Neighborhoods.new(network.lines, reports, thresholds)
  subscribers = network.equipment.count_served(network.lines.map(line => line.piece))

  var findings = strays.separate(network, nearby, tracing.agree)
  findings = small_faults.find(network, findings, thresholds)
  findings = follow_ups.take_in(network, findings, subscribers, thresholds.share, tracing.hold)
  findings.subscribers = subscribers
  findings.sort()
  findings
}

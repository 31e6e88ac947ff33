// What --trace does: it groups the reports as usual, and then traces each outage to its equipment.
import ./crowds { Thresholds }
import ./network { Network, Report }
import ./outages { Findings }

pub fn find(network: Network, reports: [Report], thresholds: Thresholds) -> Findings {
  require every report in reports { report.line < network.lines.size }

  subscribers = network.equipment.count_served(network.lines.map(line => line.piece))
  Findings { ..outages.find(network, reports, thresholds), subscribers }
}

// What --trace does: it groups the reports as usual, and then traces each outage to its equipment.
import ./crowds { Neighborhoods }
import ./findings { Findings, a_longer_silence_may_be_allowed, sorting_keeps_outages_sound }
import ./follow_ups
import ./network { Network, Report }
import ./silences { is_unbroken }
import ./small_faults
import ./strays { Agreement }
import ./thresholds { Thresholds, Window }

pub data Tracing { agree: Agreement, hold: Window }

// `subscribers` has how many lines each piece of equipment serves.
pub data Traced { findings: Findings, subscribers: List<Size> }

pub fn find(
  network: Network,
  reports: [Report],
  thresholds: Thresholds,
  tracing: Tracing,
) -> Traced {
  require every report in reports { report.line < network.lines.size }

  // Every report is in exactly one outage or is isolated, and none is made up.
  claim every report: Report {
    result.findings.times_listed(report) == reports.count_of(report)
  }

  // Each outage has the right equipment, start, count of lines and area, and more than one line.
  claim every outage in result.findings.outages {
    outage.is_accurate(network) and outage.is_shared()
  }

  // No outage has a silence that's longer than both the window and the hold.
  claim every outage in result.findings.outages {
    is_unbroken(outage.reports, max(thresholds.window, tracing.hold))
  }

  // Outages are listed by their start, and reports by time and then name.
  claim result.findings.are_in_order()

  // A piece's subscribers are the lines on it and on everything downstream.
  claim result.subscribers.size == network.equipment.pieces.size
    and every piece, count in result.subscribers {
      count == network.lines.count(line => network.equipment.serves(piece, line.piece))
    }

  nearby = Neighborhoods.new(network.lines, reports, thresholds)
  subscribers = network.equipment.count_served(network.lines.map(line => line.piece))

  Thresholds { window, share, .. } = thresholds
  Tracing { agree, hold } = tracing
  max_silence = max(window, hold)
  var findings = strays.separate(network, nearby, agree, max_silence)
  findings = small_faults.find(network, findings, thresholds)
  proof a_longer_silence_may_be_allowed(network, findings.outages, window, max_silence)
  findings =
    follow_ups.take_in(network, findings, subscribers, share, hold, proof_only(max_silence))
  spec unsorted = findings.outages
  findings.sort()
  proof sorting_keeps_outages_sound(network, unsorted, findings.outages, max_silence)
  Traced { findings, subscribers }
}

// The order in which the reports arrive never changes the answer.
pub proof fn order_is_ignored(
  network: Network,
  a: [Report],
  b: [Report],
  thresholds: Thresholds,
  tracing: Tracing,
) {
  require is_permutation(a, b), every report in a { report.line < network.lines.size }
  claim if find(network, a, thresholds, tracing) returns first {
    if find(network, b, thresholds, tracing) returns second { first == second }
  }

  prove a.sorted() == b.sorted()
  prove identical(
    Neighborhoods.new(network.lines, a, thresholds),
    Neighborhoods.new(network.lines, b, thresholds),
  )
}

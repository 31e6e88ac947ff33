// The first step of tracing: an outage loses the reports that don't share most of its equipment,
// and comes apart wherever that leaves a long silence.
import ./crowds { Neighborhoods }
import ./findings { Findings, Outage, are_sound }
import ./network {
  Network, Report, is_in_order, is_reported, served_lines_are_counted, serves_line,
}
import ./outages
import ./silences

part proofs/strays

// A percentage of an outage's lines. It's over half, so that two branches can't both reach it.
pub type Agreement = Int where 51 <= it <= 100

// Whether a piece serves at least `agree` percent of the outage's lines, each counted once.
spec fn is_agreed(network: Network, outage: Outage, agree: Agreement, piece: Int) -> Bool {
  served = range_list(0, network.lines.size)
    .count(line => is_reported(outage.reports, line) and serves_line(network, piece, line))
  served * 100 >= outage.line_count * agree
}

// The piece farthest downstream that serves enough of the outage's lines.
fn agreed_piece(network: Network, outage: Outage, agree: Agreement) -> Size? {
  proved require outage.is_accurate(network)
  claim if result is some(found) { is_agreed(network, outage, agree, found) }
  claim every piece in 0..network.equipment.pieces.size {
    if is_agreed(network, outage, agree, piece) {
      result is some(found) and network.equipment.serves(piece, found)
    }
  }

  lines = network.lines_of(outage.reports)
  ends = lines.map(line => network.lines[line].piece)
  prove every piece in 0..network.equipment.pieces.size {
    is_agreed(network, outage, agree, piece)
      == (network.equipment.served_count(piece, ends) * 100 >= ends.size * agree)
  } by {
    served_lines_are_counted(network, outage.reports, lines, piece)
  }

  network.equipment.lowest_serving(ends, (ends.size * agree).ceil_div(100))
}

// The reports that stay in the outage, and the strays.
fn split(network: Network, outage: Outage, agree: Agreement) -> (List<Report>, List<Report>) {
  proved require outage.is_accurate(network) and outage.is_shared() and is_in_order(outage.reports)
  claim every report: Report {
    result.0.count_of(report) + result.1.count_of(report) == outage.reports.count_of(report)
  }

  claim is_in_order(result.0)
  claim any a in result.0 {
    any b in result.0 { a.line != b.line }
  }

  piece = agreed_piece(network, outage, agree) else return (outage.reports, [])
  spec served = range_list(0, network.lines.size)
    .filter(line => is_reported(outage.reports, line) and serves_line(network, piece, line))
  proof shared_outage_has_two_lines(network, outage)
  prove served.size >= 2 and served[0] != served[1]
  (
    outage.reports.filter(report => network.is_served(report, piece)),
    outage.reports.filter(report => not network.is_served(report, piece)),
  )
}

// Groups the reports, and then each outage's strays among themselves, until no outage has any.
pub fn separate(
  network: Network,
  nearby: Neighborhoods,
  agree: Agreement,
  max_silence: Duration,
) -> Findings {
  claim every report: Report {
    result.times_listed(report) == nearby.reports.count_of(report)
  }

  claim are_sound(network, result.outages, max_silence)

  Findings { outages: grouped, isolated } = outages.group(network, nearby)
  var pending = grouped, findings = Findings { outages: [], isolated }
  while pending.pop() is some(outage) {
    invariant are_sound(network, pending, nearby.thresholds.window)
    invariant are_sound(network, findings.outages, max_silence)
    invariant every report: Report {
      findings.times_listed(report) + pending.sum(other => other.reports.count_of(report))
        == nearby.reports.count_of(report)
    }

    (staying, strays) = split(network, outage, agree)
    labels = silences.cut(staying, max_silence)
    proof silences.labeled_is_unbroken(staying, labels, max_silence)
    parts = Findings.of_labels(network, staying, labels)
    findings.outages.extend(parts.outages)
    findings.isolated.extend(parts.isolated)

    regrouped = outages.group(network, nearby.with_reports(strays))
    pending.extend(regrouped.outages)
    findings.isolated.extend(regrouped.isolated)
  }

  findings
}

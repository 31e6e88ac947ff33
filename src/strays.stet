// The first step of tracing: an outage loses the reports that don't share most of its equipment.
import ./crowds { Neighborhoods }
import ./network { Network, Report }
import ./outages { Findings, Outage }

// A percentage of an outage's lines. It's over half, so that two branches can't both reach it.
pub type Agreement = Int where 51 <= it <= 100

// The piece farthest downstream that serves enough of the outage's lines.
fn agreed_piece(network: Network, outage: Outage, agree: Agreement) -> Size? {
  lines = Set.of(outage.reports.map(report => report.line)).keys()
  ends = lines.map(line => network.lines[line].piece)
  network.equipment.lowest_serving(ends, (ends.size * agree).ceil_div(100))
}

// The reports that stay in the outage, and the strays.
fn split(network: Network, outage: Outage, agree: Agreement) -> (List<Report>, List<Report>) {
  piece = agreed_piece(network, outage, agree) else return (outage.reports, [])
  (
    outage.reports.filter(report => network.is_served(report, piece)),
    outage.reports.filter(report => not network.is_served(report, piece)),
  )
}

// Groups the reports, and then each outage's strays among themselves, until no outage has any.
pub fn separate(network: Network, nearby: Neighborhoods, agree: Agreement) -> Findings {
  Findings { outages: grouped, isolated, .. } = Findings.of(network, nearby)
  var pending = grouped, findings = Findings { outages: [], isolated }
  while pending.pop() is some(outage) {
    (staying, strays) = split(network, outage, agree)
    findings.outages.push(Outage.of(network, staying))

    regrouped = Findings.of(network, nearby.with_reports(strays))
    pending.extend(regrouped.outages)
    findings.isolated.extend(regrouped.isolated)
  }

  findings
}

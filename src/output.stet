// Writes the findings out, as text for people or as JSON for programs.
import json { Json }
import printf
import time { Timestamp }
import unicode
import ./geo { Circle, Degrees, Meters }
import ./network { Network, Report }
import ./outages { Findings, Outage }

spec fn names_piece(name: Text?, network: Network, outage: Outage) -> Bool {
  index = outage.piece else return name is none
  network.equipment.pieces.get(index) is some(piece) and name == piece.name
}

fn equipment_name(network: Network, outage: Outage) -> Text? {
  claim names_piece(result, network, outage)

  network.equipment.pieces[try outage.piece].name
}

fn degrees_text(angle: Degrees) -> Text { angle.text().without_trailing_zeros() }

fn area_text(area: Circle) -> Text {
  center = "{degrees_text(area.center.latitude)}, {degrees_text(area.center.longitude)}"
  "within {area.radius.with_commas()} m of {center}"
}

fn reports_text(network: Network, reports: [Report]) -> Text {
  rows: List<List<Text>> = reports.map(report => [
    report.name,
    "{Timestamp.of(report.time)}",
    network.lines[report.line].name,
  ])
  unicode.format_table(rows, []).lines().map(row => "    {row}\n").join("")
}

fn outage_text(network: Network, outage: Outage) -> Text {
  equipment = equipment_name(network, outage) else "(none serves every line)"
  var text = "  Start      {Timestamp.of(outage.start)}\n"
  text += "  Area       {area_text(outage.area)}\n"
  text += "  Equipment  {printf.replace_control_chars(equipment)}\n"
  text += "  {outage.reports.size.with_commas()} reports about {outage.line_count.with_commas()} lines\n"
  text + reports_text(network, outage.reports)
}

fn summary_text(findings: Findings) -> Text {
  clustered = findings.outages.sum(outage => Int(outage.reports.size))
  total = (clustered + findings.isolated.size).with_noun("report", "reports")
  outages = findings.outages.size.with_noun("outage", "outages")
  "{total}: {clustered.with_commas()} in {outages}, {findings.isolated.size.with_commas()} isolated\n"
}

pub fn as_text(network: Network, findings: Findings) -> Text {
  var text = summary_text(findings)
  for index, outage in findings.outages {
    text += "\nOutage {index + 1}\n{outage_text(network, outage)}"
  }

  if not findings.isolated.is_empty() {
    text += "\nIsolated\n{reports_text(network, findings.isolated)}"
  }

  text
}

data JsonReport { report: Text, time: Timestamp, line: Text }
data JsonArea { latitude: Degrees, longitude: Degrees, radius_meters: Meters }

data JsonOutage {
  start: Timestamp,
  area: JsonArea,
  equipment: Text?,
  line_count: Size,
  reports: List<JsonReport>,
}

data JsonFindings { outages: List<JsonOutage>, isolated: List<JsonReport> }

JsonOutage is Json { writes_null = true }
JsonFindings is Json

spec fn JsonReport.shows(self, network: Network, report: Report) -> Bool {
  @report == report.name
    and @time == Timestamp.of(report.time)
    and network.lines.get(report.line) is some(line)
    and @line == line.name
}

spec fn show_each(entries: [JsonReport], network: Network, reports: [Report]) -> Bool {
  entries.size == reports.size and every at, entry in entries { entry.shows(network, reports[at]) }
}

spec fn JsonOutage.shows(self, network: Network, outage: Outage) -> Bool {
  @start == Timestamp.of(outage.start)
    and @area.latitude == outage.area.center.latitude
    and @area.longitude == outage.area.center.longitude
    and @area.radius_meters == outage.area.radius
    and names_piece(@equipment, network, outage)
    and @line_count == outage.line_count
    and show_each(@reports, network, outage.reports)
}

spec fn JsonFindings.shows(self, network: Network, findings: Findings) -> Bool {
  @outages.size == findings.outages.size
    and (every at, entry in @outages { entry.shows(network, findings.outages[at]) })
    and show_each(@isolated, network, findings.isolated)
}

fn json_reports(network: Network, reports: [Report]) -> List<JsonReport> {
  claim show_each(result, network, reports)

  reports.map(report => JsonReport {
    report: report.name,
    time: Timestamp.of(report.time),
    line: network.lines[report.line].name,
  })
}

fn json_outage(network: Network, outage: Outage) -> JsonOutage {
  claim result.shows(network, outage)

  Circle { center, radius } = outage.area
  JsonOutage {
    start: Timestamp.of(outage.start),
    area: JsonArea {
      latitude: center.latitude,
      longitude: center.longitude,
      radius_meters: radius,
    },
    equipment: equipment_name(network, outage),
    line_count: outage.line_count,
    reports: json_reports(network, outage.reports),
  }
}

pub fn as_json(network: Network, findings: Findings) -> Text {
  // Whoever reads the JSON finds each outage with its own reports, then the isolated, and no
  // others.
  claim any read_back: JsonFindings {
    json.means(result, read_back) and read_back.shows(network, findings)
  }

  document = JsonFindings {
    outages: findings.outages.map(outage => json_outage(network, outage)),
    isolated: json_reports(network, findings.isolated),
  }

  text = json.encode(document) + "\n"
  prove json.means(text, document)
  prove document.shows(network, findings)
  text
}

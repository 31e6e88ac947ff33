// Writes the findings out, as text for people or as JSON for programs.
import json { Json }
import printf { replace_control_chars }
import time { Timestamp }
import unicode { display_width }
import ./findings { Findings, Outage }
import ./geo { Circle, Degrees, Meters }
import ./network { Network, Report }
import ./tracing { Traced }

// What there is to print. A traced answer also says how many subscribers the equipment serves.
pub type Answer = grouped(Findings) | traced(Traced)

pub fn Answer.findings(self) -> read Findings {
  match self {
    :grouped(findings) => findings
    :traced(traced) => traced.findings
  }
}

spec fn names_piece(name: Text?, network: Network, outage: Outage) -> Bool {
  index = outage.piece else return name is none
  network.equipment.pieces.get(index) is some(piece) and name == piece.name
}

fn equipment_name(network: Network, outage: Outage) -> Text? {
  claim names_piece(result, network, outage)

  network.equipment.pieces[try outage.piece].name
}

fn degrees_text(angle: Degrees) -> Text { angle.text().without_trailing_zeros() }

fn area_text(area: Circle) -> Text {
  center = "{degrees_text(area.center.latitude)}, {degrees_text(area.center.longitude)}"
  "within {area.radius.with_commas()} m of {center}"
}

// This is enough to line up UUIDs.
const max_padding = 40

// The report's name, time and line, with a little padding between them.
spec fn is_row(text: [u8], network: Network, report: Report) -> Bool {
  line = network.lines.get(report.line) else return false
  any gaps: (Int, Int) {
    max(gaps.0, gaps.1) <= max_padding
      and text
        == "    "
          + replace_control_chars(report.name)
          + " ".repeat(gaps.0)
          + "  "
          + Timestamp.of(report.time).text()
          + " ".repeat(gaps.1)
          + "  "
          + replace_control_chars(line.name)
          + "\n"
  }
}

// One row for each report, in order, and nothing else.
spec fn is_listing(text: [u8], network: Network, reports: [Report]) -> Bool {
  any rows: List<Text> {
    text == rows.join("")
      and rows.size == reports.size
      and every at, row in rows { is_row(row, network, reports[at]) }
  }
}

spec fn is_section(text: [u8], network: Network, answer: Answer, index: Size) -> Bool {
  outage = answer.findings().outages.get(index) else return false
  any listing: Text {
    text == heading_text(network, answer, index) + listing
      and is_listing(listing, network, outage.reports)
  }
}

// The summary, a section for each outage, and then the listing of the isolated reports.
spec fn is_page(
  text: [u8],
  network: Network,
  answer: Answer,
  sections: [Text],
  listing: Str,
) -> Bool {
  findings = answer.findings()
  heading = if findings.isolated.is_empty() { "" } else { "\nIsolated\n" }
  text == summary_text(findings) + sections.join("") + heading + listing
    and sections.size == findings.outages.size
    and (every at, section in sections { is_section(section, network, answer, at) })
    and is_listing(listing, network, findings.isolated)
}

// In a terminal's columns.
type Width = Int where 0 <= it <= max_padding
data Widths { name: Width, time: Width }

// A cell that's too wide sticks out, so that it doesn't stretch every other row.
fn column_width(cells: [Text]) -> Width {
  cells.filter_map(cell => Width.of(display_width(cell))).max() else 0
}

fn Widths.of(reports: [Report]) -> Widths {
  Widths {
    name: column_width(reports.map(report => replace_control_chars(report.name))),
    time: column_width(reports.map(report => Timestamp.of(report.time).text())),
  }
}

fn row_text(network: Network, report: Report, widths: Widths) -> Text {
  claim is_row(result, network, report)

  name = replace_control_chars(report.name)
  when = Timestamp.of(report.time).text()
  line = replace_control_chars(network.lines[report.line].name)
  gaps = (widths.name - display_width(name), widths.time - when.size)
  "    {name}{" ".repeat(gaps.0)}  {when}{" ".repeat(gaps.1)}  {line}\n"
}

fn reports_text(network: Network, reports: [Report]) -> Text {
  claim is_listing(result, network, reports)

  widths = Widths.of(reports)
  reports.map(report => row_text(network, report, widths)).join("")
}

fn heading_text(network: Network, answer: Answer, index: Size) -> Text {
  outage = answer.findings().outages[index]
  equipment = equipment_name(network, outage) else "(none serves every line)"
  var text = "\nOutage {index + 1}\n"
  text += "  Start      {Timestamp.of(outage.start)}\n"
  text += "  Area       {area_text(outage.area)}\n"
  text += "  Equipment  {replace_control_chars(equipment)}\n"
  if answer is :traced(traced) and outage.piece is some(piece) {
    text += "  Serves     {traced.subscribers[piece].with_commas()} subscribers\n"
  }

  text += "  {outage.reports.size.with_commas()} reports about {outage.line_count.with_commas()} lines\n"
  text
}

fn outage_text(network: Network, answer: Answer, index: Size) -> Text {
  claim is_section(result, network, answer, index)

  heading_text(network, answer, index)
    + reports_text(network, answer.findings().outages[index].reports)
}

fn summary_text(findings: Findings) -> Text {
  clustered = findings.outages.sum(outage => Int(outage.reports.size))
  total = (clustered + findings.isolated.size).with_noun("report", "reports")
  outages = findings.outages.size.with_noun("outage", "outages")
  "{total}: {clustered.with_commas()} in {outages}, {findings.isolated.size.with_commas()} isolated\n"
}

pub fn as_text(network: Network, answer: Answer) -> Text {
  // Each report has one row, under its own outage's heading or under "Isolated".
  claim any sections: List<Text> {
    any listing: Text { is_page(result, network, answer, sections, listing) }
  }

  findings = answer.findings()
  shared = List.filled_by(findings.outages.size, at => outage_text(network, answer, at))
  heading = if findings.isolated.is_empty() { "" } else { "\nIsolated\n" }
  isolated = reports_text(network, findings.isolated)
  summary_text(findings) + shared.join("") + heading + isolated
}

data JsonReport { report: Text, time: Timestamp, line: Text }
data JsonArea { latitude: Degrees, longitude: Degrees, radius_meters: Meters }

data JsonOutage {
  start: Timestamp,
  area: JsonArea,
  equipment: Text?,
  subscribers: Size??,  // Left out unless it's traced, and null if no equipment is named.
  line_count: Size,
  reports: List<JsonReport>,
}

data JsonFindings { outages: List<JsonOutage>, isolated: List<JsonReport> }

JsonOutage is Json { writes_null = true }
JsonFindings is Json

spec fn JsonReport.shows(self, network: Network, report: Report) -> Bool {
  @report == report.name
    and @time == Timestamp.of(report.time)
    and network.lines.get(report.line) is some(line)
    and @line == line.name
}

spec fn show_each(entries: [JsonReport], network: Network, reports: [Report]) -> Bool {
  entries.size == reports.size and every at, entry in entries { entry.shows(network, reports[at]) }
}

spec fn shows_subscribers(field: Size??, answer: Answer, outage: Outage) -> Bool {
  :traced(traced) = answer else return field is none
  shown = field else return false
  piece = outage.piece else return shown is none
  traced.subscribers.get(piece) is some(count) and shown == count
}

spec fn JsonOutage.shows(self, network: Network, answer: Answer, outage: Outage) -> Bool {
  @start == Timestamp.of(outage.start)
    and @area.latitude == outage.area.center.latitude
    and @area.longitude == outage.area.center.longitude
    and @area.radius_meters == outage.area.radius
    and names_piece(@equipment, network, outage)
    and shows_subscribers(@subscribers, answer, outage)
    and @line_count == outage.line_count
    and show_each(@reports, network, outage.reports)
}

spec fn JsonFindings.shows(self, network: Network, answer: Answer) -> Bool {
  findings = answer.findings()
  @outages.size == findings.outages.size
    and (every at, entry in @outages { entry.shows(network, answer, findings.outages[at]) })
    and show_each(@isolated, network, findings.isolated)
}

fn json_reports(network: Network, reports: [Report]) -> List<JsonReport> {
  claim show_each(result, network, reports)

  reports.map(report => JsonReport {
    report: report.name,
    time: Timestamp.of(report.time),
    line: network.lines[report.line].name,
  })
}

fn json_outage(network: Network, answer: Answer, outage: Outage) -> JsonOutage {
  claim result.shows(network, answer, outage)

  Circle { center, radius } = outage.area
  JsonOutage {
    start: Timestamp.of(outage.start),
    area: JsonArea {
      latitude: center.latitude,
      longitude: center.longitude,
      radius_meters: radius,
    },
    equipment: equipment_name(network, outage),
    subscribers: match answer {
      :grouped(_) => none
      :traced(traced) => some(outage.piece.map(piece => traced.subscribers[piece]))
    },
    line_count: outage.line_count,
    reports: json_reports(network, outage.reports),
  }
}

pub fn as_json(network: Network, answer: Answer) -> Text {
  // Whoever reads the JSON finds each outage with its own reports, then the isolated, and no
  // others.
  claim any read_back: JsonFindings {
    json.means(result, read_back) and read_back.shows(network, answer)
  }

  findings = answer.findings()
  document = JsonFindings {
    outages: findings.outages.map(outage => json_outage(network, answer, outage)),
    isolated: json_reports(network, findings.isolated),
  }

  json.encode(document) + "\n"
}

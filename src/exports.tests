// Helpers that write one of the model's towns as CSV files, and read back what the command prints.
import csv
import json { Json }
import random { Rng }
import time { Timestamp }
import ./geo { Degrees, Latitude, Longitude, Point, Position }
import ./model { Home, Incident, Town, Verdict, routes }

// `positions` has the place of each of the town's homes.
pub data Export { town: Town, positions: List<Position> }

// Towns that cross the equator, the prime meridian and the 180th, and one beside a pole.
const corners = [
  Position { latitude: -0.0005, longitude: 32.5 },
  Position { latitude: 51.48, longitude: -0.003 },
  Position { latitude: -16.8, longitude: 179.997 },
  Position { latitude: -90, longitude: 0 },
]

// A meter of the flat town becomes 0.000009 degrees.
fn position_from(corner: Position, flat: Point) -> Position {
  east = corner.longitude + Degrees.units(flat.y * 9 / 10)
  Position {
    latitude: corner.latitude + Degrees.units(flat.z * 9 / 10),
    longitude: if east > 180 { east - 360 } else { east },
  }
}

pub fn Export.of(flat: Town, edit rng: Rng) -> Export {
  var town = flat
  corner = corners[rng.below(corners.size)]
  positions = town.homes.map(home => position_from(corner, home.point))
  for at, position in positions { town.homes[at].point = position.point() }
  Export { town, positions }
}

// The names need quotes in CSV and escapes in JSON, and some differ only in case.
fn piece_name(piece: Int) -> Text { "{["box", "BOX"][piece % 2]} \"{piece / 2}\"" }
fn line_name(home: Int) -> Text { "{home / 2}{["a", "A"][home % 2]}, Rue d'Été" }

fn time_at(minute: Int) -> Timestamp { Timestamp.of(Moment.epoch() + 1m * minute) }

// Up to three spaces of any kind.
pub fn padding(edit rng: Rng) -> Text {
  List.filled_by(rng.below(4), _ => [" ", "\t", "\u{a0}", "\u{feff}"][rng.below(4)]).join("")
}

// The rows and the columns are shuffled, there's an extra column, and some cells are padded.
fn untidy_csv(header: List<Text>, take rows: List<List<Text>>, edit rng: Rng) -> Text {
  var columns = List.filled_by(header.size + 1, at => at)
  rng.shuffle(edit columns)
  rng.shuffle(edit rows)
  rows.insert(0, header)

  var writer = csv.Writer.for_programs(',', if rng.below(2) == 0 { :lf } else { :crlf })
  for row in rows {
    writer.write_row(
      columns.map(at => "{padding(edit rng)}{row.get(at) else "remark"}{padding(edit rng)}")
    )
  }

  writer.take_text()
}

pub fn Export.equipment_csv(edit rng: Rng) -> Text {
  rows: List<List<Text>> = routes.map(route => [
    piece_name(route[0]),
    route.get(1).map(parent => piece_name(parent)) else "",
  ])
  untidy_csv(["equipment", "parent"], rows, edit rng)
}

pub fn Export.lines_csv(self, edit rng: Rng) -> Text {
  rows: List<List<Text>> = List.filled_by(@positions.size, home => [
    line_name(home),
    @positions[home].latitude.text(),
    @positions[home].longitude.text(),
    piece_name(@town.homes[home].route[0]),
  ])
  untidy_csv(["line", "latitude", "longitude", "equipment"], rows, edit rng)
}

// Each call has up to `max_copies` more rows, each with its own offset and padding.
pub fn Export.reports_csv(self, edit rng: Rng, max_copies: Size = 0) -> Text {
  calls = @town.calls.flat_map(call => List.filled(1 + rng.below(max_copies + 1), call))
  rows: List<List<Text>> = calls.map(call => [
    call.name,
    time_at(call.minute).format_with_offset((rng.below(5) - 2) * 90),
    line_name(call.home),
  ])
  untidy_csv(["report", "time", "line"], rows, edit rng)
}

pub fn Export.options(self) -> Text {
  Town { radius, window, min_lines, percent, .. } = @town
  usual = "--radius {radius} --window {window}m --min-lines {min_lines} --share {percent}"
  trace = @town.trace else return usual
  "{usual} --trace --agree {trace.agree} --hold {trace.hold}m"
}

// The JSON, as another program would declare it.
pub data Entry { report: Text, time: Timestamp, line: Text }
pub data Area { latitude: Latitude, longitude: Longitude, radius_meters: Int }

pub data Section {
  start: Timestamp,
  area: Area,
  equipment: Text?,
  subscribers: Int??,
  line_count: Int,
  reports: List<Entry>,
}

pub data Document { outages: List<Section>, isolated: List<Entry> }

pub Document is Json

fn Export.entries(self, names: [Text]) -> List<Entry> {
  @town.calls.filter(call => names.has(call.name)).map(call => Entry {
    report: call.name,
    time: time_at(call.minute),
    line: line_name(call.home),
  })
}

// Rounded up.
fn meters_to_farthest(homes: [Home], center: Point) -> Int {
  squared = homes.map(home => home.distance_squared(center)).max() else panic("there's a home")
  var meters = squared.isqrt() / 100
  while squared > (meters * 100).pow(2) { meters += 1 }

  meters
}

// The model has no rule for an area's center, so it takes the printed one and works out the radius.
fn Export.section(self, incident: Incident, printed: Area) -> Section {
  center = Position { latitude: printed.latitude, longitude: printed.longitude }.point()
  homes =
    @town.calls.filter(call => incident.calls.has(call.name)).map(call => @town.homes[call.home])
  radius_meters = meters_to_farthest(homes, center)

  // The center is among the homes, give or take its rounding.
  expect homes.any(home => radius_meters <= meters_to_farthest(homes, home.point) + 1)

  Section {
    start: time_at(incident.start),
    area: Area { ..printed, radius_meters },
    equipment: incident.piece.map(piece => piece_name(piece)),
    subscribers: if @town.trace is none { none } else { some(incident.subscribers) },
    line_count: incident.homes,
    reports: @entries(incident.calls),
  }
}

pub fn Export.expect_findings(self, printed: Document) {
  Verdict { incidents, isolated } = @town.expected()
  expect printed.isolated == @entries(isolated)
  expect printed.outages.size == incidents.size
  for at, section in printed.outages { expect section == @section(incidents[at], section.area) }
}

fn rows(entries: [Entry]) -> List<Text> {
  entries.map(entry => "{entry.report} {entry.time} {entry.line}")
}

// The lines of text that say the same, without their padding.
pub fn Document.lines(self) -> List<Text> {
  clustered = @outages.flat_map(section => section.reports).size
  total = (clustered + @isolated.size).with_noun("report")
  var lines: List<Text> = [
    "{total}: {clustered} in {@outages.size.with_noun("outage")}, {@isolated.size} isolated",
  ]
  for at, section in @outages {
    Area { latitude, longitude, radius_meters } = section.area
    center = [latitude.text(), longitude.text()].map(angle => angle.without_trailing_zeros())
    lines.append([
      "",
      "Outage {at + 1}",
      "Start {section.start}",
      "Area within {radius_meters.with_commas()} m of {center.join(", ")}",
      "Equipment {section.equipment else "(none serves every line)"}",
    ])
    if section.subscribers is some(some(count)) { lines.push("Serves {count} subscribers") }
    lines.push("{section.reports.size} reports about {section.line_count} lines")
    lines.append(rows(section.reports))
  }

  if not @isolated.is_empty() { lines.append(["", "Isolated"]) }
  lines + rows(@isolated)
}

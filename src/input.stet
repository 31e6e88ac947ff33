// Reads the three CSV files. Their rows may come in any order.
import csv
import graph
import time
import ./equipment { Equipment }
import ./geo { Degrees, Latitude, Longitude, Position }
import ./network { Line, Network, Report }

// `line_number` is the line of the file, counted from 1.
pub data Mistake { line_number: Int, message: Text }

// What's wrong with a row. `each_row` adds where it is.
data BadRow { message: Text }

// Calls `handle` with each row's line number and its cells, trimmed and in the order of `columns`.
fn each_row(text: Str, columns: [Str], handle: fn(Int, [Str]) fails BadRow) {
  {
    var reader = csv.named_reader(text, ',')
    reader.rename_columns(name => name.trim().lower_ascii())
    positions = columns.map(column => reader.names.find(column)
      else fail Mistake { line_number: reader.line, message: "there's no \"{column}\" column" })

    while reader.next() {
      handle(reader.line, positions.map(at => reader.row[at].trim())) catch bad {
        fail Mistake { line_number: reader.line, message: bad.message }
      }
    }
  } catch csv.ParseError(e) {
    fail Mistake { line_number: e.line, message: "{e.kind.message()}" }
  }
}

// The names of one kind of thing, numbered in the order that they were added.
type Names { kind: Text, indexes: Map<Text, Size> = Map() }

fn Names.of<T>(kind: Str, items: [T], name_of: fn(T) -> Text) -> Names {
  var names = Names { kind }
  for index, item in items { names.indexes[name_of(item)] = index }
  names
}

fn Names.add(edit self, name: Str) {
  if name.is_empty() { fail BadRow { message: "the {@kind} has no name" } }
  if @indexes.put(name, @indexes.size) is not none {
    fail BadRow { message: "{@kind} \"{name}\" is listed twice" }
  }
}

fn Names.index_of(self, name: Str) -> Size {
  @indexes.get(name) else fail BadRow { message: "unknown {@kind} \"{name}\"" }
}

// `parent` is empty at the top of a tree.
data PieceRow { line_number: Int, name: Text, parent: Text }

// The rows' indexes, with each piece after its parent.
fn parents_first(rows: [PieceRow], names: Names) -> List<Int> {
  var feeds = List<(Int, Int)>()
  for index, row in rows {
    if row.parent.is_empty() { continue }
    parent = names.index_of(row.parent) catch bad {
      fail Mistake { line_number: row.line_number, message: bad.message }
    }

    feeds.push((index, parent))
  }

  match graph.dependency_order(List.filled_by(rows.size, index => Int(index)), feeds) {
    :sorted(order) => order
    :cycle(members) => {
      row = rows[members[0]]
      fail Mistake {
        line_number: row.line_number,
        message: "equipment \"{row.name}\" is upstream of itself",
      }
    }
  }
}

pub fn read_equipment(text: Str) -> Equipment {
  var names = Names { kind: "equipment" }, rows = List<PieceRow>()
  each_row(text, ["equipment", "parent"], (line_number, cells) => {
    names.add(cells[0])
    rows.push(PieceRow { line_number, name: cells[0], parent: cells[1] })
  })

  var equipment = Equipment.new(), added = Map<Text, Size>()
  for index in parents_first(rows, names) {
    row = rows[index]
    parent = if row.parent.is_empty() { none } else { some(added[row.parent]) }
    added[row.name] = equipment.add(row.name, parent)
  }

  equipment
}

// Exports often have more places than Degrees does, so this rounds.
fn parse_degrees(text: Str) -> Degrees? { Degrees.from_float(try text.to_float(), :half_even) }

fn parse_latitude(text: Str) -> Latitude? { Latitude.of(try parse_degrees(text)) }
fn parse_longitude(text: Str) -> Longitude? { Longitude.of(try parse_degrees(text)) }

fn read_position(latitude: Str, longitude: Str) -> Position {
  Position {
    latitude: parse_latitude(latitude)
      else fail BadRow { message: "latitude \"{latitude}\" isn't a number from -90 to 90" },
    longitude: parse_longitude(longitude)
      else fail BadRow { message: "longitude \"{longitude}\" isn't a number from -180 to 180" },
  }
}

pub fn read_lines(text: Str, take equipment: Equipment) -> Network {
  pieces = Names.of("equipment", equipment.pieces, piece => piece.name)
  var names = Names { kind: "line" }, lines = List<Line>()
  each_row(text, ["line", "latitude", "longitude", "equipment"], (_, cells) => {
    names.add(cells[0])
    position = read_position(cells[1], cells[2])
    lines.push(Line { name: cells[0], point: position.point(), piece: pieces.index_of(cells[3]) })
  })

  Network { equipment, lines }
}

fn read_time(text: Str) -> Moment {
  time.parse(text)
    else fail BadRow { message: "time \"{text}\" isn't a time such as 2027-01-08T09:30:00Z" }
}

pub fn read_reports(text: Str, network: Network) -> List<Report> {
  lines = Names.of("line", network.lines, line => line.name)
  var names = Names { kind: "report" }, reports = List<Report>()
  each_row(text, ["report", "time", "line"], (_, cells) => {
    names.add(cells[0])
    reports.push(Report {
      name: cells[0],
      time: read_time(cells[1]),
      line: lines.index_of(cells[2]),
    })
  })

  reports
}

// Reads the three CSV files. Their rows may come in any order.
import graph
import time
import ./equipment { Equipment, Piece }
import ./geo { Degrees, Latitude, Longitude, Point, Position }
import ./network { Line, Network, Report }
import ./sheet { Cell, Mistake, Sheet, rows_of }

part proofs/input

// The names of one kind of thing, numbered in the order that they were added.
type Names { kind: Text, indexes: Map<Text, Size> = Map() }

fn Names.of<T>(kind: Str, items: [T], name_of: fn(T) -> Text) -> Names {
  claim every name, index in result.indexes { index < items.size and name_of(items[index]) == name }

  var names = Names { kind }
  for index, item in items { names.indexes[name_of(item)] = index }
  names
}

fn Names.add(edit self, name: Cell) {
  if name.text.is_empty() { fail name.mistake("the {@kind} has no name") }
  if @indexes.put(name.text, @indexes.size) is not none {
    fail name.mistake("{@kind} \"{name.text}\" is listed twice")
  }
}

fn Names.index_of(self, name: Cell) -> Size {
  @indexes.get(name.text) else fail name.mistake("unknown {@kind} \"{name.text}\"")
}

// `parent` is empty at the top of a tree.
data PieceRow { line_number: Int, name: Text, parent: Text }

// The rows' indexes, with each piece after its parent.
fn parents_first(rows: [PieceRow], names: Names) -> List<Int> {
  claim if succeeds { is_permutation(result, range_list(0, rows.size)) }

  var feeds = List<(Int, Int)>()
  for index, row in rows {
    if row.parent.is_empty() { continue }
    parent = names.index_of(Cell { text: row.parent, line_number: row.line_number })
    feeds.push((index, parent))
  }

  indexes = List.filled_by(rows.size, index => Int(index))
  match graph.dependency_order(indexes, feeds) {
    :sorted(order) => {
      // The library claims nothing about its answer, so this is checked.
      if order.sorted() != indexes { panic("the order has each piece once") }
      prove indexes == range_list(0, rows.size)
      order
    }
    :cycle(members) => {
      row = rows[members[0]]
      fail Mistake {
        line_number: row.line_number,
        message: "equipment \"{row.name}\" is upstream of itself",
      }
    }
  }
}

spec fn is_piece_of(row: [List<u8>], piece: Piece, pieces: [Piece]) -> Bool {
  row is [name, parent_name] and piece.name == name and has_parent(piece, parent_name, pieces)
}

spec fn has_parent(piece: Piece, name: [u8], pieces: [Piece]) -> Bool {
  if name.is_empty() { return piece.parent is none }
  piece.parent is some(index) and pieces.get(index) is some(parent) and parent.name == name
}

// `order` has each row after its parent's.
fn build_trees(rows: [PieceRow], order: [Int]) -> Equipment {
  claim result.pieces.size == order.size
  claim every at, piece in result.pieces {
    rows.get(order[at]) is some(row)
      and piece.name == row.name
      and has_parent(piece, row.parent, result.pieces)
  }

  var equipment = Equipment.new(), added = Map<Text, Size>()
  for done, index in order {
    invariant equipment.pieces.size == done
    invariant every name, at in added { at < done and equipment.pieces[at].name == name }

    row = rows[index]
    parent = if row.parent.is_empty() { none } else { some(added[row.parent]) }
    added[row.name] = equipment.add(row.name, parent)
  }

  equipment
}

pub fn read_equipment(text: Str) -> Equipment {
  // Each row becomes one piece, with the parent that the row gives, and there are no others.
  spec given = rows_of(text, ["equipment", "parent"])
  claim if succeeds {
    result.pieces.size == given.size and result.pieces.all_distinct(piece => piece.name)
  }

  claim if succeeds {
    every row in given {
      any piece in result.pieces { is_piece_of(row, piece, result.pieces) }
    }
  }

  claim if succeeds {
    every piece in result.pieces {
      any row in given { is_piece_of(row, piece, result.pieces) }
    }
  }

  var names = Names { kind: "equipment" }, rows = List<PieceRow>()
  var file = Sheet.open(text, ["equipment", "parent"])
  while file.next() {
    invariant rows.size <= given.size and file.rows_left() == given[rows.size..]
    invariant every at, row in rows { row.name == given[at][0] and row.parent == given[at][1] }
    invariant rows.all_distinct(row => row.name)
    invariant every row in rows { names.indexes.has(row.name) }

    (name, parent) = (file.cell(0), file.cell(1))
    names.add(name)
    rows.push(PieceRow { line_number: name.line_number, name: name.text, parent: parent.text })
  }

  build_trees(rows, parents_first(rows, names))
}

// Exports often have more places than Degrees does, so this rounds.
fn parse_degrees(text: [u8]) -> Degrees? { Degrees.from_float(try text.to_float(), :half_even) }

fn parse_latitude(text: [u8]) -> Latitude? { Latitude.of(try parse_degrees(text)) }
fn parse_longitude(text: [u8]) -> Longitude? { Longitude.of(try parse_degrees(text)) }

fn read_position(latitude: Cell, longitude: Cell) -> Position {
  Position {
    latitude: parse_latitude(latitude.text)
      else fail latitude.mistake("latitude \"{latitude.text}\" isn't a number from -90 to 90"),
    longitude: parse_longitude(longitude.text)
      else fail longitude.mistake("longitude \"{longitude.text}\" isn't a number from -180 to 180"),
  }
}

spec fn is_at(point: Point, north: [u8], east: [u8]) -> Bool {
  max(north.size, east.size) <= Size.max_items()
    and parse_latitude(north) is some(latitude)
    and parse_longitude(east) is some(longitude)
    and point == Position { latitude, longitude }.point()
}

spec fn is_line_of(row: [List<u8>], line: Line, pieces: [Piece]) -> Bool {
  opaque

  row is [name, latitude, longitude, piece_name]
    and line.name == name
    and is_at(line.point, latitude, longitude)
    and pieces.get(line.piece) is some(piece)
    and piece.name == piece_name
}

pub fn read_lines(text: Str, take equipment: Equipment) -> Network {
  // Each row becomes one line, with that row's name, place and equipment.
  spec rows = rows_of(text, ["line", "latitude", "longitude", "equipment"])
  claim if succeeds {
    result.equipment.pieces == (old equipment).pieces
      and result.lines.size == rows.size
      and every at, line in result.lines { is_line_of(rows[at], line, result.equipment.pieces) }
  }

  // No line is listed twice, so none can count twice toward a crowd.
  claim if succeeds { result.lines.all_distinct(line => line.name) }

  pieces = Names.of("equipment", equipment.pieces, piece => piece.name)
  var names = Names { kind: "line" }, lines = List<Line>()
  var file = Sheet.open(text, ["line", "latitude", "longitude", "equipment"])
  while file.next() {
    invariant lines.size <= rows.size and file.rows_left() == rows[lines.size..]
    invariant every at, line in lines { is_line_of(rows[at], line, equipment.pieces) }
    invariant every line in lines { names.indexes.has(line.name) }

    prove file.row() == rows[lines.size]
    name = file.cell(0)
    names.add(name)
    point = read_position(file.cell(1), file.cell(2)).point()
    lines.push(Line { name: name.text, point, piece: pieces.index_of(file.cell(3)) })
  }

  Network { equipment, lines }
}

fn read_time(cell: Cell) -> Moment {
  time.parse(cell.text)
    else fail cell.mistake("time \"{cell.text}\" isn't a time such as 2027-01-08T09:30:00Z")
}

spec fn is_report_of(row: [List<u8>], report: Report, lines: [Line]) -> Bool {
  opaque

  row is [name, when, line_name]
    and report.name == name
    and time.parsed_timestamp(when) is some((seconds, nanos, _))
    and report.time.micros() == seconds * 1_000_000 + nanos / 1000
    and lines.get(report.line) is some(line)
    and line.name == line_name
}

// A copy is a row with the same name, time and line as an earlier one.
pub fn read_reports(text: Str, network: Network, skip_copies: Bool) -> List<Report> {
  // Each row becomes one report, with that row's name, time and line.
  spec rows = rows_of(text, ["report", "time", "line"])
  claim if succeeds and not skip_copies {
    result.size == rows.size
      and every at, report in result { is_report_of(rows[at], report, network.lines) }
  }

  // Even if copies are skipped, every row's name, time and line are in a report, and none is made
  // up.
  claim if succeeds {
    every row in rows {
      any report in result { is_report_of(row, report, network.lines) }
    }
  }

  claim if succeeds {
    every report in result {
      any row in rows { is_report_of(row, report, network.lines) }
    }
  }

  claim if succeeds { result.all_distinct(report => report.name) }

  lines = Names.of("line", network.lines, line => line.name)
  var names = Names { kind: "report" }, reports = List<Report>()
  var file = Sheet.open(text, ["report", "time", "line"])
  spec var done = 0
  while file.next() {
    // The reports so far are the rows so far, less any copies.
    invariant 0 <= done <= rows.size and file.rows_left() == rows[done..]
    invariant if not skip_copies {
      reports.size == done
        and every at, report in reports { is_report_of(rows[at], report, network.lines) }
    }

    invariant every at in 0..done {
      any report in reports { is_report_of(rows[at], report, network.lines) }
    }

    invariant every report in reports { names.indexes.has(report.name) }

    name = file.cell(0)
    original = if skip_copies { names.indexes.get(name.text) } else { none }
    if original is none { names.add(name) }
    report = Report {
      name: name.text,
      time: read_time(file.cell(1)),
      line: lines.index_of(file.cell(2)),
    }

    prove is_report_of(rows[done], report, network.lines)
    spec done += 1

    match original {
      none => reports.push(report)
      // Keeping the first of two that differ would let the rows' order change the findings.
      some(at) => if report != reports[at] {
        fail name.mistake("report \"{name.text}\" is listed twice, with a different time or line")
      }
    }
  }

  reports
}

// Files with the same rows, in any order and however often each is repeated, give the same reports,
// with or without skipping. Each `order_is_ignored` goes on from there to the same findings.
pub proof fn copies_are_ignored(
  a: Str,
  b: Str,
  network: Network,
  skip_in_a: Bool,
  skip_in_b: Bool,
) {
  spec rows_a = rows_of(a, ["report", "time", "line"])
  spec rows_b = rows_of(b, ["report", "time", "line"])

  require network.lines.all_distinct(line => line.name)
  require every row in rows_a { rows_b.has(row) }
  require every row in rows_b { rows_a.has(row) }

  claim if read_reports(a, network, skip_in_a) returns first {
    if read_reports(b, network, skip_in_b) returns second { is_permutation(first, second) }
  }

  if read_reports(a, network, skip_in_a) returns first {
    if read_reports(b, network, skip_in_b) returns second {
      no_report_is_missing(rows_a, first, rows_b, second, network.lines)
      no_report_is_missing(rows_b, second, rows_a, first, network.lines)
      prove every report in first + second {
        first.count_of(report) == second.count_of(report)
      } by {
        is_listed_once(first, report)
        is_listed_once(second, report)  // So the counts agree, since each has the other's reports.
      }
    }
  }
}

// Reads the named columns of a CSV file, a row at a time.
import csv

// `line_number` is the line of the file, counted from 1.
pub data Mistake { line_number: Int, message: Text }

fn Mistake.of(error: csv.ParseError) -> Mistake {
  Mistake { line_number: error.line, message: "{error.kind.message()}" }
}

pub data Cell { text: Str, line_number: Int }

pub fn Cell.mistake(self, take message: Text) -> Mistake {
  Mistake { line_number: @line_number, message }
}

const no_break_space = "\u{a0}"
const byte_order_mark = "\u{feff}"

// Drops the spaces around a cell: ASCII's and those two, in any mixture.
fn trim(cell: Str) -> Str {
  claim result == trimmed(cell)

  var rest = cell
  loop {
    invariant trimmed(rest) == trimmed(cell)

    inner = rest.trim()
    rest = inner.strip_prefix(no_break_space)
      else inner.strip_prefix(byte_order_mark)
      else inner.strip_suffix(no_break_space)
      else inner.strip_suffix(byte_order_mark)
      else return inner
  }
}

// `trim`, for the bytes that the CSV library's claims speak of.
spec fn trimmed(cell: [u8]) -> [u8] {
  decreases cell.size

  inner = cell.trim()
  if inner.starts_with("\u{a0}") { return trimmed(inner[2..]) }
  if inner.starts_with("\u{feff}") { return trimmed(inner[3..]) }
  if inner.ends_with("\u{a0}") { return trimmed(inner[..inner.size - 2]) }
  if inner.ends_with("\u{feff}") { return trimmed(inner[..inner.size - 3]) }
  inner
}

// The rows below the header. Each has the cells under these headings, trimmed and in this order.
pub spec fn rows_of(text: [u8], columns: [Str]) -> List<List<List<u8>>> {
  opaque

  claim every row in result { row.size == columns.size }

  all = csv.table_of(without_mark(text), ',')
  header = all.first() else return []
  all[1..].map(row => pick(row, positions_of(header, columns)))
}

// Exactly one column has this heading.
spec fn has_column(text: [u8], column: Str) -> Bool {
  header = csv.table_of(without_mark(text), ',').first() else return false
  any only in 0..header.size {
    every at, name in header { (trimmed(name).lower_ascii() == column) == (at == only) }
  }
}

// A byte order mark isn't part of the first heading.
spec fn without_mark(text: [u8]) -> [u8] {
  if text.starts_with("\u{feff}") { text[3..] } else { text }
}

spec fn positions_of(header: [List<u8>], columns: [Str]) -> List<Int> {
  columns.map(column => header.find_where(name => trimmed(name).lower_ascii() == column) else -1)
}

spec fn pick(row: [List<u8>], positions: [Int]) -> List<List<u8>> {
  positions.map(at => trimmed(row.get(at) else []))
}

// `width` is the number of cells in the header.
pub type Sheet { reader: csv.Reader, positions: List<Int>, width: Size }
  claim @reader.separator_byte() == ',' and not @reader.is_exact()

pub spec fn Sheet.rows_left(self) -> List<List<List<u8>>> {
  opaque

  csv.table_of(@reader.remaining(), ',').map(row => pick(row, @positions))
}

pub spec fn Sheet.row(self) -> List<List<u8>> {
  opaque

  pick(@reader.row.map(cell => cell.bytes), @positions)
}

const line_breaks = ascii_set("\r\n")

// Two bare quotes are valid CSV for one cell, which runs from the end of a cell in one row to the
// start of a cell in a later one.
fn joins_rows(cell: [u8]) -> Bool {
  [first, .., last] = cell else return false
  if first == ',' and last == ',' { return cell.find_in(line_breaks) is not none }
  (first == ',' and line_breaks.has(last)) or (line_breaks.has(first) and last == ',')
}

fn refuse_joined_rows(reader: csv.Reader) {
  if reader.row.any(cell => joins_rows(cell)) {
    fail Mistake {
      line_number: reader.line,
      message: "stray quotes, such as ditto marks, seem to join this row to a later one",
    }
  }
}

// Other headings may be repeated, but this one would be ambiguous.
fn find_column(headings: [Text], column: Str, line_number: Int) -> Int {
  claim if succeeds {
    0 <= result < headings.size
      and every at, heading in headings { (heading == column) == (at == result) }
  }

  first = headings.find(column)
    else fail Mistake { line_number, message: "there's no \"{column}\" column" }
  if headings[first + 1..].has(column) {
    fail Mistake { line_number, message: "there's more than one \"{column}\" column" }
  }

  first
}

pub fn Sheet.open(text: Str, columns: [Str]) -> Sheet {
  claim if succeeds { result.rows_left() == rows_of(text, columns) }
  claim if succeeds {
    every column in columns { has_column(text, column) }
  }

  // `csv.named_reader` would refuse any repeated heading, even over columns that aren't used.
  var reader = csv.reader(text, ',')
  _ = reader.next() catch e { fail Mistake.of(e) }  // An empty file leaves the row empty.
  refuse_joined_rows(reader)
  proof csv.table_splits_at_first_record(reader.row, without_mark(text), ',')
  headings = reader.row.map(name => trim(name).lower_ascii())
  positions = columns.map(column => find_column(headings, column, reader.line))
  prove if csv.table_of(without_mark(text), ',').first() is some(header) {
    positions == positions_of(header, columns)
  }

  Sheet { reader, positions, width: headings.size }
}

// Moves to the next row, or returns false if there's none.
pub fn Sheet.next(edit self) -> Bool {
  claim if succeeds and result { (old self).rows_left() == [@row()] + @rows_left() }
  claim if succeeds and not result { (old self).rows_left().is_empty() }

  has_row = @reader.next() catch e { fail Mistake.of(e) }
  if has_row { refuse_joined_rows(@reader) }
  if has_row and @reader.row.size != @width {
    fail Mistake.of(csv.ParseError { line: @reader.line, kind: :wrong_cell_count })
  }

  has_row
}

// A cell of the current row. `column` is an index into the columns that were asked for.
pub fn Sheet.cell(self, column: Size) -> Cell {
  claim column < @row().size and result.text == @row()[column]

  Cell { text: trim(@reader.row[@positions[column]]), line_number: @reader.line }
}

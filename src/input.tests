import ./equipment { Piece }

fn equipment_of(rows: Str) -> Equipment { read_equipment("equipment,parent\n{rows}") }

fn network_of(rows: Str) -> Network {
  read_lines("line,latitude,longitude,equipment\n{rows}", equipment_of("exchange,\npole,exchange"))
}

fn reports_of(rows: Str, skip_copies: Bool = false) -> List<Report> {
  read_reports("report,time,line\n{rows}", network_of("a,0,0,pole\nb,0,0,pole"), skip_copies)
}

test "equipment may be listed before its parent" {
  expect equipment_of("pole,cabinet\nexchange,\ncabinet,exchange").pieces == [
    Piece { name: "exchange", parent: none },
    Piece { name: "cabinet", parent: 0 },
    Piece { name: "pole", parent: 1 },
  ]
}

test "equipment has to form trees" {
  expect equipment_of("a,\na,") fails Mistake {
    line_number: 3,
    message: `equipment "a" is listed twice`,
  }

  expect equipment_of("a,\n,a") fails Mistake {
    line_number: 3,
    message: "the equipment has no name",
  }

  expect equipment_of("a,b") fails Mistake { line_number: 2, message: `unknown equipment "b"` }
  expect equipment_of("a,a") fails Mistake {
    line_number: 2,
    message: `equipment "a" is upstream of itself`,
  }

  expect equipment_of("a,b\nb,c\nc,b") fails Mistake {
    line_number: 3,
    message: `equipment "b" is upstream of itself`,
  }
}

test "every way to wire four pieces is accepted, unless it has a ring" {
  top = 4
  parents = [each(0..5), each(0..5), each(0..5), each(0..5)]
  rows = List.filled_by(4, at => if parents[at] == top { "{at}," } else { "{at},{parents[at]}" })

  var reached: List<Int> = [0, 1, 2, 3]
  for _ in 0..4 { reached = reached.map(at => parents.get(at) else top) }
  if reached.all(at => at == top) {
    expect equipment_of(rows.join("\n")).pieces.size == 4
  } else {
    expect equipment_of(rows.join("\n")) fails Mistake { .. }
  }
}

test "columns are found by name, whatever their case, spacing and company" {
  expect read_equipment("\u{feff}Kind, Parent ,EQUIPMENT\r\nolt, ,\"North, 1\"\r\n").pieces
    == [Piece { name: "North, 1", parent: none }]
}

test "two columns that aren't used may have the same heading" {
  expect read_equipment("equipment,note,parent,note\nexchange,old,,brick\n").pieces
    == [Piece { name: "exchange", parent: none }]
}

table Heading | text: Str    | cell: Str {
  name        | "equipment"  | "exchange"
  untidy_name | " Equipment" | "exchange"
  parent      | "parent"     | ""
  note        | "note"       | "old"
  untidy_note | "NOTE "      | "brick"
  blank       | ""           | "spare"
}

test "any header is accepted, if it has each column that's used exactly once" {
  header = [each(Heading.all), each(Heading.all), each(Heading.all), each(Heading.all)]
  text =
    header.map(column => column.text).join(",") + "\n" + header.map(column => column.cell).join(",")
  if header.count(column => column is :name | :untidy_name) == 1
      and header.count(column => column is :parent) == 1 {
    expect read_equipment(text).pieces == [Piece { name: "exchange", parent: none }]
  } else {
    expect read_equipment(text) fails Mistake { line_number: 1, .. }
  }
}

test "a row with a cell too few or too many is refused, since its columns may have shifted" {
  row = each("b", "b,a", "b,a,,", "b,a,old,brick")
  expect read_equipment("equipment,parent,note\na,,\n{row}\n") fails Mistake {
    line_number: 3,
    message: "a row has a different number of cells than the header",
  }
}

test "a file has to be CSV with the right columns, even if it has no rows" {
  expect read_equipment("equipment\n") fails Mistake {
    line_number: 1,
    message: `there's no "parent" column`,
  }

  expect read_equipment("equipment,parent,Parent\n") fails Mistake {
    line_number: 1,
    message: `there's more than one "parent" column`,
  }

  expect read_equipment("") fails Mistake {
    line_number: 1,
    message: `there's no "equipment" column`,
  }

  expect equipment_of("a,\n\"b,") fails Mistake { line_number: 3, message: "a quote isn't closed" }
}

test "a line has a place and a piece of equipment" {
  point = Position { latitude: 51.5000001, longitude: -180 }.point()
  expect network_of("a,51.50000009999,-180,pole").lines == [Line { name: "a", point, piece: 1 }]
  expect network_of("a,0,0,mast") fails Mistake {
    line_number: 2,
    message: `unknown equipment "mast"`,
  }

  expect network_of("a,0,0,pole\na,1,1,pole") fails Mistake {
    line_number: 3,
    message: `line "a" is listed twice`,
  }
}

test "any place on the earth is accepted, and read exactly" (place: Position) {
  expect parse_latitude(place.latitude.text()) == place.latitude
  expect parse_longitude(place.longitude.text()) == place.longitude
}

test "a place has to be on the earth" {
  place = each("90.1,0", "0,-180.1", "nan,0", "0,inf", "1e300,0", ",0", "north,0")
  expect network_of("a,{place},pole") fails Mistake { line_number: 2, .. }
}

test "a report's time may have any offset, but needs one" {
  expect reports_of("r,1970-01-01T01:01:00+01:00,b")
    == [Report { name: "r", time: Moment.epoch() + 1m, line: 1 }]
  expect reports_of("r,2027-01-08T09:30:00,b") fails Mistake { line_number: 2, .. }
}

test "a report needs a name of its own and a known line" {
  expect reports_of("r,2027-01-08T09:30:00Z,c") fails Mistake {
    line_number: 2,
    message: `unknown line "c"`,
  }

  expect reports_of("r,2027-01-08T09:30:00Z,a\nr,2027-01-08T09:31:00Z,b") fails Mistake {
    line_number: 3,
    message: `report "r" is listed twice`,
  }
}

test "a copy is checked like any other row" {
  first = "r,2027-01-08T09:30:00Z,a"
  (row, message) = each(
    (
      "r,2027-01-08T09:30:00,a",
      `time "2027-01-08T09:30:00" isn't a time such as 2027-01-08T09:30:00Z`,
    ),
    ("r,2027-01-08T09:30:00Z,c", `unknown line "c"`),
    ("r,2027-01-08T09:30:00Z", "a row has a different number of cells than the header"),
    (",2027-01-08T09:30:00Z,a", "the report has no name"),
  )
  expect reports_of("{first}\n{first}\n{row}", skip_copies: true) fails Mistake(mistake)
    and mistake == Mistake { line_number: 4, message }
}

test "unless copies are skipped, a repeated name is reported before the row's other mistakes" {
  expect reports_of("r,2027-01-08T09:30:00Z,a\nr,soon,c") fails Mistake {
    line_number: 3,
    message: `report "r" is listed twice`,
  }
}

test "rows with one name and different times or lines are refused, whichever comes first" {
  row = "r,2027-01-08T09:30:00Z,a"
  other = each(
    "r,2027-01-08T09:30:00.000001Z,a",
    "r,2027-01-08T09:30:00+01:00,a",
    "r,2027-01-08T09:30:00Z,b",
  )
  rows = each("{row}\n{row}\n{other}", "{other}\ns,2027-01-08T09:30:00Z,a\n{row}")
  expect reports_of(rows, skip_copies: true) fails Mistake {
    line_number: 4,
    message: `report "r" is listed twice, with a different time or line`,
  }
}

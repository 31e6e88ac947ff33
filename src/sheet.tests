import random
import ./exports { padding }

// What each row has in the "name" column.
fn names_in(text: Str) -> List<Text> {
  var file = Sheet.open(text, ["name"]), names = List<Text>()
  while file.next() { names.push(file.cell(0).text) }
  names
}

test "ditto marks in any rows and columns stop the run at the first" {
  var rows: List<List<Text>> = List.filled(each(2..6), List.filled(4, "note"))
  named = each(0..4)
  for at, edit row in rows {
    row[named] = if at == 0 { "name" } else { "row {at}" }
  }

  // The header may have one too, and the second needn't be under the first.
  first = each(0..rows.size - 1)
  second = each(first + 1..rows.size)
  (column, other_column) = ((named + each(1..4)) % 4, (named + each(1..4)) % 4)
  rows[first][column] = `"`
  rows[second][other_column] = `"`

  ending = each("\n", "\r\n")
  text = rows.map(row => row.join(",")).join(ending) + each("", ending)

  // A last cell and a later first cell make one with a line break at both ends, as a note may have.
  // Its row is then too long, or if that's the header, the others are too short.
  if (first, column, other_column) == (0, 3, 0) {
    if rows.size > second + 1 {
      expect names_in(text) fails Mistake(short) and short.line_number == second + 2
    } else {
      expect names_in(text).is_empty()
    }
  } else {
    expect names_in(text) fails Mistake(mistake) and mistake.line_number == first + 1
  }
}

test "a quoted cell is refused only if it looks like the end of one row and the start of another" {
  (start, middle, end) = (
    each(",", "\n", "\r\n", "\r", " ", "a", `""`),
    each("", ",", "a\nb", "a,\r\n,b"),
    each(",", "\n", "\r\n", "\r", " ", "a", `""`),
  )
  text = "name,note\nfirst,\"{start}{middle}{end}\"\nsecond,\n"

  breaks = ["\n", "\r\n", "\r"]
  if (start == "," and end == "," and middle.size > 1)
      or (start == "," and breaks.has(end))
      or (breaks.has(start) and end == ",") {
    expect names_in(text) fails Mistake(mistake)
      and mistake.line_number == 2
      and mistake.message.contains("quotes")
  } else {
    expect names_in(text) == ["first", "second"]
  }
}

test "spaces of any kind are dropped around a cell or a heading, and nothing else is" (seed: u64) {
  var rng = random.new(seed)

  // Some of these look like a space, or share a byte with one.
  ends = ["a", "à", "¡", "\u{fefc}", "\u{200b}", "\u{202f}"]
  name = each("", "{ends[rng.below(ends.size)]}{padding(edit rng)}{ends[rng.below(ends.size)]}")
  heading = "{padding(edit rng)}name{padding(edit rng)}"
  expect names_in("{heading},note\n{padding(edit rng)}{name}{padding(edit rng)},\n") == [name]
}

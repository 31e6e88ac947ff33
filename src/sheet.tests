import random

// What each row has in the "name" column.
fn names_in(text: Str) -> List<Text> {
  var file = Sheet.open(text, ["name"]), names = List<Text>()
  while file.next() { names.push(file.cell(0).text) }
  names
}

test "ditto marks in any rows and columns never lose a row quietly" (seed: u64) {
  var rng = random.new(seed)
  var rows: List<List<Text>> = List.filled_by(2 + rng.below(5), _ => List.filled(4, "note"))
  named = rng.below(4)
  for at, edit row in rows {
    row[named] = if at == 0 { "name" } else { "row {at}" }
  }

  // The header may have one too, and the second needn't be under the first.
  first = rng.below(rows.size - 1)
  second = first + 1 + rng.below(rows.size - first - 1)
  column = (named + 1 + rng.below(3)) % 4
  rows[first][column] = `"`
  rows[second][each(column, (named + 1 + rng.below(3)) % 4)] = `"`

  ending = each("\n", "\r\n")
  text = rows.map(row => row.join(",")).join(ending) + each("", ending)
  expect names_in(text) fails Mistake(mistake) and mistake.line_number == first + 1
}

test "a quoted cell is refused only if it looks like the end of one row and the start of another" {
  (start, middle, end) = (
    each(",", "\n", "\r\n", "\r", " ", "a", `""`),
    each("", ",", "a\nb", "a,\r\n,b"),
    each(",", "\n", "\r\n", "\r", " ", "a", `""`),
  )
  text = "name,note\nfirst,\"{start}{middle}{end}\"\nsecond,\n"

  breaks = ["\n", "\r\n", "\r"]
  if (start == "," and end == "," and middle.size > 1)
      or (start == "," and breaks.has(end))
      or (breaks.has(start) and end == ",") {
    expect names_in(text) fails Mistake(mistake)
      and mistake.line_number == 2
      and mistake.message.contains("quotes")
  } else {
    expect names_in(text) == ["first", "second"]
  }
}

// The network's equipment. Each piece is fed by at most one other, its parent.
import sorted { SortedMap }

part proofs/equipment

// Pieces are referred to by their index. A piece that has no parent is the top of its own tree.
pub data Piece { name: Text, parent: Size? }

pub type Equipment { pub readonly pieces: List<Piece> }
  // Parents come first, which rules out a cycle.
  claim every index, piece in @pieces {
    if piece.parent is some(parent) { parent < index }
  }

pub fn Equipment.new() -> Equipment { Equipment { pieces: [] } }

// Returns the new piece's index.
pub fn Equipment.add(edit self, name: Str, parent: Size?) -> Size {
  require if parent is some(index) { index < @pieces.size }

  @pieces.push(Piece { name, parent })
  @pieces.size - 1
}

// Whether a line that's plugged into `lower` depends on `upper`.
pub spec fn Equipment.serves(self, upper: Int, lower: Int) -> Bool {
  decreases lower
  claim if result { 0 <= upper <= lower }

  piece = @pieces.get(lower) else return false
  upper == lower or (piece.parent is some(parent) and @serves(upper, parent))
}

// The same as `serves`, for code that runs.
pub fn Equipment.feeds(self, upper: Size, lower: Size) -> Bool {
  require lower < @pieces.size
  claim result == @serves(upper, lower)

  var at = lower
  while at > upper { at = @pieces[at].parent else return false }

  at == upper
}

// The lowest piece that serves both, or none if they're in different trees.
fn Equipment.meeting_point(self, first: Size, second: Size) -> Size? {
  require first < @pieces.size, second < @pieces.size
  claim if result is some(found) { found <= first }
  claim every piece in 0..@pieces.size {
    (@serves(piece, first) and @serves(piece, second))
      == (result is some(found) and @serves(piece, found))
  }

  var a = first, b = second
  while a != b {
    invariant every piece in 0..@pieces.size {
      (@serves(piece, first) and @serves(piece, second))
        == (@serves(piece, a) and @serves(piece, b))
    }

    // The later of the two can't serve the earlier.
    if a > b { a = try @pieces[a].parent } else { b = try @pieces[b].parent }
  }

  a
}

// The nearest piece that serves all of `ends`, or none if no piece does.
pub fn Equipment.nearest_common(self, ends: [Size]) -> Size? {
  require not ends.is_empty(), every end in ends { end < @pieces.size }
  claim if result is some(found) {
    found < @pieces.size and every end in ends { @serves(found, end) }
  }

  // Any other piece that serves them all is farther up.
  claim every piece in 0..@pieces.size {
    if every end in ends { @serves(piece, end) } { result is some(found) and @serves(piece, found) }
  }

  var common = ends[0]
  for at in 1..ends.size {
    invariant every piece in 0..@pieces.size {
      @serves(piece, common) == every done in 0..at { @serves(piece, ends[done]) }
    }

    common = try @meeting_point(common, ends[at])
  }

  common
}

pub spec fn Equipment.served_count(self, piece: Int, ends: [Size]) -> Int {
  ends.count(end => @serves(piece, end))
}

// How many of `ends` each piece serves.
pub fn Equipment.count_served(self, ends: [Size]) -> List<Size> {
  require every end in ends { end < @pieces.size }
  claim result.size == @pieces.size
  claim every piece, count in result { count == @served_count(piece, ends) }

  var counts: List<Size> = List.filled(@pieces.size, 0)
  for end in ends { counts[end] += 1 }

  // A piece's count is complete by the time it's added to its parent's.
  for at in reverse 0..@pieces.size {
    invariant every piece in 0..at { counts[piece] == @arrivals(ends, at, piece) }
    invariant every piece in at..@pieces.size { counts[piece] == @served_count(piece, ends) }

    proof pass_up(self, ends, at)
    if @pieces[at].parent is some(parent) { counts[parent] += counts[at] }
  }

  counts
}

// The piece farthest downstream that serves at least `needed` of `ends`. That's more than half of
// them, so all such pieces are on one route.
pub fn Equipment.lowest_serving(self, ends: [Size], needed: Int) -> Size? {
  require needed * 2 > ends.size, every end in ends { end < @pieces.size }
  claim if result is some(found) {
    found < @pieces.size and @served_count(found, ends) >= needed
  }

  claim every piece in 0..@pieces.size {
    if @served_count(piece, ends) >= needed { result is some(found) and @serves(piece, found) }
  }

  // This counts as `count_served` does, but visits only the pieces between the ends and the answer.
  var counts = SortedMap<Size, Int>.new()
  for end in ends {
    invariant counts.is_valid()
    invariant every piece: Size {
      if counts.has(piece) { piece < @pieces.size }
    }

    _ = counts.put(end, (counts.get(end) else 0) + 1)
  }

  prove every piece: Size {
    (counts.get(piece) else 0) == @arrivals(ends, @pieces.size, piece)
  }

  spec var limit: Int = @pieces.size
  while counts.pop_last() is some(last) {
    invariant counts.is_valid() and 0 <= limit <= @pieces.size
    invariant every piece: Size {
      if counts.has(piece) { piece < limit }
    }

    invariant every piece: Size { (counts.get(piece) else 0) == @arrivals(ends, limit, piece) }
    invariant every piece in limit..@pieces.size { @served_count(piece, ends) < needed }

    proof skip_empty(self, ends, last.key + 1, limit)
    proof pass_up(self, ends, last.key)
    if last.value >= needed {
      proof majorities_are_on_one_route(self, ends, last.key)
      return last.key
    }

    if @pieces[last.key].parent is some(parent) {
      _ = counts.put(parent, (counts.get(parent) else 0) + last.value)
    }

    spec limit = last.key
  }

  proof skip_empty(self, ends, 0, limit)

  none
}

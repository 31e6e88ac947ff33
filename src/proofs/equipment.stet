// Why passing each piece's count up to its parent, from the last piece to the first, gives how many
// ends each one serves, and what else follows from the pieces forming trees.
part of equipment

// The first piece on the way up from `end` whose index is under the limit, or -1 if there's none.
spec fn Equipment.climb(self, end: Int, limit: Int) -> Int {
  decreases end
  claim result == -1 or 0 <= result < limit

  piece = @pieces.get(end) else return -1
  if end < limit { return end }
  if piece.parent is some(parent) { @climb(parent, limit) } else { -1 }
}

// A piece's count, once every piece from the limit on has passed its own up.
spec fn Equipment.arrivals(self, ends: [Size], limit: Int, piece: Int) -> Int {
  ends.count(end => @climb(end, limit) == piece)
}

proof fn climb_past(equipment: Equipment, end: Int, at: Int) {
  require 0 <= at < equipment.pieces.size
  decreases end

  spec before = equipment.climb(end, at + 1)
  claim equipment.serves(at, end) == (before == at)
  claim equipment.climb(end, at)
    == if before != at {
      before
    } else if equipment.pieces[at].parent is some(parent) {
      parent
    } else {
      -1
    }

  if equipment.pieces.get(end) is some(piece) and piece.parent is some(parent) {
    climb_past(equipment, parent, at)
  }
}

proof fn pass_up_to(equipment: Equipment, ends: [Size], at: Int, piece: Int) {
  require 0 <= at < equipment.pieces.size, piece >= 0

  spec passed = equipment.arrivals(ends, at + 1, at)
  claim equipment.arrivals(ends, at, piece)
    == equipment.arrivals(ends, at + 1, piece)
      + (if equipment.pieces[at].parent is some(parent) and parent == piece { passed } else { 0 })
      - (if piece == at { passed } else { 0 })

  if ends.last() is some(end) {
    climb_past(equipment, end, at)
    pass_up_to(equipment, ends[..ends.size - 1], at, piece)
  }
}

proof fn pass_up(equipment: Equipment, ends: [Size], at: Int) {
  require 0 <= at < equipment.pieces.size

  spec passed = equipment.arrivals(ends, at + 1, at)
  claim passed == equipment.served_count(at, ends)
  claim every piece in 0..equipment.pieces.size {
    equipment.arrivals(ends, at, piece)
      == equipment.arrivals(ends, at + 1, piece)
        + (if equipment.pieces[at].parent is some(parent) and parent == piece { passed } else { 0 })
        - (if piece == at { passed } else { 0 })
  } by {
    pass_up_to(equipment, ends, at, piece)
  }

  prove every end in ends {
    equipment.serves(at, end) == (equipment.climb(end, at + 1) == at)
  } by {
    climb_past(equipment, end, at)
  }
}

// Pieces that nothing has reached serve no end, and passing their counts up changes nothing.
proof fn skip_empty(equipment: Equipment, ends: [Size], low: Int, limit: Int) {
  require 0 <= low <= limit <= equipment.pieces.size
  require every piece in low..limit { equipment.arrivals(ends, limit, piece) == 0 }
  decreases limit
  claim every piece in low..limit { equipment.served_count(piece, ends) == 0 }
  claim every piece in 0..equipment.pieces.size {
    equipment.arrivals(ends, low, piece) == equipment.arrivals(ends, limit, piece)
  }

  if low < limit {
    pass_up(equipment, ends, limit - 1)
    skip_empty(equipment, ends, low, limit - 1)
  }
}

proof fn routes_dont_fork(equipment: Equipment, upper: Int, lower: Int, end: Int) {
  decreases end
  claim if upper <= lower and equipment.serves(upper, end) and equipment.serves(lower, end) {
    equipment.serves(upper, lower)
  }

  if equipment.pieces.get(end) is some(piece) and piece.parent is some(parent) {
    routes_dont_fork(equipment, upper, lower, parent)
  }
}

proof fn majorities_are_on_one_route(equipment: Equipment, ends: [Size], lower: Int) {
  require equipment.served_count(lower, ends) * 2 > ends.size
  claim every upper in 0..=lower {
    if equipment.served_count(upper, ends) * 2 > ends.size { equipment.serves(upper, lower) }
  } by {
    prove every end in ends {
      if equipment.serves(upper, end) and equipment.serves(lower, end) {
        equipment.serves(upper, lower)
      }
    } by {
      routes_dont_fork(equipment, upper, lower, end)
    }
  }
}

pub proof fn serving_is_transitive(equipment: Equipment, upper: Int, middle: Int, lower: Int) {
  decreases lower
  claim if equipment.serves(upper, middle) and equipment.serves(middle, lower) {
    equipment.serves(upper, lower)
  }

  if equipment.pieces.get(lower) is some(piece) and piece.parent is some(parent) {
    serving_is_transitive(equipment, upper, middle, parent)
  }
}

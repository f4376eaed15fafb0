// The indexes that a slice takes along one axis, which are always evenly spaced.
import ./divisors { Multiples, Positive, Progression, no_numbers, splits }
import ./views { Count }

// This is INDEX, or FROM:TO:EVERY, where TO may have been left out.
pub type Pick = index(Count) | range(from: Count, to: Count?, stride: Positive)

pub type BadPick = index_past_count | to_past_count | from_past_to

// Returns the positions that the pick takes, from an axis that has `count` of them.
pub fn Pick.positions(self, count: Count) -> Progression {
  match self {
    :index(index) => {
      if index >= count { fail BadPick.index_past_count }
      Progression { first: index, gap: 1, count: 1 }
    }
    :range(from, to, stride) => {
      end = to else count
      if end > count { fail BadPick.to_past_count }
      if from > end { fail BadPick.from_past_to }
      Progression { first: from, gap: stride, count: (end - from).ceil_div(stride) }
    }
  }
}

// Returns the indexes that are at the given positions.
pub fn at_positions(indexes: Progression, positions: Progression) -> Progression {
  if positions.count == 0 { return no_numbers }

  // With one position, the gap is never crossed, and may be too large to multiply.
  gap = if positions.count == 1 { 1 } else { indexes.gap * positions.gap }
  Progression { first: indexes.at(positions.first), gap, count: positions.count }
}

// Returns the indexes that are in both. They're where `one.gap * i - other.gap * j` makes up the
// distance between the first indexes, which is an equation in two unknowns.
pub fn common(one: Progression, other: Progression) -> Progression {
  if one.count == 0 or other.count == 0 { return no_numbers }

  forward = Multiples { divisor: one.gap, low: 0, high: one.gap * (one.count - 1) }
  backward = Multiples { divisor: other.gap, low: -other.gap * (other.count - 1), high: 0 }
  at_positions(one, splits(forward, backward, other.first - one.first))
}

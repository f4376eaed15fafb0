// The indexes that a slice takes along one axis, which are always evenly spaced.
import ./divisors { Multiples, Positive, Progression, no_numbers, splits }
import ./views { Count, last_byte }

part proofs/picks

// This is INDEX, or FROM:TO:EVERY, where TO may have been left out.
pub type Pick = index(Count) | range(from: Count, to: Count?, stride: Positive)

pub type BadPick = index_past_count | to_past_count | from_past_to

// The pick takes this position, from an axis that has `count` of them.
pub spec fn Pick.takes(self, position: Int, count: Int) -> Bool {
  match self {
    :index(index) => position == index
    :range(from, to, stride) =>
      from <= position < (to else count) and (position - from) % stride == 0
  }
}

pub spec fn Pick.is_within(self, count: Int) -> Bool {
  match self {
    :index(index) => index < count
    :range(from, to, _) => from <= (to else count) <= count
  }
}

pub spec fn are_below(numbers: Progression, limit: Int) -> Bool {
  numbers.count == 0
    or (numbers.count > 0
      and numbers.first >= 0
      and numbers.first + numbers.gap * (numbers.count - 1) < limit)
}

// They're indexes of an axis with this count. A first or a gap that doesn't matter is still small.
pub spec fn are_on_axis(indexes: Progression, count: Int) -> Bool {
  are_below(indexes, count)
    and 0 <= indexes.first < count
    and (indexes.count > 1 or indexes.gap == 1)
}

// Returns the positions that the pick takes, from an axis that has `count` of them.
pub fn Pick.positions(self, count: Count) -> Progression {
  claim succeeds == @is_within(count)
  claim if succeeds { are_below(result, count) }
  claim if succeeds {
    every position: Int { result.has(position) == @takes(position, count) }
  }

  match self {
    :index(index) => {
      if index >= count { fail BadPick.index_past_count }
      Progression { first: index, gap: 1, count: 1 }
    }
    :range(from, to, stride) => {
      end = to else count
      if end > count { fail BadPick.to_past_count }
      if from > end { fail BadPick.from_past_to }
      Progression { first: from, gap: stride, count: (end - from).ceil_div(stride) }
    }
  }
}

// Returns the indexes that are at the given positions.
pub fn at_positions(indexes: Progression, positions: Progression) -> Progression {
  proved require are_on_axis(indexes, last_byte + 1) and are_below(positions, indexes.count)
  claim every count: Int {
    if are_on_axis(indexes, count) { are_on_axis(result, count) }
  }

  claim every index: Int {
    result.has(index) == (indexes.has(index) and positions.has(indexes.position_of(index)))
  } by {
    if positions.count > 0 { has_by_position(indexes, positions, result, index) }
  }

  if positions.count == 0 { return no_numbers }

  // With one position, the gap is never crossed, and may be too large to multiply.
  gap = if positions.count == 1 { 1 } else { indexes.gap * positions.gap }
  Progression { first: indexes.at(positions.first), gap, count: positions.count }
}

pub spec fn are_common(indexes: Progression, one: Progression, other: Progression) -> Bool {
  every index: Int { indexes.has(index) == (one.has(index) and other.has(index)) }
}

// Returns the indexes that are in both. They're where `one.gap * i - other.gap * j` makes up the
// distance between the first indexes, which is an equation in two unknowns.
pub fn common(one: Progression, other: Progression) -> Progression {
  proved require are_on_axis(one, last_byte + 1) and are_on_axis(other, last_byte + 1)
  claim every count: Int {
    if are_on_axis(one, count) { are_on_axis(result, count) }
  }

  claim are_common(result, one, other)
  claim splits.calls.size <= 1

  if one.count == 0 or other.count == 0 { return no_numbers }

  forward = Multiples { divisor: one.gap, low: 0, high: one.gap * (one.count - 1) }
  backward = Multiples { divisor: other.gap, low: -other.gap * (other.count - 1), high: 0 }
  positions = splits(forward, backward, other.first - one.first)
  proof splits_are_common(one, other, forward, backward, positions)
  at_positions(one, positions)
}

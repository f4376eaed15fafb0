// Why picks of picks, and the indexes that two picks have in common, are evenly spaced too.
part of picks

pub proof fn has_at(numbers: Progression, position: Int) {
  spec number = numbers.first + numbers.gap * position
  claim numbers.position_of(number) == position
  claim numbers.has(number) == (0 <= position < numbers.count)
}

proof fn has_by_position(
  indexes: Progression,
  positions: Progression,
  taken: Progression,
  index: Int,
) {
  require positions.count > 0, are_below(positions, indexes.count)
  require taken.count == positions.count,
    taken.first == indexes.first + indexes.gap * positions.first
  require positions.count == 1 or taken.gap == indexes.gap * positions.gap
  claim taken.has(index) == (indexes.has(index) and positions.has(indexes.position_of(index)))

  if taken.has(index) {
    k = taken.position_of(index)
    has_at(positions, k)
    has_at(indexes, positions.first + positions.gap * k)
  }
}

proof fn is_in_backward(numbers: Progression, backward: Multiples, number: Int) {
  require backward.divisor == numbers.gap,
    backward.low == -numbers.gap * (numbers.count - 1),
    backward.high == 0
  claim numbers.has(number) == backward.has(numbers.first - number)
}

proof fn splits_are_common(
  one: Progression,
  other: Progression,
  forward: Multiples,
  backward: Multiples,
  positions: Progression,
) {
  require are_on_axis(one, last_byte + 1), are_on_axis(other, last_byte + 1)
  require forward.divisor == one.gap, forward.low == 0, forward.high == one.gap * (one.count - 1)
  require backward.divisor == other.gap,
    backward.low == -other.gap * (other.count - 1),
    backward.high == 0
  require positions.count >= 0

  spec target = other.first - one.first

  require every share: Int {
    if forward.has(share) and backward.has(target - share) {
      positions.has(share / forward.divisor)
    }
  }

  require every position in 0..positions.count {
    share = (positions.first + positions.gap * position) * forward.divisor
    forward.has(share) and backward.has(target - share)
  }

  claim are_below(positions, one.count) by {
    if positions.count > 0 {
      // The first split is within `one`.
      prove forward.has((positions.first + positions.gap * 0) * forward.divisor)

      // The last split is within `one` too, and the rest lie between those two.
      prove forward.has((positions.first + positions.gap * (positions.count - 1)) * forward.divisor)
    }
  }

  claim every index: Int {
    if one.has(index) { positions.has(one.position_of(index)) == other.has(index) }
  } by {
    at = one.position_of(index)
    share = at * forward.divisor
    is_in_backward(other, backward, index)
    if other.has(index) {
      // An index that is in both makes a split, and no split is missed.
      prove forward.has(share) and share / forward.divisor == at
    } else if positions.has(at) {
      prove backward.has(
        target - (positions.first + positions.gap * positions.position_of(at)) * forward.divisor
      )
    }
  }
}

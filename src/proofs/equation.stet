// Why the search misses no solution, and finds no false one.
// Here `values` is any choice of values, by position.
part of equation

spec fn Unknown.value_in(self, values: [Int]) -> Int { values.get(@position) else 0 }

spec fn fits(unknowns: [Unknown], values: [Int]) -> Bool {
  every unknown in unknowns { 0 <= unknown.value_in(values) < unknown.count }
}

spec fn total(unknowns: [Unknown], values: [Int]) -> Int {
  unknowns.sum(unknown => unknown.coefficient * unknown.value_in(values))
}

spec fn never_adds_up(unknowns: [Unknown], target: Int) -> Bool {
  every values: List<Int> {
    if fits(unknowns, values) { total(unknowns, values) != target }
  }
}

// Each unknown has a position to itself, in a list of `size` values.
spec fn have_own_positions(unknowns: [Unknown], size: Int) -> Bool {
  every unknown in unknowns { unknown.position < size }
    and unknowns.all_distinct(unknown => unknown.position)
}

spec fn only_changes(unknowns: [Unknown], was: [Int], now: [Int]) -> Bool {
  now.size == was.size and every position in 0..now.size {
    now[position] == was[position] or any unknown in unknowns { unknown.position == position }
  }
}

// Solving the left group doesn't spoil the right group's solution.
proof fn keeps_other_group(unknowns: [Unknown], at: Int, was: [Int], now: [Int]) {
  require 0 <= at <= unknowns.size, have_own_positions(unknowns, was.size)
  require only_changes(unknowns[..at], was, now)
  claim every unknown in unknowns[at..] { unknown.value_in(now) == unknown.value_in(was) }
  claim total(unknowns[at..], now) == total(unknowns[at..], was)
}

spec fn Unknown.width(self) -> Int {
  claim result >= max(@coefficient, -@coefficient)

  max(@coefficient, -@coefficient) * (@count - 1)
}

// The distance from the lowest sum of the unknowns to the highest.
spec fn width(unknowns: [Unknown]) -> Int {
  claim result >= 0

  unknowns.sum(unknown => unknown.width())
}

proof fn parts_are_narrower(unknowns: [Unknown]) {
  claim every unknown in unknowns { unknown.width() <= width(unknowns) }
  claim every at in 0..=unknowns.size {
    width(unknowns[..at]) + width(unknowns[at..]) == width(unknowns)
  }
}

// Both groups' shares of each split fit in an Int, and can be negated.
spec fn has_small_shares(grouping: Grouping, target: Int) -> Bool {
  grouping.splits.fits() and every position in 0..grouping.splits.count {
    share = (grouping.splits.first + grouping.splits.gap * position) * grouping.divisor
    Int.min_value() < share <= Int.max_value()
      and Int.min_value() < target - share <= Int.max_value()
  }
}

// `sums` has every sum that the unknowns can make, and its range is no wider than that takes.
spec fn describes(sums: Multiples, unknowns: [Unknown]) -> Bool {
  sums.low <= 0 <= sums.high and sums.width() == width(unknowns) and every values: List<Int> {
    if fits(unknowns, values) { sums.has(total(unknowns, values)) }
  }
}

// Every solution splits the target in one of the grouping's ways.
spec fn misses_nothing(grouping: Grouping, unknowns: [Unknown], target: Int) -> Bool {
  0 < grouping.at < unknowns.size and grouping.divisor > 0 and every values: List<Int> {
    if fits(unknowns, values) and total(unknowns, values) == target {
      total(unknowns[..grouping.at], values) % grouping.divisor == 0
        and grouping.splits.has(total(unknowns[..grouping.at], values) / grouping.divisor)
    }
  }
}

// One of the groups can't make its share of the split at `position`.
spec fn is_ruled_out(grouping: Grouping, position: Int, unknowns: [Unknown], target: Int) -> Bool {
  share = (grouping.splits.first + grouping.splits.gap * position) * grouping.divisor
  grouping.at <= unknowns.size
    and (never_adds_up(unknowns[..grouping.at], share)
      or never_adds_up(unknowns[grouping.at..], target - share))
}

proof fn describes_both(
  left_sums: Multiples,
  left: [Unknown],
  right_sums: Multiples,
  right: [Unknown],
) {
  require describes(left_sums, left), describes(right_sums, right)
  require width(left + right) < Int.max_value()
  claim divisors.can_add(left_sums, right_sums)
  claim if left_sums.plus(right_sums) returns sums { describes(sums, left + right) }
}

proof fn grouping_misses_nothing(
  grouping: Grouping,
  unknowns: [Unknown],
  left: Multiples,
  right: Multiples,
  target: Int,
) {
  require 0 < grouping.at < unknowns.size, grouping.divisor == left.divisor
  require describes(left, unknowns[..grouping.at]), describes(right, unknowns[grouping.at..])
  require every share: Int {
    if left.has(share) and right.has(target - share) { grouping.splits.has(share / left.divisor) }
  }

  claim misses_nothing(grouping, unknowns, target)
}

proof fn all_ruled_out(grouping: Grouping, unknowns: [Unknown], target: Int) {
  require misses_nothing(grouping, unknowns, target)
  require every turn in 0..grouping.splits.count {
    is_ruled_out(grouping, position_for(turn, grouping.splits.count), unknowns, target)
  }

  claim never_adds_up(unknowns, target)

  prove every values: List<Int> {
    if fits(unknowns, values) { total(unknowns, values) != target }
  } by {
    if total(unknowns, values) == target {
      share = total(unknowns[..grouping.at], values)
      position = grouping.splits.position_of(share / grouping.divisor)
      count = grouping.splits.count
      turn = if position == 0 {
        0
      } else if position > count / 2 {
        position - count / 2
      } else {
        count - position
      }

      prove position_for(turn, count) == position
    }
  }
}

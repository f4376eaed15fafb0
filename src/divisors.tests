type Divisor = Int where 1 <= it <= 12
type Reach = Int where 0 <= it <= 9
type Target = Int where -150 <= it <= 150

// The multiples of `divisor` from `below` steps under 0 to `above` steps over it.
data SmallSet { divisor: Divisor, below: Reach, above: Reach }

fn SmallSet.multiples(self) -> Multiples {
  Multiples { divisor: @divisor, low: -@below * @divisor, high: @above * @divisor }
}

fn Progression.list(self) -> List<Int> { List.filled_by(@count, position => @at(position)) }

test "the splits are just those that trying everything finds" (
  left: SmallSet,
  right: SmallSet,
  target: Target,
) {
  var expected = List<Int>()
  for n in -left.below..=left.above {
    for m in -right.below..=right.above {
      if n * left.divisor + m * right.divisor == target { expected.push(n) }
    }
  }

  expect splits(left.multiples(), right.multiples(), target).list() == expected
}

test "even numbers never add up to an odd one" {
  fours = Multiples { divisor: 4, low: 0, high: 4 << 50 }
  sixes = Multiples { divisor: 6, low: 0, high: 6 << 50 }
  expect splits(fours, sixes, (1 << 40) + 1).count == 0
}

test "a split is found when the products on the way pass 64 bits" {
  (a, b) = (100_000_000_003, 99_999_999_977)
  left = Multiples { divisor: a, low: 0, high: a * 40_000_000 }
  right = Multiples { divisor: b, low: -b * 40_000_000, high: 0 }
  expect splits(left, right, a * 31_234_567 - b * 1_234).list() == [31_234_567]
}

test "a sum keeps the common divisor, and adds the ends" {
  fours = Multiples { divisor: 4, low: -8, high: 4 }
  sixes = Multiples { divisor: 6, low: 0, high: 18 }
  expect fours.plus(sixes) == Multiples { divisor: 2, low: -8, high: 22 }
}

test "a progression's last number is below its first if it has none" {
  expect Progression { first: 3, gap: 4, count: 3 }.last() == 11
  expect Progression { first: 3, gap: 4, count: 1 }.last() == 3
  expect Progression { first: 0, gap: 1, count: 0 }.last() < 0
}

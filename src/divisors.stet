// Solves equations in two whole numbers directly, by their common divisor.

pub type Positive = Int where it >= 1

// Describes a set of numbers loosely: each is a multiple of `divisor` from `low` to `high`.
pub data Multiples { divisor: Positive, low: Int, high: Int }

// Describes the sums of one number from each set.
pub fn Multiples.plus(self, other: Multiples) -> Multiples {
  Multiples {
    divisor: @divisor.gcd(other.divisor),
    low: @low + other.low,
    high: @high + other.high,
  }
}

// The `count` numbers `first`, `first + gap`, `first + 2 * gap` and so on.
pub data Progression { first: Int, gap: Positive, count: Int }

const no_numbers = Progression { first: 0, gap: 1, count: 0 }

pub fn Progression.at(self, position: Int) -> Int { @first + @gap * position }

// Returns the greatest common divisor of `a` and `b`, and a factor for which `a * factor` is that
// divisor, modulo `b`. This is the extended Euclidean algorithm.
fn divisor_and_factor(a: Positive, b: Positive) -> (Positive, Int) {
  var divisor: Int = a, factor = 1, next: Int = b, next_factor = 0
  while next > 0 {
    times = divisor / next
    (divisor, next) = (next, divisor - times * next)
    (factor, next_factor) = (next_factor, factor - times * next_factor)
  }

  (divisor, factor)
}

// Finds the ways to split `target` into a number of `left` and a number of `right`. Each is given
// as the `n` for which the left share is `n * left.divisor`.
pub fn splits(left: Multiples, right: Multiples, target: Int) -> Progression {
  if target < left.low + right.low or target > left.high + right.high { return no_numbers }

  least = max(left.low, target - right.high).ceil_div(left.divisor)
  most = min(left.high, target - right.low).floor_div(left.divisor)
  if least > most { return no_numbers }

  (divisor, factor) = divisor_and_factor(left.divisor, right.divisor)
  if target % divisor != 0 { return no_numbers }

  // What's left is a multiple of `right.divisor` just when `n` is `solution`, modulo `gap`.
  gap = right.divisor / divisor
  solution = i128(factor) * (target / divisor)
  skipped = Int((solution - least).floor_mod(gap))
  if skipped > most - least { return no_numbers }

  Progression { first: least + skipped, gap, count: (most - least - skipped) / gap + 1 }
}

// Solves equations in two whole numbers directly, by their common divisor.
part proofs/divisors

pub type Positive = Int where it >= 1

// Describes a set of numbers loosely: each is a multiple of `divisor` from `low` to `high`.
pub data Multiples { divisor: Positive, low: Int, high: Int }

pub spec fn Multiples.has(self, number: Int) -> Bool {
  @low <= number <= @high and number % @divisor == 0
}

pub spec fn Multiples.width(self) -> Int { @high - @low }

// Both ranges include 0, and it's possible to count the numbers in the range of their sums.
pub spec fn can_add(left: Multiples, right: Multiples) -> Bool {
  left.low <= 0 <= left.high
    and right.low <= 0 <= right.high
    and left.width() + right.width() < Int.max_value()
}

// Describes the sums of one number from each set.
pub fn Multiples.plus(self, other: Multiples) -> Multiples {
  proved require can_add(self, other)
  claim every a: Int, b: Int {
    if @has(a) and other.has(b) { result.has(a + b) }
  }

  Multiples {
    divisor: @divisor.gcd(other.divisor),
    low: @low + other.low,
    high: @high + other.high,
  }
}

// The `count` numbers `first`, `first + gap`, `first + 2 * gap` and so on.
pub data Progression { first: Int, gap: Positive, count: Int }

pub const no_numbers = Progression { first: 0, gap: 1, count: 0 }

// The distance from its first number to its last fits in an Int, and so does the last.
pub spec fn Progression.fits(self) -> Bool {
  @count >= 0 and max(@first, 0) + @gap * (@count - 1) <= Int.max_value()
}

pub fn Progression.at(self, position: Int) -> Int {
  proved require @fits() and 0 <= position < @count

  @first + @gap * position
}

// If there are no numbers, this is below the first.
pub fn Progression.last(self) -> Int {
  proved require @fits() and @first >= 0

  @first + @gap * (@count - 1)
}

pub spec fn Progression.position_of(self, number: Int) -> Int { (number - @first) / @gap }

pub spec fn Progression.has(self, number: Int) -> Bool {
  0 <= @position_of(number) < @count and number == @first + @gap * @position_of(number)
}

// Returns the greatest common divisor of `a` and `b`, and a factor for which `a * factor` is that
// divisor, modulo `b`. This is the extended Euclidean algorithm.
fn divisor_and_factor(a: Positive, b: Positive) -> (Positive, Int) {
  claim a % result.0 == 0 and b % result.0 == 0
  claim (a * result.1 - result.0) % b == 0

  var divisor: Int = a, factor = 1, next: Int = b, next_factor = 0

  // For the proof: each of the pairs (a, b) and (divisor, next) can be made from the other.
  spec var of_b = (0, 1), to_a = (1, 0), to_b = (0, 1)

  // The factors have opposite signs, and neither outgrows `b`.
  spec var sign = 1
  while next > 0 {
    invariant divisor >= 1 and next >= 0
    invariant divisor == a * factor + b * of_b.0 and next == a * next_factor + b * of_b.1
    invariant a == to_a.0 * divisor + to_a.1 * next and b == to_b.0 * divisor + to_b.1 * next
    invariant (sign == 1 and factor >= 0 >= next_factor)
      or (sign == -1 and factor <= 0 <= next_factor)
    invariant sign * (factor * next - next_factor * divisor) == b

    times = divisor / next
    spec of_b = (of_b.1, of_b.0 - times * of_b.1)
    spec to_a = (to_a.0 * times + to_a.1, to_a.0)
    spec to_b = (to_b.0 * times + to_b.1, to_b.0)
    spec sign = -sign
    (divisor, next) = (next, divisor - times * next)
    (factor, next_factor) = (next_factor, factor - times * next_factor)
  }

  (divisor, factor)
}

// Finds the ways to split `target` into a number of `left` and a number of `right`. Each is given
// as the `n` for which the left share is `n * left.divisor`.
pub fn splits(left: Multiples, right: Multiples, target: Int) -> Progression {
  proved require can_add(left, right)

  // No split is missed.
  claim every share: Int {
    if left.has(share) and right.has(target - share) { result.has(share / left.divisor) }
  }

  // Each one is real.
  claim result.fits()
  claim every position in 0..result.count {
    share = (result.first + result.gap * position) * left.divisor
    left.has(share) and right.has(target - share)
  }

  claim result.count <= left.width() / left.divisor + 1

  if target < left.low + right.low or target > left.high + right.high { return no_numbers }

  least = max(left.low, target - right.high).ceil_div(left.divisor)
  most = min(left.high, target - right.low).floor_div(left.divisor)
  prove every share: Int {
    if left.has(share) and right.has(target - share) { least <= share / left.divisor <= most }
  }

  if least > most { return no_numbers }

  (divisor, factor) = divisor_and_factor(left.divisor, right.divisor)
  prove every share: Int {
    if left.has(share) and right.has(target - share) {
      target % divisor == 0
        and (share / left.divisor - factor * (target / divisor)) % (right.divisor / divisor) == 0
    }
  } by {
    solves_congruence(left.divisor, right.divisor, divisor, factor, share, target)
  }

  if target % divisor != 0 { return no_numbers }

  // What's left is a multiple of `right.divisor` just when `n` is `solution`, modulo `gap`.
  gap = right.divisor / divisor
  solution = i128(factor) * (target / divisor)
  skipped = Int((solution - least).floor_mod(gap))
  if skipped > most - least { return no_numbers }

  proof are_solutions(left.divisor, right.divisor, divisor, factor, target, least + skipped)
  Progression { first: least + skipped, gap, count: (most - least - skipped) / gap + 1 }
}

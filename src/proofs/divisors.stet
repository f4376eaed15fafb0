// Facts about divisibility.
part of divisors

pub proof fn multiple_divides(divisor: Int, times: Int) {
  require divisor != 0
  claim (divisor * times) % divisor == 0 and (divisor * times) / divisor == times
}

proof fn divides_through(divisor: Int, middle: Int, number: Int) {
  require divisor > 0, middle > 0, middle % divisor == 0, number % middle == 0
  claim number % divisor == 0

  multiple_divides(divisor, (middle / divisor) * (number / middle))
}

proof fn divides_sum(divisor: Int, a: Int, b: Int) {
  require divisor > 0, a % divisor == 0, b % divisor == 0
  claim (a + b) % divisor == 0

  multiple_divides(divisor, a / divisor + b / divisor)
}

// If `a * n + b * m == target`, then the common divisor divides `target`, and that fixes `n` modulo
// `b / divisor`.
proof fn solves_congruence(a: Int, b: Int, divisor: Int, factor: Int, share: Int, target: Int) {
  require a > 0, b > 0, divisor > 0, a % divisor == 0, b % divisor == 0
  require (a * factor - divisor) % b == 0
  require share % a == 0, (target - share) % b == 0
  claim target % divisor == 0 and b / divisor > 0
  claim (share / a - factor * (target / divisor)) % (b / divisor) == 0

  n = share / a
  m = (target - share) / b
  k = (a * factor - divisor) / b
  small_a = a / divisor
  small_b = b / divisor
  prove a == divisor * small_a and b == divisor * small_b
  prove target == a * n + b * m
  prove target == divisor * (small_a * n + small_b * m)
  multiple_divides(divisor, small_a * n + small_b * m)
  prove divisor * (small_a * factor - 1) == divisor * (small_b * k)
  prove small_a * factor - 1 == small_b * k
  prove n - factor * (small_a * n + small_b * m) == small_b * (-k * n - factor * m)
  multiple_divides(small_b, -k * n - factor * m)
}

// `least + skipped` is the first number from `least` on that's `solution`, modulo `gap`.
proof fn follows_first(n: Int, solution: Int, least: Int, skipped: Int, gap: Int) {
  require gap > 0, n >= least, (n - solution) % gap == 0
  require 0 <= skipped < gap, (solution - least - skipped) % gap == 0
  claim n >= least + skipped and (n - least - skipped) % gap == 0

  divides_sum(gap, n - solution, solution - least - skipped)
}

// Facts about divisibility.
part of divisors

proof fn multiple_divides(divisor: Int, times: Int) {
  require divisor != 0
  claim (divisor * times) % divisor == 0 and (divisor * times) / divisor == times
}

// If `a * n + b * m == target`, then the common divisor divides `target`, and that fixes `n` modulo
// `b / divisor`.
proof fn solves_congruence(a: Int, b: Int, divisor: Int, factor: Int, share: Int, target: Int) {
  require a > 0, b > 0, divisor > 0, a % divisor == 0, b % divisor == 0
  require (a * factor - divisor) % b == 0
  require share % a == 0, (target - share) % b == 0
  claim target % divisor == 0 and b / divisor > 0
  claim (share / a - factor * (target / divisor)) % (b / divisor) == 0

  n = share / a
  m = (target - share) / b
  k = (a * factor - divisor) / b
  small_a = a / divisor
  small_b = b / divisor
  multiple_divides(divisor, small_a * n + small_b * m)
  prove small_a * factor - 1 == small_b * k
}

// The converse: every `n` that's right modulo `b / divisor` leaves a multiple of `b`.
proof fn are_solutions(a: Int, b: Int, divisor: Int, factor: Int, target: Int, first: Int) {
  require a > 0, b > 0, divisor > 0, a % divisor == 0, b % divisor == 0, target % divisor == 0
  require (a * factor - divisor) % b == 0
  require (factor * (target / divisor) - first) % (b / divisor) == 0
  claim every position: Int { (target - (first + b / divisor * position) * a) % b == 0 }
}

import random
import ./model { plenty }

type Coefficient = Int where -40 <= it <= 40
type Count = Int where 1 <= it <= 6
type Target = Int where -200 <= it <= 200
type Terms = List<(Coefficient, Count)> where it.size <= 7

fn terms_of(pairs: [(Int, Int)]) -> List<Term> {
  pairs.map(((coefficient, count)) => Term { coefficient, count })
}

fn every_sum(terms: [Term]) -> Set<Int> {
  var sums = Set.of([0])
  for term in terms {
    var longer = Set<Int>()
    for sum in sums {
      for value in 0..term.count { longer.add(sum + term.coefficient * value) }
    }

    sums = longer
  }

  sums
}

fn expect_solution(answer: Answer, terms: [Term], target: Int) {
  :solved(values) = answer else panic("expected a solution, but got {answer}")
  expect values.size == terms.size

  var sum = 0
  for i, term in terms {
    expect 0 <= values[i] < term.count
    sum += term.coefficient * values[i]
  }

  expect sum == target
}

fn expect_right(answer: Answer, terms: [Term], target: Int, sums: Set<Int>) {
  if sums.has(target) {
    expect_solution(answer, terms, target)
  } else {
    expect answer == :no_solution
  }
}

test "it agrees with listing every sum" (pairs: Terms, target: Target) {
  terms = pairs.map(((coefficient, count)) => Term { coefficient, count })
  expect_right(solve(terms, target, plenty), terms, target, every_sum(terms))
}

test "a low work limit may leave it undecided, but never wrong" (
  pairs: Terms,
  target: Target,
  work_limit: u8,
) {
  terms = pairs.map(((coefficient, count)) => Term { coefficient, count })
  answer = solve(terms, target, work_limit)
  if answer != :undecided { expect_right(answer, terms, target, every_sum(terms)) }
}

test "it agrees with listing every sum when the sums are sparse" {
  var rng = random.new(1)
  for _ in 0..60 {
    terms = List.filled_by(5, _ => Term { coefficient: rng.below(2001) - 1000, count: 3 })
    sums = every_sum(terms)
    for target in -100..100 {
      expect_right(solve(terms, target, plenty), terms, target, sums)
    }
  }
}

test "no terms add up to 0 and nothing else" {
  expect solve([], 0, plenty) == :solved([])
  expect solve([], 1, plenty) == :no_solution
}

test "the search stops at the work limit" {
  // One step for each of two unknowns, and then one for each alone.
  terms = terms_of([(7, 100), (3, 100)])
  expect solve(terms, 10, 3) == :undecided
  expect solve(terms, 10, 4) == :solved([1, 1])
}

// Returns the lowest work limit that decides the equation.
fn steps_for(pairs: [(Int, Int)], target: Int) -> Int {
  var steps = 0
  while solve(terms_of(pairs), target, steps) == :undecided { steps += 1 }
  steps
}

test steps_for {
  [(7, 100)], 0                       => 0  // The views start at the same byte.
  [(7, 100)], 14                      => 1
  [(7, 100), (0, 100), (5, 1)], 14    => 1   // Two of these can't change the sum.
  [(6, 10), (4, 10), (2, 10)], 21     => 3   // The common divisor leaves no split.
  [(100, 10), (10, 10), (1, 10)], 345 => 8   // 3, then 2 for the right group, and 1 for each alone.
  [(10, 4), (7, 4), (3, 4)], 19       => 10  // The same, after 2 for a split that fails.
  [(10, 4), (7, 4), (3, 4)], 22       => 9   // 3, and 2 for each of three splits that fail.
}

test "the work limit only chooses between one answer and none" (pairs: Terms, target: Target) {
  terms = pairs.map(((coefficient, count)) => Term { coefficient, count })
  steps = steps_for(terms.map(term => (term.coefficient, term.count)), target)
  for work_limit in steps..steps + 10 {
    expect solve(terms, target, work_limit) == solve(terms, target, plenty)
  }
}

test "nested axes take few steps, however large they are" {
  // Every 7th and every 3rd of a billion rows of 4,096 bytes, and 2,048 bytes of each row.
  terms = terms_of([(7 * 4096, 142_857_142), (1, 2048), (-3 * 4096, 333_333_333), (-1, 2048)])
  expect solve(terms, 2048, 20) == :no_solution
  expect_solution(solve(terms, 4096 + 2047, 20), terms, 4096 + 2047)
}

test "a search that's too deep for the stack is undecided" {
  set_time_limit(120s)
  terms = List.filled(1100, Term { coefficient: 1, count: 2 })
  expect solve(terms, 1100, Int.max_value()) == :undecided
}

test "a search may go just 1,000 levels deep" {
  set_time_limit(120s)
  terms = List.filled(1001, Term { coefficient: 1, count: 2 })
  expect solve(terms[..1000], 1000, Int.max_value()) == :solved(List.filled(1000, 1))
  expect solve(terms, 1001, Int.max_value()) == :undecided
}

test "every split is tried once" {
  count = each(0..10)
  expect List.filled_by(count, turn => position_for(turn, count)).sorted()
    == List.filled_by(count, position => Int(position))
}

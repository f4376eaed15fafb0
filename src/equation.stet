// Solves `c0*x0 + c1*x1 + … == target` in whole numbers, where each unknown has a bound.
//
// The search sorts the terms by size and divides them into two groups. A group's sum is a multiple
// of its common divisor, within a known range, which leaves only some ways to split the target
// between the groups. The search takes the grouping with the fewest splits, and tries each on both
// groups. In a buffer whose axes nest, some grouping has only one or two splits, however large the
// counts are.
import ./divisors { Multiples, Progression, splits }

part proofs/deciding, proofs/equation

// Stands for `coefficient * x`, where `0 <= x < count`.
pub data Term { coefficient: Int, count: Int } where count >= 1

// A solution has a value for each term's unknown, in the order of the terms.
pub type Answer = solved(List<Int>) | no_solution | undecided

pub spec fn sum_of(terms: [Term], values: [Int]) -> Int {
  range_list(0, terms.size).sum(i => terms[i].coefficient * (values.get(i) else 0))
}

pub spec fn are_in_bounds(terms: [Term], values: [Int]) -> Bool {
  values.size == terms.size and every i in 0..terms.size { 0 <= values[i] < terms[i].count }
}

pub spec fn is_solution(terms: [Term], values: [Int], target: Int) -> Bool {
  are_in_bounds(terms, values) and sum_of(terms, values) == target
}

// The distance from the lowest sum of the terms to the highest.
pub spec fn width_of(terms: [Term]) -> Int {
  terms.sum(term => max(term.coefficient, -term.coefficient) * (term.count - 1))
}

// A work limit that's enough for `size` terms, if no grouping leaves over `most_splits` splits.
pub spec fn enough_steps(size: Int, most_splits: Int) -> Int {
  if size <= 1 { size } else { 2 * size * (most_splits + 1).power(size - 2) }
}

// A term that can change the sum, and its position among the caller's terms.
data Unknown { position: Size, coefficient: Int, count: Int } where coefficient != 0, count >= 2

fn Unknown.sums(self) -> Multiples {
  proved require @width() < Int.max_value()
  claim describes(result, [self])
  claim every sum: Int {
    if result.has(sum) { @can_make(sum) }
  }

  reach = @coefficient * (@count - 1)
  Multiples { divisor: @coefficient.abs(), low: min(reach, 0), high: max(reach, 0) }
}

// The unknowns before `at` are the left group, and the rest are the right. The left group's share
// of the target is one of `splits`, times `divisor`.
data Grouping { at: Size, divisor: Int, splits: Progression }

// Returns the grouping that leaves the fewest splits to try.
fn best_grouping(unknowns: [Unknown], target: Int) -> Grouping {
  require unknowns.size >= 2
  proved require width(unknowns) < Int.max_value()
  claim every most: Int {
    if has_good_grouping(unknowns, most) { result.splits.count <= most }
  }

  claim if unknowns.size == 2 { is_exact(result, unknowns, target) }
  claim splits.calls.size < unknowns.size
  claim misses_nothing(result, unknowns, target) and has_small_shares(result, target)

  proof parts_are_narrower(unknowns)

  // sums_from[i] describes the sums of unknowns[i..].
  var sums_from = unknowns.map(unknown => unknown.sums())
  for i in reverse 1..unknowns.size - 1 {
    invariant sums_from[unknowns.size - 1] == unknowns[unknowns.size - 1].sums()
    invariant every j in i..unknowns.size { describes(sums_from[j], unknowns[j..]) }
    invariant every j in 0..i { describes(sums_from[j], [unknowns[j]]) }

    proof describes_both(sums_from[i], [unknowns[i]], sums_from[i + 1], unknowns[i + 1..])
    sums_from[i] = sums_from[i].plus(sums_from[i + 1])
  }

  var left = unknowns[0].sums()
  var best = Grouping { at: 1, divisor: left.divisor, splits: splits(left, sums_from[1], target) }
  proof grouping_misses_nothing(best, unknowns, left, sums_from[1], target)
  prove if best.splits.count > 0 {
    share = (best.splits.first + best.splits.gap * 0) * left.divisor
    left.has(share) and sums_from[1].has(target - share)
  }

  for at in 2..unknowns.size {
    invariant describes(left, unknowns[..at - 1]) and misses_nothing(best, unknowns, target)
    invariant has_small_shares(best, target) and best.splits.count <= unknowns[0].count

    if best.splits.count == 0 { break }
    proof describes_both(left, unknowns[..at - 1], unknowns[at - 1].sums(), [unknowns[at - 1]])
    prove unknowns[..at - 1] + [unknowns[at - 1]] == unknowns[..at]
    left = left.plus(unknowns[at - 1].sums())
    grouping = Grouping { at, divisor: left.divisor, splits: splits(left, sums_from[at], target) }
    proof grouping_misses_nothing(grouping, unknowns, left, sums_from[at], target)
    if grouping.splits.count < best.splits.count { best = grouping }
  }

  best
}

// Chooses the order in which to try `count` splits: the first, and then from the middle around.
// The first tends to give indexes that are easy to read. But a group has few ways to make a sum
// near the end of its range, so if that fails, the middle is far likelier to succeed than the next.
fn position_for(turn: Int, count: Int) -> Int {
  proved require 0 <= turn < count

  if turn == 0 { return 0 }

  half = count / 2
  if turn < count - half { turn + half } else { count - turn }
}

// This protects the stack. Only a search of more unknowns than this can reach it.
pub const max_levels = 1000

type Levels = Int where 0 <= it <= max_levels
type OutOfWork {}
type Search { values: List<Int>, steps_left: Int }

// Looks for values of `unknowns` that add up to `target`, and writes them into `values` if there
// are some. That takes a step for each unknown, besides the steps that the two groups take.
fn Search.find(edit self, unknowns: [Unknown], target: Int, levels_left: Levels) -> Bool {
  decreases levels_left
  proved require have_own_positions(unknowns, @values.size)
  proved require width(unknowns) < Int.max_value() and target > Int.min_value()
  claim if succeeds and not result { never_adds_up(unknowns, target) }
  claim if succeeds and result {
    fits(unknowns, @values) and total(unknowns, @values) == target
  }

  claim only_changes(unknowns, old @values, @values)

  // The steps pay for every grouping that's weighed, and for every group that's searched.
  claim min(old @steps_left, 0) <= @steps_left <= old @steps_left
  claim splits.calls.size <= old @steps_left - @steps_left
  claim Search.find.calls.size + (if succeeds and unknowns.size > 0 { 1 } else { 0 })
    <= old @steps_left - @steps_left

  // It only gives up for want of steps or levels.
  claim if unknowns is [only] and only.can_make(target) and succeeds { result }
  claim every most: Int {
    if is_easy(unknowns, most) {
      old @steps_left - @steps_left <= enough_steps(unknowns.size, most)
        and (succeeds
          or old @steps_left < enough_steps(unknowns.size, most)
          or levels_left < max(unknowns.size, 1))
    }
  }

  if @steps_left < unknowns.size or levels_left == 0 { fail OutOfWork {} }
  @steps_left -= unknowns.size

  if unknowns.is_empty() { return target == 0 }
  if unknowns is [only] {
    value = target / only.coefficient
    if value * only.coefficient != target or not 0 <= value < only.count { return false }
    @values[only.position] = value
    return true
  }

  grouping = best_grouping(unknowns, target)
  proof parts_are_narrower(unknowns)
  for turn in 0..grouping.splits.count {
    // Each split so far has failed in one of its groups. If they all do, there's no solution.
    invariant every done in 0..turn {
      is_ruled_out(grouping, position_for(done, grouping.splits.count), unknowns, target)
    }

    invariant only_changes(unknowns, old @values, @values)
    invariant @steps_left >= 0 and splits.calls.size <= old @steps_left - @steps_left
    invariant Search.find.calls.size + 2 <= old @steps_left - @steps_left
    invariant if unknowns.size == 2 { turn == 0 }
    invariant every most: Int {
      if is_easy(unknowns, most) {
        old @steps_left - @steps_left <= steps_after(turn, unknowns.size, grouping.at, most)
      }
    }

    proof is_within_budget(unknowns, grouping, turn)
    share = grouping.splits.at(position_for(turn, grouping.splits.count)) * grouping.divisor
    if not @find(unknowns[grouping.at..], target - share, levels_left - 1) { continue }

    spec halfway = @values
    if @find(unknowns[..grouping.at], share, levels_left - 1) {
      proof keeps_other_group(unknowns, grouping.at, halfway, @values)
      return true
    }
  }

  proof is_within_budget(unknowns, grouping, grouping.splits.count)
  proof all_ruled_out(grouping, unknowns, target)
  false
}

// Returns the terms that can change the sum, with the largest coefficients first.
fn unknowns_of(terms: [Term]) -> List<Unknown> {
  proved require width_of(terms) < Int.max_value()
  claim width(result) == width_of(terms)
  claim every values: List<Int> {
    if are_in_bounds(terms, values) {
      fits(result, values) and total(result, values) == sum_of(terms, values)
    }
  }

  claim have_own_positions(result, terms.size) and result.size <= terms.size
  claim every unknown in result { unknown.count == terms[unknown.position].count }

  var unknowns = List<Unknown>()
  for position, term in terms {
    invariant every unknown in unknowns {
      unknown.position < position and unknown.count == terms[unknown.position].count
    }

    invariant have_own_positions(unknowns, terms.size)
    invariant width(unknowns) == width_of(terms[..position])

    invariant every values: List<Int> {
      if are_in_bounds(terms, values) {
        total(unknowns, values)
          == range_list(0, position).sum(i => terms[i].coefficient * (values.get(i) else 0))
      }
    }

    if term.coefficient != 0 and term.count >= 2 {
      unknowns.push(Unknown { position, coefficient: term.coefficient, count: term.count })
    }
  }

  proof parts_are_narrower(unknowns)
  unknowns.sort_by(unknown => -unknown.coefficient.abs())
  unknowns
}

// Solves the equation in at most `work_limit` steps.
pub fn solve(terms: [Term], target: Int, work_limit: Int) -> Answer {
  proved require width_of(terms) < Int.max_value() and target > Int.min_value()
  claim if succeeds { splits.calls.size <= max(work_limit, 0) }
  claim if succeeds { Search.find.calls.size <= max(work_limit, 0) + 1 }
  claim if result is :no_solution {
    every values: List<Int> { not is_solution(terms, values, target) }
  }

  claim every most: Int {
    if 1 <= most
        and terms.size <= max_levels
        and work_limit >= enough_steps(terms.size, most)
        and every term in terms { term.count <= most } {
      result is not :undecided
    }
  }

  claim if result is :solved(values) { is_solution(terms, values, target) }

  var search = Search { values: List.filled(terms.size, 0), steps_left: work_limit }
  if target == 0 { return :solved(search.values) }

  unknowns = unknowns_of(terms)
  proof small_counts_are_enough(terms, unknowns)
  is_solved = search.find(unknowns, target, max_levels) catch _ { return :undecided }
  if is_solved { :solved(search.values) } else { :no_solution }
}

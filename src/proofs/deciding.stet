// Why the search reaches an answer if it's given enough steps.
part of equation

spec fn Unknown.can_make(self, sum: Int) -> Bool {
  sum % @coefficient == 0 and 0 <= sum / @coefficient < @count
}

// With one unknown in each group, every split is a solution, so the first one ends the search.
spec fn is_exact(grouping: Grouping, unknowns: [Unknown], target: Int) -> Bool {
  share = grouping.splits.first * grouping.divisor
  unknowns.size == 2
    and (grouping.splits.count == 0
      or (unknowns[0].can_make(share) and unknowns[1].can_make(target - share)))
}

// Whatever the target is, some grouping leaves at most `most` splits.
spec fn has_good_grouping(unknowns: [Unknown], most: Int) -> Bool {
  unknowns.size > 0 and unknowns[0].count <= most
}

// So does each group that the search could come to.
spec fn is_easy(unknowns: [Unknown], most: Int) -> Bool {
  decreases unknowns.size

  if unknowns.size <= 2 { return most >= 1 }
  most >= 1 and has_good_grouping(unknowns, most) and every at in 1..unknowns.size {
    is_easy(unknowns[..at], most) and is_easy(unknowns[at..], most)
  }
}

// The most steps that can have been taken once `turns` splits have been tried.
spec fn steps_after(turns: Int, size: Int, at: Int, most: Int) -> Int {
  size + turns * (enough_steps(at, most) + enough_steps(size - at, most))
}

proof fn fewer_need_less(smaller: Int, larger: Int, most: Int) {
  require 0 <= smaller <= larger, most >= 1
  claim smaller <= enough_steps(smaller, most) <= enough_steps(larger, most)
  claim if larger >= 2 {
    enough_steps(smaller, most) <= 2 * smaller * (most + 1).power(larger - 2)
  }
}

proof fn turns_are_affordable(turns: Int, size: Int, at: Int, most: Int) {
  require 0 < at < size, most >= 1, 0 <= turns <= if size == 2 { 1 } else { most }
  claim steps_after(turns, size, at, most) <= enough_steps(size, most)

  if size > 2 {
    fewer_need_less(at, size - 1, most)
    fewer_need_less(size - at, size - 1, most)
    each = (most + 1).power(size - 3)
    prove steps_after(turns, size, at, most) <= size + most * (2 * size * each)
  }
}

// There are steps enough for the turns so far, and for the next one if there's a split left.
proof fn is_within_budget(unknowns: [Unknown], grouping: Grouping, turn: Int) {
  require 0 < grouping.at < unknowns.size, 0 <= turn <= grouping.splits.count
  require unknowns.size > 2 or turn == 0
  require every most: Int {
    if has_good_grouping(unknowns, most) { grouping.splits.count <= most }
  }

  spec turns = min(turn + 1, grouping.splits.count)
  claim every most: Int {
    if is_easy(unknowns, most) {
      is_easy(unknowns[..grouping.at], most)
        and is_easy(unknowns[grouping.at..], most)
        and enough_steps(grouping.at, most) >= 0
        and steps_after(turns, unknowns.size, grouping.at, most)
          <= enough_steps(unknowns.size, most)
    }
  } by {
    turns_are_affordable(turns, unknowns.size, grouping.at, most)
    fewer_need_less(grouping.at, grouping.at, most)
  }
}

proof fn small_counts_are_easy(unknowns: [Unknown], most: Int) {
  require most >= 1, every unknown in unknowns { unknown.count <= most }
  claim is_easy(unknowns, most)
  decreases unknowns.size

  prove every at in 1..unknowns.size {
    is_easy(unknowns[..at], most) and is_easy(unknowns[at..], most)
  } by {
    small_counts_are_easy(unknowns[..at], most)
    small_counts_are_easy(unknowns[at..], most)
  }
}

proof fn small_counts_are_enough(terms: [Term], unknowns: [Unknown]) {
  require unknowns.size <= terms.size, have_own_positions(unknowns, terms.size)
  require every unknown in unknowns { unknown.count == terms[unknown.position].count }
  claim every most: Int {
    if most >= 1 and every term in terms { term.count <= most } {
      is_easy(unknowns, most)
        and enough_steps(unknowns.size, most) <= enough_steps(terms.size, most)
    }
  } by {
    small_counts_are_easy(unknowns, most)
    fewer_need_less(unknowns.size, terms.size, most)
  }
}

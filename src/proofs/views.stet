// Why the bytes that two views share are just the solutions of their equation.
part of views

spec fn are_terms_of(terms: [Term], dimensions: [Dimension], sign: Int) -> Bool {
  terms.size == dimensions.size and every d in 0..terms.size {
    terms[d].coefficient == sign * dimensions[d].step and terms[d].count == dimensions[d].count
  }
}

proof fn sums_to_offset(terms: [Term], dimensions: [Dimension], sign: Int, indexes: [Int]) {
  require are_terms_of(terms, dimensions, sign), sign == 1 or sign == -1
  claim equation.sum_of(terms, indexes) == sign * offset(dimensions, indexes)
}

proof fn sums_last(terms: [Term], values: [Int]) {
  require values.size == terms.size, terms.size > 0

  spec last = terms.size - 1
  claim equation.sum_of(terms, values)
    == equation.sum_of(terms[..last], values[..last]) + terms[last].coefficient * values[last]
}

proof fn sums_in_parts(left: [Term], right: [Term], left_values: [Int], right_values: [Int]) {
  require left_values.size == left.size, right_values.size == right.size
  claim equation.sum_of(left + right, left_values + right_values)
    == equation.sum_of(left, left_values) + equation.sum_of(right, right_values)
  decreases right.size

  if right.size > 0 {
    last = right.size - 1
    sums_in_parts(left, right[..last], left_values, right_values[..last])
    sums_last(right, right_values)
  }
}

proof fn apart_without_solution(first: View, second: View, left: [Term], right: [Term]) {
  require are_terms_of(left, first.dimensions, 1), are_terms_of(right, second.dimensions, -1)
  require left.size + right.size <= 1 << 48
  require every values: List<Int> {
    not equation.is_solution(left + right, values, second.start - first.start)
  }

  claim are_apart(first, second)

  prove every in_first: List<Int>, in_second: List<Int>, byte: Int {
    not (first.reaches(in_first, byte) and second.reaches(in_second, byte))
  } by {
    if first.reaches(in_first, byte) and second.reaches(in_second, byte) {
      sums_to_offset(left, first.dimensions, 1, in_first)
      sums_in_parts(left, right, in_first, in_second)
    }
  }
}

proof fn meet_at_solution(
  first: View,
  second: View,
  left: [Term],
  right: [Term],
  in_first: [Int],
  in_second: [Int],
) {
  require are_terms_of(left, first.dimensions, 1), are_terms_of(right, second.dimensions, -1)
  require in_first.size == left.size
  require equation.is_solution(left + right, in_first + in_second, second.start - first.start)
  claim are_indexes(first.dimensions, in_first)
  claim second.reaches(in_second, first.start + offset(first.dimensions, in_first))

  // The equation's sum is the first view's offset less the second's.
  sums_to_offset(left, first.dimensions, 1, in_first)
  sums_to_offset(right, second.dimensions, -1, in_second)
  sums_in_parts(left, right, in_first, in_second)
}

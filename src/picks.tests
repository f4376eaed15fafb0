fn listed(numbers: Progression) -> List<Int> {
  List.filled_by(numbers.count, position => numbers.at(position))
}

test "a range takes FROM, FROM + EVERY and so on below TO, and is never clamped" {
  (count, from, to, stride) = (each(0..5), each(0..6), each(0..6), each(1..6))
  pick = Pick.range(from, to, stride)
  if to > count {
    expect pick.positions(count) fails BadPick.to_past_count
  } else if from > to {
    expect pick.positions(count) fails BadPick.from_past_to
  } else {
    var expected = List<Int>()
    for index in from..to {
      if (index - from) % stride == 0 { expected.push(index) }
    }

    expect listed(pick.positions(count)) == expected
  }
}

test "a range with no TO runs to the count" {
  expect listed(Pick.range(1, none, 2).positions(6)) == [1, 3, 5]
  expect listed(Pick.range(6, none, 2).positions(6)) == []
  expect Pick.range(7, none, 2).positions(6) fails BadPick.from_past_to
}

test "an index has to be below the count" {
  expect listed(Pick.index(5).positions(6)) == [5]
  expect Pick.index(6).positions(6) fails BadPick.index_past_count
  expect Pick.index(0).positions(0) fails BadPick.index_past_count
}

test "positions are counted within the indexes that are left" {
  odd = Progression { first: 1, gap: 2, count: 5 }
  expect listed(at_positions(odd, Pick.range(1, 5, 3).positions(5))) == [3, 9]
  expect listed(at_positions(odd, Pick.range(4, 5, Int.max_value()).positions(5))) == [9]
  expect listed(at_positions(odd, Pick.range(5, 5, 1).positions(5))) == []
}

test "the common indexes are just those that are in both" {
  var all = List<Progression>()
  for first in 0..5 {
    for gap in 1..7 {
      for count in 0..6 { all.push(Progression { first, gap, count }) }
    }
  }

  for one in all {
    for other in all {
      expect listed(common(one, other)) == listed(one).filter(index => listed(other).has(index))
    }
  }
}

test "an index is found though the common gap passes 64 bits" {
  (a, b) = (100_000_000_003, 99_999_999_977)
  one = Progression { first: 0, gap: a, count: 40_000_000 }
  other = Progression { first: a * 31_234_567 - b * 1_234, gap: b, count: 10_000_000 }
  expect listed(common(one, other)) == [a * 31_234_567]
}

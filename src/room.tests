type SmallSize = Int where 1 <= it <= 4
type Picks = List<u8> where it.size <= 200

fn batches_of(limit: BatchSize?, earliest: [Int]) -> List<Int> {
  var room = Room(limit), batches = List<Int>()
  for batch in earliest { batches.push(room.add_job(batch)) }
  batches
}

test "with no limit, each job stays in its earliest batch" {
  expect batches_of(none, [1, 1, 2, 1, 3, 2]) == [1, 1, 2, 1, 3, 2]
}

test "a job passes the full batches, and stops at the first with room" {
  expect batches_of(2, [1, 1, 2, 3, 3, 1, 1, 2, 1]) == [1, 1, 2, 3, 3, 2, 4, 4, 5]
}

test "each job gets the batch that trying one after another finds" (
  limit: SmallSize,
  picks: Picks,
) {
  var room = Room(limit), batches = List<Int>()
  for pick in picks {
    earliest = 1 + Int(pick) % (room.batch_count() + 1)
    var expected = earliest
    while batches.count(batch => batch == expected) == limit { expected += 1 }

    expect room.add_job(earliest) == expected
    batches.push(expected)
  }
}

// Counts the jobs in each batch, and finds the first batch that has room for another.

pub type Batch = Int where it >= 1
pub type BatchSize = Int where it >= 1

// A batch that has jobs. If it's full, the search for room goes on at `next`.
data Tally { size: Int, next: Batch }

// Batch 1 has the first tally. With no limit, a batch is never full.
pub type Room { pub readonly limit: BatchSize?, tallies: List<Tally> }
  claim every tally in @tallies { tally.size >= 1 and is_within(tally.size, @limit) }

  // A skip goes forward, and only passes full batches.
  claim every at, tally in @tallies {
    at + 1 < tally.next <= @tallies.size + 1
      and every passed in at + 1..tally.next - 1 { is_at(@tallies[passed].size, @limit) }
  }

spec fn is_within(size: Int, limit: BatchSize?) -> Bool {
  if limit is some(most) { size <= most } else { true }
}

spec fn is_at(size: Int, limit: BatchSize?) -> Bool { limit is some(most) and size == most }

pub fn Room.new(limit: BatchSize?) -> Room { Room { limit, tallies: [] } }

pub fn Room.batch_count(self) -> Size { @tallies.size }

pub spec fn Room.size_of(self, batch: Int) -> Int {
  if 1 <= batch <= @tallies.size { @tallies[batch - 1].size } else { 0 }
}

fn Room.is_full(self, batch: Batch) -> Bool {
  batch <= @tallies.size and @limit == @tallies[batch - 1].size
}

// Adds a job to the first batch from `earliest` on that has room, and returns that batch.
pub fn Room.add_job(edit self, earliest: Batch) -> Batch {
  proved require earliest <= @batch_count() + 1
  proved require every batch: Int { @size_of(batch) < Int.max_value() }
  claim terminates
  claim result >= earliest and not is_at((old self).size_of(result), @limit)
  claim every passed in earliest..result { is_at((old self).size_of(passed), @limit) }
  claim every batch: Int {
    @size_of(batch) == (old self).size_of(batch) + Int(batch == result)
  }

  claim @limit == old @limit and @batch_count() == max((old self).batch_count(), result)
  claim @batch_count() <= (old self).batch_count() + 1

  var batch = earliest
  while @is_full(batch) {
    decreases @tallies.size + 1 - batch

    // Each step lengthens the skip that it took. Otherwise every job of a long plan could walk
    // past the same full batches.
    next = @tallies[batch - 1].next
    if @is_full(next) { @tallies[batch - 1].next = @tallies[next - 1].next }
    batch = next
  }

  if batch > @tallies.size { @tallies.push(Tally { size: 0, next: batch + 1 }) }
  @tallies[batch - 1].size += 1
  batch
}

// Counts the jobs in each batch, and finds the first batch that has room for another.

pub type Batch = Int where it >= 1
pub type BatchSize = Int where it >= 1

// A batch that has jobs. Every batch after this one and before `next` is full.
data Tally { size: Size, next: Batch }

// Batch 1 has the first tally. With no limit, a batch is never full.
pub type Room { pub readonly limit: BatchSize?, tallies: List<Tally> }

pub fn Room.new(limit: BatchSize?) -> Room { Room { limit, tallies: [] } }

pub fn Room.batch_count(self) -> Size { @tallies.size }

fn Room.is_full(self, batch: Batch) -> Bool {
  batch <= @tallies.size and @limit == @tallies[batch - 1].size
}

// Adds a job to the first batch from `earliest` on that has room, and returns that batch.
pub fn Room.add_job(edit self, earliest: Batch) -> Batch {
  proved require earliest <= @batch_count() + 1

  var batch = earliest
  while @is_full(batch) {
    // Each step lengthens the skip that it took. Otherwise every job of a long plan could walk
    // past the same full batches.
    next = @tallies[batch - 1].next
    if @is_full(next) { @tallies[batch - 1].next = @tallies[next - 1].next }
    batch = next
  }

  if batch > @tallies.size { @tallies.push(Tally { size: 0, next: batch + 1 }) }
  @tallies[batch - 1].size += 1
  batch
}

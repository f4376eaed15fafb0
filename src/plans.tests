import ./model {
  LowLimit, SmallWorld, every_byte, job_of, plenty, reads, share_a_byte, view_of, writes,
}

type SmallSize = Int where 1 <= it <= 3

fn batches_of(
  views: [View],
  jobs: [Job],
  work_limit: Int = plenty,
  batch_size: BatchSize? = none,
) -> List<Int> {
  make_plan(views, jobs, work_limit, batch_size).placements.map(placement => placement.batch)
}

fn must_keep_order(views: [View], earlier: Job, later: Job) -> Bool {
  earlier.accesses.any(a => later.accesses.any(b => {
    (a.writes or b.writes) and share_a_byte(views[a.view], views[b.view])
  }))
}

test "each job is in the batch after the last one that it clashes with" (world: SmallWorld) {
  (views, jobs) = (world.views(), world.jobs())
  var expected = List<Int>()
  for id, job in jobs {
    var batch = 1
    for earlier in 0..id {
      if must_keep_order(views, jobs[earlier], job) { batch = max(batch, expected[earlier] + 1) }
    }

    expected.push(batch)
  }

  expect batches_of(views, jobs) == expected
}

// Runs the jobs in this order on a pretend buffer, in which each byte holds the last job to write
// it. Returns what each job read, and the buffer at the end.
fn run_jobs(views: [View], jobs: [Job], order: [Int]) -> (List<List<Int?>>, Map<Int, Int>) {
  var seen = List.filled(jobs.size, List<Int?>()), buffer = Map<Int, Int>()
  for id in order {
    for access in jobs[id].accesses {
      for byte in every_byte(views[access.view]) {
        if access.writes { buffer[byte] = id } else { seen[id].push(buffer.get(byte)) }
      }
    }
  }

  (seen, buffer)
}

test "at any work limit and batch size, running by batches reads and leaves the same bytes" (
  world: SmallWorld,
  work_limit: LowLimit,
  batch_size: SmallSize?,
) {
  (views, jobs) = (world.views(), world.jobs())
  batches = batches_of(views, jobs, work_limit, batch_size)
  listed = List.filled_by(jobs.size, id => Int(id))
  backward_in_each_batch = listed.sorted_by(id => (batches[id], -id))
  expect run_jobs(views, jobs, backward_in_each_batch) == run_jobs(views, jobs, listed)
}

test "a writer waits for every reader, and readers share a batch" {
  jobs = [writes(0), reads(0), reads(0), writes(0), writes(0)].map(access => job_of([access]))
  expect batches_of([view_of(0, [(8, 1)])], jobs) == [1, 2, 2, 3, 4]
}

test "a later reader in an earlier batch doesn't hide an earlier reader" {
  views = [view_of(0, []), view_of(1, [])]
  jobs = [
    job_of([writes(1)]),
    job_of([reads(0), reads(1)]),
    job_of([reads(0)]),
    job_of([writes(0)]),
  ]
  expect batches_of(views, jobs) == [1, 2, 1, 3]
}

test "a move delays a whole chain of jobs" {
  chain = [writes(0), reads(0), writes(0)].map(access => job_of([access]))
  jobs = [job_of([]), job_of([])] + chain
  expect batches_of([view_of(0, [])], jobs) == [1, 1, 1, 2, 3]
  expect batches_of([view_of(0, [])], jobs, batch_size: 2) == [1, 1, 2, 3, 4]
}

test "jobs keep their order across an undecided pair" {
  even_and_odd = [view_of(0, [(8, 2)]), view_of(1, [(8, 2)])]
  jobs = [job_of([writes(1)]), job_of([reads(0)])]
  expect batches_of(even_and_odd, jobs) == [1, 1]
  expect batches_of(even_and_odd, jobs, work_limit: 0) == [1, 2]
}

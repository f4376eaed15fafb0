// What `arrange` knows as it places one job after another.
part of batches

spec fn are_neighbors(neighbors: [List<Size>], clashes: [Clash]) -> Bool {
  every view in 0..neighbors.size, other: Size {
    neighbors[view].has(other) == is_listed(clashes, other, view)
  }
}

spec fn batch_of(visit: Visit?) -> Int {
  if visit is some(known) { known.batch } else { 0 }
}

// Every neighbor has its latest visits, and there's a batch number after each of those.
spec fn can_follow(neighbors: [List<Size>], latest: [Latest]) -> Bool {
  every views in neighbors {
    every view in views { view < latest.size }
  }
    and every known in latest {
      max(batch_of(known.use), batch_of(known.write)) < Int.max_value()
    }
}

// An access `own` in this batch comes after every visit to `view` that it would have to wait for.
spec fn is_after(batch: Int, own: Access, view: Size, latest: [Latest]) -> Bool {
  view < latest.size and batch > batch_of(latest[view].blocker_of(own))
}

spec fn is_explained(
  earliest: Earliest,
  job: Job,
  neighbors: [List<Size>],
  latest: [Latest],
) -> Bool {
  wait = earliest.wait else return earliest.batch == 1
  earliest.batch > 1
    and job.accesses.has(wait.own)
    and wait.own.view < neighbors.size
    and any view in neighbors[wait.own.view] {
      view < latest.size
        and latest[view].blocker_of(wait.own) is some(visit)
        and visit.job == wait.job
        and visit.access == wait.theirs
        and visit.batch + 1 == earliest.batch
    }
}

// `latest` is at least as late as this access, which is in `batch`.
spec fn is_recorded(latest: [Latest], access: Access, batch: Int) -> Bool {
  access.view < latest.size
    and batch_of(latest[access.view].use) >= batch
    and (not access.writes or batch_of(latest[access.view].write) >= batch)
}

// The visit is as it was, or it's a later one by this job.
spec fn is_updated(was: Visit?, now: Visit?, view: Int, id: Int, job: Job, batch: Int) -> Bool {
  now == was
    or (now is some(visit)
      and (was is none or batch >= batch_of(was))
      and visit.job == id
      and visit.batch == batch
      and visit.access.view == view
      and job.accesses.has(visit.access))
}

spec fn only_adds(was: [Latest], now: [Latest], id: Int, job: Job, batch: Int) -> Bool {
  now.size == was.size and every view in 0..now.size {
    is_updated(was[view].use, now[view].use, view, id, job, batch)
      and is_updated(was[view].write, now[view].write, view, id, job, batch)
      and (now[view].write == was[view].write
        or (now[view].write is some(visit) and visit.access.writes))
  }
}

// A job that has been placed did make this visit.
spec fn is_real(visit: Visit, view: Int, jobs: [Job], placements: [Placement]) -> Bool {
  visit.job < min(jobs.size, placements.size)
    and visit.batch == placements[visit.job].batch
    and visit.access.view == view
    and jobs[visit.job].accesses.has(visit.access)
}

spec fn are_real(latest: Latest, view: Int, jobs: [Job], placements: [Placement]) -> Bool {
  (if latest.use is some(visit) { is_real(visit, view, jobs, placements) } else { true })
    and if latest.write is some(visit) {
      is_real(visit, view, jobs, placements) and visit.access.writes
    } else {
      true
    }
}

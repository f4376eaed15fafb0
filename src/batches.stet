// Arranges jobs into batches. A batch's jobs may run at once, after the batch before has ended.
import ./jobs { Access, Clash, Job, have_known_views, is_listed }
import ./room { Batch, BatchSize, Room }
import ./visits { Visit, Visits }

// Why a job isn't in an earlier batch: its access `own` clashes with `theirs`, an access of `job`.
pub data Wait { job: Size, theirs: Access, own: Access }

// The first batch that a job's clashes allow, given where the jobs before it went. It only waits
// for nothing if that's batch 1.
pub data Earliest { batch: Batch, wait: Wait? }

// A job is only later than its earliest batch for lack of room.
pub data Placement { batch: Batch, earliest: Earliest }

// One of the two accesses is a write, and there's a clash between their views.
pub spec fn conflict(clashes: [Clash], a: Access, b: Access) -> Bool {
  (a.writes or b.writes) and is_listed(clashes, a.view, b.view)
}

// The job `later` is in a later batch than each job before it that it conflicts with, and so is its
// earliest batch.
pub spec fn keeps_order(
  jobs: [Job],
  clashes: [Clash],
  placements: [Placement],
  later: Int,
) -> Bool {
  0 <= later < min(jobs.size, placements.size) and every earlier in 0..later {
    every a in jobs[earlier].accesses, b in jobs[later].accesses {
      if conflict(clashes, a, b) {
        placements[earlier].batch < placements[later].earliest.batch <= placements[later].batch
      }
    }
  }
}

// The job's earliest batch is the first, or it names a conflict with an earlier job in the batch
// before that.
pub spec fn is_earliest(jobs: [Job], clashes: [Clash], placements: [Placement], id: Int) -> Bool {
  if not 0 <= id < min(jobs.size, placements.size) { return false }
  earliest = placements[id].earliest
  wait = earliest.wait else return earliest.batch == 1
  wait.job < id
    and earliest.batch == placements[wait.job].batch + 1
    and jobs[wait.job].accesses.has(wait.theirs)
    and jobs[id].accesses.has(wait.own)
    and conflict(clashes, wait.theirs, wait.own)
}

pub spec fn jobs_in(placements: [Placement], batch: Int) -> Int {
  placements.count(placement => placement.batch == batch)
}

// No batch up to the last is empty, and none has more jobs than the limit.
pub spec fn have_allowed_sizes(placements: [Placement], batch_size: BatchSize?) -> Bool {
  every placement in placements {
    every batch in 1..=placement.batch { jobs_in(placements, batch) >= 1 }
  }
    and if batch_size is some(most) {
      every batch: Int { jobs_in(placements, batch) <= most }
    } else {
      true
    }
}

// The job is in its earliest batch, or the jobs before it had filled each one that it passed.
pub spec fn only_passes_full(placements: [Placement], batch_size: BatchSize?, id: Int) -> Bool {
  0 <= id < placements.size
    and placements[id].earliest.batch <= placements[id].batch
    and every passed in placements[id].earliest.batch..placements[id].batch {
      batch_size is some(most) and jobs_in(placements[..id], passed) == most
    }
}

// A job that has been placed did make this visit.
spec fn was_made(visit: Visit, jobs: [Job], placements: [Placement]) -> Bool {
  visit.job < min(jobs.size, placements.size)
    and visit.batch == placements[visit.job].batch
    and jobs[visit.job].accesses.has(visit.access)
}

// Returns the earliest batch that's after every visit that the job clashes with.
fn earliest_for(job: Job, visits: Visits) -> Earliest {
  proved require job.has_known_views(visits.view_count())
  proved require every visit in visits.all { visit.batch < Int.max_value() }
  claim every own in job.accesses, visit in visits.all {
    if visits.conflict(visit.access, own) { visit.batch < result.batch }
  }

  claim if result.wait is some(wait) {
    job.accesses.has(wait.own)
      and visits.conflict(wait.theirs, wait.own)
      and any visit in visits.all {
        visit.job == wait.job and visit.access == wait.theirs and visit.batch + 1 == result.batch
      }
  } else {
    result.batch == 1
  }

  var earliest = Earliest { batch: 1, wait: none }
  for own in job.accesses {
    if visits.blocker_of(own) is some(visit) and visit.batch >= earliest.batch {
      wait = Wait { job: visit.job, theirs: visit.access, own }
      earliest = Earliest { batch: visit.batch + 1, wait }
    }
  }

  earliest
}

fn record(edit visits: Visits, id: Size, job: Job, batch: Batch) {
  proved require job.has_known_views(visits.view_count())
  claim visits.all == old visits.all + job.accesses.map(access => Visit { job: id, batch, access })
  claim visits.view_count() == (old visits).view_count()
  claim every one: Size, other: Size { visits.links(one, other) == (old visits).links(one, other) }

  for access in job.accesses { visits.add(Visit { job: id, batch, access }) }
}

// Returns a placement for each job. Every clash counts, whether it was found or left undecided.
pub fn arrange(
  view_count: Size,
  jobs: [Job],
  clashes: [Clash],
  batch_size: BatchSize?,
) -> List<Placement> {
  proved require have_known_views(jobs, view_count)
  proved require every clash in clashes { max(clash.first, clash.second) < view_count }
  claim result.size == jobs.size
  claim every id in 0..jobs.size { keeps_order(jobs, clashes, result, id) }
  claim every id in 0..jobs.size { is_earliest(jobs, clashes, result, id) }
  claim every id in 0..jobs.size { only_passes_full(result, batch_size, id) }
  claim have_allowed_sizes(result, batch_size)

  var visits = Visits(view_count, jobs, clashes), placements = List<Placement>()
  var room = Room(batch_size)
  for id, job in jobs {
    invariant placements.size == id and visits.view_count() == view_count

    // Each job opens at most one batch, so a batch's number can't overflow.
    invariant room.limit == batch_size and room.batch_count() <= id
    invariant every done in 0..id { placements[done].batch <= room.batch_count() }
    invariant every batch: Int { room.size_of(batch) == jobs_in(placements, batch) }
    invariant every done in 0..id { only_passes_full(placements, batch_size, done) }

    // The jobs so far keep their order, and placing a later job can't change that.
    invariant every done in 0..id { keeps_order(jobs, clashes, placements, done) }

    // Nor can it make an earlier batch possible for one of them.
    invariant every done in 0..id { is_earliest(jobs, clashes, placements, done) }
    invariant every done in 0..id {
      every access in jobs[done].accesses {
        visits.all.has(Visit { job: done, batch: placements[done].batch, access })
      }
    }

    invariant every visit in visits.all { was_made(visit, jobs, placements) }

    earliest = earliest_for(job, visits)
    placement = Placement { batch: room.add_job(earliest.batch), earliest }

    // Later jobs have to follow the batch that this one really got.
    record(edit visits, id, job, placement.batch)
    placements.push(placement)
  }

  placements
}

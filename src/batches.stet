// Arranges jobs into batches. A batch's jobs may run at once, after the batch before has ended.
import ./jobs { Access, Clash, Job }

// Why a job isn't in an earlier batch: its access `own` clashes with `theirs`, an access of `job`.
pub data Wait { job: Size, theirs: Access, own: Access }

// Batches are numbered from 1, and only the jobs in the first wait for nothing.
pub data Placement { batch: Int, wait: Wait? }

// Lists the views that each view clashes with.
fn neighbors_of(view_count: Size, clashes: [Clash]) -> List<List<Size>> {
  var neighbors = List.filled(view_count, List<Size>())
  for clash in clashes {
    neighbors[clash.first].push(clash.second)
    if clash.second != clash.first { neighbors[clash.second].push(clash.first) }
  }

  neighbors
}

// An access of a job that has been placed.
data Visit { job: Size, batch: Int, access: Access }

// The visit to a view that's in the latest batch so far, and the same among those that write.
data Latest { use: Visit? = none, write: Visit? = none }

// A write has to wait for every earlier access, and a read only for the writes.
fn Latest.blocker_of(self, access: Access) -> Visit? {
  if access.writes { @use } else { @write }
}

fn later_of(known: Visit?, visit: Visit) -> Visit {
  if known is some(earlier) and earlier.batch >= visit.batch { earlier } else { visit }
}

// Returns the earliest batch that's after every visit that the job clashes with.
fn place(job: Job, neighbors: [List<Size>], latest: [Latest]) -> Placement {
  var placement = Placement { batch: 1, wait: none }
  for own in job.accesses {
    for view in neighbors[own.view] {
      if latest[view].blocker_of(own) is some(visit) and visit.batch >= placement.batch {
        wait = Wait { job: visit.job, theirs: visit.access, own }
        placement = Placement { batch: visit.batch + 1, wait }
      }
    }
  }

  placement
}

fn record(edit latest: [Latest], id: Size, job: Job, batch: Int) {
  for access in job.accesses {
    visit = Visit { job: id, batch, access }
    edit known = latest[access.view]
    known.use = later_of(known.use, visit)
    if access.writes { known.write = later_of(known.write, visit) }
  }
}

// Returns a placement for each job. Every clash counts, whether it was found or left undecided.
pub fn arrange(view_count: Size, jobs: [Job], clashes: [Clash]) -> List<Placement> {
  neighbors = neighbors_of(view_count, clashes)
  var latest = List.filled(view_count, Latest {}), placements = List<Placement>()
  for id, job in jobs {
    placement = place(job, neighbors, latest)
    record(edit latest, id, job, placement.batch)
    placements.push(placement)
  }

  placements
}

// Remembers which views the jobs so far have used, to find the visit that a new one has to follow.
import ./jobs { Access, Clash, Job, have_known_views, is_listed }
import ./room { Batch }

part proofs/visits

// An access of a job that has been placed.
pub data Visit { job: Size, batch: Batch, access: Access }

// Within one batch, the visit to the view that was declared first wins, and then the one that's
// known already. That settles which reason a job gives.
fn Visit.outranks(self, known: Visit?) -> Bool {
  other = known else return true
  @batch > other.batch or (@batch == other.batch and @access.view < other.access.view)
}

// Of some visits, the one that's in the latest batch, and the same among those that write.
type Latest { use: Visit? = none, write: Visit? = none }
  claim if @write is some(visit) { visit.access.writes }

fn Latest.add(edit self, visit: Visit) {
  if visit.outranks(@use) { @use = visit }
  if visit.access.writes and visit.outranks(@write) { @write = visit }
}

fn add_to_each(edit latest: [Latest], views: [Size], visit: Visit) {
  proved require every view in views { view < latest.size }
  claim every view in views { latest[view].covers(visit) }
  claim every view, now in latest {
    if views.has(view) {
      only_moves_up_to((old latest)[view], now, visit)
    } else {
      now == (old latest)[view]
    }
  }

  for view in views { latest[view].add(visit) }
}

// A write has to wait for every earlier access, and a read only for the writes.
fn Latest.blocker_of(self, access: Access) -> Visit? {
  if access.writes { @use } else { @write }
}

// Of two views that clash, only the one that's used less often lists the other. Its visits both
// look at the busier view and leave word there, so the busier view's own visits needn't look back.
pub type Visits {
  busier: List<List<Size>>,
  to_view: List<Latest>,     // For each view, the visits to it.
  to_quieter: List<Latest>,  // For each view, the visits to those that list it as busier.
  pub readonly all: ProofOnly<List<Visit>>,
}
  claim @to_view.size == @busier.size and @to_quieter.size == @busier.size
  claim every views in @busier {
    every view in views { view < @busier.size }
  }

  claim every visit in @all { is_recorded(visit, @busier, @to_view, @to_quieter) }
  claim keep_only_real_visits(@all, @busier, @to_view, @to_quieter)

pub fn Visits.view_count(self) -> Size { @busier.size }

pub spec fn Visits.links(self, one: Size, other: Size) -> Bool {
  lists(@busier, one, other) or lists(@busier, other, one)
}

// No real plan's counts would overflow an Int. But the proof that nothing panics only knows that
// the number of jobs is a Size, and so is the number of each one's accesses. An i128 has room for
// the product of two Sizes.
fn count_uses(view_count: Size, jobs: [Job]) -> List<i128> {
  proved require have_known_views(jobs, view_count)
  claim result.size == view_count

  var uses = List.filled(view_count, i128(0))
  for id, job in jobs {
    for at, access in job.accesses {
      // Each earlier job added at most the largest Size, and this one has added `at`.
      invariant every count in uses { count <= id * Size.largest() + at }

      uses[access.view] += 1
    }
  }

  uses
}

pub fn Visits.new(view_count: Size, jobs: [Job], clashes: [Clash]) -> Visits {
  proved require have_known_views(jobs, view_count)
  proved require every clash in clashes { max(clash.first, clash.second) < view_count }
  claim result.view_count() == view_count and result.all.size == 0
  claim every one: Size, other: Size { result.links(one, other) == is_listed(clashes, one, other) }

  uses = count_uses(view_count, jobs)
  var busier = List.filled(view_count, List<Size>())
  for clash in clashes {
    if uses[clash.first] <= uses[clash.second] {
      busier[clash.first].push(clash.second)
    } else {
      busier[clash.second].push(clash.first)
    }
  }

  Visits {
    busier,
    to_view: List.filled(view_count, Latest {}),
    to_quieter: List.filled(view_count, Latest {}),
    all: proof_only([]),
  }
}

pub spec fn Visits.conflict(self, a: Access, b: Access) -> Bool {
  (a.writes or b.writes) and @links(a.view, b.view)
}

// Returns the visit in the latest batch, of those that the access conflicts with.
pub fn Visits.blocker_of(self, access: Access) -> Visit? {
  proved require access.view < @view_count()
  claim if result is some(visit) { @all.has(visit) and @conflict(visit.access, access) }
  claim every visit in @all {
    if @conflict(visit.access, access) { result is some(latest) and latest.batch >= visit.batch }
  }

  var blocker = @to_quieter[access.view].blocker_of(access)
  for view in @busier[access.view] {
    if @to_view[view].blocker_of(access) is some(visit) and visit.outranks(blocker) {
      blocker = visit
    }
  }

  blocker
}

pub fn Visits.add(edit self, visit: Visit) {
  proved require visit.access.view < @view_count()
  claim @all == old @all + [visit] and @view_count() == (old self).view_count()
  claim every one: Size, other: Size { @links(one, other) == (old self).links(one, other) }

  @to_view[visit.access.view].add(visit)
  add_to_each(edit @to_quieter, @busier[visit.access.view], visit)
  @all = proof_only(@all + [visit])
}

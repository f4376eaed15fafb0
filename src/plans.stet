// A plan is the clashes among some jobs, and the batches that follow from them.
import ./batches {
  Placement, arrange, have_allowed_sizes, is_earliest, jobs_in, keeps_order, only_passes_full,
}
import ./jobs {
  Clash, Job, are_in_order, find_clashes, have_known_views, is_listed, writes_against,
}
import ./room { BatchSize }
import ./views { View, are_apart, compare }

// There's a placement for each job, in the jobs' order.
pub data Plan { clashes: List<Clash>, placements: List<Placement> }

pub fn make_plan(views: [View], jobs: [Job], work_limit: Int, batch_size: BatchSize?) -> Plan {
  proved require have_known_views(jobs, views.size)
  claim terminates

  // Each clash is either undecided, or names indexes in both views that reach the same byte.
  claim every clash in result.clashes { clash.is_true_of(views) }

  // It's what comparing the two views gives, so the plan leaves no more undecided than that does.
  claim every clash in result.clashes {
    clash.verdict == compare(views[clash.first], views[clash.second], work_limit)
  }

  // A pair of views is listed once at most, and only if one job writes one and another job uses the
  // other.
  claim are_in_order(result.clashes)
  claim every clash in result.clashes { clash.matters_to(jobs) }

  // Every such pair is listed, unless comparing it finds it apart.
  claim every second in 0..views.size, first in 0..=second {
    if (writes_against(jobs, first, second) or writes_against(jobs, second, first))
        and compare(views[first], views[second], work_limit) is not :apart {
      is_listed(result.clashes, first, second)
    }
  }

  // Every job has one batch. Its earliest is the first that keeps the order across every clash,
  // whether that was found or left undecided.
  claim result.placements.size == jobs.size
  claim every id in 0..jobs.size {
    keeps_order(jobs, result.clashes, result.placements, id)
      and is_earliest(jobs, result.clashes, result.placements, id)
  }

  // It only runs later than that for lack of room, and then takes the first batch that has some.
  claim every id in 0..jobs.size { only_passes_full(result.placements, batch_size, id) }
  claim have_allowed_sizes(result.placements, batch_size)

  // The batch that such a job calls full has exactly as many jobs as the limit, in the final plan.
  claim every placement in result.placements {
    if placement.batch != placement.earliest.batch {
      batch_size is some(most) and jobs_in(result.placements, placement.batch - 1) == most
    }
  }

  // Whatever the search finds, a job never runs beside or ahead of an earlier one if either writes
  // a byte that the other uses.
  claim every later in 0..jobs.size, earlier in 0..later {
    every a in jobs[earlier].accesses, b in jobs[later].accesses {
      if (a.writes or b.writes)
          and result.placements[later].batch <= result.placements[earlier].batch {
        are_apart(views[a.view], views[b.view])
      }
    }
  }

  clashes = find_clashes(views, jobs, work_limit)
  placements = arrange(views.size, jobs, clashes, batch_size)
  Plan { clashes, placements }
}

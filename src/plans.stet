// A plan is the clashes among some jobs, and the batches that follow from them.
import ./batches { Placement, arrange }
import ./jobs { Clash, Job, find_clashes }
import ./views { View }

// There's a placement for each job, in the jobs' order.
pub data Plan { clashes: List<Clash>, placements: List<Placement> }

pub fn make_plan(views: [View], jobs: [Job], work_limit: Int) -> Plan {
  clashes = find_clashes(views, jobs, work_limit)
  placements = arrange(views.size, jobs, clashes)
  Plan { clashes, placements }
}

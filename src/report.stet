// Words the results.
import ./arrays
import ./batches { Placement, Wait, is_earliest }
import ./divisors { Progression }
import ./jobs { Access, Job, have_known_views }
import ./picks { are_on_axis }
import ./plans { Plan }
import ./views { Verdict, View, last_byte, shared_elements }

// Names one byte of a view, as in `raw[time=3, antenna=0]`.
fn indexed(view: View, indexes: [Int]) -> Text {
  proved require indexes.size == view.dimensions.size

  parts = List.filled_by(indexes.size, d => "{view.dimensions[d].name}={indexes[d]}")
  "{view.name}[{parts.join(", ")}]"
}

// Writes some indexes as a pick, whose TO is the last of them plus 1.
fn pick_text(indexes: Progression) -> Text {
  proved require indexes.count >= 1 and are_on_axis(indexes, last_byte + 1)

  if indexes.count == 1 { return "{indexes.first}" }

  range = "{indexes.first}:{indexes.last() + 1}"
  if indexes.gap == 1 { range } else { "{range}:{indexes.gap}" }
}

// Ends the clash of two views of one array. Elements are shared whole, so it leaves out `byte`.
fn sharing_text(first: View, second: View) -> Text {
  shared = shared_elements(first, second) else return ""
  proof arrays.axes_fit(shared.array)
  axes = shared.array.axes
  parts = List.filled_by(axes.size - 1, d => "{axes[d].name}={pick_text(shared.indexes[d])}")
  "; they share {shared.array.name}[{parts.join(", ")}]"
}

pub fn verdict_line(first: View, second: View, verdict: Verdict) -> Text {
  proved require verdict.is_true_of(first, second)  // Its wording is only tested.

  match verdict {
    :apart => "apart: {first.name} and {second.name}\n"
    :undecided => "undecided: {first.name} and {second.name} are treated as clashing\n"
    :clash(found) => "clash at byte {found.byte}: "
      + "{indexed(first, found.first)} and {indexed(second, found.second)}"
      + "{sharing_text(first, second)}\n"
  }
}

fn access_text(views: [View], access: Access) -> Text {
  proved require access.view < views.size

  "{if access.writes { "writes" } else { "reads" }} {views[access.view].name}"
}

fn job_line(views: [View], jobs: [Job], id: Size, placement: Placement) -> Text {
  proved require id < jobs.size
  proved require if placement.earliest.wait is some(why) {
    why.job < jobs.size and max(why.theirs.view, why.own.view) < views.size
  }

  if placement.batch > placement.earliest.batch {
    return "  {jobs[id].name} (batch {placement.batch - 1} is full)\n"
  }

  Wait { job, theirs, own } = placement.earliest.wait else return "  {jobs[id].name}\n"
  cause = "{jobs[job].name} {access_text(views, theirs)}"
  "  {jobs[id].name} ({access_text(views, own)} after {cause})\n"
}

// Prints the clashes, and then each batch with its jobs in their original order.
pub fn print_plan<E>(views: [View], jobs: [Job], plan: Plan, print: fn([u8]) fails E) {
  proved require have_known_views(jobs, views.size) and plan.placements.size == jobs.size
  proved require every clash in plan.clashes { clash.is_true_of(views) }
  proved require every id in 0..jobs.size { is_earliest(jobs, plan.clashes, plan.placements, id) }

  for clash in plan.clashes {
    print(verdict_line(views[clash.first], views[clash.second], clash.verdict))
  }

  if not plan.clashes.is_empty() { print("\n") }

  by_batch = List.filled_by(jobs.size, id => id).sorted_by(id => plan.placements[id].batch)
  var batch = 0
  for id in by_batch {
    placement = plan.placements[id]
    if placement.batch != batch { print("batch {placement.batch}\n") }
    batch = placement.batch
    print(job_line(views, jobs, id, placement))
  }
}

// Jobs, and the clashes between the views that they use.
import ./views { Verdict, View, compare }

// A job's use of a view, which is given by its position in the list of views.
pub data Access { view: Size, writes: Bool }

pub data Job { name: Text, accesses: List<Access> }

// Two views that aren't known to be apart, of which one job writes one and another job uses the
// other. They may be the same view.
pub data Clash { first: Size, second: Size, verdict: Verdict }

// Which jobs do something to a view. It's enough to know whether that's one job or several.
type Who = nobody | only(Size) | several

fn Who.including(self, job: Size) -> Who {
  if self is :nobody or self == :only(job) { :only(job) } else { :several }
}

// Returns whether it's possible to pick two different jobs, one from each.
table has_two_jobs(first: Who, second: Who) -> Bool {
  :nobody    | _            => false
  _          | :nobody      => false
  :only(one) | :only(other) => one != other
  _          | _            => true
}

data Usage { users: Who = :nobody, writers: Who = :nobody }

fn usage_of(view_count: Size, jobs: [Job]) -> List<Usage> {
  var usages = List.filled(view_count, Usage {})
  for id, job in jobs {
    for access in job.accesses {
      edit usage = usages[access.view]
      usage.users = usage.users.including(id)
      if access.writes { usage.writers = usage.writers.including(id) }
    }
  }

  usages
}

// Returns whether it would matter to the order of the jobs if these two views touched.
fn is_contested(first: Usage, second: Usage) -> Bool {
  has_two_jobs(first.writers, second.users) or has_two_jobs(first.users, second.writers)
}

// Compares each pair of views at most once, however many jobs use them.
pub fn find_clashes(views: [View], jobs: [Job], work_limit: Int) -> List<Clash> {
  usages = usage_of(views.size, jobs)
  var clashes = List<Clash>()
  for first in 0..views.size {
    for second in first..views.size {
      if not is_contested(usages[first], usages[second]) { continue }
      verdict = compare(views[first], views[second], work_limit)
      if verdict is not :apart { clashes.push(Clash { first, second, verdict }) }
    }
  }

  clashes
}

// Jobs, and the clashes between the views that they use.
import ./cuts { best_cut }
import ./ranges { Range, are_ranges_of, sorted_ranges }
import ./views { Verdict, View, are_apart, are_plainly_apart, compare }

part pairs_for_plan, proofs/jobs

// A job's use of a view, which is given by its position in the list of views.
pub data Access { view: Size, writes: Bool }

pub data Job { name: Text, accesses: List<Access> }

pub spec fn Job.has_known_views(self, view_count: Int) -> Bool {
  every access in @accesses { access.view < view_count }
}

pub spec fn have_known_views(jobs: [Job], view_count: Int) -> Bool {
  every job in jobs { job.has_known_views(view_count) }
}

// Two views that aren't known to be apart, of which one job writes one and another job uses the
// other. They may be the same view.
pub data Clash { first: Size, second: Size, verdict: Verdict }

// One of the clashes is between these two views, in either order.
pub spec fn is_listed(clashes: [Clash], one: Int, other: Int) -> Bool {
  any clash in clashes {
    (clash.first == one and clash.second == other) or (clash.first == other and clash.second == one)
  }
}

pub spec fn Clash.is_true_of(self, views: [View]) -> Bool {
  @first < views.size
    and @second < views.size
    and @verdict is not :apart
    and @verdict.is_true_of(views[@first], views[@second])
}

pub spec fn Job.uses(self, view: Int) -> Bool {
  any access in @accesses { access.view == view }
}

pub spec fn Job.writes(self, view: Int) -> Bool {
  any access in @accesses { access.view == view and access.writes }
}

// One job writes the view `written`, and another job uses the view `used`.
pub spec fn writes_against(jobs: [Job], written: Int, used: Int) -> Bool {
  any writer in 0..jobs.size, user in 0..jobs.size {
    writer != user and jobs[writer].writes(written) and jobs[user].uses(used)
  }
}

pub spec fn Clash.matters_to(self, jobs: [Job]) -> Bool {
  writes_against(jobs, @first, @second) or writes_against(jobs, @second, @first)
}

// The clashes are in the order of their views, and no pair of views comes twice.
pub spec fn are_in_order(clashes: [Clash]) -> Bool {
  every clash in clashes { clash.first <= clash.second }
    and every later in 0..clashes.size, earlier in 0..later {
      comes_before(clashes[earlier], clashes[later].first, clashes[later].second)
    }
}

spec fn comes_before(clash: Clash, first: Int, second: Int) -> Bool {
  clash.first < first or (clash.first == first and clash.second < second)
}

// Which jobs do something to a view. It's enough to know whether that's one job or several.
type Who = nobody | only(Size) | several

spec fn Who.may_have(self, job: Int) -> Bool {
  self is :several or (self is :only(one) and one == job)
}

fn Who.including(self, job: Size) -> Who {
  if self is :nobody or self == :only(job) { :only(job) } else { :several }
}

// Returns whether it's possible to pick two different jobs, one from each.
table has_two_jobs(first: Who, second: Who) -> Bool {
  :nobody    | _            => false
  _          | :nobody      => false
  :only(one) | :only(other) => one != other
  _          | _            => true
}

data Usage { users: Who = :nobody, writers: Who = :nobody }

spec fn is_counted(usages: [Usage], job: Int, access: Access) -> Bool {
  access.view < usages.size
    and usages[access.view].users.may_have(job)
    and (not access.writes or usages[access.view].writers.may_have(job))
}

fn usage_of(view_count: Size, jobs: [Job]) -> List<Usage> {
  proved require have_known_views(jobs, view_count)
  claim result.size == view_count and count_only_real_uses(result, jobs)
  claim every usage in result { usage.writers is :nobody or usage.users is not :nobody }
  claim every id, job in jobs {
    every access in job.accesses { is_counted(result, id, access) }
  }

  var usages = List.filled(view_count, Usage {})
  for id, job in jobs {
    for access in job.accesses {
      edit usage = usages[access.view]
      usage.users = usage.users.including(id)
      if access.writes { usage.writers = usage.writers.including(id) }
    }
  }

  usages
}

// Compares each pair of views at most once, however many jobs use them.
pub fn find_clashes(views: [View], jobs: [Job], work_limit: Int) -> List<Clash> {
  proved require have_known_views(jobs, views.size)
  claim every clash in result { clash.is_true_of(views) }
  claim every clash in result {
    clash.verdict == compare(views[clash.first], views[clash.second], work_limit)
  }

  claim every clash in result { clash.matters_to(jobs) }
  claim are_in_order(result)

  // No clash is missed.
  claim every later in 0..jobs.size, earlier in 0..later {
    every a in jobs[earlier].accesses, b in jobs[later].accesses {
      a.view < views.size
        and b.view < views.size
        and if a.writes or b.writes {
          are_apart(views[a.view], views[b.view]) or is_listed(result, a.view, b.view)
        }
    }
  }

  // Nor is a pair that comparing leaves undecided, even if it's really apart.
  claim every second in 0..views.size, first in 0..=second {
    if (writes_against(jobs, first, second) or writes_against(jobs, second, first))
        and compare(views[first], views[second], work_limit) is not :apart {
      is_listed(result, first, second)
    }
  }

  usages = usage_of(views.size, jobs)
  used = sorted_ranges(views, usages.map(usage => usage.users is not :nobody))
  var pairing = Pairing { views, usages, work_limit }
  pairing.add_clashes_among(used)

  // Either view of a clash may be the one that's written.
  prove every clash in pairing.clashes { clash.matters_to(jobs) } by {
    (first, second) = (clash.first, clash.second)
    two_jobs_are_real(jobs, usages[first].writers, first, usages[second].users, second)

    // The same holds the other way round.
    two_jobs_are_real(jobs, usages[second].writers, second, usages[first].users, first)
  }

  // The views that were left out are empty or unused, and each pair that matters has a leader.
  prove every one in 0..views.size, other in 0..views.size { pairing.has_settled(one, other) }
  prove every one in 0..views.size, other in 0..views.size {
    if writes_against(jobs, one, other) { leads(usages, one, other) or leads(usages, other, one) }
  }

  spec found = pairing
  var clashes = take pairing.clashes
  clashes.sort_by(clash => (clash.first, clash.second))
  prove every one in 0..views.size, other in 0..views.size {
    if is_listed(found.clashes, one, other) { is_listed(clashes, one, other) }
  }

  clashes
}

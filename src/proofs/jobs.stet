// Why each clash that matters to two of the jobs is listed once, and no other is.
part of jobs

// The job uses the view, and if `must_write` is set, it writes it.
spec fn takes_part(jobs: [Job], id: Int, view: Int, must_write: Bool) -> Bool {
  0 <= id < jobs.size and if must_write { jobs[id].writes(view) } else { jobs[id].uses(view) }
}

// It counts no job that doesn't take part.
spec fn Who.is_real(self, jobs: [Job], view: Int, must_write: Bool) -> Bool {
  match self {
    :nobody => true
    :only(id) => takes_part(jobs, id, view, must_write)
    :several => any one in 0..jobs.size, other in 0..jobs.size {
      one != other
        and takes_part(jobs, one, view, must_write)
        and takes_part(jobs, other, view, must_write)
    }
  }
}

spec fn count_only_real_uses(usages: [Usage], jobs: [Job]) -> Bool {
  every view, usage in usages {
    usage.users.is_real(jobs, view, false) and usage.writers.is_real(jobs, view, true)
  }
}

proof fn two_jobs_are_real(jobs: [Job], writers: Who, written: Int, users: Who, used: Int) {
  require writers.is_real(jobs, written, true), users.is_real(jobs, used, false)
  claim if has_two_jobs(writers, users) or has_two_jobs(users, writers) {
    writes_against(jobs, written, used)
  }
}

spec fn is_contested(usages: [Usage], clash: Clash) -> Bool {
  clash.first <= clash.second
    and (leads(usages, clash.first, clash.second) or leads(usages, clash.second, clash.first))
}

spec fn leader_of(usages: [Usage], clash: Clash) -> Size {
  if leads(usages, clash.first, clash.second) { clash.first } else { clash.second }
}

spec fn is_led_from(usages: [Usage], written: [Range], clash: Clash) -> Bool {
  any range in written { range.view == leader_of(usages, clash) }
}

// The clashes are kept, and one of these views leads each that's new.
spec fn only_adds_led_from(usages: [Usage], written: [Range], was: [Clash], now: [Clash]) -> Bool {
  was.is_prefix_of(now) and every k in was.size..now.size { is_led_from(usages, written, now[k]) }
}

// If the pair is compared this way round, it's among the clashes or comparing it finds it apart.
spec fn Pairing.has_settled(self, written: Size, used: Size) -> Bool {
  (first, second) = (min(written, used), max(written, used))
  not leads(@usages, written, used)
    or is_listed(@clashes, written, used)
    or are_plainly_apart(@views[first], @views[second])
    or (are_apart(@views[first], @views[second])
      and compare(@views[first], @views[second], @work_limit) is :apart)
}

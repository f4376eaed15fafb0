// Why each clash that is listed matters to two of the jobs.
part of jobs

// The job uses the view, and if `must_write` is set, it writes it.
spec fn takes_part(jobs: [Job], id: Int, view: Int, must_write: Bool) -> Bool {
  0 <= id < jobs.size and if must_write { jobs[id].writes(view) } else { jobs[id].uses(view) }
}

// It counts no job that doesn't take part.
spec fn Who.is_real(self, jobs: [Job], view: Int, must_write: Bool) -> Bool {
  match self {
    :nobody => true
    :only(id) => takes_part(jobs, id, view, must_write)
    :several => any one in 0..jobs.size, other in 0..jobs.size {
      one != other
        and takes_part(jobs, one, view, must_write)
        and takes_part(jobs, other, view, must_write)
    }
  }
}

spec fn are_real(usages: [Usage], jobs: [Job]) -> Bool {
  every view, usage in usages {
    usage.users.is_real(jobs, view, false) and usage.writers.is_real(jobs, view, true)
  }
}

proof fn two_jobs_are_real(jobs: [Job], writers: Who, written: Int, users: Who, used: Int) {
  require writers.is_real(jobs, written, true), users.is_real(jobs, used, false)
  claim if has_two_jobs(writers, users) or has_two_jobs(users, writers) {
    writes_against(jobs, written, used)
  }
}

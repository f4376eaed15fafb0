import ./model { SmallWorld, job_of, reads, share_a_byte, view_of, writes }

const plenty = 1_000_000

fn pairs_in(clashes: [Clash]) -> List<(Int, Int)> {
  clashes.map(clash => (Int(clash.first), Int(clash.second)))
}

test "it finds the clashes that trying every two jobs does, once each" (world: SmallWorld) {
  (all_views, jobs) = (world.views(), world.jobs())
  var expected = Set<(Int, Int)>()
  for id, later in jobs {
    for earlier in jobs[..id] {
      for a in earlier.accesses {
        for b in later.accesses {
          if (a.writes or b.writes) and share_a_byte(all_views[a.view], all_views[b.view]) {
            expected.add((min(a.view, b.view), max(a.view, b.view)))
          }
        }
      }
    }
  }

  expect pairs_in(find_clashes(all_views, jobs, plenty)) == expected.keys().sorted()
}

test "readers don't clash, and a job doesn't clash with itself" {
  both = [view_of(0, [(8, 1)]), view_of(4, [(8, 1)])]
  expect find_clashes(both, [job_of([reads(0)]), job_of([reads(0), reads(1)])], plenty) == []
  expect find_clashes(both, [job_of([reads(0), writes(0), writes(1)]), job_of([])], plenty) == []
}

test "two jobs clash over one view" {
  expect pairs_in(
    find_clashes([view_of(0, [(8, 1)])], [job_of([reads(0)]), job_of([writes(0)])], plenty)
  ) == [(0, 0)]
}

test "an undecided pair is a clash" {
  even_and_odd = [view_of(0, [(8, 2)]), view_of(1, [(8, 2)])]
  jobs = [job_of([writes(0)]), job_of([writes(1)])]
  expect find_clashes(even_and_odd, jobs, plenty) == []
  expect find_clashes(even_and_odd, jobs, 0) == [Clash { first: 0, second: 1, verdict: :undecided }]
}

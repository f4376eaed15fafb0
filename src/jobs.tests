import random
import ./input
import ./model { LowLimit, SmallWorld, job_of, plenty, reads, share_a_byte, view_of, writes }

fn pairs_in(clashes: [Clash]) -> List<(Int, Int)> {
  clashes.map(clash => (Int(clash.first), Int(clash.second)))
}

test "it finds the clashes that trying every two jobs does, once each" (world: SmallWorld) {
  (all_views, jobs) = (world.views(), world.jobs())
  var expected = Set<(Int, Int)>()
  for id, later in jobs {
    for earlier in jobs[..id] {
      for a in earlier.accesses {
        for b in later.accesses {
          if (a.writes or b.writes) and share_a_byte(all_views[a.view], all_views[b.view]) {
            expected.add((min(a.view, b.view), max(a.view, b.view)))
          }
        }
      }
    }
  }

  expect pairs_in(find_clashes(all_views, jobs, plenty)) == expected.keys().sorted()
}

test "readers don't clash, and a job doesn't clash with itself" {
  both = [view_of(0, [(8, 1)]), view_of(4, [(8, 1)])]
  expect find_clashes(both, [job_of([reads(0)]), job_of([reads(0), reads(1)])], plenty) == []
  expect find_clashes(both, [job_of([reads(0), writes(0), writes(1)]), job_of([])], plenty) == []
}

test "two jobs clash over one view" {
  expect pairs_in(
    find_clashes([view_of(0, [(8, 1)])], [job_of([reads(0)]), job_of([writes(0)])], plenty)
  ) == [(0, 0)]
}

test "an undecided pair is a clash" {
  even_and_odd = [view_of(0, [(8, 2)]), view_of(1, [(8, 2)])]
  jobs = [job_of([writes(0)]), job_of([writes(1)])]
  expect find_clashes(even_and_odd, jobs, plenty) == []
  expect find_clashes(even_and_odd, jobs, 0) == [Clash { first: 0, second: 1, verdict: :undecided }]
}

// One job writes one of the views, and another job uses the other.
fn is_fought_over(jobs: [Job], one: Size, other: Size) -> Bool {
  for id, job in jobs {
    for (written, used) in [(one, other), (other, one)] {
      if not job.accesses.has(writes(written)) { continue }
      for at, user in jobs {
        if at != id and user.accesses.any(access => access.view == used) { return true }
      }
    }
  }

  false
}

// Makes over a hundred views, which are plain or are sliced from a few arrays that may overlap.
fn many_views(edit rng: random.Rng) -> List<View> {
  var text = ""
  array_count = 1 + rng.below(3)
  for id in 0..array_count {
    text.add("array a{id} start={rng.below(3) * 1500} element=2 x=12 y=12 z=6\n")
  }

  plain_share = rng.below(4)
  for id in 0..100 + rng.below(50) {
    if rng.below(6) < plain_share {
      text.add("view v{id} start={50 + rng.below(4000)} i={rng.below(6)}*{rng.below(20) - 10}\n")
      continue
    }

    text.add("slice v{id} of=a{rng.below(array_count)}")
    for (axis, count) in [("x", 12), ("y", 12), ("z", 6)] {
      from = rng.below(count)
      match rng.below(4) {
        0 => {}
        1 => text.add(" {axis}={from}:{from + rng.below(count - from + 1)}:{1 + rng.below(3)}")
        else => text.add(" {axis}={from}")
      }
    }

    text.add("\n")
  }

  input.parse(text).views
}

test "among many views, it lists just what comparing every contested pair does" (
  seed: u32,
  work_limit: LowLimit?,
) {
  var rng = random.new(seed)
  (all_views, limit) = (many_views(edit rng), work_limit else plenty)

  // With few jobs, many of the views belong to one job.
  var jobs = List.filled(1 + rng.below(1 << rng.below(5)), job_of([]))
  for _ in 0..all_views.size + rng.below(all_views.size) {
    access = Access { view: rng.below(all_views.size), writes: rng.below(3) > 0 }
    jobs[rng.below(1 + rng.below(jobs.size))].accesses.push(access)
  }

  var expected = List<Clash>()
  for first in 0..all_views.size {
    for second in first..all_views.size {
      verdict = compare(all_views[first], all_views[second], limit)
      if verdict is not :apart and is_fought_over(jobs, first, second) {
        expected.push(Clash { first, second, verdict })
      }
    }
  }

  expect find_clashes(all_views, jobs, limit) == expected
}

// Runs the commands on generated input, and checks all that they print against the models.
import random
import server/scenarios { CommandResult, run_command }
import /src/jobs { Job }
import /src/listed { Listed, any_listed_views, without_checked_sharing }
import /src/main { with_tool }
import /src/model { LowLimit, SmallView, SmallWorld, any_jobs, busy_world }
import /src/printed { expect_true_comparison, expect_true_plan, input_text, jobs_text }
import /src/views { View }

// Runs a command that has no mistake in it. The default limit has to decide any small views.
fn run_on(input: Str, arguments: Str, work_limit: Int?) -> CommandResult {
  option = if work_limit is some(limit) { "--work-limit {limit}" } else { "" }
  result = run_command("{arguments} {option}", input)
  expect result.stderr == ""
  expect work_limit is not none or not result.stdout.contains("undecided")
  result
}

// An input, which declares its arrays and slices first, then its plain views, and then its jobs.
data Sample { listed: List<Listed> = [], plain: List<View>, jobs: List<Job> }

// Makes some arrays and slices with a plain view after them, and jobs that use any of those.
fn any_sliced_sample(plain: View, edit rng: random.Rng) -> Sample {
  listed = any_listed_views(edit rng)
  jobs = any_jobs(listed.size + 1, edit rng)
  Sample { listed, plain: [plain], jobs }
}

// Runs `plan`, `compare` of all the views, and `compare` of some that are named.
fn expect_true_output(sample: Sample, work_limit: Int?) {
  Sample { listed, plain, jobs } = sample
  views = listed.map(view => view.plain()) + plain
  input = listed.map(view => view.line).join("") + input_text(plain, []) + jobs_text(views, jobs)

  planned = run_on(input, "plan -", work_limit)
  expect planned.exit_code == 0
  expect_true_plan(without_checked_sharing(planned.stdout, listed), views, jobs)

  of_all = run_on(input, "compare -", work_limit)
  skipped = listed.flat_map(view => view.sliced_from.map(outer => (outer, view.name)))
  stdout = without_checked_sharing(of_all.stdout, listed)
  expect_true_comparison(stdout, of_all.exit_code, views, skipped)

  // Neither choice is in the declared order, and the second always names a view twice.
  a_few: List<View> = [views[views.size - 1], views[0], views[views.size / 2]]
  backward = views.reversed() + [views[min(1, views.size - 1)]]
  for chosen in [a_few, backward] {
    named = run_on(input, "compare - {chosen.map(view => view.name).join(" ")}", work_limit)
    expect_true_comparison(without_checked_sharing(named.stdout, listed), named.exit_code, chosen)
  }
}

// Tries every batch size up to the least that no batch exceeds, which has to change nothing.
fn expect_true_output_at_each_size(views: [View], jobs: [Job], work_limit: Int?) {
  input = input_text(views, jobs)
  unlimited = run_on(input, "plan -", work_limit)
  batches = unlimited.stdout.split_text("batch ").list()
  largest = batches.map(batch => batch.count("\n  ")).max() else 0
  for size in 1..largest {
    planned = run_on(input, "plan --batch-size {size} -", work_limit)
    expect planned.exit_code == 0
    expect planned.stdout.cut_text("batch 1\n").0 == unlimited.stdout.cut_text("batch 1\n").0
    expect_true_plan(planned.stdout, views, jobs, size)
  }

  for size in [max(largest, 1), Int.max_value()] {
    expect run_on(input, "plan --batch-size {size} -", work_limit) == unlimited
  }
}

test "all that's printed is true of the input" (world: SmallWorld, work_limit: LowLimit?)
    with scenarios {
  sample = Sample { plain: world.views(), jobs: world.jobs() }
  with_tool(() => expect_true_output(sample, work_limit))
}

test "all that's printed is true of a busy input" with scenarios {
  with_tool(() => {
    var rng = random.new(5)
    for round in 0..100 {
      (views, jobs) = busy_world(edit rng)
      work_limit = if round % 2 == 0 { none } else { rng.below(12) }
      expect_true_output(Sample { plain: views, jobs }, work_limit)
    }
  })
}

test "all that's printed is true of arrays, slices and a plain view" (
  seed: u32,
  plain: SmallView,
  work_limit: LowLimit?,
) with scenarios {
  var rng = random.new(seed)
  sample = any_sliced_sample(plain.view(), edit rng)
  with_tool(() => expect_true_output(sample, work_limit))
}

test "all that's printed is true of many slices" with scenarios {
  with_tool(() => {
    var rng = random.new(7)
    for round in 0..100 {
      plain = SmallView { offset: rng.below(40), shape: [(5, 7)] }.view()
      expect_true_output(any_sliced_sample(plain, edit rng), if round % 2 == 0 { none } else { 0 })
    }
  })
}

test "all that's printed is true at any batch size" (world: SmallWorld, work_limit: LowLimit?)
    with scenarios {
  with_tool(() => expect_true_output_at_each_size(world.views(), world.jobs(), work_limit))
}

test "all that's printed is true of a busy input at any batch size" with scenarios {
  with_tool(() => {
    var rng = random.new(11)
    for round in 0..30 {
      (views, jobs) = busy_world(edit rng)
      expect_true_output_at_each_size(
        views,
        jobs,
        if round % 2 == 0 { none } else { rng.below(12) },
      )
    }
  })
}

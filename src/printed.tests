// Writes views and jobs as input, and checks what the program prints for them against the model.
// Nothing here uses the program's own parser, wording or planner.
import ./jobs { Access, Job }
import ./model { expect_reaches, share_a_byte }
import ./views { View }

fn verb(access: Access) -> Str {
  if access.writes { "writes" } else { "reads" }
}

pub fn input_text(views: [View], jobs: [Job]) -> Text {
  var text = ""
  for view in views {
    text.add("view {view.name} start={view.start}")
    for each in view.dimensions { text.add(" {each.name}={each.count}*{each.step}") }
    text.add("\n")
  }

  text + jobs_text(views, jobs)
}

pub fn jobs_text(views: [View], jobs: [Job]) -> Text {
  var text = ""
  for job in jobs {
    text.add("job {job.name}")
    for at, access in job.accesses {
      is_same_verb = at > 0 and job.accesses[at - 1].writes == access.writes
      text.add(if is_same_verb { "," } else { " {verb(access)}=" })
      text.add(views[access.view].name)
    }

    text.add("\n")
  }

  text
}

// Checks that text such as `raw[time=3, antenna=0]` names the view, and reaches the byte in it.
fn expect_names_byte(text: Str, view: View, byte: Int) {
  inside = text.strip_prefix("{view.name}[")?.strip_suffix("]") else panic("bad view: {text}")
  var indexes = List<Int>()
  if not inside.is_empty() {
    for part in inside.split_text(", ") {
      digits = part.strip_prefix("{view.dimensions[indexes.size].name}=")
      indexes.push(digits?.to_int() else panic("bad index: {text}"))
    }
  }

  expect_reaches(view, indexes, byte)
}

type Outcome = apart | clash | undecided

// Returns what the line says of these two views, once it has checked that that's true, or none if
// the line is about other views.
fn checked_outcome(line: Str, first: View, second: View) -> Outcome? {
  if line == "undecided: {first.name} and {second.name} are treated as clashing" {
    return :undecided
  }

  if line == "apart: {first.name} and {second.name}" {
    expect not share_a_byte(first, second)
    return :apart
  }

  (digits, both) = (try line.strip_prefix("clash at byte ")).cut_text(": ")
  (in_first, rest) = (try both).cut_text(" and ")
  in_second = try rest
  if in_first.cut('[').0 != first.name or in_second.cut('[').0 != second.name { return none }

  byte = try digits.to_int()
  expect_names_byte(in_first, first, byte)
  expect_names_byte(in_second, second, byte)
  :clash
}

// Checks the output and the exit code of `compare` for the chosen views. It has to say nothing of
// the pairs whose names are in `skipped`.
pub fn expect_true_comparison(
  stdout: Str,
  exit_code: Int,
  chosen: [View],
  skipped: [(Text, Text)] = [],
) {
  lines = stdout.lines()
  var at = 0, expected_code = 0
  for position, first in chosen {
    for second in chosen[position + 1..] {
      if skipped.has((first.name, second.name)) { continue }

      outcome = checked_outcome(lines[at], first, second) else panic("bad line: {lines[at]}")
      if outcome is not :apart { expected_code = 1 }
      at += 1
    }
  }

  expect at == lines.size
  expect exit_code == expected_code
}

// Returns the pairs of views, each in both orders, where one job writes one and another job uses
// the other.
fn contested_pairs(jobs: [Job]) -> Set<(Int, Int)> {
  var pairs = Set<(Int, Int)>()
  for id, later in jobs {
    for earlier in jobs[..id] {
      for a in earlier.accesses {
        for b in later.accesses {
          if a.writes or b.writes { pairs.extend([(a.view, b.view), (b.view, a.view)]) }
        }
      }
    }
  }

  pairs
}

// Checks the clashes at the top of a plan, and returns their pairs of views, each in both orders.
fn checked_clashes(lines: [Str], views: [View], jobs: [Job]) -> Set<(Int, Int)> {
  contested = contested_pairs(jobs)
  var listed = Set<(Int, Int)>(), at = 0
  for first in 0..views.size {
    for second in first..views.size {
      if not contested.has((first, second)) { continue }

      line = lines.get(at) else ""
      if checked_outcome(line, views[first], views[second]) is some(outcome) {
        expect outcome is not :apart
        listed.extend([(first, second), (second, first)])
        at += 1
      } else {
        expect not share_a_byte(views[first], views[second])
      }
    }
  }

  expect at == lines.size
  listed
}

// A way to say why a job has to wait. It gives the one whose `rank` is lowest.
data Reason { batch: Int, rank: (Int, Int, Int), text: Text }

// Returns a reason for each clash of `job` with the jobs before it, whose batches are known.
fn reasons(
  views: [View],
  jobs: [Job],
  listed: Set<(Int, Int)>,
  before: [Expected],
  job: Job,
) -> List<Reason> {
  var found = List<Reason>()
  for id, earlier in jobs[..before.size] {
    for theirs in earlier.accesses {
      for position, own in job.accesses {
        if (theirs.writes or own.writes) and listed.has((theirs.view, own.view)) {
          cause = "{earlier.name} {verb(theirs)} {views[theirs.view].name}"
          found.push(Reason {
            batch: before[id].batch + 1,
            rank: (position, theirs.view, id),
            text: "{verb(own)} {views[own.view].name} after {cause}",
          })
        }
      }
    }
  }

  found
}

// A job's batch, and its line there.
data Expected { batch: Int, line: Text }

fn expected_jobs(
  views: [View],
  jobs: [Job],
  listed: Set<(Int, Int)>,
  batch_size: Int?,
) -> List<Expected> {
  var expected = List<Expected>()
  for job in jobs {
    var own = Expected { batch: 1, line: "  {job.name}" }
    found = reasons(views, jobs, listed, expected, job)
    if found.min_by(reason => (-reason.batch, reason.rank)) is some(reason) {
      own = Expected { batch: reason.batch, line: "  {job.name} ({reason.text})" }
    }

    while batch_size == expected.count(other => other.batch == own.batch) {
      own = Expected { batch: own.batch + 1, line: "  {job.name} (batch {own.batch} is full)" }
    }

    expected.push(own)
  }

  expected
}

// Checks every line of the output of `plan`.
pub fn expect_true_plan(stdout: Str, views: [View], jobs: [Job], batch_size: Int? = none) {
  (clash_text, batch_text) = match stdout.cut_text("\n\n") {
    (before, some(after)) => (before, after)
    (all, none) => ("", all)
  }

  listed = checked_clashes(clash_text.lines(), views, jobs)
  expected = expected_jobs(views, jobs, listed, batch_size)
  lines = batch_text.lines()
  var at = 0
  for batch in 1..=(expected.map(job => job.batch).max() else 0) {
    expect lines[at] == "batch {batch}"
    at += 1
    for job in expected.filter(job => job.batch == batch) {
      expect lines[at] == job.line
      at += 1
    }
  }

  expect at == lines.size
}

// The command line. This is the only module that reads or prints.
must not panic

import cli
import io
import system
import ./input { BadLine, Input }
import ./pairs_for_compare { Choice, compare_pairs }
import ./plans
import ./report
import ./room { BatchSize }
import ./views { View }

// Finds the bytes that strided views of one buffer share, and groups jobs that can run together.
// FILE, or - for standard input, has lines like these:
//     array vis start=0 element=8 time=100*1024 antenna=64
//     slice outer of=vis time=5 antenna=48::2
//     view odd start=8 time=100*1024 antenna=64*16 byte=8*1
//     job flag reads=vis,odd writes=outer
// An array's axis is NAME=COUNT, or NAME=COUNT*STEP for padding, and a view's is always the latter.
// A slice picks INDEX, FROM:TO or FROM:TO:EVERY from any of its parent's axes.
data Options {
  work_limit: WorkLimit = 100_000,  // give up on a pair of views after N steps
  command: Command,
}

type Command =
  | plan(file: cli.FileOrDash, PlanOptions)  // print the jobs' clashes, and then their batches
  | compare(file: cli.FileOrDash, views: ViewNames)  // compare the named views, or all, in pairs

data PlanOptions {
  batch_size: BatchSize?,  // put at most N jobs in a batch
}

type WorkLimit = Int where it >= 0
type ViewNames = List<Text> where it.size != 1, "needs two or more views, or none to compare all"

Options is cli.Cli { work_limit as "--work-limit N", command as "COMMAND" }
PlanOptions is cli.Cli { batch_size as "--batch-size N" }

// The user has to mend something in the input or on the command line.
type Refusal { message: Text }

fn read_input(file: cli.FileOrDash) -> Input {
  bytes = io.reader_or_stdin(file.path()).read_all() catch e { fail Refusal { message: "{e}" } }
  input.parse(bytes) catch BadLine { number, message } {
    fail Refusal { message: "line {number}: {message}" }
  }
}

fn run_plan(given: Input, work_limit: Int, batch_size: BatchSize?) {
  plan = plans.make_plan(given.views, given.jobs, work_limit, batch_size)
  io.with_stdout(print => report.print_plan(given.views, given.jobs, plan, print))
}

fn choose_views(given: Input, names: [Text]) -> Choice {
  claim if succeeds {
    result.is_of(given.views) and (result is :all(_)) == names.is_empty()
  }

  if names.is_empty() { return :all(given.parents) }

  :named(names.map(name => {
    given.find_view(name) else fail Refusal { message: "there's no view named '{name}'" }
  }))
}

// Prints a line for each chosen pair of views, and returns the exit code.
fn run_compare(views: [View], choice: Choice, work_limit: Int) -> u8 {
  proved require choice.is_of(views)

  // The command only succeeds if no chosen pair shares a byte.
  claim if succeeds and result == 0 { choice.is_clear(views) }

  var is_clear = false
  io.with_stdout(print => {
    is_clear = compare_pairs(views, choice, work_limit, (first, second, verdict) => {
      print(report.verdict_line(first, second, verdict))
    })
  })

  if is_clear { 0 } else { 1 }
}

fn run(options: Options) -> u8 {
  match options.command {
    :plan(file, PlanOptions { batch_size }) => {
      run_plan(read_input(file), options.work_limit, batch_size)
      0
    }
    :compare(file, names) => {
      given = read_input(file)
      run_compare(given.views, choose_views(given, names), options.work_limit)
    }
  }
}

// The help is printed here, and not by the library, so that losing it fails like any other output.
fn run_command_line() -> u8 {
  options = cli.read<Options>("overlap", prints_help: false) catch e {
    if e.reason is not :help { fail e }
    io.with_stdout(print => for line in e.help { print("{line.unquoted()}\n") })
    return 0
  }

  run(options)
}

fn main() -> u8 {
  // Once views are being compared, nothing but that comparison's success makes the command succeed.
  claim if result == 0 and run_compare called { run_compare returned 0 }

  run_command_line() catch e {
    match e {
      cli.Error(mistake) => cli.report(mistake)
      Refusal { message } => io.report(2, "overlap: {system.unquoted_line(message)}")
      io.Error(reason) => io.report(3, "overlap: the output is incomplete: {reason}")
    }
  }
}

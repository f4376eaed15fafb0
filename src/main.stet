// The command line. This is the only module that reads or prints.
import cli
import io
import system
import ./input { BadLine, Input }
import ./plans
import ./report
import ./views

// Finds the bytes that strided views of one buffer share, and groups jobs that can run together.
// FILE, or - for standard input, has lines like these, where each dimension is NAME=COUNT*STEP:
//     view odd start=8 time=100*1024 antenna=64*16 byte=8*1
//     job flag reads=even,odd writes=odd
data Options {
  work_limit: WorkLimit = 100_000,  // give up on a pair of views after N steps
  command: Command,
}

type Command =
  | plan(file: cli.FileOrDash)  // print the jobs' clashes, and then their batches
  | compare(file: cli.FileOrDash, views: ViewNames)  // compare the named views, or all, in pairs

type WorkLimit = Int where it >= 0
type ViewNames = List<Text> where it.size != 1, "needs two or more views, or none to compare all"

Options is cli.Cli { work_limit as "--work-limit N", command as "COMMAND" }

// The user has to mend something in the input or on the command line.
type Refusal { message: Text }

fn read_input(file: cli.FileOrDash) -> Input {
  bytes = io.reader_or_stdin(file.path()).read_all() catch e { fail Refusal { message: "{e}" } }
  text = bytes.utf8() else fail Refusal { message: "the input isn't UTF-8" }
  input.parse(text) catch BadLine { number, message } {
    fail Refusal { message: "line {number}: {message}" }
  }
}

fn run_plan(given: Input, work_limit: Int) {
  plan = plans.make_plan(given.views, given.jobs, work_limit)
  io.with_stdout(print => report.print_plan(given.views, given.jobs, plan, print))
}

// Prints a line for each pair of views, and returns whether they're all apart.
fn run_compare(given: Input, names: [Text], work_limit: Int) -> Bool {
  var ids = if names.is_empty() { List.filled_by(given.views.size, id => id) } else { [] }
  for name in names {
    ids.push(given.find_view(name) else fail Refusal { message: "there's no view named '{name}'" })
  }

  var are_apart = true
  io.with_stdout(print => {
    for position, first_id in ids {
      for second_id in ids[position + 1..] {
        first = given.views[first_id]
        second = given.views[second_id]
        verdict = views.compare(first, second, work_limit)
        if verdict is not :apart { are_apart = false }
        print(report.verdict_line(first, second, verdict))
      }
    }
  })

  are_apart
}

fn run(options: Options) -> u8 {
  match options.command {
    :plan(file) => run_plan(read_input(file), options.work_limit)
    :compare(file, names) => {
      if not run_compare(read_input(file), names, options.work_limit) { return 1 }
    }
  }

  0
}

fn main() -> u8 {
  options = cli.read<Options>("overlap") catch e { return cli.report(e) }
  run(options) catch e {
    match e {
      Refusal { message } => io.report(2, "overlap: {system.unquoted_line(message)}")
      io.Error(reason) => io.report(3, "overlap: the output is incomplete: {reason}")
    }
  }
}

// Runs the real main on a simulated machine. This file tests the command line itself, and has what
// the tests in src/end_to_end/ share.
import server/scenarios { CommandResult, run_command, start_command }

pub const antennas = """
  view even  start=0  time=100*1024 antenna=64*16 byte=8*1
  view odd   start=8  time=100*1024 antenna=64*16 byte=8*1
  view third start=24 time=100*1024 byte=8*1
  """

pub const job_lines = """

  job fill_odd  writes=odd
  job fill_even writes=even
  job flag      reads=third writes=third
  job sum       reads=even
  job idle
  """

pub const vis = "array vis start=0 element=8 time=100000 channel=4096 antenna=64\n"

// The machine starts with `antennas` in a file of that name.
pub fn with_tool(scene: fn()) {
  scenarios.run(main, autostart: false, files: [("antennas", antennas)], scene)
}

// Two views that are apart, and whose search grows with `count`, since their steps are unrelated.
fn hard_pair(count: Int) -> Text {
  """
    view a start=0 i={count}*817077201113 j={count}*611178003457
    view b start=5 i={count}*531969375977
    job first writes=a
    job second reads=b
    """
}

fn is_undecided(arguments: Str, input: Str) -> Bool {
  stdout = run_command(arguments, input).stdout
  expect not stdout.is_empty()
  stdout.starts_with("undecided")
}

test "each pair gets 100,000 steps by default" with scenarios {
  command = each("compare", "plan")
  (just_under, just_over) = (hard_pair(76_795), hard_pair(76_796))
  with_tool(() => {
    expect is_undecided("{command} - --work-limit 99998", just_under)
    expect not is_undecided("{command} -", just_under)
    expect is_undecided("{command} -", just_over)
    expect not is_undecided("{command} - --work-limit 100001", just_over)
    expect run_command("--help").stdout.contains("(100000 by default)")
  })
}

test "the help shows each kind of line, and they make a valid input" with scenarios {
  kinds = ["array", "slice", "view", "job"]
  with_tool(() => {
    lines = run_command("--help").stdout.lines().filter(line => kinds.has(line.cut(' ').0))
    expect lines.map(line => line.cut(' ').0) == kinds
    expect run_command("plan -", input: lines.join("\n"))
      == CommandResult { stdout: "batch 1\n  flag\n" }
  })
}

test "a bad command line is refused" with scenarios {
  arguments = each("", "compare", "compare antennas even", "compare antennas --work-limit -1")
  with_tool(() => {
    expect run_command(arguments) is CommandResult { exit_code: 2, stdout: "", .. }
  })
}

test "a reader that goes away ends the tool with 141" with scenarios {
  with_tool(() => {
    process = start_command("compare antennas")
    process.close_output()
    expect process.wait_for_exit(1m) == 141
  })
}

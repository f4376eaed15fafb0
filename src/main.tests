// These tests run the real main on a simulated machine.
import server/scenarios { CommandResult, run_command, start_command }

const antennas = """
  view even  start=0  time=100*1024 antenna=64*16 byte=8*1
  view odd   start=8  time=100*1024 antenna=64*16 byte=8*1
  view third start=24 time=100*1024 byte=8*1
  """

fn with_tool(scene: fn()) {
  scenarios.run(main, autostart: false, files: [("antennas", antennas)], scene)
}

fn refused(message: Str) -> CommandResult {
  CommandResult { exit_code: 2, stderr: "overlap: {message}\n" }
}

test "compare exits with 0 if the named views are apart" with scenarios {
  with_tool(() => {
    expect run_command("compare antennas even odd")
      == CommandResult { stdout: "apart: even and odd\n" }
    expect run_command("compare -", input: "") == CommandResult {}
  })
}

test "compare tries every pair, and exits with 1 for a clash" with scenarios {
  stdout = """
    apart: even and odd
    apart: even and third
    clash at byte 24: odd[time=0, antenna=1, byte=0] and third[time=0, byte=0]

    """
  with_tool(() => {
    expect run_command("compare antennas") == CommandResult { exit_code: 1, stdout }
    expect run_command("compare -", input: antennas) == CommandResult { exit_code: 1, stdout }
  })
}

test "compare treats an undecided pair as clashing" with scenarios {
  with_tool(() => {
    expect run_command("compare antennas even odd --work-limit 0")
      == CommandResult { exit_code: 1, stdout: "undecided: even and odd are treated as clashing\n" }
  })
}

test "bad input is refused before anything is printed" with scenarios {
  with_tool(() => {
    expect run_command("compare x") == refused("\"x\": no such file or folder")
    expect run_command("compare antennas even odd x") == refused("there's no view named 'x'")
    expect run_command("compare -", input: [0xff]) == refused("the input isn't UTF-8")
    expect run_command("compare -", input: "\nview a")
      == refused("line 2: expected view NAME start=BYTE")
  })
}

test "a bad command line is refused" with scenarios {
  arguments = each("", "compare", "compare antennas even", "compare antennas --work-limit -1")
  with_tool(() => {
    expect run_command(arguments) is CommandResult { exit_code: 2, stdout: "", .. }
  })
}

test "a reader that goes away ends the tool with 141" with scenarios {
  with_tool(() => {
    process = start_command("compare antennas")
    process.close_output()
    expect process.wait_for_exit(1m) == 141
  })
}

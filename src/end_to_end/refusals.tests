// Input that's mistaken or damaged. src/input.tests has the wording of each message.
import server/scenarios { CommandResult, run_command }
import /src/main { antennas, job_lines, vis, with_tool }

const slice_lines = """
  array grid start=1000 element=4 plane=2 row=10*64 column=12
  slice rows of=grid row=1::2 plane=1
  slice inner of=rows column=3:12:4 row=:5
  """

fn refused(message: Str) -> CommandResult {
  CommandResult { exit_code: 2, stderr: "overlap: {message}\n" }
}

test "bad input is refused before anything is printed" with scenarios {
  with_tool(() => {
    expect run_command("compare x") == refused("\"x\": no such file or folder")
    expect run_command("compare antennas even odd x") == refused("there's no view named 'x'")
    expect run_command("compare -", input: [0xff]) == refused("line 1: this isn't UTF-8")
    expect run_command("compare -", input: "\nview a")
      == refused("line 2: expected view NAME start=BYTE")
  })
}

test "an array whose rows would overlap is refused" with scenarios {
  input = """
    array fits start=0 element=4 row=10*48 column=12
    array tight start=480 element=4 row=10*47 column=12
    """
  with_tool(() => {
    expect run_command("compare -", input)
      == refused("line 2: the step of 'row' has to be at least 48")
  })
}

test "a slice that runs past its parent is refused" with scenarios {
  input = vis + """
    slice outer of=vis antenna=48:
    slice beyond of=outer antenna=8:17
    job flag writes=beyond
    """
  with_tool(() => {
    expect run_command("plan -", input)
      == refused("line 3: in 'antenna=8:17', TO is past the parent's count of 16")
  })
}

test "a negative count or index is refused" with scenarios {
  range = "has to be a whole number from 0 to 9223372036854775807"
  with_tool(() => {
    expect run_command("plan -", "view a start=0\nview b start=0 i=-1*8\njob fill writes=a\n")
      == refused("line 2: the count '-1' {range}")
    expect run_command("compare -", "array a start=0 element=8 i=4\nslice s of=a i=-1\n")
      == refused("line 2: the index '-1' {range}")
  })
}

test "a # in a job's name doesn't hide what the job writes" with scenarios {
  input = "view raw start=0\njob fill#1 writes=raw\njob sum#1 reads=raw"
  with_tool(() => {
    result = run_command("plan -", input)
    expect result is CommandResult { exit_code: 2, stdout: "", .. }
    expect result.stderr.starts_with("overlap: line 2: 'fill#1' can't be a name")
  })
}

test "a comment doesn't hide the views of a file whose lines end with CR" with scenarios {
  input = "# These clash.\rview a start=0\rview b start=0\r"
  with_tool(() => {
    expect run_command("compare -", input) == refused("line 1: lines have to end with LF or CR LF")
  })
}

test "a byte that isn't UTF-8 is reported with its line" with scenarios {
  input = concat(["view a start=0\n# Die l", [0xea], "er is in Latin-1.\n"])
  with_tool(() => {
    expect run_command("plan -", input) == refused("line 2: this isn't UTF-8")
  })
}

// Changes one byte of a valid input, or cuts the input short there.
test "damaged input is planned or refused" (position: u16, new_byte: u8?) with scenarios {
  var input = concat([antennas, job_lines])
  at = Int(position) % input.size
  if new_byte is some(byte) { input[at] = byte } else { input.truncate(at) }
  with_tool(() => {
    expect run_command("plan -", input) is CommandResult { exit_code: 0, stderr: "", .. }
      | CommandResult { exit_code: 2, stdout: "", .. }
  })
}

test "damaged arrays and slices are compared or refused" (position: u16, new_byte: u8?)
    with scenarios {
  var input = copy slice_lines.bytes
  at = Int(position) % input.size
  if new_byte is some(byte) { input[at] = byte } else { input.truncate(at) }
  with_tool(() => {
    expect run_command("compare - inner rows grid", input) is CommandResult {
      exit_code: 0 | 1,
      stderr: "",
      ..,
    } | CommandResult { exit_code: 2, stdout: "", .. }
  })
}

test "any damage is reported with its line, ahead of a later mistake" with scenarios {
  damage = concat([" =", [each(0, '\r', '#', '=', 0x80, 0xc3, 0xff)], "x"])
  lines = (slice_lines + "\n" + antennas + job_lines).lines()
  with_tool(() => {
    for at, line in lines {
      before = lines[..at].map(earlier => "{earlier}\n").join("")
      result = run_command("plan -", input: concat([before, line, damage, "\n", damage]))
      expect result is CommandResult { exit_code: 2, stdout: "", .. }
      expect result.stderr.starts_with("overlap: line {at + 1}: ")
    }
  })
}

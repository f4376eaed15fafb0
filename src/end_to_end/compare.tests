// Examples of `compare`.
import server/scenarios { CommandResult, run_command, write_file }
import /src/main { antennas, vis, with_tool }

test "compare exits with 0 if the named views are apart" with scenarios {
  with_tool(() => {
    expect run_command("compare antennas even odd")
      == CommandResult { stdout: "apart: even and odd\n" }
    expect run_command("compare -", input: "") == CommandResult {}
  })
}

test "compare tries every pair, and exits with 1 for a clash" with scenarios {
  stdout = """
    apart: even and odd
    apart: even and third
    clash at byte 24: odd[time=0, antenna=1, byte=0] and third[time=0, byte=0]

    """
  with_tool(() => {
    expect run_command("compare antennas") == CommandResult { exit_code: 1, stdout }
    expect run_command("compare -", input: antennas) == CommandResult { exit_code: 1, stdout }
  })
}

test "compare treats an undecided pair as clashing" with scenarios {
  with_tool(() => {
    expect run_command("compare antennas even odd --work-limit 0")
      == CommandResult { exit_code: 1, stdout: "undecided: even and odd are treated as clashing\n" }
  })
}

test "compare exits with 1 wherever the pair that isn't apart comes" with scenarios {
  names = each("a b c", "a c b", "c a b")
  clashing = "view a start=0\nview b start=0\nview c start=9"
  interleaved = "view a start=0 i=2*2\nview b start=1 i=2*2\nview c start=9"
  with_tool(() => {
    expect run_command("compare -", input: clashing).exit_code == 1
    expect run_command("compare - {names}", input: clashing).exit_code == 1
    expect run_command("compare - {names}", input: interleaved).exit_code == 0
    expect run_command("compare - {names} --work-limit 0", input: interleaved).exit_code == 1
  })
}

test "compare takes a name that looks like an option after --" with scenarios {
  with_tool(() => {
    expect run_command("compare - -- a -h", input: "view a start=0\nview -h start=0")
      == CommandResult { exit_code: 1, stdout: "clash at byte 0: a[] and -h[]\n" }
  })
}

test "arrays are searched against each other and against plain views" with scenarios {
  input = """
    array raw start=0 element=8 i=10*16
    array gains start=151 element=4 k=3
    view padding start=8 i=9*16 byte=8*1
    view flag start=20
    """
  stdout = """
    clash at byte 151: raw[i=9, byte=7] and gains[k=0, byte=0]
    apart: raw and padding
    clash at byte 20: raw[i=1, byte=4] and flag[]
    apart: gains and padding
    apart: gains and flag
    apart: padding and flag

    """
  with_tool(() => {
    expect run_command("compare -", input) == CommandResult { exit_code: 1, stdout }
  })
}

test "what slices of slices share is in the array's own indexes" with scenarios {
  input = """
    array grid start=1000 element=4 plane=2 row=10*64 column=12
    slice rows of=grid row=1::2 plane=1
    slice inner of=rows column=3:12:4 row=1:5:3
    """
  stdout = """
    clash at byte 1844: inner[plane=0, row=0, column=0, byte=0] and grid[plane=1, row=3, column=3, byte=0]; they share grid[plane=1, row=3:10:6, column=3:12:4]
    clash at byte 1844: inner[plane=0, row=0, column=0, byte=0] and rows[plane=0, row=1, column=3, byte=0]; they share grid[plane=1, row=3:10:6, column=3:12:4]
    clash at byte 1704: grid[plane=1, row=1, column=0, byte=0] and rows[plane=0, row=0, column=0, byte=0]; they share grid[plane=1, row=1:10:2, column=0:12]

    """
  with_tool(() => {
    expect run_command("compare - inner grid rows", input) == CommandResult { exit_code: 1, stdout }
  })
}

test "arrays with the same axes are still two arrays" with scenarios {
  input = """
    array a start=0 element=2 i=8
    array b start=0 element=2 i=8
    slice even of=a i=::2
    slice odd of=b i=1::2
    """
  with_tool(() => {
    expect run_command("compare - a b", input).stdout
      == "clash at byte 0: a[i=0, byte=0] and b[i=0, byte=0]\n"
    expect run_command("compare - even odd --work-limit 0", input).stdout
      == "undecided: even and odd are treated as clashing\n"
  })
}

test "huge slices of one array are decided with no steps" with scenarios {
  input = """
    array samples start=16 element=2 time=1000000000000000000
    slice fours of=samples time=1::4
    slice sixes of=samples time=3:100:6
    slice evens of=samples time=::2
    """
  stdout = """
    clash at byte 34: fours[time=2, byte=0] and sixes[time=1, byte=0]; they share samples[time=9:94:12]
    apart: fours and evens
    apart: sixes and evens

    """
  with_tool(() => {
    expect run_command("--work-limit 0 compare -", input) == CommandResult { exit_code: 1, stdout }
  })
}

test "compare skips a view and those sliced from it" with scenarios {
  input = vis + """
    slice core of=vis antenna=:48
    slice outer of=vis antenna=48:
    slice first of=core antenna=0
    slice nothing of=vis time=100000:
    """
  stdout = """
    apart: core and outer
    apart: core and nothing
    apart: outer and first
    apart: outer and nothing
    apart: first and nothing

    """
  with_tool(() => {
    expect run_command("compare -", input) == CommandResult { stdout }
  })
}

test "compare only skips by of=, and never skips named views" with scenarios {
  input = """
    array a start=0 element=1 i=8
    slice half of=a i=:4
    slice one of=half i=1
    """
  clash = "clash at byte 1: half[i=1, byte=0] and one[i=0, byte=0]; they share a[i=1]\n"
  with_tool(() => {
    expect run_command("compare -", input) == CommandResult {}
    expect run_command("compare - half one", input) == CommandResult { exit_code: 1, stdout: clash }
    expect run_command("compare - a half one", input).stdout.count("clash") == 3
    expect run_command("compare -", input: input.replace("of=half", "of=a"))
      == CommandResult { exit_code: 1, stdout: clash }
  })
}

test "a view may run backward, be one byte, be empty or stand still" with scenarios {
  input = """
    view back start=30 i=4*-10
    view point start=20
    view empty start=20 i=0*1
    view still start=7 i=5*0

    """
  stdout = """
    clash at byte 20: back[i=1] and point[]
    apart: back and empty
    apart: back and still
    apart: point and empty
    apart: point and still
    apart: empty and still

    """
  with_tool(() => {
    write_file("views.txt", input)
    expect run_command("compare views.txt") == CommandResult { exit_code: 1, stdout }
  })
}

test "compare reads past a byte order mark, comments and CR LF" with scenarios {
  input = "\u{feff}# Two views\r\nview a start=0 i=2*4 # a note\r\n\r\nview -h start=4\r\n"
  with_tool(() => {
    expect run_command("compare - -- a -h", input)
      == CommandResult { exit_code: 1, stdout: "clash at byte 4: a[i=1] and -h[]\n" }
  })
}

test "views that start together or lie in separate ranges need no steps" with scenarios {
  input = """
    view even start=0 i=4*2
    view odd start=1 i=4*2
    view head start=0
    view far start=50 i=4*2

    """
  stdout = """
    undecided: even and odd are treated as clashing
    clash at byte 0: even[i=0] and head[]
    apart: even and far
    apart: odd and head
    apart: odd and far
    apart: head and far

    """
  with_tool(() => {
    expect run_command("--work-limit 0 compare -", input) == CommandResult { exit_code: 1, stdout }
  })
}

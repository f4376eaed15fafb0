// Examples of `plan --batch-size`.
import server/scenarios { CommandResult, run_command }
import /src/main { with_tool }

const x_and_y = "view x start=0 byte=8*1\nview y start=8 byte=8*1\n"

const channels = """
  array vis start=0 element=8 time=100 channel=3
  slice ch0 of=vis channel=0
  slice ch1 of=vis channel=1
  slice ch2 of=vis channel=2
  job capture writes=vis
  job flag0 writes=ch0
  job flag1 writes=ch1
  job flag2 writes=ch2

  """

const channel_clashes = """
  clash at byte 0: vis[time=0, channel=0, byte=0] and ch0[time=0, channel=0, byte=0]; they share vis[time=0:100, channel=0]
  clash at byte 8: vis[time=0, channel=1, byte=0] and ch1[time=0, channel=0, byte=0]; they share vis[time=0:100, channel=1]
  clash at byte 16: vis[time=0, channel=2, byte=0] and ch2[time=0, channel=0, byte=0]; they share vis[time=0:100, channel=2]


  """

test "jobs that don't fit move to new batches" with scenarios {
  input = x_and_y + """
    job a reads=x
    job b reads=x
    job c reads=x
    job d reads=x
    job e reads=x
    """
  stdout = """
    batch 1
      a
      b
    batch 2
      c (batch 1 is full)
      d (batch 1 is full)
    batch 3
      e (batch 2 is full)

    """
  with_tool(() => {
    expect run_command("plan --batch-size 2 -", input) == CommandResult { stdout }
  })
}

test "a job that moved names the batch just before its own" with scenarios {
  input = x_and_y + """
    job look reads=y
    job fill writes=x
    job plot reads=y
    """
  stdout = """
    batch 1
      look
    batch 2
      fill (batch 1 is full)
    batch 3
      plot (batch 2 is full)

    """
  with_tool(() => {
    expect run_command("plan --batch-size 1 -", input) == CommandResult { stdout }
  })
}

test "a job that moved takes room from those listed after it" with scenarios {
  input = x_and_y + """
    job fill writes=x
    job look reads=y
    job plot reads=y
    job sum reads=x
    job save reads=x
    """
  stdout = """
    clash at byte 0: x[byte=0] and x[byte=0]

    batch 1
      fill
      look
    batch 2
      plot (batch 1 is full)
      sum (reads x after fill writes x)
    batch 3
      save (batch 2 is full)

    """
  with_tool(() => {
    expect run_command("plan --batch-size 2 -", input) == CommandResult { stdout }
  })
}

test "a job passes a batch that waiting jobs have filled" with scenarios {
  input = x_and_y + """
    job fill writes=x
    job sum reads=x
    job save reads=x
    job look reads=y
    job plot reads=y
    """
  stdout = """
    clash at byte 0: x[byte=0] and x[byte=0]

    batch 1
      fill
      look
    batch 2
      sum (reads x after fill writes x)
      save (reads x after fill writes x)
    batch 3
      plot (batch 2 is full)

    """
  with_tool(() => {
    expect run_command("plan --batch-size 2 -", input) == CommandResult { stdout }
  })
}

test "a job waits for the batch that an earlier one moved to" with scenarios {
  input = x_and_y + """
    job look reads=y
    job plot reads=y
    job fill writes=x
    job sum reads=x
    job log
    """
  stdout = """
    clash at byte 0: x[byte=0] and x[byte=0]

    batch 1
      look
      plot
    batch 2
      fill (batch 1 is full)
      log (batch 1 is full)
    batch 3
      sum (reads x after fill writes x)

    """
  with_tool(() => {
    expect run_command("plan --batch-size 2 -", input) == CommandResult { stdout }
  })
}

test "a job that only follows a moved job gives that clash as its reason" with scenarios {
  input = """
    view x start=0 byte=8*1
    job a
    job b
    job fill writes=x
    job c
    job sum reads=x
    """
  stdout = """
    clash at byte 0: x[byte=0] and x[byte=0]

    batch 1
      a
      b
    batch 2
      fill (batch 1 is full)
      c (batch 1 is full)
    batch 3
      sum (reads x after fill writes x)

    """
  with_tool(() => {
    expect run_command("plan --batch-size 2 -", input) == CommandResult { stdout }
  })
}

test "a full batch is given in place of any other reason" with scenarios {
  input = channels + "job log"
  stdout = channel_clashes + """
    batch 1
      capture
      log
    batch 2
      flag0 (writes ch0 after capture writes vis)
      flag1 (writes ch1 after capture writes vis)
    batch 3
      flag2 (batch 2 is full)

    """
  with_tool(() => {
    expect run_command("plan --batch-size 2 -", input) == CommandResult { stdout }
  })
}

test "a batch may have exactly as many jobs as the limit" with scenarios {
  input = channels
  stdout = channel_clashes + """
    batch 1
      capture
    batch 2
      flag0 (writes ch0 after capture writes vis)
      flag1 (writes ch1 after capture writes vis)
      flag2 (writes ch2 after capture writes vis)

    """
  with_tool(() => {
    expect run_command("plan --batch-size 3 -", input) == CommandResult { stdout }
  })
}

test "a batch size that isn't a whole number from 1 up is refused" with scenarios {
  size = each("0", "-1", "1.5", "two", "2x", "")
  with_tool(() => {
    result = run_command("plan - --batch-size {size}", input: x_and_y + "job fill writes=x")
    expect result is CommandResult { exit_code: 2, stdout: "", .. }
    expect result.stderr.contains("--batch-size")
  })
}

test "only plan takes a batch size, and its help shows that" with scenarios {
  with_tool(() => {
    result = run_command("compare --batch-size 2 -", input: x_and_y)
    expect result is CommandResult { exit_code: 2, stdout: "", .. }
    expect result.stderr.contains("--batch-size")
    expect run_command("plan --help").stdout.contains("--batch-size N")
    expect not run_command("compare --help").stdout.contains("--batch-size")
  })
}

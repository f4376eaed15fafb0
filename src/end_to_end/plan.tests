// Examples of `plan`, with no batch size.
import server/scenarios { CommandResult, run_command }
import /src/main { antennas, job_lines, vis, with_tool }

test "plan prints the clashes, and then the batches" with scenarios {
  stdout = """
    clash at byte 0: even[time=0, antenna=0, byte=0] and even[time=0, antenna=0, byte=0]
    clash at byte 24: odd[time=0, antenna=1, byte=0] and third[time=0, byte=0]

    batch 1
      fill_odd
      fill_even
      idle
    batch 2
      flag (reads third after fill_odd writes odd)
      sum (reads even after fill_even writes even)

    """
  with_tool(() => {
    expect run_command("plan -", input: antennas + job_lines) == CommandResult { stdout }
  })
}

test "plan keeps jobs in order across an undecided pair" with scenarios {
  input = antennas + "\njob a reads=odd\njob b writes=even"
  undecided = """
    undecided: even and odd are treated as clashing

    batch 1
      a
    batch 2
      b (writes even after a reads odd)

    """
  with_tool(() => {
    expect run_command("plan -", input) == CommandResult { stdout: "batch 1\n  a\n  b\n" }
    expect run_command("plan - --work-limit 0", input) == CommandResult { stdout: undecided }
  })
}

test "plan prints nothing if there are no jobs" with scenarios {
  with_tool(() => { expect run_command("plan antennas") == CommandResult {} })
}

test "a clash between views of one array says all that they share" with scenarios {
  input = vis + """
    slice core of=vis antenna=:48
    slice outer of=vis antenna=48::2
    slice hydrogen of=vis channel=2700:2740 time=5
    job capture writes=vis
    job image reads=core
    job flag writes=outer
    job search reads=hydrogen
    """
  stdout = """
    clash at byte 0: vis[time=0, channel=0, antenna=0, byte=0] and core[time=0, channel=0, antenna=0, byte=0]; they share vis[time=0:100000, channel=0:4096, antenna=0:48]
    clash at byte 384: vis[time=0, channel=0, antenna=48, byte=0] and outer[time=0, channel=0, antenna=0, byte=0]; they share vis[time=0:100000, channel=0:4096, antenna=48:63:2]
    clash at byte 11868160: vis[time=5, channel=2700, antenna=0, byte=0] and hydrogen[time=0, channel=0, antenna=0, byte=0]; they share vis[time=5, channel=2700:2740, antenna=0:64]
    clash at byte 11868544: outer[time=5, channel=2700, antenna=0, byte=0] and hydrogen[time=0, channel=0, antenna=48, byte=0]; they share vis[time=5, channel=2700:2740, antenna=48:63:2]

    batch 1
      capture
    batch 2
      image (reads core after capture writes vis)
      flag (writes outer after capture writes vis)
    batch 3
      search (reads hydrogen after flag writes outer)

    """
  with_tool(() => {
    expect run_command("plan -", input) == CommandResult { stdout }
  })
}

test "only views of one array are sure to be decided with no steps" with scenarios {
  input = """
    array wide start=0 element=8 i=10
    array narrow start=0 element=4 i=20
    slice tail of=wide i=5:
    slice head of=wide i=:5
    slice last of=narrow i=19
    job fill writes=tail
    job other writes=head
    job sum reads=tail
    job peek reads=last
    """
  stdout = """
    clash at byte 40: tail[i=0, byte=0] and tail[i=0, byte=0]; they share wide[i=5:10]
    undecided: tail and last are treated as clashing

    batch 1
      fill
      other
    batch 2
      sum (reads tail after fill writes tail)
      peek (reads last after fill writes tail)

    """
  with_tool(() => {
    expect run_command("--work-limit 0 plan -", input) == CommandResult { stdout }
  })
}

test "readers of a whole array wait for the writer of its first slice" with scenarios {
  input = """
    array gains start=0 element=8 time=3 antenna=2
    slice g0 of=gains time=0
    job solve0 writes=g0
    slice g1 of=gains time=1
    job solve1 writes=g1
    slice g2 of=gains time=2
    job solve2 writes=g2
    job apply0 reads=gains
    job apply1 reads=gains
    """
  stdout = """
    clash at byte 0: gains[time=0, antenna=0, byte=0] and g0[time=0, antenna=0, byte=0]; they share gains[time=0, antenna=0:2]
    clash at byte 16: gains[time=1, antenna=0, byte=0] and g1[time=0, antenna=0, byte=0]; they share gains[time=1, antenna=0:2]
    clash at byte 32: gains[time=2, antenna=0, byte=0] and g2[time=0, antenna=0, byte=0]; they share gains[time=2, antenna=0:2]

    batch 1
      solve0
      solve1
      solve2
    batch 2
      apply0 (reads gains after solve0 writes g0)
      apply1 (reads gains after solve0 writes g0)

    """
  with_tool(() => {
    expect run_command("plan -", input) == CommandResult { stdout }
  })
}

test "readers of a whole array take turns with the writers of its slices" with scenarios {
  input = """
    array gains start=0 element=8 time=3 antenna=2
    slice g0 of=gains time=0
    job solve0 writes=g0
    job apply0 reads=gains
    slice g1 of=gains time=1
    job solve1 writes=g1
    job apply1 reads=gains
    """
  stdout = """
    clash at byte 0: gains[time=0, antenna=0, byte=0] and g0[time=0, antenna=0, byte=0]; they share gains[time=0, antenna=0:2]
    clash at byte 16: gains[time=1, antenna=0, byte=0] and g1[time=0, antenna=0, byte=0]; they share gains[time=1, antenna=0:2]

    batch 1
      solve0
    batch 2
      apply0 (reads gains after solve0 writes g0)
    batch 3
      solve1 (writes g1 after apply0 reads gains)
    batch 4
      apply1 (reads gains after solve1 writes g1)

    """
  with_tool(() => {
    expect run_command("plan -", input) == CommandResult { stdout }
  })
}

test "a slice along one axis clashes with just the channels' slices that it crosses"
    with scenarios {
  input = """
    array vis start=0 element=8 time=2 channel=2 antenna=2
    slice c0a0 of=vis channel=0 antenna=0
    job flag00 writes=c0a0
    slice c0a1 of=vis channel=0 antenna=1
    job flag01 writes=c0a1
    slice c1a0 of=vis channel=1 antenna=0
    job flag10 writes=c1a0
    slice c1a1 of=vis channel=1 antenna=1
    job flag11 writes=c1a1
    slice dish1 of=vis antenna=1
    job plot reads=dish1
    """
  stdout = """
    clash at byte 8: c0a1[time=0, channel=0, antenna=0, byte=0] and dish1[time=0, channel=0, antenna=0, byte=0]; they share vis[time=0:2, channel=0, antenna=1]
    clash at byte 24: c1a1[time=0, channel=0, antenna=0, byte=0] and dish1[time=0, channel=1, antenna=0, byte=0]; they share vis[time=0:2, channel=1, antenna=1]

    batch 1
      flag00
      flag01
      flag10
      flag11
    batch 2
      plot (reads dish1 after flag01 writes c0a1)

    """
  with_tool(() => {
    expect run_command("plan -", input) == CommandResult { stdout }
  })
}

test "a plain view and another array clash with just the channels that they reach" with scenarios {
  input = """
    array vis start=0 element=8 time=2 channel=3
    slice c0 of=vis channel=0
    job flag0 writes=c0
    slice c1 of=vis channel=1
    job flag1 writes=c1
    slice c2 of=vis channel=2
    job flag2 writes=c2
    view raw start=33 byte=1*1
    array tail start=47 element=1 n=4
    job peek reads=raw
    job pad writes=tail
    """
  stdout = """
    clash at byte 33: c1[time=1, channel=0, byte=1] and raw[byte=0]
    clash at byte 47: c2[time=1, channel=0, byte=7] and tail[n=0, byte=0]

    batch 1
      flag0
      flag1
      flag2
    batch 2
      peek (reads raw after flag1 writes c1)
      pad (writes tail after flag2 writes c2)

    """
  with_tool(() => {
    expect run_command("plan -", input) == CommandResult { stdout }
  })
}

test "jobs that read overlapping slices share a batch" with scenarios {
  input = """
    array mean start=0 element=8 time=3
    array power start=24 element=8 time=3
    slice past0 of=power time=:1
    slice m0 of=mean time=0
    job average0 reads=past0 writes=m0
    slice past1 of=power time=:2
    slice m1 of=mean time=1
    job average1 reads=past1 writes=m1
    slice past2 of=power time=:3
    slice m2 of=mean time=2
    job average2 reads=past2 writes=m2
    """
  stdout = """
    batch 1
      average0
      average1
      average2

    """
  with_tool(() => {
    expect run_command("plan -", input) == CommandResult { stdout }
  })
}

test "a writer waits for the first of the overlapping slices that it touches" with scenarios {
  input = """
    array mean start=0 element=8 time=3
    array power start=24 element=8 time=3
    slice past0 of=power time=:1
    slice m0 of=mean time=0
    job average0 reads=past0 writes=m0
    slice past1 of=power time=:2
    slice m1 of=mean time=1
    job average1 reads=past1 writes=m1
    slice past2 of=power time=:3
    slice m2 of=mean time=2
    job average2 reads=past2 writes=m2
    slice p1 of=power time=1
    job mend writes=p1
    """
  stdout = """
    clash at byte 32: past1[time=1, byte=0] and p1[time=0, byte=0]; they share power[time=1]
    clash at byte 32: past2[time=1, byte=0] and p1[time=0, byte=0]; they share power[time=1]

    batch 1
      average0
      average1
      average2
    batch 2
      mend (writes p1 after average1 reads past1)

    """
  with_tool(() => {
    expect run_command("plan -", input) == CommandResult { stdout }
  })
}

test "a reason goes by the job's own line, then the views' order, then the jobs'" with scenarios {
  input = """
    view a start=0
    view b start=1
    view both start=0 i=2*1
    job first writes=b
    job second writes=a
    job sum reads=both
    job pair reads=b,a
    job again reads=a
    job clear writes=a

    """
  stdout = """
    clash at byte 0: a[] and a[]
    clash at byte 0: a[] and both[i=0]
    clash at byte 1: b[] and b[]
    clash at byte 1: b[] and both[i=1]

    batch 1
      first
      second
    batch 2
      sum (reads both after second writes a)
      pair (reads b after first writes b)
      again (reads a after second writes a)
    batch 3
      clear (writes a after pair reads a)

    """
  with_tool(() => {
    expect run_command("plan -", input) == CommandResult { stdout }
  })
}

test "a job never clashes with itself, and may repeat or leave out its lists" with scenarios {
  input = """
    view x start=0 i=8*1
    view y start=4 i=8*1
    view z start=100 i=3*0
    job solo reads=x writes=y reads=y writes=x,z
    job idle

    """
  with_tool(() => {
    expect run_command("plan -", input) == CommandResult { stdout: "batch 1\n  solo\n  idle\n" }
  })
}

test "a view and an array may reach the buffer's last byte" with scenarios {
  input = """
    view last start=4611686018427387903
    array all start=0 element=1 i=4611686018427387904

    """
  with_tool(() => { expect run_command("plan -", input) == CommandResult {} })
}

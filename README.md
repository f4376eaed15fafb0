# overlap

Decides whether strided views of one buffer share a byte, without listing their addresses, and
arranges the jobs that read and write those views into batches that can run at once.

Build it with `stet build`, which writes tmp/main.

## Planning jobs

    $ tmp/main plan - <<END
    view even  start=0  time=100*1024 antenna=64*16 byte=8*1
    view odd   start=8  time=100*1024 antenna=64*16 byte=8*1
    view third start=24 time=100*1024 byte=8*1
    job fill_even writes=even
    job fill_odd  writes=odd
    job flag      reads=third writes=third
    END
    clash at byte 24: odd[time=0, antenna=1, byte=0] and third[time=0, byte=0]

    batch 1
      fill_even
      fill_odd
    batch 2
      flag (reads third after fill_odd writes odd)

`plan FILE` prints a clash for each two views that touch, where one job writes one of them and
another job uses the other. Then come the batches. Run each batch's jobs together, once the batch
before has ended. A job that has to wait gives one reason why.

## Limiting a batch's size

    $ tmp/main plan --batch-size 2 - <<END
    view x start=0 byte=8*1
    view y start=8 byte=8*1
    job look reads=y
    job plot reads=y
    job fill writes=x
    job sum  reads=x
    END
    clash at byte 0: x[byte=0] and x[byte=0]

    batch 1
      look
      plot
    batch 2
      fill (batch 1 is full)
    batch 3
      sum (reads x after fill writes x)

With `--batch-size N`, where N is at least 1, no batch has more than N jobs. Jobs take their places
in the order in which they're listed. Each goes in the earliest batch that its clashes allow, given
where the jobs before it went. If that's full, it moves to the first later one with room, and says
that the batch just before its own is full. The plan needn't have the fewest batches, and takes
about as long to make with any N.

## Comparing views

    $ tmp/main compare examples/telescope.txt core outer hydrogen
    apart: core and outer
    clash at byte 1382400: core[time=0, channel=2700, antenna=0, byte=0] and hydrogen[time=0, channel=0, antenna=0, byte=0]
    clash at byte 1382784: outer[time=0, channel=2700, antenna=0, byte=0] and hydrogen[time=0, channel=0, antenna=48, byte=0]

`compare FILE [VIEWS...]` tries each pair of the named views, or of all of them, and ignores the jobs.
Put `--` before the names if one may start with `-`, or a view named `-h` would just print the help.

## Arrays and slices

    $ tmp/main compare - <<END
    array vis start=0 element=8 time=100000 channel=4096 antenna=64
    slice core     of=vis antenna=:48
    slice outer    of=vis antenna=48::2
    slice hydrogen of=outer channel=2700:2740 time=5
    slice early    of=vis time=:10 antenna=60:
    END
    apart: core and outer
    apart: core and hydrogen
    apart: core and early
    clash at byte 480: outer[time=0, channel=0, antenna=6, byte=0] and early[time=0, channel=0, antenna=0, byte=0]; they share vis[time=0:10, channel=0:4096, antenna=60:63:2]
    clash at byte 11868640: hydrogen[time=0, channel=0, antenna=6, byte=0] and early[time=5, channel=2700, antenna=0, byte=0]; they share vis[time=5, channel=2700:2740, antenna=60:63:2]

Arrays and slices are views, whose dimensions are the array's axes and then `byte`. Two views of one
array are always decided, whatever the work limit. Their clash names the lowest byte that they
share, counted within each view, and then all that they share, in the array's own indexes. Any other
pair is searched, even two arrays over the same memory.

With no names, `compare` skips each pair in which one view was cut from the other, at any depth.
Named views are all compared, and `plan` makes no such exception.

## The input

- `array NAME start=BYTE element=SIZE AXIS=COUNT ...` declares an array of SIZE-byte elements, with
  at least one axis, and none named `byte`. The last axis's step is SIZE, and each other's is the
  next one's count times its step. `AXIS=COUNT*STEP` gives a larger step, in bytes, for padding.
- `slice NAME of=PARENT AXIS=PICK ...` cuts a slice from an array or a slice above it. PICK is
  `INDEX`, `FROM:TO` or `FROM:TO:EVERY`, counted from 0 within the parent, and stops below TO. FROM
  is 0 if it's left out, and TO is the parent's count. An axis that isn't named is taken whole.
  Nothing is clamped or wrapped, so a pick that's negative or runs past the parent is refused.
- `view NAME start=BYTE DIMENSION=COUNT*STEP ...` declares a plain view. Its indexes run from 0 to
  COUNT - 1, and reach the byte `start + index * STEP + ...`. A step may be negative or 0.
- **A plain view's indexes reach one byte.** For 8-byte elements, add the dimension `byte=8*1`.
- `job NAME reads=VIEW,... writes=VIEW,...` declares a job, below the views that it uses. List the
  jobs in the order in which they'd run one at a time.
- `#` starts a comment, at the start of a line or after a space.
- A FILE of `-` is standard input.

## The work limit

`--work-limit N` gives each pair of views N steps: 100,000 by default, or about 10 ms. Views of one
array take none, and plain views with nested steps usually take a few dozen. A pair that needs more
is printed as `undecided`, and is treated as clashing.

## Time and memory

A plan of 400,000 jobs takes a second or two, if it has about that many clashes or fewer. That holds
for views in separate ranges of the buffer, for views of any kind that are only read, however they
overlap, and for an array that's cut into indexes or unbroken ranges, along any of its axes. Cutting
it unevenly along three axes at once can take 5 to 10 seconds.

`plan` still has to try a written view against each used view whose range meets its own, from lowest
byte to highest, unless they're of one array and one ends before the other begins on some axis. So
for these inputs, the time grows with the square of the number of views, even if nothing clashes:

- **Interleaved plain views that are written,** such as one for each channel: a second or two for
  4,096, and about 25 seconds for 16,384. Declare them as slices of one array instead.
- **Many written slices that are interleaved with many plain views,** or with many slices of another
  array over the same memory, even if those are only read.
- **Written slices that only an EVERY keeps apart from the rest,** such as `i=0::16384`,
  `i=1::16384` and so on: about 5 seconds for those 16,384.
- **One job that writes many views that overlap its other views:** about 2 seconds for 30,000.

Memory and output both grow in step with the number of clashes, by about 140 bytes for each, or more
with more axes or longer names. Writing each of 4,096 channels and then reading each of 1,000 times
makes 4,096,000 clashes, which take about 580 MB of memory and print 560 MB. With 100,000 times, it
would be nearly 60 GB of each.

## Exit codes

| Code | Meaning |
|-|-|
| 0 | Success. |
| 1 | `compare` found a pair that clashes or is undecided. |
| 2 | There's a mistake in the input or the command line. |
| 3 | The output couldn't be written. That includes the help. |
| 102 | Memory ran out. A plan is made whole before it's printed, so there's usually no output. |
| 141 | A pipe's reader went away, as with `\| head`. The command ends quietly. |

## What's proved, and what isn't

Proved of comparing two views, for any views and work limit:

- Two views that are called apart share no byte.
- A clash's indexes are within both views, and reach the byte that it names.
- The search ends within the limit, however large the views are. With a limit of N, it solves at
  most N equations in two unknowns, and its recursion makes at most N + 1 calls. The time that each
  of those takes, and the sorting of the dimensions beforehand, aren't part of that bound. Two views
  of one array aren't searched, and take at most one such equation for each dimension instead.
- A pair with up to 1,000 dimensions in all is decided if the limit is high enough. For n of them,
  from 2 up, with counts of at most c, 2n(c + 1)^(n - 2) steps will do. So the default decides any
  two views of one dimension each, and two views of two dimensions each if no count is over 110.
  `byte` counts as a dimension, so an array with one axis has two.
- `compare` only exits with 0 if no two of the views that it picked share a byte. That leaves out
  the pairs that it skips because one view was cut from the other.

Proved of arrays and slices, of any size:

- An array that's accepted has the counts and steps that its declaration calls for, and lies within
  the buffer. No two of its elements share a byte.
- A pick is accepted just when it lies within its parent's count. It keeps exactly the parent's
  indexes at the positions that it names, and leaves the other axes as they were.
- An array or a slice covers every byte of the elements that it picks, and no other byte.
- Two views of one array are never undecided, and their clash is at the lowest byte that they share.
  The elements that are worked out for `they share` are exactly those that are in both.

Proved of a plan, for views of any kind, and any jobs, work limit and batch size:

- If two jobs share a byte and either writes it, the one that's listed first gets an earlier batch.
  They keep their order across each pair that the plan lists as undecided, too.
- Every job gets one batch. Given where the jobs before it went, it's the first that has room and
  that the plan's clashes and undecided pairs allow.
- No batch is empty, or has more jobs than the batch size.
- If a job moved for lack of room, the batch just before its own is exactly full. With no batch
  size, no job moves.
- Any other job that waits is given a reason: an earlier job in the batch just before, and a view
  that each of the two uses. The plan lists those views as clashing or undecided, and at least one
  of the two jobs writes its view.
- A plan only lists a pair of views if one job writes one and another job uses the other. It lists
  every such pair that comparing doesn't find apart, once, in the views' order, with the clash or
  the `undecided` that comparing them gives.
- Making a plan always ends. How long it takes isn't proved.

Proved of the whole program: no input makes it panic, so no arithmetic overflows and no index is out
of range. It can still run out of memory. No rule above rests on a check at run time. The proofs
take the standard library's claims as given.

The proofs start from the views, jobs and options that were read, and stop before the results become
text. These are only tested:

- **That the batch size and work limit that you give are the ones that get used,** and that a bad
  one is refused.
- **Reading the input,** picking the views that `compare` names, and recording which view was cut
  from which. Generated views and jobs are written as text, and have to read back the same, and
  generated arrays and slices have to cover the bytes that a model lists. With a stray character in
  a word, or an odd line ending, an input of plain views has to be refused or be read whole.
- **That every valid array is accepted,** up to the buffer's last byte.
- **Printing, and the exit codes otherwise.** Generated text goes through the whole command. Every
  clash, `they share`, skipped pair, batch, reason and exit code is checked against a model that
  lists every byte.
- **Which reason a job gives,** if it has several. The same model picks the one to expect.
- **That a batch size changes nothing else.** At each size, a generated plan has to print the same
  clash and undecided lines, and at a size that no batch exceeds, the same output as without one.
- **That large plain views of one nested layout get decided.** The proved bound is far too loose to
  show it. 20,000 generated pairs, with up to 6 axes, each get the right answer within 100 steps.
- **The exact number of steps** that a search takes, the default limit of 100,000, and the speed.
  Plans of 300,000 jobs or more, with drawn cuts and drawn uses, each have to end within 30 seconds.

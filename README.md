# overlap

Decides whether strided views of one buffer share a byte, without listing their addresses, and
arranges the jobs that read and write those views into batches that can run at once.

Build it with `stet build`, which writes tmp/main.

## Planning jobs

    $ tmp/main plan - <<END
    view even  start=0  time=100*1024 antenna=64*16 byte=8*1
    view odd   start=8  time=100*1024 antenna=64*16 byte=8*1
    view third start=24 time=100*1024 byte=8*1
    job fill_even writes=even
    job fill_odd  writes=odd
    job flag      reads=third writes=third
    END
    clash at byte 24: odd[time=0, antenna=1, byte=0] and third[time=0, byte=0]

    batch 1
      fill_even
      fill_odd
    batch 2
      flag (reads third after fill_odd writes odd)

`plan FILE` prints a clash for each two views that touch, where one job writes one of them and
another job uses the other. Then come the batches. Run each batch's jobs together, once the batch
before has ended. A job that has to wait gives one reason why.

## Comparing views

    $ tmp/main compare examples/telescope.txt core outer hydrogen
    apart: core and outer
    clash at byte 1382400: core[time=0, channel=2700, antenna=0, byte=0] and hydrogen[time=0, channel=0, antenna=0, byte=0]
    clash at byte 1382784: outer[time=0, channel=2700, antenna=0, byte=0] and hydrogen[time=0, channel=0, antenna=48, byte=0]

`compare FILE [VIEWS...]` tries each pair of the named views, or of all of them, and ignores the jobs.

## The input

- `view NAME start=BYTE DIMENSION=COUNT*STEP ...` declares a view. Its indexes run from 0 to
  COUNT - 1, and reach the byte `start + index * STEP + ...`. A step may be negative or 0.
- **Indexes reach one byte.** For 8-byte elements, add the dimension `byte=8*1`.
- `job NAME reads=VIEW,... writes=VIEW,...` declares a job, below the views that it uses. List the
  jobs in the order in which they'd run one at a time.
- `#` starts a comment. A FILE of `-` is standard input.

## The work limit and exit codes

`--work-limit N` gives each pair of views N steps: 100,000 by default, or about 10 ms. Slices of one
array usually take a few dozen. A pair that needs more is printed as `undecided`, and is treated as
clashing. Views are compared in pairs, so 4,096 interleaved views take a second or two.

The exit code is 0 for success, 1 if `compare` finds a pair that clashes or is undecided, 2 for a
mistake in the input or the command line, and 3 if the output couldn't be written.

## What's proved, and what isn't

Proved, for any views, jobs and work limit:

- Two views that are called apart share no byte.
- If two jobs share a byte and either writes it, the one that's listed first gets an earlier batch.
  They keep their order across an undecided pair too.
- Every job gets one batch, the earliest that the plan's clashes and undecided pairs allow.
- Making a plan always ends.

Checked on every call: a clash's indexes are within both views, and reach the byte that it names.
If they weren't, the program would stop with a panic and not print that clash.

Only tested: that pairs get decided at all, and within the work limit; that the plan lists no clash
that no two jobs care about; that no arithmetic overflows, which would also be a panic; and reading
the input and printing the results. The tests compare the answers with a model that lists every byte.

# overlap

This command is for people who run many jobs on one huge buffer, and need to know which of them can
safely run at the same time. The compute nodes of a radio telescope have that problem. They divide
hundreds of gigabytes of samples by time, channel and antenna, so the parts that two jobs use are
often interleaved, and are far too large to check byte by byte.

You describe the buffer and the jobs in a text file. A **view** is a named set of the buffer's
bytes, and is usually an **array** or a **slice** of one. A **job** is a named piece of work that
reads some views and writes some. Two views **clash** if they share a byte. The command finds the
clashes by arithmetic, and arranges the jobs into **batches**, whose jobs can run at once. It
doesn't run the jobs, or touch the buffer.

Its main promise is proved: if two jobs share a byte and either one writes it, they keep their
order. Reading the file, printing the answer and the speed are only tested. [What's proved, and what
isn't](#whats-proved-and-what-isnt) has the details.

## Planning jobs

Build the command with `stet build`, which writes tmp/main. Then give `plan` a file, or `-` for
standard input. This input has an array of 8-byte elements, for 100 times and 64 antennas. Its
slices are antennas 0 to 47, antennas 48 to 63, and antenna 50 alone.

    $ tmp/main plan - <<END
    array vis start=0 element=8 time=100 antenna=64
    slice core  of=vis antenna=:48
    slice outer of=vis antenna=48:
    slice dish  of=vis antenna=50
    job fill_core  writes=core
    job fill_outer writes=outer
    job plot       reads=dish
    END
    clash at byte 400: outer[time=0, antenna=2, byte=0] and dish[time=0, antenna=0, byte=0]; they share vis[time=0:100, antenna=50]

    batch 1
      fill_core
      fill_outer
    batch 2
      plot (reads dish after fill_outer writes outer)

The plan begins with a clash for each two views that share a byte, where one job writes one of them
and another job uses the other. A clash names one such byte, and the indexes that reach it. Those
are counted within each view, so the array's antenna 50 is antenna 2 of `outer`. The index `byte`
counts within an element.

Then come the batches. Run each batch's jobs together, once the batch before has ended. A job that
has to wait gives one reason why. For a plan of a telescope's size, run
`tmp/main plan examples/telescope.txt`.

## The input

Each line declares one view or one job. Use arrays and slices where you can. They work out the
steps in bytes for you, and comparing an array or its slices with each other never runs into
[the work limit](#the-work-limit).

- `array NAME start=BYTE element=SIZE AXIS=COUNT ...` declares an array of SIZE-byte elements, with
  at least one axis, and none named `byte`. An axis's step is the distance in bytes from one of its
  indexes to the next. The last axis's step is SIZE, and each other's is the next one's count times
  its step. `AXIS=COUNT*STEP` gives a larger step, for padding.
- `slice NAME of=PARENT AXIS=PICK ...` takes a slice of an array or a slice above it. PICK is
  `INDEX`, `FROM:TO` or `FROM:TO:EVERY`, counted from 0 within the parent, and stops below TO. FROM
  is 0 if it's left out, and TO is the parent's count. An axis that isn't named is taken whole.
  Nothing is clamped or wrapped, so a pick that's negative or runs past the parent is refused.
- `view NAME start=BYTE DIMENSION=COUNT*STEP ...` declares a [plain view](#plain-views), whose steps
  you give yourself.
- `job NAME reads=VIEW,... writes=VIEW,...` declares a job, below the views that it uses. List the
  jobs in the order in which they'd run one at a time.
- `#` starts a comment, at the start of a line or after a space.

## Limiting a batch's size

    $ tmp/main plan --batch-size 2 - <<END
    array x start=0 element=8 i=4
    array y start=32 element=8 i=4
    job look reads=y
    job plot reads=y
    job fill writes=x
    job sum  reads=x
    END
    clash at byte 0: x[i=0, byte=0] and x[i=0, byte=0]; they share x[i=0:4]

    batch 1
      look
      plot
    batch 2
      fill (batch 1 is full)
    batch 3
      sum (reads x after fill writes x)

With `--batch-size N`, where N is at least 1, no batch has more than N jobs. Jobs take their places
in the order in which they're listed. Each goes in the earliest batch that its clashes allow, given
where the jobs before it went. If that's full, it moves to the first later one with room, and says
that the batch just before its own is full. The plan needn't have the fewest batches, and takes
about as long to make with any N.

## Comparing views

`compare FILE [VIEWS...]` ignores the jobs, and says of each pair of the named views whether they
clash or are apart.

    $ tmp/main compare examples/telescope.txt core outer hydrogen
    apart: core and outer
    clash at byte 1382400: core[time=0, channel=2700, antenna=0, byte=0] and hydrogen[time=0, channel=0, antenna=0, byte=0]; they share vis[time=0:100000, channel=2700:2740, antenna=0:48]
    clash at byte 1382784: outer[time=0, channel=2700, antenna=0, byte=0] and hydrogen[time=0, channel=0, antenna=48, byte=0]; they share vis[time=0:100000, channel=2700:2740, antenna=48:64]

Put `--` before the names if one may start with `-`, or a view named `-h` would just print the help.

With no names, it compares all the views, but skips each pair in which one was sliced from the
other, at any depth. Named views are all compared, and `plan` makes no such exception.

    $ tmp/main compare - <<END
    array vis start=0 element=8 time=100000 channel=4096 antenna=64
    slice core     of=vis antenna=:48
    slice outer    of=vis antenna=48::2
    slice hydrogen of=outer channel=2700:2740 time=5
    slice early    of=vis time=:10 antenna=60:
    END
    apart: core and outer
    apart: core and hydrogen
    apart: core and early
    clash at byte 480: outer[time=0, channel=0, antenna=6, byte=0] and early[time=0, channel=0, antenna=0, byte=0]; they share vis[time=0:10, channel=0:4096, antenna=60:63:2]
    clash at byte 11868640: hydrogen[time=0, channel=0, antenna=6, byte=0] and early[time=5, channel=2700, antenna=0, byte=0]; they share vis[time=5, channel=2700:2740, antenna=60:63:2]

The clash of two views of one array names the lowest byte that they share, and then all the elements
that they share, in the array's own indexes.

## Plain views

A plain view describes bytes that no slice can, such as this diagonal, which goes on by a row and an
element, or 40 bytes, at each step.

    $ tmp/main compare - <<END
    array grid start=0 element=8 row=4 column=4
    slice last of=grid column=3
    view diagonal start=0 i=4*40 byte=8*1
    END
    clash at byte 0: grid[row=0, column=0, byte=0] and diagonal[i=0, byte=0]
    clash at byte 120: last[row=3, column=0, byte=0] and diagonal[i=3, byte=0]

Each dimension's index runs from 0 to COUNT - 1, and the indexes reach the byte
`start + index * STEP + ...`. A step may be negative or 0.

**A plain view's indexes reach one byte.** For 8-byte elements, add the dimension `byte=8*1`. An
array or a slice does that for you, since its dimensions are the array's axes and then `byte`.

## The work limit

Two views of one array are always decided, whatever the work limit. Any other pair may take a
search for a shared byte, even two arrays with the same start and axes.

`--work-limit N` gives each search N steps. The default is 100,000, which takes about 10 ms, and
plain views with nested steps usually need a few dozen. A pair that needs more than the limit is
printed as `undecided`, and is treated as clashing.

## Time and memory

A plan of 400,000 jobs takes a second or two, if it has about that many clashes or fewer. That holds
for views in separate ranges of the buffer, for views of any kind that are only read, however they
overlap, and for an array that's sliced into indexes or unbroken ranges, along any of its axes.
Slicing it unevenly along three axes at once can take 5 to 10 seconds.

`plan` still has to try a written view against each used view whose range meets its own, from lowest
byte to highest, unless they're of one array and one ends before the other begins on some axis. So
for these inputs, the time grows with the square of the number of views, even if nothing clashes:

- **Interleaved plain views that are written,** such as one for each channel: a second or two for
  4,096, and about 25 seconds for 16,384. Declare them as slices of one array instead.
- **Many written slices that are interleaved with many plain views,** or with many slices of another
  array over the same memory, even if those are only read.
- **Written slices that only an EVERY keeps apart from the rest,** such as `i=0::16384`,
  `i=1::16384` and so on: about 5 seconds for those 16,384.
- **One job that writes many views that overlap its other views:** about 2 seconds for 30,000.

Memory and output both grow in step with the number of clashes, by about 140 bytes for each, or more
with more axes or longer names. Writing each of 4,096 channels and then reading each of 1,000 times
makes 4,096,000 clashes, which take about 580 MB of memory and print 560 MB. With 100,000 times, it
would be nearly 60 GB of each.

## Exit codes

| Code | Meaning |
|-|-|
| 0 | Success. |
| 1 | `compare` found a pair that clashes or is undecided. |
| 2 | There's a mistake in the input or the command line. |
| 3 | The output couldn't be written. That includes the help. |
| 102 | Memory ran out. A plan is made whole before it's printed, so there's usually no output. |
| 141 | A pipe's reader went away, as with `\| head`. The command ends quietly. |

## What's proved, and what isn't

In short, the comparing and the planning are proved right, for views and jobs of any size. Views
that are called apart share no byte, every clash is real, and two jobs keep their order if one
writes a byte that the other uses. A search that runs out of steps can make a job wait for no
reason, but never lets it run too early. No input crashes the program, unless memory runs out.
Reading the input, printing the answers and the speed are only tested. The details follow.

These are proved of comparing two views, for any views and work limit:

- Two views that are called apart share no byte.
- A clash's indexes are within both views, and reach the byte that it names.
- The search ends within the limit, however large the views are. With a limit of N, it solves at
  most N equations in two unknowns, and its recursion makes at most N + 1 calls. The time that each
  of those takes, and the sorting of the dimensions beforehand, aren't part of that bound. Two views
  of one array aren't searched, and take at most one such equation for each dimension instead.
- A pair with up to 1,000 dimensions in all is decided if the limit is high enough. For n of them,
  from 2 up, with counts of at most c, 2n(c + 1)^(n - 2) steps will do. So the default decides any
  two views of one dimension each, and two views of two dimensions each if no count is over 110.
  `byte` counts as a dimension, so an array with one axis has two.
- `compare` only exits with 0 if no two of the views that it picked share a byte. If no view is
  named, that leaves out the pairs in which one was sliced from the other.

These are proved of arrays and slices, of any size:

- An array that's accepted has the counts and steps that its declaration calls for, and lies within
  the buffer. No two of its elements share a byte.
- A pick is accepted just when it lies within its parent's count. It keeps exactly the parent's
  indexes at the positions that it names, and leaves the other axes as they were.
- An array or a slice covers every byte of the elements that it picks, and no other byte.
- Two views of one array are never undecided, and their clash is at the lowest byte that they share.
  The elements that are worked out for `they share` are exactly those that are in both.

These are proved of a plan, for views of any kind, and any jobs, work limit and batch size:

- If two jobs share a byte and either writes it, the one that's listed first gets an earlier batch.
  They keep their order across each pair that the plan lists as undecided, too.
- Every job gets one batch. Given where the jobs before it went, it's the first that has room and
  that the plan's clashes and undecided pairs allow.
- No batch is empty, or has more jobs than the batch size.
- If a job moved for lack of room, the batch just before its own is exactly full. With no batch
  size, no job moves.
- Any other job that waits is given a reason: an earlier job in the batch just before, and a view
  that each of the two uses. The plan lists those views as clashing or undecided, and at least one
  of the two jobs writes its view.
- A plan only lists a pair of views if one job writes one and another job uses the other. It lists
  every such pair that comparing doesn't find apart, once, in the views' order, with the clash or
  the `undecided` that comparing them gives.
- Making a plan always ends. How long it takes isn't proved.

It's proved of the whole program that no input makes it panic, so no arithmetic overflows and no
index is out of range. It can still run out of memory. No rule above rests on a check at run time.
The proofs take the standard library's claims as given.

The proofs start from the views, jobs and options that were read, and stop before the results become
text. These are only tested:

- **That the batch size and work limit that you give are the ones that get used,** and that a bad
  one is refused.
- **Reading the input,** picking the views that `compare` names, and recording which view was
  sliced from which. Generated views and jobs are written as text, and have to read back the same,
  and generated arrays and slices have to cover the bytes that a model lists. With a stray character
  in a word, or an odd line ending, an input of plain views has to be refused or be read whole.
- **That every valid array is accepted,** up to the buffer's last byte.
- **Printing, and the exit codes otherwise.** Generated text goes through the whole command. Every
  clash, `they share`, skipped pair, batch, reason and exit code is checked against a model that
  lists every byte.
- **Which reason a job gives,** if it has several. The same model picks the one to expect.
- **That a batch size changes nothing else.** At each size, a generated plan has to print the same
  clash and undecided lines, and at a size that no batch exceeds, the same output as without one.
- **That large plain views of one nested layout get decided.** The proved bound is far too loose to
  show it. 20,000 generated pairs, with up to 6 axes, each get the right answer within 100 steps.
- **The exact number of steps** that a search takes, the default limit of 100,000, and the speed.
  Plans of 300,000 jobs or more, with random slices and uses, each have to end within 30 seconds.

## Where the tests are

`stet prove --thorough` checks the proofs, and `stet test --thorough --scripts` runs all the tests.

- A module's own tests are beside it in src/. The files model.tests, listed.tests, nested.tests and
  printed.tests have the slow models and the generators that other tests share.
- src/end_to_end/ runs whole commands on a simulated machine, with a file for each subject.
  src/main.tests has its helpers, and the tests of the command line itself.
- The scripts in test/ run the built program, and share helpers.sh. exit_codes.sh uses real files
  and streams, and edges.sh checks the answers at the program's limits.
- Each test/speed_*.sh holds one shape of large input to a time limit. The shapes are views in
  separate ranges, views whose ranges meet, views that many jobs share, deep chains of slices, and
  batch sizes. A script whose name ends with `_drawn` makes its shape from random seeds.

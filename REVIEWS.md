# Reviews

## 2027-01-07, of commit 4ff437b

One bug, of speed. No wrong answer and no panic turned up.

### Bug: `plan` takes minutes when many jobs use an array that was written a slice at a time

Each of 200,000 times is written by one job, and then 200,000 jobs read the whole array:

    awk 'BEGIN {
      n = 200000
      print "array gains start=0 element=8 time=" n " antenna=64"
      for (t = 0; t < n; t++) print "slice g" t " of=gains time=" t "\njob solve" t " writes=g" t
      for (t = 0; t < n; t++) print "job apply" t " reads=gains"
    }' > gains.txt
    tmp/main plan gains.txt > plan.txt

- **The right answer** is 200,000 clashes and two batches, in a second or two. The ticket expects
  plans of 400,000 jobs, and README.md gives about a second for 400,000 views of separate times. Its
  warning about interleaved views doesn't apply, since no slice's range meets another's. If just one
  job reads `gains`, and each `apply` job reads its own slice, the plan has as many jobs and twice
  as many clashes, and takes 1.0 s.
- **The program** printed those clashes and batches after 102 s. The time grows with the square of
  n: 2 s for 25,000, 7 s for 50,000, and 24 s for the telescope's own 100,000 times.

### For the owner to decide

README.md or NOTES.md names each of these, so they aren't counted as bugs.

- **Interleaved views are slow even if no job writes them.** A slice for each antenna of each
  channel (64 x 4,096), each read by one job, took 102 s to come out as one batch with no clashes.
  Written ones are slower still: 16,384 channels took 12 s as slices, and 22 s as plain views.
- **A plain view without `byte=` can be called apart from one that its elements overlap.**
  `view a start=0 t=4*8` and `view b start=4 t=4*8` are `apart`, which is wrong for a user who
  meant 8-byte elements. There's no warning.
- **A job's name followed by a word like `#1` hides what the job uses.** The rest of
  `job x #1 writes=a` is a comment, so x shares a batch with another writer of `a`.
- **With `--batch-size`, a job follows the batch that an earlier one moved to,** and not "the batch
  that it gets today". That's NOTES.md's open question. The program's reading is the one that keeps
  clashing jobs in order, as SPEC.md requires.

### What was tried

- About 20,000 generated inputs of views, arrays, slices and jobs, against a separate model that
  lists every byte. They had negative and zero steps, empty views, padding, odd names, addresses
  near 2^62, low work limits and several batch sizes. Every clash, `they share`, skipped pair,
  batch, reason and exit code agreed.
- 38,000 pairs of strided slices of two telescope-sized arrays over the same memory, with known
  answers. All were decided rightly. Hard pairs of up to 1,200 dimensions gave up in about 10 ms.
- 400,000 jobs at batch sizes from 1 to 400,000, which all took as long as with no option.
- Odd, repeated and misplaced `--batch-size` values, the largest counts and steps, Unicode spaces,
  odd line endings, and the examples in README.md and the ticket.
- The same input twice, a link, a pipe, a folder, the program's own output as its input, and a full
  or closed output. A file that's cut short within a view's name, as from `reads=t12` to
  `reads=t1`, is planned as it stands if both views exist. The format has no way to tell.

## 2027-01-07, of commit 5aced40

A second review of the same code, which looked where the first didn't. One more bug, of speed. No
wrong answer and no panic turned up. The first review's bug is still there (6 s at 50,000).

### Bug: `plan` takes minutes when jobs read overlapping slices that no job writes

Each of 400,000 jobs averages all the times so far, and writes one element of another array:

    awk 'BEGIN {
      n = 400000
      print "array mean start=0 element=8 time=" n
      print "array power start=" 8 * n " element=8 time=" n
      for (t = 0; t < n; t++) {
        print "slice past" t " of=power time=:" t + 1
        print "slice m" t " of=mean time=" t
        print "job average" t " reads=past" t " writes=m" t
      }
    }' > means.txt
    tmp/main plan means.txt > plan.txt

- **The right answer** is one batch and no clashes, in a second or two. Nothing writes `power`, no
  written slice's range meets another's, and the ticket expects plans of 400,000 jobs. If each job
  reads all of `power` instead, the same plan comes out in 1.3 s.
- **The program** printed that plan after 274 s. It took 4 s for 50,000 jobs, and 18 s for 100,000.
  If each job declares its own slice for the same 512 bytes of a table, 400,000 jobs take 234 s,
  against 1.5 s when they share one name for it.

This is like the first review's interleaved views that are only read, which it left to the owner.
It's counted here because each of these slices is one unbroken run of bytes. README.md says that
`plan` pairs views whose ranges meet, but only warns that interleaved ones are slow.

### For the owner to decide

README.md or SPEC.md allows each of these, so they aren't counted as bugs.

- **Writing each channel and then reading each time gives a plan that's too large to make.** Each
  channel clashes with each time. With 4,096 channels and 4,000 times, `plan` took 20 s and 2.9 GB
  of memory, and printed 2.8 GB of clashes ahead of the batches. At that rate, the telescope's
  100,000 times would need about 70 GB of each. There's no way to ask for the batches alone. Held to
  500 MB, the program printed no plan and exited with 102, which README.md doesn't list.
- **The default work limit leaves a few ordinary pairs undecided,** so a job can wait for no reason.
  That was 79 of 728,000 pairs of slices, of arrays that lay out the same memory in different ways.
  Here `compare FILE x y` is undecided, and says `apart` with `--work-limit 1000000`:

      array a start=0 element=8 time=100000 antenna=64 channel=4096
      array b start=0 element=8 channel=4096 antenna=64 time=100000
      slice x of=a antenna=0::2 channel=3205:3960
      slice y of=b channel=13::16 antenna=1::5 time=41649:43471

### What was tried

- Plain views that don't nest: transposed, skewed as for dedispersion, diagonal, tiled, reversed,
  sliding windows and FFT butterflies. 61,000 pairs in a 2 MB buffer all agreed with a bitmap of
  their bytes. Of 245,000 at the telescope's size, every clash's indexes were right, and 0.6% were
  undecided, nearly all with a skewed view. Those called apart weren't checked at that size.
- Plans of up to 20,000 views and 70,000 jobs, at six batch sizes, against a separate model. The
  batches, the order within them and the kind of each reason agreed, also with names of 200 KB.
- The speed of stencils, ring buffers, long chains of jobs, a job with 200,000 views, 400,000 arrays
  and 2 million jobs. None took over 3 s. `compare` took 27 s to skip every pair of a chain of
  slices 100,000 deep, which no real user is likely to have.
- Input of over 4 GB, a terminal that hangs up, sockets, slow and non-blocking pipes, signals during
  a read or a write, a limit on the output's size, and 1,500 dimensions on a 256 KB stack.
- Files and views named like commands or options, a file name that isn't UTF-8, a view named twice,
  malformed picks and numbers, NUL bytes, and a byte order mark in the middle of a file.

# Reviews

## 2027-01-07, of commit 4ff437b

One bug, of speed. No wrong answer and no panic turned up.

### Bug: `plan` takes minutes when many jobs use an array that was written a slice at a time

Each of 200,000 times is written by one job, and then 200,000 jobs read the whole array:

    awk 'BEGIN {
      n = 200000
      print "array gains start=0 element=8 time=" n " antenna=64"
      for (t = 0; t < n; t++) print "slice g" t " of=gains time=" t "\njob solve" t " writes=g" t
      for (t = 0; t < n; t++) print "job apply" t " reads=gains"
    }' > gains.txt
    tmp/main plan gains.txt > plan.txt

- **The right answer** is 200,000 clashes and two batches, in a second or two. The ticket expects
  plans of 400,000 jobs, and README.md gives about a second for 400,000 views of separate times. Its
  warning about interleaved views doesn't apply, since no slice's range meets another's. If just one
  job reads `gains`, and each `apply` job reads its own slice, the plan has as many jobs and twice
  as many clashes, and takes 1.0 s.
- **The program** printed those clashes and batches after 102 s. The time grows with the square of
  n: 2 s for 25,000, 7 s for 50,000, and 24 s for the telescope's own 100,000 times.

### For the owner to decide

README.md or NOTES.md names each of these, so they aren't counted as bugs.

- **Interleaved views are slow even if no job writes them.** A slice for each antenna of each
  channel (64 x 4,096), each read by one job, took 102 s to come out as one batch with no clashes.
  Written ones are slower still: 16,384 channels took 12 s as slices, and 22 s as plain views.
- **A plain view without `byte=` can be called apart from one that its elements overlap.**
  `view a start=0 t=4*8` and `view b start=4 t=4*8` are `apart`, which is wrong for a user who
  meant 8-byte elements. There's no warning.
- **A job's name followed by a word like `#1` hides what the job uses.** The rest of
  `job x #1 writes=a` is a comment, so x shares a batch with another writer of `a`.
- **With `--batch-size`, a job follows the batch that an earlier one moved to,** and not "the batch
  that it gets today". That's NOTES.md's open question. The program's reading is the one that keeps
  clashing jobs in order, as SPEC.md requires.

### What was tried

- About 20,000 generated inputs of views, arrays, slices and jobs, against a separate model that
  lists every byte. They had negative and zero steps, empty views, padding, odd names, addresses
  near 2^62, low work limits and several batch sizes. Every clash, `they share`, skipped pair,
  batch, reason and exit code agreed.
- 38,000 pairs of strided slices of two telescope-sized arrays over the same memory, with known
  answers. All were decided rightly. Hard pairs of up to 1,200 dimensions gave up in about 10 ms.
- 400,000 jobs at batch sizes from 1 to 400,000, which all took as long as with no option.
- Odd, repeated and misplaced `--batch-size` values, the largest counts and steps, Unicode spaces,
  odd line endings, and the examples in README.md and the ticket.
- The same input twice, a link, a pipe, a folder, the program's own output as its input, and a full
  or closed output. A file that's cut short within a view's name, as from `reads=t12` to
  `reads=t1`, is planned as it stands if both views exist. The format has no way to tell.

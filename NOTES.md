# Notes

## Rules that must always hold
1. Two views are never called apart if they share a byte.
2. Every clash names indexes, within both views' counts, that reach the same byte.
3. A pair that's left undecided at the work limit is treated as clashing.
4. If two jobs share a byte and either one writes it, the one that was listed first runs in an
   earlier batch, whichever kinds of view they use.
5. Every job is in exactly one batch. It's the earliest that the clashes allow, given where the jobs
   before it went, and in which those jobs have left room.
6. The search for one pair ends within the work limit, however large the views are.
7. An array or a slice covers every byte of the elements that it picks, and no other byte.
8. Two views of one array are never undecided, and `they share` names exactly the elements that are
   in both.
9. No batch is empty. With `--batch-size N`, none has more than N jobs, and one that's called full
   has exactly N.

## Other rules

### Reading the input
- The input has to be UTF-8, even in comments. A byte order mark at its start is skipped.
- Lines end with LF or CR LF. Any other line ending within a line, such as a lone CR, is refused,
  even in a comment.
- The first mistake in the input is reported with its line, and nothing else is printed.
- A name has no spaces or control characters, and none of `#=,[]*;`. No two views, no two jobs and
  no two dimensions or axes of a view may have the same name. A `#` inside a name, or any other
  word, is refused and doesn't start a comment.
- Bytes are numbered from 0 to 2^62 - 1, and a view or an array that reaches outside those is
  refused. Padding after an array's last element isn't reached, and nor is the step of an axis
  whose count is 1, so either may go past the end. A plain view's step is at most 2^62 - 1 in either
  direction. Every other number, in the input or on the command line, is at most 2^63 - 1.
- An array's `start=` and `element=`, and a slice's `of=`, come right after the name, in that order.
  Any later word is an axis, even one that's named `start`, `element` or `of`.
- A slice may name no axis, and is then all of its parent. It can't pick from `byte`.
- Only FROM and TO may be left out of a pick, so `1:5:` and `::` are refused.
- A view with a count of 0 is empty and touches nothing. An empty slice keeps the counts of its
  other axes, and can be sliced again. A view with no dimensions is a single byte.
- A job may leave out `reads=` and `writes=`, or repeat them.

### Comparing views
- `compare` goes by `of=` to skip a pair, so it doesn't skip a slice that only lies within another.
- A clash names one shared byte, which needn't be the lowest unless the views are of one array.
- Views that are empty, that start at the same byte or whose ranges don't meet take no steps, so
  they're decided even with `--work-limit 0`.
- A search that would go over 1,000 levels deep is undecided, whatever the work limit. That takes
  two views with over 1,000 dimensions between them.

### Planning jobs
- A job never clashes with itself, even if its own views overlap or a view reaches a byte twice.
- Two jobs that use the same view can clash over it, and the clash then names that view twice.
- A batch lists its jobs in their original order. With no jobs, `plan` prints nothing.
- A job that waits, and didn't itself move for lack of room, gives a clash as its reason, even if
  the batch before its own is full. Of its clashes with that batch, it gives the one for the view
  that comes first on its own line, then for the other view that was declared first, and then for
  the job that was listed first. If that job names the other view twice, the first use that clashes
  is given.
- `--batch-size` belongs to `plan`, so it comes after that word.

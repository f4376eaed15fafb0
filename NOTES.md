# Notes

## Open questions
- **How wide is an element?** SPEC.md gives a view a start, counts and steps, but no element size.
  So each set of indexes reaches exactly one byte, and a wider element is one more dimension, as in
  `byte=8*1`. Someone who leaves that out is only told about each element's first byte.
- **How large can the buffer be?** SPEC.md only says "huge". Bytes are numbered from 0 to 2^62 - 1,
  and a view that reaches outside those is refused.
- **How many interleaved views can there be?** SPEC.md gives no number. `plan` compares every two
  views whose ranges meet, if one is written. That takes about 20 seconds for 16,384 interleaved
  views, so one for each of 64 antennas in each of 4,096 channels would take some 90 minutes. If
  that's a real input, the views could be sorted by where they lie within a step that they share,
  too. That would also decide some pairs that a low work limit now leaves undecided.

## Rules that must always hold
1. Two views are never called apart if they share a byte.
2. Every clash names indexes, within both views' counts, that reach the same byte.
3. A pair that's left undecided at the work limit is treated as clashing.
4. If two jobs share a byte and either one writes it, the one that was listed first runs in an
   earlier batch.
5. Every job is in exactly one batch, and it's the earliest that the clashes allow.
6. The search for one pair ends within the work limit, however large the views are.

## Other rules
- A view with a count of 0 is empty and touches nothing. One with no dimensions is a single byte.
- A job never clashes with itself, even if its own views overlap or a view reaches a byte twice.
- Two jobs that use the same view can clash over it, and the clash then names that view twice.
- A clash names one shared byte, which isn't always the lowest. It's printed once for a pair of
  views, however many jobs use them, in the order in which the views were declared.
- A batch lists its jobs in their original order. With no jobs, `plan` prints nothing.
- Views that are empty, that start at the same byte or whose ranges don't meet take no steps, so
  they're decided even with `--work-limit 0`.
- A search that would go over 1,000 levels deep is undecided, whatever the work limit. That takes
  two views with over 1,000 dimensions between them.
- No two views, no two jobs and no two dimensions of a view may have the same name. A name has no
  spaces or control characters, and none of `#=,[]*;`.
- A job may leave out `reads=` and `writes=`, or repeat them.
- A `#` inside a word doesn't start a comment, so `byte=8*1#note` is refused.
- The input has to be UTF-8, even in comments. A byte order mark at its start is skipped.
- Lines end with LF or CR LF. Any other line ending within a line, such as a lone CR, is refused,
  even in a comment.
- The first mistake in the input is reported with its line, and nothing else is printed.

# Notes

## Open questions
- **How wide is an element?** SPEC.md gives a view a start, counts and steps, but no element size.
  So each set of indexes reaches exactly one byte, and a wider element is one more dimension, as in
  `byte=8*1`. Someone who leaves that out is only told about each element's first byte.
- **How large can the buffer be?** SPEC.md only says "huge". Bytes are numbered from 0 to 2^62 - 1,
  and a view that reaches outside those is refused.

## Rules that must always hold
1. Two views are never called apart if they share a byte.
2. Every clash names indexes, within both views' counts, that reach the same byte.
3. A pair that's left undecided at the work limit is treated as clashing.
4. If two jobs share a byte and either one writes it, the one that was listed first runs in an
   earlier batch.
5. Every job is in exactly one batch, and it's the earliest that the clashes allow.
6. The search for one pair ends within the work limit, however large the views are.

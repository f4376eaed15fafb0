// The pairs of views that `compare` tries. Views are given by their positions in the list of views.
import ./views { Verdict, View, are_apart, compare }

spec fn are_apart_at(views: [View], first: Size, second: Size) -> Bool {
  max(first, second) < views.size and are_apart(views[first], views[second])
}

// The chosen view at `inner` was sliced from the one at `outer`, at any depth. `parents` has the
// position of each one's parent, which comes before it. Any past the end of that list have none.
pub spec fn is_slice_of(parents: [Size?], inner: Int, outer: Int) -> Bool {
  decreases max(inner, 0)

  0 <= inner < parents.size
    and parents[inner] is some(parent)
    and parent < inner
    and (parent == outer or is_slice_of(parents, parent, outer))
}

// Each of the first `count` chosen views is apart from all that were chosen after it, other than
// those that were sliced from it.
pub spec fn are_all_apart(views: [View], ids: [Size], parents: [Size?], count: Int) -> Bool {
  count <= ids.size and every i in 0..count, j in i + 1..ids.size {
    is_slice_of(parents, j, i) or are_apart_at(views, ids[i], ids[j])
  }
}

// Marks those that were sliced from `outer`. It takes one pass, however deep the slices go.
fn slices_of(parents: [Size?], outer: Size) -> List<Bool> {
  claim result.size == parents.size
  claim every inner, is_slice in result { is_slice == is_slice_of(parents, inner, outer) }

  var marks = List<Bool>()
  for inner, link in parents {
    marks.push(link is some(parent) and parent < inner and (parent == outer or marks[parent]))
  }

  marks
}

// Passes each pair and its verdict to `handle`, and returns whether they're all apart. It skips a
// pair if `parents` says that one was sliced from the other.
pub fn compare_pairs<E>(
  views: [View],
  ids: [Size],
  parents: [Size?],
  work_limit: Int,
  handle: fn(View, View, Verdict) fails E,
) -> Bool {
  proved require every id in ids { id < views.size }
  claim if succeeds and result { are_all_apart(views, ids, parents, ids.size) }

  var is_clear = true
  for one in 0..ids.size {
    is_slice = slices_of(parents, one)
    for other in one + 1..ids.size {
      invariant if is_clear { are_all_apart(views, ids, parents, one) }
      invariant if is_clear {
        every j in one + 1..other {
          is_slice_of(parents, j, one) or are_apart_at(views, ids[one], ids[j])
        }
      }

      if is_slice.get(other) == true { continue }

      first = views[ids[one]]
      second = views[ids[other]]
      verdict = compare(first, second, work_limit)
      if verdict is not :apart { is_clear = false }
      handle(first, second, verdict)
    }
  }

  is_clear
}

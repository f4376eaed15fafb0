// The pairs of views that `compare` tries. Views are given by their positions in the list of views.
import ./views { Verdict, View, are_apart, compare }

// With no names, it tries each pair of views unless one was sliced from the other. `parents` has
// each view's parent, which comes before it. Named views are all compared, in the order given.
pub type Choice = all(parents: [Size?]) | named(ids: List<Size>)

pub spec fn Choice.is_of(self, views: [View]) -> Bool {
  match self {
    :all(parents) => parents.size == views.size
    :named(ids) => every id in ids { id < views.size }
  }
}

// No pair that's chosen shares a byte.
pub spec fn Choice.is_clear(self, views: [View]) -> Bool {
  match self {
    :all(parents) => every outer in 0..views.size, inner in outer + 1..views.size {
      is_slice_of(parents, inner, outer) or are_apart(views[outer], views[inner])
    }
    :named(ids) => every i in 0..ids.size, j in i + 1..ids.size {
      are_apart_at(views, ids[i], ids[j])
    }
  }
}

spec fn are_apart_at(views: [View], first: Size, second: Size) -> Bool {
  max(first, second) < views.size and are_apart(views[first], views[second])
}

// The view `inner` was sliced from the view `outer`, at any depth.
spec fn is_slice_of(parents: [Size?], inner: Int, outer: Int) -> Bool {
  decreases max(inner, 0)

  0 <= inner < parents.size
    and parents[inner] is some(parent)
    and parent < inner
    and (parent == outer or is_slice_of(parents, parent, outer))
}

// Marks the views that were sliced from `outer`. It takes one pass, however deep the slices go.
fn slices_of(parents: [Size?], outer: Size) -> List<Bool> {
  claim result.size == parents.size
  claim every inner, is_slice in result { is_slice == is_slice_of(parents, inner, outer) }

  var marks = List<Bool>()
  marks.reserve(parents.size)
  for inner, link in parents {
    marks.push(link is some(parent) and parent < inner and (parent == outer or marks[parent]))
  }

  marks
}

// Passes the two views and their verdict to `handle`, and returns whether they're apart.
fn compare_pair<E>(
  first: View,
  second: View,
  work_limit: Int,
  handle: fn(View, View, Verdict) fails E,
) -> Bool {
  claim if succeeds and result { are_apart(first, second) }

  verdict = compare(first, second, work_limit)
  handle(first, second, verdict)
  verdict is :apart
}

// Passes each chosen pair and its verdict to `handle`, and returns whether they're all apart.
pub fn compare_pairs<E>(
  views: [View],
  choice: Choice,
  work_limit: Int,
  handle: fn(View, View, Verdict) fails E,
) -> Bool {
  proved require choice.is_of(views)
  claim if succeeds and result { choice.is_clear(views) }

  var is_clear = true
  match choice {
    :all(parents) => for outer in 0..views.size {
      is_slice = slices_of(parents, outer)
      for inner in outer + 1..views.size {
        if is_slice[inner] { continue }
        if not compare_pair(views[outer], views[inner], work_limit, handle) { is_clear = false }
      }
    }
    :named(ids) => for i in 0..ids.size {
      for j in i + 1..ids.size {
        if not compare_pair(views[ids[i]], views[ids[j]], work_limit, handle) { is_clear = false }
      }
    }
  }

  is_clear
}

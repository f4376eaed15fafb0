// Compares some of the views in pairs. They're chosen by their positions in the list of views.
import ./views { Verdict, View, are_apart, compare }

spec fn are_apart_at(views: [View], first: Size, second: Size) -> Bool {
  max(first, second) < views.size and are_apart(views[first], views[second])
}

// Each of the first `count` chosen views is apart from all that were chosen after it.
pub spec fn are_all_apart(views: [View], ids: [Size], count: Int) -> Bool {
  count <= ids.size
    and every i in 0..count, j in i + 1..ids.size { are_apart_at(views, ids[i], ids[j]) }
}

// Passes each pair and its verdict to `handle`, and returns whether they're all apart.
pub fn compare_pairs<E>(
  views: [View],
  ids: [Size],
  work_limit: Int,
  handle: fn(View, View, Verdict) fails E,
) -> Bool {
  proved require every id in ids { id < views.size }
  claim if succeeds and result { are_all_apart(views, ids, ids.size) }

  var is_clear = true
  for one in 0..ids.size {
    for other in one + 1..ids.size {
      invariant if is_clear { are_all_apart(views, ids, one) }
      invariant if is_clear {
        every j in one + 1..other { are_apart_at(views, ids[one], ids[j]) }
      }

      first = views[ids[one]]
      second = views[ids[other]]
      verdict = compare(first, second, work_limit)
      if verdict is not :apart { is_clear = false }
      handle(first, second, verdict)
    }
  }

  is_clear
}

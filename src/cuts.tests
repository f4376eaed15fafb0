import random
import ./input
import ./listed { any_listed_views }
import ./model { SmallView, share_a_byte }
import ./ranges { sorted_ranges }
import ./views { compare }

// Returns the ranges in the order in which the views were declared.
fn ranges_of(views: [View]) -> List<Range> {
  sorted_ranges(views, views.map(_ => true)).sorted_by(range => range.view)
}

test "a cut parts the two views that it's for, and only parts views that are apart" (
  seed: u32,
  plain: SmallView,
) {
  var rng = random.new(seed)
  text = any_listed_views(edit rng).map(view => view.line).join("")
  all_views = input.parse(text).views + [plain.view()]
  all_ranges = ranges_of(all_views)
  for one in all_ranges {
    for other in all_ranges {
      cut = cut_between(all_views, one, other) else continue
      expect cut.divide(all_views, [one, other]) is Sides { below: [_], across: [], above: [_] }

      sides = cut.divide(all_views, all_ranges)
      for below in sides.below {
        for above in sides.above {
          expect not share_a_byte(all_views[below.view], all_views[above.view])
          expect compare(all_views[below.view], all_views[above.view], 0) == :apart
        }
      }
    }
  }
}

test "slices whose ranges meet are parted along an axis, unless they're interleaved there too" {
  text = """
    array vis start=0 element=8 time=4 channel=6
    slice low of=vis channel=:3
    slice high of=vis channel=3:
    slice even of=vis channel=::2
    slice odd of=vis channel=1::2
    slice early of=vis time=0
    slice late of=vis time=1:
    """
  all_views = input.parse(text).views
  [vis, low, high, even, odd, early, late] = ranges_of(all_views) else panic("there are seven")
  expect cut_between(all_views, high, low) is some(:after_index(_, 1, 2))
  expect cut_between(all_views, early, late) == :after_byte(47)
  expect cut_between(all_views, even, odd) is none
  expect cut_between(all_views, vis, low) is none
}

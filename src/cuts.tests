import random
import ./input
import ./listed { any_listed_views }
import ./model { SmallView, share_a_byte }
import ./views { compare }

test "a cut parts the two views that it's for, and only parts views that are apart" (
  seed: u32,
  plain: SmallView,
) {
  var rng = random.new(seed)
  text = any_listed_views(edit rng).map(view => view.line).join("")
  all_views = input.parse(text).views + [plain.view()]
  for first in all_views {
    for second in all_views {
      cut = cut_between(first, second) else continue
      expect are_opposite(cut.side_of(first), cut.side_of(second))

      for below in all_views.filter(view => cut.side_of(view) is :below) {
        for above in all_views.filter(view => cut.side_of(view) is :above) {
          expect not share_a_byte(below, above)
          expect compare(below, above, 0) == :apart
        }
      }
    }
  }
}

test "slices whose ranges meet are parted along an axis, unless they're interleaved there too" {
  text = """
    array vis start=0 element=8 time=4 channel=6
    slice low of=vis channel=:3
    slice high of=vis channel=3:
    slice even of=vis channel=::2
    slice odd of=vis channel=1::2
    slice early of=vis time=0
    slice late of=vis time=1:
    """
  [vis, low, high, even, odd, early, late] = input.parse(text).views else panic("there are seven")
  expect cut_between(high, low) is some(:after_index(_, 1, 2))
  expect cut_between(early, late) == :after_byte(47)
  expect cut_between(even, odd) is none
  expect cut_between(vis, low) is none
}

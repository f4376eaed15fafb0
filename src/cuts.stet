// A cut puts many views on one side or the other, so that those on opposite sides needn't be
// compared.
import splitmix
import ./arrays { Array }
import ./ranges { Range, are_ranges_of }
import ./views { View, are_plainly_apart, covers_only_its_elements }

// It runs just after a byte of the buffer, or just after an index on one axis of an array.
pub type Cut = after_byte(Int) | after_index(array: Frozen<Array>, axis: Size, index: Int)

// A view is also across a cut that says nothing of it, such as one through another array.
pub type Side = below | across | above

fn side_of_range(low: Int, high: Int, cut: Int) -> Side {
  if high <= cut { :below } else if low > cut { :above } else { :across }
}

pub inline fn Cut.side_of(self, views: [View], range: Range) -> Side {
  proved require range.view < views.size

  match self {
    :after_byte(byte) => side_of_range(range.low, range.high, byte)
    :after_index(array, axis, index) => {
      selection = views[range.view].selection else return :across
      if selection.array != array or axis >= selection.indexes.size { return :across }

      proof arrays.axes_fit(array)
      side_of_range(selection.indexes[axis].first, selection.indexes[axis].last(), index)
    }
  }
}

pub proof fn opposite_sides_are_apart(cut: Cut, views: [View], below: Range, above: Range) {
  require below.is_true_of(views), above.is_true_of(views)
  require cut.side_of(views, below) is :below, cut.side_of(views, above) is :above

  spec first = views[below.view]
  spec second = views[above.view]
  claim are_plainly_apart(first, second) and are_plainly_apart(second, first)

  if cut is :after_index(_, axis, _)
      and first.selection is some(one)
      and second.selection is some(other) {
    // A shared byte would be in a shared element, whose index on this axis would be on both sides.
    prove every in_first: List<Int>, in_second: List<Int>, byte: Int {
      not (first.reaches(in_first, byte) and second.reaches(in_second, byte))
    } by {
      if first.reaches(in_first, byte) and second.reaches(in_second, byte) {
        place = one.place_at(in_first)
        covers_only_its_elements(first, one, in_first, byte)
        covers_only_its_elements(second, other, in_second, byte)
        arrays.same_byte_is_same_place(one, other, place, other.place_at(in_second))
        prove one.indexes[axis].has(place[axis]) and other.indexes[axis].has(place[axis])
      }
    }
  }
}

pub data Sides { below: List<Range> = [], across: List<Range> = [], above: List<Range> = [] }

pub fn Cut.divide(self, views: [View], ranges: [Range]) -> Sides {
  proved require every range in ranges { range.view < views.size }
  claim result.below == ranges.filter(range => @side_of(views, range) is :below)
  claim result.across == ranges.filter(range => @side_of(views, range) is :across)
  claim result.above == ranges.filter(range => @side_of(views, range) is :above)

  var sides = Sides {}
  sides.below.reserve(ranges.size)
  sides.above.reserve(ranges.size)
  for range in ranges {
    match @side_of(views, range) {
      :below => sides.below.push(range)
      :across => sides.across.push(range)
      :above => sides.above.push(range)
    }
  }

  sides
}

// Returns a cut that has the two views on opposite sides, if there is one.
fn cut_between(views: [View], one: Range, other: Range) -> Cut? {
  proved require max(one.view, other.view) < views.size

  end = min(one.high, other.high)
  if end < max(one.low, other.low) { return :after_byte(end) }

  (own, theirs) = (try views[one.view].selection, try views[other.view].selection)
  if own.array != theirs.array { return none }

  for axis, indexes in own.indexes {
    last = min(indexes.last(), theirs.indexes[axis].last())
    if last < max(indexes.first, theirs.indexes[axis].first) {
      return :after_index(own.array, axis, last)
    }
  }

  none
}

const sample_size = 8

// The choice is scattered, so that no regular order of the views can hide some of them from it.
fn sample(ranges: [Range], edit seed: u64) -> List<Range> {
  proved require ranges.size > 0
  claim result.size == sample_size and every range in result { ranges.has(range) }

  var chosen = List<Range>()
  for _ in 0..sample_size {
    chosen.push(ranges[Int(splitmix.next(edit seed) % u64(ranges.size))])
  }

  chosen
}

// Looks for a cut that parts many of the pairs that have one view from each group. It goes by a
// sample, so none means that few pairs are likely to have any cut between them.
pub fn best_cut(views: [View], ones: [Range], others: [Range]) -> Cut? {
  proved require ones.size > 0 and are_ranges_of(views, ones)
  proved require others.size > 0 and are_ranges_of(views, others)

  var seed = u64(ones.size + others.size)
  some_ones = sample(ones, edit seed)
  some_others = sample(others, edit seed)

  var best: Cut? = none, most = 0
  for at in 0..sample_size {
    cut = cut_between(views, some_ones[at], some_others[at]) else continue
    (left, right) = (cut.divide(views, some_ones), cut.divide(views, some_others))
    parted = left.below.size * right.above.size + left.above.size * right.below.size
    if parted > most { (best, most) = (cut, parted) }
  }

  best
}

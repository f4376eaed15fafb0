// A cut puts many views on one side or the other, so that those on opposite sides needn't be
// compared.
import ./arrays { Array }
import ./divisors { Progression }
import ./picks { are_on_axis }
import ./views { View, are_plainly_apart, last_byte }

// It runs just after a byte of the buffer, or just after an index on one axis of an array.
pub type Cut = after_byte(Int) | after_index(array: Frozen<Array>, axis: Size, index: Int)

// A view is also across a cut that says nothing of it, such as one through another array.
pub type Side = below | across | above

pub table are_opposite(one: Side, other: Side) -> Bool {
  :below | :above => true
  :above | :below => true
  _      | _      => false
}

fn side_of_range(low: Int, high: Int, cut: Int) -> Side {
  if high <= cut { :below } else if low > cut { :above } else { :across }
}

// If there are no indexes, this is below the first.
fn last_of(indexes: Progression) -> Int {
  proved require are_on_axis(indexes, last_byte + 1)

  indexes.first + indexes.gap * (indexes.count - 1)
}

pub fn Cut.side_of(self, view: View) -> Side {
  match self {
    :after_byte(byte) => {
      extent = view.extent else return :across
      side_of_range(extent.low, extent.high, byte)
    }
    :after_index(array, axis, index) => {
      selection = view.selection else return :across
      if selection.array != array or axis >= selection.indexes.size { return :across }

      proof arrays.axes_fit(array)
      side_of_range(selection.indexes[axis].first, last_of(selection.indexes[axis]), index)
    }
  }
}

pub proof fn opposite_sides_are_apart(cut: Cut, first: View, second: View) {
  require are_opposite(cut.side_of(first), cut.side_of(second))
  claim are_plainly_apart(first, second)

  if cut is :after_index(_, axis, _)
      and first.selection is some(one)
      and second.selection is some(other) {
    // A shared byte would be in a shared element, whose index on this axis would be on both sides.
    prove every in_first: List<Int>, in_second: List<Int>, byte: Int {
      not (first.reaches(in_first, byte) and second.reaches(in_second, byte))
    } by {
      if first.reaches(in_first, byte) and second.reaches(in_second, byte) {
        place = one.place_at(in_first)
        views.covers_only_its_elements(first, one, in_first, byte)
        views.covers_only_its_elements(second, other, in_second, byte)
        arrays.same_byte_is_same_place(one, other, place, other.place_at(in_second))
        prove one.indexes[axis].has(place[axis]) and other.indexes[axis].has(place[axis])
      }
    }
  }
}

// Returns a cut that has the two views on opposite sides, if there is one.
pub fn cut_between(first: View, second: View) -> Cut? {
  (one, other) = (try first.extent, try second.extent)
  end = min(one.high, other.high)
  if end < max(one.low, other.low) { return :after_byte(end) }

  (own, theirs) = (try first.selection, try second.selection)
  if own.array != theirs.array { return none }

  proof arrays.axes_fit(own.array)
  for axis, indexes in own.indexes {
    last = min(last_of(indexes), last_of(theirs.indexes[axis]))
    if last < max(indexes.first, theirs.indexes[axis].first) {
      return :after_index(own.array, axis, last)
    }
  }

  none
}

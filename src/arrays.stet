// Arrays, whose axes nest so that no two of their elements share a byte, and slices of them.
import ./divisors { Positive, Progression }
import ./picks { Pick, at_positions, common }
import ./views { Address, Dimension, last_byte }

// An axis as it was written. It only has a step if the user gave one.
pub data DeclaredAxis { name: Text, count: Positive, step: Positive? }

pub data Axis { name: Text, count: Positive, step: Positive }

pub const byte_axis = "byte"

// The last axis is `byte`, which runs over the bytes of one element.
pub type Array {
  pub readonly name: Text,
  pub readonly start: Address,
  pub readonly axes: List<Axis>,
}

pub type BadArray = step_too_small(axis: Text, least: Int) | above_last_byte

pub fn Array.new(name: Str, start: Address, element: Positive, declared: [DeclaredAxis]) -> Array {
  if element - 1 > last_byte - start { fail BadArray.above_last_byte }

  var axes = declared.map(axis => Axis { name: axis.name, count: axis.count, step: 1 })
  axes.push(Axis { name: byte_axis, count: element, step: 1 })

  var high = start + (element - 1)
  for d, axis in reverse declared {
    least = axes[d + 1].count * axes[d + 1].step
    step = axis.step else least
    if step < least { fail BadArray.step_too_small(axis.name, least) }

    reach = i128(step) * (axis.count - 1)
    if high + reach > last_byte { fail BadArray.above_last_byte }
    high += Int(reach)
    axes[d].step = step
  }

  Array { name, start, axes }
}

// Some of an array's elements: those that have one of the selected indexes on every axis.
pub type Selection {
  pub readonly array: Frozen<Array>,
  pub readonly indexes: List<Progression>,  // These are the array's own, for each of its axes.
}

pub fn Selection.whole(take array: Array) -> Selection {
  indexes = array.axes.map(axis => Progression { first: 0, gap: 1, count: axis.count })
  Selection { array: Frozen.of(array), indexes }
}

// Keeps what the pick takes along one axis. It counts within the indexes that are selected so far.
pub fn Selection.narrow(edit self, axis: Size, pick: Pick) {
  @indexes[axis] = at_positions(@indexes[axis], pick.positions(@indexes[axis].count))
}

// The byte at the first index of every axis.
pub fn Selection.start(self) -> Address {
  var byte = @array.start
  for d, axis in @array.axes { byte += axis.step * @indexes[d].first }
  byte
}

pub fn Selection.dimensions(self) -> List<Dimension> {
  List.filled_by(@indexes.size, d => {
    (axis, indexes) = (@array.axes[d], @indexes[d])

    // An axis with a single index never takes its step, which may be too large for a dimension.
    step = if indexes.count > 1 { axis.step * indexes.gap } else { 0 }
    Dimension { name: axis.name, count: indexes.count, step }
  })
}

// Returns the elements that are in both selections of one array, or none if there aren't any.
pub fn Selection.shared_with(self, other: Selection) -> Selection? {
  var indexes = List<Progression>()
  for d, own in @indexes {
    in_both = common(own, other.indexes[d])
    if in_both.count == 0 { return none }
    indexes.push(in_both)
  }

  Selection { array: @array, indexes }
}

// Returns where a part of this selection starts, counted within this selection.
pub fn Selection.positions_of_start(self, part: Selection) -> List<Int> {
  List.filled_by(@indexes.size, d => (part.indexes[d].first - @indexes[d].first) / @indexes[d].gap)
}

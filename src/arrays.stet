// Arrays, whose axes nest so that no two of their elements share a byte, and slices of them.
import ./divisors { Positive, Progression, splits }
import ./picks { Pick, are_common, are_on_axis, at_positions, common }
import ./views { Address, Dimension, last_byte }

part proofs/arrays

// An axis as it was written. It only has a step if the user gave one.
pub data DeclaredAxis { name: Text, count: Positive, step: Positive? }

pub data Axis { name: Text, count: Positive, step: Positive }

pub const byte_axis = "byte"

// Each axis steps over all of the next one.
spec fn are_nested(axes: [Axis]) -> Bool {
  every d in 1..axes.size { axes[d - 1].step >= axes[d].count * axes[d].step }
}

// The distance from the first byte that the axes reach to the last.
spec fn width_of(axes: [Axis]) -> Int {
  claim result >= 0

  axes.sum(axis => axis.step * (axis.count - 1))
}

// The last axis is `byte`, which runs over the bytes of one element.
pub type Array {
  pub readonly name: Text,
  pub readonly start: Address,
  pub readonly axes: List<Axis>,
}
  claim @axes.size >= 1 and @axes[@axes.size - 1].step == 1 and are_nested(@axes)
  claim @start + width_of(@axes) <= last_byte

// A place is an index on each of the array's axes, so it names one byte of one element.
pub spec fn Array.byte_at(self, place: [Int]) -> Int {
  @start + range_list(0, @axes.size).sum(d => @axes[d].step * (place.get(d) else 0))
}

// The axis has the step that was written, or else the next axis's count times that one's step.
spec fn is_laid_out(axis: Axis, declared: DeclaredAxis, next: Axis) -> Bool {
  axis.name == declared.name
    and axis.count == declared.count
    and axis.step == if declared.step is some(step) { step } else { next.count * next.step }
}

pub type BadArray = step_too_small(axis: Text, least: Int) | above_last_byte

pub fn Array.new(name: Str, start: Address, element: Positive, declared: [DeclaredAxis]) -> Array {
  claim if succeeds {
    result.name == name
      and result.start == start
      and result.axes.size == declared.size + 1
      and result.axes[declared.size].count == element
      and every d, axis in declared { is_laid_out(result.axes[d], axis, result.axes[d + 1]) }
  }

  if element - 1 > last_byte - start { fail BadArray.above_last_byte }

  var axes = declared.map(axis => Axis { name: axis.name, count: axis.count, step: 1 })
  axes.push(Axis { name: byte_axis, count: element, step: 1 })

  var high = start + (element - 1)
  for d, axis in reverse declared {
    invariant axes[declared.size].count == element and axes[declared.size].step == 1
    invariant every k in d..declared.size { axes[k].step >= axes[k + 1].count * axes[k + 1].step }
    invariant high == start + width_of(axes[d..]) and high <= last_byte

    least = axes[d + 1].count * axes[d + 1].step
    step = axis.step else least
    if step < least { fail BadArray.step_too_small(axis.name, least) }

    reach = i128(step) * (axis.count - 1)
    if high + reach > last_byte { fail BadArray.above_last_byte }
    high += Int(reach)
    axes[d].step = step
  }

  Array { name, start, axes }
}

// Some of an array's elements: those that have one of the selected indexes on every axis.
pub type Selection {
  pub readonly array: Frozen<Array>,
  pub readonly indexes: List<Progression>,  // These are the array's own, for each of its axes.
}
  claim @indexes.size == @array.axes.size
    and every d, axis in @array.axes { are_on_axis(@indexes[d], axis.count) }

  // Elements are always whole.
  claim @indexes.size == @array.axes.size
    and is_whole(@indexes[@indexes.size - 1], @array.axes[@indexes.size - 1])

spec fn is_whole(indexes: Progression, axis: Axis) -> Bool {
  indexes.first == 0 and indexes.gap == 1 and indexes.count == axis.count
}

pub spec fn Selection.has(self, place: [Int]) -> Bool {
  place.size == @indexes.size and every d in 0..place.size { @indexes[d].has(place[d]) }
}

// The place that some positions stand for, when they're counted within the selection.
pub spec fn Selection.place_at(self, positions: [Int]) -> [Int] {
  claim result.size == @indexes.size
  claim every d in 0..result.size {
    result[d] == @indexes[d].first + @indexes[d].gap * (positions.get(d) else 0)
  }

  range_list(0, @indexes.size)
    .map(d => @indexes[d].first + @indexes[d].gap * (positions.get(d) else 0))
}

pub spec fn Selection.positions_of(self, place: [Int]) -> [Int] {
  claim result.size == @indexes.size
  claim every d in 0..result.size { result[d] == @indexes[d].position_of(place.get(d) else 0) }

  range_list(0, @indexes.size).map(d => @indexes[d].position_of(place.get(d) else 0))
}

pub spec fn Selection.first_place(self) -> [Int] {
  claim result.size == @indexes.size
  claim every d in 0..result.size { result[d] == @indexes[d].first }

  @indexes.map(indexes => indexes.first)
}

pub fn Selection.whole(take array: Array) -> Selection {
  claim result.array.value == old array
  claim every d, axis in result.array.axes { is_whole(result.indexes[d], axis) }

  indexes = array.axes.map(axis => Progression { first: 0, gap: 1, count: axis.count })
  Selection { array: Frozen.of(array), indexes }
}

// Keeps what the pick takes along one axis. It counts within the indexes that are selected so far.
pub fn Selection.narrow(edit self, axis: Size, pick: Pick) {
  proved require axis < @indexes.size - 1

  spec before = (old @indexes)[axis]
  claim succeeds == pick.is_within(before.count)
  claim @array == old @array and @indexes == (old @indexes).with_item_at(axis, @indexes[axis])
  claim if succeeds {
    every index: Int {
      @indexes[axis].has(index)
        == (before.has(index) and pick.takes(before.position_of(index), before.count))
    }
  }

  @indexes[axis] = at_positions(@indexes[axis], pick.positions(@indexes[axis].count))
}

// The byte at the first index of every axis.
pub fn Selection.start(self) -> Address {
  claim result == @array.byte_at(@first_place())

  var byte = @array.start
  for d, axis in @array.axes {
    invariant byte
      == @array.start
        + range_list(0, d).sum(k => @array.axes[k].step * (@first_place().get(k) else 0))
    invariant byte <= @array.start + width_of(@array.axes[..d])

    prove width_of(@array.axes[..d + 1]) <= width_of(@array.axes)
    byte += axis.step * @indexes[d].first
  }

  byte
}

pub spec fn Selection.has_dimensions(self, dimensions: [Dimension]) -> Bool {
  dimensions.size == @indexes.size and every d in 0..dimensions.size {
    dimensions[d].count == @indexes[d].count
      and dimensions[d].step
        == if @indexes[d].count > 1 { @array.axes[d].step * @indexes[d].gap } else { 0 }
  }
}

pub fn Selection.dimensions(self) -> List<Dimension> {
  claim @has_dimensions(result)

  List.filled_by(@indexes.size, d => {
    (axis, indexes) = (@array.axes[d], @indexes[d])

    // An axis with a single index never takes its step, which may be too large for a dimension.
    step = if indexes.count > 1 { axis.step * indexes.gap } else { 0 }
    Dimension { name: axis.name, count: indexes.count, step }
  })
}

// Returns the elements that are in both selections of one array, or none if there aren't any.
pub fn Selection.shared_with(self, other: Selection) -> Selection? {
  proved require @array == other.array
  claim terminates
  claim never panics
  claim if result is some(shared) {
    shared.array == @array and shared.has(shared.first_place()) and every d in 0..@indexes.size {
      are_common(shared.indexes[d], @indexes[d], other.indexes[d])
    }
  }

  claim every place: List<Int> {
    (result is some(shared) and shared.has(place)) == (@has(place) and other.has(place))
  }

  claim splits.calls.size <= @indexes.size

  proof axes_fit(@array)
  var indexes = List<Progression>()
  for d, own in @indexes {
    invariant indexes.size == d and splits.calls.size <= d

    in_both = common(own, other.indexes[d])
    if in_both.count == 0 { return none }
    indexes.push(in_both)
  }

  spec last = indexes.size - 1
  proof common_is_whole(indexes[last], @indexes[last], other.indexes[last], @array.axes[last])
  Selection { array: @array, indexes }
}

// Returns where a part of this selection starts, counted within this selection.
pub fn Selection.positions_of_start(self, part: Selection) -> List<Int> {
  proved require @has(part.first_place())
  claim result == @positions_of(part.first_place())

  List.filled_by(@indexes.size, d => (part.indexes[d].first - @indexes[d].first) / @indexes[d].gap)
}

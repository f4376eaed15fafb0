// Why an array's numbers fit, and no two of its places are the same byte.
part of arrays

pub proof fn axes_fit(array: Array) {
  claim every axis in array.axes { axis.step * (axis.count - 1) <= last_byte }
  claim every axis in array.axes { axis.count <= last_byte + 1 }
}

proof fn common_is_whole(indexes: Progression, one: Progression, other: Progression, axis: Axis) {
  require is_whole(one, axis), is_whole(other, axis)
  require are_on_axis(indexes, axis.count), are_common(indexes, one, other)
  claim is_whole(indexes, axis)

  prove indexes.has(0) and indexes.has(axis.count - 1)
  prove if axis.count > 1 { indexes.has(1) }
}

spec fn is_place(axes: [Axis], place: [Int]) -> Bool {
  place.size == axes.size and every d in 0..axes.size { 0 <= place[d] < axes[d].count }
}

// How far a place's indexes go, from the axis `from` on.
spec fn offset_from(axes: [Axis], place: [Int], from: Int) -> Int {
  if from < 0 { return 0 }
  range_list(from, axes.size).sum(d => axes[d].step * (place.get(d) else 0))
}

proof fn stays_within_axis(axes: [Axis], place: [Int], from: Int) {
  require are_nested(axes), is_place(axes, place), 0 <= from < axes.size
  claim 0 <= offset_from(axes, place, from) < axes[from].count * axes[from].step
  claim 0 <= offset_from(axes, place, from + 1) < axes[from].step
  decreases axes.size - from

  if from + 1 < axes.size { stays_within_axis(axes, place, from + 1) }
  prove offset_from(axes, place, from)
    == axes[from].step * place[from] + offset_from(axes, place, from + 1)
}

proof fn agree_from(axes: [Axis], one: [Int], other: [Int], from: Int) {
  require are_nested(axes), is_place(axes, one), is_place(axes, other), 0 <= from <= axes.size
  require offset_from(axes, one, from) == offset_from(axes, other, from)
  claim every d in from..axes.size { one[d] == other[d] }
  decreases axes.size - from

  if from < axes.size {
    stays_within_axis(axes, one, from)
    stays_within_axis(axes, other, from)
    offset = offset_from(axes, one, from)
    division_is_unique(offset, axes[from].step, one[from], offset_from(axes, one, from + 1))
    division_is_unique(offset, axes[from].step, other[from], offset_from(axes, other, from + 1))
    agree_from(axes, one, other, from + 1)
  }
}

// Two selections of one array only share a byte by sharing its element.
pub proof fn same_byte_is_same_place(
  one: Selection,
  other: Selection,
  place: [Int],
  other_place: [Int],
) {
  require one.array == other.array, one.has(place), other.has(other_place)
  require one.array.byte_at(place) == other.array.byte_at(other_place)
  claim place == other_place

  agree_from(one.array.axes, place, other_place, 0)
}

pub proof fn first_place_is_lowest(selection: Selection, place: [Int]) {
  require selection.has(place)
  claim selection.array.byte_at(selection.first_place()) <= selection.array.byte_at(place)

  prove every d in 0..place.size { selection.first_place()[d] <= place[d] }
}

// A selection that isn't empty lies within its array, and so within the buffer.
pub proof fn lies_within_buffer(selection: Selection, dimensions: [Dimension]) {
  require selection.has_dimensions(dimensions),
    every dimension in dimensions { dimension.count > 0 }
  claim selection.array.byte_at(selection.first_place()) + views.width_of(dimensions) <= last_byte

  ends_within_array(selection, dimensions, dimensions.size)
}

proof fn ends_within_array(selection: Selection, dimensions: [Dimension], size: Int) {
  require selection.has_dimensions(dimensions),
    every dimension in dimensions { dimension.count > 0 }
  require 0 <= size <= dimensions.size

  spec axes = selection.array.axes
  claim range_list(0, size).sum(d => axes[d].step * (selection.first_place().get(d) else 0))
      + views.width_of(dimensions[..size])
    <= width_of(axes[..size])

  decreases size

  if size > 0 {
    d = size - 1
    ends_within_array(selection, dimensions, d)
    prove axes[d].step * selection.indexes[d].first + dimensions[d].step * (dimensions[d].count - 1)
      <= axes[d].step * (axes[d].count - 1)
  }
}

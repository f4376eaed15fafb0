// Why an array's numbers fit, and no two of its places are the same byte.
part of arrays

proof fn axes_fit(array: Array) {
  claim every axis in array.axes { axis.step * (axis.count - 1) <= last_byte }
  claim every axis in array.axes { axis.count <= last_byte + 1 }
}

proof fn common_is_whole(indexes: Progression, one: Progression, other: Progression, axis: Axis) {
  require is_whole(one, axis), is_whole(other, axis)
  require are_on_axis(indexes, axis.count), are_common(indexes, one, other)
  claim is_whole(indexes, axis)

  prove indexes.has(0) and indexes.has(axis.count - 1)
  prove if axis.count > 1 { indexes.has(1) }
}

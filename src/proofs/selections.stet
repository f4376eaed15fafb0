// Why views of one array share just the bytes of the elements that they both select.
part of views

proof fn offsets_agree(view: View, selection: Selection, indexes: [Int], place: [Int], size: Int) {
  require view.selects(selection), are_indexes(view.dimensions, indexes)
  require place.size == indexes.size, 0 <= size <= place.size
  require every d in 0..place.size {
    place[d] == selection.indexes[d].first + selection.indexes[d].gap * indexes[d]
  }

  spec axes = selection.array.axes
  claim range_list(0, size).sum(d => axes[d].step * (place.get(d) else 0))
    == range_list(0, size).sum(d => axes[d].step * (selection.first_place().get(d) else 0))
      + range_list(0, size).sum(d => view.dimensions[d].step * (indexes.get(d) else 0))

  decreases size

  if size > 0 {
    d = size - 1
    offsets_agree(view, selection, indexes, place, d)
    prove axes[d].step * place[d]
      == axes[d].step * selection.indexes[d].first + view.dimensions[d].step * indexes[d]
  }
}

proof fn meet_in_shared(
  first: View,
  second: View,
  one: Selection,
  other: Selection,
  found: Selection?,
) {
  require first.selects(one), second.selects(other), one.array == other.array
  require if found is some(shared) {
    shared.array == one.array and shared.has(shared.first_place())
  }

  require every place: List<Int> {
    (found is some(shared) and shared.has(place)) == (one.has(place) and other.has(place))
  }

  claim every in_first: List<Int>, in_second: List<Int>, byte: Int {
    if first.reaches(in_first, byte) and second.reaches(in_second, byte) {
      found is some(shared) and byte >= shared.array.byte_at(shared.first_place())
    }
  } by {
    place = one.place_at(in_first)
    covers_only_its_elements(first, one, in_first, byte)
    covers_only_its_elements(second, other, in_second, byte)
    arrays.same_byte_is_same_place(one, other, place, other.place_at(in_second))
    prove found is some(shared) and shared.has(place)
    if found is some(shared) { arrays.first_place_is_lowest(shared, place) }
  }

  claim if found is some(shared) {
    place = shared.first_place()
    first.reaches(one.positions_of(place), shared.array.byte_at(place))
      and second.reaches(other.positions_of(place), shared.array.byte_at(place))
  } by {
    if found is some(shared) {
      // The first shared element is in the first view's selection, so that view reaches it.
      covers_all_its_elements(first, one, shared.first_place())

      // So does the second view.
      covers_all_its_elements(second, other, shared.first_place())
    }
  }
}

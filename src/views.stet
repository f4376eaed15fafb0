// Strided views of the buffer, and whether two of them share a byte.
import ./arrays { Selection }
import ./divisors
import ./equation { Term }
import ./picks

part proofs/selections, proofs/views

// With this limit, the lengths of any two views add up to a number that fits in an Int.
pub const last_byte = (1 << 62) - 1

pub type Address = Int where 0 <= it <= last_byte
pub type Count = Int where it >= 0
pub type Step = Int where -last_byte <= it <= last_byte

pub data Dimension { name: Text, count: Count, step: Step }

pub spec fn are_indexes(dimensions: [Dimension], indexes: [Int]) -> Bool {
  indexes.size == dimensions.size
    and every d in 0..dimensions.size { 0 <= indexes[d] < dimensions[d].count }
}

// How far the indexes go from a view's start, in bytes.
pub spec fn offset(dimensions: [Dimension], indexes: [Int]) -> Int {
  range_list(0, dimensions.size).sum(d => dimensions[d].step * (indexes.get(d) else 0))
}

// The lowest and the highest byte that a view reaches.
pub data Extent { low: Address, high: Address }

spec fn covers(extent: Extent?, start: Int, dimensions: [Dimension]) -> Bool {
  every indexes: List<Int> {
    if are_indexes(dimensions, indexes) {
      extent is some(ends) and ends.low <= start + offset(dimensions, indexes) <= ends.high
    }
  }
}

pub spec fn width_of(dimensions: [Dimension]) -> Int {
  dimensions.sum(dimension => max(dimension.step, -dimension.step) * (dimension.count - 1))
}

// A view that has an extent isn't empty, and its indexes move over no more than the buffer.
spec fn is_bounded(extent: Extent?, dimensions: [Dimension]) -> Bool {
  extent is none
    or (every dimension in dimensions { dimension.count >= 1 }
      and width_of(dimensions) <= last_byte)
}

// The indexes `i0, i1, …` reach the byte `start + i0 * step0 + i1 * step1 + …`.
pub type View {
  pub readonly name: Text,
  pub readonly start: Address,
  pub readonly dimensions: List<Dimension>,
  pub readonly extent: Extent?,                // This is none if the view is empty.
  pub readonly selection: Frozen<Selection>?,  // This is none for a plain view.
}
  claim covers(@extent, @start, @dimensions)
  claim is_bounded(@extent, @dimensions)
  claim if @selection is some(selection) {
    @start == selection.array.byte_at(selection.first_place())
      and selection.has_dimensions(@dimensions)
  }

pub spec fn View.reaches(self, indexes: [Int], byte: Int) -> Bool {
  are_indexes(@dimensions, indexes) and @start + offset(@dimensions, indexes) == byte
}

pub spec fn View.selects(self, selection: Selection) -> Bool {
  @selection is some(own) and own.value == selection
}

pub spec fn are_apart(first: View, second: View) -> Bool {
  every in_first: List<Int>, in_second: List<Int>, byte: Int {
    not (first.reaches(in_first, byte) and second.reaches(in_second, byte))
  }
}

// An array or a slice reaches no byte but those of the elements that it picks.
pub proof fn covers_only_its_elements(view: View, selection: Selection, indexes: [Int], byte: Int) {
  require view.selects(selection), view.reaches(indexes, byte)
  claim selection.has(selection.place_at(indexes))
  claim selection.array.byte_at(selection.place_at(indexes)) == byte

  prove every d in 0..indexes.size { selection.indexes[d].has(selection.place_at(indexes)[d]) } by {
    picks.has_at(selection.indexes[d], indexes[d])
  }

  offsets_agree(view, selection, indexes, selection.place_at(indexes), indexes.size)
}

// It reaches every one of those.
pub proof fn covers_all_its_elements(view: View, selection: Selection, place: [Int]) {
  require view.selects(selection), selection.has(place)
  claim view.reaches(selection.positions_of(place), selection.array.byte_at(place))

  offsets_agree(view, selection, selection.positions_of(place), place, place.size)
}

pub spec fn are_of_one_array(first: View, second: View) -> Bool {
  first.selection is some(one) and second.selection is some(other) and one.array == other.array
}

// It takes no search to tell that the views are apart, so no work limit leaves them undecided.
pub spec fn are_plainly_apart(first: View, second: View) -> Bool {
  one = first.extent else return true
  other = second.extent else return true
  one.high < other.low
    or other.high < one.low
    or (are_of_one_array(first, second) and are_apart(first, second))
}

// The views share no byte below this one.
pub spec fn meet_no_lower(first: View, second: View, lowest: Int) -> Bool {
  every in_first: List<Int>, in_second: List<Int>, byte: Int {
    if first.reaches(in_first, byte) and second.reaches(in_second, byte) { byte >= lowest }
  }
}

pub type OutsideBuffer = below_first_byte | above_last_byte

fn extent_of(start: Address, dimensions: [Dimension]) -> Extent? {
  claim if succeeds {
    covers(result, start, dimensions) and is_bounded(result, dimensions)
  }

  claim if (every dimension in dimensions { dimension.step >= 0 })
      and start + width_of(dimensions) <= last_byte {
    succeeds
  }

  claim if any dimension in dimensions { dimension.count == 0 } { succeeds }

  if dimensions.any(dimension => dimension.count == 0) { return none }

  var low = start, high = start
  for at, dimension in dimensions {
    invariant every indexes: List<Int> {
      if are_indexes(dimensions, indexes) {
        low
          <= start + range_list(0, at).sum(d => dimensions[d].step * (indexes.get(d) else 0))
          <= high
      }
    }

    invariant high - low == width_of(dimensions[..at])
    invariant if every each in dimensions { each.step >= 0 } { low == start }

    prove width_of(dimensions[..at + 1]) <= width_of(dimensions)

    reach = i128(dimension.step) * (dimension.count - 1)
    if low + reach < 0 { fail OutsideBuffer.below_first_byte }
    if high + reach > last_byte { fail OutsideBuffer.above_last_byte }
    if reach < 0 { low += Int(reach) } else { high += Int(reach) }
  }

  Extent { low, high }
}

pub fn View.new(name: Str, start: Address, take dimensions: List<Dimension>) -> View {
  extent = extent_of(start, dimensions)
  View { name, start, dimensions, extent, selection: none }
}

// Makes the view of an array or a slice.
pub fn View.of_selection(name: Str, take selection: Selection) -> View {
  claim result.name == name and result.selects(old selection)

  (start, dimensions) = (selection.start(), selection.dimensions())
  prove if every dimension in dimensions { dimension.count > 0 } {
    start + width_of(dimensions) <= last_byte
  } by {
    arrays.lies_within_buffer(selection, dimensions)
  }

  extent = extent_of(start, dimensions) catch _ { panic("an array lies within the buffer") }
  View { name, start, dimensions, extent, selection: Frozen.of(selection) }
}

fn View.byte_at(self, indexes: [Int]) -> Int {
  proved require are_indexes(@dimensions, indexes)
  claim @reaches(indexes, result)

  var byte: Int = @start
  for d, dimension in @dimensions {
    invariant byte
      == @start + range_list(0, d).sum(k => @dimensions[k].step * (indexes.get(k) else 0))

    invariant max(byte - @start, @start - byte) <= width_of(@dimensions[..d])

    prove width_of(@dimensions[..d + 1]) <= width_of(@dimensions)
    byte += dimension.step * indexes[d]
  }

  byte
}

// A byte, and the indexes that reach it in each of two views.
pub data SharedByte { byte: Int, first: List<Int>, second: List<Int> }

pub type Verdict = apart | clash(SharedByte) | undecided

// What a verdict promises about two views.
pub spec fn Verdict.is_true_of(self, first: View, second: View) -> Bool {
  match self {
    :apart => are_apart(first, second)
    :clash(found) =>
      first.reaches(found.first, found.byte) and second.reaches(found.second, found.byte)
    :undecided => true
  }
}

// Returns a term for each dimension of a view that isn't empty, with its step times `sign`.
fn View.terms(self, sign: Int) -> List<Term> {
  proved require @extent is not none and (sign == 1 or sign == -1)
  claim equation.width_of(result) <= last_byte
  claim are_terms_of(result, @dimensions, sign)

  var terms = List<Term>()
  for d, dimension in @dimensions {
    invariant equation.width_of(terms) == width_of(@dimensions[..d])

    terms.push(Term { coefficient: sign * dimension.step, count: dimension.count })
  }

  terms
}

// Returns the elements that two views of one array share. It's none for any other pair.
pub fn shared_elements(first: View, second: View) -> Selection? {
  claim terminates
  claim never panics
  claim if result is some(shared) {
    are_of_one_array(first, second) and shared.has(shared.first_place())
  }

  claim if first.selection is some(one)
      and second.selection is some(other)
      and one.array == other.array {
    (if result is some(shared) { shared.array == one.array }) and every place: List<Int> {
      (result is some(shared) and shared.has(place)) == (one.has(place) and other.has(place))
    }
  }

  claim if result is not none { not are_apart(first, second) } by {
    if first.selection is some(one) and second.selection is some(other) {
      meet_in_shared(first, second, one, other, result)
    }
  }

  (one, other) = (try first.selection, try second.selection)
  if one.array == other.array { one.shared_with(other) } else { none }
}

// No two elements of an array share a byte, so its views are compared an axis at a time.
fn compare_selections(one: Selection, other: Selection) -> Verdict {
  proved require one.array == other.array
  claim result is not :undecided and (result is :apart) == (one.shared_with(other) is none)
  claim every first: View, second: View {
    if first.selects(one) and second.selects(other) {
      result.is_true_of(first, second)
        and if result is :clash(found) { meet_no_lower(first, second, found.byte) }
    }
  } by {
    if first.selects(one) and second.selects(other) {
      meet_in_shared(first, second, one, other, one.shared_with(other))
    }
  }

  claim divisors.splits.calls.size <= one.indexes.size

  shared = one.shared_with(other) else return :apart
  :clash(SharedByte {
    byte: shared.start(),
    first: one.positions_of_start(shared),
    second: other.positions_of_start(shared),
  })
}

// Decides whether two views share a byte, in at most `work_limit` steps. Views of one array take
// none.
pub fn compare(first: View, second: View, work_limit: Int) -> Verdict {
  claim result.is_true_of(first, second)
  claim if are_plainly_apart(first, second) { result is :apart }

  // Views of one array are always decided. Their clash is at the lowest byte that they share, and
  // they clash just when there are shared elements to name.
  spec is_one_array = are_of_one_array(first, second)
  claim if is_one_array {
    match result {
      :apart => shared_elements(first, second) is none
      :clash(found) =>
        meet_no_lower(first, second, found.byte) and shared_elements(first, second) is not none
      :undecided => false
    }
  }

  // Any pair is decided if the limit is high enough for the number of dimensions and the largest
  // count.
  spec dimensions = first.dimensions + second.dimensions
  claim every most: Int {
    if most >= 1
        and every dimension in dimensions { dimension.count <= most }
        and dimensions.size <= equation.max_levels
        and work_limit >= equation.enough_steps(dimensions.size, most) {
      result is not :undecided
    }
  }

  // The limit bounds how many groupings it weighs and how many groups it searches. These count the
  // calls that are really made, so they don't trust the search's own counter. Views of one array
  // aren't searched, and take one equation for each dimension.
  claim terminates
  claim if succeeds {
    divisors.splits.calls.size
      <= if is_one_array { first.dimensions.size } else { max(work_limit, 0) }
  }

  claim if succeeds {
    equation.Search.find.calls.size <= if is_one_array { 0 } else { max(work_limit, 0) + 1 }
  }

  first_extent = first.extent else return :apart
  second_extent = second.extent else return :apart
  if first_extent.high < second_extent.low or second_extent.high < first_extent.low {
    return :apart
  }

  if first.selection is some(one) and second.selection is some(other) and one.array == other.array {
    return compare_selections(one, other)
  }

  terms = first.terms(1) + second.terms(-1)
  match equation.solve(terms, second.start - first.start, work_limit) {
    :no_solution => {
      proof apart_without_solution(first, second, first.terms(1), second.terms(-1))
      :apart
    }
    :undecided => :undecided
    :solved(values) => {
      in_first = values[..first.dimensions.size]
      in_second = values[first.dimensions.size..]
      proof meet_at_solution(first, second, first.terms(1), second.terms(-1), in_first, in_second)
      :clash(SharedByte { byte: first.byte_at(in_first), first: in_first, second: in_second })
    }
  }
}

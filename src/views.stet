// Strided views of the buffer, and whether two of them share a byte.
import ./equation { Term }

// With this limit, the lengths of any two views add up to a number that fits in an Int.
pub const last_byte = (1 << 62) - 1

pub type Address = Int where 0 <= it <= last_byte
pub type Count = Int where it >= 0
pub type Step = Int where -last_byte <= it <= last_byte

pub data Dimension { name: Text, count: Count, step: Step }

// The lowest and the highest byte that a view reaches.
data Extent { low: Address, high: Address }

// The indexes `i0, i1, …` reach the byte `start + i0 * step0 + i1 * step1 + …`.
pub type View {
  pub readonly name: Text,
  pub readonly start: Address,
  pub readonly dimensions: List<Dimension>,
  extent: Extent?,  // This is none if the view is empty.
}

pub type OutsideBuffer = below_first_byte | above_last_byte

fn extent_of(start: Address, dimensions: [Dimension]) -> Extent? {
  if dimensions.any(dimension => dimension.count == 0) { return none }

  var low = start, high = start
  for dimension in dimensions {
    reach = i128(dimension.step) * (dimension.count - 1)
    if low + reach < 0 { fail OutsideBuffer.below_first_byte }
    if high + reach > last_byte { fail OutsideBuffer.above_last_byte }
    if reach < 0 { low += Int(reach) } else { high += Int(reach) }
  }

  Extent { low, high }
}

pub fn View.new(name: Str, start: Address, take dimensions: List<Dimension>) -> View {
  extent = extent_of(start, dimensions)
  View { name, start, dimensions, extent }
}

// Returns the byte that the indexes reach, or none if they aren't indexes of this view.
fn View.byte_at(self, indexes: [Int]) -> Int? {
  if indexes.size != @dimensions.size { return none }

  var byte: Int = @start
  for d, dimension in @dimensions {
    if not 0 <= indexes[d] < dimension.count { return none }
    byte += dimension.step * indexes[d]
  }

  byte
}

// A byte, and the indexes that reach it in each of two views.
pub data SharedByte { byte: Int, first: List<Int>, second: List<Int> }

pub type Verdict = apart | clash(SharedByte) | undecided

// Returns a term for each dimension of a view that isn't empty, with its step times `sign`.
fn View.terms(self, sign: Int) -> List<Term> {
  @dimensions.map(dimension => Term { coefficient: sign * dimension.step, count: dimension.count })
}

// Decides whether two views share a byte, in at most `work_limit` steps.
pub fn compare(first: View, second: View, work_limit: Int) -> Verdict {
  first_extent = first.extent else return :apart
  second_extent = second.extent else return :apart
  if first_extent.high < second_extent.low or second_extent.high < first_extent.low {
    return :apart
  }

  terms = first.terms(1) + second.terms(-1)
  match equation.solve(terms, second.start - first.start, work_limit) {
    :no_solution => :apart
    :undecided => :undecided
    :solved(values) => {
      in_first = values[..first.dimensions.size]
      in_second = values[first.dimensions.size..]
      byte = first.byte_at(in_first) else panic("the solution is outside the first view")
      if second.byte_at(in_second) != byte { panic("the solution misses the second view") }
      :clash(SharedByte { byte, first: in_first, second: in_second })
    }
  }
}

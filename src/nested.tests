// Makes large plain views of one nested layout, which the program has to search. They're too large
// to list, but two of them share a byte just when they share an index on every axis, which gives
// the right answer without any equation.
import random
import ./model { view_of }
import ./views { View }

// The indexes `first`, `first + stride` and so on of one axis, up to `last` at most.
data Span { first: Int, last: Int, stride: Int }

fn Span.has(self, index: Int) -> Bool {
  @first <= index <= @last and (index - @first) % @stride == 0
}

fn Span.meets(self, other: Span) -> Bool {
  // The indexes that they share repeat, so it's enough to look through one period.
  low = max(@first, other.first)
  for index in low..low + @stride * other.stride {
    if @has(index) and other.has(index) { return true }
  }

  false
}

// Favors what people write: a whole axis, a single index, and ends near the middle, where those of
// two views only just meet or miss.
fn any_span(size: Int, edit rng: random.Rng) -> Span {
  near_middle = (size / 2 + rng.below(5) - 2).clamp(0, size - 1)
  (one, other) = match rng.below(8) {
    0 => (near_middle, near_middle)
    1 => (0, near_middle)
    2 => (near_middle, size - 1)
    3 => (rng.below(size), rng.below(size))
    else => (rng.below(min(size, 2)), size - 1)
  }

  stride = if rng.below(2) == 0 { 1 } else { 1 + rng.below(12) }
  Span { first: min(one, other), last: max(one, other), stride }
}

data Axis { size: Int, step: Int }

// A layout of up to 6 axes and 2^60 bytes, innermost axis first. Its rows may be padded.
pub type Layout { start: Int, axes: List<Axis> }

pub fn any_layout(edit rng: random.Rng) -> Layout {
  axis_count = 1 + rng.below(6)
  var axes = List<Axis>(), step = 1
  for _ in 0..axis_count {
    most = 1 << (1 + rng.below(60 / axis_count - 1))
    size = if rng.below(2) == 0 { most } else { 1 + rng.below(most) }
    axes.push(Axis { size, step })
    step = step * size + if rng.below(4) == 0 { rng.below(step) } else { 0 }
  }

  Layout { start: rng.below(1 << 40), axes }
}

pub type NestedView { pub readonly view: View, spans: List<Span> }

// The view may run backward along any axis, and lists the axes in any order.
pub fn Layout.any_view(self, edit rng: random.Rng) -> NestedView {
  var start = @start, shape = List<(Int, Int)>(), spans = List<Span>()
  for axis in @axes {
    span = any_span(axis.size, edit rng)
    count = (span.last - span.first) / span.stride + 1
    step = if count == 1 { axis.step } else { span.stride * axis.step }
    is_backward = rng.below(4) == 0
    start += span.first * axis.step + if is_backward { (count - 1) * step } else { 0 }
    shape.push((count, if is_backward { -step } else { step }))
    spans.push(span)
  }

  rng.shuffle(edit shape)
  NestedView { view: view_of(start, shape), spans }
}

pub fn NestedView.meets(self, other: NestedView) -> Bool {
  for axis, span in @spans {
    if not span.meets(other.spans[axis]) { return false }
  }

  true
}

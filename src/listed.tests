// A slow, plain model of arrays and slices, from the ticket's words. It lists every index and every
// element, and uses none of the program's code for arrays.
import random
import ./views { Dimension, View }

// An axis of an array, with the array's indexes that a view takes along it.
data ListedAxis { name: Text, step: Int, indexes: List<Int> }

pub data Listed {
  name: Text,
  line: Text,  // This declares it.
  array: Text,
  sliced_from: List<Text>,
  start: Int,  // This is the array's start.
  element: Int,
  axes: List<ListedAxis>,
}

fn any_array(name: Str, edit rng: random.Rng) -> Listed {
  (start, element, axis_count) = (200 + rng.below(40), 1 + rng.below(3), 1 + rng.below(3))
  var axes = List<ListedAxis>(), words = "", step = element
  for d in reverse 0..axis_count {
    count = 1 + rng.below([24, 8, 4][axis_count - 1])
    has_step = rng.below(3) == 0
    if has_step { step += rng.below(4) }
    words = " x{d}={count}{if has_step { "*{step}" } else { "" }}{words}"
    axes.insert(0, ListedAxis { name: "x{d}", step, indexes: List.filled_by(count, i => Int(i)) })
    step *= count
  }

  line = "array {name} start={start} element={element}{words}\n"
  Listed { name, line, array: name, sliced_from: [], start, element, axes }
}

// Returns a pick's text, and the indexes that it takes.
fn any_pick(indexes: [Int], edit rng: random.Rng) -> (Text, List<Int>) {
  if not indexes.is_empty() and rng.below(5) == 0 {
    index = rng.below(indexes.size)
    return ("{index}", [indexes[index]])
  }

  (has_from, has_to, has_stride) = (rng.below(2) == 0, rng.below(3) == 0, rng.below(2) == 0)
  to = if has_to { rng.below(indexes.size + 1) } else { indexes.size }
  from = if has_from { rng.below(min(to, 4) + 1) } else { 0 }
  stride = if has_stride { 1 + rng.below(4) } else { 1 }

  var text = "", taken = List<Int>(), at = from
  if has_from { text.add("{from}") }
  text.add(if has_to { ":{to}" } else { ":" })
  if has_stride { text.add(":{stride}") }
  while at < to {
    taken.push(indexes[at])
    at += stride
  }

  (text, taken)
}

fn Listed.any_slice(self, name: Str, edit rng: random.Rng) -> Listed {
  var axes = copy @axes, words = List<Text>()
  for edit axis in axes {
    if rng.below(3) == 0 { continue }
    (text, taken) = any_pick(axis.indexes, edit rng)
    words.push(" {axis.name}={text}")
    axis.indexes = taken
  }

  rng.shuffle(edit words)
  line = "slice {name} of={@name}{words.join("")}\n"
  Listed { ..self, name, line, sliced_from: @sliced_from + [@name], axes }
}

// Makes arrays that are close enough to meet, and slices of them at any depth, in a mixed order.
pub fn any_listed_views(edit rng: random.Rng) -> List<Listed> {
  var views: List<Listed> = [any_array("a0", edit rng)]
  for id in 1..2 + rng.below(7) {
    views.push(
      if rng.below(6) == 0 {
        any_array("a{id}", edit rng)
      } else {
        views[rng.below(id)].any_slice("s{id}", edit rng)
      }
    )
  }

  views
}

// The plain view that reaches the same bytes by the same indexes.
pub fn Listed.plain(self) -> View {
  start = @start + @axes.sum(axis => axis.step * (axis.indexes.first() else 0))
  dimensions = @axes.map(axis => Dimension {
    name: axis.name,
    count: axis.indexes.size,
    step: if axis.indexes is [first, second, ..] { (second - first) * axis.step } else { 0 },
  })

  View(@name, start, dimensions + [Dimension { name: "byte", count: @element, step: 1 }])
}

// Lists each element by its indexes in the array.
fn Listed.elements(self) -> List<List<Int>> {
  var elements: List<List<Int>> = [[]]
  for axis in @axes {
    elements = elements.flat_map(outer => axis.indexes.map(index => outer + [index]))
  }

  elements
}

fn Listed.first_byte_of(self, element: [Int]) -> Int {
  @start + List.filled_by(element.size, d => element[d] * @axes[d].step).sum()
}

pub fn Listed.bytes(self) -> Set<Int> {
  Set.of(@elements().flat_map(element => {
    List.filled_by(@element, byte => @first_byte_of(element) + byte)
  }))
}

fn Listed.indexed(self, element: [Int]) -> Text {
  parts = List.filled_by(element.size, d => {
    "{@axes[d].name}={@axes[d].indexes.find(element[d]) else panic("it's not in the view")}"
  })

  "{@name}[{parts.join(", ")}, byte=0]"
}

fn pick_for(indexes: [Int]) -> Text {
  [first, second, ..] = indexes else return "{indexes[0]}"
  to = indexes[indexes.size - 1] + 1
  if second == first + 1 { "{first}:{to}" } else { "{first}:{to}:{second - first}" }
}

// The one line that's right for two views of one array.
pub fn Listed.line_with(self, other: Listed) -> Text {
  theirs = Set.of(other.elements())
  shared = @elements().filter(element => theirs.has(element))
  lowest =
    shared.min_by(element => @first_byte_of(element)) else return "apart: {@name} and {other.name}"

  picks = List.filled_by(@axes.size, d => {
    "{@axes[d].name}={pick_for(Set.of(shared.map(element => element[d])).keys().sorted())}"
  })

  "clash at byte {@first_byte_of(lowest)}: {@indexed(lowest)} and {other.indexed(lowest)}; "
    + "they share {@array}[{picks.join(", ")}]"
}

// Checks each line about two views of one array, and returns the output without what they share.
pub fn without_checked_sharing(stdout: Str, views: [Listed]) -> Text {
  var rest = ""
  for line in stdout.lines() {
    names = line.cut_text(": ").1?.cut_text(" and ")
    if names is some((one, some(other)))
        and named_in(one, views) is some(first)
        and named_in(other, views) is some(second)
        and first.array == second.array {
      expect line == first.line_with(second)
    } else {
      expect not line.has(';')
    }

    rest.add("{line.cut(';').0}\n")
  }

  rest
}

fn named_in(text: Str, views: [Listed]) -> read Listed? {
  views.first_where(view => view.name == text.cut('[').0.cut(' ').0)
}

// Reads the input, which declares one view or one job on each line:
//
//     view NAME start=BYTE DIMENSION=COUNT*STEP …  # a comment
//     array NAME start=BYTE element=SIZE AXIS=COUNT AXIS=COUNT*STEP …
//     slice NAME of=PARENT AXIS=INDEX AXIS=FROM:TO AXIS=FROM:TO:EVERY …
//     job NAME reads=VIEW,… writes=VIEW,…
import ./arrays { Array, BadArray, DeclaredAxis, Selection, byte_axis }
import ./divisors { Positive }
import ./jobs { Access, Job, have_known_views }
import ./picks { BadPick, Pick }
import ./views { Address, Count, Dimension, OutsideBuffer, View, last_byte }

pub type Input {
  pub readonly views: List<View> = [],
  pub readonly parents: List<Size?> = [],  // For each view, the one that its `of=` names.
  pub readonly jobs: List<Job> = [],
  job_names: Set<Text> = Set(),
  view_ids: Map<Text, Size> = Map(),  // Each view's position in `views`, by its name.
}
  claim @parents.size == @views.size
  claim have_known_views(@jobs, @views.size)
  claim every name, id in @view_ids { id < @views.size and @views[id].name == name }

pub data BadLine { number: Int, message: Text }

// What's wrong with the line that's being read.
type Problem { message: Text }

fn problem(message: Str) -> Problem { Problem { message } }

pub fn Input.find_view(self, name: Str) -> Size? {
  claim if result is some(id) { id < @views.size and @views[id].name == name }

  @view_ids.get(name)
}

// These have a meaning in the input or the output.
const punctuation = ascii_set("#=,[]*;")

fn check_name(name: Str) {
  if name.is_empty() { fail problem("a name is missing") }
  if name.find_in(punctuation) is not none
      or name.chars.any(c => c.is_space() or c.is_unsafe_to_print()) {
    fail problem("'{name}' can't be a name: names have no spaces, control characters or #=,[]*;")
  }
}

fn parse_start(word: Str) -> Address {
  digits = word.strip_prefix("start=") else fail problem("expected start=BYTE, but got '{word}'")
  if digits.to_int() is some(number) and Address.of(number) is some(start) { return start }
  fail problem("the start has to be a whole number from 0 to {last_byte}")
}

fn parse_number(what: Str, digits: Str, least: Int, most: Int = Int.max_value()) -> Int {
  claim if succeeds { least <= result <= most }

  if digits.to_int() is some(number) and least <= number <= most { return number }
  fail problem("the {what} '{digits}' has to be a whole number from {least} to {most}")
}

// Reads words of the form NAME=VALUE, and refuses the first that repeats a name.
fn parse_each_once<T>(what: Str, words: [Str], parse_word: fn(Str) -> T fails Problem) -> List<T> {
  var parsed = List<T>(), names = Set<Str>()
  for word in words {
    parsed.push(parse_word(word))
    name = word.cut('=').0
    if not names.add(name) { fail repeated(what, name) }
  }

  parsed
}

fn repeated(what: Str, name: Str) -> Problem { problem("the {what} '{name}' is repeated") }

fn parse_dimension(word: Str) -> Dimension {
  if word.cut('=') is (name, some(value)) and value.cut('*') is (count, some(step)) {
    check_name(name)
    return Dimension {
      name,
      count: parse_number("count", count, least: 0),
      step: parse_number("step", step, least: -last_byte, most: last_byte),
    }
  }

  fail problem("expected DIMENSION=COUNT*STEP, but got '{word}'")
}

fn parse_view(words: [Str]) -> View {
  [name, start, ..] = words else fail problem("expected view NAME start=BYTE")
  check_name(name)
  address = parse_start(start)
  dimensions = parse_each_once("dimension", words[2..], parse_dimension)

  View(name, address, dimensions) catch OutsideBuffer(side) {
    fail problem(match side {
      :below_first_byte => "the view '{name}' reaches below byte 0"
      :above_last_byte => "the view '{name}' reaches above byte {last_byte}"
    })
  }
}

fn parse_element(word: Str) -> Positive {
  digits =
    word.strip_prefix("element=") else fail problem("expected element=SIZE, but got '{word}'")
  parse_number("element size", digits, least: 1)
}

fn parse_axis(word: Str) -> DeclaredAxis {
  (name, some(value)) =
    word.cut('=') else fail problem("expected AXIS=COUNT or AXIS=COUNT*STEP, but got '{word}'")

  check_name(name)
  if name == byte_axis { fail problem("an axis can't be named '{byte_axis}'") }

  (count, step) = value.cut('*')
  DeclaredAxis {
    name,
    count: parse_number("count", count, least: 1),
    step: if step is some(digits) { parse_number("step", digits, least: 1) } else { none },
  }
}

fn parse_array(words: [Str]) -> View {
  [name, start, element, _, ..] =
    words else fail problem("expected array NAME start=BYTE element=SIZE AXIS=COUNT ...")

  check_name(name)
  address = parse_start(start)
  size = parse_element(element)
  axes = parse_each_once("axis", words[3..], parse_axis)

  array = Array(name, address, size, axes) catch BadArray(reason) {
    fail problem(match reason {
      :step_too_small(axis, least) => "the step of '{axis}' has to be at least {least}"
      :above_last_byte => "the array '{name}' reaches above byte {last_byte}"
    })
  }

  View.of_selection(name, Selection.whole(array))
}

fn parse_index(digits: Str) -> Count { parse_number("index", digits, least: 0) }

fn parse_pick(text: Str) -> Pick {
  (from, some(rest)) = text.cut(':') else return :index(parse_index(text))
  (to, stride) = rest.cut(':')
  :range(
    if from.is_empty() { 0 } else { parse_index(from) },
    if to.is_empty() { none } else { parse_index(to) },
    if stride is some(digits) { parse_number("EVERY", digits, least: 1) } else { 1 },
  )
}

// Applies words such as `antenna=48:64` to what the parent selects.
fn parse_picks(words: [Str], parent: Selection) -> Selection {
  axes = parent.array.axes
  var axis_ids = Map<Text, Size>()
  for id, axis in axes[..axes.size - 1] { axis_ids[axis.name] = id }  // This leaves out `byte`.

  var selection = copy parent, is_picked = List.filled(axes.size, false)
  for word in words {
    (name, some(pick)) = word.cut('=') else fail problem("expected AXIS=PICK, but got '{word}'")
    axis = axis_ids.get(name) else fail problem("'{parent.array.name}' has no axis named '{name}'")
    if is_picked[axis] { fail repeated("axis", name) }
    is_picked[axis] = true

    count = parent.indexes[axis].count
    selection.narrow(axis, parse_pick(pick)) catch BadPick(reason) {
      fail problem(match reason {
        :index_past_count => "in '{word}', the index has to be below the parent's count of {count}"
        :to_past_count => "in '{word}', TO is past the parent's count of {count}"
        :from_past_to => "in '{word}', FROM is past TO"
      })
    }
  }

  selection
}

// Finds a view that a job or a slice names.
fn Input.view_above(self, name: Str) -> Size {
  claim if succeeds { result < @views.size }

  check_name(name)
  @find_view(name) else fail problem("there's no view named '{name}' above this line")
}

fn Input.add_slice(edit self, words: [Str]) {
  [name, of, ..] = words else fail problem("expected slice NAME of=PARENT")
  check_name(name)
  parent_name = of.strip_prefix("of=") else fail problem("expected of=PARENT, but got '{of}'")
  parent = @view_above(parent_name)
  whole = @views[parent].selection
    else fail problem("'{parent_name}' is a plain view, and only an array or a slice can be sliced")

  @add_view(View.of_selection(name, parse_picks(words[2..], whole.value)), parent)
}

fn Input.add_view(edit self, take view: View, parent: Size? = none) {
  if @view_ids.has(view.name) { fail problem("there's already a view named '{view.name}'") }
  @view_ids[view.name] = @views.size
  @views.push(view)
  @parents.push(parent)
}

// Reads a word such as `reads=raw,gains`.
fn Input.parse_accesses(self, word: Str) -> List<Access> {
  claim if succeeds {
    every access in result { access.view < @views.size }
  }

  (verb, some(names)) = word.cut('=') else fail not_an_access(word)
  if verb is not "reads" | "writes" { fail not_an_access(word) }

  var accesses = List<Access>()
  for name in names.split(',') {
    accesses.push(Access { view: @view_above(name), writes: verb == "writes" })
  }

  accesses
}

fn not_an_access(word: Str) -> Problem {
  problem("expected reads=VIEW,... or writes=VIEW,..., but got '{word}'")
}

fn Input.parse_job(self, words: [Str]) -> Job {
  claim if succeeds { result.has_known_views(@views.size) }

  name = words.first() else fail problem("expected job NAME")
  check_name(name)

  var accesses = List<Access>()
  for word in words[1..] { accesses.append(@parse_accesses(word)) }

  Job { name, accesses }
}

fn Input.add_job(edit self, take job: Job) {
  proved require job.has_known_views(@views.size)

  if @job_names.has(job.name) { fail problem("there's already a job named '{job.name}'") }
  @job_names.add(job.name)
  @jobs.push(job)
}

// A # only starts a comment at the start of a word, so that a name like `fill#1` is refused, and
// doesn't hide the rest of its line.
fn words_before_comment(line: Str) -> List<Str> {
  var words = line.words().list()
  if words.find_where(word => word.starts_with("#")) is some(comment) { words.truncate(comment) }
  words
}

// Unicode's line endings, other than LF. A comment would run on past one, over the next line.
fn is_other_line_ending(c: Char) -> Bool {
  c is '\r' | '\u{b}' | '\u{c}' | '\u{85}' | '\u{2028}' | '\u{2029}'
}

fn Input.add_line(edit self, bytes: [u8]) {
  line = bytes.utf8() else fail problem("this isn't UTF-8")
  if line.trim().chars.any(c => is_other_line_ending(c)) {
    fail problem("lines have to end with LF or CR LF")
  }

  words = words_before_comment(line)
  match words.first() else return {
    "view" => @add_view(parse_view(words[1..]))
    "array" => @add_view(parse_array(words[1..]))
    "slice" => @add_slice(words[1..])
    "job" => @add_job(@parse_job(words[1..]))
    other => fail problem("expected 'view', 'array', 'slice' or 'job', but got '{other}'")
  }
}

const byte_order_mark = "\u{feff}"

pub fn parse(bytes: [u8]) -> Input {
  var input = Input {}
  for index, line in (bytes.strip_prefix(byte_order_mark) else bytes).lines() {
    input.add_line(line) catch Problem { message } { fail BadLine { number: index + 1, message } }
  }

  input
}

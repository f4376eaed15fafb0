// Reads the input, which declares one view or one job on each line:
//
//     view NAME start=BYTE DIMENSION=COUNT*STEP …  # a comment
//     array NAME start=BYTE element=SIZE AXIS=COUNT AXIS=COUNT*STEP …
//     job NAME reads=VIEW,… writes=VIEW,…
import ./arrays { Array, BadArray, DeclaredAxis, byte_axis }
import ./divisors { Positive }
import ./jobs { Access, Job, have_known_views }
import ./views { Address, Count, Dimension, OutsideBuffer, Step, View, last_byte }

pub type Input {
  pub readonly views: List<View> = [],
  pub readonly jobs: List<Job> = [],
  job_names: Set<Text> = Set(),
  view_ids: Map<Text, Size> = Map(),  // Each view's position in `views`, by its name.
}
  claim have_known_views(@jobs, @views.size)
  claim every name, id in @view_ids { id < @views.size and @views[id].name == name }

pub data BadLine { number: Int, message: Text }

// What's wrong with the line that's being read.
type Problem { message: Text }

fn problem(message: Str) -> Problem { Problem { message } }

pub fn Input.find_view(self, name: Str) -> Size? {
  claim if result is some(id) { id < @views.size and @views[id].name == name }

  @view_ids.get(name)
}

// These have a meaning in the input or the output.
const punctuation = ascii_set("#=,[]*;")

fn check_name(name: Str) {
  if name.is_empty() { fail problem("a name is missing") }
  if name.find_in(punctuation) is not none
      or name.chars.any(c => c.is_space() or c.is_unsafe_to_print()) {
    fail problem("'{name}' can't be a name: names have no spaces, control characters or #=,[]*;")
  }
}

fn parse_start(word: Str) -> Address {
  digits = word.strip_prefix("start=") else fail problem("expected start=BYTE, but got '{word}'")
  if digits.to_int() is some(number) and Address.of(number) is some(start) { return start }
  fail problem("the start has to be a whole number from 0 to {last_byte}")
}

fn parse_count(digits: Str) -> Count {
  if digits.to_int() is some(number) and Count.of(number) is some(count) { return count }
  fail problem("the count '{digits}' has to be a whole number from 0 to {Int.max_value()}")
}

fn parse_step(digits: Str) -> Step {
  if digits.to_int() is some(number) and Step.of(number) is some(step) { return step }
  fail problem("the step '{digits}' has to be a whole number from -{last_byte} to {last_byte}")
}

fn parse_dimension(word: Str) -> Dimension {
  if word.cut('=') is (name, some(value)) and value.cut('*') is (count, some(step)) {
    check_name(name)
    return Dimension { name, count: parse_count(count), step: parse_step(step) }
  }

  fail problem("expected DIMENSION=COUNT*STEP, but got '{word}'")
}

fn parse_view(words: [Str]) -> View {
  [name, start, ..] = words else fail problem("expected view NAME start=BYTE")
  check_name(name)
  address = parse_start(start)

  var dimensions = List<Dimension>(), names = Set<Text>()
  for word in words[2..] {
    dimension = parse_dimension(word)
    if names.has(dimension.name) { fail problem("the dimension '{dimension.name}' is repeated") }
    names.add(dimension.name)
    dimensions.push(dimension)
  }

  View(name, address, dimensions) catch OutsideBuffer(side) {
    fail problem(match side {
      :below_first_byte => "the view '{name}' reaches below byte 0"
      :above_last_byte => "the view '{name}' reaches above byte {last_byte}"
    })
  }
}

fn parse_positive(what: Str, digits: Str) -> Positive {
  if digits.to_int() is some(number) and Positive.of(number) is some(positive) { return positive }
  fail problem("the {what} '{digits}' has to be a whole number from 1 to {Int.max_value()}")
}

fn parse_element(word: Str) -> Positive {
  digits =
    word.strip_prefix("element=") else fail problem("expected element=SIZE, but got '{word}'")
  parse_positive("element size", digits)
}

fn parse_axis(word: Str) -> DeclaredAxis {
  (name, some(value)) =
    word.cut('=') else fail problem("expected AXIS=COUNT or AXIS=COUNT*STEP, but got '{word}'")

  check_name(name)
  if name == byte_axis { fail problem("an axis can't be named '{byte_axis}'") }

  (count, step) = value.cut('*')
  DeclaredAxis {
    name,
    count: parse_positive("count", count),
    step: if step is some(digits) { parse_positive("step", digits) } else { none },
  }
}

fn parse_array(words: [Str]) -> View {
  [name, start, element, _, ..] =
    words else fail problem("expected array NAME start=BYTE element=SIZE AXIS=COUNT ...")

  check_name(name)
  address = parse_start(start)
  size = parse_element(element)

  var axes = List<DeclaredAxis>(), names = Set<Text>()
  for word in words[3..] {
    axis = parse_axis(word)
    if names.has(axis.name) { fail problem("the axis '{axis.name}' is repeated") }
    names.add(axis.name)
    axes.push(axis)
  }

  array = Array(name, address, size, axes) catch BadArray(reason) {
    fail problem(match reason {
      :step_too_small(axis, least) => "the step of '{axis}' has to be at least {least}"
      :above_last_byte => "the array '{name}' reaches above byte {last_byte}"
    })
  }

  View.of_array(array)
}

fn Input.add_view(edit self, take view: View) {
  if @view_ids.has(view.name) { fail problem("there's already a view named '{view.name}'") }
  @view_ids[view.name] = @views.size
  @views.push(view)
}

// Reads a word such as `reads=raw,gains`.
fn Input.parse_accesses(self, word: Str) -> List<Access> {
  claim if succeeds {
    every access in result { access.view < @views.size }
  }

  (verb, some(names)) = word.cut('=') else fail not_an_access(word)
  if verb is not "reads" | "writes" { fail not_an_access(word) }

  var accesses = List<Access>()
  for name in names.split(',') {
    check_name(name)
    view = @find_view(name) else fail problem("there's no view named '{name}' above this line")
    accesses.push(Access { view, writes: verb == "writes" })
  }

  accesses
}

fn not_an_access(word: Str) -> Problem {
  problem("expected reads=VIEW,... or writes=VIEW,..., but got '{word}'")
}

fn Input.parse_job(self, words: [Str]) -> Job {
  claim if succeeds { result.has_known_views(@views.size) }

  name = words.first() else fail problem("expected job NAME")
  check_name(name)

  var accesses = List<Access>()
  for word in words[1..] { accesses.append(@parse_accesses(word)) }

  Job { name, accesses }
}

fn Input.add_job(edit self, take job: Job) {
  proved require job.has_known_views(@views.size)

  if @job_names.has(job.name) { fail problem("there's already a job named '{job.name}'") }
  @job_names.add(job.name)
  @jobs.push(job)
}

// A # only starts a comment at the start of a word, so that a name like `fill#1` is refused, and
// doesn't hide the rest of its line.
fn words_before_comment(line: Str) -> List<Str> {
  var words = line.words().list()
  if words.find_where(word => word.starts_with("#")) is some(comment) { words.truncate(comment) }
  words
}

// Unicode's line endings, other than LF. A comment would run on past one, over the next line.
fn is_other_line_ending(c: Char) -> Bool {
  c is '\r' | '\u{b}' | '\u{c}' | '\u{85}' | '\u{2028}' | '\u{2029}'
}

fn Input.add_line(edit self, bytes: [u8]) {
  line = bytes.utf8() else fail problem("this isn't UTF-8")
  if line.trim().chars.any(c => is_other_line_ending(c)) {
    fail problem("lines have to end with LF or CR LF")
  }

  words = words_before_comment(line)
  match words.first() else return {
    "view" => @add_view(parse_view(words[1..]))
    "array" => @add_view(parse_array(words[1..]))
    "job" => @add_job(@parse_job(words[1..]))
    other => fail problem("expected 'view', 'array' or 'job', but got '{other}'")
  }
}

const byte_order_mark = "\u{feff}"

pub fn parse(bytes: [u8]) -> Input {
  var input = Input {}
  for index, line in (bytes.strip_prefix(byte_order_mark) else bytes).lines() {
    input.add_line(line) catch Problem { message } { fail BadLine { number: index + 1, message } }
  }

  input
}

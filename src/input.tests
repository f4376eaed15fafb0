import random
import ./listed { any_listed_views }
import ./model { busy_world, every_byte, reads, writes }
import ./nested { any_layout }
import ./printed { input_text }

fn error_in(text: Str) -> Text {
  _ = parse(text) catch e { return "{e.number}: {e.message}" }
  "no error"
}

test "views are read, around comments, blank lines and CR LF" {
  input =
    parse("# Two views\r\n\r\n view a\tstart=16 time=3*-8 byte=4*1 # note\r\nview lêer start=0")
  expect input.views == [
    View("a", 16, [
      Dimension { name: "time", count: 3, step: -8 },
      Dimension { name: "byte", count: 4, step: 1 },
    ]),
    View("lêer", 0, []),
  ]
  expect input.find_view("lêer") == 1
  expect input.find_view("b") is none
}

test "a byte order mark at the start is skipped" {
  expect parse("\u{feff}{two_views}").views == parse(two_views).views
}

test "a word that starts with # starts a comment" {
  comment = each("#", " #writes=b", "\t## writes=b#")
  expect parse("{comment}\n{two_views}job x reads=a {comment}").jobs
    == [Job { name: "x", accesses: [reads(0)] }]
}

test "a malformed view is refused, with its line" {
  expect error_in("\nview") == "2: expected view NAME start=BYTE"
  expect error_in("view a t=1*1") == "1: expected start=BYTE, but got 't=1*1'"
  expect error_in("view a start=0 t=4") == "1: expected DIMENSION=COUNT*STEP, but got 't=4'"
  expect error_in("view a start=0 =4*1") == "1: a name is missing"
  expect error_in("view a start=0 t=4*1 t=2*4") == "1: the dimension 't' is repeated"
  expect error_in("view a start=0\nview a start=1") == "2: there's already a view named 'a'"
  expect error_in("view a,b start=0").starts_with("1: 'a,b' can't be a name")
  expect error_in("view a\u{1b} start=0").starts_with("1: 'a\u{1b}' can't be a name")
  expect error_in("cut a") == "1: expected 'view', 'array', 'slice' or 'job', but got 'cut'"
}

test "a name can't have a space of any kind" {
  space = each("\u{a0}", "\u{2009}", "\u{202f}", "\u{3000}")
  expect error_in("view a{space} start=0").starts_with("1: 'a{space}' can't be a name")
  expect error_in("view a start=0 {space}t=1*1").starts_with("1: '{space}t' can't be a name")
  expect error_in("job x{space}writes{space}a").contains("can't be a name")
}

test "numbers that are out of range are refused" {
  start = each("-1", "4611686018427387904", "99999999999999999999", "1.5", "")
  expect error_in("view a start={start}")
    == "1: the start has to be a whole number from 0 to 4611686018427387903"
  expect error_in("view a start=0 t=-1*1")
    == "1: the count '-1' has to be a whole number from 0 to 9223372036854775807"
  expect error_in("view a start=0 t=1*-9223372036854775808").starts_with("1: the step '-9223")
}

test "a view's step may be as long as the buffer in either direction, and no longer" {
  sign = each("", "-")
  expect error_in("view a start=0 t=1*{sign}4611686018427387903") == "no error"
  expect error_in("view a start=0 t=1*{sign}4611686018427387904")
    == "1: the step '{sign}4611686018427387904' has to be a whole number from "
      + "-4611686018427387903 to 4611686018427387903"
}

test "a repeated name is reported after its own word's mistake, and before a later word's" {
  expect error_in("view a start=0 t=1*1 t=x*1").starts_with("1: the count 'x'")
  expect error_in("view a start=0 t=1*1 t=1*1 u") == "1: the dimension 't' is repeated"
  expect error_in("array a start=0 element=1 i=1 i=x").starts_with("1: the count 'x'")
  expect error_in("array a start=0 element=1 i=1 i=1 j") == "1: the axis 'i' is repeated"
}

test "a view that leaves the buffer is refused" {
  expect error_in("view a start=7 t=2*-8") == "1: the view 'a' reaches below byte 0"
  expect error_in("view a start=1 t=2*4611686018427387903")
    == "1: the view 'a' reaches above byte 4611686018427387903"
}

// Writes the last view that the text declares as a plain one.
fn last_view_in(text: Str) -> Text {
  views = parse(text).views
  input_text(views[views.size - 1..], []).trim()
}

test "an array's steps follow from its element and its counts" {
  expect last_view_in("array vis start=16 element=8 time=100 channel=4096 antenna=64")
    == "view vis start=16 time=100*2097152 channel=4096*512 antenna=64*8 byte=8*1"
}

test "an array's step may be given, and the steps before it follow" {
  expect last_view_in("array a start=0 element=4 plane=2 row=10*64 column=12*4")
    == "view a start=0 plane=2*640 row=10*64 column=12*4 byte=4*1"
  expect last_view_in("array a start=0 element=4 plane=2 row=1*64 column=12*5")
    == "view a start=0 plane=2*64 row=1*0 column=12*5 byte=4*1"
}

test "a malformed array is refused, with its line" {
  expect error_in("\narray a start=0 element=8")
    == "2: expected array NAME start=BYTE element=SIZE AXIS=COUNT ..."
  expect error_in("array a element=8 start=0 i=1") == "1: expected start=BYTE, but got 'element=8'"
  expect error_in("array a start=0 i=1 j=1") == "1: expected element=SIZE, but got 'i=1'"
  expect error_in("array a start=0 element=8 i")
    == "1: expected AXIS=COUNT or AXIS=COUNT*STEP, but got 'i'"
  expect error_in("array a start=0 element=8 byte=8") == "1: an axis can't be named 'byte'"
  expect error_in("array a start=0 element=8 i=2 i=3") == "1: the axis 'i' is repeated"
  expect error_in("array a start=0 element=8 =2") == "1: a name is missing"
  expect error_in("array a; start=0 element=8 i=2").starts_with("1: 'a;' can't be a name")
  expect error_in("view a start=0\narray a start=0 element=8 i=2")
    == "2: there's already a view named 'a'"
}

test "an array's element, counts and steps are at least 1" {
  bad = each("0", "-8", "", "1.5", "9223372036854775808")
  range = "'{bad}' has to be a whole number from 1 to 9223372036854775807"
  expect error_in("array a start=0 element={bad} i=2") == "1: the element size {range}"
  expect error_in("array a start=0 element=1 i={bad}") == "1: the count {range}"
  expect error_in("array a start=0 element=1 i=2*{bad}") == "1: the step {range}"
}

test "a step that's too small is refused, even if it's never taken" {
  expect error_in("array a start=0 element=4 i=3*3") == "1: the step of 'i' has to be at least 4"
  count = each(1, 10)
  expect error_in("array a start=0 element=4 row={count}*59 column=12*5")
    == "1: the step of 'row' has to be at least 60"
}

test "an array may reach the buffer's last byte, and no further" {
  shape = each(
    "element=1 i=4611686018427387904",
    "element=4611686018427387904 i=1",
    "element=8 one=1 i=2147483648 j=268435456",
    "element=1 one=1 i=2*4611686018427387903",
    "element=2 one=1 two=1*9223372036854775807 i=2305843009213693952",
  )
  expect parse("array a start=0 {shape}").views[0].extent?.high == last_byte
  expect error_in("array a start=1 {shape}")
    == "1: the array 'a' reaches above byte 4611686018427387903"
}

test "an array whose size would overflow is refused" {
  huge = Int.max_value()
  shape = each(
    "element={huge} i=1",
    "element=8 i={huge} j={huge}",
    "element=1 i={huge}*{huge}",
    "element=1 i=2 j=1*{huge}",
    "element=1 i=4294967296 j=4294967296",
  )
  expect error_in("array a start=5 {shape}")
    == "1: the array 'a' reaches above byte 4611686018427387903"
}

const grid = "array grid start=1000 element=4 plane=2 row=10*64 column=12\n"

test "a slice takes its picks in any order, and other axes whole" {
  expect last_view_in(grid + "slice s of=grid row=1::2 plane=1")
    == "view s start=1704 plane=1*0 row=5*128 column=12*4 byte=4*1"
  expect last_view_in(grid + "slice s of=grid column=:5 row=:")
    == "view s start=1000 plane=2*640 row=10*64 column=5*4 byte=4*1"
  expect last_view_in(grid + "slice s of=grid")
    == "view s start=1000 plane=2*640 row=10*64 column=12*4 byte=4*1"
}

test "a slice of a slice counts within its parent" {
  rows = grid + "slice rows of=grid row=1::2 plane=1\n"
  expect last_view_in(rows + "slice s of=rows column=3:12:4 row=1:5:3")
    == "view s start=1844 plane=1*0 row=2*384 column=3*16 byte=4*1"
  expect error_in(rows + "slice s of=rows row=5")
    == "3: in 'row=5', the index has to be below the parent's count of 5"
  expect error_in(rows + "slice s of=rows plane=:2")
    == "3: in 'plane=:2', TO is past the parent's count of 1"
  expect error_in(rows + "slice s of=rows row=6:") == "3: in 'row=6:', FROM is past TO"
}

test "a slice may be empty, even at the buffer's end, and can be sliced again" {
  empty = "array a start=0 element=1 i=2147483648 j=2147483648\nslice e of=a i=2147483648:\n"
  views = parse(empty + "slice s of=e i=: j=2147483647").views
  expect views[1].extent is none and views[2].extent is none
  expect error_in(empty + "slice s of=e i=0").starts_with("3: in 'i=0', the index has to be below")
}

test "an EVERY that's too large to take leaves just FROM" {
  expect last_view_in(grid + "slice s of=grid row=::2\nslice t of=s row=1::9223372036854775807")
    == "view t start=1128 plane=2*640 row=1*0 column=12*4 byte=4*1"
}

test "an axis may be named like the words before it" {
  expect last_view_in("array a start=8 element=2 start=2 element=3 of=4\nslice s of=a of=1 start=1")
    == "view s start=34 start=1*0 element=3*8 of=1*0 byte=2*1"
}

test "a malformed slice is refused, with its line" {
  expect error_in("slice s") == "1: expected slice NAME of=PARENT"
  expect error_in(grid + "slice s row=1 of=grid") == "2: expected of=PARENT, but got 'row=1'"
  expect error_in("slice s of=grid\n" + grid) == "1: there's no view named 'grid' above this line"
  expect error_in("slice s of=s") == "1: there's no view named 's' above this line"
  expect error_in("view v start=0 i=4*1\nslice s of=v i=1")
    == "2: 'v' is a plain view, and only an array or a slice can be sliced"
  expect error_in(grid + "slice grid of=grid") == "2: there's already a view named 'grid'"
  expect error_in(grid + "slice s[0] of=grid").starts_with("2: 's[0]' can't be a name")
  expect error_in(grid + "slice s of=grid row") == "2: expected AXIS=PICK, but got 'row'"
  expect error_in(grid + "slice s of=grid time=1") == "2: 'grid' has no axis named 'time'"
  expect error_in(grid + "slice s of=grid byte=0") == "2: 'grid' has no axis named 'byte'"
  expect error_in(grid + "slice s of=grid row=: row=:") == "2: the axis 'row' is repeated"
}

test "a pick's numbers are never wrapped or guessed" {
  pick = each("-1", "-1:", ":-1", "", "x", "1,2", "1:x", "9223372036854775808")
  expect error_in(grid + "slice s of=grid row={pick}").starts_with("2: the index '")

  stride = each("0", "-1", "", "1:1")
  expect error_in(grid + "slice s of=grid row=3:3:{stride}")
    == "2: the EVERY '{stride}' has to be a whole number from 1 to 9223372036854775807"
}

test "an array or a slice covers every byte of its elements, and no other" {
  var rng = random.new(8)
  for _ in 0..500 {
    listed = any_listed_views(edit rng)
    views = parse(listed.map(view => view.line).join("")).views
    expect views.map(view => every_byte(view)) == listed.map(view => view.bytes())
  }
}

const two_views = "view a start=0\nview b start=1\n"

test "jobs are read in order, with all that they read and write" {
  expect parse(two_views + "job x writes=b reads=a,b writes=a\njob a").jobs == [
    Job { name: "x", accesses: [writes(1), reads(0), reads(1), writes(0)] },
    Job { name: "a", accesses: [] },
  ]
}

test "what's written out reads back the same, however large its numbers are" {
  var rng = random.new(6)
  for _ in 0..300 {
    (small_views, jobs) = busy_world(edit rng)
    views = small_views + [any_layout(edit rng).any_view(edit rng).view]
    input = parse(input_text(views, jobs))
    expect input.views == views
    expect input.jobs == jobs
  }
}

test "a malformed job is refused, with its line" {
  expect error_in("job") == "1: expected job NAME"
  expect error_in("job x\njob x") == "2: there's already a job named 'x'"
  expect error_in("job x reads=a\n" + two_views) == "1: there's no view named 'a' above this line"
  expect error_in(two_views + "job x reads=a, b") == "3: a name is missing"
  expect error_in(two_views + "job writes=a").starts_with("3: 'writes=a' can't be a name")

  word = each("write=a", "writes", "a")
  expect error_in(two_views + "job x {word}")
    == "3: expected reads=VIEW,... or writes=VIEW,..., but got '{word}'"
}

// Counts the views, dimensions, jobs, reads and writes.
fn declared_in(input: Input) -> List<Int> {
  [
    input.views.size,
    input.views.sum(view => view.dimensions.size),
    input.jobs.size,
    input.jobs.sum(job => job.accesses.count(access => not access.writes)),
    input.jobs.sum(job => job.accesses.count(access => access.writes)),
  ]
}

// Whatever is left unread can't clash, so it would pass for safe.
fn expect_refused_or_all_read(text: Str, declared: [Int]) {
  input = parse(text) catch _ { return }
  expect declared_in(input) == declared
}

test "a stray character in a word never hides a part of the input" {
  text = two_views + "view c start=16 t=10*2 byte=2*1\njob fill reads=a,b writes=c\njob sum reads=c"
  expect declared_in(parse(text)) == [3, 2, 2, 3, 1]

  stray = Char(each(u8(0)..128))
  for at in 1..=text.size {
    if text[at - 1].is_space() { continue }
    expect_refused_or_all_read("{text[..at]}{stray}{text[at..]}", [3, 2, 2, 3, 1])
  }
}

test "a comment never hides the next line, whatever ends its own" {
  // These are all that Unicode counts as the end of a line, and two mixtures.
  ending =
    each("\n", "\r\n", "\r", "\u{b}", "\u{c}", "\u{85}", "\u{2028}", "\u{2029}", "\r\r\n", "\n\r")
  lines = ["# Views", "view a start=0 t=2*1 # one", "job x writes=a #", "job y reads=a # two", ""]
  if ending.has('\n') {
    expect declared_in(parse(lines.join(ending))) == [1, 1, 2, 1, 1]
  }

  for at in 1..lines.size {
    text = lines[..at].join("\n") + ending + lines[at..].join("\n")
    expect_refused_or_all_read(text, [1, 1, 2, 1, 1])
  }
}

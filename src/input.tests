fn error_in(text: Str) -> Text {
  _ = parse(text) catch e { return "{e.number}: {e.message}" }
  "no error"
}

test "views are read, around comments, blank lines and CR LF" {
  input =
    parse("# Two views\r\n\r\n view a\tstart=16 time=3*-8 byte=4*1 # note\r\nview lêer start=0")
  expect input.views == [
    View("a", 16, [
      Dimension { name: "time", count: 3, step: -8 },
      Dimension { name: "byte", count: 4, step: 1 },
    ]),
    View("lêer", 0, []),
  ]
  expect input.find_view("lêer") == 1
  expect input.find_view("b") is none
}

test "a malformed view is refused, with its line" {
  expect error_in("\nview") == "2: expected view NAME start=BYTE"
  expect error_in("view a t=1*1") == "1: expected start=BYTE, but got 't=1*1'"
  expect error_in("view a start=0 t=4") == "1: expected DIMENSION=COUNT*STEP, but got 't=4'"
  expect error_in("view a start=0 =4*1") == "1: a name is missing"
  expect error_in("view a start=0 t=4*1 t=2*4") == "1: the dimension 't' is repeated"
  expect error_in("view a start=0\nview a start=1") == "2: there's already a view named 'a'"
  expect error_in("view a,b start=0").starts_with("1: 'a,b' can't be a name")
  expect error_in("view a\u{1b} start=0").starts_with("1: 'a\u{1b}' can't be a name")
  expect error_in("slice a") == "1: expected 'view', but got 'slice'"
}

test "numbers that are out of range are refused" {
  start = each("-1", "4611686018427387904", "99999999999999999999", "1.5", "")
  expect error_in("view a start={start}")
    == "1: the start has to be a whole number from 0 to 4611686018427387903"
  expect error_in("view a start=0 t=-1*1")
    == "1: the count '-1' has to be a whole number from 0 to 9223372036854775807"
  expect error_in("view a start=0 t=1*-9223372036854775808").starts_with("1: the step '-9223")
}

test "a view that leaves the buffer is refused" {
  expect error_in("view a start=7 t=2*-8") == "1: the view 'a' reaches below byte 0"
  expect error_in("view a start=1 t=2*4611686018427387903")
    == "1: the view 'a' reaches above byte 4611686018427387903"
}

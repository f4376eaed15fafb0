import random
import ./model { SmallView, expect_reaches, plenty, share_a_byte, view_of }
import ./nested { any_layout }

fn expect_clash(first: View, second: View, work_limit: Int) {
  verdict = compare(first, second, work_limit)
  :clash(found) = verdict else panic("expected a clash, but got {verdict}")
  expect_reaches(first, found.first, found.byte)
  expect_reaches(second, found.second, found.byte)
}

fn expect_same_as_listing(first: View, second: View) {
  if share_a_byte(first, second) {
    expect_clash(first, second, plenty)
  } else {
    expect compare(first, second, plenty) == :apart
  }
}

test "it agrees with listing every byte" (first: SmallView, second: SmallView) {
  expect_same_as_listing(first.view(), second.view())
}

// Makes a view of a few bytes that may stretch over the whole buffer.
fn huge_view(edit rng: random.Rng) -> View {
  loop {
    start = rng.below(16) * (last_byte / 15) / 4 * 4 + rng.below(3)
    shape = List.filled_by(
      rng.below(4),
      _ => (1 + rng.below(4), (rng.below(31) - 15) * (last_byte / 15) / 4 * 4 + rng.below(3) - 1),
    )
    return view_of(start, shape) catch _ { continue }
  }
}

test "it agrees with listing every byte when the steps are huge" {
  var rng = random.new(2)
  for _ in 0..20_000 {
    expect_same_as_listing(huge_view(edit rng), huge_view(edit rng))
  }
}

// Makes a view with counts and steps of any size that reaches `byte`.
fn view_through(byte: Int, edit rng: random.Rng) -> View {
  var start = byte, shape = List<(Int, Int)>()
  for _ in 0..1 + rng.below(4) {
    count_bits = rng.below(59)
    count = 1 + rng.below(1 << count_bits)
    step = rng.below(1 << (58 - count_bits)) * (2 * rng.below(2) - 1)
    start -= step * rng.below(count)
    shape.push((count, step))
  }

  view_of(start, shape)
}

test "large views that were made to meet are never apart" {
  var rng = random.new(3)
  for _ in 0..2000 {
    (first, second) = (view_through(1 << 61, edit rng), view_through(1 << 61, edit rng))
    if compare(first, second, 300) != :undecided { expect_clash(first, second, 300) }
  }
}

test "antennas of a terabyte buffer are told apart in a few steps" {
  // The buffer has 500,000 times, of 4,096 channels, of 64 antennas, of 8 bytes.
  shape = [(500_000, 2_097_152), (4096, 512), (32, 16), (8, 1)]
  expect compare(view_of(0, shape), view_of(8, shape), 50) == :apart
  expect_clash(view_of(0, shape), view_of(7, shape), 50)
  expect compare(view_of(0, shape), view_of(8, shape), 0) == :undecided
}

test "large plain views of one nested layout are decided rightly, within 100 steps" {
  var rng = random.new(4), clash_count = 0, searched_apart_count = 0
  for _ in 0..20_000 {
    layout = any_layout(edit rng)
    (first, second) = (layout.any_view(edit rng), layout.any_view(edit rng))
    if first.meets(second) {
      expect_clash(first.view, second.view, 100)
      clash_count += 1
    } else {
      expect compare(first.view, second.view, 100) == :apart
      if compare(first.view, second.view, 0) == :undecided { searched_apart_count += 1 }
    }
  }

  // The views would show little if they all clashed, or were apart by their ranges alone.
  expect clash_count > 4000 and searched_apart_count > 4000
}

test "an empty view touches nothing, even itself" {
  empty = view_of(5, [(last_byte, last_byte), (0, 1)])
  expect compare(empty, empty, plenty) == :apart
  expect compare(view_of(0, [(10, 1)]), empty, plenty) == :apart
}

test "views that are empty, start together or lie in separate ranges take no steps" {
  even = view_of(10, [(5, 2)])
  expect compare(even, view_of(12, [(0, 1)]), 0) == :apart
  expect compare(even, view_of(19, [(5, 2)]), 0) == :apart
  expect compare(even, view_of(9, [(5, -2)]), 0) == :apart
  expect_clash(even, view_of(10, [(3, -3)]), 0)
}

test "a view may reach both ends of the buffer, and no further" {
  forward = view_of(0, [(last_byte + 1, 1)])
  backward = view_of(last_byte, [(last_byte + 1, -1)])
  expect_clash(forward, backward, plenty)
  expect_clash(backward, forward, plenty)
  expect_clash(view_of(3, [(Int.max_value(), 0)]), backward, plenty)

  expect view_of(1, [(last_byte + 1, 1)]) fails OutsideBuffer.above_last_byte
  expect view_of(0, [(Int.max_value(), last_byte)]) fails OutsideBuffer.above_last_byte
  expect view_of(4, [(2, 100), (2, -5)]) fails OutsideBuffer.below_first_byte
}

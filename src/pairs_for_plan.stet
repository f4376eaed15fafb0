// The pairs of views that `plan` tries. It pairs the views that are written with those that are
// used, without looking at every pair. To do so, it cuts both groups again and again, until they're
// small or most of their pairs meet.
part of jobs

// Two groups of up to this many views each are quicker to go through than to cut.
const few = 24

// This protects the stack. Groups that are still large at this depth are gone through whole.
const max_levels = 200

type Levels = Int where 0 <= it <= max_levels

// It has the clashes that were found so far, in no particular order.
type Pairing { views: [View], usages: [Usage], work_limit: Int, clashes: List<Clash> = [] }
  claim @usages.size == @views.size
  claim every clash in @clashes { clash.is_true_of(@views) and is_contested(@usages, clash) }
  claim every clash in @clashes {
    clash.first < @views.size
      and clash.second < @views.size
      and clash.verdict == compare(@views[clash.first], @views[clash.second], @work_limit)
  }

  claim @clashes.all_distinct(clash => (clash.first, clash.second))

// Returns whether one job writes `written` and another uses `used`. If that's also so the other way
// round, only the view that was declared first leads, so that no pair is compared twice.
fn leads(usages: [Usage], written: Size, used: Size) -> Bool {
  max(written, used) < usages.size
    and has_two_jobs(usages[written].writers, usages[used].users)
    and (written <= used or not has_two_jobs(usages[used].writers, usages[written].users))
}

fn Pairing.compare_all(edit self, written: [Range], used: [Range]) {
  proved require are_ranges_of(@views, written) and are_ranges_of(@views, used)
  proved require every clash in @clashes { not is_led_from(@usages, written, clash) }
  claim only_adds_led_from(@usages, written, old @clashes, @clashes)
  claim every one in written, other in used { @has_settled(one.view, other.view) }

  for at, one in written {
    invariant only_adds_led_from(@usages, written[..at], old @clashes, @clashes)
    invariant every done in written[..at], other in used { @has_settled(done.view, other.view) }

    spec before = @clashes
    for next, other in used {
      invariant before.is_prefix_of(@clashes)
      invariant every k in before.size..@clashes.size {
        leader_of(@usages, @clashes[k]) == one.view and any done in used[..next] {
          @clashes[k].first + @clashes[k].second == one.view + done.view
        }
      }

      invariant every done in used[..next] { @has_settled(one.view, done.view) }

      if one.high < other.low or other.high < one.low { continue }
      if not leads(@usages, one.view, other.view) { continue }

      (first, second) = (min(one.view, other.view), max(one.view, other.view))
      verdict = compare(@views[first], @views[second], @work_limit)
      if verdict is not :apart { @clashes.push(Clash { first, second, verdict }) }
    }
  }
}

fn Pairing.add_clashes(edit self, written: [Range], used: [Range], levels_left: Levels) {
  decreases levels_left
  proved require are_ranges_of(@views, written) and are_ranges_of(@views, used)
  proved require every clash in @clashes { not is_led_from(@usages, written, clash) }
  claim only_adds_led_from(@usages, written, old @clashes, @clashes)
  claim every one in written, other in used { @has_settled(one.view, other.view) }

  is_small = max(written.size, used.size) <= few or min(written.size, used.size) <= 1
  if is_small or levels_left == 0 { return @compare_all(written, used) }

  cut = best_cut(@views, written, used) else return @compare_all(written, used)
  (ones, others) = (cut.divide(@views, written), cut.divide(@views, used))
  spec sides = others
  @add_clashes(ones.below, others.below + others.across, levels_left - 1)
  spec after_below = self
  @add_clashes(ones.across, used, levels_left - 1)
  spec after_across = self
  @add_clashes(ones.above, others.across + others.above, levels_left - 1)

  // The only pairs that none of those had are on opposite sides of the cut.
  prove every one in written, other in used { @has_settled(one.view, other.view) } by {
    prove ones.below.has(one) or ones.across.has(one) or ones.above.has(one)
    prove sides.below.has(other) or sides.across.has(other) or sides.above.has(other)
    if ones.below.has(one) and sides.above.has(other) {
      cuts.opposite_sides_are_apart(cut, @views, one, other)
    } else if ones.above.has(one) and sides.below.has(other) {
      cuts.opposite_sides_are_apart(cut, @views, other, one)
    } else if ones.below.has(one) {
      prove (sides.below + sides.across).has(other)
      prove after_below.has_settled(one.view, other.view)
    } else if ones.above.has(one) {
      prove (sides.across + sides.above).has(other)
    } else {
      prove after_across.has_settled(one.view, other.view)
    }
  }
}

fn written_among(usages: [Usage], ranges: [Range]) -> List<Range> {
  proved require every range in ranges { range.view < usages.size }

  ranges.filter(range => usages[range.view].writers is not :nobody)
}

// Goes through the ranges a run at a time, where no range reaches from one run into the next. Most
// plans fall into small runs, which need no cuts.
fn Pairing.add_clashes_among(edit self, ranges: [Range]) {
  proved require are_ranges_of(@views, ranges) and @clashes.is_empty()
  proved require every later in 0..ranges.size, earlier in 0..later {
    ranges[earlier].low <= ranges[later].low
  }

  claim every one in ranges, other in ranges { @has_settled(one.view, other.view) }

  var start = 0, reach = 0
  for at, range in ranges {
    invariant start <= at and (at < ranges.size or start == at)
    invariant every i in 0..at { ranges[i].high <= reach }

    // The runs so far end below all the rest, so they're apart from those.
    invariant every i in 0..start, j in start..ranges.size { ranges[i].high < ranges[j].low }
    invariant every clash in @clashes { is_led_from(@usages, ranges[..start], clash) }
    invariant every i in 0..start, j in 0..ranges.size {
      @has_settled(ranges[i].view, ranges[j].view) and @has_settled(ranges[j].view, ranges[i].view)
    }

    reach = max(reach, range.high)
    if ranges.get(at + 1) is some(next) and next.low <= reach { continue }

    run = ranges[start..at + 1]
    @add_clashes(written_among(@usages, run), run, max_levels)
    start = at + 1
  }
}

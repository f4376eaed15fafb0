// Sorts views by where they lie, so that those in separate ranges needn't be paired at all.
import ./views { Address, View }

// The lowest and the highest byte of a view, which is given by its position in the list of views.
pub data Range { view: Size, low: Address, high: Address }

pub spec fn Range.is_true_of(self, views: [View]) -> Bool {
  @view < views.size
    and views[@view].extent is some(extent)
    and extent.low == @low
    and extent.high == @high
}

// Each is the range of a different view.
pub spec fn are_ranges_of(views: [View], ranges: [Range]) -> Bool {
  (every range in ranges { range.is_true_of(views) }) and ranges.all_distinct(range => range.view)
}

// Returns the range of each wanted view that isn't empty, in the order of their lowest bytes.
pub fn sorted_ranges(views: [View], is_wanted: [Bool]) -> List<Range> {
  proved require is_wanted.size == views.size
  claim are_ranges_of(views, result)
  claim every later in 0..result.size, earlier in 0..later {
    result[earlier].low <= result[later].low
  }

  claim every id, view in views {
    if is_wanted[id] and view.extent is not none {
      any range in result { range.view == id }
    }
  }

  var ranges = List<Range>()
  for id, view in views {
    if is_wanted[id] and view.extent is some(extent) {
      ranges.push(Range { view: id, low: extent.low, high: extent.high })
    }
  }

  ranges.sort_by_int(range => range.low)
  ranges
}

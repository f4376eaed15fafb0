// What the latest visits say of all the visits so far.
part of visits

spec fn lists(busier: [List<Size>], view: Size, other: Size) -> Bool {
  view < busier.size and busier[view].has(other)
}

spec fn batch_of(visit: Visit?) -> Int {
  if visit is some(known) { known.batch } else { 0 }
}

spec fn Latest.covers(self, visit: Visit) -> Bool {
  batch_of(@use) >= visit.batch and (not visit.access.writes or batch_of(@write) >= visit.batch)
}

// Each of the two is as it was, or it's this visit, which is no earlier.
spec fn only_moves_up_to(was: Latest, now: Latest, visit: Visit) -> Bool {
  (now.use == was.use or (now.use == visit and visit.batch >= batch_of(was.use)))
    and (now.write == was.write
      or (now.write == visit and visit.batch >= batch_of(was.write) and visit.access.writes))
}

// The visit counts for its own view, and for each one that's listed as busier.
spec fn is_recorded(
  visit: Visit,
  busier: [List<Size>],
  to_view: [Latest],
  to_quieter: [Latest],
) -> Bool {
  visit.access.view < min(busier.size, to_view.size)
    and to_view[visit.access.view].covers(visit)
    and every view in busier[visit.access.view] {
      view < to_quieter.size and to_quieter[view].covers(visit)
    }
}

spec fn Latest.keeps(self, visit: Visit) -> Bool { @use == visit or @write == visit }

// Each visit that's kept was made, and to a view that it's kept for.
spec fn keep_only_real_visits(
  all: [Visit],
  busier: [List<Size>],
  to_view: [Latest],
  to_quieter: [Latest],
) -> Bool {
  every view in 0..to_view.size, visit: Visit {
    if to_view[view].keeps(visit) { all.has(visit) and visit.access.view == view }
  }
    and every view in 0..to_quieter.size, visit: Visit {
      if to_quieter[view].keeps(visit) { all.has(visit) and lists(busier, visit.access.view, view) }
    }
}

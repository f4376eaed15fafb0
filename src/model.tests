// A slow, plain model for the tests, which lists every byte of a view.
import random
import ./jobs { Access, Job }
import ./views { Dimension, View }

// A work limit that decides any small pair.
pub const plenty = 1_000_000

// A work limit that leaves some small pairs undecided.
pub type LowLimit = Int where 0 <= it <= 30

type SmallStart = Int where 0 <= it <= 40
type SmallCount = Int where 0 <= it <= 5
type SmallStep = Int where -12 <= it <= 12
type SmallShape = List<(SmallCount, SmallStep)> where it.size <= 3

// Describes a view that's small enough to list, and close enough to the others to meet them.
pub data SmallView { offset: SmallStart, shape: SmallShape }

pub fn SmallView.view(self, name: Str = "v") -> View {
  view_of(200 + @offset, @shape.map(((count, step)) => (Int(count), Int(step))), name)
}

// Makes a view from a count and a step for each dimension.
pub fn view_of(start: Int, shape: [(Int, Int)], name: Str = "v") -> View {
  dimensions = List.filled_by(shape.size, d => {
    Dimension { name: "{name}_d{d}", count: shape[d].0, step: shape[d].1 }
  })

  View(name, start, dimensions)
}

pub fn every_byte(view: View) -> Set<Int> {
  var bytes = Set.of([Int(view.start)])
  for dimension in view.dimensions {
    var more = Set<Int>()
    for byte in bytes {
      for index in 0..dimension.count { more.add(byte + index * dimension.step) }
    }

    bytes = more
  }

  bytes
}

pub fn share_a_byte(first: View, second: View) -> Bool {
  every_byte(first).has_any(every_byte(second))
}

pub fn expect_reaches(view: View, indexes: [Int], byte: Int) {
  expect indexes.size == view.dimensions.size

  var reached = i128(view.start)
  for d, dimension in view.dimensions {
    expect 0 <= indexes[d] < dimension.count
    reached += i128(indexes[d]) * dimension.step
  }

  expect reached == byte
}

type SmallViews = List<SmallView> where 1 <= it.size <= 5
type SmallJob = List<(u8, Bool)> where it.size <= 3
type SmallJobs = List<SmallJob> where it.size <= 8

// Describes a few views, and a few jobs that use them.
pub data SmallWorld { small_views: SmallViews, small_jobs: SmallJobs }

pub fn SmallWorld.views(self) -> List<View> {
  List.filled_by(@small_views.size, id => @small_views[id].view("v{id}"))
}

pub fn SmallWorld.jobs(self) -> List<Job> {
  List.filled_by(@small_jobs.size, id => Job {
    name: "j{id}",
    accesses: @small_jobs[id].map(((pick, is_write)) => Access {
      view: Int(pick) % @small_views.size,
      writes: is_write,
    }),
  })
}

pub fn reads(view: Size) -> Access { Access { view, writes: false } }
pub fn writes(view: Size) -> Access { Access { view, writes: true } }

pub fn job_of(accesses: [Access]) -> Job { Job { name: "j", accesses } }

// Makes more views and jobs than a SmallWorld has. Their names aren't in alphabetical order.
pub fn busy_world(edit rng: random.Rng) -> (List<View>, List<Job>) {
  views = List.filled_by(2 + rng.below(11), id => {
    shape = List.filled_by(rng.below(4), _ => (rng.below(6), rng.below(25) - 12))
    view_of(200 + rng.below(40), shape, "v{rng.below(10)}_{id}")
  })

  jobs = any_jobs(views.size, edit rng)
  (views, jobs)
}

pub fn any_jobs(view_count: Int, edit rng: random.Rng) -> List<Job> {
  List.filled_by(rng.below(40), id => Job {
    name: "j{rng.below(10)}_{id}",
    accesses: List.filled_by(rng.below(4), _ => {
      Access { view: rng.below(view_count), writes: rng.below(3) == 0 }
    }),
  })
}

import ./samples { Counter }

// Each shot is a counter and a clock.
fn order_of(shots: [(Size, Int)], folder: Str = "flat") -> (List<Int>, List<Doubt>) {
  pictures = shots.map(((counter, clock)) => Picture { path: "", counter, clock })
  order = order_pictures(folder, pictures, 100_000)
  (order.pictures.map(picture => Int(picture.counter)), order.doubts)
}

const years = 800_000_000

test "counters decide the order, whatever the clock says" {
  expect order_of([]) == ([], [])
  expect order_of([(3, 0), (1, years), (2, years + 5)]) == ([1, 2, 3], [])
  expect order_of([(1, 20), (2, -years), (9998, 0), (9999, 10)]) == ([9998, 9999, 1, 2], [])
  expect order_of([(1, 20), (99_999, 10)]) == ([99_999, 1], [])
}

test "a reset right at the wrap leaves the counters to decide, with a doubt" {
  expect order_of([(1, 0), (9999, years)]) == ([9999, 1], [:unclear_wrap(1, 9999)])
}

test "a wide gap that the clock ran across isn't a wrap" {
  expect order_of([(1, 0), (2, 10), (7000, 20)]) == ([1, 2, 7000], [:unclear_wrap(2, 7000)])
}

test "a repeated counter is ordered by the clock, with a doubt" {
  expect order_of([(5, 20), (5, 10), (4, 0)]) == ([4, 5, 5], [:repeated_counter(5)])
}

test "a full folder begins at 1, even with a picture lost at a reset" {
  lost = each(0, 5000)
  var shots = List<(Size, Int)>()
  for counter in 1..=9999 {
    if counter != lost {
      shots.push((counter, if counter < 5000 { years + counter } else { counter }))
    }
  }

  expect order_of(shots).0 == shots.map(shot => Int(shot.0))
}

test "a steady run is put back in order wherever it wraps" (first: Counter, count: Counter) {
  shots = List.filled_by(count, index => (Size((first - 1 + index) % 9999 + 1), index))
  expect order_of(shots.reversed()).0 == shots.map(shot => Int(shot.0))
}

test "a run that uses every counter, or all but one, is put back in order" {
  shots = List.filled_by(each(9998, 9999), index => (Size((4999 + index) % 9999 + 1), index))
  expect order_of(shots).0 == shots.map(shot => Int(shot.0))
}

test "a second reset to the same date doesn't make a camera's full folder look wrapped" {
  lost = each(0, 1, 5)
  var shots = List<(Size, Int)>()
  for counter in 1..5000 { shots.push((Size(counter), 20_000 + counter)) }
  for counter in 5000 + lost..=9999 { shots.push((Size(counter), counter)) }
  expect order_of(shots, "DCIM/100MEDIA").0 == shots.map(shot => Int(shot.0))
}

test "counters that run over the wrap within a camera's folder are still followed" {
  expect order_of([(1, 20), (2, 0), (9999, 10)], "DCIM/100MEDIA") == ([9999, 1, 2], [])
}

// The widest gap is from 1000 to 5500, which is under half of the counters.
fn order_of_spread(clocks: [Int], folder: Str) -> (List<Int>, Bool) {
  (counters, doubts) = order_of([(1000, clocks[0]), (5500, clocks[1]), (9000, clocks[2])], folder)
  (counters, not doubts.is_empty())
}

test "a narrow gap is a wrap only if the clock says so, in a folder that isn't the camera's" {
  straight: List<Int> = [1000, 5500, 9000]
  expect order_of_spread([0, 1, 2], each("flat", "100MEDIA")) == (straight, false)
  expect order_of_spread([2, 0, 1], "flat") == ([5500, 9000, 1000], true)
  expect order_of_spread([2, 0, 1], "100MEDIA") == (straight, true)
  expect order_of_spread([years, 0, 1], "flat") == (straight, true)
  expect order_of_spread([years, 0, 1], "100MEDIA") == (straight, false)
}

test "a full folder's wrap is where the clock goes back, unless the camera made the folder" {
  // The pictures come in bursts, and one has no clock.
  var taken = List.filled_by(9999, index => {
    Picture { path: "", counter: (4999 + index) % 9999 + 1, clock: index / 3 }
  })

  taken[6000].clock = none
  expect order_pictures("flat", taken, 100).pictures == taken
  expect order_pictures("100MEDIA", taken, 100)
    == Order { pictures: taken.sorted_by(shot => shot.counter), doubts: [] }
}

test "pictures with no clock are passed over in judging whether the clock ran on" {
  damaged = Picture { path: "", counter: 1, clock: none }
  first = [Picture { ..damaged, clock: 0 }, damaged]
  expect runs_on(first, [damaged, Picture { ..damaged, clock: 100 }], 100)
  expect not runs_on(first, [damaged, Picture { ..damaged, clock: 101 }], 100)
  expect not runs_on(first, [damaged], 100)
}

// A camera with a steady clock takes each range of counters in turn.
fn steady_shots(ranges: [(Int, Int)]) -> List<Picture> {
  var taken = List<Picture>()
  for (first, last) in ranges {
    for counter in first..=last { taken.push(Picture { path: "", counter, clock: taken.size }) }
  }

  taken
}

fn first_and_doubts(folder: Str, pictures: [Picture]) -> (Int, List<Doubt>) {
  order = order_pictures(folder, pictures, 100_000)
  (order.pictures[0].counter, order.doubts)
}

test "a long run's wrap is found though blanks were deleted around it" {
  taken = steady_shots([(5000, 9980), (15, 4990)])
  expect first_and_doubts("flat", taken) == (5000, [:unclear_wrap(4990, 5000)])
  expect first_and_doubts("100MEDIA", taken) == (15, [:unclear_wrap(4990, 5000)])
}

test "a windy day's deleted blanks aren't taken for the start of a long run" {
  taken = steady_shots([(6000, 9899), (10, 999), (2500, 4999)])
  expect first_and_doubts("flat", taken) == (6000, [:unclear_wrap(4999, 6000)])
  expect first_and_doubts("100MEDIA", taken) == (10, [:unclear_wrap(4999, 6000)])
}

test "a full folder's wrap is found though its last picture is damaged" {
  var taken = steady_shots([(5000, 9999), (1, 4999)])
  taken[9998].clock = none
  expect first_and_doubts("flat", taken) == (5000, [:unclear_wrap(4999, 5000)])
}

// Each deletion has a first counter and a length. Together they take under half of the counters,
// since the rest would otherwise look like a short run.
type DeletedCount = Int where 1 <= it <= 1600
type Deletions = List<(Counter, DeletedCount)> where it.size <= 3
type UnusedCount = Int where 1 <= it <= 9998

test "a steady run with blanks deleted is never put out of order without a doubt" (
  first: Counter,
  unused: UnusedCount,
  deletions: Deletions,
) {
  taken = List
    .filled_by(9999 - unused, index => Picture {
      path: "",
      counter: (first - 1 + index) % 9999 + 1,
      clock: index,
    })
    .filter(shot => {
      deletions.all(((from, count)) => (shot.counter - from).floor_mod(9999) >= count)
    })

  expect order_pictures("flat", taken.reversed(), 100_000).pictures == taken
  numbered = order_pictures("100MEDIA", taken.reversed(), 100_000)
  expect numbered.pictures == taken or not numbered.doubts.is_empty()
}

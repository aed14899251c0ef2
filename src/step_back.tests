import ./samples { Role }

// Each shot is a counter and a clock.
fn found_in(shots: [(Size, Int?)]) -> (Int, Int)? {
  first_doubtful(shots.map(((counter, clock)) => Picture { path: "", counter, clock }), 1000)
}

test "a step back is a doubt up to the longest gap" {
  expect found_in([(1, 5000), (3, each(4999, 4000))]) == (0, 1)
  expect found_in([(1, 5000), (3, each(5001, 5000, 3999))]) is none
}

test "counters that go up one by one vouch for the order" {
  (before, after) = each((7, 8), (9999, 0), (9999, 1), (9999, 10_000), (0, 1))
  expect found_in([(Size(before), 9), (Size(after), 0)]) is none
}

test "no other step of the counters does" {
  (before, after) = each((7, 7), (8, 7), (7, 9), (999, 1), (9998, 1), (9999, 2))
  expect found_in([(Size(before), 9), (Size(after), 0)]) == (0, 1)
}

test "a picture with no clock hides no step back, and its counter counts" {
  expect found_in([(1, 9), (2, none), (3, 0)]) is none
  expect found_in([(1, 9), (each(2, 3), none), (4, 0)]) == (0, 2)
  expect found_in([(1, 9), (7, none), (2, 0)]) == (0, 2)
}

test "the first doubtful pair is named" {
  expect found_in([(1, 8), (3, 9), (4, 7), (6, 6), (8, 5)]) == (2, 3)
}

test "a pair counts as one picture, but a still and a video that aren't one don't" {
  (first, second, is_pair) = each(
    (Role.still, Role.video_after, true),
    (Role.video_before, Role.still, true),
    (Role.still, Role.lone_video, false),
  )

  pictures = [
    Picture { path: "", counter: 1, clock: 9 },
    first.picture("", 2, none),
    second.picture("", 2, none),
    Picture { path: "", counter: 3, clock: 0 },
  ]

  expect (first_doubtful(pictures, 1000) is none) == is_pair
}

import ./samples { Role }

// Each shot is a role and a clock. Returns the index of the video that's named.
fn named_in(shots: [(Role, WallTime?)]) -> Int? {
  pictures =
    List.filled_by(shots.size, index => shots[index].0.picture("{index}", 0, shots[index].1))
  (try problem_with("a/c", pictures, 5000)).detail.cut(' ').0.to_int()
}

test "a pair is out of step if its clocks differ by more than 10 minutes" {
  expect named_in([(:still, 0), (:video_after, each(0, 600))]) is none
  expect named_in([(:video_before, -600), (:still, 0)]) is none
  expect named_in([(:still, 0), (:video_after, each(601, -601))]) == 1
}

test "a picture with no clock shows nothing, and hides nothing" {
  expect named_in([(:still, 0), (:still, none), (:video_after, 9000)]) is none
  expect named_in([(:still, 0), (:video_after, none), (:still, 9)]) is none
  expect named_in([
    (:still, 0),
    (:lone_video, 20),
    (:still, none),
    (:lone_video, none),
    (:still, 9),
  ]) == 1
}

test "a step back counts only between two stills that are steady" {
  expect named_in([(:still, 0), (:lone_video, each(-1, 5001)), (:still, each(0, 5000))]) == 1
  expect named_in([(:still, 0), (:lone_video, -9), (:still, each(-1, 5001))]) is none
  expect named_in([(:lone_video, 9), (:still, 0), (:lone_video, 0), (:still, 0), (:lone_video, -9)])
    is none
  expect named_in([(:lone_video, 9), (:lone_video, 0)]) is none
}

test "a reset among the videos isn't held against the stills that follow" {
  expect named_in([(:still, 900), (:lone_video, 0), (:still, 5), (:lone_video, 6), (:still, 7)])
    is none
}

test "the first video in any such pair or step is named" {
  expect named_in([(:still, 0), (:lone_video, 1), (:lone_video, 3), (:lone_video, 2), (:still, 4)])
    == 2
  expect named_in([(:still, 0), (:lone_video, 9), (:still, 4), (:video_after, 700)]) == 1
  expect named_in([(:still, 0), (:video_after, 700), (:lone_video, 9000), (:still, 800)]) == 1
}

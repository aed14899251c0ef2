fn anchors_of(pairs: [(Int, Int)]) -> List<Anchor> {
  pairs.map(((stretch, shift)) => Anchor { stretch, shift })
}

fn kept(pairs: [(Int, Int)]) -> List<(Int, Int)> {
  anchors = anchors_of(pairs)
  trusted(anchors, torn_stretches(anchors, 10), 10).map(anchor => (anchor.stretch, anchor.shift))
}

test "anchors of one stretch may differ by the tolerance, and no more" {
  expect kept([(0, 100), (0, 110)]) == [(0, 100), (0, 110)]
  expect kept([(0, 100), (0, 111)]) == []
}

test "neither a majority nor a middle anchor settles a stretch" {
  expect kept([(0, 100), (0, 100), (0, 900)]) == []
  expect kept([(0, 100), (0, 108), (0, 116)]) == []
}

test "anchors that would make time run backward contradict each other" {
  expect kept([(0, 100), (2, 90)]) == [(0, 100), (2, 90)]
  expect kept([(0, 100), (2, 89), (3, 500)]) == [(3, 500)]
}

test "a stretch that disagrees with itself leaves its neighbors alone" {
  expect kept([(0, 100), (1, 200), (1, -5000), (2, 300)]) == [(0, 100), (2, 300)]
}

test "a stretch lies between its anchored neighbors" {
  anchors = anchors_of([(3, 500), (1, 100), (1, 104)])
  bounds = [0, 1, 2, 3, 4].map(at => (least_shift(anchors, at), greatest_shift(anchors, at)))
  expect bounds == [(none, 104), (104, 104), (104, 500), (500, 500), (500, none)]
}

test "a stretch waits for the one before it to end" {
  expect least_shift(anchors_of([(0, 100), (1, 95)]), 1) == 100
}

fn stretches_of(clocks: [Int]) -> List<Int> {
  split(clocks.map(clock => Reading { clock }), 100).map(position => position.stretch)
}

test "a step back or a long step forward begins a stretch" {
  expect stretches_of([]) == []
  expect stretches_of([500, 500, 600]) == [0, 0, 0]
  expect stretches_of([500, 499, 510]) == [0, 1, 1]
  expect stretches_of([500, 601, 602]) == [0, 1, 1]
}

test "a service begins a stretch, however steady the clock looks" {
  positions = split([Reading { clock: 5 }, Reading { clock: 6, follows_service: true }], 100)
  expect positions[1] == Position { stretch: 1, elapsed: 0 }
}

test "only the time within stretches counts as elapsed" {
  positions = split([500, 530, 10, 15].map(clock => Reading { clock }), 100)
  expect positions.map(position => position.elapsed) == [0, 30, 30, 35]
}

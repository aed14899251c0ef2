const limits = Limits { max_gap: 1000, tolerance: 10 }

fn windows_of(clocks: [Int], log: [(Size, Int)]) -> List<(Int?, Int?)> {
  readings = clocks.map(clock => Reading { clock })
  timeline = repair(readings, log.map(((reading, at)) => Logged { reading, at }), limits)
  timeline.windows.map(window => (window.earliest, window.latest))
}

test "an anchor corrects the pictures before it and after it" {
  expect windows_of([0, 30, 100], [(1, 5030)]) == [(5000, 5000), (5030, 5030), (5100, 5100)]
}

test "unanchored stretches leave room for each other" {
  expect windows_of([900, 50, 80, 0, 20, 5000], [(0, 100), (5, 200)])
    == [(100, 100), (100, 150), (130, 180), (130, 180), (150, 200), (200, 200)]
}

test "a range is open where no anchor bounds it" {
  expect windows_of([], []) == []
  expect windows_of([5, 6], []) == [(none, none), (none, none)]
  expect windows_of([900, 500, 0], [(1, 70)]) == [(none, 70), (70, 70), (70, none)]
}

test "anchors with too little room for the stretch between them are set aside" {
  expect windows_of([900, 0, 500, 9000], [(0, 100), (3, 200)]).all(window => window == (none, none))
}

test "a stretch that's disputed by a later line takes no time either" {
  expect windows_of([0, 5000, 5500, 0, 9000], [(0, 100), (1, 200), (3, 650), (4, 2000)])
    == [(100, 100), (100, 2000), (100, 2000), (100, 2000), (2000, 2000)]
}

// One picture of a camera whose true history is known.
data Event { wait: u8, reset_to: u8?, is_logged: Bool }

test "a simulated camera's true times are all recovered or bounded" (events: List<Event>) {
  var now = 1_000_000, clock = 0, truth = List<Int>()
  var readings = List<Reading>(), log = List<Logged>()
  for index, event in events {
    now += event.wait
    clock += event.wait
    if event.reset_to is some(value) {
      clock = (if value % 2 == 0 { clock - 300 } else { clock + 2000 }) - value
    }

    truth.push(now)
    readings.push(Reading { clock })
    if event.is_logged { log.push(Logged { reading: index, at: now }) }
  }

  timeline = repair(readings, log, limits)
  expect timeline.trusted == timeline.anchors
  for index, window in timeline.windows {
    expect (window.earliest else truth[index]) <= truth[index] <= (window.latest else truth[index])
    is_anchored = log.any(logged => {
      between = events[min(index, logged.reading) + 1..max(index, logged.reading) + 1]
      between.all(event => event.reset_to is none)
    })

    if is_anchored {
      expect window == Window { earliest: truth[index], latest: truth[index] }
    }
  }
}

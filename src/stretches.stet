// Splits a camera's clock readings, in picture order, into stretches where the clock ran steadily.
import ./wall_time { WallTime }

pub data Reading {
  clock: WallTime,
  follows_service: Bool = false,  // Someone had the camera open since the reading before.
}

// Where a reading lies on the camera's record.
pub data Position {
  stretch: Int,
  // The seconds that the clock has been seen to run since the first reading. Nobody knows how much
  // time passed between two stretches, so that counts as nothing.
  elapsed: Int,
}

pub fn is_steady(before: WallTime, after: WallTime, max_gap: Int) -> Bool {
  claim result == (before <= after <= before + max_gap)

  before <= after and after - before <= max_gap
}

pub spec fn continues(readings: [Reading], index: Int, max_gap: Int) -> Bool {
  0 < index < readings.size
    and not readings[index].follows_service
    and 0 <= readings[index].clock - readings[index - 1].clock <= max_gap
}

// Neither stretches nor elapsed time go back, and within a stretch the time is the clock's.
pub spec fn follows_record(positions: [Position], readings: [Reading]) -> Bool {
  positions.size <= readings.size and every later in 0..positions.size {
    every earlier in 0..later {
      positions[earlier].stretch <= positions[later].stretch
        and positions[earlier].elapsed <= positions[later].elapsed
        and if positions[earlier].stretch == positions[later].stretch {
          positions[later].elapsed - positions[earlier].elapsed
            == readings[later].clock - readings[earlier].clock
        }
    }
  }
}

pub fn split(readings: [Reading], max_gap: Int) -> List<Position> {
  claim result.size == readings.size
  claim follows_record(result, readings)
  claim every index in 1..readings.size {
    if continues(readings, index, max_gap) {
      result[index].stretch == result[index - 1].stretch
    } else {
      result[index].stretch == result[index - 1].stretch + 1
        and result[index].elapsed == result[index - 1].elapsed
    }
  }

  var positions = List<Position>()
  for index, reading in readings {
    if index == 0 {
      positions.push(Position { stretch: 0, elapsed: 0 })
      continue
    }

    Position { stretch, elapsed } = positions[index - 1]
    clock_before = readings[index - 1].clock
    if not reading.follows_service and is_steady(clock_before, reading.clock, max_gap) {
      positions.push(Position { stretch, elapsed: elapsed + (reading.clock - clock_before) })
    } else {
      positions.push(Position { stretch: stretch + 1, elapsed })
    }
  }

  positions
}

// Neither stretches nor elapsed time go back, and no time elapses from one stretch to the next.
pub spec fn run_forward(positions: [Position]) -> Bool {
  (every later in 0..positions.size {
    every earlier in 0..later {
      positions[earlier].stretch <= positions[later].stretch
        and positions[earlier].elapsed <= positions[later].elapsed
    }
  })
    and every index in 1..positions.size {
      if positions[index - 1].stretch != positions[index].stretch {
        positions[index - 1].elapsed == positions[index].elapsed
      }
    }
}

// The stretches are the same, and no gap is longer. Within a stretch it's nothing if that's among
// the `collapsed`, and otherwise what it was.
pub spec fn are_collapsed(moved: [Position], positions: [Position], collapsed: [Int]) -> Bool {
  moved.size <= positions.size and every later in 0..moved.size {
    moved[later].stretch == positions[later].stretch and every earlier in 0..later {
      gap = moved[later].elapsed - moved[earlier].elapsed
      was = positions[later].elapsed - positions[earlier].elapsed
      0 <= gap <= was
        and if positions[earlier].stretch == positions[later].stretch {
          gap == if collapsed.has(positions[later].stretch) { 0 } else { was }
        }
    }
  }
}

// Makes these stretches take no time, and brings the later ones forward by as much.
pub fn collapse(positions: [Position], collapsed: [Int]) -> List<Position> {
  claim result.size == positions.size
  claim if run_forward(positions) {
    run_forward(result) and are_collapsed(result, positions, collapsed)
  }

  var moved = List<Position>(), lost = 0
  for index, position in positions {
    invariant if index > 0 {
      moved[index - 1].elapsed == positions[index - 1].elapsed - lost
    }

    if index > 0 and collapsed.has(position.stretch) {
      lost += position.elapsed - positions[index - 1].elapsed
    }

    moved.push(Position { ..position, elapsed: position.elapsed - lost })
  }

  moved
}

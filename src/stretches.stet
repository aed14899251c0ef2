// Splits a camera's clock readings, in picture order, into stretches where the clock ran steadily.
import ./wall_time { Seconds }

pub data Reading {
  clock: Seconds,
  follows_service: Bool = false,  // Someone had the camera open since the reading before.
}

// Where a reading lies on the camera's record.
pub data Position {
  stretch: Int,
  // The seconds that the clock has been seen to run since the first reading. Nobody knows how much
  // time passed between two stretches, so that counts as nothing.
  elapsed: Int,
}

pub fn is_steady(before: Seconds, after: Seconds, max_gap: Int) -> Bool {
  claim result == (before <= after <= before + max_gap)

  before <= after and after - before <= max_gap
}

pub spec fn continues(readings: [Reading], index: Int, max_gap: Int) -> Bool {
  0 < index < readings.size
    and not readings[index].follows_service
    and 0 <= readings[index].clock - readings[index - 1].clock <= max_gap
}

// Neither stretches nor elapsed time go back, and within a stretch the time is the clock's.
pub spec fn follows_record(positions: [Position], readings: [Reading]) -> Bool {
  positions.size <= readings.size and every later in 0..positions.size {
    every earlier in 0..later {
      positions[earlier].stretch <= positions[later].stretch
        and positions[earlier].elapsed <= positions[later].elapsed
        and if positions[earlier].stretch == positions[later].stretch {
          positions[later].elapsed - positions[earlier].elapsed
            == readings[later].clock - readings[earlier].clock
        }
    }
  }
}

pub fn split(readings: [Reading], max_gap: Int) -> List<Position> {
  claim result.size == readings.size
  claim follows_record(result, readings)
  claim every index in 1..readings.size {
    if continues(readings, index, max_gap) {
      result[index].stretch == result[index - 1].stretch
    } else {
      result[index].stretch == result[index - 1].stretch + 1
        and result[index].elapsed == result[index - 1].elapsed
    }
  }

  var positions = List<Position>()
  for index, reading in readings {
    if index == 0 {
      positions.push(Position { stretch: 0, elapsed: 0 })
      continue
    }

    Position { stretch, elapsed } = positions[index - 1]
    clock_before = readings[index - 1].clock
    if not reading.follows_service and is_steady(clock_before, reading.clock, max_gap) {
      positions.push(Position { stretch, elapsed: elapsed + (reading.clock - clock_before) })
    } else {
      positions.push(Position { stretch: stretch + 1, elapsed })
    }
  }

  positions
}

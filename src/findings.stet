// What the survey finds for one camera, and the rules that it always keeps.
part of survey

pub type Status =
  | anchored
  | unanchored
  | disputed  // All of its stretch's anchors were set aside.
  | no_clock

// Why a stretch began.
pub type Cause = new_card | clock_went_back | clock_jumped

pub data Row { shot: Shot, stretch: Int?, status: Status, window: Window }

pub data Stretch {
  number: Int,  // It counts from 1 in each camera.
  cause: Cause,
  first: Row,
  last: Row,
  picture_count: Int,
  log_lines: List<Int>,  // those of its trusted anchors
  off_by: Int?,          // the most seconds between one of those and its corrected time
}

pub type Findings {
  pub readonly camera: Text,
  pub readonly rows: List<Row>,  // in picture order
  pub readonly stretches: List<Stretch>,
}
  claim never_run_backward(@rows)
  claim keep_gaps(@rows)
  claim every row in @rows { fits_status(row) }
  claim are_grouped(@rows)
  claim summarize(@stretches, @rows)

// No picture's time, nor either end of its range, is before that of an earlier picture.
spec fn never_run_backward(rows: [Row]) -> Bool {
  opaque
  every later in 0..rows.size {
    every earlier in 0..later { timeline.in_order(rows[earlier].window, rows[later].window) }
  }
}

pub spec fn fits_status(row: Row) -> Bool {
  (row.status is :no_clock) == not has_clock(row.shot)
    and (row.stretch is none) == not has_clock(row.shot)
    and (if row.status is :anchored { timeline.is_exact(row.window) })
    and (if row.window.earliest is some(earliest) { timeline.holds(row.window, earliest) })
}

// Stretches are numbered in picture order, and all the pictures of one have the same status.
spec fn are_grouped(rows: [Row]) -> Bool {
  every later in 0..rows.size {
    every earlier in 0..later {
      if rows[earlier].stretch is some(first) and rows[later].stretch is some(second) {
        first <= second and if first == second { rows[earlier].status == rows[later].status }
      }
    }
  }
}

// The stretch's ends are two of its own pictures, and the rest lie between them.
spec fn spans(stretch: Stretch, rows: [Row]) -> Bool {
  rows.has(stretch.first)
    and rows.has(stretch.last)
    and stretch.first.stretch == stretch.number
    and stretch.last.stretch == stretch.number
    and every row in rows {
      if row.stretch == stretch.number {
        timeline.in_order(stretch.first.window, row.window)
          and timeline.in_order(row.window, stretch.last.window)
      }
    }
}

// Each stretch is listed once, in order.
spec fn summarize(stretches: [Stretch], rows: [Row]) -> Bool {
  (every later, stretch in stretches {
    spans(stretch, rows)
      and every earlier in 0..later { stretches[earlier].number < stretch.number }
  })
    and every row in rows {
      if row.stretch is some(number) {
        any stretch in stretches { stretch.number == number }
      }
    }
}

// Any two pictures of a stretch are as far apart as their clocks. A disputed one's share a range.
spec fn keep_gaps(rows: [Row]) -> Bool {
  every first in rows {
    every second in rows {
      if first.stretch == second.stretch
          and first.shot.picture.clock is some(before)
          and second.shot.picture.clock is some(after) {
        gap = if first.status is :disputed { 0 } else { after - before }
        timeline.is_later_by(first.window.earliest, second.window.earliest, gap)
          and timeline.is_later_by(first.window.latest, second.window.latest, gap)
      }
    }
  }
}

// A disputed stretch shows nothing, since its clock may have jumped over the nights in question.
pub fn Stretch.nights(self, night: Night, zone: Zone) -> List<Day> {
  if @first.status is :disputed {
    []
  } else {
    nights.worked(@first.window, @last.window, night, zone)
  }
}

pub data Worked { day: Day, stretch: Int }

pub spec fn shows_night(rows: [Row], stretch: Int, day: Int, night: Night, zone: Zone) -> Bool {
  any first in rows {
    any last in rows {
      first.stretch == stretch
        and last.stretch == stretch
        and nights.cover(first.window, last.window, day, night, zone)
    }
  }
}

pub spec fn is_disputed(rows: [Row], stretch: Int) -> Bool {
  any row in rows { row.stretch == stretch and row.status is :disputed }
}

// The nights that the camera can be shown to have worked.
pub fn Findings.nights(self, night: Night, zone: Zone) -> List<Worked> {
  // No night is counted twice. They're in order too, but a proof can't see a zone's own rules.
  claim every later in 0..result.size {
    every earlier in 0..later {
      result[earlier].day != result[later].day
        and if zone.rules is none { result[earlier].day < result[later].day }
    }
  }

  // They're just those that two pictures of one stretch cover, unless that stretch is disputed.
  claim every worked in result { not is_disputed(@rows, worked.stretch) }
  claim every worked in result { shows_night(@rows, worked.stretch, worked.day, night, zone) }
  claim every worked: Worked {
    if shows_night(@rows, worked.stretch, worked.day, night, zone)
        and not is_disputed(@rows, worked.stretch) {
      result.has(worked)
    }
  }

  var all = List<Worked>()
  for done, stretch in @stretches {
    invariant every worked in all {
      any earlier in @stretches[..done] { earlier.counts(worked, night, zone) }
    }

    invariant every earlier in @stretches[..done] {
      every worked: Worked {
        if earlier.counts(worked, night, zone) { all.has(worked) }
      }
    }

    // Earlier stretches end before this one begins, so all their nights come before its own.
    prove every earlier in @stretches[..done] {
      timeline.in_order(earlier.last.window, stretch.first.window)
    }

    all.extend(stretch.worked(night, zone))
  }

  all
}

spec fn Stretch.counts(self, worked: Worked, night: Night, zone: Zone) -> Bool {
  worked.stretch == @number
    and @first.status is not :disputed
    and nights.cover(@first.window, @last.window, worked.day, night, zone)
}

fn Stretch.worked(self, night: Night, zone: Zone) -> List<Worked> {
  claim every worked: Worked { result.has(worked) == @counts(worked, night, zone) }
  claim every later in 0..result.size {
    every earlier in 0..later { result[earlier].day < result[later].day }
  }

  @nights(night, zone).map(day => Worked { day, stretch: @number })
}

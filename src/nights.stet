// Finds the nights through which a stretch shows that its camera worked.
import ./timeline { Window }
import ./wall_time { Day, seconds_per_day }

// A night runs from dusk on its own day to dawn on the next. Both are in seconds since midnight.
pub data Night { dusk: Int, dawn: Int }
  where 0 <= dusk < seconds_per_day, 0 <= dawn < seconds_per_day

// The days from `first` to `last`, both included.
pub data Run { first: Day, last: Day }

pub fn Run.count(self) -> Int { @last - @first + 1 }

// `first` and `last` are the windows of a stretch's first and last pictures. A night counts if the
// stretch covers it even when it starts as late as it can, and when it ends as early as it can.
pub fn worked(first: Window, last: Window, night: Night) -> Run? {
  claim if result is some(run) { run.first <= run.last }
  claim every day: Int {
    (result is some(run) and run.first <= day <= run.last)
      == (first.latest is some(start)
        and start <= day * 86_400 + night.dusk
        and last.earliest is some(end)
        and (day + 1) * 86_400 + night.dawn <= end)
  }

  // Wherever the two pictures really were, no counted night begins or ends outside them.
  claim if result is some(run) {
    every at: Int {
      (if timeline.holds(first, at) { at <= run.first * 86_400 + night.dusk })
        and (if timeline.holds(last, at) { (run.last + 1) * 86_400 + night.dawn <= at })
    }
  }

  run = Run {
    first: ((try first.latest) - night.dusk).ceil_div(seconds_per_day),
    last: ((try last.earliest) - night.dawn).floor_div(seconds_per_day) - 1,
  }

  if run.first <= run.last { run } else { none }
}

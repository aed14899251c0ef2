// Finds the nights through which a stretch shows that its camera worked.
import ./local_time { Instant, Zone }
import ./timeline { Window }
import ./wall_time { Day, seconds_per_day }

// A night runs from dusk on its own day to dawn on the next. Both are local times, in seconds since
// midnight.
pub data Night { dusk: Int, dawn: Int }
  where 0 <= dusk < seconds_per_day, 0 <= dawn < seconds_per_day

// The instants of one night's dusk and dawn.
pub data Span { begins: Instant, ends: Instant }

// If the clocks change at dusk or dawn, the night is as long as either offset makes it. A date that
// the zone skips whole has no night, or the one before it would count twice.
pub fn Night.span(self, day: Day, zone: Zone) -> Span? {
  spec evening = day * 86_400 + @dusk
  spec morning = (day + 1) * 86_400 + @dawn
  claim if zone.rules is none {
    result is some(span) and span.begins == evening and span.ends == morning
  }

  // It runs from the first time that the zone's clocks show dusk, to the last that they show dawn.
  claim if result is some(span)
      and local_time.is_ordinary(evening)
      and local_time.is_ordinary(morning) {
    every at: Int {
      (if zone.shows(at, evening) { span.begins <= at and zone.shows(span.begins, evening) })
        and (if zone.shows(at, morning) { at <= span.ends and zone.shows(span.ends, morning) })
    }
  }

  dusk = day * seconds_per_day + @dusk
  begins = zone.instants_of(dusk).earliest()
  ends = zone.instants_of((day + 1) * seconds_per_day + @dawn).latest()
  dusk_before = zone.instants_of(dusk - seconds_per_day).earliest()
  if dusk_before < begins < ends { Span { begins, ends } } else { none }
}

// Wherever two pictures lie in these windows, one is no later than dusk, and the other no earlier
// than the next dawn.
pub spec fn cover(first: Window, last: Window, day: Int, night: Night, zone: Zone) -> Bool {
  night.span(day, zone) returns _
    and night.span(day, zone) is some(span)
    and first.latest is some(start)
    and start <= span.begins
    and last.earliest is some(end)
    and span.ends <= end
}

// `first` and `last` are the windows of a stretch's first and last pictures. A night counts if the
// stretch covers it even when it starts as late as it can, and when it ends as early as it can.
pub fn worked(first: Window, last: Window, night: Night, zone: Zone) -> List<Day> {
  claim every later in 0..result.size {
    every earlier in 0..later { result[earlier] < result[later] }
  }

  claim every day: Int { result.has(day) == cover(first, last, day, night, zone) }

  claim if zone.rules is none {
    every day: Int {
      result.has(day)
        == (first.latest is some(start)
          and start <= day * 86_400 + night.dusk
          and last.earliest is some(end)
          and (day + 1) * 86_400 + night.dawn <= end)
    }
  }

  // Wherever the two pictures really were, no counted night begins or ends outside them.
  claim every day in result {
    night.span(day, zone) is some(span) and every at: Int {
      (if timeline.holds(first, at) { at <= span.begins })
        and (if timeline.holds(last, at) { span.ends <= at })
    }
  }

  (some(start), some(end)) = (first.latest, last.earliest) else return []
  if end <= start { return [] }
  from = (start - local_time.max_offset).floor_div(seconds_per_day)
  to = (end + local_time.max_offset).floor_div(seconds_per_day)
  var days = List<Day>()
  for day in from..to {
    span = night.span(day, zone) else continue
    if start <= span.begins and span.ends <= end { days.push(day) }
  }

  days
}

// Converts between instants, which run evenly as a camera's clock does, and the local times that
// the log and the tables give, which follow summer time.
import time
import tzdata
import zone
import ./wall_time { WallTime, seconds_per_day }

// When something really happened, in seconds since 1970-01-01 00:00:00 UTC.
pub type Instant = Int

// With no rules, as without --zone, each instant is its own local time.
pub data Zone { rules: zone.Zone? = none }

// No zone is further from UTC than this, the bound of `zone.OffsetSeconds`.
pub const max_offset = 611_999

pub fn Zone.named(name: Str) -> Zone? { Zone { rules: try tzdata.load(name) } }

// The library's rules are for the years 1 to 9998, and a wild clock can lead outside them.
const calendar_start = -62_135_596_800
const calendar_end = 253_370_764_800
const cycle = wall_time.days_per_cycle * seconds_per_day

// Moves a time of either kind into those years by whole cycles of the calendar, with which the
// rules repeat too.
fn in_calendar(at: Int) -> Int {
  if at < calendar_start {
    return calendar_start + (at - calendar_start).floor_mod(cycle)
  }

  if at >= calendar_end {
    return calendar_end - cycle + (at - calendar_end).floor_mod(cycle)
  }

  at
}

// The local time at this instant.
pub fn Zone.shown_at(self, at: Instant) -> WallTime {
  rules = @rules else return at
  at + rules.offset_at(Moment.from_seconds(in_calendar(at))).seconds
}

pub spec fn Zone.shows(self, at: Int, local: Int) -> Bool {
  @shown_at(at) returns _ and @shown_at(at) == local
}

// The time is in those years, and over a month from their ends.
pub spec fn is_ordinary(local: Int) -> Bool {
  calendar_start + 31 * seconds_per_day < local < calendar_end - 31 * seconds_per_day
}

// When a local time comes. Where the clocks change, the offsets on the two sides give one each.
pub type Instants =
  | once(Instant)
  | twice(first: Instant, last: Instant)
  | skipped(first: Instant, last: Instant)

pub fn Instants.earliest(self) -> Instant {
  match self {
    :once(first) | :twice(first, _) | :skipped(first, _) => first
  }
}

pub fn Instants.latest(self) -> Instant {
  match self {
    :once(last) | :twice(_, last) | :skipped(_, last) => last
  }
}

pub fn Zone.instants_of(self, local: WallTime) -> Instants {
  claim if @rules is none { result == :once(local) }
  claim if is_ordinary(local) {
    match result {
      :once(only) => every at: Int { @shows(at, local) == (at == only) }
      :twice(first, last) => first < last
        and @shows(first, local)
        and @shows(last, local)
        and every at: Int {
          if @shows(at, local) { first <= at <= last }
        }
      :skipped(_, _) => every at: Int { not @shows(at, local) }
    }
  }

  rules = @rules else return :once(local)
  inside = in_calendar(local)
  moved = local - inside
  wall = zone.LocalTime {
    date: time.Date.from_day_number(inside.floor_div(seconds_per_day)),
    time: time.TimeOfDay.from_ms_since_midnight(inside.floor_mod(seconds_per_day) * 1000),
  }

  match rules.to_moment(wall) {
    :unique(only) => :once(only.seconds() + moved)
    :ambiguous(first, last) => :twice(first.seconds() + moved, last.seconds() + moved)
    :skipped(first, last) => :skipped(first.seconds() + moved, last.seconds() + moved)
  }
}

// Writes the local time. One that comes twice gets its offset, as in "2026-11-01 01:30:00-05:00",
// or else times would seem to run backward.
pub fn Zone.format(self, at: Instant) -> Text {
  local = @shown_at(at)
  var text = wall_time.format(local)
  if @instants_of(local) is :twice(_, _) { text.add(format_offset(local - at)) }
  text
}

pub fn format_offset(seconds: Int) -> Text {
  "{if seconds < 0 { "-" } else { "+" }}{wall_time.format_span(seconds.abs()).trim_suffix(":00")}"
}

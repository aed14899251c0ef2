// Reads and writes times as a clock shows them, be it a camera's or a volunteer's watch. Such a
// time has no zone. local_time.stet finds the instant that it stands for.
import time

// The seconds from 1970-01-01 00:00:00 to the time that is shown.
pub type WallTime = Int

// Days since 1970-01-01.
pub type Day = Int

pub const seconds_per_day = 86_400
pub const date_size = "2026-03-01".size

// The calendar repeats exactly every 400 years.
pub const days_per_cycle = 146_097

pub fn since_midnight(clock: time.TimeOfDay) -> Int { clock.ms_since_midnight() / 1000 }

// Reads "2026-03-01 09:30" or "2026-03-01 09:30:15". A T may stand for the space.
pub fn parse(text: [u8]) -> WallTime? {
  if text.size <= date_size or text[date_size] is not ' ' | 'T' { return none }
  date = try time.Date.parse(text[..date_size])
  clock = try time.TimeOfDay.parse(text[date_size + 1..])
  date.day_number() * seconds_per_day + since_midnight(clock)
}

// A correction can carry a wild clock outside the years that time.Date has, so this counts whole
// cycles of the calendar by itself.
pub fn format_day(day: Day) -> Text {
  date = time.Date.from_day_number(day.floor_mod(days_per_cycle))
  year = date.year + day.floor_div(days_per_cycle) * 400
  "{year.zero_pad(4)}-{date.month.zero_pad(2)}-{date.day.zero_pad(2)}"
}

pub fn format(at: WallTime) -> Text {
  "{format_day(at.floor_div(seconds_per_day))} {format_clock(at.floor_mod(seconds_per_day))}"
}

// Writes the size of a difference, as in "00:05:00" or "3d 01:00:00".
pub fn format_span(seconds: Size) -> Text {
  days = seconds / seconds_per_day
  clock = format_clock(seconds % seconds_per_day)
  if days == 0 { clock } else { "{days}d {clock}" }
}

fn format_clock(seconds: Int) -> Text {
  "{(seconds / 3600).zero_pad(2)}:{(seconds / 60 % 60).zero_pad(2)}:{(seconds % 60).zero_pad(2)}"
}

import tzdata
import ./samples { at, zone_named }

const night = Night { dusk: 18 * 3600, dawn: 6 * 3600 }

fn exactly(time: Str) -> Window { Window { earliest: at(time), latest: at(time) } }

fn nights_of(first: Window, last: Window) -> Text {
  days = worked(first, last, night, Zone {})
  (some(from), some(to)) = (days.first(), days.last()) else return "none"
  expect days == List.filled_by(to - from + 1, index => from + index)
  "{wall_time.format_day(from)} to {wall_time.format_day(to)}"
}

test "a night counts only if it's covered from dusk to dawn" {
  dusk = exactly("2026-03-01 18:00")
  dawn = exactly("2026-03-02 06:00")
  expect nights_of(dusk, dawn) == "2026-03-01 to 2026-03-01"
  expect nights_of(exactly("2026-03-01 18:00:01"), dawn) == "none"
  expect nights_of(dusk, exactly("2026-03-02 05:59:59")) == "none"
}

test "a range gives only the nights that every placement covers" {
  first = Window { earliest: at("2026-03-01 12:00"), latest: at("2026-03-04 12:00") }
  last = Window { earliest: at("2026-03-11 12:00"), latest: at("2026-03-14 12:00") }
  expect nights_of(first, last) == "2026-03-04 to 2026-03-10"
  expect nights_of(Window { ..first, latest: none }, last) == "none"
  expect nights_of(first, Window { ..last, earliest: none }) == "none"
}

test "nights before 1970 are counted the same way" {
  expect nights_of(exactly("1969-12-29 19:00"), exactly("1970-01-01 05:00"))
    == "1969-12-30 to 1969-12-30"
}

// The stretch runs between two times in UTC.
fn local_nights(zone: Zone, start: Str, end: Str) -> List<Text> {
  worked(exactly(start), exactly(end), night, zone).map(day => wall_time.format_day(day))
}

test "in a zone, a night is from its local dusk to its local dawn, and is named by its evening" {
  (name, evening, dusk, dawn) = each(
    ("America/New_York", "2026-03-07", "2026-03-07 23:00", "2026-03-08 10:00"),
    ("America/New_York", "2026-10-31", "2026-10-31 22:00", "2026-11-01 11:00"),
    ("Pacific/Honolulu", "2026-03-01", "2026-03-02 04:00", "2026-03-02 16:00"),
    ("Pacific/Kiritimati", "2026-03-01", "2026-03-01 04:00", "2026-03-01 16:00"),
  )

  zone = zone_named(name)
  expect local_nights(zone, dusk, dawn) == [evening]
  expect local_nights(zone, "{dusk}:01", dawn) == []
  expect local_nights(zone, dusk, wall_time.format(at(dawn) - 1)) == []
}

test "a dusk or a dawn that's skipped or repeated makes the night as long as it can be" {
  (evening, minutes, begins, ends) = each(
    ("2026-03-07", 150, "2026-03-07 07:30", "2026-03-08 07:30"),
    ("2026-03-08", 150, "2026-03-08 06:30", "2026-03-09 06:30"),
    ("2026-10-31", 90, "2026-10-31 05:30", "2026-11-01 06:30"),
    ("2026-11-01", 90, "2026-11-01 05:30", "2026-11-02 06:30"),
  )

  whole_day = Night { dusk: minutes * 60, dawn: minutes * 60 }
  expect whole_day.span(at("{evening} 00:00") / 86_400, zone_named("America/New_York"))
    == Span { begins: at(begins), ends: at(ends) }
}

test "a date that the zone skips has no night" {
  samoa = zone_named("Pacific/Apia")
  expect local_nights(samoa, "2011-12-28 22:00", "2011-12-31 22:00")
    == ["2011-12-28", "2011-12-29", "2011-12-31"]
}

test "in every zone, each date of a year has a night, which ends before the next begins" {
  for name in tzdata.names() {
    zone = zone_named(name)
    first = at("2026-01-01 00:00") / 86_400
    spans =
      List.filled_by(365, index => night.span(first + index, zone) else panic("{name} lacks one"))
    for index in 1..spans.size { expect spans[index - 1].ends < spans[index].begins }
  }
}

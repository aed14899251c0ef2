import ./samples { at }

const night = Night { dusk: 18 * 3600, dawn: 6 * 3600 }

fn exactly(time: Str) -> Window { Window { earliest: at(time), latest: at(time) } }

fn nights_of(first: Window, last: Window) -> Text {
  run = worked(first, last, night) else return "none"
  "{wall_time.format_day(run.first)} to {wall_time.format_day(run.last)}"
}

test "a night counts only if it's covered from dusk to dawn" {
  dusk = exactly("2026-03-01 18:00")
  dawn = exactly("2026-03-02 06:00")
  expect nights_of(dusk, dawn) == "2026-03-01 to 2026-03-01"
  expect nights_of(exactly("2026-03-01 18:00:01"), dawn) == "none"
  expect nights_of(dusk, exactly("2026-03-02 05:59:59")) == "none"
}

test "a range gives only the nights that every placement covers" {
  first = Window { earliest: at("2026-03-01 12:00"), latest: at("2026-03-04 12:00") }
  last = Window { earliest: at("2026-03-11 12:00"), latest: at("2026-03-14 12:00") }
  expect nights_of(first, last) == "2026-03-04 to 2026-03-10"
  expect nights_of(Window { ..first, latest: none }, last) == "none"
  expect nights_of(first, Window { ..last, earliest: none }) == "none"
}

test "nights before 1970 are counted the same way" {
  expect nights_of(exactly("1969-12-29 19:00"), exactly("1970-01-01 05:00"))
    == "1969-12-30 to 1969-12-30"
}

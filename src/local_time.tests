import ./samples { at, zone_named }

test "a zone is found by its exact name" {
  expect Zone.named(each("America/New_York", "UTC")) is not none
  expect Zone.named(each("Mars/Olympus", "", "America", "../UTC", "EST5")) is none
}

test "a local time comes once, twice or never" {
  york = zone_named("America/New_York")
  expect york.instants_of(at("2026-03-08 01:59:59")) == :once(at("2026-03-08 06:59:59"))
  expect york.instants_of(at("2026-03-08 02:00"))
    == :skipped(at("2026-03-08 06:00"), at("2026-03-08 07:00"))
  expect york.instants_of(at("2026-03-08 03:00")) == :once(at("2026-03-08 07:00"))
  expect york.instants_of(at("2026-11-01 01:30"))
    == :twice(at("2026-11-01 05:30"), at("2026-11-01 06:30"))
}

test "a time is written with its offset just if it comes twice" {
  (name, utc, written) = each(
    ("America/New_York", "2026-11-01 04:59:59", "2026-11-01 00:59:59"),
    ("America/New_York", "2026-11-01 05:00:00", "2026-11-01 01:00:00-04:00"),
    ("America/New_York", "2026-11-01 06:59:59", "2026-11-01 01:59:59-05:00"),
    ("America/New_York", "2026-11-01 07:00:00", "2026-11-01 02:00:00"),
    ("America/New_York", "1883-11-18 16:59:00", "1883-11-18 12:02:58-04:56:02"),
    ("Europe/London", "2026-10-25 01:30:00", "2026-10-25 01:30:00+00:00"),
    ("Australia/Lord_Howe", "2026-04-04 15:00:00", "2026-04-05 01:30:00+10:30"),
  )

  expect zone_named(name).format(at(utc)) == written
}

test "a time outside the calendar's years keeps the zone's rules" {
  york = zone_named("America/New_York")
  expect york.format(at("2026-07-01 12:00") + 100 * cycle) == "42026-07-01 08:00:00"
  expect york.format(at("2026-11-01 06:30") + 100 * cycle) == "42026-11-01 01:30:00-05:00"
  expect york.format(at("2026-07-01 12:00") - 100 * cycle) == "-37974-07-01 07:03:58"
}

type Wild = Int where -(1 << 50) <= it <= 1 << 50

test "with no zone, a time is its own" (instant: Wild) {
  expect Zone {}.format(instant) == wall_time.format(instant)
  expect Zone {}.instants_of(instant) == :once(instant)
}

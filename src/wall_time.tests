test "a time is read with or without its seconds" {
  expect parse("1970-01-02 00:01") == 86_460
  expect parse("2026-03-01T09:30:15") == 1_772_357_415
  expect parse("1969-12-31 23:59:59") == -1
}

test "anything else is refused" {
  text = each("", "2026-03-01", "2026-02-30 10:00", "2026-03-01 24:00", "1/3/2026 10:00")
  expect parse(text) is none
  expect parse("2026-03-01 10:00+10:00") is none
  expect parse("2026-03-01T10:00:00Z") is none
}

type InCalendar = Int where -62_167_219_200 <= it <= 253_402_300_799

test "a time reads back as it was written" (at: InCalendar) { expect parse(format(at)) == at }

test "a time outside the calendar's years isn't clamped" {
  expect format(253_402_300_800) == "10000-01-01 00:00:00"
  expect format(-62_167_219_201) == "-001-12-31 23:59:59"
}

test "a span shows its days only if it has some" {
  expect format_span(300) == "00:05:00"
  expect format_span(3 * 86_400 + 3601) == "3d 01:00:01"
}

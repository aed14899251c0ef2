import ./samples { Tag, at, exif_segment, jpeg, jpeg_by, jpeg_of, segment, tagged_jpeg }

fn stamp_of(file: [u8]) -> Stamp? {
  read_clock((from, size) => file.slice(from, from + size).map(part => copy part))
}

fn clock_of(file: [u8]) -> WallTime? { stamp_of(file)?.clock }

const taken = "2026:03:01 09:30:15\u{0}"
const edited = "2026:12:25 12:00:00\u{0}"

// A block with a time of modification, and with `text` under `tag` in its Exif directory.
fn edited_block(tag: Tag, text: Str, is_big_endian: Bool) -> List<u8> {
  exif_segment([(:modified, edited.bytes)], [(tag, text.bytes)], is_big_endian)
}

test "the time of taking wins over the time of editing, in either byte order" {
  file = jpeg_of(edited_block(each(Tag.taken, Tag.digitized), taken, each(false, true)))
  expect clock_of(file) == at("2026-03-01 09:30:15")
}

test "the time of editing is used only if there's no other" {
  // A time under any other tag isn't the camera's clock.
  expect clock_of(jpeg_of(edited_block(:comment, taken, false))) == at("2026-12-25 12:00")
  expect clock_of(jpeg_of(edited_block(:taken, "0000:00:00 00:00:00\u{0}", false))) is none
}

test "other segments and padding may come first" {
  others = concat([segment(0xE0, "JFIF"), segment(0xE1, "http://ns.adobe.com/xap"), [0xFF]])
  file = jpeg_of(others + edited_block(:taken, taken, true))
  expect clock_of(file) == at("2026-03-01 09:30:15")
}

test "a file with no Exif block has no clock" {
  expect clock_of("") is none
  expect clock_of("not a picture") is none
  expect clock_of(jpeg_of(segment(0xE0, "JFIF"))) is none
}

test "a file that's cut short has the right clock or none" {
  whole = jpeg("2026-03-01 09:30:15")
  header_size = whole.size - 6
  for size in 0..=whole.size {
    expect clock_of(whole[..size])
      == if size >= header_size { some(at("2026-03-01 09:30:15")) } else { none }
  }
}

test "damage never stops the reader" (damage: List<(u8, u8)>) {
  var file = each(jpeg("2026-03-01 09:30:15"), jpeg_by("RECONYX", "2026-03-01 09:30:15"))
  for (position, byte) in damage { file[Int(position) % file.size] = byte }
  _ = clock_of(file)
}

test "the time of taking wins over the time of digitizing" {
  file = tagged_jpeg([], [(:digitized, edited.bytes), (:taken, taken.bytes)], true)
  expect clock_of(file) == at("2026-03-01 09:30:15")
}

test "an Exif block counts only in a JPEG's header" {
  block = edited_block(:taken, taken, true)
  expect clock_of(concat([[0xFF, 0xD8], segment(0xDA, ""), block])) is none
  expect clock_of(concat(["MZ", block])) is none
}

test "a make is its own bytes, but for spaces and zeros at its end" {
  make = each(concat([""]), concat(["LG"]), concat(["SONY"]), concat([" a\u{0}b\t", [0xE9]]))
  file = jpeg_by(
    concat([make, each("", "\u{0}", "\u{0} \u{0} ")]),
    "2026-03-01 09:30",
    each(false, true),
  )
  expect stamp_of(file)?.make == make
}

test "a make that can't be read is empty, and costs no clock" {
  var file = jpeg_by("RECONYX", "2026-03-01 09:30", true)
  entry = file.find_bytes([0x01, 0x0F]) else panic("it has a make")
  file[entry + each(0, 2, 4, 8)] = 0xFF  // in its tag, its type, its size or its offset
  expect stamp_of(file) == Stamp { clock: at("2026-03-01 09:30"), is_modification: false, make: [] }
}

// What a picture holds under the tag of one of its times.
table Held   | text: Str {
  valid      | "2026:03:DD 09:30:15\u{0}"
  missing    | ""
  blank      | "    :  :     :  :  \u{0}"
  zeros      | "0000:00:00 00:00:00\u{0}"
  impossible | "2026:02:30 09:30:15\u{0}"
  only_date  | "2026:03:DD\u{0}"
  empty      | "\u{0}"
}

fn Held.entry(self, tag: Tag, day: Str) -> List<(Tag, Text)> {
  if self is :missing { [] } else { [(tag, @text.replace("DD", day))] }
}

test "the clock is the best valid time, but that of editing only if there's no other at all" {
  (taking, digitizing, editing) = (each(Held.all), each(Held.all), each(Held.all))
  main = editing.entry(:modified, "03")
  own = taking.entry(:taken, "01") + digitizing.entry(:digitized, "02")
  file = tagged_jpeg(
    main.map(entry => (entry.0, entry.1.bytes)),
    own.map(entry => (entry.0, entry.1.bytes)),
    each(false, true),
  )

  expect stamp_of(file) == match (taking, digitizing, editing) {
    (:valid, _, _) => some(Stamp { clock: at("2026-03-01 09:30:15"), is_modification: false })
    (_, :valid, _) => Stamp { clock: at("2026-03-02 09:30:15"), is_modification: false }
    (:missing, :missing, :valid) => Stamp {
      clock: at("2026-03-03 09:30:15"),
      is_modification: true,
    }
    else => none
  }
}

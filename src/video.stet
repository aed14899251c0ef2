// Finds what the camera's clock showed, in a video's headers. It steps over the media unread.
import time
import ./wall_time { WallTime }

// A camera writes a handful of boxes or chunks in a row, and a time of some 26 bytes. A damaged
// file could have far more of either, and finding its clock mustn't take longer for that.
const max_parts = 100_000
const max_stamp_size = 1024

const stamp_padding = ascii_set("\r\n\u{0}")

const start_of_1904 = -2_082_844_800
const end_of_9999 = 253_402_300_799

// The part of a file from `start` up to `end`.
data Span { start: Int, end: Int }

// `fetch(at, size)` gives that part of the file, or none if the file ends first. The result is none
// if the file isn't a video, or has no valid time.
pub fn read_clock<E>(file_size: Int, fetch: fn(Int, Int) -> List<u8>? fails E) -> WallTime? {
  file = Span { start: 0, end: file_size }
  start = try file.first(12, fetch)
  if start.starts_with("RIFF") and start.ends_with("AVI ") {
    // The size that it gives is passed over, as a camera writes that last.
    avi_clock(Span { ..file, start: start.size }, fetch)
  } else {
    mp4_clock(file, fetch)
  }
}

// Returns the span's first bytes, or none if it has too few.
fn Span.first<E>(self, size: Int, fetch: fn(Int, Int) -> List<u8>? fails E) -> List<u8>? {
  if size > @end - @start { none } else { fetch(@start, size) }
}

// MP4 and MOV files are both made of boxes, each of which begins with its size and its name.
fn mp4_clock<E>(file: Span, fetch: fn(Int, Int) -> List<u8>? fails E) -> WallTime? {
  movie = try find_box(file, "moov", fetch)
  header = try find_box(movie, "mvhd", fetch)
  fields = try header.first(12, fetch)
  created: u64 = match fields[0] {  // This is the box's version.
    0 => try fields.be32(4)
    1 => try fields.be64(4)
    else => return none
  }

  if created == 0 or created > u64(end_of_9999 - start_of_1904) { return none }
  start_of_1904 + Int(created)
}

// Returns the contents of the first box of this name, or as much of them as there is.
fn find_box<E>(within: Span, name: Str, fetch: fn(Int, Int) -> List<u8>? fails E) -> Span? {
  var rest = within
  for _ in 0..max_parts {
    header = try rest.first(8, fetch)
    room = u64(rest.end - rest.start)
    (header_size, size) = match try header.be32(0) {
      0 => (8, room)
      1 => (16, try (try rest.first(16, fetch)).be64(8))
      else => (8, u64(try header.be32(0)))
    }

    if size < u64(header_size) { return none }
    end = rest.start + Int(min(size, room))
    if header[4..] == name.bytes { return Span { start: rest.start + header_size, end } }
    rest.start = end
  }

  none
}

// An AVI file is made of chunks, each of which begins with its name and its size.
fn avi_clock<E>(file: Span, fetch: fn(Int, Int) -> List<u8>? fails E) -> WallTime? {
  headers = try find_chunk(file, "LIST", "hdrl", fetch)
  chunk = try find_chunk(headers, "IDIT", "", fetch)
  stamp = try fetch(chunk.start, min(chunk.end - chunk.start, max_stamp_size))
  last = try stamp.find_last_where(byte => not stamp_padding.has(byte))
  parse_stamp(stamp[..last + 1].utf8_lossy())
}

// Finds the first chunk of this name that begins with `label`, as a list does. Returns the rest of
// its contents, or as much of them as there is.
fn find_chunk<E>(
  within: Span,
  name: Str,
  label: Str,
  fetch: fn(Int, Int) -> List<u8>? fails E,
) -> Span? {
  var rest = within
  for _ in 0..max_parts {
    header = try rest.first(8 + label.size, fetch)
    if header.be64(0) == 0 { return none }  // The camera never wrote this far.
    size = Int(try header.le32(4))
    end = min(rest.start + 8 + size, rest.end)
    if header.starts_with(name) and header.ends_with(label) {
      return Span { start: rest.start + header.size, end }
    }

    rest.start = end + size % 2  // A chunk is padded to an even size.
  }

  none
}

// Reads "Sun Mar 01 10:00:00 2026" or "2026:03:01 10:00:00".
fn parse_stamp(stamp: Str) -> WallTime? {
  (date, clock) = match stamp.split(' ').list() {
    [date, clock] if not date.has('-') => (date.replace(":", "-"), clock)
    [_, month, day, clock, year] | [_, month, "", day, clock, year] =>
      ("{year}-{(try month_number(month)).zero_pad(2)}-{day.pad_start(2, '0')}", clock)
    else => return none
  }

  if clock.size == "10:00:00".size { wall_time.parse("{date} {clock}") } else { none }
}

fn month_number(name: Str) -> Int? {
  1 + try time.month_names.find_where(month => month[..3].equals_no_case_ascii(name))
}

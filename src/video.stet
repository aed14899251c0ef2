// Finds what the camera's clock showed, in a video's headers. It steps over the media unread.
import ./wall_time { Seconds }

// A camera writes a handful of boxes in a row. A damaged file could have millions, and finding its
// clock mustn't take longer for that.
const max_parts = 100_000

const start_of_1904 = -2_082_844_800
const end_of_9999 = 253_402_300_799

// The part of a file from `start` up to `end`.
data Span { start: Int, end: Int }

// `fetch(at, size)` gives that part of the file, or none if the file ends first. The result is none
// if the file isn't a video, or has no valid time.
pub fn read_clock<E>(file_size: Int, fetch: fn(Int, Int) -> List<u8>? fails E) -> Seconds? {
  mp4_clock(Span { start: 0, end: file_size }, fetch)
}

// Returns the span's first bytes, or none if it has too few.
fn Span.first<E>(self, size: Int, fetch: fn(Int, Int) -> List<u8>? fails E) -> List<u8>? {
  if size > @end - @start { none } else { fetch(@start, size) }
}

// MP4 and MOV files are both made of boxes, each of which begins with its size and its name.
fn mp4_clock<E>(file: Span, fetch: fn(Int, Int) -> List<u8>? fails E) -> Seconds? {
  movie = try find_box(file, "moov", fetch)
  header = try find_box(movie, "mvhd", fetch)
  fields = try header.first(12, fetch)
  created: u64 = match fields[0] {  // This is the box's version.
    0 => try fields.be32(4)
    1 => try fields.be64(4)
    else => return none
  }

  if created == 0 or created > u64(end_of_9999 - start_of_1904) { return none }
  start_of_1904 + Int(created)
}

// Returns the contents of the first box of this name, or as much of them as there is.
fn find_box<E>(within: Span, name: Str, fetch: fn(Int, Int) -> List<u8>? fails E) -> Span? {
  var rest = within
  for _ in 0..max_parts {
    header = try rest.first(8, fetch)
    room = u64(rest.end - rest.start)
    (header_size, size) = match try header.be32(0) {
      0 => (8, room)
      1 => (16, try (try rest.first(16, fetch)).be64(8))
      else => (8, u64(try header.be32(0)))
    }

    if size < u64(header_size) { return none }
    end = rest.start + Int(min(size, room))
    if header[4..] == name.bytes { return Span { start: rest.start + header_size, end } }
    rest.start = end
  }

  none
}

// Finds what the camera's clock showed, and the camera's make, in a JPEG's Exif block. It never
// reads the picture itself.
import ./wall_time { WallTime }

const start_of_image = 0xFFD8
const exif_marker = 0xE1
const start_of_scan = 0xDA
const end_of_image = 0xD9
const exif_signature = "Exif\u{0}\u{0}"

const exif_directory_tag = 0x8769
const taken_tag = 0x9003
const digitized_tag = 0x9004
const modified_tag = 0x0132
const make_tag = 0x010F
const text_type = 2
const entry_size = 12
const max_inline_size = 4
const stamp_size = 19

// It's empty if it's missing or can't be read, and never ends in a space or a zero byte.
pub type Make = List<u8>

// `is_modification` says that the picture has no time of taking or digitizing, and only this one.
pub data Stamp { clock: WallTime, is_modification: Bool, make: Make = [] }

// `fetch(at, size)` gives that part of the file, or none if the file ends first. The result is none
// if the file isn't a JPEG, or has no valid time.
pub fn read_clock<E>(fetch: fn(Int, Int) -> List<u8>? fails E) -> Stamp? {
  start = try fetch(0, 2)
  if start.be16(0) != start_of_image { return none }
  var at = 2
  loop {
    header = try fetch(at, 4)
    [0xFF, marker, high, low] = header else return none
    if marker == 0xFF {  // A marker may be padded.
      at += 1
      continue
    }

    size = Int(high) * 256 + Int(low) - 2
    if marker == start_of_scan or marker == end_of_image or size < 0 { return none }
    if marker == exif_marker {
      segment = try fetch(at + 4, size)
      if segment.strip_prefix(exif_signature) is some(block) { return clock_in(block) }
    }

    at += 4 + size
  }
}

// An Exif block is laid out as a TIFF file: directories of tagged entries, in either byte order.
type Tiff { bytes: [u8], is_big_endian: Bool }

fn Tiff.short(self, at: Int) -> Int? {
  Int(try if @is_big_endian { @bytes.be16(at) } else { @bytes.le16(at) })
}

fn Tiff.long(self, at: Int) -> Int? {
  Int(try if @is_big_endian { @bytes.be32(at) } else { @bytes.le32(at) })
}

// Returns where a directory's entry for this tag lies. It has the tag, a type, a size and an
// offset.
fn Tiff.find_entry(self, directory: Int, tag: Int) -> Int? {
  count = try @short(directory)
  for index in 0..count {
    entry = directory + 2 + index * entry_size
    if (try @short(entry)) == tag { return entry }
  }

  none
}

// Returns the offset that a directory holds under this tag.
fn Tiff.find(self, directory: Int, tag: Int) -> Int? {
  @long((try @find_entry(directory, tag)) + 8)
}

fn Tiff.make(self, main_directory: Int) -> Make? {
  entry = try @find_entry(main_directory, make_tag)
  if @short(entry + 2) != text_type { return none }
  size = try @long(entry + 4)

  // A short text lies in place of its offset.
  at = if size <= max_inline_size { entry + 8 } else { try @long(entry + 8) }
  text = try @bytes.slice(at, at + size)
  copy text[..=try text.find_last_where(byte => byte is not ' ' | 0)]
}

// Returns where the times of taking and of digitizing lie, in that order, if they're there.
fn Tiff.find_own_times(self, main_directory: Int) -> List<Int> {
  directory = @find(main_directory, exif_directory_tag) else return []
  [taken_tag, digitized_tag].filter_map(tag => @find(directory, tag))
}

fn Tiff.time(self, at: Int) -> WallTime? {
  var stamp = copy (try @bytes.slice(at, at + stamp_size))

  // Exif writes a date as 2026:03:01.
  for separator in [4, 7] {
    if stamp[separator] == ':' { stamp[separator] = '-' }
  }

  wall_time.parse(stamp)
}

fn clock_in(block: [u8]) -> Stamp? {
  if not (block.starts_with("MM") or block.starts_with("II")) { return none }
  tiff = Tiff { bytes: block, is_big_endian: block.starts_with("MM") }
  main_directory = try tiff.long(4)

  // Photo editors rewrite the time of modification, so it's only for cameras that write no other.
  own = tiff.find_own_times(main_directory)
  clock = try if own.is_empty() {
    tiff.time(try tiff.find(main_directory, modified_tag))
  } else {
    own.filter_map(at => tiff.time(at)).first()
  }

  Stamp { clock, is_modification: own.is_empty(), make: tiff.make(main_directory) else [] }
}

// Builds the times, the JPEG files and the videos that tests use.
import ./local_time { Zone }
import ./pictures { Picture, Side }
import ./wall_time { WallTime }

pub fn at(text: Str) -> WallTime { wall_time.parse(text) else panic("a test's time is valid") }

pub fn zone_named(name: Str) -> Zone { Zone.named(name) else panic("a test's zone is known") }

pub type Counter = Int where 1 <= it <= 9999

// What a picture is, once its card's pairs have been found.
pub table Role | is_video: Bool | side: Side? {
  still        | false          | none
  video_before | true           | :before
  video_after  | true           | :after
  lone_video   | true           | none
}

pub fn Role.picture(self, path: Str, counter: Size, clock: WallTime?) -> Picture {
  Picture { path, counter, clock, is_video: @is_video, side: @side }
}

// The tags of Exif's texts. The program reads all but the last.
pub table Tag | number: Int {
  make        | 0x010F
  modified    | 0x0132
  taken       | 0x9003
  digitized   | 0x9004
  comment     | 0x9286
}

const exif_directory_tag = 0x8769

fn put(edit out: List<u8>, value: Int, size: Int, is_big_endian: Bool) {
  for index in 0..size {
    place = if is_big_endian { size - 1 - index } else { index }
    out.push(u8.wrap(value >> (8 * place)))
  }
}

pub fn segment(marker: u8, body: [u8]) -> List<u8> {
  var out: List<u8> = [0xFF, marker]
  out.put_be16(u16(body.size + 2))
  out.extend(body)
  out
}

pub fn jpeg_of(segments: [u8], scene: Str = "") -> List<u8> {
  concat([[0xFF, 0xD8], segments, segment(0xDA, ""), scene, [0xFF, 0xD9]])
}

// Adds the entries of a directory whose values are texts. Those that don't fit in their entries go
// in `values`, which begins at `values_at`.
fn put_texts(
  edit out: List<u8>,
  texts: [(Tag, [u8])],
  edit values: List<u8>,
  values_at: Int,
  is_big_endian: Bool,
) {
  for (tag, text) in texts {
    for (value, size) in [(tag.number, 2), (2, 2), (text.size, 4)] {
      put(edit out, value, size, is_big_endian)
    }

    if text.size <= 4 {
      out.extend(text)
      out.grow_by(4 - text.size, 0)
    } else {
      put(edit out, values_at + values.size, 4, is_big_endian)
      values.extend(text)
    }
  }
}

// A block with just these tags and texts, in its main directory and its Exif directory.
pub fn exif_segment(
  main: [(Tag, [u8])],
  exif: [(Tag, [u8])],
  is_big_endian: Bool = false,
) -> List<u8> {
  exif_at = 8 + 2 + (main.size + 1) * 12 + 4
  values_at = exif_at + 2 + exif.size * 12 + 4
  var tiff = concat([if is_big_endian { "MM" } else { "II" }]), values = List<u8>()
  for (value, size) in [(42, 2), (8, 4), (main.size + 1, 2)] {
    put(edit tiff, value, size, is_big_endian)
  }

  put_texts(edit tiff, main, edit values, values_at, is_big_endian)
  for (value, size) in [
    (exif_directory_tag, 2),
    (4, 2),
    (1, 4),
    (exif_at, 4),
    (0, 4),
    (exif.size, 2),
  ] {
    put(edit tiff, value, size, is_big_endian)
  }

  put_texts(edit tiff, exif, edit values, values_at, is_big_endian)
  put(edit tiff, 0, 4, is_big_endian)
  segment(0xE1, concat(["Exif\u{0}\u{0}", tiff, values]))
}

pub fn tagged_jpeg(
  main: [(Tag, [u8])],
  exif: [(Tag, [u8])],
  is_big_endian: Bool = false,
) -> List<u8> {
  jpeg_of(exif_segment(main, exif, is_big_endian))
}

// A time as Exif holds it.
pub fn exif_time(clock: Str) -> Text { "{wall_time.format(at(clock)).replace("-", ":")}\u{0}" }

// A picture that was taken when the camera's clock showed `clock`.
pub fn jpeg(clock: Str, scene: Str = "") -> List<u8> {
  time = exif_time(clock)
  jpeg_of(exif_segment([(:modified, time.bytes)], [(:taken, time.bytes)]), scene)
}

// A picture that has nothing but a time of modification.
pub fn edited_jpeg(modified: Str) -> List<u8> {
  tagged_jpeg([(:modified, exif_time(modified).bytes)], [])
}

// A picture from a camera of this make.
pub fn jpeg_by(make: [u8], clock: Str, is_big_endian: Bool = false) -> List<u8> {
  tagged_jpeg([(:make, make)], [(:taken, exif_time(clock).bytes)], is_big_endian)
}

pub fn box(name: Str, body: [u8]) -> List<u8> {
  concat([u32(body.size + 8).be_bytes(), name, body])
}

// The start of a box with a 64-bit size.
pub fn wide_header(name: Str, size: u64) -> List<u8> {
  concat([[0, 0, 0, 1], name, size.be_bytes()])
}

// `created` is in seconds since 1904 began. The time of modification that follows it is another.
pub fn movie_header(version: u8, created: u64) -> List<u8> {
  stamp = created.be_bytes()
  box("mvhd", concat([[version, 0, 0, 0], stamp[if version == 0 { 4 } else { 0 }..], "modified"]))
}

pub fn since_1904(clock: Str) -> u64 { u64(at(clock) - at("1904-01-01 00:00")) }

// A video that began when the camera's clock showed `clock`.
pub fn mp4(clock: Str, scene: Str = "") -> List<u8> {
  concat([box("ftyp", "mp42"), box("mdat", scene), box("moov", movie_header(1, since_1904(clock)))])
}

pub fn chunk(name: Str, body: [u8]) -> List<u8> {
  concat([name, u32(body.size).le_bytes(), body, List.filled(body.size % 2, u8(0))])
}

pub fn avi_of(headers: [u8], scene: Str = "") -> List<u8> {
  list = chunk("LIST", concat(["hdrl", chunk("avih", "main"), headers]))
  chunk("RIFF", concat(["AVI ", list, chunk("LIST", "movi{scene}")]))
}

pub fn avi(clock: Str, scene: Str = "") -> List<u8> {
  avi_of(chunk("IDIT", wall_time.format(at(clock)).replace("-", ":")), scene)
}

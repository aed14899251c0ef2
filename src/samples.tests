// Builds the times and the JPEG files that tests use.
import ./wall_time { Seconds }

pub fn at(text: Str) -> Seconds { wall_time.parse(text) else panic("a test's time is valid") }

fn put(edit out: List<u8>, value: Int, size: Int, is_big_endian: Bool) {
  for index in 0..size {
    place = if is_big_endian { size - 1 - index } else { index }
    out.push(u8.wrap(value >> (8 * place)))
  }
}

pub fn put_directory(edit out: List<u8>, entries: [(Int, Int)], is_big_endian: Bool) {
  put(edit out, entries.size, 2, is_big_endian)
  for (tag, offset) in entries {
    (kind, count) = if tag == 0x8769 { (4, 1) } else { (2, 20) }
    for (value, size) in [(tag, 2), (kind, 2), (count, 4), (offset, 4)] {
      put(edit out, value, size, is_big_endian)
    }
  }

  put(edit out, 0, 4, is_big_endian)
}

pub fn segment(marker: u8, body: [u8]) -> List<u8> {
  var out: List<u8> = [0xFF, marker]
  out.put_be16(u16(body.size + 2))
  out.extend(body)
  out
}

// The block has `modified` in its main directory, and `stamp` under `tag` in its Exif directory.
pub fn exif_segment(tag: Int, stamp: Str, modified: Str, is_big_endian: Bool) -> List<u8> {
  var tiff = concat([if is_big_endian { "MM" } else { "II" }])
  put(edit tiff, 42, 2, is_big_endian)
  put(edit tiff, 8, 4, is_big_endian)
  put_directory(edit tiff, [(0x0132, 56), (0x8769, 38)], is_big_endian)
  put_directory(edit tiff, [(tag, 76)], is_big_endian)
  segment(0xE1, concat(["Exif\u{0}\u{0}", tiff, "{modified}\u{0}{stamp}\u{0}"]))
}

pub fn jpeg_of(segments: [u8], scene: Str = "") -> List<u8> {
  concat([[0xFF, 0xD8], segments, segment(0xDA, ""), scene, [0xFF, 0xD9]])
}

// A picture that was taken when the camera's clock showed `clock`.
pub fn jpeg(clock: Str, scene: Str = "") -> List<u8> {
  stamp = wall_time.format(at(clock)).replace("-", ":")
  jpeg_of(exif_segment(0x9003, stamp, stamp, false), scene)
}

// A picture that has nothing but a time of modification.
pub fn edited_jpeg(modified: Str) -> List<u8> {
  stamp = wall_time.format(at(modified)).replace("-", ":")
  jpeg_of(exif_segment(0x9999, stamp, stamp, false))
}

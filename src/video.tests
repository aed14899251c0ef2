import ./samples { at, avi, avi_of, box, chunk, jpeg, movie_header, mp4, since_1904, wide_header }

fn clock_of(file: [u8]) -> WallTime? {
  read_clock(file.size, (from, size) => file.slice(from, from + size).map(part => copy part))
}

const taken = "2026-03-01 09:30:15"

fn header() -> List<u8> { movie_header(0, since_1904(taken)) }

test "the clock is the time of creation, in either version" {
  expect clock_of(box("moov", movie_header(each(0, 1), 3_855_202_215))) == at(taken)
  expect clock_of(box("moov", movie_header(2, 3_855_202_215))) is none
}

test "a time of zero, or after the year 9999, is no clock" {
  last = since_1904("9999-12-31 23:59:59")
  expect clock_of(box("moov", movie_header(0, 1))) == at("1904-01-01 00:00:01")
  expect clock_of(box("moov", movie_header(0, 0xFFFF_FFFF))) == at("2040-02-06 06:28:15")
  expect clock_of(box("moov", movie_header(1, last))) == at("9999-12-31 23:59:59")
  expect clock_of(box("moov", movie_header(each(0, 1), 0))) is none
  expect clock_of(box("moov", movie_header(1, each(last + 1, u64.max_value())))) is none
}

test "other boxes may come first, and any may have a 64-bit size" {
  inside = concat([box("udta", "fox"), wide_header("mvhd", u64(header().size + 8)), header()[8..]])
  movie = wide_header("moov", u64(inside.size + 16)) + inside
  expect clock_of(concat([box("free", ""), wide_header("mdat", 19), "fox", movie])) == at(taken)
}

test "a box with a size of zero goes on to the end" {
  expect clock_of(concat([[0, 0, 0, 0], "moov", header()])) == at(taken)
  expect clock_of(concat([[0, 0, 0, 0], "mdat", box("moov", header())])) is none
}

test "a movie's header counts only in its own place" {
  expect clock_of(header()) is none
  expect clock_of(box("moov", "") + header()) is none
  expect clock_of(box("mdat", box("moov", header()))) is none
  expect clock_of(box("moov", box("mvhd", [0, 0, 0, 0]) + box("trak", "a track"))) is none
  expect clock_of(jpeg(taken)) is none
}

test "a size that's too small or too large hides what follows" {
  size: u64 = each(0, 15, 1 << 40, 1 << 63, u64.max_value())
  expect clock_of(wide_header("mdat", size) + box("moov", header())) is none
  expect clock_of(concat([[0, 0, 0, 4], box("moov", header())])) is none
}

test "a video that's cut short has the right clock or none" {
  whole = mp4(taken)
  needed = whole.size - "modified".size
  for size in 0..=whole.size {
    expect clock_of(whole[..size]) == if size >= needed { some(at(taken)) } else { none }
  }
}

test "damage to a video never stops the reader" (damage: List<(u8, u8)>) {
  var file = each(mp4(taken), avi(taken))
  for (position, byte) in damage { file[Int(position) % file.size] = byte }
  _ = clock_of(file)
}

// The file has `filler` over and over for `length` bytes, between `head` and `tail`. Returns its
// clock, and how many bytes were read to find that.
fn cost_of(head: [u8], filler: [u8], length: Int, tail: [u8]) -> (WallTime?, Int) {
  var total = 0
  clock = read_clock(head.size + length + tail.size, (from, size) => {
    total += size
    some(List.filled_by(size, index => {
      place = from + index - head.size
      if place < 0 {
        head[from + index]
      } else if place < length {
        filler[place % filler.size]
      } else {
        tail[place - length]
      }
    }))
  })

  (clock, total)
}

const huge = 5_000_000_000

test "no more is read of a huge MP4 than of a small one, even if it's damaged" {
  movie = box("moov", header())
  small = cost_of(wide_header("mdat", 16 + 8), "x", 8, movie)
  expect small.0 == at(taken) and cost_of(wide_header("mdat", 16 + huge), "x", huge, movie) == small
  expect cost_of("", [0], huge, "") == cost_of("", [0], 64, "")
  expect cost_of("", box("free", ""), huge, "") == cost_of("", box("free", ""), 1_000_000, "")
}

const stamp = "Sun Mar 01 09:30:15 2026"

fn stamped(text: Str) -> WallTime? { clock_of(avi_of(chunk("IDIT", text))) }

test "an AVI's time has either form, whatever its case, its weekday and its ending" {
  text = each(stamp, "SUN MAR  1 09:30:15 2026", "xyz mar 1 09:30:15 2026", "2026:03:01 09:30:15")
  expect stamped(text + each("", "\n\u{0}", "\r\n", "\u{0}".repeat(2000))) == at(taken)
}

test "each month is known by its name" {
  for index, name in "Jan Feb Mar Apr May Jun Jul Aug Sep Oct Nov Dec".split(' ').list() {
    expect stamped("Sun {name} 28 09:30:15 2026")
      == at("2026-{(index + 1).zero_pad(2)}-28 09:30:15")
  }
}

test "no other text is an AVI's time" {
  for text in [
    "",
    "\u{0}\u{0}",
    "Sun Feb 30 09:30:15 2026",
    "Sun Mrz 01 09:30:15 2026",
    "Sun Mar 01 24:30:15 2026",
    "Sun Mar 01 09:30:15 26",
    "Sun Mar 01 09:30:15 2026 UTC",
    "0000:00:00 00:00:00",
    "2026-03-01 09:30:15",
    "2026:03:01 09:30",
  ] {
    expect stamped(text) is none
  }
}

test "other chunks and lists may come first, and be of an odd size" {
  others = chunk("JUNK", "odd") + chunk("LIST", concat(["strl", chunk("IDIT", "never")]))
  headers = chunk("LIST", concat(["hdrl", others, chunk("IDIT", stamp)]))
  expect clock_of(concat(["RIFF", [0, 0, 0, 0], "AVI ", others, headers])) == at(taken)
}

test "an AVI's time counts only in its list of headers" {
  expect clock_of(avi_of("") + chunk("IDIT", stamp)) is none
  expect clock_of(avi(taken).replace("hdrl", "INFO")) is none
  expect clock_of(avi(taken).replace("AVI ", "WAVE")) is none
}

test "an AVI that's cut short has the right clock or none" {
  whole = avi(taken)
  needed = (whole.find_bytes(":15") else panic("it has its time")) + 3
  for size in 0..=whole.size {
    expect clock_of(whole[..size]) == if size >= needed { some(at(taken)) } else { none }
  }
}

test "no more is read of a huge AVI than of a small one, even if it's damaged" {
  endless = concat(["RIFFsizeAVI LISTsizehdrl"])
  expect cost_of(avi(taken), "x", huge, "") == cost_of(avi(taken), "x", 8, "")
  expect cost_of(endless, [0], huge, "") == cost_of(endless, [0], 64, "")
  for (head, filler) in [(endless, chunk("JUNK", "")), (concat([endless, "IDIT"]), concat(["x"]))] {
    expect cost_of(head, filler, huge, "") == cost_of(head, filler, 1_000_000, "")
  }
}

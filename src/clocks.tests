import file_details
import system { FakeDisk }
import ./fake_cards { Holder, put, put_pictures, scanned, survey }
import ./samples { Tag, at, edited_jpeg, exif_time, jpeg, mp4, tagged_jpeg }
import ./wall_time { WallTime }

with Fs, Disk, FileInfo, FileControl = FakeDisk.new()

// The times in a picture's Exif block. The first three have a time of modification too.
type Stamps = taken | digitized | blank_taken | modified | damaged

type StampedCard = List<Stamps> where 1 <= it.size <= 4

fn stamped(stamps: Stamps, minute: Int) -> List<u8> {
  clock = "2026-03-01 09:{minute.zero_pad(2)}"
  (time, edit_day) = (exif_time(clock), exif_time("2026-06-01 10:00"))
  edited = [(Tag.modified, edit_day.bytes)]
  match stamps {
    :taken => tagged_jpeg(edited, [(:taken, time.bytes)])
    :digitized => tagged_jpeg(edited, [(:digitized, time.bytes)])
    :blank_taken => tagged_jpeg(edited, [(:taken, "0000:00:00 00:00:00\u{0}".bytes)])
    :modified => edited_jpeg(clock)
    :damaged => concat(["damaged"])
  }
}

// What a video's clock shows, in place of the time.
type Skew = ahead | behind | fixed_later | fixed_earlier

fn skewed(clock: WallTime, skew: Skew) -> WallTime {
  match skew {
    :ahead => clock + 5 * 3600
    :behind => clock - 5 * 3600
    :fixed_later => at("2026-06-01 00:00")
    :fixed_earlier => at("2016-01-01 00:00")
  }
}

// What the camera took, and the first card that has it. No card was wiped, but blanks were deleted.
type Take = still | video | pair
data Taken { took: Take, since: Holder }
type Takes = List<Taken> where 1 <= it.size <= 6
type Early = Int where 0 <= it <= 6

// Surveys the three cards. The first one's videos have no clocks if there's no skew. It begins with
// a pair, which shows any skew, and `early` more come before the counter wraps.
fn doubts_of_unwiped(takes: [Taken], early: Int, skew: Skew?) -> List<Problem> {
  for index, taken in [Taken { took: :pair, since: :a }] + takes {
    counter = (9998 - early + index) % 9999 + 1
    clock = at("2026-03-01 10:00") + index * 600
    shown = if taken.since is :a { skew.map(known => skewed(clock, known)) } else { some(clock) }
    for card in Holder.all[Int(taken.since)..] {
      path = "creek/{card.name}/IMG_{counter}"
      if taken.took is not :video { put("{path}.JPG", jpeg(wall_time.format(clock))) }
      if taken.took is not :still {
        put("{path}.MP4", shown.map(known => mp4(wall_time.format(known))) else [])
      }
    }
  }

  scanned(with_videos: true, max_gap: 180 * 86_400).problems_of(:doubtful_order)
}

test "a picture has its counter and its clock" {
  put("creek/a/IMG_0042.JPG", jpeg("2000-01-01 00:00:07"))
  picture = scanned().cameras[0].cards[0].pictures[0]
  expect picture.counter == 42 and picture.clock == at("2000-01-01 00:00:07")
}

test "a damaged picture keeps its place" {
  put_pictures(["creek/a/IMG_1.JPG", "creek/a/IMG_3.JPG"])
  put("creek/a/IMG_2.JPG", "")
  expect survey().0 == ["creek/a/IMG_1.JPG", "creek/a/IMG_2.JPG", "creek/a/IMG_3.JPG"]
  expect survey().1 == ["no_clock creek/a/IMG_2.JPG"]
}

test "a picture that can't be opened keeps its place" {
  put_pictures(["creek/a/IMG_1.JPG"])
  file_details.chmod("cards/creek/a/IMG_1.JPG", 0)
  expect survey() == (["creek/a/IMG_1.JPG"], ["unreadable creek/a/IMG_1.JPG"])
}

test "a time of modification is a clock just if its card has no better, and copies stay copies" (
  first: StampedCard,
  second: StampedCard,
  is_wiped: Bool,
) {
  all = first + second
  var expected = List<WallTime?>(), reported = List<Text>()
  for (card, from, own, to) in [
    ("a", 0, 0, first.size),
    ("b", if is_wiped { first.size } else { 0 }, first.size, all.size),
  ] {
    has_better = all[from..to].any(stamps => stamps is :taken | :digitized)
    for minute in from..to {
      path = "creek/{card}/IMG_{minute}.JPG"
      put(path, stamped(all[minute], minute))
      has_clock =
        all[minute] is :taken | :digitized or (all[minute] is :modified and not has_better)
      if not has_clock { reported.push("no_clock {path}") }
      if minute < own { continue }
      expected.push(if has_clock { at("2026-03-01 09:00") + minute * 60 } else { none })
    }
  }

  expect scanned().pictures().map(picture => picture.clock) == expected
  expect survey().1.filter(row => not row.starts_with("copies")).sorted() == reported
}

test "videos that are out of step raise and hide no doubt, on any card" (
  takes: Takes,
  early: Early,
  skew: Skew,
) {
  expect doubts_of_unwiped(takes, early, skew) == doubts_of_unwiped(takes, early, none)
}

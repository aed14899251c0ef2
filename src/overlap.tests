import system { FakeDisk }
import ./fake_cards { Filing, put_shot, scanned, survey }
import ./samples { Counter }

with Fs, Disk, FileInfo, FileControl = FakeDisk.new()

fn picture(path: Str, clock: Int?) -> Picture {
  counter = counters.counter_of(path) else panic("a test's picture has a counter")
  Picture { path: "a/c2/{path}", counter, clock }
}

// The files at `old_paths` are copies of one picture on the card before.
fn is_doubted(found: [Picture], old_paths: [Str]) -> Bool {
  copies = old_paths.map(path => Copied { path: "a/c2/{path}", original: "a/c1/5.JPG" })
  doubt_about("a/c2", found, copies, 1000) is not none
}

// Every picture is on the second card, which wasn't wiped. Some were kept from the first too.
data Frame { on_first: Filing?, on_second: Filing, is_favorite: Bool }
type Frames = List<Frame> where 1 <= it.size <= 8

test "a counter that begins again in a later folder isn't an overlap, even after a reset" {
  found = [picture("100MEDIA/5.JPG", 50), picture("101MEDIA/1.JPG", each(0, 60))]
  expect not is_doubted(found, ["100MEDIA/5.JPG"])
}

test "an old favorite that's put last for want of a group isn't an overlap" {
  found = [picture("100MEDIA/6.JPG", 60), picture("101MEDIA/1.JPG", 70), picture("Best/5.JPG", 50)]
  expect not is_doubted(found, ["Best/5.JPG"])
}

test "neither a favorite nor a damaged picture hides an overlap" {
  found = [
    picture("100MEDIA/fox/3.JPG", 30),
    picture("100MEDIA/fox/4.JPG", none),
    picture("100MEDIA/fox/5.JPG", 50),
    picture("101MEDIA/1.JPG", 60),
    picture("Best/5.JPG", 50),
  ]

  expect is_doubted(found, ["Best/5.JPG", "100MEDIA/fox/5.JPG"])
}

test "a video that's older than its still on an earlier card is an overlap" {
  (clock, is_older) = each((20, true), (50, false), (80, false))
  found = [picture("5.JPG", 50), Picture { ..picture("5.MP4", clock), role: :video }]
  expect is_doubted(found, ["5.JPG"]) == is_older
}

test "overlapping cards raise a doubt just if they're out of order" (
  first: Counter,
  frames: Frames,
) {
  for minute, frame in frames {
    name = "IMG_{(first - 1 + minute) % 9999 + 1}.JPG"
    if frame.on_first is some(filing) { put_shot("creek/a/{filing.path}/{name}", minute) }
    put_shot("creek/b/{frame.on_second.path}/{name}", minute)
    if frame.is_favorite { put_shot("creek/b/Best/{name}", minute) }
  }

  found = scanned()
  clocks = found.pictures().filter_map(picture => picture.clock)
  expect clocks.size == frames.size
  expect found.problems_of(:doubtful_order).is_empty() == clocks.is_sorted()
}

test "which of a picture's files is listed doesn't hide that it's older than an earlier card's" {
  put_shot("creek/a/IMG_5.JPG", 4)
  for (path, minute) in [
    ("deer/IMG_1", 1),
    ("deer/IMG_5", 4),
    ("zoo/IMG_1", 1),
    ("zoo/IMG_2", 2),
    ("zoo/IMG_5", 5),
  ] {
    put_shot("creek/b/{path}.JPG", minute)
  }

  expect survey().1.has("doubtful_order creek/b")
}

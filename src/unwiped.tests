import system { FakeDisk }
import ./fake_cards { Filing, put, put_shot, scanned, survey }
import ./samples { Counter, jpeg, mp4 }
import ./wall_time

with Fs, Disk, FileInfo, FileControl = FakeDisk.new()

// Each file is a path on the second card, and the second on its clock. Any that's 5.JPG at 50 is a
// copy of the one picture on the first card.
fn is_doubted(files: [(Str, Int?)]) -> Bool {
  put("a/c1/5.JPG", jpeg(wall_time.format(50)))
  for (path, second) in files {
    clock = second.map(known => wall_time.format(known))
    contents = clock.map(time => if path.ends_with(".MP4") { mp4(time) } else { jpeg(time) })
    put("a/c2/{path}", contents else [])
  }

  found = scanned(with_videos: true)
  expect found.problems_of(:copies).size == 1
  found.problems_of(:doubtful_order).any(doubt => doubt.detail.contains("seems older"))
}

// Every picture is on the second card, which wasn't wiped. Some were kept from the first too.
data Frame { on_first: Filing?, on_second: Filing, is_favorite: Bool }
type Frames = List<Frame> where 1 <= it.size <= 8

test "a counter that begins again in a later folder isn't older than the last card, even after a reset" {
  expect not is_doubted([("100MEDIA/5.JPG", 50), ("101MEDIA/1.JPG", each(0, 60))])
}

test "an old favorite that's put last for want of a group is no doubt" {
  expect not is_doubted([("100MEDIA/6.JPG", 60), ("101MEDIA/1.JPG", 70), ("Best/5.JPG", 50)])
}

test "neither a favorite nor a damaged picture hides an older picture" {
  expect is_doubted([
    ("100MEDIA/fox/3.JPG", 30),
    ("100MEDIA/fox/4.JPG", none),
    ("100MEDIA/fox/5.JPG", 50),
    ("101MEDIA/1.JPG", 60),
    ("Best/5.JPG", 50),
  ])
}

test "a video that's older than its still on an earlier card is a doubt" {
  (clock, is_older) = each((20, true), (50, false), (80, false))
  expect is_doubted([("5.JPG", 50), ("5.MP4", clock)]) == is_older
}

test "an unwiped card raises a doubt just if the cards are out of order" (
  first: Counter,
  frames: Frames,
) {
  for minute, frame in frames {
    name = "IMG_{(first - 1 + minute) % 9999 + 1}.JPG"
    if frame.on_first is some(filing) { put_shot("creek/a/{filing.path}/{name}", minute) }
    put_shot("creek/b/{frame.on_second.path}/{name}", minute)
    if frame.is_favorite { put_shot("creek/b/Best/{name}", minute) }
  }

  found = scanned()
  clocks = found.pictures().filter_map(picture => picture.clock)
  expect clocks.size == frames.size
  expect found.problems_of(:doubtful_order).is_empty() == clocks.is_sorted()
}

test "which of a picture's files is listed doesn't hide that it's older than an earlier card's" {
  put_shot("creek/a/IMG_5.JPG", 4)
  for (path, minute) in [
    ("deer/IMG_1", 1),
    ("deer/IMG_5", 4),
    ("zoo/IMG_1", 1),
    ("zoo/IMG_2", 2),
    ("zoo/IMG_5", 5),
  ] {
    put_shot("creek/b/{path}.JPG", minute)
  }

  expect survey().1.has("doubtful_order creek/b")
}

import ./copies { Copied }
import ./pictures { Picture }
import ./samples { Role }

fn find_on(card: Card, name: Str) -> Text { find(card, name, [card]).listed }

fn sorted_card(folders: [Str]) -> Card {
  pictures =
    folders.map(folder => Picture { path: "creek/a/{folder}/IMG_3.JPG", counter: 3, clock: 0 })
  Card { name: "a", pictures }
}

fn card_of(files: [(Str, Role)]) -> Card {
  pictures = files.map(((path, role)) => role.picture("a/{path}", 3, 0))
  Card { name: "a", pictures }
}

test "a test shot is still found by its path once it's sorted into a subfolder" {
  card = sorted_card(["100MEDIA/fox/cubs", "101MEDIA/fox"])
  expect find_on(card, each("100MEDIA/IMG_3.JPG", "100media/fox/img_3.jpg"))
    == "creek/a/100MEDIA/fox/cubs/IMG_3.JPG"
}

test "a path means the picture that's right there, and never one of another group" {
  expect find_on(sorted_card(["day/late", "day"]), "day/IMG_3.JPG") == "creek/a/day/IMG_3.JPG"
  expect find_on(sorted_card(["day/fox", "day/deer"]), "day/IMG_3.JPG") fails NotFound { .. }
  expect find_on(sorted_card(["DCIM/100MEDIA"]), "DCIM/IMG_3.JPG") fails NotFound { .. }
}

test "an end of a path names its picture just if it begins with a whole name" {
  path = "creek/a/100MEDIA/fox/IMG_3.JPG"
  unsorted = "creek/a/100MEDIA/IMG_3.JPG"
  for written in [path, unsorted] {
    for start in 0..written.size {
      found = some(find_on(sorted_card(["100MEDIA/fox"]), written[start..])) catch _ { none }
      expect (found == path) == (start == 0 or written[start - 1] == '/')
    }
  }
}

test "a picture and its copy on the same card are one test shot" {
  original = "creek/a/100MEDIA/IMG_3.JPG"
  copies = [Copied { path: "creek/a/Best/IMG_3.JPG", original }]
  expect find_on(Card { ..sorted_card(["100MEDIA"]), copies }, "3") == original
}

test "of a card's copies of a test shot, the doubt names the one that the line means" {
  original = "creek/a/IMG_3.JPG"
  copies = ["Best", "day/fox", "night/owl", "night"].map(folder => Copied {
    path: "creek/b/{folder}/IMG_3.JPG",
    original,
  })

  (name, index) = each(("3", 0), ("day/IMG_3.JPG", 1), ("night/IMG_3.JPG", 3))
  card = Card { name: "b", pictures: [], copies }
  found = find(card, name, [card])
  expect found.listed == original and found.copy_from_elsewhere(card) == copies[index].path
}

test "a pair's counter means the still, and the video's name the video" {
  card = each(
    card_of([("3.JPG", :still), ("3.MP4", :video_after)]),
    card_of([("3.MP4", :video_before), ("3.JPG", :still)]),
  )

  expect find_on(card, "3") == "a/3.JPG" and find_on(card, "3.mp4") == "a/3.MP4"
}

test "a counter doesn't choose between a still and a video that are no pair, or between pairs" {
  expect find_on(card_of([("x/3.JPG", :still), ("y/3.MP4", :lone_video)]), "3") fails NotFound {
    ..,
  }

  card = card_of([
    ("x/3.MP4", :video_before),
    ("x/3.JPG", :still),
    ("y/3.JPG", :still),
    ("y/3.MP4", :video_after),
  ])
  expect find_on(card, "3") fails NotFound { reason: "3 could be a/x/3.JPG or a/y/3.JPG" }
}

test "the counter of a pair's copies means the original still" {
  first = card_of([("3.JPG", :still), ("3.MP4", :video_after)])
  copies = ["3.MP4", "3.JPG"].map(name => Copied { path: "b/{name}", original: "a/{name}" })
  unwiped = Card { name: "b", pictures: [], copies }
  expect find(unwiped, "3", [first, unwiped]).listed == "a/3.JPG"

  // This card's own still has the counter of another still's video.
  mixed = Card { ..card_of([("new/3.JPG", :still)]), name: "b", copies: copies[..1] }
  expect find(mixed, "3", [first, mixed]) fails NotFound { .. }
}

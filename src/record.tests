import ./counters { Role }

fn camera() -> Camera {
  first = Card {
    name: "a",
    pictures: [
      Picture { path: "creek/a/100MEDIA/IMG_0001.JPG", counter: 1, clock: 10 },
      Picture { path: "creek/a/100MEDIA/IMG_0002.JPG", counter: 2, clock: none },
      Picture { path: "creek/a/100MEDIA/IMG_0003.JPG", counter: 3, clock: 30 },
      Picture { path: "creek/a/101MEDIA/IMG_0001.JPG", counter: 1, clock: 40 },
    ],
  }

  second = Card {
    name: "b",
    pictures: [Picture { path: "creek/b/IMG_0004.JPG", counter: 4, clock: 50 }],
    copies: [Copied { path: "creek/b/IMG_0003.JPG", original: "creek/a/100MEDIA/IMG_0003.JPG" }],
  }

  Camera { name: "creek", cards: [first, second] }
}

fn visit(card: Str, event: visits.Event) -> Visit {
  Visit { line: 2, camera: "creek", card, event, at: 1000 }
}

// Returns the reading that a test shot anchors, or why it anchors none.
fn outcome(card: Str, picture: Str) -> Text {
  var problems = List<Problem>()
  record = join(camera(), [visit(card, :test_shot(picture))], edit problems)
  expect record.log.size + problems.size == 1
  if record.log.first() is some(logged) { "{logged.reading}" } else { problems[0].detail }
}

test "a test shot is found by its counter, its name or the end of its path" {
  expect outcome("a", each("3", "0003", "img_0003.jpg", "100MEDIA/IMG_0003.JPG")) == "1"
  expect outcome("a", "101MEDIA/IMG_0001.JPG") == "2"
}

test "a test shot that names a copy anchors the original, with a doubt if that's on another card" {
  var problems = List<Problem>()
  record = join(camera(), [visit("b", :test_shot("3"))], edit problems)
  expect record.log.map(logged => logged.reading) == [1]
  expect problems.map(problem => (problem.kind, problem.path)) == [(:doubtful_order, "creek/b")]
}

test "of a card's copies of a test shot, the doubt names the one that the line means" {
  original = "creek/a/IMG_3.JPG"
  copies = ["Best", "day/fox", "night/owl", "night"].map(folder => Copied {
    path: "creek/b/{folder}/IMG_3.JPG",
    original,
  })

  (name, index) = each(("3", 0), ("day/IMG_3.JPG", 1), ("night/IMG_3.JPG", 3))
  expect copy_of_stray(Card { name: "b", pictures: [], copies }, name, original) == copies[index]
}

test "a test shot is never guessed" {
  expect outcome("c", "1") == "creek has no card named c"
  expect outcome("a", "4") == "card a has no picture 4"
  expect outcome("a", "G_0003.JPG") == "card a has no picture G_0003.JPG"
  expect outcome("a", "2") == "the clock of creek/a/100MEDIA/IMG_0002.JPG is unknown"
  expect outcome("a", "1")
    == "1 could be creek/a/100MEDIA/IMG_0001.JPG or creek/a/101MEDIA/IMG_0001.JPG"
}

test "each card, and each logged change of card, begins a stretch" {
  var problems = List<Problem>()
  record = join(camera(), [visit("b", :card_in), visit("a", :card_out)], edit problems)
  expect problems == []
  expect record.readings.map(reading => reading.follows_service)
    == [true, false, false, true, true, true]
  expect record.log.map(logged => logged.reading) == [3, 4]
  expect record.shots.map(shot => shot.reading) == [0, 1, 1, 2, 5]
}

fn find_on(card: Card, name: Str) -> Text { find_picture(card, name, [card]) }

fn sorted_card(folders: [Str]) -> Card {
  pictures =
    folders.map(folder => Picture { path: "creek/a/{folder}/IMG_3.JPG", counter: 3, clock: 0 })
  Card { name: "a", pictures }
}

test "a test shot is still found by its path once it's sorted into a subfolder" {
  card = sorted_card(["100MEDIA/fox/cubs", "101MEDIA/fox"])
  expect find_on(card, each("100MEDIA/IMG_3.JPG", "100media/fox/img_3.jpg"))
    == "creek/a/100MEDIA/fox/cubs/IMG_3.JPG"
}

test "a path means the picture that's right there, and never one of another group" {
  expect find_on(sorted_card(["day/late", "day"]), "day/IMG_3.JPG") == "creek/a/day/IMG_3.JPG"
  expect find_on(sorted_card(["day/fox", "day/deer"]), "day/IMG_3.JPG") fails Unmatched { .. }
  expect find_on(sorted_card(["DCIM/100MEDIA"]), "DCIM/IMG_3.JPG") fails Unmatched { .. }
}

test "a counter has to match in full" {
  expect outcome("a", each("1003", "10003", "30")).starts_with("card a has no picture")
}

test "a picture and its copy on the same card are one test shot" {
  original = "creek/a/100MEDIA/IMG_3.JPG"
  copies = [Copied { path: "creek/a/Best/IMG_3.JPG", original }]
  expect find_on(Card { ..sorted_card(["100MEDIA"]), copies }, "3") == original
}

test "a test shot is found by its whole path, as the tables give it" {
  expect outcome("a", "creek/a/101MEDIA/IMG_0001.JPG") == "2"
}

test "an end of a path names its picture just if it begins with a whole name" {
  path = "creek/a/100MEDIA/fox/IMG_3.JPG"
  unsorted = "creek/a/100MEDIA/IMG_3.JPG"
  for written in [path, unsorted] {
    for start in 0..written.size {
      found = some(find_on(sorted_card(["100MEDIA/fox"]), written[start..])) catch _ { none }
      expect (found == path) == (start == 0 or written[start - 1] == '/')
    }
  }
}

fn card_of(files: [(Str, Role)]) -> Card {
  pictures = files.map(((path, role)) => Picture { path: "a/{path}", counter: 3, clock: 0, role })
  Card { name: "a", pictures }
}

test "a pair's counter means the still, and the video's name the video" {
  card = each(
    card_of([("3.JPG", :still), ("3.MP4", :video_after)]),
    card_of([("3.MP4", :video_before), ("3.JPG", :still)]),
  )

  expect find_on(card, "3") == "a/3.JPG" and find_on(card, "3.mp4") == "a/3.MP4"
}

test "a counter doesn't choose between a still and a video that are no pair, or between pairs" {
  expect find_on(card_of([("x/3.JPG", :still), ("y/3.MP4", :video)]), "3") fails Unmatched { .. }
  card = card_of([
    ("x/3.MP4", :video_before),
    ("x/3.JPG", :still),
    ("y/3.JPG", :still),
    ("y/3.MP4", :video_after),
  ])
  expect find_on(card, "3") fails Unmatched { reason: "3 could be a/x/3.JPG or a/y/3.JPG" }
}

test "the counter of a pair's copies means the original still" {
  first = card_of([("3.JPG", :still), ("3.MP4", :video_after)])
  copies = ["3.MP4", "3.JPG"].map(name => Copied { path: "b/{name}", original: "a/{name}" })
  unwiped = Card { name: "b", pictures: [], copies }
  expect find_picture(unwiped, "3", [first, unwiped]) == "a/3.JPG"

  // This card's own still has the counter of another still's video.
  mixed = Card { ..card_of([("new/3.JPG", :still)]), name: "b", copies: copies[..1] }
  expect find_picture(mixed, "3", [first, mixed]) fails Unmatched { .. }
}

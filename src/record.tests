import ./copies { Copied }

fn camera() -> Camera {
  first = Card {
    name: "a",
    pictures: [
      Picture { path: "creek/a/100MEDIA/IMG_0001.JPG", counter: 1, clock: 10 },
      Picture { path: "creek/a/100MEDIA/IMG_0002.JPG", counter: 2, clock: none },
      Picture { path: "creek/a/100MEDIA/IMG_0003.JPG", counter: 3, clock: 30 },
      Picture { path: "creek/a/101MEDIA/IMG_0001.JPG", counter: 1, clock: 40 },
    ],
  }

  second = Card {
    name: "b",
    pictures: [Picture { path: "creek/b/IMG_0004.JPG", counter: 4, clock: 50 }],
    copies: [Copied { path: "creek/b/IMG_0003.JPG", original: "creek/a/100MEDIA/IMG_0003.JPG" }],
  }

  Camera { name: "creek", cards: [first, second] }
}

fn visit(card: Str, event: visits.Event) -> Visit {
  Visit { line: 2, camera: "creek", card, event, at: 1000 }
}

// Returns the reading that a test shot anchors, or why it anchors none.
fn outcome(card: Str, picture: Str) -> Text {
  var problems = List<Problem>()
  record = join(camera(), [visit(card, :test_shot(picture))], edit problems)
  expect record.log.size + problems.size == 1
  if record.log.first() is some(logged) { "{logged.reading}" } else { problems[0].detail }
}

test "a test shot is found by its counter, its name or the end of its path" {
  expect outcome("a", each("3", "0003", "img_0003.jpg", "100MEDIA/IMG_0003.JPG")) == "1"
  expect outcome("a", "101MEDIA/IMG_0001.JPG") == "2"
}

test "a test shot that names a copy anchors the original" { expect outcome("b", "3") == "1" }

test "a test shot is never guessed" {
  expect outcome("c", "1") == "creek has no card named c"
  expect outcome("a", "4") == "card a has no picture 4"
  expect outcome("a", "G_0003.JPG") == "card a has no picture G_0003.JPG"
  expect outcome("a", "2") == "the clock of creek/a/100MEDIA/IMG_0002.JPG is unknown"
  expect outcome("a", "1")
    == "1 could be creek/a/100MEDIA/IMG_0001.JPG or creek/a/101MEDIA/IMG_0001.JPG"
}

test "each card, and each logged change of card, begins a stretch" {
  var problems = List<Problem>()
  record = join(camera(), [visit("b", :card_in), visit("a", :card_out)], edit problems)
  expect problems == []
  expect record.readings.map(reading => reading.follows_service)
    == [true, false, false, true, true, true]
  expect record.log.map(logged => logged.reading) == [3, 4]
  expect record.shots.map(shot => shot.reading) == [0, 1, 1, 2, 5]
}

fn sorted_card(folders: [Str]) -> Card {
  pictures =
    folders.map(folder => Picture { path: "creek/a/{folder}/IMG_3.JPG", counter: 3, clock: 0 })
  Card { name: "a", pictures }
}

test "a test shot is still found by its path once it's sorted into a subfolder" {
  card = sorted_card(["100MEDIA/fox/cubs", "101MEDIA/fox"])
  expect find_picture(card, each("100MEDIA/IMG_3.JPG", "100media/fox/img_3.jpg"))
    == "creek/a/100MEDIA/fox/cubs/IMG_3.JPG"
}

test "a path means the picture that's right there, and never one of another group" {
  expect find_picture(sorted_card(["day/late", "day"]), "day/IMG_3.JPG") == "creek/a/day/IMG_3.JPG"
  expect find_picture(sorted_card(["day/fox", "day/deer"]), "day/IMG_3.JPG") fails Unmatched { .. }
  expect find_picture(sorted_card(["DCIM/100MEDIA"]), "DCIM/IMG_3.JPG") fails Unmatched { .. }
}

test "a counter has to match in full" {
  expect outcome("a", each("1003", "10003", "30")).starts_with("card a has no picture")
}

test "a picture and its copy on the same card are one test shot" {
  original = "creek/a/100MEDIA/IMG_3.JPG"
  copies = [Copied { path: "creek/a/Best/IMG_3.JPG", original }]
  expect find_picture(Card { ..sorted_card(["100MEDIA"]), copies }, "3") == original
}

test "a test shot is found by its whole path, as the tables give it" {
  expect outcome("a", "creek/a/101MEDIA/IMG_0001.JPG") == "2"
}

test "an end of a path names its picture just if it begins with a whole name" {
  path = "creek/a/100MEDIA/fox/IMG_3.JPG"
  unsorted = "creek/a/100MEDIA/IMG_3.JPG"
  for written in [path, unsorted] {
    for start in 0..written.size {
      found = some(find_picture(sorted_card(["100MEDIA/fox"]), written[start..])) catch _ { none }
      expect (found == path) == (start == 0 or written[start - 1] == '/')
    }
  }
}

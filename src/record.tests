import ./copies { Copied }

fn camera() -> Camera {
  first = Card {
    name: "a",
    pictures: [
      Picture { path: "creek/a/100MEDIA/IMG_0001.JPG", counter: 1, clock: 10 },
      Picture { path: "creek/a/100MEDIA/IMG_0002.JPG", counter: 2, clock: none },
      Picture { path: "creek/a/100MEDIA/IMG_0003.JPG", counter: 3, clock: 30 },
      Picture { path: "creek/a/101MEDIA/IMG_0001.JPG", counter: 1, clock: 40 },
    ],
  }

  second = Card {
    name: "b",
    pictures: [Picture { path: "creek/b/IMG_0004.JPG", counter: 4, clock: 50 }],
    copies: [Copied { path: "creek/b/IMG_0003.JPG", original: "creek/a/100MEDIA/IMG_0003.JPG" }],
  }

  Camera { name: "creek", cards: [first, second] }
}

fn visit(card: Str, event: visits.Event) -> Visit {
  Visit { line: 2, camera: "creek", card, event, at: 1000 }
}

// Returns the reading that a test shot anchors, or why it anchors none.
fn outcome(card: Str, picture: Str) -> Text {
  var problems = List<Problem>()
  record = join(camera(), [visit(card, :test_shot(picture))], edit problems)
  expect record.log.size + problems.size == 1
  if record.log.first() is some(logged) { "{logged.reading}" } else { problems[0].detail }
}

test "a test shot is found by its counter, its name or the end of its path" {
  expect outcome("a", each("3", "0003", "img_0003.jpg", "100MEDIA/IMG_0003.JPG")) == "1"
  expect outcome("a", "101MEDIA/IMG_0001.JPG") == "2"
}

test "a test shot that names a copy anchors the original, with a doubt if that's on another card" {
  var problems = List<Problem>()
  record = join(camera(), [visit("b", :test_shot("3"))], edit problems)
  expect record.log.map(logged => logged.reading) == [1]
  expect problems.map(problem => (problem.kind, problem.path)) == [(:doubtful_order, "creek/b")]
}

test "a test shot is never guessed" {
  expect outcome("c", "1") == "creek has no card named c"
  expect outcome("a", "4") == "card a has no picture 4"
  expect outcome("a", "G_0003.JPG") == "card a has no picture G_0003.JPG"
  expect outcome("a", "2") == "the clock of creek/a/100MEDIA/IMG_0002.JPG is unknown"
  expect outcome("a", "1")
    == "1 could be creek/a/100MEDIA/IMG_0001.JPG or creek/a/101MEDIA/IMG_0001.JPG"
}

test "each card, and each logged change of card, begins a stretch" {
  var problems = List<Problem>()
  record = join(camera(), [visit("b", :card_in), visit("a", :card_out)], edit problems)
  expect problems == []
  expect record.readings.map(reading => reading.follows_service)
    == [true, false, false, true, true, true]
  expect record.log.map(logged => logged.reading) == [3, 4]
  expect record.shots.map(shot => shot.reading) == [0, 1, 1, 2, 5]
}

test "a counter has to match in full" {
  expect outcome("a", each("1003", "10003", "30")).starts_with("card a has no picture")
}

test "a test shot is found by its whole path, as the tables give it" {
  expect outcome("a", "creek/a/101MEDIA/IMG_0001.JPG") == "2"
}

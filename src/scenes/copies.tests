// Pictures that a camera has more than once, as on an unwiped card or in a folder of favorites.
import server/scenarios { run_command, write_file }
import ../main { on_machine }
import ../samples { jpeg }
import ./helpers {
  Medium, brief, column, command, copies_of, days, file, first_card, march, put_log, put_shots,
  rows, second_card, surveyed, with_videos,
}

fn listed_elsewhere(card: Str, line: Int, copied: Str, listed: Str) -> Text {
  "doubtful_order,{card},{line},\"the test shot {copied} is left out as a copy of {listed}, "
    + "on another card\""
}

// Each card has these counters of one steady run, in which picture N was taken on day N.
fn survey_cards(cards: [(Str, [Int])]) -> Int {
  write_file("log.csv", "camera,card,picture,time\na,c1,1,2026-03-01 10:00")
  for (card, counters) in cards {
    for counter in counters {
      write_file("cards/a/{card}/IMG_{counter}.JPG", jpeg("{march(counter)} 10:00"))
    }
  }

  run_command(command).exit_code
}

// The camera died on March 5, and got a new card on April 1. Each card's first shot is logged.
fn with_two_cards(medium: Medium, scene: fn()) {
  on_machine(() => {
    put_shots("a/c1", first_card, medium)
    put_shots("a/c2", second_card, medium)
    put_log([("a,c1,1", "03-01"), ("a,c2,4", "04-01")])
    scene()
  })
}

// Folders of a camera, in the order of their names.
table Spot  | card: Str | below: Str {
  backup    | "backup"  | ""
  on_first  | "c1"      | ""
  in_first  | "c1"      | "/best"
  on_second | "c2"      | ""
  in_second | "c2"      | "/best"
  favorites | "zoo"     | ""
}

type Spots = List<Spot> where 1 <= it.size <= 3
type Choices = List<u8> where it.size <= 4

// A picture's files lie in `spots`. The log gives the path of each one in `logged`, by its index.
data Scattered { spots: Spots, has_clock: Bool, logged: Choices }
type Scatter = List<Scattered> where 1 <= it.size <= 4

test "a copied favorite isn't listed in place of its original" with scenarios {
  on_machine(() => {
    put_log([])
    write_file("cards/a/c1/deer/IMG_0001.JPG", "picture 1\n")
    write_file("cards/a/c1/deer/IMG_0002.JPG", "picture 2\n")
    write_file("cards/a/c1/Best/IMG_0002.JPG", "picture 2\n")
    expect run_command(command)
      == surveyed("a: 2 pictures in 0 stretches, 0 corrected, 0 nights worked", 3)
    expect column("pictures", 2) == [file("deer", 1), file("deer", 2)]
    expect rows("problems").last() == copies_of(file("deer", 2), file("Best", 2))
  })
}

test "every row about a picture's copies names the file that's listed" with scenarios {
  on_machine(() => {
    put_shots("a/c1/deer", [(1, "03-01"), (2, "03-05")], :videos)
    for folder in ["a/c1/Best", "a/c2/100MEDIA/fox"] { put_shots(folder, [(2, "03-05")], :videos) }
    put_shots("a/c2/100MEDIA", [(3, "03-09")], :videos)
    put_log([("a,c2,100MEDIA/IMG_0002.AVI", "03-05")])
    expect run_command(with_videos)
      == surveyed("a: 0 pictures and 3 videos in 2 stretches, 2 corrected, 4 nights worked", 1)
    (listed, on_second) = ("a/c1/deer/IMG_0002.AVI", "a/c2/100MEDIA/fox/IMG_0002.AVI")
    expect brief("pictures", [2, 6])[1] == "{listed},anchored"
    expect rows("problems") == [
      copies_of(listed, "a/c1/Best/IMG_0002.AVI"),
      copies_of(listed, on_second),
      listed_elsewhere("a/c2", 2, on_second, listed),
    ]
  })
}

test "an empty still and an empty video aren't copies of each other" with scenarios {
  on_machine(() => {
    for name in ["IMG_0001.JPG", "IMG_0001.MP4"] { write_file("cards/a/c1/{name}", "") }
    put_log([])
    expect run_command(with_videos).stdout.starts_with("a: 1 picture and 1 video in")
  })
}

test "blanks that come back on a card that wasn't wiped are a doubt" with scenarios {
  on_machine(() => {
    expect survey_cards([("c1", [1, 4]), ("c2", [1, 2, 3, 4, 5])]) == 1
    expect rows("problems").filter(row => not row.starts_with("copies")) == [
      `doubtful_order,a/c2,,"a/c2/IMG_3.JPG seems older than a/c1/IMG_4.JPG, on an earlier card"`,
    ]
  })
}

test "a folder of favorites beside the cards is a doubt" with scenarios {
  on_machine(() => {
    expect survey_cards([("Best", [2, 4]), ("c1", [1, 2, 3, 4, 5])]) == 1
    expect column("problems", 0) == ["doubtful_order", "copies"]
  })
}

test "test shots that were copied to a folder before their cards are a doubt" with scenarios {
  medium = each(Medium.all)
  with_two_cards(medium, () => {
    put_shots("a/best", [first_card[0], second_card[0]], medium)
    expect medium.run()
      == surveyed("a: {medium.count(6)} in 3 stretches, 2 corrected, 31 nights worked", 2)
    (one, four) = ("IMG_0001.{medium.extension}", "IMG_0004.{medium.extension}")
    expect column("problems", 0)[..2] == ["copies", "copies"]
    expect rows("problems")[2..] == [
      listed_elsewhere("a/c1", 2, "a/c1/{one}", "a/best/{one}"),
      listed_elsewhere("a/c2", 3, "a/c2/{four}", "a/best/{four}"),
    ]
    expect column("nights", 1) == days("03", 1, 31)
  })
}

test "a test shot that was copied into an earlier card is a doubt" with scenarios {
  medium = each(Medium.all)
  with_two_cards(medium, () => {
    put_shots("a/c1/best", [second_card[0]], medium)
    expect medium.run()
      == surveyed("a: {medium.count(6)} in 2 stretches, 4 corrected, 31 nights worked", 1)
    four = "IMG_0004.{medium.extension}"
    expect column("problems", 0)[0] == "copies"
    expect rows("problems")[1..] == [listed_elsewhere("a/c2", 3, "a/c2/{four}", "a/c1/best/{four}")]
  })
}

test "copies of test shots on later cards are no doubt, unless the log names those" with scenarios {
  medium = each(Medium.all)
  with_two_cards(medium, () => {
    put_shots("a/c2", first_card, medium)
    put_shots("a/favorites", [first_card[0], second_card[0]], medium)
    summary = "a: {medium.count(6)} in 2 stretches, 6 corrected, 8 nights worked"
    expect medium.run() == surveyed(summary, 0)
    expect column("problems", 0) == ["copies", "copies"]

    put_log([("a,c2,4", "04-01"), ("a,c2,3", "03-05"), ("a,c2,1", "03-01")])
    expect medium.run() == surveyed(summary, 1)
    three = "IMG_0003.{medium.extension}"
    expect rows("problems")[2..] == [listed_elsewhere("a/c2", 3, "a/c2/{three}", "a/c1/{three}")]
  })
}

test "a card's first line whose test shot is listed on another card is its one such doubt" (
  scatter: Scatter,
) with scenarios {
  on_machine(() => {
    var lines = List<(Spot, Text)>(), visits = "camera,card,picture,time\n"
    for index, picture in scatter {
      name = "IMG_{index + 1}.JPG"
      clock = "{march(index + 1)} 10:00"
      for spot in picture.spots {
        contents = if picture.has_clock { jpeg(clock) } else { [] }
        write_file("cards/a/{spot.card}{spot.below}/{name}", contents)
      }

      for choice in picture.logged {
        spot = picture.spots[Int(choice) % picture.spots.size]
        lines.push((spot, name))
        visits.add("a,{spot.card},{spot.card}{spot.below}/{name},{clock}\n")
      }
    }

    write_file("log.csv", visits)
    exit_code = run_command(command).exit_code
    var expected = Map<Text, Text>()
    for index, (spot, name) in lines {
      card = "a/{spot.card}"
      listed = column("pictures", 2).first_where(path => path.ends_with(name))
        else panic("each picture is listed")
      if listed.starts_with("{card}/") or expected.has(card) { continue }
      expected[card] = listed_elsewhere(card, index + 2, "{card}{spot.below}/{name}", listed)
    }

    expect rows("problems").filter(row => row.contains("the test shot")) == expected.values()
    expect expected.is_empty() or exit_code == 1
  })
}

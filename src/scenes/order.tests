// How a card's pictures are put in order, and when that's a doubt.
import server/scenarios { run_command, write_file }
import ../main { on_machine }
import ../samples { Counter, jpeg }
import ./helpers {
  brief, column, command, corrections, days, file, march, put_files, put_log, put_shots, rows,
  step_back, surveyed, with_videos,
}

// Each shot is a folder, a counter and a day of March, and they're listed in their true order.
fn expect_one_stretch(shots: [(Str, Int, Int)], nights: Int) {
  files = shots.map(((folder, counter, _)) => file(folder, counter))
  times = shots.map(((_, _, day)) => "{march(day)} 10:00:00")
  visit = "camera,card,picture,time\na,c1,{files[0].trim_prefix("a/c1/")},{times[0]}"
  on_machine(() => {
    write_file("log.csv", visit)
    for index, path in files { write_file("cards/{path}", jpeg(times[index])) }
    expect run_command(command)
      == surveyed("a: 4 pictures in 1 stretch, 4 corrected, {nights} nights worked", 0)
    expect column("pictures", 2) == files and column("pictures", 7) == times
    expect column("nights", 1) == List.filled_by(nights, index => march(index + 1))
  })
}

// Surveys pictures with no clocks, which must come out as they're listed. `copied` is the path of a
// copy of the second one.
fn expect_order(shots: [(Str, Int)], doubts: [Str], copied: Text? = none) {
  files = shots.map(((folder, counter)) => file(folder, counter))
  on_machine(() => {
    put_log([])
    for index, path in files { write_file("cards/{path}", "picture {index + 1}\n") }
    if copied is some(path) { write_file("cards/{path}", "picture 2\n") }
    expect run_command(command) == surveyed(
      "a: {files.size} pictures in 0 stretches, 0 corrected, 0 nights worked",
      4 + doubts.size,
    )
    expect column("pictures", 2) == files
    expect rows("problems").filter(row => row.starts_with("doubtful_order"))
      == doubts.map(detail => "doubtful_order,a/c1,,\"{detail}\"")
  })
}

// Where a picture lies on a card.
table Place | path: Str {
  top       | ""
  dcim      | "DCIM/"
  last      | "DCIM/999MEDIA/"
  first     | "DCIM/100MEDIA/"
  twin      | "DCIM/100media/"
  moved     | "kept/100MEDIA/"
}

// The subfolder of that place which someone sorts it into.
table Shelf | path: Str {
  unsorted  | ""
  fox       | "fox/"
  deer      | "deer/"
  cubs      | "fox/cubs/"
}

type Day = Int where 1 <= it <= 31

type Naming = counter | name | path

// A picture with no day has no clock.
data Drawn { counter: Counter, day: Day?, place: Place, shelf: Shelf, logged_by: Naming? }
type DrawnCard = List<Drawn> where 1 <= it.size <= 8

type Filing = List<(Place, Shelf)> where 1 <= it.size <= 8

fn unshelved(row: Str) -> Text {
  row.replace("cubs/", "").replace("fox/", "").replace("deer/", "")
}

test "a counter of five digits wraps, and then the clock resets" with scenarios {
  on_machine(() => {
    put_files("a/c1", [
      ("VID99998.AVI", "03-01"),
      ("VID99999.AVI", "03-03"),
      ("VID00001.AVI", "03-05"),
      ("VID00002.AVI", "2000-01-01"),
      ("VID00003.AVI", "2000-01-11"),
    ])

    put_log([("a,c1,99998", "03-01"), ("a,c1,out", "03-18")])
    expect run_command(with_videos)
      == surveyed("a: 0 pictures and 5 videos in 2 stretches, 3 corrected, 11 nights worked", 0)
    expect column("pictures", 3) == ["99998", "99999", "1", "2", "3"]
    expect corrections()[3..] == ["unanchored,,03-05,03-08", "unanchored,,03-15,03-18"]
    expect column("nights", 1) == days("03", 1, 4) + days("03", 8, 14)
  })
}

test "pictures that were sorted by species keep their times" with scenarios {
  expect_one_stretch([("fox", 1, 1), ("deer", 2, 5), ("fox", 3, 10), ("deer", 4, 20)], 19)
}

test "pictures that were sorted by species follow a wrap" with scenarios {
  expect_one_stretch([("fox", 9998, 1), ("deer", 9999, 2), ("fox", 1, 3), ("deer", 2, 4)], 3)
}

test "daily folders that share counters follow each other" with scenarios {
  expect_one_stretch([("day1", 1, 1), ("day1", 2, 2), ("day2", 1, 3), ("day2", 2, 4)], 3)
}

test "pictures that were moved aside join the card's only numbered folder" with scenarios {
  expect_order(
    [("DCIM/100MEDIA", 1), ("blank", 2), ("DCIM/100MEDIA/fox", 3), ("DCIM/100MEDIA", 4)],
    [],
  )
}

test "numbered folders of the same name are one, wherever they lie" with scenarios {
  expect_order(
    [
      ("animals/DCIM/100MEDIA", 1),
      ("empty/DCIM/100MEDIA", 2),
      ("animals/DCIM/100MEDIA", 3),
      ("animals/DCIM/101MEDIA", 1),
    ],
    [],
  )
}

test "pictures beside several numbered folders come last, with a doubt" with scenarios {
  expect_order(
    [("DCIM/100MEDIA", 7), ("DCIM/101MEDIA", 1), ("fox", 8), ("deer", 9)],
    ["the pictures in a/c1/deer, a/c1/fox were put last, as their numbered folder isn't known"],
  )
}

test "folders that share counters are a doubt if no clock joins them" with scenarios {
  expect_order(
    [("day1", 1), ("day1", 2), ("day2", 1), ("day2", 2)],
    [
      "check the order of a/c1/day1, a/c1/day2, as a counter repeats and no steady clock joins them",
    ],
  )
}

test "a folder of copied favorites raises no doubt" with scenarios {
  expect_order(
    [("DCIM/100MEDIA", 1), ("DCIM/100MEDIA", 2), ("DCIM/101MEDIA", 1)],
    [],
    copied: file("Best", 2),
  )
}

test "sorting into subfolders changes no order, time or night" (drawn: DrawnCard) with scenarios {
  on_machine(() => {
    var counters = Set<Int>(), visits = "camera,card,picture,time\n"
    for shot in drawn {
      if counters.has(shot.counter) { continue }
      counters.add(shot.counter)
      name = "IMG_{shot.counter}.JPG"
      clock = shot.day.map(day => "{march(day)} 10:00")
      contents = clock.map(known => jpeg(known)) else []
      write_file("plain/a/c1/{shot.place.path}{name}", contents)
      write_file("sorted/a/c1/{shot.place.path}{shot.shelf.path}{name}", contents)
      (some(naming), some(known)) = (shot.logged_by, clock) else continue
      picture = match naming {
        :counter => "{shot.counter}"
        :name => name
        :path => "c1/{shot.place.path}{name}"
      }

      visits.add("a,c1,{picture},{known}\n")
    }

    write_file("log.csv", visits)
    plain = run_command("plain log.csv --out tables")
    expected = [rows("pictures"), rows("stretches"), rows("nights")]
    expect expected[0].size == counters.size
    expect run_command("sorted log.csv --out tables") == plain
    for index, table in ["pictures", "stretches", "nights"] {
      expect rows(table).map(row => unshelved(row)) == expected[index]
    }
  })
}

test "a steady run comes back whole however it's filed" (first: Counter, filing: Filing)
    with scenarios {
  on_machine(() => {
    var files = List<Text>()
    for index, (place, shelf) in filing {
      // The camera made just one numbered folder.
      folder = if place is :last | :twin { "empty/100MEDIA/" } else { place.path }
      files.push("a/c1/{folder}{shelf.path}IMG_{(first - 1 + index) % 9999 + 1}.JPG")
      write_file("cards/{files[index]}", jpeg("{march(index + 1)} 10:00"))
    }

    write_file("log.csv", "camera,card,picture,time\na,c1,{first},2026-03-01 10:00")
    expect run_command(command).exit_code == 0
    expect column("pictures", 2) == files
    expect column("pictures", 7) == column("pictures", 4)
    expect rows("nights").size == files.size - 1
  })
}

test "a counter that wraps at 999 is a doubt" with scenarios {
  on_machine(() => {
    put_shots("a/c1/DCIM/100MEDIA", [(998, "03-01"), (999, "03-06"), (1, "03-11"), (2, "03-16")])
    put_log([("a,c1,998", "03-01")])
    expect run_command(command).exit_code == 1
    expect rows("problems")
      == [step_back("DCIM/100MEDIA/IMG_0002.JPG", "DCIM/100MEDIA/IMG_0998.JPG")]
    expect brief("pictures", [3, 7, 8, 9])
      == ["1,,,02-24", "2,,,03-01", "998,03-01,03-01,03-01", "999,03-06,03-06,03-06"]
    expect column("nights", 1) == days("03", 1, 5)
  })
}

test "a step back between two counters in a row is no doubt" with scenarios {
  on_machine(() => {
    put_shots("a/c1/DCIM/100MEDIA", [(3, "03-01"), (4, "03-06"), (1, "03-11"), (2, "03-16")])
    put_log([("a,c1,3", "03-01")])
    expect run_command(command).exit_code == 0
  })
}

test "species folders that look numbered are a doubt" with scenarios {
  on_machine(() => {
    put_shots("a/c1/2026-fox", [(1, "03-01"), (3, "03-10")])
    put_shots("a/c1/2026-elk", [(2, "03-05"), (4, "03-20")])
    put_log([("a,c1,1", "03-01")])
    expect run_command(command).exit_code == 1
    expect rows("problems") == [step_back("2026-elk/IMG_0004.JPG", "2026-fox/IMG_0001.JPG")]
    expect column("pictures", 3) == ["2", "4", "1", "3"]
  })
}

test "a card that has a doubt gets no other for a step back, but the next card does"
    with scenarios {
  on_machine(() => {
    put_shots("a/c0/DCIM", [(1, "02-05"), (3, "02-01")])
    put_files("a/c0/DCIM", [("PICT3.JPG", "02-02")])
    put_shots("a/c1", [(4, "03-09"), (6, "03-05"), (8, "03-01")])
    put_log([])
    expect run_command(command).exit_code == 1
    expect rows("problems") == [
      "doubtful_order,a/c0/DCIM,,more than one picture has the counter 3",
      step_back("IMG_0004.JPG", "IMG_0006.JPG"),
    ]
  })
}

test "a step back is settled by numbered folders, or if it's a reset, by two cards" with scenarios {
  on_machine(() => {
    put_shots("a/c1/100PART1", [(998, "03-01"), (999, "03-06")])
    put_shots("a/c1/100PART2", [(1, "03-11"), (2, "03-16")])
    put_shots("a/c1b", [(9, "03-02")])
    put_log([("a,c1,998", "03-01")])
    expect run_command(command).exit_code == 0
    expect column("pictures", 3) == ["998", "999", "1", "2", "9"]
  })
}

// These tests run the real main on a simulated machine.
import server/scenarios {
  check_all_or_nothing, check_concurrent, main_host, read_file, run_command, write_file,
}
import ./model { Season, Tables }
import ./samples { edited_jpeg, exif_time, jpeg, jpeg_by, mp4, tagged_jpeg }
import ./scenes/helpers {
  brief, column, command, copies_of, corrections, days, in_full, log, out_of_step, put_log,
  put_shots, rows, step_back, stopped, surveyed, with_survey, with_videos,
}

pub fn on_machine(scene: fn()) { scenarios.run(main, autostart: false, scene) }

test "a survey makes its four tables" with scenarios {
  with_survey(() => {
    expect run_command(command)
      == surveyed("creek: 5 pictures in 2 stretches, 3 corrected, 4 nights worked", 0)
    expect read_file("tables/pictures.csv") == """
      camera,card,file,counter,camera_time,stretch,status,corrected,earliest,latest
      creek,march,creek/march/IMG_9998.JPG,9998,2019-03-01 09:00:00,1,anchored,2019-03-01 10:00:00,2019-03-01 10:00:00,2019-03-01 10:00:00
      creek,march,creek/march/IMG_9999.JPG,9999,2019-03-02 02:30:15,1,anchored,2019-03-02 03:30:15,2019-03-02 03:30:15,2019-03-02 03:30:15
      creek,march,creek/march/IMG_0001.JPG,1,2019-03-03 07:00:00,1,anchored,2019-03-03 08:00:00,2019-03-03 08:00:00,2019-03-03 08:00:00
      creek,march,creek/march/IMG_0002.JPG,2,2000-01-01 00:00:00,2,unanchored,,2019-03-03 08:00:00,2019-03-05 10:00:00
      creek,march,creek/march/IMG_0003.JPG,3,2000-01-05 00:00:00,2,unanchored,,2019-03-07 08:00:00,2019-03-09 10:00:00

      """
    expect read_file("tables/stretches.csv") == """
      camera,card,stretch,began_with,status,pictures,first_file,last_file,start_earliest,start_latest,end_earliest,end_latest,log_lines,off_by_seconds,nights
      creek,march,1,new_card,anchored,3,creek/march/IMG_9998.JPG,creek/march/IMG_0001.JPG,2019-03-01 10:00:00,2019-03-01 10:00:00,2019-03-03 08:00:00,2019-03-03 08:00:00,2,0,2
      creek,march,2,clock_went_back,unanchored,2,creek/march/IMG_0002.JPG,creek/march/IMG_0003.JPG,2019-03-03 08:00:00,2019-03-05 10:00:00,2019-03-07 08:00:00,2019-03-09 10:00:00,,,2

      """
    expect read_file("tables/nights.csv") == """
      camera,night,stretch
      creek,2019-03-01,1
      creek,2019-03-02,1
      creek,2019-03-05,2
      creek,2019-03-06,2

      """
    expect read_file("tables/problems.csv") == "kind,path,log_line,detail\n"
  })
}

test "a contradiction is listed, and the exit code says so" with scenarios {
  with_survey(() => {
    write_file("log.csv", "{log}\ncreek,march,1,2019-03-03 08:06")
    expect run_command(command)
      == surveyed("creek: 5 pictures in 2 stretches, 0 corrected, 0 nights worked", 2)
    expect rows("problems") == [
      `contradiction,creek/march,2,"set aside, as it contradicts line 4 by 00:06:00"`,
      `contradiction,creek/march,4,"set aside, as it contradicts line 2 by 00:06:00"`,
    ]
    expect rows("pictures")[0].ends_with(",1,disputed,,,2019-03-05 10:00:00")
    expect rows("nights") == []
  })
}

test "the options set the tolerance, the longest gap and the night" with scenarios {
  with_survey(() => {
    expect run_command("cards log.csv -o a --dusk 09:00 --dawn 09:00").stdout.contains(" 0 nights")
    expect run_command("cards log.csv -o b --max-gap 1").stdout.contains(" 4 stretches")
    write_file("log.csv", "{log}\ncreek,march,1,2019-03-03 08:06")
    expect run_command("cards log.csv -o c --tolerance 6m").exit_code == 0
  })
}

test "a name that could run in a spreadsheet is marked as text" with scenarios {
  with_survey(() => {
    write_file("cards/=cmd/a/IMG_0001.JPG", jpeg("2019-03-01 09:00"))
    expect run_command(command).exit_code == 0
    expect rows("pictures")[0].starts_with(`"'=cmd","a","'=cmd/a/IMG_0001.JPG",`)
  })
}

test "input that can't be used stops the run before anything is saved" with scenarios {
  with_survey(() => {
    expect run_command("x log.csv -o tables") == stopped(2, `"x": no such file or folder`)
    expect run_command("cards x -o tables") == stopped(2, `"x": no such file or folder`)
    expect run_command("cards/creek log.csv -o tables")
      == stopped(2, "cards/creek has no folders of the form CAMERA/CARD")
    for option in ["--max-gap 0", "--tolerance -1s", "--dawn 19:00", "--dusk 25:00"] {
      expect run_command("{command} {option}").exit_code == 2
    }

    write_file("log.csv", "camera,card,picture")
    expect run_command(command)
      == stopped(2, "log.csv: the first row needs exactly one column named time")
    expect read_file("tables/pictures.csv") is none
  })
}

test "a second run replaces the first one's tables" with scenarios {
  with_survey(() => {
    expect run_command(command).exit_code == 0
    expect run_command("{command} --dusk 09:00 --dawn 09:00").exit_code == 0
    expect rows("nights") == []
  })
}

test "the tables never replace anything else" with scenarios {
  with_survey(() => {
    write_file("mine/thesis.txt", "years of work")
    write_file("logs/nights.csv", log)
    expect run_command("cards log.csv -o mine")
      == stopped(2, "won't save in mine, as it holds thesis.txt, which isn't one of the tables")
    expect run_command("cards logs/nights.csv -o logs")
      == stopped(2, "won't save in logs, as it holds the log")
    for out in ["cards", "cards/creek/tables"] {
      expect run_command("cards log.csv -o {out}")
        == stopped(2, "won't save in {out}, as it is among the cards")
    }

    expect run_command("cards log.csv -o log.csv").exit_code == 2
    expect read_file("mine/thesis.txt") == "years of work"
    expect read_file("logs/nights.csv") == log and read_file("log.csv") == log
  })
}

test "whatever fails, the tables are all old or all new" with scenarios {
  with_survey(() => {
    expect run_command("{command} --dusk 09:00").exit_code == 0
    check_all_or_nothing(command)
  })
}

test "two runs at once act as if one ran after the other" with scenarios {
  with_survey(() => check_concurrent(command, "{command} --dusk 09:00", busy: ["busy"]))
}

fn expect_model(season: Season) {
  on_machine(() => {
    write_file("log.csv", season.log())
    for point in season.written() {
      if point.counter is none {
        write_file("cards/{point.camera}/{point.card}/.keep", "")  // A card may be empty.
      } else if point.clock is some(clock) {
        time = wall_time.format(clock)
        write_file("cards/{point.path()}", if point.is_video { mp4(time) } else { jpeg(time) })
      } else {
        write_file("cards/{point.path()}", "damaged")
      }
    }

    expected = season.tables()
    option = if season.with_videos { " --videos" } else { "" }
    zone = if season.outset is none { "" } else { " --zone {model.zone_name}" }
    outcome = run_command("{command} --max-gap {model.max_gap_days}{option}{zone}")
    shared = season.shared_cards()
    lacks_a_clock = season.points().any(point => point.counter is not none and point.clock is none)
    is_clean = not lacks_a_clock and expected.problems.is_empty() and shared.is_empty()
    expect rows("problems").filter(row => row.starts_with("video_clock"))
      == season.out_of_step().map(video => out_of_step(video.name, "{video.camera}/{video.card}"))
    expect outcome.exit_code == if is_clean { 0 } else { 1 }
    expect brief("problems", [0, 1]).filter(row => row.starts_with("shared_pictures"))
      == shared.map(card => "shared_pictures,{card}")
    expect expected == Tables {
      pictures: rows("pictures"),
      stretches: rows("stretches"),
      nights: rows("nights"),
      problems: model.digest(rows("problems")),
    }
  })
}

test "a wrong log makes the model's tables and exit code" (season: Season) with scenarios {
  expect_model(Season { ..season, with_videos: false })
}

test "stills and videos make the model's tables and exit code" (season: Season) with scenarios {
  expect_model(Season { ..season, with_videos: true })
}

test "a picture that's left out changes the exit code, but a video doesn't" with scenarios {
  (path, kind, exit_code) = each(
    ("creek/march/fox.JPG", "no_counter", 1),
    ("creek/IMG_0004.JPG", "misplaced", 1),
    ("creek/march/IMG_0004.AVI", "other_files", 0),
  )

  with_survey(() => {
    write_file("cards/{path}", jpeg("2000-01-06 00:00"))
    expect Int(run_command(command).exit_code) == exit_code
    expect column("problems", 0) == [kind]
  })
}

test "a file that's denied changes the exit code" with scenarios {
  with_survey(() => {
    main_host().edit_disk(disk => { disk.denied = ["cards/creek/march/IMG_0003.JPG"] })
    expect run_command(command).exit_code == 1
    expect column("problems", 0) == ["unreadable"]
  })
}

test "by default a night is from 18:00 to 06:00" with scenarios {
  (first, last, count) =
    each(("18:00:00", "06:00:00", 1), ("18:00:01", "06:00:00", 0), ("18:00:00", "05:59:59", 0))

  visit = "camera,card,picture,time\na,c1,1,2019-03-01 {first}"
  on_machine(() => {
    write_file("log.csv", visit)
    write_file("cards/a/c1/1.JPG", jpeg("2019-03-01 {first}"))
    write_file("cards/a/c1/2.JPG", jpeg("2019-03-02 {last}"))
    expect run_command(command).exit_code == 0
    expect rows("nights").size == count
  })
}

test "by default a step of over 180 days is a reset" with scenarios {
  with_survey(() => {
    write_file("log.csv", "camera,card,picture,time")
    write_file("cards/creek/march/IMG_0004.JPG", jpeg("2000-07-03 00:00:00"))
    write_file("cards/creek/march/IMG_0005.JPG", jpeg("2000-12-30 00:00:01"))
    expect run_command(command).exit_code == 0
    expect column("pictures", 5)[4..] == ["2", "2", "3"]
  })
}

test "a camera with no cards yet is listed, under a name that's safe to print" with scenarios {
  with_survey(() => {
    write_file("cards/new\u{1b}[2J/.keep", "")
    outcome = run_command(command)
    expect outcome.exit_code == 0 and not outcome.stdout.contains("\u{1b}")
    expect outcome.stdout.ends_with(
      "[2J: 0 pictures in 0 stretches, 0 corrected, 0 nights worked\n"
    )
  })
}

test "a folder that's named like a table is never replaced" with scenarios {
  with_survey(() => {
    write_file("tables/nights.csv/thesis.txt", "years of work")
    expect run_command(command)
      == stopped(2, "won't save in tables, as it holds nights.csv, which isn't one of the tables")
    expect read_file("tables/nights.csv/thesis.txt") == "years of work"
  })
}

test "a full disk exits with 3, and leaves the old tables" with scenarios {
  with_survey(() => {
    expect run_command(command).exit_code == 0
    before = rows("nights")
    main_host().edit_disk(disk => { disk.free_bytes = 0 })
    expect run_command("{command} --dusk 09:00 --dawn 09:00").exit_code == 3
    expect rows("nights") == before
  })
}

test "a file of one's own that's named like a table is never replaced" with scenarios {
  with_survey(() => {
    write_file("tables/nights.csv", "night,moon\n2019-03-01,full\n")
    expect run_command(command) == stopped(
      2,
      "won't save in tables, as it holds nights.csv, which lacks that table's headings",
    )
    expect read_file("tables/nights.csv") == "night,moon\n2019-03-01,full\n"
  })
}

// What someone leaves in place of an earlier run's table.
type Change = untouched | column_first | column_last | another_table | notes(Text)

test "a table is replaced just if it still has its headings" (table: Table, change: Change)
    with scenarios {
  with_survey(() => {
    expect run_command(command).exit_code == 0
    path: Text = "tables/{table.file_name}"
    saved = read_file(path) else panic("the table was saved")
    other = if table is :nights { "pictures" } else { "nights" }
    left: Text = match change {
      :untouched => saved
      :column_first => saved.lines().map(line => "fox,{line}\n").join("")
      :column_last => saved.lines().map(line => "{line},fox\n").join("")
      :another_table => read_file("tables/{other}.csv") else panic("the table was saved")
      :notes(text) => text
    }

    write_file(path, left)
    expect run_command(command).exit_code == if change is :untouched { 0 } else { 2 }
    expect read_file(path) == left
  })
}

test "a clock that jumped doesn't delay the next stretch" with scenarios {
  on_machine(() => {
    put_shots("a/c1", [(1, "03-01"), (2, "03-30"), (3, "2020-01-01"), (4, "2020-01-11")])
    put_log([("a,c1,in", "03-01"), ("a,c1,1", "03-01"), ("a,c1,2", "03-05"), ("a,c1,out", "04-12")])
    expect run_command(command).exit_code == 1
    expect corrections() == [
      "disputed,,03-01,04-02",
      "disputed,,03-01,04-02",
      "unanchored,,03-01,04-02",
      "unanchored,,03-11,04-12",
    ]
    expect brief("pictures", [4])[..2] == ["03-01", "03-30"]
    expect brief("stretches", [8, 9, 10, 11])
      == ["03-01,04-02,03-01,04-02", "03-01,04-02,03-11,04-12"]
    expect rows("nights") == []
    expect brief("problems", [0, 2]) == ["contradiction,3", "contradiction,4"]
  })
}

test "a clock that jumped costs the cards beside it nothing" with scenarios {
  on_machine(() => {
    put_shots("a/c1", [(1, "02-20"), (2, "02-28")])
    put_shots("a/c2", [(3, "03-01"), (4, "03-30")])
    put_shots("a/c3", [(5, "03-31"), (6, "04-10")])
    put_log([("a,c1,1", "02-20"), ("a,c2,3", "03-01"), ("a,c2,4", "03-05"), ("a,c3,5", "03-06")])
    expect run_command(command).exit_code == 1
    expect corrections() == [
      "anchored,02-20,02-20,02-20",
      "anchored,02-28,02-28,02-28",
      "disputed,,02-28,03-06",
      "disputed,,02-28,03-06",
      "anchored,03-06,03-06,03-06",
      "anchored,03-16,03-16,03-16",
    ]
    expect column("nights", 1) == days("02", 20, 27) + days("03", 6, 15)
    expect brief("problems", [0, 2]) == ["contradiction,3", "contradiction,4"]
  })
}

test "the day of an edit doesn't become a corrected time" with scenarios {
  on_machine(() => {
    put_shots("a/c1", [(1, "03-01"), (2, "03-05"), (4, "03-10")])
    write_file("cards/a/c1/IMG_0003.JPG", edited_jpeg(in_full("06-01")))
    put_log([("a,c1,1", "03-01")])
    expect run_command(command).exit_code == 1
    expect corrections() == [
      "anchored,03-01,03-01,03-01",
      "anchored,03-05,03-05,03-05",
      "no_clock,,03-05,03-10",
      "anchored,03-10,03-10,03-10",
    ]
    expect brief("pictures", [4]) == ["03-01", "03-05", "", "03-10"]
    expect column("nights", 1) == days("03", 1, 9)
    expect brief("problems", [0, 1]) == ["no_clock,a/c1/IMG_0003.JPG"]
  })
}

test "a video's clock has no part in the rule on times of modification" with scenarios {
  on_machine(() => {
    write_file("cards/a/c1/IMG_0001.JPG", edited_jpeg(in_full("03-01")))
    put_shots("a/c1", [(2, "03-02")], :videos)
    put_log([])
    expect run_command(with_videos).exit_code == 0
    expect brief("pictures", [4]) == ["03-01", "03-02"]
    put_shots("a/c1", [(3, "03-03")])
    expect run_command(with_videos).exit_code == 1
    expect brief("pictures", [4]) == ["", "03-02", "03-03"]
  })
}

test "a blank time of taking doesn't hide the time of digitizing" with scenarios {
  blank = each("    :  :     :  :  \u{0}", "0000:00:00 00:00:00\u{0}")
  (first, second) = (exif_time(in_full("2020-01-01")), exif_time(in_full("2020-01-03")))
  on_machine(() => {
    write_file("cards/a/c1/1.JPG", tagged_jpeg([], [(:digitized, first.bytes)]))
    write_file(
      "cards/a/c1/2.JPG",
      tagged_jpeg([], [(:taken, blank.bytes), (:digitized, second.bytes)]),
    )
    put_log([("a,c1,1", "03-01")])
    expect run_command(command)
      == surveyed("a: 2 pictures in 1 stretch, 2 corrected, 2 nights worked", 0)
    expect brief("pictures", [7]) == ["03-01", "03-03"]
  })
}

test "a card's rows begin with what was left out, and end with its copies" with scenarios {
  on_machine(() => {
    put_shots("a/c1", [(1, "03-05"), (3, "03-01")], :videos)
    put_shots("a/c1/Best", [(1, "03-05")], :videos)
    for name in ["IMG_0004.JPG", "fox.JPG", "notes.txt"] { write_file("cards/a/c1/{name}", name) }
    put_log([("a,c1,1", "03-05")])
    expect run_command(with_videos)
      == surveyed("a: 1 picture and 2 videos in 2 stretches, 1 corrected, 0 nights worked", 3)
    expect column("problems", 0)
      == ["no_counter", "other_files", "no_clock", "doubtful_order", "copies"]
  })
}

test "a card's rows on its clocks come before those on its order, makes and copies" with scenarios {
  on_machine(() => {
    for (path, contents) in [
      ("1.JPG", jpeg_by("RECONYX", in_full("03-05"))),
      ("Best/1.JPG", jpeg_by("RECONYX", in_full("03-05"))),
      ("1.MP4", mp4("2026-03-05 15:00")),
      ("2.MP4", []),
      ("4.JPG", jpeg_by("Apple", in_full("03-01"))),
      ("5.JPG", edited_jpeg(in_full("06-01"))),
    ] {
      write_file("cards/a/c1/{path}", contents)
    }

    put_log([("a,c1,1", "03-05")])
    expect run_command(with_videos)
      == surveyed("a: 3 pictures and 2 videos in 2 stretches, 1 corrected, 0 nights worked", 4)
    expect rows("problems") == [
      `no_clock,a/c1/5.JPG,,"it has only a time of modification, unlike others on its card"`,
      out_of_step("1.MP4"),
      step_back("1.JPG", "4.JPG"),
      "mixed_cameras,a/c1,,a/c1/1.JPG and a/c1/4.JPG have different Exif makes",
      copies_of("a/c1/1.JPG", "a/c1/Best/1.JPG"),
    ]
  })
}

test "lines that differ by just the tolerance agree, and the later times are used" with scenarios {
  on_machine(() => {
    put_shots("a/c1", [(1, "03-01 19:00"), (2, "03-04 05:00"), (3, "04-04 05:00")], :videos)
    put_log([("a,c1,1", "03-01 19:00"), ("a,c1,2", "03-04 05:10")])
    expect run_command("{with_videos} --tolerance 10m --max-gap 30 --dusk 20:00 --dawn 04:00")
      == surveyed("a: 0 pictures and 3 videos in 2 stretches, 2 corrected, 3 nights worked", 0)
    expect brief("pictures", [7]) == ["03-01 19:10:00", "03-04 05:10:00", ""]
    expect brief("stretches", [3, 13]) == ["new_card,600", "clock_jumped,"]
    expect column("nights", 1) == days("03", 1, 3)
  })
}

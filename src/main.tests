// These tests run the real main on a simulated machine. They're about a run as a whole: its tables,
// the order of its rows and its exit code. scenes/ has those about each rule, by topic.
import server/scenarios { main_host, read_file, run_command, write_file }
import ./model { Season, Tables }
import ./samples { edited_jpeg, jpeg, jpeg_by, mp4 }
import ./scenes/helpers {
  brief, column, command, copies_of, in_full, out_of_step, put_log, put_shots, rows, step_back,
  stopped, surveyed, with_survey, with_videos,
}

// It's here for the scenes, as only this module can name main.
pub fn on_machine(scene: fn()) { scenarios.run(main, autostart: false, scene) }

fn expect_model(season: Season) {
  on_machine(() => {
    write_file("log.csv", season.log())
    for point in season.written() {
      if point.counter is none {
        write_file("cards/{point.camera}/{point.card}/.keep", "")  // A card may be empty.
      } else if point.clock is some(clock) {
        time = wall_time.format(clock)
        write_file("cards/{point.path()}", if point.is_video { mp4(time) } else { jpeg(time) })
      } else {
        write_file("cards/{point.path()}", "damaged")
      }
    }

    expected = season.tables()
    option = if season.with_videos { " --videos" } else { "" }
    zone = if season.outset is none { "" } else { " --zone {model.zone_name}" }
    outcome = run_command("{command} --max-gap {model.max_gap_days}{option}{zone}")
    shared = season.shared_cards()
    lacks_a_clock = season.points().any(point => point.counter is not none and point.clock is none)
    is_clean = not lacks_a_clock and expected.problems.is_empty() and shared.is_empty()
    expect rows("problems").filter(row => row.starts_with("video_clock"))
      == season.out_of_step().map(video => out_of_step(video.name, "{video.camera}/{video.card}"))
    expect outcome.exit_code == if is_clean { 0 } else { 1 }
    expect brief("problems", [0, 1]).filter(row => row.starts_with("shared_pictures"))
      == shared.map(card => "shared_pictures,{card}")
    expect expected == Tables {
      pictures: rows("pictures"),
      stretches: rows("stretches"),
      nights: rows("nights"),
      problems: model.digest(rows("problems")),
    }
  })
}

test "a survey makes its four tables" with scenarios {
  with_survey(() => {
    expect run_command(command)
      == surveyed("creek: 5 pictures in 2 stretches, 3 corrected, 4 nights worked", 0)
    expect read_file("tables/pictures.csv") == """
      camera,card,file,counter,camera_time,stretch,status,corrected,earliest,latest
      creek,march,creek/march/IMG_9998.JPG,9998,2019-03-01 09:00:00,1,anchored,2019-03-01 10:00:00,2019-03-01 10:00:00,2019-03-01 10:00:00
      creek,march,creek/march/IMG_9999.JPG,9999,2019-03-02 02:30:15,1,anchored,2019-03-02 03:30:15,2019-03-02 03:30:15,2019-03-02 03:30:15
      creek,march,creek/march/IMG_0001.JPG,1,2019-03-03 07:00:00,1,anchored,2019-03-03 08:00:00,2019-03-03 08:00:00,2019-03-03 08:00:00
      creek,march,creek/march/IMG_0002.JPG,2,2000-01-01 00:00:00,2,unanchored,,2019-03-03 08:00:00,2019-03-05 10:00:00
      creek,march,creek/march/IMG_0003.JPG,3,2000-01-05 00:00:00,2,unanchored,,2019-03-07 08:00:00,2019-03-09 10:00:00

      """
    expect read_file("tables/stretches.csv") == """
      camera,card,stretch,began_with,status,pictures,first_file,last_file,start_earliest,start_latest,end_earliest,end_latest,log_lines,off_by_seconds,nights
      creek,march,1,new_card,anchored,3,creek/march/IMG_9998.JPG,creek/march/IMG_0001.JPG,2019-03-01 10:00:00,2019-03-01 10:00:00,2019-03-03 08:00:00,2019-03-03 08:00:00,2,0,2
      creek,march,2,clock_went_back,unanchored,2,creek/march/IMG_0002.JPG,creek/march/IMG_0003.JPG,2019-03-03 08:00:00,2019-03-05 10:00:00,2019-03-07 08:00:00,2019-03-09 10:00:00,,,2

      """
    expect read_file("tables/nights.csv") == """
      camera,night,stretch
      creek,2019-03-01,1
      creek,2019-03-02,1
      creek,2019-03-05,2
      creek,2019-03-06,2

      """
    expect read_file("tables/problems.csv") == "kind,path,log_line,detail\n"
  })
}

test "a wrong log makes the model's tables and exit code" (season: Season) with scenarios {
  expect_model(Season { ..season, with_videos: false })
}

test "stills and videos make the model's tables and exit code" (season: Season) with scenarios {
  expect_model(Season { ..season, with_videos: true })
}

test "input that can't be used stops the run before anything is saved" with scenarios {
  with_survey(() => {
    expect run_command("x log.csv -o tables") == stopped(2, `"x": no such file or folder`)
    expect run_command("cards x -o tables") == stopped(2, `"x": no such file or folder`)
    expect run_command("cards/creek log.csv -o tables")
      == stopped(2, "cards/creek has no folders of the form CAMERA/CARD")
    for option in ["--max-gap 0", "--tolerance -1s", "--dawn 19:00", "--dusk 25:00"] {
      expect run_command("{command} {option}").exit_code == 2
    }

    write_file("log.csv", "camera,card,picture")
    expect run_command(command)
      == stopped(2, "log.csv: the first row needs exactly one column named time")
    expect read_file("tables/pictures.csv") is none
  })
}

test "a picture that's left out changes the exit code, but a video doesn't" with scenarios {
  (path, kind, exit_code) = each(
    ("creek/march/fox.JPG", "no_counter", 1),
    ("creek/IMG_0004.JPG", "misplaced", 1),
    ("creek/march/IMG_0004.AVI", "other_files", 0),
  )

  with_survey(() => {
    write_file("cards/{path}", jpeg("2000-01-06 00:00"))
    expect Int(run_command(command).exit_code) == exit_code
    expect column("problems", 0) == [kind]
  })
}

test "a file that's denied changes the exit code" with scenarios {
  with_survey(() => {
    main_host().edit_disk(disk => { disk.denied = ["cards/creek/march/IMG_0003.JPG"] })
    expect run_command(command).exit_code == 1
    expect column("problems", 0) == ["unreadable"]
  })
}

test "a card's rows begin with what was left out, and end with its copies" with scenarios {
  on_machine(() => {
    put_shots("a/c1", [(1, "03-05"), (3, "03-01")], :videos)
    put_shots("a/c1/Best", [(1, "03-05")], :videos)
    for name in ["IMG_0004.JPG", "fox.JPG", "notes.txt"] { write_file("cards/a/c1/{name}", name) }
    put_log([("a,c1,1", "03-05")])
    expect run_command(with_videos)
      == surveyed("a: 1 picture and 2 videos in 2 stretches, 1 corrected, 0 nights worked", 3)
    expect column("problems", 0)
      == ["no_counter", "other_files", "no_clock", "doubtful_order", "copies"]
  })
}

test "a card's rows on its clocks come before those on its order, makes and copies" with scenarios {
  on_machine(() => {
    for (path, contents) in [
      ("1.JPG", jpeg_by("RECONYX", in_full("03-05"))),
      ("Best/1.JPG", jpeg_by("RECONYX", in_full("03-05"))),
      ("1.MP4", mp4("2026-03-05 15:00")),
      ("2.MP4", []),
      ("4.JPG", jpeg_by("Apple", in_full("03-01"))),
      ("5.JPG", edited_jpeg(in_full("06-01"))),
    ] {
      write_file("cards/a/c1/{path}", contents)
    }

    put_log([("a,c1,1", "03-05")])
    expect run_command(with_videos)
      == surveyed("a: 3 pictures and 2 videos in 2 stretches, 1 corrected, 0 nights worked", 4)
    expect rows("problems") == [
      `no_clock,a/c1/5.JPG,,"it has only a time of modification, unlike others on its card"`,
      out_of_step("1.MP4"),
      step_back("1.JPG", "4.JPG"),
      "mixed_cameras,a/c1,,a/c1/1.JPG and a/c1/4.JPG have different Exif makes",
      copies_of("a/c1/1.JPG", "a/c1/Best/1.JPG"),
    ]
  })
}

test "a name that could run in a spreadsheet is marked as text" with scenarios {
  with_survey(() => {
    write_file("cards/=cmd/a/IMG_0001.JPG", jpeg("2019-03-01 09:00"))
    expect run_command(command).exit_code == 0
    expect rows("pictures")[0].starts_with(`"'=cmd","a","'=cmd/a/IMG_0001.JPG",`)
  })
}

test "a camera with no cards yet is listed, under a name that's safe to print" with scenarios {
  with_survey(() => {
    write_file("cards/new\u{1b}[2J/.keep", "")
    outcome = run_command(command)
    expect outcome.exit_code == 0 and not outcome.stdout.contains("\u{1b}")
    expect outcome.stdout.ends_with(
      "[2J: 0 pictures in 0 stretches, 0 corrected, 0 nights worked\n"
    )
  })
}

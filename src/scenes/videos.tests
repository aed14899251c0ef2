// Videos, their pairs, and cards whose videos are out of step with their stills.
import server/scenarios { run_command, write_file }
import ../main { on_machine }
import ../samples { avi_of, box, chunk, movie_header, mp4, since_1904, wide_header }
import ./helpers {
  brief, column, command, corrections, days, file, out_of_step, put_files, put_log, put_shots, rows,
  surveyed, with_survey, with_videos,
}

fn listed_files() -> List<Text> {
  column("pictures", 2).map(path => "{path.trim_prefix("a/c1/")}")
}

test "videos get times and nights, but only with the option" with scenarios {
  on_machine(() => {
    for (name, stamp) in [
      ("IMG_0001.AVI", "Sun Mar 01 10:00:00 2026\n\u{0}"),
      ("IMG_0002.AVI", "TUE MAR 10 10:00:00 2026\n\u{0}"),
      ("IMG_0003.avi", "Wed Jan  1 10:00:00 2020\n\u{0}"),
      ("IMG_0004.AVI", "2020:01:06 10:00:00\u{0}"),
    ] {
      write_file("cards/a/c1/{name}", avi_of(chunk("IDIT", stamp)))
    }

    put_log([("a,c1,1", "03-01"), ("a,c1,IMG_0004.AVI", "03-20")])
    expect run_command(with_videos)
      == surveyed("a: 0 pictures and 4 videos in 2 stretches, 4 corrected, 14 nights worked", 0)
    expect brief("pictures", [7]) == ["03-01", "03-10", "03-15", "03-20"]
    expect column("nights", 1) == days("03", 1, 9) + days("03", 15, 19)

    expect run_command(command)
      == surveyed("a: 0 pictures in 0 stretches, 0 corrected, 0 nights worked", 2)
    expect brief("problems", [0, 2]) == ["other_files,", "unmatched,2", "unmatched,3"]
    expect rows("problems")[0].contains("left out 4 files other than JPEG, such as")
  })
}

test "a video with no clock gets the range between its neighbors" with scenarios {
  on_machine(() => {
    first = box("moov", movie_header(0, since_1904("1970-01-01 10:00")))
    last = box("moov", movie_header(1, since_1904("1970-01-07 10:00")))
    for (name, boxes) in [
      ("IMG_0001.MP4", first + box("mdat", "video 1")),
      ("IMG_0002.MP4", concat([[0, 0, 0, 108], "mdatvideo 2"])),
      ("IMG_0003.MP4", box("moov", movie_header(0, 0)) + box("mdat", "video 3")),
      ("IMG_0004.MOV", concat([wide_header("mdat", 23), "video 4", last])),
    ] {
      write_file("cards/a/c1/{name}", box("ftyp", "mp42") + boxes)
    }

    put_log([("a,c1,1", "03-01")])
    expect run_command(with_videos)
      == surveyed("a: 0 pictures and 4 videos in 1 stretch, 2 corrected, 6 nights worked", 2)
    expect corrections() == [
      "anchored,03-01,03-01,03-01",
      "no_clock,,03-01,03-07",
      "no_clock,,03-01,03-07",
      "anchored,03-07,03-07,03-07",
    ]
    expect brief("problems", [0, 1]) == ["no_clock,a/c1/IMG_0002.MP4", "no_clock,a/c1/IMG_0003.MP4"]
  })
}

test "with the option, a video that's left out is reported as a still is" with scenarios {
  (path, kind, problems) = each(
    ("creek/march/fox.mov", "no_counter", 1),
    ("creek/IMG_0004.Mp4", "misplaced", 1),
    ("IMG_0004.AVI", "misplaced", 1),
    ("creek/march/IMG_0004.MP4.bak", "other_files", 0),
    ("creek/march/mp4", "other_files", 0),
  )

  with_survey(() => {
    write_file("cards/{path}", mp4("2000-01-06 00:00"))
    expect run_command(with_videos) == surveyed(
      "creek: 5 pictures and 0 videos in 2 stretches, 3 corrected, 4 nights worked",
      problems,
    )
    expect column("problems", 0) == [kind]
  })
}

test "stills and their videos are one stretch, though they lie in different folders"
    with scenarios {
  on_machine(() => {
    files = [
      ("photos/IMG_0001.JPG", "03-01 10:00:00"),
      ("clips/IMG_0001.MP4", "03-01 10:00:02"),
      ("clips/IMG_0002.MP4", "03-10 09:59:30"),
      ("photos/IMG_0002.JPG", "03-10 10:00:00"),
    ]

    put_files("a/c1", files)
    put_log([("a,c1,1", "03-01 11:00")])
    expect run_command(with_videos)
      == surveyed("a: 2 pictures and 2 videos in 1 stretch, 4 corrected, 9 nights worked", 0)
    expect listed_files() == files.map(((path, _)) => "{path}")
    expect brief("pictures", [7])
      == ["03-01 11:00:00", "03-01 11:00:02", "03-10 10:59:30", "03-10 11:00:00"]
    expect rows("problems") == []
  })
}

test "pairs go up one by one, and a counter means the still even if it has no clock"
    with scenarios {
  on_machine(() => {
    for counter in [1, 2] {
      write_file("cards/{file("photos", counter)}", "picture {counter}\n")
    }

    put_shots("a/c1/clips", [(1, "03-10"), (2, "03-01")], :videos)
    put_log([("a,c1,IMG_0001.AVI", "03-10"), ("a,c1,2", "03-11")])
    expect run_command(with_videos)
      == surveyed("a: 2 pictures and 2 videos in 2 stretches, 1 corrected, 0 nights worked", 3)
    expect listed_files()
      == ["photos/IMG_0001.JPG", "clips/IMG_0001.AVI", "photos/IMG_0002.JPG", "clips/IMG_0002.AVI"]
    expect brief("problems", [0, 1, 2]).sorted()
      == ["no_clock,{file("photos", 1)},", "no_clock,{file("photos", 2)},", "unmatched,,3"]
  })
}

test "videos in another zone lose their clocks, and don't spoil the stills" with scenarios {
  on_machine(() => {
    put_files("a/c1", [
      ("IMG_0001.JPG", "03-01 10:00:00"),
      ("IMG_0002.MP4", "03-01 15:00:02"),
      ("IMG_0003.JPG", "03-01 12:00:00"),
      ("IMG_0004.MP4", "03-01 17:00:02"),
      ("IMG_0005.JPG", "03-10 10:00:00"),
    ])

    put_log([("a,c1,1", "03-01")])
    expect run_command(with_videos)
      == surveyed("a: 3 pictures and 2 videos in 1 stretch, 3 corrected, 9 nights worked", 1)
    expect corrections() == [
      "anchored,03-01,03-01,03-01",
      "no_clock,,03-01,03-01 12:00:00",
      "anchored,03-01 12:00:00,03-01 12:00:00,03-01 12:00:00",
      "no_clock,,03-01 12:00:00,03-10",
      "anchored,03-10,03-10,03-10",
    ]
    expect column("nights", 1) == days("03", 1, 9)
    expect rows("problems") == [out_of_step("IMG_0002.MP4")]
  })
}

test "a video may be 10 minutes from its still, and no more" with scenarios {
  clock = each("03-01 10:10:00", "03-01 10:10:01", "03-01 09:49:59")
  on_machine(() => {
    put_files("a/c1", [("IMG_0001.JPG", "03-01 10:00:00"), ("IMG_0001.MP4", clock)])
    put_log([("a,c1,1", "03-01")])
    exit_code = run_command(with_videos).exit_code
    expect listed_files() == ["IMG_0001.JPG", "IMG_0001.MP4"]
    if clock == "03-01 10:10:00" {
      expect exit_code == 0 and corrections()[1] == "anchored,{clock},{clock},{clock}"
    } else {
      expect exit_code == 1 and corrections()[1] == "no_clock,,03-01,"
      expect rows("problems") == [out_of_step("IMG_0001.MP4")]
    }
  })
}

test "one row stands for all of a card's videos, which keep their places" with scenarios {
  on_machine(() => {
    put_files("a/c1", [
      ("IMG_0001.MP4", "03-01 09:59:30"),
      ("IMG_0001.JPG", "03-01 10:00:00"),
      ("IMG_0004.JPG", "03-02 10:00:00"),
      ("IMG_0004.MP4", "03-02 05:00:00"),
      ("IMG_0009.MP4", "03-01 10:00:00"),
    ])

    for name in ["IMG_0002.JPG", "IMG_0002.MP4"] { write_file("cards/a/c1/{name}", "damaged") }
    put_shots("a/c2", [(10, "03-05")], :videos)
    put_log([("a,c1,IMG_0001.MP4", "03-01")])
    expect run_command(with_videos).exit_code == 1
    expect listed_files()[..2] == ["IMG_0001.MP4", "IMG_0001.JPG"]
    expect brief("pictures", [4]) == ["", "03-01", "", "", "03-02", "", "", "03-05"]
    expect rows("problems") == [
      "no_clock,a/c1/IMG_0002.JPG,,it has no valid Exif time",
      out_of_step("IMG_0004.MP4"),
      "unmatched,,2,the clock of a/c1/IMG_0001.MP4 is unknown",
    ]
  })
}

test "videos that are out of step are still copies, and hide no older still" with scenarios {
  on_machine(() => {
    for (card, counters) in [("c1", [1, 3].map(n => n)), ("c2", [1, 2, 3].map(n => n))] {
      put_shots(
        "a/{card}",
        counters.map(counter => (counter, ["03-01", "03-02", "03-03"][counter - 1])),
      )
      put_shots("a/{card}", counters.map(counter => (counter, "2000-01-01")), :videos)
    }

    put_log([])
    expect run_command(with_videos).stdout.starts_with("a: 3 pictures and 3 videos in")
    expect column("problems", 0) == ["video_clock", "video_clock", "doubtful_order", "copies"]
  })
}

// The videos' clocks are five hours behind, so the low counters look older than the high ones.
test "videos that are out of step don't hide a wrap from the stills" with scenarios {
  on_machine(() => {
    put_files("a/c1", [
      ("IMG_9998.JPG", "03-01 10:00:00"),
      ("IMG_9999.JPG", "03-01 10:30:00"),
      ("IMG_0001.JPG", "03-01 11:00:00"),
      ("IMG_0001.MP4", "03-01 06:00:00"),
      ("IMG_0000.MP4", "03-01 05:45:00"),
    ])

    put_log([("a,c1,9998", "03-01")])
    expect run_command(with_videos)
      == surveyed("a: 3 pictures and 2 videos in 1 stretch, 3 corrected, 0 nights worked", 1)
    expect column("pictures", 3) == ["9998", "9999", "0", "1", "1"]
  })
}

test "a doubt that only bad video clocks raised is dropped" with scenarios {
  on_machine(() => {
    shots = [(9998, "03-01"), (9999, "03-02"), (1, "03-03"), (2, "03-04")]
    put_shots("a/c1", shots)
    put_shots("a/c1", shots.map(((counter, _)) => (counter, "2016-01-01 00:00")), :videos)
    put_log([("a,c1,9998", "03-01")])
    expect run_command(with_videos)
      == surveyed("a: 4 pictures and 4 videos in 1 stretch, 4 corrected, 3 nights worked", 1)
    expect column("problems", 0) == ["video_clock"]
  })
}

// The stills' clock steps back by a year, but the videos' fixed date looks steady across the wrap.
test "a doubt that bad video clocks hid is raised" with scenarios {
  on_machine(() => {
    put_shots("a/c1", [(9999, "03-01"), (2, "2025-03-01")])
    put_shots("a/c1", [(9999, "2016-01-01"), (1, "2016-01-01")], :videos)
    put_log([])
    expect run_command(with_videos).exit_code == 1
    expect column("pictures", 3) == ["9999", "9999", "1", "2"]
    expect column("problems", 0) == ["video_clock", "doubtful_order"]
  })
}

test "the copy of a video whose clock was dropped raises no doubt" with scenarios {
  (first, last) = each(("03-01 15:00", "03-01 15:20"), ("06-01 00:00", "06-01 00:00"))
  on_machine(() => {
    for card in ["a/c1", "a/c2"] {
      put_files(card, [("9998.JPG", "03-01 10:10"), ("9999.JPG", "03-01 10:20")])
      put_files(card, [("9997.MP4", first), ("9999.MP4", last)])
    }

    put_files("a/c2", [("0001.JPG", "03-01 11:00")])
    put_log([("a,c1,9998", "03-01 10:10")])
    expect run_command(with_videos)
      == surveyed("a: 3 pictures and 2 videos in 2 stretches, 2 corrected, 0 nights worked", 1)
    expect brief("problems", [0, 1]) == ["video_clock,a/c1", "copies,a/c2/9997.MP4"]
  })
}

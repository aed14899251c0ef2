// Stretches, anchors and nights, and the options that set their limits.
import server/scenarios { run_command, write_file }
import ../main { on_machine }
import ../samples { jpeg }
import ./helpers {
  brief, column, command, corrections, days, log, put_log, put_shots, rows, surveyed, with_survey,
  with_videos,
}

test "by default a step of over 180 days is a reset" with scenarios {
  with_survey(() => {
    write_file("log.csv", "camera,card,picture,time")
    write_file("cards/creek/march/IMG_0004.JPG", jpeg("2000-07-03 00:00:00"))
    write_file("cards/creek/march/IMG_0005.JPG", jpeg("2000-12-30 00:00:01"))
    expect run_command(command).exit_code == 0
    expect column("pictures", 5)[4..] == ["2", "2", "3"]
  })
}

test "by default a night is from 18:00 to 06:00" with scenarios {
  (first, last, count) =
    each(("18:00:00", "06:00:00", 1), ("18:00:01", "06:00:00", 0), ("18:00:00", "05:59:59", 0))

  visit = "camera,card,picture,time\na,c1,1,2019-03-01 {first}"
  on_machine(() => {
    write_file("log.csv", visit)
    write_file("cards/a/c1/1.JPG", jpeg("2019-03-01 {first}"))
    write_file("cards/a/c1/2.JPG", jpeg("2019-03-02 {last}"))
    expect run_command(command).exit_code == 0
    expect rows("nights").size == count
  })
}

test "the options set the tolerance, the longest gap and the night" with scenarios {
  with_survey(() => {
    expect run_command("cards log.csv -o a --dusk 09:00 --dawn 09:00").stdout.contains(" 0 nights")
    expect run_command("cards log.csv -o b --max-gap 1").stdout.contains(" 4 stretches")
    write_file("log.csv", "{log}\ncreek,march,1,2019-03-03 08:06")
    expect run_command("cards log.csv -o c --tolerance 6m").exit_code == 0
  })
}

test "lines that differ by just the tolerance agree, and the later times are used" with scenarios {
  on_machine(() => {
    put_shots("a/c1", [(1, "03-01 19:00"), (2, "03-04 05:00"), (3, "04-04 05:00")], :videos)
    put_log([("a,c1,1", "03-01 19:00"), ("a,c1,2", "03-04 05:10")])
    expect run_command("{with_videos} --tolerance 10m --max-gap 30 --dusk 20:00 --dawn 04:00")
      == surveyed("a: 0 pictures and 3 videos in 2 stretches, 2 corrected, 3 nights worked", 0)
    expect brief("pictures", [7]) == ["03-01 19:10:00", "03-04 05:10:00", ""]
    expect brief("stretches", [3, 13]) == ["new_card,600", "clock_jumped,"]
    expect column("nights", 1) == days("03", 1, 3)
  })
}

test "a contradiction is listed, and the exit code says so" with scenarios {
  with_survey(() => {
    write_file("log.csv", "{log}\ncreek,march,1,2019-03-03 08:06")
    expect run_command(command)
      == surveyed("creek: 5 pictures in 2 stretches, 0 corrected, 0 nights worked", 2)
    expect rows("problems") == [
      `contradiction,creek/march,2,"set aside, as it contradicts line 4 by 00:06:00"`,
      `contradiction,creek/march,4,"set aside, as it contradicts line 2 by 00:06:00"`,
    ]
    expect rows("pictures")[0].ends_with(",1,disputed,,,2019-03-05 10:00:00")
    expect rows("nights") == []
  })
}

test "a clock that jumped doesn't delay the next stretch" with scenarios {
  on_machine(() => {
    put_shots("a/c1", [(1, "03-01"), (2, "03-30"), (3, "2020-01-01"), (4, "2020-01-11")])
    put_log([("a,c1,in", "03-01"), ("a,c1,1", "03-01"), ("a,c1,2", "03-05"), ("a,c1,out", "04-12")])
    expect run_command(command).exit_code == 1
    expect corrections() == [
      "disputed,,03-01,04-02",
      "disputed,,03-01,04-02",
      "unanchored,,03-01,04-02",
      "unanchored,,03-11,04-12",
    ]
    expect brief("pictures", [4])[..2] == ["03-01", "03-30"]
    expect brief("stretches", [8, 9, 10, 11])
      == ["03-01,04-02,03-01,04-02", "03-01,04-02,03-11,04-12"]
    expect rows("nights") == []
    expect brief("problems", [0, 2]) == ["contradiction,3", "contradiction,4"]
  })
}

test "a clock that jumped costs the cards beside it nothing" with scenarios {
  on_machine(() => {
    put_shots("a/c1", [(1, "02-20"), (2, "02-28")])
    put_shots("a/c2", [(3, "03-01"), (4, "03-30")])
    put_shots("a/c3", [(5, "03-31"), (6, "04-10")])
    put_log([("a,c1,1", "02-20"), ("a,c2,3", "03-01"), ("a,c2,4", "03-05"), ("a,c3,5", "03-06")])
    expect run_command(command).exit_code == 1
    expect corrections() == [
      "anchored,02-20,02-20,02-20",
      "anchored,02-28,02-28,02-28",
      "disputed,,02-28,03-06",
      "disputed,,02-28,03-06",
      "anchored,03-06,03-06,03-06",
      "anchored,03-16,03-16,03-16",
    ]
    expect column("nights", 1) == days("02", 20, 27) + days("03", 6, 15)
    expect brief("problems", [0, 2]) == ["contradiction,3", "contradiction,4"]
  })
}

// Local times, with --zone.
import server/scenarios { run_command, write_file }
import ../main { on_machine }
import ../samples { avi_of, jpeg }
import ../tables { Table }
import ./helpers {
  brief, column, command, corrections, days, put_log, put_shots, rows, stopped, surveyed,
  two_videos, with_survey, with_videos,
}

const in_new_york = "{with_videos} --zone America/New_York"

test "test shots on both sides of summer time agree, but only with a zone" with scenarios {
  on_machine(() => {
    put_shots("a/c1", [(1, "03-01"), (2, "03-20")], :videos)
    put_log([("a,c1,1", "03-01"), ("a,c1,2", "03-20 11:00")])
    expect run_command(in_new_york) == two_videos(2, 19, 0)
    expect brief("pictures", [4, 7]) == ["03-01,03-01", "03-20,03-20 11:00:00"]
    expect brief("stretches", [8, 9, 10, 11, 13, 14])
      == ["03-01,03-01,03-20 11:00:00,03-20 11:00:00,0,19"]
    expect column("nights", 1) == days("03", 1, 19)

    expect run_command(with_videos) == two_videos(0, 0, 2)
    expect brief("problems", [0, 2]) == ["contradiction,2", "contradiction,3"]
  })
}

test "dawn is a local time" with scenarios {
  on_machine(() => {
    put_shots("a/c1", [(1, "03-01"), (2, "03-20 05:00")], :videos)
    put_log([("a,c1,1", "03-01")])
    expect run_command(in_new_york) == two_videos(2, 19, 0)
    expect column("nights", 1) == days("03", 1, 19)
    expect run_command("{in_new_york} --dawn 06:01") == two_videos(2, 18, 0)
  })
}

test "summer time ends in April in Sydney" with scenarios {
  on_machine(() => {
    put_shots("a/c1", [(1, "03-30"), (2, "04-10")], :videos)
    put_log([("a,c1,1", "03-30"), ("a,c1,2", "04-10 09:00")])
    expect run_command("{with_videos} --zone Australia/Sydney") == two_videos(2, 11, 0)
    expect column("nights", 1) == days("03", 30, 31) + days("04", 1, 9)
  })
}

test "times and ranges follow the season of the log, and not of the clock" with scenarios {
  on_machine(() => {
    put_shots("a/c1", [(1, "2020-01-01"), (2, "2020-01-03 12:00")], :videos)
    put_log([("a,c1,1", "07-01 09:00"), ("a,c1,out", "07-10 12:00")])
    write_file("cards/a/c1/IMG_0003.AVI", avi_of(""))
    expect run_command("{with_videos} --zone Europe/Berlin")
      == surveyed("a: 0 pictures and 3 videos in 1 stretch, 2 corrected, 2 nights worked", 1)
    expect corrections() == [
      "anchored,07-01 09:00:00,07-01 09:00:00,07-01 09:00:00",
      "anchored,07-03 11:00:00,07-03 11:00:00,07-03 11:00:00",
      "no_clock,,07-03 11:00:00,07-10 12:00:00",
    ]
    expect column("nights", 1) == days("07", 1, 2)
    expect column("problems", 0) == ["no_clock"]
  })
}

test "a log time that's skipped or comes twice isn't used" with scenarios {
  time = each("2026-03-08 02:30", "2026-11-01 01:30")
  on_machine(() => {
    put_shots("a/c1", [(1, time)], :videos)
    put_log([("a,c1,1", time)])
    expect run_command(in_new_york)
      == surveyed("a: 0 pictures and 1 video in 1 stretch, 0 corrected, 0 nights worked", 1)
    expect brief("problems", [0, 2]) == ["bad_log_line,2"]
    expect column("pictures", 4) == ["{time}:00"] and corrections() == ["unanchored,,,"]
  })
}

test "times in the hour that comes twice have offsets, and so never run backward" with scenarios {
  on_machine(() => {
    put_shots(
      "a/c1",
      [
        (1, "2020-01-01 00:30"),
        (2, "2020-01-01 01:50"),
        (3, "2020-01-01 02:10"),
        (4, "2020-01-01 03:00"),
      ],
      :videos,
    )
    put_log([("a,c1,1", "11-01 00:30"), ("a,c1,3", "11-01 01:10-05:00"), ("a,c1,4", "11-01 02:00")])
    expect run_command(in_new_york).exit_code == 0
    expect brief("pictures", [7])
      == ["11-01 00:30:00", "11-01 01:50:00-04:00", "11-01 01:10:00-05:00", "11-01 02:00:00"]
  })
}

test "a night may follow a test shot in the hour that comes twice" with scenarios {
  on_machine(() => {
    put_shots("a/c1", [(1, "2020-01-01 00:00"), (2, "2020-01-02 04:30")], :videos)
    put_log([("a,c1,1", "11-01 01:30-05:00")])
    expect run_command(in_new_york) == two_videos(2, 1, 0)
    expect brief("pictures", [7]) == ["11-01 01:30:00-05:00", "11-02 06:00:00"]
    expect column("nights", 1) == ["2026-11-01"]
  })
}

test "an unknown zone is refused, and the old tables stay" with scenarios {
  with_survey(() => {
    expect run_command(command).exit_code == 0
    before = Table.all.map(table => rows(table.name))
    write_file("cards/creek/march/IMG_0004.JPG", jpeg("2000-01-06 00:00"))
    expect run_command("{command} --zone Mars/Olympus")
      == stopped(2, "there's no time zone named Mars/Olympus, so give one such as America/New_York")
    expect Table.all.map(table => rows(table.name)) == before
  })
}

// The simulated clock starts just after 09:00 UTC on this day.
test "with a zone, a visit is in the future unless it's already that time there" with scenarios {
  (name, hour) = each(("America/New_York", "04"), ("Pacific/Kiritimati", "23"))
  with_survey(() => {
    write_file("log.csv", "camera,card,picture,time\ncreek,march,out,2027-03-01 {hour}:00")
    expect run_command("{command} --zone {name}").exit_code == 0
    write_file("log.csv", "camera,card,picture,time\ncreek,march,out,2027-03-01 {hour}:30")
    expect run_command("{command} --zone {name}").exit_code == 1
    expect column("problems", 0) == ["bad_log_line"]
  })
}

// Which of a still's Exif times is its clock.
import server/scenarios { run_command, write_file }
import ../main { on_machine }
import ../samples { edited_jpeg, exif_time, tagged_jpeg }
import ./helpers {
  brief, column, command, corrections, days, in_full, put_log, put_shots, surveyed, with_videos,
}

test "a blank time of taking doesn't hide the time of digitizing" with scenarios {
  blank = each("    :  :     :  :  \u{0}", "0000:00:00 00:00:00\u{0}")
  (first, second) = (exif_time(in_full("2020-01-01")), exif_time(in_full("2020-01-03")))
  on_machine(() => {
    write_file("cards/a/c1/1.JPG", tagged_jpeg([], [(:digitized, first.bytes)]))
    write_file(
      "cards/a/c1/2.JPG",
      tagged_jpeg([], [(:taken, blank.bytes), (:digitized, second.bytes)]),
    )
    put_log([("a,c1,1", "03-01")])
    expect run_command(command)
      == surveyed("a: 2 pictures in 1 stretch, 2 corrected, 2 nights worked", 0)
    expect brief("pictures", [7]) == ["03-01", "03-03"]
  })
}

test "the day of an edit doesn't become a corrected time" with scenarios {
  on_machine(() => {
    put_shots("a/c1", [(1, "03-01"), (2, "03-05"), (4, "03-10")])
    write_file("cards/a/c1/IMG_0003.JPG", edited_jpeg(in_full("06-01")))
    put_log([("a,c1,1", "03-01")])
    expect run_command(command).exit_code == 1
    expect corrections() == [
      "anchored,03-01,03-01,03-01",
      "anchored,03-05,03-05,03-05",
      "no_clock,,03-05,03-10",
      "anchored,03-10,03-10,03-10",
    ]
    expect brief("pictures", [4]) == ["03-01", "03-05", "", "03-10"]
    expect column("nights", 1) == days("03", 1, 9)
    expect brief("problems", [0, 1]) == ["no_clock,a/c1/IMG_0003.JPG"]
  })
}

test "a video's clock has no part in the rule on times of modification" with scenarios {
  on_machine(() => {
    write_file("cards/a/c1/IMG_0001.JPG", edited_jpeg(in_full("03-01")))
    put_shots("a/c1", [(2, "03-02")], :videos)
    put_log([])
    expect run_command(with_videos).exit_code == 0
    expect brief("pictures", [4]) == ["03-01", "03-02"]
    put_shots("a/c1", [(3, "03-03")])
    expect run_command(with_videos).exit_code == 1
    expect brief("pictures", [4]) == ["", "03-02", "03-03"]
  })
}

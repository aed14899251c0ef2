// These tests run the real main on a simulated machine.
import server/scenarios {
  CommandResult, check_all_or_nothing, check_concurrent, read_file, run_command, write_file,
}
import ./samples { jpeg }

const log = """
  camera,card,picture,time
  creek,march,IMG_9998.JPG,2019-03-01 10:00
  creek,march,out,2019-03-09 10:00
  """

// The counter wraps, and then the batteries fail.
fn with_survey(scene: fn()) {
  scenarios.run(main, autostart: false, files: [("log.csv", log)], () => {
    write_file("cards/creek/march/IMG_9998.JPG", jpeg("2019-03-01 09:00"))
    write_file("cards/creek/march/IMG_9999.JPG", jpeg("2019-03-02 02:30:15"))
    write_file("cards/creek/march/IMG_0001.JPG", jpeg("2019-03-03 07:00"))
    write_file("cards/creek/march/IMG_0002.JPG", jpeg("2000-01-01 00:00"))
    write_file("cards/creek/march/IMG_0003.JPG", jpeg("2000-01-05 00:00"))
    scene()
  })
}

const command = "cards log.csv --out tables"

fn rows(table: Str) -> List<Text> {
  text = read_file("tables/{table}.csv") else panic("the table was saved")
  text.lines()[1..].map(line => "{line}")
}

fn stopped(exit_code: u8, message: Str) -> CommandResult {
  CommandResult { exit_code, stderr: "trailclock: {message}\n" }
}

test "a survey makes its four tables" with scenarios {
  with_survey(() => {
    expect run_command(command) == CommandResult {
      stdout: "creek: 5 pictures in 2 stretches, 3 corrected, 4 nights worked\n",
    }

    expect read_file("tables/pictures.csv") == """
      camera,card,file,counter,camera_time,stretch,status,corrected,earliest,latest
      creek,march,creek/march/IMG_9998.JPG,9998,2019-03-01 09:00:00,1,anchored,2019-03-01 10:00:00,2019-03-01 10:00:00,2019-03-01 10:00:00
      creek,march,creek/march/IMG_9999.JPG,9999,2019-03-02 02:30:15,1,anchored,2019-03-02 03:30:15,2019-03-02 03:30:15,2019-03-02 03:30:15
      creek,march,creek/march/IMG_0001.JPG,1,2019-03-03 07:00:00,1,anchored,2019-03-03 08:00:00,2019-03-03 08:00:00,2019-03-03 08:00:00
      creek,march,creek/march/IMG_0002.JPG,2,2000-01-01 00:00:00,2,unanchored,,2019-03-03 08:00:00,2019-03-05 10:00:00
      creek,march,creek/march/IMG_0003.JPG,3,2000-01-05 00:00:00,2,unanchored,,2019-03-07 08:00:00,2019-03-09 10:00:00

      """
    expect read_file("tables/stretches.csv") == """
      camera,card,stretch,began_with,status,pictures,first_file,last_file,start_earliest,start_latest,end_earliest,end_latest,log_lines,off_by_seconds,nights
      creek,march,1,new_card,anchored,3,creek/march/IMG_9998.JPG,creek/march/IMG_0001.JPG,2019-03-01 10:00:00,2019-03-01 10:00:00,2019-03-03 08:00:00,2019-03-03 08:00:00,2,0,2
      creek,march,2,clock_went_back,unanchored,2,creek/march/IMG_0002.JPG,creek/march/IMG_0003.JPG,2019-03-03 08:00:00,2019-03-05 10:00:00,2019-03-07 08:00:00,2019-03-09 10:00:00,,,2

      """
    expect read_file("tables/nights.csv") == """
      camera,night,stretch
      creek,2019-03-01,1
      creek,2019-03-02,1
      creek,2019-03-05,2
      creek,2019-03-06,2

      """
    expect read_file("tables/problems.csv") == "kind,path,log_line,detail\n"
  })
}

test "a contradiction is listed, and the exit code says so" with scenarios {
  with_survey(() => {
    write_file("log.csv", "{log}\ncreek,march,1,2019-03-03 08:06")
    outcome = run_command(command)
    expect outcome.exit_code == 1
    expect outcome.stderr == "trailclock: 2 problems to look at, in problems.csv\n"
    expect rows("problems") == [
      `contradiction,creek/march,2,"set aside, as it contradicts line 4 by 00:06:00"`,
      `contradiction,creek/march,4,"set aside, as it contradicts line 2 by 00:06:00"`,
    ]
    expect rows("pictures")[0].ends_with(",1,disputed,,,2019-03-03 12:00:00")
    expect rows("nights") == []
  })
}

test "the options set the tolerance, the longest gap and the night" with scenarios {
  with_survey(() => {
    expect run_command("cards log.csv -o a --dusk 09:00 --dawn 09:00").stdout.contains(" 0 nights")
    expect run_command("cards log.csv -o b --max-gap 1").stdout.contains(" 4 stretches")
    write_file("log.csv", "{log}\ncreek,march,1,2019-03-03 08:06")
    expect run_command("cards log.csv -o c --tolerance 6m").exit_code == 0
  })
}

test "a name that could run in a spreadsheet is marked as text" with scenarios {
  with_survey(() => {
    write_file("cards/=cmd/a/IMG_0001.JPG", jpeg("2019-03-01 09:00"))
    expect run_command(command).exit_code == 0
    expect rows("pictures")[0].starts_with(`"'=cmd","a","'=cmd/a/IMG_0001.JPG",`)
  })
}

test "input that can't be used stops the run before anything is saved" with scenarios {
  with_survey(() => {
    expect run_command("x log.csv -o tables") == stopped(2, `"x": no such file or folder`)
    expect run_command("cards x -o tables") == stopped(2, `"x": no such file or folder`)
    expect run_command("cards/creek log.csv -o tables")
      == stopped(2, "cards/creek has no folders of the form CAMERA/CARD")
    for option in ["--max-gap 0", "--tolerance -1s", "--dawn 19:00", "--dusk 25:00"] {
      expect run_command("{command} {option}").exit_code == 2
    }

    write_file("log.csv", "camera,card,picture")
    expect run_command(command)
      == stopped(2, "log.csv: the first row needs exactly one column named time")
    expect read_file("tables/pictures.csv") is none
  })
}

test "a second run replaces the first one's tables" with scenarios {
  with_survey(() => {
    expect run_command(command).exit_code == 0
    expect run_command("{command} --dusk 09:00 --dawn 09:00").exit_code == 0
    expect rows("nights") == []
  })
}

test "the tables never replace anything else" with scenarios {
  with_survey(() => {
    write_file("mine/thesis.txt", "years of work")
    write_file("logs/nights.csv", log)
    expect run_command("cards log.csv -o mine")
      == stopped(2, "won't save in mine, as it holds thesis.txt, which isn't one of the tables")
    expect run_command("cards logs/nights.csv -o logs")
      == stopped(2, "won't save in logs, as it holds the log")
    for out in ["cards", "cards/creek/tables"] {
      expect run_command("cards log.csv -o {out}")
        == stopped(2, "won't save in {out}, as it is among the cards")
    }

    expect run_command("cards log.csv -o log.csv").exit_code == 2
    expect read_file("mine/thesis.txt") == "years of work"
    expect read_file("logs/nights.csv") == log and read_file("log.csv") == log
  })
}

test "whatever fails, the tables are all old or all new" with scenarios {
  with_survey(() => {
    expect run_command("{command} --dusk 09:00").exit_code == 0
    check_all_or_nothing(command)
  })
}

test "two runs at once act as if one ran after the other" with scenarios {
  with_survey(() => check_concurrent(command, "{command} --dusk 09:00", busy: ["busy"]))
}

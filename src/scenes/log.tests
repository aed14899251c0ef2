// Reading the log, and reporting the lines that can't be used.
import server/scenarios { run_command, write_file }
import ../main { on_machine }
import ./helpers {
  Medium, brief, column, command, corrections, days, first_card, put_files, put_log, put_shots,
  surveyed, two_videos, with_survey, with_videos,
}

// Surveys one picture with no clock, and a log in which these are the remarks on `in` and `out`.
fn expect_remarks(on_in: Str, on_out: Str, problems: Int, then: fn()) {
  visits = "camera,card,picture,time,remark\n"
    + "a,c1,in,2026-03-01 10:00,{on_in}\na,c1,out,2026-03-09 10:00,{on_out}\n"
  on_machine(() => {
    write_file("log.csv", visits)
    write_file("cards/a/c1/IMG_0001.JPG", "picture 1\n")
    expect run_command(command)
      == surveyed("a: 1 picture in 0 stretches, 0 corrected, 0 nights worked", problems)
    then()
  })
}

table Remark | cell: Str {
  blank      | ""
  ditto      | `"`
  word       | "rain"
  two_lines  | "\"rain\na fox, too\""
}

type Remarks = List<(Bool, Remark)> where 1 <= it.size <= 6
type Dialect = commas | semicolons | windows

test "a log may have tabs and any order of columns, and names may begin with a date"
    with scenarios {
  visits = "Time\tWho\tPicture\tCard\tCamera\n"
    + "2026-01-05 10:00\tJo, Al\t9\tc10\ta\n2025-12-30 10:00\tJo\t7\tc9\ta\n"
  on_machine(() => {
    write_file("log.csv", visits)
    put_files("a/c9", [("12300007.AVI", "2025-12-30"), ("01020008.AVI", "01-02")])
    put_files("a/c10", [("01050009.AVI", "01-05"), ("01070010.AVI", "01-07")])
    expect run_command(with_videos)
      == surveyed("a: 0 pictures and 4 videos in 2 stretches, 4 corrected, 5 nights worked", 0)
    expect brief("pictures", [1, 3]) == ["c9,7", "c9,8", "c10,9", "c10,10"]
    expect column("nights", 1) == ["2025-12-30", "2025-12-31", "2026-01-01"] + days("01", 5, 6)
  })
}

test "remarks in another encoding don't spoil the log" with scenarios {
  with_survey(() => {
    lines = "camera,card,picture,time,who\ncreek,march,9998,2019-03-01 10:00,Ren"
    write_file("log.csv", concat([lines, [0xE9]]))
    expect run_command(command).exit_code == 0
    expect column("pictures", 7)[0] == "2019-03-01 10:00:00"
  })
}

test "remarks on several lines may hold another separator" with scenarios {
  (separator, other) = each((",", ";"), (";", ","))
  medium = each(Medium.all)
  cells = "camera,card,picture,time,notes\na,c1,1,2026-03-01 10:00,".replace(",", separator)
  visit = "{cells}\"Jo{other} dry\nnew batteries{other} lens wiped\nfox{other} deer\"\n"
  on_machine(() => {
    write_file("log.csv", visit)
    put_shots("a/c1", first_card, medium)
    expect medium.run()
      == surveyed("a: {medium.count(3)} in 1 stretch, 3 corrected, 4 nights worked", 0)
    expect column("nights", 1) == days("03", 1, 4)
  })
}

test "lines for unknown cameras are reported first, and the rest in the log's order"
    with scenarios {
  on_machine(() => {
    put_shots("a/c1/100MEDIA", [(1, "03-01")], :videos)
    put_shots("a/c1/101MEDIA", [(1, "03-03")], :videos)
    put_log([
      ("a,c1,1", "03-01"),
      ("a,c9,in", "03-01"),
      ("b,c1,out", "03-09"),
      ("a,c1,101MEDIA/IMG_0001.AVI", "03-03"),
    ])
    expect run_command(with_videos) == two_videos(2, 2, 3)
    expect brief("problems", [0, 2]) == ["unmatched,4", "unmatched,2", "unmatched,3"]
    expect brief("stretches", [12]) == ["5"]
  })
}

// The simulated clock starts just after 09:00 UTC on this day.
test "a visit isn't in the future if it's already that time somewhere" with scenarios {
  with_survey(() => {
    header = "camera,card,picture,time"
    write_file("log.csv", "{header}\ncreek,march,out,2027-03-01 23:00")
    expect run_command(command).exit_code == 0
    write_file("log.csv", "{header}\ncreek,march,out,2027-03-01 23:30")
    expect run_command(command).exit_code == 1
    expect column("problems", 0) == ["bad_log_line"]
  })
}

test "ditto marks that swallow a log line are reported" with scenarios {
  expect_remarks(`"`, `"`, 2, () => {
    expect brief("problems", [0, 2]).sorted() == ["bad_log_line,2", "no_clock,"]
    expect corrections() == ["no_clock,,03-01,"]
  })
}

test "a true remark on two lines isn't reported" with scenarios {
  expect_remarks("\"rain\na fox, too\"", "", 1, () => {
    expect corrections() == ["no_clock,,03-01,03-09"]
  })
}

// Each line names a card that isn't there, so it's unmatched just if it's read.
test "a log line is read, or the row that swallowed it is reported once" (
  heading: Remark,
  remarks: Remarks,
  dialect: Dialect,
) with scenarios {
  separator = if dialect is :semicolons { ";" } else { "," }
  var text = "camera,card,picture,time,".replace(",", separator) + heading.cell
  var open_row: Int? = if heading is :ditto { 1 } else { none }, expected = List<Text>()
  for (is_first, remark) in remarks {
    line = text.count("\n") + 2
    text.add(
      "\n{if is_first { "a" } else { "old oak" }},c9,in,2026-03-01 10:00,".replace(",", separator)
    )
    if open_row is none {
      text.add(remark.cell)
      expected.push("unmatched,{line}")
      if remark is :ditto { open_row = line }
    } else if remark is :ditto {
      text.add(remark.cell)
      expected.push("bad_log_line,{open_row else 0}")
      open_row = none
    }
  }

  if dialect is :windows { text = text.replace("\n", "\r\n") }
  on_machine(() => {
    write_file("log.csv", text)
    for camera in ["a", "old oak"] { write_file("cards/{camera}/c1/.keep", "") }
    exit_code = run_command(command).exit_code

    // A quote that's never closed stops the run.
    expect exit_code == if open_row is none { 1 } else { 2 }
    if open_row is none {
      expect brief("problems", [0, 2]).sorted() == expected.sorted()
    }
  })
}

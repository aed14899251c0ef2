// What --out may replace, and what's left if saving fails.
import server/scenarios {
  check_all_or_nothing, check_concurrent, main_host, read_file, run_command, write_file,
}
import ../tables { Table }
import ./helpers { command, log, rows, stopped, with_survey }

// What someone leaves in place of an earlier run's table.
type Change = untouched | column_first | column_last | another_table | notes(Text)

test "a second run replaces the first one's tables" with scenarios {
  with_survey(() => {
    expect run_command(command).exit_code == 0
    expect run_command("{command} --dusk 09:00 --dawn 09:00").exit_code == 0
    expect rows("nights") == []
  })
}

test "the tables never replace anything else" with scenarios {
  with_survey(() => {
    write_file("mine/thesis.txt", "years of work")
    write_file("logs/nights.csv", log)
    expect run_command("cards log.csv -o mine")
      == stopped(2, "won't save in mine, as it holds thesis.txt, which isn't one of the tables")
    expect run_command("cards logs/nights.csv -o logs")
      == stopped(2, "won't save in logs, as it holds the log")
    for out in ["cards", "cards/creek/tables"] {
      expect run_command("cards log.csv -o {out}")
        == stopped(2, "won't save in {out}, as it is among the cards")
    }

    expect run_command("cards log.csv -o log.csv").exit_code == 2
    expect read_file("mine/thesis.txt") == "years of work"
    expect read_file("logs/nights.csv") == log and read_file("log.csv") == log
  })
}

test "a folder that's named like a table is never replaced" with scenarios {
  with_survey(() => {
    write_file("tables/nights.csv/thesis.txt", "years of work")
    expect run_command(command)
      == stopped(2, "won't save in tables, as it holds nights.csv, which isn't one of the tables")
    expect read_file("tables/nights.csv/thesis.txt") == "years of work"
  })
}

test "a file of one's own that's named like a table is never replaced" with scenarios {
  with_survey(() => {
    write_file("tables/nights.csv", "night,moon\n2019-03-01,full\n")
    expect run_command(command) == stopped(
      2,
      "won't save in tables, as it holds nights.csv, which lacks that table's headings",
    )
    expect read_file("tables/nights.csv") == "night,moon\n2019-03-01,full\n"
  })
}

test "a table is replaced just if it still has its headings" (table: Table, change: Change)
    with scenarios {
  with_survey(() => {
    expect run_command(command).exit_code == 0
    path: Text = "tables/{table.file_name}"
    saved = read_file(path) else panic("the table was saved")
    other = if table is :nights { "pictures" } else { "nights" }
    left: Text = match change {
      :untouched => saved
      :column_first => saved.lines().map(line => "fox,{line}\n").join("")
      :column_last => saved.lines().map(line => "{line},fox\n").join("")
      :another_table => read_file("tables/{other}.csv") else panic("the table was saved")
      :notes(text) => text
    }

    write_file(path, left)
    expect run_command(command).exit_code == if change is :untouched { 0 } else { 2 }
    expect read_file(path) == left
  })
}

test "a full disk exits with 3, and leaves the old tables" with scenarios {
  with_survey(() => {
    expect run_command(command).exit_code == 0
    before = rows("nights")
    main_host().edit_disk(disk => { disk.free_bytes = 0 })
    expect run_command("{command} --dusk 09:00 --dawn 09:00").exit_code == 3
    expect rows("nights") == before
  })
}

test "whatever fails, the tables are all old or all new" with scenarios {
  with_survey(() => {
    expect run_command("{command} --dusk 09:00").exit_code == 0
    check_all_or_nothing(command)
  })
}

test "two runs at once act as if one ran after the other" with scenarios {
  with_survey(() => check_concurrent(command, "{command} --dusk 09:00", busy: ["busy"]))
}

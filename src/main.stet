// trailclock CARDS LOG --out FOLDER
import cli
import file_trees
import io
import system
import time
import ./cards
import ./local_time { Zone }
import ./nights { Night }
import ./problems { Problem }
import ./survey
import ./tables { Report, Table }
import ./timeline { Limits }
import ./visits
import ./wall_time

// Recovers the true times of trail camera pictures, and the nights that each camera worked.
data Options {
  cards: cli.File,  // the copied cards, as CARDS/CAMERA/CARD/
  log: cli.File,  // the service visits, as CSV with the columns camera, card, picture and time
  out: cli.File,  // the folder for the tables
  videos: Bool,  // take MP4, MOV and AVI files for pictures too
  zone: Text?,  // read and write local times, with summer time, as in America/New_York
  tolerance: Duration = 5m,  // how far anchors may differ and still agree
  max_gap: Days = 180,  // a clock that steps further ahead than this has been reset
  // when a night begins
  dusk: time.TimeOfDay = time.TimeOfDay.from_ms_since_midnight(18 * 3_600_000),
  // when it ends, on the next day
  dawn: time.TimeOfDay = time.TimeOfDay.from_ms_since_midnight(6 * 3_600_000),
}
  where tolerance >= 0s, "--tolerance can't be negative",
    dawn.ms_since_midnight() <= dusk.ms_since_midnight(),
    "--dawn can't be later in the day than --dusk"

// No two clock readings are further apart than the 10,000 years that Exif can write.
type Days = Int where 1 <= it <= 3_652_425

Options is cli.Cli {
  cards as "CARDS",
  log as "LOG",
  out as "-o --out FOLDER",
  zone as "--zone NAME",
  tolerance as "--tolerance DURATION",
  max_gap as "--max-gap DAYS",
  dusk as "--dusk HH:MM",
  dawn as "--dawn HH:MM"
}

// Without --zone the log may be in any, and none is further ahead of UTC than this.
const max_zone_offset = 14h

table Exit        | code: u8 {
  needs_attention | 1
  bad_input       | 2
  not_saved       | 3
}

// Nothing on disk is changed but by saving the tables, which is one step.
claim never uses files except [files.read, save]

type Failure { exit: Exit, message: Text }

fn find_zone(name: Text?) -> Zone {
  given = name else return Zone {}
  Zone.named(given) else fail Failure {
    exit: :bad_input,
    message: "there's no time zone named {given}, so give one such as America/New_York",
  }
}

fn read_log(log: cli.File, zone: Zone, edit problems: List<Problem>) -> visits.Log {
  bytes = io.reader(log.path()).read_all() catch e {
    fail Failure { exit: :bad_input, message: "{e}" }
  }

  latest = if zone.rules is none { Clock.now() + max_zone_offset } else { Clock.now() }

  // A spreadsheet may save a column of remarks in some other encoding.
  visits.parse(bytes.utf8_lossy(), latest.seconds(), edit problems, zone) catch e {
    fail Failure { exit: :bad_input, message: "{log.text()}: {e}" }
  }
}

fn make_report(options: Options) -> Report {
  limits = Limits {
    max_gap: options.max_gap * wall_time.seconds_per_day,
    tolerance: options.tolerance.seconds(),
  }

  zone = find_zone(options.zone)
  night = Night {
    dusk: wall_time.since_midnight(options.dusk),
    dawn: wall_time.since_midnight(options.dawn),
  }

  var problems = List<Problem>()
  log = read_log(options.log, zone, edit problems)
  cameras = cards.scan(
    io.Folder.open_to_read(options.cards.path()),
    limits.max_gap,
    edit problems,
    with_videos: options.videos,
  ) catch e {
    fail Failure { exit: :bad_input, message: "{e}" }
  }

  if cameras.all(camera => camera.cards.is_empty()) {
    fail Failure {
      exit: :bad_input,
      message: "{options.cards.text()} has no folders of the form CAMERA/CARD",
    }
  }

  problems.append(log.swallowing_rows(cameras.map(camera => camera.name)))
  findings = survey.examine_all(cameras, log.visits, limits, edit problems)
  Report { cameras: findings, problems, night, zone, with_videos: options.videos }
}

fn begins_with(file: Path, text: Str) -> Bool {
  io.open(file).read_exact(0, text.size) is some(start) and start == text.bytes
}

// Saving replaces the whole folder, so it may hold nothing but an earlier run's tables.
fn why_not_replaceable(options: Options) -> Text? {
  out = options.out.path()
  if io.is_within(out, options.cards.path()) { return "is among the cards" }
  if not io.exists(out) { return none }
  log = io.stat(options.log.path())
  for entry in io.list(out) {
    if log is some(stat) and stat.is_same_file(entry.stat) { return "holds the log" }
    table = Table.all.first_where(
      known => entry.stat.kind is :file and known.file_name == entry.name
    ) else return "holds {entry.name}, which isn't one of the tables"
    if not begins_with("{out}/{entry.name}", table.first_line()) {
      return "holds {entry.name}, which lacks that table's headings"
    }
  }

  none
}

fn check_destination(options: Options) {
  claim if succeeds { why_not_replaceable returned none }

  refusal = why_not_replaceable(options) catch e {
    fail Failure { exit: :bad_input, message: "{e}" }
  }

  if refusal is some(reason) {
    fail Failure { exit: :bad_input, message: "won't save in {options.out.text()}, as it {reason}" }
  }
}

// The tables are written in a private folder, synced, and then swapped into place in one step.
fn save(report: Report, out: Path) {
  claim never uses files except [file_trees.save_tree_with, file_trees.TreeWriter.add_file]
  claim file_trees.save_tree_with.calls.size <= 1

  options = system.TreeOptions {
    max_total_bytes: Size.largest(),
    mode: 0o666,
    replace_target: true,
  }

  file_trees.save_tree_with(out, options, tree => {
    for table in Table.all {
      tree.add_file(table.file_name, fill: add => report.write(table, add))
    }
  }) catch e {
    fail Failure { exit: :not_saved, message: "{e.detail()}" }
  }
}

fn run(options: Options) {
  // The tables are saved once, from a finished survey, where they were just found to be welcome.
  claim save.calls.size <= 1
  claim before save(_, _) {
    after make_report(_) returned _ { check_destination returned _ } and make_report returned _
  }

  // All is well only if they were saved, and list nothing to look at.
  claim if succeeds {
    any save(report, _) returned _ {
      every problem in report.problems { not problem.kind.needs_attention }
    }
  }

  check_destination(options)
  report = make_report(options)
  check_destination(options)  // Someone may have put a file there during a long walk.
  save(report, options.out.path())
  io.with_stdout(add => add(report.summary())) catch e {
    fail Failure { exit: :not_saved, message: "the summary was lost: {e}" }
  }

  count = report.problems.count(problem => problem.kind.needs_attention)
  if count > 0 {
    message = "{count.with_noun("problem", "problems")} to look at, in {Table.problems.file_name}"
    fail Failure { exit: :needs_attention, message }
  }
}

fn main() -> u8 {
  claim if result == 0 { run never failed }

  options = cli.read<Options>("trailclock") catch e { return cli.report(e) }
  run(options) catch failure {
    return io.report(failure.exit.code, "trailclock: {system.unquoted_line(failure.message)}")
  }

  0
}

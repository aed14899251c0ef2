// What the scenes share. A scene runs the real main on a simulated machine: it writes the cards and
// the log, runs a command, and reads the tables.
import server/scenarios { CommandResult, read_file, run_command, write_file }
import ../main { on_machine }
import ../samples { avi, jpeg, jpeg_by, mp4 }

pub const command = "cards log.csv --out tables"

pub const with_videos = "cards log.csv --out tables --videos"

pub const log = """
  camera,card,picture,time
  creek,march,IMG_9998.JPG,2019-03-01 10:00
  creek,march,out,2019-03-09 10:00
  """

// The counter wraps, and then the batteries fail.
pub fn with_survey(scene: fn()) {
  on_machine(() => {
    write_file("log.csv", log)
    write_file("cards/creek/march/IMG_9998.JPG", jpeg("2019-03-01 09:00"))
    write_file("cards/creek/march/IMG_9999.JPG", jpeg("2019-03-02 02:30:15"))
    write_file("cards/creek/march/IMG_0001.JPG", jpeg("2019-03-03 07:00"))
    write_file("cards/creek/march/IMG_0002.JPG", jpeg("2000-01-01 00:00"))
    write_file("cards/creek/march/IMG_0003.JPG", jpeg("2000-01-05 00:00"))
    scene()
  })
}

// A time with no year is in 2026, and one with no hour is at 10:00.
pub fn in_full(time: Str) -> Text {
  dated = if time[2] == '-' { "2026-{time}" } else { "{time}" }
  if dated.has(' ') { dated } else { "{dated} 10:00" }
}

pub fn march(day: Int) -> Text { "2026-03-{day.zero_pad(2)}" }

pub fn days(month: Str, first: Int, last: Int) -> List<Text> {
  List.filled_by(last - first + 1, index => "2026-{month}-{(first + index).zero_pad(2)}")
}

// The path of a picture below the card a/c1.
pub fn file(folder: Str, counter: Int) -> Text { "a/c1/{folder}/IMG_{counter.zero_pad(4)}.JPG" }

pub const first_card = [(1, "03-01"), (2, "03-02"), (3, "03-05")]
pub const second_card = [(4, "04-01"), (5, "04-02"), (6, "04-05")]

// Each file is a path below the folder, and its clock. Its extension gives its format.
pub fn put_files(folder: Str, files: [(Str, Str)], make: Str? = none) {
  for (path, clock) in files {
    time = in_full(clock)
    contents = match (path.last_bytes(3), make) {
      ("AVI", _) => avi(time, path)
      ("MP4", _) => mp4(time, path)
      (_, some(name)) => jpeg_by("{name}\u{0}", time)
      (_, none) => jpeg(time, path)
    }

    write_file("cards/{folder}/{path}", contents)
  }
}

// A camera that takes only stills, or only videos.
pub table Medium | extension: Str {
  stills         | "JPG"
  videos         | "AVI"
}

// Each shot is a counter and its clock.
pub fn put_shots(folder: Str, shots: [(Int, Str)], medium: Medium = :stills, make: Str? = none) {
  for (counter, clock) in shots {
    put_files(folder, [("IMG_{counter.zero_pad(4)}.{medium.extension}", clock)], make)
  }
}

// Each line is its first three cells, and its time.
pub fn put_log(lines: [(Str, Str)]) {
  text = lines.map(((cells, time)) => "{cells},{in_full(time)}\n").join("")
  write_file("log.csv", "camera,card,picture,time\n{text}")
}

pub fn Medium.run(self) -> CommandResult {
  run_command(if self is :stills { command } else { with_videos })
}

// How the summary counts this many of the camera's pictures.
pub fn Medium.count(self, count: Int) -> Text {
  if self is :stills { "{count} pictures" } else { "0 pictures and {count} videos" }
}

pub fn stopped(exit_code: u8, message: Str) -> CommandResult {
  CommandResult { exit_code, stderr: "trailclock: {message}\n" }
}

// What a run gives that has this summary and this many problems to look at.
pub fn surveyed(summary: Str, problems: Int) -> CommandResult {
  if problems == 0 { return CommandResult { stdout: "{summary}\n" } }
  count = problems.with_noun("problem", "problems")
  CommandResult { ..stopped(1, "{count} to look at, in problems.csv"), stdout: "{summary}\n" }
}

pub fn two_videos(corrected: Int, nights: Int, problems: Int) -> CommandResult {
  worked = nights.with_noun("night", "nights")
  surveyed(
    "a: 0 pictures and 2 videos in 1 stretch, {corrected} corrected, {worked} worked",
    problems,
  )
}

pub fn rows(table: Str) -> List<Text> {
  text = read_file("tables/{table}.csv") else panic("the table was saved")
  text.lines()[1..].map(line => "{line}")
}

pub fn column(table: Str, index: Int) -> List<Text> {
  rows(table).map(row => "{row.split(',').list()[index]}")
}

// These cells of each row, with each of 2026's mornings cut down to its day.
pub fn brief(table: Str, indexes: [Int]) -> List<Text> {
  rows(table).map(row => {
    cells = row.split(',').list()
    indexes.map(index => "{cells[index].trim_prefix("2026-").trim_suffix(" 10:00:00")}").join(",")
  })
}

// Each picture's status, corrected time and range.
pub fn corrections() -> List<Text> { brief("pictures", [6, 7, 8, 9]) }

// These three give whole rows of problems.csv.
pub fn step_back(from: Str, to: Str) -> Text {
  "doubtful_order,a/c1,,\"the clock steps back from a/c1/{from} to a/c1/{to}, "
    + "so check that they're in order\""
}

pub fn out_of_step(path: Str, card: Str = "a/c1") -> Text {
  "video_clock,{card},,\"{card}/{path} is out of step with the stills, so no video's clock is used\""
}

pub fn copies_of(listed: Str, copied: Str) -> Text {
  "copies,{copied},,\"left out 1 copy on this card, beginning with this one of {listed}\""
}

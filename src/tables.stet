// Writes the findings as CSV tables. They're opened in spreadsheets, so a cell that could run as a
// formula is marked as text.
import csv
import printf
import ./local_time { Instant, Zone }
import ./nights { Night }
import ./problems { Problem }
import ./survey { Findings, Stretch }
import ./wall_time

pub table Table | file_name: Str {
  pictures      | "pictures.csv"
  stretches     | "stretches.csv"
  nights        | "nights.csv"
  problems      | "problems.csv"
}

pub data Report {
  cameras: List<Findings>,
  problems: List<Problem>,
  night: Night,
  zone: Zone,  // that of the nights, the corrected times and the ranges
  with_videos: Bool = false,
}

// Passes the table to `add`, a row at a time.
pub fn Report.write<E>(self, table: Table, add: fn([u8]) fails E) {
  var writer = csv.Writer.for_people(',', line_ending: :lf)
  add(table.first_line())
  @each_row(table, cells => {
    writer.write_row(cells)
    add(writer.take_text())
  })
}

pub fn Table.first_line(self) -> Text { "{header(self)}\n" }

fn header(table: Table) -> Text {
  match table {
    :pictures => "camera,card,file,counter,camera_time,stretch,status,corrected,earliest,latest"
    :stretches => "camera,card,stretch,began_with,status,pictures,first_file,last_file,"
      + "start_earliest,start_latest,end_earliest,end_latest,log_lines,off_by_seconds,nights"
    :nights => "camera,night,stretch"
    :problems => "kind,path,log_line,detail"
  }
}

fn Report.each_row<E>(self, table: Table, add: fn([Text]) fails E) {
  // A disputed stretch has no row among the nights, and every other row is one that's shown.
  claim before night_cells(camera, worked) {
    any findings in @cameras {
      findings.camera == camera
        and survey.shows_night(findings.rows, worked.stretch, worked.day, @night, @zone)
        and not survey.is_disputed(findings.rows, worked.stretch)
    }
  }

  match table {
    :pictures => for findings in @cameras {
      for row in findings.rows { add(picture_cells(findings.camera, row, @zone)) }
    }
    :stretches => for findings in @cameras {
      for stretch in findings.stretches {
        add(stretch_cells(findings.camera, stretch, @night, @zone))
      }
    }
    :nights => for findings in @cameras {
      for worked in findings.nights(@night, @zone) { add(night_cells(findings.camera, worked)) }
    }
    :problems => for problem in @problems {
      add([problem.kind.name, problem.path, number_cell(problem.log_line), problem.detail])
    }
  }
}

// The cell has the local time, and is empty just if there's none.
spec fn shows_time(cell: Text, at: Instant?, zone: Zone) -> Bool {
  if at is some(known) { cell != "" and cell == zone.format(known) } else { cell == "" }
}

fn time_cell(at: Instant?, zone: Zone) -> Text {
  claim shows_time(result, at, zone)

  at.map(known => zone.format(known)) else ""
}

fn number_cell(number: Int?) -> Text { number.map(known => "{known}") else "" }

fn picture_cells(camera: Str, row: survey.Row, zone: Zone) -> List<Text> {
  proved require survey.fits_status(row)
  claim result is [_, card, file, _, camera_time, _, status, _, earliest, latest]
    and card == row.shot.card
    and file == row.shot.picture.path
    and status == row.status.name
    and shows_time(camera_time, row.shot.picture.clock, Zone {})
    and shows_time(earliest, row.window.earliest, zone)
    and shows_time(latest, row.window.latest, zone)

  // Only an anchored picture has a corrected time, and then that's the whole of its range.
  claim result is [_, _, _, _, _, _, _, corrected, earliest, latest]
    and if row.status is :anchored {
      corrected != "" and corrected == earliest and corrected == latest
    } else {
      corrected == ""
    }

  picture = row.shot.picture
  [
    camera,
    row.shot.card,
    picture.path,
    "{picture.counter}",
    time_cell(picture.clock, Zone {}),  // as recorded
    number_cell(row.stretch),
    row.status.name,
    time_cell(if row.status is :anchored { row.window.earliest } else { none }, zone),
    time_cell(row.window.earliest, zone),
    time_cell(row.window.latest, zone),
  ]
}

fn stretch_cells(camera: Str, stretch: Stretch, night: Night, zone: Zone) -> List<Text> {
  claim result is [
    _,
    _,
    _,
    _,
    status,
    _,
    _,
    _,
    start_earliest,
    start_latest,
    end_earliest,
    end_latest,
    _,
    _,
    nights,
  ]
    and status == stretch.first.status.name
    and shows_time(start_earliest, stretch.first.window.earliest, zone)
    and shows_time(start_latest, stretch.first.window.latest, zone)
    and shows_time(end_earliest, stretch.last.window.earliest, zone)
    and shows_time(end_latest, stretch.last.window.latest, zone)
    and if stretch.first.status is :disputed { nights == "0" }

  [
    camera,
    stretch.first.shot.card,
    "{stretch.number}",
    stretch.cause.name,
    stretch.first.status.name,
    "{stretch.picture_count}",
    stretch.first.shot.picture.path,
    stretch.last.shot.picture.path,
    time_cell(stretch.first.window.earliest, zone),
    time_cell(stretch.first.window.latest, zone),
    time_cell(stretch.last.window.earliest, zone),
    time_cell(stretch.last.window.latest, zone),
    stretch.log_lines.map(line => "{line}").join(" "),
    number_cell(stretch.off_by),
    "{stretch.nights(night, zone).size}",
  ]
}

fn night_cells(camera: Str, worked: survey.Worked) -> List<Text> {
  claim result is [_, day, stretch]
    and day == wall_time.format_day(worked.day)
    and stretch == "{worked.stretch}"

  [camera, wall_time.format_day(worked.day), "{worked.stretch}"]
}

// A line for each camera.
pub fn Report.summary(self) -> Text {
  var summary = ""
  for findings in @cameras {
    videos = findings.rows.count(row => row.shot.picture.is_video)
    var pictures = (findings.rows.size - videos).with_noun("picture", "pictures")
    if @with_videos { pictures.add(" and {videos.with_noun("video", "videos")}") }
    stretches = findings.stretches.size.with_noun("stretch", "stretches")
    corrected = findings.rows.count(row => row.status is :anchored)
    nights = findings.stretches
      .sum(stretch => stretch.nights(@night, @zone).size)
      .with_noun("night", "nights")
    name = printf.replace_control_chars(findings.camera)
    summary.add("{name}: {pictures} in {stretches}, {corrected} corrected, {nights} worked\n")
  }

  summary
}

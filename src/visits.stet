// Reads the volunteers' log of service visits, which is a CSV file.
import csv
import ./local_time { Instant, Zone }
import ./problems { Problem }
import ./wall_time

pub type Event =
  | test_shot(picture: Text)
  | card_in   // The card went into the camera, so none of its pictures is earlier.
  | card_out  // The card came out, so none is later.

pub data Visit { line: Int, camera: Text, card: Text, event: Event, at: Instant }

pub fn Visit.card_path(self) -> Text { "{@camera}/{@card}" }

// A row that begins on this line, and the lines that its cells go on for.
pub data LongRow { line: Int, later_lines: List<Text> }

pub data Log { visits: List<Visit>, long_rows: List<LongRow>, separator: csv.Separator }

table Column {
  camera
  card
  picture
  time
}

pub data BadHeader { column: Text }

BadHeader is Shown {
  fn text(self) -> LogLine { "the first row needs exactly one column named {@column}" }
}

type BadLine { reason: Text }

// A line that can't be used is added to `problems`. No visit can be later than `latest`.
pub fn parse(
  text: Str,
  latest: Instant,
  edit problems: List<Problem>,
  zone: Zone = Zone {},
) -> Log {
  separator = find_separator(text)
  var reader = csv.reader(text, separator)
  header = read_header(edit reader)
  places = Column.all.map(column => find_column(header, column))
  var visits = List<Visit>(), long_rows = List<LongRow>()
  if long_row(reader) is some(row) { long_rows.push(row) }
  while reader.next() {
    if long_row(reader) is some(row) { long_rows.push(row) }
    if reader.row.all(cell => cell.is_blank()) { continue }

    // A spreadsheet may leave off a row's empty last cells.
    cells = places.map(place => "{(reader.row.get(place) else "").trim()}")
    visit = parse_line(reader.line, cells, latest, zone) catch e {
      problems.push(Problem { kind: :bad_log_line, log_line: reader.line, detail: e.reason })
      continue
    }

    visits.push(visit)
  }

  Log { visits, long_rows, separator }
}

// The heading row decides, since remarks can hold any separator. The later rows only settle a tie.
fn find_separator(text: Str) -> csv.Separator {
  separators: List<csv.Separator> = [csv.guess_separator(text), ',', ';', '\t', '|']
  most = separators.map(separator => count_columns(text, separator)).max()
  best = separators.filter(separator => count_columns(text, separator) == most)
  best.first_where(separator => is_valid(text, separator)) else best[0]
}

// How many of the columns the heading row has, if it's split at this separator.
fn count_columns(text: Str, separator: csv.Separator) -> Int {
  var reader = csv.reader(text, separator)
  header = read_header(edit reader) catch csv.ParseError(_) { return 0 }
  Column.all.count(column => header.count(name => name == column.name) == 1)
}

fn is_valid(text: Str, separator: csv.Separator) -> Bool {
  var reader = csv.reader(text, separator)
  while (reader.next() catch csv.ParseError(_) { return false }) {}
  true
}

fn read_header(edit reader: csv.Reader) -> List<Text> {
  if reader.next() { reader.row.map(name => name.trim().lower_ascii()) } else { [] }
}

fn long_row(reader: csv.Reader) -> LongRow? {
  later_lines =
    reader.row.flat_map(cell => (cell.cut('\n').1 else "").lines().map(line => "{line}"))
  if later_lines.is_empty() { none } else { LongRow { line: reader.line, later_lines } }
}

// Two ditto marks read as one quoted cell, which swallows the lines from the first to the second.
// This reports each row that seems to have done that. `cameras` are the names of those surveyed.
pub fn Log.swallowing_rows(self, cameras: [Text]) -> List<Problem> {
  @long_rows.filter_map(row => {
    camera = try cameras.first_where(
      name => row.later_lines.any(line => begins_with_cell(line, name, @separator))
    )
    detail = "a cell spans lines, and a later one begins with the camera {camera}, "
      + "so ditto marks may have swallowed a line of the log"
    Problem { kind: :bad_log_line, log_line: row.line, detail }
  })
}

// Spaces around the cell don't count, as in any line of the log.
fn begins_with_cell(line: Str, cell: Str, separator: csv.Separator) -> Bool {
  rest = line.trim_start().strip_prefix(cell) else return false
  rest.trim_chars(" ").get(0) is some(next) and (next == ',' or next == separator)
}

fn find_column(header: [Text], column: Column) -> Int {
  if header.count(name => name == column.name) == 1 and header.find(column.name) is some(place) {
    return place
  }

  fail BadHeader { column: column.name }
}

// The cells are in the order of Column.
fn parse_line(line: Int, cells: [Text], latest: Instant, zone: Zone) -> Visit {
  claim if succeeds { result.at <= latest }

  for column in Column.all {
    if cells[Int(column)].is_empty() { fail BadLine { reason: "it has no {column.name}" } }
  }

  [camera, card, picture, time] = cells else panic("there's a cell for each column")
  at = parse_time(time, zone)
  if at > latest { fail BadLine { reason: "the time {time} is in the future" } }
  event: Event = match picture.lower_ascii() {
    "in" => :card_in
    "out" => :card_out
    else => :test_shot(picture)
  }

  Visit { line, camera, card, event, at }
}

// Splits "2026-11-01 01:30-05:00" before its offset, which is "" if there's none.
fn split_offset(time: Str) -> (Str, Str) {
  sign = time.bytes.find_last_where(byte => byte is '+' | '-') else time.size
  if sign > wall_time.date_size { (time[..sign], time[sign..]) } else { (time, "") }
}

// A time that the zone has twice is never guessed at. It needs its offset, as the tables write it.
fn parse_time(time: Str, zone: Zone) -> Instant {
  spec is_bare = split_offset(time).1 == ""
  claim if wall_time.parse(split_offset(time).0) is some(local) and local_time.is_ordinary(local) {
    // The zone's clocks really showed that time, so a skipped one is refused.
    (if succeeds { zone.shows(result, local) })
      // A right line is read as the very instant at which it was written, or else not at all.
      and (if succeeds and is_bare {
        every at: Int {
          if zone.shows(at, local) { result == at }
        }
      })
      // It's read if it can mean just one.
      and every only: Int {
        if is_bare and zone.shows(only, local) and fails {
          any other: Int { other != only and zone.shows(other, local) }
        }
      }
  }

  (written, offset) = split_offset(time)
  local = wall_time.parse(written) else fail malformed(time)
  match zone.instants_of(local) {
    :once(at) => if offset == "" { at } else { fail malformed(time) }
    :skipped(_, _) => fail BadLine {
      reason: "the time {time} is skipped, as the clocks go forward",
    }
    :twice(first, last) => {
      before = local_time.format_offset(local - first)
      after = local_time.format_offset(local - last)
      if offset == before { return first }
      if offset == after { return last }
      fail BadLine {
        reason: "the time {written} comes twice, so write {written}{before} for the first "
          + "or {written}{after} for the second",
      }
    }
  }
}

fn malformed(time: Str) -> BadLine {
  BadLine { reason: "expected a time such as 2026-03-01 09:30, but got {time}" }
}

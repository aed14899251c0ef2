import ./samples { at, zone_named }

fn read_log(text: Str, zone: Zone = Zone {}) -> (List<Visit>, List<Text>) {
  var problems = List<Problem>()
  visits = parse(text, at("2027-01-01 00:00"), edit problems, zone).visits
  (visits, problems.map(problem => "{problem.log_line else 0}: {problem.detail}"))
}

const header = "camera,card,picture,time\n"

test "a line is a test shot, or a card going in or coming out" {
  (visits, problems) = read_log(
    header
      + "creek,a,IN,2026-03-01 09:00\ncreek,a,IMG_1.JPG,2026-03-01 09:01\ncreek,a,out,2026-04-01 10:00"
  )

  expect problems == []
  expect visits.map(visit => visit.event) == [:card_in, :test_shot("IMG_1.JPG"), :card_out]
  expect visits[2]
    == Visit { line: 4, camera: "creek", card: "a", event: :card_out, at: at("2026-04-01 10:00") }
}

test "a spreadsheet's log is read as it's saved" {
  text = "\u{feff}Time; Who; Picture;Card;Camera;;\r\n;;;;;;\r\n\r\n2026-03-01 09:00;\"Ann; Bo\";7; a ;creek\r\n"
  visit = Visit {
    line: 4,
    camera: "creek",
    card: "a",
    event: :test_shot("7"),
    at: at("2026-03-01 09:00"),
  }

  expect read_log(text) == ([visit], [])
}

test "a bad line is reported, and the rest are still read" {
  (visits, problems) = read_log(
    header + "creek,a\ncreek,a,1,1/3/26\ncreek,a,1,2062-03-01 09:00\ncreek,a,1,2026-03-01 09:00\n"
  )

  expect visits.map(visit => visit.line) == [5]
  expect problems == [
    "2: it has no picture",
    "3: expected a time such as 2026-03-01 09:30, but got 1/3/26",
    "4: the time 2062-03-01 09:00 is in the future",
  ]
}

test "a log that isn't a table of the right columns is refused" {
  expect read_log("") fails BadHeader { column: "camera" }
  expect read_log("camera,card,picture\n") fails BadHeader { column: "time" }
  expect read_log("camera,card,picture,time,Time\n") fails BadHeader { column: "time" }
  expect read_log(header + "\"creek,a,1\n") fails csv.ParseError { line: 2, .. }
}

test "a visit may be as late as the limit, and no later" {
  expect read_log(header + "creek,a,1,2027-01-01 00:00:00").1 == []
  expect read_log(header + "creek,a,1,2027-01-01 00:00:01").0 == []
}

// The details of what's reported about a row with these remarks.
fn swallowed_by(remarks: Str) -> List<Text> {
  var problems = List<Problem>()
  log = parse(
    header + "creek,a,in,2026-03-01 09:00,{remarks}",
    at("2027-01-01 00:00"),
    edit problems,
  )
  expect log.visits.size == 1 and problems == []
  log.swallowing_rows(["ford", "creek"]).map(problem => problem.detail)
}

test "a later line of a cell is reported if it begins with a camera's name and a comma" {
  line = each("creek,a,out", "creek,", " creek , a")
  expect swallowed_by("\"rain\nand wind\n{line}\",\"\ncreek,b\"") == [
    "a cell spans lines, and a later one begins with the camera creek, "
      + "so ditto marks may have swallowed a line of the log",
  ]
}

test "no other line of a cell is" {
  remark = each("creek,a\nrain", "\nridge,a", "\ncreeks,a", "\nthe creek,a", "\ncreek", "\ncreek;a")
  expect swallowed_by("\"{remark}\"") == []
}

// The time in UTC of a line that's logged in New York, or why it's refused.
fn in_new_york(time: Str) -> Text {
  (visits, problems) = read_log(header + "creek,a,1,{time}", zone_named("America/New_York"))
  expect visits.size + problems.size == 1
  if visits is [visit] { wall_time.format(visit.at) } else { problems[0] }
}

test "a time in a zone follows summer time, and is refused if it's skipped" {
  expect in_new_york("2026-03-01 10:00") == "2026-03-01 15:00:00"
  expect in_new_york("2026-03-20T11:00") == "2026-03-20 15:00:00"
  expect in_new_york("2026-03-08 02:30")
    == "2: the time 2026-03-08 02:30 is skipped, as the clocks go forward"
}

test "a time that comes twice needs its offset" {
  expect in_new_york("2026-11-01 01:30{each("", "-06:00", "+05:00", "-")}")
    == "2: the time 2026-11-01 01:30 comes twice, so write 2026-11-01 01:30-04:00 for the first "
      + "or 2026-11-01 01:30-05:00 for the second"
  expect in_new_york("2026-11-01 01:30-04:00") == "2026-11-01 05:30:00"
  expect in_new_york("2026-11-01 01:30:15-05:00") == "2026-11-01 06:30:15"
}

test "no other time may have an offset" {
  time = each("2026-03-01 10:00-05:00", "2026-03-01 10:00+00:00", "2026-03-01 10:00-", "é-é-é-é-é")
  refusal = "2: expected a time such as 2026-03-01 09:30, but got {time}"
  expect in_new_york(time) == refusal
  expect read_log(header + "creek,a,1,{time}").1 == [refusal]
}

test "every time of a year reads back as the tables write it" {
  zone = zone_named(each("America/New_York", "Australia/Lord_Howe", "America/Santiago"))
  for instant in at("2026-01-01 00:00")..at("2027-01-01 00:00") by 1800 {
    expect parse_time(zone.format(instant), zone) == instant
  }
}

table Delimiter | text: Str {
  comma         | ","
  semicolon     | ";"
  tab           | "\t"
  bar           | "|"
}

table Ending | text: Str {
  lf         | "\n"
  crlf       | "\r\n"
}

// A remark's lines each have the same words, with one delimiter between them.
type Count = Int where 0 <= it <= 6
data Remark { word: Text, delimiter: Delimiter, words: Count, lines: Count, ending: Ending }
type Remarks = List<Remark> where 1 <= it.size <= 4

fn Remark.text(self) -> Text {
  line = List.filled(@words, @word).join(@delimiter.text)
  List.filled(@lines, line).join(@ending.text)
}

data Sheet { delimiter: Delimiter, ending: Ending, quotes_all: Bool, remarks_at: Place }
type Place = Int where 0 <= it <= 4

fn Sheet.row(self, cells: [Text], remark: Text) -> Text {
  written = (cells[..@remarks_at] + [remark] + cells[@remarks_at..]).map(cell => {
    needs_quotes = ["\"", "\r", "\n", @delimiter.text].any(mark => cell.contains(mark))
    if @quotes_all or needs_quotes { "\"{cell.replace("\"", "\"\"")}\"" } else { cell }
  })

  written.join(@delimiter.text) + @ending.text
}

// The first remark is part of the remarks' heading.
test "a valid log is read the same, whatever its remarks hold" (sheet: Sheet, remarks: Remarks) {
  var text = sheet.row(["camera", "card", "picture", "time"], "notes {remarks[0].text()}")
  var expected = List<Visit>()
  for index, remark in remarks[1..] {
    time = "2026-03-01 09:0{index}"
    line = text.count("\n") + 1
    expected.push(Visit {
      line,
      camera: "creek",
      card: "a",
      event: :test_shot("{index}"),
      at: at(time),
    })

    text.add(sheet.row(["creek", "a", "{index}", time], remark.text()))
  }

  expect read_log(text) == (expected, [])
}

const misleading = "\"Jo; dry\nnew batteries; lens wiped\nfox; deer\""

test "remarks don't change why a log is refused" {
  expect read_log("camera,card,picture,notes\ncreek,a,1,{misleading}") fails BadHeader {
    column: "time",
  }

  expect read_log(
    "camera,card,picture,time,notes\ncreek,a,1,2026-03-01 09:00,{misleading}\n6\" of snow"
  ) fails csv.ParseError { line: 5, .. }
}

test "a heading row that has the columns under two separators is read as the later rows are" {
  heading = "camera,card,picture,time,notes;camera;card;picture;time"
  row = each(
    "creek,a,1,2026-03-01 09:00,{misleading}",
    "{misleading.replace(";", ",")};creek;a;1;2026-03-01 09:00",
    "dry;creek;a;1;2026-03-01 09:00",
  )

  (visits, problems) = read_log("{heading}\n{row}")
  expect visits.map(visit => visit.event) == [:test_shot("1")] and problems == []
}

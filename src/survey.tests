import ./cards { Card }
import ./pictures { Picture }
import ./samples { at }

// A clock of "" is one that couldn't be read.
fn card(name: Str, clocks: [Str]) -> Card {
  pictures = List.filled_by(clocks.size, index => Picture {
    path: "creek/{name}/IMG_{index + 1}.JPG",
    counter: index + 1,
    clock: wall_time.parse(clocks[index]),
  })

  Card { name, pictures }
}

fn examine_creek(cards: [Card], lines: [Str]) -> (Findings, List<Text>) {
  var problems = List<Problem>()
  text = "camera,card,picture,time\n{lines.join("\n")}"
  log = visits.parse(text, at("2027-01-01 00:00"), edit problems).visits
  limits = Limits { max_gap: 180 * 86_400, tolerance: 300 }
  findings = examine_all([Camera { name: "creek", cards }], log, limits, edit problems)
  (findings[0], problems.map(problem => "{problem.log_line else 0}: {problem.detail}"))
}

fn show(time: Int?) -> Text {
  time.map(known => "{wall_time.format(known)[5..16]}") else "?"
}

fn times(findings: Findings) -> List<Text> {
  findings.rows.map(
    row => "{row.status.name} {show(row.window.earliest)} {show(row.window.latest)}"
  )
}

fn night_counts(findings: Findings) -> List<Int> {
  night = Night { dusk: 18 * 3600, dawn: 6 * 3600 }
  findings.stretches.map(stretch => stretch.nights(night, Zone {}).size)
}

test "a stretch after a reset is bounded by the card's coming out" {
  clocks = ["2026-03-01 09:00", "2026-03-05 09:00", "2000-01-01 00:00", "2000-01-11 00:00"]
  (findings, problems) = examine_creek(
    [card("a", clocks)],
    ["creek,a,1,2026-03-01 10:00", "creek,a,out,2026-03-18 10:00"],
  )
  expect problems == []
  expect times(findings) == [
    "anchored 03-01 10:00 03-01 10:00",
    "anchored 03-05 10:00 03-05 10:00",
    "unanchored 03-05 10:00 03-08 10:00",
    "unanchored 03-15 10:00 03-18 10:00",
  ]
  expect findings.stretches.map(stretch => stretch.cause) == [:new_card, :clock_went_back]
  expect night_counts(findings) == [4, 7]
}

test "a picture with no clock lies between its neighbors, and doesn't end their stretch" {
  clocks = ["", "2040-01-01 00:00", "", "2040-01-02 00:00", ""]
  (findings, _) = examine_creek([card("a", clocks)], ["creek,a,2,2026-03-01 10:00"])
  expect times(findings) == [
    "no_clock ? 03-01 10:00",
    "anchored 03-01 10:00 03-01 10:00",
    "no_clock 03-01 10:00 03-02 10:00",
    "anchored 03-02 10:00 03-02 10:00",
    "no_clock 03-02 10:00 ?",
  ]
  expect findings.stretches.map(stretch => stretch.picture_count) == [2]
}

test "contradicting anchors are both reported, and their stretch shows no nights" {
  (findings, problems) = examine_creek(
    [card("a", ["2000-01-01 00:00", "2000-01-11 00:00"])],
    [
      "creek,a,1,2026-03-01 10:00",
      "creek,a,2,2026-03-11 11:00",
      "creek,a,in,2026-03-01 09:00",
      "creek,a,out,2026-03-11 12:00",
    ],
  )

  expect problems == [
    "2: set aside, as it contradicts line 3 by 01:00:00",
    "3: set aside, as it contradicts line 2 by 01:00:00",
  ]
  expect times(findings) == ["disputed 03-01 09:00 03-11 12:00", "disputed 03-01 09:00 03-11 12:00"]
  expect night_counts(findings) == [0]
}

test "a clock that ran a little fast delays the next card, and says by how much" {
  cards = [card("a", ["2026-03-01 10:00", "2026-04-01 10:03"]), card("b", ["2026-04-01 10:01"])]
  (findings, problems) = examine_creek(cards, [
    "creek,a,1,2026-03-01 10:00",
    "creek,a,2,2026-04-01 10:00",
    "creek,b,1,2026-04-01 10:01",
  ])

  expect problems == []
  expect times(findings)[1..]
    == ["anchored 04-01 10:03 04-01 10:03", "anchored 04-01 10:03 04-01 10:03"]
  expect findings.stretches.map(stretch => (stretch.log_lines, stretch.off_by))
    == [([2, 3], 180), ([4], 120)]
}

test "no night is counted across a change of card or a jump of the clock" {
  cards = [card("a", ["2026-03-01 10:00"]), card("b", ["2026-04-01 10:00", "2031-01-01 00:00"])]
  (findings, _) = examine_creek(cards, [
    "creek,a,1,2026-03-01 10:00",
    "creek,b,1,2026-04-01 10:00",
    "creek,b,2,2026-05-01 10:00",
  ])
  expect findings.stretches.map(stretch => stretch.cause) == [:new_card, :new_card, :clock_jumped]
  expect night_counts(findings) == [0, 0, 0]
}

test "a visit to an unknown camera is reported" {
  expect examine_creek([], ["ridge,a,1,2026-03-01 10:00"]).1 == ["2: there's no camera named ridge"]
}

type Days = Int where 0 <= it <= 40

// What the clock does by itself before a picture. A jump is too short to look like a reset.
type Fault = jump(Days) | reset

data Frame { wait: Days, fault: Fault?, is_logged: Bool }
type Frames = List<Frame> where 1 <= it.size <= 4
data Tour { has_in: Bool, frames: Frames, has_out: Bool }
type Tours = List<Tour> where 1 <= it.size <= 4

test "with a true log, only a faulty clock that's trusted makes anything false" (tours: Tours) {
  var now = at("2020-01-01 10:00"), error = 0, cards = List<Card>(), lines = List<Text>()
  var truth = List<Int>(), jumped = List<Int>()
  for number, tour in tours {
    var pictures = List<Picture>()
    if tour.has_in { lines.push("creek,{number},in,{wall_time.format(now)}") }
    for index, frame in tour.frames {
      now += frame.wait * 86_400
      if frame.fault is :reset { error -= 1000 * 86_400 }
      if frame.fault is :jump(days) {
        error += days * 86_400
        if index > 0 and days > 0 { jumped.push(truth.size) }
      }

      truth.push(now)
      path = "creek/{number}/IMG_{index}.JPG"
      pictures.push(Picture { path, counter: index, clock: now + error })
      if frame.is_logged { lines.push("creek,{number},{index},{wall_time.format(now)}") }
    }

    if tour.has_out { lines.push("creek,{number},out,{wall_time.format(now)}") }
    cards.push(Card { name: "{number}", pictures })
  }

  (findings, _) = examine_creek(cards, lines.map(line => line[..]))
  if jumped.any(index => findings.rows[index].status is not :disputed) { return }
  for index, row in findings.rows {
    time = truth[index]
    expect (row.window.earliest else time) <= time <= (row.window.latest else time)
  }

  for worked in findings.nights(Night { dusk: 18 * 3600, dawn: 6 * 3600 }, Zone {}) {
    first = findings.rows.find_where(row => row.stretch == worked.stretch) else panic("it has one")
    last = first + findings.rows.count(row => row.stretch == worked.stretch) - 1
    dusk = worked.day * 86_400 + 18 * 3600
    expect truth[first] <= dusk and dusk + 12 * 3600 <= truth[last]
  }
}

test "a torn stretch's clock counts against its own lines, and against no others" {
  cards = [
    card("a", ["2026-03-01 10:00", "2026-03-12 10:00"]),
    card("b", ["2026-03-01 10:00", "2026-03-30 10:00"]),
    card("c", ["2026-03-10 10:00"]),
  ]

  (_, problems) = examine_creek(cards, [
    "creek,a,1,2026-03-01 10:00",
    "creek,a,2,2026-03-02 10:00",
    "creek,b,1,2026-03-20 10:00",
    "creek,b,2,2026-03-21 10:00",
    "creek,c,1,2026-03-22 10:00",
  ])

  expect problems == [
    "2: set aside, as it contradicts line 3 by 10d 00:00:00 and line 5 by 20d 00:00:00",
    "3: set aside, as it contradicts line 2 by 10d 00:00:00 and line 5 by 10d 00:00:00",
    "4: set aside, as it contradicts line 5 by 28d 00:00:00 and line 6 by 27d 00:00:00",
    "5: set aside, as it contradicts line 2 by 20d 00:00:00 and line 3 by 10d 00:00:00 "
      + "and line 4 by 28d 00:00:00",
  ]
}

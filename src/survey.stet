// Works out all that the ecologist is told about each camera. It uses no ports.
import ./anchors
import ./cards { Camera }
import ./nights { Night, Run }
import ./problems { Problem }
import ./record { Record, Shot }
import ./timeline { Limits, Timeline, Window }
import ./visits { Visit }
import ./wall_time

pub type Status =
  | anchored
  | unanchored
  | disputed  // All of its stretch's anchors were set aside.
  | no_clock

// Why a stretch began.
pub type Cause = new_card | clock_went_back | clock_jumped

pub data Row { shot: Shot, stretch: Int?, status: Status, window: Window }

pub data Stretch {
  number: Int,  // It counts from 1 in each camera.
  cause: Cause,
  first: Row,
  last: Row,
  picture_count: Int,
  log_lines: List<Int>,  // those of its trusted anchors
  off_by: Int?,          // the most seconds between one of those and its corrected time
}

pub data Findings { camera: Text, rows: List<Row>, stretches: List<Stretch> }

// A disputed stretch shows nothing, since its clock may have jumped over the nights in question.
pub fn Stretch.nights(self, night: Night) -> Run? {
  if @first.status is :disputed { none } else { nights.worked(@first.window, @last.window, night) }
}

pub fn examine_all(
  cameras: [Camera],
  log: [Visit],
  limits: Limits,
  edit problems: List<Problem>,
) -> List<Findings> {
  for visit in log {
    if not cameras.any(camera => camera.name == visit.camera) {
      problems.push(record.unmatched(visit, "there's no camera named {visit.camera}"))
    }
  }

  cameras.map(camera => {
    joined = record.join(camera, log.filter(visit => visit.camera == camera.name), edit problems)
    repaired = timeline.repair(joined.readings, joined.log, limits)
    problems.extend(contradictions(joined, repaired, limits.tolerance))
    rows = rows_of(joined.shots, repaired)
    Findings { camera: camera.name, rows, stretches: stretches_of(rows, joined, repaired) }
  })
}

fn status_of(repaired: Timeline, stretch: Int) -> Status {
  if repaired.trusted.any(anchor => anchor.stretch == stretch) { return :anchored }
  if repaired.anchors.any(anchor => anchor.stretch == stretch) { :disputed } else { :unanchored }
}

fn rows_of(shots: [Shot], repaired: Timeline) -> List<Row> {
  // Each picture has one row, in picture order, with the window that the timeline gave it.
  claim result.size == shots.size
  claim every index, row in result {
    row.shot == shots[index]
      and if row.shot.picture.clock is not none {
        repaired.windows.get(row.shot.reading) == row.window
      }
  }

  // The timeline's own numbers also count the changes of card, which have no pictures.
  var rows = List<Row>(), number = 0, current: Int? = none
  for shot in shots {
    if shot.picture.clock is none {
      window = timeline.window_before(repaired.windows, shot.reading)
      rows.push(Row { shot, stretch: none, status: :no_clock, window })
      continue
    }

    stretch = repaired.positions[shot.reading].stretch
    if current != stretch { number += 1 }
    current = stretch
    status = status_of(repaired, stretch)
    rows.push(Row { shot, stretch: number, status, window: repaired.windows[shot.reading] })
  }

  rows
}

fn cause_of(joined: Record, reading: Int) -> Cause {
  if joined.readings[reading].follows_service { return :new_card }
  went_back = joined.readings[reading].clock < joined.readings[reading - 1].clock
  if went_back { :clock_went_back } else { :clock_jumped }
}

fn stretches_of(rows: [Row], joined: Record, repaired: Timeline) -> List<Stretch> {
  var stretches = List<Stretch>()
  dated = rows.filter(row => row.stretch is not none)
  for group in dated.chunks_by(row => row.stretch) {
    first = group[0]
    last = group[group.size - 1]
    var log_lines = List<Int>(), errors = List<Int>()
    for index, logged in joined.log {
      is_inside = first.shot.reading <= logged.reading <= last.shot.reading
      if not (is_inside and repaired.trusted.has(repaired.anchors[index])) { continue }
      corrected = repaired.windows[logged.reading].earliest else panic("it's anchored")
      log_lines.push(joined.visits[index].line)
      errors.push(corrected - logged.at)
    }

    stretches.push(Stretch {
      number: stretches.size + 1,
      cause: cause_of(joined, first.shot.reading),
      first,
      last,
      picture_count: group.size,
      log_lines,
      off_by: errors.max(),
    })
  }

  stretches
}

// Names each anchor that was set aside, with every line that it contradicts. The wrong line is
// usually the one with the longest list.
fn contradictions(joined: Record, repaired: Timeline, tolerance: Int) -> List<Problem> {
  var found = List<Problem>()
  for index, anchor in repaired.anchors {
    if repaired.trusted.has(anchor) { continue }
    var clashes = List<Text>()
    for other_index, other in repaired.anchors {
      if not anchors.contradict(anchor, other, tolerance) { continue }
      difference = wall_time.format_span((anchor.shift - other.shift).abs())
      clashes.push("line {joined.visits[other_index].line} by {difference}")
    }

    detail = if clashes.is_empty() {
      "set aside, as other anchors of its stretch contradict each other"
    } else {
      "set aside, as it contradicts {clashes.join(" and ")}"
    }

    visit = joined.visits[index]
    path = "{visit.camera}/{visit.card}"
    found.push(Problem { kind: :contradiction, path, log_line: visit.line, detail })
  }

  found
}

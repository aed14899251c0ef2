// Works out all that the ecologist is told about each camera. It uses no ports.
import ./cards { Camera, Card }
import ./local_time { Zone }
import ./log_lines
import ./nights { Night }
import ./problems { Problem, is_reported }
import ./record { Record, Shot, has_clock }
import ./stretches { Position }
import ./timeline { Limits, Timeline, Window }
import ./visits { Visit }
import ./wall_time { Day }

part findings

// A stretch goes on for just as long as the card is the same and the clock is steady.
spec fn split_at_resets(rows: [Row], max_gap: Int) -> Bool {
  every later, second in rows {
    every earlier, first in rows {
      if record.are_neighbors(rows.map(row => row.shot), earlier, later)
          and first.shot.picture.clock is some(before)
          and second.shot.picture.clock is some(after) {
        (first.stretch == second.stretch)
          == (first.shot.card == second.shot.card and 0 <= after - before <= max_gap)
      }
    }
  }
}

// The row is the visit's test shot, and has its logged time, or one later within the tolerance.
spec fn is_anchored_by(row: Row, visit: Visit, cards: [Card], tolerance: Int) -> Bool {
  record.names(visit, row.shot, cards)
    and row.status is :anchored
    and row.window.earliest is some(at)
    and visit.at <= at <= visit.at + tolerance
}

// The rows bear out what the line of the log says.
spec fn is_honored(visit: Visit, rows: [Row], cards: [Card], tolerance: Int) -> Bool {
  opaque
  if visit.event is :test_shot(_) {
    any row in rows { is_anchored_by(row, visit, cards, tolerance) }
  } else {
    every row in rows {
      if record.precedes(visit, row.shot.card, cards) {
        row.window.earliest is some(earliest) and visit.at <= earliest
      } else {
        row.window.latest is some(latest) and latest <= visit.at + tolerance
      }
    }
  }
}

spec fn is_refused(visit: Visit, problems: [Problem]) -> Bool {
  is_reported(problems, :unmatched, visit.line) or is_reported(problems, :contradiction, visit.line)
}

spec fn has_test_shot(
  stretch: Int?,
  rows: [Row],
  log: [Visit],
  camera: Camera,
  tolerance: Int,
) -> Bool {
  opaque
  any visit in log {
    visit.camera == camera.name and any row in rows {
      row.stretch == stretch and is_anchored_by(row, visit, camera.cards, tolerance)
    }
  }
}

// The rows are the camera's pictures, and one is anchored only by a test shot in its own stretch.
spec fn are_about(findings: Findings, camera: Camera, log: [Visit], limits: Limits) -> Bool {
  findings.camera == camera.name
    and record.lists_cards(findings.rows.map(row => row.shot), camera.cards)
    and split_at_resets(findings.rows, limits.max_gap)
    and every row in findings.rows {
      if row.status is :anchored {
        has_test_shot(row.stretch, findings.rows, log, camera, limits.tolerance)
      }
    }
}

spec fn doubts_shots_elsewhere(
  findings: Findings,
  camera: Camera,
  log: [Visit],
  problems: [Problem],
) -> Bool {
  every visit in log {
    if visit.camera == camera.name
        and record.is_listed_elsewhere(visit, findings.rows.map(row => row.shot), camera.cards) {
      log_lines.is_doubted(visit, problems)
    }
  }
}

pub fn examine_all(
  cameras: [Camera],
  log: [Visit],
  limits: Limits,
  edit problems: List<Problem>,
) -> List<Findings> {
  claim result.size == cameras.size
  claim every index, camera in cameras { are_about(result[index], camera, log, limits) }

  // Each line of the log is borne out by its own camera's rows, or else it's reported.
  claim every visit in log {
    is_refused(visit, problems) or any index, camera in cameras {
      camera.name == visit.camera
        and is_honored(visit, result[index].rows, camera.cards, limits.tolerance)
    }
  }

  // A line never stands for a picture on another card, unless its own card has a doubt.
  claim every index, camera in cameras {
    doubts_shots_elsewhere(result[index], camera, log, problems)
  }

  claim (old problems).is_prefix_of(problems)

  for visit in log {
    if not cameras.any(camera => camera.name == visit.camera) {
      problems.push(log_lines.unmatched(visit, "there's no camera named {visit.camera}"))
    }
  }

  var all = List<Findings>()
  for done, camera in cameras {
    invariant all.size == done and (old problems).is_prefix_of(problems)
    invariant every visit in log {
      is_refused(visit, problems) or any index, other in cameras {
        other.name == visit.camera
          and if index < done {
            is_honored(visit, all[index].rows, other.cards, limits.tolerance)
          }
      }
    }

    all.push(examine(camera, log, limits, edit problems))
  }

  all
}

fn examine(camera: Camera, log: [Visit], limits: Limits, edit problems: List<Problem>) -> Findings {
  claim are_about(result, camera, log, limits)
  claim every visit in log {
    if visit.camera == camera.name {
      is_honored(visit, result.rows, camera.cards, limits.tolerance) or is_refused(visit, problems)
    }
  }

  claim doubts_shots_elsewhere(result, camera, log, problems)
  claim (old problems).is_prefix_of(problems)

  joined = record.join(camera, log.filter(visit => visit.camera == camera.name), edit problems)
  repaired = timeline.repair(joined.readings, joined.log, limits)
  problems.extend(contradictions(joined, repaired))
  rows = rows_of(joined.shots, repaired)
  prove rows.map(row => row.shot) == joined.shots
  prove every index, visit in joined.visits {
    if repaired.trusted.has(repaired.anchors[index]) and visit.event is :test_shot(_) {
      any row in rows {
        row.shot.reading == joined.log[index].reading
          and is_anchored_by(row, visit, camera.cards, limits.tolerance)
      }
    }
  }

  prove every index, visit in joined.visits {
    if repaired.trusted.has(repaired.anchors[index]) and visit.event is not :test_shot(_) {
      is_honored(visit, rows, camera.cards, limits.tolerance)
    }
  } by {
    reading = joined.log[index].reading
    prove every row in rows {
      (if reading < row.shot.reading { timeline.in_order(repaired.windows[reading], row.window) })
        and (if record.reading_after(row.shot) <= reading {
          timeline.in_order(row.window, repaired.windows[reading])
        })
    }
  }

  // A change of card anchors no picture.
  prove every index, visit in joined.visits {
    every row in rows {
      if visit.event is not :test_shot(_) and has_clock(row.shot) {
        repaired.positions[row.shot.reading].stretch != repaired.anchors[index].stretch
      }
    }
  } by {
    reading = joined.log[index].reading
    prove if visit.event is not :test_shot(_) {
      record.stands_alone(reading, joined.shots, joined.readings)
        and every other, position in repaired.positions {
          other == reading or position.stretch != repaired.positions[reading].stretch
        }
    }
  }

  prove every row in rows {
    if row.status is :anchored {
      has_test_shot(row.stretch, rows, log, camera, limits.tolerance)
    }
  } by {
    stretch = repaired.positions[row.shot.reading].stretch
    prove every index, anchor in repaired.anchors {
      if anchor.stretch == stretch and repaired.trusted.has(anchor) {
        has_test_shot(row.stretch, rows, log, camera, limits.tolerance)
      }
    }
  }

  Findings { camera: camera.name, rows, stretches: stretches_of(rows, joined, repaired) }
}

fn status_of(repaired: Timeline, stretch: Int) -> Status {
  if repaired.trusted.any(anchor => anchor.stretch == stretch) { return :anchored }
  if repaired.anchors.any(anchor => anchor.stretch == stretch) { :disputed } else { :unanchored }
}

// The row has the window that the timeline gave its reading, or else the one between its neighbors.
spec fn shows(row: Row, repaired: Timeline) -> Bool {
  reading = row.shot.reading
  if has_clock(row.shot) {
    repaired.windows.get(reading) == row.window
      and row.stretch is not none
      and repaired.positions.get(reading) is some(position)
      and row.status is not :no_clock
      and (row.status is :anchored)
        == (any anchor in repaired.trusted { anchor.stretch == position.stretch })
      and if row.status is not :anchored {
        (row.status is :disputed)
          == (any anchor in repaired.anchors { anchor.stretch == position.stretch })
      }
  } else {
    row.status is :no_clock
      and row.stretch is none
      and row.window.earliest == repaired.windows.get(reading - 1)?.earliest
      and row.window.latest == repaired.windows.get(reading)?.latest
  }
}

// The rows' stretches are numbered in order, and are the same just where the timeline's are.
spec fn are_numbered(rows: [Row], positions: [Position]) -> Bool {
  every later in 0..rows.size {
    every earlier in 0..later {
      if rows[earlier].stretch is some(first) and rows[later].stretch is some(second) {
        first <= second
          and (first == second)
            == (positions.get(rows[earlier].shot.reading)?.stretch
              == positions.get(rows[later].shot.reading)?.stretch)
      }
    }
  }
}

fn rows_of(shots: [Shot], repaired: Timeline) -> List<Row> {
  proved require every later in 0..shots.size {
    every earlier in 0..later { shots[earlier].reading <= shots[later].reading }
  }

  proved require every later in 0..repaired.positions.size {
    every earlier in 0..later {
      repaired.positions[earlier].stretch <= repaired.positions[later].stretch
    }
  }

  // Each picture has one row, in picture order, with the window that the timeline gave it.
  claim result.size == shots.size
  claim every index, row in result { row.shot == shots[index] and shows(row, repaired) }
  claim are_numbered(result, repaired.positions)

  // The timeline's own numbers also count the changes of card, which have no pictures.
  var rows = List<Row>(), number = 0, current: Int? = none
  for done, shot in shots {
    invariant rows.size == done
    invariant every index, row in rows { row.shot == shots[index] and shows(row, repaired) }
    invariant every row in rows {
      if row.stretch is some(own) {
        current is some(latest)
          and own <= number
          and repaired.positions[row.shot.reading].stretch <= latest
          and (own == number) == (repaired.positions[row.shot.reading].stretch == latest)
      }
    }

    invariant if current is some(latest) {
      any row in rows {
        has_clock(row.shot) and repaired.positions[row.shot.reading].stretch == latest
      }
    }

    if shot.picture.clock is none {
      window = timeline.window_before(repaired.windows, shot.reading)
      rows.push(Row { shot, stretch: none, status: :no_clock, window })
      continue
    }

    stretch = repaired.positions[shot.reading].stretch
    if current != stretch { number += 1 }
    current = stretch
    status = status_of(repaired, stretch)
    rows.push(Row { shot, stretch: number, status, window: repaired.windows[shot.reading] })
  }

  rows
}

fn cause_of(joined: Record, reading: Int) -> Cause {
  if joined.readings[reading].follows_service { return :new_card }
  went_back = joined.readings[reading].clock < joined.readings[reading - 1].clock
  if went_back { :clock_went_back } else { :clock_jumped }
}

proof fn runs_are_stretches(rows: [Row]) {
  require are_grouped(rows), never_run_backward(rows), every row in rows { row.stretch is not none }

  spec runs = rows.chunks_by(row => row.stretch)
  claim every run in runs {
    every row in run { rows.has(row) and row.stretch == run[0].stretch }
  }

  claim every run in runs { never_run_backward(run) }
  claim every row in rows {
    any run in runs { run.has(row) }
  }

  claim every later in 0..runs.size {
    every earlier in 0..later {
      (runs[earlier][0].stretch else 0) < (runs[later][0].stretch else 0)
    }
  }

  if rows.size > 0 { runs_are_stretches(rows[runs[0].size..]) }
}

fn stretches_of(rows: [Row], joined: Record, repaired: Timeline) -> List<Stretch> {
  proved require are_grouped(rows), never_run_backward(rows)
  claim summarize(result, rows)

  dated = rows.filter(row => row.stretch is not none)
  prove are_grouped(dated) and never_run_backward(dated)
  proof runs_are_stretches(dated)
  groups = dated.chunks_by(row => row.stretch)
  prove every group in groups {
    every row in rows {
      if row.stretch == group[0].stretch { group.has(row) }
    }
  }

  found = groups.map(group => stretch_of(group, joined, repaired))
  prove every index, stretch in found { spans(stretch, rows) } by {
    prove spans(stretch, groups[index])
  }

  found
}

// `rows` are those of the one stretch.
fn stretch_of(rows: [Row], joined: Record, repaired: Timeline) -> Stretch {
  proved require rows.size > 0, never_run_backward(rows)
  proved require every row in rows { row.stretch == rows[0].stretch }
  claim spans(result, rows)
  claim result.first == rows[0]
    and result.last == rows[rows.size - 1]
    and result.picture_count == rows.size

  first = rows[0]
  last = rows[rows.size - 1]
  var log_lines = List<Int>(), errors = List<Int>()
  for index, logged in joined.log {
    is_inside = first.shot.reading <= logged.reading <= last.shot.reading
    if not (is_inside and repaired.trusted.has(repaired.anchors[index])) { continue }
    corrected = repaired.windows[logged.reading].earliest else panic("it's anchored")
    log_lines.push(joined.visits[index].line)
    errors.push(corrected - logged.at)
  }

  Stretch {
    number: first.stretch else panic("it has a clock"),
    cause: cause_of(joined, first.shot.reading),
    first,
    last,
    picture_count: rows.size,
    log_lines,
    off_by: errors.max(),
  }
}

// Names each anchor that was set aside, with every line that it contradicts. The wrong line is
// usually the one with the longest list.
fn contradictions(joined: Record, repaired: Timeline) -> List<Problem> {
  proved require joined.visits.size == repaired.anchors.size

  // There's a problem for each anchor that was set aside, and for no other.
  claim result.size == repaired.anchors.count(anchor => not repaired.trusted.has(anchor))
  claim every index, anchor in repaired.anchors {
    repaired.trusted.has(anchor) or is_reported(result, :contradiction, joined.visits[index].line)
  }

  var found = List<Problem>()
  for index, anchor in repaired.anchors {
    if repaired.trusted.has(anchor) { continue }
    clashes = repaired.clashes[index].map(clash => {
      "line {joined.visits[clash.other].line} by {wall_time.format_span(clash.seconds)}"
    })

    detail = if clashes.is_empty() {
      "set aside, as other anchors of its stretch contradict each other"
    } else {
      "set aside, as it contradicts {clashes.join(" and ")}"
    }

    visit = joined.visits[index]
    path = visit.card_path()
    found.push(Problem { kind: :contradiction, path, log_line: visit.line, detail })
  }

  found
}

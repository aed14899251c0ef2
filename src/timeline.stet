// Turns one camera's clock readings, and the true times known for some of them, into corrected
// times for them all.
import ./anchors { Anchor }
import ./clashes { Clash }
import ./local_time { Instant }
import ./stretches { Position, Reading }

pub data Limits {
  max_gap: Size,    // the longest step forward that a steady clock takes, in seconds
  tolerance: Size,  // how far anchors may differ and still agree, in seconds
}

// The log's word that the reading at this index was made at this true time.
pub data Logged { reading: Size, at: Instant }

// When a reading can have been made. The ends are equal if it's anchored, and an end is none if no
// anchor bounds it on that side.
pub data Window { earliest: Instant?, latest: Instant? }

pub data Timeline {
  positions: List<Position>,   // one for each reading, with the disputed stretches collapsed
  windows: List<Window>,       // one for each reading
  anchors: List<Anchor>,       // one for each logged time
  clashes: List<List<Clash>>,  // one for each logged time
  trusted: List<Anchor>,
}

// Neither end of the second window is before that end of the first.
pub spec fn in_order(first: Window, second: Window) -> Bool {
  (if first.earliest is some(before) { second.earliest is some(after) and before <= after })
    and (if second.latest is some(after) { first.latest is some(before) and before <= after })
}

pub spec fn is_later_by(first: Int?, second: Int?, gap: Int) -> Bool {
  if first is some(before) {
    second is some(after) and after - before == gap
  } else {
    second is none
  }
}

pub spec fn holds(window: Window, at: Int) -> Bool {
  (if window.earliest is some(earliest) { earliest <= at })
    and (if window.latest is some(latest) { at <= latest })
}

pub spec fn is_exact(window: Window) -> Bool {
  window.earliest is not none and window.latest == window.earliest
}

spec fn is_within_anchors(
  window: Window,
  position: Position,
  trusted: [Anchor],
  tolerance: Int,
) -> Bool {
  every anchor in trusted {
    at = position.elapsed + anchor.shift
    (if anchor.stretch <= position.stretch { window.earliest is some(earliest) and at <= earliest })
      and (if anchor.stretch >= position.stretch {
        window.latest is some(latest) and latest <= at + tolerance
      })
  }
}

spec fn is_placed(window: Window, position: Position, trusted: [Anchor]) -> Bool {
  is_later_by(anchors.least_shift(trusted, position.stretch), window.earliest, position.elapsed)
    and is_later_by(
      anchors.greatest_shift(trusted, position.stretch),
      window.latest,
      position.elapsed,
    )
}

spec fn comes_from_one(trusted: [Anchor], end: Int?, position: Position) -> Bool {
  if end is some(at) {
    any anchor in trusted { at == position.elapsed + anchor.shift }
  } else {
    true
  }
}

fn place(position: Position, trusted: [Anchor]) -> Window {
  claim is_placed(result, position, trusted)

  Window {
    earliest: anchors.least_shift(trusted, position.stretch).map(shift => position.elapsed + shift),
    latest: anchors.greatest_shift(trusted, position.stretch)
      .map(shift => position.elapsed + shift),
  }
}

proof fn places_are_in_order(trusted: List<Anchor>, first: Position, second: Position) {
  require first.stretch <= second.stretch, first.elapsed <= second.elapsed
  claim in_order(place(first, trusted), place(second, trusted))
}

// The stretch has anchors, and they were all set aside.
pub spec fn is_disputed(timeline: Timeline, stretch: Int) -> Bool {
  (any anchor in timeline.anchors { anchor.stretch == stretch })
    and every anchor in timeline.trusted { anchor.stretch != stretch }
}

fn anchor_of(logged: Logged, positions: [Position]) -> Anchor {
  position = positions[logged.reading]
  Anchor { stretch: position.stretch, shift: logged.at - position.elapsed }
}

fn anchors_of(log: [Logged], positions: [Position]) -> List<Anchor> {
  log.map(logged => anchor_of(logged, positions))
}

// Returns the stretches that have lines in the log, but none among the `agreed`.
fn disputed_stretches(log: [Logged], positions: [Position], agreed: [Anchor]) -> List<Int> {
  claim every stretch: Int {
    result.has(stretch)
      == ((any logged in log { positions.get(logged.reading)?.stretch == stretch })
        and every anchor in agreed { anchor.stretch != stretch })
  }

  log
    .map(logged => positions[logged.reading].stretch)
    .filter(stretch => agreed.all(anchor => anchor.stretch != stretch))
}

// Measures the `agreed` anchors again, from the `moved` positions in place of the `checked` ones.
fn carry_over(
  agreed: [Anchor],
  log: [Logged],
  checked: [Position],
  moved: [Position],
) -> List<Anchor> {
  claim every logged in log {
    if agreed.has(anchor_of(logged, checked)) { result.has(anchor_of(logged, moved)) }
  }

  claim every anchor in result {
    any logged in log {
      agreed.has(anchor_of(logged, checked)) and anchor == anchor_of(logged, moved)
    }
  }

  anchors_of(log.filter(logged => agreed.has(anchor_of(logged, checked))), moved)
}

pub fn repair(readings: [Reading], log: [Logged], limits: Limits) -> Timeline {
  require log.all(logged => logged.reading < readings.size)
  claim result.windows.size == readings.size and result.positions.size == readings.size
  claim result.anchors.size == log.size

  // The positions are as recorded, but that a disputed stretch takes no time.
  spec as_recorded = stretches.split(readings, limits.max_gap)
  claim stretches.run_forward(result.positions)
  claim every index, position in result.positions { position.stretch == as_recorded[index].stretch }
  claim every later, second in result.positions {
    every earlier, first in result.positions {
      if first.stretch == second.stretch {
        second.elapsed - first.elapsed
          == if is_disputed(result, first.stretch) {
            0
          } else {
            readings[later].clock - readings[earlier].clock
          }
      }
    }
  }

  // Each anchor is what its line of the log says: it's in its reading's stretch, and by itself it
  // would put that reading at the logged time.
  claim every index, logged in log {
    position = result.positions[logged.reading]
    result.anchors[index].stretch == position.stretch
      and position.elapsed + result.anchors[index].shift == logged.at
  }

  // Corrected times never run backward.
  claim every later in 0..readings.size {
    every earlier in 0..later { in_order(result.windows[earlier], result.windows[later]) }
  }

  // The gap between any two readings of a stretch stays exactly as it was recorded, but a disputed
  // one's all share a window.
  claim every later, second in result.positions {
    every earlier, first in result.positions {
      if first.stretch == second.stretch {
        gap = if is_disputed(result, first.stretch) {
          0
        } else {
          readings[later].clock - readings[earlier].clock
        }

        is_later_by(result.windows[earlier].earliest, result.windows[later].earliest, gap)
          and is_later_by(result.windows[earlier].latest, result.windows[later].latest, gap)
      }
    }
  }

  // No range ends before it begins.
  claim every window in result.windows {
    if window.earliest is some(earliest) { holds(window, earliest) }
  }

  // A trusted anchor gives its reading a single time, never further than the tolerance from the
  // log.
  claim every index, logged in log {
    if result.trusted.has(result.anchors[index]) {
      window = result.windows[logged.reading]
      window.earliest is some(at)
        and window.latest == window.earliest
        and logged.at <= at <= logged.at + limits.tolerance
    }
  }

  // A line is trusted just if it holds up against the others, with torn stretches taking no time.
  spec all_torn = anchors.torn_stretches(anchors_of(log, as_recorded), limits.tolerance)
  spec as_checked = anchors_of(log, stretches.collapse(as_recorded, all_torn))
  claim every index, anchor in result.anchors {
    result.trusted.has(anchor)
      == anchors.trusted(as_checked, all_torn, limits.tolerance).has(as_checked[index])
  }

  claim every anchor in result.trusted { result.anchors.has(anchor) }
  claim anchors.all_agree(result.trusted, limits.tolerance)

  // Nothing is averaged: each end of each window is measured from one trusted anchor alone.
  claim every index, window in result.windows {
    comes_from_one(result.trusted, window.earliest, result.positions[index])
      and comes_from_one(result.trusted, window.latest, result.positions[index])
  }

  // A range is no wider than the trusted anchors allow, and so is open only where there's none.
  claim every index, window in result.windows {
    is_within_anchors(window, result.positions[index], result.trusted, limits.tolerance)
  }

  // Every reading of a stretch that has a trusted anchor gets a single time.
  claim every index, window in result.windows {
    every anchor in result.trusted {
      if anchor.stretch == result.positions[index].stretch { is_exact(window) }
    }
  }

  // A torn stretch's clock may have jumped, so it takes no time while the other lines are checked.
  recorded = stretches.split(readings, limits.max_gap)
  torn = anchors.torn_stretches(anchors_of(log, recorded), limits.tolerance)
  checked = stretches.collapse(recorded, torn)
  agreed = anchors.trusted(anchors_of(log, checked), torn, limits.tolerance)

  // The same goes for the windows, and there for every stretch that lost its anchors.
  disputed = disputed_stretches(log, checked, agreed)
  positions = stretches.collapse(checked, disputed)
  all = anchors_of(log, positions)
  trusted = carry_over(agreed, log, checked, positions)
  prove every anchor in trusted {
    all.has(anchor) and not disputed.has(anchor.stretch) and not torn.has(anchor.stretch)
  }

  prove every stretch: Int {
    disputed.has(stretch)
      == ((any anchor in all { anchor.stretch == stretch })
        and every anchor in trusted { anchor.stretch != stretch })
  }

  prove every stretch in torn { disputed.has(stretch) }
  prove every index, logged in log {
    trusted.has(all[index]) == agreed.has(anchor_of(logged, checked))
  }

  prove anchors.all_agree(trusted, limits.tolerance)

  windows = positions.map(position => place(position, trusted))
  prove every later in 0..windows.size {
    every earlier in 0..later { in_order(windows[earlier], windows[later]) }
  } by {
    places_are_in_order(trusted, positions[earlier], positions[later])
  }

  Timeline {
    positions,
    windows,
    anchors: all,
    clashes: clashes.find(anchors_of(log, recorded), recorded, checked, limits.tolerance),
    trusted,
  }
}

// The window of a picture that has no reading, and came just before the reading at `next`.
pub fn window_before(windows: [Window], next: Size) -> Window {
  require next <= windows.size

  // It holds any time between those of its neighbors.
  claim every at: Int {
    if (next == 0 or any before: Int { holds(windows[next - 1], before) and before <= at })
        and (next == windows.size
          or any after: Int { holds(windows[next], after) and at <= after }) {
      holds(result, at)
    }
  }

  Window { earliest: windows.get(next - 1)?.earliest, latest: windows.get(next)?.latest }
}

// Says that the readings could really have been made at these times: they never run backward, the
// clock was right about each gap where it looked steady, and the log is right.
spec fn could_be_true(truth: [Int], readings: [Reading], log: [Logged], max_gap: Int) -> Bool {
  truth.size == readings.size
    and (every index in 1..truth.size {
      truth[index - 1] <= truth[index]
        and if stretches.continues(readings, index, max_gap) {
          truth[index] - truth[index - 1] == readings[index].clock - readings[index - 1].clock
        }
    })
    and (every logged in log {
      logged.reading < truth.size and truth[logged.reading] == logged.at
    })
}

// The true times are a shift away from the elapsed ones. It never falls, and within a stretch it
// grows only if that's among the `faulty`.
spec fn shifts_grow(truth: [Int], positions: [Position], faulty: [Int], count: Int) -> Bool {
  count <= truth.size and count <= positions.size and every later in 0..count {
    every earlier in 0..later {
      growth =
        (truth[later] - positions[later].elapsed) - (truth[earlier] - positions[earlier].elapsed)
      stretch = positions[later].stretch
      growth >= 0
        and if positions[earlier].stretch == stretch and not faulty.has(stretch) { growth == 0 }
    }
  }
}

proof fn true_shifts_grow(truth: [Int], positions: [Position], faulty: [Int], count: Int) {
  require 0 <= count <= truth.size, truth.size == positions.size
  require every later in 0..count {
    every earlier in 0..later { positions[earlier].stretch <= positions[later].stretch }
  }

  require every index in 1..count {
    growth =
      (truth[index] - positions[index].elapsed) - (truth[index - 1] - positions[index - 1].elapsed)
    stretch = positions[index].stretch
    growth >= 0
      and if positions[index - 1].stretch == stretch and not faulty.has(stretch) { growth == 0 }
  }

  claim shifts_grow(truth, positions, faulty, count)

  if count > 0 { true_shifts_grow(truth, positions, faulty, count - 1) }
}

spec fn allows(all: [Anchor], position: Position, at: Int) -> Bool {
  every anchor in all {
    (if anchor.stretch <= position.stretch { position.elapsed + anchor.shift <= at })
      and (if anchor.stretch >= position.stretch { position.elapsed + anchor.shift >= at })
  }
}

proof fn allowed_time_is_held(trusted: List<Anchor>, position: Position, at: Int) {
  require allows(trusted, position, at)
  claim holds(place(position, trusted), at)
}

// Whatever really happened, no true time is ruled out, and a log that's right is never disputed.
pub proof fn truth_is_never_ruled_out(
  truth: [Int],
  readings: List<Reading>,
  log: List<Logged>,
  limits: Limits,
) {
  require could_be_true(truth, readings, log, limits.max_gap)
  claim if repair(readings, log, limits) returns timeline {
    (every index, window in timeline.windows { holds(window, truth[index]) })
      and every anchor in timeline.anchors { timeline.trusted.has(anchor) }
  }

  if repair(readings, log, limits) returns timeline {
    recorded = stretches.split(readings, limits.max_gap)
    true_shifts_grow(truth, recorded, [], truth.size)
    torn = anchors.torn_stretches(anchors_of(log, recorded), limits.tolerance)
    prove every stretch: Int { not torn.has(stretch) }
    checked = stretches.collapse(recorded, torn)
    prove shifts_grow(truth, checked, [], truth.size)
    prove anchors.all_agree(anchors_of(log, checked), limits.tolerance)
    prove every anchor in timeline.anchors { timeline.trusted.has(anchor) }
    disputed_clocks_do_no_harm(truth, readings, log, limits)
  }
}

// Where the clock looked steady it was right about each gap, or else its stretch is disputed.
spec fn only_disputed_clocks_erred(truth: [Int], readings: [Reading], timeline: Timeline) -> Bool {
  truth.size == readings.size
    and timeline.positions.size == readings.size
    and every index in 1..truth.size {
      stretch = timeline.positions[index].stretch
      if timeline.positions[index - 1].stretch == stretch and not is_disputed(timeline, stretch) {
        truth[index] - truth[index - 1] == readings[index].clock - readings[index - 1].clock
      }
    }
}

// Whatever a disputed stretch's clock did, it rules out no true time, of its own or of another's.
pub proof fn disputed_clocks_do_no_harm(
  truth: [Int],
  readings: List<Reading>,
  log: List<Logged>,
  limits: Limits,
) {
  require truth.size == readings.size
  require every index in 1..truth.size { truth[index - 1] <= truth[index] }
  require every logged in log {
    logged.reading < truth.size and truth[logged.reading] == logged.at
  }

  claim if repair(readings, log, limits) returns timeline
      and only_disputed_clocks_erred(truth, readings, timeline) {
    every index, window in timeline.windows { holds(window, truth[index]) }
  }

  if repair(readings, log, limits) returns timeline
      and only_disputed_clocks_erred(truth, readings, timeline) {
    positions = timeline.positions
    faulty = timeline.anchors
      .map(anchor => anchor.stretch)
      .filter(stretch => is_disputed(timeline, stretch))
    prove every stretch: Int { faulty.has(stretch) == is_disputed(timeline, stretch) }
    true_shifts_grow(truth, positions, faulty, truth.size)
    prove every index in 0..truth.size { allows(timeline.trusted, positions[index], truth[index]) }
    prove every index in 0..truth.size { holds(timeline.windows[index], truth[index]) } by {
      allowed_time_is_held(timeline.trusted, positions[index], truth[index])
    }
  }
}

// Notices a card whose videos are out of step with its stills, as when the camera stamps them in
// another zone, or with a fixed date. Every list here is a card's pictures, in order.
import ./pairs
import ./pictures { Picture }
import ./problems { Problem }
import ./stretches
import ./wall_time { WallTime }

spec fn is_dated_still(picture: Picture) -> Bool {
  not picture.is_video and picture.clock is not none
}

// The clock is steady from the one still to the other, and no still between them has a clock.
spec fn are_steady_stills(pictures: [Picture], first: Int, last: Int, max_gap: Int) -> Bool {
  0 <= first < last < pictures.size
    and not pictures[first].is_video
    and not pictures[last].is_video
    and pictures[first].clock is some(start)
    and pictures[last].clock is some(end)
    and 0 <= end - start <= max_gap
    and every between in first + 1..last { not is_dated_still(pictures[between]) }
}

// From `first` to `last`, each clock is steady with every earlier one.
spec fn stay_steady(pictures: [Picture], first: Int, last: Int, max_gap: Int) -> Bool {
  every later, picture in pictures {
    every earlier in 0..later {
      if first <= earlier
          and later <= last
          and pictures[earlier].clock is some(before)
          and picture.clock is some(after) {
        0 <= after - before <= max_gap
      }
    }
  }
}

// If the clock is steady from one still to the next, it's steady all the way through their videos.
pub spec fn break_no_stretch(pictures: [Picture], max_gap: Int) -> Bool {
  every last in 0..pictures.size {
    every first in 0..last {
      if are_steady_stills(pictures, first, last, max_gap) {
        stay_steady(pictures, first, last, max_gap)
      }
    }
  }
}

pub fn problem_with(card: Str, pictures: [Picture], max_gap: Int) -> Problem? {
  claim if result is none { break_no_stretch(pictures, max_gap) }

  index = match (first_far_from_still(pictures), first_in_step_back(pictures, max_gap)) {
    (some(in_pair), some(in_step)) => min(in_pair, in_step)
    (in_pair, in_step) => try (in_pair else in_step)
  }

  detail = "{pictures[index].path} is out of step with the stills, so no video's clock is used"
  Problem { kind: :video_clock, path: card, detail }
}

// Returns the index of the first video whose clock is too far from that of its pair's still.
fn first_far_from_still(pictures: [Picture]) -> Int? {
  for index, picture in pictures {
    taken = pairs.still_of(pictures, index)?.clock else continue
    if picture.clock is some(begun) and (begun - taken).abs() > pairs.max_apart { return index }
  }

  none
}

// Returns the index of the first video in a step back, between two stills that are steady.
fn first_in_step_back(pictures: [Picture], max_gap: Int) -> Int? {
  claim if result is none { break_no_stretch(pictures, max_gap) }

  var still_clock: WallTime? = none, last: (Int, WallTime)? = none, suspect: Int? = none
  spec var still = -1
  for index, picture in pictures {
    invariant -1 <= still < index
      and every between in still + 1..index { not is_dated_still(pictures[between]) }
    invariant if still >= 0 {
      is_dated_still(pictures[still]) and pictures[still].clock == still_clock
    }

    // Until there's a suspect, the clocks since that still only go up, as far as the last.
    invariant if still >= 0 and suspect is none {
      last is some((_, highest)) and every later in still..index {
        if pictures[later].clock is some(after) {
          after <= highest and every earlier in still..later {
            if pictures[earlier].clock is some(before) { before <= after }
          }
        }
      }
    }

    clock = picture.clock else continue
    if suspect is none and last is some((earlier, before)) and clock < before {
      suspect = if pictures[earlier].is_video { earlier } else { index }
    }

    last = (index, clock)
    if picture.is_video { continue }
    if suspect is not none
        and still_clock is some(start)
        and stretches.is_steady(start, clock, max_gap) {
      return suspect
    }

    spec still = index
    still_clock = clock
    suspect = none
  }

  none
}

// Puts pictures in the order of their counters, which means finding where those wrapped.
import ./circles
import ./naming
import ./pictures { Picture, are_joined, repeat }
import ./stretches
import ./wall_time { WallTime }

// Under the cameras' common standard, DCF, pictures are numbered up to 9999, and then start again.
const dcf_picture_limit = 10_000

// A reason to check a folder's order by eye.
pub type Doubt = repeated_counter(Int) | unclear_wrap(before: Int, after: Int)

pub data Order { pictures: List<Picture>, doubts: List<Doubt> }

// The counters rise all the way, but for a wrap just before the index `wrap`.
pub spec fn rise_but_for(pictures: [Picture], wrap: Int) -> Bool {
  every later in 0..pictures.size {
    every earlier in 0..later {
      if earlier < wrap <= later {
        pictures[later].counter <= pictures[earlier].counter
      } else {
        pictures[earlier].counter <= pictures[later].counter
      }
    }
  }
}

// How far a four-digit counter has moved on since it was at `first`.
pub spec fn advance(first: Int, picture: Picture) -> Int {
  if picture.counter >= first { picture.counter - first } else { picture.counter + 10_000 - first }
}

// The camera took these while its counter went on from `first`, and less than halfway round.
pub spec fn is_short_run(pictures: [Picture], first: Int) -> Bool {
  every picture in pictures { picture.counter < 10_000 and advance(first, picture) < 5000 }
}

pub spec fn are_as_taken(pictures: [Picture], first: Int) -> Bool {
  every later in 0..pictures.size {
    every earlier in 0..later {
      advance(first, pictures[earlier]) <= advance(first, pictures[later])
    }
  }
}

// The counter didn't wrap, or the clock ran steadily from the highest counter to the lowest.
pub spec fn is_steady_at_wrap(pictures: [Picture], first: Int, max_gap: Int) -> Bool {
  every high in pictures {
    every low in pictures {
      if low.counter < first <= high.counter
          and every other in pictures { low.counter <= other.counter <= high.counter } {
        high.clock is some(before) and low.clock is some(after) and 0 <= after - before <= max_gap
      }
    }
  }
}

pub fn order_pictures(folder: Str, pictures: [Picture], max_gap: Int) -> Order {
  // No picture is lost or repeated.
  claim is_permutation(result.pictures, pictures)

  // The counters decide the order, and they wrap once at most.
  claim any wrap in 0..=pictures.size { rise_but_for(result.pictures, wrap) }

  // A short run comes out as it was taken, or with a doubt if the clock doesn't bear out its wrap.
  claim every first in 0..10_000 {
    if is_short_run(pictures, first) {
      are_as_taken(result.pictures, first)
        or (not result.doubts.is_empty() and not is_steady_at_wrap(pictures, first, max_gap))
    }
  }

  // A counter that repeats is never passed over.
  claim every later in 0..pictures.size {
    every earlier in 0..later {
      if repeat(pictures[earlier], pictures[later]) { not result.doubts.is_empty() }
    }
  }

  sorted = pictures.sorted_by(picture => (picture.counter, picture.rank(), picture.clock else 0))
  var doubts = List<Doubt>()
  if first_repeat(sorted) is some(counter) { doubts.push(:repeated_counter(counter)) }
  start = find_start(sorted, naming.is_numbered(folder), max_gap, edit doubts)
  ordered = circles.rotated(sorted, start)
  prove rise_but_for(ordered, sorted.size - start)
  prove every first in 0..10_000 {
    if is_short_run(pictures, first) {
      is_short_run(sorted, first)
        and if is_steady_at_wrap(pictures, first, max_gap) {
          is_steady_at_wrap(sorted, first, max_gap)
        }
    }
  }

  Order { pictures: ordered, doubts }
}

fn first_repeat(sorted: [Picture]) -> Int? {
  proved require rise_but_for(sorted, 0)
  claim (result is none) == every later in 0..sorted.size {
    every earlier in 0..later { not repeat(sorted[earlier], sorted[later]) }
  }

  for index in 1..sorted.size {
    Picture { counter, is_video, .. } = sorted[index]
    if counter != sorted[index - 1].counter { continue }

    // Of three pictures, two are of one kind.
    is_third = index > 1 and counter == sorted[index - 2].counter
    if is_third or is_video == sorted[index - 1].is_video { return counter }
  }

  none
}

table Verdict       | is_wrapped: Bool | is_sure: Bool {
  wrapped           | true             | true
  probably_wrapped  | true             | false
  probably_straight | false            | false
  straight          | false            | true
}

// Judges whether a folder's high counters came before its low ones.
// - `is_wide`: the gap between them is over half of all counters, as after a wrap. Deleting many
//   pictures does that too.
// - `is_numbered`: the camera made the folder, and would normally begin another at a wrap.
// - `across_wrap`, `across_gap`: the clock looks steady from the high counters to the low ones, or
//   from the low to the high. Two resets to the same date can make it look so by chance.
table judge(is_wide: Bool, is_numbered: Bool, across_wrap: Bool, across_gap: Bool) -> Verdict {
  true  | _     | true  | _     => :wrapped
  true  | _     | false | false => :probably_wrapped
  true  | _     | false | true  => :probably_straight
  false | true  | true  | false => :probably_straight
  false | true  | _     | _     => :straight
  false | false | true  | _     => :probably_wrapped
  false | false | false | false => :probably_straight
  false | false | false | true  => :straight
}

// The pictures from `start` on were taken before the wrap, if there was one, and the rest after it.
spec fn begins_at(sorted: [Picture], start: Int, first: Int) -> Bool {
  (start == 0 and every picture in sorted { picture.counter < first })
    or every index, picture in sorted { (picture.counter >= first) == (index >= start) }
}

// Returns the index of the picture that was taken first.
fn find_start(sorted: [Picture], is_numbered: Bool, max_gap: Int, edit doubts: List<Doubt>) -> Int {
  proved require rise_but_for(sorted, 0)
  claim 0 <= result <= sorted.size and doubts.size >= (old doubts).size
  claim every first in 0..10_000 {
    if is_short_run(sorted, first) {
      begins_at(sorted, result, first)
        or (not doubts.is_empty() and not is_steady_at_wrap(sorted, first, max_gap))
    }
  }

  limit = limit_above(sorted.last()?.counter else return 0)
  index = find_break(sorted, limit, is_numbered, max_gap) else return 0
  (below, above) = (sorted[index - 1].counter, sorted[index].counter)
  (low, high) = (sorted[..index], sorted[index..])
  is_wide = above - below > limit / 2
  verdict = judge(is_wide, is_numbered, runs_on(high, low, max_gap), runs_on(low, high, max_gap))
  if not verdict.is_sure { doubts.push(:unclear_wrap(below, above)) }
  if verdict.is_wrapped { index } else { 0 }
}

// A counter wraps after 9999, or after as many nines as it takes to reach the highest.
fn limit_above(highest: Size) -> Int {
  claim if highest < 10_000 { result == 10_000 }

  var limit = dcf_picture_limit
  while limit <= highest { limit *= 10 }
  limit
}

// The counters lie on a circle of `limit`, and a run normally leaves its widest gap between its
// last picture and its first. This returns the index after the gap where it may have begun, or none
// if it plainly began with the lowest counter.
fn find_break(sorted: [Picture], limit: Int, is_numbered: Bool, max_gap: Int) -> Int? {
  proved require sorted.size > 0, rise_but_for(sorted, 0)
  claim if result is some(index) { 0 < index < sorted.size }

  // A short run has a break just if it wrapped, and then that's the wide gap before its first.
  claim every first in 0..10_000 {
    if limit == 10_000 and is_short_run(sorted, first) {
      if sorted[0].counter < first <= sorted[sorted.size - 1].counter {
        result is some(index)
          and sorted[index - 1].counter < first <= sorted[index].counter
          and sorted[index].counter - sorted[index - 1].counter > 5000
      } else {
        result is none
      }
    }
  }

  counters = sorted.map(picture => Int(picture.counter))
  widest = try circles.after_widest_gap(counters)
  (lowest, highest) = (counters[0], counters[counters.size - 1])
  gap = counters[widest] - counters[widest - 1]
  gap_at_wrap = limit - highest + lowest
  prove every first in 0..10_000 {
    if is_short_run(sorted, first) {
      if lowest < first <= highest {
        gap > 5000 and counters[widest - 1] < first <= counters[widest]
      } else {
        highest - lowest < 5000
      }
    }
  } by {
    spec wrap = counters.find_where(counter => counter >= first) else 0
    prove if is_short_run(sorted, first) and lowest < first <= highest {
      wrap > 0 and counters[wrap] - counters[wrap - 1] > 5000
    }
  }

  // If no gap is over half of the circle, the widest may just be where blanks were deleted.
  if max(gap, gap_at_wrap) <= limit / 2 and start_by_clock(sorted, max_gap) is some(start) {
    return start
  }

  if gap > gap_at_wrap { return widest }

  // With every counter in use there's no gap to go by, so only the clock can show a wrap.
  is_full = lowest <= 1 and highest >= limit - 1
  if is_full and not is_numbered { first_step_back(sorted) } else { none }
}

// Pictures with no clock are passed over, and a pair is never split.
fn first_step_back(pictures: [Picture]) -> Int? {
  var before: WallTime? = none, start = 0
  for index, picture in pictures {
    if index > 0 and not are_joined(pictures[index - 1], picture) { start = index }
    clock = picture.clock else continue
    if start > 0 and before is some(last) and clock < last { return start }
    before = clock
  }

  none
}

// If the clock runs steadily across the wrap, this finds the widest gap in the counters that it
// doesn't run across.
fn start_by_clock(sorted: [Picture], max_gap: Int) -> Int? {
  if not runs_on(sorted, sorted, max_gap) { return none }
  var start: Int? = none, widest = 1
  for index in 1..sorted.size {
    gap = sorted[index].counter - sorted[index - 1].counter
    if gap > widest and not runs_on(sorted[..index], sorted[index..], max_gap) {
      start = index
      widest = gap
    }
  }

  start
}

// Whether the clock looks steady from the end of `first` to the start of `second`.
pub fn runs_on(first: [Picture], second: [Picture], max_gap: Int) -> Bool {
  claim if first.last()?.clock is some(end) and second.first()?.clock is some(start) {
    result == (0 <= start - end <= max_gap)
  }

  before = first.last_where(picture => picture.clock is not none)?.clock else return false
  after = second.first_where(picture => picture.clock is not none)?.clock else return false
  stretches.is_steady(before, after, max_gap)
}

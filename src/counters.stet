// Puts a card's folders, and each folder's pictures, in the order that the camera made them.
import ./pictures { Picture, are_joined, repeat }
import ./stretches
import ./wall_time { Seconds }

// Under the cameras' common standard, DCF, pictures are numbered up to 9999, in folders that are
// numbered from 100 to 999. Both numbers then start again.
const dcf_picture_limit = 10_000
const dcf_folder_count = 900
const dcf_name_size = 8

// Returns the counter at the end of a file's name, as 42 for IMG_0042.JPG.
pub fn counter_of(file_name: Str) -> Size? {
  (stem, _) = file_name.bytes.cut_last('.')
  first_digit = (stem.find_last_where(byte => not byte.is_digit()) else -1) + 1

  // Some cameras put the month and the day before the counter, as in 03150042.JPG.
  digits = if first_digit == 0 and stem.size == dcf_name_size {
    stem[4..]
  } else {
    stem[first_digit..]
  }

  Size.of(try digits.parse_digits(10))
}

// Sorts names as people do, so that card2 comes before card10.
pub fn name_key(name: Str) -> List<(Int, List<u8>)> {
  var key = List<(Int, List<u8>)>()
  for run in name.bytes.chunks_by(byte => byte.is_digit()) {
    if run[0].is_digit() {
      number = run[run.skip(0, "0")..]
      key.push((number.size, number))
    } else {
      key.push((Int.max_value(), run.lower_ascii()))
    }
  }

  key
}

// Returns 100 for DCIM/100MEDIA.
fn folder_number(path: Str) -> Int? {
  claim if result is some(number) { 100 <= number <= 999 }

  name = try path.bytes.split('/').last()
  if name.size != dcf_name_size { return none }
  number = Int(try name[..3].parse_digits(10))
  if number >= 100 { number } else { none }
}

pub fn is_numbered(path: Str) -> Bool { folder_number(path) is not none }

spec fn is_widest(sorted: [Int], index: Int, count: Int) -> Bool {
  1 <= index < count <= sorted.size and every other in 1..count {
    sorted[other] - sorted[other - 1] <= sorted[index] - sorted[index - 1]
  }
}

// Returns the index of the number that follows the widest gap, if there are two numbers or more.
fn after_widest_gap(sorted: [Int]) -> Int? {
  claim if result is some(index) { is_widest(sorted, index, sorted.size) } else { sorted.size < 2 }

  var widest: Int? = none
  for index in 1..sorted.size {
    if widest is some(best)
        and sorted[index] - sorted[index - 1] <= sorted[best] - sorted[best - 1] {
      continue
    }

    widest = index
  }

  widest
}

// How far a folder's number has moved on since it was at `first`.
spec fn folders_since(first: Int, number: Int) -> Int {
  if number >= first { number - first } else { number + 900 - first }
}

// The camera made these while its folders' numbers went on from `first`, less than halfway round.
spec fn are_few_folders(paths: [Text], first: Int) -> Bool {
  every path in paths {
    if folder_number(path) is some(number) { folders_since(first, number) < 450 }
  }
}

spec fn are_as_made(paths: [Text], first: Int) -> Bool {
  every later in 0..paths.size {
    every earlier in 0..later {
      if folder_number(paths[earlier]) is some(before)
          and folder_number(paths[later]) is some(after) {
        folders_since(first, before) <= folders_since(first, after)
      }
    }
  }
}

// The camera's numbered folders come first, and then any others by name.
pub fn order_folders(paths: [Text]) -> List<Text> {
  claim is_permutation(result, paths)
  claim every later in 0..result.size {
    every earlier in 0..later {
      if is_numbered(result[later]) { is_numbered(result[earlier]) }
    }
  }

  claim every first in 100..1000 {
    if are_few_folders(paths, first) { are_as_made(result, first) }
  }

  // Names such as fox and Fox have the same key, and their order mustn't depend on how they came.
  by_name = paths.sorted().reversed().sorted_by(path => name_key(path))
  numbered = by_name
    .filter(path => folder_number(path) is not none)
    .sorted_by(path => folder_number(path) else panic("it was just found to have a number"))
  numbers = numbered.map(path => folder_number(path) else panic("it has a number"))
  prove every path in by_name { paths.has(path) }
  prove every index, path in numbered { paths.has(path) and folder_number(path) == numbers[index] }
  start = first_folder(numbers)
  in_order = rotated(numbered, start)
  prove every first in 100..1000 {
    if are_few_folders(paths, first) { are_as_made(in_order, first) }
  } by {
    prove every index, number in numbers { folders_since(first, number) < 450 }
  }

  in_order + by_name.filter(path => folder_number(path) is none)
}

// Returns the index of the number that came first.
fn first_folder(sorted: [Int]) -> Int {
  proved require every later, number in sorted {
    100 <= number < 1000 and every earlier in 0..later { sorted[earlier] <= number }
  }

  claim 0 <= result <= sorted.size
  claim every first in 100..1000 {
    if every number in sorted { folders_since(first, number) < 450 } {
      (result == 0 and every number in sorted { number < first })
        or every index, number in sorted { (number >= first) == (index >= result) }
    }
  }

  index = after_widest_gap(sorted) else return 0
  prove every first in 100..1000 {
    if (every number in sorted { folders_since(first, number) < 450 })
        and sorted[0] < first <= sorted[sorted.size - 1] {
      sorted[index] - sorted[index - 1] > 450
    }
  } by {
    spec wrap = sorted.find_where(number => number >= first) else 0
    prove wrap > 0 and sorted[wrap] - sorted[wrap - 1] > 450
  }

  if sorted[index] - sorted[index - 1] > dcf_folder_count / 2 { index } else { 0 }
}

fn rotated<T: Copy>(items: [T], start: Int) -> List<T> { items[start..] + items[..start] }

// A reason to check a folder's order by eye.
pub type Doubt = repeated_counter(Int) | unclear_wrap(before: Int, after: Int)

pub data Order { pictures: List<Picture>, doubts: List<Doubt> }

// The counters rise all the way, but for a wrap just before the index `wrap`.
pub spec fn rise_but_for(pictures: [Picture], wrap: Int) -> Bool {
  every later in 0..pictures.size {
    every earlier in 0..later {
      if earlier < wrap <= later {
        pictures[later].counter <= pictures[earlier].counter
      } else {
        pictures[earlier].counter <= pictures[later].counter
      }
    }
  }
}

// How far a four-digit counter has moved on since it was at `first`.
pub spec fn advance(first: Int, picture: Picture) -> Int {
  if picture.counter >= first { picture.counter - first } else { picture.counter + 10_000 - first }
}

// The camera took these while its counter went on from `first`, and less than halfway round.
pub spec fn is_short_run(pictures: [Picture], first: Int) -> Bool {
  every picture in pictures { picture.counter < 10_000 and advance(first, picture) < 5000 }
}

pub spec fn are_as_taken(pictures: [Picture], first: Int) -> Bool {
  every later in 0..pictures.size {
    every earlier in 0..later {
      advance(first, pictures[earlier]) <= advance(first, pictures[later])
    }
  }
}

// The counter didn't wrap, or the clock ran steadily from the highest counter to the lowest.
pub spec fn is_steady_at_wrap(pictures: [Picture], first: Int, max_gap: Int) -> Bool {
  every high in pictures {
    every low in pictures {
      if low.counter < first <= high.counter
          and every other in pictures { low.counter <= other.counter <= high.counter } {
        high.clock is some(before) and low.clock is some(after) and 0 <= after - before <= max_gap
      }
    }
  }
}

pub fn order_pictures(folder: Str, pictures: [Picture], max_gap: Int) -> Order {
  // No picture is lost or repeated.
  claim is_permutation(result.pictures, pictures)

  // The counters decide the order, and they wrap once at most.
  claim any wrap in 0..=pictures.size { rise_but_for(result.pictures, wrap) }

  // A short run comes out as it was taken, or with a doubt if the clock doesn't bear out its wrap.
  claim every first in 0..10_000 {
    if is_short_run(pictures, first) {
      are_as_taken(result.pictures, first)
        or (not result.doubts.is_empty() and not is_steady_at_wrap(pictures, first, max_gap))
    }
  }

  // A counter that repeats is never passed over.
  claim every later in 0..pictures.size {
    every earlier in 0..later {
      if repeat(pictures[earlier], pictures[later]) { not result.doubts.is_empty() }
    }
  }

  sorted = pictures.sorted_by(picture => (picture.counter, Int(picture.role), picture.clock else 0))
  var doubts = List<Doubt>()
  if first_repeat(sorted) is some(counter) { doubts.push(:repeated_counter(counter)) }
  start = find_start(sorted, folder_number(folder) is not none, max_gap, edit doubts)
  ordered = rotated(sorted, start)
  prove rise_but_for(ordered, sorted.size - start)
  prove every first in 0..10_000 {
    if is_short_run(pictures, first) {
      is_short_run(sorted, first)
        and if is_steady_at_wrap(pictures, first, max_gap) {
          is_steady_at_wrap(sorted, first, max_gap)
        }
    }
  }

  Order { pictures: ordered, doubts }
}

fn first_repeat(sorted: [Picture]) -> Int? {
  proved require rise_but_for(sorted, 0)
  claim (result is none) == every later in 0..sorted.size {
    every earlier in 0..later { not repeat(sorted[earlier], sorted[later]) }
  }

  for index in 1..sorted.size {
    Picture { counter, role, .. } = sorted[index]
    if counter != sorted[index - 1].counter { continue }

    // Of three pictures, two are of one kind.
    is_third = index > 1 and counter == sorted[index - 2].counter
    if is_third or role.is_video == sorted[index - 1].role.is_video { return counter }
  }

  none
}

table Verdict       | is_wrapped: Bool | is_sure: Bool {
  wrapped           | true             | true
  probably_wrapped  | true             | false
  probably_straight | false            | false
  straight          | false            | true
}

// Judges whether a folder's high counters came before its low ones.
// - `is_wide`: the gap between them is over half of all counters, as after a wrap. Deleting many
//   pictures does that too.
// - `is_numbered`: the camera made the folder, and would normally begin another at a wrap.
// - `across_wrap`, `across_gap`: the clock looks steady from the high counters to the low ones, or
//   from the low to the high. Two resets to the same date can make it look so by chance.
table judge(is_wide: Bool, is_numbered: Bool, across_wrap: Bool, across_gap: Bool) -> Verdict {
  true  | _     | true  | _     => :wrapped
  true  | _     | false | false => :probably_wrapped
  true  | _     | false | true  => :probably_straight
  false | true  | true  | false => :probably_straight
  false | true  | _     | _     => :straight
  false | false | true  | _     => :probably_wrapped
  false | false | false | false => :probably_straight
  false | false | false | true  => :straight
}

// The pictures from `start` on were taken before the wrap, if there was one, and the rest after it.
spec fn begins_at(sorted: [Picture], start: Int, first: Int) -> Bool {
  (start == 0 and every picture in sorted { picture.counter < first })
    or every index, picture in sorted { (picture.counter >= first) == (index >= start) }
}

// The counters lie on a circle, and the first picture normally follows the widest gap in it.
fn find_start(sorted: [Picture], is_numbered: Bool, max_gap: Int, edit doubts: List<Doubt>) -> Int {
  proved require rise_but_for(sorted, 0)
  claim 0 <= result <= sorted.size and doubts.size >= (old doubts).size
  claim every first in 0..10_000 {
    if is_short_run(sorted, first) {
      begins_at(sorted, result, first)
        or (not doubts.is_empty() and not is_steady_at_wrap(sorted, first, max_gap))
    }
  }

  counters = sorted.map(picture => Int(picture.counter))
  var index = after_widest_gap(counters) else return 0
  highest = counters[counters.size - 1]
  var limit = dcf_picture_limit
  while limit <= highest {
    invariant limit >= 10_000 and (highest >= 10_000 or limit == 10_000)

    limit *= 10
  }

  gap = counters[index] - counters[index - 1]
  prove every first in 0..10_000 {
    if is_short_run(sorted, first) {
      if counters[0] < first <= highest {
        gap > 5000 and counters[index - 1] < first <= counters[index]
      } else {
        highest - counters[0] < 5000
      }
    }
  } by {
    spec wrap = counters.find_where(counter => counter >= first) else 0
    prove if is_short_run(sorted, first) and counters[0] < first <= highest {
      wrap > 0 and counters[wrap] - counters[wrap - 1] > 5000
    }
  }

  // If no gap is over half of the circle, the widest may just be where blanks were deleted.
  gap_at_wrap = limit - highest + counters[0]
  if max(gap, gap_at_wrap) <= limit / 2 and start_by_clock(sorted, max_gap) is some(start) {
    index = start
  } else if gap <= gap_at_wrap {
    // With every counter in use there's no gap to go by, so only the clock can show a wrap.
    if is_numbered or counters[0] > 1 or highest < limit - 1 { return 0 }
    index = first_step_back(sorted) else return 0
  }

  low = sorted[..index]
  high = sorted[index..]
  verdict =
    judge(gap > limit / 2, is_numbered, runs_on(high, low, max_gap), runs_on(low, high, max_gap))
  if not verdict.is_sure {
    doubts.push(:unclear_wrap(counters[index - 1], counters[index]))
  }

  if verdict.is_wrapped { index } else { 0 }
}

// Pictures with no clock are passed over, and a pair is never split.
fn first_step_back(pictures: [Picture]) -> Int? {
  var before: Seconds? = none, start = 0
  for index, picture in pictures {
    if index > 0 and not are_joined(pictures[index - 1], picture) { start = index }
    clock = picture.clock else continue
    if start > 0 and before is some(last) and clock < last { return start }
    before = clock
  }

  none
}

// If the clock runs steadily across the wrap, this finds the widest gap in the counters that it
// doesn't run across.
fn start_by_clock(sorted: [Picture], max_gap: Int) -> Int? {
  if not runs_on(sorted, sorted, max_gap) { return none }
  var start: Int? = none, widest = 1
  for index in 1..sorted.size {
    gap = sorted[index].counter - sorted[index - 1].counter
    if gap > widest and not runs_on(sorted[..index], sorted[index..], max_gap) {
      start = index
      widest = gap
    }
  }

  start
}

// Whether the clock looks steady from the end of `first` to the start of `second`.
pub fn runs_on(first: [Picture], second: [Picture], max_gap: Int) -> Bool {
  claim if first.last()?.clock is some(end) and second.first()?.clock is some(start) {
    result == (0 <= start - end <= max_gap)
  }

  before = first.last_where(picture => picture.clock is not none)?.clock else return false
  after = second.first_where(picture => picture.clock is not none)?.clock else return false
  stretches.is_steady(before, after, max_gap)
}

// Puts a card's folders, and each folder's pictures, in the order that the camera made them.
import ./stretches
import ./wall_time { Seconds }

// Under the cameras' common standard, DCF, pictures are numbered up to 9999, in folders that are
// numbered from 100 to 999. Both numbers then start again.
const dcf_picture_limit = 10_000
const dcf_folder_count = 900
const dcf_name_size = 8

// Returns the counter at the end of a file's name, as 42 for IMG_0042.JPG.
pub fn counter_of(file_name: Str) -> Size? {
  (stem, _) = file_name.bytes.cut_last('.')
  first_digit = (stem.find_last_where(byte => not byte.is_digit()) else -1) + 1

  // Some cameras put the month and the day before the counter, as in 03150042.JPG.
  digits = if first_digit == 0 and stem.size == dcf_name_size {
    stem[4..]
  } else {
    stem[first_digit..]
  }

  Size.of(try digits.parse_digits(10))
}

// Sorts names as people do, so that card2 comes before card10.
pub fn name_key(name: Str) -> List<(Int, List<u8>)> {
  var key = List<(Int, List<u8>)>()
  for run in name.bytes.chunks_by(byte => byte.is_digit()) {
    if run[0].is_digit() {
      number = run[run.skip(0, "0")..]
      key.push((number.size, number))
    } else {
      key.push((Int.max_value(), run.lower_ascii()))
    }
  }

  key
}

// Returns 100 for DCIM/100MEDIA.
fn folder_number(path: Str) -> Int? {
  name = try path.bytes.split('/').last()
  if name.size != dcf_name_size { return none }
  number = Int(try name[..3].parse_digits(10))
  if number >= 100 { number } else { none }
}

// Returns the index of the number that follows the widest gap, if there are two numbers or more.
fn after_widest_gap(sorted: [Int]) -> Int? {
  var widest: Int? = none
  for index in 1..sorted.size {
    if widest is some(best)
        and sorted[index] - sorted[index - 1] <= sorted[best] - sorted[best - 1] {
      continue
    }

    widest = index
  }

  widest
}

// The camera's numbered folders come first, and then any others by name.
pub fn order_folders(paths: [Text]) -> List<Text> {
  by_name = paths.sorted_by(path => name_key(path))
  numbered = by_name
    .filter(path => folder_number(path) is not none)
    .sorted_by(path => folder_number(path) else panic("it was just found to have a number"))
  numbers = numbered.filter_map(path => folder_number(path))
  var start = 0
  if after_widest_gap(numbers) is some(index) {
    if numbers[index] - numbers[index - 1] > dcf_folder_count / 2 { start = index }
  }

  rotated(numbered, start) + by_name.filter(path => folder_number(path) is none)
}

fn rotated<T: Copy>(items: [T], start: Int) -> List<T> { items[start..] + items[..start] }

pub data Picture {
  path: Text,  // below the folder of cards
  counter: Size,
  clock: Seconds?,
  size: Int = 0,
}

// A reason to check a folder's order by eye.
pub type Doubt = repeated_counter(Int) | unclear_wrap(before: Int, after: Int)

pub data Order { pictures: List<Picture>, doubts: List<Doubt> }

pub fn order_pictures(pictures: [Picture], max_gap: Int) -> Order {
  // No picture is lost or repeated.
  claim is_permutation(result.pictures, pictures)

  sorted = pictures.sorted_by(picture => (picture.counter, picture.clock else 0))
  var doubts = List<Doubt>()
  if first_repeat(sorted) is some(counter) { doubts.push(:repeated_counter(counter)) }
  start = find_start(sorted, max_gap, edit doubts)
  Order { pictures: rotated(sorted, start), doubts }
}

fn first_repeat(sorted: [Picture]) -> Int? {
  for index in 1..sorted.size {
    if sorted[index].counter == sorted[index - 1].counter { return sorted[index].counter }
  }

  none
}

// The counters lie on a circle, and the first picture normally follows the widest gap in it. But
// deleting many pictures leaves a wide gap too, so where the widest gap suggests a wrap, the clock
// is asked whether it ran steadily across that gap or across the wrap.
fn find_start(sorted: [Picture], max_gap: Int, edit doubts: List<Doubt>) -> Int {
  counters = sorted.map(picture => Int(picture.counter))
  index = after_widest_gap(counters) else return 0
  highest = counters[counters.size - 1]
  var limit = dcf_picture_limit
  while limit <= highest { limit *= 10 }
  gap = counters[index] - counters[index - 1]
  if gap <= limit - highest + counters[0] {
    is_full = counters[0] <= 1 and highest == limit - 1
    return if is_full { find_start_of_full_circle(sorted, max_gap, edit doubts) } else { 0 }
  }

  counters_say_wrapped = gap > limit / 2
  clock_says_wrapped = wrapped_by_clock(sorted[..index], sorted[index..], max_gap)
  if clock_says_wrapped != counters_say_wrapped {
    doubts.push(:unclear_wrap(counters[index - 1], counters[index]))
  }

  if clock_says_wrapped else counters_say_wrapped { index } else { 0 }
}

// With every counter in use there's no gap to go by, so only the clock can show a wrap.
fn find_start_of_full_circle(sorted: [Picture], max_gap: Int, edit doubts: List<Doubt>) -> Int {
  for index in 1..sorted.size {
    (some(before), some(after)) = (sorted[index - 1].clock, sorted[index].clock) else continue
    if after >= before { continue }
    if wrapped_by_clock(sorted[..index], sorted[index..], max_gap) != true { break }
    doubts.push(:unclear_wrap(sorted[index - 1].counter, sorted[index].counter))
    return index
  }

  0
}

// Returns whether the high counters came first, or none if the clock can't tell.
fn wrapped_by_clock(low: [Picture], high: [Picture], max_gap: Int) -> Bool? {
  low_clocks = low.filter_map(picture => picture.clock)
  high_clocks = high.filter_map(picture => picture.clock)
  across_gap = stretches.is_steady(try low_clocks.last(), try high_clocks.first(), max_gap)
  across_wrap = stretches.is_steady(try high_clocks.last(), try low_clocks.first(), max_gap)
  if across_gap == across_wrap { none } else { across_wrap }
}

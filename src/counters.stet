// Puts a card's folders, and each folder's pictures, in the order that the camera made them.
import ./stretches
import ./wall_time { Seconds }

// Under the cameras' common standard, DCF, pictures are numbered up to 9999, in folders that are
// numbered from 100 to 999. Both numbers then start again.
const dcf_picture_limit = 10_000
const dcf_folder_count = 900
const dcf_name_size = 8

// Returns the counter at the end of a file's name, as 42 for IMG_0042.JPG.
pub fn counter_of(file_name: Str) -> Size? {
  (stem, _) = file_name.bytes.cut_last('.')
  first_digit = (stem.find_last_where(byte => not byte.is_digit()) else -1) + 1

  // Some cameras put the month and the day before the counter, as in 03150042.JPG.
  digits = if first_digit == 0 and stem.size == dcf_name_size {
    stem[4..]
  } else {
    stem[first_digit..]
  }

  Size.of(try digits.parse_digits(10))
}

// Sorts names as people do, so that card2 comes before card10.
pub fn name_key(name: Str) -> List<(Int, List<u8>)> {
  var key = List<(Int, List<u8>)>()
  for run in name.bytes.chunks_by(byte => byte.is_digit()) {
    if run[0].is_digit() {
      number = run[run.skip(0, "0")..]
      key.push((number.size, number))
    } else {
      key.push((Int.max_value(), run.lower_ascii()))
    }
  }

  key
}

// Returns 100 for DCIM/100MEDIA.
fn folder_number(path: Str) -> Int? {
  name = try path.bytes.split('/').last()
  if name.size != dcf_name_size { return none }
  number = Int(try name[..3].parse_digits(10))
  if number >= 100 { number } else { none }
}

pub fn is_numbered(path: Str) -> Bool { folder_number(path) is not none }

// Returns the index of the number that follows the widest gap, if there are two numbers or more.
fn after_widest_gap(sorted: [Int]) -> Int? {
  var widest: Int? = none
  for index in 1..sorted.size {
    if widest is some(best)
        and sorted[index] - sorted[index - 1] <= sorted[best] - sorted[best - 1] {
      continue
    }

    widest = index
  }

  widest
}

// The camera's numbered folders come first, and then any others by name.
pub fn order_folders(paths: [Text]) -> List<Text> {
  // Names such as fox and Fox have the same key, and their order mustn't depend on how they came.
  by_name = paths.sorted().reversed().sorted_by(path => name_key(path))
  numbered = by_name
    .filter(path => folder_number(path) is not none)
    .sorted_by(path => folder_number(path) else panic("it was just found to have a number"))
  numbers = numbered.filter_map(path => folder_number(path))
  var start = 0
  if after_widest_gap(numbers) is some(index) {
    if numbers[index] - numbers[index - 1] > dcf_folder_count / 2 { start = index }
  }

  rotated(numbered, start) + by_name.filter(path => folder_number(path) is none)
}

fn rotated<T: Copy>(items: [T], start: Int) -> List<T> { items[start..] + items[..start] }

pub data Picture {
  path: Text,  // below the folder of cards
  counter: Size,
  clock: Seconds?,
  size: Int = 0,
}

// A reason to check a folder's order by eye.
pub type Doubt = repeated_counter(Int) | unclear_wrap(before: Int, after: Int)

pub data Order { pictures: List<Picture>, doubts: List<Doubt> }

pub fn order_pictures(folder: Str, pictures: [Picture], max_gap: Int) -> Order {
  // No picture is lost or repeated.
  claim is_permutation(result.pictures, pictures)

  sorted = pictures.sorted_by(picture => (picture.counter, picture.clock else 0))
  var doubts = List<Doubt>()
  if first_repeat(sorted) is some(counter) { doubts.push(:repeated_counter(counter)) }
  start = find_start(sorted, folder_number(folder) is not none, max_gap, edit doubts)
  Order { pictures: rotated(sorted, start), doubts }
}

fn first_repeat(sorted: [Picture]) -> Int? {
  for index in 1..sorted.size {
    if sorted[index].counter == sorted[index - 1].counter { return sorted[index].counter }
  }

  none
}

table Verdict       | is_wrapped: Bool | is_sure: Bool {
  wrapped           | true             | true
  probably_wrapped  | true             | false
  probably_straight | false            | false
  straight          | false            | true
}

// Judges whether a folder's high counters came before its low ones.
// - `is_wide`: the gap between them is over half of all counters, as after a wrap. Deleting many
//   pictures does that too.
// - `is_numbered`: the camera made the folder, and would normally begin another at a wrap.
// - `across_wrap`, `across_gap`: the clock looks steady from the high counters to the low ones, or
//   from the low to the high. Two resets to the same date can make it look so by chance.
table judge(is_wide: Bool, is_numbered: Bool, across_wrap: Bool, across_gap: Bool) -> Verdict {
  true  | _     | true  | _     => :wrapped
  true  | _     | false | false => :probably_wrapped
  true  | _     | false | true  => :probably_straight
  false | true  | true  | false => :probably_straight
  false | true  | _     | _     => :straight
  false | false | true  | _     => :probably_wrapped
  false | false | false | false => :probably_straight
  false | false | false | true  => :straight
}

// The counters lie on a circle, and the first picture normally follows the widest gap in it.
fn find_start(sorted: [Picture], is_numbered: Bool, max_gap: Int, edit doubts: List<Doubt>) -> Int {
  counters = sorted.map(picture => Int(picture.counter))
  var index = after_widest_gap(counters) else return 0
  highest = counters[counters.size - 1]
  var limit = dcf_picture_limit
  while limit <= highest { limit *= 10 }
  gap = counters[index] - counters[index - 1]
  if gap <= limit - highest + counters[0] {
    // With every counter in use there's no gap to go by, so only the clock can show a wrap.
    if is_numbered or counters[0] > 1 or highest < limit - 1 { return 0 }
    index = first_step_back(sorted) else return 0
  }

  low = sorted[..index]
  high = sorted[index..]
  verdict =
    judge(gap > limit / 2, is_numbered, runs_on(high, low, max_gap), runs_on(low, high, max_gap))
  if not verdict.is_sure {
    doubts.push(:unclear_wrap(counters[index - 1], counters[index]))
  }

  if verdict.is_wrapped { index } else { 0 }
}

fn first_step_back(pictures: [Picture]) -> Int? {
  for index in 1..pictures.size {
    (some(before), some(after)) = (pictures[index - 1].clock, pictures[index].clock) else continue
    if after < before { return index }
  }

  none
}

// Whether the clock looks steady from the end of `first` to the start of `second`.
pub fn runs_on(first: [Picture], second: [Picture], max_gap: Int) -> Bool {
  before = first.filter_map(picture => picture.clock).last() else return false
  after = second.filter_map(picture => picture.clock).first() else return false
  stretches.is_steady(before, after, max_gap)
}

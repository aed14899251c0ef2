// Reads the numbers in the names of files and folders, and puts names and folders in order.
import ./circles

// Under the cameras' common standard, DCF, names have eight characters, and folders are numbered
// from 100 to 999. Their numbers then start again.
const dcf_folder_count = 900
const dcf_name_size = 8

// Returns c for a/b/c, and for itself.
pub fn last_name(path: Str) -> Str { path.cut_last('/').1 else path }

// Returns the counter at the end of a file's name, as 42 for IMG_0042.JPG.
pub fn counter_of(file_name: Str) -> Size? {
  (stem, _) = file_name.bytes.cut_last('.')
  first_digit = (stem.find_last_where(byte => not byte.is_digit()) else -1) + 1

  // Some cameras put the month and the day before the counter, as in 03150042.JPG.
  digits = if first_digit == 0 and stem.size == dcf_name_size {
    stem[4..]
  } else {
    stem[first_digit..]
  }

  Size.of(try digits.parse_digits(10))
}

// Sorts names as people do, so that card2 comes before card10.
pub fn name_key(name: Str) -> List<(Int, List<u8>)> {
  var key = List<(Int, List<u8>)>()
  for run in name.bytes.chunks_by(byte => byte.is_digit()) {
    if run[0].is_digit() {
      number = run[run.skip(0, "0")..]
      key.push((number.size, number))
    } else {
      key.push((Int.max_value(), run.lower_ascii()))
    }
  }

  key
}

// Returns 100 for DCIM/100MEDIA.
fn folder_number(path: Str) -> Int? {
  claim if result is some(number) { 100 <= number <= 999 }

  name = last_name(path).bytes
  if name.size != dcf_name_size { return none }
  number = Int(try name[..3].parse_digits(10))
  if number >= 100 { number } else { none }
}

pub fn is_numbered(path: Str) -> Bool { folder_number(path) is not none }

// How far a folder's number has moved on since it was at `first`.
spec fn folders_since(first: Int, number: Int) -> Int {
  if number >= first { number - first } else { number + 900 - first }
}

// The camera made these while its folders' numbers went on from `first`, less than halfway round.
spec fn are_few_folders(paths: [Text], first: Int) -> Bool {
  every path in paths {
    if folder_number(path) is some(number) { folders_since(first, number) < 450 }
  }
}

spec fn are_as_made(paths: [Text], first: Int) -> Bool {
  every later in 0..paths.size {
    every earlier in 0..later {
      if folder_number(paths[earlier]) is some(before)
          and folder_number(paths[later]) is some(after) {
        folders_since(first, before) <= folders_since(first, after)
      }
    }
  }
}

// The camera's numbered folders come first, and then any others by name.
pub fn order_folders(paths: [Text]) -> List<Text> {
  claim is_permutation(result, paths)
  claim every later in 0..result.size {
    every earlier in 0..later {
      if is_numbered(result[later]) { is_numbered(result[earlier]) }
    }
  }

  claim every first in 100..1000 {
    if are_few_folders(paths, first) { are_as_made(result, first) }
  }

  // Names such as fox and Fox have the same key, and their order mustn't depend on how they came.
  by_name = paths.sorted().reversed().sorted_by(path => name_key(path))
  numbered = by_name
    .filter(path => folder_number(path) is not none)
    .sorted_by(path => folder_number(path) else panic("it was just found to have a number"))
  numbers = numbered.map(path => folder_number(path) else panic("it has a number"))
  prove every path in by_name { paths.has(path) }
  prove every index, path in numbered { paths.has(path) and folder_number(path) == numbers[index] }
  start = first_folder(numbers)
  in_order = circles.rotated(numbered, start)
  prove every first in 100..1000 {
    if are_few_folders(paths, first) { are_as_made(in_order, first) }
  } by {
    prove every index, number in numbers { folders_since(first, number) < 450 }
  }

  in_order + by_name.filter(path => folder_number(path) is none)
}

// Returns the index of the number that came first.
fn first_folder(sorted: [Int]) -> Int {
  proved require every later, number in sorted {
    100 <= number < 1000 and every earlier in 0..later { sorted[earlier] <= number }
  }

  claim 0 <= result <= sorted.size
  claim every first in 100..1000 {
    if every number in sorted { folders_since(first, number) < 450 } {
      (result == 0 and every number in sorted { number < first })
        or every index, number in sorted { (number >= first) == (index >= result) }
    }
  }

  index = circles.after_widest_gap(sorted) else return 0
  prove every first in 100..1000 {
    if (every number in sorted { folders_since(first, number) < 450 })
        and sorted[0] < first <= sorted[sorted.size - 1] {
      sorted[index] - sorted[index - 1] > 450
    }
  } by {
    spec wrap = sorted.find_where(number => number >= first) else 0
    prove wrap > 0 and sorted[wrap] - sorted[wrap - 1] > 450
  }

  if sorted[index] - sorted[index - 1] > dcf_folder_count / 2 { index } else { 0 }
}

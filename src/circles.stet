// Helps to order numbers that wrap, as counters and folder numbers do, and so lie on a circle.

spec fn is_widest(sorted: [Int], index: Int, count: Int) -> Bool {
  1 <= index < count <= sorted.size and every other in 1..count {
    sorted[other] - sorted[other - 1] <= sorted[index] - sorted[index - 1]
  }
}

// Returns the index of the number that follows the widest gap, if there are two numbers or more.
pub fn after_widest_gap(sorted: [Int]) -> Int? {
  claim if result is some(index) { is_widest(sorted, index, sorted.size) } else { sorted.size < 2 }

  var widest: Int? = none
  for index in 1..sorted.size {
    if widest is some(best)
        and sorted[index] - sorted[index - 1] <= sorted[best] - sorted[best - 1] {
      continue
    }

    widest = index
  }

  widest
}

pub fn rotated<T: Copy>(items: [T], start: Int) -> List<T> { items[start..] + items[..start] }

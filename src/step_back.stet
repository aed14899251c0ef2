// Notices a card whose clock steps back a little where its counters don't vouch for the order. A
// reset can do that, but so does a wrong order, as when the counter wraps at 999.
import ./pictures { Picture, are_joined }
import ./problems { Problem }

fn is_next(before: Picture, after: Picture) -> Bool {
  after.counter == before.counter + 1
    or (before.counter == 9999 and after.counter <= 1)
    or are_joined(before, after)
}

spec fn has_skip(pictures: [Picture], earlier: Int, later: Int) -> Bool {
  any index in 1..pictures.size {
    earlier < index <= later and not is_next(pictures[index - 1], pictures[index])
  }
}

// The clock steps back between these two by no more than `max_gap`, with no other clock between
// them, and the counters don't go up one by one all the way.
spec fn is_doubtful(pictures: [Picture], earlier: Int, later: Int, max_gap: Int) -> Bool {
  0 <= earlier < later < pictures.size
    and pictures[earlier].clock is some(before)
    and pictures[later].clock is some(after)
    and 0 < before - after <= max_gap
    and (every between in earlier + 1..later { pictures[between].clock is none })
    and has_skip(pictures, earlier, later)
}

// Returns the indexes of the first such pair.
fn first_doubtful(pictures: [Picture], max_gap: Int) -> (Int, Int)? {
  claim if result is some((earlier, later)) { is_doubtful(pictures, earlier, later, max_gap) }
  claim every later in 0..pictures.size {
    every earlier in 0..later {
      if is_doubtful(pictures, earlier, later, max_gap) {
        result is some((_, found)) and found <= later
      }
    }
  }

  var last: (Int, Int)? = none, has_skipped = false
  for index, picture in pictures {
    invariant if last is some((earlier, before)) {
      0 <= earlier < index
        and pictures[earlier].clock == before
        and (every between in earlier + 1..index { pictures[between].clock is none })
        and has_skipped == has_skip(pictures, earlier, index - 1)
    } else {
      every between in 0..index { pictures[between].clock is none }
    }

    if index > 0 and not is_next(pictures[index - 1], picture) { has_skipped = true }
    clock = picture.clock else continue
    if has_skipped and last is some((earlier, before)) and 0 < before - clock <= max_gap {
      return (earlier, index)
    }

    last = (index, clock)
    has_skipped = false
  }

  none
}

// `pictures` are the card's, in the order that they were given.
pub fn doubt_about(card: Str, pictures: [Picture], max_gap: Int) -> Problem? {
  (earlier, later) = try first_doubtful(pictures, max_gap)
  detail = "the clock steps back from {pictures[earlier].path} to {pictures[later].path}, "
    + "so check that they're in order"
  Problem { kind: :doubtful_order, path: card, detail }
}

// A still or a video on a card, which is what the rest of the program orders and times.
import ./wall_time { WallTime }

// Where the video of a pair comes, beside its still.
pub type Side = before | after

pub data Picture {
  path: Text,  // below the folder of cards
  counter: Size,
  clock: WallTime?,
  size: Int = 0,
  is_video: Bool = false,
  side: Side? = none,  // It's none but for a video that `pairs.pair_up` has put in a pair.
}

// Pictures with the same counter come in this order.
pub fn Picture.rank(self) -> Int {
  if @side is :before { 0 } else if not @is_video { 1 } else { 2 }
}

// A counter repeats only if two stills have it, or two videos.
pub spec fn repeat(first: Picture, second: Picture) -> Bool {
  first.counter == second.counter and first.is_video == second.is_video
}

// Whether two pictures that come one after the other are a pair, and so count as one.
pub fn are_joined(first: Picture, second: Picture) -> Bool {
  first.side is :before or second.side is :after
}

// A still or a video on a card, which is what the rest of the program orders and times.
import ./wall_time { Seconds }

// Pictures with the same counter come in this order.
pub table Role | is_video: Bool {
  video_before | true  // It's in a pair, and comes before its still.
  still        | false
  video_after  | true  // It's in a pair, and comes after its still.
  video        | true
}

pub data Picture {
  path: Text,  // below the folder of cards
  counter: Size,
  clock: Seconds?,
  size: Int = 0,
  role: Role = :still,
}

// A counter repeats only if two stills have it, or two videos.
pub spec fn repeat(first: Picture, second: Picture) -> Bool {
  first.counter == second.counter and first.role.is_video == second.role.is_video
}

// Whether two pictures that come one after the other are a pair, and so count as one.
pub fn are_joined(before: Picture, after: Picture) -> Bool {
  before.role is :video_before or after.role is :video_after
}

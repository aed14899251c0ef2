// Notices a card whose videos are out of step with its stills, as when the camera stamps them in
// another zone, or with a fixed date. Every list here is a card's pictures, in order.
import ./counters { Picture }
import ./pairs
import ./problems { Problem }
import ./stretches
import ./wall_time { Seconds }

pub fn problem_with(card: Str, pictures: [Picture], max_gap: Int) -> Problem? {
  index = try [first_far_from_still(pictures), first_in_step_back(pictures, max_gap)]
    .filter_map(found => found)
    .min()
  detail = "{pictures[index].path} is out of step with the stills, so no video's clock is used"
  Problem { kind: :video_clock, path: card, detail }
}

// Returns the index of the first video whose clock is too far from that of its pair's still.
fn first_far_from_still(pictures: [Picture]) -> Int? {
  for index, picture in pictures {
    taken = pairs.still_of(pictures, index)?.clock else continue
    if picture.clock is some(begun) and (begun - taken).abs() > pairs.max_apart { return index }
  }

  none
}

// Returns the index of the first video in a step back, between two stills that are steady.
fn first_in_step_back(pictures: [Picture], max_gap: Int) -> Int? {
  var still_clock: Seconds? = none, last: (Int, Seconds)? = none, suspect: Int? = none
  for index, picture in pictures {
    clock = picture.clock else continue
    if suspect is none and last is some((earlier, before)) and clock < before {
      suspect = if pictures[earlier].role.is_video { earlier } else { index }
    }

    last = (index, clock)
    if picture.role.is_video { continue }
    if suspect is not none
        and still_clock is some(start)
        and stretches.is_steady(start, clock, max_gap) {
      return suspect
    }

    still_clock = clock
    suspect = none
  }

  none
}

// Returns the pictures with no clocks on their videos.
pub fn dropped(pictures: [Picture]) -> List<Picture> {
  pictures.map(picture => if picture.role.is_video {
    Picture { ..picture, clock: none }
  } else {
    picture
  })
}

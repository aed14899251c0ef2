// Some cameras give a still and its video the same counter. If they're ordered together, they're a
// pair, which the video's role records.
import ./counters { Picture, Role }
import ./wall_time { Seconds }

// The most seconds by which the clocks of a pair should differ.
pub const max_apart = 600

// Adds the role of each video that has a still among these pictures, which are ordered together.
pub fn add_roles(together: [Picture], edit roles: Map<Text, Role>) {
  // Should a counter repeat, its earliest still decides.
  var still_clocks = Map<Int, Seconds?>()
  for still in together
      .filter(picture => not picture.role.is_video)
      .sorted_by(still => still.clock else 0) {
    _ = still_clocks.get_or_insert(still.counter, still.clock)
  }

  for picture in together {
    if picture.role.is_video and still_clocks.get(picture.counter) is some(still) {
      roles[picture.path] = role_beside(still, picture.clock)
    }
  }
}

fn role_beside(still: Seconds?, video: Seconds?) -> Role {
  if (still, video) is (some(taken), some(begun)) and 0 < taken - begun <= max_apart {
    :video_before
  } else {
    :video_after
  }
}

// Whether two pictures that come one after the other count as one.
pub fn are_joined(before: Picture, after: Picture) -> Bool {
  before.role is :video_before or after.role is :video_after
}

// Returns the still of the picture at `index` in a card's order, if that's the video of a pair.
pub fn still_of(ordered: [Picture], index: Int) -> Picture? {
  match ordered[index].role {
    :video_before => ordered[index..].first_where(other => other.role is :still)
    :video_after => ordered[..index].last_where(other => other.role is :still)
    :still | :video => none
  }
}

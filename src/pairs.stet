// Some cameras give a still and its video the same counter. If they're ordered together, they're a
// pair, which the video's role records.
import ./copies
import ./layout
import ./pictures { Picture, Role }
import ./wall_time { Seconds }

// The most seconds by which the clocks of a pair should differ.
pub const max_apart = 600

// Gives each video that will be ordered together with its still a role in that pair.
pub fn pair_up(card: Str, take pictures: List<Picture>) -> List<Picture> {
  claim every path: Text {
    copies.tally(result, [], path) == copies.tally(old pictures, [], path)
  }

  if not pictures.any(picture => picture.role.is_video) { return pictures }
  var roles = Map<Text, Role>()
  layout.each_batch(card, pictures, together => add_roles(together, edit roles))
  pictures.map(picture => Picture { ..picture, role: roles.get(picture.path) else picture.role })
}

// Adds the role of each video that has a still among these pictures, which are ordered together.
fn add_roles(together: [Picture], edit roles: Map<Text, Role>) {
  // Should a counter repeat, its earliest still decides.
  var still_clocks = Map<Int, Seconds?>()
  for still in together
      .filter(picture => not picture.role.is_video)
      .sorted_by(still => still.clock else 0) {
    _ = still_clocks.get_or_insert(still.counter, still.clock)
  }

  for picture in together {
    if picture.role.is_video and still_clocks.get(picture.counter) is some(still) {
      roles[picture.path] = role_beside(still, picture.clock)
    }
  }
}

fn role_beside(still: Seconds?, video: Seconds?) -> Role {
  if (still, video) is (some(taken), some(begun)) and 0 < taken - begun <= max_apart {
    :video_before
  } else {
    :video_after
  }
}

// Returns the still of the picture at `index` in a card's order, if that's the video of a pair.
pub fn still_of(ordered: [Picture], index: Int) -> Picture? {
  match ordered[index].role {
    :video_before => ordered[index..].first_where(other => other.role is :still)
    :video_after => ordered[..index].last_where(other => other.role is :still)
    :still | :video => none
  }
}

// Some cameras give a still and its video the same counter. If they're ordered together, they're a
// pair, which the video's side records.
import ./copies
import ./layout
import ./pictures { Picture, Side }
import ./wall_time { WallTime }

// The most seconds by which the clocks of a pair should differ.
pub const max_apart = 600

// Gives each video that will be ordered together with its still a side in that pair.
pub fn pair_up(card: Str, take pictures: List<Picture>) -> List<Picture> {
  claim every path: Text {
    copies.tally(result, [], path) == copies.tally(old pictures, [], path)
  }

  if not pictures.any(picture => picture.is_video) { return pictures }
  var sides = Map<Text, Side>()
  layout.each_batch(card, pictures, together => add_sides(together, edit sides))
  pictures.map(picture => Picture { ..picture, side: sides.get(picture.path) })
}

// Adds the side of each video that has a still among these pictures, which are ordered together.
fn add_sides(together: [Picture], edit sides: Map<Text, Side>) {
  // Should a counter repeat, its earliest still decides.
  var still_clocks = Map<Int, WallTime?>()
  for still in together
      .filter(picture => not picture.is_video)
      .sorted_by(still => still.clock else 0) {
    _ = still_clocks.get_or_insert(still.counter, still.clock)
  }

  for picture in together {
    if picture.is_video and still_clocks.get(picture.counter) is some(still) {
      sides[picture.path] = side_of(still, picture.clock)
    }
  }
}

fn side_of(still: WallTime?, video: WallTime?) -> Side {
  if (still, video) is (some(taken), some(begun)) and 0 < taken - begun <= max_apart {
    :before
  } else {
    :after
  }
}

// Returns the still of the picture at `index` in a card's order, if that's the video of a pair.
pub fn still_of(ordered: [Picture], index: Int) -> Picture? {
  match try ordered[index].side {
    :before => ordered[index..].first_where(other => not other.is_video)
    :after => ordered[..index].last_where(other => not other.is_video)
  }
}

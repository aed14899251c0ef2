// Reads the copied cards, and puts each one's pictures in order.
import io
import ./clocks { Discounted }
import ./copies { Copied, Originals }
import ./layout { CardOrder }
import ./makes
import ./naming
import ./pairs
import ./pictures { Picture }
import ./problems { Problem }
import ./sharing
import ./step_back
import ./unwiped
import ./video_clocks
import ./walk

// The cards are in the order of their names. The log knows a card by its name alone.
pub data Camera { name: Text, cards: List<Card> }
  where every later in 0..cards.size {
    every earlier in 0..later { cards[earlier].name != cards[later].name }
  }

pub data Card {
  name: Text,
  pictures: List<Picture>,  // in picture order
  copies: List<Copied> = [],
}

// Fails if the top folder can't be listed, or the disk fails. Other trouble is added to `problems`.
pub fn scan(
  top: io.Folder,
  max_gap: Int,
  edit problems: List<Problem>,
  with_videos: Bool = false,
) -> List<Camera> {
  // A video never breaks a stretch.
  claim if succeeds {
    every camera in result {
      every card in camera.cards { video_clocks.break_no_stretch(card.pictures, max_gap) }
    }
  }

  var cameras = List<Camera>()
  for camera in walk.find_cameras(top, with_videos, edit problems) {
    var cards = List<Card>(), originals = Originals.new(), discounted = Discounted.new()
    for card in walk.find_cards(top, camera, with_videos, edit problems) {
      cards.push(
        read_card(top, card, with_videos, max_gap, edit originals, edit discounted, edit problems)
      )
    }

    cameras.push(Camera { name: camera, cards })
  }

  sharing.report(top, cameras, edit problems)
  cameras
}

// `originals` and `discounted` are the camera's, from its cards so far.
fn read_card(
  top: io.Folder,
  card: Str,
  with_videos: Bool,
  max_gap: Int,
  edit originals: Originals,
  edit discounted: Discounted,
  edit problems: List<Problem>,
) -> Card {
  // Each picture that's found is listed once, either in the card's order or among its copies.
  claim if succeeds {
    any walk.find_pictures(_, _, _, _) returned found {
      every path: Text {
        copies.tally(result.pictures, result.copies, path) == copies.tally(found, [], path)
      }
    }
  }

  claim if succeeds { video_clocks.break_no_stretch(result.pictures, max_gap) }
  claim if succeeds and result.copies.size > 0 {
    any problem in problems { problem.kind is :copies }
  }

  files = walk.find_pictures(top, card, with_videos, edit problems)
  as_read = clocks.read(top, files, edit discounted)

  // Copies have no say in the order, so they go first.
  sifted = originals.sift(top, card, as_read.files, max_gap)
  discounted.add_copies(sifted.copies)

  (order, out_of_step) = put_in_order(card, discounted.apply(sifted.listed), max_gap)
  if out_of_step is not none { discounted.add_videos(as_read.files) }
  too_old = unwiped.doubt_about(card, discounted.apply(sifted.with_earlier), sifted.copies, max_gap)

  // The card's rows come in this order, after those of the walk.
  problems.append(as_read.problems(out_of_step))
  problems.append(all_doubts(card, order, too_old, max_gap))
  if makes.problem_with(card, order.pictures, as_read.makes) is some(row) { problems.push(row) }
  problems.append(sifted.problems())
  Card { name: naming.last_name(card), pictures: order.pictures, copies: sifted.copies }
}

// Also returns the row that says that the card's videos are out of step, if they are.
fn put_in_order(card: Str, take pictures: List<Picture>, max_gap: Int) -> (CardOrder, Problem?) {
  claim video_clocks.break_no_stretch(result.0.pictures, max_gap)
  claim every path: Text {
    copies.tally(result.0.pictures, [], path) == copies.tally(old pictures, [], path)
  }

  order = layout.order_card(card, pairs.pair_up(card, pictures), max_gap)
  out_of_step = video_clocks.problem_with(card, order.pictures, max_gap) else return (order, none)
  (order_by_stills(card, order.pictures, max_gap), out_of_step)
}

// Drops the videos' clocks. They may have misled the search for a wrap, so this looks for it again.
fn order_by_stills(card: Str, ordered: [Picture], max_gap: Int) -> CardOrder {
  claim video_clocks.break_no_stretch(result.pictures, max_gap)
  claim every picture in ordered { picture.is_video or result.pictures.has(picture) }
  claim every path: Text {
    copies.tally(result.pictures, [], path) == copies.tally(ordered, [], path)
  }

  layout.order_card(card, clocks.drop_where(ordered, picture => picture.is_video), max_gap)
}

// Any other doubt may explain a step back of the clock, so that's reported only if there's none.
fn all_doubts(card: Str, order: CardOrder, too_old: Problem?, max_gap: Int) -> List<Problem> {
  if too_old is some(doubt) { return order.doubts + [doubt] }
  if not order.doubts.is_empty() { return order.doubts }
  if step_back.doubt_about(card, order.pictures, max_gap) is some(doubt) { [doubt] } else { [] }
}

// Notices a card that has pictures from before the end of an earlier one, as when blanks were
// deleted from one copy of a card, and came back with the next because it wasn't wiped. A camera's
// cards are listed one after the other, so those pictures are out of order.
import ./copies { Copied }
import ./counters
import ./layout
import ./pairs
import ./pictures { Picture }
import ./problems { Problem }

// `with_earlier` are the card's own pictures, with those of earlier cards put back among them.
// Those should all come first.
pub fn doubt_about(card: Str, with_earlier: [Picture], copies: [Copied], max_gap: Int) -> Problem? {
  from_earlier = copies.filter(copied => copied.is_from_earlier(card))
  original_of = Map.of(from_earlier, copied => (copied.path, copied.original))

  // The doubts that matter are those about the card's own pictures, which are reported elsewhere.
  order = layout.order_card(card, pairs.pair_up(card, with_earlier), max_gap)
  dated = order.pictures.filter(picture => picture.clock is not none)
  for index in 1..dated.size {
    before = dated[index - 1]
    original = original_of.get(dated[index].path) else continue
    if not original_of.has(before.path) and counters.runs_on([before], [dated[index]], max_gap) {
      detail = "{before.path} seems older than {original}, on an earlier card"
      return Problem { kind: :doubtful_order, path: card, detail }
    }
  }

  none
}

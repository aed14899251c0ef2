// Notices a card that has pictures from before the end of an earlier one, as when blanks were
// deleted from one copy of a card, and came back with the next because it wasn't wiped. A camera's
// cards are listed one after the other, so those pictures are out of order.
import ./copies { Copied }
import ./counters { Picture }
import ./layout
import ./problems { Problem }

// `found` are all the card's files, and `copies` those of them that were sifted out, before any
// traded places with its original.
//
// An earlier card's pictures are put back among this card's own. They should all come first.
pub fn doubt_about(card: Str, found: [Picture], copies: [Copied], max_gap: Int) -> Problem? {
  (original_of, repeats) = split_copies(card, copies)
  if original_of.is_empty() { return none }
  repeated = Set.of(repeats.map(copied => copied.path))
  (distinct, _) =
    layout.list_at_home(card, found.filter(picture => not repeated.has(picture.path)), repeats)

  // The doubts that matter are those about the card's own pictures, which are reported elsewhere.
  order = layout.order_card(card, layout.pair_up(card, distinct), max_gap)
  dated = order.pictures.filter(picture => picture.clock is not none)
  for index in 1..dated.size {
    before = dated[index - 1]
    original = original_of.get(dated[index].path) else continue
    if not original_of.has(before.path) and counters.runs_on([before], [dated[index]], max_gap) {
      detail = "{before.path} seems older than {original}, on an earlier card"
      return Problem { kind: :doubtful_order, path: card, detail }
    }
  }

  none
}

// Maps each copy of an earlier card's picture to that picture. All copies but this card's first of
// each such picture are also returned as repeats of a file on this card.
fn split_copies(card: Str, copies: [Copied]) -> (Map<Text, Text>, List<Copied>) {
  var original_of = Map<Text, Text>(), first_copy_of = Map<Text, Text>(), repeats = List<Copied>()
  for copied in copies {
    if copied.original.starts_with("{card}/") {
      repeats.push(copied)
      continue
    }

    original_of[copied.path] = copied.original
    if first_copy_of.get(copied.original) is some(first) {
      repeats.push(Copied { path: copied.path, original: first })
    } else {
      first_copy_of[copied.original] = copied.path
    }
  }

  (original_of, repeats)
}

// Finds the picture that a line of the log names as its test shot.
import ./cards { Card }
import ./naming
import ./pairs

// The picture is `listed` by this path. If it's a copy of it that has the name, that's `via_copy`.
pub data Match { listed: Text, via_copy: Text? }

// Returns the copy that was found on this card, if its picture is listed on another.
pub fn Match.copy_from_elsewhere(self, card: Card) -> Text? {
  copied = try @via_copy
  if card.pictures.any(picture => picture.path == @listed) { none } else { copied }
}

pub data NotFound { reason: Text }

// `cards` are all of the camera's, since this card may have copies of a pair on an earlier one.
pub fn find(card: Card, name: Str, cards: [Card]) -> Match {
  // It never chooses among pictures that have the name, except for a pair's still over its video.
  claim every picture in card.pictures {
    if succeeds and is_named(picture.path, name) {
      result.listed == picture.path or still_of(picture.path, cards) == result.listed
    }
  }

  // Nor does it among those that had it before they were sorted, if no file has it now.
  claim every picture in card.pictures {
    if succeeds and was_named(picture.path, name) {
      result.listed == picture.path
        or still_of(picture.path, cards) == result.listed
        or (any other in card.pictures { is_named(other.path, name) })
        or any copied in card.copies { is_named(copied.path, name) }
    }
  }

  claim if succeeds {
    (any picture in card.pictures {
      result.listed == picture.path
        and (is_named(picture.path, name) or was_named(picture.path, name))
    })
      or any copied in card.copies {
        result.listed == copied.original
          and (is_named(copied.path, name) or was_named(copied.path, name))
      }
  }

  claim if succeeds and result.via_copy is none { is_listed_on(card, result.listed) }

  var matches = matches_where(card, path => is_named(path, name))
  if matches.is_empty() { matches = matches_where(card, path => was_named(path, name)) }
  first = matches.first() else fail NotFound { reason: "card {card.name} has no picture {name}" }
  if matches.size == 1 { return first }

  // Only a counter can fit both pictures of a pair, and it means the still.
  still = still_of(first.listed, cards)
  chosen = matches.first_where(other => other.listed == still) else first
  for other in matches {
    if other.listed != chosen.listed and still_of(other.listed, cards) != chosen.listed {
      fail NotFound { reason: "{name} could be {chosen.listed} or {other.listed}" }
    }
  }

  chosen
}

// The match is for a file on the card that fits.
spec fn is_on(card: Card, found: Match, fits: fn(Str) -> Bool) -> Bool {
  if found.via_copy is some(path) {
    fits(path)
      and any copied in card.copies { copied.path == path and copied.original == found.listed }
  } else {
    any picture in card.pictures { fits(picture.path) and picture.path == found.listed }
  }
}

pub spec fn is_listed_on(card: Card, path: Text) -> Bool {
  any picture in card.pictures { picture.path == path }
}

// Returns one match for each picture that has such a file on the card, with the first such file.
fn matches_where(card: Card, fits: fn(Str) -> Bool) -> List<Match> {
  claim every picture in card.pictures {
    if fits(picture.path) {
      any found in result { found.listed == picture.path }
    }
  }

  claim every found in result { is_on(card, found, fits) }

  var matches = Map<Text, Match>()
  for done, picture in card.pictures {
    invariant every other in card.pictures[..done] {
      if fits(other.path) { matches.has(other.path) }
    }

    invariant every listed, found in matches { found.listed == listed and is_on(card, found, fits) }

    if fits(picture.path) {
      matches[picture.path] = Match { listed: picture.path, via_copy: none }
    }
  }

  for copied in card.copies {
    invariant every other in card.pictures {
      if fits(other.path) { matches.has(other.path) }
    }

    invariant every listed, found in matches { found.listed == listed and is_on(card, found, fits) }

    if fits(copied.path) and not matches.has(copied.original) {
      matches[copied.original] = Match { listed: copied.original, via_copy: copied.path }
    }
  }

  matches.values()
}

// The log may give a picture's counter, its file's name, or the end of its path, in any case.
fn is_named(path: Str, name: Str) -> Bool {
  if name.parse_digits(10) is some(number) {
    return naming.counter_of(naming.last_name(path)) is some(counter) and u64(counter) == number
  }

  name.size <= path.size
    and (name.size == path.size or path[path.size - name.size - 1] == '/')
    and path.bytes.last_items(name.size).equals_no_case_ascii(name)
}

// Whether the picture had this name before it was sorted into unnumbered subfolders.
fn was_named(path: Str, name: Str) -> Bool {
  (parent, some(file_name)) = path.cut_last('/') else return false
  var folder = parent
  while not naming.is_numbered(folder) and folder.cut_last('/') is (above, some(_)) {
    if is_named("{above}/{file_name}", name) { return true }
    folder = above
  }

  false
}

// Returns the path of this picture's still, if it's the video of a pair on one of the cards.
fn still_of(path: Text, cards: [Card]) -> Text? {
  for card in cards {
    index =
      card.pictures.find_where(picture => picture.is_video and picture.path == path) else continue
    return pairs.still_of(card.pictures, index)?.path
  }

  none
}

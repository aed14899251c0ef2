// Joins a camera's cards with its lines of the log, to make the readings and the logged times that
// the timeline works on.
import ./cards { Camera, Card }
import ./counters { Picture }
import ./problems { Problem }
import ./stretches { Reading }
import ./timeline { Logged }
import ./visits { Visit }

// A picture with no clock has no reading of its own, so its `reading` is the one that follows it.
pub data Shot { card: Text, picture: Picture, reading: Size }

pub data Record {
  shots: List<Shot> = [],  // in picture order
  readings: List<Reading> = [],
  log: List<Logged> = [],
  visits: List<Visit> = [],  // one for each item of `log`
}

pub spec fn has_clock(shot: Shot) -> Bool { shot.picture.clock is not none }

// The first reading that comes after the shot.
pub spec fn reading_after(shot: Shot) -> Int {
  shot.reading + if has_clock(shot) { 1 } else { 0 }
}

// Each picture with a clock has a reading of its own, which is that clock, in picture order.
pub spec fn are_read(shots: [Shot], readings: [Reading]) -> Bool {
  every later, shot in shots {
    reading_after(shot) <= readings.size
      and (if shot.picture.clock is some(clock) { readings[shot.reading].clock == clock })
      and every earlier in 0..later { reading_after(shots[earlier]) <= shot.reading }
  }
}

// Both have clocks, and no shot between them does.
pub spec fn are_neighbors(shots: [Shot], earlier: Int, later: Int) -> Bool {
  0 <= earlier < later < shots.size
    and has_clock(shots[earlier])
    and has_clock(shots[later])
    and every between in earlier + 1..later { not has_clock(shots[between]) }
}

// A service comes between two pictures just if they're on different cards.
pub spec fn break_at_cards(shots: [Shot], readings: [Reading]) -> Bool {
  every later, shot in shots {
    every earlier in 0..later {
      if are_neighbors(shots, earlier, later) {
        readings.get(shot.reading) is some(reading)
          and if shots[earlier].card == shot.card {
            not reading.follows_service and shot.reading == shots[earlier].reading + 1
          } else {
            reading.follows_service
          }
      }
    }
  }
}

// The shots are the cards' pictures, each once, in order and under its own card's name.
pub spec fn lists_cards(shots: [Shot], cards: [Card]) -> Bool {
  shots.map(shot => shot.picture) == cards.flat_map(card => card.pictures) and every shot in shots {
    any card in cards { card.name == shot.card and card.pictures.has(shot.picture) }
  }
}

// `visits` are those to this camera. Any that fit no card or picture are added to `problems`.
pub fn join(camera: Camera, visits: [Visit], edit problems: List<Problem>) -> Record {
  claim lists_cards(result.shots, camera.cards)
  claim are_read(result.shots, result.readings)
  claim break_at_cards(result.shots, result.readings)

  var record = Record {}
  for done, card in camera.cards {
    invariant lists_cards(record.shots, camera.cards[..done])
    invariant are_read(record.shots, record.readings)
    invariant break_at_cards(record.shots, record.readings)

    record.add_card_change(
      visits.filter(visit => visit.card == card.name and visit.event is :card_in)
    )
    record.add_pictures(card)
    record.add_card_change(
      visits.filter(visit => visit.card == card.name and visit.event is :card_out)
    )
  }

  var reading_of = Map<Text, Size>()
  for shot in record.shots {
    if shot.picture.clock is not none { reading_of[shot.picture.path] = shot.reading }
  }

  for visit in visits {
    {
      card = camera.cards.first_where(card => card.name == visit.card)
        else fail Unmatched { reason: "{camera.name} has no card named {visit.card}" }
      :test_shot(name) = visit.event else continue
      path = find_picture(card, name)
      reading = reading_of.get(path)
        else fail Unmatched { reason: "the clock of {path} is unknown" }
      record.add_visit(visit, reading)
    } catch e {
      problems.push(unmatched(visit, e.reason))
    }
  }

  record
}

type Unmatched { reason: Text }

pub fn unmatched(visit: Visit, reason: Str) -> Problem {
  Problem { kind: :unmatched, log_line: visit.line, detail: reason }
}

spec fn has_added(after: Record, before: Record, card: Text, pictures: [Picture]) -> Bool {
  after.shots.size == before.shots.size + pictures.size
    and before.shots.is_prefix_of(after.shots)
    and before.readings.is_prefix_of(after.readings)
    and every index in before.shots.size..after.shots.size {
      shot = after.shots[index]
      shot.card == card
        and shot.picture == pictures[index - before.shots.size]
        and shot.reading >= before.readings.size
    }
}

fn Record.add_pictures(edit self, card: Card) {
  proved require are_read(@shots, @readings), break_at_cards(@shots, @readings)
  proved require every shot in @shots { shot.card != card.name }
  claim are_read(@shots, @readings) and break_at_cards(@shots, @readings)
  claim has_added(self, old self, card.name, card.pictures)

  first = @readings.size
  for done, picture in card.pictures {
    invariant are_read(@shots, @readings)
    invariant break_at_cards(@shots, @readings)
    invariant has_added(self, old self, card.name, card.pictures[..done])
    invariant if @readings.size > first {
      any index in (old @shots).size..@shots.size {
        has_clock(@shots[index]) and @shots[index].reading == @readings.size - 1
      }
    }

    @shots.push(Shot { card: card.name, picture, reading: @readings.size })
    if picture.clock is some(clock) {
      @readings.push(Reading { clock, follows_service: @readings.size == first })
    }
  }
}

// A card going in or coming out is a stretch of its own, with one reading and no picture. So it
// bounds the ranges beside it, and can be contradicted, just as a test shot can.
fn Record.add_card_change(edit self, visits: [Visit]) {
  if visits.is_empty() { return }
  for visit in visits { @add_visit(visit, @readings.size) }
  @readings.push(Reading { clock: 0, follows_service: true })
}

fn Record.add_visit(edit self, visit: Visit, reading: Size) {
  @log.push(Logged { reading, at: visit.at })
  @visits.push(visit)
}

// The log may give a picture's counter, its file's name, or the end of its path, in any case.
fn is_named(path: Str, name: Str) -> Bool {
  if name.parse_digits(10) is some(number) {
    return counters.counter_of(path.cut_last('/').1 else path) is some(counter)
      and u64(counter) == number
  }

  name.size < path.size
    and path[path.size - name.size - 1] == '/'
    and path.bytes.last_items(name.size).equals_no_case_ascii(name)
}

// Whether the picture had this name before it was sorted into unnumbered subfolders.
fn was_named(path: Str, name: Str) -> Bool {
  (parent, some(file_name)) = path.cut_last('/') else return false
  var folder = parent
  while not counters.is_numbered(folder) and folder.cut_last('/') is (above, some(_)) {
    if is_named("{above}/{file_name}", name) { return true }
    folder = above
  }

  false
}

// Returns the paths of the pictures that match, with a copy's original in place of the copy.
fn paths_where(card: Card, matches: fn(Str) -> Bool) -> List<Text> {
  var paths = Set<Text>()
  for picture in card.pictures {
    if matches(picture.path) { paths.add(picture.path) }
  }

  for copied in card.copies {
    if matches(copied.path) { paths.add(copied.original) }
  }

  paths.keys()
}

fn find_picture(card: Card, name: Str) -> Text {
  var paths = paths_where(card, path => is_named(path, name))
  if paths.is_empty() { paths = paths_where(card, path => was_named(path, name)) }
  match paths {
    [] => fail Unmatched { reason: "card {card.name} has no picture {name}" }
    [path] => path
    [first, second, ..] => fail Unmatched { reason: "{name} could be {first} or {second}" }
  }
}

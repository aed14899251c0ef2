// Joins a camera's cards with its lines of the log, to make the readings and the logged times that
// the timeline works on.
import ./cards { Camera, Card }
import ./log_lines { Line }
import ./pictures { Picture }
import ./problems { Problem, is_reported }
import ./stretches { Reading }
import ./timeline { Logged }
import ./visits { Visit }

// A picture with no clock has no reading of its own, so its `reading` is the one that follows it.
pub data Shot { card: Text, picture: Picture, reading: Size }

pub data Record {
  shots: List<Shot> = [],  // in picture order
  readings: List<Reading> = [],
  log: List<Logged> = [],
  visits: List<Visit> = [],  // one for each item of `log`
}

pub spec fn has_clock(shot: Shot) -> Bool { shot.picture.clock is not none }

// The first reading that comes after the shot.
pub spec fn reading_after(shot: Shot) -> Int {
  shot.reading + if has_clock(shot) { 1 } else { 0 }
}

// Each picture with a clock has a reading of its own, which is that clock, in picture order.
pub spec fn are_read(shots: [Shot], readings: [Reading]) -> Bool {
  every later, shot in shots {
    reading_after(shot) <= readings.size
      and (if shot.picture.clock is some(clock) { readings[shot.reading].clock == clock })
      and every earlier in 0..later { reading_after(shots[earlier]) <= shot.reading }
  }
}

// Both have clocks, and no shot between them does.
pub spec fn are_neighbors(shots: [Shot], earlier: Int, later: Int) -> Bool {
  0 <= earlier < later < shots.size
    and has_clock(shots[earlier])
    and has_clock(shots[later])
    and every between in earlier + 1..later { not has_clock(shots[between]) }
}

// A service comes between two pictures just if they're on different cards.
pub spec fn break_at_cards(shots: [Shot], readings: [Reading]) -> Bool {
  every later, shot in shots {
    every earlier in 0..later {
      if are_neighbors(shots, earlier, later) {
        readings.get(shot.reading) is some(reading)
          and if shots[earlier].card == shot.card {
            not reading.follows_service and shot.reading == shots[earlier].reading + 1
          } else {
            reading.follows_service
          }
      }
    }
  }
}

// The shots are the cards' pictures, each once, in order and under its own card's name.
pub spec fn lists_cards(shots: [Shot], cards: [Card]) -> Bool {
  shots.map(shot => shot.picture) == cards.flat_map(card => card.pictures) and every shot in shots {
    any card in cards { card.name == shot.card and card.pictures.has(shot.picture) }
  }
}

// The reading is a stretch of its own, and no picture's.
pub spec fn stands_alone(reading: Int, shots: [Shot], readings: [Reading]) -> Bool {
  0 <= reading < readings.size
    and readings[reading].follows_service
    and (if reading + 1 < readings.size { readings[reading + 1].follows_service })
    and every shot in shots { not (has_clock(shot) and shot.reading == reading) }
}

// The change of card happened before the pictures on the card of this name were taken.
pub spec fn precedes(change: Visit, card: Text, cards: [Card]) -> Bool {
  opaque
  (change.card == card and change.event is :card_in) or any later in 0..cards.size {
    cards[later].name == card and any earlier in 0..later { cards[earlier].name == change.card }
  }
}

// The visit is a test shot, and this is the picture that it names.
pub spec fn names(visit: Visit, shot: Shot, cards: [Card]) -> Bool {
  opaque
  log_lines.names(visit, shot.picture.path, cards)
}

// The visit is a test shot, and the picture that it names isn't one that its card lists.
pub spec fn is_listed_elsewhere(visit: Visit, shots: [Shot], cards: [Card]) -> Bool {
  any shot in shots {
    names(visit, shot, cards) and not any card in cards {
      card.name == visit.card and any picture in card.pictures { picture.path == shot.picture.path }
    }
  }
}

// A test shot has its picture's reading. A change of card has one of its own, which comes after
// all the pictures that were taken before it, and before all the rest.
pub spec fn is_reading_of(reading: Int, visit: Visit, record: Record, cards: [Card]) -> Bool {
  if visit.event is :test_shot(_) {
    any shot in record.shots {
      shot.reading == reading and has_clock(shot) and names(visit, shot, cards)
    }
  } else {
    stands_alone(reading, record.shots, record.readings) and every shot in record.shots {
      if precedes(visit, shot.card, cards) {
        reading < shot.reading
      } else {
        reading_after(shot) <= reading
      }
    }
  }
}

pub spec fn is_usable(visit: Visit, shots: [Shot], cards: [Card]) -> Bool {
  if visit.event is :test_shot(_) {
    any shot in shots { has_clock(shot) and names(visit, shot, cards) }
  } else {
    any card in cards { card.name == visit.card }
  }
}

// Each logged time is that of one of the visits, and is given to the right reading.
pub spec fn follows_log(record: Record, visits: [Visit], cards: [Card]) -> Bool {
  record.log.size == record.visits.size and every index, logged in record.log {
    visit = record.visits[index]
    visits.has(visit)
      and logged.at == visit.at
      and logged.reading < record.readings.size
      and is_reading_of(logged.reading, visit, record, cards)
  }
}

// `visits` are those to this camera. Any that fit no card or picture are added to `problems`, and
// so is each card's first whose test shot is listed on another card.
pub fn join(camera: Camera, visits: [Visit], edit problems: List<Problem>) -> Record {
  claim lists_cards(result.shots, camera.cards)
  claim are_read(result.shots, result.readings)
  claim break_at_cards(result.shots, result.readings)
  claim follows_log(result, visits, camera.cards)

  // Every line of the log that can be used is, and no other is dropped without a word.
  claim every visit in visits {
    if is_usable(visit, result.shots, camera.cards) { result.visits.has(visit) }
  }

  claim every visit in visits {
    result.visits.has(visit) or is_reported(problems, :unmatched, visit.line)
  }

  claim every visit in visits {
    if is_listed_elsewhere(visit, result.shots, camera.cards) {
      log_lines.is_doubted(visit, problems)
    }
  }

  claim (old problems).is_prefix_of(problems)

  var record = Record {}
  for done, card in camera.cards {
    invariant lists_cards(record.shots, camera.cards[..done])
    invariant are_read(record.shots, record.readings)
    invariant follows_log(record, visits, camera.cards)
    invariant every visit in record.visits {
      visit.event is not :test_shot(_)
        and any index in 0..done { camera.cards[index].name == visit.card }
    }

    invariant every visit in visits {
      every index in 0..done {
        if camera.cards[index].name == visit.card and visit.event is not :test_shot(_) {
          record.visits.has(visit)
        }
      }
    }

    record.add_card_change(
      visits.filter(visit => visit.card == card.name and visit.event is :card_in)
    )
    record.add_pictures(card)
    record.add_card_change(
      visits.filter(visit => visit.card == card.name and visit.event is :card_out)
    )
  }

  record.match_lines(camera, visits, edit problems)
  record
}

// The cards, and the changes of those that are known, are in the record already.
fn Record.match_lines(edit self, camera: Camera, visits: [Visit], edit problems: List<Problem>) {
  proved require are_read(@shots, @readings), follows_log(self, visits, camera.cards)
  claim follows_log(self, visits, camera.cards)
  claim every visit in visits {
    if visit.event is :test_shot(_) and is_usable(visit, @shots, camera.cards) {
      @visits.has(visit)
    }
  }

  claim (old @visits).is_prefix_of(@visits) and (old problems).is_prefix_of(problems)
  claim every visit in visits {
    @visits.has(visit)
      or is_reported(problems, :unmatched, visit.line)
      or (visit.event is not :test_shot(_) and any card in camera.cards { card.name == visit.card })
  }

  claim every visit in visits {
    if is_listed_elsewhere(visit, @shots, camera.cards) { log_lines.is_doubted(visit, problems) }
  }

  lines = visits.map(visit => log_lines.look_up(visit, camera))
  reading_of = readings_by_path(@shots)
  prove every line in lines {
    if line.subject is :test_shot(listed, _) and reading_of.get(listed) is some(reading) {
      line.visit.event is :test_shot(_) and reading < @readings.size and any shot in @shots {
        shot.reading == reading and has_clock(shot) and names(line.visit, shot, camera.cards)
      }
    }
  }

  @add_test_shots(lines, reading_of)
  rows = log_lines.problems_with(lines, reading_of)
  prove every line in lines {
    if is_listed_elsewhere(line.visit, @shots, camera.cards) {
      log_lines.is_doubted(line.visit, rows)
    }
  } by {
    prove line.subject is :test_shot(_, some(_))
  }

  problems.append(rows)
}

// Maps the path of each picture that has a clock to its reading.
fn readings_by_path(shots: [Shot]) -> Map<Text, Size> {
  claim every shot in shots {
    if has_clock(shot) { result.has(shot.picture.path) }
  }

  claim every path, reading in result {
    any shot in shots {
      has_clock(shot) and shot.picture.path == path and shot.reading == reading
    }
  }

  var reading_of = Map<Text, Size>()
  for shot in shots {
    if shot.picture.clock is not none { reading_of[shot.picture.path] = shot.reading }
  }

  reading_of
}

spec fn is_added(line: Line, reading_of: Map<Text, Size>, visit: Visit, logged: Logged) -> Bool {
  visit == line.visit
    and logged.at == visit.at
    and line.subject is :test_shot(listed, _)
    and reading_of.get(listed) == logged.reading
}

// Adds each line whose test shot was found, and has a reading.
fn Record.add_test_shots(edit self, lines: [Line], reading_of: Map<Text, Size>) {
  proved require @log.size == @visits.size
  claim @log.size == @visits.size
    and (old @log).is_prefix_of(@log)
    and (old @visits).is_prefix_of(@visits)
  claim every index in (old @log).size..@log.size {
    any line in lines { is_added(line, reading_of, @visits[index], @log[index]) }
  }

  claim every line in lines {
    if line.subject is :test_shot(listed, _) and reading_of.has(listed) { @visits.has(line.visit) }
  }

  for line in lines {
    if line.subject is :test_shot(listed, _) and reading_of.get(listed) is some(reading) {
      @add_visit(line.visit, reading)
    }
  }
}

spec fn has_added(after: Record, before: Record, card: Text, pictures: [Picture]) -> Bool {
  after.shots.size == before.shots.size + pictures.size
    and before.shots.is_prefix_of(after.shots)
    and before.readings.is_prefix_of(after.readings)
    and (after.readings.get(before.readings.size)?.follows_service else true)
    and every index in before.shots.size..after.shots.size {
      shot = after.shots[index]
      shot.card == card
        and shot.picture == pictures[index - before.shots.size]
        and shot.reading >= before.readings.size
    }
}

fn Record.add_pictures(edit self, card: Card) {
  proved require are_read(@shots, @readings), break_at_cards(@shots, @readings)
  proved require every shot in @shots { shot.card != card.name }
  claim are_read(@shots, @readings) and break_at_cards(@shots, @readings)
  claim has_added(self, old self, card.name, card.pictures)

  first = @readings.size
  for done, picture in card.pictures {
    invariant has_added(self, old self, card.name, card.pictures[..done])
    invariant if @readings.size > first {
      any index in (old @shots).size..@shots.size {
        has_clock(@shots[index]) and @shots[index].reading == @readings.size - 1
      }
    }

    @shots.push(Shot { card: card.name, picture, reading: @readings.size })
    if picture.clock is some(clock) {
      @readings.push(Reading { clock, follows_service: @readings.size == first })
    }
  }
}

// A card going in or coming out is a stretch of its own, with one reading and no picture. So it
// bounds the ranges beside it, and can be contradicted, just as a test shot can.
fn Record.add_card_change(edit self, visits: [Visit]) {
  claim @visits == old @visits + visits
  claim @log.size == (old @log).size + visits.size and (old @log).is_prefix_of(@log)
  claim every index in (old @log).size..@log.size {
    @log[index].reading == (old @readings).size
      and @log[index].at == visits[index - (old @log).size].at
  }

  claim @readings
    == if visits.is_empty() {
      old @readings
    } else {
      old @readings + [Reading { clock: 0, follows_service: true }]
    }

  if visits.is_empty() { return }
  for visit in visits { @add_visit(visit, @readings.size) }
  @readings.push(Reading { clock: 0, follows_service: true })
}

fn Record.add_visit(edit self, visit: Visit, reading: Size) {
  @log.push(Logged { reading, at: visit.at })
  @visits.push(visit)
}

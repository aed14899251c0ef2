// Works out what each line of the log is about, and reports those that are of no use or in doubt.
import ./cards { Camera, Card }
import ./problems { Problem, is_reported }
import ./test_shots
import ./visits { Visit }

pub type Subject =
  | card_change
  // If the picture is listed on another card, `copy_here` is its file on the line's own.
  | test_shot(listed: Text, copy_here: Text?)
  | unknown(reason: Text)  // The line fits no card, or no one picture.

pub data Line { visit: Visit, subject: Subject }

// The visit is a test shot, and the picture that it names is listed by this path.
pub spec fn names(visit: Visit, path: Text, cards: [Card]) -> Bool {
  visit.event is :test_shot(name) and any card in cards {
    card.name == visit.card
      and test_shots.find(card, name, cards) returns found
      and found.listed == path
  }
}

// The subject is what the line's visit is about.
pub spec fn is_looked_up(line: Line, cards: [Card]) -> Bool {
  match line.subject {
    :card_change => line.visit.event is not :test_shot(_)
      and any card in cards { card.name == line.visit.card }
    :test_shot(listed, copy_here) => {
      is_named = every path: Text { names(line.visit, path, cards) == (path == listed) }
      is_named
        and if copy_here is none {
          any card in cards {
            card.name == line.visit.card and test_shots.is_listed_on(card, listed)
          }
        }
    }
    :unknown(_) => every path: Text { not names(line.visit, path, cards) }
  }
}

// The visit is to this camera.
pub fn look_up(visit: Visit, camera: Camera) -> Line {
  claim result.visit == visit and is_looked_up(result, camera.cards)

  Line { visit, subject: subject_of(visit, camera) }
}

fn subject_of(visit: Visit, camera: Camera) -> Subject {
  card = camera.cards.first_where(card => card.name == visit.card)
    else return :unknown("{camera.name} has no card named {visit.card}")
  :test_shot(name) = visit.event else return :card_change
  found = test_shots.find(card, name, camera.cards) catch e { return :unknown(e.reason) }
  :test_shot(found.listed, found.copy_from_elsewhere(card))
}

// There's a doubt about the visit's card, which gives a line of the log.
pub spec fn is_doubted(visit: Visit, problems: [Problem]) -> Bool {
  any problem in problems {
    problem.kind is :doubtful_order
      and problem.path == visit.card_path()
      and problem.log_line is not none
  }
}

// The line is reported if it can't be used, and its card has a doubt if its test shot is elsewhere.
pub spec fn is_told(line: Line, reading_of: Map<Text, Size>, problems: [Problem]) -> Bool {
  is_unmatched = is_reported(problems, :unmatched, line.visit.line)
  match line.subject {
    :card_change => true
    :test_shot(listed, copy_here) => (reading_of.has(listed) or is_unmatched)
      and if copy_here is not none { is_doubted(line.visit, problems) }
    :unknown(_) => is_unmatched
  }
}

// The rows come in the order of the lines. `reading_of` has the path of each picture with a clock.
pub fn problems_with(lines: [Line], reading_of: Map<Text, Size>) -> List<Problem> {
  claim every line in lines { is_told(line, reading_of, result) }

  var rows = List<Problem>(), doubted_cards = Set<Text>()
  for line in lines {
    invariant every other in lines {
      if doubted_cards.has(other.visit.card_path()) { is_doubted(other.visit, rows) }
    }

    if line.doubt() is some(doubt) and not doubted_cards.has(doubt.path) {
      doubted_cards.add(doubt.path)
      rows.push(doubt)
    }

    if line.why_unused(reading_of) is some(reason) { rows.push(unmatched(line.visit, reason)) }
  }

  rows
}

// If the test shot is listed on another card, the files can't say which of the two is the original,
// so the cards' order may be wrong.
fn Line.doubt(self) -> Problem? {
  :test_shot(listed, some(copied)) = @subject else return none
  detail = "the test shot {copied} is left out as a copy of {listed}, on another card"
  Problem { kind: :doubtful_order, path: @visit.card_path(), log_line: @visit.line, detail }
}

fn Line.why_unused(self, reading_of: Map<Text, Size>) -> Text? {
  match @subject {
    :card_change => none
    :test_shot(listed, _) if reading_of.has(listed) => none
    :test_shot(listed, _) => "the clock of {listed} is unknown"
    :unknown(reason) => reason
  }
}

pub fn unmatched(visit: Visit, reason: Str) -> Problem {
  Problem { kind: :unmatched, log_line: visit.line, detail: reason }
}

// Works out what each line of the log is about, and reports those that can't be taken at their
// word.
import ./cards { Camera }
import ./problems { Problem }
import ./test_shots { Match }
import ./visits { Visit }

pub type Subject =
  | card_change
  | test_shot(Match)
  | unknown(reason: Text)  // The line fits no card, or no one picture.

pub data Line { visit: Visit, subject: Subject }

// The visit is to this camera.
pub fn look_up(visit: Visit, camera: Camera) -> Line {
  Line { visit, subject: subject_of(visit, camera) }
}

fn subject_of(visit: Visit, camera: Camera) -> Subject {
  card = camera.cards.first_where(card => card.name == visit.card)
    else return :unknown("{camera.name} has no card named {visit.card}")
  :test_shot(name) = visit.event else return :card_change
  found = test_shots.find(card, name, camera.cards) catch e { return :unknown(e.reason) }
  :test_shot(found)
}

// The rows come in the order of the lines. `reading_of` has the path of each picture with a clock.
pub fn problems_with(lines: [Line], reading_of: Map<Text, Size>) -> List<Problem> {
  var rows = List<Problem>(), doubted_cards = Set<Text>()
  for line in lines {
    if line.doubt() is some(doubt) and not doubted_cards.has(doubt.path) {
      doubted_cards.add(doubt.path)
      rows.push(doubt)
    }

    if line.why_unused(reading_of) is some(reason) { rows.push(unmatched(line.visit, reason)) }
  }

  rows
}

// If the test shot is listed on another card, the files can't say which of the two is the original,
// so the cards' order may be wrong.
fn Line.doubt(self) -> Problem? {
  :test_shot(found) = @subject else return none
  if not found.is_elsewhere { return none }
  detail = "the test shot {found.file} is left out as a copy of {found.listed}, on another card"
  Problem { kind: :doubtful_order, path: @visit.card_path(), log_line: @visit.line, detail }
}

fn Line.why_unused(self, reading_of: Map<Text, Size>) -> Text? {
  match @subject {
    :card_change => none
    :test_shot(found) if reading_of.has(found.listed) => none
    :test_shot(found) => "the clock of {found.listed} is unknown"
    :unknown(reason) => reason
  }
}

pub fn unmatched(visit: Visit, reason: Str) -> Problem {
  Problem { kind: :unmatched, log_line: visit.line, detail: reason }
}

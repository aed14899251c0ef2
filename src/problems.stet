// What the survey tells the ecologist about, beside the corrected times.
import io

pub table Kind    | needs_attention: Bool {
  unreadable      | true
  not_followed    | true
  misplaced       | true
  no_counter      | true
  no_clock        | true
  video_clock     | true
  doubtful_order  | true
  shared_pictures | true
  mixed_cameras   | true
  bad_log_line    | true
  unmatched       | true
  contradiction   | true
  other_files     | false
  copies          | false
}

pub data Problem {
  kind: Kind,
  path: Text = "",  // below the folder of cards
  log_line: Int? = none,
  detail: Text,
}

pub spec fn is_reported(problems: [Problem], kind: Kind, line: Int) -> Bool {
  any problem in problems { problem.kind == kind and problem.log_line == line }
}

// Only trouble that lies with the file itself is worked around. Any other failure is passed on, so
// that a failing disk can't replace good tables with ones that lack its pictures.
pub fn unreadable(path: Str, failure: io.Error) -> Problem {
  if failure.reason is not :denied | :invalid { fail failure }
  Problem { kind: :unreadable, path, detail: "{failure.reason}" }
}

// What the survey tells the ecologist about, beside the corrected times.

pub table Kind   | needs_attention: Bool {
  unreadable     | true
  not_followed   | true
  misplaced      | true
  no_counter     | true
  no_clock       | true
  doubtful_order | true
  other_files    | false
}

pub data Problem {
  kind: Kind,
  path: Text = "",  // below the folder of cards
  detail: Text,
}

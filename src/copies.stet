// Finds the pictures that were copied twice, as from a card that went back into its camera without
// being wiped. Left in, they'd look like a reset, and be counted again.
import io
import ./counters { Picture }
import ./problems { Problem, unreadable }
import ./wall_time { Seconds }

pub data Copied { path: Text, original: Text }

// The paths of one camera's pictures so far, by their counter, clock and size.
pub type Originals { paths: Map<(Int, Seconds?, Int), List<Text>> }

pub fn Originals.new() -> Originals { Originals { paths: Map() } }

// Splits a card's pictures into new ones, and copies of those that came before.
pub fn Originals.sift(
  edit self,
  top: io.Folder,
  pictures: [Picture],
  edit problems: List<Problem>,
) -> (List<Picture>, List<Copied>) {
  claim if succeeds { result.0.size + result.1.size == pictures.size }

  var fresh = List<Picture>(), copied = List<Copied>()
  for picture in pictures {
    edit alike = @paths.get_or_insert((picture.counter, picture.clock, picture.size), [])
    if find_original(top, picture.path, alike, edit problems) is some(original) {
      copied.push(Copied { path: picture.path, original })
    } else {
      alike.push(picture.path)
      fresh.push(picture)
    }
  }

  if copied.first() is some(first) {
    detail = "left out {copied.size.with_noun("copy", "copies")} on this card, "
      + "beginning with this one of {first.original}"
    problems.push(Problem { kind: :copies, path: first.path, detail })
  }

  (fresh, copied)
}

// A reset can repeat both a counter and a clock, so only the bytes can show that a file is a copy.
fn find_original(top: io.Folder, path: Str, alike: [Text], edit problems: List<Problem>) -> Text? {
  for other in alike {
    is_copy = have_same_bytes(top, path, other) catch e {
      problems.push(unreadable(path, e))
      continue
    }

    if is_copy { return other }
  }

  none
}

fn have_same_bytes(top: io.Folder, first: Str, second: Str) -> Bool {
  other = top.open(second)
  var at = 0, is_same = true
  top.open(first).read_with(chunk => {
    is_same = is_same and other.read_exact(at, chunk.size) is some(bytes) and bytes == chunk
    at += chunk.size
  })

  is_same and at == other.size()
}

// Finds the pictures that were copied twice, as from a card that went back into its camera without
// being wiped. Left in, they'd look like a reset, and be counted again.
import io
import ./counters { Picture, Role }
import ./problems { Problem, unreadable }
import ./wall_time { Seconds }

pub data Copied { path: Text, original: Text }

// A picture's counter, clock, size and role. Pairs are found later, so that's still or video.
type Likeness = (Int, Seconds?, Int, Role)

fn likeness_of(picture: Picture) -> Likeness {
  (picture.counter, picture.clock, picture.size, picture.role)
}

// The paths of one camera's pictures so far.
pub type Originals { paths: Map<Likeness, List<Text>> }

pub fn Originals.new() -> Originals {
  claim every picture: Picture { not result.holds(picture) }

  Originals { paths: Map() }
}

// A file of this path was kept, and had this counter, clock, size and role.
pub spec fn Originals.holds(self, picture: Picture) -> Bool {
  @paths.get((picture.counter, picture.clock, picture.size, picture.role)) is some(alike)
    and alike.has(picture.path)
}

// How many of the pictures and the copies have this path.
pub spec fn tally(pictures: [Picture], copies: [Copied], path: Text) -> Int {
  pictures.count(picture => picture.path == path) + copies.count(copied => copied.path == path)
}

// Splits a card's pictures into new ones, and copies of those that came before.
pub fn Originals.sift(
  edit self,
  top: io.Folder,
  pictures: [Picture],
  edit problems: List<Problem>,
) -> (List<Picture>, List<Copied>) {
  claim if succeeds { result.0.size + result.1.size == pictures.size }

  // Each file is either kept as it is or left out as a copy, and never both.
  claim if succeeds {
    (every path: Text { tally(result.0, result.1, path) == tally(pictures, [], path) })
      and every picture in result.0 { pictures.has(picture) }
  }

  // The originals are just the pictures that were kept, from this card or an earlier one.
  claim if succeeds {
    every picture: Picture {
      @holds(picture) == ((old self).holds(picture) or result.0.has(picture))
    }
  }

  // A file is left out only if it was compared with an original that's like it, and was the same.
  claim if succeeds {
    every each in result.1 {
      (any picture in pictures {
        picture.path == each.path and @holds(Picture { ..picture, path: each.original })
      })
        and any have_same_bytes(_, first, second) returned true {
          first == each.path and second == each.original
        }
    }
  }

  var fresh = List<Picture>(), copied = List<Copied>()
  for done, picture in pictures {
    invariant every path: Text {
      tally(fresh, copied, path) == tally(pictures[..done], [], path)
    }

    invariant every other: Picture {
      @holds(other) == ((old self).holds(other) or fresh.has(other))
    }

    invariant every each in copied {
      (any other in pictures {
        other.path == each.path and @holds(Picture { ..other, path: each.original })
      })
        and any have_same_bytes(_, first, second) returned true {
          first == each.path and second == each.original
        }
    }

    edit alike = @paths.get_or_insert(likeness_of(picture), [])
    if find_original(top, picture.path, alike, edit problems) is some(original) {
      copied.push(Copied { path: picture.path, original })
    } else {
      alike.push(picture.path)
      fresh.push(picture)
    }
  }

  (fresh, copied)
}

// Later copies are to name `listed`, which are the `kept` pictures, some by another of their files.
pub fn Originals.relist(edit self, kept: [Picture], listed: [Picture]) {
  for index, picture in kept {
    if listed[index].path == picture.path { continue }
    edit alike = @paths[likeness_of(picture)]
    turn = alike.find(picture.path) else panic("it was kept")
    alike[turn] = listed[index].path
  }
}

// The one note on a card's copies.
pub fn note_about(copies: [Copied]) -> Problem? {
  first = try copies.first()
  detail = "left out {copies.size.with_noun("copy", "copies")} on this card, "
    + "beginning with this one of {first.original}"
  Problem { kind: :copies, path: first.path, detail }
}

// A reset can repeat both a counter and a clock, so only the bytes can show that a file is a copy.
fn find_original(top: io.Folder, path: Str, alike: [Text], edit problems: List<Problem>) -> Text? {
  claim if succeeds and result is some(original) {
    alike.has(original) and any have_same_bytes(_, first, second) returned true {
      first == path and second == original
    }
  }

  // A file is new only if it was compared with all that are like it, and none was the same.
  claim if succeeds and result is none {
    every other in alike {
      (any have_same_bytes(_, first, second) returned false { first == path and second == other })
        or any have_same_bytes(_, first, second) failed { first == path and second == other }
    }
  }

  for other in alike {
    is_copy = have_same_bytes(top, path, other) catch e {
      // Either of the two may be the one at fault.
      problem = unreadable(path, e)
      detail = "kept, as it couldn't be compared with {other}: {problem.detail}"
      problems.push(Problem { ..problem, detail })
      continue
    }

    if is_copy { return other }
  }

  none
}

type Differs {}

// It stops at the first difference, since videos with a fixed date can be both alike and huge.
fn have_same_bytes(top: io.Folder, first: Str, second: Str) -> Bool {
  other = top.open(second)
  var at = 0
  top.open(first).read_with(chunk => {
    if not (other.read_exact(at, chunk.size) is some(bytes) and bytes == chunk) { fail Differs {} }
    at += chunk.size
  }) catch Differs(_) {
    return false
  }

  at == other.size()
}

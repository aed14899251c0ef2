// Finds the pictures that were copied twice, as from a card that went back into its camera without
// being wiped, and decides which of each one's files is listed. Left in, copies would look like a
// reset, and be counted again.
import io
import ./layout
import ./pictures { Picture }
import ./problems { Problem, unreadable }
import ./wall_time { WallTime }

pub data Copied { path: Text, original: Text }

// Whether the original is on a card before this one, which has the copy.
pub fn Copied.is_from_earlier(self, card: Str) -> Bool { not @original.starts_with("{card}/") }

// A picture's counter, clock and size, and whether it's a video.
type Likeness = (Int, WallTime?, Int, Bool)

fn likeness_of(picture: Picture) -> Likeness {
  (picture.counter, picture.clock, picture.size, picture.is_video)
}

// The listed files of one camera's cards so far.
pub type Originals { paths: Map<Likeness, List<Text>> }

pub fn Originals.new() -> Originals {
  claim every picture: Picture { not result.holds(picture) }

  Originals { paths: Map() }
}

// A file of this path was added, and had this counter, clock and size, and was of this kind.
pub spec fn Originals.holds(self, picture: Picture) -> Bool {
  @paths.get((picture.counter, picture.clock, picture.size, picture.is_video)) is some(alike)
    and alike.has(picture.path)
}

// They differ in nothing but their side in a pair, which isn't a fact about the file.
spec fn is_same_file(first: Picture, second: Picture) -> Bool {
  Picture { ..first, side: second.side } == second
}

spec fn has_file(pictures: [Picture], file: Picture) -> Bool {
  any picture in pictures { is_same_file(file, picture) }
}

fn Originals.add(edit self, picture: Picture) {
  claim every other: Picture {
    @holds(other) == ((old self).holds(other) or is_same_file(other, picture))
  }

  @paths.get_or_insert(likeness_of(picture), []).push(picture.path)
}

fn Originals.like(self, picture: Picture) -> List<Text> { @paths.get(likeness_of(picture)) else [] }

// How many of the pictures and the copies have this path.
pub spec fn tally(pictures: [Picture], copies: [Copied], path: Text) -> Int {
  pictures.count(picture => picture.path == path) + copies.count(copied => copied.path == path)
}

pub data Sifted {
  listed: List<Picture>,
  copies: List<Copied>,
  // What the card would list if no earlier card had its pictures. It's empty if none has.
  with_earlier: List<Picture>,
  uncompared: List<Problem>,  // a row for each two files that couldn't be compared
}

// Splits a card's files into the pictures that it lists, and copies of this or an earlier card's.
pub fn Originals.sift(
  edit self,
  top: io.Folder,
  card: Str,
  files: [Picture],
  max_gap: Int,
) -> Sifted {
  // Each file is either listed or left out as a copy, and never both.
  claim if succeeds {
    every path: Text {
      tally(result.listed, result.copies, path) == tally(files, [], path)
    }
  }

  // The originals are just the pictures that were listed, on this card or an earlier one.
  claim if succeeds {
    every picture: Picture {
      @holds(picture) == ((old self).holds(picture) or has_file(result.listed, picture))
    }
  }

  var uncompared = List<Problem>()
  (firsts, matched) = @compare(top, layout.folder_by_folder(card, files, max_gap), edit uncompared)
  (listed, copies) = list_at_home(card, firsts, matched)
  for picture in listed { @add(picture) }
  Sifted { listed, copies, with_earlier: list_with_earlier(card, files, matched), uncompared }
}

// The files that couldn't be compared, and then the one note on the card's copies.
pub fn Sifted.problems(self) -> List<Problem> {
  first = @copies.first() else return @uncompared
  detail = "left out {@copies.size.with_noun("copy", "copies")} on this card, "
    + "beginning with this one of {first.original}"
  @uncompared + [Problem { kind: :copies, path: first.path, detail }]
}

// Splits a card's files into the first of each new picture, and copies of files that came before.
fn Originals.compare(
  self,
  top: io.Folder,
  files: [Picture],
  edit problems: List<Problem>,
) -> (List<Picture>, List<Copied>) {
  // Each file is either kept as it is or left out as a copy, and never both.
  claim if succeeds {
    (every path: Text { tally(result.0, result.1, path) == tally(files, [], path) })
      and every picture in result.0 { files.has(picture) }
  }

  claim if succeeds {
    every each in result.1 { is_true_copy(each, files, self, result.0) }
  }

  var firsts = List<Picture>(), copies = List<Copied>(), own = Originals.new()
  for done, file in files {
    invariant every path: Text {
      tally(firsts, copies, path) == tally(files[..done], [], path)
    }

    invariant every other: Picture { own.holds(other) == has_file(firsts, other) }
    invariant every each in copies { is_true_copy(each, files, self, firsts) }

    alike = @like(file) + own.like(file)
    if find_original(top, file.path, alike, edit problems) is some(original) {
      copies.push(Copied { path: file.path, original })
    } else {
      own.add(file)
      firsts.push(file)
    }
  }

  (firsts, copies)
}

// The file was compared with an original that's like it, from an earlier card or among this one's
// `firsts`, and was the same.
spec fn is_true_copy(
  each: Copied,
  files: [Picture],
  earlier: Originals,
  firsts: [Picture],
) -> Bool {
  (any file in files {
    original = Picture { ..file, path: each.original }
    file.path == each.path and (earlier.holds(original) or has_file(firsts, original))
  })
    and any have_same_bytes(_, first, second) returned true {
      first == each.path and second == each.original
    }
}

// A reset can repeat both a counter and a clock, so only the bytes can show that a file is a copy.
fn find_original(top: io.Folder, path: Str, alike: [Text], edit problems: List<Problem>) -> Text? {
  claim if succeeds and result is some(original) {
    alike.has(original) and any have_same_bytes(_, first, second) returned true {
      first == path and second == original
    }
  }

  // A file is new only if it was compared with all that are like it, and none was the same.
  claim if succeeds and result is none {
    every other in alike {
      (any have_same_bytes(_, first, second) returned false { first == path and second == other })
        or any have_same_bytes(_, first, second) failed { first == path and second == other }
    }
  }

  for other in alike {
    is_copy = have_same_bytes(top, path, other) catch e {
      // Either of the two may be the one at fault.
      problem = unreadable(path, e)
      detail = "kept, as it couldn't be compared with {other}: {problem.detail}"
      problems.push(Problem { ..problem, detail })
      continue
    }

    if is_copy { return other }
  }

  none
}

type Differs {}

// It stops at the first difference, since videos with a fixed date can be both alike and huge.
fn have_same_bytes(top: io.Folder, first: Str, second: Str) -> Bool {
  other = top.open(second)
  var at = 0
  top.open(first).read_with(chunk => {
    if not (other.read_exact(at, chunk.size) is some(bytes) and bytes == chunk) { fail Differs {} }
    at += chunk.size
  }) catch Differs(_) {
    return false
  }

  at == other.size()
}

// A picture belongs in a folder that isn't loose if there is one, and then in one of those
// `with_own`, which hold some picture that no other does. The lowest rank is the best.
fn rank_as_home(folder: Str, with_own: Set<Text>) -> (Bool, Bool) {
  (layout.is_loose(folder), not with_own.has(folder))
}

// The file that was found first may be a favorite, and a later one what it was copied from. This
// maps each of `pictures` that has a better home to the index of its copy there.
fn copies_at_home(card: Str, pictures: [Picture], copies: [Copied]) -> Map<Text, Int> {
  claim every path, index in result { copies.get(index)?.original == path }

  originals = Set.of(copies.map(copied => copied.original))
  var with_own = Set<Text>()
  for picture in pictures {
    if not originals.has(picture.path) { with_own.add(layout.folder_of(card, picture.path)) }
  }

  var at_home = Map<Text, Int>()
  for index, copied in copies {
    if copied.is_from_earlier(card) { continue }
    best = at_home.get(copied.original).map(known => copies[known].path) else copied.original
    home = layout.folder_of(card, best)
    folder = layout.folder_of(card, copied.path)
    if rank_as_home(folder, with_own) < rank_as_home(home, with_own) {
      at_home[copied.original] = index
    }
  }

  at_home
}

// Lists each picture by its file in the folder that it belongs in, and makes the others its copies.
fn list_at_home(
  card: Str,
  pictures: [Picture],
  left_out: [Copied],
) -> (List<Picture>, List<Copied>) {
  claim result.0.size == pictures.size and result.1.size == left_out.size
  claim every path: Text {
    tally(result.0, result.1, path) == tally(pictures, left_out, path)
  }

  at_home = copies_at_home(card, pictures, left_out)
  var listed = copy pictures, others = copy left_out
  for turn, picture in pictures {
    index = at_home.get(picture.path) else continue
    swap(edit listed[turn].path, edit others[index].path)
  }

  for edit copied in others {
    if at_home.get(copied.original) is some(index) { copied.original = left_out[index].path }
  }

  (listed, others)
}

// Lists a card as if it were its camera's first, so that the first file of an earlier card's
// picture is the original of the rest. `matched` are the copies as `compare` found them.
fn list_with_earlier(card: Str, files: [Picture], matched: [Copied]) -> List<Picture> {
  var first_file_of = Map<Text, Text>(), repeats = List<Copied>()
  for copied in matched {
    if not copied.is_from_earlier(card) {
      repeats.push(copied)
    } else if first_file_of.get(copied.original) is some(first) {
      repeats.push(Copied { path: copied.path, original: first })
    } else {
      first_file_of[copied.original] = copied.path
    }
  }

  if first_file_of.is_empty() { return [] }
  repeated = Set.of(repeats.map(copied => copied.path))
  list_at_home(card, files.filter(file => not repeated.has(file.path)), repeats).0
}

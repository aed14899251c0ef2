// Walks the copied cards, which lie in CAMERA/CARD/, and reads each picture's counter and clock.
//
// Everything is reached through the handle of the top folder, which can only read and follows no
// link, so nothing that was copied from a card can lead the walk elsewhere.
import cores
import io
import ./copies { Copied, Originals }
import ./counters { Picture }
import ./exif { Stamp }
import ./layout
import ./overlap
import ./problems { Problem, unreadable }
import ./sharing
import ./step_back

// The cards are in the order of their names. The log knows a card by its name alone.
pub data Camera { name: Text, cards: List<Card> }
  where every later in 0..cards.size {
    every earlier in 0..later { cards[earlier].name != cards[later].name }
  }

pub data Card {
  name: Text,
  pictures: List<Picture>,  // in picture order
  copies: List<Copied> = [],
}

// Fails if the top folder can't be listed, or the disk fails. Other trouble is added to `problems`.
pub fn scan(top: io.Folder, max_gap: Int, edit problems: List<Problem>) -> List<Camera> {
  var cameras = List<Camera>()
  for camera in subfolders(look_up(top, top.list_names(), edit problems), edit problems) {
    var cards = List<Card>(), originals = Originals.new()
    for card in subfolders(list(top, camera, edit problems), edit problems) {
      cards.push(read_card(top, card, max_gap, edit originals, edit problems))
    }

    cameras.push(Camera { name: camera, cards })
  }

  sharing.report(top, cameras, edit problems)
  cameras
}

// A plain file or folder, by its path below the top folder.
data Entry { path: Text, is_folder: Bool, size: Int }

// The library's own listings fail whole if one entry is damaged, so this looks each one up.
fn look_up(top: io.Folder, paths: [Text], edit problems: List<Problem>) -> List<Entry> {
  var entries = List<Entry>()
  for path in paths {
    if is_hidden(path) { continue }
    stat = (top.stat(path) else fail top.error(path, :missing)) catch e {
      problems.push(unreadable(path, e))
      continue
    }

    if stat.kind is :file | :folder {
      entries.push(Entry { path, is_folder: stat.kind is :folder, size: stat.size })
    } else {
      detail = "left out, as it isn't a plain file or folder"
      problems.push(Problem { kind: :not_followed, path, detail })
    }
  }

  entries
}

fn list(top: io.Folder, folder: Str, edit problems: List<Problem>) -> List<Entry> {
  names = top.list_names(folder) catch e {
    problems.push(unreadable(folder, e))
    return []
  }

  look_up(top, names.map(name => "{folder}/{name}"), edit problems)
}

fn files_below(top: io.Folder, folder: Str, edit problems: List<Problem>) -> List<Entry> {
  var files = List<Entry>(), waiting: List<Text> = [folder]
  while waiting.pop() is some(next) {
    for entry in list(top, next, edit problems) {
      if entry.is_folder { waiting.push(entry.path) } else { files.push(entry) }
    }
  }

  files
}

// Splits a/b/c into a/b and c.
fn folder_and_name(path: Str) -> (Str, Str) {
  (before, after) = path.cut_last('/')
  if after is some(name) { (before, name) } else { ("", before) }
}

// Computers leave these on cards, such as .Trashes and ._IMG_0001.JPG.
fn is_hidden(path: Str) -> Bool { folder_and_name(path).1.starts_with(".") }

fn is_picture(path: Str) -> Bool {
  lower = path.lower_ascii()
  lower.ends_with(".jpg") or lower.ends_with(".jpeg")
}

// Returns the paths of the folders at a level that should hold no pictures.
fn subfolders(entries: [Entry], edit problems: List<Problem>) -> List<Text> {
  var paths = List<Text>()
  for entry in entries {
    if entry.is_folder {
      paths.push(entry.path)
    } else if is_picture(entry.path) {
      detail = "left out, as it isn't in CAMERA/CARD/"
      problems.push(Problem { kind: :misplaced, path: entry.path, detail })
    }
  }

  paths.sorted_by(path => counters.name_key(path))
}

fn read_card(
  top: io.Folder,
  card: Str,
  max_gap: Int,
  edit originals: Originals,
  edit problems: List<Problem>,
) -> Card {
  // Each picture that's found is listed once, either in the card's order or among its copies.
  claim if succeeds {
    any find_pictures(_, _, _) returned found {
      every path: Text {
        copies.tally(result.pictures, result.copies, path) == copies.tally(found, [], path)
      }
    }
  }

  claim if succeeds and result.copies.size > 0 {
    any problem in problems { problem.kind is :copies }
  }

  var found = find_pictures(top, card, edit problems)
  edited = read_clocks(top, edit found, edit problems)

  // Copies have no say in the order, so they go first. They're reported after any doubts about it.
  var of_copies = List<Problem>()
  (kept, left_out) =
    originals.sift(top, layout.folder_by_folder(card, found, max_gap), edit of_copies)
  (listed, copied) = layout.list_at_home(card, kept, left_out)
  originals.relist(kept, listed)

  // Until here the day of an edit was kept, as a copy on another card may have it for its clock.
  fresh = without_clocks(listed, edited)
  files = without_clocks(found, edited)
  var doubts = List<Problem>()
  pictures = layout.order_card(card, fresh, max_gap, edit doubts)
  if overlap.doubt_about(card, files, left_out, max_gap) is some(doubt) { doubts.push(doubt) }
  if doubts.is_empty() and step_back.doubt_about(card, pictures, max_gap) is some(doubt) {
    doubts.push(doubt)
  }

  problems.append(doubts)
  problems.append(of_copies)
  if copies.note_about(copied) is some(note) { problems.push(note) }
  Card { name: folder_and_name(card).1, pictures, copies: copied }
}

spec fn is_accounted_for(path: Text, pictures: [Picture], problems: [Problem]) -> Bool {
  not is_picture(folder_and_name(path).1)
    or (any picture in pictures { picture.path == path })
    or any problem in problems { problem.kind is :no_counter and problem.path == path }
}

// Returns the card's pictures, with no clocks yet.
fn find_pictures(top: io.Folder, card: Str, edit problems: List<Problem>) -> List<Picture> {
  // Each JPEG file that the walk finds is one picture, or else it's reported.
  claim if succeeds {
    any files_below(_, _, _) returned files {
      (every file in files { is_accounted_for(file.path, result, problems) }) and every path: Text {
        copies.tally(result, [], path) <= files.count(file => file.path == path)
      }
    }
  }

  var pictures = List<Picture>(), others = List<Text>()
  files = files_below(top, card, edit problems)
  for done, file in files {
    invariant every path: Text {
      copies.tally(pictures, [], path) <= files[..done].count(earlier => earlier.path == path)
    }

    invariant every earlier in files[..done] { is_accounted_for(earlier.path, pictures, problems) }

    (_, name) = folder_and_name(file.path)
    if not is_picture(name) {
      others.push(name)
    } else if counters.counter_of(name) is some(counter) {
      pictures.push(Picture { path: file.path, counter, clock: none, size: file.size })
    } else {
      detail = "left out, as its name doesn't end in a number"
      problems.push(Problem { kind: :no_counter, path: file.path, detail })
    }
  }

  if others.first() is some(example) {
    detail = "left out {others.size.with_noun("file", "files")} other than JPEG, such as {example}"
    problems.push(Problem { kind: :other_files, path: card, detail })
  }

  pictures
}

type ClockResult = found(Stamp) | absent | failed(io.Error)

fn read_clock(top: io.Folder, path: Str) -> ClockResult {
  {
    file = top.open(path)
    if exif.read_clock((at, size) => file.read_exact(at, size)) is some(stamp) {
      :found(stamp)
    } else {
      :absent
    }
  } catch e {
    :failed(e)
  }
}

// A picture whose clock can't be read keeps its place in the order. Returns the paths of those
// whose time is only that of an edit, as their camera wrote better ones.
fn read_clocks(
  top: io.Folder,
  edit pictures: List<Picture>,
  edit problems: List<Problem>,
) -> Set<Text> {
  claim pictures.map(picture => picture.path) == (old pictures).map(picture => picture.path)

  outcomes = cores.map(pictures, picture => read_clock(top, picture.path))
  has_better = outcomes.any(outcome => outcome is :found(stamp) and not stamp.is_modification)
  var edited = Set<Text>()
  for index, outcome in outcomes {
    path = pictures[index].path
    match outcome {
      :found(stamp) => {
        pictures[index].clock = stamp.clock
        if stamp.is_modification and has_better {
          edited.add(path)
          detail = "it has only a time of modification, unlike others on its card"
          problems.push(Problem { kind: :no_clock, path, detail })
        }
      }
      :absent =>
        problems.push(Problem { kind: :no_clock, path, detail: "it has no valid Exif time" })
      :failed(failure) => problems.push(unreadable(path, failure))
    }
  }

  edited
}

fn without_clocks(pictures: [Picture], paths: Set<Text>) -> List<Picture> {
  claim every path: Text {
    copies.tally(result, [], path) == copies.tally(pictures, [], path)
  }

  pictures.map(picture => if paths.has(picture.path) {
    Picture { ..picture, clock: none }
  } else {
    picture
  })
}

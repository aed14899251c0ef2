// Walks the copied cards, which lie in CAMERA/CARD/, and reads each picture's counter and clock.
//
// Everything is reached through the handle of the top folder, which can only read and follows no
// link, so nothing that was copied from a card can lead the walk elsewhere.
import cores
import io
import ./copies { Copied, Originals }
import ./counters { Picture, Role }
import ./exif { Make, Stamp }
import ./layout
import ./makes
import ./overlap
import ./problems { Problem, unreadable }
import ./sharing
import ./step_back
import ./video
import ./video_clocks

// The cards are in the order of their names. The log knows a card by its name alone.
pub data Camera { name: Text, cards: List<Card> }
  where every later in 0..cards.size {
    every earlier in 0..later { cards[earlier].name != cards[later].name }
  }

pub data Card {
  name: Text,
  pictures: List<Picture>,  // in picture order
  copies: List<Copied> = [],
}

// Fails if the top folder can't be listed, or the disk fails. Other trouble is added to `problems`.
pub fn scan(
  top: io.Folder,
  max_gap: Int,
  edit problems: List<Problem>,
  with_videos: Bool = false,
) -> List<Camera> {
  // A video never breaks a stretch.
  claim if succeeds {
    every camera in result {
      every card in camera.cards { video_clocks.break_no_stretch(card.pictures, max_gap) }
    }
  }

  var cameras = List<Camera>()
  entries = look_up(top, top.list_names(), edit problems)
  for camera in subfolders(entries, with_videos, edit problems) {
    var cards = List<Card>(), originals = Originals.new(), out_of_step = Set<Text>()
    for card in subfolders(list(top, camera, edit problems), with_videos, edit problems) {
      cards.push(
        read_card(top, card, with_videos, max_gap, edit originals, edit out_of_step, edit problems)
      )
    }

    cameras.push(Camera { name: camera, cards })
  }

  sharing.report(top, cameras, edit problems)
  cameras
}

// A plain file or folder, by its path below the top folder.
data Entry { path: Text, is_folder: Bool, size: Int }

// The library's own listings fail whole if one entry is damaged, so this looks each one up.
fn look_up(top: io.Folder, paths: [Text], edit problems: List<Problem>) -> List<Entry> {
  var entries = List<Entry>()
  for path in paths {
    if is_hidden(path) { continue }
    stat = (top.stat(path) else fail top.error(path, :missing)) catch e {
      problems.push(unreadable(path, e))
      continue
    }

    if stat.kind is :file | :folder {
      entries.push(Entry { path, is_folder: stat.kind is :folder, size: stat.size })
    } else {
      detail = "left out, as it isn't a plain file or folder"
      problems.push(Problem { kind: :not_followed, path, detail })
    }
  }

  entries
}

fn list(top: io.Folder, folder: Str, edit problems: List<Problem>) -> List<Entry> {
  names = top.list_names(folder) catch e {
    problems.push(unreadable(folder, e))
    return []
  }

  look_up(top, names.map(name => "{folder}/{name}"), edit problems)
}

fn files_below(top: io.Folder, folder: Str, edit problems: List<Problem>) -> List<Entry> {
  var files = List<Entry>(), waiting: List<Text> = [folder]
  while waiting.pop() is some(next) {
    for entry in list(top, next, edit problems) {
      if entry.is_folder { waiting.push(entry.path) } else { files.push(entry) }
    }
  }

  files
}

// Splits a/b/c into a/b and c.
fn folder_and_name(path: Str) -> (Str, Str) {
  (before, after) = path.cut_last('/')
  if after is some(name) { (before, name) } else { ("", before) }
}

// Computers leave these on cards, such as .Trashes and ._IMG_0001.JPG.
fn is_hidden(path: Str) -> Bool { folder_and_name(path).1.starts_with(".") }

// Returns none for a file that isn't a picture.
fn role_of(path: Str, with_videos: Bool) -> Role? {
  (_, extension) = path.cut_last('.')
  match (try extension).lower_ascii() {
    "jpg" | "jpeg" => :still
    "mp4" | "mov" | "avi" if with_videos => :video
    else => none
  }
}

// Returns the paths of the folders at a level that should hold no pictures.
fn subfolders(entries: [Entry], with_videos: Bool, edit problems: List<Problem>) -> List<Text> {
  var paths = List<Text>()
  for entry in entries {
    if entry.is_folder {
      paths.push(entry.path)
    } else if role_of(entry.path, with_videos) is not none {
      detail = "left out, as it isn't in CAMERA/CARD/"
      problems.push(Problem { kind: :misplaced, path: entry.path, detail })
    }
  }

  paths.sorted_by(path => counters.name_key(path))
}

// `out_of_step` has the paths of the camera's videos whose clocks were dropped, on the cards so
// far.
fn read_card(
  top: io.Folder,
  card: Str,
  with_videos: Bool,
  max_gap: Int,
  edit originals: Originals,
  edit out_of_step: Set<Text>,
  edit problems: List<Problem>,
) -> Card {
  // Each picture that's found is listed once, either in the card's order or among its copies.
  claim if succeeds {
    any find_pictures(_, _, _, _) returned found {
      every path: Text {
        copies.tally(result.pictures, result.copies, path) == copies.tally(found, [], path)
      }
    }
  }

  claim if succeeds { video_clocks.break_no_stretch(result.pictures, max_gap) }
  claim if succeeds and result.copies.size > 0 {
    any problem in problems { problem.kind is :copies }
  }

  var found = find_pictures(top, card, with_videos, edit problems)
  var of_clocks = List<Problem>()
  (edited, make_of) = read_clocks(top, edit found, edit of_clocks)

  // Copies have no say in the order, so they go first. They're reported after any doubts about it.
  var of_copies = List<Problem>()
  (kept, left_out) =
    originals.sift(top, layout.folder_by_folder(card, found, max_gap), edit of_copies)
  (listed, copied) = layout.list_at_home(card, kept, left_out)
  originals.relist(kept, listed)

  // Until here the day of an edit was kept, as a copy on another card may have it for its clock.
  fresh = layout.pair_up(card, without_clocks(listed, edited))

  // A video's clock that was dropped on an earlier card is no better in a copy.
  stale = left_out.filter(each => out_of_step.has(each.original)).map(each => each.path)
  var files = without_clocks(found, edited.union(Set.of(stale))), doubts = List<Problem>()
  var pictures = layout.order_card(card, fresh, max_gap, edit doubts)
  if video_clocks.problem_with(card, pictures, max_gap) is some(problem) {
    pictures = order_by_stills(card, pictures, max_gap, edit doubts)
    files = video_clocks.dropped(files)
    videos = Set.of(files.filter(file => file.role.is_video).map(file => file.path))
    of_clocks.retain(other => not (other.kind is :no_clock and videos.has(other.path)))
    of_clocks.push(problem)
    out_of_step.add_all(videos)
  }

  if overlap.doubt_about(card, files, left_out, max_gap) is some(doubt) { doubts.push(doubt) }
  if doubts.is_empty() and step_back.doubt_about(card, pictures, max_gap) is some(doubt) {
    doubts.push(doubt)
  }

  problems.append(of_clocks)
  problems.append(doubts)
  if makes.problem_with(card, pictures, make_of) is some(problem) { problems.push(problem) }
  problems.append(of_copies)
  if copies.note_about(copied) is some(note) { problems.push(note) }
  Card { name: folder_and_name(card).1, pictures, copies: copied }
}

// Drops the videos' clocks. They may have misled the search for a wrap, so this looks for it again,
// and replaces the doubts with those of the new search.
fn order_by_stills(
  card: Str,
  ordered: [Picture],
  max_gap: Int,
  edit doubts: List<Problem>,
) -> List<Picture> {
  claim video_clocks.break_no_stretch(result, max_gap)
  claim every picture in ordered { picture.role.is_video or result.has(picture) }
  claim every path: Text {
    copies.tally(result, [], path) == copies.tally(ordered, [], path)
  }

  doubts.clear()
  layout.order_card(card, video_clocks.dropped(ordered), max_gap, edit doubts)
}

spec fn is_accounted_for(
  path: Text,
  with_videos: Bool,
  pictures: [Picture],
  problems: [Problem],
) -> Bool {
  role_of(folder_and_name(path).1, with_videos) is none
    or (any picture in pictures { picture.path == path })
    or any problem in problems { problem.kind is :no_counter and problem.path == path }
}

// Returns the card's pictures, with no clocks yet.
fn find_pictures(
  top: io.Folder,
  card: Str,
  with_videos: Bool,
  edit problems: List<Problem>,
) -> List<Picture> {
  // Each still or video that the walk finds is one picture, or else it's reported.
  claim if succeeds {
    any files_below(_, _, _) returned files {
      (every file in files { is_accounted_for(file.path, with_videos, result, problems) })
        and every path: Text {
          copies.tally(result, [], path) <= files.count(file => file.path == path)
        }
    }
  }

  var pictures = List<Picture>(), others = List<Text>()
  files = files_below(top, card, edit problems)
  for done, file in files {
    invariant every path: Text {
      copies.tally(pictures, [], path) <= files[..done].count(earlier => earlier.path == path)
    }

    invariant every earlier in files[..done] {
      is_accounted_for(earlier.path, with_videos, pictures, problems)
    }

    (_, name) = folder_and_name(file.path)
    role = role_of(name, with_videos) else {
      others.push(name)
      continue
    }

    if counters.counter_of(name) is some(counter) {
      pictures.push(Picture { path: file.path, counter, clock: none, size: file.size, role })
    } else {
      detail = "left out, as its name doesn't end in a number"
      problems.push(Problem { kind: :no_counter, path: file.path, detail })
    }
  }

  if others.first() is some(example) {
    kinds = if with_videos { "JPEG, MP4, MOV or AVI" } else { "JPEG" }
    detail =
      "left out {others.size.with_noun("file", "files")} other than {kinds}, such as {example}"
    problems.push(Problem { kind: :other_files, path: card, detail })
  }

  pictures
}

type ClockResult = found(Stamp) | absent | failed(io.Error)

fn read_clock(top: io.Folder, picture: Picture) -> ClockResult {
  {
    file = top.open(picture.path)
    stamp = if picture.role.is_video {
      video
        .read_clock(picture.size, (at, size) => file.read_exact(at, size))
        .map(clock => Stamp { clock, is_modification: false })
    } else {
      exif.read_clock((at, size) => file.read_exact(at, size))
    }

    if stamp is some(known) { :found(known) } else { :absent }
  } catch e {
    :failed(e)
  }
}

// A picture whose clock can't be read keeps its place in the order. Returns the paths of those
// whose time is only that of an edit, as their camera wrote better ones, and the make of each one
// whose time was read.
fn read_clocks(
  top: io.Folder,
  edit pictures: List<Picture>,
  edit problems: List<Problem>,
) -> (Set<Text>, Map<Text, Make>) {
  claim pictures.map(picture => picture.path) == (old pictures).map(picture => picture.path)

  outcomes = cores.map(pictures, picture => read_clock(top, picture))
  has_better = has_better_still(pictures, outcomes)
  var edited = Set<Text>(), make_of = Map<Text, Make>()
  for index, outcome in outcomes {
    path = pictures[index].path
    match outcome {
      :found(stamp) => {
        pictures[index].clock = stamp.clock
        make_of[path] = stamp.make
        if stamp.is_modification and has_better {
          edited.add(path)
          detail = "it has only a time of modification, unlike others on its card"
          problems.push(Problem { kind: :no_clock, path, detail })
        }
      }
      :absent => {
        source = if pictures[index].role.is_video { "time in its header" } else { "Exif time" }
        problems.push(Problem { kind: :no_clock, path, detail: "it has no valid {source}" })
      }
      :failed(failure) => problems.push(unreadable(path, failure))
    }
  }

  (edited, make_of)
}

// Whether a still has a time of taking or digitizing. There's an outcome for each picture.
fn has_better_still(pictures: [Picture], outcomes: [ClockResult]) -> Bool {
  for index, outcome in outcomes {
    if pictures[index].role.is_video { continue }
    if outcome is :found(stamp) and not stamp.is_modification { return true }
  }

  false
}

fn without_clocks(pictures: [Picture], paths: Set<Text>) -> List<Picture> {
  claim every path: Text {
    copies.tally(result, [], path) == copies.tally(pictures, [], path)
  }

  pictures.map(picture => if paths.has(picture.path) {
    Picture { ..picture, clock: none }
  } else {
    picture
  })
}

// Finds the folders and the pictures on the copied cards, which lie in CAMERA/CARD/.
//
// Everything is reached through the handle of the top folder, which can only read and follows no
// link, so nothing that was copied from a card can lead the walk elsewhere.
import io
import ./copies
import ./naming
import ./pictures { Picture }
import ./problems { Problem, unreadable }

// Returns the cameras' folders, in order. It fails if the top folder can't be listed.
pub fn find_cameras(top: io.Folder, with_videos: Bool, edit problems: List<Problem>) -> List<Text> {
  subfolders(look_up(top, top.list_names(), edit problems), with_videos, edit problems)
}

// Returns the paths of a camera's cards, in order.
pub fn find_cards(
  top: io.Folder,
  camera: Str,
  with_videos: Bool,
  edit problems: List<Problem>,
) -> List<Text> {
  subfolders(list(top, camera, edit problems), with_videos, edit problems)
}

// A plain file or folder, by its path below the top folder.
data Entry { path: Text, is_folder: Bool, size: Int }

// The library's own listings fail whole if one entry is damaged, so this looks each one up.
fn look_up(top: io.Folder, paths: [Text], edit problems: List<Problem>) -> List<Entry> {
  var entries = List<Entry>()
  for path in paths {
    if is_hidden(path) { continue }
    stat = (top.stat(path) else fail top.error(path, :missing)) catch e {
      problems.push(unreadable(path, e))
      continue
    }

    if stat.kind is :file | :folder {
      entries.push(Entry { path, is_folder: stat.kind is :folder, size: stat.size })
    } else {
      detail = "left out, as it isn't a plain file or folder"
      problems.push(Problem { kind: :not_followed, path, detail })
    }
  }

  entries
}

fn list(top: io.Folder, folder: Str, edit problems: List<Problem>) -> List<Entry> {
  names = top.list_names(folder) catch e {
    problems.push(unreadable(folder, e))
    return []
  }

  look_up(top, names.map(name => "{folder}/{name}"), edit problems)
}

fn files_below(top: io.Folder, folder: Str, edit problems: List<Problem>) -> List<Entry> {
  var files = List<Entry>(), waiting: List<Text> = [folder]
  while waiting.pop() is some(next) {
    for entry in list(top, next, edit problems) {
      if entry.is_folder { waiting.push(entry.path) } else { files.push(entry) }
    }
  }

  files
}

// Computers leave these on cards, such as .Trashes and ._IMG_0001.JPG.
fn is_hidden(path: Str) -> Bool { naming.last_name(path).starts_with(".") }

type Medium = still | video

// Returns none for a file that isn't a picture.
fn medium_of(path: Str, with_videos: Bool) -> Medium? {
  (_, extension) = path.cut_last('.')
  match (try extension).lower_ascii() {
    "jpg" | "jpeg" => :still
    "mp4" | "mov" | "avi" if with_videos => :video
    else => none
  }
}

// Returns the paths of the folders at a level that should hold no pictures.
fn subfolders(entries: [Entry], with_videos: Bool, edit problems: List<Problem>) -> List<Text> {
  var paths = List<Text>()
  for entry in entries {
    if entry.is_folder {
      paths.push(entry.path)
    } else if medium_of(entry.path, with_videos) is not none {
      detail = "left out, as it isn't in CAMERA/CARD/"
      problems.push(Problem { kind: :misplaced, path: entry.path, detail })
    }
  }

  paths.sorted_by(path => naming.name_key(path))
}

spec fn is_accounted_for(
  path: Text,
  with_videos: Bool,
  pictures: [Picture],
  problems: [Problem],
) -> Bool {
  medium_of(naming.last_name(path), with_videos) is none
    or (any picture in pictures { picture.path == path })
    or any problem in problems { problem.kind is :no_counter and problem.path == path }
}

// Returns the card's pictures, with no clocks yet.
pub fn find_pictures(
  top: io.Folder,
  card: Str,
  with_videos: Bool,
  edit problems: List<Problem>,
) -> List<Picture> {
  // Each still or video that the walk finds is one picture, or else it's reported.
  claim if succeeds {
    any files_below(_, _, _) returned files {
      (every file in files { is_accounted_for(file.path, with_videos, result, problems) })
        and every path: Text {
          copies.tally(result, [], path) <= files.count(file => file.path == path)
        }
    }
  }

  var pictures = List<Picture>(), others = List<Text>()
  files = files_below(top, card, edit problems)
  for done, file in files {
    invariant every path: Text {
      copies.tally(pictures, [], path) <= files[..done].count(earlier => earlier.path == path)
    }

    invariant every earlier in files[..done] {
      is_accounted_for(earlier.path, with_videos, pictures, problems)
    }

    name = naming.last_name(file.path)
    medium = medium_of(name, with_videos) else {
      others.push(name)
      continue
    }

    if naming.counter_of(name) is some(counter) {
      is_video = medium is :video
      pictures.push(Picture { path: file.path, counter, clock: none, size: file.size, is_video })
    } else {
      detail = "left out, as its name doesn't end in a number"
      problems.push(Problem { kind: :no_counter, path: file.path, detail })
    }
  }

  if others.first() is some(example) {
    kinds = if with_videos { "JPEG, MP4, MOV or AVI" } else { "JPEG" }
    detail =
      "left out {others.size.with_noun("file", "files")} other than {kinds}, such as {example}"
    problems.push(Problem { kind: :other_files, path: card, detail })
  }

  pictures
}

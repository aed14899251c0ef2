// Puts a card's pictures in order, however they've been sorted into folders.
//
// The pictures below numbered folders of one name form a group, which stands for the folder that
// the camera made. A picture that's below no numbered folder is loose. A group is ordered as one
// batch, or if its folders have to stay apart, as a batch for each.
import ./counters
import ./naming
import ./pictures { Picture, repeat }
import ./problems { Problem }

// The path is below the card, and is "" for the card's own folder, whose name means nothing here.
data Folder { path: Text, pictures: List<Picture> }

// How many times the folders hold the picture.
spec fn tally(folders: [Folder], x: Picture) -> Int {
  folders.sum(folder => folder.pictures.count_of(x))
}

proof fn tally_counts_all(folders: [Folder], x: Picture) {
  claim folders.flat_map(folder => folder.pictures).count_of(x) == tally(folders, x)

  if folders.size > 0 { tally_counts_all(folders[..folders.size - 1], x) }
}

// Returns the folder that holds a file of this card, by its path below the card.
pub fn folder_of(card: Str, path: Str) -> Str {
  (folder, file_name) = path[card.size + 1..].cut_last('/')
  if file_name is none { "" } else { folder }
}

// Returns DCIM/100MEDIA for DCIM/100MEDIA/fox, and for itself.
fn nearest_numbered(folder: Str) -> Str? {
  var path = folder
  while not naming.is_numbered(path) {
    (above, some(_)) = path.cut_last('/') else return none
    path = above
  }

  path
}

pub fn is_loose(folder: Str) -> Bool { nearest_numbered(folder) is none }

// Returns the name of the nearest numbered folder, or "" for a folder of loose pictures.
fn group_name(folder: Str) -> Str { naming.last_name(nearest_numbered(folder) else "") }

spec fn hold_their_own(folders: [Folder], card: Str) -> Bool {
  every folder in folders {
    every picture in folder.pictures { folder_of(card, picture.path) == folder.path }
  }
}

// Returns the folders that hold pictures, in order.
fn folders_of(card: Str, pictures: [Picture]) -> List<Folder> {
  claim every x: Picture { tally(result, x) == pictures.count_of(x) }
  claim hold_their_own(result, card)

  var folders = List<Folder>(), index_of = Map<Text, Int>()
  for done, picture in pictures {
    invariant every x: Picture { tally(folders, x) == pictures[..done].count_of(x) }
    invariant every known, index in index_of { folders.get(index)?.path == known }

    path = "{folder_of(card, picture.path)}"
    if index_of.get(path) is some(index) {
      folders[index].pictures.push(picture)
    } else {
      index_of[path] = folders.size
      folders.push(Folder { path, pictures: [picture] })
    }
  }

  turns = turns_of(naming.order_folders(index_of.keys()))
  folders.sorted_by(folder => turns[folder.path])
}

// Maps each name to its position.
fn turns_of(names: [Text]) -> Map<Text, Int> {
  claim every name: Text {
    result.get(name) == names.find_last_where(other => other == name)
  }

  var turns = Map<Text, Int>()
  for turn, name in names { turns[name] = turn }
  turns
}

// Lists the pictures a folder at a time. Of files that are alike, the first in this list is kept.
pub fn folder_by_folder(card: Str, pictures: [Picture], max_gap: Int) -> List<Picture> {
  claim is_permutation(result, pictures)

  folders = folders_of(card, pictures)
  var ordered = List<Picture>()
  for index, folder in folders {
    invariant every x: Picture { ordered.count_of(x) == tally(folders[..index], x) }

    ordered.extend(counters.order_pictures(folder.path, folder.pictures, max_gap).pictures)
  }

  ordered
}

// Returns the names of the numbered groups, in order.
fn numbered_groups(folders: [Folder]) -> List<Text> {
  paths = Set.of(folders.filter_map(folder => "{try nearest_numbered(folder.path)}")).keys()
  names = Set.of(naming.order_folders(paths).map(path => "{naming.last_name(path)}")).keys()

  // Paths settle a tie between numbers, but once a group is spread out they only show how someone
  // sorted it. Folders that are named for days, such as 20260301, all have the same number.
  if names.size == paths.size { names } else { naming.order_folders(names) }
}

// Where the folder's group comes among the numbered groups. Loose pictures join the only one, or
// else come last.
spec fn turn_of(folder: Str, names: [Text]) -> Int? {
  opaque
  name = group_name(folder)
  if name != "" { return names.find_last_where(other => other == name) }
  if names.size == 1 { 0 } else { names.size }
}

// Returns the folders of each numbered group, and then any loose ones that didn't join one.
fn groups_of(folders: [Folder], names: [Text]) -> List<List<Folder>> {
  claim every x: Picture { result.sum(group => tally(group, x)) == tally(folders, x) }
  claim every turn, group in result {
    every folder in group { folders.has(folder) and turn_of(folder.path, names) == turn }
  }

  var turns = turns_of(names), groups = List.filled(names.size + 1, List<Folder>())
  turns[""] = if names.size == 1 { 0 } else { names.size }
  for done, folder in folders {
    invariant every x: Picture {
      groups.sum(group => tally(group, x)) == tally(folders[..done], x)
    }

    invariant every turn, group in groups {
      every other in group { folders.has(other) and turn_of(other.path, names) == turn }
    }

    groups[turns[group_name(folder.path)]].push(folder)
  }

  groups
}

// If the pictures are a short run with no counter twice, they're in the order they were taken.
spec fn follow_counters(pictures: [Picture]) -> Bool {
  opaque
  every first in 0..10_000 {
    if counters.is_short_run(pictures, first) and not repeat_a_counter(pictures) {
      counters.are_as_taken(pictures, first)
    }
  }
}

spec fn repeat_a_counter(pictures: [Picture]) -> Bool {
  any later in 0..pictures.size {
    any earlier in 0..later { repeat(pictures[earlier], pictures[later]) }
  }
}

// The pictures come a group at a time, in the order of `names`.
spec fn come_by_group(pictures: [Picture], card: Str, names: [Text]) -> Bool {
  every later, picture in pictures {
    turn_of(folder_of(card, picture.path), names) is some(turn) and every earlier in 0..later {
      turn_of(folder_of(card, pictures[earlier].path), names) is some(before) and before <= turn
    }
  }
}

spec fn members(pictures: [Picture], turn: Int, card: Str, names: [Text]) -> [Picture] {
  pictures.filter(picture => turn_of(folder_of(card, picture.path), names) == turn)
}

// Folders whose pictures are ordered together, as if they all lay in one folder called `name`.
data Batch { name: Str, folders: [Folder] }

// A group's folders go together, unless two of them share a counter. Then each stays apart.
fn batches_of(name: Str, group: [Folder]) -> List<Batch> {
  claim if any_share_a_counter(group, group.size) {
    result.size == group.size and every index, batch in result { batch.folders == [group[index]] }
  } else {
    result.size == 1 and result[0].folders == group
  }

  if not share_a_counter(group) { return [Batch { name, folders: group }] }
  List.filled_by(group.size, index => Batch {
    name: group[index].path,
    folders: group[index..=index],
  })
}

// Calls `visit` with the pictures of each batch, which are those that `order_card` orders together.
pub fn each_batch(card: Str, pictures: [Picture], visit: fn([Picture])) {
  folders = folders_of(card, pictures)
  names = numbered_groups(folders)
  for turn, group in groups_of(folders, names) {
    for batch in batches_of(names.get(turn) else "", group) {
      visit(batch.folders.flat_map(folder => folder.pictures))
    }
  }
}

// A card's pictures in order, and a row for each doubt about that order.
pub data CardOrder { pictures: List<Picture>, doubts: List<Problem> }

// The pictures have been through `pairs.pair_up`.
pub fn order_card(card: Str, pictures: [Picture], max_gap: Int) -> CardOrder {
  // No picture is lost or repeated.
  claim is_permutation(result.pictures, pictures)

  // Groups are never mixed, and each is in the order of its counters unless there's a doubt.
  spec all_names = numbered_groups(folders_of(card, pictures))
  claim come_by_group(result.pictures, card, all_names)
  claim not result.doubts.is_empty() or every turn: Int {
    follow_counters(members(result.pictures, turn, card, all_names))
  }

  folders = folders_of(card, pictures)
  names = numbered_groups(folders)
  groups = groups_of(folders, names)
  var ordered = List<Picture>(), doubts = List<Problem>(), about_folders = List<Text>()
  for turn, group in groups {
    invariant every x: Picture {
      ordered.count_of(x) == groups[..turn].sum(done => tally(done, x))
    }

    invariant every picture in ordered {
      turn_of(folder_of(card, picture.path), names) is some(own) and own < turn
    }

    name = names.get(turn) else ""
    (run, is_steady) = order_group(card, name, group, max_gap, edit doubts)
    prove every picture in run { turn_of(folder_of(card, picture.path), names) == turn } by {
      prove any folder in group { folder.pictures.has(picture) }
    }

    prove every other: Int {
      members(ordered + run, other, card, names)
        == if other == turn { run } else { members(ordered, other, card, names) }
    }

    ordered.extend(run)
    if not is_steady {
      reason = "a counter repeats and no steady clock joins them"
      about_folders.push("check the order of {listed(card, group)}, as {reason}")
    }
  }

  loose = folders.filter(folder => is_loose(folder.path))
  if names.size > 1 and not loose.is_empty() {
    about_folders.push(
      "the pictures in {listed(card, loose)} were put last, as their numbered folder isn't known"
    )
  }

  // The doubts about the order of folders share one row.
  if not about_folders.is_empty() {
    doubts.push(Problem { kind: :doubtful_order, path: card, detail: about_folders.join("; ") })
  }

  CardOrder { pictures: ordered, doubts }
}

// Also returns whether the clock runs steadily from each folder that stays apart to the next.
fn order_group(
  card: Str,
  name: Str,
  group: [Folder],
  max_gap: Int,
  edit doubts: List<Problem>,
) -> (List<Picture>, Bool) {
  claim every x: Picture { result.0.count_of(x) == tally(group, x) }
  claim doubts.size >= (old doubts).size
  claim doubts.size > (old doubts).size or follow_counters(result.0)

  spec is_apart = any_share_a_counter(group, group.size)
  var ordered = List<Picture>(), previous_start = 0, is_steady = true
  for index, batch in batches_of(name, group) {
    invariant if index == 0 { ordered.is_empty() }
    invariant if is_apart {
      every x: Picture { ordered.count_of(x) == tally(group[..index], x) }
    }

    invariant if is_apart {
      every done in group[..index] {
        every picture in done.pictures { ordered.has(picture) }
      }
    }

    invariant if is_apart and any_share_a_counter(group, index) { repeat_a_counter(ordered) }
    invariant if not is_apart and index > 0 {
      (every x: Picture { ordered.count_of(x) == tally(group, x) })
        and (doubts.size > (old doubts).size or follow_counters(ordered))
    }

    run = order_batch(card, batch, max_gap, edit doubts)
    if index > 0 and not counters.runs_on(ordered[previous_start..], run, max_gap) {
      is_steady = false
    }

    previous_start = ordered.size
    ordered.append(run)
  }

  (ordered, is_steady)
}

// Two of the first `count` folders share a counter.
spec fn any_share_a_counter(folders: [Folder], count: Int) -> Bool {
  any later, folder in folders {
    later < count and any earlier in 0..later {
      any picture in folder.pictures {
        any other in folders[earlier].pictures { repeat(other, picture) }
      }
    }
  }
}

fn share_a_counter(folders: [Folder]) -> Bool {
  claim result == any_share_a_counter(folders, folders.size)

  var earlier = Set<(Int, Bool)>()
  for index, folder in folders {
    invariant every key: (Int, Bool) {
      earlier.has(key) == any done in 0..index {
        any other in folders[done].pictures { other.counter == key.0 and other.is_video == key.1 }
      }
    }

    keys = folder.pictures.map(picture => (Int(picture.counter), picture.is_video))
    if keys.any(key => earlier.has(key)) { return true }
    earlier.extend(keys)
  }

  false
}

fn order_batch(card: Str, batch: Batch, max_gap: Int, edit doubts: List<Problem>) -> List<Picture> {
  claim every x: Picture { result.count_of(x) == tally(batch.folders, x) }
  claim doubts.size >= (old doubts).size
  claim doubts.size > (old doubts).size or follow_counters(result)

  Batch { name, folders } = batch
  pictures = folders.flat_map(folder => folder.pictures)
  order = counters.order_pictures(name, pictures, max_gap)
  prove every x: Picture { order.pictures.count_of(x) == tally(folders, x) } by {
    tally_counts_all(folders, x)
  }

  for doubt in order.doubts {
    var detail = describe(doubt)
    if folders.size > 1 { detail.add(", in {listed(card, folders)}") }
    doubts.push(Problem { kind: :doubtful_order, path: common_folder(card, folders), detail })
  }

  order.pictures
}

fn describe(doubt: counters.Doubt) -> Text {
  match doubt {
    :repeated_counter(counter) => "more than one picture has the counter {counter}"
    :unclear_wrap(low, high) => "check whether counter {low} came before {high}, or after a wrap"
  }
}

fn full_path(card: Str, folder: Folder) -> Text {
  if folder.path == "" { card } else { "{card}/{folder.path}" }
}

fn listed(card: Str, folders: [Folder]) -> Text {
  folders.map(folder => full_path(card, folder)).join(", ")
}

// Returns the full path of the deepest folder that holds all of these.
fn common_folder(card: Str, folders: [Folder]) -> Text {
  paths = folders.map(folder => full_path(card, folder) + "/")
  var common = paths[0].trim_suffix("/")
  while not paths.all(path => path.starts_with("{common}/")) { common = common.cut_last('/').0 }
  common
}

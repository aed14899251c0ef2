// Reads the copied cards, and puts each one's pictures in order.
import cores
import io
import ./copies { Copied, Originals }
import ./counters { Picture }
import ./exif { Make, Stamp }
import ./layout { CardOrder }
import ./makes
import ./overlap
import ./problems { Problem, unreadable }
import ./sharing
import ./step_back
import ./video
import ./video_clocks
import ./walk

// The cards are in the order of their names. The log knows a card by its name alone.
pub data Camera { name: Text, cards: List<Card> }
  where every later in 0..cards.size {
    every earlier in 0..later { cards[earlier].name != cards[later].name }
  }

pub data Card {
  name: Text,
  pictures: List<Picture>,  // in picture order
  copies: List<Copied> = [],
}

// Fails if the top folder can't be listed, or the disk fails. Other trouble is added to `problems`.
pub fn scan(
  top: io.Folder,
  max_gap: Int,
  edit problems: List<Problem>,
  with_videos: Bool = false,
) -> List<Camera> {
  // A video never breaks a stretch.
  claim if succeeds {
    every camera in result {
      every card in camera.cards { video_clocks.break_no_stretch(card.pictures, max_gap) }
    }
  }

  var cameras = List<Camera>()
  for camera in walk.find_cameras(top, with_videos, edit problems) {
    var cards = List<Card>(), originals = Originals.new(), out_of_step = Set<Text>()
    for card in walk.find_cards(top, camera, with_videos, edit problems) {
      cards.push(
        read_card(top, card, with_videos, max_gap, edit originals, edit out_of_step, edit problems)
      )
    }

    cameras.push(Camera { name: camera, cards })
  }

  sharing.report(top, cameras, edit problems)
  cameras
}

// `out_of_step` has the paths of the camera's videos whose clocks were dropped, on the cards so
// far.
fn read_card(
  top: io.Folder,
  card: Str,
  with_videos: Bool,
  max_gap: Int,
  edit originals: Originals,
  edit out_of_step: Set<Text>,
  edit problems: List<Problem>,
) -> Card {
  // Each picture that's found is listed once, either in the card's order or among its copies.
  claim if succeeds {
    any walk.find_pictures(_, _, _, _) returned found {
      every path: Text {
        copies.tally(result.pictures, result.copies, path) == copies.tally(found, [], path)
      }
    }
  }

  claim if succeeds { video_clocks.break_no_stretch(result.pictures, max_gap) }
  claim if succeeds and result.copies.size > 0 {
    any problem in problems { problem.kind is :copies }
  }

  var found = walk.find_pictures(top, card, with_videos, edit problems)
  var of_clocks = List<Problem>()
  (edited, make_of) = read_clocks(top, edit found, edit of_clocks)

  // Copies have no say in the order, so they go first. They're reported after any doubts about it.
  var of_copies = List<Problem>()
  (kept, left_out) =
    originals.sift(top, layout.folder_by_folder(card, found, max_gap), edit of_copies)
  (listed, copied) = layout.list_at_home(card, kept, left_out)
  originals.relist(kept, listed)

  // Until here the day of an edit was kept, as a copy on another card may have it for its clock.
  fresh = layout.pair_up(card, without_clocks(listed, edited))

  // A video's clock that was dropped on an earlier card is no better in a copy.
  stale = left_out.filter(each => out_of_step.has(each.original)).map(each => each.path)
  var files = without_clocks(found, edited.union(Set.of(stale)))
  var order = layout.order_card(card, fresh, max_gap)
  if video_clocks.problem_with(card, order.pictures, max_gap) is some(problem) {
    order = order_by_stills(card, order.pictures, max_gap)
    files = video_clocks.dropped(files)
    videos = Set.of(files.filter(file => file.role.is_video).map(file => file.path))
    of_clocks.retain(other => not (other.kind is :no_clock and videos.has(other.path)))
    of_clocks.push(problem)
    out_of_step.add_all(videos)
  }

  var doubts = take order.doubts
  if overlap.doubt_about(card, files, left_out, max_gap) is some(doubt) { doubts.push(doubt) }
  if doubts.is_empty() and step_back.doubt_about(card, order.pictures, max_gap) is some(doubt) {
    doubts.push(doubt)
  }

  problems.append(of_clocks)
  problems.append(doubts)
  if makes.problem_with(card, order.pictures, make_of) is some(problem) { problems.push(problem) }
  problems.append(of_copies)
  if copies.note_about(copied) is some(note) { problems.push(note) }
  Card { name: walk.folder_and_name(card).1, pictures: order.pictures, copies: copied }
}

// Drops the videos' clocks. They may have misled the search for a wrap, so this looks for it again.
fn order_by_stills(card: Str, ordered: [Picture], max_gap: Int) -> CardOrder {
  claim video_clocks.break_no_stretch(result.pictures, max_gap)
  claim every picture in ordered { picture.role.is_video or result.pictures.has(picture) }
  claim every path: Text {
    copies.tally(result.pictures, [], path) == copies.tally(ordered, [], path)
  }

  layout.order_card(card, video_clocks.dropped(ordered), max_gap)
}

type ClockResult = found(Stamp) | absent | failed(io.Error)

fn read_clock(top: io.Folder, picture: Picture) -> ClockResult {
  {
    file = top.open(picture.path)
    stamp = if picture.role.is_video {
      video
        .read_clock(picture.size, (at, size) => file.read_exact(at, size))
        .map(clock => Stamp { clock, is_modification: false })
    } else {
      exif.read_clock((at, size) => file.read_exact(at, size))
    }

    if stamp is some(known) { :found(known) } else { :absent }
  } catch e {
    :failed(e)
  }
}

// A picture whose clock can't be read keeps its place in the order. Returns the paths of those
// whose time is only that of an edit, as their camera wrote better ones, and the make of each one
// whose time was read.
fn read_clocks(
  top: io.Folder,
  edit pictures: List<Picture>,
  edit problems: List<Problem>,
) -> (Set<Text>, Map<Text, Make>) {
  claim pictures.map(picture => picture.path) == (old pictures).map(picture => picture.path)

  outcomes = cores.map(pictures, picture => read_clock(top, picture))
  has_better = has_better_still(pictures, outcomes)
  var edited = Set<Text>(), make_of = Map<Text, Make>()
  for index, outcome in outcomes {
    path = pictures[index].path
    match outcome {
      :found(stamp) => {
        pictures[index].clock = stamp.clock
        make_of[path] = stamp.make
        if stamp.is_modification and has_better {
          edited.add(path)
          detail = "it has only a time of modification, unlike others on its card"
          problems.push(Problem { kind: :no_clock, path, detail })
        }
      }
      :absent => {
        source = if pictures[index].role.is_video { "time in its header" } else { "Exif time" }
        problems.push(Problem { kind: :no_clock, path, detail: "it has no valid {source}" })
      }
      :failed(failure) => problems.push(unreadable(path, failure))
    }
  }

  (edited, make_of)
}

// Whether a still has a time of taking or digitizing. There's an outcome for each picture.
fn has_better_still(pictures: [Picture], outcomes: [ClockResult]) -> Bool {
  for index, outcome in outcomes {
    if pictures[index].role.is_video { continue }
    if outcome is :found(stamp) and not stamp.is_modification { return true }
  }

  false
}

fn without_clocks(pictures: [Picture], paths: Set<Text>) -> List<Picture> {
  claim every path: Text {
    copies.tally(result, [], path) == copies.tally(pictures, [], path)
  }

  pictures.map(picture => if paths.has(picture.path) {
    Picture { ..picture, clock: none }
  } else {
    picture
  })
}

// Reads the clocks of a card's files, and keeps track of those that don't count.
import cores
import io
import ./copies { Copied }
import ./exif { Make, Stamp }
import ./pictures { Picture }
import ./problems { Problem, unreadable }
import ./video

// The row for a file that has no clock, or none that counts.
data Missing { row: Problem, is_video: Bool }

pub type CardClocks {
  pub readonly files: List<Picture>,    // with their clocks as read, even those that don't count
  pub readonly makes: Map<Text, Make>,  // for each file with a clock, by its path
  missing: List<Missing>,
}

// A file whose clock can't be read keeps its place. A time that's only that of an edit is added to
// `discounted`, if the camera wrote better ones on this card.
pub fn read(top: io.Folder, take files: List<Picture>, edit discounted: Discounted) -> CardClocks {
  claim if succeeds {
    result.files.map(file => file.path) == (old files).map(file => file.path)
  }

  outcomes = cores.map(files, file => read_clock(top, file))
  has_better = has_better_still(files, outcomes)
  var makes = Map<Text, Make>(), missing = List<Missing>()
  for index, outcome in outcomes {
    path = files[index].path
    is_video = files[index].is_video
    row = match outcome {
      :found(stamp) => {
        files[index].clock = stamp.clock
        makes[path] = stamp.make
        if not (stamp.is_modification and has_better) { continue }
        discounted.reasons[path] = :day_of_edit
        no_clock(path, "it has only a time of modification, unlike others on its card")
      }
      :absent if is_video => no_clock(path, "it has no valid time in its header")
      :absent => no_clock(path, "it has no valid Exif time")
      :failed(failure) => unreadable(path, failure)
    }

    missing.push(Missing { row, is_video })
  }

  CardClocks { files, makes, missing }
}

fn no_clock(path: Str, detail: Str) -> Problem { Problem { kind: :no_clock, path, detail } }

// If the card's videos are out of step, the row that says so stands for all their `no_clock` rows.
pub fn CardClocks.problems(self, out_of_step: Problem?) -> List<Problem> {
  for_videos = out_of_step else return @missing.map(each => each.row)
  others = @missing.filter(each => not (each.is_video and each.row.kind is :no_clock))
  others.map(each => each.row) + [for_videos]
}

type ClockResult = found(Stamp) | absent | failed(io.Error)

fn read_clock(top: io.Folder, picture: Picture) -> ClockResult {
  {
    file = top.open(picture.path)
    stamp = if picture.is_video {
      video
        .read_clock(picture.size, (at, size) => file.read_exact(at, size))
        .map(clock => Stamp { clock, is_modification: false })
    } else {
      exif.read_clock((at, size) => file.read_exact(at, size))
    }

    if stamp is some(known) { :found(known) } else { :absent }
  } catch e {
    :failed(e)
  }
}

// Whether a still has a time of taking or digitizing. There's an outcome for each picture.
fn has_better_still(pictures: [Picture], outcomes: [ClockResult]) -> Bool {
  for index, outcome in outcomes {
    if pictures[index].is_video { continue }
    if outcome is :found(stamp) and not stamp.is_modification { return true }
  }

  false
}

type Reason = day_of_edit | out_of_step

// The files of one camera whose clocks were read, but don't count. Copies are still known by those
// clocks, so the files keep them, and `apply` drops them for every other purpose.
pub type Discounted { reasons: Map<Text, Reason> }

pub fn Discounted.new() -> Discounted { Discounted { reasons: Map() } }

// `files` are those of a card whose videos are out of step.
pub fn Discounted.add_videos(edit self, files: [Picture]) {
  for file in files {
    if file.is_video { @reasons[file.path] = :out_of_step }
  }
}

// A video's clock that was out of step is no better in a copy. But whether the day of an edit
// counts depends on the copy's own card.
pub fn Discounted.add_copies(edit self, copies: [Copied]) {
  for copied in copies {
    if @reasons.get(copied.original) is :out_of_step { @reasons[copied.path] = :out_of_step }
  }
}

pub fn Discounted.apply(self, pictures: [Picture]) -> List<Picture> {
  claim every path: Text {
    copies.tally(result, [], path) == copies.tally(pictures, [], path)
  }

  drop_where(pictures, picture => @reasons.has(picture.path))
}

// Returns the pictures, with no clocks on those that match.
pub fn drop_where(pictures: [Picture], matches: fn(Picture) -> Bool) -> List<Picture> {
  pictures.map(picture => if matches(picture) {
    Picture { ..picture, clock: none }
  } else {
    picture
  })
}

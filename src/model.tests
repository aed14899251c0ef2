// Draws surveys whose logs may be wrong, and works out their tables from README.md and NOTES.md.
// It is slow and plain, and must share no code with the program but the way that times are written.
import ./wall_time

pub const max_gap_days = 5
pub const tolerance = 300
pub const dusk = 18 * 3600
pub const dawn = 6 * 3600
const day = 86_400
const start = 1_551_463_200  // 2019-03-01 18:00, so that pictures often fall right at dusk or dawn

// With --zone, the survey is in New York, and begins at one of these times in UTC.
pub const zone_name = "America/New_York"
const summer_begins = 1_552_201_200  // 2019-03-10 07:00
const summer_ends = 1_572_760_800    // 2019-11-03 06:00

pub table Outset  | at: Int {
  at_winter_dusk  | summer_begins - 32 * 3600
  at_summer_dusk  | summer_begins - 33 * 3600
  before_the_skip | summer_begins - day
  before_the_fold | summer_ends - day
  in_the_fold     | summer_ends - 1800
  at_autumn_dawn  | summer_ends - 43 * 3600
}

fn hours_behind(at: Int) -> Int {
  if summer_begins <= at < summer_ends { 4 } else { 5 }
}

fn comes_twice(at: Int) -> Bool { summer_ends - 3600 <= at < summer_ends + 3600 }
fn by_watch(at: Int) -> Text { wall_time.format(at - hours_behind(at) * 3600) }

// The time that really passed before a picture.
pub table Wait | seconds: Int {
  half_day     | 43_200
  days         | 2 * day
  burst        | 0
  second       | 1
  longest      | max_gap_days * day
}

// How far the clock moved on its own meanwhile.
pub table Fault | seconds: Int {
  creep         | 1
  hour_ahead    | 3600
  years_back    | -600_000_000
  years_ahead   | 600_000_000
}

// How far a line of the log is from the truth.
pub table Slip   | seconds: Int {
  exact          | 0
  little_early   | -200
  little_late    | 200
  just_tolerable | tolerance
  just_too_early | -tolerance - 1
  day_late       | day
  week_early     | -7 * day
}

// How far a video's clock is from what a still's would show.
pub table Lag | seconds: Int {
  moment      | 2
  same        | 0
  just_after  | 600
  just_before | -600
  too_late    | 601
  too_early   | -601
  zone        | 5 * 3600
  years       | -600_000_000
}

pub type Slips = List<Slip> where it.size <= 2
pub type Junk = bad_time | future | no_such_picture | no_such_card | no_such_camera
pub type Junks = List<Junk> where it.size <= 2
pub data Film { has_still: Bool, lag: Lag, is_damaged: Bool, logged: Slips }
pub data Frame { wait: Wait, fault: Fault?, is_damaged: Bool, logged: Slips, film: Film? = none }
pub type Frames = List<Frame> where it.size <= 5
pub data Tour { went_in: Slips, frames: Frames, came_out: Slips }
pub type Tours = List<Tour> where 1 <= it.size <= 3
pub type Cameras = List<Tours> where 1 <= it.size <= 2

// Without videos, each frame is just a still.
pub data Season {
  cameras: Cameras,
  junk: Junks,
  is_log_reversed: Bool,
  with_videos: Bool = false,
  outset: Outset? = none,       // It's none without --zone.
  lacks_offsets: Bool = false,  // The log doesn't say which it means of a time that comes twice.
}

fn Season.time(self, known: Int?) -> Text {
  at = known else return ""
  if @outset is none { return wall_time.format(at) }
  if comes_twice(at) { "{by_watch(at)}-0{hours_behind(at)}:00" } else { by_watch(at) }
}

// When watches show this dusk or dawn, which is hours away from any change.
fn Season.instant(self, local: Int) -> Int {
  if @outset is none { local } else { local + hours_behind(local + 5 * 3600) * 3600 }
}

// A picture, or with no counter, a card's going in or coming out.
pub data Point {
  camera: Text,
  card: Text,
  counter: Size?,
  clock: Int?,
  times: List<Int>,  // what the log says
  name: Text,        // its file's, or what the log calls it
  is_video: Bool = false,
}

pub fn Point.path(self) -> Text { "{@camera}/{@card}/{@name}" }

// The points have the clocks that their files do. Every camera has the same names for its cards and
// its pictures, so that a mix-up shows.
pub fn Season.written(self) -> List<Point> {
  var points = List<Point>()
  for camera_index, tours in @cameras {
    var now = @outset?.at else start, error = -3600, counter: Size = 0
    for index, tour in tours {
      point = Point {
        camera: "cam{camera_index}",
        card: "card{index}",
        counter: none,
        clock: none,
        times: [],
        name: "",
      }

      points.push(Point {
        ..point,
        name: "in",
        times: tour.went_in.map(slip => now + slip.seconds),
      })

      for frame in tour.frames {
        now += frame.wait.seconds
        error += frame.fault?.seconds else 0
        counter += 1
        still = Point {
          ..point,
          counter,
          clock: if frame.is_damaged { none } else { now + error },
          times: frame.logged.map(slip => now + slip.seconds),
          name: "IMG_{counter}.JPG",
        }

        (true, some(film)) = (@with_videos, frame.film) else {
          points.push(still)
          continue
        }

        video = Point {
          ..still,
          clock: if film.is_damaged { none } else { now + error + film.lag.seconds },
          times: film.logged.map(slip => now + slip.seconds),
          name: "IMG_{counter}.MP4",
          is_video: true,
        }

        is_first = not (frame.is_damaged or film.is_damaged) and -600 <= film.lag.seconds < 0
        points.append(
          if not film.has_still {
            [video]
          } else if is_first {
            [video, still]
          } else {
            [still, video]
          }
        )
      }

      now += day
      times = tour.came_out.map(slip => now + slip.seconds)
      points.push(Point { ..point, name: "out", times })
    }
  }

  points
}

// The first video that's out of step, on each card that has one.
pub fn Season.out_of_step(self) -> List<Point> {
  @written()
    .filter(point => point.clock is not none)
    .chunks_by(point => (point.camera[..], point.card[..]))
    .filter_map(dated => {
      index =
        try List.filled_by(dated.size, index => index).first_where(index => is_astray(dated, index))
      dated[index]
    })
}

// `dated` are the pictures of one card that have clocks.
fn is_astray(dated: [Point], index: Int) -> Bool {
  video = dated[index]
  if not video.is_video { return false }
  if dated.any(
    other => other.counter == video.counter and (other.time() - video.time()).abs() > 600
  ) {
    return true
  }

  before = dated[..index].last_where(other => not other.is_video) else return false
  after = dated[index..].first_where(other => not other.is_video) else return false
  is_steady(before, after)
    and not (dated[index - 1].time() <= video.time() <= dated[index + 1].time())
}

fn Point.time(self) -> Int { @clock else panic("it has a clock") }

// The points have the clocks that count.
pub fn Season.points(self) -> List<Point> {
  astray = @out_of_step()
  @written().map(point => {
    is_lost = point.is_video
      and astray.any(other => (other.camera, other.card) == (point.camera, point.card))
    Point { ..point, clock: if is_lost { none } else { point.clock } }
  })
}

// The cards with a picture whose name and clock another camera has too. Their bytes are the same.
pub fn Season.shared_cards(self) -> List<Text> {
  dated = @points().filter(point => point.clock is not none)
  shared = dated.filter(point => {
    dated.any(other => {
      other.camera != point.camera and other.name == point.name and other.clock == point.clock
    })
  })

  Set.of(shared.map(point => "{point.camera}/{point.card}")).keys()
}

// A line of the log. If it can't be used, `refusal` is the kind of problem that it should raise.
data Line { text: Text, point: Int? = none, at: Int = 0, refusal: Text? = none }

table junk_line(junk: Junk) -> (Str, Str) {
  :bad_time        => ("cam0,card0,in,yesterday", "bad_log_line")
  :future          => ("cam0,card0,out,2091-03-01 10:00", "bad_log_line")
  :no_such_picture => ("cam0,card0,IMG_99.JPG,2019-03-01 10:00", "unmatched")
  :no_such_card    => ("cam0,card9,in,2019-03-01 10:00", "unmatched")
  :no_such_camera  => ("cam9,card0,1,2019-03-01 10:00", "unmatched")
}

const first_line_number = 2

fn Season.lines(self) -> List<Line> {
  var lines = @junk.map(junk => Line { text: junk_line(junk).0, refusal: "{junk_line(junk).1}" })
  if @outset is not none and @junk.has(:bad_time) {
    lines.push(Line { text: "cam0,card0,in,2019-03-10 02:30", refusal: "bad_log_line" })
  }

  for index, point in @points() {
    for at in point.times {
      // Among videos a still is logged by its counter, which its video may have too.
      name = if @with_videos and not point.is_video and point.counter is some(counter) {
        "{counter}"
      } else {
        point.name
      }

      is_unclear = @outset is not none and @lacks_offsets and comes_twice(at)
      text =
        "{point.camera},{point.card},{name},{if is_unclear { by_watch(at) } else { @time(at) }}"
      is_damaged = point.counter is not none and point.clock is none
      lines.push(
        if is_unclear {
          Line { text, refusal: "bad_log_line" }
        } else if is_damaged {
          Line { text, refusal: "unmatched" }
        } else {
          Line { text, point: index, at }
        }
      )
    }
  }

  if @is_log_reversed { lines.reversed() } else { lines }
}

pub fn Season.log(self) -> Text {
  "camera,card,picture,time\n{@lines().map(line => line.text).join("\n")}"
}

// A usable line of the log.
data Anchor { line: Int, point: Int, at: Int }

// `stretches` has each point's stretch, or none if it has neither a clock nor a usable line.
data World { points: List<Point>, stretches: List<Int?>, anchors: List<Anchor> }

fn Season.world(self) -> World {
  points = @points()
  var anchors = List<Anchor>(), stretches = List<Int?>()
  for index, line in @lines() {
    if line.point is some(point) {
      anchors.push(Anchor { line: first_line_number + index, point, at: line.at })
    }
  }

  for index, point in points {
    before = points[..index].find_last_where(other => other.clock is not none)
    stretches.push(
      if point.clock is none {
        if anchors.any(anchor => anchor.point == index) { index } else { none }
      } else if before is some(last) and is_steady(points[last], point) {
        stretches[last]
      } else {
        index
      }
    )
  }

  World { points, stretches, anchors }
}

fn is_steady(before: Point, after: Point) -> Bool {
  (some(from), some(to)) = (before.clock, after.clock) else return false
  (before.camera, before.card) == (after.camera, after.card)
    and 0 <= to - from <= max_gap_days * day
}

// The time that the clock was seen to run from one point to another, which may be before it. It
// counts for nothing at a point that's `skipped`.
fn World.recorded(self, from: Int, to: Int, skipped: fn(Int) -> Bool) -> Int {
  var total = 0, last: Int? = none
  for index in min(from, to)..=max(from, to) {
    clock = @points[index].clock else continue
    if last is some(before) and @stretches[before] == @stretches[index] and not skipped(index) {
      total += clock - (@points[before].clock else panic("it had a clock"))
    }

    last = index
  }

  if to < from { -total } else { total }
}

// The same for ranges and nights, in which a disputed stretch takes no time.
fn World.counted(self, trusted: [Anchor], from: Int, to: Int) -> Int {
  @recorded(from, to, point => @status(trusted, point) == "disputed")
}

fn World.share_camera(self, a: Int, b: Int) -> Bool { @points[a].camera == @points[b].camera }
fn World.share_stretch(self, a: Int, b: Int) -> Bool { @stretches[a] == @stretches[b] }

// By how much the two contradict each other, if they do. A torn stretch takes no time for the lines
// of others.
fn World.misfit(self, a: Anchor, b: Anchor) -> Int? {
  if b.point < a.point { return @misfit(b, a) }
  if not @share_camera(a.point, b.point) { return none }
  needed = @recorded(a.point, b.point, point => {
    not @share_stretch(point, a.point) and not @share_stretch(point, b.point) and @is_torn(point)
  })

  excess = needed - (b.at - a.at)
  misfit = if @share_stretch(a.point, b.point) { excess.abs() } else { excess }
  if misfit > tolerance { misfit } else { none }
}

fn World.is_torn(self, point: Int) -> Bool {
  own = @anchors.filter(anchor => @share_stretch(anchor.point, point))
  own.any(a => own.any(b => @misfit(a, b) is not none))
}

fn World.trusted(self) -> List<Anchor> {
  sound = @anchors.filter(anchor => not @is_torn(anchor.point))
  sound.filter(a => sound.all(b => @misfit(a, b) is none))
}

fn World.earliest(self, trusted: [Anchor], point: Int) -> Int? {
  trusted
    .filter(anchor => @share_camera(anchor.point, point))
    .filter(anchor => anchor.point <= point or @share_stretch(anchor.point, point))
    .map(anchor => anchor.at + @counted(trusted, anchor.point, point))
    .max()
}

// A point is as late as it can be when it leaves just enough time before the next anchor.
fn World.latest(self, trusted: [Anchor], point: Int) -> Int? {
  next = try trusted
    .map(anchor => anchor.point)
    .filter(
      other => @share_camera(other, point) and (other >= point or @share_stretch(other, point))
    )
    .min()
  (try @earliest(trusted, next)) - @counted(trusted, point, next)
}

fn World.window(self, trusted: [Anchor], point: Int) -> (Int?, Int?) {
  if @stretches[point] is not none { return (@earliest(trusted, point), @latest(trusted, point)) }
  placed = List
    .filled_by(@points.size, index => index)
    .filter(other => @stretches[other] is not none and @share_camera(other, point))
  (
    if placed.last_where(other => other < point) is some(n) { @earliest(trusted, n) } else { none },
    if placed.first_where(other => other > point) is some(n) { @latest(trusted, n) } else { none },
  )
}

fn World.status(self, trusted: [Anchor], point: Int) -> Text {
  if @points[point].clock is none { return "no_clock" }
  if trusted.any(anchor => @share_stretch(anchor.point, point)) { return "anchored" }
  if @anchors.any(anchor => @share_stretch(anchor.point, point)) {
    "disputed"
  } else {
    "unanchored"
  }
}

// A stretch is named by its first point, and numbered among those of its camera that have pictures.
fn World.number(self, stretch: Int) -> Int {
  List.filled_by(stretch + 1, index => index).count(other => {
    @stretches[other] == other
      and @points[other].clock is not none
      and @share_camera(other, stretch)
  })
}

fn World.cause(self, first: Int) -> Text {
  point = @points[first]
  before = @points[..first].last_where(other => other.clock is not none) else return "new_card"
  if (before.camera, before.card) != (point.camera, point.card) { return "new_card" }
  if (point.clock else 0) < (before.clock else 0) { "clock_went_back" } else { "clock_jumped" }
}

fn cell(number: Int?) -> Text { number.map(known => "{known}") else "" }

// The rows of each table, without its header. See `digest` for those of the problems.
pub data Tables {
  pictures: List<Text> = [],
  stretches: List<Text> = [],
  nights: List<Text> = [],
  problems: List<Text> = [],
}

pub fn Season.tables(self) -> Tables {
  world = @world()
  trusted = world.trusted()
  var tables = Tables {}
  for index, point in world.points {
    counter = point.counter else continue
    (earliest, latest) = world.window(trusted, index)
    status = world.status(trusted, index)
    number = cell(world.stretches[index].map(stretch => world.number(stretch)))
    corrected = if status == "anchored" { @time(earliest) } else { "" }
    clock = point.clock.map(known => wall_time.format(known)) else ""
    tables.pictures.push(
      "{point.camera},{point.card},{point.path()},{counter},{clock},{number},{status},"
        + "{corrected},{@time(earliest)},{@time(latest)}"
    )

    if world.stretches[index] == index { tables.add_stretch(self, world, trusted, index) }
  }

  for index, line in @lines() {
    if line.refusal is some(kind) { tables.problems.push("{kind},{first_line_number + index}") }
  }

  for anchor in world.anchors {
    if trusted.has(anchor) { continue }
    point = world.points[anchor.point]
    clashes = world.anchors.filter_map(other => {
      "line {other.line} by {wall_time.format_span(try world.misfit(anchor, other))}"
    })

    tables.problems.push(
      "contradiction,{anchor.line},{point.camera}/{point.card},{clashes.sorted().join(";")}"
    )
  }

  tables.problems.sort()
  tables
}

fn Tables.add_stretch(edit self, season: Season, world: World, trusted: [Anchor], first: Int) {
  last = world.stretches.find_last_where(stretch => stretch == first) else panic("it has a first")
  point = world.points[first]
  number = world.number(first)
  status = world.status(trusted, first)
  (start_earliest, start_latest) = world.window(trusted, first)
  (end_earliest, end_latest) = world.window(trusted, last)
  nights_before = @nights.size
  if status != "disputed" and (start_latest, end_earliest) is (some(from), some(to)) {
    for evening in from / day - 1..=to / day {
      if from <= season.instant(evening * day + dusk)
          and season.instant((evening + 1) * day + dawn) <= to {
        @nights.push("{point.camera},{wall_time.format_day(evening)},{number}")
      }
    }
  }

  own = trusted.filter(anchor => world.share_stretch(anchor.point, first))
  off_by = own.filter_map(anchor => (try world.earliest(trusted, anchor.point)) - anchor.at).max()
  @stretches.push(
    "{point.camera},{point.card},{number},{world.cause(first)},{status},"
      + "{world.stretches.count(stretch => stretch == first)},"
      + "{point.path()},{world.points[last].path()},"
      + "{season.time(start_earliest)},{season.time(start_latest)},"
      + "{season.time(end_earliest)},{season.time(end_latest)},"
      + "{own.map(anchor => "{anchor.line}").join(" ")},{cell(off_by)},{@nights.size - nights_before}"
  )
}

// Keeps what the model knows of the rows of problems.csv that are about the log: the kind and the
// line, and for a contradiction, the card and the other lines. Their order isn't promised.
pub fn digest(rows: [Text]) -> List<Text> {
  digests = rows.filter_map(row => {
    [kind, path, line, ..] = row.split(',').list() else panic("a problem has four cells")
    if line == "" { return none }
    if kind != "contradiction" { return "{kind},{line}" }
    listed = row.trim_suffix("\"").cut_text("it contradicts ").1 else ""
    "{kind},{line},{path},{listed.split_text(" and ").map(part => "{part}").sorted().join(";")}"
  })

  digests.sorted()
}

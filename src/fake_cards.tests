// Writes cards on a fake disk and scans them, for the tests of each module that has a part in that.
import io
import system { FakeDisk }
import ./cards { Camera }
import ./pictures { Picture }
import ./problems { Kind, Problem }
import ./samples { jpeg }
import ./wall_time { WallTime }

with Fs, Disk, FileInfo, FileControl = FakeDisk.new()

pub fn put(path: Str, contents: [u8]) { Fs.files["cards/{path}"] = copy contents }

pub fn put_pictures(paths: [Str]) {
  for path in paths { put(path, jpeg("2026-03-01 09:00", path)) }
}

// Writes a picture whose bytes depend only on its clock, which is `minute` past nine.
pub fn put_shot(path: Str, minute: Int) { put(path, jpeg("2026-03-01 09:{minute.zero_pad(2)}")) }

pub data Scanned { cameras: List<Camera>, problems: List<Problem> }

pub fn scanned(with_videos: Bool = false, max_gap: Int = 1000) -> Scanned {
  var problems = List<Problem>()
  cameras = cards.scan(io.Folder.open_to_read("cards"), max_gap, edit problems, with_videos)
  Scanned { cameras, problems }
}

pub fn Scanned.pictures(self) -> List<Picture> {
  @cameras.flat_map(camera => camera.cards).flat_map(card => card.pictures)
}

pub fn Scanned.problems_of(self, kind: Kind) -> List<Problem> {
  @problems.filter(problem => problem.kind == kind)
}

// Returns the paths of the pictures, in order, and the kind and the path of each problem.
pub fn survey() -> (List<Text>, List<Text>) {
  found = scanned()
  (
    found.pictures().map(picture => picture.path),
    found.problems.map(problem => "{problem.kind.name} {problem.path}"),
  )
}

// Returns the clocks of a camera's pictures, in order, and the problems that need attention.
pub fn clocks_and_doubts() -> (List<WallTime?>, List<Problem>) {
  Scanned { cameras, problems } = scanned()
  card = cameras[0].cards[0]
  (
    card.pictures.map(picture => picture.clock),
    problems.filter(problem => problem.kind.needs_attention),
  )
}

pub table Home | path: Str {
  monday       | "day1"
  tuesday      | "day2"
  first        | "DCIM/100MEDIA"
  fox          | "DCIM/100MEDIA/fox"
  second       | "DCIM/101MEDIA/fox"
}

// Where someone files a picture on a card with one numbered folder.
pub table Filing | path: Str {
  untouched      | "DCIM/100MEDIA"
  sorted         | "DCIM/100MEDIA/fox"
  moved          | "blank"
}

pub type Holder = a | b | c

// What a file holds. All but the last have one size, and the first three have one clock.
pub type Scene = fox | owl | damaged_tail | later | no_clock | longer

pub fn contents_of(scene: Scene) -> List<u8> {
  match scene {
    :fox => jpeg("2026-03-01 09:00", "fox")
    :owl => jpeg("2026-03-01 09:00", "owl")
    :damaged_tail => jpeg("2026-03-01 09:00", "fox").replace([0xFF, 0xD9], [0, 0])
    :later => jpeg("2026-03-01 09:01", "fox")
    :no_clock => List.filled(jpeg("2026-03-01 09:00", "fox").size, u8(0))
    :longer => jpeg("2026-03-01 09:00", "fox") + [0]
  }
}

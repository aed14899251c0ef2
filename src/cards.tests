import file_details
import system { FakeDisk }
import ./fake_cards {
  Filing, Holder, Scene, clocks_and_doubts, contents_of, put, put_pictures, put_shot, scanned,
  survey,
}
import ./samples { Tag, at, edited_jpeg, exif_time, jpeg, mp4, tagged_jpeg }
import ./wall_time { Seconds }

with Fs, Disk, FileInfo, FileControl = FakeDisk.new()

test "pictures come in order of camera, card, folder and counter" {
  in_order = [
    "creek/card9/DCIM/999MEDIA/IMG_9999.JPG",
    "creek/card9/DCIM/100MEDIA/IMG_0001.JPG",
    "creek/card10/12310007.jpg",
    "creek/card10/01010008.jpeg",
    "ridge/a/IMG_0001.JPG",
  ]

  put_pictures(in_order)
  expect survey() == (in_order.map(path => "{path}"), [])
}

test "a picture has its counter and its clock" {
  put("creek/a/IMG_0042.JPG", jpeg("2000-01-01 00:00:07"))
  picture = scanned().cameras[0].cards[0].pictures[0]
  expect picture.counter == 42 and picture.clock == at("2000-01-01 00:00:07")
}

test "whatever is left out is reported, unless it's hidden" {
  put_pictures(["IMG_1.JPG", "creek/IMG_2.JPG", "creek/a/fox.jpg", "creek/a/IMG_3.AVI"])
  put_pictures(["creek/a/._IMG_4.JPG", "creek/a/.Trashes/IMG_5.JPG", ".old/a/IMG_6.JPG"])
  file_details.make_symlink("a", "cards/creek/b")
  file_details.make_symlink("fox.jpg", "cards/creek/a/IMG_7.JPG")
  expect survey()
    == (
      [],
      [
        "misplaced IMG_1.JPG",
        "not_followed creek/b",
        "misplaced creek/IMG_2.JPG",
        "not_followed creek/a/IMG_7.JPG",
        "no_counter creek/a/fox.jpg",
        "other_files creek/a",
      ],
    )
}

test "a damaged picture keeps its place" {
  put_pictures(["creek/a/IMG_1.JPG", "creek/a/IMG_3.JPG"])
  put("creek/a/IMG_2.JPG", "")
  expect survey().0 == ["creek/a/IMG_1.JPG", "creek/a/IMG_2.JPG", "creek/a/IMG_3.JPG"]
  expect survey().1 == ["no_clock creek/a/IMG_2.JPG"]
}

test "a file that can't be looked up doesn't lose the rest of its folder" {
  put_pictures(["creek/a/IMG_1.JPG", "creek/a/IMG_2.JPG"])
  Fs.denied = ["cards/creek/a/IMG_1.JPG"]
  expect survey() == (["creek/a/IMG_2.JPG"], ["unreadable creek/a/IMG_1.JPG"])
}

test "a folder that can't be read doesn't stop the walk" {
  put_pictures(["creek/a/DCIM/IMG_1.JPG", "ridge/a/IMG_1.JPG"])
  folder = each("creek", "creek/a", "creek/a/DCIM")
  Fs.denied = ["cards/{folder}"]
  expect survey() == (["ridge/a/IMG_1.JPG"], ["unreadable {folder}"])
}

test "a doubt about the order is reported" {
  put_pictures(["creek/a/DCIM/IMG_1.JPG", "creek/a/DCIM/PICT1.JPG"])
  expect survey().1 == ["doubtful_order creek/a/DCIM"]
}

test "a picture that can't be opened keeps its place" {
  put_pictures(["creek/a/IMG_1.JPG"])
  file_details.chmod("cards/creek/a/IMG_1.JPG", 0)
  expect survey() == (["creek/a/IMG_1.JPG"], ["unreadable creek/a/IMG_1.JPG"])
}

test "a failing disk stops the walk" {
  put_pictures(["creek/a/IMG_1.JPG"])
  Disk.read_at.answer_next(:failed(:other))
  expect survey() fails io.Error { reason: :other, .. }
}

test "only a name that ends in .jpg or .jpeg is a picture's" {
  put_pictures(["creek/a/IMG_1.xjpg", "creek/a/IMG_2.JPG.bak"])
  expect survey() == ([], ["other_files creek/a"])
}

// Folders whose names say nothing true about the order.
table Misfiling | path: Str {
  camera        | "DCIM/100MEDIA"
  loose         | "deer"
  fox           | "2026-fox"
  elk           | "2026-elk"
  plot          | "417north"
}

type Skip = Int where 1 <= it <= 3
type Misfiled = List<(Misfiling, Skip)> where 1 <= it.size <= 8
type Highest = Int where 30 <= it <= 9999
type Lead = Int where 0 <= it <= 29

// The run begins `lead` short of the counter's highest number, and never comes all the way round.
test "a steady run is in order or in doubt, wherever it wraps and however it's filed" (
  highest: Highest,
  lead: Lead,
  shots: Misfiled,
) {
  var count = highest - lead - 1
  for minute, (filing, skip) in shots {
    count += skip
    put_shot("creek/a/{filing.path}/IMG_{count % highest + 1}.JPG", minute)
  }

  (clocks, doubts) = clocks_and_doubts()
  expect clocks.filter_map(clock => clock).is_sorted()
    or doubts.any(problem => problem.kind is :doubtful_order)
}

// The times in a picture's Exif block. The first three have a time of modification too.
type Stamps = taken | digitized | blank_taken | modified | damaged

fn stamped(stamps: Stamps, minute: Int) -> List<u8> {
  clock = "2026-03-01 09:{minute.zero_pad(2)}"
  (time, edit_day) = (exif_time(clock), exif_time("2026-06-01 10:00"))
  edited = [(Tag.modified, edit_day.bytes)]
  match stamps {
    :taken => tagged_jpeg(edited, [(:taken, time.bytes)])
    :digitized => tagged_jpeg(edited, [(:digitized, time.bytes)])
    :blank_taken => tagged_jpeg(edited, [(:taken, "0000:00:00 00:00:00\u{0}".bytes)])
    :modified => edited_jpeg(clock)
    :damaged => concat(["damaged"])
  }
}

type StampedCard = List<Stamps> where 1 <= it.size <= 4

test "a time of modification is a clock just if its card has no better, and copies stay copies" (
  first: StampedCard,
  second: StampedCard,
  is_wiped: Bool,
) {
  all = first + second
  var expected = List<Seconds?>(), reported = List<Text>()
  for (card, from, own, to) in [
    ("a", 0, 0, first.size),
    ("b", if is_wiped { first.size } else { 0 }, first.size, all.size),
  ] {
    has_better = all[from..to].any(stamps => stamps is :taken | :digitized)
    for minute in from..to {
      path = "creek/{card}/IMG_{minute}.JPG"
      put(path, stamped(all[minute], minute))
      has_clock =
        all[minute] is :taken | :digitized or (all[minute] is :modified and not has_better)
      if not has_clock { reported.push("no_clock {path}") }
      if minute < own { continue }
      expected.push(if has_clock { at("2026-03-01 09:00") + minute * 60 } else { none })
    }
  }

  expect scanned().pictures().map(picture => picture.clock) == expected
  expect survey().1.filter(row => not row.starts_with("copies")).sorted() == reported
}

type Site = creek | ford | ridge
type Spread = List<(Site, Holder, Bool, Scene)> where 1 <= it.size <= 10

test "a card is reported just if it lists another camera's picture with a clock" (files: Spread) {
  var written = Map<Text, (Site, Bool, Scene)>()
  for (site, holder, is_second, scene) in files {
    path = "{site.name}/{holder.name}/IMG_{if is_second { 2 } else { 1 }}.JPG"
    written[path] = (site, is_second, scene)
    put(path, contents_of(scene))
  }

  found = scanned()
  listed = found.pictures()
  var expected = List<Text>()
  for camera in found.cameras {
    for card in camera.cards {
      pairs = card.pictures.filter_map(picture => {
        (site, is_second, scene) = written[picture.path]
        twin = try listed.first_where(other => {
          (other_site, other_is_second, other_scene) = written[other.path]
          other_site != site and (other_is_second, other_scene) == (is_second, scene)
        })

        if scene is :no_clock { none } else { "{picture.path} is the same as {twin.path}" }
      })

      if pairs.first() is some(pair) { expected.push("{camera.name}/{card.name}: {pair}") }
    }
  }

  shared = found.problems_of(:shared_pictures)
  expect shared.map(problem => "{problem.path}: {problem.detail.cut(',').0}") == expected
}

test "large pictures that differ in any one place aren't shared" {
  var contents = jpeg("2000-01-01 00:00", "x".repeat(3_000_000))
  put("creek/a/IMG_1.JPG", contents)
  contents[each(200, 1_500_000, 3_000_000)] = 'y'
  put("ridge/a/IMG_1.JPG", contents)
  expect survey().1 == []
}

// A make of up to four bytes lies in its entry, and a longer one elsewhere.
table Maker | make: Str {
  reconyx   | "RECONYX"
  lowercase | "Reconyx"
  indented  | " RECONYX"
  lg        | "LG"
  htc       | "HTC"
  nameless  | ""
}

table Padding | bytes: Str {
  zero        | "\u{0}"
  bare        | ""
  mixed       | " \u{0} \u{0}\u{0}"
}

// Only the first is always a listed still with a clock. The last is a copy from an earlier card.
type Sort = dated | edited | undated | video | left_over

// A picture with no padding has no entry for its make.
data Made { sort: Sort, maker: Maker, padding: Padding?, is_big_endian: Bool, filing: Filing }
type MadeCard = List<Made> where 1 <= it.size <= 6

test "a card is reported just if its listed stills with clocks differ in make" (shots: MadeCard) {
  has_better = shots.any(shot => shot.sort is :dated | :left_over)
  var compared = List<(Text, Text)>()
  for minute, shot in shots {
    // The counter wraps after two pictures.
    name = "IMG_{(9997 + minute) % 9999 + 1}.{if shot.sort is :video { "MP4" } else { "JPG" }}"
    clock = "2026-03-01 09:{minute.zero_pad(2)}"
    time = exif_time(clock)
    make = shot.maker.make + (shot.padding?.bytes else "")
    main = [(Tag.make, make.bytes)][..if shot.padding is none { 0 } else { 1 }]
    contents = match shot.sort {
      :dated | :left_over => tagged_jpeg(main, [(:taken, time.bytes)], shot.is_big_endian)
      :edited => tagged_jpeg(main + [(Tag.modified, time.bytes)], [], shot.is_big_endian)
      :undated => tagged_jpeg(main, [], shot.is_big_endian)
      :video => mp4(clock)
    }

    path = "creek/b/{shot.filing.path}/{name}"
    put(path, contents)
    if shot.sort is :left_over { put("creek/a{minute}/{name}", contents) }
    if shot.sort is :dated or (shot.sort is :edited and not has_better) {
      compared.push((path, if shot.padding is none { "" } else { shot.maker.make }))
    }
  }

  found = scanned(with_videos: true)
  listed = found.pictures().map(picture => picture.path)
  var expected = List<Text>()
  compared.sort_by(((path, _)) => listed.find(path) else panic("it's listed"))
  if compared.first_where(((_, make)) => make != compared[0].1) is some((other, _)) {
    expected.push("creek/b: {compared[0].0} and {other} have different Exif makes")
  }

  mixed = found.problems_of(:mixed_cameras)
  expect mixed.map(problem => "{problem.path}: {problem.detail}") == expected
}

// What a video's clock shows, in place of the time.
type Skew = ahead | behind | fixed_later | fixed_earlier

fn skewed(clock: Seconds, skew: Skew) -> Seconds {
  match skew {
    :ahead => clock + 5 * 3600
    :behind => clock - 5 * 3600
    :fixed_later => at("2026-06-01 00:00")
    :fixed_earlier => at("2016-01-01 00:00")
  }
}

// What the camera took, and the first card that has it. No card was wiped, but blanks were deleted.
type Take = still | video | pair
data Taken { took: Take, since: Holder }
type Takes = List<Taken> where 1 <= it.size <= 6
type Early = Int where 0 <= it <= 6

// Surveys the three cards. The first one's videos have no clocks if there's no skew. It begins with
// a pair, which shows any skew, and `early` more come before the counter wraps.
fn doubts_of_unwiped(takes: [Taken], early: Int, skew: Skew?) -> List<Problem> {
  for index, taken in [Taken { took: :pair, since: :a }] + takes {
    counter = (9998 - early + index) % 9999 + 1
    clock = at("2026-03-01 10:00") + index * 600
    shown = if taken.since is :a { skew.map(known => skewed(clock, known)) } else { some(clock) }
    for card in Holder.all[Int(taken.since)..] {
      path = "creek/{card.name}/IMG_{counter}"
      if taken.took is not :video { put("{path}.JPG", jpeg(wall_time.format(clock))) }
      if taken.took is not :still {
        put("{path}.MP4", shown.map(known => mp4(wall_time.format(known))) else [])
      }
    }
  }

  scanned(with_videos: true, max_gap: 180 * 86_400).problems_of(:doubtful_order)
}

test "videos that are out of step raise and hide no doubt, on any card" (
  takes: Takes,
  early: Early,
  skew: Skew,
) {
  expect doubts_of_unwiped(takes, early, skew) == doubts_of_unwiped(takes, early, none)
}

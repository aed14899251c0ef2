import system { FakeDisk }
import ./fake_cards { Filing, put, scanned }
import ./samples { Tag, exif_time, mp4, tagged_jpeg }

with Fs, Disk, FileInfo, FileControl = FakeDisk.new()

// A make of up to four bytes lies in its entry, and a longer one elsewhere.
table Maker | make: Str {
  reconyx   | "RECONYX"
  lowercase | "Reconyx"
  indented  | " RECONYX"
  lg        | "LG"
  htc       | "HTC"
  nameless  | ""
}

table Padding | bytes: Str {
  zero        | "\u{0}"
  bare        | ""
  mixed       | " \u{0} \u{0}\u{0}"
}

// Only the first is always a listed still with a clock. The last is a copy from an earlier card.
type Sort = dated | edited | undated | video | left_over

// A picture with no padding has no entry for its make.
data Made { sort: Sort, maker: Maker, padding: Padding?, is_big_endian: Bool, filing: Filing }
type MadeCard = List<Made> where 1 <= it.size <= 6

test "a card is reported just if its listed stills with clocks differ in make" (shots: MadeCard) {
  has_better = shots.any(shot => shot.sort is :dated | :left_over)
  var compared = List<(Text, Text)>()
  for minute, shot in shots {
    // The counter wraps after two pictures.
    name = "IMG_{(9997 + minute) % 9999 + 1}.{if shot.sort is :video { "MP4" } else { "JPG" }}"
    clock = "2026-03-01 09:{minute.zero_pad(2)}"
    time = exif_time(clock)
    make = shot.maker.make + (shot.padding?.bytes else "")
    main = [(Tag.make, make.bytes)][..if shot.padding is none { 0 } else { 1 }]
    contents = match shot.sort {
      :dated | :left_over => tagged_jpeg(main, [(:taken, time.bytes)], shot.is_big_endian)
      :edited => tagged_jpeg(main + [(Tag.modified, time.bytes)], [], shot.is_big_endian)
      :undated => tagged_jpeg(main, [], shot.is_big_endian)
      :video => mp4(clock)
    }

    path = "creek/b/{shot.filing.path}/{name}"
    put(path, contents)
    if shot.sort is :left_over { put("creek/a{minute}/{name}", contents) }
    if shot.sort is :dated or (shot.sort is :edited and not has_better) {
      compared.push((path, if shot.padding is none { "" } else { shot.maker.make }))
    }
  }

  found = scanned(with_videos: true)
  listed = found.pictures().map(picture => picture.path)
  var expected = List<Text>()
  compared.sort_by(((path, _)) => listed.find(path) else panic("it's listed"))
  if compared.first_where(((_, make)) => make != compared[0].1) is some((other, _)) {
    expected.push("creek/b: {compared[0].0} and {other} have different Exif makes")
  }

  mixed = found.problems_of(:mixed_cameras)
  expect mixed.map(problem => "{problem.path}: {problem.detail}") == expected
}

import system { FakeDisk }
import ./fake_cards { clocks_and_doubts, put_pictures, put_shot, survey }

with Fs, Disk, FileInfo, FileControl = FakeDisk.new()

// Folders whose names say nothing true about the order.
table Misfiling | path: Str {
  camera        | "DCIM/100MEDIA"
  loose         | "deer"
  fox           | "2026-fox"
  elk           | "2026-elk"
  plot          | "417north"
}

type Skip = Int where 1 <= it <= 3
type Misfiled = List<(Misfiling, Skip)> where 1 <= it.size <= 8
type Highest = Int where 30 <= it <= 9999
type Lead = Int where 0 <= it <= 29

test "pictures come in order of camera, card, folder and counter" {
  in_order = [
    "creek/card9/DCIM/999MEDIA/IMG_9999.JPG",
    "creek/card9/DCIM/100MEDIA/IMG_0001.JPG",
    "creek/card10/12310007.jpg",
    "creek/card10/01010008.jpeg",
    "ridge/a/IMG_0001.JPG",
  ]

  put_pictures(in_order)
  expect survey() == (in_order.map(path => "{path}"), [])
}

test "a doubt about the order is reported" {
  put_pictures(["creek/a/DCIM/IMG_1.JPG", "creek/a/DCIM/PICT1.JPG"])
  expect survey().1 == ["doubtful_order creek/a/DCIM"]
}

test "a failing disk stops the walk" {
  put_pictures(["creek/a/IMG_1.JPG"])
  Disk.read_at.answer_next(:failed(:other))
  expect survey() fails io.Error { reason: :other, .. }
}

// The run begins `lead` short of the counter's highest number, and never comes all the way round.
test "a steady run is in order or in doubt, wherever it wraps and however it's filed" (
  highest: Highest,
  lead: Lead,
  shots: Misfiled,
) {
  var count = highest - lead - 1
  for minute, (filing, skip) in shots {
    count += skip
    put_shot("creek/a/{filing.path}/IMG_{count % highest + 1}.JPG", minute)
  }

  (clocks, doubts) = clocks_and_doubts()
  expect clocks.filter_map(clock => clock).is_sorted()
    or doubts.any(problem => problem.kind is :doubtful_order)
}

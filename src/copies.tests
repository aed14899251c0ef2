import file_details
import system { FakeDisk }
import ./fake_cards {
  Holder, Home, Scanned, Scene, clocks_and_doubts, contents_of, put, put_pictures, put_shot,
  scanned, survey,
}
import ./samples { jpeg }

with Fs, Disk, FileInfo, FileControl = FakeDisk.new()

type SmallCounter = Int where 1 <= it <= 6
type Shots = List<(Home, SmallCounter, Bool)> where 1 <= it.size <= 8

// The folders of favorites that a picture is copied to. The last is on the next card.
table Album | path: Str {
  best      | "a/Best"
  prints    | "a/Prints"
  zoo       | "a/zoo"
  unwiped   | "b/Best"
}

type Albums = List<Album> where it.size <= 3
type Favorites = List<(Home, SmallCounter, Albums)> where 1 <= it.size <= 8

type Files = List<(Holder, Home, Bool, Scene)> where 1 <= it.size <= 10

// Each picture's path, and the original that each copy names, on any card.
fn listed_and_originals() -> (List<Text>, List<Text>) {
  cards = scanned().cameras[0].cards
  (
    cards.flat_map(card => card.pictures).map(picture => picture.path),
    cards.flat_map(card => card.copies).map(copied => copied.original),
  )
}

test "a card that wasn't wiped adds only its new pictures" {
  put("creek/a/IMG_1.JPG", jpeg("2026-03-01 09:00", "fox"))
  put("creek/b/IMG_1.JPG", jpeg("2026-03-01 09:00", "fox"))
  put("creek/b/IMG_2.JPG", jpeg("2026-03-09 09:00", "owl"))
  expect survey() == (["creek/a/IMG_1.JPG", "creek/b/IMG_2.JPG"], ["copies creek/b/IMG_1.JPG"])
}

test "pictures that differ in one byte, or in their camera, aren't copies" {
  scene = "x".repeat(300_000)
  put("creek/a/IMG_1.JPG", jpeg("2000-01-01 00:00", scene + "1"))
  put("creek/b/IMG_1.JPG", jpeg("2000-01-01 00:00", scene + "2"))
  put("ridge/a/IMG_1.JPG", jpeg("2000-01-01 00:00", scene + "1"))
  expect survey()
    == (
      ["creek/a/IMG_1.JPG", "creek/b/IMG_1.JPG", "ridge/a/IMG_1.JPG"],
      ["shared_pictures creek/a", "shared_pictures ridge/a"],
    )
}

test "large pictures that differ in any one place aren't copies" {
  var contents = jpeg("2000-01-01 00:00", "x".repeat(3_000_000))
  put("creek/a/IMG_1.JPG", contents)
  put("creek/b/IMG_1.JPG", contents)
  contents[each(200, 1_500_000, 3_000_000)] = 'y'
  put("creek/c/IMG_1.JPG", contents)
  expect survey() == (["creek/a/IMG_1.JPG", "creek/c/IMG_1.JPG"], ["copies creek/b/IMG_1.JPG"])
}

test "a file that can't be compared is kept, and isn't said to be denied itself" {
  put("creek/a/IMG_1.JPG", "damaged")
  put("creek/b/IMG_1.JPG", "damaged")
  file_details.chmod("cards/creek/a/IMG_1.JPG", 0)
  expect survey().0 == ["creek/a/IMG_1.JPG", "creek/b/IMG_1.JPG"]
  expect scanned().problems.map(problem => "{problem.path}: {problem.detail}") == [
    "creek/a/IMG_1.JPG: access is denied",
    "creek/b/IMG_1.JPG: it has no valid Exif time",
    "creek/b/IMG_1.JPG: kept, as it couldn't be compared with creek/a/IMG_1.JPG: access is denied",
  ]
}

test "one file is kept of each counter and contents, on the first card with it" (files: Files) {
  var written = Map<Text, (Holder, Int, Scene)>()
  for (holder, home, is_second, scene) in files {
    counter = if is_second { 2 } else { 1 }
    path = "creek/{holder.name}/{home.path}/IMG_{counter}.JPG"
    written[path] = (holder, counter, scene)
    put(path, contents_of(scene))
  }

  Scanned { cameras, problems } = scanned()
  var kept = Map<(Int, Scene), Text>(), listed = List<Text>()
  for card in cameras[0].cards {
    for picture in card.pictures {
      (_, counter, scene) = written[picture.path]
      expect not kept.has((counter, scene))
      kept[(counter, scene)] = picture.path
      listed.push(picture.path)
    }

    for copied in card.copies {
      (_, counter, scene) = written[copied.path]
      expect kept.get((counter, scene)) == copied.original
      listed.push(copied.path)
    }

    notes = problems.count(
      problem => problem.kind is :copies and problem.path.starts_with("creek/{card.name}/")
    )
    expect notes == min(card.copies.size, 1)
  }

  expect listed.sorted() == written.keys().sorted()
}

test "the copies on a card that wasn't wiped make no numbered group" {
  put("creek/a/100MEDIA/IMG_1.JPG", jpeg("2026-03-01 09:00"))
  put("creek/b/100MEDIA/IMG_1.JPG", jpeg("2026-03-01 09:00"))
  put_pictures(["creek/b/fox/IMG_1.JPG", "creek/b/101MEDIA/IMG_2.JPG"])
  expect survey()
    == (
      ["creek/a/100MEDIA/IMG_1.JPG", "creek/b/fox/IMG_1.JPG", "creek/b/101MEDIA/IMG_2.JPG"],
      ["copies creek/b/100MEDIA/IMG_1.JPG"],
    )
}

test "a favorite's original is listed, though the favorite is found first" {
  put_shot("creek/a/DCIM/100MEDIA/fox/IMG_1.JPG", 1)
  put_shot("creek/a/DCIM/100MEDIA/IMG_2.JPG", 2)
  put_shot("creek/a/DCIM/101MEDIA/IMG_1.JPG", 3)
  put_shot("creek/a/Best/IMG_1.JPG", 1)
  (paths, problems) = survey()
  expect paths.map(path => "{path.trim_prefix("creek/a/")}")
    == ["DCIM/100MEDIA/fox/IMG_1.JPG", "DCIM/100MEDIA/IMG_2.JPG", "DCIM/101MEDIA/IMG_1.JPG"]
  expect problems == ["copies creek/a/Best/IMG_1.JPG"]
}

test "a folder of copied favorites changes no order and no doubt" (shots: Shots) {
  var homes = Set<Home>(), paths = Set<Text>(), favorites = List<(Int, Int)>()
  for minute, (home, counter, is_favorite) in shots {
    path = "creek/a/{home.path}/IMG_{counter}.JPG"
    if paths.has(path) { continue }
    paths.add(path)
    put_shot(path, minute)

    // If a loose folder is copied whole, nothing shows which of the two came first.
    is_loose = home is :monday | :tuesday
    if is_favorite and (homes.has(home) or not is_loose) { favorites.push((counter, minute)) }
    homes.add(home)
  }

  before = clocks_and_doubts()
  best = each("Best", "the best")
  for (counter, minute) in favorites {
    put_shot("creek/a/{best}/{minute} IMG_{counter}.JPG", minute)
  }

  expect clocks_and_doubts() == before
}

test "copying favorites changes no listed file, and each copy names its own" (shots: Favorites) {
  var homes = Set<Home>(), paths = Set<Text>(), original_of = Map<Text, (Text, Int)>()
  for minute, (home, counter, albums) in shots {
    path = "creek/a/{home.path}/IMG_{counter}.JPG"
    if paths.has(path) { continue }
    paths.add(path)
    put_shot(path, minute)

    // As above, a loose folder keeps a picture that wasn't copied.
    if homes.has(home) or home is not :monday | :tuesday {
      for album in albums {
        original_of["creek/{album.path}/{minute} IMG_{counter}.JPG"] = (path, minute)
      }
    }

    homes.add(home)
  }

  (before, _) = listed_and_originals()
  for path, (_, minute) in original_of { put_shot(path, minute) }
  (after, originals) = listed_and_originals()
  expect after == before
  expect originals.sorted() == original_of.values().map(((original, _)) => original).sorted()
}

test "a copy of another card's picture has no say, though that card's name begins with this one's" {
  copies = [Copied { path: "a/c/100MEDIA/1.JPG", original: "a/c01/fox/1.JPG" }]
  expect copies_at_home("a/c", [], copies).size == 0
}

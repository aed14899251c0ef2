import system { FakeDisk }
import ./fake_cards { Holder, Scene, contents_of, put, scanned, survey }
import ./samples { jpeg }

with Fs, Disk, FileInfo, FileControl = FakeDisk.new()

type Site = creek | ford | ridge
type Spread = List<(Site, Holder, Bool, Scene)> where 1 <= it.size <= 10

test "a card is reported just if it lists another camera's picture with a clock" (files: Spread) {
  var written = Map<Text, (Site, Bool, Scene)>()
  for (site, holder, is_second, scene) in files {
    path = "{site.name}/{holder.name}/IMG_{if is_second { 2 } else { 1 }}.JPG"
    written[path] = (site, is_second, scene)
    put(path, contents_of(scene))
  }

  found = scanned()
  listed = found.pictures()
  var expected = List<Text>()
  for camera in found.cameras {
    for card in camera.cards {
      pairs = card.pictures.filter_map(picture => {
        (site, is_second, scene) = written[picture.path]
        twin = try listed.first_where(other => {
          (other_site, other_is_second, other_scene) = written[other.path]
          other_site != site and (other_is_second, other_scene) == (is_second, scene)
        })

        if scene is :no_clock { none } else { "{picture.path} is the same as {twin.path}" }
      })

      if pairs.first() is some(pair) { expected.push("{camera.name}/{card.name}: {pair}") }
    }
  }

  shared = found.problems_of(:shared_pictures)
  expect shared.map(problem => "{problem.path}: {problem.detail.cut(',').0}") == expected
}

test "large pictures that differ in any one place aren't shared" {
  var contents = jpeg("2000-01-01 00:00", "x".repeat(3_000_000))
  put("creek/a/IMG_1.JPG", contents)
  contents[each(200, 1_500_000, 3_000_000)] = 'y'
  put("ridge/a/IMG_1.JPG", contents)
  expect survey().1 == []
}

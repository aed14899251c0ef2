// Notices pictures that are listed for more than one camera, as when a card went into another
// without being wiped. The files can't say whose they are, so this only warns.
import io
import sha256 { Sha256 }
import ./cards { Camera }
import ./pictures { Picture }
import ./problems { Problem, unreadable }
import ./wall_time { WallTime }

// A picture's counter, clock and size.
type Likeness = (Int, WallTime, Int)

// `camera` is an index among the cameras.
data Listed { camera: Int, path: Text }

// Adds a problem for each card that lists such a picture.
pub fn report(top: io.Folder, cameras: [Camera], edit problems: List<Problem>) {
  // Files are read only as they come up, since a card's first shared picture is enough.
  var unread = lookalikes(cameras), twins = Map<Text, Text>()
  for camera in cameras {
    for card in camera.cards {
      for picture in card.pictures {
        likeness = likeness_of(picture) else continue
        if unread.swap_remove(likeness) is some(alike) {
          add_twins(top, alike, edit twins, edit problems)
        }

        twin = twins.get(picture.path) else continue
        detail = "{picture.path} is the same as {twin}, in another camera"
        problems.push(Problem { kind: :shared_pictures, path: "{camera.name}/{card.name}", detail })
        break
      }
    }
  }
}

fn likeness_of(picture: Picture) -> Likeness? { (picture.counter, try picture.clock, picture.size) }

// Returns the pictures of each likeness that more than one camera has.
fn lookalikes(cameras: [Camera]) -> Map<Likeness, List<Listed>> {
  var first_camera = Map<Likeness, Int>(), alike = Map<Likeness, List<Listed>>()
  each_dated(cameras, (camera, likeness, _) => {
    if first_camera.get_or_insert(likeness, camera) != camera { alike[likeness] = [] }
  })

  each_dated(cameras, (camera, likeness, path) => {
    if edit alike.get(likeness) is some(group) { group.push(Listed { camera, path }) }
  })

  alike
}

fn each_dated(cameras: [Camera], visit: fn(Int, Likeness, Str)) {
  for index, camera in cameras {
    for card in camera.cards {
      for picture in card.pictures {
        if likeness_of(picture) is some(likeness) { visit(index, likeness, picture.path) }
      }
    }
  }
}

// Maps each of these files to the first with the same bytes in another camera, if there is one.
//
// Cameras on one timer can all be alike, so each file is hashed once, and not compared with each.
fn add_twins(
  top: io.Folder,
  alike: [Listed],
  edit twins: Map<Text, Text>,
  edit problems: List<Problem>,
) {
  var by_digest = Map<[u8; 32], List<Listed>>()
  for file in alike {
    digest = digest_of(top, file.path) catch e {
      problems.push(unreadable(file.path, e))
      continue
    }

    by_digest.get_or_insert(digest, []).push(file)
  }

  for _, same in by_digest {
    for file in same {
      twin = same.first_where(other => other.camera != file.camera) else continue
      twins[file.path] = twin.path
    }
  }
}

fn digest_of(top: io.Folder, path: Str) -> [u8; 32] {
  var hash = Sha256.new()
  top.open(path).read_with(chunk => hash.add(chunk))
  hash.digest()
}

import ./naming
import ./samples { Counter, Role }

// A path below the card, and a clock.
type Shot = (Str, WallTime?)

fn picture(shot: Shot) -> Picture {
  counter = naming.counter_of(shot.0) else panic("a test's picture has a counter")
  Picture { path: "a/c/{shot.0}", counter, clock: shot.1, is_video: not shot.0.ends_with(".JPG") }
}

fn role_of(paired: Picture) -> Role {
  Role.all.first_where(role => (role.is_video, role.side) == (paired.is_video, paired.side))
    else panic("a still has no side")
}

// The pictures must come out as they're listed. Returns their roles, and the detail of each doubt.
fn ordered(pictures: [Picture]) -> (List<Role>, List<Text>) {
  paired = pair_up("a/c", pictures.reversed())
  order = layout.order_card("a/c", paired, 100_000)
  expect order.pictures.map(each => each.path) == pictures.map(each => each.path)
  (order.pictures.map(each => role_of(each)), order.doubts.map(doubt => doubt.detail))
}

fn outcome(shots: [Shot]) -> (List<Role>, List<Text>) { ordered(shots.map(shot => picture(shot))) }

test "the still comes first, unless the video's clock is earlier by 10 minutes or less" {
  folder = each("", "clips/")
  expect outcome([("{folder}1.MP4", each(400, 999)), ("1.JPG", 1000)])
    == ([:video_before, :still], [])
  for (still, video) in [(some(1000), some(399)), (1000, 1000), (0, 9000), (9, none), (none, -9)] {
    expect outcome([("1.JPG", still), ("{folder}1.MP4", video)]) == ([:still, :video_after], [])
  }
}

test "a counter repeats if two stills have it, or two videos" {
  doubts: List<Text> = ["more than one picture has the counter 1"]
  expect outcome([("1.AVI", 0), ("1.MP4", 9)]) == ([:lone_video, :lone_video], doubts)
  expect outcome([("1.MP4", 0), ("1.JPG", 5), ("1.AVI", 9)])
    == ([:video_before, :still, :video_after], doubts)
  expect outcome([("b1.JPG", 0), ("a1.JPG", 9), ("1.MP4", 5)])
    == ([:still, :still, :video_after], doubts)
}

test "pictures of different groups, or of folders that stay apart, are no pair" {
  expect outcome([("100MEDIA/1.JPG", 9), ("101MEDIA/1.MP4", 0)]) == ([:still, :lone_video], [])
  expect outcome([
    ("day1/1.MP4", 0),
    ("day1/2.JPG", 1),
    ("day2/2.MP4", 2),
    ("day3/1.JPG", 3),
    ("day3/1.MP4", 4),
  ]) == ([:lone_video, :still, :lone_video, :still, :video_after], [])
}

test "a wrap that only the clock shows doesn't split a pair" {
  var taken = List<Picture>()
  for index in 0..9999 {
    counter = (4999 + index) % 9999 + 1
    taken.push(picture(("{counter}.JPG", if index == 0 { none } else { index })))
    taken.push(picture(("{counter}.MP4", index)))
  }

  expect ordered(taken).1 == ["check whether counter 4999 came before 5000, or after a wrap"]
}

type Trigger = still | video | still_first | video_first
type Filing = top | photos | clips
type Triggers = List<(Trigger, Filing, Filing)> where it.size <= 10

test "a steady run of stills and videos comes back in order, however it's filed" (
  first: Counter,
  triggers: Triggers,
) {
  var taken = List<Picture>()
  for index, (trigger, of_still, of_video) in triggers {
    counter = (first - 1 + index) % 9999 + 1
    still = picture(("{of_still.name}/{counter}.JPG", index * 2000))
    video = picture(("{of_video.name}/{counter}.MP4", index * 2000 + 600))
    taken.append(match trigger {
      :still => [still]
      :video => [video]
      :still_first => [still, video]
      :video_first => [Picture { ..video, clock: index * 2000 - 600 }, still]
    })
  }

  expect ordered(taken).1 == []
}

import ./samples { Counter }

const years = 800_000_000

// A folder below the card, a counter and a clock.
type Shot = (Str, Size, Int)

fn picture(card: Str, shot: Shot) -> Picture {
  (folder, counter, clock) = shot
  Picture { path: "{card}/{folder}/{counter}.JPG".replace("//", "/"), counter, clock }
}

// The shots must come out as they're listed. Returns the path and the detail of each doubt.
fn doubts_of(shots: [Shot], card: Str = "a/c") -> List<Text> {
  pictures = shots.map(shot => picture(card, shot))
  order = order_card(card, pictures.reversed(), 1000)
  expect order.pictures == pictures
  order.doubts.map(problem => "{problem.path}: {problem.detail}")
}

test "a card may be empty" { expect doubts_of([]) == [] }

test "the nearest numbered folder counts" {
  expect doubts_of([("101MEDIA/100MEDIA/fox", 5, 0), ("100MEDIA", 6, 1), ("101MEDIA", 1, 2)]) == []
}

test "the card's own folder and its camera's are never numbered" {
  card = each("a/20260301", "100MEDIA/c")
  expect doubts_of([("", 1, 0), ("101MEDIA", 2, 1), ("fox", 3, 2)], card) == []
  expect doubts_of([("", 6000, 0), ("", 9000, 1), ("", 1500, 2)], card).size == 1
}

test "groups come by their numbers, which wrap, and then by their paths" {
  expect doubts_of([("z/999MEDIA/fox", 9, 0), ("a/100MEDIA/fox", 1, 1)]) == []
  expect doubts_of([("week1/100RECNX", 9, 0), ("week2/100MEDIA", 1, 1)]) == []
}

test "folders that are named for days keep their order when they're spread out" {
  expect doubts_of([("fox/20260301", 1, 0), ("deer/20260302", 1, 1), ("fox/20260302", 2, 2)]) == []
}

test "a group is judged for a wrap as a folder of its kind is" {
  expect doubts_of([("fox", 6000, 1), ("deer", 9000, 2), ("fox", 1500, 3)])
    == ["a/c: check whether counter 1500 came before 6000, or after a wrap, in a/c/deer, a/c/fox"]
  expect doubts_of([("100MEDIA/fox", 1500, 3), ("100MEDIA", 6000, 1), ("100MEDIA/fox", 9000, 2)])
    == [
      "a/c/100MEDIA: check whether counter 1500 came before 6000, or after a wrap, "
        + "in a/c/100MEDIA, a/c/100MEDIA/fox",
    ]
}

test "numbered folders settle a doubtful wrap, either way" {
  expect doubts_of([("fox", 9999, years), ("deer", 1, 0)]).size == 1
  expect doubts_of([("100PART1/fox", 9999, years), ("100PART2/deer", 1, 0)]) == []
  expect doubts_of([("100PART1/deer", 1, 0), ("100PART2/fox", 9999, years)]) == []
}

test "a counter that repeats within one folder doesn't keep the folders apart" {
  expect doubts_of([("fox", 1, 0), ("deer", 2, 1), ("fox", 3, 2), ("fox", 3, 3)])
    == ["a/c: more than one picture has the counter 3, in a/c/deer, a/c/fox"]
}

test "a shared counter keeps all of its group's folders apart, and no other group's" {
  expect doubts_of([
    ("100MEDIA", 5, 0),
    ("100MEDIA/day9", 5, 1),
    ("100MEDIA/day10", 1, 2),
    ("101MEDIA/fox", 1, 3),
    ("101MEDIA/deer", 2, 4),
  ]) == []
}

test "folders that stay apart are a doubt unless every step between them is steady" {
  expect doubts_of([("day1", 1, 0), ("day2", 1, 10), ("day3", 1, each(10, 1010))]) == []
  expect doubts_of([("day1", 1, 0), ("day2", 1, 10), ("day3", 1, each(9, 1011))]).size == 1
  expect doubts_of([("day1", 1, 0), ("day2", 1, years), ("day3", 1, years)]).size == 1
}

test "a card's doubts about its folders share one row" {
  shots: List<Shot> = [
    ("100MEDIA", 1, 9),
    ("100MEDIA/x", 1, 0),
    ("101MEDIA", 1, 1),
    ("", 1, 9),
    ("fox", 1, 2),
  ]
  reason = "as a counter repeats and no steady clock joins them"
  expect doubts_of(shots) == [
    "a/c: check the order of a/c/100MEDIA, a/c/100MEDIA/x, {reason}; "
      + "check the order of a/c, a/c/fox, {reason}; "
      + "the pictures in a/c, a/c/fox were put last, as their numbered folder isn't known",
  ]
}

// Where someone files a picture, around the name of the folder that the camera put it in.
table Filing | above: Str    | below: Str {
  untouched  | "DCIM/"       | ""
  fox        | "DCIM/"       | "/fox"
  moved      | "blank/DCIM/" | ""
  nested     | "zoo/"        | "/deer/fawns"
}

type FolderNumber = Int where 100 <= it <= 999
type Skip = Int where 1 <= it <= 400
type Step = same_folder | new_folder | new_folder_from_one
type Steps = List<(Step, Skip, Filing)> where it.size <= 12

test "a camera's folders come back in order, however they're filed and whatever its clock says" (
  first_folder: FolderNumber,
  first_counter: Counter,
  steps: Steps,
  clocks: [i32; 12],
) {
  var number: Int = first_folder, counter: Size = first_counter, taken = List<Picture>()
  for index, (step, skip, filing) in steps {
    counter += skip
    if step is :new_folder_from_one or counter > 9999 { counter = 1 }
    if step is not :same_folder or counter == 1 {
      number = if number == 999 { 100 } else { number + 1 }
    }

    folder = "{filing.above}{number}MEDIA{filing.below}"
    taken.push(picture("a/c", (folder, counter, clocks[index])))
  }

  expect order_card("a/c", taken.sorted_by(shot => shot.path[..]), 1000)
    == CardOrder { pictures: taken, doubts: [] }
}

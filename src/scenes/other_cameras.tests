// Pictures that may not be their camera's own.
import server/scenarios { run_command }
import ../main { on_machine }
import ./helpers {
  brief, column, command, days, first_card, put_log, put_shots, rows, second_card, surveyed,
  with_videos,
}

test "an unwiped card in another camera is reported for both" with scenarios {
  on_machine(() => {
    put_shots("a/c1", [(1, "03-01"), (2, "03-10")])
    put_shots("b/c1", [(1, "03-01"), (2, "03-10"), (3, "03-11"), (4, "03-20")])
    put_log([("a,c1,1", "03-01"), ("b,c1,3", "03-11")])
    expect run_command(command) == surveyed(
      "a: 2 pictures in 1 stretch, 2 corrected, 9 nights worked\n"
        + "b: 4 pictures in 1 stretch, 4 corrected, 19 nights worked",
      2,
    )
    expect rows("problems") == [
      `shared_pictures,a/c1,,"a/c1/IMG_0001.JPG is the same as b/c1/IMG_0001.JPG, in another camera"`,
      `shared_pictures,b/c1,,"b/c1/IMG_0001.JPG is the same as a/c1/IMG_0001.JPG, in another camera"`,
    ]
  })
}

test "a video may be a copy, or be shared with another camera" with scenarios {
  on_machine(() => {
    put_shots("a/c1", [(1, "03-01"), (2, "03-05")], :videos)
    put_shots("a/c2", [(2, "03-05"), (3, "03-06"), (4, "03-09")], :videos)
    put_shots("b/c1", [(1, "03-01")], :videos)
    put_log([("a,c1,1", "03-01"), ("a,c2,3", "03-06")])
    expect run_command(with_videos) == surveyed(
      "a: 0 pictures and 4 videos in 2 stretches, 4 corrected, 7 nights worked\n"
        + "b: 0 pictures and 1 video in 1 stretch, 0 corrected, 0 nights worked",
      2,
    )
    expect column("nights", 1) == days("03", 1, 4) + days("03", 6, 8)
    expect brief("problems", [0, 1])
      == ["copies,a/c2/IMG_0002.AVI", "shared_pictures,a/c1", "shared_pictures,b/c1"]
  })
}

test "a phone's photo among a card's stills is reported" with scenarios {
  make: Str? = each(some("RECONYX"), none)
  on_machine(() => {
    put_shots("a/c1", first_card, make: make)
    put_shots("a/c1/site", [(4821, "04-01")], make: "Apple")
    put_log([("a,c1,1", "03-01")])
    expect run_command(command)
      == surveyed("a: 4 pictures in 1 stretch, 4 corrected, 31 nights worked", 1)
    expect rows("problems") == [
      "mixed_cameras,a/c1,,a/c1/IMG_0001.JPG and a/c1/site/IMG_4821.JPG have different Exif makes",
    ]
  })
}

test "neither spaces after a make nor another card's make are reported" with scenarios {
  on_machine(() => {
    put_shots("a/c1", first_card, make: "RECONYX")
    put_shots("a/c1", [first_card[1]], make: "RECONYX  ")
    put_log([("a,c1,1", "03-01")])
    expect run_command(command)
      == surveyed("a: 3 pictures in 1 stretch, 3 corrected, 4 nights worked", 0)
    put_shots("a/c2", second_card, make: "BUSHNELL")
    expect run_command(command)
      == surveyed("a: 6 pictures in 2 stretches, 3 corrected, 4 nights worked", 0)
  })
}

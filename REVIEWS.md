# Reviews

## 2027-01-07, at 9310744
Two small bugs, neither of which gives a false time. The gaps that follow them matter more. The
cases are for camera `a` and card `c1`, in 2026, unless they say otherwise.

### What I tried
- Each of 598 zones in 2011 and 2024, with pictures and log lines at the edges of each change, and
  odd dusks and dawns, against Python's zoneinfo. All matched, but for the two dates that were
  skipped whole, as NOTES.md says, and Moldova in 2024. That's probably the zones' data, which is
  2026f in the program and was 2025b in Python.
- 4,000 drawn surveys in London time, against their true times. They had wraps, resets, unwiped
  cards, favorites, pairs, lost clocks and bad video clocks. No order, time or range was wrong.
- Logs with other separators, encodings and line ends, logs cut short or doubled, and odd times.
  Odd file names, wild clocks and counters, empty files and a card copied twice.
- `--out` through links, among the cards and holding the log, a table as the log, and eight runs at
  once. Nothing was lost. I didn't try denied files or a failing disk.
- 200,000 pictures on one card: 2 s with one log line, 4 s with 300 and 17 s with 2,000.

### Bugs
**1. A video's clock that was dropped still raises a doubt, on the next card.** Run with `--videos`,
and the log line `a,c1,9998,2026-03-01 10:10`. All clocks are on March 1, and the videos' are five
hours ahead. Card c2 wasn't wiped.

    c1/9997.MP4 15:00    c1/9998.JPG 10:10    c1/9999.JPG 10:20    c1/9999.MP4 15:20
    c2/ has exact copies of those four, and c2/0001.JPG 11:00

- *Right:* the `video_clock` row for c1, and the note on copies. NOTES.md says that such a card's
  videos no longer count for the doubt about an earlier card, and the summer time ticket says to
  drop any doubt that only their clocks raised. With right video clocks, or none, there's no doubt.
- *It did:* also a `doubtful_order` row, "a/c2/0001.JPG seems older than a/c1/9997.MP4, on an
  earlier card". That picture is the newest, and README.md's cure is to move it to c1 or delete it.
  The same happens if the videos have a fixed date of June 1.

**2. A blank time of taking hides a good time of digitizing.** 1.JPG has only a time of digitizing,
2020-01-01 10:00, and is logged at 10:00 on March 1. 2.JPG has one of 2020-01-03 10:00, and a time
of taking of `    :  :     :  :  `, which is how Exif writes that it's unknown.

- *Right:* 2.JPG is corrected to 10:00 on March 3, and there are 2 nights. NOTES.md says that the
  clock is the time of taking, "or if there's none of digitizing".
- *It did:* `no_clock`, "it has no valid Exif time", and 0 nights.

### Gaps for the owner to decide
I saw each of these. **These give wrong tables with exit 0, and README.md doesn't warn of them:**
- **A reset can pass for a wrap.** In 100MEDIA, stills 1 and 2 have clocks of March 1 and 2 of
  2020. After a reset, and with blanks deleted, 6000 and 6001 have January 1 and 2 of 2020. Still 1
  is logged on March 1. The later two are put first and `anchored`, with 61 nights in place of 1.
- **A copy that was cut short isn't noticed,** if its Exif is whole. If it's the last on c1, and the
  whole file is on an unwiped c2, the picture is listed on both cards.

**These are named in README.md or NOTES.md, and also give wrong or short tables with exit 0:**
- **Tagged pictures on an unwiped card.** c1 has stills of March 1, 6 and 11, with the first logged.
  c2 has tagged copies, a new still of March 20, and an `out` on April 1. The three are listed
  twice, the new one ranges from March 30 to April 1, and there are 27 nights, in 19 days of
  pictures.
- **A step forward within `--max-gap`.** Stills 1 to 4 are of March 1 to 4, but 3 is stamped July 1.
  With still 1 logged, 3 is `anchored` on July 1, and there are 122 nights.
- **A counter that begins again at a reset.** Stills 3000 and 3001 are of March 1 and 2, and the
  first is logged. Then 1 and 2, in the same folder, have clocks of 2020. They're put first, with
  ranges that end by March 1.
- **Other wrong orders.** Cards named `march` and `april`, with only March logged, put April's
  pictures before March 1, though their counters and clocks both run on. Names that end in a time
  of day, videos with their own counter, and a folder named `2026-fox` each gave a wrong order with
  no doubt, where the clock then stepped back by over 180 days.
- **A frozen clock** gives all its pictures the test shot's time.
- **A wrong video clock at the end of a card.** A still is logged at 10:00 on March 1. The last file
  is a video of 02:00 on March 2, stamped 07:00. It's `anchored` at 07:00, which makes a false
  night.
- **Ditto marks** swallow a log line if `camera` isn't the first column, or if the second mark
  stands for the camera.
- **A card whose name begins with a dot** is left out.

**Others:**
- Videos are trusted again on each card, even when an earlier one showed them five hours out. If the
  next card begins with a video as its test shot, its stills are five hours early, and only the
  earlier card gets a row. Should one such card count for the whole camera?
- A clock that gains 6 minutes between two right test shots, three months apart, loses both anchors
  and every night. It's reported, and `--tolerance` gets round it.
- A note that's added below a table's headings is lost at the next run.
- 3,000 different videos with one counter, one size and no clock take 61 s, and 1,000 take 6 s. I
  know of no camera that writes such files.

## 2027-01-07, a second look, at fc399f0
Two more bugs, and the first gives false times and nights with exit 0. No code has changed since the
review above, so its bugs and gaps stand. The cases are for camera `a`, in 2026.

### What I tried
- Denied files and a failing disk, which that review left out. With strace, I made each call that
  opens, reads, lists or saves fail in turn, in four ways, and killed the run there too: some 1,600
  runs. The tables were always the old or the new, a denied picture or folder got its row, and the
  next run tidied up. If the last sync fails, it exits with 3, though the new tables are in place.
- A disk that can't swap two folders, also by strace, and `--out` with other modes and groups.
- Some 60 command lines, with options in any place, odd values, links, pipes and closed outputs.
- Copies across cards: folders of favorites, backups, and one card inside another.
- 4,000 valid logs, with each separator, and remarks that hold the others. Nine were refused (bug 2).
- Some 100,000 JPEG, MP4, MOV and AVI files, most with damaged headers. There was no panic.
- 20,000 folders on a card, 2,000 cameras with 64 open files allowed, 30 unwiped cards, 33,000
  stretches, and 1,000 log lines that all contradict. None took over 5 s.

### Bugs
**1. Copies in a folder that sorts before their card give false nights and ranges, with no doubt.**
Card c1 has stills 1, 2 and 3, of March 1, 2 and 5, and then the camera died. Card c2 has 4, 5 and 6,
of April 1, 2 and 5. All clocks are right, and show 10:00. The log is `a,c1,1,2026-03-01 10:00` and
`a,c2,4,2026-04-01 10:00`. That gives 6 corrected pictures and 8 nights. Now copy the two test shots,
1.JPG and 4.JPG, to `a/best/`.

- *Right:* the same times and nights, or else a `doubtful_order` row and exit 1, which is what
  README.md describes for a folder of favorites beside the cards. Nothing shows that the camera
  worked from March 5 to 31 (rule 5), and the log itself puts the two shots on different cards.
- *It did:* `6 pictures in 3 stretches, 2 corrected, 31 nights worked`, with exit 0, and only two
  notes on copies. The nights are all of March. Picture 2, of March 2, is put on or after April 1.
- These also exit with 0, in place of `a/best/`. A copy of both cards in `a/backup/`, or of c2 in
  `a/c1/c2/`, gives 35 nights. A copy of 4.JPG alone in `a/c1/best/` gives 31.

**2. A valid log is refused, if its remarks have semicolons and go on for several lines.** Card c1 is
as above, and this is the whole log:

    camera,card,picture,time,notes
    a,c1,1,2026-03-01 10:00,"Jo; dry
    new batteries; lens wiped
    fox; deer"

- *Right:* 3 corrected pictures and 4 nights. It's CSV as a spreadsheet saves it, and README.md
  allows any other columns.
- *It did:* exit 2 and no tables, with "the first row needs exactly one column named camera", which
  it has. A log with semicolons between its cells, and commas in such remarks, fares the same.

### Gaps for the owner to decide
I saw each of these. **These give wrong tables with exit 0:**
- **Blanks that were deleted from the end of a card, and come back on the next.** c1 has stills 1 to
  3, of March 1 to 5, and its blank 4, of March 6, was deleted. The camera then died. c2 wasn't
  wiped, and has 1 to 4, then 5 and 6 of April 1 and 2. Stills 1 and 5 are logged. One stretch runs
  from 4 to 6, across the visit, and 26 of the 31 nights are false. A blank from the middle of c1
  would be a doubt. README.md doesn't warn of this.
- **A stray photo is taken for the camera's.** A phone's `site/IMG_4821.JPG`, of April 1, in bug 1's
  c1, is `anchored` and turns its 4 nights into 31. README.md doesn't warn of this either.
- **One video with a fixed date can hide a doubt about the stills.** Stills 998, 999 and 1 are of
  March 1, 2 and 4, with 998 logged, and video 2 is of 2016. Still 1 is put first, by March 1. That's
  a doubt without `--videos`, but not with it.
- **So can two such videos, and they can misorder the stills.** Stills 2 and 6000 are of March 1 and
  20, with 2 logged, and videos 1 and 6001 are of 2016. Still 6000 is put first, and there are no
  nights. Without `--videos` the order is right, with 19 nights and a doubt. README.md warns that
  such videos spoil the stills' times only if one is their test shot.
- **Files beside the cards that aren't pictures get no note,** so a card that's still `a/c2.zip` is
  left out without a word, unless the log names it.

**Saving:**
- A file that's put in `--out` while the tables are being written is deleted, with exit 0. I had to
  slow the save to see it.
- Where folders can't be swapped, as on exFAT or a network share by the library's account, a kill
  between two renames leaves no `--out` until the next run. README.md says that a kill leaves the old
  tables or the new ones.
- If `--out` was given to a team's group, as by `chgrp` and `chmod 2775`, and a new folder beside it
  wouldn't get that group, each run ends with exit 3 and "access is denied". NOTES.md says only that
  the group's right to write isn't kept.

# Reviews

## 2027-01-07, at 9310744
Two small bugs, neither of which gives a false time. The gaps that follow them matter more. The
cases are for camera `a` and card `c1`, in 2026, unless they say otherwise.

### What I tried
- Each of 598 zones in 2011 and 2024, with pictures and log lines at the edges of each change, and
  odd dusks and dawns, against Python's zoneinfo. All matched, but for the two dates that were
  skipped whole, as NOTES.md says, and Moldova in 2024. That's probably the zones' data, which is
  2026f in the program and was 2025b in Python.
- 4,000 drawn surveys in London time, against their true times. They had wraps, resets, unwiped
  cards, favorites, pairs, lost clocks and bad video clocks. No order, time or range was wrong.
- Logs with other separators, encodings and line ends, logs cut short or doubled, and odd times.
  Odd file names, wild clocks and counters, empty files and a card copied twice.
- `--out` through links, among the cards and holding the log, a table as the log, and eight runs at
  once. Nothing was lost. I didn't try denied files or a failing disk.
- 200,000 pictures on one card: 2 s with one log line, 4 s with 300 and 17 s with 2,000.

### Bugs
**1. A video's clock that was dropped still raises a doubt, on the next card.** Run with `--videos`,
and the log line `a,c1,9998,2026-03-01 10:10`. All clocks are on March 1, and the videos' are five
hours ahead. Card c2 wasn't wiped.

    c1/9997.MP4 15:00    c1/9998.JPG 10:10    c1/9999.JPG 10:20    c1/9999.MP4 15:20
    c2/ has exact copies of those four, and c2/0001.JPG 11:00

- *Right:* the `video_clock` row for c1, and the note on copies. NOTES.md says that such a card's
  videos no longer count for the doubt about an earlier card, and the summer time ticket says to
  drop any doubt that only their clocks raised. With right video clocks, or none, there's no doubt.
- *It did:* also a `doubtful_order` row, "a/c2/0001.JPG seems older than a/c1/9997.MP4, on an
  earlier card". That picture is the newest, and README.md's cure is to move it to c1 or delete it.
  The same happens if the videos have a fixed date of June 1.

**2. A blank time of taking hides a good time of digitizing.** 1.JPG has only a time of digitizing,
2020-01-01 10:00, and is logged at 10:00 on March 1. 2.JPG has one of 2020-01-03 10:00, and a time
of taking of `    :  :     :  :  `, which is how Exif writes that it's unknown.

- *Right:* 2.JPG is corrected to 10:00 on March 3, and there are 2 nights. NOTES.md says that the
  clock is the time of taking, "or if there's none of digitizing".
- *It did:* `no_clock`, "it has no valid Exif time", and 0 nights.

### Gaps for the owner to decide
I saw each of these. **These give wrong tables with exit 0, and README.md doesn't warn of them:**
- **A reset can pass for a wrap.** In 100MEDIA, stills 1 and 2 have clocks of March 1 and 2 of
  2020. After a reset, and with blanks deleted, 6000 and 6001 have January 1 and 2 of 2020. Still 1
  is logged on March 1. The later two are put first and `anchored`, with 61 nights in place of 1.
- **A copy that was cut short isn't noticed,** if its Exif is whole. If it's the last on c1, and the
  whole file is on an unwiped c2, the picture is listed on both cards.

**These are named in README.md or NOTES.md, and also give wrong or short tables with exit 0:**
- **Tagged pictures on an unwiped card.** c1 has stills of March 1, 6 and 11, with the first logged.
  c2 has tagged copies, a new still of March 20, and an `out` on April 1. The three are listed
  twice, the new one ranges from March 30 to April 1, and there are 27 nights, in 19 days of
  pictures.
- **A step forward within `--max-gap`.** Stills 1 to 4 are of March 1 to 4, but 3 is stamped July 1.
  With still 1 logged, 3 is `anchored` on July 1, and there are 122 nights.
- **A counter that begins again at a reset.** Stills 3000 and 3001 are of March 1 and 2, and the
  first is logged. Then 1 and 2, in the same folder, have clocks of 2020. They're put first, with
  ranges that end by March 1.
- **Other wrong orders.** Cards named `march` and `april`, with only March logged, put April's
  pictures before March 1, though their counters and clocks both run on. Names that end in a time
  of day, videos with their own counter, and a folder named `2026-fox` each gave a wrong order with
  no doubt, where the clock then stepped back by over 180 days.
- **A frozen clock** gives all its pictures the test shot's time.
- **A wrong video clock at the end of a card.** A still is logged at 10:00 on March 1. The last file
  is a video of 02:00 on March 2, stamped 07:00. It's `anchored` at 07:00, which makes a false
  night.
- **Ditto marks** swallow a log line if `camera` isn't the first column, or if the second mark
  stands for the camera.
- **A card whose name begins with a dot** is left out.

**Others:**
- Videos are trusted again on each card, even when an earlier one showed them five hours out. If the
  next card begins with a video as its test shot, its stills are five hours early, and only the
  earlier card gets a row. Should one such card count for the whole camera?
- A clock that gains 6 minutes between two right test shots, three months apart, loses both anchors
  and every night. It's reported, and `--tolerance` gets round it.
- A note that's added below a table's headings is lost at the next run.
- 3,000 different videos with one counter, one size and no clock take 61 s, and 1,000 take 6 s. I
  know of no camera that writes such files.

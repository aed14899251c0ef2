# Notes

## Rules that must always hold
With `--videos`, a picture is a still or a video, here and below. With `--zone`, a written time
stands for just one instant, and "backward", "later" and gaps are about the time that really passed.

1. Corrected times, and both ends of ranges, never run backward in picture order.
2. The gap between two pictures of a stretch stays exactly as the camera recorded it. The one
   exception is a disputed stretch, which takes no time, so that all its pictures share one range.
3. A stretch without an anchor gets a range that holds its true time, and never a single guess.
4. Anchors that contradict each other are reported, and never averaged.
5. A night counts only if the camera worked all through it, wherever in its range the stretch lies.
   No night counts twice.
6. No picture goes missing without a word, and none is repeated.
7. The cards and the log are never changed, and the tables are replaced all together or not at all.
8. If a card has no counter twice, sorting a folder's pictures into unnumbered subfolders of it
   changes no order, time or night.
9. If the log and the order are right, and only disputed stretches had faulty clocks, every time or
   range holds the true time, and no night is false.
10. A video never breaks a stretch. If the clock is steady from one still to the next on a card,
    they're in one stretch, whatever videos lie between them.
11. With `--zone`, a change to or from summer time never makes right log lines contradict each other.
12. A trusted test shot is corrected to the time in its log line, or later by no more than the
    tolerance, with or without `--zone`.
13. A log line is never used for a picture that's listed on another card, unless problems.csv says
    so for the line's card.
14. A log that's valid CSV, and has the four columns, is never refused for what its remarks hold.

## Other rules
- A stretch never goes on across a change of card. Whoever changed it may have set the clock, and a
  full card records nothing while the clock runs on.
- A step forward is a reset if it's over 180 days (`--max-gap`).
- Anchors may differ by 5 minutes (`--tolerance`), and that doesn't grow with time. So a clock that
  gains 4 minutes on each of four cards, with a minute between cards, loses all its anchors.
- Nobody wins a contradiction. Both sides are set aside until the log is mended.
- A night is from 18:00 to 06:00 (`--dusk`, `--dawn`), and is named by its evening.
- Without `--zone`, corrected times are in whatever time the log is kept in. With it, the log, the
  corrected times, the ranges, dusk and dawn are local times, and a camera's clock still runs evenly.
- A log time that the zone skips is a `bad_log_line`. An unknown zone stops the run with exit 2.
- A log time may have an offset only if the zone has that time twice, and just as the tables write it.
- With `--zone`, a log time is in the future if it's later than now in that zone. Without it, it has
  to be so in every zone.
- A dusk that the zone skips or repeats is taken as early as either offset makes it, and a dawn as
  late. A date that the zone skips whole, as Samoa did in 2011, has no night.
- Anchors of different stretches contradict if the pictures between them can't fit in the time
  between them, by more than the tolerance.
- A stretch whose own anchors contradict loses them all, and they then count against no others. It
  takes no time when other lines are checked against each other. The report of its own lines does
  go by its clock, as that can show which of them is wrong.
- A stretch that lost its anchors to another stretch's keeps its length in that check. It takes no
  time only in ranges and nights.
- Of anchors that agree, the one that gives the latest times is used. A stretch is also delayed,
  within the tolerance, if it would otherwise begin before the last one ends.
- Ranges and nights aren't widened or narrowed by the tolerance.
- A log line is reported and not used if it's malformed, in the future, or matches no picture or
  more than one. Camera and card names must match exactly, and a picture's name may be in any case.
- The log's separator is the comma, semicolon, tab or bar under which its heading row has the four
  columns. Only if it has them under more than one do the later rows have a say.
- In looking for a log line that a cell has swallowed, a camera's name is that of its folder, spaces
  around it don't count, and the log's own separator does as well as a comma. The heading row is
  looked at too. A row that's also malformed is reported for each.
- A quote that breaks the rules of CSV, as in an unquoted `6" of snow`, stops the run with its line.
- If no picture has the path that a log line gives, it's looked for in that path's unnumbered
  subfolders.
- A counter is the number that ends a file's name, or the last four of a name of eight digits. It
  wraps after 9999, or after more nines if the group has higher counters.
- Folder numbers wrap after 999. Groups with the same number come by their numbered folders' paths,
  or by their names if any group on the card has several numbered folders. In names, numbers sort as
  numbers. 100MEDIA and 100media are different groups.
- If a group's counters and clock don't clearly show whether it wrapped, or a counter repeats in one
  folder, the likelier order is used and the doubt is reported. Its path is the deepest folder that
  holds all the pictures in question.
- If no gap in a group's counters is over half of them, and the clock runs steadily across the wrap,
  the widest gap that the clock doesn't run across is a doubt. An unnumbered group then begins
  there, and a numbered one keeps the order of its counters.
- Folders that stay apart are each judged for a wrap alone, and as numbered only by their own names.
  The clock runs steadily between two of them if it does from one's last clock to the other's first.
- In looking for a doubtful step back of the clock, a picture with no clock is passed over, but its
  counter has to be one of those that go up one by one.
- A gap in the counters, as from deleting blank pictures, doesn't end a stretch.
- A still's clock is Exif's time of taking, or if that's missing or isn't a valid time, of
  digitizing. It's that of modification only if the still has neither, not even a blank one, and no
  still on the card, copies included, has a valid clock of those two kinds. File times are never
  used. A picture with no clock gets the range between its neighbors.
- A still whose times of taking and digitizing are there, but aren't valid, has no clock, even if it
  has a good time of modification. The day of an edit could give false nights without a word.
- A picture with the same counter and bytes as an earlier one from its camera is left out as a copy.
  If the two can't be compared, as one is denied, both are kept and that's reported. A still and a
  video are never copies of each other, even if both are empty.
- Of a picture's files on one card, the one that's listed is in the folder that gives it its place:
  one below a numbered folder, then one that holds a picture of its own, and then the first, with
  numbered folders first and the rest by path.
- A card that has copies of an earlier card's pictures is also ordered with those left in. If one of
  its own then comes just before such a copy, and the clock is steady between them, that's a doubt.
  The tables still list the cards one after the other.
- If a line's test shot is left out as a copy on the line's card, and is listed on another card,
  that's a doubt, even if the picture has no clock. A card gets one, for its first such line,
  besides any other rows, and it changes no order, time or night. A line that's malformed, or that
  fits more than one picture, has no test shot for this.
- Only listed pictures count as shared between cameras, so a card whose shared files are all left
  out as copies gets no row. Both files need a clock, and the twin that's named is the first.
- If a card's listed stills that have a clock don't all have the same Exif make, it gets one
  `mixed_cameras` row, which changes no order, time or night. It names the first such still in
  picture order, and the first whose make differs from it. Makes are compared byte for byte, without
  spaces or zero bytes at their ends. One that's missing, isn't text or can't be read counts as empty.
- Only JPEG files count, and with `--videos`, those whose names end in `.mp4`, `.mov` or `.avi`.
  Copies and a card's other files are noted once for each card, and don't change the exit code.
  Names that begin with a dot are ignored.
- A video is one instant. Its clock is the creation time in an MP4's or MOV's `mvhd` box, unless
  that's zero or after the year 9999, or the `IDIT` chunk of an AVI's `hdrl` list. Its contents say
  which format it has. A file that's cut short keeps its clock if that part is whole.
- So that a long video takes no longer, a clock isn't looked for past 100,000 boxes or chunks in a
  row, past a header of zeros, or past the first 1,024 bytes of `IDIT`.
- A counter repeats only if two stills have it, or two videos. A still and a video that are ordered
  together and share a counter are a pair, so those of different groups, or of folders that stay
  apart, aren't. The still comes first, unless the video's clock is earlier by 10 minutes or less.
- If several stills have a video's counter, it comes before or after them all, going by the
  earliest, and its pair is the one that it's then nearest to.
- A pair counts as one picture where counters must go up one by one, and a wrap never splits it. A
  log line that gives only its counter means the still, also on a card that has copies of the two.
- Once a card is in order, its videos are out of step if a pair's clocks differ by over 10 minutes,
  or the clock is steady from one still to the next but steps back among the videos between them.
  Pictures with no clock are passed over. Of a step back between two videos, the first is named.
- All of such a card's videos lose their clocks, and one `video_clock` row replaces their `no_clock`
  rows, even of those that never had a clock. They're still known for copies, but no longer count
  as shared, nor for the doubts about a step back or an earlier card. Nor do their copies on later
  cards.
- Such a card is then ordered again without its videos' clocks, with each pair as it was. That order
  is used, and the doubts are always its own, even if the order is the same.
- Links among the cards are reported and never followed. A file or folder that's denied is reported
  and passed over, but a failing disk stops the run and leaves the old tables.
- A file in `--out` counts as an earlier table if it has a table's name, and begins with that
  table's headings exactly as they're written. Changes below the headings aren't seen, and are lost.
- `--out` is replaced by a new folder, so it can't be a link, `.` or another user's folder, and it
  doesn't keep a group's right to write in it.

# Notes

## Rules that must always hold
With `--videos`, a picture is a still or a video, here and below. With `--zone`, a written time
stands for just one instant, and "backward", "later" and gaps are about the time that really passed.

1. Corrected times, and both ends of ranges, never run backward in picture order.
2. The gap between two pictures of a stretch stays exactly as the camera recorded it. The one
   exception is a disputed stretch, which takes no time, so that all its pictures share one range.
3. A stretch without an anchor gets a range that holds its true time, and never a single guess. If
   the log and the order are right, and only disputed stretches had faulty clocks, every time or
   range holds the true time, and no night is false.
4. Anchors that contradict each other are reported, and never averaged.
5. A night counts only if the camera worked all through it, wherever in its range the stretch lies.
   No night counts twice.
6. No picture goes missing without a word, and none is repeated.
7. The cards and the log are never changed, and the tables are replaced all together or not at all.
8. If a card has no counter twice, sorting a folder's pictures into unnumbered subfolders of it
   changes no order, time or night.
9. A video never breaks a stretch. If the clock is steady from one still to the next on a card,
   they're in one stretch, whatever videos lie between them.
10. With `--zone`, a change to or from summer time never makes right log lines contradict each
    other.
11. A trusted test shot is corrected to the time in its log line, or later by no more than the
    tolerance, with or without `--zone`.
12. A log line is never used for a picture that's listed on another card, unless problems.csv says
    so for the line's card.
13. A log that's valid CSV, and has the four columns, is never refused for what its remarks hold.

## Other rules
These are the ones that neither SPEC.md nor README.md gives.

### Files and their clocks
- Names that begin with a dot are ignored. Links among the cards are reported and never followed. A
  file or folder that's denied is reported and passed over, but a failing disk stops the run.
- If a name is just eight digits, its counter is the last four. If a group has counters above 9999,
  they wrap after more nines. A gap in the counters, as from deleting blanks, doesn't end a stretch.
- A still's clock is Exif's time of taking, or if that's missing or isn't valid, of digitizing. It's
  that of modification only if the still has neither, not even a blank one, and no still on the
  card, copies included, has a valid clock of those two kinds. So a still whose own times are there
  but aren't valid has no clock. File times are never used.
- A video's clock is the creation time in an MP4's or MOV's `mvhd` box, unless that's zero or after
  the year 9999, or the `IDIT` chunk of an AVI's `hdrl` list. Its contents say which format it has.
  A file that's cut short keeps its clock if that part is whole. A clock isn't looked for past
  100,000 boxes or chunks in a row, past a header of zeros, or past the first 1,024 bytes of `IDIT`.

### Order
- In names, numbers sort as numbers. Groups with the same number come by their numbered folders'
  paths, or by their names if any group on the card has several numbered folders. 100MEDIA and
  100media are different groups.
- If a group's counters and clock don't clearly show whether it wrapped, or a counter repeats in one
  folder, the likelier order is used. The doubt's path is the deepest folder that holds all the
  pictures in question.
- If no gap in a group's counters is over half of them, and the clock runs steadily across the wrap,
  the widest gap that the clock doesn't run across is a doubt. An unnumbered group then begins
  there, and a numbered one keeps the order of its counters.
- Folders that stay apart are each judged for a wrap alone, and as numbered only by their own names.
  The clock runs steadily between two of them if it does from one's last clock to the other's first.
- In looking for a doubtful step back of the clock, a picture with no clock is passed over, but its
  counter has to be one of those that go up one by one.

### Videos
- A wrap never splits a pair. If several stills have a video's counter, it comes before or after
  them all, going by the earliest, and its pair is the one that it's then nearest to.
- Videos are judged once their card is in order, and pictures with no clock are passed over. Of a
  step back between two videos, the first is named.
- A `video_clock` row replaces the `no_clock` rows of all its card's videos, even of those that
  never had a clock. They're still known for copies, but no longer count as shared.

### Copies, and other cameras' pictures
- A copy has the same counter and bytes as an earlier picture from its camera. A still and a video
  are never copies of each other, even if both are empty. If two files can't be compared, as one is
  denied, both are kept and that's reported.
- Of a picture's files on one card, the one that's listed is in the folder that gives it its place:
  one below a numbered folder, then one that holds a picture of its own, and then the first, with
  numbered folders first and the rest by path.
- A card that has copies of an earlier card's pictures is also ordered with those left in. One of
  its own "seems older" if it then comes just before such a copy, and the clock is steady between
  them. The tables still list the cards one after the other.
- A card whose shared files are all left out as copies gets no `shared_pictures` row. Both files
  need a clock, and the twin that's named is the first.
- A card gets one `mixed_cameras` row at most. It names the first listed still with a clock, and the
  first whose make differs from it. Makes are compared byte for byte, without spaces or zero bytes
  at their ends. One that's missing, isn't text or can't be read counts as empty.

### The log
- Its separator is the comma, semicolon, tab or bar under which its heading row has the four
  columns. Only if it has them under more than one do the later rows have a say.
- A quote that breaks the rules of CSV, as in an unquoted `6" of snow`, stops the run with its line.
- In looking for a line that a cell has swallowed, a camera's name is that of its folder, spaces
  around it don't count, and the log's own separator does as well as a comma. The heading row is
  looked at too. A row that's also malformed is reported for each.
- A line is reported and not used if it's malformed, in the future, or matches no picture or more
  than one. With `--zone`, a time is in the future if it's later than now in that zone. Without it,
  it has to be so in every zone. A time may have an offset only if the zone has that time twice, and
  just as the tables write it.
- Camera and card names must match exactly, and a picture's name may be in any case. If no picture
  has the path that a line gives, it's looked for in that path's unnumbered subfolders. A pair's
  counter means the still on a card that has copies of the two as well.
- A test shot that's listed on another card is a doubt even if it has no clock, and whatever other
  rows the line's card has. A line that's malformed, or that fits more than one picture, raises
  none.

### Times and nights
- A stretch is delayed, within the tolerance, if it would otherwise begin before the last one ends.
  The tolerance holds over any number of cards, so a clock that gains 4 minutes on each of four,
  with a minute between them, loses all its anchors. It doesn't widen or narrow ranges or nights.
- When lines are checked against each other, a stretch takes no time only if its own anchors
  contradict. One that lost its anchors to another stretch's keeps its length there. The report of a
  stretch's own lines always goes by its clock, as that can show which of them is wrong.
- A dusk that the zone skips or repeats is taken as early as either offset makes it, and a dawn as
  late. A date that the zone skips whole, as Samoa did in 2011, has no night.

### Rows and saving
- A card gets at most one `copies` note and one `other_files` note.
- A file in `--out` counts as an earlier table only if it begins with that table's headings exactly
  as they're written. Changes below the headings aren't seen, and are lost.
- `--out` is replaced by a new folder, so it can't be a link, `.` or another user's folder, and it
  doesn't keep a group's right to write in it.

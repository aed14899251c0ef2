# Notes

## Open questions about the spec
- **Does a stretch go on across a change of card?** Here it doesn't. Whoever changed the card may
  have set the clock, and a full card records nothing while the clock runs on.
- **When is a step forward a reset, and not a quiet spell?** Here, when it's over 180 days
  (`--max-gap`). A reset that looks like a shorter step forward can't be seen in the pictures. It
  shows only if test shots on its two sides contradict each other.
- **How far may anchors differ before they contradict?** Here, 5 minutes (`--tolerance`), as logs
  are kept to the minute and clocks drift.
- **Who wins a contradiction?** Here nobody does. Both sides are set aside until the log is mended.
- **What is a night?** Here, 18:00 to 06:00 (`--dusk`, `--dawn`), named by its evening.
- **Which time zone?** Here, none. Corrected times are in whatever time the log is kept in, so it
  has to be kept without daylight saving.

## Rules that must always hold
1. Corrected times never run backward in picture order.
2. The gap between two pictures of a stretch stays exactly as the camera recorded it.
3. A stretch without an anchor gets a range that holds its true time, and never a single guess.
4. Anchors that contradict each other are reported, and never averaged.
5. A night counts only if the camera worked all through it, wherever in its range the stretch lies.
6. No picture goes missing without a word.
7. The cards and the log are never changed, and the tables are replaced all together or not at all.

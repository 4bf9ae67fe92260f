# Notes

## Rules that must always hold
The limits in README.md are the known cases in which the program falls short of these.

1. I can see where I'm typing, even if the form hides its cursor, unless I'm panning or reading back on purpose. I can
   see it again as soon as I stop.
2. The view stays where it is until it has to move. It doesn't jerk about while the form repaints, whatever keys I've
   just pressed.
3. Part of a number never looks whole, in the view, on the bottom line or in the read-back. So a number that's cut by
   the edge has a mark, and a message keeps a number's sign.
4. Squeezing only takes out empty space. It never hides a digit or runs two values together.
5. A word that's wholly in view is never left out. Leaving out a scrap moves nothing else on its line, so values stay
   lined up.
6. I can see my field's label. A tick box with words of its own, or the highlighted one of a row of choices, isn't
   named after its neighbor.
7. I get each new warning, whole and in reading order, even while I read back, unless my own typing has replaced its
   numbers. A number that changes with no key in between is one counter.
8. A new warning that's on the form never waits for one that has gone.
9. What I type or scan reaches the form, once and in order. The keys that I pan or read back with don't.
10. The read-back leaves out no letter or digit that the form shows.

## Other rules
- The form gets an xterm, and the handheld is taken to know UTF-8. The form's beep is passed on, but not its window
  titles.
- If the relay is stopped or the handheld drops, the form gets SIGHUP and 3 s to save.
- A handheld of two rows loses the top line, and one of one row the bottom line too. Under 14 columns there's no map,
  and under 3 nothing is shown. Resizing it never resizes the form.
- The cursor is believed once the form has been quiet for the first time below, or has kept the cursor in one place for
  the second.

  | When | Quiet | In one place |
  |-|-|-|
  | after a key | `--settle` | 1 s, or 5 s at the top left corner |
  | with no key or only Ctrl-L, with the cursor newly hidden, or with most text gone | 1 s | 5 s |
  | in a synchronized update | 5 s | 5 s |

- A hidden cursor counts as being in one place. It isn't newly hidden once typing has appeared, unless that's on its
  own row and other text has gone. While the field that was typed in is missing, it counts as being at the top left
  corner, and as moving for as long as the screen gains text.
- Under a hidden cursor, a highlight is newly reversed text. The view passes over one that's a new warning, unless
  that's the only highlight and the field that was typed in has gone, or there's none.
- On entering a field, the view also pans to show its label and value if they fit.
- Rows with only borders are left out. Gaps and leaders shrink to two columns, but only where all the rows in view are
  empty, so columns stay lined up. An open gap closes only when the view moves anyway.
- During a repaint the last picture stays. After 400 ms its text is brought up to date, but for a row whose leader or
  rule would open a gap, and the cursor's row if it has only lost text.
- Messages take turns, and one that's wholly in view isn't repeated on the bottom line. A piece's 2.5 s start again if
  the handheld's width changes, or a counter shrinks so that less is left after the piece.
- Warnings get at least every other turn, and a new one goes first. But if its row's last one hadn't been shown whole,
  it goes behind the other new messages on the form, up to four, so that a row that keeps changing can't crowd them out.
- A message stays until it's erased, written over or dismissed. An ordinary one also goes once it has been shown and
  the courier changes field. A clock that ticks doesn't write over it.
- Messages that come together on one row are one. What comes beside a warning later is another, unless they read as
  one line.
- A new warning includes dismissed words that are still part of it. A dismissed warning comes back if its alarming
  words change at all, even by a clock or a counter.

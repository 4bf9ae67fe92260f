# Notes

## Rules that must always hold
1. I can see where I'm typing, even if the form hides its cursor, unless I've panned away on purpose.
2. The view doesn't jerk about while the form repaints, whatever keys I've just pressed.
3. A number that's cut by the edge always has a mark. The bottom line never shows part of a number as if
   it were the whole.
4. The view stays where it is until it has to move.
5. Squeezing only takes out empty space. It never hides a digit or runs two values together.
6. I can see my field's label, and I get every new warning, whole and in reading order, unless my own
   typing has replaced its numbers. A number that changes with no key in between is one counter.
7. What I type or scan reaches the form, once and in order, and the keys that I pan with don't.
8. A tick box with words of its own, or the highlighted one of a row of choices, is never named after its neighbor.
9. A new warning that's on the form never waits for one that has gone.
10. The read-back leaves out no letter or digit that the form shows, and part of a number never looks whole.
11. Reading back sends nothing to the form, and costs me no warning.
12. When I close the read-back, I can see where I'm typing.
13. A word that's wholly in view is never left out.
14. Leaving out a scrap moves nothing else on its line, so values stay lined up.
15. A message never loses a number's sign.

## Other rules
- The form gets an xterm, and the handheld is taken to know UTF-8.
- The cursor is believed once the form has been quiet for the first time below, or has kept the cursor
  in one place for the second, even with short trips elsewhere. A repaint that stalls for longer does
  move the view.

  | When | Quiet | In one place |
  |-|-|-|
  | after a key | `--settle` | 1 s, or 5 s at the top left corner |
  | with no key or only Ctrl-L, with the cursor newly hidden, or with most text gone | 1 s | 5 s |
  | in a synchronized update | 5 s | 5 s |

- A hidden cursor counts as being in one place. It isn't newly hidden once typing has appeared, unless
  that's on its own row and other text has gone. While the field that was typed in is missing, it counts
  as being at the top left corner, and as moving for as long as the screen gains text.
- A field is what's around the cursor: [brackets], a shaded or underlined run, underscores, or the text
  after a prompt. Its label is the nearest text to its left, or else above. In a table it's both.
- On entering a field, the view also pans to show its label and value if they fit. Within a field it
  pans only to keep the cursor in view. A label that's too long for the top line is cut, with a mark.
- While the form hides its cursor, the view follows newly reversed text, as in a menu. It passes over
  a new warning, unless that's the only highlight and the field that was typed in has gone, or there's none.
- While I pan, the pan key opens the read-back. When panning ends, from there or not, the view moves only
  if the cursor is out of it.
- The read-back lists the form as it was at the last rest, then the latest 50 warnings that have gone. Its
  first entry stays put as the form changes. What I typed is never a warning there.
- Rows with only borders are left out. Gaps and leaders shrink to two columns, but only where all the
  rows in view are empty, so columns stay lined up. An open gap closes only when the view moves anyway.
- Where the view's left edge falls inside a word, the rest of it is a scrap, and shows as spaces that keep
  their shading. Spaces, borders, square brackets, underscores and leaders part words, and a colon ends one.
  A number is a word too, and keeps its mark. Two scraps stay: the word that I'm typing, except while I pan
  (rule 1), and one whose number goes on in view, as in `12 500` or `09:41` (rule 3).
- During a repaint the last picture stays. After 400 ms its text is brought up to date, but for a row
  whose leader or rule would open a gap, and the cursor's row if it has only lost text.
- New text is a message, unless it was typed, has scrolled, is uncovered by a popup or differs only in a time
  of day. On a new page, only warnings and the last two rows count.
- A warning is a message that's red, has a ! or a ⚠, or has one of the English words in src/news.stet.
- Messages take turns, at 2.5 s for each piece. A new warning goes first, and warnings get at least
  every other turn. A message that's wholly in view isn't repeated on the bottom line. Nothing is in view
  during the read-back.
- A new warning on a row whose last one hadn't been shown whole goes behind the other new messages on
  the form, but at most four, so that a row that keeps changing can't crowd them out.
- A message stays until it's erased, written over or dismissed. An ordinary one also goes once it has
  been shown and the courier changes field. A clock that ticks doesn't write over it.
- Messages that come together on one row are one. What comes beside a warning later is another, unless
  they read as one line. A new warning includes dismissed words that are still part of it.
- A dismissed warning also comes back if its alarming words change at all, even by a clock or a counter.
- A handheld of two rows loses the top line, and one of one row the bottom line too. Under 14 columns
  there's no map, and under 3 nothing is shown. Resizing it never resizes the form.
- Messages wait while there's no bottom line. A piece's 2.5 s start again if the handheld's width changes,
  or a counter shrinks so that less is left after the piece.
- The form's beep is passed on. The mouse, window titles and key sequences that xterm doesn't have
  aren't, and a paste loses control characters other than tabs, line ends and the GS1 separator.
- If the relay is stopped or the handheld drops, the form gets SIGHUP and 3 s to save.
- What the form leaves on its screen when it ends is printed, wrapped to the handheld.

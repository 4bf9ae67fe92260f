# Notes

## Open questions
- The spec doesn't say how large a window the form demands, or what the handhelds can draw. The form
  gets an xterm of 132 by 43 unless options say otherwise, and the handheld is taken to know UTF-8.
- A terminal program doesn't say what's a field, a label, a message or a repaint. They're worked out
  from how the screen looks and when it changes, and haven't been tried on the couriers' own program.

## Rules that must always hold
1. I can see where I'm typing, unless I've panned away on purpose.
2. The view doesn't jerk about while the form repaints.
3. A number that's cut by the edge always has a mark.
4. The view stays where it is until it has to move.
5. Squeezing only takes out empty space. It never hides a digit or runs two values together.
6. I can see my field's label, and any new warning.
7. What I type reaches the form, once and in order, and the keys that I pan with don't.

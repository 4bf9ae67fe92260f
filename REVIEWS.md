# Reviews
These have since been fixed: bug 1 of the review at a6de512, and bugs 1 to 4 of the one at ec21c8e.

## 2027-01-08, at a6de512
I ran the built program in tmux with the sample form, vim, itself, and some 40 scripted forms: tick boxes,
tables, scrolling prompts, hidden cursors, scraps, signed numbers, repeated and brief warnings, control keys,
and keys that arrive in halves. I also put 190,000 random sessions on small forms through `Relay`, with no
panic or hang, and timed full screens and 3,000 warnings. I found no bug in leaving out scraps.

### Bugs, worst first
Each was seen in the built program, with a form of 132 by 43.

1. **A tick is given to the wrong answer, on the top line and in the read-back.** Show one of these rows, rest
   the cursor on its `x`, and press Ctrl-G twice.

   | Row | Right answer | Top line | Read-back |
   |-|-|-|-|
   | `Dry? [ ]Yes  [x]No` | No | `Yes` | `[ ] Dry?`, `[x] Yes`, `No` |
   | `Damage: [ ] Wet  [x] Dented  [ ] Other: ______` | Dented | `Wet` | `[ ] Damage`, `[x] Wet`, `[ ] Dented`, `Other: (empty)` |
   | `Kept at: [ ] -20 C  [x] +5 C  [ ] Room` | +5 C | `-20 C` | `[ ] Kept at`, `[x] -20 C`, `[ ] Room / +5 C` |

   README.md's limits leave these layouts out. But rule 8 in NOTES.md says that a box with words of its own is
   never named after its neighbor, and the courier signs after reading the opposite of what's recorded.
2. **The read-back misses a warning that matches the start of anything typed earlier.** Under a title, a form
   has `Crate: [        ]`, and `Humidity:` two rows down. Type 7140 and Enter, and have it answer with a red
   `71` after `Humidity:`. The read-back should say `warnings 1`, as it does for crate 4471, but says
   `warnings 0`. Once a plain 50 replaces the 71, `Gone: Humidity: 71` is missing too. Likewise, `FAILED` after
   `Upload:` isn't counted after a note of "failed hinge". README.md excuses only "just those words" that
   were typed. The bottom line does show both warnings.
3. **In the sample form, my own note replaces its field's label.** Press Tab eight times, type `lid: dented`,
   and press Tab and then Shift-Tab, with a rest after each. The top line should say `Damage seen` (rule 6), but
   says `lid`.
4. **A label loses a `>` that's part of its meaning.** `>55% RH, hours: [12  ]` has the top line
   `55% RH, hours`, and reads back as `55% RH, hours: 12`. Both should keep the `>`, as `<45% RH, hours` keeps
   its `<`. Hours over 55% aren't hours at 55%.
5. **The read-back calls a filled field empty.** `Grade:      +++` and `Weight:     ######` are each listed as
   `(empty)`, and counted as empty. So is `PIN:     ****`, if its four digits are typed about 80 ms apart and
   Tab follows at once. By README.md, the text after a prompt is its value.
6. **What I typed becomes a warning when the form scrolls.** On a handheld of 26 by 4, run
   `sh -c 'seq 50; printf "Note: "; read x; printf "\nCrate 4471\nWeight: "; read y'`. Type `too wet`, with a rest
   after each key, and press Enter. NOTES.md says that text that was typed, or has scrolled, is no message. But
   `Note: too wet` takes the bottom line, and was still there 8 s later.

### For the owner to decide
README.md, NOTES.md or a claim allows each of these. I saw them all, and they could hurt a courier.
- **A warning may never be shown.** `Shock sensor tripped. Do not sign.`, plain and in the middle of a new page,
  has no alarming word. `Pickup at 09:15`, written over `Pickup at 14:30` after Enter, is taken for a clock.
- **Several errors become one counter.** If Enter is answered on one row by `ERROR crate 4471 missing`, and then
  4472, 4473 and 4474, 100 ms apart, I saw only 4474. The others aren't under `Gone:` either.
- **A warning may say the opposite.** `Do not` over `sign for this crate!` is two messages. After the next Tab,
  only `sign for this crate!` is left on the bottom line.
- **Part of a number may have only an arrow.** Panning shows `- 18.5 C` as `← 18.5 C`, and `[12 ].[5 ]` as
  `←].[5 ]`. `Temp:      -  5` reads back as `Temp: -` and `5`.
- **A label with no letter is passed over.** In `Crate: [  ]   2027: [    ]`, both fields read back as Crate.
- **An empty field may look filled.** `Seal:`, with a border and a clock far along its row, reads back as
  `Seal: 09:41:06`, under `Empty 0`.
- **Keys may be lost with no sign.** A paste loses RS and EOT, which ISO 15434 barcodes have. If the Esc that ends
  panning arrives together with `OK` and Enter, the form gets nothing. If the link stalls for 1.2 s inside a key,
  `é` is dropped, and F10 types `1~`.
- **The view may be in the wrong place.** It follows a repaint that stalls for 300 ms after an ignored key. Under
  a hidden cursor, the top line still names the old field after Tab, until something is typed in the new one.
- **A very large form is slow.** At 500 by 200, with 4,000 red values, a key took 3.6 s to show. At 132 by 43,
  the same kind of table costs under 30 ms a key.

## 2027-01-08, at ec21c8e
I looked where the review above didn't, and ran only the built program, in tmux or on a pseudo-terminal. I tried
menus and buttons, messages that come twice or scroll, spinners, colors, wide text, line drawing, 60 key sequences,
resizing, signals, background children, forms that let go of their terminal, and what's printed at the end. I also
filled in the sample form 70 times with odd values, and checked its labels and read-back, which lost only a final
`_`. After 10,000 entries in one session, the relay had neither slowed nor grown. The six bugs above are still open.

### Bugs, worst first
The form is 132 by 43, and the handheld 26 by 8. Rows count from 1. Unless it says otherwise, the form has a title
and a dozen rows of fields and text at the top, and the cursor rests in the first field.

1. **The read-back gives a choice that wasn't made.** Show one of these rows with its last word in reverse video,
   rest the cursor on that word, and press Ctrl-G twice.

   | Row | Right answer | Top line | Read-back |
   |-|-|-|-|
   | `Condition:  Good   Fair   Poor` | Poor | `Fair` | `Condition: Good`, `Fair: Poor` |
   | `Lid intact?   Yes   No` | No | `Yes` | `Lid intact?: (empty)`, `Yes: No` |

   README.md says that a menu's choice is listed as it stands. Instead, the courier signs for a poor crate after
   reading that it's good. These rows have no tick box, unlike those in the first bug above.
2. **The bottom line drops a minus, or any other symbol that stands apart.** Answer Enter with
   `Logger low:  -  18.5 C` on row 41. All of it should show, by rule 3, but the bottom line has
   `Logger low:  18.5 C`, with no mark. If row 30 has `Temp:  -    2.0`, and a red `18.5` replaces the number, the
   warning is `Temp:  18.5`, and later `Gone: Temp:  18.5`. Likewise `Tilt  ✗   Shock  ✓` shows as `Tilt  Shock`.
3. **A message of three rows is shown only the first time.** Answer Enter with `Crate not on manifest`,
   `Do not load it` and `Call the registrar` on rows 39 to 41, and they take turns. Erase them at the next Enter,
   type `5`, and answer Enter with the same rows. They're new text, and were under no popup, so they should take
   turns again. The bottom line stays empty, and does the third time too. A warning loses rows in the same way. If
   the first row is `Crate 4471`, and the second time `ERROR crate 4472`, all that shows is `ERROR crate 4472`,
   though rule 6 promises it whole.
4. **A spinner can stop the view from ever following me.** Every 100 ms, have the form save its cursor, print
   `Syncing` and a spinner on row 43, and restore the cursor 15 ms later. Press Tab, which goes to `Weight: [     ]`
   on row 30, and type 312. By rule 1 the view should go there, as it does without the 15 ms. After 20 s, the view, the
   cursor and the top line were all still on the first field, and the read-back said `Weight: (empty)`. NOTES.md's
   table of waits has no way out of this, but SPEC.md says that the insertion point stays visible.
5. **A form that's started with its output in a log, and then opens /dev/tty, is never shown.** Run
   `tmp/main sh -c 'exec </dev/null >log 2>&1; sleep 1; exec examples/crate_form.py </dev/tty >/dev/tty'`. The
   form should appear, as it does on a large terminal with no relay. The handheld stays blank, with no error, while
   keys still reach the form. The same happens with no `sleep`, if a Python form opens /dev/tty itself.
6. **A warning that scrolls is joined to the next message, or comes back after I dismiss it.** Make rows 39 to 42 a
   scrolling region. Answer Enter with a line feed and `ERROR: do not load` on row 42. After 5 s, answer another
   with a line feed and `Crate 4472 accepted`. README.md says that rows that come after a rest are messages of their
   own. But the bottom line and the read-back have one warning, `ERROR: do not load Crate 4472 accepted`. And in a
   region of rows 30 to 42, a dismissed `ERROR bad seal` took the line again, with no key, when `Synced` scrolled it up.

### For the owner to decide
README.md or NOTES.md allows each of these, or doesn't say. I saw them all, and they could hurt a courier.
- **A value that the form rejects by turning it red is no warning.** Type 71 and Enter, and have the form make it red
  and move to a distant field. The bottom line is empty, and the read-back says `warnings 0`, since I typed it.
- **A second refusal may not be shown.** After I move to another field, a `Not found` that I've seen, or an
  `ERROR seal unknown` that I've dismissed, isn't shown when the form answers Enter by printing it again in its place.
- **A change with no letter or digit is no message,** as when `Seal intact:  ✓` becomes `Seal intact:  ✗`.
- **The top line may name the other answer.** On No in `< Yes >     < No >`, it says `< Yes`. On the tick in
  `[ ] Wet  [✓] Dented`, it says `Wet`. In `Wet [ ] Dented [x] Torn [ ] F1 for help`, the read-back has `[x] Torn / Wet`.
- **Backspace may erase what I can't see.** Type the ticket's note of 45 characters as the sample form's damage, and
  press Backspace 26 times. The cursor is at the view's left edge, and none of the note that's left is in view.
- **The read-back ignores what a style means.** A struck-out 312 before its correction reads `Weight: 312` and `298`.
  Black text on black is listed plainly, and a concealed PIN is `(empty)`.
- **A form's last plain message may flash past.** `Report NOT saved`, shown for 0.5 s before the form leaves its
  alternate screen and ends, isn't printed, since it has no alarming word.

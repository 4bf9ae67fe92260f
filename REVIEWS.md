# Reviews

## 2027-01-08, at a6de512
I ran the built program in tmux with the sample form, vim, itself, and some 40 scripted forms: tick boxes,
tables, scrolling prompts, hidden cursors, scraps, signed numbers, repeated and brief warnings, control keys,
and keys that arrive in halves. I also put 190,000 random sessions on small forms through `Relay`, with no
panic or hang, and timed full screens and 3,000 warnings. I found no bug in leaving out scraps.

### Bugs, worst first
Each was seen in the built program, with a form of 132 by 43.

1. **A tick is given to the wrong answer, on the top line and in the read-back.** Show one of these rows, rest
   the cursor on its `x`, and press Ctrl-G twice.

   | Row | Right answer | Top line | Read-back |
   |-|-|-|-|
   | `Dry? [ ]Yes  [x]No` | No | `Yes` | `[ ] Dry?`, `[x] Yes`, `No` |
   | `Damage: [ ] Wet  [x] Dented  [ ] Other: ______` | Dented | `Wet` | `[ ] Damage`, `[x] Wet`, `[ ] Dented`, `Other: (empty)` |
   | `Kept at: [ ] -20 C  [x] +5 C  [ ] Room` | +5 C | `-20 C` | `[ ] Kept at`, `[x] -20 C`, `[ ] Room / +5 C` |

   README.md's limits leave these layouts out. But rule 8 in NOTES.md says that a box with words of its own is
   never named after its neighbor, and the courier signs after reading the opposite of what's recorded.
2. **The read-back misses a warning that matches the start of anything typed earlier.** Under a title, a form
   has `Crate: [        ]`, and `Humidity:` two rows down. Type 7140 and Enter, and have it answer with a red
   `71` after `Humidity:`. The read-back should say `warnings 1`, as it does for crate 4471, but says
   `warnings 0`. Once a plain 50 replaces the 71, `Gone: Humidity: 71` is missing too. Likewise, `FAILED` after
   `Upload:` isn't counted after a note of "failed hinge". README.md excuses only "just those words" that
   were typed. The bottom line does show both warnings.
3. **In the sample form, my own note replaces its field's label.** Press Tab eight times, type `lid: dented`,
   and press Tab and then Shift-Tab, with a rest after each. The top line should say `Damage seen` (rule 6), but
   says `lid`.
4. **A label loses a `>` that's part of its meaning.** `>55% RH, hours: [12  ]` has the top line
   `55% RH, hours`, and reads back as `55% RH, hours: 12`. Both should keep the `>`, as `<45% RH, hours` keeps
   its `<`. Hours over 55% aren't hours at 55%.
5. **The read-back calls a filled field empty.** `Grade:      +++` and `Weight:     ######` are each listed as
   `(empty)`, and counted as empty. So is `PIN:     ****`, if its four digits are typed about 80 ms apart and
   Tab follows at once. By README.md, the text after a prompt is its value.
6. **What I typed becomes a warning when the form scrolls.** On a handheld of 26 by 4, run
   `sh -c 'seq 50; printf "Note: "; read x; printf "\nCrate 4471\nWeight: "; read y'`. Type `too wet`, with a rest
   after each key, and press Enter. NOTES.md says that text that was typed, or has scrolled, is no message. But
   `Note: too wet` takes the bottom line, and was still there 8 s later.

### For the owner to decide
README.md, NOTES.md or a claim allows each of these. I saw them all, and they could hurt a courier.
- **A warning may never be shown.** `Shock sensor tripped. Do not sign.`, plain and in the middle of a new page,
  has no alarming word. `Pickup at 09:15`, written over `Pickup at 14:30` after Enter, is taken for a clock.
- **Several errors become one counter.** If Enter is answered on one row by `ERROR crate 4471 missing`, and then
  4472, 4473 and 4474, 100 ms apart, I saw only 4474. The others aren't under `Gone:` either.
- **A warning may say the opposite.** `Do not` over `sign for this crate!` is two messages. After the next Tab,
  only `sign for this crate!` is left on the bottom line.
- **Part of a number may have only an arrow.** Panning shows `- 18.5 C` as `← 18.5 C`, and `[12 ].[5 ]` as
  `←].[5 ]`. `Temp:      -  5` reads back as `Temp: -` and `5`.
- **A label with no letter is passed over.** In `Crate: [  ]   2027: [    ]`, both fields read back as Crate.
- **An empty field may look filled.** `Seal:`, with a border and a clock far along its row, reads back as
  `Seal: 09:41:06`, under `Empty 0`.
- **Keys may be lost with no sign.** A paste loses RS and EOT, which ISO 15434 barcodes have. If the Esc that ends
  panning arrives together with `OK` and Enter, the form gets nothing. If the link stalls for 1.2 s inside a key,
  `é` is dropped, and F10 types `1~`.
- **The view may be in the wrong place.** It follows a repaint that stalls for 300 ms after an ignored key. Under
  a hidden cursor, the top line still names the old field after Tab, until something is typed in the new one.
- **A very large form is slow.** At 500 by 200, with 4,000 red values, a key took 3.6 s to show. At 132 by 43,
  the same kind of table costs under 30 ms a key.

// A menu often hides the cursor, and shows its choice in reverse video instead.
import ./grid { Grid, Point }
import ./news { phrases_on }
import ./phrases { run_around }

// Text that has come into reverse video, from `start` on.
data Highlight { start: Point, has_new_text: Bool, is_warning: Bool }

// Returns where the choice has moved to from `focus`, if it has. `is_typing` means that the courier
// is known to be in a field.
pub fn new_highlight(before: Grid, after: Grid, focus: Point, is_typing: Bool) -> Point? {
  found = highlights(before, after)
  first = try found.first()
  if not found.any(each => each.has_new_text and each.is_warning) { return first.start }

  // A new warning belongs on the bottom line, unless it's all that the choice can be.
  if found.first_where(each => not each.has_new_text) is some(choice) { return choice.start }
  if is_typing or after.rows[focus.row][focus.column].style.reverse { none } else { first.start }
}

fn highlights(before: Grid, after: Grid) -> List<Highlight> {
  warnings = phrases_on(after).filter(phrase => phrase.is_warning)
  var found = List<Highlight>()
  for row, now in after.rows {
    was = before.rows[row]
    var passed = 0
    for column, cell in now {
      if column < passed or not cell.style.reverse or was[column].style.reverse { continue }
      run = run_around(now, column, each => each.style.reverse)
      passed = run.end
      found.push(Highlight {
        start: Point { row, column },
        has_new_text: any at in run.start..run.end {
          now[at].is_text() and now[at].char != was[at].char
        },
        is_warning: warnings.any(phrase => phrase.row == row and phrase.span.overlaps(run)),
      })
    }
  }

  found
}

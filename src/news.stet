// Comparing two screens, to find what the form has just said to the courier.
import unicode
import extra/tui
import ./grid { Cell, Grid, Span, text_of }
import ./phrases { phrases_in }
import ./view { Focus }

pub data Phrase { row: Size, span: Span, text: Text, is_warning: Bool }

// Whether it's one of the phrases, or what's left of one that's half painted or half erased.
pub fn Phrase.is_within(self, phrases: [Phrase]) -> Bool {
  phrases.any(
    whole => whole.row == @row
      and whole.span.start <= @span.start
      and @span.end <= whole.span.end
      and whole.text.contains(@text)
      and (whole.span != @span or whole.is_warning or not @is_warning)
  )
}

pub fn Phrase.overlaps(self, other: Phrase) -> Bool {
  @row == other.row and @span.overlaps(other.span)
}

// Whether it's the other phrase, but for the time of day.
pub fn Phrase.is_tick_of(self, other: Phrase) -> Bool {
  @overlaps(other) and @text != other.text and without_times(@text) == without_times(other.text)
}

pub data News {
  on_screen: List<Phrase>,
  removed: List<Phrase>,
  added: Set<Phrase>,     // Those that weren't there before, and weren't typed.
  new_text: Set<Phrase>,  // Those that say something, and haven't only scrolled or been uncovered.
  fresh: List<Phrase>,    // Those that are worth telling the courier.
  is_new_page: Bool,
  // What a popup has covered, if this change was large enough to be one.
  covered: Set<Phrase>?,
}

// A change to this many rows may be a popup or a new page.
const bulk_rows = 3

// A form's messages usually go in this many rows at its foot.
const status_rows = 2

// `typing` is where the courier may have typed, and `covered` is what a popup hid earlier.
pub fn compare(before: Grid, after: Grid, typing: Focus, covered: Set<Phrase>) -> News {
  on_screen = phrases_on(after)
  added = on_screen.filter(phrase => phrase.differs(before, after, typing))
  removed = phrases_on(before).filter(phrase => phrase.differs(before, after, typing))
  removed_texts = Set.of(removed.map(phrase => without_times(phrase.text)))

  is_bulk = Set.of((added + removed).map(phrase => phrase.row)).size >= bulk_rows
  is_new_page = is_bulk and after.is_new_page_after(before)
  warning_rows = Set.of(added.filter(phrase => phrase.is_warning).map(phrase => phrase.row))

  new_text = Set.of(added.filter(phrase => {
    if is_bulk and covered.has(phrase) { return false }

    // Text that has only scrolled isn't news, and nor is the tick of a clock.
    has_content = phrase.text.chars.any(char => unicode.is_letter(char) or unicode.is_digit(char))
    has_content and not removed_texts.has(without_times(phrase.text))
  }))

  fresh = added.filter(
    phrase => warning_rows.has(phrase.row)
      or (new_text.has(phrase) and (not is_new_page or phrase.row >= after.rows.size - status_rows))
  )

  News {
    on_screen,
    removed,
    added: Set.of(added),
    new_text,
    fresh,
    is_new_page,
    covered: if is_bulk { Set.of(removed) } else { none },
  }
}

pub fn phrases_on(form: Grid) -> List<Phrase> {
  // Red means nothing on a form that's mostly red.
  red_count = form.rows.sum(row => row.count(cell => cell.is_text() and is_red(cell)))
  is_red_rare = 2 * red_count < form.text_count()

  var phrases = List<Phrase>()
  for row, cells in form.rows {
    for span in phrases_in(cells) {
      text = text_of(span.of(cells))
      is_warning = sounds_alarming(text) or (is_red_rare and span.of(cells).any(is_red))
      phrases.push(Phrase { row, span, text, is_warning })
    }
  }

  phrases
}

// The two cells after a phrase count too, since it may be the start of a longer one that was there.
fn Phrase.differs(self, before: Grid, after: Grid, typing: Focus) -> Bool {
  // A phrase that starts past the cursor is the form's, even inside the field.
  may_be_typed = typing.point.row == @row and @span.start <= typing.point.column + 1
  for column in @span.start..min(@span.end + 2, after.width) {
    if may_be_typed and typing.field.columns.has(column) { continue }
    was = before.rows[@row][column]
    now = after.rows[@row][column]
    if was.char != now.char or was.joined != now.joined or is_red(was) != is_red(now) {
      return true
    }
  }

  false
}

const alarm_words: List<Text> = [
  "alarm", "alert", "cannot", "caution", "danger", "denied", "error", "exceeded", "exceeds",
  "failed", "failure", "invalid", "mismatch", "must", "rejected", "required", "too", "warning",
]

fn sounds_alarming(text: Str) -> Bool {
  lower = unicode.lower(text)
  words = unicode.split_where(lower, char => not unicode.is_letter(char))
  text.contains("!") or text.contains("⚠") or words.any(word => alarm_words.has(word))
}

fn is_red(cell: Cell) -> Bool {
  is_red_color(cell.style.color) or is_red_color(cell.style.background)
}

fn is_red_color(color: tui.Color) -> Bool {
  match color {
    :red | :numbered(1 | 9 | 88 | 124 | 160 | 196 | 203) => true
    :rgb(red, green, blue) => red >= 128 and green < red / 2 and blue < red / 2
    else => false
  }
}

// Leaves out each time, such as 9:41, 09:41:07 or 09:41:07.5.
pub fn without_times(text: Str) -> Text {
  var rest = ""
  for run in text.char_list().chunks_by(char => char is '0'..='9' | ':' | '.') {
    piece = Text.from_chars(run)
    if not is_time(piece.trim_chars(time_punctuation)) { rest.add(piece) }
  }

  rest.words().list().join(" ")
}

const time_punctuation = ascii_set(":.")

fn is_time(text: Str) -> Bool {
  (hours, some(rest)) = text.cut('.').0.cut(':') else return false
  hours.size <= 2 and rest.split(':').all(part => part.size == 2 and part < "60")
}

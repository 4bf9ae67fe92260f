// Comparing two screens, to find what the form has just said to the courier.
import unicode
import extra/tui
import ./cover { Cover }
import ./decoration { without_leaders }
import ./field { brackets_in, has_same_shading, shaded_field }
import ./grid { Cell, Grid, Span, text_of }
import ./lone_symbols { symbols_beside }
import ./phrases { phrases_in }
import ./tick_box { boxes_in }
import ./view { Focus }
import ./wrap { Age, Wraps }

pub data Phrase {
  row: Size,
  span: Span,
  text: Text,
  is_warning: Bool,
  rest: List<Span> = [],  // Its columns on the rows below, if it wraps at the form's edge.
}

pub fn Phrase.has_words(self) -> Bool {
  @text.chars.any(char => unicode.is_letter(char) or unicode.is_digit(char))
}

// Whether it has no letter or digit, but is more than a leader or a rule.
pub fn Phrase.is_symbol(self) -> Bool { not @has_words() and without_leaders(@text) != "" }

pub fn Phrase.last_row(self) -> Size { @row + @rest.size }

pub fn Phrase.last_span(self) -> Span { @rest.last() else @span }

// Whether no more than a space comes after it on its row.
pub fn Phrase.reaches_edge(self, form: Grid) -> Bool { @last_span().end >= form.width - 1 }

pub fn Phrase.rows(self) -> List<Size> { List.filled_by(@rest.size + 1, at => @row + at) }

pub fn Phrase.span_on(self, row: Size) -> Span? {
  if row == @row { @span } else { @rest.get(row - @row - 1) }
}

// Whether the test passes for any of its rows, and its columns there.
pub fn Phrase.any_part(self, passes: fn(Size, Span) -> Bool) -> Bool {
  passes(@row, @span) or any at, span in @rest { passes(@row + 1 + at, span) }
}

// Whether the form has its text in its place.
pub fn Phrase.is_on(self, form: Grid) -> Bool {
  long_row = form.rows[@row..@last_row() + 1].join([])
  text_of(long_row[@span.start..form.width * @rest.size + @last_span().end]) == @text
}

// Whether it's one of the phrases, or what's left of one that's half painted or half erased.
pub fn Phrase.is_within(self, phrases: [Phrase]) -> Bool {
  phrases.any(whole => @is_part_of(whole))
}

pub fn Phrase.is_part_of(self, whole: Phrase) -> Bool {
  whole.span_on(@row) is some(span)
    and span.start <= @span.start
    and @span.end <= span.end
    and whole.text.contains(@text)
    and (whole.span != @span or whole.is_warning or not @is_warning)
}

pub fn Phrase.overlaps(self, other: Phrase) -> Bool {
  @any_part((row, span) => other.span_on(row) is some(others) and span.overlaps(others))
}

// Whether it's the other phrase, but for the time of day.
pub fn Phrase.is_tick_of(self, other: Phrase) -> Bool {
  @overlaps(other) and @text != other.text and without_times(@text) == without_times(other.text)
}

// Whether it's a symbol in the place of another, as when a cross becomes a tick.
pub fn Phrase.swaps_symbol(self, other: Phrase) -> Bool {
  @overlaps(other) and @is_symbol() and other.is_symbol()
}

// Whether it's in a field, or is the label of one that appeared with it. `above` is the phrase that
// it would otherwise continue.
pub fn Phrase.is_field(self, above: Phrase, before: Grid, after: Grid) -> Bool {
  row = after.rows[@row]
  Span { start, end } = @span
  gap = row[end..].find_where(cell => cell.char != ' ' or not has_same_shading(cell, row[start]))
  last = if gap is some(size) and row[end + size] != before.rows[@row][end + size] {
    end + size
  } else {
    end - 1
  }

  reach = Span { start, end: last + 1 }

  // Brackets in the middle of a sentence aren't a field, and nor is the warning's own shading, or
  // the page's.
  values = brackets_in(row).filter(span => span.start <= start or end <= span.end)
  is_shaded = [start, last].any(
    at => shaded_field(row, at) is some(span)
      and span.end < row.size
      and not above.span.of(after.rows[above.row]).any(cell => has_same_shading(cell, row[at]))
  )

  is_shaded or row[last].char == '_' or (values + boxes_in(row)).any(span => span.overlaps(reach))
}

// Returns a line's columns on a row that all its phrases are on.
pub fn span_of(line: [Phrase], row: Size) -> Span {
  spans = line.filter_map(phrase => phrase.span_on(row))
  Span { start: spans[0].start, end: spans[spans.size - 1].end }
}

pub data News {
  on_screen: List<Phrase>,
  removed: List<Phrase>,
  added: Set<Phrase>,     // Those that weren't there before, and weren't typed.
  new_text: Set<Phrase>,  // Those that say something, and haven't only scrolled or been uncovered.
  fresh: List<Phrase>,    // Those that are worth telling the courier.
  is_new_page: Bool,
  wraps: Wraps,
  // What a popup has covered, if this change was large enough to be one.
  covered: Set<Phrase>?,
}

// A change to this many rows may be a popup or a new page.
const bulk_rows = 3

// A form's messages usually go in this many rows at its foot.
const status_rows = 2

// `typing` is where the courier may have typed, `covered` is what a popup hid earlier, and
// `old_wraps` are those of the screen before.
pub fn compare(
  before: Grid,
  after: Grid,
  typing: Focus,
  covered: Set<Phrase>,
  old_wraps: Wraps = Wraps {},
) -> News {
  removed = old_wraps.join(phrases_on(before), before)
    .filter(phrase => phrase.differs(before, after, typing))
  removed_texts = Set.of(removed.map(phrase => without_times(phrase.text)))
  screens = Screens { before, after, typing, covered, removed_texts }

  parts = phrases_on(after)
  wraps = old_wraps.after(before, after, typing, parts, part => screens.age_of(part))
  on_screen = wraps.join(parts, after)
  added = on_screen.filter(phrase => screens.has_changed(phrase, old_wraps))

  extent = screens.extent_of(added + removed)
  new_text = screens.new_text_in(added, wraps, extent)
  fresh = screens.worth_telling(added, new_text, wraps, extent)
  News {
    on_screen,
    removed,
    added: Set.of(added),
    new_text,
    fresh,
    is_new_page: extent is :new_page,
    wraps: if extent is :new_page { wraps.on_new_page(after, fresh) } else { wraps },
    covered: if extent is :few_rows { none } else { screens.newly_covered(removed, added) },
  }
}

// The two screens that are being compared.
data Screens {
  before: read Grid,
  after: read Grid,
  typing: read Focus,
  covered: read Set<Phrase>,
  removed_texts: Set<Text>,  // Without their times of day.
}

// One that no longer wraps has changed too, by getting shorter.
fn Screens.has_changed(self, phrase: Phrase, old_wraps: Wraps) -> Bool {
  phrase.differs(@before, @after, @typing)
    or (old_wraps.rows.has(phrase.last_row()) and phrase.reaches_edge(@after))
}

fn Screens.age_of(self, part: Phrase) -> Age {
  if not part.differs(@before, @after, @typing) { return :unchanged }
  if @is_uncovered(part) or @has_scrolled_or_ticked(part) { :moved } else { :new }
}

fn Screens.has_scrolled_or_ticked(self, phrase: Phrase) -> Bool {
  @removed_texts.has(without_times(phrase.text))
}

// Whether a popup that covered it has just closed.
fn Screens.is_uncovered(self, phrase: Phrase) -> Bool {
  @covered.has(phrase) and Cover { clear: @after, covering: @before, is_tall: true }.hides(phrase)
}

// Returns what a popup that has just opened covers.
fn Screens.newly_covered(self, removed: [Phrase], added: [Phrase]) -> Set<Phrase> {
  is_tall = Set.of(added.map(phrase => phrase.row)).size >= bulk_rows
  popup = Cover { clear: @before, covering: @after, is_tall }
  Set.of(removed.filter(phrase => popup.hides(phrase)))
}

// How much has changed. A popup takes more than a few rows.
type Extent = few_rows | many_rows | new_page

// Text that wraps counts as all of its rows toward a new page, but as one toward a popup.
fn Screens.extent_of(self, changed: [Phrase]) -> Extent {
  if Set.of(changed.flat_map(phrase => phrase.rows())).size < bulk_rows { return :few_rows }
  if @after.is_new_page_after(@before) { return :new_page }
  if Set.of(changed.map(phrase => phrase.row)).size < bulk_rows { :few_rows } else { :many_rows }
}

fn Screens.new_text_in(self, added: [Phrase], wraps: Wraps, extent: Extent) -> Set<Phrase> {
  printed = added.filter(phrase => extent is :few_rows or not @is_uncovered(phrase))
  words = printed.filter(phrase => phrase.has_words() and not @has_scrolled_or_ticked(phrase))
  Set.of(words + symbols_beside(words, printed, wraps))
}

// Returns all that's added on a warning's row, and any other new text that isn't a new page's own.
fn Screens.worth_telling(
  self,
  added: [Phrase],
  new_text: Set<Phrase>,
  wraps: Wraps,
  extent: Extent,
) -> List<Phrase> {
  warning_rows =
    Set.of(added.filter(phrase => phrase.is_warning).map(phrase => wraps.first_row(phrase.row)))
  added.filter(phrase => {
    is_page_text = extent is :new_page and phrase.last_row() < @after.rows.size - status_rows
    warning_rows.has(wraps.first_row(phrase.row)) or (new_text.has(phrase) and not is_page_text)
  })
}

// Each row is read by itself.
pub fn phrases_on(form: Grid) -> List<Phrase> {
  // Red means nothing on a form that's mostly red.
  red_count = form.rows.sum(row => row.count(cell => cell.is_text() and is_red(cell)))
  is_red_rare = 2 * red_count < form.text_count()

  var phrases = List<Phrase>()
  for row, cells in form.rows {
    for span in phrases_in(cells) {
      text = text_of(span.of(cells))
      is_warning = sounds_alarming(text) or (is_red_rare and span.of(cells).any(is_red))
      phrases.push(Phrase { row, span, text, is_warning })
    }
  }

  phrases
}

// The two cells after a phrase count too, since it may be the start of a longer one that was there.
fn Phrase.differs(self, before: Grid, after: Grid, typing: Focus) -> Bool {
  @any_part((row, span) => {
    // A phrase that starts past the cursor is the form's, even inside the field.
    may_be_typed = typing.point.row == row and span.start <= typing.point.column + 1
    for column in span.start..min(span.end + 2, after.width) {
      if may_be_typed and typing.field.columns.has(column) { continue }
      was = before.rows[row][column]
      now = after.rows[row][column]
      if was.char != now.char or was.joined != now.joined or is_red(was) != is_red(now) {
        return true
      }
    }

    false
  })
}

const alarm_words: List<Text> = [
  "alarm", "alert", "cannot", "caution", "danger", "denied", "error", "exceeded", "exceeds",
  "failed", "failure", "invalid", "mismatch", "must", "rejected", "required", "too", "warning",
]

pub fn sounds_alarming(text: Str) -> Bool {
  lower = unicode.lower(text)
  words = unicode.split_where(lower, char => not unicode.is_letter(char))
  text.contains("!") or text.contains("⚠") or words.any(word => alarm_words.has(word))
}

pub fn is_red(cell: Cell) -> Bool {
  is_red_color(cell.style.color) or is_red_color(cell.style.background)
}

fn is_red_color(color: tui.Color) -> Bool {
  match color {
    :red | :numbered(1 | 9 | 88 | 124 | 160 | 196 | 203) => true
    :rgb(red, green, blue) => red >= 128 and green < red / 2 and blue < red / 2
    else => false
  }
}

// Leaves out each time, such as 9:41, 09:41:07 or 09:41:07.5.
pub fn without_times(text: Str) -> Text {
  var rest = ""
  for run in text.char_list().chunks_by(char => char is '0'..='9' | ':' | '.') {
    piece = Text.from_chars(run)
    if not is_time(piece.trim_chars(time_punctuation)) { rest.add(piece) }
  }

  rest.words().list().join(" ")
}

const time_punctuation = ascii_set(":.")

fn is_time(text: Str) -> Bool {
  (hours, some(rest)) = text.cut('.').0.cut(':') else return false
  hours.size <= 2 and rest.split(':').all(part => part.size == 2 and part < "60")
}

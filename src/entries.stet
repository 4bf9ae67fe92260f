// Reading the whole form as a list of entries.
import ./choices { Choices, choices_in }
import ./drawn { Drawn, drawn_fields, places_of, span_of, text_of_label }
import ./grid { Cell, Grid, Point, Span }
import ./label { trimmed }
import ./news { Phrase, sounds_alarming }
import ./phrases { letters_of, phrases_in }
import ./prompts { colon_prompt_in }
import ./sheet { Sheet }
import ./typed { Typed, is_alarming }
import ./undrawn { Item, items_in, listed }
import ./wrap { Wraps }

pub data Entry {
  text: Text,
  place: Point? = none,  // Where it is on the form.
  label: Text? = none,
  is_empty: Bool = false,  // It's a field with no value.
  is_warning: Bool = false,
}

// Returns the form's entries in reading order. `warnings` has the phrases of each one on it.
pub fn entries_on(form: Grid, wraps: Wraps, typed: Typed, warnings: [List<Phrase>]) -> List<Entry> {
  var sheet = Sheet.of(form, wraps, typed)
  warning_spans = warnings.flat_map(phrases => phrases.map(phrase => sheet.span_of(phrase)))
  choice_rows = choice_rows_on(form)
  fields = drawn_fields(sheet, warning_spans)
    .filter(field => not choice_rows.any(row => row.span(sheet).overlaps(field.span)))
  sheet.cut_at_frames(Set.of(fields.flat_map(field => field.frame())))

  var lister = Lister { sheet, rest: sheet.masked, is_label: List.filled(sheet.cells.size, false) }
  for field in fields { lister.add_drawn(field) }
  for row in choice_rows { lister.add_choices(row) }

  var in_fields = List<List<Phrase>>()
  for warning in warnings {
    if not lister.add_warning(warning) { in_fields.push(warning) }
  }

  for item in items_in(sheet, lister.rest) { lister.add_item(item) }
  for warning in in_fields { lister.flag(warning) }
  lister.found.sorted_by(each => each.sources[0].start).map(each => copy each.entry)
}

// An entry, and where its text comes from. It's listed by the first of those places.
data Found { entry: Entry, sources: List<Span> }

fn Found.overlaps(self, spans: [Span]) -> Bool {
  @sources.any(source => spans.any(span => span.overlaps(source)))
}

data Lister {
  sheet: read Sheet,
  rest: List<Cell>,  // What's still to be listed.
  is_label: List<Bool>,
  found: List<Found> = [],
}

fn Lister.add_drawn(edit self, field: Drawn) {
  for at in field.own_places(@sheet) { @rest[at] = listed }
  for label in field.used_labels(@sheet) {
    for at in places_of(label, @sheet) { @is_label[at] = true }
  }

  label = field.labels.map(each => text_of_label(each, @sheet)).join(" / ")
  place = @sheet.point(field.span.start)
  entry = if field.kind is :box {
    Entry { text: "{@sheet.text(field.span)} {label}".trim_end(), place, label }
  } else if label.is_empty() and field.value is not none {
    Entry { text: @sheet.text(field.span), place }
  } else {
    field_entry(label, field.value.map(value => @sheet.text(value)), place)
  }

  @found.push(Found {
    entry,
    sources: [field.span] + field.labels.map(each => span_of(each, @sheet)),
  })
}

data ChoiceRow { row: Size, choices: Choices }

// These come from the form itself, since a sheet takes a choice of one letter for a cursor.
fn choice_rows_on(form: Grid) -> List<ChoiceRow> {
  var found = List<ChoiceRow>()
  for row, cells in form.rows {
    if choices_in(cells) is some(choices) { found.push(ChoiceRow { row, choices }) }
  }

  found
}

fn ChoiceRow.span(self, sheet: Sheet) -> Span {
  sheet.places(@row, Span { ..@choices.prompt, end: sheet.form.width })
}

fn Lister.add_choices(edit self, found: ChoiceRow) {
  ChoiceRow { row, choices } = found
  span = found.span(@sheet)
  for at in span.places() { @rest[at] = listed }

  texts = choices.texts.map(columns => {
    text = @sheet.text(@sheet.places(row, columns))
    if columns == choices.chosen { "[{text}]" } else { text }
  })

  label = @label_of(@sheet.places(row, choices.prompt))
  entry = field_entry(label, texts.join("  "), @sheet.point(span.start))
  @found.push(Found { entry, sources: [span] })
}

fn Lister.label_of(self, prompt: Span) -> Text {
  @sheet.text_as(prompt, trimmed(prompt.of(@sheet.cells)))
}

fn field_entry(label: Str, value: Text?, place: Point) -> Entry {
  shown = value else "(empty)"
  text = if label.is_empty() { copy shown } else { "{label}: {shown}" }
  Entry { text, place, label, is_empty: value is none }
}

// Returns false if it doesn't get an entry of its own, since it may be a label or a value.
fn Lister.add_warning(edit self, phrases: [Phrase]) -> Bool {
  parts = phrases.flat_map(phrase => {
    span = @sheet.span_of(phrase)
    phrases_in(span.of(@rest)).map(part => part.shifted(span.start))
  })

  var text = ""
  for at, part in parts {
    if parts.get(at - 1) is some(last) {
      text.add(if @is_on_one_row(last, part) { "  " } else { " " })
    }

    text.add(@sheet.text(part))
  }

  if not parts.any(part => is_alarming(part.of(@rest))) or @may_be_in_field(parts) { return false }
  for at in parts.flat_map(part => part.places()) { @rest[at] = listed }
  entry = Entry { text, place: @sheet.point(parts[0].start), is_warning: true }
  @found.push(Found { entry, sources: parts })
  true
}

fn Lister.is_on_one_row(self, left: Span, right: Span) -> Bool {
  @sheet.point(left.end - 1).row == @sheet.point(right.start).row
}

// Whether a warning is just a word, a number, or a prompt such as "Shock alarm:" with no value.
fn Lister.may_be_in_field(self, parts: [Span]) -> Bool {
  is_prompt = colon_prompt_in(@rest, parts[0]) == parts[0]
  if parts.get(1) is some(next) {
    return is_prompt and @is_on_one_row(parts[0], next) and colon_prompt_in(@rest, next) is not none
  }

  cells = parts[0].of(@rest)
  is_prompt or letters_of(cells).is_empty() or not cells.any(cell => cell.char == ' ')
}

// Has the entry that a warning is part of count as one.
fn Lister.flag(edit self, phrases: [Phrase]) {
  spans = phrases.filter(phrase => phrase.is_warning).map(phrase => @sheet.span_of(phrase))
  at = @found.find_where(each => each.overlaps(spans) and sounds_alarming(each.entry.text))
    else @found.find_where(each => each.overlaps(spans))
    else return
  @found[at].entry.is_warning = true
}

fn Lister.add_item(edit self, item: Item) {
  match item {
    :text(span) | :unclear(span) => if not @is_only_label(span) {
      @found.push(Found {
        entry: Entry { text: @sheet.text(span), place: @sheet.point(span.start) },
        sources: [span],
      })
    }
    :prompt(span, value) => if value is not none or not @is_only_label(span) {
      entry =
        field_entry(@label_of(span), value.map(each => @sheet.text(each)), @sheet.point(span.start))
      @found.push(Found { entry, sources: [span, value else span] })
    }
  }
}

fn Lister.is_only_label(self, span: Span) -> Bool {
  span.places().all(at => @is_label[at] or not @rest[at].is_text())
}

// Reading the whole form as a list of entries.
import ./drawn { Drawn, drawn_fields, places_of }
import ./grid { Cell, Grid, Span, text_of }
import ./label { trimmed }
import ./sheet { Sheet }
import ./undrawn { Item, items_in, listed }

pub data Entry {
  text: Text,
  place: Size = 0,
  is_empty: Bool = false,  // It's a field with no value.
  is_warning: Bool = false,
}

// Returns the form's entries in reading order.
pub fn entries_on(form: Grid) -> List<Entry> {
  sheet = Sheet.of(form)
  var lister = Lister { sheet, rest: sheet.cells, is_label: List.filled(sheet.cells.size, false) }
  for field in drawn_fields(sheet) { lister.add_drawn(field) }
  for line in sheet.lines {
    for item in items_in(sheet, lister.rest, line) { lister.add_item(item) }
  }

  lister.entries.sorted_by(entry => entry.place)
}

data Lister {
  sheet: read Sheet,
  rest: List<Cell>,  // What's still to be listed.
  is_label: List<Bool>,
  entries: List<Entry> = [],
}

fn Lister.add_drawn(edit self, field: Drawn) {
  for at in field.own_places(@sheet) { @rest[at] = listed }
  for label in field.labels {
    for at in places_of(label, @sheet) { @is_label[at] = true }
  }

  label = field.labels.map(each => text_of(each.text)).join(" / ")
  place = field.span.start
  @entries.push(
    if field.kind is :box {
      Entry { text: "{@sheet.text(field.span)} {label}".trim_end(), place }
    } else if label.is_empty() and field.value is not none {
      Entry { text: @sheet.text(field.span), place }
    } else {
      field_entry(label, field.value.map(value => @sheet.text(value)), place)
    }
  )
}

fn field_entry(label: Str, value: Text?, place: Size) -> Entry {
  shown = value else "(empty)"
  text = if label.is_empty() { copy shown } else { "{label}: {shown}" }
  Entry { text, place, is_empty: value is none }
}

fn Lister.add_item(edit self, item: Item) {
  match item {
    :text(span) | :unclear(span) => if not @is_only_label(span) {
      @entries.push(Entry { text: @sheet.text(span), place: span.start })
    }
    :prompt(span, value) => if value is not none or not @is_only_label(span) {
      label = text_of(trimmed(span.of(@sheet.cells)))
      @entries.push(field_entry(label, value.map(each => @sheet.text(each)), span.start))
    }
  }
}

fn Lister.is_only_label(self, span: Span) -> Bool {
  span.places().all(at => @is_label[at] or not @rest[at].is_text())
}

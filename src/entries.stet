// Reading the whole form as a list of entries.
import ./grid { Grid, text_of }
import ./phrases { phrases_in }

pub data Entry { text: Text }

// Returns the form's entries in reading order.
pub fn entries_on(form: Grid) -> List<Entry> {
  form.rows.flat_map(row => phrases_in(row).map(span => Entry { text: text_of(span.of(row)) }))
}

// Wording a message, from its phrases and the labels and signs that go with them.
import ./decoration { without_leaders }
import ./grid { Grid, text_of }
import ./lone_symbols { is_bullet }
import ./news { Phrase }
import ./story { Story, letters_in, says_something }
import ./symbols { sign_before }
import ./wrap { Wraps }

// `rows` has all the form's phrases, by the row that they begin on.
pub data Page { form: read Grid, wraps: read Wraps, rows: [List<Phrase>] }

// `warning` has those of the phrases that are its warning.
pub fn Page.story_of(self, take phrases: List<Phrase>, take warning: List<Phrase>) -> Story {
  signs = phrases.filter_map(phrase => @sign_of(phrase))
  warning_text = if warning.is_empty() { "" } else { @wording(warning) }
  Story { row: phrases[0].row, text: @wording(phrases), phrases, warning, signs, warning_text }
}

fn Page.wording(self, phrases: [Phrase]) -> Text {
  var shown = List<Phrase>()
  for phrase in @with_labels(phrases) {
    if @sign_of(phrase) is some(sign) and not shown.last_items(1).any(left => left.overlaps(sign)) {
      shown.push(sign)
    }

    shown.push(phrase)
  }

  var text = ""
  for at, phrase in shown {
    if at > 0 {
      text.add(if shown[at - 1].last_row() == phrase.row { "  " } else { " " })
    }

    text.add(
      if phrase.is_symbol() {
        without_leaders(phrase.text)
      } else {
        @wraps.marked_text(phrase, @form)
      }
    )
  }

  text
}

// A bare number or symbol means little at the start of a message, so it gets the words before it.
fn Page.with_labels(self, phrases: [Phrase]) -> List<Phrase> {
  var labelled = copy phrases
  for bare in phrases {
    label = @rows[bare.row].last_where(
      phrase => phrase.span.start <= bare.span.start and letters_in(phrase.text) != ""
    )

    if label is some(words) and not (labelled.has(words) or is_bullet(bare, words, phrases)) {
      at = labelled.find_where(
        phrase => phrase.row == words.row and phrase.span.start > words.span.start
      )
      labelled.insert(at else panic("the bare one comes after it"), words)
    }

    if says_something([bare]) { break }
  }

  labelled
}

fn Page.sign_of(self, number: Phrase) -> Phrase? {
  cells = @form.rows[number.row]
  span = try sign_before(cells, number.span.start)
  Phrase { row: number.row, span, text: text_of(span.of(cells)), is_warning: false }
}

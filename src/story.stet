// What one message says, and how it compares with another.
import unicode
import ./grid { cells_of }
import ./news { Phrase }
import ./phrases { letters_of }

// Its phrases are in reading order, and `row` is where it begins.
pub data Story {
  row: Size,
  phrases: List<Phrase>,
  warning: List<Phrase>,  // The phrases of its warning, without others that share the row.
  signs: List<Phrase>,    // Those that stand apart from its numbers, and may be older than it.
  text: Text,
  warning_text: Text,
} where not phrases.is_empty()

pub fn Story.is_warning(self) -> Bool { not @warning.is_empty() }

// Returns the row that its first one has wrapped on to, or else that one.
pub fn Story.end_of_first_row(self) -> Size {
  var last = @row
  for phrase in @phrases {
    if phrase.row <= last { last = max(last, phrase.last_row()) }
  }

  last
}

pub fn Story.overlaps(self, other: Story) -> Bool {
  @phrases.any(own => other.phrases.any(phrase => phrase.overlaps(own)))
}

// Whether its warning says all that the other's does, and then more.
pub fn Story.adds_to(self, other: Story) -> Bool {
  @warning.size > other.warning.size
    and every at, phrase in other.warning { @warning[at].text == phrase.text }
}

// Whether both are warnings on the same row, which differ only in their numbers.
pub fn Story.renumbers(self, other: Story) -> Bool {
  @row == other.row
    and @is_warning()
    and other.is_warning()
    and @text != other.text
    and with_numbers_zeroed(@text) == with_numbers_zeroed(other.text)
}

// Puts a 0 in place of each number, together with its sign, separators and padding.
fn with_numbers_zeroed(text: Str) -> Text {
  var zeroed = ""
  for run in text.char_list()
      .chunks_by(char => unicode.is_digit(char) or char is ' ' | '.' | ',' | '+' | '-') {
    if run.any(unicode.is_digit) {
      zeroed.add("0")
    } else {
      for char in run { zeroed.push_char(char) }
    }
  }

  zeroed
}

pub fn says_something(phrases: [Phrase]) -> Bool {
  phrases.any(phrase => phrase.is_warning or phrase.has_words())
}

pub fn Story.shares(self, line: [Phrase]) -> Bool { line.any(phrase => @has(phrase)) }

// Whether a phrase is one of its own, though its numbers may have changed.
pub fn Story.has(self, phrase: Phrase) -> Bool {
  @phrases.any(own => own.overlaps(phrase) and letters_in(own.text) == letters_in(phrase.text))
}

pub fn letters_in(text: Str) -> Text { letters_of(cells_of(text)) }

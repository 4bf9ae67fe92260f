// A message that's being followed, and what a later one in its place makes of it. The bottom line
// and the read-back both ask here, so that they agree.
import unicode
import ./grid { cells_of }
import ./news { News, Phrase, without_times }
import ./story { Story, letters_in }
import ./symbols { may_be_spinner, number_after_sign }

pub data Posting {
  id: Size,
  story: Story,
  appeared: Size = 0,      // Its place in the order in which messages have come or come back.
  last_command: Size = 0,  // The board's, when it appeared.
  numbers: Numbers = :steady,
  has_paused: Bool = false,   // The form's output has paused while it was there.
  is_in_field: Bool = false,  // It's where the courier types, so it may only be a value.
  is_dismissed: Bool = false,
  presence: Presence = :on_form,
}

// One that's missing has gone from a screen that hasn't settled, so a repaint may put it back.
pub type Presence = on_form | missing | erased

pub fn Posting.is_erased(self) -> Bool { @presence is :erased }

// A warning whose numbers or symbols change with no key in between is a counter from then on.
pub type Numbers = steady | after_key | counting

// Returns the phrases that go on being a message for as long as they're on the screen. Without its
// first row, the rest of a warning could say the opposite.
pub fn Posting.leads(self, found: News, warning_lines: [Phrase]) -> List<Phrase> {
  if @is_dismissed and not @is_reworded(found, warning_lines) {
    // A new message in its place may have printed the same symbols again.
    is_written_over = @story.phrases.any(own => found.new_text.any(phrase => phrase.overlaps(own)))
    return @story.phrases.filter(phrase => is_written_over and phrase.is_symbol())
  }

  last_row = @story.end_of_first_row()
  leads = @story.phrases.filter(phrase => phrase.row <= last_row or phrase.is_warning)

  // A clock by itself isn't a message.
  timed = leads.filter(lead => @story.warning.has(lead) or without_times(lead.text) != "")
  symbols = leads.filter(lead => not lead.has_words())
  leads + found.on_screen.filter(
    phrase => timed.any(lead => phrase.is_tick_of(lead))
      or symbols.any(lead => phrase.swaps_symbol(lead))
  )
}

// Whether a new warning has taken over part of it, and so shares the rest.
fn Posting.is_reworded(self, found: News, warning_lines: [Phrase]) -> Bool {
  @story.warning.any(own => found.new_text.any(phrase => phrase.overlaps(own)))
    or @story.phrases.any(own => warning_lines.any(phrase => phrase.overlaps(own)))
}

// Whether a story is this one, or as much of it as has been painted.
pub fn Posting.accounts_for(self, story: Story, is_settled: Bool) -> Bool {
  if is_settled { return @story == story }
  story.phrases.all(phrase => phrase.is_within(@story.phrases))
    and story.signs.all(sign => sign.is_within(@story.signs))
}

// What's left of a dismissed warning is followed as an ordinary message, since a new warning may
// come to share it.
pub fn Posting.dismissed_remains(self, on_screen: [Phrase]) -> Posting? {
  if not @is_dismissed { return none }
  phrases = @story.phrases.filter(phrase => not phrase.is_warning and on_screen.has(phrase))
  if phrases.is_empty() { return none }
  Posting { ..self, story: Story { ..@story, phrases, warning: [] } }
}

// Whether a story is the same kind of message in its place, and differs in no letter.
pub fn Posting.has_letters_of(self, story: Story) -> Bool {
  @story.row == story.row
    and @story.is_warning() == story.is_warning()
    and @story.overlaps(story)
    and letters_in(@story.text) == letters_in(story.text)
}

// Whether a story is only its next value, as a counter, a spinner or a clock.
pub fn Posting.has_next_value(self, story: Story) -> Bool {
  @has_letters_of(story) and (@numbers is :counting or substance_of(@story) == substance_of(story))
}

// Returns what's known of the numbers of a story that has its letters, but is a new message.
pub fn Posting.numbers_of_next(self, story: Story, last_command: Size) -> Numbers {
  has_grown = @story.warning.all(phrase => phrase.is_within(story.phrases))
  is_unprompted = @numbers is :steady and has_only_typed_since(@appeared, last_command)
  if is_unprompted and not has_grown { :counting } else { :steady }
}

// Whether a later posting is only its next value. A counter's second value has a posting of its
// own, since that's when it's found to be one.
pub fn Posting.goes_on_as(self, later: Posting) -> Bool {
  later.appeared > @appeared
    and if later.numbers is :counting {
      @has_letters_of(later.story)
    } else {
      @has_next_value(later.story)
    }
}

// Returns what a warning says, without its spacing, any spinner or the time of day.
fn substance_of(story: Story) -> Text {
  var substance = ""
  for phrase in story.warning {
    chars = without_times(phrase.text).char_list()
    for at, char in chars {
      is_in_number =
        char is ' ' | '.' | '-' and chars.get(at + 1) is some(next) and unicode.is_digit(next)
      if is_in_number or not (char == ' ' or may_be_spinner(char)) { substance.push_char(char) }
    }
  }

  // A minus that stands apart is no spinner either.
  cells = cells_of(story.warning_text)
  for at, cell in cells {
    if number_after_sign(cells, at) is not none { substance.push_char(cell.char) }
  }

  substance
}

// How a warning that has gone is made needless by a later one on its row.
pub type Replacement = repeated | typed_over

// Returns how a later posting replaces it, if there has only been typing in between. `since` is
// when it first appeared, which is earlier than `appeared` if it has come back.
pub fn Posting.replacement_by(self, later: Posting, since: Size) -> Replacement? {
  if later.appeared <= @appeared or not has_only_typed_since(since, later.last_command) {
    return none
  }

  @replacement_in(later.story)
}

// The same for a story with no posting, whatever keys have come in between.
pub fn Posting.replacement_in(self, later: Story) -> Replacement? {
  if later.renumbers(@story) { return :typed_over }
  if later.is_warning() and later.row == @story.row and later.text == @story.text {
    :repeated
  } else {
    none
  }
}

// Whether no command has come since a warning appeared. After one, the next warning may be about
// another crate.
pub fn has_only_typed_since(appeared: Size, last_command: Size) -> Bool { last_command < appeared }

// Which words a symbol goes with when it stands apart, as each does in "Tilt  ✗   Shock  ✓". A
// number's sign has a rule of its own, in symbols.stet.
import ./news { News, Phrase, span_of }
import ./story { Story, says_something }
import ./wrap { Wraps }

// A symbol is new text only on a row that has new words. Returns those of the printed phrases.
pub fn symbols_beside(words: [Phrase], printed: [Phrase], wraps: Wraps) -> List<Phrase> {
  worded_rows = Set.of(words.map(phrase => wraps.first_row(phrase.row)))
  printed.filter(phrase => worded_rows.has(wraps.first_row(phrase.row)) and phrase.is_symbol())
}

// New symbols with no other message to go with came with the warning that has just changed. If one
// of a row's lines is only those, returns which of the standing warnings that is.
pub fn warning_for_symbols(
  line: [Phrase],
  lines: [List<Phrase>],
  standing: [Story],
  found: News,
) -> Size? {
  if says_something(line) or not found.added.has(line[0]) { return none }
  new_lines =
    lines.filter(each => says_something(each) and each.any(phrase => found.added.has(phrase)))
  if new_lines.any(each => not standing.any(story => story.shares(each))) { return none }
  standing.find_where(story => new_lines.any(each => story.shares(each)))
}

// Returns the phrases of some of a row's worded lines, with the symbols that stand apart from them.
// Each of those goes with the words before it, or else the first.
pub fn with_symbols(
  own: [List<Phrase>],
  worded: [List<Phrase>],
  lines: [List<Phrase>],
  row: Size,
) -> List<Phrase> {
  lines
    .filter(line => {
      start = span_of(line, row).start
      own.has(worded.last_where(each => span_of(each, row).start <= start) else worded[0])
    })
    .join([])
}

// A symbol doesn't move without its words.
pub fn may_have_moved(phrase: Phrase, found: News) -> Bool {
  found.added.has(phrase)
    and (phrase.has_words() or found.added.any(each => each.row == phrase.row and each.has_words()))
}

// Whether a symbol only leads into an ordinary message's words, since the label is no nearer.
pub fn is_bullet(symbol: Phrase, label: Phrase, phrases: [Phrase]) -> Bool {
  words = phrases.first_where(phrase => phrase.has_words()) else return false
  not symbol.has_words()
    and not phrases.any(phrase => phrase.is_warning)
    and words.span.start - symbol.span.end <= symbol.span.start - label.span.end
}

// Putting phrases together as messages, and a warning together with the rows that continue it.
import ./grid { Grid }
import ./lone_symbols { may_have_moved, warning_for_symbols, with_symbols }
import ./news { News, Phrase, span_of }
import ./phrases { letters_of }
import ./prompts { reads_as_prompt }
import ./story { Story, says_something }
import ./wording { Page }

// Returns the messages on the screen, from the top down. `leads` are the phrases that may begin
// one, and `known` are the stories found before, whose rows stay together.
pub fn gather(
  before: Grid,
  after: Grid,
  found: News,
  leads: [Phrase],
  known: [Story],
) -> List<Story> {
  var rows = List.filled(after.rows.size, List<Phrase>())
  for phrase in found.on_screen { rows[phrase.row].push(phrase) }

  var reader = Reader { before, after, found, known, rows }, stories = List<Story>()
  for in_row in long_rows(leads) {
    lines = lines_in(in_row.filter(phrase => not reader.taken.has(phrase)), after)

    // What comes beside a warning later is another message, or it would start the warning again.
    standing = known.filter(
      story => story.is_warning() and in_row.any(phrase => phrase.is_warning and story.has(phrase))
    )
    by_warning = lines.group_by(
      line => standing.find_where(story => story.shares(line))
        else warning_for_symbols(line, lines, standing, found)
    )

    for _, together in by_warning {
      if reader.take_story(together) is some(story) { stories.push(story) }
    }
  }

  stories
}

// Splits phrases by their rows, other than where one wraps on to the next.
fn long_rows(phrases: [Phrase]) -> List<[Phrase]> {
  var rows = List<[Phrase]>(), start = 0
  for at, phrase in phrases {
    if phrases.get(at + 1)?.row == phrase.last_row() { continue }
    rows.push(phrases[start..at + 1])
    start = at + 1
  }

  rows
}

data Reader {
  before: read Grid,
  after: read Grid,
  found: read News,
  known: [Story],
  rows: [List<Phrase>],
  taken: Set<Phrase> = Set(),  // Those that continue a warning.
}

// Puts some of a row's lines together, each with the rows that continue it.
fn Reader.take_story(edit self, lines: [List<Phrase>]) -> Story? {
  var phrases = List<Phrase>(), warning = List<Phrase>()
  for whole in lines {
    // After a wrap, a line may be under an earlier one, and have been taken to continue it.
    line = whole.filter(phrase => not @taken.has(phrase))
    phrases.extend(line)
    if line.any(phrase => phrase.is_warning) {
      rest = @take_rest(line)
      phrases.extend(rest)
      warning.append(line + rest)
    }
  }

  if not says_something(phrases) { return none }
  Page { form: @after, wraps: @found.wraps, rows: @rows }.story_of(phrases, warning)
}

// Returns the phrases that continue a warning, on the rows below its first line.
fn Reader.take_rest(edit self, first: [Phrase]) -> List<Phrase> {
  is_added = first.any(phrase => @found.added.has(phrase) and not @has_scrolled(phrase))
  var warning = copy first, above = first.filter(phrase => phrase.row == first[0].row)
  for row in first[0].row + 1..@rows.size {
    wrapped = warning.filter(phrase => phrase.span_on(row) is not none)
    candidates = @rows[row].filter(phrase => {
      came_with_it = is_added and @found.new_text.has(phrase)
      not (@taken.has(phrase) or wrapped.has(phrase))
        and (came_with_it or @known.any(story => goes_on_with(story, phrase, above[0], @found)))
    })

    lines = lines_in(wrapped + candidates, @after)
    worded = lines.filter(each => wrapped.has(each[0]) or each.any(phrase => phrase.has_words()))
    own = worded.filter(
      each => wrapped.has(each[0]) or span_of(each, row).overlaps(span_of(above, row - 1))
    )
    var line = own.join([])
    is_form = line[wrapped.size..].any(
      phrase => phrase.has_words()
        and (reads_as_prompt(phrase.text, phrase.is_warning, @found.is_new_page)
          or phrase.is_field(above[0], @before, @after))
    )

    if is_form { line.truncate(wrapped.size) }
    if line.is_empty() { break }
    if not is_form {
      warning.extend(with_symbols(own, worded, lines, row)[wrapped.size..])
    }

    above = line
  }

  rest = warning.split_off(first.size)
  @taken.extend(rest)
  rest
}

// Whether a phrase has moved up together with the words above it, as in a log.
fn Reader.has_scrolled(self, phrase: Phrase) -> Bool {
  above = @after.rows.get(phrase.row - 1) else return false
  letters_of(above) != ""
    and @found.removed.any(
      was => was.row > phrase.row and was.text == phrase.text and @before.rows[was.row - 1] == above
    )
}

// Whether a phrase is one of the lower rows of a story, which may have moved or been reworded.
fn goes_on_with(story: Story, phrase: Phrase, above: Phrase, found: News) -> Bool {
  story.phrases.any(own => {
    if own.row == story.row { return false }
    if own.text == phrase.text { return own == phrase or may_have_moved(phrase, found) }
    if phrase.is_tick_of(own) or phrase.swaps_symbol(own) { return true }
    own.row == phrase.row and found.new_text.has(phrase) and story.phrases.has(above)
  })
}

// Returns all the phrases of each line that has a warning, and says something new.
pub fn new_warning_lines(found: News, form: Grid) -> List<Phrase> {
  var phrases = List<Phrase>()
  for in_row in long_rows(found.on_screen) {
    for line in lines_in(in_row, form) {
      is_new = line.any(
        phrase => found.new_text.has(phrase) or (phrase.is_warning and found.added.has(phrase))
      )
      if is_new and line.any(phrase => phrase.is_warning) { phrases.extend(line) }
    }
  }

  phrases
}

// Groups a row's phrases into those that read as one line. Two spaces may only end a sentence.
fn lines_in(phrases: [Phrase], form: Grid) -> List<List<Phrase>> {
  var lines = List<List<Phrase>>()
  for at, phrase in phrases {
    is_joined = phrases.get(at - 1) is some(left)
      and left.last_row() == phrase.row
      and form.rows[phrase.row][left.last_span().end..phrase.span.start].all(
        cell => cell.char == ' '
      )
      and (phrase.span.start - left.last_span().end <= 2 or introduces_warning(left))
    if is_joined { lines[lines.size - 1].push(phrase) } else { lines.push([phrase]) }
  }

  lines
}

// "ERROR" or "Input error:" goes with whatever follows it, however far.
fn introduces_warning(phrase: Phrase) -> Bool {
  phrase.is_warning and (phrase.text.ends_with(":") or not phrase.text.has(' '))
}

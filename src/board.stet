// Following each of the form's messages from one screen to the next, until it's erased.
import unicode
import ./gather { gather, new_warning_lines }
import ./grid { Cell, Grid, Span }
import ./news { Phrase }
import ./posting { Numbers, Posting }
import ./story { Story }
import ./view { Focus }
import ./wrap { Wraps }

pub type Board {
  pub readonly postings: List<Posting> = [],
  pub readonly on_screen: List<Phrase> = [],  // All the text on the last screen that was read.
  settled: List<Posting> = [],                // Those on the last screen that settled.
  erased: List<Posting> = [],                 // The warnings that have gone since the last report.
  pub readonly wraps: Wraps = Wraps {},       // Those on the last screen that settled.
  // What the last popup covered, and the messages that there were then.
  covered: Set<Phrase> = Set(),
  covered_stories: List<Story> = [],
  typed: Set<Char> = Set(),  // What has been typed in the active field, in lower case.
  last_id: Size = 0,
  appearances: Size = 0,
  // How many there had been at the last command, which is any key but a character or Backspace.
  pub readonly last_command: Size = 0,
  is_command_ahead: Bool = false,  // It came after output that hasn't been read yet.
}

pub fn Board.new() -> Board { Board {} }

// The screen now, and the last one that settled.
pub data Change {
  before: read Grid,
  after: read Grid,
  typing: Focus,
  is_settled: Bool,
  is_pause: Bool,
}

// Whether each warning is still followed, or is to be reported as erased. The exceptions are one
// whose words are all still in their place, and one that has become the start of a longer one.
spec fn Board.follows_on_from(self, was: Board, on_screen: [Phrase]) -> Bool {
  was.erased.is_prefix_of(@erased)
    and every earlier in was.postings { @follows(earlier, on_screen) }
}

spec fn Board.follows(self, earlier: Posting, on_screen: [Phrase]) -> Bool {
  @postings.any(posting => posting.id == earlier.id or posting.story.adds_to(earlier.story))
    or @erased.has(Posting { ..earlier, presence: :erased })
    or earlier.story.warning.all(phrase => phrase.is_within(on_screen))
}

// Takes in a screen. One that hasn't settled may be half painted, so only a warning can be told
// from the rest, and what's missing may come back.
pub fn Board.read(edit self, change: Change) {
  claim @follows_on_from(
    old self,
    news.compare(change.before, change.after, change.typing, old @covered, old @wraps).on_screen,
  )

  var found = news.compare(change.before, change.after, change.typing, @covered, @wraps)
  in_field = found.on_screen.filter(
    phrase => @is_printed_at_cursor(phrase, change) and not found.added.has(phrase)
  )
  found.added.extend(in_field)

  // Part of an old warning isn't a new one.
  fresh = found.fresh.filter(
    phrase => change.is_settled or not phrase.is_warning or not phrase.is_within(found.removed)
  )
  warning_lines = new_warning_lines(found, change.after)
  wanted =
    Set.of(fresh + in_field + @settled.flat_map(posting => posting.leads(found, warning_lines)))
  leads = found.on_screen.filter(phrase => wanted.has(phrase))
  known = @settled.map(posting => copy posting.story)

  var postings = Map<Size, Posting>()
  for story in gather(change.before, change.after, found, leads, known + @covered_stories) {
    if not (change.is_settled or story.is_warning()) { continue }
    var posting = @identify(story, change.is_settled)
    posting.presence = :on_form
    if not @postings.any(earlier => earlier.id == posting.id) {
      @appearances += 1
      posting.appeared = @appearances
      posting.last_command = @last_command
    }

    if change.is_pause { posting.has_paused = true }
    if story.warning.first() is some(head) and found.added.has(head) {
      posting.is_in_field = in_field.has(head)
    }

    postings[posting.id] = posting
  }

  // What has just been found may have been on the form before that command.
  if @is_command_ahead { @note_command(is_ahead: false) }

  @replace_postings(postings.values(), found.on_screen, change.is_settled)
  @on_screen = take found.on_screen
  if not change.is_settled { return }
  @settled = @postings
  @wraps = found.wraps
  if found.covered is some(covered) {
    @covered = covered
    @covered_stories = known
  }
}

// Whether a phrase is a warning on the cursor's row, and has gained a letter or a digit that the
// courier didn't type.
fn Board.is_printed_at_cursor(self, phrase: Phrase, change: Change) -> Bool {
  if not phrase.is_warning { return false }
  row = change.typing.point.row
  span = phrase.span_on(row) else return false
  field = change.typing.field.columns
  around = Span { start: min(field.start, span.start), end: max(field.end, span.end) }
  was = around.of(change.before.rows[row])
  now = span.of(change.after.rows[row])
  @untyped(was, now).any(cell => cell.is_alphanumeric())
}

// Returns the text that some cells have gained, other than what was typed in the active field.
pub fn Board.untyped(self, was: [Cell], now: [Cell]) -> List<Cell> {
  now.filter(
    cell => cell.is_text()
      and not @typed.has(unicode.lower_char(cell.char))
      and now.count(each => each.char == cell.char) > was.count(each => each.char == cell.char)
  )
}

// Returns the posting that a story already has, or else a new one.
fn Board.identify(edit self, story: Story, is_settled: Bool) -> Posting {
  if @postings.first_where(posting => posting.accounts_for(story, is_settled)) is some(same) {
    return same
  }

  if @settled.first_where(posting => posting.accounts_for(story, is_settled)) is some(same) {
    return same
  }

  var numbers = Numbers.steady
  if @postings.first_where(posting => not posting.is_dismissed and posting.has_letters_of(story))
      is some(earlier) {
    // A counter or a spinner stays the same message, or nothing else would get a turn.
    if earlier.has_next_value(story) { return Posting { ..earlier, story } }
    numbers = earlier.numbers_of_next(story, @last_command)
  }

  @last_id += 1
  Posting { id: @last_id, story, numbers }
}

fn Board.replace_postings(edit self, postings: [Posting], on_screen: [Phrase], is_settled: Bool) {
  claim @follows_on_from(old self, on_screen)

  ids = Set.of(postings.map(posting => posting.id))
  settled_ids = Set.of(@settled.map(posting => posting.id))
  arrivals = postings.filter(posting => not settled_ids.has(posting.id))
  rewritten_rows = Set.of(arrivals.map(posting => posting.story.row))
  for at, earlier in replace(edit @postings, postings) {
    invariant every done in (old @postings)[..at] { @follows(done, on_screen) }

    if ids.has(earlier.id) { continue }
    had_settled = settled_ids.has(earlier.id)
    may_come_back = had_settled and not is_settled and not rewritten_rows.has(earlier.story.row)

    // One that has only grown isn't lost, even if it scrolled to make room.
    is_lost = not earlier.story.warning.all(phrase => phrase.is_within(on_screen))
      and not postings.any(posting => posting.story.adds_to(earlier.story))

    // But a finished number that gains a digit is another number.
    is_renumbered = had_settled and postings.any(posting => posting.story.renumbers(earlier.story))

    if may_come_back {
      @postings.push(Posting { ..earlier, presence: :missing })
    } else if is_lost or is_renumbered {
      @erased.push(Posting { ..earlier, presence: :erased })
      if earlier.dismissed_remains(on_screen) is some(remains) { @postings.push(remains) }
    } else if earlier.is_dismissed
        and (earlier.story.is_warning()
          or earlier.story.phrases.any(phrase => on_screen.has(phrase))) {
      @postings.push(earlier)
    }
  }
}

// `text` is what the key types, if anything.
pub fn Board.note_key(edit self, text: Str) {
  for char in text.chars { @typed.add(unicode.lower_char(char)) }
  for edit posting in @postings {
    if posting.numbers is :steady { posting.numbers = :after_key }
  }
}

// `is_ahead` means that the form has printed something since the last screen that was read.
pub fn Board.note_command(edit self, is_ahead: Bool) {
  @last_command = @appearances
  @is_command_ahead = is_ahead
}

// Returns the phrases of the warnings on the last screen that settled.
pub fn Board.warnings(self) -> List<Phrase> {
  @settled.flat_map(posting => copy posting.story.warning)
}

// Whether a warning has gone since the last report.
pub fn Board.has_erased(self, id: Size) -> Bool { @erased.any(posting => posting.id == id) }

pub fn Board.leave_field(edit self) { @typed.clear() }

pub fn Board.dismiss(edit self, id: Size) {
  mark_dismissed(edit @postings, id)
  mark_dismissed(edit @settled, id)
  mark_dismissed(edit @erased, id)
}

// Undoes a warning's dismissal, if it's still on the form. The next screen that's read finds it
// again, as it is by then.
pub fn Board.recall(edit self, posting: Posting, form: Grid) {
  on_screen = @wraps.join(news.phrases_on(form), form)
  if not posting.story.warning.any(phrase => phrase.is_warning and on_screen.has(phrase)) { return }
  @postings.retain(each => each.id != posting.id)
  @settled.retain(each => each.id != posting.id)
  @settled.push(posting)
}

fn mark_dismissed(edit postings: [Posting], id: Size) {
  claim every at, posting in postings { posting.id == id or posting == (old postings)[at] }

  for edit posting in postings {
    if posting.id == id { posting.is_dismissed = true }
  }
}

// Returns the messages on the form, and the warnings erased since the last call, from the top down.
pub fn Board.report(edit self) -> List<Posting> {
  claim result.all_distinct(posting => posting.id)

  // Only one that has been dismissed is left out.
  spec known = old @erased + old @postings
  claim every posting in result { known.has(posting) }
  claim every posting in known {
    result.any(each => each.id == posting.id)
      or known.any(each => each.id == posting.id and each.is_dismissed)
  }

  latest = Map.of(replace(edit @erased, []) + @postings, posting => (posting.id, copy posting))
  latest.values()
    .filter(posting => not posting.is_dismissed)
    .sorted_by(posting => posting.story.row)
}

// The warnings that have left the form, for the courier to read again.
import ./board { Board, Posting, substance_of }
import ./entries { Entry }
import ./story { Story, letters_in }

const most_kept = 50

// `left` is the look that first missed it.
data Departure { posting: Posting, text: Text, left: Size }

// Whether typing may still replace its numbers. After a command, the next may be about another
// crate.
fn Departure.is_open(self, board: Board) -> Bool { board.last_command < @posting.appeared }

fn Departure.is_on(self, board: Board) -> Bool {
  @posting.story.warning.all(own => board.on_screen.any(phrase => phrase.text == own.text))
    or board.postings.any(posting => posting.story.warning_text == @text)
}

pub type Gone {
  departures: List<Departure> = [],  // The last to leave is first.
  has_dropped: Bool = false,
  is_tidy: Bool = true,
  // What there was to list at the last rest.
  wordings: List<Text> = [],
  has_more: Bool = false,
}

pub fn Gone.new() -> Gone { Gone {} }

pub fn Gone.add(edit self, posting: Posting, left: Size, board: Board) {
  if board.postings.any(next => is_next_value(next, posting)) { return }

  // What came on the same row is part of its message, unless that has stayed behind.
  story = posting.story
  has_rest_stayed =
    story.phrases.any(own => not story.warning.has(own) and own.is_within(board.on_screen))
  text = if has_rest_stayed { story.warning_text } else { story.text }

  // A field's bracket may be just before it.
  departure = Departure { posting, text: text.trim_prefix("] ").trim_start(), left }
  @departures.insert(@departures.partition_point(each => each.left >= left), departure)
  @is_tidy = false
}

// Whether a warning is only the next value of a counter, a spinner or a clock.
fn is_next_value(next: Posting, last: Posting) -> Bool {
  next.appeared > last.appeared
    and next.story.row == last.story.row
    and next.story.is_warning()
    and next.story.overlaps(last.story)
    and letters_in(next.story.text) == letters_in(last.story.text)
    and (next.numbers is :counting
      or last.numbers is :counting
      or substance_of(next.story) == substance_of(last.story))
}

// Forgets those that the form has put back, and those whose numbers have been typed over.
pub fn Gone.forget_replaced(edit self, board: Board) {
  @departures.retain(earlier => not board.postings.any(later => {
    is_since =
      later.appeared > earlier.posting.appeared and later.last_command < earlier.posting.appeared
    later.story.is_warning()
      and (later.id == earlier.posting.id or (is_since and earlier.gives_way_to(later.story)))
  }))
}

// The same, for a warning that has come back with no posting.
pub fn Gone.note_return(edit self, story: Story, board: Board) {
  @departures.retain(earlier => not (earlier.is_open(board) and earlier.gives_way_to(story)))
}

fn Departure.gives_way_to(self, later: Story) -> Bool {
  own = @posting.story
  later.row == own.row and (later.text == own.text or later.renumbers(own))
}

pub fn Gone.tidy(edit self, board: Board, is_settled: Bool) {
  if not @is_tidy { @drop_oldest(board) }
  if not is_settled { return }
  var wordings = Set<Text>()
  for departure in @departures {
    if not departure.is_on(board) { wordings.add(departure.text) }
  }

  @wordings = wordings.keys().first_items(most_kept)
  @has_more = @has_dropped or wordings.size > most_kept
}

// One that may yet be replaced, or that's back on the form, mustn't push out one that will be
// listed.
fn Gone.drop_oldest(edit self, board: Board) {
  var seen = Set<(Text, Size?)>(), groups = Map<(Bool, Bool), Set<Text>>(), kept = Set<Text>()
  for departure in replace(edit @departures, []) {
    // Typing replaces a wording on one row, and mustn't lose it for another.
    is_open = departure.is_open(board)
    row = if is_open { departure.posting.story.row } else { none }
    if seen.has((departure.text, row)) { continue }
    seen.add((departure.text, row))

    is_on = departure.is_on(board)
    edit group = groups.get_or_insert((is_open, is_on), Set())
    if group.size < most_kept or group.has(departure.text) {
      group.add(departure.text)
      kept.add(departure.text)
      @departures.push(departure)
    } else if not (is_on or kept.has(departure.text)) {
      @has_dropped = true
    }
  }

  @is_tidy = true
}

pub fn Gone.entries(self) -> List<Entry> {
  var entries = @wordings.map(wording => Entry { text: "Gone: {wording}" })
  if @has_more { entries.push(Entry { text: "(older ones dropped)" }) }
  entries
}

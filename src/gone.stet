// The warnings that have left the form, for the courier to read again.
import ./board { Board }
import ./entries { Entry }
import ./posting { Posting, has_only_typed_since }
import ./story { Story }

const most_kept = 50

// `left` is the look that first missed it.
data Departure { posting: Posting, text: Text, left: Size }

// Whether typing may still replace its numbers.
fn Departure.is_open(self, board: Board) -> Bool {
  has_only_typed_since(@posting.appeared, board.last_command)
}

fn Departure.is_on(self, board: Board) -> Bool {
  @posting.story.warning.all(own => board.on_screen.any(phrase => phrase.text == own.text))
    or board.postings.any(posting => posting.story.warning_text == @text)
}

pub type Gone {
  departures: List<Departure> = [],  // The last to leave is first.
  has_dropped: Bool = false,
  is_tidy: Bool = true,
  // What there was to list at the last rest.
  wordings: List<Text> = [],
  has_more: Bool = false,
}

pub fn Gone.new() -> Gone { Gone {} }

pub fn Gone.add(edit self, posting: Posting, left: Size, board: Board) {
  if board.postings.any(next => posting.goes_on_as(next)) { return }

  // What came on the same row is part of its message, unless that has stayed behind.
  story = posting.story
  has_rest_stayed =
    story.phrases.any(own => not story.warning.has(own) and own.is_within(board.on_screen))
  text = if has_rest_stayed { story.warning_text } else { story.text }

  // A field's bracket may be just before it.
  departure = Departure { posting, text: text.trim_prefix("] ").trim_start(), left }
  @departures.insert(@departures.partition_point(each => each.left >= left), departure)
  @is_tidy = false
}

// Forgets those that the form has put back, and those whose numbers have been typed over.
pub fn Gone.forget_replaced(edit self, board: Board) {
  @departures.retain(earlier => not board.postings.any(later => earlier.gives_way_to(later)))
}

fn Departure.gives_way_to(self, later: Posting) -> Bool {
  (later.id == @posting.id and later.story.is_warning())
    or @posting.replacement_by(later, @posting.appeared) is not none
}

// Like `forget_replaced`, for a warning that has come back with no posting.
pub fn Gone.note_return(edit self, story: Story, board: Board) {
  @departures.retain(
    earlier => not (earlier.is_open(board) and earlier.posting.replacement_in(story) is not none)
  )
}

pub fn Gone.tidy(edit self, board: Board, is_settled: Bool) {
  if not @is_tidy { @drop_oldest(board) }
  if not is_settled { return }
  var wordings = Set<Text>()
  for departure in @departures {
    if not departure.is_on(board) { wordings.add(departure.text) }
  }

  @wordings = wordings.keys().first_items(most_kept)
  @has_more = @has_dropped or wordings.size > most_kept
}

// One that may yet be replaced, or that's back on the form, mustn't push out one that will be
// listed.
fn Gone.drop_oldest(edit self, board: Board) {
  var seen = Set<(Text, Size?)>(), groups = Map<(Bool, Bool), Set<Text>>(), kept = Set<Text>()
  for departure in replace(edit @departures, []) {
    // Typing replaces a wording on one row, and mustn't lose it for another.
    is_open = departure.is_open(board)
    row = if is_open { departure.posting.story.row } else { none }
    if seen.has((departure.text, row)) { continue }
    seen.add((departure.text, row))

    is_on = departure.is_on(board)
    edit group = groups.get_or_insert((is_open, is_on), Set())
    if group.size < most_kept or group.has(departure.text) {
      group.add(departure.text)
      kept.add(departure.text)
      @departures.push(departure)
    } else if not (is_on or kept.has(departure.text)) {
      @has_dropped = true
    }
  }

  @is_tidy = true
}

pub fn Gone.entries(self) -> List<Entry> {
  var entries = @wordings.map(wording => Entry { text: "Gone: {wording}" })
  if @has_more { entries.push(Entry { text: "(older ones dropped)" }) }
  entries
}

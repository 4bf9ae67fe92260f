// Following each of the form's messages from one screen to the next, until it's erased.
import ./grid { Grid, cells_of }
import ./news { Phrase }
import ./phrases { letters_of }
import ./story { Story, gather }
import ./view { Focus }

pub data Posting { id: Size, story: Story, is_dismissed: Bool = false, is_erased: Bool = false }

pub type Board {
  postings: List<Posting> = [],
  erased: List<Posting> = [],  // The warnings that have gone since the last report.
  // What the last popup covered, and the messages that there were then.
  covered: Set<Phrase> = Set(),
  covered_stories: List<Story> = [],
  last_id: Size = 0,
}

pub fn Board.new() -> Board { Board {} }

// Takes in a screen. One that hasn't settled may be half painted, so only a warning can be told
// from the rest, and what's missing may come back.
pub fn Board.read(edit self, before: Grid, after: Grid, typing: Focus, is_settled: Bool) {
  found = news.compare(before, after, typing, @covered)
  wanted = Set.of(found.fresh + @postings.flat_map(posting => posting.leads()))
  leads = found.on_screen.filter(phrase => wanted.has(phrase))
  known = @postings.map(posting => copy posting.story)

  var postings = List<Posting>()
  for story in gather(before, after, found, leads, known + @covered_stories) {
    if is_settled or story.is_warning() { postings.push(@identify(story)) }
  }

  for earlier in @postings {
    if postings.any(posting => posting.id == earlier.id) { continue }
    is_replaced = postings.any(posting => posting.story.row == earlier.story.row)
    is_there = earlier.story.phrases.all(phrase => found.on_screen.has(phrase))
    if (earlier.is_dismissed and is_there) or not (is_settled or is_replaced) {
      postings.push(earlier)
    } else if earlier.story.is_warning() and not is_there {
      @erased.push(Posting { ..earlier, is_erased: true })
    }
  }

  @postings = postings
  if is_settled and found.covered is some(covered) {
    @covered = covered
    @covered_stories = known
  }
}

// Returns the phrases that go on being a message for as long as they're on the screen. Without its
// first row, the rest of a warning could say the opposite.
fn Posting.leads(self) -> List<Phrase> {
  if @is_dismissed { return [] }
  @story.phrases.filter(phrase => phrase.row == @story.row or phrase.is_warning)
}

// A counter or a spinner stays the same message, or nothing else would get a turn.
fn Board.identify(edit self, story: Story) -> Posting {
  for posting in @postings {
    if posting.story.row == story.row
        and posting.story.is_warning() == story.is_warning()
        and letters_of(cells_of(posting.story.text)) == letters_of(cells_of(story.text))
        and (posting.story == story or not posting.is_dismissed) {
      return Posting { ..posting, story }
    }
  }

  @last_id += 1
  Posting { id: @last_id, story }
}

pub fn Board.dismiss(edit self, id: Size) {
  for edit posting in @postings {
    if posting.id == id { posting.is_dismissed = true }
  }
}

// Returns the messages on the form, and the warnings erased since the last call, from the top down.
pub fn Board.report(edit self) -> List<Posting> {
  (replace(edit @erased, []) + @postings)
    .filter(posting => not posting.is_dismissed)
    .sorted_by(posting => posting.story.row)
}

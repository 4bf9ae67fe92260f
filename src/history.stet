// The warnings for the read-back, whether or not they've been shown or dismissed.
import ./board { Board, Posting }
import ./news { Phrase }

data Warning { posting: Posting, has_settled: Bool }

// Returns the screen's phrases that still have its words, if that leaves anything alarming.
fn Warning.remains(self, board: Board) -> List<Phrase>? {
  own = @posting.story.warning
  phrases = board.on_screen.filter(whole => own.any(phrase => phrase.is_part_of(whole)))
  if phrases.any(phrase => phrase.is_warning) { phrases } else { none }
}

fn Warning.overlaps(self, other: Warning) -> Bool {
  @posting.story.warning.any(own => other.posting.story.warning.any(phrase => phrase.overlaps(own)))
}

pub type History {
  followed: List<Warning> = [],  // Those that the board has.
  // Those that it has let go, though they're on the form. One may have been typed after, or been
  // dismissed and then partly erased.
  strays: List<Warning> = [],
  pub readonly on_form: List<List<Phrase>> = [],  // At the last rest.
}

pub fn History.new() -> History { History {} }

// Call this whenever the board has read a screen.
pub fn History.note(edit self, board: Board, is_settled: Bool) {
  var earlier = Map.of(replace(edit @followed, []), each => (each.posting.id, copy each))
  for posting in board.postings {
    if not posting.story.is_warning() { continue }
    known = earlier.swap_remove(posting.id)
    @followed.push(Warning { posting, has_settled: is_settled or (known?.has_settled else false) })
  }

  for _, warning in earlier {
    if warning.has_settled and warning.remains(board) is not none { @strays.push(warning) }
  }

  for stray in replace(edit @strays, []) {
    is_covered = @followed.any(each => each.overlaps(stray))
    has_left = is_settled and stray.remains(board) is none
    if not (is_covered or has_left) { @strays.push(stray) }
  }

  if is_settled { @on_form = @warnings_on(board) }
}

// A dismissed warning that has grown is followed twice, and only the later one counts.
fn History.warnings_on(self, board: Board) -> List<List<Phrase>> {
  (@followed + @strays).filter_map(warning => {
    is_outgrown = warning.posting.is_dismissed
      and @followed.any(later => later.posting.id > warning.posting.id and later.overlaps(warning))
    if is_outgrown { none } else { warning.remains(board) }
  })
}

// The warnings for the read-back, whether or not they've been shown or dismissed.
import ./board { Board, Change }
import ./gone { Gone }
import ./label { Field }
import ./news { Phrase }
import ./posting { Posting }
import ./typed { Typed }

data Warning {
  posting: Posting,
  has_settled: Bool = false,
  is_typed: Bool = false,  // The board has mistaken the courier's own words for it.
  left: Size? = none,      // The look that first missed it. Only a rest can tell that it has gone.
}

// Returns the screen's phrases that still have its words, if that leaves anything alarming.
fn Warning.remains(self, board: Board) -> List<Phrase>? {
  own = @posting.story.warning
  phrases = board.on_screen.filter(whole => own.any(phrase => phrase.is_part_of(whole)))
  if phrases.any(phrase => phrase.is_warning) { phrases } else { none }
}

fn Warning.overlaps(self, other: Warning) -> Bool {
  @posting.story.warning.any(own => other.posting.story.warning.any(phrase => phrase.overlaps(own)))
}

// One that the board has let go, though it may be on the form. It may have been typed after, or
// been dismissed and then partly erased, or covered for a moment.
data Stray { warning: Warning, is_buried: Bool }

pub type History {
  followed: List<Warning> = [],  // Those that the board has.
  strays: List<Stray> = [],
  looks: Size = 0,
  pub readonly gone: Gone = Gone.new(),
  pub readonly on_form: List<List<Phrase>> = [],  // At the last rest.
}

pub fn History.new() -> History { History {} }

// Call this whenever the board has read a screen.
pub fn History.note(edit self, board: Board, change: Change, typed: Typed) {
  is_settled = change.is_settled
  @looks += 1
  for warning in @follow(board, change, typed) {
    if warning.is_typed { continue }
    is_buried = board.has_erased(warning.posting.id)
    if is_buried { @bury(warning, board) }
    if warning.has_settled and (is_buried or warning.remains(board) is not none) {
      @strays.push(Stray { warning, is_buried })
    }
  }

  for stray in replace(edit @strays, []) { @watch(stray, board, is_settled) }
  @gone.forget_replaced(board)
  if is_settled { @on_form = @warnings_on(board) }
  @gone.tidy(board, is_settled)
}

// Takes the warnings that the board has now, and returns those that it no longer has.
fn History.follow(edit self, board: Board, change: Change, typed: Typed) -> List<Warning> {
  var earlier = Map.of(replace(edit @followed, []), each => (each.posting.id, copy each))
  for posting in board.postings {
    if not posting.story.is_warning() { continue }
    known = earlier.swap_remove(posting.id)
      else @strays
        .first_where(stray => stray.warning.posting.id == posting.id)
        .map(stray => copy stray.warning)
    is_typed = if known is some(same) and same.posting.story == posting.story {
      same.is_typed
    } else {
      posting.story.warning.all(
        phrase => not phrase.is_warning or typed.explains(phrase, change.after)
      )
    }

    is_there = posting.story.warning.any(phrase => phrase.is_within(board.on_screen))

    // One that Enter or a repaint has brought back was there before any command in between.
    @followed.push(Warning {
      posting: Posting { ..posting, appeared: known?.posting.appeared else posting.appeared },
      has_settled: change.is_settled or (known?.has_settled else false),
      is_typed,
      left: if is_there { none } else { known?.left else @looks },
    })
  }

  earlier.values().sorted_by(warning => warning.posting.story.row)
}

// Keeps a stray for as long as it's on the form or may come back, and isn't part of another.
fn History.watch(edit self, stray: Stray, board: Board, is_settled: Bool) {
  Stray { warning, is_buried } = stray
  is_covered = @followed.any(each => each.overlaps(warning))
  if warning.remains(board) is none {
    missed = Warning { ..warning, left: warning.left else @looks }
    has_left = is_settled or is_covered
    if has_left and not is_buried { @bury(missed, board) }
    if not is_settled {
      @strays.push(Stray { warning: missed, is_buried: is_buried or has_left })
    }
  } else if not is_covered {
    story = warning.posting.story
    if is_buried and story.warning.all(phrase => board.on_screen.has(phrase)) {
      @gone.note_return(story, board)
    }

    @strays.push(Stray { warning: Warning { ..warning, left: none }, is_buried: false })
  }
}

// What never lasted for a pause may have been caught while it was half written.
fn History.bury(edit self, warning: Warning, board: Board) {
  if warning.has_settled or warning.posting.has_paused {
    @gone.add(warning.posting, warning.left else @looks, board)
  }
}

// Whether there's a warning in a field that the courier didn't type.
pub fn History.has_warning_in(self, field: Field) -> Bool {
  @on_form.any(
    phrases => phrases.any(
      phrase => phrase.span_on(field.row) is some(span) and span.overlaps(field.columns)
    )
  )
}

// A dismissed warning that has grown is followed twice, and only the later one counts.
fn History.warnings_on(self, board: Board) -> List<List<Phrase>> {
  (@followed + @strays.map(stray => copy stray.warning)).filter_map(warning => {
    is_outgrown = warning.posting.is_dismissed
      and @followed.any(later => later.posting.id > warning.posting.id and later.overlaps(warning))
    if is_outgrown or warning.is_typed { none } else { warning.remains(board) }
  })
}

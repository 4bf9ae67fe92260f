// Where the cursor has been kept, and since when. A rest goes on while the courier types, and while
// the cursor makes short trips elsewhere, as it does to turn a spinner.
import ./grid { Point }

const longest_trip = 1s

// A cursor is in a place most of the time if it's away for less than this. Any nearer to half, and
// the view could swing between two places.
const most_percent_away = 45

// What one look has found of the cursor.
pub data Sighting {
  cursor: Point?,
  time: MonotonicTime,       // When it got there.
  is_after_output: Bool,     // The form has printed something since its last pause.
  cause: Cause,              // Why it has moved from the insertion point.
  keys_lead_here: Bool,      // It's just where the keys would take it, with or without an echo.
  echoed_from: List<Point>,  // The places of the rests from which its move is an echo.
  spinner: Text,             // What's beside it, if that may be a spinner.
  text_count: Int?,          // How much a repaint with no cursor has drawn.
}

// Why the cursor is there. `keys` means that it's just where that many would take it, though
// there's no echo to see, as with an arrow.
pub type Cause = unknown | echo | keys(Size)

// Where the cursor has been kept since `since`.
pub data Rest {
  cursor: Point?,
  since: MonotonicTime,
  quiet_since: MonotonicTime,
  cause: Cause,
  text_count: Int = 0,  // The most that the screen has had during a repaint with no cursor.
  away: Duration = 0s,  // How much of that time the cursor has spent elsewhere.
  spinner: Text,        // What was beside it at the last look.
}

// A rest that the cursor left at `since`, and may come back to.
pub data Absence { rest: Rest, since: MonotonicTime }

// Whether the cursor has still been there most of the time.
fn Absence.is_brief(self, now: MonotonicTime) -> Bool {
  @rest.since < @since <= now < @since + longest_trip
    and (@rest.away + (now - @since)) * 100 < (now - @rest.since) * most_percent_away
}

// Whether a cursor that comes back now has been away for less than half of its rest, and for less
// than a second this time.
pub spec fn Absence.is_under_half(self, now: MonotonicTime) -> Bool {
  gone = now - @since
  gone < 1s and (@rest.away + gone) * 2 < now - @rest.since
}

pub type Rests {
  pub readonly latest: Rest? = none,  // The one at the last look.
  pub readonly absences: List<Absence> = [],
}

pub fn Rests.new() -> Rests { Rests {} }

pub fn Rests.places(self) -> List<Point> {
  ([@latest?.cursor] + @absences.map(absence => absence.rest.cursor)).filter_map(place => place)
}

pub fn Rests.has_typed_to(self, point: Point) -> Bool {
  (@latest is some(rest) and rest.cursor == point and rest.cause is :echo)
    or @absences.any(each => each.rest.cursor == point and each.rest.cause is :echo)
}

// Call this when the keys that the cursor kept in step with have been forgotten.
pub fn Rests.forget_keys(edit self) {
  if edit @latest is some(rest) and rest.cause is :keys(_) { rest.cause = :unknown }
  for edit absence in @absences {
    if absence.rest.cause is :keys(_) { absence.rest.cause = :unknown }
  }
}

pub fn Rests.note(edit self, sighting: Sighting) {
  current = @current(sighting)
  if @latest.take() is some(rest) { @absences.push(Absence { rest, since: sighting.time }) }
  @absences.retain(each => each.is_brief(sighting.time) and not sighting.continues(each.rest))
  @latest = current
}

// Returns the rest that the cursor is in now, which is a new one unless it continues another.
pub fn Rests.current(self, sighting: Sighting) -> Rest {
  Sighting { cursor, time, spinner, .. } = sighting
  earlier = @origin(sighting)
  is_echo = earlier is some(from) and sighting.is_echoed_from(from)
  cause: Cause = if is_echo { :echo } else { sighting.cause }

  fresh = Rest { cursor, since: time, quiet_since: time, cause, spinner }
  rest = earlier else return fresh

  // A hidden cursor must be on the move while a repaint is still adding text.
  if sighting.is_after_output
      and sighting.text_count is some(text_count)
      and text_count > rest.text_count {
    return Rest { ..fresh, text_count }
  }

  if cursor != rest.cursor {
    is_carried = is_echo or (rest.cause, cause) is (:keys(_), :keys(_))
    return if is_carried { Rest { ..rest, cursor, cause, spinner } } else { fresh }
  }

  Rest {
    ..rest,
    quiet_since: if sighting.is_after_output {
      max(rest.quiet_since, time)
    } else {
      rest.quiet_since
    },
    cause: if cause is :unknown { rest.cause } else { cause },
    spinner,
  }
}

// Returns the rest that the cursor has come from: one that it's back at after a trip, or else the
// latest.
pub fn Rests.origin(self, sighting: Sighting) -> Rest? {
  latest = try @latest
  if sighting.continues(latest) { return latest }

  absence = @absences.first_where(
    each => each.is_brief(sighting.time)
      and sighting.continues(each.rest)
      and not sighting.has_spun_since(each.rest)
  ) else return latest

  away = absence.rest.away + (sighting.time - absence.since)
  Rest { ..absence.rest, quiet_since: sighting.time, away }
}

// Whether the cursor is at a rest, or typing has carried it on from there.
fn Sighting.continues(self, rest: Rest) -> Bool {
  @cursor == rest.cursor or @is_echoed_from(rest) or (rest.cause is :keys(_) and @keys_lead_here)
}

fn Sighting.is_echoed_from(self, rest: Rest) -> Bool {
  rest.cursor is some(place) and @echoed_from.has(place)
}

// Whether the cursor has come back to a rest only to turn a spinner.
fn Sighting.has_spun_since(self, rest: Rest) -> Bool {
  @cursor == rest.cursor and rest.spinner != "" and @spinner != "" and @spinner != rest.spinner
}

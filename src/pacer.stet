// Telling the insertion point from a cursor that's only passing through. A repaint moves the cursor
// all over the screen, so it's only believed once it has come to rest.
import ./echo { Key, Move, shows }
import ./field { field_at }
import ./grid { Grid, Point, Span, text_of }
import ./pen { Pen }
import ./symbols { may_be_spinner }

// The screen is looked at when output pauses, and now and then if it never does.
const output_pause = 8ms
const longest_burst = 100ms

// How long new text may wait for the cursor to rest, before it's shown in the view as it stands.
const longest_freeze = 400ms

// How long the cursor has to rest if there are signs that a repaint has only stalled.
const stall_time = 1s

// A cursor that has stayed put for this long is believed whatever the signs, or a form that's never
// quiet, or never ends its update, would hide the insertion point for good.
const longest_doubt = 5s

// A cursor is in a place most of the time if it's away for less than this. Any nearer to half, and
// the view could swing between two places.
const most_percent_away = 45

// How long after a key the form may still be answering it.
pub const answer_time = 1s

pub data Look {
  form: read Grid,
  shown: read Grid,  // The screen as the handheld has it.
  field: Span,       // The columns of the active field.
  cursor: Point?,
  insertion_point: Point?,    // Where the handheld has its cursor now.
  is_updating: Bool = false,  // The form is in a synchronized update.
  is_wiped: Bool = false,     // Most of the text has gone.
  hidden_activity: Activity = :unknown,
}

// What a screen with no cursor has signs of. `text_count` is how much a repaint has drawn.
pub type Activity = unknown | typing | repainting(text_count: Int)

// `refresh` shows new text, and leaves the insertion point alone. `step` moves it along its row to
// a column, and `settle` moves it to the cursor.
pub type Verdict = wait | refresh | step(Size) | settle

// Output that hasn't been looked at in a pause. `first` is when it first came after the last look.
data Burst { first: MonotonicTime?, last: MonotonicTime }

// Where the cursor has been kept since `since`. The echo of typing carries a rest along.
data Rest {
  cursor: Point?,
  since: MonotonicTime,
  quiet_since: MonotonicTime,
  cause: Cause,
  text_count: Int = 0,  // The most that the screen has had during a repaint with no cursor.
  away: Duration = 0s,  // How much of that time the cursor has spent elsewhere.
  spinner: Text = "",   // What was beside it at the last look, if that may be a spinner.
}

// A rest that the cursor left at `since`, and may come back to.
data Absence { rest: Rest, since: MonotonicTime }

// Whether the cursor has still been there most of the time.
fn Absence.is_brief(self, now: MonotonicTime) -> Bool {
  @rest.since < @since <= now < @since + stall_time
    and (@rest.away + (now - @since)) * 100 < (now - @rest.since) * most_percent_away
}

fn Look.spinner(self) -> Text {
  cursor = @cursor else return ""
  beside = @form.rows[cursor.row][..=cursor.column].last_items(2)
  text_of(beside.filter(cell => may_be_spinner(cell.char)))
}

// Whether the cursor has come back to a rest only to turn a spinner.
fn Look.has_spun_since(self, rest: Rest) -> Bool {
  @cursor == rest.cursor
    and rest.spinner != ""
    and @spinner() is not ""
    and @spinner() != rest.spinner
}

// A hidden cursor must be on the move while a repaint is still adding text. Returns how much there
// is.
fn Look.text_painted_since(self, rest: Rest) -> Int? {
  claim if @cursor is not none { result is none }

  :repainting(count) = @hidden_activity else return none
  if @cursor is none and count > rest.text_count { count } else { none }
}

// Why the cursor is there. `keys` means that it's just where that many would take it, though
// there's no echo to see, as with an arrow.
type Cause = unknown | echo | keys(Size)

// The latest keys that the form hasn't been seen to echo.
data Typing { at: MonotonicTime, keys: List<Key> = [], is_answered: Bool = false }

pub type Pacer {
  pub readonly settle_time: Duration,
  typing: Typing,
  pub readonly pen: Pen = Pen.new(),
  burst: Burst? = none,
  rest: Rest? = none,
  absences: List<Absence> = [],
  frozen_since: MonotonicTime? = none,
  next_look: MonotonicTime? = none,
}
  // A cursor that's resting is looked at again by the time that it has to be believed.
  claim if @rest is some(rest) {
    rest.since <= rest.quiet_since and @next_look is some(time) and time <= rest.since + @patience()
  }

// How long a cursor may stay in one place before it has to be believed.
pub spec fn Pacer.patience(self) -> Duration { max(5s, @settle_time) }

// When the form last printed something, or none if the screen has settled since.
pub spec fn Pacer.last_output(self) -> MonotonicTime? {
  burst = @burst else return @rest?.quiet_since
  max(burst.last, @rest?.quiet_since else burst.last)
}

// Whether the cursor is still to be looked at, or its rest is being timed.
pub spec fn Pacer.is_watching(self, cursor: Point?) -> Bool {
  @burst is not none or (@rest is some(rest) and rest.cursor == cursor)
}

// Whether the cursor is where it was, or has moved only as an echo or in step with the keys.
spec fn Pacer.is_kept_at(self, rest: Rest, look: Look, now: MonotonicTime) -> Bool {
  look.cursor == rest.cursor
    or @echo(rest.cursor, look, now) is not none
    or (rest.cause is :keys(_) and @is_where_keys_lead(look, now))
}

// Whether a cursor that comes back now has been away for less than half of its rest, and for less
// than a second this time.
spec fn Absence.is_under_half(self, now: MonotonicTime) -> Bool {
  gone = now - @since
  gone < 1s and (@rest.away + gone) * 2 < now - @rest.since
}

// Whether a key has been pressed, and there's no sign of a repaint that has stalled.
spec fn Pacer.is_plain_answer(self, look: Look) -> Bool {
  not @typing.is_answered and look.cursor is not none and not look.is_updating and not look.is_wiped
}

pub fn Pacer.new(settle_time: Duration, now: MonotonicTime) -> Pacer {
  Pacer { settle_time, typing: Typing { at: now } }
}

pub fn Pacer.note_output(edit self, output: [u8], now: MonotonicTime) {
  claim @burst?.last == now and @rest == old @rest and @typing == old @typing

  // Output that never pauses can't put the next look off.
  claim @deadline() is some(time) and time <= ((old @burst)?.first else now) + 100ms
  claim @burst?.first == ((old @burst)?.first else now)

  @pen.follow(output)
  @burst = Burst { first: @burst?.first else now, last: now }
  @frozen_since = @frozen_since else now
}

// `keys` is empty for a key such as Tab, which may send the cursor anywhere.
pub fn Pacer.note_keys(edit self, keys: [Key], now: MonotonicTime) {
  claim not @typing.is_answered and @last_output() == (old self).last_output()
  claim @burst == old @burst
    and @rest?.since == (old @rest)?.since
    and @rest?.cursor == (old @rest)?.cursor

  is_new_arrow = keys is [:left | :right] and keys.last() != @typing.keys.last()
  if keys.is_empty() or is_new_arrow or now - @typing.at >= answer_time {
    @typing.keys.clear()
    if edit @rest is some(rest) and rest.cause is :keys(_) { rest.cause = :unknown }
    for edit absence in @absences {
      if absence.rest.cause is :keys(_) { absence.rest.cause = :unknown }
    }
  }

  @typing.keys.extend(keys)
  @typing.at = now
  @typing.is_answered = false
}

// Returns when to call `judge`, or none if the screen has settled.
pub fn Pacer.deadline(self) -> MonotonicTime? {
  claim if @last_output() is some(last) { result is some(time) and time <= last + @patience() }

  burst = @burst else return @next_look
  min(burst.last + output_pause, (burst.first else burst.last) + longest_burst)
}

// Whether there's output that hasn't been looked at in a pause.
pub fn Pacer.is_in_burst(self) -> Bool { @burst is not none }

// Whether the form has printed nothing since the screen last settled.
pub fn Pacer.has_settled(self) -> Bool { @rest is none and @burst?.first is none }

pub fn Pacer.is_output_paused(self, now: MonotonicTime) -> Bool {
  burst = @burst else return true
  now >= burst.last + output_pause
}

pub fn Pacer.judge(edit self, look: Look, now: MonotonicTime) -> Verdict {
  // The cursor is followed only after it has rested, or as far as keys have been echoed.
  claim if result is :settle {
    now >= (old self).rest_after(look, now).since + old @settle_time
  }

  claim if result is :step(column) {
    look.cursor?.column == column and (old self).echo(look.insertion_point, look, now) is not none
  }

  claim if result is :step(column) {
    look.insertion_point is some(from) and min(from.column, look.field.start) <= column
  }

  // A cursor that has just jumped to another row is never followed, unless it has come back to
  // where it's been most of the time.
  claim if old @burst is some(burst)
      and now < burst.last + old @settle_time
      and look.cursor is some(cursor)
      and cursor.row != look.insertion_point?.row
      and cursor.row != (old @rest)?.cursor?.row {
    result is :wait | :refresh or any absence in old @absences {
      absence.rest.cursor?.row == cursor.row and absence.is_under_half(burst.last)
    }
  }

  // After a key, it's believed once the form has been quiet for the settle time. Whatever the
  // signs, it's believed once the form has been quiet, or has left it in one place, for 5 s.
  claim if (old self).is_watching(look.cursor) and (old self).last_output() is some(last) {
    wait = if (old self).is_plain_answer(look) { old @settle_time } else { (old self).patience() }
    result is :settle or (now < last + wait and @next_look is some(time) and time <= last + wait)
  }

  claim if old @rest is some(rest)
      and rest.cursor == look.cursor
      and look.text_painted_since(rest) is none {
    result is :settle or (now < rest.since + (old self).patience() and @rest?.since == rest.since)
  }

  // Until then it isn't forgotten, and the wait doesn't start again.
  claim result is :settle
    or (@is_watching(look.cursor) and @typing.is_answered == old @typing.is_answered)
  claim if (old self).is_watching(look.cursor) and @last_output() is some(last) {
    (old self).last_output() is some(earlier) and last <= earlier
  }

  // An echo is followed at once.
  claim if (old self).echo(look.insertion_point, look, now) is not none {
    result is :step(_) | :settle
  }

  rest = Rest { ..@rest_after(look, now), spinner: look.spinner() }
  step = @echo(look.insertion_point, look, now)
  echoed = step else @echo(@rest_before(look, now)?.cursor, look, now)
  @absences = @absences_after(look, now)
  if echoed is some(count) {
    @typing.keys.remove_range(0, count)
    @pen.lift()
  }

  settles_at = @settles_at(rest, look)
  verdict: Verdict = if now >= settles_at {
    :settle
  } else if step is not none and look.cursor is some(cursor) {
    :step(cursor.column)
  } else if @frozen_since is some(since)
      and now >= since + longest_freeze
      and not look.is_updating {
    :refresh
  } else {
    :wait
  }

  // If the burst ends just after this look, its pause still needs one.
  @burst = if @is_output_paused(now) {
    none
  } else {
    @burst.map(burst => Burst { ..burst, first: none })
  }

  if verdict is not :wait { @frozen_since = none }
  if verdict is :settle {
    if rest.cause is :keys(count) { @typing.keys.remove_range(0, count) }
    @pen.lift()
    @typing.is_answered = true
    @rest = none
    @absences.clear()
    @next_look = none
  } else {
    @rest = rest
    @next_look = if @frozen_since is some(since) and not look.is_updating {
      min(settles_at, since + longest_freeze)
    } else {
      settles_at
    }
  }

  verdict
}

fn Pacer.rest_after(self, look: Look, now: MonotonicTime) -> Rest {
  // A move starts the wait again, unless it's an echo, has kept in step with the keys, or comes
  // back to where the cursor has been most of the time.
  claim result.since == (@burst?.last else now)
    or (@rest is some(earlier)
      and result.since == earlier.since
      and @is_kept_at(earlier, look, now))
    or any absence in @absences {
      result.since == absence.rest.since
        and @is_kept_at(absence.rest, look, now)
        and absence.is_under_half(@burst?.last else now)
    }

  last_output = @burst?.last else now
  earlier = @rest_before(look, now)
  is_echo = @echo(earlier?.cursor, look, now) is not none
  cause: Cause = if is_echo or @echo(look.insertion_point, look, now) is not none {
    :echo
  } else if @is_where_keys_lead(look, now) {
    :keys(@typing.keys.size)
  } else {
    :unknown
  }

  fresh = Rest { cursor: look.cursor, since: last_output, quiet_since: last_output, cause }
  rest = earlier else return fresh
  if @burst is not none and look.text_painted_since(rest) is some(text_count) {
    return Rest { ..fresh, text_count }
  }

  if look.cursor != rest.cursor {
    is_carried = is_echo or (rest.cause, cause) is (:keys(_), :keys(_))
    return if is_carried { Rest { ..rest, cursor: look.cursor, cause } } else { fresh }
  }

  Rest {
    ..rest,
    quiet_since: if @burst is none { rest.quiet_since } else { max(rest.quiet_since, last_output) },
    cause: if cause is :unknown { rest.cause } else { cause },
  }
}

// Returns the rest that the cursor has come back to, or else the one at the last look.
fn Pacer.rest_before(self, look: Look, now: MonotonicTime) -> Rest? {
  latest = try @rest
  if @continues(latest, look, now) { return latest }

  last_output = @burst?.last else now
  absence = @absences.first_where(
    each => each.is_brief(last_output)
      and @continues(each.rest, look, now)
      and not look.has_spun_since(each.rest)
  ) else return latest

  away = absence.rest.away + (last_output - absence.since)
  Rest { ..absence.rest, quiet_since: last_output, away }
}

fn Pacer.absences_after(self, look: Look, now: MonotonicTime) -> List<Absence> {
  last_output = @burst?.last else now
  var absences = copy @absences
  if @rest is some(rest) { absences.push(Absence { rest, since: last_output }) }
  absences.retain(each => each.is_brief(last_output) and not @continues(each.rest, look, now))
  absences
}

// Whether the cursor is at a rest, or typing has carried it on from there.
fn Pacer.continues(self, rest: Rest, look: Look, now: MonotonicTime) -> Bool {
  look.cursor == rest.cursor
    or @echo(rest.cursor, look, now) is not none
    or (rest.cause is :keys(_) and @is_where_keys_lead(look, now))
}

fn Pacer.may_answer(self, look: Look, now: MonotonicTime) -> Bool {
  now - @typing.at < answer_time and not look.is_updating
}

fn Pacer.is_where_keys_lead(self, look: Look, now: MonotonicTime) -> Bool {
  (some(start), some(end)) = (look.insertion_point, look.cursor) else return false
  @may_answer(look, now)
    and end != start
    and end.row == start.row
    and end.column - start.column == @typing.keys.sum(key => key.columns())
}

// Returns how many keys the form has dealt with, if the cursor's move is their echo.
fn Pacer.echo(self, from: Point?, look: Look, now: MonotonicTime) -> Size? {
  claim if result is not none {
    from is some(start)
      and look.cursor is some(end)
      and end.row == start.row
      and end.column - start.column <= @typing.keys.count(key => key is :text(_))
      and start.column - end.column <= @typing.keys.count(key => key is :erase)
      and (if from == look.insertion_point and end.column < start.column {
        look.field.start <= end.column
      })
      and every column in start.column..end.column {
        @typing.keys.any(key => shows(look.form.rows[end.row][column], key))
      }
  }

  // It's always an echo if the one character that's awaited has appeared where the cursor was.
  claim if from is some(start)
      and look.cursor is some(end)
      and look.form.has(start)
      and look.shown.has(start)
      and end.row == start.row
      and end.column == start.column + 1
      and @typing.keys is [:text(char)]
      and char != ' '
      and char == look.form.rows[start.row][start.column].char
      and char != look.shown.rows[start.row][start.column].char
      and now - @typing.at < 1s
      and not look.is_updating {
    result is not none
  }

  start = try from
  end = try look.cursor
  if end.row != start.row or not @may_answer(look, now) { return none }

  was = look.shown.rows[start.row]
  is_accepted = from == look.insertion_point
  move = Move {
    start: start.column,
    end: end.column,
    was,
    now: look.form.rows[start.row],
    field: if is_accepted { look.field } else { field_at(was, start.column) },
    run: @pen.run,
    is_from_typing: is_accepted or @has_typed_to(start),
  }

  move.keys_echoed(@typing.keys)
}

fn Pacer.has_typed_to(self, point: Point) -> Bool {
  (@rest is some(rest) and rest.cursor == point and rest.cause is :echo)
    or @absences.any(each => each.rest.cursor == point and each.rest.cause is :echo)
}

fn Pacer.settles_at(self, rest: Rest, look: Look) -> MonotonicTime {
  is_unprompted = @typing.is_answered and rest.since - @typing.at >= answer_time
  has_moved = look.cursor != look.insertion_point and look.hidden_activity is not :typing
  is_repainting = look.hidden_activity is :repainting(_)
  has_strayed =
    (has_moved and look.cursor is none) or ((has_moved or is_repainting) and is_unprompted)
  is_parked = is_repainting or (has_moved and look.cursor == Point { row: 0, column: 0 })

  // It's enough for the form to be quiet for the first, or to keep putting its cursor back for the
  // second.
  (quiet_time, steady_time) = if look.is_updating {
    (longest_doubt, longest_doubt)
  } else if has_strayed or look.is_wiped {
    (stall_time, longest_doubt)
  } else if is_parked {
    (@settle_time, longest_doubt)
  } else {
    (@settle_time, stall_time)
  }

  max(
    min(rest.quiet_since + max(quiet_time, @settle_time), rest.since + steady_time),
    rest.since + @settle_time,
  )
}

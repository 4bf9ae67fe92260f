// Telling the insertion point from a cursor that's only passing through. A repaint moves the cursor
// all over the screen, so it's only believed once it has come to rest.
part pacer_spec

import ./echo { Key, Move, shows }
import ./field { field_at }
import ./grid { Grid, Point, Span, text_of }
import ./pen { Pen }
import ./rests { Rest, Rests, Sighting }
import ./symbols { may_be_spinner }

// The screen is looked at when output pauses, and now and then if it never does.
const output_pause = 8ms
const longest_burst = 100ms

// How long new text may wait for the cursor to rest, before it's shown in the view as it stands.
const longest_freeze = 400ms

// How long the cursor has to rest if there are signs that a repaint has only stalled.
const stall_time = 1s

// A cursor that has stayed put for this long is believed whatever the signs, or a form that's never
// quiet, or never ends its update, would hide the insertion point for good.
const longest_doubt = 5s

// How long after a key the form may still be answering it.
pub const answer_time = 1s

pub data Look {
  form: read Grid,
  shown: read Grid,  // The screen as the handheld has it.
  field: Span,       // The columns of the active field.
  cursor: Point?,
  insertion_point: Point?,    // Where the handheld has its cursor now.
  is_updating: Bool = false,  // The form is in a synchronized update.
  is_wiped: Bool = false,     // Most of the text has gone.
  hidden_activity: Activity = :unknown,
}

// What a screen with no cursor has signs of. `text_count` is how much a repaint has drawn.
pub type Activity = unknown | typing | repainting(text_count: Int)

// `refresh` shows new text, and leaves the insertion point alone. `step` moves it along its row to
// a column, and `settle` moves it to the cursor.
pub type Verdict = wait | refresh | step(Size) | settle

// Output that hasn't been looked at in a pause. `first` is when it first came after the last look.
data Burst { first: MonotonicTime?, last: MonotonicTime }

fn Look.spinner(self) -> Text {
  cursor = @cursor else return ""
  beside = @form.rows[cursor.row][..=cursor.column].last_items(2)
  text_of(beside.filter(cell => may_be_spinner(cell.char)))
}

// The latest keys that the form hasn't been seen to echo.
data Typing { at: MonotonicTime, keys: List<Key> = [], is_answered: Bool = false }

pub type Pacer {
  pub readonly settle_time: Duration,
  typing: Typing,
  pub readonly pen: Pen = Pen.new(),
  burst: Burst? = none,
  rests: Rests = Rests.new(),
  frozen_since: MonotonicTime? = none,
  next_look: MonotonicTime? = none,
}
  // A cursor that's resting is looked at again by the time that it has to be believed.
  claim if @rests.latest is some(rest) {
    rest.since <= rest.quiet_since and @next_look is some(time) and time <= rest.since + @patience()
  }

pub fn Pacer.new(settle_time: Duration, now: MonotonicTime) -> Pacer {
  Pacer { settle_time, typing: Typing { at: now } }
}

pub fn Pacer.note_output(edit self, output: [u8], now: MonotonicTime) {
  claim @burst?.last == now and @rests == old @rests and @typing == old @typing

  // Output that never pauses can't put the next look off.
  claim @deadline() is some(time) and time <= ((old @burst)?.first else now) + 100ms
  claim @burst?.first == ((old @burst)?.first else now)

  @pen.follow(output)
  @burst = Burst { first: @burst?.first else now, last: now }
  @frozen_since = @frozen_since else now
}

// `keys` is empty for a key such as Tab, which may send the cursor anywhere.
pub fn Pacer.note_keys(edit self, keys: [Key], now: MonotonicTime) {
  claim not @typing.is_answered and @last_output() == (old self).last_output()
  claim @burst == old @burst
    and @rests.latest?.since == (old @rests.latest)?.since
    and @rests.latest?.cursor == (old @rests.latest)?.cursor

  is_new_arrow = keys is [:left | :right] and keys.last() != @typing.keys.last()
  if keys.is_empty() or is_new_arrow or now - @typing.at >= answer_time {
    @typing.keys.clear()
    @rests.forget_keys()
  }

  @typing.keys.extend(keys)
  @typing.at = now
  @typing.is_answered = false
}

// Returns when to call `judge`, or none if the screen has settled.
pub fn Pacer.deadline(self) -> MonotonicTime? {
  claim if @last_output() is some(last) { result is some(time) and time <= last + @patience() }

  burst = @burst else return @next_look
  min(burst.last + output_pause, (burst.first else burst.last) + longest_burst)
}

// Whether there's output that hasn't been looked at in a pause.
pub fn Pacer.is_in_burst(self) -> Bool { @burst is not none }

// Whether the form has printed nothing since the screen last settled.
pub fn Pacer.has_settled(self) -> Bool { @rests.latest is none and @burst?.first is none }

pub fn Pacer.is_output_paused(self, now: MonotonicTime) -> Bool {
  burst = @burst else return true
  now >= burst.last + output_pause
}

pub fn Pacer.judge(edit self, look: Look, now: MonotonicTime) -> Verdict {
  // The cursor is followed only after it has rested, or as far as keys have been echoed.
  claim if result is :settle {
    any since: MonotonicTime {
      (old self).rests_since(since, look, now) and now >= since + old @settle_time
    }
  }

  claim if @rests.latest is some(rest) { (old self).rests_since(rest.since, look, now) }

  claim if result is :step(column) {
    look.cursor?.column == column and (old self).echo(look.insertion_point, look, now) is not none
  }

  claim if result is :step(column) {
    look.insertion_point is some(from) and min(from.column, look.field.start) <= column
  }

  // A cursor that has just jumped to another row is never followed, unless it has come back to
  // where it's been most of the time.
  claim if old @burst is some(burst)
      and now < burst.last + old @settle_time
      and look.cursor is some(cursor)
      and cursor.row != look.insertion_point?.row
      and cursor.row != (old @rests.latest)?.cursor?.row {
    result is :wait | :refresh or any absence in old @rests.absences {
      absence.rest.cursor?.row == cursor.row and absence.is_under_half(burst.last)
    }
  }

  // After a key, it's believed once the form has been quiet for the settle time. Whatever the
  // signs, it's believed once the form has been quiet, or has left it in one place, for 5 s.
  claim if (old self).is_watching(look.cursor) and (old self).last_output() is some(last) {
    wait = if (old self).is_plain_answer(look) { old @settle_time } else { (old self).patience() }
    result is :settle or (now < last + wait and @next_look is some(time) and time <= last + wait)
  }

  claim if old @rests.latest is some(rest)
      and rest.cursor == look.cursor
      and not look.has_painted_since(rest) {
    result is :settle
      or (now < rest.since + (old self).patience() and @rests.latest?.since == rest.since)
  }

  // Until then it isn't forgotten, and the wait doesn't start again.
  claim result is :settle
    or (@is_watching(look.cursor) and @typing.is_answered == old @typing.is_answered)
  claim if (old self).is_watching(look.cursor) and @last_output() is some(last) {
    (old self).last_output() is some(earlier) and last <= earlier
  }

  // An echo is followed at once.
  claim if (old self).echo(look.insertion_point, look, now) is not none {
    result is :step(_) | :settle
  }

  step = @echo(look.insertion_point, look, now)
  sighting = @sighting(look, step is not none, now)
  rest = @rests.current(sighting)
  echoed = step else @echo(@rests.origin(sighting)?.cursor, look, now)
  if echoed is some(count) {
    @typing.keys.remove_range(0, count)
    @pen.lift()
  }

  settles_at = @settles_at(rest, look)
  verdict: Verdict = if now >= settles_at {
    :settle
  } else if step is not none and look.cursor is some(cursor) {
    :step(cursor.column)
  } else if @frozen_since is some(since)
      and now >= since + longest_freeze
      and not look.is_updating {
    :refresh
  } else {
    :wait
  }

  // If the burst ends just after this look, its pause still needs one.
  @burst = if @is_output_paused(now) {
    none
  } else {
    @burst.map(burst => Burst { ..burst, first: none })
  }

  if verdict is not :wait { @frozen_since = none }
  if verdict is :settle {
    if rest.cause is :keys(count) { @typing.keys.remove_range(0, count) }
    @pen.lift()
    @typing.is_answered = true
    @rests = Rests.new()
    @next_look = none
  } else {
    @rests.note(sighting)
    @next_look = if @frozen_since is some(since) and not look.is_updating {
      min(settles_at, since + longest_freeze)
    } else {
      settles_at
    }
  }

  verdict
}

// `is_echo` means that the cursor's move from the insertion point is one.
fn Pacer.sighting(self, look: Look, is_echo: Bool, now: MonotonicTime) -> Sighting {
  keys_lead_here = @is_where_keys_lead(look, now)
  Sighting {
    cursor: look.cursor,
    time: @burst?.last else now,
    is_after_output: @burst is not none,
    cause: if is_echo {
      :echo
    } else if keys_lead_here {
      :keys(@typing.keys.size)
    } else {
      :unknown
    },
    keys_lead_here,
    echoed_from: @rests.places().filter(place => @echo(place, look, now) is not none),
    spinner: look.spinner(),
    text_count: if look.cursor is none and look.hidden_activity is :repainting(count) {
      count
    } else {
      none
    },
  }
}

fn Pacer.may_answer(self, look: Look, now: MonotonicTime) -> Bool {
  now - @typing.at < answer_time and not look.is_updating
}

fn Pacer.is_where_keys_lead(self, look: Look, now: MonotonicTime) -> Bool {
  (some(start), some(end)) = (look.insertion_point, look.cursor) else return false
  @may_answer(look, now)
    and end != start
    and end.row == start.row
    and end.column - start.column == @typing.keys.sum(key => key.columns())
}

// Returns how many keys the form has dealt with, if the cursor's move is their echo.
fn Pacer.echo(self, from: Point?, look: Look, now: MonotonicTime) -> Size? {
  claim if result is not none {
    from is some(start)
      and look.cursor is some(end)
      and end.row == start.row
      and end.column - start.column <= @typing.keys.count(key => key is :text(_))
      and start.column - end.column <= @typing.keys.count(key => key is :erase)
      and (if from == look.insertion_point and end.column < start.column {
        look.field.start <= end.column
      })
      and every column in start.column..end.column {
        @typing.keys.any(key => shows(look.form.rows[end.row][column], key))
      }
  }

  // It's always an echo if the one character that's awaited has appeared where the cursor was.
  claim if from is some(start)
      and look.cursor is some(end)
      and look.form.has(start)
      and look.shown.has(start)
      and end.row == start.row
      and end.column == start.column + 1
      and @typing.keys is [:text(char)]
      and char != ' '
      and char == look.form.rows[start.row][start.column].char
      and char != look.shown.rows[start.row][start.column].char
      and now - @typing.at < 1s
      and not look.is_updating {
    result is not none
  }

  start = try from
  end = try look.cursor
  if end.row != start.row or not @may_answer(look, now) { return none }

  was = look.shown.rows[start.row]
  is_accepted = from == look.insertion_point
  move = Move {
    start: start.column,
    end: end.column,
    was,
    now: look.form.rows[start.row],
    field: if is_accepted { look.field } else { field_at(was, start.column) },
    run: @pen.run,
    is_from_typing: is_accepted or @rests.has_typed_to(start),
  }

  move.keys_echoed(@typing.keys)
}

fn Pacer.settles_at(self, rest: Rest, look: Look) -> MonotonicTime {
  is_unprompted = @typing.is_answered and rest.since - @typing.at >= answer_time
  has_moved = look.cursor != look.insertion_point and look.hidden_activity is not :typing
  is_repainting = look.hidden_activity is :repainting(_)
  has_strayed =
    (has_moved and look.cursor is none) or ((has_moved or is_repainting) and is_unprompted)
  is_parked = is_repainting or (has_moved and look.cursor == Point { row: 0, column: 0 })

  // It's enough for the form to be quiet for the first, or to keep putting its cursor back for the
  // second.
  (quiet_time, steady_time) = if look.is_updating {
    (longest_doubt, longest_doubt)
  } else if has_strayed or look.is_wiped {
    (stall_time, longest_doubt)
  } else if is_parked {
    (@settle_time, longest_doubt)
  } else {
    (@settle_time, stall_time)
  }

  max(
    min(rest.quiet_since + max(quiet_time, @settle_time), rest.since + steady_time),
    rest.since + @settle_time,
  )
}

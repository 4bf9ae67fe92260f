// Telling the insertion point from a cursor that's only passing through. A repaint moves the cursor
// all over the screen, so it's only believed once it has come to rest.
import ./grid { Point }

// The screen is looked at when output pauses, and now and then if it never does.
const output_pause = 8ms
const longest_burst = 100ms

// How long new text may wait for the cursor to rest, before it's shown in the view as it stands.
const longest_freeze = 400ms

// How long the cursor has to rest if there are signs that a repaint has only stalled.
const stall_time = 1s

// A cursor that has stayed put for this long is believed whatever the signs, or a form that's never
// quiet, or never ends its update, would hide the insertion point for good.
const longest_doubt = 5s

// How long after a key the form may still be answering it.
const answer_time = 1s

pub data Look {
  cursor: Point?,
  insertion_point: Point?,    // Where the handheld has its cursor now.
  is_updating: Bool = false,  // The form is in a synchronized update.
  is_wiped: Bool = false,     // Most of the text has gone.
}

// `refresh` shows new text, and leaves the insertion point alone. `step` moves it along its row to
// a column, and `settle` moves it to the cursor.
pub type Verdict = wait | refresh | step(Size) | settle

// Output that hasn't been looked at in a pause.
data Burst { first: MonotonicTime, last: MonotonicTime }

// Where the cursor has been at every look since `since`. The echo of typing carries a rest along.
data Rest { cursor: Point?, since: MonotonicTime, quiet_since: MonotonicTime }

// The latest keys, and how many columns their echo may still move the cursor.
data Typing { at: MonotonicTime, left: Size = 0, right: Size = 0, is_answered: Bool = false }

pub type Pacer {
  settle_time: Duration,
  typing: Typing,
  burst: Burst? = none,
  rest: Rest? = none,
  frozen_since: MonotonicTime? = none,
  next_look: MonotonicTime? = none,
}

pub fn Pacer.new(settle_time: Duration, now: MonotonicTime) -> Pacer {
  Pacer { settle_time, typing: Typing { at: now } }
}

pub fn Pacer.note_output(edit self, now: MonotonicTime) {
  @burst = Burst { first: @burst?.first else now, last: now }
  @frozen_since = @frozen_since else now
}

// `columns` is how far right the key's echo should move the cursor. It's 0 for a key such as Tab.
pub fn Pacer.note_key(edit self, columns: Int, now: MonotonicTime) {
  earlier = if columns != 0 and now - @typing.at < answer_time {
    @typing
  } else {
    Typing { at: now }
  }

  @typing = Typing {
    at: now,
    left: earlier.left + max(-columns, 0),
    right: earlier.right + max(columns, 0),
  }
}

// Returns when to call `judge`, or none if the screen has settled.
pub fn Pacer.deadline(self) -> MonotonicTime? {
  burst = @burst else return @next_look
  min(burst.last + output_pause, burst.first + longest_burst)
}

pub fn Pacer.is_output_paused(self, now: MonotonicTime) -> Bool {
  burst = @burst else return true
  now >= burst.last + output_pause
}

pub fn Pacer.judge(edit self, look: Look, now: MonotonicTime) -> Verdict {
  // The cursor is followed only after it has rested, or as far as the keys just typed would take
  // it.
  claim if result is :settle {
    now >= (old self).rest_after(look, now).since + old @settle_time
  }

  claim if result is :step(column) {
    look.cursor?.column == column and (old self).echo(look.insertion_point, look, now) is not none
  }

  // A cursor that has just jumped to another row is never followed.
  claim if old @burst is some(burst)
      and now < burst.last + old @settle_time
      and look.cursor is some(cursor)
      and cursor.row != look.insertion_point?.row
      and cursor.row != (old @rest)?.cursor?.row {
    result is :wait | :refresh
  }

  rest = @rest_after(look, now)
  step = @echo(look.insertion_point, look, now)
  if (step else @echo(@rest?.cursor, look, now)) is some(columns) {
    if columns > 0 { @typing.right -= columns } else { @typing.left += columns }
  }

  settles_at = @settles_at(rest, look)
  verdict: Verdict = if now >= settles_at {
    :settle
  } else if step is not none and look.cursor is some(cursor) {
    :step(cursor.column)
  } else if @frozen_since is some(since)
      and now >= since + longest_freeze
      and not look.is_updating {
    :refresh
  } else {
    :wait
  }

  // If the burst ends just after this look, its pause still needs one.
  @burst = if @is_output_paused(now) {
    none
  } else {
    @burst.map(burst => Burst { ..burst, first: now })
  }

  if verdict is not :wait { @frozen_since = none }
  if verdict is :settle {
    @typing.is_answered = true
    @rest = none
    @next_look = none
  } else {
    @rest = rest
    @next_look = if @frozen_since is some(since) and not look.is_updating {
      min(settles_at, since + longest_freeze)
    } else {
      settles_at
    }
  }

  verdict
}

fn Pacer.rest_after(self, look: Look, now: MonotonicTime) -> Rest {
  // Any move that isn't an echo starts the wait again.
  claim result.since == (@burst?.last else now)
    or (@rest is some(earlier)
      and result.since == earlier.since
      and (look.cursor == earlier.cursor or @echo(earlier.cursor, look, now) is not none))

  last_output = @burst?.last else now
  fresh = Rest { cursor: look.cursor, since: last_output, quiet_since: last_output }
  rest = @rest else return fresh
  if @echo(rest.cursor, look, now) is not none { return Rest { ..rest, cursor: look.cursor } }
  if look.cursor != rest.cursor { return fresh }
  if @burst is none {
    rest
  } else {
    Rest { ..rest, quiet_since: max(rest.quiet_since, last_output) }
  }
}

// Returns how far right the cursor has moved, if the keys just typed account for that.
fn Pacer.echo(self, from: Point?, look: Look, now: MonotonicTime) -> Int? {
  claim if result is some(columns) {
    from is some(start)
      and look.cursor is some(end)
      and end.row == start.row
      and end.column == start.column + columns
      and -@typing.left <= columns <= @typing.right
  }

  start = try from
  end = try look.cursor
  columns = end.column - start.column
  is_expected = now - @typing.at < answer_time and -@typing.left <= columns <= @typing.right
  if is_expected and columns != 0 and end.row == start.row and not look.is_updating {
    columns
  } else {
    none
  }
}

fn Pacer.settles_at(self, rest: Rest, look: Look) -> MonotonicTime {
  is_unprompted = @typing.is_answered and rest.since - @typing.at >= answer_time
  has_moved = look.cursor != look.insertion_point
  has_strayed = has_moved and (look.cursor is none or is_unprompted)
  is_parked = has_moved and look.cursor == Point { row: 0, column: 0 }

  // It's enough for the form to be quiet for the first, or to keep putting its cursor back for the
  // second.
  (quiet_time, steady_time) = if look.is_updating {
    (longest_doubt, longest_doubt)
  } else if has_strayed or look.is_wiped {
    (stall_time, longest_doubt)
  } else if is_parked {
    (@settle_time, longest_doubt)
  } else {
    (@settle_time, stall_time)
  }

  max(
    min(rest.quiet_since + max(quiet_time, @settle_time), rest.since + steady_time),
    rest.since + @settle_time,
  )
}

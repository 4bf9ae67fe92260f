// The terms that the pacer's claims use.
part of pacer

// How long a cursor may stay in one place before it has to be believed.
pub spec fn Pacer.patience(self) -> Duration { max(5s, @settle_time) }

// When the form last printed something, or none if the screen has settled since.
pub spec fn Pacer.last_output(self) -> MonotonicTime? {
  burst = @burst else return @rests.latest?.quiet_since
  max(burst.last, @rests.latest?.quiet_since else burst.last)
}

// Whether the cursor is still to be looked at, or its rest is being timed.
pub spec fn Pacer.is_watching(self, cursor: Point?) -> Bool {
  @burst is not none or (@rests.latest is some(rest) and rest.cursor == cursor)
}

// Whether the cursor is where it was, or has moved only as an echo or in step with the keys.
spec fn Pacer.is_kept_at(self, rest: Rest, look: Look, now: MonotonicTime) -> Bool {
  look.cursor == rest.cursor
    or @echo(rest.cursor, look, now) is not none
    or (rest.cause is :keys(_) and @is_where_keys_lead(look, now))
}

// Whether a key has been pressed, and there's no sign of a repaint that has stalled.
spec fn Pacer.is_plain_answer(self, look: Look) -> Bool {
  not @typing.is_answered and look.cursor is not none and not look.is_updating and not look.is_wiped
}

// Whether the cursor's rest may be timed from then. A move starts the wait again, unless it's an
// echo, has kept in step with the keys, or comes back to where the cursor has been most of the
// time.
spec fn Pacer.rests_since(self, since: MonotonicTime, look: Look, now: MonotonicTime) -> Bool {
  moved_at = @burst?.last else now
  since == moved_at
    or (@rests.latest is some(rest) and since == rest.since and @is_kept_at(rest, look, now))
    or any absence in @rests.absences {
      since == absence.rest.since
        and @is_kept_at(absence.rest, look, now)
        and absence.is_under_half(moved_at)
    }
}

// Whether a repaint with no cursor has added text since a rest.
spec fn Look.has_painted_since(self, rest: Rest) -> Bool {
  @cursor is none and @hidden_activity is :repainting(count) and count > rest.text_count
}

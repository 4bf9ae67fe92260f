// The terms that the claims about the bottom line use.
part of messages

// Whether it's a warning that the courier is still to be shown.
spec fn Message.is_owed(self) -> Bool { @posting.story.warning.size > 0 and not @is_read }

spec fn Message.is_pressing(self, view: View) -> Bool {
  @is_owed() and @posting.presence is :on_form and not @is_in(view)
}

// Whether this piece of a message has had its time on a line of this width.
spec fn Turn.is_over(self, message: Message, width: Int, now: MonotonicTime) -> Bool {
  @id == message.posting.id and @width == width and @ends <= now
}

spec fn Message.has_been_in_view(self, now: MonotonicTime) -> Bool {
  @in_view_since is some(since) and now - since >= 2500ms
}

// Whether this is what a look at the view may make of a message.
spec fn Message.is_watched(self, was: Message, view: View, now: MonotonicTime) -> Bool {
  @posting == was.posting
    and (if was.is_read { @is_read })
    and (if was.is_owed() { @is_owed() or was.has_been_in_view(now) })
    and if @is_owed() and @in_view_since is some(since) {
      @is_in(view) and (since == now or since == was.in_view_since)
    }
}

spec fn Messages.keeps_warnings_of(self, was: Messages) -> Bool {
  every message in was.queue {
    if message.is_owed() { @queue.has(message) }
  }
}

spec fn Messages.has_id(self, id: Int) -> Bool { @queue.any(message => message.posting.id == id) }

// Whether it has been erased, and another differs only in its numbers, with no command in between.
spec fn Message.is_replaced(self, postings: [Posting]) -> Bool {
  @posting.presence is :erased and any later in postings {
    later.appeared > @posting.appeared
      and later.last_command < @appeared
      and later.story.row == @posting.story.row
      and later.story.renumbers(@posting.story)
  }
}

spec fn owes(queue: [Message], text: Str) -> Bool {
  queue.any(
    message => message.is_owed()
      and message.posting.has_paused
      and message.posting.story.text == text
  )
}

// Whether the courier is still to be shown a message's words, if it's a warning that calls for
// that.
spec fn Messages.accounts_for(self, message: Message, postings: [Posting]) -> Bool {
  if message.is_owed() and message.posting.has_paused {
    owes(@queue, message.posting.story.text) or message.is_replaced(postings)
  }
}

// While any warning is owed and outside the view, the line belongs to a warning. While such a one
// is on the form, it belongs to such a one.
pub spec fn Messages.gives_warnings_the_line(self, viewer: Viewer) -> Bool {
  if viewer.handheld.rows < 2 { return @turn is none }
  (if @queue.any(message => message.is_owed() and not message.is_in(viewer.in_sight())) {
    @queue.any(
      message => message.posting.story.warning.size > 0 and message.posting.id == @turn?.id
    )
  })
    and if @queue.any(message => message.is_pressing(viewer.in_sight())) {
      @queue.any(
        message => message.is_pressing(viewer.in_sight()) and message.posting.id == @turn?.id
      )
    }
}

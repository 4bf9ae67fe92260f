// Squeezing and panning in one direction. A "line" here is a row or a column of the form, and
// `needed` says of each line whether it has something on it.
import ./grid { Span }

// Whether `lines` are in order, and leave out nothing between them that's needed.
pub spec fn is_faithful(lines: [Size], needed: [Bool]) -> Bool {
  (every line in lines { line < needed.size })
    and every at in 1..lines.size { skips_only_gaps(lines[at - 1], lines[at], needed) }
}

pub spec fn skips_only_gaps(from: Int, to: Int, needed: [Bool]) -> Bool {
  0 <= from < to < needed.size and every line in from + 1..to { not needed[line] }
}

// Returns the lines to show in place of `shown`, so that `focus` is among them. So is all of the
// first of `wishes` that there's room for.
pub fn follow(
  shown: [Size],
  needed: [Bool],
  room: Size,
  focus: Size,
  wishes: [Span],
) -> List<Size> {
  require room >= 1, focus < needed.size, needed[focus]
  claim result.has(focus) and result.size <= room and is_faithful(result, needed)
  claim if wishes.is_empty() and hold(shown, needed, room).has(focus) {
    result == hold(shown, needed, room)
  }

  // `at` and `wish` are positions in `kept`, and not lines of the form.
  kept = kept_lines(needed)
  at = kept.find(focus) else panic("the focus is needed")
  squeezed = wishes.map(span => Span {
    start: position_in(kept, span.start),
    end: position_in(kept, span.end),
  })

  wish = squeezed.first_where(span => span.has(at) and span.end - span.start <= room)
    else Span { start: at, end: at + 1 }

  still = hold(shown, needed, room)
  if kept[wish.start..wish.end].all(line => still.has(line)) { return still }
  window(kept, position_in(kept, start_of(shown)).clamp(wish.end - room, wish.start), room)
}

// Returns the view that starts where `shown` does. Gaps that are open stay open, since closing one
// would slide the text about.
pub fn hold(shown: [Size], needed: [Bool], room: Size) -> List<Size> {
  claim result.size <= room and is_faithful(result, needed)
  claim if is_faithful(shown, needed) and shown.size <= room { result.starts_with(shown) }
  claim if room > 0 and shown.first() is some(first) and first < needed.size {
    result.first() == first
  }

  var lines = List<Size>(), passed = 0
  for line in start_of(shown)..needed.size {
    invariant if is_faithful(shown, needed) {
      lines.starts_with(shown[..passed])
        and if passed < shown.size {
          lines.size == passed
            and line <= shown[passed]
            and (passed == 0 or shown[passed - 1] < line)
        }
    }

    if lines.size == room { break }
    was_shown = passed < shown.size and shown[passed] == line
    if was_shown { passed += 1 }
    if was_shown or needed[line] { lines.push(line) }
  }

  lines
}

// Returns the view that's `steps` lines further on, or as far as the form goes.
pub fn pan(shown: [Size], needed: [Bool], room: Size, steps: Int) -> List<Size> {
  claim result.size <= room and is_faithful(result, needed)

  kept = kept_lines(needed)
  window(kept, position_in(kept, start_of(shown)) + steps, room)
}

fn start_of(shown: [Size]) -> Size { shown.first() else 0 }

fn position_in(kept: [Size], line: Size) -> Size { kept.count(each => each < line) }

fn window(kept: [Size], first: Int, room: Size) -> List<Size> {
  start = first.clamp(0, max(kept.size - room, 0))
  copy kept[start..min(start + room, kept.size)]
}

fn kept_lines(needed: [Bool]) -> List<Size> {
  claim is_faithful(result, needed)
  claim every line in 0..needed.size {
    if needed[line] { result.has(line) }
  }

  var lines = List<Size>()
  for line, is_needed in needed {
    if is_needed { lines.push(line) }
  }

  lines
}

// While the focus is in view, and nothing has appeared in a gap, no line on the handheld moves.
pub proof fn pans_only_when_needed(shown: [Size], needed: [Bool], room: Size, focus: Size) {
  require is_faithful(shown, needed), shown.size <= room, shown.has(focus), needed[focus]
  claim follow(shown, needed, room, focus, []).starts_with(shown)
}

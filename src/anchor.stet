// Keeping the courier's place in the list when the form changes.
import ./entries { Entry }
import ./grid { Point }
import ./story { letters_in }

// Where an entry is in the new list, or if it has gone, where the next one is.
pub type Landing = same(Size) | next(Size)

pub fn follow(was: [Entry], anchor: Size, now: [Entry]) -> Landing {
  pairs = pair_up(was, now)
  if pairs[anchor] is some(same) { return :same(same) }

  // Both lists end with the same entry, so there's always one after it.
  end = pairs[anchor..].filter_map(each => each).first() else panic("the lists end alike")
  start = pairs[..anchor].filter_map(each => each).last().map(before => before + 1) else 0
  place = was[anchor].place else return :next(end)

  // Something new may have come in its place, or just after it.
  for at in start..end {
    if now[at].place is some(other) and other.row < place.row { continue }
    return :next(at)
  }

  :next(end)
}

// Returns each old entry's position in the new list. It may have moved, as when the form scrolls.
fn pair_up(was: [Entry], now: [Entry]) -> List<Size?> {
  var pairs = List<Size?>(), is_paired = List.filled(now.size, false)
  pairs.grow_to(was.size, none)
  for likeness in Likeness.all {
    var waiting = Map<Key, List<Size>>()
    for at, entry in reverse now {
      if not is_paired[at] and key_of(entry, likeness) is some(key) {
        waiting.get_or_insert(key, []).push(at)
      }
    }

    for at, entry in was {
      if pairs[at] is not none { continue }
      key = key_of(entry, likeness) else continue
      edit alike = waiting.get(key) else continue
      found = alike.pop() else continue
      pairs[at] = found
      is_paired[found] = true
    }
  }

  pairs
}

// The surest comes first.
type Likeness = same_place | same_text | same_label

data Key { words: Text, place: Point? = none }

fn key_of(entry: Entry, likeness: Likeness) -> Key? {
  match likeness {
    // A clock or a counter changes only its numbers.
    :same_place => Key { words: entry.label else letters_in(entry.text), place: try entry.place }
    :same_text => Key { words: entry.text }
    :same_label => Key { words: try entry.label }
  }
}

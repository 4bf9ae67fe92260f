// Finding tick boxes, such as "[x] Wet" and "( ) Fair", and the words that belong to them.
import unicode
import ./field { brackets_in }
import ./grid { Cell, Span, text_of }
import ./phrases { blank_out }

pub data TickBox { columns: Span, words: Span }

// Returns the box at the cursor, if it's named by its own words. In a row such as
// "Dented [ ] Wet [ ]", the last box shows that the names are on the left.
pub fn tick_box_at(row: [Cell], cursor: Size) -> TickBox? {
  claim if result is some(box) {
    box.columns.has(cursor)
      and is_box_at(row, box.columns.start)
      and box.columns.end == box.columns.start + 3
      and are_words_of(row, box.columns, box.words)
  }

  boxes = boxes_in(row)
  columns = try boxes.first_where(box => box.has(cursor))
  if words_after(row, boxes[boxes.size - 1]) is none { return none }
  TickBox { columns, words: try words_after(row, columns) }
}

// The words begin one space after the box, and don't go on past a gap, a border or another box.
pub spec fn are_words_of(row: [Cell], box: Span, words: Span) -> Bool {
  box.end + 1 == words.start
    and words.start < words.end <= row.size
    and every at in words.start + 1..words.end {
      not is_box_at(row, at)
        and not row[at].is_border()
        and (row[at].char != ' ' or row[at - 1].char != ' ')
    }
}

pub spec fn is_box_at(row: [Cell], at: Int) -> Bool {
  0 <= at < row.size - 2
    and row[at + 1].char is ' ' | 'x' | 'X' | '*'
    and ((row[at].char == '[' and row[at + 2].char == ']')
      or (row[at].char == '(' and row[at + 2].char == ')'))
}

// Blanks out each box, and its words.
pub fn without_tick_boxes(row: [Cell]) -> List<Cell> {
  var rest = copy row
  for box in boxes_in(row) {
    blank_out(edit rest, Span { ..box, end: words_after(row, box)?.end else box.end })
  }

  rest
}

// The (x) in "[see (x) marks]" is only part of a value.
pub fn boxes_in(row: [Cell]) -> List<Span> {
  claim every box in result { is_box_at(row, box.start) and box.end == box.start + 3 }

  values = brackets_in(row)
  var boxes = List<Span>()
  for start in 0..row.size {
    if starts_box(row[start..]) and not values.any(value => value.start < start < value.end) {
      boxes.push(Span { start, end: start + 3 })
    }
  }

  boxes
}

fn starts_box(cells: [Cell]) -> Bool {
  [left, tick, right, ..] = cells else return false
  (left.char, right.char) is ('[', ']') | ('(', ')') and tick.char is ' ' | 'x' | 'X' | '*'
}

fn words_after(row: [Cell], box: Span) -> Span? {
  claim if result is some(words) { are_words_of(row, box, words) }

  [space, first, ..] = row[box.end..] else return none
  if space.char != ' ' or not (unicode.is_letter(first.char) or first.is_digit()) { return none }

  var words = Span { start: box.end + 1, end: box.end + 2 }
  for at in words.end..row.size {
    is_gap = row[at].char == ' ' and row[at - 1].char == ' '
    if is_gap or row[at].is_border() or starts_box(row[at..]) { break }

    // An empty field at the end, as in "Other [   ]" or "Other ___", is left off.
    if row[at].is_text() and row[at].char != '[' { words.end = at + 1 }
  }

  // The colon of "Weight: [12  ]" ends its text, whatever has been typed after it.
  text = text_of(words.of(row))
  if asks(text) or asks(text.cut('[').0.trim_end()) { none } else { words }
}

fn asks(text: Str) -> Bool { text.char_list().last() is some(':' | '?' | '：' | '？') }

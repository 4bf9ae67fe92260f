// Finding tick boxes, such as "[x] Wet" and "( ) Fair", and the words that belong to them.
import ./field { brackets_in }
import ./grid { Cell, Span }
import ./phrases { blank_out, starts_number }
import ./prompts { box_prompt_in, ends_box_prompt }

pub data TickBox { columns: Span, words: Span }

// Returns the box at the cursor, if it's named by its own words. In a row such as
// "Dented [ ] Wet [ ]", the last box shows that the names are on the left.
pub fn tick_box_at(row: [Cell], cursor: Size) -> TickBox? {
  claim if result is some(box) {
    box.columns.has(cursor)
      and is_box_at(row, box.columns.start)
      and box.columns.end == box.columns.start + 3
      and are_words_of(row, box.columns, box.words)
  }

  boxes = boxes_in(row)
  columns = try boxes.first_where(box => box.has(cursor))
  if words_of(row, boxes, boxes[boxes.size - 1]) is none { return none }
  TickBox { columns, words: try words_of(row, boxes, columns) }
}

// Returns the words of a row's last box if they end in a colon, and so label a field too.
pub fn last_box_prompt(row: [Cell]) -> Span? {
  claim if result is some(words) {
    any box: Span {
      is_box_at(row, box.end - 3) and are_words_of(row, box, words)
    }
  }

  boxes = boxes_in(row)
  words = try words_of(row, boxes, try boxes.last())
  if row[words.end - 1].is_colon() { words } else { none }
}

// The words begin at most one space after the box, and don't go on past a gap, a border or another
// box.
pub spec fn are_words_of(row: [Cell], box: Span, words: Span) -> Bool {
  (words.start == box.end or (words.start == box.end + 1 and row.get(box.end)?.char == ' '))
    and words.start < words.end <= row.size
    and every at in words.start + 1..words.end {
      not is_box_at(row, at)
        and not row[at].is_border()
        and (row[at].char != ' ' or row[at - 1].char != ' ')
    }
}

pub spec fn is_box_at(row: [Cell], at: Int) -> Bool {
  0 <= at < row.size - 2
    and row[at + 1].char is ' ' | 'x' | 'X' | '*'
    and ((row[at].char == '[' and row[at + 2].char == ']')
      or (row[at].char == '(' and row[at + 2].char == ')'))
}

// Blanks out each box, and its words.
pub fn without_tick_boxes(row: [Cell]) -> List<Cell> {
  var rest = copy row
  boxes = boxes_in(row)
  for box in boxes {
    blank_out(edit rest, Span { ..box, end: words_of(row, boxes, box)?.end else box.end })
  }

  rest
}

// The (x) in "[see (x) marks]" is only part of a value.
pub fn boxes_in(row: [Cell]) -> List<Span> {
  claim every box in result { is_box_at(row, box.start) and box.end == box.start + 3 }

  values = brackets_in(row)
  var boxes = List<Span>()
  for start in 0..row.size {
    if starts_box(row[start..]) and not values.any(value => value.start < start < value.end) {
      boxes.push(Span { start, end: start + 3 })
    }
  }

  boxes
}

fn starts_box(cells: [Cell]) -> Bool {
  [left, tick, right, ..] = cells else return false
  (left.char, right.char) is ('[', ']') | ('(', ')') and tick.char is ' ' | 'x' | 'X' | '*'
}

// Returns the words that belong to one of a row's boxes. A prompt is another field's, unless it's
// the last answer, as in "[ ] Wet  [ ] Other: ____".
fn words_of(row: [Cell], boxes: [Span], box: Span) -> Span? {
  claim if result is some(words) { are_words_of(row, box, words) }

  text = try text_after(row, box)
  prompt = box_prompt_in(row, text) else return text
  is_last_answer =
    box == boxes.last() and row[prompt.end - 1].is_colon() and has_names_on_right(row, boxes)
  if is_last_answer { prompt } else { none }
}

// Whether the first box has words, and nothing before it that could be its name instead.
fn has_names_on_right(row: [Cell], boxes: [Span]) -> Bool {
  text = text_after(row, boxes[0]) else return false
  has_words = box_prompt_in(row, text) is none
  before = row[..boxes[0].start].last_where(cell => cell.is_text())
    else return has_words or boxes.size == 1
  has_words and ends_box_prompt(before)
}

fn text_after(row: [Cell], box: Span) -> Span? {
  claim if result is some(text) { are_words_of(row, box, text) }

  start = if row.get(box.end)?.char == ' ' { box.end + 1 } else { box.end }
  if not starts_words(row[start..]) { return none }

  var text = Span { start, end: start + 1 }
  for at in text.end..row.size {
    is_gap = row[at].char == ' ' and row[at - 1].char == ' '
    if is_gap or row[at].is_border() or starts_box(row[at..]) { break }

    // An empty field at the end, as in "Other [   ]" or "Other ___", is left off.
    if row[at].is_text() and row[at].char != '[' { text.end = at + 1 }
  }

  text
}

fn starts_words(cells: [Cell]) -> Bool {
  cells.first() is some(first) and (first.is_alphanumeric() or starts_number(cells))
}

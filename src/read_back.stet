// The list that the courier reads before signing, cut into lines that fit the handheld.
import extra/tui
import ./anchor
import ./entries { Entry }
import ./grid { Cell, Span, cells_of }
import ./picture { Handheld, Picture }
import ./strip { Strip, page_at }

// Some of an entry's cells.
data Line { entry: Size, cells: Span }

// A problem is an empty field, or a warning that's on the form.
pub type Motion =
  | line_up
  | line_down
  | page_up
  | page_down
  | first_page
  | last_page
  | previous_problem
  | next_problem

pub type ReadBack {
  entries: List<Entry>,
  handheld: Handheld,
  lines: List<Line>,
  top: Size = 0,  // The first line that shows.
}

pub fn ReadBack.new(listed: [Entry], handheld: Handheld) -> ReadBack {
  entries = listed + [Entry { text: "(end)" }]
  ReadBack { entries, handheld, lines: lines_of(entries, handheld.room().columns) }
}

fn lines_of(entries: [Entry], width: Size) -> List<Line> {
  var lines = List<Line>()
  for at, entry in entries {
    for cells in pieces_of(cells_of(entry.text), width) { lines.push(Line { entry: at, cells }) }
  }

  lines
}

fn pieces_of(cells: [Cell], width: Size) -> List<Span> {
  var pieces = List<Span>(), start = 0
  while start < cells.size {
    piece = page_at(cells, start, width)
    pieces.push(piece)
    start = piece.end
  }

  pieces
}

pub fn ReadBack.move(edit self, motion: Motion) {
  rows = @handheld.room().rows
  last_page = max(@lines.size - rows, 0)

  // The list may already be past its last screenful, and going down mustn't take it back.
  lowest = max(last_page, @top)
  @top = match motion {
    :line_up => max(@top - 1, 0)
    :line_down => min(@top + 1, lowest)
    :page_up => max(@top - rows, 0)
    :page_down => min(@top + rows, lowest)
    :first_page => 0
    :last_page => last_page
    :previous_problem => @problems().last_where(line => line < @top) else @top
    :next_problem => @problems().first_where(line => line > @top) else @top
  }
}

// Returns the first line of each.
fn ReadBack.problems(self) -> List<Size> {
  Span { start: 0, end: @lines.size }.places().filter(at => {
    Line { entry, cells } = @lines[at]
    cells.start == 0 and (@entries[entry].is_empty or @entries[entry].is_warning)
  })
}

// Takes the entries that there are now. The one on the first line stays there.
pub fn ReadBack.update(edit self, listed: [Entry]) {
  var next = ReadBack.new(listed, @handheld)
  entry = @lines[@top].entry
  next.top = match anchor.follow(@entries, entry, next.entries) {
    :same(at) => min(next.start_of(at) + (@top - @start_of(entry)), next.start_of(at + 1) - 1)
    :next(at) => next.start_of(at)
  }

  self = next
}

// Returns how many lines come before an entry.
fn ReadBack.start_of(self, entry: Size) -> Size {
  @lines.partition_point(line => line.entry < entry)
}

// The first line still has the same words.
pub fn ReadBack.resize(edit self, handheld: Handheld) {
  first = @lines[@top]
  lines = lines_of(@entries, handheld.room().columns)
  top = lines.find_last_where(
    line => line.entry == first.entry and line.cells.start <= first.cells.start
  ) else panic("every entry has a line")
  self = ReadBack { entries: @entries, handheld, lines, top }
}

pub fn ReadBack.picture(self, bottom: Strip?) -> Picture {
  body = @lines[@top..].first_items(@handheld.room().rows)
    .map(line => Strip.of(cells_of(@entries[line.entry].text), line.cells.start, line.cells.end))

  Picture { handheld: @handheld, top: @top_line(), map: [], body, bottom, cursor: none }
}

fn ReadBack.top_line(self) -> Strip {
  empty = @entries.count(entry => entry.is_empty)
  warnings = @entries.count(entry => entry.is_warning)
  title = cells_of("Empty {empty}, warnings {warnings}")
  Strip.styled(title, 0, min(title.size, @handheld.room().columns), tui.Style { bold: true })
}

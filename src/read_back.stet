// The list that the courier reads before signing, cut into lines that fit the handheld.
import extra/tui
import ./anchor
import ./entries { Entry }
import ./grid { Cell, Span, cells_of }
import ./picture { Handheld, Picture }
import ./strip { Strip, page_at }

// Some of an entry's cells.
data Line { entry: Size, cells: Span }

// A problem is an empty field, or a warning that's on the form.
pub type Motion =
  | line_up
  | line_down
  | page_up
  | page_down
  | first_page
  | last_page
  | previous_problem
  | next_problem

pub type ReadBack {
  entries: List<Entry>,
  pub readonly handheld: Handheld,
  lines: List<Line>,
  top: Size = 0,  // The first line that shows.
}
  claim every at, entry in @entries { has_all_of(@lines, at, cells_of(entry.text)) }
  claim every line in @lines { line.cells.end - line.cells.start <= @handheld.columns - 2 }

// Whether all of an entry's cells but its spaces are on some line.
spec fn has_all_of(lines: [Line], entry: Int, cells: [Cell]) -> Bool {
  every at, cell in cells {
    cell.char == ' ' or lines.any(line => line.entry == entry and line.cells.has(at))
  }
}

pub fn ReadBack.new(listed: [Entry], handheld: Handheld) -> ReadBack {
  claim listed.is_prefix_of(result.entries) and result.top == 0

  entries = listed + [Entry { text: "(end)" }]
  ReadBack { entries, handheld, lines: lines_of(entries, handheld.room().columns) }
}

fn lines_of(entries: [Entry], width: Size) -> List<Line> {
  claim every at, entry in entries { has_all_of(result, at, cells_of(entry.text)) }
  claim every line in result { line.cells.end - line.cells.start <= width }

  var lines = List<Line>()
  for at, entry in entries {
    lines.append(pieces_of(cells_of(entry.text), width).map(cells => Line { entry: at, cells }))
  }

  lines
}

fn pieces_of(cells: [Cell], width: Size) -> List<Span> {
  claim every at, cell in cells { cell.char == ' ' or result.any(piece => piece.has(at)) }
  claim every piece in result { piece.end - piece.start <= width }

  var pieces = List<Span>(), start = 0
  while start < cells.size {
    piece = page_at(cells, start, width)
    pieces.push(piece)
    start = piece.end
  }

  pieces
}

pub fn ReadBack.move(edit self, motion: Motion) {
  claim @entries == old @entries and @lines == old @lines

  // Going down passes over no line, and stops only once the last one shows.
  spec shown = (old @handheld).room().rows
  claim if motion is :line_down | :page_down {
    if old @top + shown < @lines.size {
      old @top < @top <= old @top + shown
    } else {
      @top == old @top
    }
  }

  rows = @handheld.room().rows
  last_page = max(@lines.size - rows, 0)

  // The list may already be past its last screenful, and going down mustn't take it back.
  lowest = max(last_page, @top)
  @top = match motion {
    :line_up => max(@top - 1, 0)
    :line_down => min(@top + 1, lowest)
    :page_up => max(@top - rows, 0)
    :page_down => min(@top + rows, lowest)
    :first_page => 0
    :last_page => last_page
    :previous_problem => @problems().last_where(line => line < @top) else @top
    :next_problem => @problems().first_where(line => line > @top) else @top
  }
}

// Returns the first line of each.
fn ReadBack.problems(self) -> List<Size> {
  Span { start: 0, end: @lines.size }.places().filter(at => {
    Line { entry, cells } = @lines[at]
    cells.start == 0 and (@entries[entry].is_empty or @entries[entry].is_warning)
  })
}

// Takes the entries that there are now. The one on the first line stays there.
pub fn ReadBack.update(edit self, listed: [Entry]) {
  var next = ReadBack.new(listed, @handheld)
  entry = @lines[@top].entry
  next.top = match anchor.follow(@entries, entry, next.entries) {
    :same(at) => min(next.start_of(at) + (@top - @start_of(entry)), next.start_of(at + 1) - 1)
    :next(at) => next.start_of(at)
  }

  self = next
}

// Returns how many lines come before an entry.
fn ReadBack.start_of(self, entry: Size) -> Size {
  @lines.partition_point(line => line.entry < entry)
}

// The first line still has the same words.
pub fn ReadBack.resize(edit self, handheld: Handheld) {
  first = @lines[@top]
  lines = lines_of(@entries, handheld.room().columns)
  top = lines.find_last_where(
    line => line.entry == first.entry and line.cells.start <= first.cells.start
  ) else panic("every entry has a line")
  self = ReadBack { entries: @entries, handheld, lines, top }
}

pub fn ReadBack.picture(self, bottom: Strip?) -> Picture {
  claim result.handheld == @handheld
  claim result.cursor is none and result.map.is_empty() and identical(result.bottom, bottom)

  // It has as many lines as fit, each with its entry's cells and the marks that they call for.
  claim result.body.size == min(@lines.size - @top, @handheld.room().rows)
  claim every at, strip in result.body {
    line = @lines[@top + at]
    cells = cells_of(@entries[line.entry].text)
    strip.cells == line.cells.of(cells)
      and strip.has_marks_for(cells, line.cells.start, line.cells.end)
  }

  body = @lines[@top..].first_items(@handheld.room().rows)
    .map(line => Strip.of(cells_of(@entries[line.entry].text), line.cells.start, line.cells.end))

  Picture { handheld: @handheld, top: @top_line(), map: [], body, bottom, cursor: none }
}

fn ReadBack.top_line(self) -> Strip {
  empty = @entries.count(entry => entry.is_empty)
  warnings = @entries.count(entry => entry.is_warning)
  title = cells_of("Empty {empty}, warnings {warnings}")
  Strip.styled(title, 0, min(title.size, @handheld.room().columns), tui.Style { bold: true })
}

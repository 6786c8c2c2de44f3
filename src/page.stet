// The notes as rows on a screen. Every position is a byte offset into the whole text, so only the
// lines that are in sight are ever read.
import ./passage
import ./typeset { Cell }

// One line, without its line break.
pub data Line { start: Size, text: Text }

// The cursor is on the last row of its line that starts at or before it. A cell's own start counts
// from the start of the line.
pub data Row { start: Size, cells: List<Cell> }

pub data Page { text: Text, cursor: Size, columns: Size }

// Where a row is, among the rows of its line.
type Place { line: Line, rows: List<Row>, index: Size }

pub fn Line.end(self) -> Size { @start + @text.size }

pub spec fn Line.is_in(self, notes: [u8]) -> Bool {
  @start + @text.size <= notes.size and notes[@start..@start + @text.size] == @text
}

pub fn line_at(notes: Str, offset: Size) -> Line {
  claim result.is_in(notes)

  start = if notes.bytes[..offset].find_last('\n') is some(at) { at + 1 } else { 0 }
  (text, rest) = notes[start..].cut('\n')
  Line { start, text: if rest is none { text } else { text.trim_suffix("\r") } }
}

pub fn Page.line_after(self, line: Line) -> Line? {
  line_at(@text, line.end() + (try @text[line.end()..].find('\n')) + 1)
}

// Returns the cursor's offset in this line, if it's there.
pub fn Page.cursor_in(self, line: Line) -> Size? {
  if line.start <= @cursor <= line.end() { @cursor - line.start } else { none }
}

pub fn Page.rows_of(self, line: Line) -> List<Row> {
  cells = typeset.cells(line.text, passage.find_all(line.text), @cursor_in(line))
  typeset.wrapped(cells, @columns).map(row => {
    Row { start: line.start + (row.first()?.start else 0), cells: row }
  })
}

// Returns the index of the row that holds an offset.
pub fn row_index(rows: [Row], offset: Size) -> Size {
  rows.find_last_where(row => row.start <= offset) else 0
}

pub fn Row.column_of(self, line: Line, offset: Size) -> Size {
  @cells.sum(cell => if line.start + cell.start < offset { cell.width } else { 0 })
}

pub fn Page.cursor_column(self) -> Size {
  place = @place_of(@cursor)
  place.rows[place.index].column_of(place.line, @cursor)
}

// Returns the offset nearest to `column`, this many rows below the cursor. It stops at the first or
// the last row.
pub fn Page.offset_below(self, distance: Int, column: Size) -> Size {
  place = @moved(@place_of(@cursor), distance)
  cells = place.rows[place.index].cells
  var width = 0
  for cell in cells {
    width += cell.width
    if width > column { return place.line.start + cell.start }
  }

  // The end of a row that wraps is the start of the next one, so stay before its last cell.
  is_last = place.index == place.rows.size - 1
  if is_last { place.line.end() } else { place.line.start + cells[cells.size - 1].start }
}

// Returns the start of the row nearest to `top` from which `height` rows include the cursor's.
pub fn Page.scrolled(self, top: Size, height: Size) -> Size {
  place = @place_of(@cursor)
  highest = @moved(place, min(1 - height, 0))
  @place_of(top.clamp(highest.start(), place.start())).start()
}

fn Place.start(self) -> Size { @rows[@index].start }

fn Page.place_of(self, offset: Size) -> Place {
  line = line_at(@text, offset)
  rows = @rows_of(line)
  Place { line, index: row_index(rows, offset), rows }
}

fn Page.moved(self, from: Place, distance: Int) -> Place {
  var line = from.line, rows = from.rows, index = from.index + distance
  while index < 0 and line.start > 0 {
    line = line_at(@text, line.start - 1)
    rows = @rows_of(line)
    index += rows.size
  }

  while index >= rows.size and @line_after(line) is some(next) {
    index -= rows.size
    line = next
    rows = @rows_of(line)
  }

  Place { line, index: index.clamp(0, rows.size - 1), rows }
}

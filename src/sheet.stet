// Draws the notes.
import extra/tui { Frame, Style }
import ./page { Line, Page, Row }
import ./typeset { Ink }

// Fills the frame with the rows from `top` on.
pub fn draw(edit frame: Frame, shown: Page, top: Size) {
  var next: Line? = shown.line_at(top), y = 0
  while y < frame.rows and next is some(line) {
    rows = shown.rows_of(line)
    y -= page.row_index(rows, top)
    for at, row in rows { draw_row(edit frame, y + at, row) }
    if shown.cursor_in(line) is not none {
      at = page.row_index(rows, shown.cursor)
      frame.cursor = (rows[at].column_of(line, shown.cursor), y + at)
    }

    y += rows.size
    next = shown.line_after(line)
  }
}

fn draw_row(edit frame: Frame, y: Int, row: Row) {
  var x = 0
  for cell in row.cells {
    frame.put(x, y, cell.text, style_of(cell.ink))
    x += cell.width
  }
}

table style_of(ink: Ink) -> Style {
  :prose      => Style {}
  :formula    => Style { color: :cyan }
  :multiplier => Style { bold: true }
  :arrow      => Style { bold: true }
  :quiet      => Style { color: :cyan, dim: true }
}

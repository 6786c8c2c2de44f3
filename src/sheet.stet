// Draws the notes, and the margin beside them.
import unicode
import extra/tui { Frame, Style }
import ./formula
import ./memo { Memo, Reviewed }
import ./page { Line, Page, Row }
import ./remark { Remark, Tone }
import ./typeset { Ink }

const margin_columns = 26
const rule_style = Style { dim: true }
const culprit_style = Style { color: :red, bold: true, underline: true }

// How much of the screen's width is left for the notes.
pub fn text_columns(columns: Size) -> Size { columns - min(margin_columns, columns / 3) }

// Fills the frame with the rows from `top` on.
pub fn draw(edit frame: Frame, shown: Page, top: Size, edit memo: Memo) {
  for y in 0..frame.rows { frame.put(shown.columns, y, "│", rule_style) }

  var next: Line? = page.line_at(shown.text, top), y = 0
  while y < frame.rows and next is some(line) {
    rows = shown.rows_of(line)
    y -= page.row_index(rows, top)
    draw_line(edit frame, y, shown, line, rows, memo.review(line.text))
    y += rows.size
    next = shown.line_after(line)
  }
}

pub table tone_style(tone: Tone) -> Style {
  :balanced             => Style { color: :green }
  :offer                => Style { color: :yellow }
  :several              => Style { color: :magenta }
  :wrong or :unreadable => Style { color: :red }
}

// A remark goes beside the row on which its reaction starts.
fn draw_line(edit frame: Frame, y: Int, shown: Page, line: Line, rows: [Row], reviews: [Reviewed]) {
  var remarks = List.filled(rows.size, List<Remark>()), culprits = Set<Size>()
  for review in reviews {
    for span in review.remark.culprits {
      for offset in span.start..span.end { culprits.add(offset) }
    }

    remarks[page.row_index(rows, line.start + review.passage.span.start)].push(review.remark)
  }

  for at, row in rows {
    draw_row(edit frame, y + at, row, culprits)
    draw_margin(edit frame, shown.columns + 2, y + at, remarks[at])
  }

  if shown.cursor_in(line) is not none {
    at = page.row_index(rows, shown.cursor)
    frame.cursor = (rows[at].column_of(line, shown.cursor), y + at)
  }
}

fn draw_row(edit frame: Frame, y: Int, row: Row, culprits: Set<Size>) {
  var x = 0
  for cell in row.cells {
    style = if culprits.has(cell.start) { culprit_style } else { ink_style(cell.ink) }
    frame.put(x, y, cell.text, style)
    x += cell.width
  }
}

// Reactions that start on the same row share its margin equally.
fn draw_margin(edit frame: Frame, x: Int, y: Int, remarks: [Remark]) {
  for at, said in remarks {
    share = max((frame.columns - x + 1) / remarks.size, 2)
    frame.put(x + at * share, y, fitted(said, share - 1), tone_style(said.tone))
  }
}

// An offer is never cut inside a number, since 12… would pass for 12.
fn fitted(said: Remark, columns: Size) -> Text {
  whole = "{said.tone.sign} {said.brief}"
  text = unicode.truncate(whole, columns)
  if text == whole or not said.is_offer { return text }
  kept = text.trim_suffix("…")
  if whole[kept.size].is_digit() { "{kept.trim_end_chars(formula.digits)}…" } else { text }
}

table ink_style(ink: Ink) -> Style {
  :prose                => Style {}
  :formula              => Style { color: :cyan }
  :multiplier or :arrow => Style { bold: true }
  :quiet                => Style { color: :cyan, dim: true }
}

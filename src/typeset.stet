// Turns a line as it was typed into the cells that show it, and wraps those into rows.
import unicode
import extra/tui
import ./formula { Formula, Piece }
import ./passage { Passage }
import ./prose { Mention }
import ./words { Span }

// What a cell is a part of, which decides its color.
pub type Ink = prose | formula | multiplier | arrow | quiet

// One character as it's seen. It stands for the line's bytes from `start` to the next cell's.
pub data Cell { start: Size, text: Text, width: Size, ink: Ink }

// A part of a line that's shown in a special way. Unless its role says otherwise, it's as typed.
type Mark { span: Span, ink: Ink, role: formula.Role = :plain, symbol: Char? = none }

const tab_width = 4
const lowered_digits = "₀₁₂₃₄₅₆₇₈₉".char_list()
const raised_digits = "⁰¹²³⁴⁵⁶⁷⁸⁹".char_list()

pub fn formula_text(parsed: Formula) -> Text {
  parsed.pieces.filter(piece => piece.role is not :caret).map(piece_text).join("")
}

// Lists a line's formulas, both in its reactions and in the prose around them.
pub fn mentions(line: Str, passages: [Passage]) -> List<Mention> {
  var found = List<Mention>(), start: Size = 0
  for passage in passages {
    :reaction(reaction) = passage.reading else continue
    found.append(prose.mentions(line, Span { start, end: passage.span.start }))
    for term in reaction.terms {
      found.push(Mention { start: term.prefix.end, formula: term.formula })
    }

    start = passage.span.end
  }

  found + prose.mentions(line, Span { start, end: line.size })
}

// A caret is hidden and an arrow is one cell, except where the cursor needs to get at them.
pub fn cells(line: Str, passages: [Passage], cursor: Size?) -> List<Cell> {
  var marks = passages.flat_map(passage => passage_marks(passage, cursor))
  for mention in mentions(line, passages) { marks.append(formula_marks(mention, cursor)) }
  marks.sort_by_int(mark => mark.span.start)

  var shown = List<Cell>(), start: Size = 0
  for mark in marks {
    add_cells(edit shown, line, Mark { span: Span { start, end: mark.span.start }, ink: :prose })
    add_cells(edit shown, line, mark)
    start = mark.span.end
  }

  add_cells(edit shown, line, Mark { span: Span { start, end: line.size }, ink: :prose })
  shown
}

// Breaks after a space where it can. Each row leaves its last column for the cursor.
pub fn wrapped(take shown: List<Cell>, columns: Size) -> List<List<Cell>> {
  var rows = List<List<Cell>>(), row = List<Cell>(), width = 0
  for cell in take shown {
    while width + cell.width >= columns and not row.is_empty() {
      last_space = row.find_last_where(earlier => earlier.text.is_blank())
      carried = row.split_off(if last_space is some(at) { at + 1 } else { row.size })
      rows.push(replace(edit row, carried))
      width = row.sum(earlier => earlier.width)
    }

    width += cell.width
    row.push(cell)
  }

  rows.push(row)
  rows
}

fn passage_marks(passage: Passage, cursor: Size?) -> List<Mark> {
  :reaction(reaction) = passage.reading else return []
  var marks = reaction.terms.map(term => Mark { span: term.prefix, ink: :multiplier })
  marks.retain(mark => mark.span.start < mark.span.end)
  for token in passage.tokens {
    :arrow(symbol) = token.kind else continue
    is_entered = cursor is some(at) and token.span.start < at < token.span.end
    marks.push(Mark {
      span: token.span,
      ink: :arrow,
      symbol: if is_entered { none } else { symbol },
    })
  }

  marks
}

fn formula_marks(mention: Mention, cursor: Size?) -> List<Mark> {
  is_touched = cursor is some(at) and mention.span().touches(at)
  mention.pieces().map(((span, piece)) => {
    ink: Ink = if piece.role is :caret | :state { :quiet } else { :formula }
    Mark { span, ink, role: if is_touched and ink is :quiet { :plain } else { piece.role } }
  })
}

fn add_cells(edit shown: List<Cell>, line: Str, mark: Mark) {
  if mark.role is :caret { return }
  var start = mark.span.start
  if mark.symbol is some(symbol) {
    return shown.push(Cell { start, text: "{symbol}", width: 1, ink: mark.ink })
  }

  for typed in unicode.graphemes(mark.span.text(line)) {
    text = if typed == "\t" { " ".repeat(tab_width) } else { styled(typed, mark.role) }
    shown.push(Cell { start, width: tui.display_width(text), text, ink: mark.ink })
    start += typed.size
  }
}

fn piece_text(piece: Piece) -> Text { styled(piece.text, piece.role) }

fn styled(typed: Str, role: formula.Role) -> Text {
  match role {
    :subscript => typed.bytes.map(digit => "{lowered_digits[digit - '0']}").join("")
    :superscript => typed.bytes.map(c => "{raised(c)}").join("")
    :dot => "·"
    :symbol | :caret | :state | :plain => typed
  }
}

fn raised(c: u8) -> Char {
  match c {
    '+' => '⁺'
    '-' => '⁻'
    else => raised_digits[c - '0']
  }
}

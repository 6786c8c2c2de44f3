// The panel below the notes, which has the details of the reaction or the formula at the cursor.
import big
import unicode
import extra/tui { Run, Style }
import ./memo { Memo, Reviewed }
import ./prose { Mention }
import ./reaction { Reaction }
import ./remark
import ./sheet
import ./typeset

type Rows = List<List<Run>>

const label_style = Style { dim: true }
const label_columns = 8
const hint = "Type formulas as H2O, Ca(OH)2 or SO4^2-, and a reaction as H2 + O2 -> H2O."

pub fn rows(line: Str, edit remembered: Memo, cursor: Size, columns: Size) -> Rows {
  if memo.nearest(remembered.review(line), cursor) is some(review) {
    return review_rows(review, remembered.completions(line, review), columns)
  }

  mention = typeset.mentions(line, []).first_where(each_one => each_one.span().touches(cursor))
    else return paragraph(hint, label_style, columns)
  paragraph(contents(mention), Style {}, columns)
}

fn contents(mention: Mention) -> Text {
  amounts = mention.formula.amounts.map((quantity, amount) => match quantity {
    :element(symbol) => "{amount} {symbol}"
    :charge => "charge {signed(amount)}"
  })

  "{typeset.formula_text(mention.formula)}: {amounts.join(", ")}"
}

// The verdict comes first and the counts next, so that they're the last to be cut off.
fn review_rows(review: Reviewed, completions: [Text], columns: Size) -> Rows {
  said = review.remark
  var shown =
    paragraph(said.details[0], Style { ..sheet.tone_style(said.tone), bold: true }, columns)
  if review.passage.reading is :reaction(reaction) { shown.append(count_table(reaction, columns)) }
  for text in completions {
    shown.append(paragraph(text, sheet.tone_style(:offer), columns))
  }

  for detail in said.details[1..] { shown.append(paragraph(detail, Style {}, columns)) }
  shown
}

// Counts the sides as they're written, with a column for each quantity and a row for each side. A
// table that's too wide goes on below.
fn count_table(reaction: Reaction, columns: Size) -> Rows {
  written = reaction.written()
  labels: List<Text> = if reaction.arrows.size == 1 {
    ["", "left", "right"]
  } else {
    List.filled_by(reaction.arrows.size + 2, side => if side == 0 { "" } else { "side {side}" })
  }

  var shown = Rows(), width = 0
  for quantity in reaction.quantities() {
    agrees = reaction.agrees_on(written, quantity)
    var cells: List<Text> = [remark.name_of(quantity) + if agrees { "" } else { "≠" }]
    for side in 0..=reaction.arrows.size {
      total = reaction.total(written, quantity, side)
      cells.push(if quantity is :charge { signed(total) } else { "{total}" })
    }

    needed = 2 + max(cells.map(cell => cell.char_count()).max() else 0, 3)
    if shown.is_empty() or width + needed > columns {
      for label in labels {
        shown.push([Run { text: label.pad_end(label_columns), style: label_style }])
      }

      width = label_columns
    }

    style = Style { color: if agrees { :usual } else { :red } }
    for at, cell in cells {
      shown[shown.size - cells.size + at].push(Run { text: unicode.pad_start(cell, needed), style })
    }

    width += needed
  }

  shown
}

fn signed(number: big.Integer) -> Text {
  if number.sign() > 0 { "+{number}" } else { "{number}" }
}

fn paragraph(text: Str, style: Style, columns: Size) -> Rows {
  tui.wrap([Run { text, style }], columns)
}

// Reads an offer off the screen, presses Tab, and compares what was shown with what was written.
import system { FakeDisk }
import ./formula
import ./screens { Screen, margin_in }

with Fs, Disk = FakeDisk.new()

// The longest offer that's drawn has to fit on one row of the panel.
const screen_size = (800, 8)

// `written` is the line after Tab.
data Offer { margin: Text, panel: Text, written: Text }

fn offer_on(line: Str) -> Offer {
  var screen = Screen.new(line, screen_size)
  frame = screen.press("")
  rows = frame.text().lines()
  rule = rows.find_where(row => row.starts_with("─")) else panic("there's no panel")
  _ = screen.press("\t")
  Offer { margin: margin_in(frame), panel: rows[rule + 1].trim(), written: screen.app.notes.text() }
}

test "the margin and the panel show the numbers that Tab writes" {
  expect offer_on("C4H10 + O2 -> CO2 + H2O") == Offer {
    margin: "› try 2 13 → 8 10",
    panel: "Offer: 2C₄H₁₀ + 13O₂ → 8CO₂ + 10H₂O",
    written: "2C4H10 + 13O2 -> 8CO2 + 10H2O",
  }

  expect offer_on("FeS2 + O2 -> Fe2O3 + SO2") == Offer {
    margin: "› try 4 11 → 2 8",
    panel: "Offer: 4FeS₂ + 11O₂ → 2Fe₂O₃ + 8SO₂",
    written: "4FeS2 + 11O2 -> 2Fe2O3 + 8SO2",
  }
}

// Checks a line that has a space around each plus and arrow, and only there.
fn check_offer(line: Str, has_several_ways: Bool = false) {
  Offer { margin, panel, written } = offer_on(line)
  expect written != line

  var numbers = List<Text>(), terms = List<Text>()
  for word in written.replace("->", "→").words() {
    number = word[..word.skip(0, formula.digits)]
    if word != "+" {
      numbers.push(if word == "→" { word } else if number == "" { "1" } else { number })
    }

    terms.push((if number == "1" { "" } else { number }) + lowered(word[number.size..]))
  }

  (brief, heading) = if has_several_ways {
    ("∞ one way:", "One of several ways, chosen by your multipliers:")
  } else {
    ("› try", "Offer:")
  }

  expect panel == "{heading} {terms.join(" ")}"

  // The margin has room for 24 characters.
  expect margin == cut_to(24, brief, numbers)
}

// If the offer doesn't fit, as many of its numbers and arrows as do are followed by an ellipsis.
fn cut_to(columns: Size, brief: Str, numbers: [Text]) -> Text {
  whole = "{brief} {numbers.join(" ")}"
  if whole.char_count() <= columns { return whole }
  var shown = "{brief}"
  for number in numbers {
    if shown.char_count() + 1 < columns { shown.add(" ") }
    if shown.char_count() + number.char_count() >= columns { break }
    shown.add(number)
  }

  shown + "…"
}

fn lowered(typed: Str) -> Text {
  var text = "{typed}"
  for digit, low in "₀₁₂₃₄₅₆₇₈₉".char_list() { text = text.replace("{digit}", "{low}") }
  text
}

test "each multiplier up to 1,200 is shown as it's written, on either side" {
  for number in 2..=1200 {
    check_offer("C{number} -> C")
    check_offer("C -> C{number}")
  }
}

// 0 and 1 are drawn most often, since they're the digits that get special treatment.
type Digits = List<u8> where it.size <= 3
data Number { first: u8, rest: Digits, is_huge: Bool }
type Counts = List<Number> where 1 <= it.size <= 3
data Drawn { counts: Counts, fixed: Number?, is_reversed: Bool, is_chain: Bool, catalyst: Number? }

fn Number.text(self) -> Text {
  var text = "{[1, 1, 1, 2, 3, 4, 5, 6, 7, 8, 9][@first % 11]}"
  for digit in @rest {
    text.add("{[0, 1, 0, 1, 2, 3, 4, 5, 6, 7, 8, 9][digit % 12]}")
  }

  if @is_huge and @rest.size == 3 { text.repeat(6) } else { text }
}

// Elements make a compound. A catalyst beside a fixed multiplier gives one of several ways.
test "any offer is shown as Tab writes it" (drawn: Drawn) {
  symbols = ["C", "H", "O"][..drawn.counts.size]
  var elements = (symbols.map(symbol => "{symbol}") + ["N"]).join(" + ")
  var compound = drawn.fixed.map(number => number.text()) else ""
  for at, count in drawn.counts { compound.add(symbols[at] + count.text()) }
  compound.add("N2")

  catalyst = if drawn.fixed is none { none } else { drawn.catalyst }
  if catalyst is some(number) {
    elements.add(" + Pt")
    compound.add(" + {number.text()}Pt")
  }

  var sides: List<Text> = if drawn.is_reversed {
    [compound, elements]
  } else {
    [elements, compound]
  }

  if drawn.is_chain { sides.push(elements) }
  check_offer(sides.join(" -> "), has_several_ways: catalyst is not none)
}

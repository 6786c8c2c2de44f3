// Draws a skeleton, types it among other notes, and presses F2 or F3. What was drawn says what each
// term holds and where the new ones go, without the reader's help.
import system { FakeDisk }
import ./formula
import ./helpers { scraps_from }
import ./keys { down, f2, f3, undo }
import ./screens { Screen }

with Fs, Disk = FakeDisk.new()

const screen_size = (160, 24)

// The counts are of Mn, S, H, O and the charge.
data Species { typed: Text, shown: Text, counts: [Int; 5] }

const manganese = [
  Species { typed: "Mn", shown: "Mn", counts: [1, 0, 0, 0, 0] },
  Species { typed: "MnO4-", shown: "MnO₄⁻", counts: [1, 0, 0, 4, -1] },
  Species { typed: "Mn2+", shown: "Mn²⁺", counts: [1, 0, 0, 0, 2] },
  Species { typed: "Mn3O4", shown: "Mn₃O₄", counts: [3, 0, 0, 4, 0] },
  Species { typed: "[Mn(OH)4]^2-", shown: "[Mn(OH)₄]²⁻", counts: [1, 0, 4, 4, -2] },
  Species { typed: "MnO2 · 2 H2O", shown: "MnO₂ · 2 H₂O", counts: [1, 0, 4, 4, 0] },
]

const sulfur = [
  Species { typed: "S8", shown: "S₈", counts: [0, 8, 0, 0, 0] },
  Species { typed: "SO42-", shown: "SO₄²⁻", counts: [0, 1, 0, 4, -2] },
  Species { typed: "H2S", shown: "H₂S", counts: [0, 1, 2, 0, 0] },
  Species { typed: "(HSO3)2", shown: "(HSO₃)₂", counts: [0, 2, 2, 6, 0] },
]

const water = Species { typed: "H2O", shown: "H₂O", counts: [0, 0, 2, 1, 0] }
const proton = Species { typed: "H+", shown: "H⁺", counts: [0, 0, 1, 0, 1] }
const hydroxide = Species { typed: "OH-", shown: "OH⁻", counts: [0, 0, 1, 1, -1] }
const electron = Species { typed: "e-", shown: "e⁻", counts: [0, 0, 0, 0, -1] }

const sentences = [
  ("", ""),
  ("1. ", "."),
  ("Café (", ") at 25 C"),
  ("• “", "”, 2 times"),
  ("**", "** - see below"),
  ("Dry 2CuSO4.5H2O:\t", "; then Fe2+ -> Fe3+"),
]

const arrows = [(" -> ", "→"), ("<=>", "⇌"), ("\u{a0}→", "→"), ("→ ", "→")]

data Side { manganese: u8, sulfur: u8, multiplier: u8, has_heat: Bool }

data Drawn {
  sides: [Side; 2],
  has_sulfur: Bool,
  has_states: Bool,
  is_tight: Bool,
  arrow: u8,
  sentence: u8,
}

// Lists a side's terms, each with what comes before it and its multiplier.
fn Drawn.terms(self, side: Size) -> List<(Text, Text, Species)> {
  drawn = @sides[side]
  multiplier = ["", "", "", "", "", "1", "120 ", "48"][drawn.multiplier % 8]
  var terms: List<(Text, Text, Species)> = [
    ("", multiplier, manganese[drawn.manganese % manganese.size]),
  ]
  if @has_sulfur {
    terms.push((if @is_tight { "+" } else { " + " }, "", sulfur[drawn.sulfur % 4]))
  }

  terms
}

fn Drawn.state(self) -> Str {
  if @has_states { "(aq)" } else { "" }
}

fn Drawn.heat(self, side: Size) -> Str {
  if @sides[side].has_heat { " + heat" } else { "" }
}

fn Drawn.line(self) -> Text {
  sides = [0, 1].map(side => {
    @terms(side).map(term => "{term.0}{term.1}{term.2.typed}{@state()}").join("") + @heat(side)
  })

  (opening, closing) = sentences[@sentence % sentences.size]
  opening + sides.join(arrows[@arrow % arrows.size].0) + closing
}

// Goes through a completed line, and notes each term as the panel should show it.
type Walk { rest: Text, shown: List<Text> = [], totals: [Int; 5] = [0; 5] }

fn Walk.pass(edit self, text: Str) {
  expect @rest.starts_with(text)
  @rest = "{@rest[text.size..]}"
}

// Passes over a term, if it comes next. A blank may have gained digits, but not just a 1.
fn Walk.term(edit self, before: Str, fixed: Str, species: Species, state: Str, side: Size) -> Bool {
  after = @rest.strip_prefix(before) else return false
  number = if fixed != "" { "{fixed}" } else { "{after[..after.skip(0, formula.digits)]}" }
  typed = "{before}{number}{species.typed}{state}"
  if not @rest.starts_with(typed) or (fixed == "" and number == "1") { return false }
  @pass(typed)
  times = number.trim().to_int() else 1
  for at, count in species.counts { @totals[at] += count * times * (1 - 2 * side) }
  @shown.push("{if times == 1 { "" } else { "{times}" }}{species.shown}{state}")
  true
}

// Checks that `written` is the drawn line with a completion put in, and returns that typeset.
fn Drawn.completion_in(self, written: Str, ion: Species) -> Text {
  (opening, closing) = sentences[@sentence % sentences.size]
  (arrow, symbol) = arrows[@arrow % arrows.size]
  var walk = Walk { rest: written }, sides = List<Text>()
  walk.pass(opening)
  for side in 0..2 {
    for (before, fixed, species) in @terms(side) {
      expect walk.term(before, fixed, species, @state(), side)
    }

    walk.pass(@heat(side))
    has_water = walk.term(" + ", "", water, if @has_states { "(l)" } else { "" }, side)
    has_ion = walk.term(" + ", "", ion, @state(), side)
    has_electrons = walk.term(" + ", "", electron, "", side)
    touches = (has_water or has_ion or has_electrons) and not arrow.char_list()[0].is_space()
    if side == 0 {
      walk.pass(if touches { " {arrow}" } else { arrow })
    }

    sides.push(replace(edit walk.shown, []).join(" + "))
  }

  expect walk.rest == closing and walk.totals == [0; 5]
  sides.join(" {symbol} ")
}

fn rows_after(edit screen: Screen, keys: Str) -> List<Text> {
  screen.press(keys).text().lines().map(row => "{row.trim()}")
}

fn after_label(rows: [Text], label: Str) -> Text? {
  row = try rows.first_where(each_row => each_row.starts_with(label))
  "{row.trim_prefix(label).trim_prefix("one of several ways: ")}"
}

// Whether a row's margin fits this balanced equation, which is spelled as in the panel.
fn is_marked_balanced(row: Str, equation: Str) -> Bool {
  var factor = 0
  for term in equation.replace("→", "+").replace("⇌", "+").split_text(" + ") {
    factor = factor.gcd(term[..term.skip(0, formula.digits)].to_int() else 1)
  }

  row.contains("│ ✓") or row.contains(if factor == 1 { "│ ∞ balanced" } else { "│ ∞ not uniq" })
}

test "a key writes what the panel showed, which conserves all, and no other byte" (drawn: Drawn) {
  (key, label, ion) = each((f2, "In acid (F2): ", proton), (f3, "In base (F3): ", hydroxide))
  (above, below) = ("Cu -> Cu2+\r\n", "\r\nZn -> Zn2+\n")
  notes = above + drawn.line() + below
  var screen = Screen.new(notes, screen_size)
  shown = after_label(rows_after(edit screen, down), label)
  rows = rows_after(edit screen, key)
  text = screen.app.notes.text()
  if text == notes {
    said = ["your multipliers", "several ways", "balanced already", "no single balance"]
    expect shown is none and said.any(reason => rows[23].contains(reason))
    return
  }

  expect text.starts_with(above) and text.ends_with(below)
  written = drawn.completion_in(text[above.size..text.size - below.size], ion)
  has_new_term = text.count("+ ") > notes.count("+ ")
  expect shown == if has_new_term { some(written) } else { none }
  expect is_marked_balanced(rows[2], written)
  _ = screen.press(undo)
  expect screen.app.notes.text() == notes
}

const couples = [("Fe2+", "Fe3+"), ("H2S", "S"), ("Cl2", "Cl-+ClO-"), ("(NH4)2S", "(NH4)2SO4")]

const scraps = [
  " ",
  " ",
  " ",
  "2",
  "(",
  ")",
  ".",
  "*",
  "-",
  "·",
  "+",
  "e-",
  "SO",
  "HI",
  "(s)",
  "\u{301}",
]

test "whatever surrounds a skeleton, a key only inserts, and then the line is balanced" (
  couple: u8,
  before: List<u8>,
  after: List<u8>,
) {
  (key, label) = each((f2, "In acid (F2): "), (f3, "In base (F3): "))
  (left, right) = couples[couple % couples.size]
  line = scraps_from(scraps, before.first_items(3))
    + "{left}{each("->", "-->", " -> ")}{right}"
    + scraps_from(scraps, after.first_items(3))
  var screen = Screen.new(line, screen_size)
  shown = after_label(rows_after(edit screen, ""), label)
  rows = rows_after(edit screen, key)
  written = screen.app.notes.text()
  expect (shown is not none) == (written.count("+") > line.count("+"))
  if shown is some(equation) { expect is_marked_balanced(rows[1], equation) }

  var kept = 0
  for c in written.bytes {
    if line.get(kept) == c { kept += 1 }
  }

  expect kept == line.size
}

import ./helpers { scraps_from }

fn cells_of(line: Str, cursor: Size? = none) -> List<Cell> {
  cells(line, passage.find_all(line), cursor)
}

fn text_of(shown: [Cell]) -> Text { shown.map(cell => cell.text).join("") }

test "counts are lowered and charges are raised, but multipliers and other numbers aren't" {
  expect text_of(cells_of("In 2027, 2H2 + 10 O2 -> K4[Fe(CN)6] at 25 C"))
    == "In 2027, 2H₂ + 10 O₂ → K₄[Fe(CN)₆] at 25 C"
  expect text_of(cells_of("Fe3+(aq), SO4^2-, NH4+, e- and CuSO4.5H2O."))
    == "Fe³⁺(aq), SO₄²⁻, NH₄⁺, e⁻ and CuSO₄·5H₂O."
  expect formula.parse("C12H25SO4^-").map(formula_text) == "C₁₂H₂₅SO₄⁻"
}

test "the cursor opens up a caret or an arrow" {
  line = "SO4^2- <=> S"
  expect text_of(cells_of(line, 7)) == "SO₄²⁻ ⇌ S"
  expect text_of(cells_of(line, 6)) == "SO₄^²⁻ ⇌ S"
  expect text_of(cells_of(line, 8)) == "SO₄²⁻ <=> S"
}

test "rows break after spaces, and inside a word only if it's too long" {
  rows = wrapped(cells_of("some H2O2 in 漢字漢字漢字"), 9)
  expect rows.map(row => text_of(row)) == ["some ", "H₂O₂ in ", "漢字漢字", "漢字"]
  expect wrapped([], 9) == [[]]
}

test "any line wraps into rows that fit, with its cells in order" (choices: List<u8>, width: u8) {
  parts = ["H2", "O", " ", " + ", "->", "2", "(", ")", "^2-", "(g)", "\t", "漢", "\u{301}", "\r"]
  shown = cells_of(scraps_from(parts, choices))
  rows = wrapped(shown, width)
  expect rows.flat_map(row => row) == shown and shown.map(cell => cell.start).is_sorted()
  expect rows.all(row => row.size <= 1 or row.sum(cell => cell.width) < width)
}

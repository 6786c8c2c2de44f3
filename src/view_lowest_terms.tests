// What F4 writes, and what the margin, the panel and the last row say of lowest terms.
import system { FakeDisk }
import extra/tui
import ./formula
import ./helpers { scraps_from }
import ./keys { end, f2, f3, f4, undo }
import ./passage
import ./screens { Screen, after_keys, first_frame, last_row, margin_in, margin_of }

with Fs, Disk, FileInfo, FileControl = FakeDisk.new()

const scrap_words = ["3", "3 ", "at ", "In", "S", "O2 -> O3"]

const scrap_signs = [
  " ",
  " ",
  " ",
  "(",
  ")",
  ".",
  " . ",
  " · ",
  "*",
  "-",
  "--",
  ";",
  "+",
  "\u{301}",
]

fn smallest_row(frame: tui.Frame) -> Text? {
  row = try frame.text().lines().first_where(each_row => each_row.contains("Smallest (F4):"))
  row.trim_prefix(" Smallest (F4): ")
}

// Lists the formulas of each of a line's reactions, or none for one that can't be read.
fn formulas_in(line: Str) -> List<List<formula.Formula>?> {
  passage.find_all(line).map(found => {
    :reaction(reaction) = found.reading else return none
    reaction.terms.map(term => term.formula)
  })
}

test "“not lowest” fits in the margin, and doesn't hide that there are several ways" {
  (line, margin) = each(
    ("4H2 + 2O2 -> 4H2O", "✓ balanced, not lowest"),
    ("6C + 4O2 -> 4CO + 2CO2", "∞ not unique, not lowest"),
    ("4C + 3O2 -> 2CO + 2CO2", "∞ balanced, not unique"),
  )
  frame = first_frame(line)
  expect margin_in(frame) == margin and frame.text().contains(" Balanced")
}

test "F4 writes the smallest balance that the panel showed, and one undo takes it all back" {
  (line, margin, shown, lowest) = each(
    ("4H2 + 2O2 -> 4H2O", "✓ balanced, not lowest", "2H₂ + O₂ → 2H₂O", "2H2 + O2 -> 2H2O"),
    ("2H2 + 2O2 -> 2H2O", "✗ O off as fixed", "2H₂ + O₂ → 2H₂O", "2H2 + O2 -> 2H2O"),
    ("1Al + O2 -> Al2O3", "✗ O₂ needs 3/4", "4Al + 3O₂ → 2Al₂O₃", "4Al + 3O2 -> 2Al2O3"),
    ("8Al + O2 -> Al2O3", "› try 8 6 → 4", "4Al + 3O₂ → 2Al₂O₃", "4Al + 3O2 -> 2Al2O3"),
    ("8Al + 6O2 -> 4Al2O3", "✓ balanced, not lowest", "4Al + 3O₂ → 2Al₂O₃", "4Al + 3O2 -> 2Al2O3"),
    (
      "Haber: 2 N2 + 6 H2 <=> 4 NH3 + heat.",
      "✓ balanced, not lowest",
      "N₂ + 3H₂ ⇌ 2NH₃",
      "Haber: N2 + 3 H2 <=> 2 NH3 + heat.",
    ),
    (
      "1CH4 + 3O2 -> CO2 + H2O",
      "✗ C, H and O off as fix…",
      "CH₄ + 2O₂ → CO₂ + 2H₂O",
      "1CH4 + 2O2 -> CO2 + 2H2O",
    ),
    (
      "2CuSO4.5H2O -> 2CuSO4 + 10H2O",
      "✓ balanced, not lowest",
      "CuSO₄·5H₂O → CuSO₄ + 5H₂O",
      "CuSO4.5H2O -> CuSO4 + 5H2O",
    ),
    ("12O -> 6O2 -> 4O3", "✓ balanced, not lowest", "6O → 3O₂ → 2O₃", "6O -> 3O2 -> 2O3"),
  )
  var screen = Screen.new(line)
  before = screen.press("")
  expect margin_of(line) == margin and smallest_row(before) == shown
  expect before.text().count(shown) == 1
  expect smallest_row(screen.press(f4)) is none and screen.app.notes.text() == lowest
  expect margin_of(lowest) == "✓ balanced"
  expect after_keys(line, f4 + undo) == line
  expect after_keys(line, "{end} x{f4}{undo}") == "{line} x"
}

test "Tab, F2 and F3 keep multipliers that aren't the lowest, and F4 then replaces them" {
  key = each("\t", f2, f3)
  expect after_keys("4H2 + 2O2 -> 4H2O", key) == "4H2 + 2O2 -> 4H2O"
  expect after_keys("8Al + O2 -> Al2O3", key) == "8Al + 6O2 -> 4Al2O3"
  expect after_keys("3MnO4- + Fe2+ -> Mn2+ + Fe3+", f2 + f4)
    == "MnO4- + 5Fe2+ + 8H+ -> Mn2+ + 5Fe3+ + 4H2O"
}

test "F4 acts on the reaction at the cursor, which keeps its place" {
  line = "4Na + 2Cl2 -> 4NaCl; 4H2 + 2O2 -> 4H2O"
  expect after_keys(line, end + f4 + "!") == "4Na + 2Cl2 -> 4NaCl; 2H2 + O2 -> 2H2O!"
  expect after_keys(line, f4 + f4) == "2Na + Cl2 -> 2NaCl; 4H2 + 2O2 -> 4H2O"
}

test "with no multiplier wrong, F4 writes the offer" {
  var screen = Screen.new(each("CH4 + O2 -> CO2 + H2O", "CH4 + 2O2 -> CO2 + H2O"))
  before = screen.press("")
  expect smallest_row(before) is none and before.text().contains("Offer: CH₄ + 2O₂ → CO₂ + 2H₂O")
  _ = screen.press(f4)
  expect screen.app.notes.text() == "CH4 + 2O2 -> CO2 + 2H2O"
}

test "with nothing to write, F4 changes nothing and says why" {
  (line, why) = each(
    ("2H2 + O2 -> 2H2O", "in lowest terms already"),
    ("2H2 + 1O2 -> 2H2O", "in lowest terms already"),
    ("2NaCl + 2H2SO4 -> 2Na2SO4", "can't be balanced"),
    ("2MnO4- + 2Fe2+ -> Mn2+ + Fe3+", "can't be balanced"),
    ("2Ag+ + 2Cl-->2AgCl", "no reaction here"),
    ("Water is H2O.", "no reaction here"),
    ("6C + 4O2 -> 4CO + 2CO2", "several ways"),
    ("C + O2 -> 2CO + 1CO2", "several ways"),
    ("1C + 3O2 -> CO + CO2", "several ways"),
  )
  var screen = Screen.new(line)
  expect smallest_row(screen.press("")) is none
  expect last_row(screen.press(f4)).contains(why) and screen.app.notes.text() == line
}

test "F4 changes nothing if the reaction would then be read differently" {
  line = each(
    "In 1909 2N2 + 6H2 -> 4NH3",   // 1909 would become a multiplier.
    "Step 2 2 C + 2 O2 -> 2 CO2",  // So would this 2.
    "2He -> 2He",                  // It would become English.
  )
  var screen = Screen.new(line)
  expect margin_of(line) == "✓ balanced, not lowest" and smallest_row(screen.press("")) is not none
  expect last_row(screen.press(f4)).contains("would be misread") and screen.app.notes.text() == line
}

test "a comma after a number lets F4 write, as README.md says" {
  expect after_keys("In 1909, 2N2 + 6H2 -> 4NH3", f4) == "In 1909, N2 + 3H2 -> 2NH3"
}

test "whatever surrounds a reaction, F4 leaves it as the panel showed, with the same terms" (
  before: List<u8>,
  after: List<u8>,
) {
  typed = each("2 C + 2O2 -> 2CO2", "2In->2In3++6e-", "2(NH4)2S+4O2-->(NH4)2SO4", "S8 -> 1 S")
  scraps = scrap_words[..] + scrap_signs[..]
  line =
    scraps_from(scraps, before.first_items(4)) + typed + scraps_from(scraps, after.first_items(4))
  var screen = Screen.new(line, (200, 24))
  rows = screen.press("").text().lines()
  shown = rows.last_where(row => row.starts_with(" Smallest (F4): ") or row.starts_with(" Offer: "))
  _ = screen.press(f4)
  written = screen.app.notes.text()
  if written == line { return }

  expect formulas_in(written) == formulas_in(line)
  frame = screen.press("")
  expect frame.text().lines().has(" Balanced.") and smallest_row(frame) is none
  :reaction(reaction) = passage.find_all(written)[0].reading else panic("it can't be read")
  numbers = reaction.written().map(number => if number.to_int() == 1 { "" } else { "{number}" })
  equation = shown?.cut_text(": ").1 else panic("the panel showed no balance")
  terms = equation.replace("→", "+").split_text(" + ")
  expect terms.map(term => "{term[..term.skip(0, formula.digits)]}") == numbers
}

// A Session runs the view with no terminal.
import system { FakeDisk }
import ./formula
import ./helpers { scraps_from }
import ./keys {
  backspace, down, editing_keys, end, f1, f2, f3, f4, home, page_down, page_up, right, shift_tab,
  undo, up,
}
import ./passage
import ./screens { Screen, after_keys, first_frame, last_row, margin_in, margin_of }

with Fs, Disk, FileInfo, FileControl = FakeDisk.new()

test "a formula gets its subscripts as it's typed" {
  var screen = Screen.new("")
  frame = screen.press("Add H2SO4")
  expect frame.text().contains("Add H₂SO₄") and frame.cursor == (9, 1)
}

test "the notes scroll to follow the cursor" {
  var screen = Screen.new(List.filled_by(100, at => "line {at}.").join("\n"))
  text = screen.press(down.repeat(50)).text()
  expect text.contains("line 50.") and not text.contains("line 51.") and text.contains("line 49.")
}

test "each reaction has its verdict in the margin" {
  var screen = Screen.new("Burn it:\nC + O2 -> CO2\nO2 -> O3; C -> N2", (60, 24))
  expect screen.press("").text().lines()[1..4] == [
    "Burn it:                                │",
    "C + O₂ → CO₂                            │ ✓ balanced",
    "O₂ → O₃; C → N₂                         │ › try 3… ✗ C and…",
  ]
}

test "an offer that's too long for the margin shows no part of a number" {
  (line, columns, margin) = each(
    ("C -> C122", 33, "› try …"),
    ("C -> C122", 36, "› try 122…"),
    ("C122 -> C", 45, "› try 1 → 122"),
    ("C122 -> C", 42, "› try 1 → …"),
    ("C -> C122; C -> C12", 66, "› try …   › try 12…"),
    ("C + 1Pt -> 1C122 + Pt", 48, "∞ one way: …"),
  )
  expect margin_in(first_frame(line, (columns, 24))) == margin
}

test "the unmatched element is underlined wherever it's written" {
  underlined =
    first_frame("CoCl2 + CH4 + C -> Co + HCl").runs()[1].filter(run => run.style.underline)
  expect underlined.map(run => run.text) == ["C", "C"]
}

test "the panel follows the cursor" {
  var screen = Screen.new("Some H2O\nO2 -> O3; C -> N2")
  expect screen.press("").text().contains("Type formulas as")
  expect screen.press(end).text().contains("H₂O: 2 H, 1 O")
  expect screen.press(down).text().contains("Offer: 3O₂ → 2O₃")
  expect screen.press(end).text().contains("C is only on the left.")
}

test "Tab accepts the offer at the cursor, and one undo takes it back" {
  before = "H2 + O2 -> H2O\r\nO2 -> O3; N2 + 6H2 <=> NH3.\r\n"
  var screen = Screen.new(before)
  _ = screen.press("{down}{end}\t!")
  expect screen.app.notes.text() == "H2 + O2 -> H2O\r\nO2 -> O3; 2N2 + 6H2 <=> 4NH3.!\r\n"
  _ = screen.press("{undo}{undo}")
  expect screen.app.notes.text() == before
}

test "Shift-Tab frees the multipliers, so that Tab finds the smallest" {
  var screen = Screen.new("4H2 + O2 -> 3H2O")
  expect screen.press("{shift_tab}\t").text().contains("✓ balanced")
  expect screen.app.notes.text() == "2H2 + O2 -> 2H2O"
}

test "without an offer, Tab changes nothing and says why" {
  (line, why) = each(
    ("C + O2 -> CO + CO2", "no single balance"),
    ("3H2 + O2 -> H2O", "no single balance"),
    ("h2 + O2 -> H2O", "no reaction here"),
    ("C + O2 -> CO2", "balanced already"),
  )
  var screen = Screen.new(line)
  expect screen.press("\t").text().contains(why) and screen.app.notes.text() == line
}

test "F1 shows the help, which takes no typing" {
  var screen = Screen.new("")
  expect screen.press("{f1}x\t").text().contains("Multipliers") and screen.app.is_saved()
  expect not screen.press(f1).text().contains("Multipliers")
}

const typing = ["H2", "O2", "Fe^3+", " + ", " -> ", "2", " ", "(", "漢", "\u{301}", "\r", backspace]

// Whether `after` is `before` with whole numbers put in, each at the start of a formula.
fn only_gains_multipliers(before: [u8], after: [u8]) -> Bool {
  var rest = after
  for at, c in before {
    is_inside = before.get(at - 1) is some('0'..='9' | 'A'..='Z' | 'a'..='z' | '^')
    if c is 'A'..='Z' | '(' and not is_inside {
      rest = rest[rest.skip(0, ascii_set("0123456789"))..]
    }

    rest = rest.strip_prefix([c]) else return false
  }

  rest.is_empty()
}

test "after any keys, the cursor is in sight and Tab only adds multipliers" (choices: List<u8>) {
  var screen = Screen.new("H2 + O2 -> H2O\r\n\rO2 -> O3\ta\n", (30, 12))
  keys = typing[..] + editing_keys[..]
  for choice in choices.first_items(25) {
    frame = screen.press(keys[choice % keys.size])
    expect frame.cursor is some((x, y)) and x < 20 and 1 <= y <= 5
  }

  before = screen.app.notes.text()
  _ = screen.press("\t")
  expect only_gains_multipliers(before, screen.app.notes.text())
}

test "any line can be drawn, and cleared, wherever the cursor is" (choices: List<u8>, moves: u8) {
  parts = ["H2", "S", "In", "2", " ", " + ", " -> ", "->", " • ", "×", "*", ".", "(", ")", "-", "é"]
  line = scraps_from(parts, choices.first_items(20))
  after = after_keys(line, right.repeat(moves % 40) + shift_tab)
  expect after.bytes.filter(c => c is not '2' | ' ') == line.bytes.filter(c => c is not '2' | ' ')
  expect after.count("H2") == line.count("H2")
}

test "a screen of any size can be drawn" (columns: u8, rows: u8) {
  var screen = Screen.new("C + O2 -> CO + CO2\nand 漢字", (Int(columns), Int(rows)))
  _ = screen.press("2{down}{page_up}{page_down}")
}

test "Tab balances the second reaction from its first letter on, and the first before that" {
  line = "H2 + O2 -> H2O; N2 + H2 -> NH3"
  for cursor in 0..=line.size {
    expect after_keys(line, right.repeat(cursor) + "\t")
      == if cursor >= "H2 + O2 -> H2O; ".size {
        "H2 + O2 -> H2O; N2 + 3H2 -> 2NH3"
      } else {
        "2H2 + O2 -> 2H2O; N2 + H2 -> NH3"
      }
  }
}

// The cursor is in a part's reaction from the part's first character to its last.
data Part { typed: Text, panel: Text, balanced: Text, cleared: Text }

const parts_of_a_line = [
  Part {
    typed: "Café (6O2 → O3), then “",
    panel: "Offer: 6O₂ → 4O₃",
    balanced: "Café (6O2 → 4O3), then “",
    cleared: "Café (O2 → O3), then “",
  },
  Part {
    typed: "2 N2 + H2 <=> NH3”; ",
    panel: "Offer: 2N₂ + 6H₂ ⇌ 4NH₃",
    balanced: "2 N2 + 6H2 <=> 4NH3”; ",
    cleared: "N2 + H2 <=> NH3”; ",
  },
  Part {
    typed: "2h2 + O2 -> H2O; ",
    panel: "“2h2” isn't a formula",
    balanced: "2h2 + O2 -> H2O; ",
    cleared: "2h2 + O2 -> H2O; ",
  },
  Part {
    typed: "S -> 2S8 at last",
    panel: "Offer: 16S → 2S₈",
    balanced: "16S -> 2S8 at last",
    cleared: "S -> S8 at last",
  },
]

test "wherever the cursor is, the panel, Tab and Shift-Tab are about the same reaction" {
  (key, above) = (each("\t", shift_tab), "2C -> C4\n")
  typed = parts_of_a_line.map(part => part.typed)
  var cursor = above.size
  for at, part in parts_of_a_line {
    changed = if key == shift_tab { part.cleared } else { part.balanced }
    expected = above + typed[..at].join("") + changed + typed[at + 1..].join("")
    for _ in part.typed.chars {
      var screen = Screen.new(above + typed.join(""))
      for _ in 0..cursor { _ = screen.app.notes.handle(:key(:right, :plain), 80, 24) }
      expect screen.press("").text().contains(part.panel)
      _ = screen.press(key)
      expect screen.app.notes.text() == expected
      cursor += 1
    }
  }
}

test "F2 and F3 complete a reaction, and one undo takes it all back" {
  (line, key, completed) = each(
    ("MnO4- + Fe2+ -> Mn2+ + Fe3+", f2, "MnO4- + 5Fe2+ + 8H+ -> Mn2+ + 5Fe3+ + 4H2O"),
    ("MnO4- + Fe2+ -> Mn2+ + Fe3+", f3, "MnO4- + 5Fe2+ + 4H2O -> Mn2+ + 5Fe3+ + 8OH-"),
    ("3MnO4- + Fe2+ -> Mn2+ + Fe3+", f2, "3MnO4- + 15Fe2+ + 24H+ -> 3Mn2+ + 15Fe3+ + 12H2O"),
    (
      "Bleach (Cl2->Cl-+ClO-) forms in the cold.",
      f3,
      "Bleach (Cl2 + 2OH- ->Cl-+ClO- + H2O) forms in the cold.",
    ),
    ("Cl2 + heat -> Cl- + ClO3-", f3, "3Cl2 + heat + 6OH- -> 5Cl- + ClO3- + 3H2O"),
    ("SO2(g) -> SO4^2-(aq)", f2, "SO2(g) + 2H2O(l) -> SO4^2-(aq) + 4H+(aq) + 2e-"),
    ("MnO4-(aq) + e- -> MnO2(s)", f3, "MnO4-(aq) + 3e- + 2H2O(l) -> MnO2(s) + 4OH-(aq)"),
    ("SO2(g) -> SO4^2-", f2, "SO2(g) + 2H2O -> SO4^2- + 4H+ + 2e-"),
    ("MnO4- + H3O+ -> Mn2+", f2, "MnO4- + 8H3O+ + 5e- -> Mn2+ + 12H2O"),
    ("O2(g) -> HO-(aq)", f3, "O2(g) + 2H2O(l) + 4e- -> 4HO-(aq)"),
    ("CuSO4.5H2O -> CuSO4", each(f2, f3), "CuSO4.5H2O -> CuSO4 + 5H2O"),
    ("CH4 + O2 -> CO2 + H2O", each(f2, f3), "CH4 + 2O2 -> CO2 + 2H2O"),
    ("H2O2 -> O2", each(f2, f3), "2H2O2 -> O2 + 2H2O"),
    ("H2O2 -> H2O", f2, "H2O2 + 2H+ + 2e- -> 2H2O"),
  )
  expect after_keys(line, key) == completed
  expect margin_of(completed)
    == if line.starts_with("3MnO4-") { "✓ balanced, not lowest" } else { "✓ balanced" }
  expect after_keys(line, key + undo) == line
  expect after_keys(line, "{end} x{key}{undo}") == "{line} x"
}

test "the margin and Tab still take a skeleton as it's written" {
  line = "MnO4- + Fe2+ -> Mn2+ + Fe3+"
  expect margin_of(line) == "✗ O unmatched" and after_keys(line, "\t") == line
}

test "F2 and F3 act on the reaction at the cursor, which is then like any other" {
  var screen = Screen.new("Fe2+ -> Fe3+; Cr2O7^2- -> Cr3+.")
  _ = screen.press(end + f2)
  expect screen.app.notes.text() == "Fe2+ -> Fe3+; Cr2O7^2- + 14H+ + 6e- -> 2Cr3+ + 7H2O."
  _ = screen.press(home + f3)
  expect screen.app.notes.text() == "Fe2+ -> Fe3+ + e-; Cr2O7^2- + 14H+ + 6e- -> 2Cr3+ + 7H2O."
  _ = screen.press(end + shift_tab)
  expect screen.app.notes.text() == "Fe2+ -> Fe3+ + e-; Cr2O7^2- + H+ + e- -> Cr3+ + H2O."
}

test "multipliers choose among several completions, and the result isn't called unique" {
  completed = "2MnO4- + 5H2O2 + 6H+ -> 2Mn2+ + 5O2 + 8H2O"
  expect after_keys("2MnO4- + 5H2O2 -> Mn2+ + O2", f2) == completed
  expect margin_of(completed) == "∞ balanced, not unique"
}

test "the half-equation of hydrogen peroxide can be had as README.md says" {
  expect after_keys("1H2O2 -> 1O2 + e-", f2) == "1H2O2 -> 1O2 + 2e- + 2H+"
  expect after_keys("1H2O2 -> 1O2 + e-", f3) == "1H2O2 + 2OH- -> 1O2 + 2e- + 2H2O"
}

const reasons = [
  "one arrow",
  "not in acid",
  "not in base",
  "can't be completed",
  "your multipliers",
  "several ways",
  "would be misread",
]

test "a key that writes nothing gives just one reason, on the last row" {
  (line, key, said) = each(
    ("Mn2+ -> MnO2 -> MnO4-", each(f2, f3), "one arrow"),
    ("O2(g) -> HO-(aq)", f2, "not in acid"),
    ("MnO4- + H3O+ -> Mn2+", f3, "not in base"),
    ("MnO4- + Fe2+ + H2O -> Mn2+ + Fe3+", f2, "can't be completed"),
    ("NaCl + H2SO4 -> Na2SO4", each(f2, f3), "can't be completed"),
    ("1MnO4- + 1Fe2+ -> Mn2+ + Fe3+", each(f2, f3), "your multipliers"),
    ("1Cl2 -> Cl- + ClO3-", each(f2, f3), "your multipliers"),
    ("MnO4- + H2O2 -> Mn2+ + O2", f2, "several ways, so fix 2 of"),
    ("2MnO4- + H2O2 -> Mn2+ + O2", f2, "several ways, so fix 1 more"),
    ("H2S-->S", f2, "would be misread"),
  )
  var screen = Screen.new(line)
  row = last_row(screen.press(key))
  expect row.contains(said) and reasons.count(reason => row.contains(reason)) == 1
  expect screen.app.notes.text() == line
}

test "with no term to add, F2 and F3 do and say what Tab does" {
  line = each(
    "Ag+ + Cl-->AgCl",
    "C + O2 -> CO + CO2",
    "C + O2 -> CO2",
    "3H2 + O2 -> H2O",
    "O -> O2 -> O3",
    "Just words",
  )
  var screen = Screen.new(line)
  after_tab = screen.press("\t").text()
  screen = Screen.new(line)
  expect screen.press(each(f2, f3)).text() == after_tab
}

test "the help names F2 and F3, and the list of keys still fits on the last row" {
  var screen = Screen.new("")
  expect last_row(screen.press("")).starts_with("tab balance")
  help_text = screen.press(f1).text()
  expect help_text.contains("F2  F3           Complete it in acid, in base")
    and help_text.contains("Save, quit")
}

test "the panel's completions follow the cursor, and each change to the line" {
  var screen = Screen.new("Fe2+ -> Fe3+; Cu -> Cu2+\nSn2+ -> Sn4+")
  expect screen.press("").text().contains("In acid (F2): Fe²⁺ → Fe³⁺ + e⁻")
  expect screen.press(down).text().contains("In acid (F2): Sn²⁺ → Sn⁴⁺ + 2e⁻")
  expect screen.press(up + end).text().contains("In acid (F2): Cu → Cu²⁺ + 2e⁻")
  expect screen.press("{backspace}{backspace}3+").text().contains("In acid (F2): Cu → Cu³⁺ + 3e⁻")
  expect not screen.press(f2).text().contains("In acid")
}

test "“not lowest” fits in the margin, and doesn't hide that there are several ways" {
  (line, margin) = each(
    ("4H2 + 2O2 -> 4H2O", "✓ balanced, not lowest"),
    ("6C + 4O2 -> 4CO + 2CO2", "∞ not unique, not lowest"),
    ("4C + 3O2 -> 2CO + 2CO2", "∞ balanced, not unique"),
  )
  frame = first_frame(line)
  expect margin_in(frame) == margin and frame.text().contains(" Balanced")
}

fn smallest_row(frame: tui.Frame) -> Text? {
  row = try frame.text().lines().first_where(each_row => each_row.contains("Smallest (F4):"))
  row.trim_prefix(" Smallest (F4): ")
}

test "F4 writes the smallest balance that the panel showed, and one undo takes it all back" {
  (line, margin, shown, lowest) = each(
    ("4H2 + 2O2 -> 4H2O", "✓ balanced, not lowest", "2H₂ + O₂ → 2H₂O", "2H2 + O2 -> 2H2O"),
    ("2H2 + 2O2 -> 2H2O", "✗ O off as fixed", "2H₂ + O₂ → 2H₂O", "2H2 + O2 -> 2H2O"),
    ("1Al + O2 -> Al2O3", "✗ O₂ needs 3/4", "4Al + 3O₂ → 2Al₂O₃", "4Al + 3O2 -> 2Al2O3"),
    ("8Al + O2 -> Al2O3", "› try 8 6 → 4", "4Al + 3O₂ → 2Al₂O₃", "4Al + 3O2 -> 2Al2O3"),
    ("8Al + 6O2 -> 4Al2O3", "✓ balanced, not lowest", "4Al + 3O₂ → 2Al₂O₃", "4Al + 3O2 -> 2Al2O3"),
    (
      "Haber: 2 N2 + 6 H2 <=> 4 NH3 + heat.",
      "✓ balanced, not lowest",
      "N₂ + 3H₂ ⇌ 2NH₃",
      "Haber: N2 + 3 H2 <=> 2 NH3 + heat.",
    ),
    (
      "1CH4 + 3O2 -> CO2 + H2O",
      "✗ C, H and O off as fix…",
      "CH₄ + 2O₂ → CO₂ + 2H₂O",
      "1CH4 + 2O2 -> CO2 + 2H2O",
    ),
    (
      "2CuSO4.5H2O -> 2CuSO4 + 10H2O",
      "✓ balanced, not lowest",
      "CuSO₄·5H₂O → CuSO₄ + 5H₂O",
      "CuSO4.5H2O -> CuSO4 + 5H2O",
    ),
    ("12O -> 6O2 -> 4O3", "✓ balanced, not lowest", "6O → 3O₂ → 2O₃", "6O -> 3O2 -> 2O3"),
  )
  var screen = Screen.new(line)
  before = screen.press("")
  expect margin_of(line) == margin and smallest_row(before) == shown
  expect not before.text().contains("Without your multipliers")
  expect smallest_row(screen.press(f4)) is none and screen.app.notes.text() == lowest
  expect margin_of(lowest) == "✓ balanced"
  expect after_keys(line, f4 + undo) == line
  expect after_keys(line, "{end} x{f4}{undo}") == "{line} x"
}

test "Tab, F2 and F3 keep multipliers that aren't the lowest, and F4 then replaces them" {
  key = each("\t", f2, f3)
  expect after_keys("4H2 + 2O2 -> 4H2O", key) == "4H2 + 2O2 -> 4H2O"
  expect after_keys("8Al + O2 -> Al2O3", key) == "8Al + 6O2 -> 4Al2O3"
  expect after_keys("3MnO4- + Fe2+ -> Mn2+ + Fe3+", f2 + f4)
    == "MnO4- + 5Fe2+ + 8H+ -> Mn2+ + 5Fe3+ + 4H2O"
}

test "F4 acts on the reaction at the cursor, which keeps its place" {
  line = "4Na + 2Cl2 -> 4NaCl; 4H2 + 2O2 -> 4H2O"
  expect after_keys(line, end + f4 + "!") == "4Na + 2Cl2 -> 4NaCl; 2H2 + O2 -> 2H2O!"
  expect after_keys(line, f4 + f4) == "2Na + Cl2 -> 2NaCl; 4H2 + 2O2 -> 4H2O"
}

test "with no multiplier wrong, F4 writes the offer" {
  var screen = Screen.new(each("CH4 + O2 -> CO2 + H2O", "CH4 + 2O2 -> CO2 + H2O"))
  before = screen.press("")
  expect smallest_row(before) is none and before.text().contains("Offer: CH₄ + 2O₂ → CO₂ + 2H₂O")
  _ = screen.press(f4)
  expect screen.app.notes.text() == "CH4 + 2O2 -> CO2 + 2H2O"
}

test "with nothing to write, F4 changes nothing and says why" {
  (line, why) = each(
    ("2H2 + O2 -> 2H2O", "in lowest terms already"),
    ("2H2 + 1O2 -> 2H2O", "in lowest terms already"),
    ("2NaCl + 2H2SO4 -> 2Na2SO4", "can't be balanced"),
    ("2MnO4- + 2Fe2+ -> Mn2+ + Fe3+", "can't be balanced"),
    ("2Ag+ + 2Cl-->2AgCl", "no reaction here"),
    ("Water is H2O.", "no reaction here"),
    ("6C + 4O2 -> 4CO + 2CO2", "several ways"),
    ("C + O2 -> 2CO + 1CO2", "several ways"),
    ("1C + 3O2 -> CO + CO2", "several ways"),
  )
  var screen = Screen.new(line)
  expect smallest_row(screen.press("")) is none
  expect last_row(screen.press(f4)).contains(why) and screen.app.notes.text() == line
}

test "F4 changes nothing if the reaction would then be read differently" {
  line = each(
    "In 1909 2N2 + 6H2 -> 4NH3",   // 1909 would become a multiplier.
    "Step 2 2 C + 2 O2 -> 2 CO2",  // So would this 2.
    "2He -> 2He",                  // It would become English.
  )
  var screen = Screen.new(line)
  expect margin_of(line) == "✓ balanced, not lowest" and smallest_row(screen.press("")) is not none
  expect last_row(screen.press(f4)).contains("would be misread") and screen.app.notes.text() == line
}

test "a comma after a number lets F4 write, as README.md says" {
  expect after_keys("In 1909, 2N2 + 6H2 -> 4NH3", f4) == "In 1909, N2 + 3H2 -> 2NH3"
}

test "the help names F4, which does nothing while that's open" {
  var screen = Screen.new("4H2 + 2O2 -> 4H2O")
  help_text = screen.press(f1 + f4).text()
  expect help_text.contains("F4               Replace its multipliers with the smallest balance")
  expect screen.app.is_saved()
}

const scrap_words = ["3", "3 ", "at ", "In", "S", "O2 -> O3"]

const scrap_signs = [
  " ",
  " ",
  " ",
  "(",
  ")",
  ".",
  " . ",
  " · ",
  "*",
  "-",
  "--",
  ";",
  "+",
  "\u{301}",
]

// Lists the formulas of each of a line's reactions, or none for one that can't be read.
fn formulas_in(line: Str) -> List<List<formula.Formula>?> {
  passage.find_all(line).map(found => {
    :reaction(reaction) = found.reading else return none
    reaction.terms.map(term => term.formula)
  })
}

test "whatever surrounds a reaction, F4 leaves it as the panel showed, with the same terms" (
  before: List<u8>,
  after: List<u8>,
) {
  typed = each("2 C + 2O2 -> 2CO2", "2In->2In3++6e-", "2(NH4)2S+4O2-->(NH4)2SO4", "S8 -> 1 S")
  scraps = scrap_words[..] + scrap_signs[..]
  line =
    scraps_from(scraps, before.first_items(4)) + typed + scraps_from(scraps, after.first_items(4))
  var screen = Screen.new(line, (200, 24))
  rows = screen.press("").text().lines()
  shown = rows.last_where(row => row.starts_with(" Smallest (F4): ") or row.starts_with(" Offer: "))
  _ = screen.press(f4)
  written = screen.app.notes.text()
  if written == line { return }

  expect formulas_in(written) == formulas_in(line)
  frame = screen.press("")
  expect frame.text().lines().has(" Balanced.") and smallest_row(frame) is none
  :reaction(reaction) = passage.find_all(written)[0].reading else panic("it can't be read")
  numbers = reaction.written().map(number => if number.to_int() == 1 { "" } else { "{number}" })
  equation = shown?.cut_text(": ").1 else panic("the panel showed no balance")
  terms = equation.replace("→", "+").split_text(" + ")
  expect terms.map(term => "{term[..term.skip(0, formula.digits)]}") == numbers
}

// What F2 and F3 write, and what the panel and the last row say of them.
import system { FakeDisk }
import ./keys { backspace, down, end, f2, f3, home, shift_tab, undo, up }
import ./screens { Screen, after_keys, last_row, margin_of }

with Fs, Disk, FileInfo, FileControl = FakeDisk.new()

const reasons = [
  "one arrow",
  "not in acid",
  "not in base",
  "can't be completed",
  "your multipliers",
  "several ways",
  "would be misread",
]

test "F2 and F3 complete a reaction, and one undo takes it all back" {
  (line, key, completed) = each(
    ("MnO4- + Fe2+ -> Mn2+ + Fe3+", f2, "MnO4- + 5Fe2+ + 8H+ -> Mn2+ + 5Fe3+ + 4H2O"),
    ("MnO4- + Fe2+ -> Mn2+ + Fe3+", f3, "MnO4- + 5Fe2+ + 4H2O -> Mn2+ + 5Fe3+ + 8OH-"),
    ("3MnO4- + Fe2+ -> Mn2+ + Fe3+", f2, "3MnO4- + 15Fe2+ + 24H+ -> 3Mn2+ + 15Fe3+ + 12H2O"),
    (
      "Bleach (Cl2->Cl-+ClO-) forms in the cold.",
      f3,
      "Bleach (Cl2 + 2OH- ->Cl-+ClO- + H2O) forms in the cold.",
    ),
    ("Cl2 + heat -> Cl- + ClO3-", f3, "3Cl2 + heat + 6OH- -> 5Cl- + ClO3- + 3H2O"),
    ("SO2(g) -> SO4^2-(aq)", f2, "SO2(g) + 2H2O(l) -> SO4^2-(aq) + 4H+(aq) + 2e-"),
    ("MnO4-(aq) + e- -> MnO2(s)", f3, "MnO4-(aq) + 3e- + 2H2O(l) -> MnO2(s) + 4OH-(aq)"),
    ("SO2(g) -> SO4^2-", f2, "SO2(g) + 2H2O -> SO4^2- + 4H+ + 2e-"),
    ("MnO4- + H3O+ -> Mn2+", f2, "MnO4- + 8H3O+ + 5e- -> Mn2+ + 12H2O"),
    ("O2(g) -> HO-(aq)", f3, "O2(g) + 2H2O(l) + 4e- -> 4HO-(aq)"),
    ("CuSO4.5H2O -> CuSO4", each(f2, f3), "CuSO4.5H2O -> CuSO4 + 5H2O"),
    ("CH4 + O2 -> CO2 + H2O", each(f2, f3), "CH4 + 2O2 -> CO2 + 2H2O"),
    ("H2O2 -> O2", each(f2, f3), "2H2O2 -> O2 + 2H2O"),
    ("H2O2 -> H2O", f2, "H2O2 + 2H+ + 2e- -> 2H2O"),
  )
  expect after_keys(line, key) == completed
  expect margin_of(completed)
    == if line.starts_with("3MnO4-") { "✓ balanced, not lowest" } else { "✓ balanced" }
  expect after_keys(line, key + undo) == line
  expect after_keys(line, "{end} x{key}{undo}") == "{line} x"
}

test "the margin and Tab take a skeleton as it's written" {
  line = "MnO4- + Fe2+ -> Mn2+ + Fe3+"
  expect margin_of(line) == "✗ O unmatched" and after_keys(line, "\t") == line
}

test "F2 and F3 act on the reaction at the cursor, which is then like any other" {
  var screen = Screen.new("Fe2+ -> Fe3+; Cr2O7^2- -> Cr3+.")
  _ = screen.press(end + f2)
  expect screen.app.notes.text() == "Fe2+ -> Fe3+; Cr2O7^2- + 14H+ + 6e- -> 2Cr3+ + 7H2O."
  _ = screen.press(home + f3)
  expect screen.app.notes.text() == "Fe2+ -> Fe3+ + e-; Cr2O7^2- + 14H+ + 6e- -> 2Cr3+ + 7H2O."
  _ = screen.press(end + shift_tab)
  expect screen.app.notes.text() == "Fe2+ -> Fe3+ + e-; Cr2O7^2- + H+ + e- -> Cr3+ + H2O."
}

test "multipliers choose among several completions, and the result isn't called unique" {
  completed = "2MnO4- + 5H2O2 + 6H+ -> 2Mn2+ + 5O2 + 8H2O"
  expect after_keys("2MnO4- + 5H2O2 -> Mn2+ + O2", f2) == completed
  expect margin_of(completed) == "∞ balanced, not unique"
}

test "the half-equation of hydrogen peroxide can be had as README.md says" {
  expect after_keys("1H2O2 -> 1O2 + e-", f2) == "1H2O2 -> 1O2 + 2e- + 2H+"
  expect after_keys("1H2O2 -> 1O2 + e-", f3) == "1H2O2 + 2OH- -> 1O2 + 2e- + 2H2O"
}

test "a key that writes nothing gives just one reason, on the last row" {
  (line, key, said) = each(
    ("Mn2+ -> MnO2 -> MnO4-", each(f2, f3), "one arrow"),
    ("O2(g) -> HO-(aq)", f2, "not in acid"),
    ("MnO4- + H3O+ -> Mn2+", f3, "not in base"),
    ("MnO4- + Fe2+ + H2O -> Mn2+ + Fe3+", f2, "can't be completed"),
    ("NaCl + H2SO4 -> Na2SO4", each(f2, f3), "can't be completed"),
    ("1MnO4- + 1Fe2+ -> Mn2+ + Fe3+", each(f2, f3), "your multipliers"),
    ("1Cl2 -> Cl- + ClO3-", each(f2, f3), "your multipliers"),
    ("MnO4- + H2O2 -> Mn2+ + O2", f2, "several ways, so fix 2 of"),
    ("2MnO4- + H2O2 -> Mn2+ + O2", f2, "several ways, so fix 1 more"),
    ("H2S-->S", f2, "would be misread"),
  )
  var screen = Screen.new(line)
  row = last_row(screen.press(key))
  expect row.contains(said) and reasons.count(reason => row.contains(reason)) == 1
  expect screen.app.notes.text() == line
}

test "with no term to add, F2 and F3 do and say what Tab does" {
  line = each(
    "Ag+ + Cl-->AgCl",
    "C + O2 -> CO + CO2",
    "C + O2 -> CO2",
    "3H2 + O2 -> H2O",
    "O -> O2 -> O3",
    "Just words",
  )
  var screen = Screen.new(line)
  after_tab = screen.press("\t").text()
  screen = Screen.new(line)
  expect screen.press(each(f2, f3)).text() == after_tab
}

test "the panel's completions follow the cursor, and each change to the line" {
  var screen = Screen.new("Fe2+ -> Fe3+; Cu -> Cu2+\nSn2+ -> Sn4+")
  expect screen.press("").text().contains("In acid (F2): Fe²⁺ → Fe³⁺ + e⁻")
  expect screen.press(down).text().contains("In acid (F2): Sn²⁺ → Sn⁴⁺ + 2e⁻")
  expect screen.press(up + end).text().contains("In acid (F2): Cu → Cu²⁺ + 2e⁻")
  expect screen.press("{backspace}{backspace}3+").text().contains("In acid (F2): Cu → Cu³⁺ + 3e⁻")
  expect not screen.press(f2).text().contains("In acid")
}

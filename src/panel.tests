fn shown(line: Str, columns: Size = 60) -> List<Text> {
  var remembered = memo.Memo.new()
  rows(line, edit remembered, 0, columns).map(row => row.map(run => run.text).join(""))
}

test "both sides are counted as they're written, and differences are marked" {
  expect shown("Cu + 2Ag+ -> Cu2+ + Ag") == [
    "Offer: Cu + 2Ag⁺ → Cu²⁺ + 2Ag",
    "           Cu  Ag≠  charge",
    "left        1    2      +2",
    "right       1    1      +2",
  ]
}

test "every side of a chain is counted" {
  expect shown("O -> O2 -> O3")[2..] == ["side 1      1", "side 2      2", "side 3      3"]
}

test "a wide table goes on below" {
  expect shown("CHON -> NOHC", 20)[1..].map(row => row.words().list().join(" "))
    == ["C H", "left 1 1", "right 1 1", "O N", "left 1 1", "right 1 1"]
}

test "a formula in a sentence has its atoms listed" {
  expect shown("[Fe(CN)6]4- is pale") == ["[Fe(CN)₆]⁴⁻: 1 Fe, 6 C, 6 N, charge -4"]
}

test "what F2 and F3 would write comes after the counts" {
  expect shown("MnO4- + Fe2+ -> Mn2+ + Fe3+")[4..6] == [
    "In acid (F2): MnO₄⁻ + 5Fe²⁺ + 8H⁺ → Mn²⁺ + 5Fe³⁺ + 4H₂O",
    "In base (F3): MnO₄⁻ + 5Fe²⁺ + 4H₂O → Mn²⁺ + 5Fe³⁺ + 8OH⁻",
  ]
}

fn completions_on(line: Str) -> List<Text> {
  shown(line, 100).filter(row => row.starts_with("In "))
}

test "a key is only shown if it would add a term" {
  expect completions_on("O2(g) -> HO-(aq)") == ["In base (F3): O₂(g) + 2H₂O(l) + 4e⁻ → 4HO⁻(aq)"]
  expect completions_on("H2S-->S") == ["In base (F3): H₂S + 2OH⁻ → S + 2H₂O + 2e⁻"]
  line = each(
    "CH4 + O2 -> CO2 + H2O",
    "3H2 + O2 -> H2O",
    "MnO4- + H2O2 -> Mn2+ + O2",
    "1Cl2 -> Cl- + ClO3-",
    "Mn2+ -> MnO2 -> MnO4-",
  )
  expect completions_on(line) == []
}

test "a completion that the multipliers chose is called one of several" {
  expect completions_on("2MnO4- + 5H2O2 -> Mn2+ + O2") == [
    "In acid (F2): one of several ways: 2MnO₄⁻ + 5H₂O₂ + 6H⁺ → 2Mn²⁺ + 5O₂ + 8H₂O",
    "In base (F3): one of several ways: 2MnO₄⁻ + 5H₂O₂ → 2Mn²⁺ + 5O₂ + 2H₂O + 6OH⁻",
  ]
}

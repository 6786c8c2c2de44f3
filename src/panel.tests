fn shown(line: Str, columns: Size = 60) -> List<Text> {
  var remembered = memo.Memo.new()
  rows(line, remembered.review(line), 0, columns).map(row => row.map(run => run.text).join(""))
}

test "both sides are counted as they're written, and differences are marked" {
  expect shown("Cu + 2Ag+ -> Cu2+ + Ag") == [
    "Offer: Cu + 2Ag⁺ → Cu²⁺ + 2Ag",
    "           Cu  Ag≠  charge",
    "left        1    2      +2",
    "right       1    1      +2",
  ]
}

test "every side of a chain is counted" {
  expect shown("O -> O2 -> O3")[2..] == ["side 1      1", "side 2      2", "side 3      3"]
}

test "a wide table goes on below" {
  expect shown("CHON -> NOHC", 20)[1..].map(row => row.words().list().join(" "))
    == ["C H", "left 1 1", "right 1 1", "O N", "left 1 1", "right 1 1"]
}

test "a formula in a sentence has its atoms listed" {
  expect shown("[Fe(CN)6]4- is pale") == ["[Fe(CN)₆]⁴⁻: 1 Fe, 6 C, 6 N, charge -4"]
}

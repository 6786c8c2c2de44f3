// Returns the margin's note, and then the panel's paragraphs.
fn said_of(line: Str) -> List<Text> {
  remark = on_passage(line, passage.find_all(line)[0])
  ["{remark.tone.sign} {remark.brief}"] + remark.details
}

test "a single balance is offered, and then confirmed" {
  expect said_of("H2 + O2 -> H2O") == ["› try 2 1 → 2", "Offer: 2H₂ + O₂ → 2H₂O"]
  expect said_of(each("2H2 + O2 -> 2H2O", "C + O2 -> CO2")) == ["✓ balanced", "Balanced."]
}

test "a balance whose multipliers all share a factor is called not lowest" {
  line = each(
    "4H2 + 2O2 -> 4H2O",
    "Haber: 2 N2 + 6 H2 <=> 4 NH3 + heat.",
    "12O -> 6O2 -> 4O3",
    "100000000000000000039C -> 100000000000000000039C",
  )
  expect said_of(line)[0] == "✓ balanced, not lowest"
}

test "a blank counts as 1, and a factor that only some multipliers have is none" {
  expect said_of(each("2H2O -> 2H2 + O2", "2H2 + 1O2 -> 2H2O", "15C2 -> 10C3 -> 6C5"))[0]
    == "✓ balanced"
}

test "several balances are explained" {
  expect said_of("C + O2 -> CO + CO2") == [
    "∞ 2 independent ways",
    "There's no single way to balance this. Fix 2 of the multipliers to choose.",
    "It's a mix of 2 independent balances:",
    "  2C + O₂ → 2CO",
    "  C + O₂ → CO₂",
  ]
  expect said_of("C + O2 -> 2CO + CO2")[1].contains("Fix 1 more of")
  expect said_of("C + O2 -> 2CO + 1CO2")[..2] == [
    "∞ one way: 3 2 → 2 1",
    "One of several ways, chosen by your multipliers: 3C + 2O₂ → 2CO + CO₂",
  ]
  expect said_of(each("3C + 2O2 -> 2CO + CO2", "H2 + Pt -> H2 + Pt"))[0] == "∞ balanced, not unique"
}

test "whatever is fixed, several balances are never shown as one" {
  numbers = [each("", "1", "3"), each("", "1", "2"), each("", "1", "2"), each("", "1", "2")]
  said = said_of("{numbers[0]}C + {numbers[1]}O2 -> {numbers[2]}CO + {numbers[3]}CO2")
  expect said[0].starts_with("∞") or said[0].starts_with("✗")
  expect said.has("It's a mix of 2 independent balances:")
}

test "an unmatched element is named, with its side" {
  expect said_of("CH4 + O2 -> H2O + N2")
    == ["✗ C and N unmatched", "Can't be balanced. C is only on the left. N is only on the right."]
  expect said_of("C -> CO -> CO2")[1] == "Can't be balanced. O isn't on every side."
  expect said_of("H2O -> H2O2") == [
    "✗ H and O conflict",
    "Can't be balanced. No multipliers make H and O agree at the same time.",
  ]
}

test "a charge that may have been misread gets a hint" {
  expect said_of("Fe -> Fe2+")[2].contains("type ^ before it")
  expect said_of("Fe -> Fe^2+") == [
    "✗ charge unmatched",
    "Can't be balanced. The charge can't be made equal. Is an e- missing?",
  ]
}

test "trouble with fixed multipliers shows the balance without them" {
  expect said_of("3H2 + O2 -> H2O") == [
    "✗ O₂ needs 3/2",
    "With the multipliers that you fixed, O₂ would need 3/2, which isn't whole.",
    "Smallest (F4): 2H₂ + O₂ → 2H₂O",
  ]
  expect said_of("2H2 + O2 -> 4H2O")[1] == "With the multipliers that you fixed, H can't agree."
}

test "the smallest balance is shown whenever a multiplier that's written differs from it" {
  expect said_of("4H2 + 2O2 -> 4H2O")
    == ["✓ balanced, not lowest", "Balanced.", "Smallest (F4): 2H₂ + O₂ → 2H₂O"]
  expect said_of("2H2 + 2O2 -> 2H2O") == [
    "✗ O off as fixed",
    "With the multipliers that you fixed, O can't agree.",
    "Smallest (F4): 2H₂ + O₂ → 2H₂O",
  ]
  expect said_of("8Al + O2 -> Al2O3")
    == ["› try 8 6 → 4", "Offer: 8Al + 6O₂ → 4Al₂O₃", "Smallest (F4): 4Al + 3O₂ → 2Al₂O₃"]
  expect said_of("1N2 + 6 H2 <=> NH3 + heat").last() == "Smallest (F4): N₂ + 3H₂ ⇌ 2NH₃"
}

test "no smallest balance is shown if no multiplier is wrong, or if there isn't just one way" {
  line = each(
    "CH4 + O2 -> CO2 + H2O",
    "CH4 + 2O2 -> CO2 + H2O",
    "1CH4 + 2O2 -> CO2 + 2H2O",
    "2NaCl + 2H2SO4 -> 2Na2SO4",
    "6C + 4O2 -> 4CO + 2CO2",
    "C + O2 -> 4CO + 2CO2",
    "1C + 3O2 -> CO + CO2",
  )
  expect not said_of(line).any(text => text.contains("Smallest"))
}

test "a word that can't be read is quoted" {
  expect said_of("ch4 + O2 -> CO2")[0] == "? can't read ch4"
  expect said_of("CH4 O2 -> CO2")[0] == "? stray CH4"
}

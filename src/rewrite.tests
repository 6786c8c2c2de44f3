import ./balance
import ./helpers { integers, reaction_in }

// In these lines, | stands for the cursor.
fn changed(marked: Str, change: fn(Str, Size, Reaction) -> Rewritten) -> Text {
  line = marked.replace("|", "")
  var after = change(line, marked.find_or_end('|'), reaction_in(line))
  after.line.insert(after.cursor, "|")
  after.line
}

fn filled_with(marked: Str, multipliers: [Int]) -> Text {
  changed(marked, (line, cursor, reaction) => filled(line, cursor, reaction, integers(multipliers)))
}

test "multipliers go in front of their formulas, and the cursor keeps its place" {
  expect filled_with("Sö (H2+O|2  -> H2O).", [2, 1, 2]) == "Sö (2H2+O|2  -> 2H2O)."
  expect filled_with("|H2 + O2 -> H2O", [20, 10, 20]) == "|20H2 + 10O2 -> 20H2O"
  expect filled_with("H2 + O2 -> H2O, hot|", [2, 1, 2]) == "2H2 + O2 -> 2H2O, hot|"
}

test "a fixed multiplier keeps its spelling" {
  expect filled_with("2  H2 + 1O2 -> H2O|", [2, 1, 2]) == "2  H2 + 1O2 -> 2H2O|"
}

fn corrected_to(marked: Str, multipliers: [Int]) -> Text {
  changed(
    marked,
    (line, cursor, reaction) => corrected(line, cursor, reaction, integers(multipliers)),
  )
}

test "a wrong multiplier is replaced and keeps its spaces, or goes with them if 1 is right" {
  expect corrected_to("12 \tH2 + 10  O|2 -> 4H2O", [2, 1, 2]) == "2 \tH2 + O|2 -> 2H2O"
  expect corrected_to("|1 H2 + 1O2 -> H2O", [20, 10, 20]) == "|20 H2 + 10O2 -> 20H2O"
}

test "a multiplier that's right stays as it was typed, even a 1" {
  expect corrected_to("1 CH4 + 3O2 -> CO2 + 2  H2O|", [1, 2, 1, 2])
    == "1 CH4 + 2O2 -> CO2 + 2  H2O|"
}

test "clearing takes out the multipliers, but not a hydrate's count" {
  expect changed("1. 2 CuSO4.5H2O -> 2CuSO4 + 1|0H2O", cleared) == "1. CuSO4.5H2O -> CuSO4 + |H2O"
}

test "a balanced line reads back as the same formulas, and agrees" {
  written = each(
    "Fe + O2 -> Fe2O3",
    "Na+ + e- + Cl2 -> NaCl",
    "(NH4)2Cr2O7 (s) + heat -> Cr2O3 + N2 + H2O",
    "Al + H+ <=> Al3+ + 6 H2",
  )
  line =
    each("{written}", "1. “{written}”", "So ({written}) at 25 C").replace(" + ", each(" + ", "+"))
  before = reaction_in(line)
  :settled(multipliers) = balance.judge(before).outcome else panic("{line} isn't settled")
  balanced = filled(line, 0, before, multipliers).line
  after = reaction_in(balanced)

  expect after.terms.map(term => term.formula) == before.terms.map(term => term.formula)
  expect after.written() == multipliers
  expect cleared(balanced, 0, after) == cleared(line, 0, before)
}

// In these lines, | stands for the cursor.
fn attempted(marked: Str, medium: Medium) -> Attempt {
  line = marked.replace("|", "")
  attempt(line, marked.find('|') else 0, passage.find_all(line)[0], medium)
}

fn completed(marked: Str, medium: Medium) -> Text {
  :completed(done) = attempted(marked, medium) else panic("{marked} isn't completed")
  var line = done.rewritten.line
  if marked.has('|') { line.insert(done.rewritten.cursor, "|") }
  line
}

test "terms are added after their side's last one, in the order water, ion, electrons" {
  expect completed("Cr2O7^2- -> Cr3+.", :acid) == "Cr2O7^2- + 14H+ + 6e- -> 2Cr3+ + 7H2O."
  expect completed("“NO3- <=> NO2-”, é", :base) == "“NO3- + H2O + 2e- <=> NO2- + 2OH-”, é"
  expect completed("Cl2 + heat -> Cl- + ClO3- + hν", :base)
    == "3Cl2 + heat + 6OH- -> 5Cl- + ClO3- + hν + 3H2O"
  expect completed("2 CuSO4 · 5H2O (s) -> CuSO4 (s) at last", :acid)
    == "2 CuSO4 · 5H2O (s) -> 2CuSO4 (s) + 10H2O(l) at last"
}

test "a space is only added where a new term would touch the arrow" {
  expect completed("Fe3+->Fe2+", :acid) == "Fe3+ + e- ->Fe2+"
  expect completed("Fe2+->Fe3+", :acid) == "Fe2+->Fe3+ + e-"
  expect completed("Fe3+\u{a0}→Fe2+", :acid) == "Fe3+ + e-\u{a0}→Fe2+"
  expect completed("SO2-->SO3", :acid) == "SO2 + H2O -->SO3 + 2H+ + 2e-"
}

test "the cursor keeps its place, and moves past the terms that are added there" {
  (before, after) = each(
    ("|Cl2 -> Cl- + ClO3-", "|3Cl2 + 6OH- -> 5Cl- + ClO3- + 3H2O"),
    ("Cl2| -> Cl- + ClO3-", "3Cl2 + 6OH-| -> 5Cl- + ClO3- + 3H2O"),
    ("Cl2 -> Cl- + Cl|O3-", "3Cl2 + 6OH- -> 5Cl- + Cl|O3- + 3H2O"),
    ("Cl2 -> Cl- + ClO3-|", "3Cl2 + 6OH- -> 5Cl- + ClO3- + 3H2O|"),
    ("Cl2 -> Cl- + ClO3-, h|ot", "3Cl2 + 6OH- -> 5Cl- + ClO3- + 3H2O, h|ot"),
  )
  expect completed(before, :base) == after
}

test "a line that would be read differently isn't completed" {
  // A charge would put the arrow in doubt, unless a term comes between it and the formula.
  expect attempted("H2S-->S", :acid) is :misread
  expect completed("H2S-->S", :base) == "H2S + 2OH- -->S + 2H2O + 2e-"

  // Once the line has O, the word beside the reaction seems a term.
  expect attempted("S -> H2S SO", :base) is :misread
}

test "a reaction that can't be read, or needs no terms, is left to Tab" {
  expect attempted(each("Ag+ + Cl-->AgCl", "H2 + O2 -> H2O"), :acid) is :like_tab
  expect attempted("Na -> Cl2", :acid) is :refused(:impossible)
}

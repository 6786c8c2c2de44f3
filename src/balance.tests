import ./helpers { integers, reaction_in }

fn verdict_on(line: Str) -> Verdict { judge(reaction_in(line)) }

fn only(multipliers: [Int]) -> Verdict {
  Verdict { ways: 1, outcome: :settled(integers(multipliers)), smallest: integers(multipliers) }
}

fn impossible(take conflict: Conflict) -> Verdict {
  Verdict { ways: 0, outcome: :impossible(conflict) }
}

test "textbook reactions get their smallest multipliers" {
  expect verdict_on("C8H18 + O2 -> CO2 + H2O") == only([2, 25, 16, 18])
  expect verdict_on("Ca3(PO4)2 + SiO2 + C -> CaSiO3 + P4 + CO") == only([2, 6, 10, 6, 1, 10])
  expect verdict_on("CuSO4.5H2O + heat -> CuSO4 + H2O") == only([1, 1, 5])
  expect verdict_on("O -> O2 -> O3") == only([6, 3, 2])
  expect verdict_on(
    "[Cr(N2H4CO)6]4[Cr(CN)6]3 + KMnO4 + H2SO4 -> K2Cr2O7 + MnSO4 + CO2 + KNO3 + K2SO4 + H2O"
  ) == only([10, 1176, 1399, 35, 1176, 420, 660, 223, 1879])
}

test "charge is balanced along with the atoms" {
  expect verdict_on("Cu + Ag+ -> Cu2+ + Ag") == only([1, 2, 1, 2])
  expect verdict_on("Cr2O7^2- + H+ + e- -> Cr3+ + H2O") == only([1, 14, 6, 2, 7])
}

test "multipliers can outgrow a machine word" {
  :settled(multipliers) = verdict_on("C99999999999999999999 -> C100000000000000000000").outcome
    else panic("it wasn't settled")
  expect "{multipliers[0]} {multipliers[1]}" == "100000000000000000000 99999999999999999999"
}

test "fixed multipliers are kept, and set the scale" {
  expect verdict_on(each("H2 + 3O2 -> H2O", "6H2 + O2 -> 6H2O"))
    == Verdict { ..only([2, 1, 2]), outcome: :settled(integers([6, 3, 6])) }
}

test "a fixed multiplier may call for a fraction, or clash with another" {
  half = Fraction { term: 1, numerator: Integer.from_int(3), denominator: Integer.from_int(2) }
  expect verdict_on("3H2 + O2 -> H2O") == Verdict { ..only([2, 1, 2]), outcome: :fraction(half) }
  expect verdict_on("2H2 + O2 -> 4H2O").outcome == :clash(:each_of([:element("H")]))
  expect verdict_on("2H2 + 2O2 -> H2O").outcome == :clash(:together([:element("H"), :element("O")]))
}

test "the unmatched elements are named" {
  expect verdict_on("CH4 + N2 + O2 -> H2O") == impossible(:each_of([:element("C"), :element("N")]))
  expect verdict_on("2Fe -> Fe2+") == impossible(:each_of([:charge]))
  expect verdict_on("Fe3+ + Na -> Fe2+ + Na") == impossible(:together([:element("Fe"), :charge]))
}

test "a term can't be given zero, or be moved across the arrow" {
  expect verdict_on("H2 + H2O -> O2") == impossible(:each_of([:element("H")]))
  expect verdict_on("H2O2 -> H2O + H2") == impossible(:together([:element("H"), :element("O")]))
  expect verdict_on("C + O2 + N2 -> CO + CO2") == impossible(:each_of([:element("N")]))
}

test "several balances are reported as several, whatever is fixed" {
  expect verdict_on("C + O2 -> CO + CO2") == Verdict { ways: 2, outcome: :open(2) }
  expect verdict_on("4C + O2 -> CO + CO2") == Verdict { ways: 2, outcome: :open(1) }
  expect verdict_on("C + O2 -> 2CO + 1CO2")
    == Verdict { ways: 2, outcome: :settled(integers([3, 2, 2, 1])) }
  expect verdict_on("H2 + Cl2 + Pt -> 2HCl + Pt") == Verdict { ways: 2, outcome: :open(1) }
}

test "the simplest balances are independent" {
  reaction = reaction_in("C + O2 -> CO + CO2")
  expect simplest_balances(reaction, 3) == [integers([2, 1, 2, 0]), integers([1, 1, 0, 1])]
  expect simplest_balances(reaction, 1).size == 1
}

// The rest compares the verdicts with a search that tries every small multiplier.

type Count = Int where 0 <= it <= 2
type Charge = Int where -1 <= it <= 1
type Fixed = Int where 1 <= it <= 4

type Species { carbon: Count, hydrogen: Count, charge: Charge, fixed: Fixed? }
  where carbon + hydrogen > 0

const search_limit = 8

fn spelled(species: Species) -> Text {
  multiplier = if species.fixed is some(fixed) { "{fixed}" } else { "" }
  atoms = "C".repeat(species.carbon) + "H".repeat(species.hydrogen)
  multiplier + atoms + ["^-", "", "^+"][species.charge + 1]
}

// Lists the balances that use multipliers up to the limit, whatever is fixed.
fn searched(terms: [Species], left_size: Int) -> List<List<Int>> {
  var found = List<List<Int>>()
  for code in 0..search_limit.pow(terms.size) {
    multipliers = List.filled_by(terms.size, at => code / search_limit.pow(at) % search_limit + 1)
    var carbon = 0, hydrogen = 0, charge = 0
    for at, term in terms {
      times = if at < left_size { multipliers[at] } else { -multipliers[at] }
      carbon += times * term.carbon
      hydrogen += times * term.hydrogen
      charge += times * term.charge
    }

    if carbon == 0 and hydrogen == 0 and charge == 0 { found.push(multipliers) }
  }

  found
}

fn keeps_fixed(terms: [Species], multipliers: [Int]) -> Bool {
  for at, term in terms {
    if term.fixed is some(fixed) and fixed != multipliers[at] { return false }
  }

  true
}

fn in_proportion(a: [Int], b: [Int]) -> Bool { a.map(x => x * b[0]) == b.map(x => x * a[0]) }

test "verdicts agree with a search" (a: Species, b: Species?, c: Species, d: Species?) {
  left = [some(a), b].filter_map(species => species)
  right = [some(c), d].filter_map(species => species)
  line = [left, right].map(side => side.map(spelled).join(" + ")).join(" -> ")
  all = searched(left + right, left.size)
  kept = all.filter(multipliers => keeps_fixed(left + right, multipliers))
  verdict = verdict_on(line)

  if all.any(other => not in_proportion(all[0], other)) { expect verdict.ways > 1 }
  match verdict.outcome {
    :settled(offered) => {
      small = offered.map(number => number.to_int() else panic("it's far too large"))
      expect kept.has(small) or small.any(number => number > search_limit)
      expect kept.all(other => in_proportion(small, other) and small[0] <= other[0])
    }
    :open(_) => expect verdict.ways > 1
    :impossible(_) => expect all.is_empty()
    :clash(_) | :fraction(_) => expect kept.is_empty()
  }

  if verdict.ways > 0 {
    balances = simplest_balances(reaction_in(line), 4)
    expect min(verdict.ways, 2) <= balances.size <= verdict.ways
    expect balances.all(balance => reaction_in(line).agrees(balance))
  }
}

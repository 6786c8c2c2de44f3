import ./helpers { reaction_in }

// Lists the written terms' multipliers, and then what's added on the left and on the right.
fn planned(line: Str, medium: Medium) -> Text {
  :planned(plan) = complete(reaction_in(line), medium) else panic("there's no plan for {line}")
  sides = [0, 1].map(side => {
    added = plan.additions.filter(term => term.side == side)
    added.map(term => "{term.multiplier}{term.formula}").join(" ")
  })

  "{plan.multipliers.map(number => "{number}").join(" ")}: {sides.join(" | ")}".trim()
}

fn refusal(line: Str, medium: Medium) -> Refusal? {
  if complete(reaction_in(line), medium) is :refused(reason) { reason } else { none }
}

test "water and the medium's ion go on whichever side needs them" {
  expect planned("MnO4- + Fe2+ -> Mn2+ + Fe3+", :acid) == "1 5 1 5: 8H+ | 4H2O"
  expect planned("MnO4- + Fe2+ -> Mn2+ + Fe3+", :base) == "1 5 1 5: 4H2O | 8OH-"
  expect planned("3MnO4- + Fe2+ -> Mn2+ + Fe3+", :acid) == "3 15 3 15: 24H+ | 12H2O"
}

test "each step is only taken if those before it allow no balance" {
  medium = each(Medium.all)
  line = each("CH4 + O2 -> CO2 + H2O", "3H2 + 3O2 -> H2O", "C + O2 -> CO + CO2", "O -> O2 -> O3")
  expect complete(reaction_in(line), medium) is :not_needed
  expect planned("H2O2 -> O2", medium) == "2 1:  | 2H2O"
  expect planned("Fe2+ -> Fe3+", medium) == "1 1:  | 1e-"
}

test "multipliers don't bring in electrons" {
  expect refusal(each("1H2O2 -> 1O2", "1Cl2 -> Cl- + ClO3-"), each(Medium.all)) == :fixed
}

test "a species that's written is never added, however it's spelled" {
  expect planned("H2O2 -> {each("H2O", "HOH", "OH2")}", :acid) == "1 2: 2H+ 2e- |"
  expect planned("MnO4- + {each("H3O+", "OH3^+")} -> Mn2+", :acid) == "1 8 1: 5e- | 12H2O"
  expect planned("O2 -> {each("OH-", "HO-(aq)")}", :base) == "1 4: 2H2O 4e- |"
  line = each("MnO4- + Fe2+ + H2O -> Mn2+ + Fe3+", "MnO4- -> Mn2+ + H+", "Fe2+ + e-(aq) -> Fe3+")
  expect refusal(line, :acid) == :impossible
}

test "what only resembles a species doesn't count as written" {
  expect planned("CuSO4.5H2O -> CuSO4", each(Medium.all)) == "1 1:  | 5H2O"
  expect planned("D2O -> D2", :acid) == "1 1: 2H+ 2e- | 1H2O"
  expect planned("Na + OH -> Na+", :acid) == "1 1 1: 1H+ | 1H2O"
}

test "added terms have states only if every formula but the electrons has" {
  expect planned("SO2(g) -> SO4^2-(aq)", :acid) == "1 1: 2H2O(l) | 4H+(aq) 2e-"
  expect planned("MnO4- (aq) + e- -> MnO2↓", :base) == "1 3 1: 2H2O(l) | 4OH-(aq)"
  expect planned("SO2(g) -> SO4^2-", :acid) == "1 1: 2H2O | 4H+ 2e-"
}

test "several completions need multipliers to choose, and are still called several" {
  expect refusal("MnO4- + H2O2 -> Mn2+ + O2", :acid) == :open(2, 2)
  expect refusal("2MnO4- + H2O2 -> Mn2+ + O2", :acid) == :open(1, 2)
  expect complete(reaction_in("2MnO4- + 5H2O2 -> Mn2+ + O2"), :acid)
    is :planned(Plan { is_one_of_several: true, .. })
  expect complete(reaction_in("2MnO4- + 10Fe2+ -> Mn2+ + Fe3+"), :acid)
    is :planned(Plan { is_one_of_several: false, .. })
}

test "the first reason that applies is given" {
  expect refusal("1Mn + OH- -> 2MnO2 -> Na", :acid) == :chain
  expect refusal("1Mn + OH- -> 2MnO2 + Na", :acid) == :other_medium
  expect refusal("1Mn + {each("H+", "H3O+")} -> 2MnO2 + Na", :base) == :other_medium
  expect refusal("1Mn -> 2MnO2 + Na", :acid) == :impossible
  expect refusal("1MnO4- + H2O2 -> 2Mn2+ + O2", :acid) == :fixed
}

import ./helpers { integers, reaction_in }

test "each side is counted with its multipliers" {
  reaction = reaction_in("2Al(OH)4- + 3H+ -> Al2O3 + H2O")
  totals = [0, 1].map(side => reaction.quantities()
    .map(quantity => { reaction.total(reaction.written(), quantity, side) }))

  expect reaction.quantities() == [:element("Al"), :element("O"), :element("H"), :charge]
  expect totals == [integers([2, 8, 11, 1]), integers([2, 4, 2, 0])]
}

test "the sides agree only if the charge does too, across every arrow" {
  expect reaction_in("H2 + O2 -> H2O").agrees(integers([2, 1, 2]))
  expect not reaction_in("Fe -> Fe2+").agrees(integers([1, 1]))
  expect not reaction_in("O -> O2 -> O3").agrees(integers([2, 1, 1]))
}

test "multipliers are allowed if they're positive and keep the fixed ones" {
  reaction = reaction_in("4H2 + O2 -> H2O")
  expect reaction.allows(integers([4, 2, 4]))
  expect not reaction.allows(integers(each([2, 1, 2], [4, 0, 4], [4, -2, 4])))
  expect not reaction.allows(integers([4, 2]))
}

// Shows that the balances of a step's remainder are just the completions that the step allows.
part of redox

// The one supply that holds this much H, O and charge.
spec fn supply_of(medium: Medium, h: Int, o: Int, charge: Int) -> Supply {
  if medium is :base {
    Supply { water: h - o, ion: 2 * o - h, electrons: h - 2 * o - charge }
  } else {
    Supply { water: o, ion: h - 2 * o, electrons: h - 2 * o - charge }
  }
}

// What's counted in the place of a quantity, given its amount and the supply of the same things.
spec fn Step.kept(self, quantity: Quantity, amount: Int, supply: Supply) -> Int {
  if quantity == oxygen {
    return if @water { 0 } else { supply.water }
  }

  if quantity == hydrogen {
    return if @ion { 0 } else { supply.ion }
  }

  if quantity is :charge {
    return if @electrons { 0 } else { supply.electrons }
  }

  amount
}

spec fn Step.recounts(self, rest: Reaction, reaction: Reaction) -> Bool {
  rest.terms.size == reaction.terms.size and every at, term in reaction.terms {
    written = term.formula
    supply =
      supply_of(@medium, written.holds(hydrogen), written.holds(oxygen), written.holds(:charge))
    rest.terms[at].side == term.side and every quantity: Quantity {
      rest.terms[at].formula.holds(quantity) == @kept(quantity, written.holds(quantity), supply)
    }
  }
}

// Recounting each term and adding them up is the same as recounting their sum.
proof fn Step.recounts_sums(
  self,
  reaction: Reaction,
  rest: Reaction,
  multipliers: [Integer],
  quantity: Quantity,
  side: Int,
  count: Int,
) {
  require @recounts(rest, reaction)
  claim rest.held(multipliers, quantity, side, count) == @kept(
    quantity,
    reaction.held(multipliers, quantity, side, count),
    supply_of(
      @medium,
      reaction.held(multipliers, hydrogen, side, count),
      reaction.held(multipliers, oxygen, side, count),
      reaction.held(multipliers, :charge, side, count),
    ),
  )

  if count <= 0 or count > reaction.terms.size or count > multipliers.size { return }
  @recounts_sums(reaction, rest, multipliers, quantity, side, count - 1)
  last = reaction.terms[count - 1].formula
  @recounts_multiples(
    quantity,
    multipliers[count - 1].value(),
    last.holds(quantity),
    last.holds(hydrogen),
    last.holds(oxygen),
    last.holds(:charge),
  )
}

proof fn Step.recounts_multiples(
  self,
  quantity: Quantity,
  times: Int,
  amount: Int,
  h: Int,
  o: Int,
  charge: Int,
) {
  claim @kept(quantity, amount, supply_of(@medium, h, o, charge)) * times
    == @kept(quantity, amount * times, supply_of(@medium, h * times, o * times, charge * times))
}

spec fn lack(reaction: Reaction, multipliers: [Integer], quantity: Quantity) -> Int {
  reaction.held(multipliers, quantity, 1, reaction.terms.size)
    - reaction.held(multipliers, quantity, 0, reaction.terms.size)
}

proof fn Step.remainder_is_enough(
  self,
  reaction: Reaction,
  rest: Reaction,
  multipliers: [Integer],
) {
  require @recounts(rest, reaction) and rest.arrows.size == 1
  claim rest.is_balanced_by(multipliers) == @allows(reaction, multipliers)

  needed = supply_of(
    @medium,
    lack(reaction, multipliers, hydrogen),
    lack(reaction, multipliers, oxygen),
    lack(reaction, multipliers, :charge),
  )

  prove every quantity: Quantity {
    rest.conserves(multipliers, quantity)
      == (@kept(quantity, lack(reaction, multipliers, quantity), needed) == 0)
  } by {
    @recounts_sums(reaction, rest, multipliers, quantity, 0, reaction.terms.size)
    @recounts_sums(reaction, rest, multipliers, quantity, 1, reaction.terms.size)
  }
}

// A reaction, and the count of what's on each of its sides.
import big { Integer }
import ./formula { Formula, Quantity }
import ./words { Span }

pub data Term {
  side: Size,       // How many arrows come before it.
  fixed: Integer?,  // The multiplier that's written in front of it.
  prefix: Span,     // Where that's written, with any spaces. This ends where the formula starts.
  formula: Formula,
}

// With several arrows, there are more than two sides, and they all have to agree.
pub data Reaction { terms: List<Term>, arrows: List<Char> }

// Lists the elements in the order of their first use, and then the charge if there's any.
pub fn Reaction.quantities(self) -> List<Quantity> {
  var found = Set<Quantity>()
  for term in @terms {
    for quantity, _ in term.formula.amounts { found.add(quantity) }
  }

  found.keys().sorted_by(quantity => quantity is :charge)
}

// The multipliers as the line stands, where a blank means 1.
pub fn Reaction.written(self) -> List<Integer> {
  @terms.map(term => term.fixed else Integer.from_int(1))
}

// How much of a quantity is on one side.
pub fn Reaction.total(self, multipliers: [Integer], quantity: Quantity, side: Size) -> Integer {
  require multipliers.size == @terms.size

  var sum = Integer.from_int(0)
  for at, term in @terms {
    if term.side == side {
      sum = sum.add(term.formula.amount(quantity).mul(multipliers[at]))
    }
  }

  sum
}

// Whether every side has as much of this quantity as the next one.
pub fn Reaction.agrees_on(self, multipliers: [Integer], quantity: Quantity) -> Bool {
  require multipliers.size == @terms.size

  for side in 0..@arrows.size {
    left = @total(multipliers, quantity, side)
    if left.compare(@total(multipliers, quantity, side + 1)) != 0 { return false }
  }

  true
}

pub fn Reaction.agrees(self, multipliers: [Integer]) -> Bool {
  require multipliers.size == @terms.size

  @quantities().all(quantity => @agrees_on(multipliers, quantity))
}

// Whether there's a positive multiplier for each term, which is the fixed one if it has one.
pub fn Reaction.allows(self, multipliers: [Integer]) -> Bool {
  if multipliers.size != @terms.size { return false }
  for at, term in @terms {
    if multipliers[at].sign() <= 0 { return false }
    if term.fixed is some(fixed) and fixed != multipliers[at] { return false }
  }

  true
}

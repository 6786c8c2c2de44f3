// A reaction, and the count of what's on each of its sides.
import big { Integer }
import ./formula { Formula, Quantity }
import ./words { Span }

pub data Term {
  side: Size,       // How many arrows come before it.
  fixed: Integer?,  // The multiplier that's written in front of it.
  prefix: Span,     // Where that's written, with any spaces. This ends where the formula starts.
  formula: Formula,
  end: Size,  // Where the formula ends.
} where fixed is none or (fixed is some(number) and number.sign() > 0)

// With several arrows, there are more than two sides, and they all have to agree.
pub data Reaction { terms: List<Term>, arrows: List<Char> }
  where every at in 1..terms.size { terms[at - 1].end < terms[at].prefix.start }

// Whether the line has the term's multiplier in the prefix, and its formula from there to its end.
pub spec fn Term.is_written_in(self, line: Str) -> Bool {
  prefix = line.slice(@prefix.start, @prefix.end) else return false
  rest = line.slice(@prefix.end, @end) else return false
  spells(prefix, @fixed) and formula.parse(rest) is some(parsed) and identical(parsed, @formula)
}

// A multiplier is its digits and any spaces after them, and a blank is nothing at all.
spec fn spells(prefix: [u8], multiplier: Integer?) -> Bool {
  number = multiplier else return prefix.size == 0
  size = prefix.skip(0, formula.digits)
  size > 0
    and value_of_digits(prefix[..size], 10) == number.value()
    and every c in prefix[size..] { c.is_space() }
}

pub spec fn Reaction.is_written_in(self, line: Str) -> Bool {
  every term in @terms { term.is_written_in(line) }
}

// How much of a quantity the first `count` terms put on one side.
pub spec fn Reaction.held(
  self,
  multipliers: [Integer],
  quantity: Quantity,
  side: Int,
  count: Int,
) -> Int {
  if count <= 0 or count > @terms.size or count > multipliers.size { return 0 }
  term = @terms[count - 1]
  last = if term.side == side {
    term.formula.holds(quantity) * multipliers[count - 1].value()
  } else {
    0
  }

  @held(multipliers, quantity, side, count - 1) + last
}

pub spec fn Reaction.conserves(self, multipliers: [Integer], quantity: Quantity) -> Bool {
  every side in 0..@arrows.size {
    @held(multipliers, quantity, side, @terms.size)
      == @held(multipliers, quantity, side + 1, @terms.size)
  }
}

// A balance has a positive multiplier for each term, and conserves every element and the charge.
pub spec fn Reaction.is_balanced_by(self, multipliers: [Integer]) -> Bool {
  multipliers.size == @terms.size
    and (every multiplier in multipliers { multiplier.value() > 0 })
    and every quantity: Quantity { @conserves(multipliers, quantity) }
}

pub spec fn Reaction.keeps_fixed(self, multipliers: [Integer]) -> Bool {
  multipliers.size == @terms.size and every at, term in @terms {
    if term.fixed is some(fixed) { multipliers[at].value() == fixed.value() }
  }
}

// Whether it balances with a 1 for each blank.
pub spec fn Reaction.is_balanced_as_written(self) -> Bool {
  any multipliers: List<Integer> {
    @is_balanced_by(multipliers) and every at, term in @terms {
      multipliers[at].value() == if term.fixed is some(fixed) { fixed.value() } else { 1 }
    }
  }
}

// Whether some multiple of these multipliers, which needn't be whole, keeps the fixed ones.
pub spec fn Reaction.keeps_ratios(self, multipliers: [Integer]) -> Bool {
  if multipliers.size != @terms.size { return false }
  first = @terms.find_where(term => term.fixed is not none) else return true
  every at in 0..@terms.size { @keeps_ratio(multipliers, first, at) }
}

pub spec fn Reaction.keeps_ratio(self, multipliers: [Integer], i: Int, j: Int) -> Bool {
  if @terms.get(i)?.fixed is some(a)
      and @terms.get(j)?.fixed is some(b)
      and multipliers.size == @terms.size {
    multipliers[i].value() * b.value() == multipliers[j].value() * a.value()
  }
}

// Lists the elements in the order of their first use, and then the charge if there's any.
pub fn Reaction.quantities(self) -> List<Quantity> {
  claim every term in @terms {
    every quantity: Quantity {
      if term.formula.amounts.has(quantity) { result.has(quantity) }
    }
  }

  var found = List<Quantity>()
  for at, term in @terms {
    invariant every earlier in @terms[..at] {
      every quantity: Quantity {
        if earlier.formula.amounts.has(quantity) { found.has(quantity) }
      }
    }

    add_missing(edit found, term.formula.amounts.keys())
  }

  found.sorted_by(quantity => quantity is :charge)
}

fn add_missing(edit found: List<Quantity>, more: [Quantity]) {
  claim every quantity in old found + more { found.has(quantity) }

  for quantity in more { found.push_unique(quantity) }
}

// The multipliers as the line stands, where a blank means 1.
pub fn Reaction.written(self) -> List<Integer> {
  claim result.size == @terms.size and every at, term in @terms {
    result[at].value() == if term.fixed is some(fixed) { fixed.value() } else { 1 }
  }

  @terms.map(term => term.fixed else Integer.from_int(1))
}

// How much of a quantity is on one side.
pub fn Reaction.total(self, multipliers: [Integer], quantity: Quantity, side: Size) -> Integer {
  require multipliers.size == @terms.size
  claim result.value() == @held(multipliers, quantity, side, @terms.size)

  var sum = Integer.from_int(0)
  for at, term in @terms {
    if term.side == side {
      sum = sum.add(term.formula.amount(quantity).mul(multipliers[at]))
    }
  }

  sum
}

// Whether every side has as much of this quantity as the next one.
pub fn Reaction.agrees_on(self, multipliers: [Integer], quantity: Quantity) -> Bool {
  require multipliers.size == @terms.size
  claim result == @conserves(multipliers, quantity)

  for side in 0..@arrows.size {
    left = @total(multipliers, quantity, side)
    if left.compare(@total(multipliers, quantity, side + 1)) != 0 { return false }
  }

  true
}

pub fn Reaction.agrees(self, multipliers: [Integer]) -> Bool {
  require multipliers.size == @terms.size
  claim result == every quantity: Quantity { @conserves(multipliers, quantity) }

  for quantity in @quantities() {
    if not @agrees_on(multipliers, quantity) { return false }
  }

  // A quantity that no term holds is zero on every side.
  prove every quantity: Quantity { @conserves(multipliers, quantity) }

  true
}

// Whether there's a positive multiplier for each term, which is the fixed one if it has one.
pub fn Reaction.allows(self, multipliers: [Integer]) -> Bool {
  claim result
    == (@keeps_fixed(multipliers) and every multiplier in multipliers { multiplier.value() > 0 })

  if multipliers.size != @terms.size { return false }
  for at, term in @terms {
    if multipliers[at].sign() <= 0 { return false }
    if term.fixed is some(fixed) and fixed.compare(multipliers[at]) != 0 { return false }
  }

  true
}

// No other multipliers can make it balanced as written.
pub proof fn Reaction.written_decides(self, written: [Integer]) {
  require written.size == @terms.size and every at, term in @terms {
    written[at].value() == if term.fixed is some(fixed) { fixed.value() } else { 1 }
  }

  claim if @is_balanced_as_written() { @is_balanced_by(written) }

  prove every other: List<Integer> {
    if @is_balanced_by(other)
        and every at in 0..other.size { other[at].value() == written[at].value() } {
      @is_balanced_by(written)
    }
  } by {
    @multiple_is_a_balance(written, other, 1, 1)
  }
}

// Scaling a balance by `top / bottom` gives another one.
pub proof fn Reaction.multiple_is_a_balance(
  self,
  scaled: [Integer],
  balance: [Integer],
  top: Int,
  bottom: Int,
) {
  require @is_balanced_by(balance) and scaled.size == balance.size and top > 0 and bottom > 0
  require every at in 0..balance.size { scaled[at].value() * bottom == balance[at].value() * top }
  claim @is_balanced_by(scaled)

  prove every quantity: Quantity {
    every side in 0..=@arrows.size {
      @held(scaled, quantity, side, @terms.size) * bottom
        == @held(balance, quantity, side, @terms.size) * top
    }
  } by {
    @held_scales(scaled, balance, top, bottom, quantity, side, @terms.size)
  }
}

proof fn Reaction.held_scales(
  self,
  scaled: [Integer],
  balance: [Integer],
  top: Int,
  bottom: Int,
  quantity: Quantity,
  side: Int,
  count: Int,
) {
  require scaled.size == balance.size
  require every at in 0..balance.size { scaled[at].value() * bottom == balance[at].value() * top }
  claim @held(scaled, quantity, side, count) * bottom == @held(balance, quantity, side, count) * top

  if count > 0 {
    @held_scales(scaled, balance, top, bottom, quantity, side, count - 1)
  }
}

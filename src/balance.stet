// Decides whether a reaction can be balanced, and in how many ways.
import big { Integer }
import ./formula { Quantity }
import ./linear { Row, System }
import ./reaction { Reaction, Term }

// The quantities that stand in the way of a balance.
pub type Conflict =
  | each_of(List<Quantity>)   // None of these can agree, even by itself.
  | together(List<Quantity>)  // These can't all agree, but they could if any one were let go.

// The multiplier that a term would need, in its lowest terms.
pub data Fraction { term: Size, numerator: Integer, denominator: Integer }

pub type Outcome =
  | settled(multipliers: List<Integer>)  // the smallest that keep the fixed ones
  | open(choices: Size)                  // This many more have to be fixed before the rest follow.
  | impossible(Conflict)                 // whatever is fixed
  | clash(Conflict)                      // because of what's fixed
  | fraction(Fraction)                   // because of what's fixed

pub data Verdict {
  // How many independent balances the reaction has, leaving aside what's fixed. So this can be
  // above 1 although the outcome is settled.
  ways: Size,
  outcome: Outcome,

  // Its balance in lowest terms, leaving aside what's fixed, if there's just one way.
  smallest: List<Integer>? = none,
}

pub fn Conflict.quantities(self) -> List<Quantity> {
  match self {
    :each_of(quantities) | :together(quantities) => quantities
  }
}

// Whether it has two balances of which neither is a multiple of the other.
pub spec fn has_several_balances(reaction: Reaction) -> Bool {
  any a: List<Integer> {
    any b: List<Integer> {
      reaction.is_balanced_by(a) and reaction.is_balanced_by(b) and not linear.in_proportion(a, b)
    }
  }
}

// Whether two such balances both have the fixed multipliers in their ratios.
pub spec fn leaves_a_choice(reaction: Reaction) -> Bool {
  any a: List<Integer> {
    any b: List<Integer> {
      reaction.is_balanced_by(a)
        and reaction.is_balanced_by(b)
        and not linear.in_proportion(a, b)
        and reaction.keeps_ratios(a)
        and reaction.keeps_ratios(b)
    }
  }
}

// Whether this is a balance in lowest terms, and every other one is a larger multiple of it.
pub spec fn is_smallest(reaction: Reaction, multipliers: [Integer]) -> Bool {
  reaction.is_balanced_by(multipliers)
    and linear.has_no_common_factor(multipliers)
    and every other: List<Integer> {
      if reaction.is_balanced_by(other) {
        linear.in_proportion(multipliers, other) and linear.is_at_least(other, multipliers)
      }
    }
}

pub fn judge(reaction: Reaction) -> Verdict {
  // An offer conserves every element and the charge, and keeps what's fixed.
  claim if result.outcome is :settled(offered) {
    reaction.is_balanced_by(offered) and reaction.keeps_fixed(offered)
  }

  // Every other balance that keeps what's fixed is a larger multiple of the offer.
  claim every other: List<Integer> {
    if result.outcome is :settled(offered)
        and reaction.is_balanced_by(other)
        and reaction.keeps_fixed(other) {
      linear.in_proportion(offered, other) and linear.is_at_least(other, offered)
    }
  }

  // A reaction is said to have several independent balances if it has, and only then.
  claim (result.ways > 1) == has_several_balances(reaction)

  // More multipliers are only asked for if those that are fixed leave a choice.
  claim if result.outcome is :open(_) { leaves_a_choice(reaction) and result.ways > 1 }

  // So if there's just one way, and whole numbers can keep what's fixed, there's an offer.
  claim every multipliers: List<Integer> {
    if reaction.is_balanced_by(multipliers) and reaction.keeps_fixed(multipliers) {
      result.outcome is :settled(_) or has_several_balances(reaction)
    }
  }

  // No balance is missed.
  claim every multipliers: List<Integer> {
    if reaction.is_balanced_by(multipliers) {
      result.outcome is not :impossible(_)
        and not (result.outcome is :clash(_) | :fraction(_) and reaction.keeps_fixed(multipliers))
    }
  }

  // What's fixed is only blamed if there's a balance without it.
  claim if result.outcome is not :impossible(_) {
    any multipliers: List<Integer> { reaction.is_balanced_by(multipliers) }
  }

  // There's a smallest balance if there's just one way, and only then.
  claim if result.smallest is some(smallest) { is_smallest(reaction, smallest) }
  claim (result.smallest is none)
    == (result.outcome is :impossible(_) or has_several_balances(reaction))

  system = conservation(reaction)
  balance = system.positive_solution() else {
    blank = System.new(reaction.terms.size)
    return Verdict { ways: 0, outcome: :impossible(conflict(blank, reaction)) }
  }

  if system.dimension() > 1 {
    // A proof can't make Integers, so the code works out the second balance that shows this.
    second = system.second_solution(balance)
    prove reaction.is_balanced_by(second)
  }

  prove every a: List<Integer> {
    every b: List<Integer> {
      if system.dimension() <= 1 and reaction.is_balanced_by(a) and reaction.is_balanced_by(b) {
        linear.in_proportion(a, b)
      }
    }
  } by {
    linear.one_dimension_is_one_solution(system, a, b)
  }

  prove every other: List<Integer> {
    if system.dimension() <= 1 and reaction.is_balanced_by(other) {
      linear.is_at_least(other, balance)
    }
  } by {
    linear.lowest_terms_are_least(balance, other)
  }

  ways = system.dimension()
  smallest = if ways > 1 { none } else { some(balance) }
  Verdict { ways, outcome: keeping_fixed(system, reaction), smallest }
}

// Whether there's any balance, leaving aside what's fixed. This is quicker than `judge`, since it
// doesn't look for what's to blame.
pub fn is_possible(reaction: Reaction) -> Bool {
  claim result == any multipliers: List<Integer> { reaction.is_balanced_by(multipliers) }

  conservation(reaction).positive_solution() is not none
}

// Returns up to `limit` independent balances, each with as few terms as it can have. A term that a
// balance leaves out has the multiplier 0.
pub fn simplest_balances(reaction: Reaction, limit: Size) -> List<List<Integer>> {
  system = conservation(reaction)
  var balances = List<List<Integer>>()
  for term in 0..reaction.terms.size {
    if balances.size == limit { break }
    if balances.any(balance => not balance[term].is_zero()) { continue }
    if system.simplest_solution_with(term) is some(balance) { balances.push(balance) }
  }

  balances
}

// `system` has the equations of conservation, and a positive solution.
fn keeping_fixed(system: System, reaction: Reaction) -> Outcome {
  proved require is_conservation(system, reaction)
  claim result is not :impossible(_)
  claim if result is :open(_) { leaves_a_choice(reaction) }
  claim if result is :settled(offered) {
    reaction.is_balanced_by(offered) and reaction.keeps_fixed(offered)
  }

  claim every other: List<Integer> {
    if reaction.is_balanced_by(other) and reaction.keeps_fixed(other) {
      result is not :clash(_) | :fraction(_)
        and if result is :settled(offered) {
          linear.in_proportion(offered, other) and linear.is_at_least(other, offered)
        }
    }
  }

  kept = in_fixed_ratios(system, reaction)
  smallest = kept.positive_solution()
    else return :clash(conflict(in_fixed_ratios(System.new(system.width()), reaction), reaction))

  first = reaction.terms.find_where(term => term.fixed is not none)
  if kept.dimension() > 1 {
    // As in `judge`, this balance is only worked out for the proof.
    second = kept.second_solution(smallest)
    prove reaction.is_balanced_by(second) and reaction.keeps_ratios(second)
    return :open(kept.dimension() - if first is none { 0 } else { 1 })
  }

  prove every other: List<Integer> {
    if reaction.is_balanced_by(other) and reaction.keeps_fixed(other) {
      linear.in_proportion(smallest, other) and linear.is_at_least(other, smallest)
    }
  } by {
    linear.one_dimension_is_one_solution(kept, smallest, other)
    linear.lowest_terms_are_least(smallest, other)
  }

  // The ratios are settled, and the first fixed multiplier sets their scale.
  anchor = first else return offer(reaction, smallest)
  scaled(reaction, smallest, anchor)
}

// Scales a balance so that one term has the multiplier that's written for it.
fn scaled(reaction: Reaction, balance: [Integer], anchor: Size) -> Outcome {
  proved require reaction.is_balanced_by(balance) and anchor < balance.size
  proved require reaction.terms.find_where(term => term.fixed is not none) == anchor
  proved require reaction.keeps_ratios(balance)
  claim result is :settled(_) | :fraction(_)
  claim if result is :settled(offered) {
    reaction.is_balanced_by(offered) and reaction.keeps_fixed(offered)
  }

  claim every other: List<Integer> {
    if linear.in_proportion(balance, other) and reaction.keeps_fixed(other) {
      result is :settled(offered)
        and every at in 0..other.size { offered[at].value() == other[at].value() }
    }
  }

  fixed = reaction.written()[anchor]
  var multipliers = List<Integer>()
  for term, value in balance {
    invariant multipliers.size == term and every at in 0..term {
      multipliers[at].value() * balance[anchor].value() == balance[at].value() * fixed.value()
    }

    (numerator, denominator) = linear.reduced(value.mul(fixed), balance[anchor])
    if denominator.to_int() != 1 { return :fraction(Fraction { term, numerator, denominator }) }
    multipliers.push(numerator)
  }

  prove every at in 0..balance.size { reaction.keeps_ratio(balance, anchor, at) }
  prove reaction.is_balanced_by(multipliers) by {
    reaction.multiple_is_a_balance(multipliers, balance, fixed.value(), balance[anchor].value())
  }

  offer(reaction, multipliers)
}

// An offer is proved to be right, and is still counted again before it's made.
fn offer(reaction: Reaction, take multipliers: List<Integer>) -> Outcome {
  proved require reaction.is_balanced_by(multipliers) and reaction.keeps_fixed(multipliers)

  if not (reaction.allows(multipliers) and reaction.agrees(multipliers)) {
    panic("the solver's multipliers don't balance the reaction")
  }

  :settled(multipliers)
}

// Whether the system's positive solutions are just the reaction's balances.
spec fn is_conservation(system: System, reaction: Reaction) -> Bool {
  system.width() == reaction.terms.size and every multipliers: List<Integer> {
    reaction.is_balanced_by(multipliers)
      == (system.is_solved_by(multipliers) and linear.all_positive(multipliers))
  }
}

fn conservation(reaction: Reaction) -> System {
  claim is_conservation(result, reaction)

  conserving(System.new(reaction.terms.size), reaction, reaction.quantities())
}

// Adds the equations that make every side agree on these quantities.
fn conserving(take system: System, reaction: Reaction, quantities: [Quantity]) -> System {
  require system.width() == reaction.terms.size
  claim result.width() == reaction.terms.size
  claim every multipliers: List<Integer> {
    result.is_solved_by(multipliers)
      == ((old system).is_solved_by(multipliers)
        and every quantity in quantities { reaction.conserves(multipliers, quantity) })
  }

  for quantity in quantities {
    for side in 0..reaction.arrows.size { system.add(difference(reaction, quantity, side)) }
  }

  system
}

// The equation that says one side has as much of a quantity as the next.
fn difference(reaction: Reaction, quantity: Quantity, side: Size) -> Row {
  require side < reaction.arrows.size
  claim result.size == reaction.terms.size
  claim every multipliers: List<Integer> {
    linear.dot(result, multipliers, result.size)
      == reaction.held(multipliers, quantity, side, result.size)
        - reaction.held(multipliers, quantity, side + 1, result.size)
  } by {
    sums_to_difference(result, reaction, quantity, side, multipliers, result.size)
  }

  reaction.terms.map(term => term.formula.amount(quantity).mul_int(sign_on(term, side)))
}

fn sign_on(term: Term, side: Size) -> Int {
  if term.side == side { 1 } else if term.side == side + 1 { -1 } else { 0 }
}

proof fn sums_to_difference(
  row: [Integer],
  reaction: Reaction,
  quantity: Quantity,
  side: Size,
  multipliers: [Integer],
  count: Int,
) {
  require row.size == reaction.terms.size
  require every at, term in reaction.terms {
    row[at].value() == term.formula.holds(quantity) * sign_on(term, side)
  }

  claim linear.dot(row, multipliers, count)
    == reaction.held(multipliers, quantity, side, count)
      - reaction.held(multipliers, quantity, side + 1, count)

  if count > 0 {
    sums_to_difference(row, reaction, quantity, side, multipliers, count - 1)
  }
}

// Adds the equations that keep each fixed multiplier in its ratio to the first one.
fn in_fixed_ratios(take system: System, reaction: Reaction) -> System {
  require system.width() == reaction.terms.size
  claim result.width() == reaction.terms.size
  claim every multipliers: List<Integer> {
    result.is_solved_by(multipliers)
      == ((old system).is_solved_by(multipliers) and reaction.keeps_ratios(multipliers))
  }

  anchor = reaction.terms.find_where(term => term.fixed is not none) else return system
  written = reaction.written()
  for at in anchor + 1..reaction.terms.size {
    invariant every multipliers: List<Integer> {
      system.is_solved_by(multipliers)
        == ((old system).is_solved_by(multipliers)
          and every done in 0..at { reaction.keeps_ratio(multipliers, anchor, done) })
    }

    if reaction.terms[at].fixed is none { continue }
    var row = List.filled(written.size, Integer.from_int(0))
    row[anchor] = written[at]
    row[at] = written[anchor].neg()
    prove every multipliers: List<Integer> {
      if multipliers.size == row.size {
        linear.solves(multipliers, row) == reaction.keeps_ratio(multipliers, anchor, at)
      }
    } by {
      linear.dot_of_two(row, multipliers, anchor, at, row.size)
    }

    system.add(row)
  }

  system
}

// Says what can't be conserved on top of the equations in `base`.
fn conflict(base: System, reaction: Reaction) -> Conflict {
  quantities = reaction.quantities()
  unmatched = quantities.filter(quantity => not can_conserve(base, reaction, [quantity]))
  if not unmatched.is_empty() { return :each_of(unmatched) }

  var needed = copy quantities
  for quantity in quantities {
    others = needed.filter(other => other != quantity)
    if not can_conserve(base, reaction, others) { needed = others }
  }

  :together(needed)
}

fn can_conserve(base: System, reaction: Reaction, quantities: [Quantity]) -> Bool {
  conserving(base, reaction, quantities).positive_solution() is not none
}

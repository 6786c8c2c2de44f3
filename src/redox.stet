// Works out the water, ions and electrons that complete a reaction in acid or in base.
//
// Any amounts of H, O and charge can be made up in just one way from water, the medium's ion and
// electrons, if some may be taken away. So each formula is recounted in those three. One that may
// be added needn't agree, and is left out. What remains is balanced like any other reaction, and
// the sides then differ by just what has to be added.
part proofs/redox

import big { Integer }
import ./balance
import ./formula { Formula, Quantity }
import ./linear
import ./reaction { Reaction, Term }

pub table Medium | key: Str | ion: Str {
  acid           | "F2"     | "H+"
  base           | "F3"     | "OH-"
}

// A term to put after the last one on its side.
pub data Addition { side: Size, multiplier: Integer, formula: Text }

pub data Plan {
  multipliers: List<Integer>,  // for the terms that are written
  additions: List<Addition>,
  is_one_of_several: Bool,
}

pub type Refusal =
  | chain
  | other_medium                     // The other medium's ion is written.
  | impossible                       // whatever is fixed
  | fixed                            // What's fixed clashes, or needs a fraction.
  | open(choices: Size, ways: Size)  // `choices` more have to be fixed before the rest follow.

pub type Outcome =
  | not_needed  // It can be balanced with the terms that it has.
  | planned(Plan)
  | refused(Refusal)

// What may be added.
data Step { medium: Medium, water: Bool, ion: Bool, electrons: Bool }

// Some H, O and charge, recounted. Any of these may be negative.
data Shares { water: Integer, ion: Integer, electrons: Integer }

const hydrogen = Quantity.element("H")
const oxygen = Quantity.element("O")

// How much of each species is added on the left. What's added on the right is negative.
spec data Supply { water: Int, ion: Int, electrons: Int }

spec fn Supply.holds(self, medium: Medium, quantity: Quantity) -> Int {
  if quantity == hydrogen { return 2 * @water + @ion }
  if quantity == oxygen {
    return @water + if medium is :base { @ion } else { 0 }
  }

  if quantity is :charge {
    (if medium is :base { -@ion } else { @ion }) - @electrons
  } else {
    0
  }
}

spec fn Step.is_met_by(self, supply: Supply, reaction: Reaction, multipliers: [Integer]) -> Bool {
  (@water or supply.water == 0)
    and (@ion or supply.ion == 0)
    and (@electrons or supply.electrons == 0)
    and every quantity: Quantity {
      reaction.held(multipliers, quantity, 0, reaction.terms.size) + supply.holds(@medium, quantity)
        == reaction.held(multipliers, quantity, 1, reaction.terms.size)
    }
}

// Whether these multipliers conserve every element and the charge, with what the step may add.
spec fn Step.allows(self, reaction: Reaction, multipliers: [Integer]) -> Bool {
  multipliers.size == reaction.terms.size
    and linear.all_positive(multipliers)
    and any supply: Supply { @is_met_by(supply, reaction, multipliers) }
}

// A completion only has electrons added if there's none without them.
pub spec fn is_completion(reaction: Reaction, medium: Medium, multipliers: [Integer]) -> Bool {
  without = step_for(reaction, medium, with_electrons: false)
  if any other: List<Integer> { without.allows(reaction, other) } {
    without.allows(reaction, multipliers)
  } else {
    step_for(reaction, medium, with_electrons: true).allows(reaction, multipliers)
  }
}

pub spec fn has_several_completions(reaction: Reaction, medium: Medium) -> Bool {
  any a: List<Integer> {
    any b: List<Integer> {
      is_completion(reaction, medium, a)
        and is_completion(reaction, medium, b)
        and not linear.in_proportion(a, b)
    }
  }
}

// Whether the plan keeps what's fixed, is the smallest that does, and says if there are others.
pub spec fn Plan.is_right_for(self, reaction: Reaction, medium: Medium) -> Bool {
  is_completion(reaction, medium, @multipliers)
    and reaction.keeps_fixed(@multipliers)
    and @is_one_of_several == has_several_completions(reaction, medium)
    and every other: List<Integer> {
      if is_completion(reaction, medium, other) and reaction.keeps_fixed(other) {
        linear.in_proportion(@multipliers, other) and linear.is_at_least(other, @multipliers)
      }
    }
}

pub fn complete(reaction: Reaction, medium: Medium) -> Outcome {
  // Terms are never added to a reaction that can be balanced without them.
  claim (result is :not_needed)
    == any multipliers: List<Integer> { reaction.is_balanced_by(multipliers) }

  claim if result is :planned(plan) { plan.is_right_for(reaction, medium) }
  claim if result is :refused(:open(_, _)) { has_several_completions(reaction, medium) }

  // No completion is missed.
  claim every multipliers: List<Integer> {
    if is_completion(reaction, medium, multipliers) {
      result is not :refused(:impossible)
        and not (result is :refused(:fixed) and reaction.keeps_fixed(multipliers))
    }
  }

  if balance.is_possible(reaction) { return :not_needed }
  if reaction.arrows.size != 1 { return :refused(:chain) }
  if has_ion(reaction, if medium is :acid { :base } else { :acid }) {
    return :refused(:other_medium)
  }

  step = first_possible_step(reaction, medium) else return :refused(:impossible)
  verdict = balance.judge(step.remainder(reaction))
  match verdict.outcome {
    :settled(multipliers) => {
      additions = additions_for(reaction, medium, multipliers)
      :planned(Plan { multipliers, additions, is_one_of_several: verdict.ways > 1 })
    }
    :open(choices) => :refused(:open(choices, verdict.ways))
    :clash(_) | :fraction(_) => :refused(:fixed)
    :impossible(_) => panic("the step was chosen because it's possible")
  }
}

// Electrons are only added if there's no balance without them.
fn first_possible_step(reaction: Reaction, medium: Medium) -> Step? {
  proved require reaction.arrows.size == 1
  claim every multipliers: List<Integer> {
    is_completion(reaction, medium, multipliers)
      == (result is some(step) and step.allows(reaction, multipliers))
  }

  without = step_for(reaction, medium, with_electrons: false)
  if balance.is_possible(without.remainder(reaction)) { return without }
  half = step_for(reaction, medium, with_electrons: true)
  if balance.is_possible(half.remainder(reaction)) { half } else { none }
}

fn step_for(reaction: Reaction, medium: Medium, with_electrons: Bool) -> Step {
  Step {
    medium,
    water: not has_term(reaction, "H2O"),
    ion: not has_ion(reaction, medium),
    electrons: with_electrons and not has_term(reaction, "e-"),
  }
}

fn has_ion(reaction: Reaction, medium: Medium) -> Bool {
  has_term(reaction, medium.ion) or (medium is :acid and has_term(reaction, "H3O+"))
}

fn has_term(reaction: Reaction, species: Str) -> Bool {
  reaction.terms.any(term => is_species(term.formula, species))
}

// A species is known by its atoms and charge, however it's spelled.
fn is_species(written: Formula, species: Str) -> Bool {
  written.amounts == (formula.parse(species) else panic("a species is a formula")).amounts
}

// The reaction with only what has to agree in this step.
fn Step.remainder(self, reaction: Reaction) -> Reaction {
  proved require reaction.arrows.size == 1
  claim every multipliers: List<Integer> {
    result.keeps_fixed(multipliers) == reaction.keeps_fixed(multipliers)
  }

  claim every multipliers: List<Integer> {
    result.is_balanced_by(multipliers) == @allows(reaction, multipliers)
  } by {
    @remainder_is_enough(reaction, result, multipliers)
  }

  terms = reaction.terms.map(term => Term { ..term, formula: @recounted(term.formula) })
  Reaction { terms, arrows: reaction.arrows }
}

// Water is counted in the place of O, the ion in that of H, and electrons in that of the charge.
fn Step.recounted(self, written: Formula) -> Formula {
  claim every quantity: Quantity {
    result.holds(quantity) == @kept(
      quantity,
      written.holds(quantity),
      supply_of(@medium, written.holds(hydrogen), written.holds(oxygen), written.holds(:charge)),
    )
  }

  shares =
    shares_of(@medium, written.amount(hydrogen), written.amount(oxygen), written.amount(:charge))
  zero = Integer.from_int(0)
  var amounts = written.amounts
  amounts[oxygen] = if @water { zero } else { shares.water }
  amounts[hydrogen] = if @ion { zero } else { shares.ion }
  amounts[:charge] = if @electrons { zero } else { shares.electrons }
  Formula { ..written, amounts }
}

fn shares_of(medium: Medium, h: Integer, o: Integer, charge: Integer) -> Shares {
  spare_h = h.sub(o.mul_int(2))
  electrons = spare_h.sub(charge)
  match medium {
    :acid => Shares { water: o, ion: spare_h, electrons }
    :base => Shares { water: h.sub(o), ion: spare_h.neg(), electrons }
  }
}

// Makes up the difference between the sides.
fn additions_for(reaction: Reaction, medium: Medium, multipliers: [Integer]) -> List<Addition> {
  lacking = shares_of(
    medium,
    lack_on_left(reaction, multipliers, hydrogen),
    lack_on_left(reaction, multipliers, oxygen),
    lack_on_left(reaction, multipliers, :charge),
  )

  (liquid, dissolved) = if has_states(reaction) { ("(l)", "(aq)") } else { ("", "") }
  addition(lacking.water, "H2O{liquid}")
    + addition(lacking.ion, "{medium.ion}{dissolved}")
    + addition(lacking.electrons, "e-")
}

fn lack_on_left(reaction: Reaction, multipliers: [Integer], quantity: Quantity) -> Integer {
  reaction.total(multipliers, quantity, 1).sub(reaction.total(multipliers, quantity, 0))
}

fn addition(lack: Integer, species: Str) -> List<Addition> {
  if lack.is_zero() { return [] }
  [Addition { side: if lack.sign() > 0 { 0 } else { 1 }, multiplier: lack.abs(), formula: species }]
}

fn has_states(reaction: Reaction) -> Bool {
  reaction.terms.all(term => {
    term.formula.pieces.any(piece => piece.role is :state) or is_species(term.formula, "e-")
  })
}

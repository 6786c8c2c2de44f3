// Compares each verdict, and what the screen says of it, with a plain model's. The model shares no
// code with the solver, and tries every set of terms where the solver searches. It takes up to nine
// terms, four elements, a charge and two arrows. Completions are compared with it too.
import system { FakeDisk }
import ./balance { Conflict, Fraction, Verdict }
import ./formula { Quantity }
import ./helpers { integers, reaction_in }
import ./redox { Medium }
import ./screens { Screen, first_frame, margin_in }
import ./typeset

with Fs, Disk = FakeDisk.new()

const screen_size = (200, 24)

type Count = Int where 0 <= it <= 3
type Weight = Int where 1 <= it <= 3
type Side = Int where 0 <= it <= 2
type Fixing = blank | free | planted | other(Weight)

// The last count is the negative charge. `weight` is its multiplier in the balance that's planted.
data Species { side: Side, counts: [Count; 5], weight: Weight, fixing: Fixing }
type Several = List<Species> where it.size <= 6
data Drawn { species: Several, is_chain: Bool, is_planted: Bool, scale: Weight }

data Term { side: Size, counts: List<Int>, fixed: Int? }
type Rows = List<List<Int>>

const symbols = ["C", "H", "O", "N"]

const quantities: List<Quantity> = [
  :element("C"),
  :element("H"),
  :element("O"),
  :element("N"),
  :charge,
]

// To plant a balance, each side gets one more term, which brings it up to the same totals.
fn Drawn.terms(self) -> List<Term> {
  sides = if @is_chain { 3 } else { 2 }
  var terms = List<Term>(), totals = List.filled(sides, List.filled(5, 0))
  for species in @species {
    var counts = species.counts.map(count => Int(count))
    if counts[..4].sum() == 0 { counts[0] = 1 }
    for at, count in counts { totals[species.side % sides][at] += count * species.weight }
    fixed: Int? = match species.fixing {
      :blank | :free => none
      :planted => species.weight * @scale
      :other(number) => number
    }

    terms.push(Term { side: species.side % sides, counts, fixed })
  }

  for side, total in totals {
    if not @is_planted and terms.any(term => term.side == side) { continue }
    var counts = List.filled_by(5, at => (totals.map(other => other[at]).max() else 0) - total[at])
    counts[0] += 1
    terms.push(Term { side, counts, fixed: none })
  }

  terms.sorted_by(term => term.side)
}

fn spelled(terms: [Term]) -> Text {
  var line = ""
  for at, term in terms {
    if at > 0 {
      line.add(if term.side == terms[at - 1].side { " + " } else { " -> " })
    }

    if term.fixed is some(fixed) { line.add("{fixed}") }
    if term.counts == electron {
      line.add("e-")
      continue
    }

    for element, symbol in symbols {
      if term.counts[element] > 0 { line.add("{symbol}{term.counts[element]}") }
    }

    if term.counts[4] > 0 { line.add("^{term.counts[4]}-") }
    if term.counts[4] < 0 { line.add("^{-term.counts[4]}+") }
  }

  line
}

// Every side has as much of these quantities as the first.
fn conservation(terms: [Term], conserved: [Quantity]) -> Rows {
  var rows = Rows()
  for at, quantity in quantities {
    if not conserved.has(quantity) { continue }
    for side in 1..=terms[terms.size - 1].side {
      rows.push(terms.map(term => {
        if term.side == 0 {
          term.counts[at]
        } else if term.side == side {
          -term.counts[at]
        } else {
          0
        }
      }))
    }
  }

  rows
}

// Each fixed multiplier keeps its ratio to the one before it.
fn ratios(terms: [Term]) -> Rows {
  var rows = Rows(), previous: (Size, Int)? = none
  for at, term in terms {
    fixed = term.fixed else continue
    if previous is some((before, its_fixed)) {
      var row = List.filled(terms.size, 0)
      row[before] = fixed
      row[at] = -its_fixed
      rows.push(row)
    }

    previous = (at, fixed)
  }

  rows
}

// Lists independent solutions that span all the others. Each row narrows those that it's given.
fn solutions(rows: Rows, take basis: Rows) -> Rows {
  for row in rows {
    at = basis.find_where(values => sum_of(row, values) != 0) else continue
    spent = basis.remove(at)
    basis = basis.map(values => {
      (keep, cancel) = (sum_of(row, spent), sum_of(row, values))
      lowest(List.filled_by(row.size, term => values[term] * keep - spent[term] * cancel))
    })
  }

  basis
}

fn sum_of(row: [Int], values: [Int]) -> Int {
  List.filled_by(row.size, at => row[at] * values[at]).sum()
}

// Also makes the first number that isn't 0 positive.
fn lowest(values: [Int]) -> List<Int> {
  var divisor = 0
  for value in values { divisor = divisor.gcd(value.abs()) }
  sign = (values.first_where(value => value != 0) else 1).sign()
  values.map(value => value * sign / divisor)
}

// A vector for each term whose bit is set.
fn units(size: Size, bits: Int = -1) -> Rows {
  List
    .filled_by(size, term => List.filled_by(size, at => if at == term { 1 } else { 0 }))
    .filter(unit => ((bits >> (unit.find(1) else 0)) & 1) == 1)
}

// A positive solution is a sum of ones that are the only solution for some set of the terms.
fn is_possible(rows: Rows, size: Size) -> Bool {
  var used = List.filled(size, false)
  for bits in 1..1 << size {
    [only] = solutions(rows, units(size, bits)) else continue
    if only.any(value => value < 0) { continue }
    for at, value in only { used[at] = used[at] or value > 0 }
    if not used.has(false) { return true }
  }

  false
}

// Whether these are the quantities to blame, on top of the equations in `base`.
fn is_to_blame(conflict: Conflict, terms: [Term], base: Rows) -> Bool {
  alone = quantities.filter(one => not is_possible(base + conservation(terms, [one]), terms.size))
  match conflict {
    :each_of(blamed) => not alone.is_empty() and Set.of(blamed) == Set.of(alone)
    :together(blamed) => alone.is_empty()
      and not is_possible(base + conservation(terms, blamed), terms.size)
      and blamed.all(spared => {
        is_possible(base + conservation(terms, blamed.filter(other => other != spared)), terms.size)
      })
  }
}

// A reaction only has a smallest balance if it has just one independent one.
fn smallest_of(terms: [Term]) -> List<Int>? {
  [only] = solutions(conservation(terms, quantities), units(terms.size)) else return none
  if only.all(value => value > 0) { only } else { none }
}

fn scaled(terms: [Term], smallest: [Int]) -> balance.Outcome {
  anchor = terms.find_where(term => term.fixed is not none) else return :settled(integers(smallest))
  fixed = terms[anchor].fixed else 1
  term = smallest.find_where(value => value * fixed % smallest[anchor] != 0)
    else return :settled(integers(smallest.map(value => value * fixed / smallest[anchor])))
  ratio = integers(lowest([smallest[term] * fixed, smallest[anchor]]))
  :fraction(Fraction { term, numerator: ratio[0], denominator: ratio[1] })
}

test "every part of a verdict is as the model says" (drawn: Drawn) {
  terms = drawn.terms()
  Verdict { ways, outcome, smallest } = balance.judge(reaction_in(spelled(terms)))
  expect smallest == smallest_of(terms).map(numbers => integers(numbers))
  conserved = conservation(terms, quantities)
  if not is_possible(conserved, terms.size) {
    expect ways == 0 and outcome is :impossible(conflict) and is_to_blame(conflict, terms, [])
    return
  }

  expect ways == solutions(conserved, units(terms.size)).size
  kept = solutions(conserved + ratios(terms), units(terms.size))
  if not is_possible(conserved + ratios(terms), terms.size) {
    expect outcome is :clash(conflict) and is_to_blame(conflict, terms, ratios(terms))
  } else if kept.size > 1 {
    expect outcome
      == :open(kept.size - if terms.any(term => term.fixed is not none) { 1 } else { 0 })
  } else {
    expect outcome == scaled(terms, kept[0])
  }
}

test "the balances that are listed are real, and independent" (drawn: Drawn) {
  terms = drawn.terms()
  conserved = conservation(terms, quantities)
  if not is_possible(conserved, terms.size) { return }
  listed = balance.simplest_balances(reaction_in(spelled(terms)), 3)
    .map(example => example.map(number => number.to_int() else panic("it's far too large")))
  expect listed.size >= min(solutions(conserved, units(terms.size)).size, 2)
  expect listed.all(example => example.all(number => number >= 0))
  expect listed.all(example => conserved.all(row => sum_of(row, example) == 0))
  expect solutions(listed, units(terms.size)).size == terms.size - listed.size
}

// Spells the reaction as the panel does, with these multipliers.
fn typeset_with(terms: [Term], multipliers: [Int]) -> Text {
  var text = ""
  for at, term in terms {
    if at > 0 {
      text.add(if term.side == terms[at - 1].side { " + " } else { " → " })
    }

    if multipliers[at] > 1 { text.add("{multipliers[at]}") }
    text.add(typeset.formula_text(reaction_in(spelled(terms)).terms[at].formula))
  }

  text
}

test "the screen shows one balance as one, and several as several" (drawn: Drawn) {
  terms = drawn.terms()
  frame = first_frame(spelled(terms), screen_size)
  (margin, screen) = (margin_in(frame), frame.text())
  conserved = conservation(terms, quantities)
  is_sound = is_possible(conserved, terms.size)
  ways = if is_sound { solutions(conserved, units(terms.size)).size } else { 0 }
  expect screen.contains("Can't be balanced") == not is_sound
  expect screen.contains("independent") == (ways > 1)
  expect screen.contains("It's a mix of {ways} independent balances") == (ways > 1)
  if not is_possible(conserved + ratios(terms), terms.size) {
    expect margin.starts_with("✗")
    return
  }

  written = terms.map(term => term.fixed else 1)
  kept = solutions(conserved + ratios(terms), units(terms.size))
  if conserved.all(row => sum_of(row, written) == 0) {
    expect margin == match (ways > 1, lowest(written) == written) {
      (false, true) => "✓ balanced"
      (false, false) => "✓ balanced, not lowest"
      (true, true) => "∞ balanced, not unique"
      (true, false) => "∞ not unique, not lowest"
    }
  } else if kept.size > 1 {
    expect margin == "∞ {ways} independent ways"
  } else if scaled(terms, kept[0]) is :settled(offered) {
    numbers = offered.map(number => number.to_int() else panic("it's far too large"))
    (brief, detail) = if ways > 1 {
      ("∞ one way:", "your multipliers:")
    } else {
      ("› try", "Offer:")
    }

    whole = "{brief} {numbers.map(number => "{number}").join(" ")}"
    expect margin.replace(" →", "") == whole
      or (margin.ends_with("…") and whole.starts_with(margin.replace(" →", "").trim_suffix("…")))
    expect screen.contains("{detail} {typeset_with(terms, numbers)}")
  } else {
    expect margin.starts_with("✗") and screen.contains("which isn't whole")
  }
}

test "the panel has the smallest balance just when a fixed multiplier differs" (drawn: Drawn) {
  terms = drawn.terms()
  screen = first_frame(spelled(terms), screen_size).text()
  rows = screen.lines().filter(row => row.contains("Smallest"))
  if smallest_of(terms) is some(smallest)
      and smallest != List.filled_by(terms.size, at => terms[at].fixed else smallest[at]) {
    expect rows == [" Smallest (F4): {typeset_with(terms, smallest)}"]
  } else {
    expect rows == []
  }
}

test "F4 writes the smallest balance if there's one, and otherwise nothing" (drawn: Drawn) {
  var terms = drawn.terms()
  var opened = Screen.new(spelled(terms)).app
  opened.write_smallest()
  if smallest_of(terms) is some(smallest) {
    for at, number in smallest {
      if terms[at].fixed != number {
        terms[at].fixed = if number == 1 { none } else { number }
      }
    }
  }

  expect opened.notes.text() == spelled(terms) and opened.is_saved() == (opened.notice != "")
}

const water: List<Int> = [0, 2, 1, 0, 0]
const proton: List<Int> = [0, 1, 0, 0, -1]
const hydronium: List<Int> = [0, 3, 1, 0, -1]
const hydroxide: List<Int> = [0, 1, 1, 0, 1]
const electron: List<Int> = [0, 0, 0, 0, 1]

// A skeleton has a compound of carbon on each side, and up to four more terms. Nitrogen usually
// gets a partner on the other side.
data Compound { hydrogen: u8, oxygen: u8, charge: u8, fixed: u8 }
data Extra { compound: Compound, kind: u8, is_product: Bool }
type Extras = List<Extra> where it.size <= 3
data Skeleton { reactant: Compound, product: Compound, extras: Extras }

fn Compound.term(self, side: Size, carbon: Int, nitrogen: Int) -> Term {
  counts: List<Int> = [carbon, @hydrogen % 4, @oxygen % 4, nitrogen, [0, 1, -1, 2, -2][@charge % 5]]
  Term { side, counts, fixed: if @fixed % 12 < 8 { none } else { [1, 2, 3, 6][@fixed % 4] } }
}

fn Skeleton.terms(self) -> List<Term> {
  var terms: List<Term> = [@reactant.term(0, 1, 0), @product.term(1, 2, 0)]
  for extra in @extras {
    (side, kind) = (if extra.is_product { 1 } else { 0 }, extra.kind % 10)
    var term = extra.compound.term(side, if kind < 7 { 1 } else { 0 }, if kind < 7 { 0 } else { 1 })
    if kind < 5 {
      term.counts = [water, proton, hydronium, hydroxide, electron][kind]
    }

    terms.push(term)
    if kind > 7 and terms.size < 5 { terms.push(@product.term(1 - side, 0, 1)) }
  }

  terms.sorted_by(term => term.side)
}

// Lists every way to put each species on the left, on the right or nowhere.
fn placings(species: Rows) -> List<List<Term>> {
  var found: List<List<Term>> = [[]]
  for counts in species {
    (left, right) = (Term { side: 0, counts, fixed: none }, Term { side: 1, counts, fixed: none })
    found = found + found.map(others => others + [left]) + found.map(others => others + [right])
  }

  found
}

fn has_a_balance(terms: [Term], keeps_ratios: Bool) -> Bool {
  kept: Rows = if keeps_ratios { ratios(terms) } else { [] }
  is_possible(conservation(terms, quantities) + kept, terms.size)
}

// This takes the three steps that README.md gives, and tries each placing where the program
// recounts.
fn modeled_completion(terms: List<Term>, medium: Medium) -> redox.Outcome {
  if has_a_balance(terms, keeps_ratios: false) { return :not_needed }
  var written = terms.map(term => term.counts)
  if written.has(hydronium) { written.push(proton) }
  (ion, other_ion) = if medium is :acid { (proton, hydroxide) } else { (hydroxide, proton) }
  if written.has(other_ion) { return :refused(:other_medium) }

  steps: List<Rows> = [[water, ion], [water, ion, electron]]
  for step in steps {
    species = step.filter(counts => not written.has(counts))
    if placings(species).any(added => has_a_balance(added + terms, keeps_ratios: false)) {
      return modeled_step(terms, species)
    }
  }

  :refused(:impossible)
}

fn modeled_step(terms: List<Term>, species: Rows) -> redox.Outcome {
  added = placings(species).first_where(one => has_a_balance(one + terms, keeps_ratios: true))
    else return :refused(:fixed)

  // To count the independent completions, a species on the right is a negative one on the left.
  all = species.map(counts => Term { side: 0, counts, fixed: none }) + terms
  ways = solutions(conservation(all, quantities), units(all.size)).size
  left = solutions(conservation(all, quantities) + ratios(all), units(all.size)).size
  if left > 1 {
    choices = left - if terms.any(term => term.fixed is not none) { 1 } else { 0 }
    return :refused(:open(choices, ways))
  }

  whole = added + terms
  smallest = solutions(conservation(whole, quantities) + ratios(whole), units(whole.size))[0]
  :settled(multipliers) = scaled(whole, smallest) else return :refused(:fixed)
  names = Map.of_pairs([(water, "H2O"), (proton, "H+"), (hydroxide, "OH-"), (electron, "e-")])
  additions = List.filled_by(added.size, at => {
    name = names.get(added[at].counts) else panic("it's one of those four")
    redox.Addition { side: added[at].side, multiplier: multipliers[at], formula: name }
  })

  is_one_of_several = ways > 1
  :planned(redox.Plan { multipliers: multipliers[added.size..], additions, is_one_of_several })
}

test "a completion, or the reason for none, is as the model says" (skeleton: Skeleton) {
  (terms, medium) = (skeleton.terms(), each(Medium.all))
  expect redox.complete(reaction_in(spelled(terms)), medium) == modeled_completion(terms, medium)
}

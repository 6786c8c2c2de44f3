// Puts a verdict into words.
import big { Integer }
import ./balance { Conflict, Fraction }
import ./completion
import ./formula { Quantity }
import ./linear
import ./passage { Passage, Problem, Unreadable }
import ./prose { Mention }
import ./reaction { Reaction }
import ./redox { Medium, Refusal }
import ./typeset
import ./words { Span }

pub table Tone | sign: Str {
  balanced     | "✓"
  offer        | "›"
  several      | "∞"
  wrong        | "✗"
  unreadable   | "?"
}

pub data Remark {
  tone: Tone,
  brief: Text,                // for the margin
  details: List<Text>,        // paragraphs for the panel
  culprits: List<Span> = [],  // the parts of the line to point at
  is_offer: Bool = false,     // whether `brief` ends in the multipliers that Tab would write
  is_skeleton: Bool = false,  // whether it has one arrow, and no balance with the terms that it has
}

// The panel has room for about this many, and says so if there are more.
const max_examples = 3

const script_advice = "For subscripts and superscripts, type plain digits and signs, as in SO4^2-."

// What a reader may take each of the margin's signs to mean, and the words that go with it.
pub spec fn Remark.is_true_of(self, reaction: Reaction) -> Bool {
  has_several = balance.has_several_balances(reaction)
  can_be_balanced = any multipliers: List<Integer> {
    reaction.is_balanced_by(multipliers) and reaction.keeps_fixed(multipliers)
  }

  is_not_lowest =
    reaction.is_balanced_as_written() and not linear.has_no_common_factor(reaction.written())
  @says_not_lowest() == is_not_lowest and match @tone.sign {
    "✓" => not has_several
      and reaction.is_balanced_as_written()
      and (@brief == "balanced" or @brief == "balanced, not lowest")
    "›" => not has_several and can_be_balanced and @brief.starts_with("try ")
    "∞" => has_several and @says_several(reaction)
    "✗" => not can_be_balanced
    else => false
  }
}

spec fn Remark.says_not_lowest(self) -> Bool {
  (@tone is :balanced and @brief == "balanced, not lowest")
    or (@tone is :several and @brief == "not unique, not lowest")
}

spec fn Remark.says_several(self, reaction: Reaction) -> Bool {
  @brief.ends_with(" independent ways")
    or @brief.starts_with("one way: ")
    or ((@brief == "balanced, not unique" or @brief == "not unique, not lowest")
      and reaction.is_balanced_as_written())
}

pub spec fn Remark.is_fair_to(self, found: Passage) -> Bool {
  :reaction(reaction) = found.reading else return @tone is :unreadable

  @is_true_of(reaction) and if balance.has_several_balances(reaction) { tells_of_a_mix(@details) }
}

// The panel has this even if the fixed multipliers fit none of the balances.
spec fn tells_of_a_mix(details: [Text]) -> Bool {
  any detail in details { detail.starts_with("It's a mix of ") }
}

pub fn on_passage(line: Str, found: Passage) -> Remark {
  claim result.is_fair_to(found)

  match found.reading {
    :reaction(reaction) => on_reaction(reaction)
    :unreadable(unreadable) => on_unreadable(line, found.span, unreadable)
  }
}

// Shows what F2 and F3 would make of a passage, in a paragraph for each that would add a term.
pub fn on_completions(line: Str, found: Passage) -> List<Text> {
  Medium.all.filter_map(medium => {
    :completed(done) = completion.attempt(line, 0, found, medium) else return none

    // This comes first, so that a panel that's cut off can't show the result without it.
    caveat = if done.is_one_of_several { "one of several ways: " } else { "" }
    "In {medium.name} ({medium.key}): {caveat}{equation(done.reaction, done.reaction.written())}"
  })
}

// Says why F2 or F3 wrote nothing, in one row.
pub fn on_refusal(refusal: Refusal, medium: Medium) -> Text {
  match refusal {
    :chain => "Only a reaction with one arrow can be completed."
    :other_medium if medium is :acid => "It has hydroxide, so it's not in acid."
    :other_medium => "It has H⁺ or H₃O⁺, so it's not in base."
    :impossible => "It can't be completed in {medium.name}."
    :fixed => "No completion in whole numbers keeps your multipliers."
    :open(choices, ways) => "There are several ways, so fix {how_many(choices, ways)} to choose."
  }
}

pub fn name_of(quantity: Quantity) -> Text {
  match quantity {
    :element(symbol) => symbol
    :charge => "charge"
  }
}

fn on_reaction(reaction: Reaction) -> Remark {
  claim result.is_true_of(reaction)
  claim if balance.has_several_balances(reaction) { tells_of_a_mix(result.details) }

  verdict = balance.judge(reaction)
  var remark = match verdict.outcome {
    :settled(multipliers) => on_settled(reaction, multipliers, verdict.ways)
    :open(choices) => on_open(reaction, choices, verdict.ways)
    :impossible(conflict) => on_impossible(reaction, conflict)
    :clash(conflict) => on_clash(reaction, conflict)
    :fraction(fraction) => on_fraction(reaction, fraction)
  }

  if verdict.ways > 1 {
    remark.details.append(independent_balances(reaction, verdict.ways))
  } else if verdict.smallest is some(smallest) and not reaction.allows(smallest) {
    remark.details.push("Smallest (F4): {equation(reaction, smallest)}")
  }

  if remark.tone is :wrong and reaction.terms.any(term => term.formula.has_unclear_charge) {
    remark.details.push("If a charge is shown wrongly, type ^ before it, as in I3^- or VO^2+.")
  }

  remark
}

fn on_settled(reaction: Reaction, multipliers: [Integer], ways: Size) -> Remark {
  proved require reaction.is_balanced_by(multipliers) and reaction.keeps_fixed(multipliers)
  proved require (ways > 1) == balance.has_several_balances(reaction)
  proved require every other: List<Integer> {
    if reaction.is_balanced_by(other) and reaction.keeps_fixed(other) {
      linear.is_at_least(other, multipliers)
    }
  }

  claim result.is_true_of(reaction)

  written = reaction.written()
  if multipliers == written { return on_balanced(reaction, ways) }

  // If it balanced as written, that would be the offer, since no multiplier is less than 1.
  proof reaction.written_decides(written)
  prove if reaction.is_balanced_by(written) { multipliers == written } by {
    linear.equal_by_values(multipliers, written)
  }

  numbers = by_sides(reaction, multipliers.map(number => some("{number}")), " ")
  offer = equation(reaction, multipliers)
  if ways > 1 {
    chosen = "One of several ways, chosen by your multipliers: {offer}"
    Remark { tone: :several, brief: "one way: {numbers}", details: [chosen], is_offer: true }
  } else {
    Remark { tone: :offer, brief: "try {numbers}", details: ["Offer: {offer}"], is_offer: true }
  }
}

fn on_open(reaction: Reaction, choices: Size, ways: Size) -> Remark {
  proved require ways > 1 and balance.has_several_balances(reaction)
  claim result.is_true_of(reaction)

  written = reaction.written()
  proof reaction.written_decides(written)
  if reaction.agrees(written) { return on_balanced(reaction, ways) }

  advice = "There's no single way to balance this. Fix {how_many(choices, ways)} to choose."
  Remark { tone: :several, brief: "{ways} independent ways", details: [advice] }
}

fn how_many(choices: Size, ways: Size) -> Text {
  "{choices}{if choices < ways { " more" } else { "" }} of the multipliers"
}

fn on_balanced(reaction: Reaction, ways: Size) -> Remark {
  proved require reaction.is_balanced_as_written()
  proved require (ways > 1) == balance.has_several_balances(reaction)
  claim result.is_true_of(reaction)

  is_lowest = not linear.share_a_factor(reaction.written())
  if ways <= 1 {
    brief = if is_lowest { "balanced" } else { "balanced, not lowest" }
    return Remark { tone: :balanced, brief, details: ["Balanced."] }
  }

  // The margin has no room for all three, so it's left to the panel to say that it's balanced.
  brief = if is_lowest { "balanced, not unique" } else { "not unique, not lowest" }
  details: List<Text> = ["Balanced as written, but that's only one of several ways."]
  Remark { tone: :several, brief, details }
}

fn independent_balances(reaction: Reaction, ways: Size) -> List<Text> {
  claim result.size > 0 and result[0].starts_with("It's a mix of ")

  examples = balance.simplest_balances(reaction, max_examples)
  such_as = if examples.size < ways { ", such as" } else { "" }
  heading: List<Text> = ["It's a mix of {ways} independent balances{such_as}:"]
  heading + examples.map(example => "  {equation(reaction, example)}")
}

fn on_impossible(reaction: Reaction, conflict: Conflict) -> Remark {
  claim result.tone is :wrong

  unmatched = conflict.quantities()
  (brief, why) = match conflict {
    :each_of(_) => ("unmatched", unmatched.map(quantity => absence(reaction, quantity)).join(" "))
    :together(_) => ("conflict", "No multipliers make {names(unmatched)} agree at the same time.")
  }

  details: List<Text> = ["Can't be balanced. {why}"]
  culprits = places_of(reaction, unmatched)
  is_skeleton = reaction.arrows.size == 1
  Remark { tone: :wrong, brief: "{names(unmatched)} {brief}", details, culprits, is_skeleton }
}

// Says why a quantity can't agree even by itself.
fn absence(reaction: Reaction, quantity: Quantity) -> Text {
  :element(symbol) = quantity else return "The charge can't be made equal. Is an e- missing?"
  if reaction.arrows.size > 1 { return "{symbol} isn't on every side." }
  is_on_left = reaction.terms.any(term => term.side == 0 and term.formula.amounts.has(quantity))
  "{symbol} is only on the {if is_on_left { "left" } else { "right" }}."
}

fn on_clash(reaction: Reaction, conflict: Conflict) -> Remark {
  claim result.tone is :wrong

  unmatched = conflict.quantities()
  when = if conflict is :together(_) { " at the same time" } else { "" }
  why = "With the multipliers that you fixed, {names(unmatched)} can't agree{when}."
  culprits = places_of(reaction, unmatched)
  Remark { tone: :wrong, brief: "{names(unmatched)} off as fixed", details: [why], culprits }
}

fn on_fraction(reaction: Reaction, fraction: Fraction) -> Remark {
  claim result.tone is :wrong

  name = typeset.formula_text(reaction.terms[fraction.term].formula)
  needed = "{fraction.numerator}/{fraction.denominator}"
  why = "With the multipliers that you fixed, {name} would need {needed}, which isn't whole."
  Remark { tone: :wrong, brief: "{name} needs {needed}", details: [why] }
}

fn on_unreadable(line: Str, whole: Span, unreadable: Unreadable) -> Remark {
  word = unreadable.span.text(line)
  (brief, advice) = on_problem(unreadable.problem, word)
  var details = List<Text>()

  // If subscripts are what keeps a word from being a formula, the advice on them is all it needs.
  if not (unreadable.problem is :not_a_formula and has_script(word)) { details.push(advice) }
  if has_script(word) or has_script(whole.text(line)) { details.push(script_advice) }
  Remark { tone: :unreadable, brief, details, culprits: [unreadable.span] }
}

fn has_script(text: Str) -> Bool { text.chars.any(words.is_script) }

// Returns the margin's note on a word that has this problem, and the panel's advice.
fn on_problem(problem: Problem, word: Str) -> (Text, Text) {
  match problem {
    :not_a_formula => (
      "can't read {word}",
      "“{word}” isn't a formula. Check its capitals and brackets, and write a charge as in SO4^2-.",
    )
    :not_a_multiplier => (
      "whole numbers only",
      "The multiplier in “{word}” has to be a whole number from 1 up, in digits alone.",
    )
    :missing_formula => ("formula missing", "A formula is missing beside “{word}”.")
    :missing_plus => (
      "stray {word}",
      "Is “{word}” part of the reaction? Join it with +, or set it apart with punctuation.",
    )
    :severed_term => (
      "stray {word}",
      "Is “{word}” part of the reaction? Take out the words between, or part them with a semicolon.",
    )
    :condition => (
      "conditions not read",
      "If “{word}” is a condition, write it after the reaction, with a comma before it.",
    )
    :loose_charge => (
      "can't read {word}",
      "If “{word}” is a charge, write it with no space before it, as in SO4^2-.",
    )
    :subtracted_electrons => (
      "can't read {word}",
      "Add the electrons on the other side, as in Zn -> Zn2+ + 2e-. They can't be taken away.",
    )
    :doubtful_word => (
      "stray {word}",
      "Is “{word}” part of a formula? Join it with no spaces, or set it apart with a comma.",
    )
    :doubtful_arrow => (
      "can't read {word}",
      "In “{word}”, put a space before the arrow, to show whether the first - is a charge.",
    )
  }
}

// Finds each symbol and charge that stands for one of these quantities.
fn places_of(reaction: Reaction, quantities: [Quantity]) -> List<Span> {
  var places = List<Span>()
  for term in reaction.terms {
    for (span, piece) in Mention { start: term.prefix.end, formula: term.formula }.pieces() {
      is_element = piece.role is :symbol and quantities.has(:element(piece.text))
      is_charge = piece.role is :superscript and quantities.has(:charge)
      if is_element or is_charge { places.push(span) }
    }
  }

  places
}

// Leaves out any term whose multiplier is 0.
fn equation(reaction: Reaction, multipliers: [Integer]) -> Text {
  terms = List.filled_by(multipliers.size, at => {
    number = if multipliers[at].to_int() == 1 { "" } else { "{multipliers[at]}" }
    name = typeset.formula_text(reaction.terms[at].formula)
    if multipliers[at].is_zero() { none } else { some(number + name) }
  })

  by_sides(reaction, terms, " + ")
}

// Joins a text for each term, with the reaction's arrows between the sides.
fn by_sides(reaction: Reaction, texts: [Text?], separator: Str) -> Text {
  var sides = List.filled(reaction.arrows.size + 1, List<Text>())
  for at, term in reaction.terms {
    if texts[at] is some(text) { sides[term.side].push(text) }
  }

  var joined = sides[0].join(separator)
  for at, arrow in reaction.arrows { joined.add(" {arrow} {sides[at + 1].join(separator)}") }
  joined
}

// Writes "C, H and O".
fn names(quantities: [Quantity]) -> Text {
  var all = quantities.map(name_of)
  last = all.pop() else panic("a conflict names a quantity")
  if all.is_empty() { last } else { "{all.join(", ")} and {last}" }
}

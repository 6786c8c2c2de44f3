// Finds a formula that a slash offers in place of a reaction's first or last term. Any other slash
// beside a reaction sets it apart from a heading, or from another reaction.
import ./candidate { Candidate }
import ./formula
import ./likeness
import ./measurement
import ./spacing
import ./stray
import ./words { Span, Token }

// Finds a formula and a slash, as in `Zn / Mg + HCl -> ...`, unless they're a heading.
pub fn before(found: Candidate) -> Span? {
  line = found.line
  [.., other, slash] = found.before else return none
  if not is_slash(line, slash) or spacing.has_arrow(other) { return none }
  if words.ends_clause(line, other[other.size - 1].span) { return none }
  formulas = spacing.whole_terms(other)
    .map(term => words.without_opening_marks(line, term.span))
    .filter(term => likeness.is_formula_before_reactants(line, term, found.named))
  first = try formulas.first()
  if is_heading(found, formulas, is_sum: spacing.has_terms(other)) { return none }
  Span { start: first.start, end: slash[0].span.end }
}

// Finds a slash and a term, as in `C + O2 -> CO / CO2`, unless they begin another reaction.
pub fn after(found: Candidate) -> Span? {
  line = found.line
  [slash, other, ..] = found.after else return none
  if not is_slash(line, slash) or spacing.has_arrow(other) { return none }
  if found.ends_clause() { return none }
  word =
    words.without_closing_marks(line, Span { start: slash[0].span.start, end: other[0].span.end })
  if measurement.before_possible(word.text(line)) is not none { return none }
  is_hydrate = likeness.is_hydrate(words.span_of(other).text(line))
  if is_hydrate or stray.lacks_plus(found, word, slash + other) { word } else { none }
}

// A sum is a heading if the reaction begins with its formulas. A lone formula is one if the
// reaction has it too, as in `NH3 / N2 + H2 -> NH3`, or if a multiplier follows the slash.
fn is_heading(found: Candidate, formulas: [Span], is_sum: Bool) -> Bool {
  line = found.line
  said = formulas.map(term => amounts_in(line, term))
  terms = spacing.whole_terms(found.run).filter(term => term.kind is :word)
  counted = terms.map(term => amounts_in(line, term.span))
  if is_sum { return counted.first_items(said.size) == said }
  counted.has(said[0]) or words.starts_with_numeral(found.run[0].span.text(line))
}

fn amounts_in(line: Str, term: Span) -> formula.Amounts? {
  formula.parse(words.without_number(words.without_marks(line, term).text(line)))?.amounts
}

fn is_slash(line: Str, run: [Token]) -> Bool { words.span_of(run).text(line) == "/" }

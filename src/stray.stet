// Finds a word straight before or after a reaction that seems to be a part of it, as CH4 does in
// `CH4 O2 -> CO2`, and hot in `C + hot O2 -> CO2`. Punctuation keeps the two apart.
import ./candidate { Candidate }
import ./likeness
import ./spacing
import ./words { Span, Token }

pub fn before(found: Candidate) -> Span? {
  line = found.line
  neighbor = try found.before.last()
  word = neighbor[neighbor.size - 1].span
  if is_lost_multiplier(word.text(line), found.run[0].span.text(line)) { return word }
  bare = words.without_opening_marks(line, word)
  if not words.ends_clause(line, word) and lacks_plus(found, bare, neighbor) { bare } else { none }
}

pub fn after(found: Candidate) -> Span? {
  neighbor = try found.after.first()
  if found.ends_clause() { return none }
  word = words.without_closing_marks(found.line, neighbor[0].span)
  if lacks_plus(found, word, neighbor) { word } else { none }
}

// Whether a word beside the reaction needs a plus, since its run is a sum or a formula. A run with
// no plus or arrow is one word, or a hydrate with spaces in it.
pub fn lacks_plus(found: Candidate, word: Span, its_run: [Token]) -> Bool {
  (line, named) = (found.line, found.named)
  whole = words.without_closing_marks(line, words.span_of(its_run))
  spacing.has_terms(its_run)
    or likeness.is_formula_beside_reaction(word.text(line), named)
    or (whole != word and likeness.is_formula_beside_reaction(whole.text(line), named))
}

// A number and a slash are one word. That begins a fraction in `1 / 2 O2`, but if no numeral comes
// next, it ends a heading, as in `Step 1 / N2`.
fn is_lost_multiplier(word: Str, first_term: Str) -> Bool {
  ends_heading = word.ends_with(" /") and not words.starts_with_numeral(first_term)
  not ends_heading and words.ends_in_multiplier(word)
}

// Finds a part of a reaction that some words have cut off from the run with its arrow.
import ./candidate { Candidate, Edge }
import ./formula
import ./likeness
import ./measurement
import ./spacing
import ./words { Span, Token }

// Finds a formula that a plus joins to words which lead to the reaction, as Zn is
// joined in `Zn + dil. HCl -> ZnCl2 + H2`, and CO in `C + O2 -> CO2 (main product) + some CO`.
pub fn term(found: Candidate) -> Span? {
  (line, named) = (found.line, found.named)
  term_before(line, found.start)
    else term_after(line, found.end)
    else distant_term(line, found.start, found.start.prose.join([]).reversed(), named)
    else distant_term(line, found.end, found.end.prose.join([]), named)
}

fn term_before(line: Str, start: Edge) -> Span? {
  run = try start.prose.last_where(other => is_loose_end(line, other, other[other.size - 1]))
  plus = (try run.last_where(token => token.kind is :plus)).span
  first_joined(line, run, line[plus.end..start.word.start], start)
}

fn term_after(line: Str, end: Edge) -> Span? {
  run = try end.prose.first_where(other => is_loose_end(line, other, other[0]))
  plus = (try run.first_where(token => token.kind is :plus)).span
  first_joined(line, run, without_comma_aside(line[end.word.end..plus.start]), end)
}

// Finds a formula that has words between it and its plus too. The tokens lead away from the edge.
fn distant_term(line: Str, edge: Edge, outward: [Token], named: Set<Text>) -> Span? {
  added = added_formulas(line, edge, outward, named)

  // Whatever sets a formula apart does so to those beyond it, so only these two can be joined.
  needed =
    added.find_where(token => likeness.is_needed(token.span.text(line), edge.side, edge.others))
  for token in [try added.first(), added[needed else 0]] {
    between: Text = if edge.is_start {
      line[words.without_closing_marks(line, token.span).end..edge.word.start]
    } else {
      without_comma_aside(line[edge.word.end..token.span.start])
    }

    if first_joined(line, [token], between, edge) is some(span) { return span }
  }

  none
}

// Lists the formulas outside brackets that a plus adds to the words on the edge's side of it.
fn added_formulas(line: Str, edge: Edge, outward: [Token], named: Set<Text>) -> List<Token> {
  var added = List<Token>(), depth = 0, is_adding = false
  for at, token in outward {
    was_in_aside = depth > 0
    unclosed = words.unclosed_brackets(token.span.text(line))
    depth += if edge.is_start { -unclosed } else { unclosed }
    if was_in_aside { continue }

    if token.kind is :plus {
      if is_loose_plus(line, outward, at) { is_adding = true }
    } else if is_adding
        and depth <= 0
        and likeness.is_formula_among_words(line, token.span, named) {
      added.push(token)
    } else if outward.get(at - 2)?.kind == :plus and is_energy(line, outward[at - 1]) {
      is_adding = false  // In `water + heat from H2`, the plus has its term.
    }
  }

  added
}

fn is_loose_plus(line: Str, outward: [Token], at: Size) -> Bool {
  near = outward.get(at - 1) else return false
  far = outward.get(at + 1) else return false
  not is_own_sum(line, near, far) and not spacing.is_sign(line, outward[at].span)
}

// A sum isn't the reaction's if it has a term on the side that's nearer to it. That's a formula
// that could be counted just as it's written, or else `heat` with a term on the far side.
fn is_own_sum(line: Str, near: Token, far: Token) -> Bool {
  if is_energy(line, near) {
    return likeness.is_formula_in_sum(line, far.span) or is_energy(line, far)
  }

  text = words.without_number(near.span.text(line))
  formula.parse(text) is not none
    and not words.is_aside(text)
    and not measurement.is_likely(words.line_through(line, near.span))
}

fn is_energy(line: Str, token: Token) -> Bool { words.is_energy(token.span.text(line)) }

// A comma before the plus closes an aside, as in `CO2, a gas, + CO`.
fn without_comma_aside(text: Str) -> Text {
  near = text.cut('+').0
  is_aside = near.trim().starts_with(",") and near.trim().ends_with(",")
  if is_aside { "{near.trim().trim_chars(",")} {text[near.size..]}" } else { text }
}

// Whether the run adds formulas to something else, which is at this end of it.
fn is_loose_end(line: Str, run: [Token], end: Token) -> Bool {
  text = words.without_number(end.span.text(line))
  spacing.has_terms(run)
    and formula.parse(text) is none
    and not words.is_energy(text)
    and run.any(token => likeness.is_formula_in_sum(line, token.span))
}

// Chooses a formula of the run, unless the words `between` it and the reaction set it apart. A
// comma or a full stop doesn't do that to one that the reaction's side needs.
fn first_joined(line: Str, run: [Token], between: Str, edge: Edge) -> Span? {
  unbracketed = words.without_asides(between)
  said = unbracketed.words().list()
  if not said.all(word => words.is_plain(word.trim_end_chars(ascii_set(",.")))) { return none }
  is_one_clause = said.all(word => words.is_plain(word) or words.is_abbreviation(word))
  found = try run.first_where(token => {
    likeness.is_formula_in_sum(line, token.span)
      and (is_one_clause or likeness.is_needed(token.span.text(line), edge.side, edge.others))
  })

  words.without_marks(line, found.span)
}

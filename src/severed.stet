// Finds a term that some words have cut off from its reaction, though a plus still joins it on. The
// term may touch that plus, or have words between them too. Each of those has its own search, and
// `first_joined` then decides for both whether punctuation sets the term apart.
import unicode
import ./candidate { Candidate, Edge }
import ./formula
import ./likeness
import ./measurement
import ./spacing
import ./words { Span, Token }

pub fn find(found: Candidate) -> Span? {
  in_sum(found.line, found.start)
    else in_sum(found.line, found.end)
    else among_words(found, found.start)
    else among_words(found, found.end)
}

// Finds a formula that touches its plus, as Zn does in `Zn + dil. HCl -> ZnCl2 + H2`. A plus that
// has a formula beside it is trusted, so this finds the 2CO in `CO2 as a gas +2CO`, where
// `among_words` would take the plus for a sign. It also chooses the sum's first formula, and not
// its nearest.
fn in_sum(line: Str, edge: Edge) -> Span? {
  sum = edge.prose[try edge.find_nearest(edge.prose, run => is_loose_sum(line, edge, run))]
  plus = sum[try edge.find_nearest(sum, token => token.kind is :plus)]
  first_joined(line, edge, sum, words_between(line, edge, plus))
}

// Finds a formula that has words between it and its plus too, as CO has in
// `C + O2 -> CO2 (main product) + some CO`.
fn among_words(found: Candidate, edge: Edge) -> Span? {
  line = found.line
  added = added_formulas(found, edge)

  // Whatever sets a formula apart does so to those beyond it, so only these two can be joined.
  needed = added.find_where(token => edge.needs(token.span.text(line)))
  for token in [try added.first(), added[needed else 0]] {
    between = words_between(line, edge, token)
    if first_joined(line, edge, [token], between) is some(span) { return span }
  }

  none
}

// Chooses a formula from the tokens, unless the words `between` them and the reaction set them
// apart. A comma or a full stop doesn't do that to one that the reaction's side needs.
fn first_joined(line: Str, edge: Edge, tokens: [Token], between: Str) -> Span? {
  unbracketed = words.without_asides(between)
  said = unbracketed.words().list()
  if not said.all(word => words.is_plain(word.trim_end_chars(ascii_set(",.")))) { return none }
  is_one_clause = said.all(word => words.is_plain(word) or words.is_abbreviation(word))
  joined = try tokens.first_where(token => {
    likeness.is_formula_in_sum(line, token.span)
      and (is_one_clause or edge.needs(token.span.text(line)))
  })

  words.without_marks(line, joined.span)
}

// Returns the text between an edge and a token beyond it, with any punctuation after either.
fn words_between(line: Str, edge: Edge, token: Token) -> Text {
  if edge.is_start {
    return line[words.without_closing_marks(line, token.span).end..edge.word.start]
  }

  without_comma_aside(line[edge.word.end..token.span.start])
}

// A comma before the plus closes an aside, as in `CO2, a gas, + CO`.
fn without_comma_aside(text: Str) -> Text {
  near = text.cut('+').0
  is_aside = near.trim().starts_with(",") and near.trim().ends_with(",")
  if is_aside { "{near.trim().trim_chars(",")} {text[near.size..]}" } else { text }
}

// Whether a run adds formulas to something that's no term, at its end that's nearer to the edge.
fn is_loose_sum(line: Str, edge: Edge, run: [Token]) -> Bool {
  near = if edge.is_start { run[run.size - 1] } else { run[0] }
  text = words.without_number(near.span.text(line))
  spacing.has_terms(run)
    and formula.parse(text) is none
    and not words.is_energy(text)
    and run.any(token => likeness.is_formula_in_sum(line, token.span))
}

// Lists the formulas outside brackets that a plus adds to the words on the edge's side of it,
// with the nearest first.
fn added_formulas(found: Candidate, edge: Edge) -> List<Token> {
  line = found.line
  var outward = edge.prose.join([])
  if edge.is_start { outward.reverse() }

  var added = List<Token>(), depth = 0, is_adding = false
  for at, token in outward {
    was_in_aside = depth > 0
    unclosed = words.unclosed_brackets(token.span.text(line))
    depth += if edge.is_start { -unclosed } else { unclosed }
    if was_in_aside { continue }

    if token.kind is :plus {
      if is_loose_plus(line, outward, at) { is_adding = true }
    } else if is_adding
        and depth <= 0
        and likeness.is_formula_among_words(line, token.span, found.named) {
      added.push(token)
    } else if outward.get(at - 2)?.kind == :plus and is_energy(line, outward[at - 1]) {
      is_adding = false  // In `water + heat from H2`, the plus has its term.
    }
  }

  added
}

fn is_loose_plus(line: Str, outward: [Token], at: Size) -> Bool {
  near = outward.get(at - 1) else return false
  far = outward.get(at + 1) else return false
  not is_own_sum(line, near, far) and not is_sign(line, outward[at].span)
}

// A sum isn't the reaction's if it has a term on the side that's nearer to it. That's a formula
// that could be counted just as it's written, or else `heat` with a term on the far side.
fn is_own_sum(line: Str, near: Token, far: Token) -> Bool {
  if is_energy(line, near) {
    return likeness.is_formula_in_sum(line, far.span) or is_energy(line, far)
  }

  text = words.without_number(near.span.text(line))
  formula.parse(text) is not none
    and not words.is_aside(text)
    and not measurement.is_likely(words.line_through(line, near.span))
}

// Whether a plus joins nothing, since it's the sign in `+2`, `+ 178 kJ` or `+ve`.
fn is_sign(line: Str, plus: Span) -> Bool {
  after = line[plus.end..]
  if unicode.split_prefix_where(after, unicode.is_letter).0 == "ve" { return true }
  rest = words.without_number(after.trim_start())
  if rest.size == after.trim_start().size { return false }
  is_prefix = not after[0].is_space() and line.get(plus.start - 1) is some(' ' | '=')
  measurement.starts_with_signed_unit(rest) or (is_prefix and not rest.starts_with("mol"))
}

fn is_energy(line: Str, token: Token) -> Bool { words.is_energy(token.span.text(line)) }

// Finds a part of a reaction that some words have cut off from the run with its arrow.
import unicode
import ./candidate { Candidate, Edge }
import ./formula
import ./likeness
import ./measurement
import ./spacing
import ./words { Span, Token }

// These full stops end no sentence.
const abbreviations = ["alc.", "anhyd.", "aq.", "cat.", "conc.", "dil.", "liq.", "sat.", "xs."]

// Finds a formula that a plus joins to words which lead to the reaction, as Zn is
// joined in `Zn + dil. HCl -> ZnCl2 + H2`, and CO in `C + O2 -> CO2 (main product) + some CO`.
pub fn term(found: Candidate) -> Span? {
  (line, named) = (found.line, found.named)
  term_before(line, found.start)
    else term_after(line, found.end)
    else distant_term(line, found.start, found.start.prose.join([]).reversed(), named)
    else distant_term(line, found.end, found.end.prose.join([]), named)
}

fn term_before(line: Str, start: Edge) -> Span? {
  run = try start.prose.last_where(other => is_loose_end(line, other, other[other.size - 1]))
  plus = (try run.last_where(token => token.kind is :plus)).span
  first_joined(line, run, line[plus.end..start.word.start], start)
}

fn term_after(line: Str, end: Edge) -> Span? {
  run = try end.prose.first_where(other => is_loose_end(line, other, other[0]))
  plus = (try run.first_where(token => token.kind is :plus)).span
  first_joined(line, run, without_comma_aside(line[end.word.end..plus.start]), end)
}

// Finds a formula that has words between it and its plus too. The tokens lead away from the edge.
fn distant_term(line: Str, edge: Edge, outward: [Token], named: Set<Text>) -> Span? {
  added = added_formulas(line, edge, outward, named)

  // Whatever sets a formula apart does so to those beyond it, so only these two can be joined.
  needed =
    added.find_where(token => likeness.is_needed(token.span.text(line), edge.side, edge.others))
  for token in [try added.first(), added[needed else 0]] {
    between: Text = if edge.is_start {
      line[words.without_closing_marks(line, token.span).end..edge.word.start]
    } else {
      without_comma_aside(line[edge.word.end..token.span.start])
    }

    if first_joined(line, [token], between, edge) is some(span) { return span }
  }

  none
}

// Lists the formulas outside brackets that a plus adds to the words on the edge's side of it.
fn added_formulas(line: Str, edge: Edge, outward: [Token], named: Set<Text>) -> List<Token> {
  var added = List<Token>(), depth = 0, is_adding = false
  for at, token in outward {
    was_in_aside = depth > 0
    unclosed = words.unclosed_brackets(token.span.text(line))
    depth += if edge.is_start { -unclosed } else { unclosed }
    if was_in_aside { continue }

    if token.kind is :plus {
      if is_loose_plus(line, outward, at) { is_adding = true }
    } else if is_adding
        and depth <= 0
        and likeness.is_formula_among_words(line, token.span, named) {
      added.push(token)
    } else if outward.get(at - 2)?.kind == :plus and is_energy(line, outward[at - 1]) {
      is_adding = false  // In `water + heat from H2`, the plus has its term.
    }
  }

  added
}

fn is_loose_plus(line: Str, outward: [Token], at: Size) -> Bool {
  near = outward.get(at - 1) else return false
  far = outward.get(at + 1) else return false
  not is_own_sum(line, near, far) and not spacing.is_sign(line, outward[at].span)
}

// A sum isn't the reaction's if it has a term on the side that's nearer to it. That's a formula
// that could be counted just as it's written, or else `heat` with a term on the far side.
fn is_own_sum(line: Str, near: Token, far: Token) -> Bool {
  if is_energy(line, near) {
    return likeness.is_formula_in_sum(line, far.span) or is_energy(line, far)
  }

  text = words.without_number(near.span.text(line))
  formula.parse(text) is not none
    and not words.is_aside(text)
    and not measurement.is_likely(words.line_through(line, near.span))
}

fn is_energy(line: Str, token: Token) -> Bool { words.is_energy(token.span.text(line)) }

// A comma before the plus closes an aside, as in `CO2, a gas, + CO`.
fn without_comma_aside(text: Str) -> Text {
  near = text.cut('+').0
  is_aside = near.trim().starts_with(",") and near.trim().ends_with(",")
  if is_aside { "{near.trim().trim_chars(",")} {text[near.size..]}" } else { text }
}

// Whether the run adds formulas to something else, which is at this end of it.
fn is_loose_end(line: Str, run: [Token], end: Token) -> Bool {
  text = words.without_number(end.span.text(line))
  spacing.has_terms(run)
    and formula.parse(text) is none
    and not words.is_energy(text)
    and run.any(token => likeness.is_formula_in_sum(line, token.span))
}

// Chooses a formula of the run, unless the words `between` it and the reaction set it apart. A
// comma or a full stop doesn't do that to one that the reaction's side needs.
fn first_joined(line: Str, run: [Token], between: Str, edge: Edge) -> Span? {
  unbracketed = without_asides(between)
  said = unbracketed.words().list()
  if not said.all(word => is_plain(word.trim_end_chars(ascii_set(",.")))) { return none }
  is_one_clause = said.all(word => is_plain(word) or abbreviations.has(word))
  found = try run.first_where(token => {
    likeness.is_formula_in_sum(line, token.span)
      and (is_one_clause or likeness.is_needed(token.span.text(line), edge.side, edge.others))
  })

  words.without_marks(line, found.span)
}

// Finds a formula before a slash that may be an alternative to the first reactant, as
// in `Zn / Mg + HCl -> ...`. The NH3 in `NH3 / N2 + H2 -> NH3` is a heading.
pub fn alternative_before(found: Candidate) -> Span? {
  (line, named) = (found.line, found.named)
  [.., other, slash] = found.before else return none
  if not spacing.is_slash(line, slash) or spacing.has_arrow(other) { return none }
  if words.ends_clause(line, other[other.size - 1].span) { return none }
  formulas = spacing.whole_terms(other)
    .map(term => words.without_opening_marks(line, term.span))
    .filter(term => likeness.is_formula_before_reactants(line, term, named))
  first = try formulas.first()

  said = formulas.map(term => amounts_in(line, term))
  terms = spacing.whole_terms(found.run).filter(term => term.kind is :word)
  counted = terms.map(term => amounts_in(line, term.span))
  is_heading = if spacing.has_terms(other) {
    counted.first_items(said.size) == said
  } else {
    counted.has(said[0]) or words.starts_with_numeral(found.run[0].span.text(line))
  }

  if is_heading { none } else { Span { start: first.start, end: slash[0].span.end } }
}

fn amounts_in(line: Str, term: Span) -> formula.Amounts? {
  bare = words.without_marks(line, term)
  formula.parse(words.without_number(bare.text(line)))?.amounts
}

// Finds a condition that stands where the reactants would, as 900 C does in
// `CaCO3 at 900 C -> CaO + CO2` and in `CaCO3 -- 900 C --> CaO + CO2`.
pub fn condition(found: Candidate) -> Span? {
  line = found.line
  first = found.run[0].span
  last_word = found.before.last()?.last()?.span.text(line)
  if last_word is some("at" | "At") and measurement.is_certain(first.text(line)) { return first }

  start = if found.before.last_where(spacing.has_arrow) is some(run) { arrow_end(run) } else { 0 }
  inside_arrow(found, start) else touching_arrow(found, start) else lone_measurement(found)
}

// Finds text from `start` on that follows a formula, and touches both two dashes and the reaction's
// first arrow, as in `C2H4 + H2 --cat: Ni--> C2H6`.
fn touching_arrow(found: Candidate, start: Size) -> Span? {
  (line, arrow) = (found.line, found.run[found.first_arrow].span)
  text = line[start..arrow.start]
  if text != text.trim_end() { return none }

  // The dashes may be those of an earlier arrow, as in `N2 + H2 <--Fe; 450 C--> NH3`.
  var last: Span? = none, dashes = if line[..start].ends_with("--") { 2 } else { 0 }
  for (offset, char) in unicode.char_indices(text) {
    if dashes >= 2 and not words.is_dash(char) and not char.is_space() {
      last = Span { start: start + offset, end: arrow.start }
    }

    dashes = if words.is_dash(char) { dashes + 1 } else { 0 }
  }

  said = try last
  follows_formula =
    said.start == start or after_last_formula(line[start..said.start], found.named) is not none
  if follows_formula { said } else { none }
}

// Finds a measurement that's the whole left side, if it follows `at`, or else a formula
// and nothing but words and dashes. Anywhere else, 2 K may well be potassium.
fn lone_measurement(found: Candidate) -> Span? {
  (line, named) = (found.line, found.named)
  [only, Token { kind: :arrow(_), .. }, ..] = found.run else return none
  before = try measurement.before_possible(line[..only.span.end])
  amount = Span { start: before.size, end: only.span.end }

  // It may be below zero, or end a range.
  lead = unicode.split_suffix_where(before, char => char.is_digit() or words.is_dash(char)).0
  if measurement.ends_in_at(lead) { return amount }

  start = (found.start.prose.first()?.first() else only).span.start
  prose = try before.slice(start, before.size)
  follows_formula = [prose, without_asides(prose)].any(text => {
    after_last_formula(text, named) is some(said) and is_just_words(without_asides(said))
  })

  if follows_formula { amount } else { none }
}

// Returns what follows the last formula in some prose, where any dash but a minus parts two words.
fn after_last_formula(prose: Str, named: Set<Text>) -> Text? {
  parts = unicode.split_where(prose, char => char != '-' and words.is_dash(char))
  text = parts.join(" ").replace("--", " ")
  for token in words.split(text).reversed() {
    bare = words.without_marks(text, token.span)
    if likeness.is_formula_before_reactants(text, bare, named) { return text[bare.end..] }
  }

  none
}

fn is_just_words(text: Str) -> Bool {
  text.replace("-", " ").words().all(word => {
    abbreviations.has(word) or (is_plain(word) and word.chars.any(words.is_letter_or_digit))
  })
}

fn arrow_end(run: [Token]) -> Size {
  run.last_where(token => token.kind is :arrow(_))?.span.end else panic("the run has an arrow")
}

// Looks from `start` on for dashes that begin the reaction's first arrow. With spaces around them
// they may be punctuation, unless the reaction needs a formula that comes before them.
fn inside_arrow(found: Candidate, start: Size) -> Span? {
  (line, arrow) = (found.line, found.run[found.first_arrow].span)
  (before, after) = try around_dashes(line[start..arrow.start])
  said = after.trim()
  if said.is_empty() or said.starts_with("+") or line[arrow.start] != '-' { return none }
  if said.has(':') or said.has(';') { return none }
  touches_arrow = after.ends_with(said)
  if not touches_arrow and not arrow.text(line).starts_with("--") { return none }

  is_tight = said.size == after.size
  has_reactant = words.split(before).any(token => {
    likeness.is_formula_in_sum(before, token.span)
      and (is_tight or likeness.is_needed(token.span.text(before), said, found.start.others))
  })

  from = arrow.start - after.trim_start().size
  if has_reactant { Span { start: from, end: from + said.size } } else { none }
}

// Cuts the text at its last two dashes in a row, or else at its last one that begins a word.
fn around_dashes(text: Str) -> (Str, Str)? {
  for dashes in ["--", " -"] {
    at = text.bytes.find_last_bytes(dashes) else continue
    after = text[at + dashes.size..]
    if dashes == " -" and after.get(0) is none | some(' ' | '0'..='9') { continue }
    return (text[..at].trim_end_chars("-"), after)
  }

  none
}

// Whether this is no bullet, and has no punctuation at either end.
fn is_plain(word: Str) -> Bool {
  if formula.dots.has(word) { return false }
  chars = word.char_list()
  not (chars.first_items(1) + chars.last_items(1)).any(char => words.is_punctuation(char))
}

// Leaves out each pair of brackets, and what's inside it.
fn without_asides(text: Str) -> Text {
  var kept = "", openings = List<Size>()
  for char in text.chars {
    if char is '(' | '[' { openings.push(kept.size) }
    kept.push_char(char)
    if char is ')' | ']' and openings.pop() is some(start) { kept.truncate(start) }
  }

  kept
}

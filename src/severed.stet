// Finds a part of a reaction that some words have cut off from the run with its arrow.
import ./doubt
import ./formula
import ./spacing
import ./words { Span, Token }

// These full stops end no sentence.
const abbreviations = ["alc.", "anhyd.", "aq.", "cat.", "conc.", "dil.", "liq.", "sat.", "xs."]

// Finds a formula that a plus joins to words which lead to the reaction in run `at`, as Zn is
// joined in `Zn + dil. HCl -> ZnCl2 + H2`, and CO in `C + O2 -> CO2 (main product) + CO`.
pub fn term(line: Str, runs: [List<Token>], at: Size) -> Span? {
  term_before(line, runs[..at], runs[at]) else term_after(line, runs[at], runs[at + 1..])
}

fn term_before(line: Str, earlier: [List<Token>], reaction: [Token]) -> Span? {
  run = try earlier.last_where(other => {
    spacing.has_arrow(other) or is_loose_end(line, other, other[other.size - 1])
  })

  if spacing.has_arrow(run) { return none }
  whole = words.span_of(reaction)
  start = words.without_opening_marks(line, reaction[0].span).start
  arrow = (try reaction.first_where(token => token.kind is :arrow(_))).span
  plus = (try run.last_where(token => token.kind is :plus)).span
  (side, others) = (line[whole.start..arrow.start], line[arrow.end..whole.end])
  first_joined(line, run, line[plus.end..start], side, others)
}

fn term_after(line: Str, reaction: [Token], later: [List<Token>]) -> Span? {
  run = try later.first_where(other => {
    spacing.has_arrow(other) or is_loose_end(line, other, other[0])
  })

  if spacing.has_arrow(run) { return none }
  whole = words.span_of(reaction)
  end = words.without_closing_marks(line, reaction[reaction.size - 1].span).end
  arrow = (try reaction.last_where(token => token.kind is :arrow(_))).span
  plus = (try run.first_where(token => token.kind is :plus)).span
  (side, others) = (line[arrow.end..whole.end], line[whole.start..arrow.start])

  // A comma before the plus closes an aside, as in `CO2, a gas, + CO`.
  between = line[end..plus.start].trim()
  is_aside = between.starts_with(",") and between.ends_with(",")
  first_joined(line, run, if is_aside { between.trim_chars(",") } else { between }, side, others)
}

// Whether the run adds formulas to something else, which is at this end of it.
fn is_loose_end(line: Str, run: [Token], end: Token) -> Bool {
  text = words.without_number(end.span.text(line))
  spacing.has_terms(run)
    and formula.parse(text) is none
    and not words.is_energy(text)
    and run.any(token => is_substance(line, token))
}

// The V in `E = +0.34 V` isn't vanadium.
fn is_substance(line: Str, token: Token) -> Bool {
  end = words.without_closing_marks(line, token.span).end
  spacing.is_compound(line, token.span, is_term: true)
    and not doubt.ends_in_measurement(line[..end])
}

// Chooses a formula of the run, unless the words `between` it and the reaction set it apart. A
// comma or a full stop doesn't do that to one that the reaction's side needs.
fn first_joined(line: Str, run: [Token], between: Str, side: Str, others: Str) -> Span? {
  unbracketed = without_asides(between)
  said = unbracketed.words().list()
  if not said.all(word => is_plain(word.trim_end_chars(ascii_set(",.")))) { return none }
  is_one_clause = said.all(word => is_plain(word) or abbreviations.has(word))
  found = try run.first_where(token => {
    is_substance(line, token)
      and (is_one_clause or doubt.is_needed(token.span.text(line), side, others))
  })

  words.without_closing_marks(line, words.without_opening_marks(line, found.span))
}

// Finds a condition that stands where the reactants of run `at` would, as 900 C does in
// `CaCO3 at 900 C -> CaO + CO2` and in `CaCO3 -- 900 C --> CaO + CO2`.
pub fn condition(line: Str, runs: [List<Token>], at: Size) -> Span? {
  first = runs[at][0].span
  last_word = runs.get(at - 1)?.last()?.span.text(line)
  if last_word is some("at" | "At") and doubt.ends_in_measurement(first.text(line)) { return first }

  start = if runs[..at].last_where(spacing.has_arrow) is some(run) { arrow_end(run) } else { 0 }
  inside_arrow(line, start, runs[at])
}

fn arrow_end(run: [Token]) -> Size {
  run.last_where(token => token.kind is :arrow(_))?.span.end else panic("the run has an arrow")
}

// Looks from `start` on for dashes that begin the reaction's first arrow. With spaces around them
// they may be punctuation, unless the reaction needs a formula that comes before them.
fn inside_arrow(line: Str, start: Size, reaction: [Token]) -> Span? {
  arrow = (try reaction.first_where(token => token.kind is :arrow(_))).span
  (before, after) = try around_dashes(line[start..arrow.start])
  said = after.trim()
  if said.is_empty() or said.starts_with("+") or line[arrow.start] != '-' { return none }
  if said.has(':') or said.has(';') { return none }
  touches_arrow = after.ends_with(said)
  if not touches_arrow and not arrow.text(line).starts_with("--") { return none }

  is_tight = said.size == after.size
  others = line[arrow.end..words.span_of(reaction).end]
  has_reactant = words.split(before).any(token => {
    is_substance(before, token)
      and (is_tight or doubt.is_needed(token.span.text(before), said, others))
  })

  from = arrow.start - after.trim_start().size
  if has_reactant { Span { start: from, end: from + said.size } } else { none }
}

// Cuts the text at its last two dashes in a row, or else at its last one that begins a word.
fn around_dashes(text: Str) -> (Str, Str)? {
  for dashes in ["--", " -"] {
    at = text.bytes.find_last_bytes(dashes) else continue
    after = text[at + dashes.size..]
    if dashes == " -" and after.get(0) is none | some(' ' | '0'..='9') { continue }
    return (text[..at].trim_end_chars("-"), after)
  }

  none
}

// Whether this is no bullet, and has no punctuation at either end.
fn is_plain(word: Str) -> Bool {
  if formula.dots.has(word) { return false }
  chars = word.char_list()
  not (chars.first_items(1) + chars.last_items(1)).any(char => words.is_punctuation(char))
}

// Leaves out each pair of brackets, and what's inside it.
fn without_asides(text: Str) -> Text {
  var kept = "", openings = List<Size>()
  for char in text.chars {
    if char is '(' | '[' { openings.push(kept.size) }
    kept.push_char(char)
    if char is ')' | ']' and openings.pop() is some(start) { kept.truncate(start) }
  }

  kept
}

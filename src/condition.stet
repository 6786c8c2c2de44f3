// Finds a condition that stands where a reaction's reactants would, as 900 C does in
// `CaCO3 at 900 C -> CaO + CO2` and in `CaCO3 -- 900 C --> CaO + CO2`.
import unicode
import ./candidate { Candidate }
import ./likeness
import ./measurement
import ./spacing
import ./words { Span, Token }

pub fn find(found: Candidate) -> Span? {
  // An earlier arrow's dashes and formulas are no part of this one's condition.
  start = if found.before.last_where(spacing.has_arrow) is some(run) { arrow_end(run) } else { 0 }
  measurement_after_at(found)
    else inside_arrow(found, start)
    else touching_arrow(found, start)
    else lone_measurement(found)
}

// After `at`, a certain measurement is a condition even if it begins a sum.
fn measurement_after_at(found: Candidate) -> Span? {
  first = found.run[0].span
  last_word = (try found.before.last()?.last()).span.text(found.line)
  if last_word is "at" | "At" and measurement.is_certain(first.text(found.line)) {
    first
  } else {
    none
  }
}

// Looks from `start` on for dashes that begin the reaction's first arrow. With spaces around them
// they may be punctuation, unless the reaction needs a formula that comes before them.
fn inside_arrow(found: Candidate, start: Size) -> Span? {
  (line, arrow) = (found.line, found.run[found.first_arrow].span)
  (before, after) = try around_dashes(line[start..arrow.start])
  said = after.trim()
  if said.is_empty() or said.starts_with("+") or line[arrow.start] != '-' { return none }
  if said.has(':') or said.has(';') { return none }
  touches_arrow = after.ends_with(said)
  if not touches_arrow and not arrow.text(line).starts_with("--") { return none }

  is_tight = said.size == after.size
  has_reactant = words.split(before).any(token => {
    likeness.is_formula_in_sum(before, token.span)
      and (is_tight or likeness.is_needed(token.span.text(before), said, found.start.others))
  })

  from = arrow.start - after.trim_start().size
  if has_reactant { Span { start: from, end: from + said.size } } else { none }
}

// Cuts the text at its last two dashes in a row, or else at its last one that begins a word.
fn around_dashes(text: Str) -> (Str, Str)? {
  for dashes in ["--", " -"] {
    at = text.bytes.find_last_bytes(dashes) else continue
    after = text[at + dashes.size..]
    if dashes == " -" and after.get(0) is none | some(' ' | '0'..='9') { continue }
    return (text[..at].trim_end_chars("-"), after)
  }

  none
}

// Finds text from `start` on that follows a formula, and touches both two dashes and the reaction's
// first arrow, as in `C2H4 + H2 --cat: Ni--> C2H6`.
fn touching_arrow(found: Candidate, start: Size) -> Span? {
  (line, arrow) = (found.line, found.run[found.first_arrow].span)
  text = line[start..arrow.start]
  if text != text.trim_end() { return none }

  // The dashes may be those of an earlier arrow, as in `N2 + H2 <--Fe; 450 C--> NH3`.
  var last: Span? = none, dashes = if line[..start].ends_with("--") { 2 } else { 0 }
  for (offset, char) in unicode.char_indices(text) {
    if dashes >= 2 and not words.is_dash(char) and not char.is_space() {
      last = Span { start: start + offset, end: arrow.start }
    }

    dashes = if words.is_dash(char) { dashes + 1 } else { 0 }
  }

  said = try last
  follows_formula =
    said.start == start or after_last_formula(line[start..said.start], found.named) is not none
  if follows_formula { said } else { none }
}

// Finds a measurement that's the whole left side, if it follows `at`, or else a formula and nothing
// but words and dashes. Anywhere else, 2 K may well be potassium.
fn lone_measurement(found: Candidate) -> Span? {
  (line, named) = (found.line, found.named)
  [only, Token { kind: :arrow(_), .. }, ..] = found.run else return none
  before = try measurement.before_possible(line[..only.span.end])
  amount = Span { start: before.size, end: only.span.end }

  // It may be below zero, or end a range.
  lead = unicode.split_suffix_where(before, char => char.is_digit() or words.is_dash(char)).0
  if measurement.ends_in_at(lead) { return amount }

  start = (found.start.prose.first()?.first() else only).span.start
  prose = try before.slice(start, before.size)
  follows_formula = [prose, words.without_asides(prose)].any(text => {
    after_last_formula(text, named) is some(said) and is_just_words(words.without_asides(said))
  })

  if follows_formula { amount } else { none }
}

// Returns what follows the last formula in some prose, where any dash but a hyphen parts two words.
fn after_last_formula(prose: Str, named: Set<Text>) -> Text? {
  parts = unicode.split_where(prose, char => char != '-' and words.is_dash(char))
  text = parts.join(" ").replace("--", " ")
  for token in words.split(text).reversed() {
    bare = words.without_marks(text, token.span)
    if likeness.is_formula_before_reactants(text, bare, named) { return text[bare.end..] }
  }

  none
}

fn is_just_words(text: Str) -> Bool {
  text.replace("-", " ").words().all(word => {
    words.is_abbreviation(word)
      or (words.is_plain(word) and word.chars.any(words.is_letter_or_digit))
  })
}

fn arrow_end(run: [Token]) -> Size {
  run.last_where(token => token.kind is :arrow(_))?.span.end else panic("the run has an arrow")
}

// Decides which spaces end a reaction, and which are inside one of its terms. A *run* is some
// tokens that belong together. Whatever is in a reaction's run is either counted or pointed out, so
// a spelling that can't be read has to be kept in the run too.
import unicode
import ./formula
import ./likeness
import ./measurement
import ./words { Span, Token, unknown_counts }

// A dot with its spaces, and any count after it. The span reaches from one compound to the next.
type Joint { span: Span, dot: Text, is_spaced: Bool }

const raised_signs = "⁺⁻"
const charge_digits = "0123456789⁰¹²³⁴⁵⁶⁷⁸⁹"

// The elements of the line's terms, and of its other words that are likely to be formulas.
pub fn named_elements(line: Str, tokens: [Token]) -> Set<Text> {
  var named = Set<Text>()
  for at, token in tokens {
    symbols = likeness.symbols_in(token.span.text(line))
    if symbols.all(symbol => named.has(symbol)) { continue }
    is_named = if is_joined(tokens, at) {
      likeness.is_possible(line, token.span)
    } else {
      likeness.is_likely(line, token.span)
    }

    if is_named { named.extend(symbols) }
  }

  named
}

// Starts a new run wherever one word follows another, unless it goes on with the same term.
pub fn runs(line: Str, tokens: [Token], named: Set<Text>) -> List<List<Token>> {
  var found = List<List<Token>>(), start: Size = 0, reach: Size = 0
  for at in 1..tokens.size {
    if tokens[at].span.start < reach or not follows_word(tokens, at) { continue }
    rest_of_term = rest_of_hydrate(line, tokens, start, at, named)
      else subtracted_electrons(line, tokens, at - 1)
      else loose_charge(line, tokens, at)
    if rest_of_term is some(rest) and rest.end > tokens[at].span.start {
      reach = rest.end
    } else {
      found.push(copy tokens[start..at])
      start = at
    }
  }

  found.push(copy tokens[start..])
  found
}

// Finds the charge in token `at`, if that's set apart from a formula, as in `SO4 2-(aq)`.
pub fn loose_charge(line: Str, tokens: [Token], at: Size) -> Span? {
  if not follows_word(tokens, at) { return none }
  word = tokens[at].span
  size = charge_size(word.text(line)) else try reversed_charge_size(line[word.start..])
  rest = word.text(line)[size..]
  if not is_state_or_punctuation(rest) or not ends_in_formula(line, tokens[at - 1].span) {
    return none
  }

  Span { start: word.start, end: word.end - rest.size }
}

// Measures a charge such as 2-, ^-, ²⁻ or (2-) at the start of a word. A plain sign by itself is
// punctuation.
fn charge_size(word: Str) -> Size? {
  after_caret = word.trim_prefix("^")
  bracket = formula.brackets.first_where(((opener, _)) => after_caret.starts_with(opener))
  inside = if bracket is none { after_caret } else { after_caret[1..] }
  (number, rest) = unicode.split_prefix_where(inside, char => words.is_among(char, charge_digits))
  sign = try rest.chars.first()
  is_marked = after_caret != word or not number.is_empty()
  is_plain_sign = sign == '+' or words.is_minus(sign)
  if not words.is_among(sign, raised_signs) and not (is_plain_sign and is_marked) { return none }
  closer = if bracket is some((_, its_closer)) { its_closer } else { "" }
  word.size - (try rest[sign.utf8_size()..].strip_prefix(closer)).size
}

fn without_minus(text: Str) -> Str? {
  first = try text.chars.first()
  if words.is_minus(first) { text[first.utf8_size()..] } else { none }
}

// Measures a minus and one digit, as in `SO4 -2`, unless a unit comes next.
fn reversed_charge_size(text: Str) -> Size? {
  number = try without_minus(text)
  if not (try number.get(0)).is_digit() { return none }
  next_word = number[1..].words().first() else ""
  if measurement.starts_with_signed_unit(next_word) { return none }
  text.size - number.size + 1
}

// Finds a dash and the electrons after it, if they follow a formula in token `at`, as in `Zn - 2e-`
// and `Zn—2e-`. Any other dash is punctuation.
pub fn subtracted_electrons(line: Str, tokens: [Token], at: Size) -> Span? {
  if electrons_within(line, tokens, at) is some(taken) { return taken }
  if not follows_word(tokens, at + 1) { return none }
  taken = try dash_and_electrons(line, tokens, at + 1, tokens[at + 1].span.start)
  follows_formula =
    ends_in_formula(line, tokens[at].span) or loose_charge(line, tokens, at) is not none
  if follows_formula { taken } else { none }
}

// Finds those whose dash touches the formula. A hyphen there would be its charge.
fn electrons_within(line: Str, tokens: [Token], at: Size) -> Span? {
  word = tokens[at].span
  (stem, dashed) =
    unicode.split_prefix_where(word.text(line), char => char == '-' or not words.is_dash(char))
  if dashed.is_empty() { return none }
  formula_span = Span { start: word.start, end: word.start + stem.size }
  taken = try dash_and_electrons(line, tokens, at, formula_span.end)
  if ends_in_formula(line, formula_span) { taken } else { none }
}

// Reads a dash and electrons from `start`, which is in token `at`.
fn dash_and_electrons(line: Str, tokens: [Token], at: Size, start: Size) -> Span? {
  dash = try line[start..].chars.first()
  if not words.is_dash(dash) { return none }
  after_dash = line[start + dash.utf8_size()..].trim_start()
  electrons = words.without_number(after_dash).trim_start_chars(ascii_set("nx "))
  if not electrons.starts_with("e") { return none }
  symbol = line.size - electrons.size
  end = tokens[try word_holding(tokens, at, symbol)].span.end
  if not is_state_or_punctuation(line[symbol + 1..end]) { return none }
  words.without_closing_marks(line, Span { start, end })
}

// Makes one word of the words that a run holds side by side, which are the parts of a hydrate.
pub fn whole_terms(run: [Token]) -> List<Token> {
  var terms = List<Token>()
  for at, token in run {
    if follows_word(run, at) and edit terms.last() is some(last) {
      last.span = Span { start: last.span.start, end: token.span.end }
    } else {
      terms.push(token)
    }
  }

  terms
}

// Whether the run has a plus or an arrow.
pub fn has_terms(run: [Token]) -> Bool { run.any(token => token.kind is not :word) }

pub fn has_arrow(run: [Token]) -> Bool { run.any(token => token.kind is :arrow(_)) }

pub fn follows_word(tokens: [Token], at: Int) -> Bool {
  tokens.get(at)?.kind == :word and tokens.get(at - 1)?.kind == :word
}

// Whether a word is beside a plus or an arrow.
fn is_joined(tokens: [Token], at: Size) -> Bool {
  [at - 1, at + 1].any(beside => tokens.get(beside) is some(token) and token.kind is not :word)
}

// If a dot joins the run `start..at` to another compound, returns that compound.
fn rest_of_hydrate(line: Str, tokens: [Token], start: Size, at: Size, named: Set<Text>) -> Span? {
  word = tokens[at - 1].span
  joint = try joint_after(line, word)
  if joint.span.end <= word.end { return none }
  last = try word_holding(tokens, at, joint.span.end)

  first = Span { start: word.start, end: joint.span.start }
  second = Span { start: joint.span.end, end: tokens[last].span.end }
  if words.ends_clause(line, first) { return none }
  if words.without_opening_marks(line, second) != second { return none }
  if not likeness.is_formula_beside_dot(line, first, is_joined(tokens, at - 1), named) {
    return none
  }

  if not likeness.is_formula_beside_dot(line, second, is_joined(tokens, last), named)
      and electrons_within(line, tokens, last) is none {
    return none
  }

  // A full stop before anything but water may end a sentence. If it can't, the term is unreadable.
  may_end_sentence =
    joint.dot == "." and joint.is_spaced and not begins_with_water(second.text(line))
  if may_end_sentence
      and ends_sentence(line, tokens, start, at)
      and begins_sentence(line, tokens[last..]) {
    return none
  }

  second
}

// Finds a dot at the end of a word or after it. With a space on just one side, a full stop is
// punctuation, and so is a star that another one pairs up with.
fn joint_after(line: Str, word: Span) -> Joint? {
  (stem, _) = unicode.split_suffix_where(word.text(line), char => {
    char.is_digit() or words.is_among(char, "/½") or words.is_among(char, unknown_counts)
  })

  start = if dot_at_end(stem) is some(dot) { word.start + stem.size - dot.size } else { word.end }
  from_dot = line[start..].trim_start()
  dot = try dot_at_start(from_dot)
  after_dot = from_dot[dot.size..]
  is_spaced = line[start].is_space()
  is_lopsided = is_spaced != (after_dot.get(0)?.is_space() else false)
  if is_lopsided and dot == "." { return none }
  if is_lopsided and dot == "*" {
    is_emphasis = if is_spaced { closes_emphasis(after_dot) } else { opens_emphasis(line[..start]) }
    if is_emphasis { return none }
  }

  end = line.size - words.without_count(after_dot.trim_start()).size
  Joint { span: Span { start, end }, dot, is_spaced }
}

// Whether the last star in the text is at the start of a word.
fn opens_emphasis(text: Str) -> Bool {
  (before, some(after)) = text.cut_last('*') else return false
  not after.is_empty()
    and not after[0].is_space()
    and not is_ascii_letter_or_digit(before.bytes.last())
}

// Whether the first star in the text is at the end of a word.
fn closes_emphasis(text: Str) -> Bool {
  (before, some(after)) = text.cut('*') else return false
  before == before.trim_end() and not is_ascii_letter_or_digit(after.get(0))
}

// Whether a byte could go on with a formula or an English word. `words.is_letter_or_digit` would
// take an é too.
fn is_ascii_letter_or_digit(byte: u8?) -> Bool {
  byte is some(c) and (c.is_letter() or c.is_digit())
}

// An x or an unknown sign is taken for a dot too. No formula has one, so the term is pointed out.
fn dot_at_start(text: Str) -> Text? {
  unknown = unicode.split_prefix_where(text, words.is_unknown_sign).0
  if not unknown.is_empty() { return unknown }
  if text.starts_with("x") { return "x" }
  formula.dots.first_where(dot => text.starts_with(dot)).map(dot => "{dot}")
}

fn dot_at_end(text: Str) -> Text? {
  unknown = unicode.split_suffix_where(text, words.is_unknown_sign).1
  if not unknown.is_empty() { return unknown }
  formula.dots.first_where(dot => text.ends_with(dot)).map(dot => "{dot}")
}

// Finds the word, from token `from` on, that has the byte at an offset.
fn word_holding(tokens: [Token], from: Size, offset: Size) -> Size? {
  at = from + try tokens[from..].find_where(token => token.span.end > offset)
  if tokens[at].kind is :word { at } else { none }
}

fn ends_in_formula(line: Str, word: Span) -> Bool {
  not words.ends_clause(line, word) and likeness.is_possible(line, word)
}

// Whether the rest of a word says nothing more. What follows a long dash is another word.
fn is_state_or_punctuation(rest: Str) -> Bool {
  var marks = "{rest.cut_text("—").0}"
  for state in formula.states { marks = marks.replace(state, "") }
  not marks.chars.any(words.is_letter_or_digit)
}

pub fn begins_with_water(text: Str) -> Bool {
  rest = text.strip_prefix("H2O") else return false
  not is_ascii_letter_or_digit(rest.get(0))
}

// Whether the run `start..end` is a reaction, or a formula that comes after a word.
fn ends_sentence(line: Str, tokens: [Token], start: Size, end: Size) -> Bool {
  if has_terms(tokens[start..end]) { return has_arrow(tokens[start..end]) }
  tokens.get(start - 1) is some(before) and line[before.span.end - 1].is_letter()
}

// Whether these tokens begin with a reaction, or with a formula that goes on in words.
fn begins_sentence(line: Str, tokens: [Token]) -> Bool {
  if words.ends_clause(line, tokens[0].span) { return false }
  for at, token in tokens {
    if token.kind is :arrow(_) { return true }
    if follows_word(tokens, at) { return at == 1 and line[token.span.start] is 'a'..='z' }
  }

  false
}

// Splits a line into words, plus signs and arrows, and tells a word from its punctuation.
import unicode
import ./formula

// Some bytes of a line.
pub data Span { start: Size, end: Size } where start <= end

pub type Kind = word | plus | arrow(symbol: Char)
pub data Token { kind: Kind, span: Span }

// The arrows that aren't drawn with - or =, and how each is shown. ⇒ is left to mean “therefore”.
const set_arrows: List<(List<Text>, Char)> = [
  (["→", "⟶", "➔", "➝", "—>", "–>", "−>"], '→'),
  (["←", "⟵"], '←'),
  (["↔", "⟷"], '↔'),
  (["⇌", "⇋", "⇔", "⟺"], '⇌'),
  (["⇄", "⇆"], '⇄'),
]

const hyphen = ascii_set("-")
const equals_sign = ascii_set("=")
const opening_marks = "\"'`*_“‘\u{feff}"  // The last may be pasted from the start of a file.
const closing_marks = "\"'`*_”’.,;:!?"
const opening_brackets = "([\{"
const closing_brackets = ")]}"
const heat_signs = "∆△"  // These are typed for the Δ of ΔH.
const fractions = "¼½¾⅐⅑⅒⅓⅔⅕⅖⅗⅘⅙⅚⅛⅜⅝⅞"
const slashes = "/\u{2044}"
const numerals = "0123456789⁰¹²³⁴⁵⁶⁷⁸⁹₀₁₂₃₄₅₆₇₈₉{fractions}"
const number_chars = "{numerals}{slashes}.,"

// Any dash is punctuation, but only the short ones are also typed for the minus of a charge. So the
// en dash in `SO4 2–` is a minus, and an em dash in its place isn't.
const minuses = "-−–‐‑"
const dashes = "{minuses}—―‒"
const separators = "{dashes}…/|#«»„‚"

// These full stops end no sentence.
const abbreviations = ["alc.", "anhyd.", "aq.", "cat.", "conc.", "dil.", "liq.", "sat.", "xs."]

// These stand for a number that isn't known, as in Fe2O3·xH2O.
pub const unknown_counts = "mnxyz"

pub fn Span.text(self, line: Str) -> Str { line[@start..@end] }

pub fn span_of(tokens: [Token]) -> Span {
  Span { start: tokens[0].span.start, end: tokens[tokens.size - 1].span.end }
}

// Whether a cursor at this offset is inside the span or at one of its ends.
pub fn Span.touches(self, offset: Size) -> Bool { @start <= offset <= @end }

// Puts a plain space for each byte of any other, such as a no-break space, so no offset changes.
pub fn with_plain_spaces(line: Str) -> Text {
  var plain = ""
  for char in line.chars {
    if char.is_space() { plain.add(" ".repeat(char.utf8_size())) } else { plain.push_char(char) }
  }

  plain
}

// A word takes in a number before it and a state after it, so `2 NaCl (aq)` is one word.
pub fn split(line: Str) -> List<Token> {
  var tokens = List<Token>(), at: Size = 0
  while at < line.size {
    if line[at].is_space() {
      at += 1
      continue
    }

    token = token_at(line, at)
    at = token.span.end
    if edit tokens.last() is some(last) and belong_together(line, last, token) {
      last.span = Span { start: last.span.start, end: at }
    } else {
      tokens.push(token)
    }
  }

  tokens
}

// Leaves out the quotes and the unmatched brackets at the start of a word.
pub fn without_opening_marks(line: Str, word: Span) -> Span {
  var start = word.start, unmatched = unclosed_brackets(word.text(line))
  for char in word.text(line).chars {
    if unmatched > 0 and is_among(char, opening_brackets) {
      unmatched -= 1
    } else if not is_among(char, opening_marks) {
      break
    }

    start += char.utf8_size()
  }

  Span { start, end: word.end }
}

// Leaves out the punctuation and the unmatched brackets at the end of a word.
pub fn without_closing_marks(line: Str, word: Span) -> Span {
  var end = word.end, unmatched = -unclosed_brackets(word.text(line))
  for char in word.text(line).char_list().reversed() {
    if unmatched > 0 and is_among(char, closing_brackets) {
      unmatched -= 1
    } else if not is_among(char, closing_marks) {
      break
    }

    end -= char.utf8_size()
  }

  Span { start: word.start, end }
}

// Leaves out the quotes, punctuation and unmatched brackets at both ends of a word.
pub fn without_marks(line: Str, word: Span) -> Span {
  without_closing_marks(line, without_opening_marks(line, word))
}

// Returns the line from its start to the end of a word, without that word's closing marks.
pub fn line_through(line: Str, word: Span) -> Str { line[..without_closing_marks(line, word).end] }

pub fn ends_clause(line: Str, word: Span) -> Bool { without_closing_marks(line, word) != word }

pub fn is_aside(word: Str) -> Bool { word.starts_with("(") and word.ends_with(")") }

// Leaves out each pair of brackets, and what's inside it.
pub fn without_asides(text: Str) -> Text {
  var kept = "", openings = List<Size>()
  for char in text.chars {
    if char is '(' | '[' { openings.push(kept.size) }
    kept.push_char(char)
    if char is ')' | ']' and openings.pop() is some(start) { kept.truncate(start) }
  }

  kept
}

// Whether this is no bullet, and has no punctuation at either end.
pub fn is_plain(word: Str) -> Bool {
  if formula.dots.has(word) { return false }
  chars = word.char_list()
  not (chars.first_items(1) + chars.last_items(1)).any(char => is_punctuation(char))
}

pub fn is_abbreviation(word: Str) -> Bool { abbreviations.has(word) }

// Whether this is meant as a multiplier, even one that isn't whole. `1.` and `(1)` are labels.
pub fn is_number(word: Str) -> Bool {
  bare = unicode.trim_where(word, char => {
    [opening_marks, opening_brackets, closing_brackets].any(marks => is_among(char, marks))
  })

  if bare.is_empty() or not bare.chars.all(char => is_among(char, number_chars)) { return false }

  word[word.size - 1].is_digit()
    or bare.chars.any(char => is_among(char, slashes) or is_among(char, fractions))
}

pub fn starts_with_fraction(text: Str) -> Bool {
  text.chars.first() is some(char) and is_among(char, fractions)
}

pub fn starts_with_numeral(text: Str) -> Bool {
  text.chars.first() is some(char) and is_among(char, numerals)
}

// Whether a word seems to end in the multiplier of the next one, as `Burning:2`, `•2`, `1 /` and
// `n` do. The digits in `Q2`, `Fig.2` and `#2` are a label, and so is a whole word of them.
pub fn ends_in_multiplier(word: Str) -> Bool {
  (stem, number) = unicode.split_suffix_where(word, char => char.is_digit())
  if not number.is_empty() {
    if is_number(word) { return false }
    is_sign =
      not stem.is_empty() and stem.chars.all(char => not is_letter_or_digit(char) and char != '#')
    return is_sign or [":", ";", "—", "–", ",", ")", " /"].any(mark => stem.ends_with(mark))
  }

  bare = unicode.split_prefix_where(word, char => not is_letter_or_digit(char)).1
  rest = bare.trim_start_chars(formula.digits).trim_start()
  (rest.size == 1 and unknown_counts.has(rest[0])) or (rest != bare and rest is "/" | "×")
}

// This takes the letters of any alphabet, such as é.
pub fn is_letter_or_digit(char: Char) -> Bool { unicode.is_letter(char) or char.is_digit() }

// Leaves out a number at the start of some text, with any spaces in it and after it.
pub fn without_number(text: Str) -> Str {
  (number, rest) =
    unicode.split_prefix_where(text, char => char == ' ' or is_among(char, number_chars))
  if is_number(number.replace(" ", "")) { rest.trim_start() } else { text }
}

// Leaves out a count and the spaces after it, even if the count isn't a whole number.
pub fn without_count(text: Str) -> Str {
  rest = without_number(text)
  if rest.get(0) is some(first) and unknown_counts.has(first) {
    rest[1..].trim_start()
  } else {
    rest
  }
}

// Whether this is a sign such as × or =, which is neither punctuation nor a part of a formula.
pub fn is_unknown_sign(char: Char) -> Bool {
  if unicode.is_letter(char) or char is '0'..='9' | ' ' | '\t'..='\r' | '+' | '↑' | '↓' {
    return false
  }

  not is_punctuation(char)
}

pub fn is_punctuation(char: Char) -> Bool {
  [opening_marks, closing_marks, opening_brackets, closing_brackets, separators, heat_signs].any(
    marks => is_among(char, marks)
  )
}

pub fn is_minus(char: Char) -> Bool { is_among(char, minuses) }

pub fn is_dash(char: Char) -> Bool { is_among(char, dashes) }

// Whether this is a real subscript or superscript.
pub fn is_script(char: Char) -> Bool { char is '¹' | '²' | '³' | '⁰'..='ₜ' }

// These may be written as terms, and count for nothing.
pub fn is_energy(word: Str) -> Bool { word is "heat" | "energy" | "light" | "hv" | "hν" }

pub fn is_among(char: Char, choices: Str) -> Bool { choices.chars.has(char) }

fn token_at(line: Str, start: Size) -> Token {
  if arrow_at(line, start) is some(arrow) { return arrow }
  if line[start] == '+' {
    return Token { kind: :plus, span: Span { start, end: start + 1 } }
  }

  var end = start + 1
  while end < line.size and not ends_word(line, start, end) { end += 1 }
  Token { kind: :word, span: Span { start, end } }
}

fn arrow_at(line: Str, start: Size) -> Token? {
  if line[start].is_letter() or line[start].is_digit() { return none }
  if line[start] is '<' | '-' | '=' { return drawn_arrow_at(line, start) }
  for (spellings, symbol) in set_arrows {
    typed =
      spellings.first_where(spelling => line.bytes[start..].starts_with(spelling)) else continue
    return Token { kind: :arrow(symbol), span: Span { start, end: start + typed.size } }
  }

  none
}

// Reads a shaft of any length, with a head at one end or both. `<=` only means “at most”.
fn drawn_arrow_at(line: Str, start: Size) -> Token? {
  points_left = line[start] == '<'
  from = if points_left { start + 1 } else { start }
  stroke = try line.get(from)
  if stroke is not '-' | '=' or line.get(from - 1) == stroke { return none }
  to = line.skip(from, if stroke == '-' { hyphen } else { equals_sign })
  points_right = line.get(to) == '>'
  symbol = match (points_left, points_right) {
    (true, true) => if stroke == '=' { '⇌' } else { '↔' }
    (true, false) if line[start..to] != "<=" => '←'
    (false, true) => '→'
    else => return none
  }

  Token { kind: :arrow(symbol), span: Span { start, end: if points_right { to + 1 } else { to } } }
}

// A plus that touches a word is its charge, unless another term follows at once, as in H2+O2. If
// the word can't take a charge, there may be a space before that term, as in `H2(g)+ O2`.
fn ends_word(line: Str, start: Size, at: Size) -> Bool {
  if line[at] != '+' { return line[at].is_space() or arrow_at(line, at) is not none }
  rest = line[at + 1..]
  begins_term(rest) or (begins_term(rest.trim_start()) and not can_take_charge(line[start..at]))
}

// Whether this ends in a symbol, a count or the start of a charge, perhaps in brackets of its own.
fn can_take_charge(word: Str) -> Bool {
  if unclosed_brackets(word) < 0 { return false }
  stem = unicode.split_suffix_where(word, char => is_among(char, closing_brackets)).0
  stem.bytes is [.., 'A'..='Z' | '0'..='9' | '^' | '+'] | [.., 'A'..='Z', 'a'..='z']
}

fn begins_term(text: Str) -> Bool {
  first = text.get(0) else return false
  first.is_letter() or first.is_digit() or (opening_brackets.has(first) and not begins_state(text))
}

fn begins_state(text: Str) -> Bool { formula.states.any(state => text.starts_with(state)) }

fn belong_together(line: Str, first: Token, second: Token) -> Bool {
  if first.kind is not :word or second.kind is not :word { return false }
  text = second.span.text(line)
  begins_state(text) or (not starts_with_numeral(text) and is_multiplier(first.span.text(line)))
}

// A slash passes for a number, since it's a part of a fraction. But by itself it sets a heading
// apart, as in `Haber / N2 + H2 -> NH3`, so it mustn't become the multiplier of the next word.
fn is_multiplier(word: Str) -> Bool { is_number(word) and word != "/" }

pub fn unclosed_brackets(text: Str) -> Int {
  text.bytes.count(c => opening_brackets.has(c)) - text.bytes.count(c => closing_brackets.has(c))
}

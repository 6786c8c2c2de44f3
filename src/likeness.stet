// Decides whether a word is meant as a formula. Its spelling gives it one of three degrees:
//
//   certain    H2O, Fe, CO                   It's a formula even in a sentence.
//   likely     also KF, CuS04, h2o, Fe(III)  It's in capitals, or is a formula with a slip.
//   possible   also In, OK, S, H1N1          It can be spelled with elements.
//
// What the rest of the line says of it counts too. `named` has the elements of the line's formulas.
// How much it takes depends on where the word stands, so choose a function by that:
//
//   in a sentence, to be typeset           parse_if_certain
//   beside a plus or an arrow              is_possible
//   beside a dot                           is_formula_beside_dot
//   straight before or after a reaction    is_formula_beside_reaction
//   in a sum near one, or before --        is_formula_in_sum
//   near one, and words away from a plus   is_formula_among_words
//   before a slash or a condition          is_formula_before_reactants
//   anywhere else                          is_likely
//
// likeness.tests has a table of the words on which they differ.
import unicode
import ./formula { Formula }
import ./measurement
import ./words { Span }

// In a sentence, these are more likely to be words than elements.
const english_words = ["Am", "As", "At", "Be", "He", "Ho", "In", "La", "No", "Pa", "Re"]

// Other words in capitals, such as OK, UV and SHOW, could be formulas but seldom are.
const formulas_in_capitals = ["CO", "COOH", "HCN", "HCOOH", "HF", "KCN", "KI", "KOH", "NO", "OH"]

// Beside a dot and a formula, capitals such as KF and HI are a compound, but these are still words.
const words_in_capitals = [
  "BY", "HOW", "IF", "II", "III", "IN", "IS", "IV", "NB", "NOW", "OF", "OK", "ON", "PS", "SHOW",
  "SO", "UP", "UV", "VI", "VII", "VIII", "WHY",
]

const bonds_and_signs = "=≡#+"  // Any dash is one too.
const dot_chars = formula.dots.join("").char_list()

pub fn parse_if_certain(text: Str) -> Formula? {
  parsed = try formula.parse(text)
  if looks_chemical(text, parsed) { parsed } else { none }
}

// This and `is_possible` look past a word's marks and numbers, and at each part of a hydrate.
pub fn is_likely(line: Str, word: Span) -> Bool {
  between_dots(words.without_marks(line, word).text(line)).any(is_likely_part)
}

pub fn is_possible(line: Str, word: Span) -> Bool {
  between_dots(words.without_marks(line, word).text(line))
    .any(part => formula.parse(part) is not none or is_likely_part(part))
}

// A word that's only in doubt is kept in the run, and doubt.stet then decides about it. `is_term`
// says that it's also beside a plus or an arrow.
pub fn is_formula_beside_dot(line: Str, word: Span, is_term: Bool, named: Set<Text>) -> Bool {
  is_spelled_so = if is_term { is_possible(line, word) } else { is_likely(line, word) }
  is_spelled_so or is_in_doubt(line, word, named)
}

// With no sign to join it on, S or In is only a formula if the line names its elements. A slip such
// as Ca++ needs a capital, so h2o isn't one. The caller takes off the word's marks.
pub fn is_formula_beside_reaction(word: Str, named: Set<Text>) -> Bool {
  if words.is_aside(word) or measurement.is_certain(word) { return false }
  bare = words.without_number(word.trim_prefix("."))
  is_certain(bare) or is_made_of(bare, named) or is_slip(bare)
}

// A plus in prose may be a number's sign, and the V in `E = +0.34 V` isn't vanadium.
pub fn is_formula_in_sum(line: Str, word: Span) -> Bool {
  is_possible(line, word) and not measurement.is_certain(words.line_through(line, word))
}

// This takes a lone capital such as B, whatever the line names, but In only if it names indium.
pub fn is_formula_among_words(line: Str, word: Span, named: Set<Text>) -> Bool {
  is_possible(line, word)
    and (is_likely(line, word) or is_in_doubt(line, word, named))
    and not measurement.is_likely(words.line_through(line, word))
}

// A heading such as `Part B` often stands here, so even a lone capital has to be named.
pub fn is_formula_before_reactants(line: Str, word: Span, named: Set<Text>) -> Bool {
  (is_likely(line, word) or is_made_of(words.without_number(word.text(line)), named))
    and not measurement.is_likely(words.line_through(line, word))
}

// Whether this is compounds that are joined by dots, even if its counts can't be read.
pub fn is_hydrate(term: Str) -> Bool { between_dots(term).count(is_likely_part) > 1 }

// Whether a term would be a formula but for its bonds, isotope number, repeated signs, fractional
// multiplier, subscripts or superscripts.
pub fn is_formula_but_for_spelling(term: Str) -> Bool {
  var level = ""
  for char in term.chars {
    if char is '₀'..='₉' {
      level.add_int(Int(char) - Int('₀'))
    } else if not words.is_script(char) {
      level.push_char(char)
    }
  }

  (head, rest) = level.cut(')')
  numbered = if words.is_number(head) and rest is some(after) { after.trim_start() } else { level }
  bare = words.without_number(words.without_number(numbered).trim_prefix("^"))
  plain = unicode
    .split_where(bare, char => words.is_dash(char) or words.is_among(char, bonds_and_signs))
    .join("")
  if plain == term.trim_start_chars(formula.digits).trim_start() { return false }
  formula.parse(plain.replace("^", "")) is not none or (plain == "e" and term.contains("⁻"))
}

pub fn is_english(text: Str) -> Bool { english_words.has(text) }

// Whether the word has an element that the other sides have, and that the rest of its own side
// lacks. Then the reaction can't be balanced without it, so it's no label.
pub fn is_needed(word: Str, rest_of_side: Str, other_sides: Str) -> Bool {
  (here, there) = (symbols_in(rest_of_side), symbols_in(other_sides))
  symbols_in(word).any(symbol => there.has(symbol) and not here.has(symbol))
}

// Lists whatever is spelled like an element's symbol.
pub fn symbols_in(text: Str) -> List<Text> {
  var symbols = List<Text>()
  for at, c in text.bytes {
    if c is 'A'..='Z' {
      symbols.push(text[at..text.skip(at + 1, formula.small_letters)])
    }
  }

  symbols
}

fn is_certain(text: Str) -> Bool { parse_if_certain(text) is not none }

fn looks_chemical(text: Str, parsed: Formula) -> Bool {
  // Nobody writes a count of 1, so F1 and H1N1 are names.
  if parsed.pieces.any(piece => piece.role is :subscript and piece.text == "1") { return false }
  if parsed.pieces.any(piece => piece.role is :subscript | :superscript | :state) { return true }
  bare = text.trim_chars(ascii_set("()[]"))
  if bare == bare.upper_ascii() { formulas_in_capitals.has(bare) } else { not is_english(bare) }
}

// Whether this is more like a formula than a word, even if it's misspelled, as CuS04 and h2o are,
// or has an oxidation state, as Fe(III) does.
fn is_likely_part(text: Str) -> Bool {
  has_numeral = formula.oxidation_states.any(numeral => text.contains(numeral))
  if has_numeral and text[0] is 'A'..='Z' { return true }

  capitals = text.bytes.count(c => c is 'A'..='Z')
  if formula.parse(text) is some(parsed) {
    is_in_capitals = capitals == text.size and capitals > 1
    return looks_chemical(text, parsed) or (is_in_capitals and not words_in_capitals.has(text))
  }

  var counts = 0, previous = ' '
  for char in text.chars {
    if unicode.is_letter(previous) and char is '0'..='9' | '₀'..='₉' { counts += 1 }
    previous = char
  }

  counts > 1 or (counts == 1 and (capitals > 1 or is_certain(text.upper_ascii())))
}

// Whether this isn't a formula, but begins with a capital and seems to be meant for one.
fn is_slip(text: Str) -> Bool {
  text.get(0) is some('A'..='Z')
    and formula.parse(text) is none
    and (text.ends_with("+") or is_likely_part(text) or is_certain(text.replace("0", "O")))
}

// Whether there's some reason besides its spelling to take a word for a formula.
fn is_in_doubt(line: Str, word: Span, named: Set<Text>) -> Bool {
  bare = words.without_marks(line, word)
  not measurement.is_certain(line[..bare.end]) and between_dots(bare.text(line)).any(part => {
    is_lone_symbol(part) or is_made_of(part, named) or may_be_misspelled(part, named)
  })
}

// Whether this is an element's symbol of one letter, which English has no word for.
fn is_lone_symbol(word: Str) -> Bool {
  word.size == 1 and word != "I" and formula.parse(word) is not none
}

// Whether this is a formula that has only elements from `named`.
fn is_made_of(word: Str, named: Set<Text>) -> Bool {
  symbols_in(word).all(symbol => named.has(symbol)) and formula.parse(word) is not none
}

// Whether this begins with a named element and goes on like a formula with a slip, as NaCL does.
fn may_be_misspelled(word: Str, named: Set<Text>) -> Bool {
  symbols_in(word) is [first, _, ..]
    and named.has(first)
    and word.starts_with(first)
    and word != word.upper_ascii()
}

// Lists the words between the dots without their counts, so `·2HCl·x H2O` has HCl and H2O.
fn between_dots(word: Str) -> List<Text> {
  unicode
    .split_where(word, char => dot_chars.has(char))
    .filter_map(part => words.without_count(part.trim()).words().first().map(first => "{first}"))
}

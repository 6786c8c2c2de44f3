// Recognizes formulas among ordinary words.
import unicode
import ./formula { Formula, Piece }
import ./words { Span }

// A formula, and the offset in its line where it starts.
pub data Mention { start: Size, formula: Formula }

// In a sentence, these are more likely to be words than elements.
const english_words = ["Am", "As", "At", "Be", "He", "Ho", "In", "La", "No", "Pa", "Re"]

// Other words in capitals, such as OK, UV and SHOW, could be formulas but seldom are.
const formulas_in_capitals = ["CO", "COOH", "HCN", "HCOOH", "HF", "KCN", "KI", "KOH", "NO", "OH"]

// Beside a dot and a formula, capitals such as KF and HI are a compound, but these are still words.
const words_in_capitals = [
  "BY", "HOW", "IF", "II", "III", "IN", "IS", "IV", "NB", "NOW", "OF", "OK", "ON", "PS", "SHOW",
  "SO", "UP", "UV", "VI", "VII", "VIII", "WHY",
]

const bonds_and_signs = "=≡#+"  // Any dash is one too.

pub fn Mention.span(self) -> Span {
  Span { start: @start, end: @start + @formula.pieces.sum(piece => piece.text.size) }
}

// Lists the formula's pieces, each with where it is in the line.
pub fn Mention.pieces(self) -> List<(Span, Piece)> {
  var placed = List<(Span, Piece)>(), start = @start
  for piece in @formula.pieces {
    placed.push((Span { start, end: start + piece.text.size }, piece))
    start += piece.text.size
  }

  placed
}

// Finds the formulas in a part of a line.
pub fn mentions(line: Str, part: Span) -> List<Mention> {
  var found = List<Mention>(), start = part.start
  for (offset, char) in unicode.char_indices(part.text(line) + " ") {
    at = part.start + offset
    if not breaks_word(char, line.get(at + 1)) { continue }
    if mention_in(line, Span { start, end: at }) is some(mention) { found.push(mention) }
    start = at + char.utf8_size()
  }

  found
}

// Whether this would be taken for a formula if it stood in a sentence.
pub fn is_formula(text: Str) -> Bool {
  formula.parse(text) is some(parsed) and looks_chemical(text, parsed)
}

// Whether this is more like a formula than a word, even if it's misspelled, as CuS04 and h2o are,
// or has an oxidation state, as Fe(III) does.
pub fn resembles_formula(text: Str) -> Bool {
  has_numeral = formula.oxidation_states.any(numeral => text.contains(numeral))
  if has_numeral and text[0] is 'A'..='Z' { return true }

  capitals = text.bytes.count(c => c is 'A'..='Z')
  if formula.parse(text) is some(parsed) {
    is_in_capitals = capitals == text.size and capitals > 1
    return looks_chemical(text, parsed) or (is_in_capitals and not words_in_capitals.has(text))
  }

  var counts = 0, previous = ' '
  for char in text.chars {
    if unicode.is_letter(previous) and char is '0'..='9' | '₀'..='₉' { counts += 1 }
    previous = char
  }

  counts > 1 or (counts == 1 and (capitals > 1 or is_formula(text.upper_ascii())))
}

// Whether this isn't a formula, but begins with a capital and seems to be meant for one.
pub fn is_slip(text: Str) -> Bool {
  text.get(0) is some('A'..='Z')
    and formula.parse(text) is none
    and (text.ends_with("+") or resembles_formula(text) or is_formula(text.replace("0", "O")))
}

// Whether a term would be a formula but for its bonds, isotope number, repeated signs, fractional
// multiplier, subscripts or superscripts.
pub fn is_formula_but_for_spelling(term: Str) -> Bool {
  var level = ""
  for char in term.chars {
    if char is '₀'..='₉' {
      level.add_int(Int(char) - Int('₀'))
    } else if not words.is_script(char) {
      level.push_char(char)
    }
  }

  (head, rest) = level.cut(')')
  numbered = if words.is_number(head) and rest is some(after) { after.trim_start() } else { level }
  bare = words.without_number(words.without_number(numbered).trim_prefix("^"))
  plain = unicode
    .split_where(bare, char => words.is_dash(char) or words.is_among(char, bonds_and_signs))
    .join("")
  if plain == term.trim_start_chars(formula.digits).trim_start() { return false }
  formula.parse(plain.replace("^", "")) is not none or (plain == "e" and term.contains("⁻"))
}

pub fn is_english(text: Str) -> Bool { english_words.has(text) }

// A sign that's followed by a letter or a digit is no charge, as in CO2-rich and C-14.
fn breaks_word(char: Char, next: u8?) -> Bool {
  if char is '+' | '-' { return next is some(c) and (c.is_letter() or c.is_digit()) }
  not (words.is_letter_or_digit(char) or words.is_among(char, "()[]\{}^.*·"))
}

fn mention_in(line: Str, word: Span) -> Mention? {
  bare = words.without_marks(line, word)
  if mention_after_number(line, bare) is some(mention) { return mention }

  // The brackets in (Na+) and [H+] aren't a group.
  ['(', _, .., ')'] | ['[', _, .., ']'] = bare.text(line).bytes else return none
  mention_after_number(line, Span { start: bare.start + 1, end: bare.end - 1 })
}

fn mention_after_number(line: Str, word: Span) -> Mention? {
  start = word.start + word.text(line).skip(0, formula.digits)
  text = line[start..word.end]
  parsed = try formula.parse(text)
  if looks_chemical(text, parsed) { Mention { start, formula: parsed } } else { none }
}

fn looks_chemical(text: Str, parsed: Formula) -> Bool {
  // Nobody writes a count of 1, so F1 and H1N1 are names.
  if parsed.pieces.any(piece => piece.role is :subscript and piece.text == "1") { return false }
  if parsed.pieces.any(piece => piece.role is :subscript | :superscript | :state) { return true }
  bare = text.trim_chars(ascii_set("()[]"))
  if bare == bare.upper_ascii() { formulas_in_capitals.has(bare) } else { not is_english(bare) }
}

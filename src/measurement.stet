// Tells a measurement from a term. Some units are also elements, so `40 K` may be a temperature or
// forty atoms of potassium. There are three degrees, for text that ends in such a unit:
//
//   certain    40 K, 1.5 V, +1 V     It's no formula beside a reaction, or beyond a dot.
//   likely     also at 4 K, at 900C  It's no formula in the prose that leads to a reaction.
//   possible   also 4 K, 900C        It's a term, unless it stands where a condition would.
import unicode
import ./words

// These units are also the symbols of elements.
const element_units = "CFKNVW"

// A number in these units often has a sign, which is then no charge and joins no terms. C and K
// aren't among them, so the -2 in `Cu -2 V` is a number, but in `Cu -2 K` it may be a charge.
const signed_units = ["kJ", "kcal", "eV", "V", "°"]

// This takes `40 K`, but not `4 K` or `40K`, since those are how multipliers are usually written:
// with one digit, or with no space.
pub fn is_certain(text: Str) -> Bool {
  text.bytes is [.., '0'..='9' | '.' | '+', '0'..='9', ' ', unit] and element_units.has(unit)
}

pub fn is_likely(text: Str) -> Bool {
  is_certain(text) or (before_possible(text) is some(before) and ends_in_at(before))
}

// Returns what comes before any number and a unit, if that ends in a space or a dash.
pub fn before_possible(text: Str) -> Str? {
  if not element_units.has(try text.bytes.last()) { return none }
  numbered = text[..text.size - 1].trim_end()
  if not (try numbered.bytes.last()).is_digit() { return none }
  before = numbered.trim_end_chars(ascii_set("0123456789.,"))
  gap = unicode.split_suffix_where(before, char => char.is_space() or words.is_dash(char)).1
  if gap.is_empty() { none } else { before }
}

// Whether the last word of the text is `at`, which leads to a measurement.
pub fn ends_in_at(text: Str) -> Bool {
  unicode.split_suffix_where(text.trim_end(), unicode.is_letter).1 is "at" | "At"
}

pub fn starts_with_signed_unit(text: Str) -> Bool {
  signed_units.any(unit => text.starts_with(unit))
}

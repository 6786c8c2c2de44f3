// Weighs a word such as S, In or OK, which is usually prose but can be spelled with elements, when
// it stands at one end of a reaction.
import ./formula

// Lists whatever is spelled like an element's symbol.
pub fn symbols_in(text: Str) -> List<Text> {
  var symbols = List<Text>()
  for at, c in text.bytes {
    if c is 'A'..='Z' {
      symbols.push(text[at..text.skip(at + 1, formula.small_letters)])
    }
  }

  symbols
}

// Whether this is a formula that has only elements from `named`.
pub fn is_made_of(word: Str, named: Set<Text>) -> Bool {
  symbols_in(word).all(symbol => named.has(symbol)) and formula.parse(word) is not none
}

// Whether this begins with a named element and goes on like a formula with a slip, as NaCL does.
pub fn may_be_misspelled(word: Str, named: Set<Text>) -> Bool {
  symbols_in(word) is [first, _, ..]
    and named.has(first)
    and word.starts_with(first)
    and word != word.upper_ascii()
}

// Whether this is an element's symbol of one letter, which English has no word for.
pub fn is_lone_symbol(word: Str) -> Bool {
  word.size == 1 and word != "I" and formula.parse(word) is not none
}

// Whether the word has an element that the other sides have, and that the rest of its own side
// lacks. Then the reaction can't be balanced without it, so it's no label.
pub fn is_needed(word: Str, rest_of_side: Str, other_sides: Str) -> Bool {
  (here, there) = (symbols_in(rest_of_side), symbols_in(other_sides))
  symbols_in(word).any(symbol => there.has(symbol) and not here.has(symbol))
}

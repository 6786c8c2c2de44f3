// Recognizes formulas among ordinary words.
import unicode
import ./formula { Formula, Piece }
import ./likeness
import ./words { Span }

// A formula, and the offset in its line where it starts.
pub data Mention { start: Size, formula: Formula }

pub fn Mention.span(self) -> Span {
  Span { start: @start, end: @start + @formula.pieces.sum(piece => piece.text.size) }
}

// Lists the formula's pieces, each with where it is in the line.
pub fn Mention.pieces(self) -> List<(Span, Piece)> {
  var placed = List<(Span, Piece)>(), start = @start
  for piece in @formula.pieces {
    placed.push((Span { start, end: start + piece.text.size }, piece))
    start += piece.text.size
  }

  placed
}

// Finds the formulas in a part of a line.
pub fn mentions(line: Str, part: Span) -> List<Mention> {
  var found = List<Mention>(), start = part.start
  for (offset, char) in unicode.char_indices(part.text(line) + " ") {
    at = part.start + offset
    if not breaks_word(char, line.get(at + 1)) { continue }
    if mention_in(line, Span { start, end: at }) is some(mention) { found.push(mention) }
    start = at + char.utf8_size()
  }

  found
}

// A sign that's followed by a letter or a digit is no charge, as in CO2-rich and C-14.
fn breaks_word(char: Char, next: u8?) -> Bool {
  if char is '+' | '-' { return next is some(c) and (c.is_letter() or c.is_digit()) }
  not (words.is_letter_or_digit(char) or words.is_among(char, "()[]\{}^.*·"))
}

fn mention_in(line: Str, word: Span) -> Mention? {
  bare = words.without_marks(line, word)
  if mention_after_number(line, bare) is some(mention) { return mention }

  // The brackets in (Na+) and [H+] aren't a group.
  ['(', _, .., ')'] | ['[', _, .., ']'] = bare.text(line).bytes else return none
  mention_after_number(line, Span { start: bare.start + 1, end: bare.end - 1 })
}

fn mention_after_number(line: Str, word: Span) -> Mention? {
  start = word.start + word.text(line).skip(0, formula.digits)
  Mention { start, formula: try likeness.parse_if_certain(line[start..word.end]) }
}

// Changes the multipliers in a line or puts some text in, and leaves the rest as it is.
import big { Integer }
import ./formula
import ./reaction { Reaction, Term }

// A line, and a cursor that has kept its place in it.
pub data Rewritten { line: Text, cursor: Size }

// Writes in the multipliers that aren't there yet. A 1 is left blank.
pub fn filled(line: Str, cursor: Size, reaction: Reaction, multipliers: [Integer]) -> Rewritten {
  require multipliers.size == reaction.terms.size
  claim is_filled(result.line, line, reaction, multipliers)

  with_prefixes(line, cursor, reaction.terms, filled_prefixes(line, reaction.terms, multipliers))
}

// Writes in these multipliers, in place of any others. One that's right already stays as it is.
pub fn corrected(line: Str, cursor: Size, reaction: Reaction, multipliers: [Integer]) -> Rewritten {
  require multipliers.size == reaction.terms.size
  claim is_corrected(result.line, line, reaction, multipliers)

  with_prefixes(line, cursor, reaction.terms, corrected_prefixes(line, reaction.terms, multipliers))
}

// Takes out all of a reaction's multipliers.
pub fn cleared(line: Str, cursor: Size, reaction: Reaction) -> Rewritten {
  claim is_cleared(result.line, line, reaction)

  with_prefixes(line, cursor, reaction.terms, blanks(reaction.terms.size))
}

// Puts some text in. A cursor that's at that offset moves past it.
pub fn Rewritten.with_text(self, at: Size, text: Str) -> Rewritten {
  claim has_one_insertion(result.line, @line)

  cursor = if @cursor < at { @cursor } else { @cursor + text.size }
  Rewritten { line: @line[..at] + text + @line[at..], cursor }
}

// Whether `after` is the line with a number in each blank that needs one.
pub spec fn is_filled(after: [u8], line: [u8], reaction: Reaction, multipliers: [Integer]) -> Bool {
  any prefixes: List<Text> {
    fill(prefixes, line, reaction.terms, multipliers)
      and after == spliced(line, reaction.terms, prefixes)
  }
}

// Whether `after` is the line with these multipliers in place of its own.
pub spec fn is_corrected(
  after: [u8],
  line: [u8],
  reaction: Reaction,
  multipliers: [Integer],
) -> Bool {
  any prefixes: List<Text> {
    correct(prefixes, line, reaction.terms, multipliers)
      and after == spliced(line, reaction.terms, prefixes)
  }
}

// Whether `after` is the line with nothing in front of each formula.
pub spec fn is_cleared(after: [u8], line: [u8], reaction: Reaction) -> Bool {
  any prefixes: List<Text> {
    prefixes.size == reaction.terms.size
      and (every prefix in prefixes { prefix.size == 0 })
      and after == spliced(line, reaction.terms, prefixes)
  }
}

// Whether `after` is the line with its blanks filled, and with some text put in at two places.
pub spec fn is_extended(
  after: [u8],
  line: [u8],
  reaction: Reaction,
  multipliers: [Integer],
) -> Bool {
  any first: Text {
    is_filled(first, line, reaction, multipliers) and any second: Text {
      has_one_insertion(second, first) and has_one_insertion(after, second)
    }
  }
}

pub spec fn has_one_insertion(after: [u8], line: [u8]) -> Bool {
  after.size >= line.size and any at in 0..=line.size {
    after[..at] == line[..at] and after[at + after.size - line.size..] == line[at..]
  }
}

// Whether the prefixes spell these multipliers, and keep each fixed one as it was typed.
spec fn fill(prefixes: [Text], line: [u8], terms: [Term], multipliers: [Integer]) -> Bool {
  prefixes.size == terms.size and multipliers.size == terms.size and every at, term in terms {
    if term.fixed is not none {
      prefixes[at] == part_of(line, term.prefix.start, term.prefix.end)
    } else if multipliers[at].value() == 1 {
      prefixes[at].size == 0
    } else {
      prefixes[at] == signed_decimal(multipliers[at].value())
    }
  }
}

// Whether the prefixes spell these multipliers. One that's right is as it was typed, any other 1 is
// blank, and the rest have the spaces that they had.
spec fn correct(prefixes: [Text], line: [u8], terms: [Term], multipliers: [Integer]) -> Bool {
  prefixes.size == terms.size and multipliers.size == terms.size and every at, term in terms {
    is_correct(
      prefixes[at],
      part_of(line, term.prefix.start, term.prefix.end),
      term,
      multipliers[at].value(),
    )
  }
}

spec fn is_correct(prefix: [u8], typed: [u8], term: Term, multiplier: Int) -> Bool {
  if term.fixed is some(fixed) and fixed.value() == multiplier { return prefix == typed }
  if multiplier == 1 { return prefix.size == 0 }
  prefix == signed_decimal(multiplier) + typed[typed.skip(0, formula.digits)..]
}

// The line with each term's prefix replaced, and with every byte around those as it was.
spec fn spliced(line: [u8], terms: [Term], prefixes: [Text]) -> [u8] {
  spliced_up_to(line, terms, prefixes, terms.size)
    + part_of(line, end_of(terms, terms.size), line.size)
}

spec fn spliced_up_to(line: [u8], terms: [Term], prefixes: [Text], count: Int) -> [u8] {
  if count <= 0 or count > terms.size or count > prefixes.size { return [] }
  between = part_of(line, end_of(terms, count - 1), terms[count - 1].prefix.start)
  spliced_up_to(line, terms, prefixes, count - 1) + between + prefixes[count - 1].bytes
}

// Where the last of the first `count` prefixes ends.
spec fn end_of(terms: [Term], count: Int) -> Int {
  if 0 < count <= terms.size { terms[count - 1].prefix.end } else { 0 }
}

spec fn part_of(line: [u8], start: Int, end: Int) -> [u8] {
  if 0 <= start <= end <= line.size { line[start..end] } else { [] }
}

fn blanks(count: Size) -> List<Text> {
  claim result.size == count and every prefix in result { prefix.size == 0 }

  List.filled(count, Text())
}

fn filled_prefixes(line: Str, terms: [Term], multipliers: [Integer]) -> List<Text> {
  require multipliers.size == terms.size
  claim fill(result, line, terms, multipliers)

  List.filled_by(terms.size, at => filled_prefix(line, terms[at], multipliers[at]))
}

fn filled_prefix(line: Str, term: Term, multiplier: Integer) -> Text {
  if term.fixed is not none { return term.prefix.text(line) }
  if multiplier.compare(Integer.from_int(1)) == 0 { "" } else { multiplier.decimal() }
}

fn corrected_prefixes(line: Str, terms: [Term], multipliers: [Integer]) -> List<Text> {
  require multipliers.size == terms.size
  claim correct(result, line, terms, multipliers)

  List.filled_by(terms.size, at => corrected_prefix(line, terms[at], multipliers[at]))
}

fn corrected_prefix(line: Str, term: Term, multiplier: Integer) -> Text {
  typed = term.prefix.text(line)
  if term.fixed is some(fixed) and fixed.compare(multiplier) == 0 { return typed }
  if multiplier.compare(Integer.from_int(1)) == 0 { return "" }
  multiplier.decimal() + typed[typed.skip(0, formula.digits)..]
}

fn with_prefixes(line: Str, cursor: Size, terms: [Term], prefixes: [Text]) -> Rewritten {
  require prefixes.size == terms.size
  claim result.line == spliced(line, terms, prefixes)

  var text = "", copied: Size = 0, moved = cursor
  for at, term in terms {
    invariant copied == end_of(terms, at) and text == spliced_up_to(line, terms, prefixes, at)

    text.add(line[copied..term.prefix.start])
    is_passed = cursor > term.prefix.start
    text.add(prefixes[at])
    copied = term.prefix.end
    if is_passed { moved = text.size + max(cursor - copied, 0) }
  }

  text.add(line[copied..])
  Rewritten { line: text, cursor: moved }
}

// Changes the multipliers in a line, and nothing else.
import big { Integer }
import ./reaction { Reaction, Term }

// A line, and a cursor that has kept its place in it.
pub data Rewritten { line: Text, cursor: Size }

// Writes in the multipliers that aren't there yet. A 1 is left blank.
pub fn filled(line: Str, cursor: Size, reaction: Reaction, multipliers: [Integer]) -> Rewritten {
  require multipliers.size == reaction.terms.size

  prefixes = List.filled_by(multipliers.size, at => {
    filled_prefix(line, reaction.terms[at], multipliers[at])
  })

  with_prefixes(line, cursor, reaction.terms, prefixes)
}

// Takes out all of a reaction's multipliers.
pub fn cleared(line: Str, cursor: Size, reaction: Reaction) -> Rewritten {
  with_prefixes(line, cursor, reaction.terms, List.filled(reaction.terms.size, Text()))
}

fn filled_prefix(line: Str, term: Term, multiplier: Integer) -> Text {
  if term.fixed is not none { return term.prefix.text(line) }
  if multiplier.compare(Integer.from_int(1)) == 0 { "" } else { multiplier.decimal() }
}

fn with_prefixes(line: Str, cursor: Size, terms: [Term], prefixes: [Text]) -> Rewritten {
  require prefixes.size == terms.size

  var text = "", copied: Size = 0, moved = cursor
  for at, term in terms {
    text.add(line[copied..term.prefix.start])
    is_passed = cursor > term.prefix.start
    text.add(prefixes[at])
    copied = term.prefix.end
    if is_passed { moved = text.size + max(cursor - copied, 0) }
  }

  text.add(line[copied..])
  Rewritten { line: text, cursor: moved }
}

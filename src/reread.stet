// Reads a line again once a key has changed it, since a new number or term can change what the
// words around it mean.
import big { Integer }
import ./formula { Formula }
import ./passage
import ./reaction { Reaction }

// A term, wherever it's written.
pub data Counted { side: Size, multiplier: Integer, formula: Formula }

pub spec fn is_found_in(line: Str, reaction: Reaction) -> Bool {
  any found in passage.find_all(line) {
    found.reading is :reaction(its_own) and identical(its_own, reaction)
  }
}

// Returns the reaction whose passage begins at `start`, if it has just these arrows and terms.
pub fn as_meant(line: Str, start: Size, arrows: [Char], terms: [Counted]) -> Reaction? {
  claim if result is some(reaction) { is_found_in(line, reaction) }

  passages = passage.find_all(line)
  found = try passages.first_where(each_one => each_one.span.start == start)
  :reaction(reaction) = found.reading else return none
  is_as_meant = reaction.arrows == arrows and counted(reaction, reaction.written()) == terms
  if is_as_meant { reaction } else { none }
}

pub fn counted(reaction: Reaction, multipliers: [Integer]) -> List<Counted> {
  List.filled_by(reaction.terms.size, at => {
    term = reaction.terms[at]
    Counted { side: term.side, multiplier: multipliers[at], formula: term.formula }
  })
}

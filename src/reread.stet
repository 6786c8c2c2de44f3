// Reads a line again once a key has changed it, since a new number or term can change what the
// words around it mean.
import big { Integer }
import ./formula { Formula }
import ./passage
import ./reaction { Reaction }

// A term, wherever it's written.
pub data Counted { side: Size, multiplier: Integer, formula: Formula }

pub spec fn is_found_in(line: Str, reaction: Reaction) -> Bool {
  any found in passage.find_all(line) {
    found.reading is :reaction(its_own) and identical(its_own, reaction)
  }
}

pub spec fn are_terms_of(terms: [Counted], reaction: Reaction, multipliers: [Integer]) -> Bool {
  terms.size == reaction.terms.size
    and multipliers.size == terms.size
    and every at, term in reaction.terms {
      terms[at].side == term.side
        and terms[at].multiplier == multipliers[at]
        and terms[at].formula == term.formula
    }
}

// Whether the line has a reaction with the same arrows and formulas, and with these multipliers.
pub spec fn is_read_with(line: Str, meant: Reaction, multipliers: [Integer]) -> Bool {
  any reaction: Reaction {
    is_found_in(line, reaction)
      and reaction.arrows == meant.arrows
      and reaction.terms.size == meant.terms.size
      and multipliers.size == meant.terms.size
      and every at, term in reaction.terms {
        term.side == meant.terms[at].side
          and term.formula == meant.terms[at].formula
          and multipliers[at].value() == if term.fixed is some(fixed) { fixed.value() } else { 1 }
      }
  }
}

// Returns the reaction whose passage begins at `start`, if it has just these arrows and terms.
pub fn as_meant(line: Str, start: Size, arrows: [Char], terms: [Counted]) -> Reaction? {
  claim if result is some(reaction) {
    is_found_in(line, reaction)
      and reaction.arrows == arrows
      and are_terms_of(terms, reaction, reaction.written())
  }

  passages = passage.find_all(line)
  found = try passages.first_where(each_one => each_one.span.start == start)
  :reaction(reaction) = found.reading else return none
  is_as_meant = reaction.arrows == arrows and counted(reaction, reaction.written()) == terms
  if is_as_meant { reaction } else { none }
}

// Whether the passage at `start` is read as this reaction, but with these multipliers.
pub fn has_multipliers(line: Str, start: Size, meant: Reaction, multipliers: [Integer]) -> Bool {
  require multipliers.size == meant.terms.size
  claim if result { is_read_with(line, meant, multipliers) }

  as_meant(line, start, meant.arrows, counted(meant, multipliers)) is not none
}

pub fn counted(reaction: Reaction, multipliers: [Integer]) -> List<Counted> {
  require multipliers.size == reaction.terms.size
  claim are_terms_of(result, reaction, multipliers)

  List.filled_by(reaction.terms.size, at => {
    term = reaction.terms[at]
    Counted { side: term.side, multiplier: multipliers[at], formula: term.formula }
  })
}

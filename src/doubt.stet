// Finds a word that a dot has joined to a reaction, but that may not belong to it.
import ./candidate { Candidate, Edge }
import ./formula
import ./likeness
import ./spacing
import ./words { Span }

pub fn find(found: Candidate) -> Span? {
  at_edge(found, found.start) else at_edge(found, found.end) else between_arrows(found)
}

// Finds a word beyond a dot at one end of a reaction that may as well be prose, as the B may in
// `Part B · 2H2 + O2 -> 2H2O`. The S in `S · 2H2O -> S + 2H2O` can't be, since its side needs it.
fn at_edge(found: Candidate, edge: Edge) -> Span? {
  is_beyond_dot =
    spacing.follows_word(found.run, if edge.is_start { 1 } else { found.run.size - 1 })
  if not is_beyond_dot or likeness.is_likely(found.line, edge.word) { return none }
  if edge.needs_own_word() { none } else { edge.word }
}

// Finds a compound after a spaced dot between two arrows, if it may as well begin another reaction,
// as N2 does in `C + O2 -> CO2 • N2 + H2 -> NH3`.
fn between_arrows(found: Candidate) -> Span? {
  (line, run, first_side) = (found.line, found.run, found.start.side)
  var side_start = run[found.first_arrow].span.end
  for at in found.first_arrow + 1..found.last_arrow {
    word = run[at].span
    if run[at].kind is :arrow(_) { side_start = word.end }
    is_after_dot = spacing.follows_word(run, at) and formula.dots.has(run[at - 1].span.text(line))
    if not is_after_dot { continue }
    compound = words.without_count(word.text(line))
    is_water = spacing.begins_with_water(compound) and first_side.has('H') and first_side.has('O')
    if not is_water and not likeness.is_needed(compound, line[side_start..word.start], first_side) {
      return word
    }
  }

  none
}

// Finds a word that a dot has joined to a reaction, but that may not belong to it.
import ./formula
import ./likeness
import ./spacing
import ./words { Span, Token }

// Finds a word beyond a dot at either end of a reaction that may as well be prose, as the B may in
// `Part B · 2H2 + O2 -> 2H2O`. The S in `S · 2H2O -> S + 2H2O` can't be, since its side needs it.
pub fn doubtful_word(line: Str, run: [Token]) -> Span? {
  arrows = run.filter(token => token.kind is :arrow(_))
  (first, first_arrow) = (run[0].span, (try arrows.first()).span)
  if spacing.follows_word(run, 1) and not likeness.is_likely(line, first) {
    rest_of_side = line[first.end..first_arrow.start]
    other_sides = line[first_arrow.end..run[run.size - 1].span.end]
    if not likeness.is_needed(first.text(line), rest_of_side, other_sides) { return first }
  }

  (last, last_arrow) = (run[run.size - 1].span, (try arrows.last()).span)
  if spacing.follows_word(run, run.size - 1) and not likeness.is_likely(line, last) {
    rest_of_side = line[last_arrow.end..last.start]
    other_sides = line[first.start..last_arrow.start]
    if not likeness.is_needed(last.text(line), rest_of_side, other_sides) { return last }
  }

  none
}

// Finds a compound after a spaced dot between two arrows, if it may as well begin another reaction,
// as N2 does in `C + O2 -> CO2 • N2 + H2 -> NH3`.
pub fn doubtful_link(line: Str, run: [Token]) -> Span? {
  first_arrow = try run.find_where(token => token.kind is :arrow(_))
  last_arrow = try run.find_last_where(token => token.kind is :arrow(_))
  first_side = line[run[0].span.start..run[first_arrow].span.start]
  var side_start = run[first_arrow].span.end
  for at in first_arrow + 1..last_arrow {
    word = run[at].span
    if run[at].kind is :arrow(_) { side_start = word.end }
    if not spacing.follows_word(run, at) or not formula.dots.has(run[at - 1].span.text(line)) {
      continue
    }

    compound = words.without_count(word.text(line))
    is_water = spacing.begins_with_water(compound) and first_side.has('H') and first_side.has('O')
    if not is_water and not likeness.is_needed(compound, line[side_start..word.start], first_side) {
      return word
    }
  }

  none
}

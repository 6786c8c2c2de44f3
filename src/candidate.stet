// A run that has an arrow, with what's around it, for the rules that may refuse it as a reaction.
import ./likeness
import ./spacing
import ./words { Span, Token }

pub data Candidate {
  line: Str,
  named: read Set<Text>,  // the elements of the line's formulas
  run: [Token],
  tokens: List<Token>,    // the run, without the quotes and punctuation at its two ends
  before: [List<Token>],  // the line's earlier runs
  after: [List<Token>],   // and its later ones
  first_arrow: Size,      // a position in the run
  last_arrow: Size,
  start: Edge,
  end: Edge,
}

// The start or the end of a reaction.
pub data Edge {
  is_start: Bool,
  word: Span,            // the reaction's outermost token there
  side: Str,             // the text from that token to the nearest arrow
  others: Str,           // the text of the other sides
  prose: [List<Token>],  // the runs beyond the edge, up to any that has another arrow
}

// Returns none if run `at` has no arrow.
pub fn of(line: Str, runs: [List<Token>], at: Size, named: Set<Text>) -> Candidate? {
  (before, run, after) = (runs[..at], runs[at][..], runs[at + 1..])
  first_arrow = try run.find_where(token => token.kind is :arrow(_))
  last_arrow = try run.find_last_where(token => token.kind is :arrow(_))
  tokens = without_outer_marks(line, run)
  whole = words.span_of(tokens)
  start = Edge {
    is_start: true,
    word: tokens[0].span,
    side: line[whole.start..run[first_arrow].span.start],
    others: line[run[first_arrow].span.end..whole.end],
    prose: before[(before.find_last_where(spacing.has_arrow) else -1) + 1..],
  }

  end = Edge {
    is_start: false,
    word: tokens[tokens.size - 1].span,
    side: line[run[last_arrow].span.end..whole.end],
    others: line[whole.start..run[last_arrow].span.start],
    prose: after[..after.find_where(spacing.has_arrow) else after.size],
  }

  Candidate { line, named, run, tokens, before, after, first_arrow, last_arrow, start, end }
}

// Whether punctuation follows the last term.
pub fn Candidate.ends_clause(self) -> Bool { words.ends_clause(@line, @run[@run.size - 1].span) }

// Whether the side here can't be balanced without a word from beyond the edge.
pub fn Edge.needs(self, word: Str) -> Bool { likeness.is_needed(word, @side, @others) }

// Whether the side here can't be balanced without its own outermost word.
pub fn Edge.needs_own_word(self) -> Bool {
  size = @word.end - @word.start
  if @is_start {
    return likeness.is_needed(@side[..size], @side[size..], @others)
  }

  likeness.is_needed(@side[@side.size - size..], @side[..@side.size - size], @others)
}

// Of some items beyond the edge, in the line's order, finds the nearest that matches.
pub fn Edge.find_nearest<T>(self, items: [T], matches: fn(T) -> Bool) -> Size? {
  if @is_start { items.find_last_where(matches) } else { items.find_where(matches) }
}

fn without_outer_marks(line: Str, run: [Token]) -> List<Token> {
  var tokens = copy run
  last = run.size - 1
  tokens[0].span = words.without_opening_marks(line, tokens[0].span)
  tokens[last].span = words.without_closing_marks(line, tokens[last].span)
  tokens
}

// Finds the reactions in a line. A *passage* is a run of words that are joined by plus signs and
// arrows. Its extent is settled before its words are read, so one that can't be read spoils the
// whole passage, and isn't mistaken for the prose around a shorter reaction.
//
// words splits the line into tokens, and spacing groups those into runs. Each run with an arrow is
// then a candidate, which is passed over as prose, refused for its first problem, or read.
import ./alternative
import ./candidate { Candidate }
import ./condition
import ./doubt
import ./formula
import ./likeness
import ./reaction { Reaction, Term }
import ./severed
import ./spacing
import ./stray
import ./words { Span, Token }

pub type Problem =
  | not_a_formula
  | not_a_multiplier
  | missing_formula
  | missing_plus
  | severed_term
  | condition
  | loose_charge
  | subtracted_electrons
  | doubtful_word
  | doubtful_arrow

pub data Unreadable { problem: Problem, span: Span }

pub type Reading = reaction(Reaction) | unreadable(Unreadable)
pub data Passage { span: Span, tokens: List<Token>, reading: Reading }

pub spec fn Passage.is_read_from(self, line: Str) -> Bool {
  if @reading is :reaction(reaction) { reaction.is_written_in(line) }
}

pub fn find_all(typed: Str) -> List<Passage> {
  claim every passage in result { passage.is_read_from(typed) }

  // Any kind of space parts two words, but a term is read as it was typed.
  line = words.with_plain_spaces(typed)
  all_tokens = words.split(line)
  if not spacing.has_arrow(all_tokens) { return [] }

  named = spacing.named_elements(line, all_tokens)
  runs = spacing.runs(line, all_tokens, named)
  var passages = List<Passage>()
  for at in 0..runs.size {
    found = candidate.of(line, runs, at, named) else continue
    if not is_reaction(found) { continue }
    reading = reading_of(typed, found)
    passages.push(Passage { span: words.span_of(found.tokens), tokens: found.tokens, reading })
  }

  passages
}

// An arrow with no formula around it, as in `yes -> No`, is just prose.
fn is_reaction(found: Candidate) -> Bool {
  line = found.line
  found.tokens.any(token => token.kind is :word and earns_mark(line, token.span))
    or spacing.whole_terms(found.tokens).any(term => likeness.is_hydrate(term.span.text(line)))
    or ends_in_split_term(found)
}

// Whether a word can be read as a term and isn't English, or could be but for its spelling.
fn earns_mark(line: Str, word: Span) -> Bool {
  text = word.text(line)
  (not likeness.is_english(text) and read_term(line, word, 0) is not none)
    or likeness.is_formula_but_for_spelling(text)
}

// A space after a number ends the run in `water -> 1 ½ O2`.
fn ends_in_split_term(found: Candidate) -> Bool {
  line = found.line
  next = found.after.first_where(run => run.size > 1 or not words.is_number(run[0].span.text(line)))
    else return false
  end = words.without_closing_marks(line, next[0].span).end
  likeness.is_formula_but_for_spelling(line[found.end.word.start..end])
}

fn reading_of(typed: Str, found: Candidate) -> Reading {
  claim if result is :reaction(reaction) { reaction.is_written_in(typed) }

  if first_problem(found) is some(unreadable) { return :unreadable(unreadable) }
  :reaction(read_reaction(typed, spacing.whole_terms(found.tokens))) catch e { :unreadable(e) }
}

// A reaction is marked for just one problem, so this order decides which message is shown. It goes
// from what's inside the run, to what's straight beside it, to what's words away. A term that can't
// be read comes after all of these, since `read_reaction` finds that.
fn first_problem(found: Candidate) -> Unreadable? {
  refused_spelling(found)
    else marked(:doubtful_word, doubt.find(found))
    else marked(:condition, condition.find(found))
    else marked(:missing_plus, stray.before(found) else alternative.before(found))
    else marked(:missing_plus, stray.after(found) else alternative.after(found))
    else marked(:severed_term, severed.find(found))
}

// Finds the first spelling that was kept in the run only to be pointed out.
fn refused_spelling(found: Candidate) -> Unreadable? {
  (line, run) = (found.line, found.run)
  for at in 0..run.size {
    refused = marked(:loose_charge, spacing.loose_charge(line, run, at))
      else marked(:subtracted_electrons, spacing.subtracted_electrons(line, run, at))
    if refused is not none { return refused }
  }

  none
}

fn marked(problem: Problem, span: Span?) -> Unreadable? { Unreadable { problem, span: try span } }

fn read_reaction(line: Str, tokens: [Token]) -> Reaction {
  claim if succeeds { result.is_written_in(line) }

  var terms = List<Term>(), arrows = List<Char>()
  for at, token in tokens {
    if token.kind is :word {
      if words.is_energy(token.span.text(line)) { continue }
      terms.push(read_term(line, token.span, arrows.size) else fail misreading(line, token.span))
      continue
    }

    is_between_words = tokens.get(at - 1)?.kind == :word and tokens.get(at + 1)?.kind == :word
    if not is_between_words {
      fail Unreadable { problem: :missing_formula, span: token.span }
    }

    if token.kind is :arrow(symbol) {
      if terms.last()?.side != arrows.size {
        fail Unreadable { problem: :missing_formula, span: token.span }
      }

      arrows.push(symbol)
    }
  }

  if terms.last()?.side != arrows.size {
    fail Unreadable { problem: :missing_formula, span: tokens[tokens.size - 1].span }
  }

  if doubtful_arrow(line, tokens, terms) is some(span) {
    fail Unreadable { problem: :doubtful_arrow, span }
  }

  Reaction { terms, arrows }
}

// Finds a formula and the long arrow that touches it, if the arrow's first dash may as well be the
// formula's charge, as in `Ag+ + Cl-->AgCl`. Where no term has a charge, that's just an arrow.
fn doubtful_arrow(line: Str, tokens: [Token], terms: [Term]) -> Span? {
  if not terms.any(term => term.formula.amounts.has(:charge)) { return none }
  for token in tokens {
    if not token.span.text(line).starts_with("--") { continue }
    touched = terms.first_where(term => term.end == token.span.start) else continue
    if touched.formula.pieces.any(piece => piece.role is :superscript | :state) { continue }
    return Span { start: touched.prefix.end, end: token.span.end }
  }

  none
}

fn read_term(line: Str, word: Span, side: Size) -> Term? {
  claim if result is some(term) { term.is_written_in(line) }

  text = word.text(line)
  number = text[..text.skip(0, formula.digits)]
  rest = if number.is_empty() { text } else { text[number.size..].trim_start() }
  fixed = if number.is_empty() { none } else { some(try formula.parse_count(number)) }
  prefix = Span { start: word.start, end: word.end - rest.size }
  Term { side, fixed, prefix, formula: try formula.parse(rest), end: word.end }
}

// Says why a word isn't a term.
fn misreading(line: Str, word: Span) -> Unreadable {
  text = word.text(line)
  number = text[..text.skip(0, ascii_set("0123456789.,/"))]
  if words.starts_with_fraction(text)
      or (words.is_number(number) and formula.parse_count(number) is none) {
    Unreadable { problem: :not_a_multiplier, span: word }
  } else {
    Unreadable { problem: :not_a_formula, span: word }
  }
}

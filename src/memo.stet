// Remembers the remarks on recent lines, since the screen is drawn several times for each key and a
// large reaction is slow to solve. A remark depends only on its line's text, so none goes stale.
import ./passage { Passage }
import ./remark { Remark }
import ./words { Span }

pub data Reviewed { passage: Passage, remark: Remark }

// Completions are only worked out for the passage at the cursor, since each reads its line again.
type Completions { line: Text, span: Span, paragraphs: List<Text> }

pub type Memo { by_line: Map<Text, Frozen<List<Reviewed>>> = Map(), latest: Completions? = none }
  claim every line, reviews in @by_line { identical(reviews, reviewed(line)) }
  claim every line, reviews in @by_line { are_reviews_of(reviews, passage.find_all(line)) }

// This is more than a screen shows.
const max_lines = 500

pub spec fn Reviewed.is_true_of(self, line: Str) -> Bool {
  (any found in passage.find_all(line) { identical(found, @passage) })
    and @passage.is_read_from(line)
    and @remark.is_fair_to(@passage)
}

// Whether there's a review for each passage, in the same order.
pub spec fn are_reviews_of(reviews: [Reviewed], passages: [Passage]) -> Bool {
  reviews.size == passages.size
    and every at in 0..reviews.size { identical(reviews[at].passage, passages[at]) }
}

pub fn Memo.new() -> Memo { Memo {} }

pub fn Memo.review(edit self, line: Str) -> Frozen<List<Reviewed>> {
  claim identical(result, reviewed(line))
  claim every review in result { review.is_true_of(line) }
  claim are_reviews_of(result, passage.find_all(line))

  if @by_line.get(line) is some(known) { return known }

  reviews = reviewed(line)
  if @by_line.size >= max_lines { @by_line.clear() }
  if not reviews.is_empty() { @by_line[line] = reviews }
  reviews
}

// Returns the panel's paragraphs on what F2 and F3 would write.
pub fn Memo.completions(edit self, line: Str, review: Reviewed) -> List<Text> {
  if not review.remark.is_skeleton { return [] }
  if @latest is some(known) and known.line == line and known.span == review.passage.span {
    return known.paragraphs
  }

  paragraphs = remark.on_completions(line, review.passage)
  @latest = Completions { line, span: review.passage.span, paragraphs }
  paragraphs
}

fn reviewed(line: Str) -> Frozen<List<Reviewed>> {
  claim every review in result { review.is_true_of(line) }
  claim are_reviews_of(result, passage.find_all(line))

  Frozen.of(passage.find_all(line).map(found => {
    Reviewed { passage: found, remark: remark.on_passage(line, found) }
  }))
}

// Chooses the last passage that starts at or before the cursor, or else the first.
pub fn nearest(reviews: [Reviewed], cursor: Size) -> Reviewed? {
  reviews.get(reviews.find_last_where(review => review.passage.span.start <= cursor) else 0)
}

test "a line gets the same remarks again, and the memo stays small" {
  var memo = Memo.new()
  first = memo.review("O2 -> O3")
  expect memo.review("O2 -> O3") == first and memo.review("O2 -> O4") != first
  for count in 2..600 { _ = memo.review("C -> C{count}") }
  expect memo.by_line.size <= max_lines and memo.review("O2 -> O3") == first
}

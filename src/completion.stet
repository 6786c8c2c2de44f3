// Writes a redox plan into its line, and makes sure that the line is then read as was meant.
import ./formula
import ./passage { Passage }
import ./reaction { Reaction }
import ./redox { Addition, Medium, Plan, Refusal }
import ./reread { Counted }
import ./rewrite { Rewritten }

pub data Completion {
  rewritten: Rewritten,
  reaction: Reaction,  // as it's read from the new line
  is_one_of_several: Bool,
}

pub type Attempt =
  | like_tab  // It can be balanced with the terms that it has, or it can't be read.
  | completed(Completion)
  | refused(Refusal)
  | misread

// Whether the new line only adds to the old one, and is read as a reaction that's balanced.
pub spec fn Completion.is_true_of(self, line: Str, skeleton: Reaction, medium: Medium) -> Bool {
  (any plan: Plan {
    plan.is_right_for(skeleton, medium)
      and rewrite.is_extended(@rewritten.line, line, skeleton, plan.multipliers)
  })
    and @is_one_of_several == redox.has_several_completions(skeleton, medium)
    and @reaction.is_balanced_as_written()
    and reread.is_found_in(@rewritten.line, @reaction)
}

// `found` is one of the line's passages.
pub fn attempt(line: Str, cursor: Size, found: Passage, medium: Medium) -> Attempt {
  claim if result is :completed(done) {
    found.reading is :reaction(skeleton) and done.is_true_of(line, skeleton, medium)
  }

  :reaction(skeleton) = found.reading else return :like_tab
  plan = match redox.complete(skeleton, medium) {
    :not_needed => return :like_tab
    :refused(refusal) => return :refused(refusal)
    :planned(its_plan) => its_plan
  }

  rewritten = written_in(line, cursor, found, skeleton, plan)
  terms = meant(skeleton, plan)
  reaction =
    reread.as_meant(rewritten.line, found.span.start, skeleton.arrows, terms) else return :misread
  if not reaction.agrees(reaction.written()) { panic("the added terms don't balance the reaction") }
  :completed(Completion { rewritten, reaction, is_one_of_several: plan.is_one_of_several })
}

// A side ends with its last word, which may be one such as heat that isn't among the terms.
fn written_in(
  line: Str,
  cursor: Size,
  found: Passage,
  skeleton: Reaction,
  plan: Plan,
) -> Rewritten {
  claim rewrite.is_extended(result.line, line, skeleton, plan.multipliers)

  arrow = found.tokens.find_where(token => token.kind is :arrow(_)) else panic("there's an arrow")
  left_end = found.tokens[arrow - 1].span.end
  left = spelled(plan.additions, 0, touches_arrow: left_end == found.tokens[arrow].span.start)
  right = spelled(plan.additions, 1, touches_arrow: false)

  // The multipliers move the ends of the sides just as they move a cursor.
  left_at = rewrite.filled(line, left_end, skeleton, plan.multipliers).cursor
  right_at = rewrite.filled(line, found.span.end, skeleton, plan.multipliers).cursor
  filled = rewrite.filled(line, cursor, skeleton, plan.multipliers)
  filled.with_text(right_at, right).with_text(left_at, left)
}

// Spells what's added to one side, as in ` + 8H+ + e-`.
fn spelled(additions: [Addition], side: Size, touches_arrow: Bool) -> Text {
  var text = ""
  for added in additions {
    if added.side != side { continue }
    number = if added.multiplier.to_int() == 1 { "" } else { added.multiplier.decimal() }
    text.add(" + {number}{added.formula}")
  }

  if touches_arrow and not text.is_empty() { text + " " } else { text }
}

// The terms that the new line should have, in order.
fn meant(skeleton: Reaction, plan: Plan) -> List<Counted> {
  added = plan.additions.map(term => {
    parsed = formula.parse(term.formula) else panic("an added term is a formula")
    Counted { side: term.side, multiplier: term.multiplier, formula: parsed }
  })

  (reread.counted(skeleton, plan.multipliers) + added).sorted_by(term => term.side)
}

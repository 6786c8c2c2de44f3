// The program's state, and the commands that change it.
import big { Integer }
import ./balance
import ./completion { Completion }
import ./memo { Memo }
import ./notes { Notes }
import ./passage { Passage }
import ./reaction { Reaction }
import ./redox { Medium }
import ./remark
import ./reread
import ./rewrite
import ./storage { NotesFile }

pub type Dialog = help | unsaved | changed_elsewhere

pub data App {
  file: NotesFile,
  notes: Notes,
  memo: Memo = Memo.new(),
  top: Size = 0,      // the offset of the first row in sight
  notice: Text = "",  // shown until the next key
  dialog: Dialog? = none,
}

const no_reaction = "There's no reaction here that can be read."

pub fn App.new(take file: NotesFile) -> App { App { notes: Notes.new(file.text()), file } }

// Whether the reader finds this reaction in the line, with its terms where they're written. The
// cursor has to have reached it, unless it's the line's first, and not to have reached a later one.
spec fn is_at_cursor(reaction: Reaction, line: Str, cursor: Size) -> Bool {
  found = passage.find_all(line)
  reaction.is_written_in(line) and any at in 0..found.size {
    (found[at].reading is :reaction(its_own) and identical(its_own, reaction))
      and (at == 0 or found[at].span.start <= cursor)
      and every later in at + 1..found.size { cursor < found[later].span.start }
  }
}

// Whether the notes differ only in the blanks of the reaction at the cursor, which now hold a
// balance.
spec fn has_gained_a_balance(after: Notes, before: Notes) -> Bool {
  (line, cursor) = before.current_line()
  any text: Text {
    after.replaces(before, line, text) and any reaction: Reaction {
      is_at_cursor(reaction, line.text, cursor) and any multipliers: List<Integer> {
        reaction.is_balanced_by(multipliers)
          and reaction.keeps_fixed(multipliers)
          and rewrite.is_filled(text, line.text, reaction, multipliers)
      }
    }
  }
}

// Whether the notes have lost only the multipliers of the reaction at the cursor.
spec fn has_lost_multipliers(after: Notes, before: Notes) -> Bool {
  (line, cursor) = before.current_line()
  any text: Text {
    after.replaces(before, line, text) and any reaction: Reaction {
      is_at_cursor(reaction, line.text, cursor) and rewrite.is_cleared(text, line.text, reaction)
    }
  }
}

// Whether the notes differ only by a completion of the reaction at the cursor.
spec fn has_gained_terms(after: Notes, before: Notes, medium: Medium) -> Bool {
  (line, cursor) = before.current_line()
  any done: Completion {
    after.replaces(before, line, done.rewritten.line) and any skeleton: Reaction {
      is_at_cursor(skeleton, line.text, cursor) and done.is_true_of(line.text, skeleton, medium)
    }
  }
}

// Whether the notes differ only in the multipliers of the reaction at the cursor, which is now read
// as its smallest balance.
spec fn has_become_smallest(after: Notes, before: Notes) -> Bool {
  (line, cursor) = before.current_line()
  any text: Text {
    after.replaces(before, line, text) and any reaction: Reaction {
      is_at_cursor(reaction, line.text, cursor) and any multipliers: List<Integer> {
        balance.is_smallest(reaction, multipliers)
          and rewrite.is_corrected(text, line.text, reaction, multipliers)
          and reread.is_read_with(text, reaction, multipliers)
      }
    }
  }
}

// Writes in the multipliers that are on offer for the reaction at the cursor.
pub fn App.accept_offer(edit self) {
  claim @notes.contents() == (old @notes).contents() or has_gained_a_balance(@notes, old @notes)

  (line, cursor) = @notes.current_line()
  reaction = @reaction_at(line.text, cursor) else return @notify(no_reaction)
  :settled(multipliers) = balance.judge(reaction).outcome
    else return @notify("There's no single balance to offer, so nothing was changed.")
  if multipliers == reaction.written() { return @notify("It's balanced already.") }
  @notes.replace_line(line, rewrite.filled(line.text, cursor, reaction, multipliers))
}

// Writes in the terms and multipliers that complete the reaction at the cursor.
pub fn App.complete(edit self, medium: Medium) {
  claim @notes.contents() == (old @notes).contents()
    or has_gained_a_balance(@notes, old @notes)
    or has_gained_terms(@notes, old @notes, medium)

  (line, cursor) = @notes.current_line()
  found = @passage_at(line.text, cursor) else return @accept_offer()
  match completion.attempt(line.text, cursor, found, medium) {
    :like_tab => @accept_offer()
    :completed(done) => @notes.replace_line(line, done.rewritten)
    :refused(refusal) => @notify(remark.on_refusal(refusal, medium))
    :misread => @notify("The completed line would be misread, so nothing was changed.")
  }
}

// Writes the smallest balance into the reaction at the cursor, whatever multipliers it has.
pub fn App.write_smallest(edit self) {
  claim @notes.contents() == (old @notes).contents() or has_become_smallest(@notes, old @notes)

  (line, cursor) = @notes.current_line()
  found = @passage_at(line.text, cursor) else return @notify(no_reaction)
  :reaction(reaction) = found.reading else return @notify(no_reaction)
  verdict = balance.judge(reaction)
  if verdict.ways > 1 {
    return @notify("There are several ways, so no single balance is the smallest.")
  }

  smallest = verdict.smallest else return @notify("It can't be balanced, so nothing was changed.")
  if smallest == reaction.written() { return @notify("It's balanced and in lowest terms already.") }

  rewritten = rewrite.corrected(line.text, cursor, reaction, smallest)
  if not reread.has_multipliers(rewritten.line, found.span.start, reaction, smallest) {
    return @notify("The new line would be misread, so nothing was changed.")
  }

  @notes.replace_line(line, rewritten)
}

pub fn App.clear_multipliers(edit self) {
  claim @notes.contents() == (old @notes).contents() or has_lost_multipliers(@notes, old @notes)

  (line, cursor) = @notes.current_line()
  reaction = @reaction_at(line.text, cursor) else return @notify(no_reaction)
  if reaction.terms.all(term => term.fixed is none) { return @notify("It has no multipliers.") }
  @notes.replace_line(line, rewrite.cleared(line.text, cursor, reaction))
}

fn App.notify(edit self, notice: Str) { @notice = notice }

fn App.reaction_at(edit self, line: Str, cursor: Size) -> Reaction? {
  claim if result is some(reaction) { is_at_cursor(reaction, line, cursor) }

  found = try @passage_at(line, cursor)
  if found.reading is :reaction(reaction) { reaction } else { none }
}

fn App.passage_at(edit self, line: Str, cursor: Size) -> Passage? {
  claim if result is some(found) and found.reading is :reaction(reaction) {
    is_at_cursor(reaction, line, cursor)
  }

  review = try memo.nearest(@memo.review(line), cursor)
  review.passage
}

pub fn App.is_saved(self) -> Bool { @notes.text() == @file.text() }

pub fn App.save(edit self) {
  claim before NotesFile.save(_, text) { text == (old @notes).contents() }
  claim if NotesFile.save returned _ {
    @notice == "Saved."
  } else {
    @file.text() == (old @file).text()
      and (@notice.starts_with("Not saved: ")
        or (@dialog == :changed_elsewhere and @notice == old @notice))
  }

  @dialog = none
  @file.save(@notes.text()) catch e {
    if e.reason is :changed { @dialog = :changed_elsewhere } else { @notice = "Not saved: {e}" }
    return
  }

  @notice = "Saved."
}

pub fn App.overwrite(edit self) {
  claim before NotesFile.overwrite(_, text) { text == (old @notes).contents() }
  claim if NotesFile.overwrite returned _ {
    @notice == "Saved."
  } else {
    @file.text() == (old @file).text() and @notice.starts_with("Not saved: ")
  }

  @dialog = none
  @notice = "Saved."
  @file.overwrite(@notes.text()) catch e { @notice = "Not saved: {e}" }
}

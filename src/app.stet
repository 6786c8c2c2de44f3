// The program's state, and the commands that change it.
import ./balance
import ./memo { Memo }
import ./notes { Notes }
import ./reaction { Reaction }
import ./rewrite
import ./storage { NotesFile }

pub type Dialog = help | unsaved | changed_elsewhere

pub data App {
  file: NotesFile,
  notes: Notes,
  memo: Memo = Memo.new(),
  top: Size = 0,      // the offset of the first row in sight
  notice: Text = "",  // shown until the next key
  dialog: Dialog? = none,
}

const no_reaction = "There's no reaction here that can be read."

pub fn App.new(take file: NotesFile) -> App { App { notes: Notes.new(file.text()), file } }

// Writes in the multipliers that are on offer for the reaction at the cursor.
pub fn App.accept_offer(edit self) {
  (line, cursor) = @notes.current_line()
  reaction = @reaction_at(line.text, cursor) else return @notify(no_reaction)
  :settled(multipliers) = balance.judge(reaction).outcome
    else return @notify("There's no single balance to offer, so nothing was changed.")
  if multipliers == reaction.written() { return @notify("It's balanced already.") }
  @notes.replace_line(line, rewrite.filled(line.text, cursor, reaction, multipliers))
}

pub fn App.clear_multipliers(edit self) {
  (line, cursor) = @notes.current_line()
  reaction = @reaction_at(line.text, cursor) else return @notify(no_reaction)
  if reaction.terms.all(term => term.fixed is none) { return @notify("It has no multipliers.") }
  @notes.replace_line(line, rewrite.cleared(line.text, cursor, reaction))
}

fn App.notify(edit self, notice: Str) { @notice = notice }

fn App.reaction_at(edit self, line: Str, cursor: Size) -> Reaction? {
  review = try memo.nearest(@memo.review(line), cursor)
  if review.passage.reading is :reaction(reaction) { reaction } else { none }
}

pub fn App.is_saved(self) -> Bool { @notes.text() == @file.text() }

pub fn App.save(edit self) {
  @dialog = none
  @file.save(@notes.text()) catch e {
    if e.reason is :changed { @dialog = :changed_elsewhere } else { @notice = "Not saved: {e}" }
    return
  }

  @notice = "Saved."
}

pub fn App.overwrite(edit self) {
  @dialog = none
  @notice = "Saved."
  @file.overwrite(@notes.text()) catch e { @notice = "Not saved: {e}" }
}

// The program's state, and the commands that change it.
import ./notes { Notes }
import ./storage { NotesFile }

pub type Dialog = unsaved | changed_elsewhere

pub data App {
  file: NotesFile,
  notes: Notes,
  top: Size = 0,      // the offset of the first row in sight
  notice: Text = "",  // shown until the next key
  dialog: Dialog? = none,
}

pub fn App.new(take file: NotesFile) -> App { App { notes: Notes.new(file.text()), file } }

pub fn App.is_saved(self) -> Bool { @notes.text() == @file.text() }

pub fn App.save(edit self) {
  @dialog = none
  @file.save(@notes.text()) catch e {
    if e.reason is :changed { @dialog = :changed_elsewhere } else { @notice = "Not saved: {e}" }
    return
  }

  @notice = "Saved."
}

pub fn App.overwrite(edit self) {
  @dialog = none
  @notice = "Saved."
  @file.overwrite(@notes.text()) catch e { @notice = "Not saved: {e}" }
}

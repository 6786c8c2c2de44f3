// The file that the notes are kept in, as plain text.
import file_changes { Snapshot }
import io

// `saved` is what the file held when it was last read or written, or none if it wasn't there.
pub type NotesFile { pub readonly path: Path, saved: Text? }

pub fn NotesFile.open(take path: Path) -> NotesFile {
  saved = some(io.read_text(path)) catch io.Error { reason: :missing, .. } { none }
  NotesFile { path, saved }
}

pub fn NotesFile.text(self) -> Str {
  if @saved is some(text) { text } else { "" }
}

// Fails with :changed if another program has written the file in the meantime.
pub fn NotesFile.save(edit self, text: Str) {
  claim if fails { @saved == old @saved }
  claim if succeeds {
    @text() == text
      and any Snapshot.replace_if_unchanged(_, path, bytes) returned _ {
        path == @path and bytes == text
      }
  }

  Snapshot { bytes: @saved.map(saved => copy saved.bytes) }.replace_if_unchanged(@path, text)
  @saved = text
}

pub fn NotesFile.overwrite(edit self, text: Str) {
  claim if fails { @saved == old @saved }
  claim if succeeds {
    @text() == text and any io.save(path, bytes, _) returned _ { path == @path and bytes == text }
  }

  io.save(@path, text)
  @saved = text
}

// The file that the notes are kept in, as plain text.
import file_changes { Snapshot }
import io

const byte_order_mark = "\u{feff}"

pub type NotesFile {
  pub readonly path: Path,
  mark: Text,    // A byte-order mark isn't a part of the notes, and stays at the file's start.
  saved: Text?,  // the notes when they were last read or written, or none if there was no file
} where mark == "" or mark == byte_order_mark

pub fn NotesFile.open(take path: Path) -> NotesFile {
  text = io.read_text(path) catch io.Error { reason: :missing, .. } {
    return NotesFile { path, mark: "", saved: none }
  }

  mark = if text.starts_with(byte_order_mark) { byte_order_mark } else { "" }
  NotesFile { path, mark, saved: text.trim_prefix(mark) }
}

pub fn NotesFile.text(self) -> Str {
  if @saved is some(text) { text } else { "" }
}

// Fails with :changed if another program has written the file in the meantime.
pub fn NotesFile.save(edit self, text: Str) {
  claim if fails { @saved == old @saved }
  claim if succeeds {
    @text() == text
      and any Snapshot.replace_if_unchanged(_, path, bytes) returned _ {
        path == @path and bytes == (old @mark) + text
      }
  }

  snapshot = Snapshot { bytes: @saved.map(saved => concat([@mark, saved])) }
  snapshot.replace_if_unchanged(@path, @mark + text)
  @saved = text
}

pub fn NotesFile.overwrite(edit self, text: Str) {
  claim if fails { @saved == old @saved }
  claim if succeeds {
    @text() == text
      and any io.save(path, bytes, _) returned _ { path == @path and bytes == (old @mark) + text }
  }

  io.save(@path, @mark + text)
  @saved = text
}

// Opens notes on a screen with no terminal, presses keys and reads what's drawn. Each file that
// uses this provides its own FakeDisk.
import system { FakeDisk }
import extra/term_ui as ui
import extra/tui
import ./app { App }
import ./keys { save }
import ./storage { NotesFile }
import ./view

with Fs = FakeDisk.new()  // This only tells the helpers which fake their callers have.

pub data Screen { app: App, session: ui.Session }

// Writes the text to notes.txt, and opens that. The size is in columns and rows.
pub fn Screen.new(text: Str, size: (Int, Int) = (80, 24)) -> Screen {
  Fs.files["notes.txt"] = copy text.bytes
  Screen.open("notes.txt", size)
}

pub fn Screen.open(path: Path, size: (Int, Int) = (80, 24)) -> Screen {
  Screen { app: App.new(NotesFile.open(path)), session: ui.Session.new(size) }
}

pub fn Screen.press(edit self, keys: Str) -> tui.Frame {
  @session.send_keys(keys)
  @session.render((edit provider) => with ui.View = edit provider { view.show(edit @app) })
}

pub fn first_frame(text: Str, size: (Int, Int) = (80, 24)) -> tui.Frame {
  var screen = Screen.new(text, size)
  screen.press("")
}

// Returns the notes as they are after these keys.
pub fn after_keys(text: Str, keys: Str) -> Text {
  var screen = Screen.new(text)
  _ = screen.press(keys)
  screen.app.notes.text()
}

// Returns the remark beside the first row of the notes.
pub fn margin_in(frame: tui.Frame) -> Text {
  row = frame.text().lines()[1]
  row.cut_text("│ ").1 else panic("{row} has no verdict")
}

pub fn margin_of(line: Str) -> Text { margin_in(first_frame(line, (100, 24))) }

pub fn last_row(frame: tui.Frame) -> Text { frame.text().lines()[frame.rows - 1].trim() }

// Returns the file as Ctrl-S leaves it after these keys.
pub fn saved_after(text: Str, keys: Str) -> List<u8> {
  _ = after_keys(text, keys + save)
  Fs.files["notes.txt"]
}

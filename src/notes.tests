const up = "\x1b[A"
const down = "\x1b[B"
const home = "\x1b[H"
const end = "\x1b[F"
const undo = "\x1a"

// Returns the text after these keys, with | for the cursor.
fn after_keys(text: Str, keys: Str) -> Text {
  var notes = Notes.new(text), parser = tui.InputParser.new(1000)
  parser.push(keys)
  while parser.next() is some(event) { _ = notes.handle(event, 40, 2) }
  "{notes.editor.before_cursor}|{notes.editor.after_cursor}"
}

test "typing, Enter and Backspace edit the text" {
  expect after_keys("", "H2O\rCO3\x7f2") == "H2O\nCO2|"
  expect after_keys("a\nb", "{down}\x7f") == "a|b"
}

test "Home and End keep to the line, and with Ctrl they don't" {
  expect after_keys("ab\ncd\nef", "{down}{end}!{home}") == "ab\n|cd!\nef"
  expect after_keys("ab\ncd", "\x1b[1;5F!\x1b[1;5H") == "|ab\ncd!"
}

test "a short line doesn't make the cursor forget its column" {
  expect after_keys("abc\n\ndefg", "{end}{down}{down}") == "abc\n\ndef|g"
  expect after_keys("abc\n\ndefg", "{end}{down}x{up}") == "a|bc\nx\ndefg"
  expect after_keys("a\nb\nc\nd", "\x1b[6~") == "a\nb\n|c\nd"
}

test "changes can be undone and redone" {
  expect after_keys("", "a\rb{undo}{undo}") == "a|"
  expect after_keys("", "a\rb{undo}{undo}\x12") == "a\n|"
}

test "a file with Windows line breaks keeps them" {
  expect after_keys("a\r\nb", "{end}!\rc") == "a!\r\nc|\r\nb"
  expect after_keys("a\r\nb", "{down}\x7f") == "a|b"
}

test "opening notes changes nothing in them" (text: Text) { expect Notes.new(text).text() == text }

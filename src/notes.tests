import ./helpers { scraps_from }
import ./keys {
  all_keys, backspace, cut, down, end, end_of_notes, home, page_down, put_back, redo, right,
  start_of_notes, undo, up,
}

fn Notes.press(edit self, keys: Str) {
  var parser = tui.InputParser.new(1000)
  parser.push(keys)
  while parser.next() is some(event) { _ = @handle(event, 40, 2) }
}

// Returns the text after these keys, with | for the cursor.
fn after_keys(text: Str, keys: Str) -> Text {
  var notes = Notes.new(text)
  notes.press(keys)
  "{notes.editor.before_cursor}|{notes.editor.after_cursor}"
}

test "typing, Enter and Backspace edit the text" {
  expect after_keys("", "H2O\rCO3{backspace}2") == "H2O\nCO2|"
  expect after_keys("a\nb", "{down}{backspace}") == "a|b"
}

test "Home and End keep to the line, and with Ctrl they don't" {
  expect after_keys("ab\ncd\nef", "{down}{end}!{home}") == "ab\n|cd!\nef"
  expect after_keys("ab\ncd", "{end_of_notes}!{start_of_notes}") == "|ab\ncd!"
}

test "a short line doesn't make the cursor forget its column" {
  expect after_keys("abc\n\ndefg", "{end}{down}{down}") == "abc\n\ndef|g"
  expect after_keys("abc\n\ndefg", "{end}{down}x{up}") == "a|bc\nx\ndefg"
  expect after_keys("a\nb\nc\nd", page_down) == "a\nb\n|c\nd"
}

test "changes can be undone and redone" {
  expect after_keys("", "a\rb{undo}{undo}") == "a|"
  expect after_keys("", "a\rb{undo}{undo}{redo}") == "a\n|"
}

test "a file with Windows line breaks keeps them" {
  expect after_keys("a\r\nb", "{end}!\rc") == "a!\r\nc|\r\nb"
  expect after_keys("a\r\nb", "{down}{backspace}") == "a|b"
}

test "opening notes changes nothing in them" (text: Text) { expect Notes.new(text).text() == text }

// Once what's between them is cut, some of these join into one character, as CR and LF do.
const pieces = [
  "a",
  "H2 ",
  "\n",
  "\r\n",
  "\r",
  "\t",
  "\u{301}",
  "\u{200d}",
  "👩",
  "🇫",
  "\u{600}",
  "\u{1100}",
]

type Few = Int where 1 <= it <= 6

// Each line's text is a part, and so is its line break.
fn parts_of(text: Str) -> List<Text> {
  var parts = List<Text>(), rest = text
  while rest.cut('\n') is (line, some(after)) {
    parts.push(line.trim_suffix("\r"))
    parts.push(if line.ends_with("\r") { "\r\n" } else { "\n" })
    rest = after
  }

  parts.push(rest)
  parts.filter(part => not part.is_empty())
}

fn check_cutting(text: Str, offset: Int, presses: Few) {
  var notes = Notes.new(text)
  notes.editor.set_cursor(offset)
  (kept, parts) = (text[..notes.cursor()], parts_of(text[notes.cursor()..]))
  taken = parts.first_items(presses).join("")
  rest = text[kept.size + taken.size..]
  notes.press(cut.repeat(presses))
  expect notes.text() == kept + rest
  notes.press(put_back)
  expect notes.text() == text and notes.cursor() == kept.size + taken.size
  notes.press(put_back)
  expect notes.text() == kept + taken + taken + rest
}

test "Ctrl-Y puts back all that a run of Ctrl-K cut" (choices: List<u8>, offset: u8, presses: Few) {
  text = scraps_from(pieces, choices)
  check_cutting(text, offset % (text.size + 1), presses)
}

test "Ctrl-Y puts back a cut even if its two sides have joined" {
  for first in pieces {
    for last in pieces {
      for between in ["x", "\n", "\r\n", "x\n"] {
        for presses in 1..=4 {
          check_cutting("{first}{between}{last}{last}", first.size, presses)
        }
      }
    }
  }
}

test "each cut is an undo step, and so is putting it back" {
  expect after_keys("a\r\nb", "{cut}{cut}{undo}") == "|\r\nb"
  expect after_keys("a\r\nb", "{cut}{cut}{put_back}{undo}") == "|b"
  expect after_keys("", "a{cut}b{undo}") == "a|"
}

test "Ctrl-Y puts back whatever another of the library's keys has cut since" {
  text = "first\nsome of the words\nlast"
  moves = right.repeat(each(1, 6))
  for event in all_keys() {
    var notes = Notes.new(text), library = copy notes.editor
    notes.press(cut + moves)
    _ = library.handle_event(:key(:char('k'), :ctrl))
    library.set_cursor(notes.cursor())
    _ = notes.handle(event, 40, 2)
    _ = library.handle_event(event)

    // In empty notes, the cut is all that Ctrl-Y leaves.
    notes.end_cut()
    notes.editor.set_text("", "")
    library.set_text("", "")
    notes.press(put_back)
    _ = library.handle_event(:key(:char('y'), :ctrl))
    expect notes.text() == library.text()
  }
}

// A Session runs the view with no terminal.

const down = "\x1b[B"

type Screen { app: App, session: ui.Session }

fn Screen.new(text: Str, size: (Int, Int) = (80, 24)) -> Screen {
  Screen { app: App.new("notes.txt", text), session: ui.Session.new(size) }
}

fn Screen.press(edit self, keys: Str) -> tui.Frame {
  @session.send_keys(keys)
  @session.render((edit provider) => with ui.View = edit provider { show(edit @app) })
}

test "a formula gets its subscripts as it's typed" {
  var screen = Screen.new("")
  frame = screen.press("Add H2SO4")
  expect frame.text().contains("Add H₂SO₄") and frame.cursor == (9, 1)
}

test "the notes scroll to follow the cursor" {
  var screen = Screen.new(List.filled_by(100, at => "line {at}.").join("\n"))
  text = screen.press(down.repeat(50)).text()
  expect text.contains("line 50.") and not text.contains("line 51.") and text.contains("line 49.")
}

test "a screen of any size can be drawn" (columns: u8, rows: u8) {
  var screen = Screen.new("C + O2 -> CO + CO2\nand 漢字", (Int(columns), Int(rows)))
  _ = screen.press("2{down}\x1b[5~\x1b[6~")
}

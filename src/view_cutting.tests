// Ctrl-K and Ctrl-Y, as they're pressed on the screen.
import system { FakeDisk }
import extra/tui
import ./keys { all_keys, cut, down, end_of_notes, put_back }
import ./screens { Screen, after_keys, saved_after }

with Fs, Disk, FileInfo, FileControl = FakeDisk.new()

test "a line can be moved, with its line break of either kind" {
  (line, line_break) = ("CH4 + O2 -> CO2 + H2O", each("\n", "\r\n"))
  expect saved_after("{line}{line_break}End{line_break}", "{cut}{cut}{down}{put_back}")
    == "End{line_break}{line}{line_break}"
}

test "presses of Ctrl-K in a row make one cut, which is kept at the end of the notes" {
  notes = "one\ntwo\nthree\n"
  expect after_keys(notes, cut.repeat(4)) == "three\n"
  expect after_keys(notes, cut.repeat(4) + put_back) == notes
  expect after_keys(notes, "{cut}{down}{cut}{end_of_notes}{cut}{put_back}") == "\n\nthree\ntwo"
}

test "after any other key or a paste, Ctrl-K starts a new cut" {
  others: List<tui.Event> = [:paste("H2"), :paste(""), :unknown(copy "\x1b[99~".bytes)]
  for event in all_keys() + others {
    if event is :key(:char('k'), :ctrl) { continue }
    var screen = Screen.new("one\ntwo\nthree\nfour", (30, 12))
    _ = screen.press(cut)
    screen.session.send_event(event)
    _ = screen.press("")
    screen.app.dialog = none
    before = screen.app.notes.text()
    _ = screen.press(cut + put_back)
    is_at_end = event is :key(:end, :ctrl)
    expect screen.app.notes.text() == if is_at_end { before + "one" } else { before }
  }
}

test "a look at another window doesn't end a run of Ctrl-K" {
  expect after_keys("one\ntwo", "{cut}\x1b[O\x1b[I{cut}{put_back}") == "one\ntwo"
}

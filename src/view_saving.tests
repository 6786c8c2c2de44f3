// What Ctrl-S writes, and what the screen says of it.
import io
import system { FakeDisk }
import ./helpers { scraps_from }
import ./keys {
  backspace, cut_to_start, cut_word, editing_keys, end_of_notes, home, overwrite, page_up, put_back,
  quit, save, start_of_notes,
}
import ./screens { Screen, last_row, saved_after }

with Fs, Disk, FileInfo, FileControl = FakeDisk.new()

type Step = type_key(u8) | save | overwrite | write_elsewhere | fill_disk | free_disk
type Steps = List<Step> where it.size <= 12

test "the title says whether the notes are saved" {
  var screen = Screen.new("")
  expect screen.press("x").text().contains("notes.txt (not saved)")
  expect not screen.press(save).text().contains("not saved")
}

test "another program's changes are overwritten only on request" {
  var screen = Screen.new("")
  Fs.files["notes.txt"] = copy "theirs".bytes
  expect screen.press("mine{save}").text().contains("Another program has changed this file.")
  expect Fs.files["notes.txt"] == "theirs"
  _ = screen.press(overwrite)
  expect Fs.files["notes.txt"] == "mine"
}

test "an overwrite that fails says why, and the notes are still unsaved" {
  Fs.files["talks/notes.txt"] = copy "old".bytes
  var screen = Screen.open("talks/notes.txt")
  _ = screen.press("x")
  Fs.files["talks/notes.txt"] = copy "theirs".bytes
  expect screen.press(save).text().contains("Another program has changed this file.")
  io.remove_tree("talks")

  frame = screen.press(overwrite)
  expect last_row(frame).starts_with("Not saved: ") and last_row(frame).contains("no such file")
  expect frame.text().lines()[0].contains("(not saved)")
  expect screen.press(quit).text().contains("Save your changes first?")
  expect not screen.session.has_quit()
}

test "the file gets just what was typed, whenever the notes are called saved" (
  start: Text,
  steps: Steps,
) {
  opening = each("", "\u{feff}") + start
  var screen = Screen.new(opening), typed = opening, stored = opening, is_theirs = false
  _ = screen.press(end_of_notes)
  for at, step in steps {
    match step {
      :type_key(choice) => {
        key = ["H", "2", "^", "->", " ", "é", "•", "\r"][choice % 8]
        _ = screen.press(key)
        typed.add(if key != "\r" { key } else if opening.contains("\r\n") { "\r\n" } else { "\n" })
      }
      :save | :overwrite => {
        _ = screen.press(save)
        is_asked = screen.app.dialog == :changed_elsewhere
        if is_asked and step is :overwrite { _ = screen.press(overwrite) }
        screen.app.dialog = none
        said = last_row(screen.press(""))
        has_room = Fs.free_bytes > 0 or typed.is_empty()
        if has_room and (step is :overwrite or not is_theirs) {
          (stored, is_theirs) = (typed, false)
          expect said == "Saved."
        } else if is_theirs and step is :save {
          expect is_asked and not said.contains("Saved")
        } else {
          expect said.starts_with("Not saved: ")
        }
      }
      :write_elsewhere => {
        (stored, is_theirs) = ("{stored} theirs {at}", true)
        Fs.files["notes.txt"] = copy stored.bytes
      }
      :fill_disk => Fs.free_bytes = 0
      :free_disk => Fs.free_bytes = 1 << 30
    }

    expect screen.app.notes.text() == typed.trim_prefix("\u{feff}")
    expect Fs.files["notes.txt"] == stored
    expect is_theirs or screen.app.is_saved() == (stored == typed)
    frame = screen.press("")
    expect frame.text().lines()[0].contains("(not saved)") == not screen.app.is_saved()
    if step is :type_key(_) { expect last_row(frame) != "Saved." }
  }
}

test "a multiplier can be typed at the start of a file that has a byte-order mark" {
  expect saved_after("\u{feff}H2 + O2 -> H2O", "4\t") == "\u{feff}4H2 + 2O2 -> 4H2O"
}

test "a byte-order mark changes nothing in what keys do, and stays first" (choices: List<u8>) {
  more = [
    "2",
    "\r",
    backspace,
    "\t",
    cut_to_start,
    cut_word,
    put_back,
    home,
    start_of_notes,
    page_up,
  ]
  tried = editing_keys[..] + more[..]
  keys = scraps_from(tried, choices.first_items(12))
  notes = "O2 -> O3\nC"
  expect saved_after("\u{feff}{notes}", keys) == concat(["\u{feff}", saved_after(notes, keys)])
}

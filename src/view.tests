// The screen as a whole: the notes, the margin, the panel and the help. Each view_*.tests has the
// tests of one job, such as reading or saving.
import system { FakeDisk }
import ./helpers { scraps_from }
import ./keys { backspace, down, editing_keys, end, f1, f4, page_down, page_up, right, shift_tab }
import ./screens { Screen, after_keys, first_frame, last_row, margin_in }

with Fs, Disk, FileInfo, FileControl = FakeDisk.new()

const typing = ["H2", "O2", "Fe^3+", " + ", " -> ", "2", " ", "(", "漢", "\u{301}", "\r", backspace]

// Whether `after` is `before` with whole numbers put in, each at the start of a formula.
fn only_gains_multipliers(before: [u8], after: [u8]) -> Bool {
  var rest = after
  for at, c in before {
    is_inside = before.get(at - 1) is some('0'..='9' | 'A'..='Z' | 'a'..='z' | '^')
    if c is 'A'..='Z' | '(' and not is_inside {
      rest = rest[rest.skip(0, ascii_set("0123456789"))..]
    }

    rest = rest.strip_prefix([c]) else return false
  }

  rest.is_empty()
}

test "a formula gets its subscripts as it's typed" {
  var screen = Screen.new("")
  frame = screen.press("Add H2SO4")
  expect frame.text().contains("Add H₂SO₄") and frame.cursor == (9, 1)
}

test "the notes scroll to follow the cursor" {
  var screen = Screen.new(List.filled_by(100, at => "line {at}.").join("\n"))
  text = screen.press(down.repeat(50)).text()
  expect text.contains("line 50.") and not text.contains("line 51.") and text.contains("line 49.")
}

test "each reaction has its verdict in the margin" {
  var screen = Screen.new("Burn it:\nC + O2 -> CO2\nO2 -> O3; C -> N2", (60, 24))
  expect screen.press("").text().lines()[1..4] == [
    "Burn it:                                │",
    "C + O₂ → CO₂                            │ ✓ balanced",
    "O₂ → O₃; C → N₂                         │ › try 3… ✗ C and…",
  ]
}

test "an offer that's too long for the margin shows no part of a number" {
  (line, columns, margin) = each(
    ("C -> C122", 33, "› try …"),
    ("C -> C122", 36, "› try 122…"),
    ("C122 -> C", 45, "› try 1 → 122"),
    ("C122 -> C", 42, "› try 1 → …"),
    ("C -> C122; C -> C12", 66, "› try …   › try 12…"),
    ("C + 1Pt -> 1C122 + Pt", 48, "∞ one way: …"),
  )
  expect margin_in(first_frame(line, (columns, 24))) == margin
}

test "the unmatched element is underlined wherever it's written" {
  underlined =
    first_frame("CoCl2 + CH4 + C -> Co + HCl").runs()[1].filter(run => run.style.underline)
  expect underlined.map(run => run.text) == ["C", "C"]
}

test "the panel follows the cursor" {
  var screen = Screen.new("Some H2O\nO2 -> O3; C -> N2")
  expect screen.press("").text().contains("Type formulas as")
  expect screen.press(end).text().contains("H₂O: 2 H, 1 O")
  expect screen.press(down).text().contains("Offer: 3O₂ → 2O₃")
  expect screen.press(end).text().contains("C is only on the left.")
}

test "F1 shows the help, which takes no typing" {
  var screen = Screen.new("")
  expect screen.press("{f1}x\t").text().contains("Multipliers") and screen.app.is_saved()
  expect not screen.press(f1).text().contains("Multipliers")
}

test "the help names F2 and F3, and the list of keys still fits on the last row" {
  var screen = Screen.new("")
  expect last_row(screen.press("")).starts_with("tab balance")
  help_text = screen.press(f1).text()
  expect help_text.contains("F2  F3           Complete it in acid, in base")
    and help_text.contains("Save, quit")
}

test "the help names F4, which does nothing while that's open" {
  var screen = Screen.new("4H2 + 2O2 -> 4H2O")
  help_text = screen.press(f1 + f4).text()
  expect help_text.contains("F4               Replace its multipliers with the smallest balance")
  expect screen.app.is_saved()
}

test "after any keys, the cursor is in sight and Tab only adds multipliers" (choices: List<u8>) {
  var screen = Screen.new("H2 + O2 -> H2O\r\n\rO2 -> O3\ta\n", (30, 12))
  keys = typing[..] + editing_keys[..]
  for choice in choices.first_items(25) {
    frame = screen.press(keys[choice % keys.size])
    expect frame.cursor is some((x, y)) and x < 20 and 1 <= y <= 5
  }

  before = screen.app.notes.text()
  _ = screen.press("\t")
  expect only_gains_multipliers(before, screen.app.notes.text())
}

test "any line can be drawn, and cleared, wherever the cursor is" (choices: List<u8>, moves: u8) {
  parts = ["H2", "S", "In", "2", " ", " + ", " -> ", "->", " • ", "×", "*", ".", "(", ")", "-", "é"]
  line = scraps_from(parts, choices.first_items(20))
  after = after_keys(line, right.repeat(moves % 40) + shift_tab)
  expect after.bytes.filter(c => c is not '2' | ' ') == line.bytes.filter(c => c is not '2' | ' ')
  expect after.count("H2") == line.count("H2")
}

test "a screen of any size can be drawn" (columns: u8, rows: u8) {
  var screen = Screen.new("C + O2 -> CO + CO2\nand 漢字", (Int(columns), Int(rows)))
  _ = screen.press("2{down}{page_up}{page_down}")
}

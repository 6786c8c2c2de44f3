// A Session runs the view with no terminal.
import system { FakeDisk }
import ./helpers { scraps_from }
import ./keys {
  backspace, down, editing_keys, end, f1, f4, page_down, page_up, right, shift_tab, undo,
}
import ./screens { Screen, after_keys, first_frame, last_row, margin_in }

with Fs, Disk, FileInfo, FileControl = FakeDisk.new()

test "a formula gets its subscripts as it's typed" {
  var screen = Screen.new("")
  frame = screen.press("Add H2SO4")
  expect frame.text().contains("Add H₂SO₄") and frame.cursor == (9, 1)
}

test "the notes scroll to follow the cursor" {
  var screen = Screen.new(List.filled_by(100, at => "line {at}.").join("\n"))
  text = screen.press(down.repeat(50)).text()
  expect text.contains("line 50.") and not text.contains("line 51.") and text.contains("line 49.")
}

test "each reaction has its verdict in the margin" {
  var screen = Screen.new("Burn it:\nC + O2 -> CO2\nO2 -> O3; C -> N2", (60, 24))
  expect screen.press("").text().lines()[1..4] == [
    "Burn it:                                │",
    "C + O₂ → CO₂                            │ ✓ balanced",
    "O₂ → O₃; C → N₂                         │ › try 3… ✗ C and…",
  ]
}

test "an offer that's too long for the margin shows no part of a number" {
  (line, columns, margin) = each(
    ("C -> C122", 33, "› try …"),
    ("C -> C122", 36, "› try 122…"),
    ("C122 -> C", 45, "› try 1 → 122"),
    ("C122 -> C", 42, "› try 1 → …"),
    ("C -> C122; C -> C12", 66, "› try …   › try 12…"),
    ("C + 1Pt -> 1C122 + Pt", 48, "∞ one way: …"),
  )
  expect margin_in(first_frame(line, (columns, 24))) == margin
}

test "the unmatched element is underlined wherever it's written" {
  underlined =
    first_frame("CoCl2 + CH4 + C -> Co + HCl").runs()[1].filter(run => run.style.underline)
  expect underlined.map(run => run.text) == ["C", "C"]
}

test "the panel follows the cursor" {
  var screen = Screen.new("Some H2O\nO2 -> O3; C -> N2")
  expect screen.press("").text().contains("Type formulas as")
  expect screen.press(end).text().contains("H₂O: 2 H, 1 O")
  expect screen.press(down).text().contains("Offer: 3O₂ → 2O₃")
  expect screen.press(end).text().contains("C is only on the left.")
}

test "Tab accepts the offer at the cursor, and one undo takes it back" {
  before = "H2 + O2 -> H2O\r\nO2 -> O3; N2 + 6H2 <=> NH3.\r\n"
  var screen = Screen.new(before)
  _ = screen.press("{down}{end}\t!")
  expect screen.app.notes.text() == "H2 + O2 -> H2O\r\nO2 -> O3; 2N2 + 6H2 <=> 4NH3.!\r\n"
  _ = screen.press("{undo}{undo}")
  expect screen.app.notes.text() == before
}

test "Shift-Tab frees the multipliers, so that Tab finds the smallest" {
  var screen = Screen.new("4H2 + O2 -> 3H2O")
  expect screen.press("{shift_tab}\t").text().contains("✓ balanced")
  expect screen.app.notes.text() == "2H2 + O2 -> 2H2O"
}

test "without an offer, Tab changes nothing and says why" {
  (line, why) = each(
    ("C + O2 -> CO + CO2", "no single balance"),
    ("3H2 + O2 -> H2O", "no single balance"),
    ("h2 + O2 -> H2O", "no reaction here"),
    ("C + O2 -> CO2", "balanced already"),
  )
  var screen = Screen.new(line)
  expect screen.press("\t").text().contains(why) and screen.app.notes.text() == line
}

test "F1 shows the help, which takes no typing" {
  var screen = Screen.new("")
  expect screen.press("{f1}x\t").text().contains("Multipliers") and screen.app.is_saved()
  expect not screen.press(f1).text().contains("Multipliers")
}

const typing = ["H2", "O2", "Fe^3+", " + ", " -> ", "2", " ", "(", "漢", "\u{301}", "\r", backspace]

// Whether `after` is `before` with whole numbers put in, each at the start of a formula.
fn only_gains_multipliers(before: [u8], after: [u8]) -> Bool {
  var rest = after
  for at, c in before {
    is_inside = before.get(at - 1) is some('0'..='9' | 'A'..='Z' | 'a'..='z' | '^')
    if c is 'A'..='Z' | '(' and not is_inside {
      rest = rest[rest.skip(0, ascii_set("0123456789"))..]
    }

    rest = rest.strip_prefix([c]) else return false
  }

  rest.is_empty()
}

test "after any keys, the cursor is in sight and Tab only adds multipliers" (choices: List<u8>) {
  var screen = Screen.new("H2 + O2 -> H2O\r\n\rO2 -> O3\ta\n", (30, 12))
  keys = typing[..] + editing_keys[..]
  for choice in choices.first_items(25) {
    frame = screen.press(keys[choice % keys.size])
    expect frame.cursor is some((x, y)) and x < 20 and 1 <= y <= 5
  }

  before = screen.app.notes.text()
  _ = screen.press("\t")
  expect only_gains_multipliers(before, screen.app.notes.text())
}

test "any line can be drawn, and cleared, wherever the cursor is" (choices: List<u8>, moves: u8) {
  parts = ["H2", "S", "In", "2", " ", " + ", " -> ", "->", " • ", "×", "*", ".", "(", ")", "-", "é"]
  line = scraps_from(parts, choices.first_items(20))
  after = after_keys(line, right.repeat(moves % 40) + shift_tab)
  expect after.bytes.filter(c => c is not '2' | ' ') == line.bytes.filter(c => c is not '2' | ' ')
  expect after.count("H2") == line.count("H2")
}

test "a screen of any size can be drawn" (columns: u8, rows: u8) {
  var screen = Screen.new("C + O2 -> CO + CO2\nand 漢字", (Int(columns), Int(rows)))
  _ = screen.press("2{down}{page_up}{page_down}")
}

test "Tab balances the second reaction from its first letter on, and the first before that" {
  line = "H2 + O2 -> H2O; N2 + H2 -> NH3"
  for cursor in 0..=line.size {
    expect after_keys(line, right.repeat(cursor) + "\t")
      == if cursor >= "H2 + O2 -> H2O; ".size {
        "H2 + O2 -> H2O; N2 + 3H2 -> 2NH3"
      } else {
        "2H2 + O2 -> 2H2O; N2 + H2 -> NH3"
      }
  }
}

// The cursor is in a part's reaction from the part's first character to its last.
data Part { typed: Text, panel: Text, balanced: Text, cleared: Text }

const parts_of_a_line = [
  Part {
    typed: "Café (6O2 → O3), then “",
    panel: "Offer: 6O₂ → 4O₃",
    balanced: "Café (6O2 → 4O3), then “",
    cleared: "Café (O2 → O3), then “",
  },
  Part {
    typed: "2 N2 + H2 <=> NH3”; ",
    panel: "Offer: 2N₂ + 6H₂ ⇌ 4NH₃",
    balanced: "2 N2 + 6H2 <=> 4NH3”; ",
    cleared: "N2 + H2 <=> NH3”; ",
  },
  Part {
    typed: "2h2 + O2 -> H2O; ",
    panel: "“2h2” isn't a formula",
    balanced: "2h2 + O2 -> H2O; ",
    cleared: "2h2 + O2 -> H2O; ",
  },
  Part {
    typed: "S -> 2S8 at last",
    panel: "Offer: 16S → 2S₈",
    balanced: "16S -> 2S8 at last",
    cleared: "S -> S8 at last",
  },
]

test "wherever the cursor is, the panel, Tab and Shift-Tab are about the same reaction" {
  (key, above) = (each("\t", shift_tab), "2C -> C4\n")
  typed = parts_of_a_line.map(part => part.typed)
  var cursor = above.size
  for at, part in parts_of_a_line {
    changed = if key == shift_tab { part.cleared } else { part.balanced }
    expected = above + typed[..at].join("") + changed + typed[at + 1..].join("")
    for _ in part.typed.chars {
      var screen = Screen.new(above + typed.join(""))
      for _ in 0..cursor { _ = screen.app.notes.handle(:key(:right, :plain), 80, 24) }
      expect screen.press("").text().contains(part.panel)
      _ = screen.press(key)
      expect screen.app.notes.text() == expected
      cursor += 1
    }
  }
}

test "the help names F2 and F3, and the list of keys still fits on the last row" {
  var screen = Screen.new("")
  expect last_row(screen.press("")).starts_with("tab balance")
  help_text = screen.press(f1).text()
  expect help_text.contains("F2  F3           Complete it in acid, in base")
    and help_text.contains("Save, quit")
}

test "the help names F4, which does nothing while that's open" {
  var screen = Screen.new("4H2 + 2O2 -> 4H2O")
  help_text = screen.press(f1 + f4).text()
  expect help_text.contains("F4               Replace its multipliers with the smallest balance")
  expect screen.app.is_saved()
}

// What Tab and Shift-Tab write, and which reaction they act on.
import system { FakeDisk }
import ./keys { down, end, right, save, shift_tab, undo }
import ./screens { Screen, after_keys, last_row }

with Fs, Disk, FileInfo, FileControl = FakeDisk.new()

// The cursor is in a part's reaction from the part's first character to its last.
data Part { typed: Text, panel: Text, balanced: Text, cleared: Text }

const parts_of_a_line = [
  Part {
    typed: "Café (6O2 → O3), then “",
    panel: "Offer: 6O₂ → 4O₃",
    balanced: "Café (6O2 → 4O3), then “",
    cleared: "Café (O2 → O3), then “",
  },
  Part {
    typed: "2 N2 + H2 <=> NH3”; ",
    panel: "Offer: 2N₂ + 6H₂ ⇌ 4NH₃",
    balanced: "2 N2 + 6H2 <=> 4NH3”; ",
    cleared: "N2 + H2 <=> NH3”; ",
  },
  Part {
    typed: "2h2 + O2 -> H2O; ",
    panel: "“2h2” isn't a formula",
    balanced: "2h2 + O2 -> H2O; ",
    cleared: "2h2 + O2 -> H2O; ",
  },
  Part {
    typed: "S -> 2S8 at last",
    panel: "Offer: 16S → 2S₈",
    balanced: "16S -> 2S8 at last",
    cleared: "S -> S8 at last",
  },
]

test "the first example in README.md runs as it's shown" {
  var screen = Screen.new("")
  rows = screen.press("CH4 + O2 -> CO2 + H2O").text().lines()
  expect rows[1] == "CH₄ + O₂ → CO₂ + H₂O                                  │ › try 1 2 → 1 2"
  expect rows[18..22] == [
    " Offer: CH₄ + 2O₂ → CO₂ + 2H₂O",
    "             C   H≠   O≠",
    " left        1    4    2",
    " right       1    2    3",
  ]
  expect screen.press("\t").text().lines()[1]
    == "CH₄ + 2O₂ → CO₂ + 2H₂O                                │ ✓ balanced"
  _ = screen.press(save)
  expect Fs.files["notes.txt"] == "CH4 + 2O2 -> CO2 + 2H2O"
}

test "Tab accepts the offer at the cursor, and one undo takes it back" {
  before = "H2 + O2 -> H2O\r\nO2 -> O3; N2 + 6H2 <=> NH3.\r\n"
  var screen = Screen.new(before)
  _ = screen.press("{down}{end}\t!")
  expect screen.app.notes.text() == "H2 + O2 -> H2O\r\nO2 -> O3; 2N2 + 6H2 <=> 4NH3.!\r\n"
  _ = screen.press("{undo}{undo}")
  expect screen.app.notes.text() == before
}

test "Shift-Tab frees the multipliers, so that Tab finds the smallest" {
  var screen = Screen.new("4H2 + O2 -> 3H2O")
  expect screen.press("{shift_tab}\t").text().contains("✓ balanced")
  expect screen.app.notes.text() == "2H2 + O2 -> 2H2O"
}

test "with no multipliers to clear, Shift-Tab changes nothing and says so" {
  var screen = Screen.new("H2 + O2 -> H2O")
  expect last_row(screen.press(shift_tab)) == "It has no multipliers."
  expect screen.app.notes.text() == "H2 + O2 -> H2O"
}

test "without an offer, Tab changes nothing and says why" {
  (line, why) = each(
    ("C + O2 -> CO + CO2", "no single balance"),
    ("3H2 + O2 -> H2O", "no single balance"),
    ("h2 + O2 -> H2O", "no reaction here"),
    ("C + O2 -> CO2", "balanced already"),
  )
  var screen = Screen.new(line)
  expect screen.press("\t").text().contains(why) and screen.app.notes.text() == line
}

test "Tab balances the second reaction from its first letter on, and the first before that" {
  line = "H2 + O2 -> H2O; N2 + H2 -> NH3"
  for cursor in 0..=line.size {
    expect after_keys(line, right.repeat(cursor) + "\t")
      == if cursor >= "H2 + O2 -> H2O; ".size {
        "H2 + O2 -> H2O; N2 + 3H2 -> 2NH3"
      } else {
        "2H2 + O2 -> 2H2O; N2 + H2 -> NH3"
      }
  }
}

test "wherever the cursor is, the panel, Tab and Shift-Tab are about the same reaction" {
  (key, above) = (each("\t", shift_tab), "2C -> C4\n")
  typed = parts_of_a_line.map(part => part.typed)
  var cursor = above.size
  for at, part in parts_of_a_line {
    changed = if key == shift_tab { part.cleared } else { part.balanced }
    expected = above + typed[..at].join("") + changed + typed[at + 1..].join("")
    for _ in part.typed.chars {
      var screen = Screen.new(above + typed.join(""))
      for _ in 0..cursor { _ = screen.app.notes.handle(:key(:right, :plain), 80, 24) }
      expect screen.press("").text().contains(part.panel)
      _ = screen.press(key)
      expect screen.app.notes.text() == expected
      cursor += 1
    }
  }
}

fn tokens_of(line: Str) -> Text {
  split(line)
    .map(token => match token.kind {
      :word | :plus => "{token.span.text(line)}"
      :arrow(symbol) => "{symbol}"
    })
    .join("|")
}

fn trimmed(word: Str) -> Text {
  whole = Span { start: 0, end: word.size }
  without_marks(word, whole).text(word)
}

test "a plus between terms is told from a charge, with or without spaces" {
  expect tokens_of(each("H2 + O2 -> H2O", "H2+O2->H2O", "H2 +O2 --> H2O")) == "H2|+|O2|→|H2O"
  expect tokens_of(each("Na+ + Cl- <=> NaCl", "Na++Cl- ⇌ NaCl")) == "Na+|+|Cl-|⇌|NaCl"
  expect tokens_of("H+(aq)+(CH3)2O") == "H+(aq)|+|(CH3)2O"
}

test "a number and a state stay with their word, but a label doesn't" {
  expect tokens_of("2 NaCl (aq) + 1/2 O2") == "2 NaCl (aq)|+|1/2 O2"
  expect tokens_of("1. H2") == "1.|H2" and tokens_of("(1) H2") == "(1)|H2"
  expect tokens_of("step 1 2H2") == "step|1|2H2"
}

test "punctuation comes off a word, but its own brackets stay" {
  expect trimmed(each("“H2O”,", "(H2O", "H2O).", "**H2O**")) == "H2O"
  expect trimmed("((NH4)2SO4") == "(NH4)2SO4" and trimmed("Cl-(aq)).") == "Cl-(aq)"
  expect trimmed("\"'") == ""
}

test "the tokens hold all of a line but its spaces" (line: Text) {
  typed = split(line).map(token => "{token.span.text(line)}").join("")
  expect typed.bytes.filter(c => not c.is_space()) == line.bytes.filter(c => not c.is_space())
}

data Arrow { length: u8, is_double: Bool, points_left: Bool, points_right: Bool, is_spaced: Bool }

test "an arrow of any length is one token, and is shown by its heads" (arrow: Arrow) {
  shaft = (if arrow.is_double { "=" } else { "-" }).repeat(Int(arrow.length) + 2)
  (typed, shown) = match (arrow.points_left, arrow.points_right) {
    (true, true) => ("<{shaft}>", if arrow.is_double { "⇌" } else { "↔" })
    (true, false) => ("<{shaft}", "←")
    (false, true) => ("{shaft}>", "→")
    (false, false) => return
  }

  gap = if arrow.is_spaced { " " } else { "" }
  expect tokens_of("O2{gap}{typed}{gap}O3") == "O2|{shown}|O3"
}

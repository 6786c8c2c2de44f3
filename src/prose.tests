fn found_in(line: Str) -> Text {
  found = mentions(line, Span { start: 0, end: line.size })
  found.map(mention => "{mention.span().text(line)}").join(" ")
}

test "formulas are found among words and punctuation" {
  expect found_in("Add 2NaOH to the CuSO4.5H2O.") == "NaOH CuSO4.5H2O"
  expect found_in("In CO2-rich air (with H2O), Fe rusts; CO doesn't.") == "CO2 H2O Fe CO"
  expect found_in("“H2/O2” cells, [H+] and sodium (Na+), or SO4^2-?") == "H2 O2 H+ Na+ SO4^2-"
}

test "words that could be spelled with elements are left alone" {
  expect found_in("I think He is In. As No one At BBC can SHOW, UV is OK (No).") == ""
  expect found_in("Press F1 for H1N1, C-14, pH7, Fe(III), Bé2 and 300K") == ""
}

test "whatever is found is a formula as it stands" (line: Text) {
  for mention in mentions(line, Span { start: 0, end: line.size }) {
    expect formula.parse(mention.span().text(line)) == mention.formula
  }
}

import ./spacing

// Lists the places where a word is taken for a formula, if it follows `NaCl and KCl at`.
fn places_for(text: Str) -> Text {
  line = "NaCl and KCl at {text}"
  word = Span { start: line.size - text.size, end: line.size }
  named = spacing.named_elements(line, words.split(line))
  places = [
    ("sentence", parse_if_certain(text) is not none),
    ("plus", is_possible(line, word)),
    ("dot", is_formula_beside_dot(line, word, is_term: false, named: named)),
    ("reaction", is_formula_beside_reaction(text, named)),
    ("sum", is_formula_in_sum(line, word)),
    ("words", is_formula_among_words(line, word, named)),
    ("slash", is_formula_before_reactants(line, word, named)),
    ("else", is_likely(line, word)),
  ]
  places.filter(((_, is_formula)) => is_formula).map(((place, _)) => place).join(" ")
}

test places_for {
  "H2O"   => "sentence plus dot reaction sum words slash else"
  "CuS04" => "plus dot reaction sum words slash else"
  "HI"    => "plus dot reaction sum words slash else"
  "h2o"   => "plus dot sum words slash else"
  "K"     => "plus dot reaction sum words slash"
  "B"     => "plus dot sum words"
  "In"    => "plus sum"
  "4 K"   => "plus dot reaction sum"
  "40 K"  => "plus"
  "NaCL"  => "dot"
  "Ca++"  => "reaction"
  "salt"  => ""
}

import unicode
import ./elements
import ./helpers { reaction_in, scraps_from }

// Gives the text of each reaction, or the problem with it.
fn found_in(line: Str) -> Text {
  readings = find_all(line).map(passage => match passage.reading {
    :reaction(_) => "{passage.span.text(line)}"
    :unreadable(e) => "{e.problem.name} {e.span.text(line)}"
  })

  readings.join(" | ")
}

test "a reaction is found inside a sentence" {
  line = each(
    "C + O2 -> CO2",
    "\u{feff}C + O2 -> CO2",
    "1. C + O2 -> CO2 gives off heat",
    "Coal burns (C + O2 -> CO2).",
    "(I) **C + O2 -> CO2** (Pt) at 500 K",
    "To make CO2: C + O2 -> CO2, H2O aside",
  )
  expect found_in(line) == "C + O2 -> CO2"
}

test "any kind of space parts words, but only a plain one may be inside a term" {
  space = each("\u{a0}", "\u{2009}", " \u{a0} ")
  reaction = "2H2 + O2 -> 2H2O".replace(" ", space)
  expect found_in("Burn it:{space}{reaction}{space}") == reaction
  expect found_in("2{space}H2 + O2 -> H2O") == "not_a_formula 2{space}H2"
}

test "a line may have several reactions" {
  expect found_in("O2 -> O3; N2 + H2 <=> NH3 and S -> S8") == "O2 -> O3 | N2 + H2 <=> NH3 | S -> S8"
}

test "an arrow between ordinary words is no reaction" {
  expect found_in(each("reactants -> products", "yes -> No", "->", "x <- 3", "H2 + O2", "")) == ""
}

test "an arrow between labels or numbers is no reaction" {
  expect found_in(each("B01 -> B02", "x² -> y²", "V^2 -> e^2", "0 K -> cold", "...No -> yes")) == ""
}

test "electrons with a raised sign are enough for a mark, as plain ones are" {
  electrons = each("e-", "2e⁻")
  expect found_in("hole + {electrons} -> light") == "not_a_formula hole"
}

test "a term that can't be read is pointed out" {
  expect found_in("ch4 + O2 -> CO2 + H2O") == "not_a_formula ch4"
  expect found_in("Ca(OH2 -> CaO + H2O") == "not_a_formula Ca(OH2"
  expect found_in("C + O2 -> C02") == "not_a_formula C02"
  expect found_in("C + O2 -> CO2, + CO") == "not_a_formula CO2,"
  expect found_in("H2 + O2 ->") == "missing_formula ->"
  expect found_in("H2 + + O2 -> H2O") == "missing_formula +"
  expect found_in("heat -> H2O") == "missing_formula ->"
  expect found_in("H2O -> heat") == "missing_formula heat"
}

test "a term isn't dropped for want of a plus" {
  expect found_in("CH4 O2 -> CO2 + H2O") == "missing_plus CH4"
  expect found_in("CH4 + O2 -> CO2 2H2O.") == "missing_plus 2H2O"
  expect found_in("Burning:2 H2 + O2 -> H2O") == "missing_plus Burning:2"
  expect found_in("C + hot O2 -> CO2") == "missing_plus hot"
  expect found_in("H2O2 -> H2O vapour + O2") == "missing_plus vapour"
}

test "a term that words keep from its reaction is pointed out" {
  expect found_in("C + O2 -> CO2, the main product, + CO") == "severed_term CO"
  expect found_in("Zn + H2SO4 -> ZnSO4 (aq, 1 M)+ H2").starts_with("severed_term")
  expect found_in("So “H2O + conc. H2SO4 -> H3O+ + HSO4-”") == "severed_term H2O"
  expect found_in("Zn + warm, dilute HCl -> ZnCl2 + H2") == "severed_term Zn"
}

test "a sum that words cut off is pointed out by its first formula, even if its plus is tight" {
  expect found_in("Zn + H2O + dil. HCl -> ZnCl2 + H2") == "severed_term Zn"
  expect found_in("C + O2 -> CO2 as a gas +2CO") == "severed_term 2CO"
}

test "a sum in the prose beside a reaction isn't a part of it" {
  before = each(
    "Zn + acid: ",
    "Zn + acid - ",
    "Zn + acid • ",
    "Try Zn + acid. ",
    "Zn + acid fizzes, as in ",
    "Any metal + acid goes like ",
    "Mg + HCl is faster than ",
    "O2 -> O3 is slower than ",
  )
  after =
    each("", " as Na + K do", ", and air + H2 burns", "; air + Cu doesn't", " too (air + H2 burns)")
  expect found_in("{before}Zn + HCl -> ZnCl2 + H2{after}").ends_with("Zn + HCl -> ZnCl2 + H2")
  expect found_in("Zn + acid works (Zn + HCl -> ZnCl2 + H2) or air + Cu")
    == "Zn + HCl -> ZnCl2 + H2"
}

test "a term that has words on both sides of its plus is pointed out" {
  after = each(
    ", a gas, + some CO",
    " (with soot + ash) + some (from C) CO gas.",
    " (main product) + heat + a trace of CO",
    " releasing heat + some CO",
    " (main product) + light CO",
    " at 900C + some CO",
    " at 900 C + CO",
    " (main product) +2 mol CO",
  )
  expect found_in("C + O2 -> CO2{after}") == "severed_term CO"
  before = each("Zn (from ZnO) granules + dil.", "Add Zn, in lumps + hot, conc.", "(Zn dust + dil.")
  expect found_in("{before} HCl -> ZnCl2 + H2") == "severed_term Zn"
}

test "a plus between words doesn't reach past punctuation, or to a word that's no formula" {
  before = each("", "In general metal + acid goes like ", "Mg: metal + acid goes like ")
  after = each(
    " (a salt + gas) as with MgCl2",
    " is salt + gas (H2SO4 works too)",
    " is salt + gas; MgCl2 is a salt",
    " is salt + gas, like MgCl2",
    " is salt + gas as I said",
    " is salt + gas at 300K",
    " gives gas + heat (a lot) from Zn",
    " needs heat + CuSO4.",
    " as with Mg + dil. HCl",
  )
  expect found_in("{before}Zn + HCl -> ZnCl2 + H2{after}") == "Zn + HCl -> ZnCl2 + H2"
}

test "a number's sign adds no formula" {
  after =
    each("∆H = +178 kJ per mol of", "and takes + 178 kJ for", "keeps the +2 of", "and is +ve for")
  expect found_in("CaCO3 -> CaO + CO2 {after} CaCO3") == "CaCO3 -> CaO + CO2"
}

test "a measurement with a plus isn't a term that was cut off" {
  after =
    each(" E° = +0.34 V", " has a potential of +1 V.", " is + 0.34 V or so", " at about +25 C")
  expect found_in("Cu2+ + 2e- -> Cu then{after}") == "Cu2+ + 2e- -> Cu"
}

test "a condition is pointed out, but two dashes in a sentence are punctuation" {
  expect found_in("SO3 --conc. H2SO4--> H2S2O7") == "condition conc. H2SO4"
  expect found_in(each("CaCO3 -- 900 C --> CaO + CO2", "CaCO3 at 900 C -> CaO + CO2"))
    == "condition 900 C"
  before = each("Decomposing H2O2 -- ", "Catalase -- ", "With MnO2 -- slowly: ", "At 25 C, ")
  reaction = "2H2O2 {each("->", "-->")} 2H2O + O2"
  expect found_in(before + reaction) == reaction
  expect found_in("Burn CH4 -- O2 -> CO2") == "O2 -> CO2"
}

test "a measurement is a condition after a formula in brackets or at a dash, and in a range" {
  before = each(
    "Limestone (CaCO3) heated to ",
    "CaCO3 (with MgCO3) heated to ",
    "CaCO3—heated to ",
    "CaCO3 ",
    "CaCO3 below -",
    "Heat it at 800-",
  )
  expect found_in("{before}900 C -> CaO + CO2") == "condition 900 C"
}

test "two dashes only begin a condition after a formula" {
  before = each("In short--", "Part B--", "At 900 C--")
  expect found_in("{before}burning: CH4+O2->CO2") == "CH4+O2->CO2"
  expect found_in("N2 + H2 <--Fe; 450 C--> NH3").ends_with("| condition Fe; 450 C")
}

test "a term with a slip in it isn't dropped for want of a plus" {
  slip = each("H₂O", "H2O(L)", "C02", "Ca++")
  expect found_in(each("CH4 + O2 -> CO2 {slip}", "{slip} O2 -> O3")) == "missing_plus {slip}"
  expect found_in("C + O2 -> CO2 {each("p23", "Q1", "(Na+ ions)")}") == "C + O2 -> CO2"
}

test "a multiplier has to be a whole number above zero" {
  term = each("1/2 O2", "1/2O2", "0.5 O2", ".5 O2", "½O2", "½ O2", "0 O2", "1,000 O2")
  expect found_in("{term} + H2 -> H2O") == "not_a_multiplier {term}"
  expect found_in("H2 + {term} -> H2O") == "not_a_multiplier {term}"
  expect found_in("(1/2) O2 + H2 -> H2O") == "not_a_formula (1/2) O2"
}

test "a label that ends in a number isn't a multiplier" {
  label = each("Q2", "Fig.2", "#2", "3-1", "(2)", "2.", "Step 1", "12/3", "1,2", "¹", "×")
  expect found_in("{label} 2H2 + O2 -> 2H2O") == "2H2 + O2 -> 2H2O"
}

test "each term knows its side and its multiplier" {
  reaction = reaction_in("2 H2 + O2 + heat -> 1H2O (l) <=> H+ + OH-")
  expect reaction.terms.map(term => term.side) == [0, 0, 1, 2, 2]
  expect reaction.terms.map(term => term.fixed?.to_int()) == [2, none, 1, none, none]
  expect reaction.terms[0].prefix == Span { start: 0, end: 2 } and reaction.arrows == ['→', '⇌']
}

test "a multiplier after an opening mark belongs to its formula" {
  expect reaction_in(each("“", "(", "\{", "**", "\u{feff}") + "4 H2 + O2 -> H2O").terms[0].fixed
      ?.to_int()
    == 4
}

test "no line makes the reader panic" (choices: List<u8>) {
  parts = ["H2", "O", " ", " ", "+", "->", "2", "(", ")", ".", "-", "(g)", "“", "é", "⇌", "heat"]
  joints = ["·", " · ", " . ", "*", "x", "½", "H2O", " 2+", " − ", "e-"]
  doubts = ["S", "In", "25 C", "(II)", " • ", "×", "\u{a0}", " -2", "* ", " *", "=", " -> "]
  asides = [" / ", "–", "—", "--", " at ", "4 K", " some ", " + ", ",", "₂", "⁻", "^"]
  all_parts = parts[..] + joints[..] + doubts[..] + asides[..]
  line = scraps_from(all_parts, choices)
  for passage in find_all(line) { expect not passage.span.text(line).is_empty() }
}

type Spacing = tight | spaced
data Typed { number: u8, gap: Spacing, formula: u8, joint: u8 }

test "a term's prefix is just its multiplier, and no term is lost" (first: Typed, rest: [Typed]) {
  formulas = ["H2", "(NH4)2SO4", "Fe3+", "SO4^2-(aq)", "e-", "CuSO4.5H2O", "[CuCl4]2-", "NaCl (s)"]
  var line = "So “", expected = List<(Text, Text)>()
  for at, typed in [first][..] + rest {
    if at > 0 { line.add([" + ", "+", " -> ", " <=>"][typed.joint % 4]) }
    prefix = if typed.number == 0 { "" } else { "{typed.number}" + ["", " "][Int(typed.gap)] }
    expected.push((prefix, formulas[typed.formula % 8]))
    line.add(prefix + formulas[typed.formula % 8])
  }

  line.add(" -> C”, she said.")
  expected.push(("", "C"))
  found = reaction_in(line).terms.map(term => {
    ("{term.prefix.text(line)}", term.formula.pieces.map(piece => piece.text).join(""))
  })

  expect found == expected
}

test "a dot between two compounds joins them, wherever the reaction is" {
  line = each(
    "KF · 2H2O -> KF + H2O",
    "NH3 + HI -> NH3 · HI",
    "Na2CO3 · NaHCO3· 2 H2O (s) -> 3CaO ·Al2O3 ·6 H2O+H2O",
    "H2O -> H2O ·5HCl · NH3 · HCl.2 H2O",
    "H2 + In · H2O -> NH3 * C + H2",
  )
  expect found_in(each("{line}", "Heat “{line}”.", "Step 1 · {line} · Step 2")) == line
}

test "a dot beside an ordinary word is punctuation" {
  word = each("Haber", "heat", "In", "I", "OK", "25 C", "Q1", "Step2", "H1N1", "next", "(I)", "2.")
  dot = each("·", "•", "⋅", "*", ".")
  expect found_in("{word} {dot} 2H2O -> H2 + O2 {dot} {word}") == "2H2O -> H2 + O2"
}

test "a dot beside punctuation joins nothing, and nor does a sentence's full stop or emphasis" {
  before = each("CuSO4. ", "*Dry CuSO4* ", "CuSO4, · ", "CuSO4... ", "Fig.5 ", "· ", "* ")
  after = each(". H2O", " *H2O*", ", · H2O", " · “H2O”", " ... H2O", " · (H2O is lost)", " ·")
  expect found_in("{before}H2O -> H2 + O2{after}") == "H2O -> H2 + O2"
}

test "a hydrate that can't be read spoils its reaction" {
  term = each(
    "Fe2O3 · x H2O",
    "NH3 · xHCl · 2H2O",
    "CaSO4·0.5 H2O",
    "CaSO4 . ½ H2O",
    "CuSO4 · 05H2O",
    "CuS04 · 5H2O",
    "Fe(III) · 6H2O",
    "S(I) · 2H",
    "CuSO4 * 5h2o",
    "CuSO4 · 5H₂O",
    "CuSO4 (s) · 5H2O",
    "BF3 . NH3",
    "BF3.2 NH3",
  )
  line = each("{term} -> H2O", "C + {term} -> H2O", "H2O -> {term} + C", "H2O -> {term}, say.")
  expect found_in(line) == "not_a_formula {term}"
}

test "a full stop before anything but water may stand between sentences" {
  expect found_in("Dry the CuSO4 . C + O2 -> CO2 . CO2 is a gas") == "C + O2 -> CO2"
  expect found_in("C + O2 -> CO2 . H2O2 -> H2O + O2") == "C + O2 -> CO2 | H2O2 -> H2O + O2"
}

test "a hydrate in a sentence isn't a part of the reaction beside it" {
  expect found_in("From CuSO4 · 5H2O: H2O -> H2 + O2 (CuSO4 · 5H2O is blue)") == "H2O -> H2 + O2"
  expect found_in("C + O2 -> CO2 Fe2O3 · xH2O") == "missing_plus Fe2O3"
}

test "a charge after a space spoils its reaction" {
  line = each(
    "Fe 2+ -> Fe 3+ + e-",
    "In 2+ + 2e- -> In",
    "Cu + Fe 2+->Cu2+ + Fe",
    "Fe -> Fe (aq) 2+ +2e-",
    "(Fe -> Fe 2+), then",
    "Fe -> Fe 2+—an oxidation",
  )
  expect found_in(line) == "loose_charge 2+"
  expect found_in("H2SO4 -> H+ + SO4 ^2-") == "loose_charge ^2-"
}

test "a range, a long number or a sign in a sentence isn't a charge after a space" {
  before = each("", "Day 2- ", "For Fe 2+: ")
  after = each(" 2-3 hours", " 2-fold", " -394 kJ", ", 2+ times", " for 2+ hours", " - 2+ hours")
  expect found_in("{before}C + O2 -> CO2{after}") == "C + O2 -> CO2"
}

test "a reaction is pointed out even if every term is a hydrate that can't be read" {
  term = each("Fe2O3·xH2O", "Fe2O3· xH2O", "CaSO4*0.5H2O")
  expect found_in("{term} -> {term}") == "not_a_formula {term}"
  expect found_in("CO2.txt -> CO2.csv") == ""
}

test "electrons that are taken away spoil their reaction" {
  line = each("In - e- -> In+", "2I- - e- -> I2", "So (Na+ -> Na (s) - e-).", "K - e- -> K+ -> K")
  expect found_in(line) == "subtracted_electrons - e-"
  expect found_in("Zn2+ -> Zn -2e-") == "subtracted_electrons -2e-"
  expect found_in("2e- + Cu2+ -> Cu – 2e- each") == "subtracted_electrons – 2e-"
  expect found_in("KF -> H2O * KF−e- + H2O") == "subtracted_electrons −e-"
  expect found_in("Fe 2+ - e- -> Fe3+") == "loose_charge 2+"
}

test "a dash is punctuation unless it's between a formula and electrons" {
  before = each("Reduction - ", "At the Cu, - ", "- ")
  after =
    each(" - e.g. in a cell", " - electrons go", " - Cu is made", " – each time", " - me too", " -")
  expect found_in("{before}2e- + Cu2+ -> Cu{after}") == "2e- + Cu2+ -> Cu"
  expect found_in("Zn -> Zn2+ + 2e- - Zn is oxidized") == "Zn -> Zn2+ + 2e-"
}

test "a term with a space in it isn't dropped for want of a plus" {
  expect found_in("CH4 + O2 -> CO2 2 H2O.") == "missing_plus 2 H2O"
  expect found_in("2 CH4 O2 -> CO2 + H2O") == "missing_plus 2 CH4"
  expect found_in("CuSO4 + H2O -> CuSO4 .5H2O") == "missing_plus .5H2O"
  expect found_in("C + O2 -> CO2 {each("500 K", "(2 H2O are lost)", "...H2O")}") == "C + O2 -> CO2"
}

test "any element beyond a dot is counted, if its side needs it" {
  for symbol in elements.symbols {
    if ["H", "O"].has(symbol) { continue }
    for dot in [" · ", "· ", " * "] {
      for line in [
        "{symbol}{dot}2H2O -> {symbol} + 2H2O",
        "2 {symbol}{dot}2H2O -> 2{symbol} + 4H2O",
        "{symbol} + 2H2O -> 2H2O{dot}{symbol}",
        "{symbol}{dot}H2O -> H2O{dot}{symbol}2",
      ] {
        expect found_in("Heat {line} in air") == line
      }
    }
  }
}

test "a word beyond a dot that may be a label or a compound is pointed out" {
  expect found_in("Part B · 2H2 + O2 -> 2H2O") == "doubtful_word B"
  expect found_in("Part C · CH4 + O2 -> CO2 + H2O") == "doubtful_word C"
  expect found_in("4Fe + 3O2 -> 2Fe2O3 · S.") == "doubtful_word S"
  expect found_in("I · 2H2O + I -> I2 + 2H2O") == "doubtful_word I"
  expect found_in("In + O2 -> In2O3 · In air") == "doubtful_word In"
  expect found_in("O · 2H2O -> H2O2 + H2") == "doubtful_word O"
}

test "a measurement beyond a dot is prose, even if its unit is an element of the reaction" {
  expect found_in("298 K · K + CO2 -> K2O + C · {each("900 C", "1.5 V")}") == "K + CO2 -> K2O + C"
}

test "a term that looks like a word isn't dropped for want of a plus" {
  expect found_in("C O2 -> CO2") == "missing_plus C"
  expect found_in("HI NaOH -> NaI + H2O") == "missing_plus HI"
  expect found_in("2Na + 2H2O -> 2NaOH 2 H.") == "missing_plus 2 H"
  expect found_in("In2O3 -> O2 In") == "missing_plus In"
  expect found_in("{each("In", "Route B", "At 900 C")} C + O2 -> CO2 {each("I think", "900 C")}")
    == "C + O2 -> CO2"
}

test "a term after an opening mark isn't dropped for want of a plus" {
  expect found_in("So {each("(", "“", "**")}CH4 O2 -> CO2 + H2O") == "missing_plus CH4"
}

test "an unknown sign between two compounds spoils their reaction" {
  term = each(
    "CuSO4 × 5H2O",
    "CuSO4× 5H2O",
    "CuSO4 ×5H2O",
    "CuSO4 x 5H2O",
    "CuSO4 ●● 5 H2O",
    "CuSO4 \u{a0}· 5H2O",
    "CH2 = CH2",
    "HC ≡ CH",
    "CH4 & O2",
    "H2 ＋ O2",
  )
  line = each("{term} -> H2O", "C + {term} -> H2O", "H2O -> {term} + C", "H2O -> {term}, say.")
  expect found_in(line) == "not_a_formula {term}"
}

test "a separator, or a sign beside an ordinary word, doesn't spoil a reaction" {
  before = each("★ ", "> ", "Step 1 ⇒ ", "| CH4 | ", "CH4 — ")
  after = each(" ∆H = -394 kJ", " ✓", " @ 500 K", " x 2", " & heat", " # CO2 is a gas", " xenon")
  expect found_in("{before}C + O2 -> CO2{after}") == "C + O2 -> CO2"
}

test "whatever sign joins a hydrate, it's counted or pointed out, unless that's punctuation" {
  var punctuation = ""
  for code in 0x21..0x1_0000 {
    sign = Char.of(u32(code)) else continue
    if unicode.is_letter(sign) or sign is '0'..='9' { continue }
    line = "CuSO4 {sign} 5H2O -> CuSO4 + 5H2O"
    [found] = find_all(line) else panic("there isn't just one passage in {line}")
    if found.reading is :reaction(_) and found.span.start > 0 { punctuation.push_char(sign) }
  }

  expect punctuation == "!\"#'(),-/:;?[]_`\{|}«»‐‑‒–—―‘’‚“”„…∆−△\u{feff}"
}

test "a star with a space on one side is pointed out, if no other makes it emphasis" {
  term = each("CuSO4* 5H2O", "CuSO4 *5H2O", "BF3 *NH3")
  line = each("{term} -> H2O", "H2O -> {term}", "{term} -> {term}", "* *Note:* {term} -> H2O")
  expect found_in(line) == "not_a_formula {term}"
  expect found_in("**Dry CuSO4** 2H2O -> H2 + O2 *O2 is a gas*") == "2H2O -> H2 + O2"
}

test "a minus and one digit after a formula may be its charge" {
  charge = each("-2", "−2")
  expect found_in("H2SO4 -> H+ + SO4 {charge}{each("", ".", "(aq)", " in water")}")
    == "loose_charge {charge}"
  expect found_in("SO4 {charge} + Ba2+ -> BaSO4") == "loose_charge {charge}"
  expect found_in("C + O2 -> CO2 {each("-394", "-2 kJ", "-2kJ", "-2.7", "-5 °C", "−1 V")}")
    == "C + O2 -> CO2"
}

test "a slip beyond a dot is pointed out, even if it has no count" {
  expect found_in("NaCL · 2H2O -> NaCl + 2H2O") == "not_a_formula NaCL · 2H2O"
  expect found_in("20 MPa · N2 + 3H2 -> 2NH3 · PhD work") == "N2 + 3H2 -> 2NH3"
}

test "a dot between two arrows joins a chain's hydrate, but not two reactions" {
  dot = each("·", "•", "*")
  chain = each(
    "CuSO4 + H2O -> CuSO4 {dot} 5H2O -> CuO + SO3 + H2O",
    "H2SO4 + H2O -> H2SO4 {dot} 2 H2O -> SO3 + H2O",
    "BF3 + NH3 -> BF3 {dot} NH3 -> BN + HF",
  )
  expect found_in(chain) == chain
  expect found_in("C + O2 -> CO2 {dot} N2 + H2 -> NH3") == "doubtful_word N2"
  expect found_in("C + O2 -> CO2 {dot} 2H2O -> H2 + O2") == "doubtful_word 2H2O"
  expect found_in("H2 + O2 -> H2O {dot} H2O2 -> H2O + O2") == "doubtful_word H2O2"
}

test "a formula before a slash is a heading if the reaction has it too, or a multiplier follows" {
  heading = each("NH3", "Making NH3", "N2 + H2", "Uses of HNO3,", "Part B", "At 450C")
  expect found_in("{heading} / N2(g) + H2(g) -> NH3(g).") == "N2(g) + H2(g) -> NH3(g)"
  expect found_in("CH4 / 2H2 + O2 -> 2H2O") == "2H2 + O2 -> 2H2O"
  expect found_in("C / CO + O2 -> CO2") == "missing_plus C /"
  expect found_in("Na + Cl2 / 2Br2 -> NaBr") == "missing_plus Na + Cl2 /"
}

test "after a reaction, only a term beyond a slash is an alternative" {
  expect found_in("C + O2 -> CO / {each("CO2", "CO2.", "CO2 in air")}") == "missing_plus / CO2"
  expect found_in("H2O -> Xe / (NH4)2SO4.x H2O") == "missing_plus / (NH4)2SO4.x"
  expect found_in("C + O2 -> CO2 /{each("", " fast", " 2 marks", " 900C")}") == "C + O2 -> CO2"
}

// What the margin and the keys make of each spelling, and of the words around a reaction.
import system { FakeDisk }
import ./keys { end, f2, f3, f4, shift_tab }
import ./screens { Screen, after_keys, first_frame, margin_of }

with Fs, Disk, FileInfo, FileControl = FakeDisk.new()

// Whether the margin has a question mark, and none of the five keys changes the line.
fn is_unreadable(line: Str) -> Bool {
  margin_of(line).starts_with("? ")
    and ["\t", shift_tab, f2, f3, f4].all(key => after_keys(line, key) == line)
}

// Returns the panel's paragraphs, on a screen that's wide enough for each to take one row.
fn panel_of(line: Str) -> List<Text> {
  rows = first_frame(line, (120, 24)).text().lines()
  rule = rows.find_where(row => row.starts_with("─")) else panic("there's no panel")
  rows[rule + 1..23].map(row => "{row.trim()}").filter(row => not row.is_empty())
}

fn underlined_in(line: Str) -> Text {
  first_frame(line).runs()[1].filter(run => run.style.underline).map(run => run.text).join("")
}

test "a hydrate with spaces is balanced as one formula, and keeps its count" {
  (line, balanced) = each(
    ("CuSO4 · 5H2O -> CuSO4 + H2O", "CuSO4 · 5H2O -> CuSO4 + 5H2O"),
    ("HCl + Na2CO3 . 10 H2O -> NaCl + CO2 + H2O", "2HCl + Na2CO3 . 10 H2O -> 2NaCl + CO2 + 11H2O"),
    ("CuSO4·5 H2O -> CuSO4 + 10H2O", "2CuSO4·5 H2O -> 2CuSO4 + 10H2O"),
  )
  expect after_keys(line, "\t") == balanced
  expect margin_of(balanced)
    == if balanced.starts_with("2CuSO4") { "✓ balanced, not lowest" } else { "✓ balanced" }
  expect after_keys(balanced, shift_tab) == line.replace("+ 10H2O", "+ H2O")
}

test "a bullet or a dot operator joins a hydrate, as the middle dot does" {
  hydrate = "CuSO4{each(" • ", " ⋅ ", "•", "⋅", "• ", " ⋅")}5H2O"
  bullet = each("", "• ")
  expect margin_of("{bullet}{hydrate} -> CuSO4 + 5H2O") == "✓ balanced"
  expect after_keys("{bullet}{hydrate} -> CuSO4 + 5H2O", shift_tab)
    == "{bullet}{hydrate} -> CuSO4 + H2O"
  expect after_keys("{bullet}CuSO4 + H2O -> {hydrate}", "\t") == "{bullet}CuSO4 + 5H2O -> {hydrate}"
}

test "a lone element before a dot is counted, and its water isn't cleared" {
  expect margin_of("S · 2H2O -> S + 2H2O") == "✓ balanced"
  expect after_keys("S · 2H2O -> S + 2H2O", shift_tab) == "S · 2H2O -> S + H2O"
  labeled = "B · 2H2O -> 2H2 + O2"
  expect margin_of(labeled) == "? stray B" and is_unreadable(labeled)
}

test "a hydrate with spaces is shown with them, and its water is counted" {
  var screen = Screen.new("HCl + Na2CO3 . 10 H2O -> NaCl + CO2 + H2O")
  text = screen.press("\t").text()
  expect text.lines()[1].starts_with("2HCl + Na₂CO₃ · 10 H₂O → 2NaCl")
  rows = text.lines().map(row => row.words().list().join(" "))
  expect rows.has("H Cl Na C O") and rows.has("left 22 2 2 1 13") and rows.has("right 22 2 2 1 13")
}

test "what follows a dot at the end of a reaction is counted, or can't be read" {
  expect margin_of("4Fe + 3O2 -> 2Fe2O3 · H2O") == "✗ H unmatched"
  expect margin_of("BF3 + NH3 -> BF3 * NH3") == "✓ balanced"
  rust = "Fe + O2 + H2O -> Fe2O3 · {each("x", "n")}H2O"
  expect margin_of(rust).starts_with("? can't read Fe2O3 ·") and is_unreadable(rust)
}

test "a charge after a space is pointed out, and the panel shows how to write one" {
  (line, charge) = each(
    ("H2SO4 -> H+ + SO4 2-", "2-"),
    ("BaSO4 -> Ba2+ + SO4 2-(aq).", "2-"),
    ("Fe3+ + e- -> Fe 2+ is a reduction", "2+"),
    ("2Fe -> Fe 2+", "2+"),
  )
  expect margin_of(line) == "? can't read {charge}" and underlined_in(line) == charge
  expect is_unreadable(line)
  expect first_frame(line).text().contains("SO4^2-")
}

test "a charge after a space is pointed out, even if it's raised or in brackets" {
  charge = each("2–", "²⁻", "⁻", "(2-)", "^\{2-}", "–2")
  expect margin_of("H2SO4 -> H+ + SO4 {charge}") == "? can't read {charge}"
  expect is_unreadable("Fe3+ + e- -> Fe ²⁺")
}

test "a minus isn't a charge if it's a long dash, or if a unit that takes a sign follows" {
  expect margin_of("2H2 + O2 -> 2H2O 2– the usual way") == "? can't read 2–"
  expect margin_of("2H2 + O2 -> 2H2O 2— the usual way") == "✓ balanced"
  expect margin_of("Cu2+ + 2e- -> Cu -2 V") == "✓ balanced"
  expect margin_of("Cu2+ + 2e- -> Cu -2 K") == "? can't read -2"
}

test "electrons that are taken away are pointed out, and the panel says where to add them" {
  (line, taken) = each(
    ("Zn - 2e- -> Zn2+", "- 2e⁻"),
    ("Zn2+ -> Zn − 2e-", "− 2e⁻"),
    ("2Zn - 4 e- -> 2Zn2+", "- 4 e⁻"),
  )
  expect margin_of(line).starts_with("? can't read") and underlined_in(line) == taken
  expect is_unreadable(line)
  expect first_frame(line).text().contains("Add the electrons on the other side")
}

test "a word processor's dash before electrons is refused as a minus is" {
  line = each("Zn – 2e- -> Zn2+", "Zn — 2e- -> Zn2+", "2Cl- – 2e- -> Cl2")
  expect is_unreadable(line)
  expect first_frame(line).text().contains("Add the electrons on the other side")
}

test "a word processor's dash is punctuation after a word, or after the electrons" {
  expect margin_of(each("Cathode – 2e- + Cu2+ -> Cu", "Zn -> Zn2+ + 2e- – Zn is lost"))
    == "✓ balanced"
}

test "a reaction with a longer or a Unicode arrow gets its offer" {
  arrow = each("---->", "===>", "<--->", "<==", "⟵", "⟷", "⇋", "⇔", "—>")
  expect after_keys("N2 + H2 {arrow} NH3", "\t") == "N2 + 3H2 {arrow} 2NH3"
}

test "a long arrow that may have swallowed a minus is pointed out, with its formula" {
  (line, doubtful) = each(
    ("H+ + e- + MnO4--> Mn2+ + H2O", "MnO4-->"),
    ("Ag+ + Cl-->AgCl", "Cl-->"),
    ("2Cl--->Cl2 + 2e-", "Cl--->"),
    ("Cu2+ + Zn--> Cu + Zn2+", "Zn-->"),
  )
  expect margin_of(line) == "? can't read {doubtful}" and underlined_in(line) == doubtful
  expect is_unreadable(line)
  expect first_frame(line).text().contains("put a space before the arrow")
}

test "an arrow may touch its formula if it can't have swallowed a minus" {
  expect after_keys("H+ + e- + MnO4- --> Mn2+ + H2O", "\t") == "8H+ + 5e- + MnO4- --> Mn2+ + 4H2O"
  expect after_keys("H2+O2-->H2O", "\t") == "2H2+O2-->2H2O"
  line = each("Zn+Cu2+-->Zn2++Cu", "Cu2+ + Zn-> Cu + Zn2+", "Cu2+(aq) + Zn(s)-->Cu(s) + Zn2+(aq)")
  expect margin_of(line) == "✓ balanced"
}

test "a sentence's dashes, full stops and numbers aren't a part of its reaction" {
  expect after_keys("Haber - N2 + H2 -> NH3 - NH3 is then condensed", "\t")
    == "Haber - N2 + 3H2 -> 2NH3 - NH3 is then condensed"
  expect after_keys("Dry the CuSO4. 2H2O -> H2 + O2", "\t") == "Dry the CuSO4. 2H2O -> 2H2 + O2"
  expect margin_of(each("CaCO3 -> CaO + CO2 2-3 hours", "C + O2 -> CO2 . Then it cools"))
    == "✓ balanced"
}

test "each kind of stray word has its own advice" {
  (line, advice) = each(
    (
      "CH4 O2 -> CO2 + H2O",
      "Is “CH4” part of the reaction? Join it with +, or set it apart with punctuation.",
    ),
    (
      "Zn + dil. HCl -> ZnCl2 + H2",
      "Is “Zn” part of the reaction? Take out the words between, or part them with a semicolon.",
    ),
    (
      "Part B · 2H2 + O2 -> 2H2O",
      "Is “B” part of a formula? Join it with no spaces, or set it apart with a comma.",
    ),
  )
  expect panel_of(line) == [advice]
}

test "a plus that touches the term before it doesn't hide that term" {
  expect after_keys("H2(g)+ O2(g) -> H2O(l)", "\t") == "2H2(g)+ O2(g) -> 2H2O(l)"
  expect margin_of("CO(g)+ O2 + C -> CO2") == "∞ 2 independent ways"
  expect margin_of(each("Cl-+ Ag+ -> AgCl", "Ag+(aq)+ Cl-(aq) -> AgCl(s)")) == "✓ balanced"
  expect margin_of("Ca++ 2Cl- -> CaCl2") == "? stray Ca++"
  expect margin_of("C + O2 -> CO2 \u{a0}+ CO") == "∞ 2 independent ways"
}

test "words between two terms don't hide the one beyond them" {
  (line, term) = each(
    ("C + O2 -> CO2 (main product) + CO", "CO"),
    ("CaCO3 -> CaO as a solid + CO2", "CO2"),
    ("Zn + dil. HCl -> ZnCl2 + H2", "Zn"),
    ("Cu + hot, conc. H2SO4 -> CuSO4 + SO2 + H2O", "Cu"),
  )
  expect margin_of(line) == "? stray {term}" and is_unreadable(line)
}

test "words on both sides of a plus don't hide the term beyond them" {
  (line, term) = each(
    ("C + O2 -> CO2 (main product) + some CO", "CO"),
    ("CH4 + O2 -> CO2 + H2O (water vapour) + some CO", "CO"),
    ("Zn granules + dil. HCl -> ZnCl2 + H2", "Zn"),
    ("3C + 2O2 -> CO2 (main product) + about 2CO", "2CO"),
    ("CaCO3 (marble chips) + dil. HCl -> CaCl2 + H2O + CO2", "CaCO3"),
  )
  expect margin_of(line) == "? stray {term}" and is_unreadable(line)
}

test "a plus between words is prose if punctuation sets it apart, or it adds no formula" {
  expect margin_of("Zn granules + dil. HCl: Zn + HCl -> ZnCl2 + H2") == "› try 1 2 → 1 1"
  after = each(". Then acid + some NaOH gives a salt.", " gives water + heat")
  expect margin_of("H2 + O2 -> H2O{after}") == "› try 2 1 → 2"
}

test "a condition before an arrow isn't taken for the reactants" {
  line = each(
    "CaCO3 -- 900 C --> CaO + CO2",
    "CaCO3 at 900 C -> CaO + CO2",
    "2H2O2 -- MnO2 --> 2H2O + O2",
    "N2 + 3H2 --Fe, 450 C--> 2NH3",
    "C2H5OH --conc. H2SO4--> C2H4 + H2O",
  )
  expect margin_of(line) == "? conditions not read" and is_unreadable(line)
}

test "a condition isn't counted in place of the reactants, and no key changes its number" {
  line = each(
    "CaCO3 at 900C -> CaO + CO2",
    "Heat it at 900C -> CaO + CO2",
    "He(g) at 4 K -> He(l)",
    "H2O at 2 V -> H2 + O2",
    "CaCO3 heated to 900 C -> CaO + CO2",
    "CaCO3 above 1100 K -> CaO + CO2",
    "CaCO3 — 900 C —> CaO + CO2",
    "CaCO3 -- 900 C -> CaO + CO2",
    "C2H4 + H2 --Ni; 150 C--> C2H6",
    "C2H4 + H2 --cat: Ni--> C2H6",
    "KClO3 --cat. MnO2→ KCl + O2",
  )
  expect margin_of(line) == "? conditions not read" and is_unreadable(line)
}

test "a number and a letter such as K are a term where no condition would stand" {
  expect margin_of(each("Look at 4 K + O2 -> 2K2O", "CaCO3 -> CaO + CO2 at 900C")) == "✓ balanced"
  expect margin_of("Step 1 -- burning: CH4 + O2 --> CO2 + H2O") == "› try 1 2 → 1 2"
  expect after_keys("In H2O: 2V -> V2O5", f2) == "In H2O: 2V + 5H2O -> V2O5 + 10H+ + 10e-"
  expect after_keys("Na -> Na+ + e- and 2K -> 2K+ + 2e-", end + f4)
    == "Na -> Na+ + e- and K -> K+ + e-"
}

test "beside a reaction, a measurement needs two digits and a space" {
  expect margin_of("K + O2 -> K2O 40 K") == "› try 4 1 → 2"
  expect margin_of("K + O2 -> K2O 4 K") == "? stray 4 K"
  expect margin_of("Look at 40 K + 10O2 -> 20K2O") == "? conditions not read"
  expect margin_of("Look at 40K + 10O2 -> 20K2O") == "✓ balanced, not lowest"
}

test "a first multiplier that can't be read isn't taken for prose" {
  line =
    each("⅛ S8 + O2 -> SO2", "1 ½ O2 + Al -> Al2O3", "1 / 2 O2 + H2 -> H2O", "•2 H2 + O2 -> H2O")
  expect is_unreadable(line)
}

test "a slash sets a reaction apart from a heading, or from another reaction" {
  expect margin_of("Haber / N2 + H2 -> NH3") == "› try 1 3 → 2"
  (line, key) = each(("Haber / N2 + H2 -> NH3", "\t"), ("Haber / 2N2 + 6H2 -> 4NH3", f4))
  expect after_keys(line, key) == "Haber / N2 + 3H2 -> 2NH3"
  expect after_keys("Fe2+ -> Fe3+ / MnO4- -> Mn2+", end + f2)
    == "Fe2+ -> Fe3+ / MnO4- + 8H+ + 5e- -> Mn2+ + 4H2O"
}

test "a slash in a fraction or between alternatives makes a reaction unreadable" {
  expect is_unreadable(each("1 / 2 O2 + H2 -> H2O", "C + O2 -> CO / CO2"))
}

test "a formula that the reaction lacks may be an alternative before a slash, but not a colon" {
  slashed = "Uses of H2SO4 / Zn + HCl -> ZnCl2 + H2"
  expect margin_of(slashed) == "? stray H2SO4 /" and is_unreadable(slashed)
  expect margin_of("Uses of H2SO4: Zn + HCl -> ZnCl2 + H2") == "› try 1 2 → 1 1"
}

test "the panel says what's wrong with a missing formula, a decimal or a condition" {
  (line, margin, advice) = each(
    ("H2 + O2 ->", "? formula missing", "A formula is missing beside “->”."),
    (
      "H2 + 0.5 O2 -> H2O",
      "? whole numbers only",
      "The multiplier in “0.5 O2” has to be a whole number from 1 up, in digits alone.",
    ),
    (
      "CaCO3 at 900C -> CaO + CO2",
      "? conditions not read",
      "If “900C” is a condition, write it after the reaction, with a comma before it.",
    ),
  )
  expect margin_of(line) == margin and panel_of(line) == [advice]
}

test "a line with two problems is marked for just one of them" {
  (line, margin) = each(
    ("Part B · H2SO4 -> H+ + SO4 2-", "? can't read 2-"),
    ("CaCO3 at 900C -> CaO + CO2 · S", "? stray S"),
    ("CaCO3 at 900C -> CaO CO2", "? conditions not read"),
    ("Zn + dil. HCl -> ZnCl2 H2", "? stray H2"),
    ("Zn + dil. HCl -> ZnCl2 + h2", "? stray Zn"),
  )
  expect margin_of(line) == margin
}

test "a reaction is marked even if none of its terms can be read" {
  line = each(
    "Fe++ + Ce++++ -> Fe+++ + Ce+++",
    "CH2=CH2 + H-H -> CH3-CH3",
    "CH3-CH2-CH=CH2 -> CH3-CH=CH-CH3",
    "U-238 -> Th-234 + He-4",
    "1/2 N2 + 3/2 H2 -> 1/2 N2H6",
    "CH₄ + O₂ → CO₂ + H₂O",
    "Fe²⁺ → Fe³⁺ + e⁻",
  )
  expect is_unreadable(line)
}

test "for real subscripts and superscripts, the panel says to type plain digits and signs" {
  line = each(
    "CH₄ + O₂ → CO₂ + H₂O",
    "Fe²⁺ → Fe³⁺ + e⁻",
    "CH4 + O2 → CO2 + H₂O",
    "½ O₂ + H₂ → H₂O",
    "CH₄ O2 → CO2 + H2O",
  )
  expect first_frame(line).text().contains("type plain digits and signs")
}

test "the advice on subscripts is given once, after any other" {
  advice = "For subscripts and superscripts, type plain digits and signs, as in SO4^2-."
  expect panel_of("CH₄ + O₂ → CO₂ + H₂O") == [advice]
  expect panel_of("½ O₂ + H₂ → H₂O")
    == ["The multiplier in “½ O₂” has to be a whole number from 1 up, in digits alone.", advice]
}

test "an arrow between words, labels or numbers has an empty margin" {
  line = each(
    "acid + base -> salt + water",
    "yes -> No",
    "v1.2 -> v1.3",
    "Q1 -> Q2",
    "A-level -> B-grade",
    "1/2 -> 3/4",
  )
  expect first_frame(line).text().lines()[1].trim_end().ends_with("│")
}

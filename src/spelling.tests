// Draws a reaction, and types it into a sentence with its spaces in many places. What was drawn
// says what has to be read, so these tests catch any reader that leaves a part out in silence.
import unicode
import ./elements
import ./formula
import ./helpers { pick, scraps_from }
import ./likeness
import ./passage { Passage }
import ./rewrite

type Gap = tight | space | wide
type Dot = raised(shape: u8, before: Gap, after: Gap) | star(Gap) | full_stop(Gap)

// A compound that a dot joins to the one before it.
data Adduct { dot: Dot, count: u8, gap: Gap, compound: u8 }
type Adducts = List<Adduct> where it.size <= 2

data Term { multiplier: u8, gap: Gap, compound: u8, adducts: Adducts, state: u8 }
type Side = List<Term> where 1 <= it.size <= 3
data Drawn { left: Side, right: Side, sentence: u8 }

const compounds = ["H2O", "CuSO4", "NH3", "Al2(SO4)3", "(NH4)2SO4", "[Cu(NH3)4]SO4", "HCl", "KF"]
const raised_dots = ["·", "•", "⋅", "∙", "‧", "・", "･", "\u{387}"]

// The words before and after a reaction.
const sentences = [
  ("", ""),
  ("1. ", "."),
  ("So (", ") at 25 C"),
  ("* “", "”, she said"),
  ("• ", " • Next step"),
  ("Haber - ", " - NH3 is then condensed"),
  ("At 298 K · ", " · In air"),
  ("Dry the CuSO4. ", ". H2O is lost"),
]

fn Gap.text(self) -> Text { ["", " ", " \t"][Int(self)] }

fn Adduct.text(self) -> Text {
  dot = match @dot {
    :raised(shape, before, after) => before.text() + pick(raised_dots, shape) + after.text()
    :star(gap) => "{gap.text()}*{gap.text()}"
    :full_stop(gap) => "{gap.text()}.{gap.text()}"
  }

  count = pick(["", "5", "2", "10", "1", "24", "6", "7", "x", "n", "0.5", "1/2", "½"], @count)
  compound: Text = if @dot is :full_stop(_) { "H2O" } else { pick(compounds, @compound) }
  dot + if count.is_empty() { compound } else { count + @gap.text() + compound }
}

fn Term.prefix(self) -> Text {
  if @multiplier == 0 { "" } else { "{@multiplier}{@gap.text()}" }
}

fn Term.formula(self) -> Text {
  adducts = @adducts.map(adduct => adduct.text()).join("")
  pick(compounds, @compound) + adducts + pick(["", "(s)", " (aq)"], @state)
}

// Types each term as `spell` says, given its position in the reaction.
fn Drawn.line(self, spell: fn(Size, Term) -> Text) -> Text {
  (opening, ending) = sentences[@sentence % sentences.size]
  var line = "{opening}"
  for at, term in @terms() {
    if at > 0 {
      line.add(if at == @left.size { " -> " } else { " + " })
    }

    line.add(spell(at, term))
  }

  line + ending
}

fn Drawn.terms(self) -> List<Term> { @left + @right }

fn only_passage(line: Str) -> Passage {
  [found] = passage.find_all(line) else panic("there isn't just one passage in {line}")
  found
}

test "spaces change nothing in what's counted, or in what can't be read" (drawn: Drawn) {
  line = drawn.line((_, term) => term.prefix() + term.formula())
  meant = drawn.terms().map(term => formula.parse(term.formula().words().list().join(""))?.amounts)
  match only_passage(line).reading {
    :reaction(reaction) => {
      expect reaction.terms.map(term => some(term.formula.amounts)) == meant
      expect rewrite.cleared(line, 0, reaction).line == drawn.line((_, term) => term.formula())
    }
    :unreadable(_) => expect meant.has(none)
  }
}

data Charge { size: u8, sign: u8, is_raised: Bool, wrapping: u8, state: u8 }

fn Charge.text(self) -> Text {
  size = "{Int(@size) + 1}"
  raised = "⁰¹²³⁴⁵⁶⁷⁸⁹".char_list()
  digits = if @is_raised { size.bytes.map(digit => "{raised[digit - '0']}").join("") } else { size }
  wrappings = [("", ""), ("^", ""), ("(", ")"), ("^(", ")"), ("^\{", "}"), ("[", "]")]
  (opener, closer) = wrappings[@wrapping % wrappings.size]
  opener + digits + pick(["+", "-", "−", "–", "‐", "‑", "⁺", "⁻"], @sign) + closer
}

test "a charge after a space is pointed at, in any term" (drawn: Drawn, place: u8, loose: Charge) {
  charge = loose.text()
  charged = place % drawn.terms().size
  line = drawn.line((at, term) => {
    typed = term.prefix() + term.formula()
    if at == charged { "{typed} {charge}{pick(["", "(aq)", " (aq)"], loose.state)}" } else { typed }
  })

  expect pointed_at(line) == charge
}

fn pointed_at(line: Str) -> Text? {
  :unreadable(unreadable) = only_passage(line).reading else return none
  unreadable.span.text(line)
}

data Electrons { before: Gap, dash: u8, after: Gap, count: u8, spelling: u8 }

test "electrons taken from any term are pointed at" (drawn: Drawn, place: u8, lost: Electrons) {
  count = pick(["", "2", "2 ", "10", "n"], lost.count)
  dash = pick(["-", "−", "–", "—", "―", "‒", "‐", "‑"], lost.dash)
  taken = dash + lost.after.text() + count + pick(["e-", "e^-", "e-(aq)", "e"], lost.spelling)

  // A hyphen that touches a formula is its charge.
  gap: Text = if dash == "-" { " " } else { lost.before.text() }
  line = drawn.line((at, term) => {
    typed = term.prefix() + term.formula()
    if at == place % drawn.terms().size { typed + gap + taken } else { typed }
  })

  expect pointed_at(line) == taken
}

test "spaces in a term don't hide that its plus is missing" (term: Term, is_first: Bool) {
  spaced = term.prefix() + term.formula()
  is_noticed = [spaced.words().list().join(""), spaced].map(typed => {
    line = if is_first { "{typed} O2 -> O3" } else { "O2 -> O3 {typed}" }
    pointed_at(line) is not none
  })

  expect is_noticed[1] or not is_noticed[0]
}

// Whether the line's reaction has just these formulas, or else all that's found is unreadable.
fn is_counted_or_pointed_out(line: Str, formulas: [Text]) -> Bool {
  meant = formulas.map(typed => formula.parse(typed.words().list().join(""))?.amounts)
  passages = passage.find_all(line)
  not passages.is_empty() and passages.all(found => match found.reading {
    :reaction(reaction) => reaction.terms.map(term => some(term.formula.amounts)) == meant
    :unreadable(_) => true
  })
}

data Plus { before: u8, after: u8 }

test "however a plus is spaced, no term is lost" (drawn: Drawn, plus: Plus, is_first: Bool) {
  gaps = ["", " ", "\t", "\u{a0}", " \u{a0}", "\u{a0} ", " \u{2009} "]
  joint = pick(gaps, plus.before) + "+" + pick(gaps, plus.after)
  extra = each("O2", "O2(g)", "O2 (g)", "Cl-", "e-", "Na+", "Ag+(aq)", "Ca(OH)2", "CuS04")
  formulas = drawn.terms().map(term => term.formula())
  line = drawn.line((at, term) => {
    typed = term.prefix() + term.formula()
    if is_first and at == 0 { return extra + joint + typed }
    if not is_first and at == formulas.size - 1 { typed + joint + extra } else { typed }
  })

  added: List<Text> = [extra]
  expect is_counted_or_pointed_out(line, if is_first { added + formulas } else { formulas + added })
}

// What a lecturer may say of a term, before it or after it.
const adjectives = ["hot", "very", "dil.", "conc.", "2 M", "50%", "ice-cold", "(in excess)", "a"]
const comments = ["as", "a", "gas", "(aq, 1 M)", "(main product)", "[from CaCO3]"]

type Choices = List<u8> where 1 <= it.size <= 3

test "words beside any term lose no other" (drawn: Drawn, place: u8, said: Choices, leads: Bool) {
  line = drawn.line((at, term) => {
    typed = term.prefix() + term.formula()
    if at != place % drawn.terms().size { return typed }
    if leads {
      return said.map(choice => pick(adjectives, choice)).join(" ") + " " + typed
    }

    typed + " " + said.map(choice => pick(comments, choice)).join(" ")
  })

  expect is_counted_or_pointed_out(line, drawn.terms().map(term => term.formula()))
}

// What's said of the term before a plus, and of the one after it.
data Aside { comments: Choices?, adjectives: Choices? }
type Asides = List<Aside> where 1 <= it.size <= 4

fn phrase(choices: [Str], said: Choices?) -> Text {
  chosen = said else return ""
  chosen.map(choice => pick(choices, choice)).join(" ")
}

test "words around every plus lose no term" (drawn: Drawn, asides: Asides) {
  last = drawn.terms().size - 1
  line = drawn.line((at, term) => {
    var typed = term.prefix() + term.formula()
    if at != 0 and at != drawn.left.size {
      typed = "{phrase(adjectives, asides[(at - 1) % asides.size].adjectives)} {typed}"
    }

    if at != last and at != drawn.left.size - 1 {
      typed.add(" {phrase(comments, asides[at % asides.size].comments)}")
    }

    typed
  })

  expect is_counted_or_pointed_out(line, drawn.terms().map(term => term.formula()))
}

test "words around a plus lose no element, even one that's spelled like a word" {
  for symbol in elements.symbols {
    for line in [
      "{symbol} powder + conc. HNO3 -> {symbol}O2 + NO2 + H2O",
      "{symbol}O2 -> {symbol}O (main product) + some {symbol}",
    ] {
      expect pointed_at(line) == symbol
    }
  }
}

const conditions = [
  "Pt", "MnO2", "heat", "900 C", "500 K", "conc. H2SO4", "hot Ni", "Fe, 450 C", "V2O5 + heat",
]

data Condition { text: u8, shaft: u8, head: u8 }

// The last term on the left has an element of its own, as a reactant that was lost would.
test "no condition on an arrow takes the reactants' place" (drawn: Drawn, condition: Condition) {
  shaft = pick([" --", " -- ", "--", " ---", " -(", " at 300 K --"], condition.shaft)
  head = pick(["-->", " -->", "--->", "->"], condition.head)
  closer = if shaft.ends_with("(") { ")" } else { "" }
  arrow = " + Xe{shaft}{pick(conditions, condition.text)}{closer}{head} XeF2 + "
  expect pointed_at(drawn.with_arrow(arrow)) is not none
}

// The reaction's own arrow becomes this one.
fn Drawn.with_arrow(self, arrow: Str) -> Text {
  @line((_, term) => term.prefix() + term.formula()).replace(" -> ", arrow)
}

// Whether there's one passage, which is refused for this condition.
fn is_refused_for(line: Str, condition: Str) -> Bool {
  only_passage(line).reading is :unreadable(unreadable)
    and unreadable.problem is :condition
    and unreadable.span.text(line).ends_with(condition)
}

data Measurement { number: u16, is_decimal: Bool, gap: Gap, unit: u8 }

fn Measurement.text(self) -> Text {
  unit = pick(["C", "F", "K", "N", "V", "W"], @unit)
  "{@number}{if @is_decimal { ".5" } else { "" }}{@gap.text()}{unit}"
}

const lead_ins = ["at", "heated", "to", "above", "(dry)", "dil.", "2 hours", "-", "--", "–", "—"]

test "no measurement after words takes the reactants' place" (
  drawn: Drawn,
  said: Choices,
  measurement: Measurement,
  arrow: u8,
) {
  lead = phrase(lead_ins, said)
  line = drawn.with_arrow(" + Xe {lead} {measurement.text()} {pick(arrows, arrow)} XeF2 + ")
  expect is_refused_for(line, measurement.text())
}

test "a measurement is a condition after at, and a term after punctuation" (typed: Measurement) {
  expect is_refused_for("{each("Heat it at", "At", "Then (at")} {typed.text()} -> O2", typed.text())
  if typed.is_decimal or typed.number == 0 { return }
  before = each("", "In H2O: ", "In H2O, heat ", "In water ", "Part B ", "O2 -> O3 and ", "Heat ")
  found = passage.find_all("{before}{typed.text()} -> O2").last()
  expect found?.reading is some(:reaction(_))
}

const condition_scraps = [
  "Ni", "MnO2", "150 C", "2V", "cat", "hv", " ", " ", ";", ":", ".", ",", "!", "/", "(", ")",
  " -- ",
]

test "whatever touches two dashes and an arrow is a condition" (
  drawn: Drawn,
  scraps: List<u8>,
  arrow: u8,
) {
  ending = scraps_from(condition_scraps, scraps) + each(" Pt", " 4 K", "")
  said = "cat{ending}".trim_end_chars(ascii_set(" -"))
  shaft = each(" --", "--", " ---", " gas ––")
  line = drawn.with_arrow(" + Xe{shaft}{said}{pick(arrows, arrow)} XeF2 + ")
  expect is_refused_for(line, "")
}

// Unicode's fractions of one character.
fn fractions() -> List<Text> {
  var found: List<Text> = ["¼", "½", "¾"]
  for code in 0x2150..=0x215e {
    found.push("{Char.of(u32(code)) else panic("it's a character")}")
  }

  found
}

data Odd { whole: u8, part: u8, gap: Gap }

test "a multiplier that isn't whole is pointed out, in any term" (
  drawn: Drawn,
  place: u8,
  odd: Odd,
) {
  parts =
    fractions() + ["1/2", "1 / 2", "1/ 2", "1 /2", "3\u{2044}2", "³\u{2044}₂", "0.5", "n", "x"]
  multiplier = pick(["", "1", "1 "], odd.whole) + parts[odd.part % parts.size] + odd.gap.text()
  line = drawn.line((at, term) => {
    (if at == place % drawn.terms().size { multiplier } else { term.prefix() }) + term.formula()
  })

  expect passage.find_all(line) is [Passage { reading: :unreadable(_), .. }]
}

test "whatever sign touches the first multiplier, that's kept or pointed out" {
  for code in 0x21..0x3000 {
    sign = Char.of(u32(code)) else continue
    if unicode.is_letter(sign) or sign is '0'..='9' | '#' { continue }
    for found in passage.find_all("{sign}4 H2 + O2 -> H2O") {
      :reaction(reaction) = found.reading else continue
      expect reaction.terms[0].fixed?.to_int() == 4
    }
  }
}

data Ion { term: Term, charge: u8 }
type Ions = List<Ion> where 1 <= it.size <= 2

// A side, and the arrow after it unless it's the last.
data Stage { ions: Ions, before: Gap, arrow: u8, after: Gap }
type Stages = List<Stage> where 2 <= it.size <= 3

const arrows = ["-->", "->", "--->", "------>", "<-->", "<--", "==>", "<=>", "→", "—>"]

fn Ion.charge_text(self) -> Text { pick(["", "", "", "^+", "^-", "^2-"], @charge) }

fn Ion.is_electron(self) -> Bool { @term.compound % 9 == 8 }

fn Ion.has_charge(self) -> Bool { @is_electron() or @charge_text() != "" }

fn Ion.state(self) -> Text { pick(["", "", "", "(aq)", " (s)", "↑"], @term.state) }

fn Ion.formula(self) -> Text {
  if @is_electron() { return "e-" }
  water = if @term.adducts.size == 1 { "·5 H2O" } else { "" }
  pick(compounds, @term.compound) + water + @charge_text() + @state()
}

test "an arrow is pointed at if it may have taken a minus, and only then" (stages: Stages) {
  ions = stages.flat_map(stage => stage.ions)
  var line = "", doubtful = List<Text>(), has_run_in = false
  for at, stage in stages {
    line.add(stage.ions.map(ion => ion.term.prefix() + ion.formula()).join(" + "))
    if at == stages.size - 1 { break }
    (last, arrow) = (stage.ions[stage.ions.size - 1], pick(arrows, stage.arrow))
    line.add(stage.before.text() + arrow + stage.after.text())
    if stage.before is not :tight { continue }
    if last.formula().ends_with("-") and arrow.starts_with("-") { has_run_in = true }
    if arrow.starts_with("--") and not last.has_charge() and last.state() == "" {
      doubtful.push(last.formula() + arrow)
    }
  }

  expect is_counted_or_pointed_out(line, ions.map(ion => ion.formula()))
  if not has_run_in {
    has_charges = ions.any(ion => ion.has_charge())
    expect pointed_at(line) == if has_charges { doubtful.first() } else { none }
  }
}

test "a minus that runs into an arrow is pointed out, if any other term has a charge" {
  anion = each("", "2") + each("Cl-", "MnO4-", "SO42-", "SO4^2-", "[CuCl4]2-", "I3^-", "e-")
  joint = each("->", "-->", "-> ")
  other = each("Na+", "2e-", "OH-(aq)")
  line = each(
    "{other} + {anion}{joint}H2O",
    "{anion}{joint}H2O + {other}",
    "{other} -> {anion}{joint}H2O",
  )
  expect pointed_at(line) is not none
}

// A formula in which any of the spellings that aren't read may be mixed.
data Atom { element: u8, count: u8, bond: u8 }
type Atoms = List<Atom> where 1 <= it.size <= 3
data Unread { multiplier: u8, isotope: u8, atoms: Atoms, charge: u8, state: u8 }

fn Unread.text(self) -> Text {
  masses = [("", ""), ("", ""), ("²³⁸", ""), ("¹⁴₆", ""), ("^14", ""), ("", "-238")]
  (mass_before, mass_after) = masses[@isotope % masses.size]
  multipliers = ["", "", "2", "1/2 ", "0.5", "½", "1 ½ ", "(3/2) ", "³\u{2044}₂ "]
  var text = pick(multipliers, @multiplier) + mass_before
  for at, atom in @atoms {
    if at > 0 { text.add(pick(["", "", "-", "=", "≡", "–", "#"], atom.bond)) }
    text.add(elements.symbols.keys()[atom.element % elements.symbols.size])
    text.add(pick(["", "", "2", "₂", "₁₂", "ₙ"], atom.count))
  }

  charge = pick(["", "", "", "++", "+++", "--", "^2-", "²⁺", "⁻", "⁺³"], @charge)
  text + mass_after + charge + pick(["", "", "(g)", " (aq)"], @state)
}

test "one term is enough for a mark, however it's spelled" (term: Unread, sentence: u8, arrow: u8) {
  typed = term.text()
  if likeness.is_english(typed) { return }
  (opening, ending) = sentences[sentence % sentences.size]
  (left, right) = each((typed, "salt"), ("acid + {typed}", "salt"), ("acid", typed), (typed, typed))
  found = only_passage("{opening}{left} {pick(arrows, arrow)} {right}{ending}")
  is_plain = formula.parse(typed.trim_start_chars(formula.digits)) is not none
  expect is_plain or found.reading is :unreadable(_)
}

const headings = [
  "", "Haber", "Step 1", "1909", "Q2", "At 450 C", "acid + base", "O2 -> O3", "In air",
]

fn readings(line: Str) -> List<passage.Reading> {
  passage.find_all(line).map(found => found.reading)
}

test "before a reaction, a slash is read as a bar is" (drawn: Drawn, heading: u8, gap: Gap) {
  typed = drawn.terms().map(term => term.prefix() + term.formula())
  reaction = "{typed[..drawn.left.size].join(" + ")} -> {typed[drawn.left.size..].join(" + ")}"
  before = pick(headings, heading)
  line = "{before} {gap.text()}/ {gap.text()}{reaction}"
  if ["Step 1", "1909"].has(before) and reaction[0].is_digit() {
    expect pointed_at(line) is not none  // It's a fraction.
  } else {
    expect readings(line) == readings(line.replace(" {gap.text()}/ ", " {gap.text()}| "))
  }
}

test "an alternative to any term is pointed out" (drawn: Drawn, place: u8, is_first: Bool) {
  other = each("Xe", "2Xe", "2 XeF2 (g)")
  line = drawn.line((at, term) => {
    // The first reactant has no multiplier, since a slash before one always sets it apart.
    typed = if at == 0 { term.formula() } else { term.prefix() + term.formula() }
    if at != place % drawn.terms().size { return typed }
    if is_first or at == 0 { "{other} / {typed}" } else { "{typed} / {other}" }
  })

  expect pointed_at(line) is not none
}

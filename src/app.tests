// Draws a reaction from any elements, types it among any other notes, and presses Tab, Shift-Tab or
// F4. What was drawn says what each term holds and where its multiplier goes, without the reader's
// help.
import system { FakeDisk }
import ./elements
import ./helpers { pick }

with Fs, Disk = FakeDisk.new()

// A few elements are drawn more often, since they spell words such as In, OK and HI.
type Element = wordlike(u8) | other(u8)
data Atom { element: Element, count: u8 }
type Atoms = List<Atom> where 1 <= it.size <= 3

// The atoms may be followed by a group.
data Compound { atoms: Atoms, group: Atoms?, brackets: u8, times: u8 }
data Adduct { dot: u8, count: u8, compound: Compound }
type Adducts = List<Adduct> where it.size <= 2
data Substance { multiplier: u8, compound: Compound, adducts: Adducts, charge: u8, state: u8 }
type Substances = List<Substance> where 1 <= it.size <= 2

// The other side has the substances' elements and electrons, so there's nearly always a balance.
data Drawn { substances: Substances, is_reversed: Bool, arrow: u8, sentence: u8 }

// The text between the terms is in `before`, and a product's amounts are negative.
data Typed { before: Text, multiplier: Text, formula: Text, amounts: Map<Text, Int> }

const wordlike_symbols = ["S", "I", "In", "O", "K", "H", "C", "N", "He", "F"]
const counts = ["", "", "2", "3", "12"]
const dots = ["·", " · ", " • ", " ⋅ ", "∙ ", " ・", "*", " * "]

const sentences = [
  ("", ""),
  ("1. ", "."),
  ("So (", ") at 25 C"),
  ("• “", "”, 2 times"),
  ("At 298 K · ", " · 900 C"),
  ("Heat ", " for 2 hours"),
  ("Dry 2CuSO4.5H2O:\t", "; then 3O2 -> O3"),
]

fn value_of(number: Str) -> Int { number.trim().to_int() else 1 }

fn Typed.add_atoms(edit self, atoms: [Atom], times: Int) {
  for atom in atoms {
    symbol = match atom.element {
      :wordlike(choice) => pick(wordlike_symbols, choice)
      :other(choice) => elements.symbols.keys()[choice % elements.symbols.size]
    }

    @formula.add(symbol + pick(counts, atom.count))
    @amounts.get_or_insert(symbol, 0) += times * value_of(pick(counts, atom.count))
  }
}

fn Typed.add_compound(edit self, compound: Compound, times: Int) {
  @add_atoms(compound.atoms, times)
  group = compound.group else return
  @formula.add(pick(["(", "[", "\{"], compound.brackets))
  @add_atoms(group, times * value_of(pick(counts, compound.times)))
  @formula.add(pick([")", "]", "}"], compound.brackets) + pick(counts, compound.times))
}

fn Substance.typed(self) -> Typed {
  multiplier = pick(["", "", "", "2", "6 ", "12", "1"], @multiplier)
  var typed = Typed { before: " + ", multiplier, formula: "", amounts: Map() }
  typed.add_compound(@compound, 1)
  for adduct in @adducts {
    count = pick(["", "2", "5 ", "10"], adduct.count)
    typed.formula.add(pick(dots, adduct.dot) + count)
    typed.add_compound(adduct.compound, value_of(count))
  }

  typed.formula.add(pick(["", "", "^-", "^3-"], @charge) + pick(["", "", "(s)", " (aq)"], @state))
  if @charge % 4 > 1 { typed.amounts["charge"] = [1, 3][@charge % 2] }
  typed
}

fn Drawn.terms(self) -> List<Typed> {
  var whole = @substances.map(substance => substance.typed()), parts = List<Typed>()
  for name in Set.of(whole.flat_map(term => term.amounts.keys())) {
    (formula, amount) = if name == "charge" { ("e-", -1) } else { ("{name}2", -2) }
    amounts = Map.of_pairs([(name, amount)])
    parts.push(Typed { before: " + ", multiplier: "", formula, amounts })
  }

  if @is_reversed { swap(edit whole, edit parts) }
  whole[0].before = sentences[@sentence % sentences.size].0
  parts[0].before = pick([" -> ", " <=> ", " → "], @arrow)
  whole + parts
}

fn Drawn.line(self, multipliers: [Text]) -> Text {
  var line = ""
  for at, term in @terms() { line.add(term.before + multipliers[at] + term.formula) }
  line + sentences[@sentence % sentences.size].1
}

fn Drawn.as_typed(self) -> Text { @line(@terms().map(term => term.multiplier)) }

// Fe(III) is refused as a name. A compound with no count, such as S or OK, may be in doubt if it's
// beyond a dot at one end of the reaction.
fn Drawn.may_be_refused(self) -> Bool {
  outer = if @is_reversed { @substances[@substances.size - 1] } else { @substances[0] }
  has_doubt = outer.adducts.last() is some(last)
    and (if @is_reversed { last.compound } else { outer.compound }).has_no_count()
  has_doubt or ["(I", "(V"].any(numeral => @as_typed().contains(numeral))
}

fn Compound.has_no_count(self) -> Bool {
  var typed = Typed { before: "", multiplier: "", formula: "", amounts: Map() }
  typed.add_compound(self, 1)
  not typed.formula.bytes.any(c => c.is_digit())
}

// Opens the notes, with the cursor at the start of the line that follows `above`.
fn opened(above: Str, rest: Str) -> App {
  // With a byte-order mark in front, one that was drawn is a part of the notes like any other text.
  Fs.files["notes.txt"] = concat(["\u{feff}", above, rest])
  var app = App.new(NotesFile.open("notes.txt"))
  while app.notes.current_line().0.start < above.size {
    _ = app.notes.handle(:key(:right, :plain), 80, 24)
  }

  app
}

test "Shift-Tab takes out the multipliers, and no other byte" (drawn: Drawn, other: Text) {
  (above, below) = (other + "\n2H2 -> 4H\r\n", "\r\n2H2 -> 4H\n" + other)
  var app = opened(above, drawn.as_typed() + below)
  app.clear_multipliers()
  if app.notice == no_reaction {
    expect drawn.may_be_refused() and app.is_saved()
  } else {
    expect app.notes.text() == above + drawn.line(drawn.terms().map(_ => Text())) + below
  }
}

test "Tab writes multipliers that conserve all, and no other byte" (drawn: Drawn, other: Text) {
  (above, below) = (other + "\nH2 -> H\r\n", "\r\nH2 -> H\n" + other)
  var app = opened(above, drawn.as_typed() + below)
  app.accept_offer()
  if app.notice == no_reaction or app.notice.contains("no single balance") {
    is_free = drawn.substances.size == 1 and drawn.terms().all(term => term.multiplier == "")
    expect app.is_saved()
    expect if app.notice == no_reaction { drawn.may_be_refused() } else { not is_free }
    return
  }

  // A blank may have gained digits, and what was typed has to be there still.
  text = app.notes.text()
  var multipliers = List<Text>(), at = above.size, totals = Map<Text, Int>()
  for term in drawn.terms() {
    at += term.before.size
    added = text[at..text.skip(at, ascii_set("0123456789"))]
    multiplier: Text = if term.multiplier == "" { added } else { term.multiplier }
    for name, amount in term.amounts {
      totals.get_or_insert(name, 0) += amount * value_of(multiplier)
    }

    at += multiplier.size + term.formula.size
    multipliers.push(multiplier)
  }

  expect text == above + drawn.line(multipliers) + below
  expect totals.all((_, total) => total == 0)
}

test "F4 leaves a balance in lowest terms, and changes no other byte" (drawn: Drawn, other: Text) {
  (above, below) = (other + "\n2H2 -> 4H\r\n", "\r\n2H2 -> 4H\n" + other)
  var app = opened(above, drawn.as_typed() + below)
  app.write_smallest()
  if app.notice != "" and not app.notice.contains("already") {
    expect app.is_saved()
    expect if app.notice == no_reaction or app.notice.contains("misread") {
      drawn.may_be_refused()
    } else {
      drawn.substances.size > 1 and app.notice.contains("several ways")
    }

    return
  }

  text = app.notes.text()
  var multipliers = List<Text>(), at = above.size, totals = Map<Text, Int>(), factor = 0
  for term in drawn.terms() {
    at += term.before.size
    number = value_of(text[at..text.skip(at, ascii_set("0123456789"))])
    multiplier: Text = if number == value_of(term.multiplier) {
      term.multiplier
    } else if number == 1 {
      ""
    } else {
      "{number}{if term.multiplier.ends_with(" ") { " " } else { "" }}"
    }

    for name, amount in term.amounts { totals.get_or_insert(name, 0) += amount * number }
    factor = factor.gcd(number)
    at += multiplier.size + term.formula.size
    multipliers.push(multiplier)
  }

  expect text == above + drawn.line(multipliers) + below
  expect totals.all((_, total) => total == 0) and factor == 1
}

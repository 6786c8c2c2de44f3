import ./helpers { scraps_from }

// Lists what a formula holds, as in "S=1 O=4 charge=-2".
fn contents(text: Str) -> Text {
  formula = parse(text) else return "not a formula"
  formula.amounts
    .map((quantity, amount) => match quantity {
      :element(symbol) => "{symbol}={amount}"
      :charge => "charge={amount}"
    })
    .join(" ")
}

test "atoms are counted through nested groups" {
  expect contents("H2O") == "H=2 O=1"
  expect contents("CH3COOH") == "C=2 H=4 O=2"
  expect contents("Co") == "Co=1" and contents("CO") == "C=1 O=1"
  expect contents("K4[Fe(CN)6]") == "K=4 Fe=1 C=6 N=6"
  expect contents("\{Co[Co(NH3)4(OH)2]3}2(SO4)6") == "Co=8 N=24 H=84 O=36 S=6"
}

test "a hydrate counts its water" {
  expect contents(each("CuSO4.5H2O", "CuSO4*5H2O", "CuSO4·5H2O(s)")) == "Cu=1 S=1 O=9 H=10"
  expect contents("BF3*NH3") == "B=1 F=3 N=1 H=3"
}

test "a caret says exactly where the charge begins" {
  expect contents(each("SO4^2-(aq)", "SO4^2- (aq)")) == "S=1 O=4 charge=-2"
  expect contents("I3^-") == "I=3 charge=-1"
  expect contents("Fe^26+") == "Fe=1 charge=26"
  expect contents(each("e-", "e^-")) == "charge=-1"
}

test "without a caret, a charge is read in the usual way" {
  expect contents("Na+") == "Na=1 charge=1"
  expect contents("Fe3+") == "Fe=1 charge=3"
  expect contents("NH4+") == "N=1 H=4 charge=1"
  expect contents("Al(OH)4-") == "Al=1 O=4 H=4 charge=-1"
  expect contents("[CuCl4]2-") == "Cu=1 Cl=4 charge=-2"
  expect contents("Cr2O72-") == "Cr=2 O=7 charge=-2"
  expect contents("Hg22+") == "Hg=2 charge=2"
  expect contents("C6H13+") == "C=6 H=13 charge=1"
  expect contents("C60-") == "C=60 charge=-1"
}

test "a charge is unclear only if a digit touches its sign" {
  expect parse(each("Fe3+", "NH4+", "SO42-"))?.has_unclear_charge == true
  expect parse(each("Fe^3+", "NH4^+", "OH-", "H2"))?.has_unclear_charge == false
}

test "text that isn't just one formula is refused" {
  expect parse(each("", "water", "Xx2", "h2o", "2H2", "C02", "H0", "e", "e+", "+", "(aq)")) is none
  expect parse(each("Ca(OH", "CaOH)2", "Ca(OH]2", "Ca()", "Fe^3", "Fe^0+", "Ca++", "H₂O")) is none
  expect parse(each("CH1.5O", "Fe0.95O", "H2O.", "*H2O", "H2O(l)(g)", "Hé", "é2+")) is none
  expect parse(each("Fe(III)", "Cu(I)Cl")) is none
}

test "counts and nesting have no limit" {
  expect contents("((H1000000000)1000000000)1000000000") == "H=1" + "0".repeat(27)
  expect contents("(".repeat(20_000) + "H" + ")".repeat(20_000)) == "H=1"
}

type Atom = hydrogen | carbon | cobalt
type Shape = atom(Atom, u8) | group(Shape, Shape, u8)

fn subscript(count: u8) -> Text {
  if count == 0 { "" } else { "{Int(count) + 1}" }
}

fn spelled(shape: Shape) -> Text {
  match shape {
    :atom(atom, count) => ["H", "C", "Co"][Int(atom)] + subscript(count)
    :group(first, second, count) => "({spelled(first)}{spelled(second)}){subscript(count)}"
  }
}

fn carbons(shape: Shape) -> Integer {
  match shape {
    :atom(atom, count) => Integer.from_int(if atom is :carbon { Int(count) + 1 } else { 0 })
    :group(first, second, count) => carbons(first).add(carbons(second)).mul_int(Int(count) + 1)
  }
}

test "any tree of groups is counted as the tree says" (shape: Shape) {
  expect parse(spelled(shape))?.amount(:element("C")) == carbons(shape)
}

test "a formula's pieces spell what was typed" (choices: List<u8>) {
  parts = ["H", "Fe", "O", "2", "1", "(", ")", "^", "+", "-", "·", ".H2O", "(aq)", "é"]
  text = scraps_from(parts, choices.first_items(6))
  if parse(text) is some(formula) {
    expect formula.pieces.map(piece => piece.text).join("") == text
  }
}

// These are in alphabetical order, so that a slip in the periodic table isn't made here too.
const all_symbols = """
  Ac Ag Al Am Ar As At Au B Ba Be Bh Bi Bk Br C Ca Cd Ce Cf Cl Cm Cn Co Cr Cs Cu D Db Ds Dy Er Es Eu
  F Fe Fl Fm Fr Ga Gd Ge H He Hf Hg Ho Hs I In Ir K Kr La Li Lr Lu Lv Mc Md Mg Mn Mo Mt N Na Nb Nd
  Ne Nh Ni No Np O Og Os P Pa Pb Pd Pm Po Pr Pt Pu Ra Rb Re Rf Rg Rh Rn Ru S Sb Sc Se Sg Si Sm Sn Sr
  Ta Tb Tc Te Th Ti Tl Tm Ts U V W Xe Y Yb Zn Zr
  """

test "every element is read as itself" {
  expect all_symbols.words().count() == elements.symbols.size
  for symbol in all_symbols.words() { expect contents("{symbol}3") == "{symbol}=3" }
}

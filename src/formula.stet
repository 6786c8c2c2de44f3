// Reads one formula, such as K4[Fe(CN)6], CuSO4.5H2O or SO4^2-(aq), and counts what it holds.
// Counts are integers of any size, since nested groups multiply.
import big { Integer }
import scan { Scanner }
import ./elements

// Something that a reaction has to conserve.
pub type Quantity = element(Text) | charge

pub type Amounts = Map<Quantity, Integer>

pub type Role = symbol | subscript | caret | superscript | dot | state | plain
pub data Piece { text: Text, role: Role }

pub data Formula {
  pieces: List<Piece>,  // Joined together, these are the text that was typed.
  amounts: Amounts,
  has_unclear_charge: Bool,  // A digit comes before the sign, with no caret to say what it means.
}

// A formula's text up to its charge, and the parts of that charge. Any of the parts may be empty.
type Ion { body: Str, caret: Str = "", size: Str = "", sign: Str = "" }

// A group whose closing bracket is still to come, and the atoms that came before it.
type OpenGroup { closer: Text, before: Amounts }

pub const digits = ascii_set("0123456789")
pub const small_letters = ascii_set_where(c => c is 'a'..='z')

// Those after the middle dot all look like it, and come from word processors and web pages.
pub const dots = [".", "*", "·", "•", "⋅", "∙", "‧", "・", "･", "\u{387}"]
pub const states = ["(s)", "(l)", "(g)", "(aq)", "↑", "↓"]

// Fe(III) is a name, and has no iodine in it.
pub const oxidation_states = ["(I)", "(II)", "(III)", "(IV)", "(V)", "(VI)", "(VII)", "(VIII)"]

const spaces = ascii_set_where(c => c.is_space())
pub const brackets = [("(", ")"), ("[", "]"), ("\{", "}")]

// Returns none unless all of the text is one formula.
pub fn parse(text: Str) -> Formula? {
  if oxidation_states.any(numeral => text.contains(numeral)) { return none }
  state = trailing_state(text)
  ion = split_charge(text.trim_suffix(state))
  var pieces = List<Piece>(), amounts = Amounts()
  if ion.body == "e" and ion.sign == "-" and ion.size.is_empty() {
    add_piece(edit pieces, "e", :plain)
  } else {
    amounts = try read_body(ion.body, edit pieces)
  }

  if not ion.sign.is_empty() {
    size = try parse_count(ion.size)
    amounts[:charge] = if ion.sign == "-" { size.neg() } else { size }
  }

  add_piece(edit pieces, ion.caret, :caret)
  add_piece(edit pieces, ion.size + ion.sign, :superscript)
  add_piece(edit pieces, state, :state)
  has_unclear_charge = not ion.sign.is_empty()
    and ion.caret.is_empty()
    and (not ion.size.is_empty() or not trailing_digits(ion.body).is_empty())
  Formula { pieces, amounts, has_unclear_charge }
}

// Reads a count, a charge or a multiplier, which is 1 if it's left out. It can't begin with 0, so
// the slip C02 isn't taken for two carbons.
pub fn parse_count(text: Str) -> Integer? {
  if text.is_empty() { return Integer.from_int(1) }
  if text.starts_with("0") { return none }
  (try big.Nat.parse_decimal(text, text.size)).to_integer()
}

pub fn Formula.amount(self, quantity: Quantity) -> Integer {
  claim result.value() == @holds(quantity)

  @amounts.get(quantity) else Integer.from_int(0)
}

pub spec fn Formula.holds(self, quantity: Quantity) -> Int {
  if @amounts.get(quantity) is some(amount) { amount.value() } else { 0 }
}

fn split_charge(text: Str) -> Ion {
  sign = text.last_bytes(1)
  if sign != "+" and sign != "-" { return Ion { body: text } }

  unsigned = text.trim_suffix(sign)
  number = trailing_digits(unsigned)
  stem = unsigned.trim_suffix(number)
  if stem.strip_suffix("^") is some(body) { return Ion { body, caret: "^", size: number, sign } }

  size = if ends_in_charge(stem, number) { number.last_bytes(1) } else { "" }
  Ion { body: unsigned.trim_suffix(size), size, sign }
}

// Decides whether the last digit before a sign is the size of the charge, as in Fe3+, [CuCl4]2- and
// SO42-, or belongs to a count, as in NH4+, C6H13+ and C60-.
fn ends_in_charge(stem: Str, number: Str) -> Bool {
  match number.bytes {
    [] | ['1', _] => false
    [_] => elements.symbols.has(stem) or stem.ends_with("]")
    else => not number.ends_with("0") and not number.ends_with("1")
  }
}

// Returns the state at the end of the text, with any spaces before it.
fn trailing_state(text: Str) -> Str {
  state = states.first_where(each_state => text.ends_with(each_state)) else return ""
  text[text.trim_suffix(state).trim_end().size..]
}

fn trailing_digits(text: Str) -> Str {
  start = if text.bytes.find_last_where(c => not c.is_digit()) is some(at) { at + 1 } else { 0 }
  text[start..]
}

// Reads a compound, and any that are joined to it by dots, as water is in a hydrate. There
// may be spaces around a dot and after its count.
fn read_body(text: Str, edit pieces: List<Piece>) -> Amounts? {
  var input = scan.new(text)
  var amounts = try read_compound(edit input, edit pieces)
  while not input.is_at_end() {
    is_spaced_before = read_spaces(edit input, edit pieces)
    dot = try eat_one_of(edit input, dots)
    add_piece(edit pieces, dot, :dot)
    is_spaced_after = read_spaces(edit input, edit pieces)

    // With a space on just one side, a star may mark a footnote or an excited state.
    if dot == "*" and is_spaced_before != is_spaced_after { return none }
    times = try read_count(edit input, edit pieces, :plain)
    _ = read_spaces(edit input, edit pieces)
    start = input.offset()
    add_amounts(edit amounts, try read_compound(edit input, edit pieces), times)

    // Before anything but water, a full stop may be a decimal point, as in CH1.5O.
    if dot == "." and input.text_since(start) != "H2O" { return none }
  }

  amounts
}

// Reads elements and groups for as long as there are any.
fn read_compound(edit input: Scanner, edit pieces: List<Piece>) -> Amounts? {
  var amounts = Amounts(), groups = List<OpenGroup>()
  loop {
    start = input.offset()
    if input.peek_byte() is some('A'..='Z') {
      _ = input.next()
      input.skip_while(small_letters)
      symbol = input.text_since(start)
      if not elements.symbols.has(symbol) { return none }
      add_piece(edit pieces, symbol, :symbol)
      add_amount(
        edit amounts,
        :element(symbol),
        try read_count(edit input, edit pieces, :subscript),
      )
    } else if eat_opener(edit input) is some(closer) {
      add_piece(edit pieces, input.text_since(start), :plain)
      groups.push(OpenGroup { closer, before: replace(edit amounts, Amounts()) })
    } else {
      if amounts.is_empty() { return none }
      OpenGroup { closer, before } = groups.pop() else return amounts
      if not input.eat(closer) { return none }
      add_piece(edit pieces, closer, :plain)
      inside = replace(edit amounts, before)
      add_amounts(edit amounts, inside, try read_count(edit input, edit pieces, :subscript))
    }
  }
}

fn read_count(edit input: Scanner, edit pieces: List<Piece>, role: Role) -> Integer? {
  number = input.eat_while(digits)
  add_piece(edit pieces, number, role)
  parse_count(number)
}

// Returns whether there were any.
fn read_spaces(edit input: Scanner, edit pieces: List<Piece>) -> Bool {
  gap = input.eat_while(spaces)
  add_piece(edit pieces, gap, :plain)
  not gap.is_empty()
}

// Returns the bracket that would close the one that it eats.
fn eat_opener(edit input: Scanner) -> Text? {
  for (opener, closer) in brackets {
    if input.eat(opener) { return closer }
  }

  none
}

fn eat_one_of(edit input: Scanner, choices: [Str]) -> Text? {
  for choice in choices {
    if input.eat(choice) { return choice }
  }

  none
}

fn add_piece(edit pieces: List<Piece>, text: Str, role: Role) {
  if not text.is_empty() { pieces.push(Piece { text, role }) }
}

fn add_amount(edit amounts: Amounts, quantity: Quantity, more: Integer) {
  edit amount = amounts.get_or_insert(quantity, Integer.from_int(0))
  amount = amount.add(more)
}

fn add_amounts(edit amounts: Amounts, more: Amounts, times: Integer) {
  for quantity, amount in more { add_amount(edit amounts, quantity, amount.mul(times)) }
}

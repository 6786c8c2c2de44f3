# Reactions in the Margin

This is a full-screen terminal editor for chemistry notes. You type formulas in plain letters and
digits, and it shows them with subscripts and charges. It counts the atoms on each side of an arrow,
offers the multipliers that balance the reaction, and says when there's no single way to do that.
The file stays plain text, as you typed it.

Everyday use comes first on this page. After it, you can look up
[why a reaction is unreadable](#when-a-reaction-cant-be-read),
[what's proved and what's only tested](#whats-proved-and-whats-only-tested), and
[the limits of reading](#limits-of-reading).

## Balancing your first reaction

Build the program, and start it on a new file:

    stet build
    tmp/main first.txt

Type `CH4 + O2 -> CO2 + H2O`. The margin offers a multiplier for each term:

    CH₄ + O₂ → CO₂ + H₂O                                  │ › try 1 2 → 1 2

The panel below the notes explains the offer, and counts each side as it stands:

    Offer: CH₄ + 2O₂ → CO₂ + 2H₂O
                C   H≠   O≠
    left        1    4    2
    right       1    2    3

Press Tab, and the multipliers are written in:

    CH₄ + 2O₂ → CO₂ + 2H₂O                                │ ✓ balanced

Press Ctrl-S to save, and Ctrl-Q to quit. first.txt now holds `CH4 + 2O2 -> CO2 + 2H2O`.

`tmp/main example.txt` opens some more reactions to try. If you name no file, it edits notes.txt.

## The keys

| Key | What it does |
|-|-|
| Tab | Writes in the multipliers on offer |
| Shift-Tab | Clears the reaction's multipliers |
| F2, F3 | Completes a redox reaction in acid, in base |
| F4 | Replaces the reaction's multipliers with its smallest balance |
| Ctrl-Z, Ctrl-R | Undo, redo |
| Ctrl-K | Cuts the rest of the line, or else its line break. Presses in a row make one cut |
| Ctrl-Y | Puts the last cut back |
| Ctrl-S, Ctrl-Q | Saves, quits |
| F1 | Help |

The panel shows the reaction at the cursor, which is the last one on its line that starts at or
before the cursor, or else the first. Tab, Shift-Tab, F2, F3 and F4 act on that one. When one of
those keys writes nothing, the last row of the screen says why.

## What to type

A reaction takes one line, and may have ordinary words around it.

| | Examples |
|-|-|
| Formulas | `H2O`, `K4[Fe(CN)6]`, `CuSO4.5H2O`, `BF3*NH3`, `NaCl(aq)` |
| Hydrates with spaces, in a reaction | `CuSO4 · 5H2O`, `CuSO4 • 5H2O`, `BF3 * NH3`, `Na2CO3 . 10 H2O`, `CuSO4.5 H2O` |
| Charges | `Na+`, `Fe3+`, `NH4+`, `SO42-`, `e-`, or with a caret to leave no doubt, `SO4^2-` and `I3^-` |
| Reactions | `H2 + O2 -> H2O`, `N2+H2<=>NH3`, `HgO + heat -> Hg + O2` |

A multiplier that's written is fixed, even if it's a 1 or Tab wrote it. Tab, F2 and F3 keep it, so
`8Al + O2 -> Al2O3` becomes `8Al + 6O2 -> 4Al2O3`.

## What the margin says

| You type | The margin says | It means |
|-|-|-|
| `H2 + O2 -> H2O` | `› try 2 1 → 2` | Tab will write these multipliers. |
| `Haber's process (N2 + 3H2 <=> 2NH3)` | `✓ balanced` | It balances as written. |
| `NaCl + H2SO4 -> Na2SO4 + H2O` | `✗ Cl unmatched` | It has no balance, or none with your multipliers, and the panel says why. |
| `C + O2 -> CO + CO2` | `∞ 2 independent ways` | It has several balances, so fix some multipliers to choose. |
| `CH4 O2 -> CO2 + H2O` | `? stray CH4` | It can't be read, and the panel says what to change. |

## Completing a redox reaction

On a skeleton such as `MnO4- + Fe2+ -> Mn2+ + Fe3+`, the panel shows what F2 and F3 would write:

    In acid (F2): MnO₄⁻ + 5Fe²⁺ + 8H⁺ → Mn²⁺ + 5Fe³⁺ + 4H₂O
    In base (F3): MnO₄⁻ + 5Fe²⁺ + 4H₂O → Mn²⁺ + 5Fe³⁺ + 8OH⁻

Each key stops at the first step that allows a balance, whatever your multipliers are:
1. With the terms that it has, as Tab does.
2. With `H2O`, and `H+` in acid or `OH-` in base, each on either side or neither.
3. With `e-` too, for a half-equation.

A species that you've written is never added, on either side, and `H3O+` counts as `H+`. Your
multipliers are kept, and if there are several ways, nothing is written until they settle the rest.
One Ctrl-Z takes a completion back.

`H2O2 -> O2` stops at step 2, as `2H2O2 -> O2 + 2H2O`. For its half-equation, write the electrons
yourself, and fix both multipliers to say that all the oxygen ends up as O₂: `1H2O2 -> 1O2 + e-`.
F2 then gives `1H2O2 -> 1O2 + 2e- + 2H+`, and F3 `1H2O2 + 2OH- -> 1O2 + 2e- + 2H2O`.

If a line “would be misread”, put spaces around its arrow, and a comma between the reaction and any
word beside it. For example, `H2S-->S` would gain a charge in acid, which puts its arrow in doubt.

## Lowest terms

A balance is marked `✓ balanced, not lowest` if all its multipliers share a factor over 1, as they
do in `4H2 + 2O2 -> 4H2O`. A blank counts as 1, and `heat` doesn't count. Whenever a multiplier that
you wrote differs from the one in the smallest balance, the panel shows that balance after the
counts. It's spelled as an offer is, with no `heat` and no 1:

    Smallest (F4): 2H₂ + O₂ → 2H₂O

F4 writes it in, and one Ctrl-Z takes it all back. A multiplier that's right stays as you typed it,
even a 1. A wrong one is replaced and keeps its spaces, or is removed with them if 1 is right. The
blanks are filled as Tab fills them.

A reaction with several independent balances has no single smallest one, so F4 leaves it alone. If
it balances as written and its multipliers share a factor, it's marked `∞ not unique, not lowest`.

F4 also leaves a reaction that “would be misread” afterward, though the panel still shows its
balance. In `In 1909 2N2 + 6H2 -> 4NH3`, the year would become a multiplier, so put a comma after
it.

## When a reaction can't be read

An unreadable reaction has `?` in the margin and the reason in the panel, and Tab, Shift-Tab, F2, F3
and F4 don't change it. These are the usual reasons.

| The reaction has | Example | What to do |
|-|-|-|
| A space before a charge | `SO4 2-` | Write `SO4^2-`. |
| Repeated signs, or a sign before its number | `Fe++`, `Fe+3` | Write `Fe2+` or `Fe3+`. |
| Electrons that are taken away | `Zn - 2e-`, `Zn – 2e-` | Add them on the other side. |
| Real subscripts or superscripts | `CH₄` | Type plain digits and signs. |
| A bond or an isotope number | `CH2=CH2`, `U-238` | Leave it out. |
| A multiplier that isn't a whole number from 1 up | `⅛ S8`, `0.5 O2` | Leave it blank. |
| An unknown sign between two compounds | `CuSO4 × 5H2O` | Use `·` or `+`. |
| A dot that may or may not join two compounds | `Part B · 2H2 + O2 -> 2H2O` | Take out the spaces, or use a comma. |
| Words among its terms | `Zn granules + dil. HCl -> ...` | Take out the words. |
| A condition before its arrow | `CaCO3 at 900C -> ...` | Write it after the reaction and a comma. |
| An alternative | `CO / CO2` | Write two reactions. |
| A minus that may have run into the arrow | `Ag+ + Cl-->AgCl` | Put a space before the arrow. |

## What's proved and what's only tested

It's proved that an offer conserves every element and the charge, that several balances are never
judged to be one, and that Tab, Shift-Tab and F4 change only multipliers. Reading a line is only
tested, and so is most of the screen. The lists below have the details. `stet prove` checks the
proofs, and `stet test --scripts` runs the tests.

The proofs are about a reaction as it was read. So they can't tell if a term was missed, or if a
number such as the year in `In 1909 N2 + ...` was taken for a multiplier. It's also only tested that
the program always answers, and doesn't hang or panic. The arithmetic is exact at any size.

**Proved of the verdict**
- An offer has positive whole multipliers, keeps the fixed ones, and conserves every element and the
  charge. No other balance that keeps the fixed ones has a smaller multiplier anywhere.
- A reaction is judged to have several independent balances if it has, and only then.
- If there's just one way, and whole numbers can keep the fixed multipliers, there's an offer.
  You're only asked to fix more if several independent balances have the fixed ones in the same
  ratios.
- A reaction is judged impossible if it has no balance, and only then. Fixed multipliers are only
  judged to clash, or to need a fraction, if no balance keeps them.
- A reaction gets a smallest balance if it has just one way, and only then. That conserves every
  element and the charge, has no common factor, and is nowhere larger than any other balance.

**Proved of the margin's remark,** before it's cut to fit
- `✓ balanced` means that it balances as written, and in only one way. `› try` means that there's
  only one way, and `✗` that no balance keeps the fixed multipliers.
- `∞` means that there are several ways, and its words say so. A reaction with several always gets
  `∞` or `✗`, and a paragraph for the panel that says it's a mix.
- The remark ends in “not lowest” if the reaction balances as written and all its multipliers share
  a factor over 1. With `✓`, that's the only time it does. On a narrow screen, or with two reactions
  on a row, it can be cut to `✓ balanced…`.

**Proved of Tab, Shift-Tab, F2, F3 and F4**
- Each changes only the reaction at the cursor: the last on its line that starts at or before the
  cursor, or else the first. Finding the cursor's line is only tested, and so is where in that line
  F2 and F3 put their terms.
- None changes anything if the reaction at the cursor was found to be unreadable.
- Tab, Shift-Tab and F4 change nothing but multipliers. A multiplier is a number and its spaces,
  straight before a whole formula that was counted.
- Tab only fills blanks, and the numbers that it leaves are a balance. Shift-Tab leaves only blanks.
- If F4 changes the line, it leaves the smallest balance. A multiplier that's right stays as it was
  typed. A wrong one keeps its spaces, unless 1 is right, and then it's removed with them.
- F2 and F3 either do what Tab does, or fill the blanks and insert text at two places in the line.
  They change and remove nothing that you typed.

**Checked on every call** of those keys, before a change is kept
- A reaction's terms don't overlap, and only its line was replaced.
- After F4, the line is read again, and has the same formulas and arrows, with the new numbers.
- After F2 or F3 adds a term, the line is read again. It has the terms that were meant, and
  conserves every element and the charge. A line that Tab or Shift-Tab changed isn't checked like
  this.

**Proved of a completion,** given the species that F2 or F3 may add
- A completion is only worked out if there's no balance with the terms that are written. Its
  multipliers for those terms come from the first step that allows a balance, keep the fixed ones,
  and are the smallest that do.
- It's judged to be one of several if that step has several independent completions, and only then.
  A reaction is only judged to have no completion, or none that keeps the fixed multipliers, if so.

**Proved of saving**
- When Ctrl-S succeeds, it has written the notes to their file exactly as they stand, with at most a
  byte-order mark before them. They're only recorded as saved once that write has succeeded.
- Ctrl-S, and Ctrl-O over another program's change, give the message “Saved.” if the write
  succeeded. If it didn't, they give “Not saved”, or Ctrl-S asks whether to overwrite.

**Only tested**
- Reading is only tested: which text is a reaction, where each term begins and ends, which side it's
  on, and what a formula holds. So it's only tested that no part is left out in silence, and that a
  hydrate's count or a condition's number isn't taken for a multiplier. Random reactions are made
  from all the elements, with groups, charges, dots and spaces, and every sign in Unicode's basic
  plane is tried as a hydrate's dot. Others have words, conditions, dashes, slashes and spellings
  that aren't read.
- The numbers in a remark, even an offer's, the reason after a `✗`, and the listed balances are
  compared with a plain model, on up to nine terms, four elements and two arrows. So is what the
  screen says. An offer is also read off the margin and the panel and compared with what Tab writes,
  for each multiplier up to 1,200 and random ones of up to 24 digits.
- Tests check when the panel has “Smallest (F4):”, and that it shows the numbers that F4 writes. The
  row and the key are each compared with the same model, and with each other among random words and
  signs.
- Tests check which species count as written, which terms F2 and F3 add, how they're spelled, and
  what the panel and the last row say of them, including “one of several ways”. Completions are
  compared with a model that tries each species on each side, and random skeletons are put among
  other notes to compare the panel with what's written.
- It's only tested that Tab, Shift-Tab, F2, F3 and F4 act when they should, and on the reaction that
  the panel shows. The same goes for the other keys, editing, undo, and the rest of the screen.
- Opening a file, keeping its byte-order mark, and noticing that another program has changed it are
  only tested.
- Tests check that the title says “(not saved)” and quitting asks when they should, and that the
  notes are kept through a full disk, a power cut or a signal.
- Tests check that Ctrl-Y puts back all that a run of Ctrl-K cut. It's tried with both kinds of line
  break, and with characters that join when what's between them is cut.

## Limits of reading

The editor has to guess where a reaction ends and the prose around it begins. This section says how
it guesses, and where it's known to misread a part or to leave one out in silence.

### Which arrows get a mark

- An arrow gets a mark if one of its terms is a formula, or would be but for its bonds, isotope
  number, repeated signs, fractional multiplier, or real subscripts or superscripts. So prose such
  as `A-B -> C-D` may get a `?` too.
- Any other arrow gets no mark, as in `h2o -> ice` and `H2O vapour -> liquid H2O`.

### A minus before an arrow

- A reaction is unreadable if an arrow that starts with `--` touches a formula that has no charge
  and no state, and another term has a charge or is an electron, as in `Ag+ + Cl-->AgCl`. Put a
  space before the arrow, as in `Cl- ->` or `Zn -->`.
- If no other term has a charge, or the arrow is just `->`, every dash belongs to the arrow. So
  `H2+O2-->H2O` is read as it's meant, but in `MnO4-->MnO2 + O2` and `Ag+ + Cl->AgCl` the MnO4 and
  the Cl have no charge.

### Dashes, dots and full stops

- A dash that stands alone is punctuation, and the reaction ends there, unless it takes electrons
  away. So `NaCl -> Na+ + Cl -` is read with no charge on the Cl, and in `C2H5OH - H2O -> C2H4` the
  C2H5OH isn't counted.
- Two hyphens are punctuation even before electrons, so the Zn isn't counted in `Zn -- 2e- -> Zn2+`.
- A reaction ends at a full stop that touches the word before it and has a space after it, at the
  `*` of emphasis, and before a number such as `-394`.
- It also ends at a dot beside an ordinary word, a measurement such as `25 C`, or a slip that looks
  like a word, such as `Nacl`.
- A number that follows any of these marks is taken for a multiplier. So in `CuSO4. 5H2O -> ...` and
  `CuSO4 - 5H2O -> ...` the CuSO4 isn't counted, and Shift-Tab or F4 can change the 5.

### Numbers

- A number before the first formula is its multiplier, even in `In 1909 N2 + ...`, `3CaO·Al2O3` or
  `13CO2`. Tab scales the others by it, Shift-Tab clears it, and F4 replaces it if it's wrong.
- The 2 isn't counted in `2 mol H2 + O2 -> H2O`, `2 * H2O -> ...` or `... -> CO 2`.

### Terms with no plus

- Only a `+` joins two terms. Whatever comes beyond a comma or a word such as `and`, with no `+`, is
  prose. So the CO isn't counted in `C + O2 -> CO2 and CO`.
- An aside in brackets is prose too, so the `(II)` isn't counted in `Fe3+ + e- -> Fe (II)`.

### Words around a plus

A reaction is unreadable if a plus joins a formula to words that run on to it, as in
`Zn + dil. HCl -> ...`. There may be words between the formula and the plus too, as in
`Zn granules + dil. HCl -> ...`. The formula isn't noticed, and isn't counted, in these cases:
- Punctuation outside brackets comes between, as in `... CO2 as a gas + hot, toxic CO`. The full
  stop of `dil.` or `conc.` hides nothing, and no comma or full stop hides a formula with an element
  that its side lacks and another side has.
- It's in an aside, in another reaction, or in a sum of its own, as in `... as with Mg + dil. HCl`
  and `... needs heat + MnO2`.
- The plus already has `heat` for its term (`... gives water + heat from H2`), or is a sign, as in
  `+2`, `+ 178 kJ` and `+ve`.
- It looks like a measurement (`12 C`, or `4 K` or `900C` after `at`), or like a word (`He`, `In`)
  whose elements the line lacks. One that can't be read, such as `C02`, `O₂` or `Fe++`, may be
  missed too.

### Conditions

A reaction with a condition before its arrow is unreadable. But `2 K` may be potassium, so a
condition is only known by these rules:
- A number and C, F, K, N, V or W, with or without a space, is one if it's the whole left side, and
  follows either `at`, or a formula that's in no other reaction and then only words or dashes. An
  aside in brackets counts as words. With two digits and a space, it's one after `at` even in a sum.
- Text that touches both two dashes and an arrow is one, as in `--Ni; 150 C-->`, if there's a
  formula before those dashes and after any earlier arrow.
- After a formula, other text between some dashes and an arrow of dashes is one if it has no `:` or
  `;`. With a space at either end, as in `H2O2 -- MnO2 --> ...`, the reaction also has to need a
  formula from before it, and the arrow has to be `-->` or longer, or a `->` that it touches.

Any other condition that's spelled like a formula is counted in place of the reactants, and the keys
can change its number. That happens in `CaCO3, heated to 900 C -> ...`, `CaCO3 at 900° C -> ...` and
`N2 + H2 --Fe; 450 C --> NH3`. A catalyst after a word, as in `N2 + H2 over Fe -> NH3`, is taken for
the reactant. So write conditions after the reaction, with a comma before them.

### Slashes

A `/` with a space on each side sets a reaction apart from a heading or from another reaction, as
`|` does. These are the exceptions:
- Between two numbers it's a fraction, so `Step 1 / 2H2 + ...` is unreadable. The n isn't noticed in
  `n / 2 O2 + ...`.
- After a reaction, a term beyond it is an alternative, unless that begins another reaction. So
  `C + O2 -> CO / CO2` is unreadable.
- Before a reaction, a formula that's in no other reaction may be an alternative. So
  `Zn / Mg + HCl -> ...` and `Uses of H2SO4 / Zn + HCl -> ...` are unreadable. End such a heading
  with a colon instead.
- But a lone formula there is a heading, and isn't counted, if the reaction has it as well or a
  multiplier follows the slash, as in `Na / 2K + Cl2 -> 2KCl`. A sum is only a heading if the
  reaction begins with its formulas, as in `Zn + acid / Zn + HCl -> ...`.

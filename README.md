# Reactions in the Margin

A full-screen terminal editor for chemistry notes. Type formulas in plain letters and digits, and it
shows them with subscripts and charges, counts the atoms on each side of an arrow, and puts its
verdict on each reaction in the margin. The file stays plain text, as you typed it.

    CH₄ + O₂ → CO₂ + H₂O                   │ › try 1 2 → 1 2
    Haber's process (N₂ + 3H₂ ⇌ 2NH₃)      │ ✓ balanced
    NaCl + H₂SO₄ → Na₂SO₄ + H₂O            │ ✗ Cl unmatched
    C + O₂ → CO + CO₂                      │ ∞ 2 independent ways

The panel below the notes has the counts and the explanation for the reaction at the cursor.

## Running it

    stet build
    tmp/main example.txt      # With no file, it edits notes.txt.

| Key | What it does |
|-|-|
| Tab | Writes in the multipliers on offer |
| Shift-Tab | Clears the reaction's multipliers |
| Ctrl-Z, Ctrl-R | Undo, redo |
| Ctrl-K, Ctrl-Y | Cuts to the end of the line, puts it back |
| Ctrl-S, Ctrl-Q | Saves, quits |
| F1 | Help |

## What to type

| | Examples |
|-|-|
| Formulas | `H2O`, `K4[Fe(CN)6]`, `CuSO4.5H2O`, `BF3*NH3`, `NaCl(aq)` |
| Hydrates with spaces, in a reaction | `CuSO4 · 5H2O`, `BF3 * NH3`, `Na2CO3 . 10 H2O`, `CuSO4.5 H2O` |
| Charges | `Na+`, `Fe3+`, `NH4+`, `SO42-`, `e-`, or with a caret to leave no doubt, `SO4^2-` and `I3^-` |
| Reactions | `H2 + O2 -> H2O`, `N2+H2<=>NH3`, `HgO + heat -> Hg + O2` |
| Fixed multipliers | Any that's written, even a 1, is kept: `8Al + O2 -> Al2O3` becomes `8Al + 6O2 -> 4Al2O3` |

A reaction is marked as unreadable if it has a space before a charge (`SO4 2-`), or takes electrons
away (`Zn - 2e-`). Write `SO4^2-`, and add the electrons on the other side.

Any other dash that stands alone is punctuation, and the reaction ends there. So `NaCl -> Na+ + Cl -`
is read with no charge on the Cl, and in `C2H5OH - H2O -> C2H4` the C2H5OH isn't counted. A
reaction also ends at a dot beside an ordinary word, at a `*` or a full stop that touches the word
before it and has a space after it, at a `*` that opens emphasis, and before a number such as `-2`.

## How sure it is

The first three points are about a reaction once it has been read, and about the verdict before it's
put into words.

- **Proved:** a reaction that has several independent balances is never judged to have just one.
- **Proved:** a reaction is never judged impossible if it has a balance, and fixed multipliers are
  never judged to clash if a balance keeps them.
- **Checked on every call:** an offer has positive whole multipliers, keeps the fixed ones, and
  conserves every element and the charge. It's proved that no offer gets past that check otherwise.
  The arithmetic is exact at any size.
- **Proved:** writing or clearing multipliers changes nothing in the line outside the places that
  were found for them. Finding those places, and putting the line back in the notes, is only tested.
- **Only tested:** reading formulas and reactions from text, the wording and the screen, editing and
  saving, and which elements are blamed. So are that an offer is the smallest, that a single balance
  isn't called several, and that a fraction is really needed. Verdicts are compared with a search of
  all small multipliers. Generated reactions, typed with spaces in their hydrates, with loose charges
  or with electrons taken away, have to be counted in full or marked as unreadable.

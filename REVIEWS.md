# Reviews

## 2027-01-09, after F4 and “not lowest”

**Tried.** About 390 lines in the built program, with Tab, Shift-Tab, F2, F3 and F4 on each: prose,
labels, conditions, charges, bonds and redox skeletons. Then 90,000 random lines of reactions among
words and signs, each read again after each key. Undo and redo, cutting, pastes of up to 5 MB, a
million lines, and screens down to 1 by 1. Files that were linked, replaced, removed or not UTF-8,
signals, and a closed terminal.

I saw no panic, no lost edit, and no wrong balance of the terms that were read. Both bugs are in
reading, and neither changes the notes.

### Bugs

**1. A reaction gets no mark at all if none of its terms can be read.**
- Input: any of these, on a line by itself.

      Fe++ + Ce++++ -> Fe+++ + Ce+++
      CH2=CH2 + H-H -> CH3-CH3
      CH3-CH2-CH=CH2 -> CH3-CH=CH-CH3
      U-238 -> Th-234 + He-4
      1/2 N2 + 3/2 H2 -> 1/2 N2H6

- Right answer: `?` in the margin, and the reason in the panel. NOTES.md says that a reaction with a
  bond, an isotope, `Ca++` or a multiplier that isn't whole “is marked as unreadable”, and rule 6 that
  nothing is left out in silence. `Fe++ -> Fe+++ + e-` does get “? can't read Fe++”.
- What it did: the margin is empty, and nothing says what's wrong. Tab only says “There's no reaction
  here that can be read.”
- The same goes for `CH₄ + O₂ → CO₂ + H₂O` with real subscripts, as when it's pasted from a web page
  or from this editor's own screen. It has the same characters on the screen as a line that's checked.
  `CH₄ + O₂ → CO + H₂O` does get “? can't read CH₄”.

**2. A `/` before a reaction is taken for its first multiplier.**
- Input: `Haber / N2 + H2 -> NH3`, or two reactions, as in `Fe2+ -> Fe3+ / MnO4- -> Mn2+`.
- Right answer: “› try 1 3 → 2” for the first, and two skeletons that F2 completes for the second, as
  with `|` in place of the `/`. NOTES.md lists both signs as punctuation.
- What it did: the first is marked “? whole numbers only”, and the panel says “The multiplier in
  “/ N2” has to be a whole number”. In the second, both reactions are unreadable, and the panel says
  to set “/ MnO4-” apart with punctuation. No key acts on them.
- `Haber / 2N2 + 6H2 -> 4NH3` is read, and has “Smallest (F4): N₂ + 3H₂ → 2NH₃”. But F4 refuses it as
  “would be misread”, and Shift-Tab makes it unreadable.

### For the owner to decide

README.md or NOTES.md allows each of these, but they could hurt. You've settled the last three
before, so they're only here for the new examples.

- **A count after a space is dropped, with a tick.** `C + O2 -> CO 2` is offered `2C + O2 -> 2CO 2`,
  which is then “✓ balanced”. So is `CO 2 (g)`, and `CO ₂`. Text from a PDF often has such spaces.
  Should a bare count after a reaction's last formula be pointed out, as `SO4 2-` is?
- **A word processor's dash hides a term.** `Zn - 2e- -> Zn2+` is pointed out, but with an en dash,
  `Zn – 2e- -> Zn2+` gets “Can't be balanced. Zn is only on the right.”
- **A temperature can be counted as carbon or potassium.** `CaCO3 heated to 900 C -> CaO + CO2` gets
  “✗ Ca and O unmatched”, and Shift-Tab deletes the 900. So do `CaCO3 — 900 C —> ...` and
  `CaCO3 -- 900 C -> ...`, and `CaCO3 above 1100 K -> ...` loses its 1100.
- **“not lowest” can be cut off.** At 80 columns, `4Na + 2Cl2 -> 4NaCl; 2H2 + O2 -> 2H2O` has the
  margin “✓ balanced… ✓ balanced”, and the panel never says “not lowest”. When you're marking, the
  only difference is the `…`.
- **F4 renumbers a label.** `Question 3 H2 + O2 -> H2O` becomes `Question 2 H2 + O2 -> 2H2O`, which is
  easy to miss.
- **A bond with spaces is punctuation.** On `CH3 - CH3 + O2 -> CO2 + H2O`, Tab writes
  `CH3 - 4CH3 + 7O2 -> 4CO2 + 6H2O`.
- **The last copy can go without a question.** If another program removes the file and you've made no
  change, Ctrl-Q quits at once, even after Ctrl-S has said “Not saved”.

## 2027-01-09, a second look at the same code

**Tried.** About 350 lines in the built program: words around terms, conditions, Markdown and tables,
ways to write a charge, half-equations in acid and base, and the panel for several balances. The
editor's other keys with both kinds of line break, a resize during a cut, and 1,500 random runs of 50
keys on wide, joined and control characters, each undone to its start. Suspending from a dialog and
then losing the terminal, two editors on one file, a missing folder, an embedded image of 400 KB, a
reaction of 150 products and a chain of 100 sides.

I saw no panic and no lost edit, and nothing that took minutes. Both bugs are in reading, and are
other than the two above.

### Bugs

**1. A term is dropped in silence if there are words on both sides of its plus.**
- Input: any of these, on a line by itself.

      C + O2 -> CO2 (main product) + some CO
      3C + 2O2 -> CO2 (main product) + about 2CO
      CH4 + O2 -> CO2 + H2O (water vapour) + some CO
      Zn granules + dil. HCl -> ZnCl2 + H2
      CaCO3 (marble chips) + dil. HCl -> CaCl2 + H2O + CO2

- Right answer: `?` in the margin, and no key changes the line. README.md says that a reaction “with
  words among its terms” is marked as unreadable, and rule 6 that no part is left out in silence. With
  words on just one side of the plus, it is: `Zn + dil. HCl -> ...` and `Zn granules + HCl -> ...` get
  “? stray Zn”, and `... CO2 (main product) + CO` gets “? stray CO”.
- What it did: the first is “✓ balanced”, though with its CO it isn't, and has several balances
  (rule 3). The second is right as typed, but gets “✗ C and O off as fixed”. F4 then makes it
  `C + O2 -> CO2 (main product) + about 2CO`, which is wrong, and marks that “✓ balanced”.
- The third is offered “› try 1 2 → 1 2”, and is “✓ balanced” after Tab. The last two get
  “✗ Zn unmatched” and “✗ Ca, O and C unmatched”, as in “Can't be balanced. Zn is only on the right.”
  Both can be balanced (rule 5).

**2. Some conditions are counted in place of the reactants.**
- Input: any of these, on a line by itself.

      CaCO3 at 900C -> CaO + CO2
      He(g) at 4 K -> He(l)
      H2O at 2 V -> H2 + O2
      C2H4 + H2 --Ni; 150 C--> C2H6
      C2H4 + H2 --cat: Ni--> C2H6
      KClO3 --cat. MnO2→ KCl + O2

- Right answer: “? conditions not read”, and no key changes the line. NOTES.md says that a reaction
  with a condition is unreadable, and that a condition is “a measurement after `at`, or what stands
  between some dashes and an arrow's head”. `at 900 C`, `at 12 V`, `--Ni, 150 C-->` and
  `--cat. MnO2-->` all get that answer.
- What it did: the reactants aren't counted, and each line gets `✗`. The first is counted as 900
  carbon atoms, with “Can't be balanced. Ca is only on the right.”
- Shift-Tab deletes the temperature, and gives `CaCO3 at C -> CaO + CO2` and `He(g) at K -> He(l)`
  (rule 2). F2 on the fourth writes `C2H4 + H2 --Ni; 150 C + 450H+ + 450e- --> 75C2H6`, which is marked
  “✓ balanced, not lowest”.

### For the owner to decide

README.md or NOTES.md allows each of these, or doesn't say.

- **A multiplier with a times sign can be passed over.** `2 × H2O -> 2H2 + O2` is pointed out, but on
  `2 * H2O -> 2H2 + O2` Tab writes `2 * 2H2O -> 2H2 + O2`, which is “✓ balanced”. So it does with `·`.
- **A charge after a round bracket is a count.** `(SO4)2- + Ba2+ -> BaSO4` can't be balanced, as it's
  read with two sulfates and one minus. `Fe3+ + SCN- -> Fe(SCN)2+` is offered “1 2 → 1”, with no hint
  that the usual ion, with one SCN, needs a caret.
- **A reaction that goes on to the next line is judged by its first.** `CH4 + O2 -> CO2`, with
  `+ H2O` below it, gets “✗ H unmatched”. Should a plus at the start of the next line be pointed out?
- **Ctrl-Z in a dialog leaves the editor.** It's undo elsewhere, but in the help or in “Save your
  changes first?” it suspends the program and shows the shell. Nothing is lost, and `fg` brings it back.
- **Saving parts a hard link.** The file's other name keeps the old notes.

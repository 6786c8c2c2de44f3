# Reviews

## 2027-01-09, after F4 and “not lowest”

**Tried.** About 390 lines in the built program, with Tab, Shift-Tab, F2, F3 and F4 on each: prose,
labels, conditions, charges, bonds and redox skeletons. Then 90,000 random lines of reactions among
words and signs, each read again after each key. Undo and redo, cutting, pastes of up to 5 MB, a
million lines, and screens down to 1 by 1. Files that were linked, replaced, removed or not UTF-8,
signals, and a closed terminal.

I saw no panic, no lost edit, and no wrong balance of the terms that were read. Both bugs are in
reading, and neither changes the notes.

### Bugs

**1. A reaction gets no mark at all if none of its terms can be read.**
- Input: any of these, on a line by itself.

      Fe++ + Ce++++ -> Fe+++ + Ce+++
      CH2=CH2 + H-H -> CH3-CH3
      CH3-CH2-CH=CH2 -> CH3-CH=CH-CH3
      U-238 -> Th-234 + He-4
      1/2 N2 + 3/2 H2 -> 1/2 N2H6

- Right answer: `?` in the margin, and the reason in the panel. NOTES.md says that a reaction with a
  bond, an isotope, `Ca++` or a multiplier that isn't whole “is marked as unreadable”, and rule 6 that
  nothing is left out in silence. `Fe++ -> Fe+++ + e-` does get “? can't read Fe++”.
- What it did: the margin is empty, and nothing says what's wrong. Tab only says “There's no reaction
  here that can be read.”
- The same goes for `CH₄ + O₂ → CO₂ + H₂O` with real subscripts, as when it's pasted from a web page
  or from this editor's own screen. It has the same characters on the screen as a line that's checked.
  `CH₄ + O₂ → CO + H₂O` does get “? can't read CH₄”.

**2. A `/` before a reaction is taken for its first multiplier.**
- Input: `Haber / N2 + H2 -> NH3`, or two reactions, as in `Fe2+ -> Fe3+ / MnO4- -> Mn2+`.
- Right answer: “› try 1 3 → 2” for the first, and two skeletons that F2 completes for the second, as
  with `|` in place of the `/`. NOTES.md lists both signs as punctuation.
- What it did: the first is marked “? whole numbers only”, and the panel says “The multiplier in
  “/ N2” has to be a whole number”. In the second, both reactions are unreadable, and the panel says
  to set “/ MnO4-” apart with punctuation. No key acts on them.
- `Haber / 2N2 + 6H2 -> 4NH3` is read, and has “Smallest (F4): N₂ + 3H₂ → 2NH₃”. But F4 refuses it as
  “would be misread”, and Shift-Tab makes it unreadable.

### For the owner to decide

README.md or NOTES.md allows each of these, but they could hurt. You've settled the last three
before, so they're only here for the new examples.

- **A count after a space is dropped, with a tick.** `C + O2 -> CO 2` is offered `2C + O2 -> 2CO 2`,
  which is then “✓ balanced”. So is `CO 2 (g)`, and `CO ₂`. Text from a PDF often has such spaces.
  Should a bare count after a reaction's last formula be pointed out, as `SO4 2-` is?
- **A word processor's dash hides a term.** `Zn - 2e- -> Zn2+` is pointed out, but with an en dash,
  `Zn – 2e- -> Zn2+` gets “Can't be balanced. Zn is only on the right.”
- **A temperature can be counted as carbon or potassium.** `CaCO3 heated to 900 C -> CaO + CO2` gets
  “✗ Ca and O unmatched”, and Shift-Tab deletes the 900. So do `CaCO3 — 900 C —> ...` and
  `CaCO3 -- 900 C -> ...`, and `CaCO3 above 1100 K -> ...` loses its 1100.
- **“not lowest” can be cut off.** At 80 columns, `4Na + 2Cl2 -> 4NaCl; 2H2 + O2 -> 2H2O` has the
  margin “✓ balanced… ✓ balanced”, and the panel never says “not lowest”. When you're marking, the
  only difference is the `…`.
- **F4 renumbers a label.** `Question 3 H2 + O2 -> H2O` becomes `Question 2 H2 + O2 -> 2H2O`, which is
  easy to miss.
- **A bond with spaces is punctuation.** On `CH3 - CH3 + O2 -> CO2 + H2O`, Tab writes
  `CH3 - 4CH3 + 7O2 -> 4CO2 + 6H2O`.
- **The last copy can go without a question.** If another program removes the file and you've made no
  change, Ctrl-Q quits at once, even after Ctrl-S has said “Not saved”.

# Notes

## Rules that must always hold
1. An offered balance conserves every element and the total charge exactly.
2. Tab and Shift-Tab change only the multipliers in front of formulas, and never a count inside one.
3. A reaction with several independent solutions is never presented as having just one.
4. An offer keeps the multipliers that I fixed, and the rest are the smallest whole ones.
5. I'm never told that a reaction can't be balanced when it can.
6. No part of a reaction is left out of the count in silence. It's counted, or I'm told that it can't
   be read.
7. My notes are saved as I typed them, and aren't lost unless I choose to discard them.
8. Ctrl-Y straight after any run of Ctrl-K that cut something gives me back my notes exactly.
9. The multipliers that I'm shown in an offer are the ones that Tab writes, in the reaction at the
   cursor.
10. I'm never told that my notes are saved when they aren't.
11. Once F2 or F3 has added a term, the line is read as the reaction that the panel showed, and
    conserves every element and the charge.
12. F2 and F3 only insert multipliers, water, the medium's ion, electrons and their spaces, in one
    reaction. Nothing that I typed is changed or removed.
13. Several independent completions are never presented as just one.
14. Once F4 has changed a line, the reaction is balanced and in lowest terms, and is the one that the
    panel showed.
15. F4 changes only the multipliers of one reaction, and never adds or removes a term.
16. Tab, Shift-Tab, F2, F3 and F4 never change an unreadable reaction, or the number in a condition.

Rules 2, 6, 15 and 16 hold within the limits of reading that README.md gives.

## Other rules

### Reading
- With no caret, one digit before a sign is the charge after a lone element or `]`, and otherwise a
  count. Of several digits the last is the charge, unless it's 0 or 1 or would leave a count of 1.
  A caret overrules this, as in `I3^-`. The panel's hint about that comes with `✗`, and not with an
  offer.
- Groups use `()`, `[]` or `{}`. D is an element of its own. A count can't begin with 0, and
  `Fe(III)` is a name and not a formula.
- `*` and `·` join any two compounds, but a full stop only joins water, so a decimal is refused.
  In a reaction, `•`, `⋅` and five other raised dots mean the same as `·`.
- In a reaction, `·` may have a space on either side, `*` and a full stop on both or neither, and the
  count may have one after it. It's read as it is without the spaces, so `Fe2O3 · xH2O` is unreadable.
- Between two compounds, a `*` with a space on one side is emphasis if another one pairs up with it.
  Otherwise the reaction is unreadable.
- A dot beside an ordinary word is punctuation. Beyond a dot at either end of a reaction, `KF`, `HI`
  and a slip such as `CuS04` are compounds, and `Q1` and a measurement such as `25 C` are words.
- There, a lone capital such as `S` is in doubt, and so are `I`, `In` and `OK` if the line's formulas
  have all their elements, and a slip such as `NaCL` if they have its first. A word in doubt is
  counted if it has an element that its side lacks and another side has. Otherwise the reaction is
  unreadable, as in `Part B · 2H2 + O2 -> 2H2O`.
- Between two arrows, a compound after a spaced dot is counted if its side needs it in the same way,
  or if it's water and the first side has H and O. Otherwise the reaction is unreadable.
- Between two compounds, an `x` or any sign that isn't punctuation, such as `×`, `=` or `&`, makes
  the reaction unreadable. Dashes, quotes, brackets, `|`, `/`, `#` and the `∆` of `∆H` are punctuation.
- A `/` with a space on each side sets a reaction apart from what's before it, as `|` does. But the
  reaction is unreadable if the slash is between two numbers, or beside an alternative: after the
  reaction, a term that begins no other, and before it, a formula that's in no reaction. That one is
  a heading if the reaction has it too, or if a multiplier follows the slash. A sum is only a heading
  if the reaction begins with its formulas, as in `Zn + acid / Zn + HCl -> ...`.
- A full stop with a space on both sides, between two formulas of which the second isn't water, is
  punctuation if there's a sentence or a reaction on each side. Otherwise the reaction is unreadable.
- After a reaction's formula and a space, digits and a sign make the reaction unreadable, if they
  stand alone or have just a state or punctuation after them. So do `^2-`, `²⁻`, `(2-)` and `-2`,
  with any short dash for the minus, but `2-3`, `-394`, `-2 kJ` and `(-)` are prose.
- A dash of any kind after a formula makes the reaction unreadable if electrons come next, as in
  `Zn - 2e-`, `Zn –2e-`, `Zn—2e-` or `Zn - 2e`. One after the electrons, as in `2e- - Zn is lost`, is
  punctuation.
- Bonds (`CH2=CH2`), isotopes (`C-14`), `Fe+3`, `Ca++` and conditions aren't read. A reaction with
  one is marked as unreadable, as is one with a multiplier that isn't a whole number from 1 up.
- An arrow gets a mark if one of its terms is a formula, or would be but for its bonds, isotope
  number, repeated signs, fractional multiplier, or real subscripts or superscripts. If an unreadable
  reaction has any of the last two, the panel says to type plain digits and signs.
- A number and C, F, K, N, V or W, with or without a space, is a condition if it's the whole left
  side, and follows `at`, or a formula that's in no other reaction and then only words or dashes. An
  aside in brackets counts as words. With two digits and a space, it's one after `at` even in a sum.
- Text that touches both two dashes and an arrow is a condition, if there's a formula before those
  dashes and after any earlier arrow.
- So is other text between some dashes and an arrow of dashes, if it has no `:` or `;`. With spaces
  around it, as in `H2O2 -- MnO2 --> ...`, it's only taken for one if the arrow is long and the
  reaction needs a formula from before the dashes.
- In a sentence, English words such as `In` and `He`, most words in capitals and names with a count
  of 1, such as `H1N1`, are left as words. In a reaction they're formulas.
- A reaction is on one line, which may have prose and other reactions too. A formula beside it needs
  a plus or punctuation between them, with or without a number in front. So does `KF`, and so does `C`
  or `In` if the line's formulas have all its elements, and a slip such as `C02` or `Ca++`. A bare
  number before its first formula is a multiplier. One that touches a sign, as in `•2 H2`, makes the
  reaction unreadable, and so does a letter such as `n`. `Q2`, `Fig.2` and `#2` are labels.
- If a plus joins a formula to words that run on to a reaction, as in `Zn + dil. HCl -> ...`, the
  reaction is unreadable. Punctuation outside brackets sets the two apart, but not the full stop of
  `dil.` or `conc.`, nor any comma or full stop if the reaction's side needs that formula.
- The same goes for a formula with words between it and the plus too, as in
  `Zn granules + dil. HCl -> ...`. That's any that would be counted or in doubt beyond a dot, but not
  `4 K` or `900C` after `at`.
- A plus that touches a word and has a space after it is a charge if that word could take one, as in
  `H2+ O2`. Otherwise it joins two terms, as in `H2(g)+ O2`.
- A no-break space, or any other kind, parts words. Inside a term, it makes the reaction unreadable.
- Arrows are `->`, `=>`, `<-`, `<->`, `<=>`, of any length, and `→`, `←`, `↔`, `⇌`, `⇄` and their
  usual variants, such as `⟶`, `⇋`, `⇔` and `—>`. `=`, `<=` and `⇒` aren't arrows.
- `heat`, `energy`, `light`, `hv` and `hν` may be terms, and count for nothing.

### Balancing
- For Tab, F2 and F3, every written multiplier is fixed, including a 1 and those of an offer that I
  accepted.
- The reaction at the cursor is the last one on its line that starts at or before it, or else the
  first. The panel, Tab, Shift-Tab, F2, F3 and F4 all go by that one.
- Every term needs a multiplier of at least 1 on the side where it's written.
- In a chain such as `O -> O2 -> O3`, all of the sides have to agree.
- The counts are of the line as it stands, where a blank is 1. In an offer, a blank is free.
- A reaction with several independent balances gets an offer only once enough multipliers are fixed
  for the rest to follow, and is still marked as having several. Until then the editor doesn't search
  for whole numbers that would fit. It shows up to three of the independent balances.
- An offer that's too long for the margin ends in `…`, and leaves out any number that doesn't fit
  whole.

### Completing
- The step is chosen from the formulas alone, so my multipliers never bring in electrons.
- A species that I've written as a term is known by its atoms and charge, and is never added on either
  side. `H3O+` counts as `H+`, and a hydrate's water isn't a term.
- Added terms go after their side's last term, even if that's `heat`, in the order water, ion,
  electrons. One that would touch the arrow gets a space. A cursor at that place moves past them.
- They get states if all my formulas other than electrons have one. `↑` and `↓` count as states.
- The panel spells a completion as it does an offer, with no `heat` and no 1. “One of several ways”
  comes before it, so that a small screen can't cut off just those words.
- Past step 1, a key that writes nothing gives the first of these that applies: “one arrow”, “not in
  acid” or “not in base”, “can't be completed”, “your multipliers”, “several ways”, “would be misread”.
- “Would be misread” is only about the reaction that's completed. The rest of its line is read as if
  I'd typed the new terms.
- As with Tab, a fraction is only found once my multipliers leave no choice. Until then I'm told
  “several ways”.

### Lowest terms
- A reaction that's balanced as written is “not lowest” if all its multipliers share a factor over 1.
  A blank counts as 1, and `heat` doesn't count. If it has several independent balances, its margin
  is “∞ not unique, not lowest”, since there's no room for “balanced” too.
- The panel has “Smallest (F4):” after the counts, whenever a multiplier that I wrote differs from
  the smallest balance's. It's spelled as an offer is, with no `heat` and no 1.
- F4 leaves a multiplier that's right as I typed it, even a 1. A wrong one is replaced and keeps its
  spaces, or goes with them if 1 is right. A blank is filled as Tab fills it. It's one undo step.
- F4 changes nothing if the reaction would then be read differently, as in
  `In 1909 2N2 + 6H2 -> 4NH3`, where 1909 would become a multiplier. The panel still shows the balance.
  As with F2 and F3, that's only about the reaction that's changed.

### Cutting
- After any other key or a paste, Ctrl-K starts a new cut. At the very end of the notes it cuts
  nothing, and the last cut is kept. Each press is an undo step.
- Ctrl-Y puts back the last cut, byte for byte, as often as it's pressed. Ctrl-U, Ctrl-W, Alt-D and
  Backspace with Alt or Ctrl cut too, and each press of those is a cut by itself.

### Saving
- “(not saved)” follows only my own changes, and not another program's.
- Quitting, by Ctrl-Q or Ctrl-C, asks about unsaved work. So does saving over another program's change.
- If the terminal closes or a signal stops the editor, unsaved work is saved to the file. If that
  fails, it's added to rescued-notes.txt in the working folder, or as a last resort printed.
- A file that isn't UTF-8 is refused. Line breaks are kept as they are, and a byte-order mark stays
  at the start. Enter types the file's kind of line break, but a pasted one is always LF.

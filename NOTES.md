# Notes

## Rules that must always hold
1. An offered balance conserves every element and the total charge exactly. It keeps the multipliers
   that I fixed, and the rest are the smallest whole ones.
2. Tab, Shift-Tab, F2, F3 and F4 change only the reaction at the cursor. Tab, Shift-Tab and F4
   change only the multipliers in front of its formulas, and never a count inside one or which terms
   it has. F2 and F3 only insert multipliers, water, the medium's ion, electrons and their spaces,
   and change or remove nothing that I typed.
3. Several independent balances or completions are never presented as just one.
4. A key writes what I was shown. Tab writes the offer's multipliers. Once F2 or F3 has added a
   term, or F4 has changed a line, it's read as the reaction that the panel showed, and conserves
   every element and the charge. After F4, it's also in lowest terms.
5. I'm never told that a reaction can't be balanced when it can.
6. No part of a reaction is left out of the count in silence. It's counted, or I'm told that it
   can't be read.
7. Tab, Shift-Tab, F2, F3 and F4 never change an unreadable reaction, or the number in a condition.
8. My notes are saved as I typed them, and aren't lost unless I choose to discard them. I'm never
   told that they're saved when they aren't.
9. Ctrl-Y straight after any run of Ctrl-K that cut something gives me back my notes exactly.

Rules 6 and 7, and what rule 2 says of Tab, Shift-Tab and F4, hold within the limits of reading that
README.md gives.

## Other rules
These are the ones that neither SPEC.md nor README.md gives.

### Reading
- With no caret, one digit before a sign is the charge after a lone element or `]`, and otherwise a
  count. Of several digits the last is the charge, unless it's 0 or 1 or would leave a count of 1.
  A caret overrules this, as in `I3^-`. The panel's hint about that comes with `✗`, and not with an
  offer.
- Groups use `()`, `[]` or `{}`. D is an element of its own. A count can't begin with 0, and
  `Fe(III)` is a name and not a formula.
- `*` and `·` join any two compounds, but a full stop only joins water, so a decimal is refused.
  In a reaction, `•`, `⋅` and five other raised dots mean the same as `·`.
- In a reaction, `·` may have a space on either side, `*` and a full stop on both or neither, and
  the count may have one after it. It's read as it is without the spaces, so `Fe2O3 · xH2O` is
  unreadable.
- Between two compounds, a `*` with a space on one side is emphasis if another one pairs up with it.
  Otherwise the reaction is unreadable.
- Beyond a dot at either end of a reaction, `KF`, `HI` and a slip such as `CuS04` are compounds, and
  `Q1` is a word.
- There, a lone capital such as `S` is in doubt, and so are `I`, `In` and `OK` if the line's
  formulas have all their elements, and a slip such as `NaCL` if they have its first. A word in
  doubt is counted if it has an element that its side lacks and another side has. Otherwise the
  reaction is unreadable, as in `Part B · 2H2 + O2 -> 2H2O`.
- Between two arrows, a compound after a spaced dot is counted if its side needs it in the same way,
  or if it's water and the first side has H and O. Otherwise the reaction is unreadable.
- Between two compounds, an `x` is an unknown sign, and so is any sign that isn't punctuation, such
  as `=` or `&`. Dashes, quotes, brackets, `|`, `/`, `#` and the `∆` of `∆H` are punctuation.
- A full stop with a space on both sides, between two formulas of which the second isn't water, is
  punctuation if there's a sentence or a reaction on each side. Otherwise the reaction is
  unreadable.
- After a reaction's formula and a space, digits and a sign make the reaction unreadable, if they
  stand alone or have just a state or punctuation after them. So do `^2-`, `²⁻`, `(2-)` and `-2`,
  with any short dash for the minus, but `2-3`, `-394`, `-2 kJ` and `(-)` are prose.
- A dash of any kind after a formula makes the reaction unreadable if electrons come next, as in
  `Zn - 2e-`, `Zn –2e-`, `Zn—2e-` or `Zn - 2e`. One after the electrons, as in `2e- - Zn is lost`,
  is punctuation.
- If an unreadable reaction has real subscripts or superscripts, the panel says to type plain digits
  and signs, whatever else is wrong with it.
- In a sentence, English words such as `In` and `He`, most words in capitals and names with a count
  of 1, such as `H1N1`, are left as words. In a reaction they're formulas.
- A line may have several reactions. A formula beside one needs a plus or punctuation between them,
  with or without a number in front. So does `KF`, and so does `C` or `In` if the line's formulas
  have all its elements, and a slip such as `C02` or `Ca++`.
- A first multiplier that touches a sign, as in `•2 H2`, makes the reaction unreadable, and so does
  a letter such as `n` in its place. `Q2`, `Fig.2` and `#2` are labels.
- With words between it and a plus, a word is taken for a formula if it would be counted or in doubt
  beyond a dot.
- A plus that touches a word and has a space after it is a charge if that word could take one, as in
  `H2+ O2`. Otherwise it joins two terms, as in `H2(g)+ O2`.
- A no-break space, or any other kind, parts words. Inside a term, it makes the reaction unreadable.
- Arrows are `->`, `=>`, `<-`, `<->`, `<=>`, of any length, and `→`, `←`, `↔`, `⇌`, `⇄` and their
  usual variants, such as `⟶`, `⇋`, `⇔` and `—>`. `=`, `<=` and `⇒` aren't arrows.
- `heat`, `energy`, `light`, `hv` and `hν` may be terms, and count for nothing.

### Balancing
- Every term needs a multiplier of at least 1 on the side where it's written.
- In a chain such as `O -> O2 -> O3`, all of the sides have to agree.
- The counts are of the line as it stands, where a blank is 1. In an offer, a blank is free.
- A reaction with several independent balances gets an offer only once enough multipliers are fixed
  for the rest to follow, and is still marked as having several. Until then the editor doesn't
  search for whole numbers that would fit. It shows up to three of the independent balances.
- An offer that's too long for the margin ends in `…`, and leaves out any number that doesn't fit
  whole.

### Completing
- A species that I've written as a term is known by its atoms and charge. A hydrate's water isn't a
  term.
- Added terms go after their side's last term, even if that's `heat`, in the order water, ion,
  electrons. One that would touch the arrow gets a space. A cursor at that place moves past them.
- They get states if all my formulas other than electrons have one. `↑` and `↓` count as states.
- The panel spells a completion as it does an offer, with no `heat` and no 1. “One of several ways”
  comes before it, so that a small screen can't cut off just those words.
- Past step 1, a key that writes nothing gives the first of these that applies: “one arrow”, “not in
  acid” or “not in base”, “can't be completed”, “your multipliers”, “several ways”, “would be
  misread”.
- For F2, F3 and F4, “would be misread” is only about the reaction that's changed. The rest of its
  line is read as if I'd typed the change.
- As with Tab, a fraction is only found once my multipliers leave no choice. Until then I'm told
  “several ways”.

### Cutting
- After any other key or a paste, Ctrl-K starts a new cut. At the very end of the notes it cuts
  nothing, and the last cut is kept. Each press is an undo step.
- Ctrl-Y puts back the last cut, byte for byte, as often as it's pressed. Ctrl-U, Ctrl-W, Alt-D and
  Backspace with Alt or Ctrl cut too, and each press of those is a cut by itself.

### Saving
- “(not saved)” follows only my own changes, and not another program's.
- Quitting, by Ctrl-Q or Ctrl-C, asks about unsaved work. So does saving over another program's
  change.
- If the terminal closes or a signal stops the editor, unsaved work is saved to the file. If that
  fails, it's added to rescued-notes.txt in the working folder, or as a last resort printed.
- A file that isn't UTF-8 is refused. Line breaks are kept as they are, and a byte-order mark stays
  at the start. Enter types the file's kind of line break, but a pasted one is always LF.

Lecture 4: balancing equations

In a flame, CH4 burns to CO2 and H2O. Put the cursor on a reaction and press Tab.
CH4 + O2 -> CO2 + H2O
Haber's process (N2 + 3H2 <=> 2NH3) is balanced already.

Groups and charges: K4[Fe(CN)6], CuSO4.5H2O, SO4^2-, Fe3+.
Ca(OH)2 + H3PO4 -> Ca3(PO4)2 + H2O
MnO4- + Fe2+ + H+ -> Mn2+ + Fe3+ + H2O

F2 completes a skeleton in acid, and F3 in base:
Cr2O7^2- + Fe2+ -> Cr3+ + Fe3+

Tab keeps a multiplier that you write:
8Al + O2 -> Al2O3

F4 puts a reaction in lowest terms:
4H2 + 2O2 -> 4H2O

Some have no balance, and some have several:
NaCl + H2SO4 -> Na2SO4 + H2O
C + O2 -> CO + CO2

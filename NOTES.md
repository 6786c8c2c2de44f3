# Notes

## Open questions
- **Which multipliers has she "fixed herself"?** The notes are plain text, so every multiplier that
  is written counts as fixed, including a written 1 and those of an offer that she accepted.
- **What does a digit before a sign mean?** `Fe3+` and `NH4+` look alike. The editor follows the
  usual reading and shows it, and a caret, as in `I3^-`, leaves no doubt.

## Rules that must always hold
1. An offered balance conserves every element and the total charge exactly.
2. Balancing changes only the multipliers in front of formulas.
3. A reaction with several independent solutions is never presented as having just one.
4. An offer keeps the multipliers that I fixed, and the rest are the smallest whole ones.
5. I'm never told that a reaction can't be balanced when it can.
6. A term that can't be read is pointed out, and is never left out of the count in silence.
7. My notes are saved as I typed them, and aren't lost unless I choose to discard them.

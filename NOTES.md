# Notes

## Open questions
None.

## Rules that must always hold
1. My circuit gives the results that quantum mechanics predicts, with five qubits or five thousand.
2. If I measure a qubit or an operator twice in succession, I get the same answer.
3. My randomness is used only when the outcome is truly undetermined.
4. If I apply operations and then their inverses, I get an equal state back, including its signs.
5. Two states are equal exactly when no experiment could tell them apart, however each was made.
6. A call that's refused, or whose coin fails, leaves my state as it was.
7. Measuring an operator reveals that operator and nothing more: every operator that commutes with
   it, and was certain, keeps its value.
8. Every stabilizer that a state lists can be read back, and peeking at it on that state gives 0.
9. After I reset a qubit, it's certain to be 0, and every other qubit whose outcome was certain
   still has that outcome.

## Other rules
- A controlled-not is refused for a missing control first, then for a missing target, and only then
  for being its own control.
- An operator's text is in the short form if a digit follows its first letter.
- The position of a fault in that text includes any sign. A number that's too large, or names a
  qubit again, is reported at its first digit.
- A qubit's number in that text may be up to 2⁶³ - 1, and may have leading zeros.

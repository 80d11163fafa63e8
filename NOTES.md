# Notes

## Open questions
None.

## Rules that must always hold
1. My circuit gives the results that quantum mechanics predicts, with five qubits or five thousand.
2. If I measure a qubit or an operator twice in succession, I get the same answer.
3. My randomness is used only when the outcome is truly undetermined.
4. If I apply operations and then their inverses, I get an equal state back, including its signs.
5. Two states are equal exactly when no experiment could tell them apart, however each was made.
6. A call that's refused leaves my state as it was.
7. Measuring an operator reveals that operator and nothing more: every operator that commutes with
   it, and was certain, keeps its value.
8. Every stabilizer that a state lists can be read back, and peeking at it on that state gives 0.
9. After I reset a qubit, it's certain to be 0.
10. Resetting one qubit never changes another qubit's outcome that was certain.

## Other rules
- A state may have no qubits. There's no upper limit but memory. Allow the whole n²/2 bytes for n
  qubits, however simple the state.
- The table may be that of the inverse circuit. No answer depends on it.
- A certain measurement, a reset of a qubit that's certain to be 0, and a call that fails change
  nothing, even where that's slower.
- A reset flips the coin whenever its qubit's outcome is undetermined, entangled or not.
- Measuring every qubit takes at most twice as long as it would with needless gates among the
  measurements, and resetting them at most twice as long as by hand. Neither order of `==` takes
  over twice as long as the other. README.md lists the exceptions.
- States with different numbers of qubits are unequal, and comparing them isn't an error.
- A refused circuit reports its first bad gate, in the order written, even when it's being undone.
- An operator's text is in the short form if a digit follows its first letter.
- Refused text reports its first fault, at a position that counts from 0 and includes any sign. A
  number that's too large, or names a qubit again, is reported at its first digit.
- A qubit's number may be up to 2⁶³ - 1, and may have leading zeros, which print as written.

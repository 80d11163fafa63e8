# Notes

## Open questions
- **Does "the standard stabilizer tableau" fix which way the table runs?** We took it not to. The
  table has the standard 2n rows, each with an X bit and a Z bit for every qubit, but it's the
  tableau of the circuit's inverse, and a row's sign is stored as a power of i. That makes gates and
  certain measurements work on 64 qubits at a time too. No answer depends on it, and callers who ask
  for the stabilizers get the textbook's rows, with a plain + or -.

## Rules that must always hold
1. My circuit gives the results that quantum mechanics predicts, with five qubits or five thousand.
2. If I measure a qubit twice in succession, I get the same answer.
3. My randomness is used only when the outcome is truly undetermined.
4. If I apply operations and then their inverses, I get an equal state back, including its signs.
5. Two states are equal exactly when no experiment could tell them apart, however each was made.
6. A call that's refused leaves my state as it was.

## Other rules
- A state may have no qubits. There's no upper limit but memory.
- States with different numbers of qubits are unequal, and comparing them isn't an error.
- A refused circuit reports its first bad gate, in the order written, even when it's being undone.

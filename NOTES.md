# Notes

## Open questions
- **Does "the standard stabilizer tableau" fix which way the table runs?** We took it not to. The
  table has the standard 2n rows, each with an X bit and a Z bit for every qubit, but it's the
  tableau of the circuit's inverse, and a row's sign is stored as a power of i. That makes gates and
  certain measurements work on 64 qubits at a time too. No answer depends on it, and callers who ask
  for the stabilizers get the textbook's rows, with a plain + or -.
- **Should a certain measurement always be quick?** We have it change nothing, so it may take a row
  product for each collapse that's waiting, until the next gate. If 1,111 of 10,000 qubits have been
  measured, and the rest each hold their parity, reading them all takes 170 ms, against 0.5 ms after
  any gate. `measure` could apply the collapses instead, but it would then only promise an equal
  state, and `peek` would stay slow.
- **Should `State.new` refuse a state that won't fit in memory?** We set no limit, and memory is only
  taken as it's used. So a million qubits can be made and lightly used in 400 MB, but a copy or a
  long circuit then needs 500 GB, and the system may kill the program. The alternative is a limit
  that the caller can raise.

## Rules that must always hold
1. My circuit gives the results that quantum mechanics predicts, with five qubits or five thousand.
2. If I measure a qubit twice in succession, I get the same answer.
3. My randomness is used only when the outcome is truly undetermined.
4. If I apply operations and then their inverses, I get an equal state back, including its signs.
5. Two states are equal exactly when no experiment could tell them apart, however each was made.
6. A call that's refused leaves my state as it was.

## Other rules
- A state may have no qubits. There's no upper limit but memory.
- States with different numbers of qubits are unequal, and comparing them isn't an error.
- A refused circuit reports its first bad gate, in the order written, even when it's being undone.

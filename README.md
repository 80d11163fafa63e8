# stabilizer
A Stet package that simulates quantum circuits exactly, on thousands of qubits, as long as they keep
to Hadamard, phase and controlled-not gates, products of Xs, Ys and Zs, and measurements.

Add it to your program with `stet add DIR quantum/stabilizer`, where DIR is this folder.

```stet
import quantum/stabilizer { Gate, State }

fn main() {
  bell: List<Gate> = [:hadamard(0), :cnot(0, 1)]
  var state = State.new(2)
  state.run(bell)
  Console.print(state.stabilizers().join(" "))  // +XX +ZZ

  state.undo(bell)
  Console.print("{state == State.new(2)}")  // true

  state.run(bell)
  first = state.measure(0, () => Random.below(2))
  second = state.measure(1, () => Random.below(2))  // This one is certain, so it flips no coin.
  Console.print("{first}{second}")                  // 00 or 11
}
```

demo/main.stet goes on to teleportation and 5,000 entangled qubits. To try it, run
`stet build demo/main.stet -o tmp/demo && tmp/demo`.

## Calls
| Call | What it does |
|-|-|
| `State.new(n)` | Makes n qubits, numbered from 0, that are all 0. n may be 0, and only memory limits it. |
| `apply(gate)` | Applies `:hadamard(q)`, `:phase(q)`, `:inverse_phase(q)` or `:cnot(control, target)`. |
| `run(gates)` | Applies the gates in order. |
| `undo(gates)` | Applies each `gate.inverse()`, from the last gate to the first. |
| `measure(q, flip_coin)` | Returns 0 or 1, and collapses the state. The coin is any function that returns 0 or 1, so it can be seeded, or fixed to choose a branch. |
| `reset(q, flip_coin)` | Makes the qubit 0, so that it can be used again. It measures it just as `measure` does, which collapses any qubits that it's entangled with, flips it if it was 1, and returns what it measured. Write `_ = state.reset(…)` if you don't need that. |
| `peek(q)` | Returns the outcome if it's certain, or none if the odds are even, and changes nothing. |
| `a == b` | Says whether two states are the same, however each was made. Signs count, but a phase on the whole state doesn't. States of different sizes are simply unequal. |
| `stabilizers()` | Lists the state's stabilizers as text, with qubit 0 first. Equal states can give different lists. |
| `qubit_count()` | Returns n. |

A call fails with a `QubitError` if it names a qubit that doesn't exist, or a controlled-not whose
control is its target. A circuit reports its first bad gate as written, even when it's being undone.

A state may take all of its n²/2 bytes, however simple it is, and so may each copy. On 100,000
qubits that's 4.7 GiB. A new state starts with far less, but just a Bell pair of each two neighbors
takes 3.3 GiB, and a circuit of eight Hadamards on every qubit takes it all.

## Operators
An operator is a product of Xs, Ys and Zs, with a sign. Read it from text once, and use it on any
state that it fits, among any other calls. Here the five-qubit code finds an error and corrects it.

```stet
import quantum/stabilizer { Bit, Operator, State }

fn measure_all(edit state: State, checks: [Operator]) -> List<Bit> {
  checks.map(check => state.measure_operator(check, () => 0))
}

fn main() {
  // These first outcomes are undetermined, so a coin that gives 0 puts the qubits in the code.
  checks = ["XZZXI", "IXZZX", "XIXZZ", "ZXIXZ"].map(text => Operator.parse(text))
  var encoded = State.new(5)
  _ = measure_all(edit encoded, checks)

  // Each error on one qubit sets off different checks, and is its own correction.
  var corrections = Map<List<Bit>, Operator>()
  for qubit in 0..5 {
    for letter in ["X", "Y", "Z"] {
      error = Operator.parse("{letter}{qubit}")
      var trial = copy encoded
      trial.apply_operator(error)
      corrections[measure_all(edit trial, checks)] = error
    }
  }

  var state = copy encoded
  state.apply_operator(Operator.parse("IIYII"))
  syndrome = measure_all(edit state, checks)
  if corrections.get(syndrome) is some(correction) {
    Console.print("{syndrome} needs {correction}")  // [1, 1, 1, 0] needs +Y2
    state.apply_operator(correction)
  }

  Console.print("{state == encoded}")  // true
}
```

The text has an optional + or -, and then one of two forms.
- **Full:** a letter I, X, Y or Z for every qubit, qubit 0 first, as `stabilizers()` lists them. It
  fits only states of exactly that many qubits. A sign alone is the full form for no qubits.
- **Short:** terms in any order, with single spaces between them, as in `-X3 Z4000 Y17`. Other
  qubits get I, and none may be named twice. It fits any state that has those qubits.

| Call | What it does |
|-|-|
| `Operator.parse(text)` | Reads either form. Other text fails with a `ParseError`, which has the first `problem` and its `position`, counted from 0. |
| `"{operator}"` | Prints it as it was written, always with its sign. |
| `peek_operator(operator)` | Returns 0 if it's certain to be +1, sign included, 1 if it's certain to be -1, and otherwise none. It changes nothing. |
| `measure_operator(operator, flip_coin)` | Returns a certain outcome with no flip and no change. Otherwise it flips the coin once, returns its bit whatever the sign, and collapses the state to match. |
| `apply_operator(operator)` | Acts with each letter on its qubit. The sign makes no difference. |

The last three refuse an operator that doesn't fit. The full form fails with a `WrongSize`, which
has its `letter_count` and the state's `qubit_count`. The short form fails with a `QubitError` for
its first missing qubit as written.

## How it works
Each row of the tableau has an X bit and a Z bit for every qubit, and a sign. A product of two rows
takes three xors and a mask for each 64 qubits, and then one bit count for its sign (cell.stet). The
tableau is kept for the circuit's inverse, so that a gate is at most two such products.
- Up to 16 qubits fit in a tableau that allocates nothing (small.stet).
- A larger one is stored in stripes of 512 columns (striped.stet). Sparse rows skip most stripes.
- An undetermined measurement answers at once. From 128 qubits, its collapse may wait for the next
  gate, so that hundreds can share one pass over the table (striped/measuring.stet). The wait ends
  sooner if a sample of the other qubits shows that it has made them slow to read
  (striped/sampling.stet).
- Those passes and `==` multiply by 64 rows at a time, from tables of their sums (products.stet).
- `==` tries one state's stabilizers on the other, and picks the state that makes less work.
- Peeking at an operator multiplies its qubits' rows into a spare row, and applying one negates them
  (striped/operators.stet). If its outcome is undetermined, measuring it runs gates that gather it
  onto one qubit, collapses that, and undoes the gates. None of them copies the state.

Large circuits, collapses and comparisons use all of the cores. So it's fastest to give `run` a
whole circuit, and to take measurements together: on 10,000 scrambled qubits, an undetermined one
between gates takes about 1 ms. While collapses wait, `peek` and `measure` may take a row product
for each, even if the outcome is certain, and `==` and `stabilizers()` need memory for a copy of
each state whose collapses are waiting.

`peek_operator` and `measure_operator` may take those row products too. `apply_operator` ends the
wait, as a gate does. Measuring an undetermined operator costs as much as a measurement between
gates, unless it's a lone Z. So the quick way to measure X on each of many qubits is to apply
Hadamards to them all, `measure` each, and apply the Hadamards again.

A reset costs about as much as a measurement, and doesn't copy the state. Its flip negates one row
and leaves collapses waiting, so resets and measurements with no gate between them share passes.
bench/resets/main.stet compares it with measuring and applying Xs by hand.

Measuring or resetting every qubit in a plain loop takes at most twice as long as it would with
needless gates or Xs by hand, and the order of `==` matters as little. These gaps remain:
- The sample has at most one qubit in 256, and supposes that each is read once. So certain outcomes
  can still take up to 1,024 row products each, if only a small share of the qubits depend on the
  waiting collapses, if you read the same ones over and over, or if you read operators. A peek, a
  certain measurement and a reset of a 0 change nothing, so they can't end the wait. To end it
  yourself, call `run([:hadamard(0), :hadamard(0)])` after the last undetermined measurement.
- `==` stops at the first difference that it finds. If two scrambled states differ in only a few
  stabilizers, one order may find that several times sooner, and you can't tell which. Allow the
  time that equal states would take.

These times are from bench/main.stet, on thoroughly scrambled states and four cores with AVX-512.

| | Word operations | 1,000 qubits | 5,000 | 10,000 |
|-|-|-:|-:|-:|
| A gate, in a long circuit | n/64 | 16 ns | 42 ns | 82 ns |
| A certain measurement | n/64 | 45 ns | 85 ns | 150 ns |
| An undetermined measurement, among many | n²/64 | 2 µs | 7 µs | 16 µs |
| `==`, on equal states with different rows | n³/64 | 1.3 ms | 26 ms | 160 ms |
| `stabilizers()` | n² | 0.2 ms | 5 ms | 16 ms |

Once a state has collapsed, the last two each take longer by about the time shown for `==`.

An operator's Is cost nothing. These times are for XZZX on four of the qubits, and are from a
machine on which the calls above take about 40% longer.

| | Word operations for k letters | 1,000 qubits | 5,000 | 10,000 |
|-|-|-:|-:|-:|
| Applying it | kn/64 | 20 ns | 25 ns | 55 ns |
| A certain measurement | kn/64 | 60 ns | 380 ns | 650 ns |
| An undetermined measurement | n²/64 | 10 µs | 220 µs | 650 µs |

bench/experiments/main.stet runs four whole experiments, and peaks at 175 MiB.

| Experiment | Time |
|-|-:|
| 40 runs of a distance-51 surface code, of 51 rounds each | 0.75 s |
| 200 random layers on 5,000 qubits, measuring a tenth of them after each | 0.5 s |
| Scrambling, comparing, listing, undoing and measuring 10,000 qubits | 0.65 s |
| Ten million teleportations | 0.19 s |

## What's proved
These hold for any number of qubits and any circuit, whether or not collapses are waiting.
- Measuring a qubit twice in succession gives the same answer, and `peek` then gives it too.
- If `peek` says that an outcome is certain, `measure` returns it, flips no coin and changes
  nothing. Otherwise it flips the coin once, and returns what that gave, or passes on its failure. A
  refused measurement flips no coin.
- Running gates and then undoing them restores the same rows, signs included, and so an equal state.
- A gate or a qubit is refused exactly when it's invalid. A call that fails, even for a circuit's
  last gate or because the coin failed, leaves the state as it was.
- A refusal's error names a qubit that's at fault, and gives the right reason. For a circuit, it's
  about the first bad gate as written.
- Every call ends, and none can panic, unless memory runs out. That includes reading any text.

So do these, for every operator. Two operators commute if there's an even number of qubits on which
they have different letters, neither of them I.
- Measuring an operator twice in succession gives the same answer. It uses the coin just as
  `measure` does, and so only if `peek_operator` says that the outcome is undetermined.
- Measuring an operator keeps the value of every operator that commutes with it and was certain.
- Every stabilizer that a state lists can be read back, and peeks as 0 on that state.
- Applying an operator flips the certain operators that don't commute with it, and changes no other
  answer of `peek_operator`. Applying it twice restores an equal state.
- A Z on one qubit peeks as that qubit does.
- An operator is refused exactly when it doesn't fit. The error gives the operator's size and the
  state's, or else the first missing qubit. A refusal or a failed coin leaves the state as it was.

And so do these, for resets.
- After a reset, the qubit is certain to be 0, and every other qubit whose outcome was certain still
  has it. Resetting a qubit that's certain to be 0 changes nothing.
- A reset returns what `measure` would, uses the coin as it does, and is refused as it is. A refusal
  or a failed coin leaves the state as it was.

model.stet describes a state as a plain list of rows, with no stripes, tables or waiting. Each row
is an operator, and each qubit has two of them, its X row and its Z row. Both the small tableau and
the striped one are proved to do what this model says.
- The rows always form a valid tableau. Each has a real sign, and anticommutes with just the other
  row of its own qubit.
- Each gate changes the rows by the model's rule, and `run` does what its gates would do one at a
  time. `undo` does the same with their inverses, from the last.
- `peek` calls an outcome certain exactly when the qubit's Z row has no X, and reads the row's sign.
- `peek_operator` does the same with the product of its letters' rows and its sign.
- A collapse keeps the value of every product of Xs, Ys and Zs that was certain, unless it has an X
  or a Y on the measured qubit.
- A reset is such a collapse to the outcome that it returns, and then an X if that was 1.
- `==` is true exactly when the states have as many qubits, and every product of Xs, Ys and Zs is
  either undetermined in both or certain in both, with the same value.
- `stabilizers()` lists an operator for each qubit. Each is certain to give +1, and none is a
  product of the others.

These are stated without the model, so they check it too. H is a Hadamard, and S is a phase gate.
- A new state's qubits are all 0, and H S S H is a not gate.
- A Hadamard makes its qubit's outcome undetermined if it was certain, and changes no other qubit's.
  A controlled-not can change only its target's outcome, and a phase gate changes none.
- A controlled-not adds a certain control to a certain target. If only the target was certain, then
  measuring the control decides it.
- Measuring one qubit never disturbs an outcome that was certain.
- States that differ in any qubit's outcome are unequal.
- S S, which changes only signs, leaves an equal state exactly when its qubit's outcome is certain.

### Where the proofs stop
- The claims to read are in stabilizer.stet and proved.stet, with the definitions in model.stet and
  the few at the ends of cell.stet and operators.stet that those use. The rest are steps toward
  them.
- `measure`, `measure_operator` and `reset` are proved for the coins that proved.stet gives them,
  which return either bit, count their calls or fail. A coin of yours that panics or never returns
  is outside the proof.
- A negative size for `State.new`, or a coin that gives anything but 0 or 1, isn't refused with an
  error. It panics in your own code, so check such numbers if they come from input.
- `Operator.parse` is proved to give the right operator only for the full form with a sign, such as
  `+XZZX`. Reading other text, such as `XZZX` or `X3 Z4`, is only tested. So are its errors, keeping
  the terms in the order written, and printing.
- It's only tested that measuring Z on one qubit leaves the same state as measuring that qubit.
- The proofs take Stet's standard library at its word, including that parallel work has a plain
  loop's result. They say nothing of time or memory, and the tests only compare one way's time with
  another's. So only the benchmarks would notice a product that stopped taking 64 qubits at a time.
- `State.new` stops the program as out of memory if it's asked for more than 2³¹ qubits, which would
  take over 2⁶¹ bytes. Your release lists that stop under "Risks".
- A build doesn't use these proofs, so it still checks many indexes at run time, and `stet add`
  still counts about 160 guards that could panic, and two loops that may not end. `stet prove` rules
  those out.
- If your own claims rely on these, your release proves them again, for your coins. That takes about
  two minutes the first time.

## What's only tested
That the model is quantum mechanics is only tested, beyond the facts above. For example, those would
all hold if `:phase` and `:inverse_phase` were exchanged, though an operator with a Y in it could
then have the wrong sign when it's peeked at, measured or listed. The tests compare:
- each gate and measurement, `peek`, `stabilizers()` and `==` with a full list of exact amplitudes,
  on up to 5 qubits
- measurements and stabilizers with Aaronson and Gottesman's algorithm, written a bit at a time, on
  up to 257 qubits
- resets, and peeking at, measuring and applying operators, with both of those, on up to 5 and 520
  qubits
- rows, measurements, stabilizers and `==` with the tableau in plain/, which works a row at a time
  and is proved to stay valid, on up to 1,540 qubits
- that tableau's row products with the Pauli multiplication table, on up to 1,500 qubits
- measurements, resets, operators and `==` with known answers, on 5,000 qubits and real threads
- long circuits, measurements, resets, operators, stabilizers and `==` on 33,281 qubits, which is
  past the 64 stripes that a row can skip, with a state of just the qubits that they use
- the four experiments' answers with those that the plain tableau gave
- the times of measuring, resetting and `==` with those of the roundabout ways, on up to 30,000
  qubits

A script also adds the package to a new program, and releases and runs the two examples above.

# stabilizer
This Stet package simulates quantum circuits exactly, on thousands of qubits. It's for students who
want to try entanglement, teleportation and error correction at sizes that a general simulator can't
reach. In return, a circuit has to keep to Hadamard, phase and controlled-not gates, products of Xs,
Ys and Zs, measurements and resets.

## Run a circuit and measure it
Make a program and add the package to it, where DIR is this folder.

```sh
stet new bell tool empty
cd bell
stet add DIR quantum/stabilizer
```

Put this in src/main.stet, and run it with `stet run`. For large circuits, use `stet build` and run
tmp/main, which is much faster.

```stet
import quantum/stabilizer { Gate, State }

fn main() {
  // These two gates make a Bell pair: two qubits that are random, but always agree.
  bell: List<Gate> = [:hadamard(0), :cnot(0, 1)]
  var state = State.new(2)
  state.run(bell)
  first = state.measure(0, () => Random.below(2))
  second = state.measure(1, () => Random.below(2))  // This one is certain, so it flips no coin.
  Console.print("{first}{second}")                  // 00 or 11

  // A circuit can be undone, as long as nothing was measured.
  var other = State.new(2)
  other.run(bell)
  Console.print(other.stabilizers().join(" "))  // +XX +ZZ
  other.undo(bell)
  Console.print("{other == State.new(2)}")  // true
}
```

Measuring a qubit gives an *outcome* of 0 or 1. With these gates, an outcome is either *certain* or
*undetermined*, which means that the odds are even. You supply the randomness as a *coin*, which is
any function that returns 0 or 1. So you can seed it, or fix it to choose an outcome.

An undetermined measurement *collapses* the state. That is, it changes the state so that the outcome
is certain from then on, which can also decide other qubits. Undoing gates doesn't undo a collapse.

A *stabilizer* is a product of Xs, Ys and Zs, with a sign, that leaves the state unchanged. Above,
`+ZZ` says that the two qubits agree, and `+XX` that they still would after a Hadamard on each. A
state of n qubits is fully described by n stabilizers, which is why so many qubits fit in memory.

demo/main.stet goes on to teleportation and 5,000 entangled qubits. To try it, run
`stet build demo/main.stet -o tmp/demo && tmp/demo` in this folder.

## Calls
| Call | What it does |
|-|-|
| `State.new(n)` | Makes n qubits, numbered from 0, that are all 0. A state may have no qubits. |
| `apply(gate)` | Applies `:hadamard(q)`, `:phase(q)`, `:inverse_phase(q)` or `:cnot(control, target)`. |
| `run(gates)` | Applies the gates in order. |
| `undo(gates)` | Applies each `gate.inverse()`, from the last gate to the first. |
| `peek(q)` | Returns the outcome if it's certain, and otherwise none. It changes nothing. |
| `measure(q, flip_coin)` | Returns a certain outcome, and changes nothing. Otherwise it flips the coin once, returns its bit, and collapses the state to match. |
| `reset(q, flip_coin)` | Makes the qubit 0, so that it can be used again. It measures it as `measure` does, applies an X if it was 1, and returns what it measured. So it flips the coin whenever the outcome is undetermined, whether or not the qubit is entangled. Write `_ = state.reset(…)` if you don't need the outcome. |
| `a == b` | Says whether two states are the same, however each was made. Signs count, but a phase on the whole state doesn't. States of different sizes are simply unequal. |
| `stabilizers()` | Lists n stabilizers as text, with qubit 0 first in each. Equal states can give different lists. |
| `qubit_count()` | Returns n. |

A call is refused with a `QubitError` if it names a qubit that doesn't exist, or a controlled-not
whose control is its target. A circuit reports its first bad gate as written, even when it's being
undone, and none of its gates is applied.

## Operators
An *operator* is any product of Xs, Ys and Zs, with a sign. Read it from text once, and use it on
any state that it fits, among any other calls. Here the five-qubit code finds an error and corrects
it.

```stet
import quantum/stabilizer { Bit, Operator, State }

fn measure_all(edit state: State, checks: [Operator]) -> List<Bit> {
  checks.map(check => state.measure_operator(check, () => 0))
}

fn main() {
  // These first outcomes are undetermined, so a coin that gives 0 puts the qubits in the code.
  checks = ["XZZXI", "IXZZX", "XIXZZ", "ZXIXZ"].map(text => Operator.parse(text))
  var encoded = State.new(5)
  _ = measure_all(edit encoded, checks)

  // Each error on one qubit sets off different checks, and is its own correction.
  var corrections = Map<List<Bit>, Operator>()
  for qubit in 0..5 {
    for letter in ["X", "Y", "Z"] {
      error = Operator.parse("{letter}{qubit}")
      var trial = copy encoded
      trial.apply_operator(error)
      corrections[measure_all(edit trial, checks)] = error
    }
  }

  var state = copy encoded
  state.apply_operator(Operator.parse("IIYII"))
  syndrome = measure_all(edit state, checks)
  if corrections.get(syndrome) is some(correction) {
    Console.print("{syndrome} needs {correction}")  // [1, 1, 1, 0] needs +Y2
    state.apply_operator(correction)
  }

  Console.print("{state == encoded}")  // true
}
```

The text has an optional + or -, and then one of two forms.
- **Full:** a letter I, X, Y or Z for every qubit, qubit 0 first, as `stabilizers()` lists them. It
  fits only states of exactly that many qubits. A sign alone is the full form for no qubits.
- **Short:** terms in any order, with single spaces between them, as in `-X3 Z4000 Y17`. Other
  qubits get I, and none may be named twice. It fits any state that has those qubits.

| Call | What it does |
|-|-|
| `Operator.parse(text)` | Reads either form. Other text fails with a `ParseError`, which has the first `problem` and its `position`, counted from 0. |
| `"{operator}"` | Prints it as it was written, with any leading zeros, and always with its sign. |
| `peek_operator(operator)` | Returns 0 if it's certain to be +1, sign included, 1 if it's certain to be -1, and otherwise none. It changes nothing. |
| `measure_operator(operator, flip_coin)` | Measures it as `measure` does a qubit. If it flips the coin, it returns the coin's bit whatever the sign. |
| `apply_operator(operator)` | Acts with each letter on its qubit. The sign makes no difference. |

The last three refuse an operator that doesn't fit. The full form fails with a `WrongSize`, which
has its `letter_count` and the state's `qubit_count`. The short form fails with a `QubitError` for
its first missing qubit as written.

## Limits
- Only memory limits the number of qubits. Allow n²/2 bytes for each state and each copy, however
  simple it is. On 100,000 qubits that's 4.7 GiB. A new state starts with far less, but just a Bell
  pair of each two neighbors takes 3.3 GiB, and eight Hadamards on every qubit can take it all.
- After a measurement or a reset, and until the next gate, `==` and `stabilizers()` may need memory
  for a copy of the state. Resets and operators never copy it.
- `State.new` stops the program as out of memory if it's asked for more than 2³¹ qubits, which would
  take over 2⁶¹ bytes. Your release lists that stop under "Risks".
- A negative size for `State.new`, or a coin that gives anything but 0 or 1, isn't refused with an
  error. It panics in your own code, so check such numbers if they come from input.

## Speed
Large circuits, collapses and comparisons use all of the cores. A measurement answers at once, but
from 128 qubits its collapse may *wait* for the next gate, so that hundreds can be done together.
That never changes an answer, but it's the reason for most of this advice.
- Give `run` a whole circuit, and not one gate at a time.
- Take measurements and resets together, with no gate or `apply_operator` between them. On 10,000
  scrambled qubits, an undetermined measurement between gates takes about 1 ms. A reset costs about
  as much as a measurement.
- To measure X on each of many qubits, apply Hadamards to them all, `measure` each, and apply the
  Hadamards again. An undetermined operator costs as much as a measurement between gates, unless
  it's a lone Z. An operator's Is cost nothing.

You don't need any other tricks. Measuring every qubit in a plain loop takes at most twice as long
as it would with needless gates among the measurements, and resetting them at most twice as long as
measuring and applying Xs by hand. Neither of `a == b` and `b == a` takes over twice as long as the
other. There are two exceptions.
- While collapses wait, a peek or a certain measurement can cost as much as a gate for each of them,
  and up to 1,024 may be waiting. The package usually foresees that and ends the wait. It can miss
  it if only a small share of the qubits depend on those collapses, if you read the same ones over
  and over, or if you read operators. A peek, a certain measurement and a reset of a 0 change
  nothing, so they can't end the wait. To end it yourself, call `run([:hadamard(0), :hadamard(0)])`
  after the last undetermined measurement.
- `==` stops at the first difference that it finds. If two scrambled states differ in only a few
  stabilizers, one order may find that several times sooner, and you can't tell which. Allow the
  time that equal states would take.

All of these times are from one machine, with four cores and AVX-512. The first table is from
bench/main.stet, on thoroughly scrambled states, which are the slowest.

| | Word operations | 1,000 qubits | 5,000 | 10,000 |
|-|-|-:|-:|-:|
| A gate, in a long circuit | n/64 | 17 ns | 48 ns | 87 ns |
| A certain measurement | n/64 | 13 ns | 73 ns | 150 ns |
| An undetermined measurement, among many | n²/64 | 2 µs | 8 µs | 18 µs |
| Applying an operator of k = 4 letters | kn/64 | 20 ns | 20 ns | 25 ns |
| Measuring it, if it's certain | kn/64 | 65 ns | 470 ns | 1 µs |
| Measuring it, if it's undetermined | n²/64 | 8 µs | 400 µs | 1.2 ms |
| `==`, on equal states that were made differently | n³/64 | 1.4 ms | 29 ms | 170 ms |
| `stabilizers()` | n² | 0.2 ms | 4 ms | 12 ms |

Once a state has collapsed, the last two each take longer by about the time shown for `==`.

bench/experiments/main.stet runs four whole experiments, and peaks at 175 MiB.

| Experiment | Time |
|-|-:|
| 40 runs of a distance-51 surface code, of 51 rounds each | 1 s |
| 200 random layers on 5,000 qubits, measuring a tenth of them after each | 0.7 s |
| Scrambling, comparing, listing, undoing and measuring 10,000 qubits | 0.85 s |
| Ten million teleportations | 0.2 s |

## What's proved
Stet's prover has checked these rules for any number of qubits, any circuit and any operator,
whether or not collapses are waiting.

**Coins.** `measure`, `measure_operator` and `reset` all use the coin in the same way.
- If a peek says that the outcome is certain, they return it and flip no coin. The state is then
  unchanged, except by the reset of a 1.
- Otherwise they flip the coin once, and return what it gave or pass on its failure.

**Refusals.**
- A gate, a qubit or an operator is refused exactly when it's invalid for that state, and a
  refused call flips no coin.
- The error gives the right reason, and names a qubit that's at fault or else both sizes. It's about
  a circuit's first bad gate, or an operator's first missing qubit.
- A call that fails leaves the state as it was, even if it's for a circuit's last gate, or because
  the coin failed.
- Every call ends, and none can panic, unless memory runs out. That includes reading any text.

**Circuits and states.**
- `run` does what its gates would do one at a time, and `undo` does the same with their inverses.
- Running gates and then undoing them restores an equal state, signs included.
- `==` is true exactly when the states have as many qubits, and every product of Xs, Ys and Zs is
  either undetermined in both or certain in both, with the same value.
- `stabilizers()` lists as many operators as there are qubits. Each can be read back and peeks as 0,
  and none is a product of the others.

**Measurements, resets and operators.** Two operators *commute* if there's an even number of qubits
on which they have different letters, neither of them I.
- Measuring a qubit or an operator twice in succession gives the same answer, and a peek then gives
  it too.
- Measuring an operator keeps the value of every operator that commutes with it and was certain.
  Measuring a qubit does the same for every operator that has no X or Y on that qubit, and so it
  never disturbs another qubit's outcome that was certain.
- A reset is such a measurement, and then an X if that gave 1. Its qubit is then certain to be 0,
  and every other qubit whose outcome was certain still has it.
- Applying an operator reverses the outcome of each certain operator that doesn't commute with it,
  and changes no other answer of `peek_operator`. Applying it twice restores an equal state.
- A Z on one qubit peeks as that qubit does.

**The model.** model.stet describes a state in the plainest way, as a table with two rows for each
qubit. The fast code is proved to keep that table valid, to change it by the model's rule for each
gate, and to give the model's answer to each peek. The next facts are stated without the model, so
they check it too. H is a Hadamard, and S is a phase gate.
- A new state's qubits are all 0, and H S S H is a not gate.
- A Hadamard makes its qubit's outcome undetermined if it was certain, and changes no other qubit's.
  A controlled-not can change only its target's outcome, and a phase gate changes none.
- A controlled-not adds a certain control to a certain target. If only the target was certain, then
  measuring the control decides it.
- States that differ in any qubit's outcome are unequal.
- S S, which changes only signs, leaves an equal state exactly when its qubit's outcome is certain.

### Where the proofs stop
- The rules for coins are proved for the coins in proved.stet, which return either bit, count their
  flips or fail. A coin of yours that panics or never returns is outside the proof.
- The proofs take Stet's standard library at its word, including that parallel work has a plain
  loop's result. They say nothing of time or memory.
- A build doesn't use the proofs, so it still checks many indexes at run time. `stet add` counts
  about 160 guards that could panic, and two loops that may not end. `stet prove` rules those out.
- If your own claims rely on these, your release proves them again, for your coins. That takes about
  two minutes the first time.

## What's only tested
**That the model is quantum mechanics** is only tested, beyond the facts above. For example, those
would all hold if `:phase` and `:inverse_phase` were exchanged, though an operator with a Y in it
could then have the wrong sign. So the tests compare the package with these other sources.

| Source | What's compared | Qubits |
|-|-|-:|
| A full list of exact amplitudes | Gates, peeks, measurements, resets, operators, stabilizers and `==` | up to 5 |
| Aaronson and Gottesman's algorithm, written a bit at a time | Measurements, resets, operators and stabilizers | up to 520 |
| The simple table in plain/, which is proved to stay valid | Rows, measurements, stabilizers and `==` | up to 1,540 |
| The multiplication table of X, Y and Z | That simple table's row products | up to 1,500 |
| Known answers, on real threads | Measurements, resets, operators and `==` | 5,000 |
| Known answers, on an optimized build | Long runs of measurements and resets, and `==` | up to 30,000 |
| A state of just the qubits that are used | Long circuits, measurements, resets, operators, stabilizers and `==` | 33,281 |
| The answers that the simple table gave | The four experiments | up to 10,000 |

These are only tested too.
- **Reading and printing operators.** `Operator.parse` is proved to give the right operator only for
  the full form with a sign, such as `+XZZX`. Reading other text, such as `XZZX` or `X3 Z4`, is only
  tested. So are its errors, keeping the terms in the order written, and printing.
- **Measuring Z on one qubit** is tested to leave the same state as measuring that qubit.
- **Speed.** The three promises of "twice as long" are tested on up to 30,000 qubits. Those tests
  only compare one way's time with another's, so only the benchmarks would notice if both got
  slower, as they would if a product stopped taking 64 qubits at a time.
- **The two examples above** are added to a new program, released and run by a script.

## For a programmer
A state is stored as a *tableau*, whose rows each have an X bit and a Z bit for every qubit, and a
sign. A product of two rows takes three xors and a mask for each 64 qubits, and one bit count for
its sign. The tableau is that of the circuit's inverse, so that a gate is at most two such products.
No answer depends on that choice. Each file begins by saying how its own part works.

| Place | What's there |
|-|-|
| stabilizer.stet, operators.stet | The public calls, and reading operators from text |
| small.stet | The tableau for up to 16 qubits, which allocates nothing |
| striped.stet, striped/ | The larger tableau, in stripes of 512 columns. waiting.stet says when collapses stop waiting, and settling.stet how they're then applied |
| cell.stet, products.stet | Products of rows, one at a time and 64 at a time |
| proved.stet, model.stet | The claims to read, with those in stabilizer.stet, and the terms that they use. A few more terms are at the ends of cell.stet and operators.stet |
| proofs/ | Steps toward those claims |
| plain/ | The simple tableau that the tests compare with |
| tests/ | Tests of the public calls. Those named against_… compare with another simulator, and the others have known answers. long_runs/ has the largest known answers, and the test of speed |
| test/ | The scripts, which Stet looks for under this name. They use real threads or a built program |
| X.tests, beside X.stet | Tests of that one file |
| support/ | Coins, states and random circuits that the tests and benchmarks share |
| bench/, demo/ | The benchmarks, and a program to start from |

model.stet, plain/ and the tests' simulators repeat some of the package's work on purpose. Keep them
apart from it and from each other, so that one slip can't change both sides of a check.

`stet test` runs the quick tests. Before a change lands, run `stet prove --thorough` and
`stet test --thorough --scripts`.

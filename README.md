# stabilizer
A Stet package that simulates quantum circuits exactly, on thousands of qubits, as long as they keep
to Hadamard, phase and controlled-not gates, and measurements.

Add it to your program with `stet add DIR quantum/stabilizer`, where DIR is this folder.

```stet
import quantum/stabilizer { Gate, State }

fn main() {
  bell: List<Gate> = [:hadamard(0), :cnot(0, 1)]
  var state = State.new(2)
  state.run(bell)
  Console.print(state.stabilizers().join(" "))  // +XX +ZZ

  state.undo(bell)
  Console.print("{state == State.new(2)}")  // true

  state.run(bell)
  first = state.measure(0, () => Random.below(2))
  second = state.measure(1, () => Random.below(2))  // This one is certain, so it flips no coin.
  Console.print("{first}{second}")                  // 00 or 11
}
```

demo/main.stet goes on to teleportation and 5,000 entangled qubits. To try it, run
`stet build demo/main.stet -o tmp/demo && tmp/demo`.

## Calls
| Call | What it does |
|-|-|
| `State.new(n)` | Makes n qubits, numbered from 0, that are all 0. It takes about n²/2 bytes. |
| `apply(gate)` | Applies `:hadamard(q)`, `:phase(q)`, `:inverse_phase(q)` or `:cnot(control, target)`. |
| `run(gates)` | Applies the gates in order. |
| `undo(gates)` | Applies each `gate.inverse()`, from the last gate to the first. |
| `measure(q, flip_coin)` | Returns 0 or 1, and collapses the state. The coin is any function that returns 0 or 1, so it can be seeded, or fixed to choose a branch. |
| `peek(q)` | Returns the outcome if it's certain, or none if the odds are even, and changes nothing. |
| `a == b` | Says whether two states are the same, however each was made. Signs count, but a phase on the whole state doesn't. |
| `stabilizers()` | Lists the state's stabilizers as text, with qubit 0 first. Equal states can give different lists. |
| `qubit_count()` | Returns n. |

A call fails with a `QubitError` if it names a qubit that doesn't exist, or a controlled-not whose
control is its target.

## How it works
Each row of the tableau has an X bit and a Z bit for every qubit, and a sign. A product of two rows
takes three xors and a mask for each 64 qubits, and then one bit count for its sign (cell.stet). The
tableau is kept for the circuit's inverse, so that a gate is at most two such products.
- Up to 16 qubits fit in a tableau that allocates nothing (small.stet).
- A larger one is stored in stripes of 512 columns (striped.stet). Sparse rows skip most stripes.
- An undetermined measurement answers at once, but its collapse waits for the next gate, so that
  hundreds can share one pass over the table (striped/measuring.stet).
- Those passes and `==` multiply by 64 rows at a time, from tables of their sums (products.stet).

Large circuits, collapses and comparisons use all of the cores. So it's fastest to give `run` a whole
circuit, and to take measurements together. While collapses wait, `peek` and `measure` may take a row
product for each, and `==` and `stabilizers()` need memory for a copy of the state.

These times are from bench/main.stet, on thoroughly scrambled states and four cores with AVX-512.

| | Word operations | 1,000 qubits | 5,000 | 10,000 |
|-|-|-:|-:|-:|
| A gate, in a long circuit | n/64 | 16 ns | 42 ns | 82 ns |
| A certain measurement | n/64 | 45 ns | 85 ns | 150 ns |
| An undetermined measurement, among many | n²/64 | 2 µs | 7 µs | 16 µs |
| `==`, on equal states with different rows | n³/64 | 1.3 ms | 26 ms | 160 ms |
| `stabilizers()` | n² | 0.2 ms | 5 ms | 16 ms |

Once a state has collapsed, the last two each take longer by about the time shown for `==`.

bench/experiments/main.stet runs four whole experiments, and peaks at 175 MiB.

| Experiment | Time |
|-|-:|
| 40 runs of a distance-51 surface code, of 51 rounds each | 0.75 s |
| 200 random layers on 5,000 qubits, measuring a tenth of them after each | 0.5 s |
| Scrambling, comparing, listing, undoing and measuring 10,000 qubits | 0.65 s |
| Ten million teleportations | 0.19 s |

## What's proved
These hold for any number of qubits and any circuit.
- If `peek` says that an outcome is certain, `measure` returns it, flips no coin and changes nothing.
  Otherwise it flips the coin once, and returns what that gave.
- A gate or a qubit is refused exactly when it's invalid. A call that fails, even for a circuit's
  last gate or because the coin failed, leaves the state as it was.

These are proved for up to 16 qubits, and only tested for more.
- Measuring a qubit twice in succession gives the same answer.
- The rows always form a valid tableau. Each has a real sign, and anticommutes with just the other
  row of its own qubit.

The rules that span several calls are stated in proved.stet. The proofs cover calls that return.
Many of the package's own indexes and sizes are checked at run time.

## What's only tested
That running gates and then undoing them restores an equal state is only tested, and so is that `run`
does what its gates would do one at a time.

That the answers are those of quantum mechanics is only tested too. This covers what each gate and
measurement does to the state, which outcomes `peek` calls certain, `stabilizers()` and `==`. The
tests compare:
- all of those with a full list of exact amplitudes, on up to 5 qubits
- measurements and stabilizers with Aaronson and Gottesman's algorithm, written a bit at a time, on
  up to 257 qubits
- rows, measurements, stabilizers and `==` with the tableau in plain/, which works a row at a time
  and is proved to stay valid, on up to 1,540 qubits
- that tableau's row products with the Pauli multiplication table, on up to 1,500 qubits
- measurements and `==` with known answers, on 5,000 qubits, and measurements on 33,281
- the four experiments' answers with those that the plain tableau gave

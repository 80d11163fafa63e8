// Compares the package with the plain tableau, which does everything a row at a time. They have to
// agree even on which rows `stabilizers()` lists.
import random
import stabilizer { Bit, Gate, State }
import ../plain/tableau { Tableau }
import ../support/coins { OutOfCoins }
import ../support/drawn { random_circuit }

type Both { fast: State, plain: Tableau }

fn Both.new(qubit_count: Size) -> Both {
  Both { fast: State.new(qubit_count), plain: Tableau.new(qubit_count) }
}

fn Both.run(edit self, circuit: [Gate]) {
  @fast.run(circuit)
  for gate in circuit { apply_plainly(edit @plain, gate) }
}

pub fn apply_plainly(edit plain: Tableau, gate: Gate) {
  match gate {
    :hadamard(qubit) => plain.hadamard(qubit)
    :phase(qubit) => plain.phase(qubit)
    :inverse_phase(qubit) => plain.inverse_phase(qubit)
    :cnot(control, target) => plain.cnot(control, target)
  }
}

fn Both.measure(edit self, qubit: Size, coin: Bit) {
  certain = @plain.certain_outcome(qubit)
  expect @fast.peek(qubit) == certain
  expect @fast.measure(qubit, () => coin) == (certain else coin)
  if certain is none { @plain.collapse(qubit, coin) }
}

fn Both.expect_same_stabilizers(self) {
  expect @fast.stabilizers() == @plain.stabilizers().map(row => row.spell(@plain.qubit_count()))
}

test "a few qubits agree, on each side of the small tableau's limit" (seed: Int) {
  var rng = random.new(seed)
  for qubit_count in [16, 17, 1 + rng.below(20)] {
    var both = Both.new(qubit_count)
    for _ in 0..8 {
      before = both
      both.run(random_circuit(qubit_count, rng.below(1 << rng.below(7)), edit rng))
      for _ in 0..rng.below(6) { both.measure(rng.below(qubit_count), rng.below(2)) }
      both.expect_same_stabilizers()
      expect (both.fast == before.fast) == both.plain.is_same_state(before.plain)
    }
  }
}

test "circuits agree whether or not they're long enough to share among the cores" {
  qubit_count = each(512, 513, 1100, 1540)
  var rng = random.new(1), both = Both.new(qubit_count)
  for gate_count in [511, 512, 3000, 70_000] {
    circuit = random_circuit(qubit_count, gate_count, edit rng)
    before = both.fast
    both.run(circuit)
    var undone = copy both.fast
    undone.undo(circuit)
    expect undone == before
    for _ in 0..100 { both.measure(rng.below(qubit_count), rng.below(2)) }
  }

  both.expect_same_stabilizers()
}

fn Both.expect_refusals(edit self, edit rng: random.Rng) {
  qubit_count = @plain.qubit_count()
  circuit = random_circuit(qubit_count, 20, edit rng)
  expect @fast.run(circuit + [Gate.cnot(1, 1)]) fails :controls_itself(1)
  expect @fast.undo([Gate.phase(-1)] + circuit) fails :no_such_qubit(-1)
  expect @fast.apply(:cnot(0, qubit_count)) fails :no_such_qubit(_)
  expect @fast.measure(qubit_count, () => 0) fails :no_such_qubit(_)
  for qubit in 0..qubit_count by 7 {
    if @plain.certain_outcome(qubit) is some(certain) {
      expect @fast.measure(qubit, () => fail OutOfCoins {}) == certain
    } else {
      expect @fast.measure(qubit, () => fail OutOfCoins {}) fails OutOfCoins {}
    }
  }
}

test "refused calls and failed coins change nothing while collapses wait" {
  (qubit_count, gates_per_qubit) = (each(128, 600), each(2, 12))
  var rng = random.new(1), both = Both.new(qubit_count)
  both.run(random_circuit(qubit_count, gates_per_qubit * qubit_count, edit rng))
  for measurement_count in [1, 10, 60] {
    for _ in 0..measurement_count { both.measure(rng.below(qubit_count), rng.below(2)) }
    before = both.fast
    both.expect_refusals(edit rng)
    expect both.fast == before
    both.expect_same_stabilizers()
  }

  both.run(random_circuit(qubit_count, qubit_count, edit rng))
  for qubit in 0..qubit_count { both.measure(qubit, rng.below(2)) }
}

test "mixes of gates and measurements agree, sparse or dense" (seed: Int) {
  var rng = random.new(seed)
  qubit_count = 100 + rng.below(2 << rng.below(10))
  var both = Both.new(qubit_count)
  for _ in 0..3 {
    both.run(random_circuit(qubit_count, rng.below(qubit_count << rng.below(4)), edit rng))
    for _ in 0..rng.below(2 << rng.below(8)) { both.measure(rng.below(qubit_count), rng.below(2)) }
  }

  both.expect_same_stabilizers()
}

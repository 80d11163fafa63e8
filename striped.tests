import random
import ./plain/pauli { Word }
import ./plain/tableau { Tableau }
import ./support/drawn { random_circuit }
import ./tests/against_plain { apply_plainly }

fn Striped.plain_row(self, row: Size) -> pauli.Pauli {
  words = List.filled_by(@qubit_count().ceil_div(64), at => {
    found = @stripes[at / cell.lanes][row]
    Word { x: found.x[at % cell.lanes], z: found.z[at % cell.lanes] }
  })

  pauli.Pauli { words, phase: @turns[row] % 4 }
}

test "gates leave the plain tableau's rows, on each side of a stripe's edge" {
  qubit_count = each(1, 70, 511, 512, 513, 1100)
  var rng = random.new(1), fast = Striped.new(qubit_count), plain = Tableau.new(qubit_count)
  for _ in 0..8 {
    for gate in random_circuit(qubit_count, 2 * qubit_count, edit rng) {
      fast.apply(gate)
      apply_plainly(edit plain, gate)
    }

    for qubit in 0..qubit_count {
      expect fast.plain_row(fast.x_row(qubit)) == plain.x_rows[qubit]
      expect fast.plain_row(fast.z_row(qubit)) == plain.z_rows[qubit]
    }
  }
}

test "collapses leave the plain tableau's bits and outcomes, on sparse rows and dense ones" {
  qubit_count = each(1, 70, 128, 513, 1100)
  gates_per_qubit = each(2, 20)
  var rng = random.new(1), fast = Striped.new(qubit_count), plain = Tableau.new(qubit_count)
  for measurement_count in [1, 63, 64, 65, 2 * qubit_count] {
    for gate in random_circuit(qubit_count, gates_per_qubit * qubit_count, edit rng) {
      fast.apply(gate)
      apply_plainly(edit plain, gate)
    }

    for _ in 0..measurement_count {
      (qubit, coin) = (rng.below(qubit_count), rng.below(2))
      certain = plain.certain_outcome(qubit)
      expect fast.certain_outcome(qubit) == certain
      expect fast.measure(qubit, () => coin) == (certain else coin)
      if certain is none { plain.collapse(qubit, coin) }
    }

    var settled = copy fast
    settled.settle()
    for qubit in 0..qubit_count {
      expect settled.plain_row(fast.x_row(qubit)).words == plain.x_rows[qubit].words
      expect settled.plain_row(fast.z_row(qubit)).words == plain.z_rows[qubit].words
      expect fast.certain_outcome(qubit) == plain.certain_outcome(qubit)
    }
  }
}

test "it lists the plain tableau's stabilizers, and finds the same states equal" {
  qubit_count = each(1, 70, 513)
  var rng = random.new(1), fast = Striped.new(qubit_count), plain = Tableau.new(qubit_count)
  for gate_count in [1, 1, 1, 20 * qubit_count] {
    (fast_before, plain_before) = (fast, plain)
    for gate in random_circuit(qubit_count, gate_count, edit rng) {
      fast.apply(gate)
      apply_plainly(edit plain, gate)
    }

    expect fast.stabilizers() == plain.stabilizers().map(row => row.spell(qubit_count))
    expect fast.is_same_state(fast_before) == plain.is_same_state(plain_before)
  }
}

test "the phases that gates carry along are those that can be worked out" {
  qubit_count = each(1, 70, 1540)
  var rng = random.new(1), table = Striped.new(qubit_count)
  table.run(random_circuit(qubit_count, 12 * qubit_count, edit rng))
  table.undo(random_circuit(qubit_count, 500, edit rng))
  carried = table.known_phases.take()
  expect carried == table.work_out_phases()
}

test "a shared circuit leaves the very table that its gates leave one at a time" {
  (qubit_count, is_measured) = (1540, each(false, true))
  var rng = random.new(1), whole = Striped.new(qubit_count)
  whole.apply(:hadamard(0))
  if is_measured { _ = whole.measure(0, () => 1) }

  var singly = copy whole
  circuit = random_circuit(qubit_count, 12 * qubit_count, edit rng)
  expect whole.is_worth_sharing(circuit.size)
  whole.run(circuit)
  for gate in circuit { singly.apply(gate) }
  expect whole == singly
}

test "each sample is where its row's elimination would stop" (seed: Int) {
  var rng = random.new(seed)
  qubit_count = 128 + rng.below(1500)
  var table = Striped.new(qubit_count)
  table.run(random_circuit(qubit_count, qubit_count << rng.below(4), edit rng))
  for _ in 0..200 {
    _ = table.measure(rng.below(qubit_count), () => 1)
    for sample in table.samples {
      reading = table.eliminate(:stored(sample.row))
      if sample.pivot is some(pivot) {
        expect reading == :open(pivot, sample.used)
      } else {
        expect reading is :certain(_)
      }
    }
  }
}

// The first qubits are random, and those up to the chain's end hold the parity of those so far.
fn chained(qubit_count: Size, random_count: Size, chain_end: Size) -> Striped {
  var table = Striped.new(qubit_count)
  for qubit in 0..random_count { table.apply(:hadamard(qubit)) }
  for qubit in 1..chain_end { table.apply(:cnot(qubit - 1, qubit)) }
  table
}

test "collapses wait until one of them decides most of the qubits" {
  random_count = each(1, 3, 50, 100)
  var table = chained(2000, random_count, 2000)
  for qubit in 0..random_count {
    expect table.pending.size == qubit
    _ = table.measure(qubit, () => 1)
  }

  expect table.pending.is_empty() and table.samples.is_empty()
}

test "Bell pairs that are measured or reset in turn share their passes" {
  is_reset = each(false, true)
  var table = Striped.new(2000), pass_count = 0
  for qubit in 0..2000 by 2 { table.run([:hadamard(qubit), :cnot(qubit, qubit + 1)]) }
  for qubit in 0..2000 {
    before = table.pending.size
    expect table.measure(qubit, () => 1) == 1
    if is_reset { table.apply_reset_x(qubit) }
    if table.pending.size != before + 1 - qubit % 2 { pass_count += 1 }
  }

  expect pass_count <= 5
}

// Each of the first ten qubits decides every tenth one after it.
test "resets end the wait when their collapses have decided many qubits" {
  var table = Striped.new(1000)
  table.run(List.filled_by(1000, at => if at < 10 {
    Gate.hadamard(at)
  } else {
    Gate.cnot(at - 10, at)
  }))

  for qubit in 0..1000 {
    expect table.measure(qubit, () => 1) == 1
    table.apply_reset_x(qubit)
    expect table.certain_outcome(qubit) == 0
    if qubit == 2 { expect table.pending.size == 3 }
    if qubit == 9 { expect table.pending.size < 5 }
  }

  expect table.is_same_state(Striped.new(1000))
}

test "a few costly resets end a wait that the samples have let go on" {
  var table = chained(2000, 100, 120)
  for qubit in 0..100 { _ = table.measure(qubit, () => 1) }

  // Reading them changes nothing, however slow it is.
  before = table
  for qubit in 0..120 { expect table.measure(qubit, () => 0) == 1 }
  expect table == before

  for qubit in 0..105 { table.apply_reset_x(qubit) }
  expect table.pending.size == 100
  for qubit in 105..120 { table.apply_reset_x(qubit) }
  expect table.pending.is_empty() and table.is_same_state(Striped.new(2000))
}

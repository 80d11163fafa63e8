// The striped table's own rows and phases. tests/ tries it through the public calls.
import random
import ./plain/pauli { Word }
import ./plain/tableau { Tableau }
import ./support/drawn { random_circuit }
import ./tests/against_plain { apply_plainly }

fn Striped.plain_row(self, row: Size) -> pauli.Pauli {
  words = List.filled_by(@qubit_count().ceil_div(64), at => {
    found = @stripes[at / cell.lanes][row]
    Word { x: found.x[at % cell.lanes], z: found.z[at % cell.lanes] }
  })

  pauli.Pauli { words, phase: @turns[row] % 4 }
}

test "gates leave the plain tableau's rows, on each side of a stripe's edge" {
  qubit_count = each(1, 70, 511, 512, 513, 1100)
  var rng = random.new(1), fast = Striped.new(qubit_count), plain = Tableau.new(qubit_count)
  for _ in 0..8 {
    for gate in random_circuit(qubit_count, 2 * qubit_count, edit rng) {
      fast.apply(gate)
      apply_plainly(edit plain, gate)
    }

    for qubit in 0..qubit_count {
      expect fast.plain_row(fast.x_row(qubit)) == plain.x_rows[qubit]
      expect fast.plain_row(fast.z_row(qubit)) == plain.z_rows[qubit]
    }
  }
}

test "collapses leave the plain tableau's bits and outcomes, on sparse rows and dense ones" {
  qubit_count = each(1, 70, 128, 513, 1100)
  gates_per_qubit = each(2, 20)
  var rng = random.new(1), fast = Striped.new(qubit_count), plain = Tableau.new(qubit_count)
  for measurement_count in [1, 63, 64, 65, 2 * qubit_count] {
    for gate in random_circuit(qubit_count, gates_per_qubit * qubit_count, edit rng) {
      fast.apply(gate)
      apply_plainly(edit plain, gate)
    }

    for _ in 0..measurement_count {
      (qubit, coin) = (rng.below(qubit_count), rng.below(2))
      certain = plain.certain_outcome(qubit)
      expect fast.certain_outcome(qubit) == certain
      expect fast.measure(qubit, () => coin) == (certain else coin)
      if certain is none { plain.collapse(qubit, coin) }
    }

    var settled = copy fast
    settled.settle()
    for qubit in 0..qubit_count {
      expect settled.plain_row(fast.x_row(qubit)).words == plain.x_rows[qubit].words
      expect settled.plain_row(fast.z_row(qubit)).words == plain.z_rows[qubit].words
      expect fast.certain_outcome(qubit) == plain.certain_outcome(qubit)
    }
  }
}

test "it lists the plain tableau's stabilizers, and finds the same states equal" {
  qubit_count = each(1, 70, 513)
  var rng = random.new(1), fast = Striped.new(qubit_count), plain = Tableau.new(qubit_count)
  for gate_count in [1, 1, 1, 20 * qubit_count] {
    (fast_before, plain_before) = (fast, plain)
    for gate in random_circuit(qubit_count, gate_count, edit rng) {
      fast.apply(gate)
      apply_plainly(edit plain, gate)
    }

    expect fast.stabilizers() == plain.stabilizers().map(row => row.spell(qubit_count))
    expect fast.is_same_state(fast_before) == plain.is_same_state(plain_before)
  }
}

test "the phases that gates carry along are those that can be worked out" {
  qubit_count = each(1, 70, 1540)
  var rng = random.new(1), table = Striped.new(qubit_count)
  table.run(random_circuit(qubit_count, 12 * qubit_count, edit rng))
  table.undo(random_circuit(qubit_count, 500, edit rng))
  carried = table.known_phases.take()
  expect carried == table.work_out_phases()
}

test "a shared circuit leaves the very table that its gates leave one at a time" {
  (qubit_count, is_measured) = (1540, each(false, true))
  var rng = random.new(1), whole = Striped.new(qubit_count)
  whole.apply(:hadamard(0))
  if is_measured { _ = whole.measure(0, () => 1) }

  var singly = copy whole
  circuit = random_circuit(qubit_count, 12 * qubit_count, edit rng)
  expect whole.is_worth_sharing(circuit.size)
  whole.run(circuit)
  for gate in circuit { singly.apply(gate) }
  expect whole == singly
}

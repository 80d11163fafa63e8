import random
import ./pauli { Pauli, Word }
import ./tableau { Tableau }
import ./agreement { apply_plainly }
import ./tests/circuits { random_circuit }

fn Striped.plain_row(self, row: Size) -> Pauli {
  words = List.filled_by(@qubit_count().ceil_div(64), at => {
    found = @stripes[at / cell.lanes][row]
    Word { x: found.x[at % cell.lanes], z: found.z[at % cell.lanes] }
  })

  Pauli { words, phase: @turns[row] % 4 }
}

test "gates leave the plain tableau's rows, on each side of a stripe's edge" {
  qubit_count = each(1, 70, 511, 512, 513, 1100)
  var rng = random.new(1), fast = Striped.new(qubit_count), plain = Tableau.new(qubit_count)
  for _ in 0..8 {
    for gate in random_circuit(qubit_count, 2 * qubit_count, edit rng) {
      fast.apply(gate)
      apply_plainly(edit plain, gate)
    }

    for qubit in 0..qubit_count {
      expect fast.plain_row(fast.x_row(qubit)) == plain.x_rows[qubit]
      expect fast.plain_row(fast.z_row(qubit)) == plain.z_rows[qubit]
    }
  }
}

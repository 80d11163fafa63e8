// Times each operation on a thoroughly scrambled state, whose dense rows are the slowest case.
import random
import stabilizer { Operator, State }
import ../support/coins { CountingCoin }
import ../support/drawn { scrambling_circuit }

// This many layers fill every row.
const layer_count = 40

// The work returns a description of what it did.
fn time<E>(work: fn() -> Text fails E) fails E {
  start = Clock.monotonic()
  description = work()
  Console.print("  {description}: {Clock.monotonic() - start}")
}

// The first round of measurements is undetermined, and the second is certain.
fn time_operators(edit state: State) {
  checks =
    List.filled_by(200, at => Operator.parse("X{4 * at} Z{4 * at + 1} Z{4 * at + 2} X{4 * at + 3}"))
  for _ in 0..2 {
    time(() => {
      for check in checks { _ = state.measure_operator(check, () => 0) }
      "{checks.size} measurements of XZZX"
    })
  }

  time(() => {
    for check in checks { state.apply_operator(check) }
    "{checks.size} applications of XZZX"
  })
}

fn time_operations(qubit_count: Size) {
  Console.print("{qubit_count} qubits")
  var rng = random.new(1), state = State.new(qubit_count)
  circuit = scrambling_circuit(qubit_count, layer_count, edit rng)
  time(() => {
    state.run(circuit)
    "{circuit.size} gates"
  })

  // A CNOT does nothing to |0…0⟩, so this is the same state with other rows.
  var twin = State.new(qubit_count)
  for qubit in 1..qubit_count { twin.apply(:cnot(qubit - 1, qubit)) }
  twin.run(circuit)
  time(() => "== is {state == twin}")
  time(() => "{state.stabilizers().size} stabilizers")

  for _ in 0..2 {
    time(() => {
      var coin = CountingCoin.new()
      for qubit in 0..qubit_count { _ = state.measure(qubit, () => coin.flip(rng.below(2))) }
      "{qubit_count} measurements, {coin.flip_count} of them random"
    })
  }

  time_operators(edit twin)
}

fn main() {
  for qubit_count in [1000, 2000, 5000, 10_000] { time_operations(qubit_count) }
}

// Times resetting every qubit of a state, against the two ways of doing that by hand.
import random
import stabilizer { Bit, Gate, Operator, State }
import ../../support/drawn { random_pair }

// By hand, each X can follow its own measurement, or they can all follow the last one.
type Way = reset | singly | together

type Start = certain | unentangled | pairs | hundreds | cat | parities | scrambled

// Entangles each block of qubits to agree.
fn blocks(qubit_count: Size, block_size: Size) -> List<Gate> {
  List.filled_by(qubit_count, qubit => {
    if qubit % block_size == 0 { Gate.hadamard(qubit) } else { Gate.cnot(qubit - 1, qubit) }
  })
}

fn random_pairs(qubit_count: Size) -> List<(Int, Int)> {
  var rng = random.new(1)
  List.filled_by(40 * qubit_count, _ => random_pair(qubit_count, edit rng))
}

fn Start.prepare(self, qubit_count: Size) -> State {
  var state = State.new(qubit_count)
  match self {
    :certain => state.apply_operator(Operator.parse("X".repeat(qubit_count)))
    :unentangled => state.run(blocks(qubit_count, 1))
    :pairs => state.run(blocks(qubit_count, 2))
    :hundreds => state.run(blocks(qubit_count, 100))
    :cat => state.run(blocks(qubit_count, qubit_count))

    // The first few outcomes decide all of the others.
    :parities => {
      state.run(blocks(16, 1))
      for (a, b) in random_pairs(qubit_count) { state.apply(:cnot(a, b)) }
    }
    :scrambled => for (a, b) in random_pairs(qubit_count) {
      state.run([:hadamard(a), :phase(b), :cnot(a, b)])
    }
  }

  state
}

fn Way.reset_all(self, edit state: State, xs: [Operator], coins: [Bit]) {
  match self {
    :reset => for qubit, coin in coins { _ = state.reset(qubit, () => coin) }
    :singly => for qubit, coin in coins {
      if state.measure(qubit, () => coin) == 1 { state.apply_operator(xs[qubit]) }
    }
    :together => {
      outcomes = List.filled_by(coins.size, qubit => state.measure(qubit, () => coins[qubit]))
      for qubit, outcome in outcomes {
        if outcome == 1 { state.apply_operator(xs[qubit]) }
      }
    }
  }

  // A gate pays for any collapses that are still waiting.
  state.apply(:hadamard(0))
}

// Returns the best of five runs. A small state is timed on many copies.
fn Way.nanoseconds_per_qubit(self, start: State) -> Int {
  qubit_count = start.qubit_count()
  copy_count = max(1, 4_000_000 / (qubit_count * qubit_count))
  xs = List.filled_by(qubit_count, qubit => Operator.parse("X{qubit}"))
  var rng = random.new(1), best = 1h

  // With a first outcome of 0, the cat would need no Xs.
  coins: List<Bit> = List.filled_by(qubit_count, at => if at == 0 { 1 } else { rng.below(2) })
  for _ in 0..5 {
    var states = List.filled(copy_count, start)
    began = Clock.monotonic()
    for edit state in states { @reset_all(edit state, xs, coins) }
    best = min(best, Clock.monotonic() - began)
  }

  1000 * best.micros() / (copy_count * qubit_count)
}

fn main() {
  for qubit_count in [16, 100, 200, 1000, 10_000] {
    Console.print("{qubit_count} qubits")
    for start in Start.all {
      state = start.prepare(qubit_count)
      times = Way.all.map(way => "{way.name} {way.nanoseconds_per_qubit(state)} ns")
      Console.print("  {start.name}: {times.join(", ")}")
    }
  }
}

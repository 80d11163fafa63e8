// Large states that could be slow to measure, reset or compare. answers.stet checks what they give,
// and speed.stet how long that takes.
import random
import stabilizer { Bit, Gate, Operator, State }
import ../../support/drawn { random_pair }
import ../../support/states { cat_state, chain_state, parity_state }

pub fn parities() -> State { parity_state(30_000, 10) }

// Each of its random qubits gave 1.
pub fn measured_parities() -> State {
  var state = parities()
  for qubit in 0..state.qubit_count() by 10 { _ = state.measure(qubit, () => 1) }
  state
}

// Its 500 random qubits gave 1 and 0 in turn, so all of the others are 0.
pub fn measured_chain() -> State {
  var state = chain_state(5000, 500)
  for qubit in 0..500 { _ = state.measure(qubit, () => 1 - qubit % 2) }
  state
}

// Two states to compare.
pub data Pair { name: Text, a: State, b: State }

fn measure_all_xs(edit state: State, coin: Bit) {
  _ = state.measure_operator(Operator.parse("X".repeat(state.qubit_count())), () => coin)
}

// One is made by a measurement, whose coin decides its sign, and the other by gates.
pub fn two_cats(coin: Bit) -> Pair {
  var measured = State.new(30_000)
  measure_all_xs(edit measured, coin)
  Pair { name: "the two cats with a coin of {coin}", a: measured, b: cat_state(30_000) }
}

fn random_cnots(qubit_count: Size, edit rng: random.Rng) -> List<Gate> {
  List.filled_by(20 * qubit_count, _ => {
    (control, target) = random_pair(qubit_count, edit rng)
    Gate.cnot(control, target)
  })
}

// The flipped qubits are 64 apart, so their signs cancel in just one state's probes.
pub fn canceling_signs() -> Pair {
  qubit_count = 20_000
  var rng = random.new(1), flipped = State.new(qubit_count), zeros = State.new(qubit_count)
  flipped.apply_operator(Operator.parse("X{qubit_count - 65} X{qubit_count - 1}"))
  zeros.run(random_cnots(qubit_count, edit rng))
  for _ in 0..2 {
    circuit = List.filled_by(qubit_count / 2, qubit => Gate.hadamard(qubit))
      + random_cnots(qubit_count, edit rng)
    flipped.run(circuit)
    zeros.run(circuit)
  }

  Pair { name: "the states whose signs cancel", a: flipped, b: zeros }
}

// The rest are drawn from seeds, so that a way to be slow needn't have been thought of.

// From none to nearly all of its qubits are decided by the others, a few at a time or all at once.
pub fn draw_state(edit rng: random.Rng) -> State {
  qubit_count = 8000 + rng.below(4000)
  count = 2 + rng.below(2 << rng.below(10))
  match rng.below(4) {
    0 => parity_state(qubit_count, count)
    1 => chain_state(qubit_count, count)
    2 => {
      var state = chain_state(qubit_count, count)
      state.run(random_cnots(qubit_count, edit rng))
      state
    }
    else => {
      var state = State.new(qubit_count)
      for qubit in 0..qubit_count {
        state.apply(if qubit % count == 0 { :hadamard(qubit) } else { :cnot(qubit - 1, qubit) })
      }

      state
    }
  }
}

// Its rows may be sparse or dense, and it may or may not have collapsed.
fn draw_cat(qubit_count: Size, edit rng: random.Rng) -> State {
  var state = State.new(qubit_count)
  if rng.below(4) == 0 { state.run(random_cnots(qubit_count, edit rng)) }
  if rng.below(2) == 0 {
    state.apply(:hadamard(1))
    _ = state.measure(1, () => 0)
  }

  if rng.below(2) == 0 {
    measure_all_xs(edit state, 0)
  } else {
    span = 1 << rng.below(13)
    state.apply(:hadamard(0))
    for qubit in 1..qubit_count {
      state.apply(:cnot(qubit - 1 - rng.below(min(qubit, span)), qubit))
    }
  }

  state
}

pub const drawn_pair_count = 20

// Makes the same state in two ways. Returns true as well if it then put an error in one of them.
pub fn drawn_cats(seed: Int) -> (Pair, Bool) {
  var rng = random.new(seed)
  qubit_count = 4000 + rng.below(2000)
  var a = draw_cat(qubit_count, edit rng), b = draw_cat(qubit_count, edit rng)
  hadamards = List.filled_by(rng.below(qubit_count), qubit => Gate.hadamard(qubit))
  has_error = rng.below(4) == 0
  if has_error {
    b.apply_operator(Operator.parse("Z{rng.below(qubit_count)}"))
  }

  a.run(hadamards)
  b.run(hadamards)
  (Pair { name: "the cats from seed {seed}", a, b }, has_error)
}

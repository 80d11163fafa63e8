// A row only notes which of the first 64 stripes it reaches, so later ones take other paths. This
// scrambles qubits on each side of that edge, and compares them with a state of just those qubits.
import random
import stabilizer { Gate, Operator, State }
import ../support/checks { check }
import ../support/drawn { random_pair }
import ../support/states { pauli_x }

const qubit_count = 33_281
const first_late_qubit = 64 * 512

// They're in order, so that both states choose the same pivots and list the same stabilizers.
fn busy_places() -> List<Int> {
  var places = List<Int>()
  for place in 0..first_late_qubit - 64 by 701 { places.push(place) }
  for place in first_late_qubit - 64..qubit_count by 2 { places.push(place) }
  places
}

type Pair { places: List<Int>, alone: State, spread: State }

fn Pair.new() -> Pair {
  places = busy_places()
  Pair { alone: State.new(places.size), spread: State.new(qubit_count), places }
}

// Returns the gates that the large state was given.
fn Pair.scramble(edit self, gate_count: Size, seed: Int) -> List<Gate> {
  var rng = random.new(seed), near = List<Gate>(), far = List<Gate>()
  for _ in 0..gate_count.ceil_div(3) {
    (a, b) = random_pair(@places.size, edit rng)
    near.extend([:hadamard(a), :phase(b), :cnot(a, b)])
    far.extend([:hadamard(@places[a]), :phase(@places[b]), :cnot(@places[a], @places[b])])
  }

  @alone.run(near)
  @spread.run(far)
  far
}

fn Pair.measure(edit self, count: Size, seed: Int) {
  var rng = random.new(seed)
  for _ in 0..count {
    (qubit, coin) = (rng.below(@places.size), rng.below(2))
    check(@spread.peek(@places[qubit]) == @alone.peek(qubit), "idle qubits change no odds")
    outcome = @alone.measure(qubit, () => coin)
    check(@spread.measure(@places[qubit], () => coin) == outcome, "idle qubits change no outcome")
  }
}

fn Pair.reset(edit self, count: Size, seed: Int) {
  var rng = random.new(seed)
  for _ in 0..count {
    (qubit, coin) = (rng.below(@places.size), rng.below(2))
    outcome = @alone.reset(qubit, () => coin)
    check(@spread.reset(@places[qubit], () => coin) == outcome, "idle qubits change no reset")
    check(@spread.peek(@places[qubit]) == 0, "a reset qubit is 0")
  }
}

// Returns an operator in the full form as each state takes it.
fn Pair.both_ways(self, full: Str) -> (Operator, Operator) {
  var letters = List.filled(qubit_count, "I")
  for qubit, place in @places { letters[place] = full[1 + qubit..2 + qubit] }
  (Operator.parse(full), Operator.parse("{full[..1]}{letters.join("")}"))
}

// The state's own stabilizers start out certain. Errors flip some, and collapses unsettle others.
fn Pair.use_operators(edit self, count: Size, seed: Int) {
  var rng = random.new(seed)
  for line in @alone.stabilizers().last_items(count) {
    (qubit, letter) = (rng.below(@places.size), ["X", "Y", "Z"][rng.below(3)])
    @alone.apply_operator(Operator.parse("{letter}{qubit}"))
    @spread.apply_operator(Operator.parse("{letter}{@places[qubit]}"))
    if rng.below(8) == 0 { @measure(1, rng.below(1000)) }

    (near, far) = @both_ways(line)
    coin = rng.below(2)
    check(@spread.peek_operator(far) == @alone.peek_operator(near), "idle qubits change no odds")
    outcome = @alone.measure_operator(near, () => coin)
    check(@spread.measure_operator(far, () => coin) == outcome, "idle qubits change no outcome")
  }
}

fn Pair.check_stabilizers(self) {
  (near, far) = (@alone.stabilizers(), @spread.stabilizers())
  check(far.size == qubit_count, "each qubit has a stabilizer")
  for column, line in far {
    var expected = List.filled(1 + qubit_count, u8('I'))
    if @places.find(column) is some(at) {
      expected[0] = near[at][0]
      for qubit, place in @places { expected[1 + place] = near[at][1 + qubit] }
    } else {
      (expected[0], expected[1 + column]) = ('+', 'Z')
    }

    check(line.bytes == expected[..], "idle qubits change no stabilizer")
  }
}

// That's enough gates for the cores to share them.
const long_circuit = 8 * qubit_count

fn try_listing_and_undo() {
  var pair = Pair.new()
  _ = pair.scramble(long_circuit, 1)
  pair.check_stabilizers()
  pair.use_operators(40, 6)
  pair.measure(150, 2)
  pair.reset(150, 7)
  pair.check_stabilizers()

  before = pair.spread
  circuit = pair.scramble(long_circuit, 3)
  check(pair.spread != before, "a long circuit makes a different state")
  var undone = copy pair.spread
  undone.undo(circuit)
  check(undone == before, "undoing a long circuit restores the state")
  pair.measure(1000, 4)
}

fn scrambled_after(prelude: [Gate], measurement_count: Size) -> State {
  var pair = Pair.new()
  pair.spread.run(prelude)
  _ = pair.scramble(5000, 5)
  for place in pair.places.last_items(measurement_count) { _ = pair.spread.measure(place, () => 1) }
  pair.spread
}

// The flipped qubits are 64 apart, so that their signs cancel in the products that `==` tries
// first.
fn try_equality(measurement_count: Size) {
  last = qubit_count - 1
  state = scrambled_after([], measurement_count)
  same = scrambled_after([:cnot(last, 0), :cnot(first_late_qubit, last)], measurement_count)
  check(state == same, "the same state is equal, however it was made")
  flipped = scrambled_after(pauli_x(last - 64)[..] + pauli_x(last), measurement_count)
  check(state != flipped, "two flipped qubits make a different state")
}

// With so few busy qubits, every one of them can be peeked at after each measurement.
fn try_five_qubits() {
  places = [0, first_late_qubit - 1, first_late_qubit, qubit_count - 2, qubit_count - 1]
  var rng = random.new(1), small = State.new(places.size), large = State.new(qubit_count)
  for _ in 0..200 {
    for _ in 0..rng.below(3) {
      (a, b) = random_pair(places.size, edit rng)
      small.run([:hadamard(a), :phase(b), :cnot(a, b)])
      large.run([:hadamard(places[a]), :phase(places[b]), :cnot(places[a], places[b])])
    }

    (measured, coin) = (rng.below(places.size), rng.below(2))
    outcome = small.measure(measured, () => coin)
    check(large.measure(places[measured], () => coin) == outcome, "idle qubits change no outcome")
    for qubit, place in places {
      check(large.peek(place) == small.peek(qubit), "idle qubits change no odds")
    }
  }
}

fn main() {
  try_five_qubits()
  try_listing_and_undo()
  try_equality(0)
  try_equality(3)
}

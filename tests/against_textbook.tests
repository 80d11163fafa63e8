// Compares the package with the algorithm in Aaronson and Gottesman's "Improved simulation of
// stabilizer circuits" (2004), written a bit at a time. Unlike a list of amplitudes, it can hold
// enough qubits to fill several words.
import random
import stabilizer { Bit, Gate, Operator, State }
import ../support/coins { CountingCoin }
import ../support/drawn { random_circuit }
import ../support/drawn_operators { in_either_form, random_operator }

data Row { x: List<Bit>, z: List<Bit>, sign: Bit = 0 }

fn Row.new(qubit_count: Size) -> Row {
  Row { x: List.filled(qubit_count, 0), z: List.filled(qubit_count, 0) }
}

// The paper's g, which is the power of i in the product of two one-qubit operators.
table power_of_i(x1: Bit, z1: Bit, x2: Bit, z2: Bit) -> Int {
  0 | 0 | _ | _ => 0
  1 | 1 | _ | _ => z2 - x2
  1 | 0 | _ | _ => z2 * (2 * x2 - 1)
  0 | 1 | _ | _ => x2 * (1 - 2 * z2)
}

// The paper's rowsum.
fn Row.add(edit self, other: Row) {
  var power = 2 * @sign + 2 * other.sign
  for at in 0..@x.size {
    power += power_of_i(other.x[at], other.z[at], @x[at], @z[at])
    @x[at] ^= other.x[at]
    @z[at] ^= other.z[at]
  }

  @sign = power.floor_mod(4) / 2
}

// The destabilizers come first, and then the stabilizers.
type Textbook { qubit_count: Size, rows: List<Row> }

fn Textbook.new(qubit_count: Size) -> Textbook {
  var rows = List.filled(2 * qubit_count, Row.new(qubit_count))
  for qubit in 0..qubit_count {
    rows[qubit].x[qubit] = 1
    rows[qubit_count + qubit].z[qubit] = 1
  }

  Textbook { qubit_count, rows }
}

fn Textbook.apply(edit self, gate: Gate) {
  match gate {
    :hadamard(qubit) => for edit row in @rows {
      row.sign ^= row.x[qubit] & row.z[qubit]
      swap(edit row.x[qubit], edit row.z[qubit])
    }
    :phase(qubit) => for edit row in @rows {
      row.sign ^= row.x[qubit] & row.z[qubit]
      row.z[qubit] ^= row.x[qubit]
    }
    :inverse_phase(qubit) => for _ in 0..3 { @apply(:phase(qubit)) }
    :cnot(control, target) => for edit row in @rows {
      row.sign ^= row.x[control] & row.z[target] & (row.x[target] ^ row.z[control] ^ 1)
      row.x[target] ^= row.x[control]
      row.z[control] ^= row.z[target]
    }
  }
}

// Returns the outcome, and whether it was the coin's.
fn Textbook.measure(edit self, qubit: Int, coin: Bit) -> (Bit, Bool) {
  pivot = @rows[@qubit_count..].find_where(row => row.x[qubit] == 1) else {
    var product = Row.new(@qubit_count)
    for at in 0..@qubit_count {
      if @rows[at].x[qubit] == 1 { product.add(@rows[@qubit_count + at]) }
    }

    return (product.sign, false)
  }

  var measured = Row { ..Row.new(@qubit_count), sign: coin }
  measured.z[qubit] = 1
  replaced = replace(edit @rows[@qubit_count + pivot], measured)
  for edit row in @rows {
    if row.x[qubit] == 1 { row.add(replaced) }
  }

  @rows[pivot] = replaced
  (coin, true)
}

// Reads the full form, with its sign.
fn Row.of(operator: Str) -> Row {
  letters = operator.bytes[1..]
  Row {
    x: letters.map(letter => Bit(Int(letter is 'X' | 'Y'))),
    z: letters.map(letter => Bit(Int(letter is 'Z' | 'Y'))),
    sign: Int(operator[0] == '-'),
  }
}

fn Row.anticommutes(self, other: Row) -> Bool {
  var count = 0
  for at in 0..@x.size { count += @x[at] * other.z[at] + @z[at] * other.x[at] }
  count % 2 == 1
}

fn Textbook.apply_operator(edit self, operator: Row) {
  for edit row in @rows { row.sign ^= Int(row.anticommutes(operator)) }
}

// The paper's measurement, with any operator in place of one qubit's Z.
fn Textbook.measure_operator(edit self, operator: Row, coin: Bit) -> (Bit, Bool) {
  pivot = @rows[@qubit_count..].find_where(row => row.anticommutes(operator)) else {
    var product = Row.new(@qubit_count)
    for at in 0..@qubit_count {
      if @rows[at].anticommutes(operator) { product.add(@rows[@qubit_count + at]) }
    }

    return (product.sign ^ operator.sign, false)
  }

  replaced =
    replace(edit @rows[@qubit_count + pivot], Row { ..operator, sign: operator.sign ^ coin })
  for edit row in @rows {
    if row.anticommutes(operator) { row.add(replaced) }
  }

  @rows[pivot] = replaced
  (coin, true)
}

fn Textbook.stabilizers(self) -> List<Text> {
  @rows[@qubit_count..].map(row => {
    letters = List.filled_by(@qubit_count, at => ["I", "X", "Z", "Y"][row.x[at] + 2 * row.z[at]])
    "{["+", "-"][row.sign]}{letters.join("")}"
  })
}

fn run_both(edit state: State, edit textbook: Textbook, circuit: [Gate]) {
  state.run(circuit)
  for gate in circuit { textbook.apply(gate) }
}

fn measure_both(edit state: State, edit textbook: Textbook, qubit: Int, side: Bit) {
  var coin = CountingCoin.new()
  outcome = state.measure(qubit, () => coin.flip(side))
  (expected, was_open) = textbook.measure(qubit, side)
  expect outcome == expected and coin.flip_count == Int(was_open)
}

fn expect_agreement(qubit_count: Size, edit rng: random.Rng) {
  var state = State.new(qubit_count), textbook = Textbook.new(qubit_count)
  run_both(edit state, edit textbook, random_circuit(qubit_count, 20 * qubit_count, edit rng))

  // The two choose different rows for a state once it has been measured, but not before.
  expect state.stabilizers() == textbook.stabilizers()

  // The first round is mostly undetermined. Much of the second is certain, and depends on the signs
  // that the first left behind.
  for _ in 0..2 {
    for qubit in 0..qubit_count { measure_both(edit state, edit textbook, qubit, rng.below(2)) }
    run_both(edit state, edit textbook, random_circuit(qubit_count, 2 * qubit_count, edit rng))
  }
}

test "it agrees with the textbook on each side of a word's edge" {
  var rng = random.new(1)
  expect_agreement(each(63, 64, 65, 127, 128, 129, 257), edit rng)
}

test "it agrees with the textbook on random circuits" (seed: Int) {
  var rng = random.new(seed)
  expect_agreement(1 + rng.below(100), edit rng)
}

fn measure_operator_in_both(
  edit state: State,
  edit textbook: Textbook,
  text: Str,
  edit rng: random.Rng,
) {
  (operator, side) = (in_either_form(text, edit rng), rng.below(2))
  (expected, was_open) = textbook.measure_operator(Row.of(text), side)
  expect state.peek_operator(operator) == if was_open { none } else { expected }

  var coin = CountingCoin.new()
  outcome = state.measure_operator(operator, () => coin.flip(side))
  expect outcome == expected and coin.flip_count == Int(was_open)
}

// A random operator is seldom certain, so it also measures stabilizers from a few steps before.
fn expect_operators_agree(qubit_count: Size, round_count: Size, edit rng: random.Rng) {
  var state = State.new(qubit_count), textbook = Textbook.new(qubit_count)
  for _ in 0..round_count {
    run_both(edit state, edit textbook, random_circuit(qubit_count, qubit_count, edit rng))
    earlier = textbook.stabilizers()
    for _ in 0..16 {
      text = random_operator(qubit_count, 1 << rng.below(10), edit rng)
      match rng.below(8) {
        0 => {
          state.apply_operator(in_either_form(text, edit rng))
          textbook.apply_operator(Row.of(text))
        }
        1 => measure_operator_in_both(edit state, edit textbook, text, edit rng)
        2..=4 => measure_both(edit state, edit textbook, rng.below(qubit_count), rng.below(2))
        else => measure_operator_in_both(
          edit state,
          edit textbook,
          earlier[rng.below(qubit_count)],
          edit rng,
        )
      }
    }

    for line in textbook.stabilizers() { expect state.peek_operator(Operator.parse(line)) == 0 }
  }
}

test "operators agree with the textbook, among gates and waiting collapses" {
  var rng = random.new(1)
  expect_operators_agree(each(16, 17, 127, 128, 520), 8, edit rng)
}

test "operators agree with the textbook in random mixes" (seed: Int) {
  var rng = random.new(seed)
  expect_operators_agree(1 + rng.below(160), 4, edit rng)
}

fn reset_both(edit state: State, edit textbook: Textbook, qubit: Int, side: Bit) {
  var coin = CountingCoin.new()
  outcome = state.reset(qubit, () => coin.flip(side))
  (expected, was_open) = textbook.measure(qubit, side)
  for edit row in textbook.rows { row.sign ^= expected & row.z[qubit] }
  expect outcome == expected and coin.flip_count == Int(was_open)
}

// Most calls go to a few qubits, so that those are used again while their collapses wait.
fn expect_resets_agree(qubit_count: Size, round_count: Size, edit rng: random.Rng) {
  var state = State.new(qubit_count), textbook = Textbook.new(qubit_count)
  for _ in 0..round_count {
    gate_count = qubit_count << rng.below(4)
    run_both(edit state, edit textbook, random_circuit(qubit_count, gate_count, edit rng))
    earlier = textbook.stabilizers()
    for _ in 0..2 << rng.below(8) {
      qubit = rng.below(min(qubit_count, 2 << rng.below(10)))
      match rng.below(32) {
        0 => measure_operator_in_both(edit state, edit textbook, earlier[qubit], edit rng)
        1..=12 => measure_both(edit state, edit textbook, qubit, rng.below(2))
        else => reset_both(edit state, edit textbook, qubit, rng.below(2))
      }
    }

    for line in textbook.stabilizers() { expect state.peek_operator(Operator.parse(line)) == 0 }
  }
}

test "resets agree with the textbook, among gates, operators and waiting collapses" {
  var rng = random.new(1)
  expect_resets_agree(each(16, 17, 127, 128, 520), 8, edit rng)
}

test "resets agree with the textbook in random mixes" (seed: Int) {
  var rng = random.new(seed)
  expect_resets_agree(1 + rng.below(160), 3, edit rng)
}

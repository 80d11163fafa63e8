// Runs the functions in proved.stet, to show that their claims are about calls that really happen.
import random
import ./support/drawn { random_circuit, random_pair }

fn expect_rules(edit state: State, edit rng: random.Rng) {
  qubit_count = state.qubit_count()
  (first, second) = measure_twice(edit state, rng.below(qubit_count), (rng.below(2), rng.below(2)))
  expect first == second

  qubit = rng.below(qubit_count)
  certain = state.peek(qubit)
  expect peek_both_ways(state, Operator.parse("Z{qubit}"), qubit) == (certain, certain)
  expect peek_at_stabilizer(state, qubit) == 0
  if certain is none {
    expect measure_with_broken_coin(edit state, qubit) fails BrokenCoin {}
  } else {
    expect measure_with_broken_coin(edit state, qubit) == certain
  }

  for coin in [none, Bit.of(rng.below(2))] {
    for missing in [-1, Int(qubit_count)] {
      expect count_coin_flips(edit state, missing, coin) == 0
    }

    expect count_coin_flips(edit state, qubit, coin) == Int(certain is none)
    expect state.peek(qubit) == (certain else coin)
  }

  expect run_and_undo(edit state, [:hadamard(0), :phase(qubit_count)]) fails :no_such_qubit(_)
  expect run_and_undo(edit state, random_circuit(qubit_count, 30, edit rng))
}

test "the rules hold on real states, both small and large" (seed: Int) {
  var rng = random.new(seed)
  qubit_count = 1 + rng.below(32)
  var state = State.new(qubit_count)
  state.run(random_circuit(qubit_count, 4 * qubit_count, edit rng))
  expect_rules(edit state, edit rng)
}

// The 64th collapse makes a table of this size apply them all, so the counts lie on each side of
// it.
test "the rules hold while collapses wait, and as they're applied" {
  (qubit_count, collapse_count) = (each(128, 200), each(1, 20, 62, 63, 64))
  var rng = random.new(collapse_count), state = State.new(qubit_count), flips = 0
  state.run(random_circuit(qubit_count, 10 * qubit_count, edit rng))
  for qubit in 0..qubit_count {
    if flips < collapse_count { flips += count_coin_flips(edit state, qubit, rng.below(2)) }
  }

  expect flips == collapse_count
  expect_rules(edit state, edit rng)
}

test "the rules for resets hold on real states" {
  var state = State.new(each(2, 17, 130))
  state.run([:hadamard(0), :cnot(0, 1)])
  coin = each(0, 1)
  expect reset_with_broken_coin(edit state, 0) fails BrokenCoin {}
  expect count_reset_coin_flips(edit state, -1, coin) == 0
  expect count_reset_coin_flips(edit state, 0, coin) == 1
  expect count_reset_coin_flips(edit state, 0, coin) == 0

  state.apply(:cnot(1, 0))
  expect reset_beside(edit state, 0, 1 - coin, 1) == (coin, coin)
  expect reset_and_peek(edit state, 1, 1 - coin) == (coin, 0)
}

test "the rules for measuring operators hold on real states" {
  var state = State.new(each(2, 17, 130))
  (xx, zz, coin) = (Operator.parse("-X1 X0"), Operator.parse("Z0 Z1"), each(0, 1))
  expect measure_operator_with_broken_coin(edit state, xx) fails BrokenCoin {}
  expect count_operator_coin_flips(edit state, Operator.parse("X"), coin) == 0
  expect count_operator_coin_flips(edit state, xx, none) == 1
  expect peek_around_measurement(edit state, xx, coin, zz) == (0, 0)
  expect count_operator_coin_flips(edit state, xx, coin) == 0
  expect measure_operator_twice(edit state, Operator.parse("-Y0"), (coin, 1 - coin)) == (coin, coin)
}

test "the rules for applying operators hold on real states" {
  var state = State.new(each(2, 17, 130))
  state.run([:hadamard(0), :cnot(0, 1)])
  (error, check) = (Operator.parse("Y1"), Operator.parse("X1 X0"))
  expect apply_twice(edit state, error)
  expect peek_around_error(edit state, error, check) == (0, 1)
  expect peek_around_error(edit state, Operator.parse("Z0 Y1"), check) == (1, 1)
  expect peek_around_error(edit state, error, Operator.parse("Z1")) == (none, none)
}

test "every call returns or is refused, whatever it's given" (seed: Int) {
  var rng = random.new(seed)
  qubit_count = each(0, 1, 16, 17, 130)
  var state = State.new(qubit_count)
  circuit = if qubit_count == 0 { [] } else { random_circuit(qubit_count, 300, edit rng) }
  all_ys = Operator.parse("-" + "Y".repeat(qubit_count))
  calls: List<Call> = [
    :run(circuit),
    :list_stabilizers,
    :read_operator("-X3 Z4000"),
    :use_operator(all_ys, :peek),
    :use_operator(all_ys, :measure(1)),
    :use_operator(all_ys, :apply),
    :compare(State.new(qubit_count)),
    :undo(circuit),
    :compare(State.new(600)),
    :new(qubit_count),
  ]

  for call in calls {
    make_call(edit state, call)
    for qubit in [Int.min_value(), -1, qubit_count, Int.max_value()] {
      expect make_call(edit state, :peek(qubit)) fails :no_such_qubit(_)
      expect make_call(edit state, :measure(qubit, none)) fails :no_such_qubit(_)
      expect make_call(edit state, :reset(qubit, none)) fails :no_such_qubit(_)
      expect make_call(edit state, :apply(:cnot(0, qubit))) fails :no_such_qubit(_)
    }

    for qubit in 0..qubit_count by 7 { make_call(edit state, :measure(qubit, rng.below(2))) }
    for qubit in 0..qubit_count by 5 { make_call(edit state, :reset(qubit, rng.below(2))) }
  }
}

fn expect_physics(edit state: State, edit rng: random.Rng) {
  qubit_count = state.qubit_count()
  (control, target) = random_pair(qubit_count, edit rng)
  expect peek_at_new(qubit_count, target) == 0

  start = state.measure(target, () => rng.below(2))
  expect measure_beside(edit state, control, rng.below(2), target) == (start, start)
  expect peek_around_gate(edit state, :phase(target), target) == (start, start)

  before = state
  expect peek_around_not(edit state, target) == (start, 1 - start)
  expect compare_and_peek(before, state, target) == (false, start, 1 - start)
  expect peek_around_gate(edit state, :hadamard(control), control).1 is none

  expect compare_around_z(edit state, target)
  expect not compare_around_z(edit state, control)

  var joined = copy state
  expect peek_around_cnot(edit joined, control, target) == (none, 1 - start, none)
  coin = rng.below(2)
  expect measure_entangled(edit state, control, target, coin)
    == (1 - start, coin, (1 - start + coin) % 2)
}

test "the facts of physics hold on real states" (seed: Int) {
  var rng = random.new(seed), state = State.new(each(2, 16, 17, 130))
  state.run(random_circuit(state.qubit_count(), 4 * state.qubit_count(), edit rng))
  expect_physics(edit state, edit rng)
}

// The plain way to do a job takes at most twice as long as a roundabout one.
import random
import stabilizer { Bit, Gate, Operator, State }
import ../../support/checks { check }
import ../../support/coins { CountingCoin, no_coin }
import ../../support/drawn { random_pair }
import ../../support/states { cat_state, chain_state, parity_outcome, parity_state }

// Other scripts share the cores, so the two ways take turns for up to this long, and only their
// best times count.
const patience = 30s

fn check_speed<E>(job: Str, plain: fn() -> Duration fails E, other: fn() -> Duration fails E) {
  began = Clock.monotonic()
  var plain_best = plain(), other_best = other()
  loop {
    plain_best = min(plain_best, plain())
    other_best = min(other_best, other())
    if plain_best <= other_best * 2 { return }
    check(Clock.monotonic() - began < patience, "{job} takes {plain_best}, against {other_best}")
  }
}

// A gate at the end pays for any collapses that are still waiting.
fn time_on<E>(edit state: State, work: fn(edit State) fails E) -> Duration {
  began = Clock.monotonic()
  work(edit state)
  state.apply(:phase(0))
  Clock.monotonic() - began
}

const measurements_per_gate = 640

fn measure_parities(has_gates: Bool) -> Duration {
  var parities = parity_state(30_000, 10)
  time_on(edit parities, (edit state) => {
    var coin = CountingCoin.new()
    for qubit in 0..30_000 {
      outcome = state.measure(qubit, () => coin.flip(1))
      check(outcome == parity_outcome(qubit), "each qubit gives the parity so far")
      check(coin.flip_count == qubit / 10 + 1, "just the multiples of 10 flip the coin")
      if has_gates and (qubit + 1) % measurements_per_gate == 0 { state.apply(:phase(0)) }
    }
  })
}

fn reset(edit state: State, qubit: Size, is_by_hand: Bool) -> Bit {
  if not is_by_hand { return state.reset(qubit, no_coin) }

  outcome = state.measure(qubit, no_coin)
  if outcome == 1 { state.apply_operator(Operator.parse("X{qubit}")) }
  outcome
}

fn reset_parities(is_by_hand: Bool) -> Duration {
  var state = parity_state(30_000, 10)
  for qubit in 0..30_000 by 10 { _ = state.measure(qubit, () => 1) }
  time_resets(edit state, is_by_hand, parity_outcome)
}

fn reset_chain(is_by_hand: Bool) -> Duration {
  var state = chain_state(5000, 500)
  for qubit in 0..500 { _ = state.measure(qubit, () => 1 - qubit % 2) }
  time_resets(edit state, is_by_hand, qubit => Int(qubit < 500 and qubit % 2 == 0))
}

fn time_resets(edit measured: State, is_by_hand: Bool, outcome_of: fn(Size) -> Bit) -> Duration {
  qubit_count = measured.qubit_count()
  time = time_on(edit measured, (edit state) => {
    for qubit in 0..qubit_count {
      outcome = reset(edit state, qubit, is_by_hand)
      check(outcome == outcome_of(qubit), "a reset returns what its qubit held")
    }
  })

  check(measured == State.new(qubit_count), "resetting every qubit leaves a new state")
  time
}

fn time_comparison(left: State, right: State, is_equal: Bool) -> Duration {
  began = Clock.monotonic()
  check((left == right) == is_equal, "states are equal just if they're the same, signs included")
  Clock.monotonic() - began
}

fn check_both_orders(job: Str, a: State, b: State, is_equal: Bool) {
  check_speed(job, () => time_comparison(a, b, is_equal), () => time_comparison(b, a, is_equal))
  check_speed(job, () => time_comparison(b, a, is_equal), () => time_comparison(a, b, is_equal))
}

fn measure_all_xs(edit state: State, coin: Bit) {
  _ = state.measure_operator(Operator.parse("X".repeat(state.qubit_count())), () => coin)
}

fn compare_cats() {
  built = cat_state(30_000)
  for coin in 0..2 {
    var measured = State.new(30_000)
    measure_all_xs(edit measured, coin)
    check_both_orders("comparing cats", measured, built, is_equal: coin == 0)
  }
}

// The rest are drawn from seeds, so that a way to be slow needn't have been thought of.

fn random_cnots(qubit_count: Size, edit rng: random.Rng) -> List<Gate> {
  List.filled_by(20 * qubit_count, _ => {
    (control, target) = random_pair(qubit_count, edit rng)
    Gate.cnot(control, target)
  })
}

// From none to nearly all of its qubits are decided by the others, a few at a time or all at once.
fn draw_state(edit rng: random.Rng) -> State {
  qubit_count = 8000 + rng.below(4000)
  count = 2 + rng.below(2 << rng.below(10))
  match rng.below(4) {
    0 => parity_state(qubit_count, count)
    1 => chain_state(qubit_count, count)
    2 => {
      var state = chain_state(qubit_count, count)
      state.run(random_cnots(qubit_count, edit rng))
      state
    }
    else => {
      var state = State.new(qubit_count)
      for qubit in 0..qubit_count {
        state.apply(if qubit % count == 0 { :hadamard(qubit) } else { :cnot(qubit - 1, qubit) })
      }

      state
    }
  }
}

// A way to go through all of the qubits.
type Way = measure | measure_with_gates | reset | reset_by_hand

fn time_drawn(seed: Int, way: Way) -> Duration {
  var rng = random.new(seed), drawn = draw_state(edit rng)
  var order: List<Size> = List.filled_by(drawn.qubit_count(), qubit => qubit)
  if rng.below(2) == 0 { order.reverse() }
  if rng.below(3) == 0 { rng.shuffle(edit order) }
  odds = [1, 2, 50][rng.below(3)]
  coins: List<Bit> = order.map(_ => Int(rng.below(odds) == 0))

  // Resets have the least to gain over doing it by hand when there's nothing left to collapse.
  if way is :reset | :reset_by_hand {
    for qubit in order { _ = drawn.measure(qubit, () => coins[qubit]) }
  }

  time_on(edit drawn, (edit state) => {
    for done, qubit in order {
      _ = match way {
        :measure | :measure_with_gates => state.measure(qubit, () => coins[qubit])
        :reset | :reset_by_hand => reset(edit state, qubit, way is :reset_by_hand)
      }

      if way is :measure_with_gates and (done + 1) % measurements_per_gate == 0 {
        state.apply(:phase(0))
      }
    }
  })
}

fn check_drawn(plain: Way, other: Way) {
  for seed in 0..40 {
    check_speed(
      "{plain.name} on state {seed}",
      () => time_drawn(seed, plain),
      () => time_drawn(seed, other),
    )
  }
}

// Its rows may be sparse or dense, and it may or may not have collapsed.
fn draw_cat(qubit_count: Size, edit rng: random.Rng) -> State {
  var state = State.new(qubit_count)
  if rng.below(4) == 0 { state.run(random_cnots(qubit_count, edit rng)) }
  if rng.below(2) == 0 {
    state.apply(:hadamard(1))
    _ = state.measure(1, () => 0)
  }

  if rng.below(2) == 0 {
    measure_all_xs(edit state, 0)
  } else {
    span = 1 << rng.below(13)
    state.apply(:hadamard(0))
    for qubit in 1..qubit_count {
      state.apply(:cnot(qubit - 1 - rng.below(min(qubit, span)), qubit))
    }
  }

  state
}

fn compare_drawn() {
  for seed in 0..20 {
    var rng = random.new(seed)
    qubit_count = 4000 + rng.below(2000)
    var a = draw_cat(qubit_count, edit rng), b = draw_cat(qubit_count, edit rng)
    hadamards = List.filled_by(rng.below(qubit_count), qubit => Gate.hadamard(qubit))
    is_equal = rng.below(4) != 0
    if not is_equal {
      b.apply_operator(Operator.parse("Z{rng.below(qubit_count)}"))
    }

    a.run(hadamards)
    b.run(hadamards)
    check_both_orders("comparing pair {seed}", a, b, is_equal)
  }
}

// The flipped qubits are 64 apart, so their signs cancel in just one state's probes.
fn compare_canceling_signs() {
  qubit_count = 20_000
  var rng = random.new(1), flipped = State.new(qubit_count), zeros = State.new(qubit_count)
  flipped.apply_operator(Operator.parse("X{qubit_count - 65} X{qubit_count - 1}"))
  zeros.run(random_cnots(qubit_count, edit rng))
  for _ in 0..2 {
    circuit = List.filled_by(qubit_count / 2, qubit => Gate.hadamard(qubit))
      + random_cnots(qubit_count, edit rng)
    flipped.run(circuit)
    zeros.run(circuit)
  }

  check_both_orders("comparing signs that cancel", flipped, zeros, is_equal: false)
}

fn main() {
  check_speed("measuring parities", () => measure_parities(false), () => measure_parities(true))
  check_speed("resetting parities", () => reset_parities(false), () => reset_parities(true))
  check_speed("resetting a chain", () => reset_chain(false), () => reset_chain(true))
  compare_cats()
  check_drawn(:measure, :measure_with_gates)
  check_drawn(:reset, :reset_by_hand)
  compare_drawn()
  compare_canceling_signs()
}

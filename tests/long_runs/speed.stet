// The plain way to do a job takes at most twice as long as a roundabout one.
import random
import stabilizer { Bit, QubitError, State }
import ../../support/checks { check }
import ./cases
import ./ways { Way }

// Other scripts share the cores, so the two ways take turns for up to this long, and only their
// best times count.
const patience = 30s

fn check_speed<E>(job: Str, plain: fn() -> Duration fails E, other: fn() -> Duration fails E) {
  began = Clock.monotonic()
  var plain_best = plain(), other_best = other()
  loop {
    plain_best = min(plain_best, plain())
    other_best = min(other_best, other())
    if plain_best <= other_best * 2 { return }
    check(Clock.monotonic() - began < patience, "{job} takes {plain_best}, against {other_best}")
  }
}

// A gate at the end pays for any collapses that are still waiting.
fn time_way(way: Way, take state: State, order: [Size], coins: [Bit]) -> Duration {
  began = Clock.monotonic()
  for done, qubit in order { _ = way.step(edit state, done, qubit, () => coins[qubit]) }
  state.apply(:phase(0))
  Clock.monotonic() - began
}

fn in_order(state: State) -> List<Size> { List.filled_by(state.qubit_count(), qubit => qubit) }

fn time_in_order(way: Way, take state: State) -> Duration {
  (order, coins) = (in_order(state), List.filled(state.qubit_count(), Bit(1)))
  time_way(way, state, order, coins)
}

fn check_in_order(job: Str, plain: Way, other: Way, make: pure fn() -> State fails QubitError) {
  check_speed(job, () => time_in_order(plain, make()), () => time_in_order(other, make()))
}

fn time_drawn(seed: Int, way: Way) -> Duration {
  var rng = random.new(seed), state = cases.draw_state(edit rng), order = in_order(state)
  if rng.below(2) == 0 { order.reverse() }
  if rng.below(3) == 0 { rng.shuffle(edit order) }
  odds = [1, 2, 50][rng.below(3)]
  coins: List<Bit> = order.map(_ => Int(rng.below(odds) == 0))

  // Resets have the least to gain over doing it by hand when there's nothing left to collapse.
  if way is :reset | :reset_by_hand {
    for qubit in order { _ = state.measure(qubit, () => coins[qubit]) }
  }

  time_way(way, state, order, coins)
}

fn check_drawn(plain: Way, other: Way) {
  for seed in 0..40 {
    check_speed(
      "{plain.name} on state {seed}",
      () => time_drawn(seed, plain),
      () => time_drawn(seed, other),
    )
  }
}

// The answer is used, so that the compiler can't drop the comparison.
fn time_comparison(left: State, right: State, answer: Bool) -> Duration {
  began = Clock.monotonic()
  check((left == right) == answer, "a comparison always gives the same answer")
  Clock.monotonic() - began
}

fn check_both_orders(pair: cases.Pair) {
  (job, answer) = ("comparing {pair.name}", pair.a == pair.b)
  check_speed(
    job,
    () => time_comparison(pair.a, pair.b, answer),
    () => time_comparison(pair.b, pair.a, answer),
  )
  check_speed(
    job,
    () => time_comparison(pair.b, pair.a, answer),
    () => time_comparison(pair.a, pair.b, answer),
  )
}

fn main() {
  check_in_order("measuring parities", :measure, :measure_with_gates, cases.parities)
  check_in_order("resetting parities", :reset, :reset_by_hand, cases.measured_parities)
  check_in_order("resetting a chain", :reset, :reset_by_hand, cases.measured_chain)
  check_drawn(:measure, :measure_with_gates)
  check_drawn(:reset, :reset_by_hand)

  for coin in 0..2 { check_both_orders(cases.two_cats(coin)) }
  check_both_orders(cases.canceling_signs())
  for seed in 0..cases.drawn_pair_count { check_both_orders(cases.drawn_cats(seed).0) }
}

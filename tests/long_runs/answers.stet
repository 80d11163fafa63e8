// Long runs of measurements and resets, and large comparisons, give their known answers.
import stabilizer { Bit, State }
import ../../support/checks { check }
import ../../support/coins { CountingCoin, no_coin }
import ../../support/states { parity_outcome }
import ./cases
import ./ways { Way }

fn check_parities(way: Way) {
  var state = cases.parities(), coin = CountingCoin.new()
  for qubit in 0..state.qubit_count() {
    outcome = way.step(edit state, qubit, qubit, () => coin.flip(1))
    check(outcome == parity_outcome(qubit), "each qubit gives the parity so far")
    check(coin.flip_count == qubit / 10 + 1, "just the multiples of 10 flip the coin")
  }
}

fn check_resets(way: Way, take state: State, outcome_of: fn(Size) -> Bit) {
  for qubit in 0..state.qubit_count() {
    outcome = way.step(edit state, qubit, qubit, no_coin)
    check(outcome == outcome_of(qubit), "a reset returns what its qubit held")
  }

  state.apply(:phase(0))
  check(state == State.new(state.qubit_count()), "resetting every qubit leaves a new state")
}

fn check_both_orders(pair: cases.Pair, is_equal: Bool) {
  rule = "{pair.name} are {if is_equal { "equal" } else { "unequal" }}"
  check((pair.a == pair.b) == is_equal and (pair.b == pair.a) == is_equal, rule)
}

fn main() {
  for way in [Way.measure, :measure_with_gates] { check_parities(way) }
  for way in [Way.reset, :reset_by_hand] {
    check_resets(way, cases.measured_parities(), parity_outcome)
    check_resets(way, cases.measured_chain(), qubit => Int(qubit < 500 and qubit % 2 == 0))
  }

  check_both_orders(cases.two_cats(coin: 0), is_equal: true)
  check_both_orders(cases.two_cats(coin: 1), is_equal: false)
  check_both_orders(cases.canceling_signs(), is_equal: false)
  for seed in 0..cases.drawn_pair_count {
    (pair, has_error) = cases.drawn_cats(seed)
    check_both_orders(pair, is_equal: not has_error)
  }
}

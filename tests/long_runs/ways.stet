// The plain ways to measure or reset every qubit, and the roundabout ones that they're held to.
import stabilizer { Bit, Operator, State }
import ../../support/coins { no_coin }

pub type Way = measure | measure_with_gates | reset | reset_by_hand

const measurements_per_gate = 640

// Measures or resets the next qubit, after `done` others. A reset's qubit has to be certain.
pub fn Way.step<E>(
  self,
  edit state: State,
  done: Size,
  qubit: Size,
  flip_coin: fn() -> Bit fails E,
) -> Bit {
  match self {
    :measure => state.measure(qubit, flip_coin)
    :measure_with_gates => {
      outcome = state.measure(qubit, flip_coin)
      if (done + 1) % measurements_per_gate == 0 { state.apply(:phase(0)) }
      outcome
    }
    :reset => state.reset(qubit, no_coin)
    :reset_by_hand => {
      outcome = state.measure(qubit, no_coin)
      if outcome == 1 { state.apply_operator(Operator.parse("X{qubit}")) }
      outcome
    }
  }
}

// The plain way to do a job takes at most twice as long as a roundabout one.
import stabilizer { Bit, State }

type Broken { rule: Text }

Broken is Shown {
  fn text(self) -> Text { "broken: {@rule}" }
}

fn check(holds: Bool, rule: Str) {
  if not holds { fail Broken { rule } }
}

// Other scripts share the cores, so the two ways take turns for up to this long, and only their
// best times count.
const patience = 30s

fn check_speed<E>(job: Str, plain: fn() -> Duration fails E, other: fn() -> Duration fails E) {
  began = Clock.monotonic()
  var plain_best = plain(), other_best = other()
  loop {
    plain_best = min(plain_best, plain())
    other_best = min(other_best, other())
    if plain_best <= other_best * 2 { return }
    check(Clock.monotonic() - began < patience, "{job} takes {plain_best}, against {other_best}")
  }
}

// A gate at the end pays for any collapses that are still waiting.
fn time_on<E>(edit state: State, work: fn(edit State) fails E) -> Duration {
  began = Clock.monotonic()
  work(edit state)
  state.apply(:phase(0))
  Clock.monotonic() - began
}

// One qubit in each period is random, and the others hold the parity of those so far.
fn parity_state(qubit_count: Size, period: Size) -> State {
  var state = State.new(qubit_count)
  for qubit in 0..qubit_count {
    state.apply(if qubit % period == 0 { :hadamard(qubit) } else { :cnot(qubit - 1, qubit) })
    if qubit % period == 1 and qubit > 1 { state.apply(:cnot(qubit - 2, qubit)) }
  }

  state
}

// With a period of 10, and a coin that gives 1.
fn parity_outcome(qubit: Size) -> Bit { Int(qubit % 10 == 0 or qubit / 10 % 2 == 0) }

const measurements_per_gate = 640

fn measure_parities(has_gates: Bool) -> Duration {
  var parities = parity_state(30_000, 10)
  time_on(edit parities, (edit state) => {
    var flips = 0
    for qubit in 0..30_000 {
      outcome = state.measure(qubit, () => {
        flips += 1
        1
      })

      check(outcome == parity_outcome(qubit), "each qubit gives the parity so far")
      check(flips == qubit / 10 + 1, "just the multiples of 10 flip the coin")
      if has_gates and (qubit + 1) % measurements_per_gate == 0 { state.apply(:phase(0)) }
    }
  })
}

fn main() {
  check_speed("measuring parities", () => measure_parities(false), () => measure_parities(true))
}

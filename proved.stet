// The rules that span several calls. This file is only here for its proofs, and callers can't
// import it. They go by topic: circuits, measurements, resets, operators, every call, and physics.

import ./model
import ./operators { Term }
import ./stabilizer { Bit, Gate, Operator, State, WrongSize }

pub data BrokenCoin {}

spec fn is_undetermined(state: State, qubit: Int) -> Bool { state.peek(qubit) returns none }

// The rule for circuits.

// Applying gates and then their inverses restores an equal state, signs and all.
pub fn run_and_undo(edit state: State, circuit: [Gate]) -> Bool {
  claim succeeds == every gate in circuit { gate.fits((old state).qubit_count()) }
  claim if fails { identical(state, old state) }
  claim state.model() == (old state).model()
  claim if succeeds { result }

  start = state
  state.run(circuit)
  state.undo(circuit)
  proof stabilizer.model_is_tableau(start)
  proof model.inverses_retrace(start.model(), circuit, circuit.size)
  state == start
}

// The rules for measuring a qubit.

// Measuring a qubit twice in succession gives the same answer, however the two coins fall.
pub fn measure_twice(edit state: State, qubit: Int, coins: (Bit, Bit)) -> (Bit, Bit) {
  claim succeeds == (0 <= qubit < (old state).qubit_count())
  claim if succeeds { result.0 == ((old state).peek(qubit) else coins.0) }
  claim if succeeds { result.0 == result.1 }

  first = state.measure(qubit, () => coins.0)
  (first, state.measure(qubit, () => coins.1))
}

// Measuring one qubit never disturbs an outcome that was certain.
pub fn measure_beside(edit state: State, measured: Int, coin: Bit, qubit: Int) -> (Bit?, Bit?) {
  claim succeeds
    == (0 <= measured < (old state).qubit_count() and 0 <= qubit < (old state).qubit_count())
  claim if succeeds { result.0 is none or result.1 == result.0 }

  before = state.peek(qubit)
  _ = state.measure(measured, () => coin)
  proof {
    stabilizer.model_is_tableau(state)
    model.certain_outcome_is_kept(state.model(), (old state).model(), measured, qubit)
  }

  (before, state.peek(qubit))
}

// The coin is flipped once if the outcome is undetermined, and then it decides. Otherwise it's left
// alone, even by a call that's refused. With none, the coin fails, and isn't tried again.
pub fn count_coin_flips(edit state: State, qubit: Int, coin: Bit?) -> Int {
  claim result == Int(is_undetermined(old state, qubit))
  claim if result == 1 { state.peek(qubit) == coin }

  var coin_flips = 0
  _ = state.measure(qubit, () => {
    coin_flips += 1
    coin else fail BrokenCoin {}
  }) catch _ {}

  coin_flips
}

// A coin's failure reaches the caller as it is, and changes nothing.
pub fn measure_with_broken_coin(edit state: State, qubit: Int) -> Bit {
  claim (fails BrokenCoin {}) == is_undetermined(old state, qubit)
  claim identical(state, old state)

  state.measure(qubit, () => fail BrokenCoin {})
}

// The rules for resets.

// A reset finds what a measurement would, and then its qubit is certain to be 0.
pub fn reset_and_peek(edit state: State, qubit: Int, coin: Bit) -> (Bit, Bit?) {
  claim succeeds == (0 <= qubit < (old state).qubit_count())
  claim if succeeds {
    result.0 == ((old state).peek(qubit) else coin) and result.1 == 0
  }

  found = state.reset(qubit, () => coin)
  (found, state.peek(qubit))
}

// Resetting one qubit never changes another qubit's outcome that was certain.
pub fn reset_beside(edit state: State, reset: Int, coin: Bit, qubit: Int) -> (Bit?, Bit?) {
  claim succeeds
    == (0 <= reset < (old state).qubit_count() and 0 <= qubit < (old state).qubit_count())
  claim if succeeds and qubit != reset { result.0 is none or result.1 == result.0 }

  before = state.peek(qubit)
  found = state.reset(reset, () => coin)
  proof {
    stabilizer.model_is_tableau(old state)
    model.other_outcome_is_kept(state.model(), (old state).model(), reset, found, qubit)
  }

  (before, state.peek(qubit))
}

// The coin is used for a reset just as it is for a measurement.
pub fn count_reset_coin_flips(edit state: State, qubit: Int, coin: Bit?) -> Int {
  claim result == Int(is_undetermined(old state, qubit))

  var coin_flips = 0
  _ = state.reset(qubit, () => {
    coin_flips += 1
    coin else fail BrokenCoin {}
  }) catch _ {}

  coin_flips
}

// Its failure is passed on too, and changes nothing.
pub fn reset_with_broken_coin(edit state: State, qubit: Int) -> Bit {
  claim (fails BrokenCoin {}) == is_undetermined(old state, qubit)
  claim if fails { identical(state, old state) }

  state.reset(qubit, () => fail BrokenCoin {})
}

// The rules for operators: peeking at them, measuring them, applying them and refusing them.

// Every stabilizer that a state lists can be read back, and peeks as 0.
pub fn peek_at_stabilizer(state: State, at: Size) -> Bit? {
  require at < state.qubit_count()

  claim succeeds and result == 0

  lines = state.stabilizers()
  proof stabilizer.model_is_tableau(state)
  proof model.stabilizer_reads_as_zero(state.model(), lines[at].bytes, at)
  state.peek_operator(Operator.parse(lines[at]))
}

// A Z on one qubit peeks as that qubit does.
pub fn peek_both_ways(state: State, operator: Operator, qubit: Int) -> (Bit?, Bit?) {
  claim succeeds == (operator.fits(state.qubit_count()) and 0 <= qubit < state.qubit_count())
  claim if succeeds
      and operator.terms == [Term { letter: :z, qubit }]
      and not operator.is_negative {
    result.0 == result.1
  }

  outcomes = (state.peek_operator(operator), state.peek(qubit))
  proof stabilizer.model_is_tableau(state)
  proof model.lone_term_is_image(state.model(), Term { letter: :z, qubit })
  outcomes
}

// Measuring an operator twice in succession gives the same answer, however the two coins fall.
pub fn measure_operator_twice(
  edit state: State,
  operator: Operator,
  coins: (Bit, Bit),
) -> (Bit, Bit) {
  claim succeeds == operator.fits((old state).qubit_count())
  claim if succeeds {
    result.0 == ((old state).peek_operator(operator) else coins.0)
  }

  claim if succeeds { result.0 == result.1 }

  first = state.measure_operator(operator, () => coins.0)
  (first, state.measure_operator(operator, () => coins.1))
}

// Every operator that commutes with a measured one, and was certain, keeps its value.
pub fn peek_around_measurement(
  edit state: State,
  measured: Operator,
  coin: Bit,
  other: Operator,
) -> (Bit?, Bit?) {
  claim succeeds
    == (measured.fits((old state).qubit_count()) and other.fits((old state).qubit_count()))
  claim if succeeds and other.commutes_with(measured) { result.0 is none or result.1 == result.0 }

  before = state.peek_operator(other)
  _ = state.measure_operator(measured, () => coin)
  (before, state.peek_operator(other))
}

// The coin is used for an operator just as it is for a qubit.
pub fn count_operator_coin_flips(edit state: State, operator: Operator, coin: Bit?) -> Int {
  claim result == Int((old state).peek_operator(operator) returns none)
  claim if result == 1 { model.operator_outcome(state.model(), operator) == coin }

  var coin_flips = 0
  _ = state.measure_operator(operator, () => {
    coin_flips += 1
    coin else fail BrokenCoin {}
  }) catch _ {}

  coin_flips
}

// Its failure is passed on too, and changes nothing.
pub fn measure_operator_with_broken_coin(edit state: State, operator: Operator) -> Bit {
  claim (fails BrokenCoin {}) == ((old state).peek_operator(operator) returns none)
  claim identical(state, old state)

  state.measure_operator(operator, () => fail BrokenCoin {})
}

// Applying an operator twice restores an equal state.
pub fn apply_twice(edit state: State, operator: Operator) -> Bool {
  claim succeeds == operator.fits((old state).qubit_count())
  claim if succeeds { result }

  start = state
  state.apply_operator(operator)
  state.apply_operator(operator)
  proof stabilizer.model_is_tableau(start)
  proof model.second_application_cancels(start.model(), operator.terms)
  state == start
}

// An error flips just the checks that it doesn't commute with, and makes none more or less certain.
pub fn peek_around_error(edit state: State, error: Operator, check: Operator) -> (Bit?, Bit?) {
  claim succeeds
    == (error.fits((old state).qubit_count()) and check.fits((old state).qubit_count()))
  claim if succeeds {
    if result.0 is some(before) and not check.commutes_with(error) {
      result.1 == 1 - before
    } else {
      result.1 == result.0
    }
  }

  before = state.peek_operator(check)
  state.apply_operator(error)
  proof stabilizer.model_is_tableau(old state)
  proof model.terms_negate_anticommuting(
    (old state).model(),
    error.terms,
    check.terms,
    check.terms.size,
  )
  (before, state.peek_operator(check))
}

pub type OperatorCall = peek | measure(Bit?) | apply

// A refusal gives both sizes, or else the first missing qubit as written.
pub fn use_operator(edit state: State, operator: Operator, call: OperatorCall) {
  spec qubit_count = (old state).qubit_count()

  claim if operator.letter_count is some(letter_count) and letter_count != qubit_count {
    fails WrongSize { letter_count, qubit_count }
  } else if operator.terms.find_where(term => not term.fits(qubit_count)) is some(first) {
    fails :no_such_qubit(named) and named == operator.terms[first].qubit
  }

  match call {
    :peek => _ = state.peek_operator(operator)
    :measure(coin) => _ = state.measure_operator(operator, () => coin else fail BrokenCoin {})
    :apply => state.apply_operator(operator)
  }
}

// The rule for every call.

pub type Call =
  | new(Size)
  | apply(Gate)
  | run(List<Gate>)
  | undo(List<Gate>)
  | peek(Int)
  | measure(Int, Bit?)  // With none, the coin fails.
  | reset(Int, Bit?)
  | compare(State)
  | list_stabilizers
  | read_operator(Text)
  | use_operator(Operator, OperatorCall)

// Every call ends, on any state, and none can panic.
pub fn make_call(edit state: State, call: Call) {
  claim never panics
  claim terminates

  match call {
    :new(qubit_count) => state = State.new(qubit_count)
    :apply(gate) => state.apply(gate)
    :run(circuit) => state.run(circuit)
    :undo(circuit) => state.undo(circuit)
    :peek(qubit) => _ = state.peek(qubit)
    :measure(qubit, coin) => _ = state.measure(qubit, () => coin else fail BrokenCoin {})
    :reset(qubit, coin) => _ = state.reset(qubit, () => coin else fail BrokenCoin {})
    :compare(other) => _ = state == other
    :list_stabilizers => _ = state.stabilizers()
    :read_operator(text) => _ = "{Operator.parse(text)}"
    :use_operator(operator, how) => use_operator(edit state, operator, how)
  }
}

// Facts of physics. Their claims don't mention the model, so they check its definitions too.

// A new state's qubits are all certain to be 0.
pub fn peek_at_new(qubit_count: Size, qubit: Int) -> Bit? {
  claim succeeds == (0 <= qubit < qubit_count)
  claim if succeeds { result == 0 }

  // Each qubit's Z row starts as a plain +Z.
  proof model.start_is_tableau(qubit_count)
  State.new(qubit_count).peek(qubit)
}

// A gate changes no outcome but that of a Hadamard's qubit or a controlled-not's target. A Hadamard
// makes a certain outcome undetermined.
pub fn peek_around_gate(edit state: State, gate: Gate, qubit: Int) -> (Bit?, Bit?) {
  claim succeeds
    == (gate.fits((old state).qubit_count()) and 0 <= qubit < (old state).qubit_count())
  claim if succeeds and gate == :hadamard(qubit) { result.0 is none or result.1 is none }
  claim if succeeds and (gate is not :hadamard(changed) | :cnot(_, changed) or changed != qubit) {
    result.1 == result.0
  }

  before = state.peek(qubit)
  state.apply(gate)
  proof {
    stabilizer.model_is_tableau(old state)
    model.hadamard_unsettles((old state).model(), qubit)
  }

  (before, state.peek(qubit))
}

// H S S H is a not gate.
pub fn peek_around_not(edit state: State, qubit: Int) -> (Bit?, Bit?) {
  claim succeeds == (0 <= qubit < (old state).qubit_count())
  claim if succeeds {
    if result.0 is some(before) { result.1 == 1 - before } else { result.1 is none }
  }

  before = state.peek(qubit)
  proof stabilizer.model_is_tableau(state)
  proof model.not_gate_flips(state.model(), qubit)
  state.apply(:hadamard(qubit))
  state.apply(:phase(qubit))
  state.apply(:phase(qubit))
  state.apply(:hadamard(qubit))
  (before, state.peek(qubit))
}

// A controlled-not adds its control to its target. If just one of them was undetermined, so is the
// sum.
pub fn peek_around_cnot(edit state: State, control: Int, target: Int) -> (Bit?, Bit?, Bit?) {
  claim succeeds == Gate.cnot(control, target).fits((old state).qubit_count())
  claim if succeeds and result.0 is some(ours) and result.1 is some(theirs) {
    result.2 == (ours + theirs) % 2
  }

  claim if succeeds and (result.0 is none) != (result.1 is none) { result.2 is none }

  (ours, theirs) = (state.peek(control), state.peek(target))
  state.apply(:cnot(control, target))
  proof stabilizer.model_is_tableau(old state)
  proof model.cnot_adds((old state).model(), control, target)
  (ours, theirs, state.peek(target))
}

// A controlled-not entangles a target that was certain, so that measuring the control decides it.
pub fn measure_entangled(
  edit state: State,
  control: Int,
  target: Int,
  coin: Bit,
) -> (Bit?, Bit, Bit?) {
  claim succeeds == Gate.cnot(control, target).fits((old state).qubit_count())
  claim if succeeds and result.0 is some(start) { result.2 == (result.1 + start) % 2 }

  start = state.peek(target)
  state.apply(:cnot(control, target))
  measured = state.measure(control, () => coin)
  proof {
    stabilizer.model_is_tableau(old state)
    model.target_follows_control(state.model(), (old state).model(), control, target)
  }

  (start, measured, state.peek(target))
}

// States that differ in size, or in any qubit's outcome, are unequal.
pub fn compare_and_peek(a: State, b: State, qubit: Int) -> (Bool, Bit?, Bit?) {
  claim succeeds == (0 <= qubit < min(a.qubit_count(), b.qubit_count()))
  claim if succeeds and result.0 { a.qubit_count() == b.qubit_count() and result.1 == result.2 }

  is_equal = a == b
  proof {
    stabilizer.model_is_tableau(a)
    if is_equal {
      model.same_states_have_same_outcome(a.model(), b.model(), qubit)
    }
  }

  (is_equal, a.peek(qubit), b.peek(qubit))
}

// S S is a Z gate, which changes only signs, and no qubit's outcome. It makes a different state
// exactly when its qubit is undetermined.
pub fn compare_around_z(edit state: State, qubit: Int) -> Bool {
  claim succeeds == (0 <= qubit < (old state).qubit_count())
  claim if succeeds { result == not is_undetermined(old state, qubit) }

  start = state
  state.apply(:phase(qubit))
  state.apply(:phase(qubit))
  proof stabilizer.model_is_tableau(start)
  proof model.z_gate_shows(start.model(), qubit)
  state == start
}

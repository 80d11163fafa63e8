// Simulates quantum circuits exactly, on thousands of qubits. A state takes Hadamard, phase and
// controlled-not gates, measurements and resets. It can also apply or measure an operator, which is
// a product of Xs, Ys and Zs.

pub module

import ./model { Pauli }
import ./operators { Term, are_distinct, terms_fit }
import ./small { Small }
import ./striped { Striped }

// The outcome of a measurement, which is 0 or 1.
pub type Bit = Int where 0 <= it <= 1

// One step of a circuit. Qubits are numbered from 0.
pub type Gate =
  | hadamard(Int)
  | phase(Int)          // S, which multiplies |1⟩ by i.
  | inverse_phase(Int)  // S†, which multiplies |1⟩ by -i.
  | cnot(Int, Int)      // The control, and then the target.

pub fn Gate.inverse(self) -> Gate {
  match self {
    :phase(qubit) => :inverse_phase(qubit)
    :inverse_phase(qubit) => :phase(qubit)
    :hadamard(_) | :cnot(_, _) => self
  }
}

// Whether a state of that many qubits accepts the gate.
pub spec fn Gate.fits(self, qubit_count: Int) -> Bool {
  match self {
    :hadamard(qubit) | :phase(qubit) | :inverse_phase(qubit) => 0 <= qubit < qubit_count
    :cnot(control, target) =>
      0 <= control < qubit_count and 0 <= target < qubit_count and control != target
  }
}

spec fn Gate.names(self, qubit: Int) -> Bool {
  match self {
    :hadamard(named) | :phase(named) | :inverse_phase(named) => qubit == named
    :cnot(control, target) => qubit == control or qubit == target
  }
}

pub type QubitError = no_such_qubit(Int) | controls_itself(Int)

QubitError is Shown {
  fn text(self) -> Text {
    match self {
      :no_such_qubit(qubit) => "there's no qubit {qubit}"
      :controls_itself(qubit) => "qubit {qubit} can't be both the control and the target"
    }
  }
}

// Whether the error is true of the gate, on a state of that many qubits.
pub spec fn QubitError.describes(self, gate: Gate, qubit_count: Int) -> Bool {
  match self {
    :no_such_qubit(qubit) => gate.names(qubit) and not 0 <= qubit < qubit_count
    :controls_itself(qubit) => gate == :cnot(qubit, qubit)
  }
}

pub spec fn QubitError.describes_first_bad(self, circuit: [Gate], qubit_count: Int) -> Bool {
  circuit.find_where(gate => not gate.fits(qubit_count)) is some(first)
    and @describes(circuit[first], qubit_count)
}

// A product of Xs, Ys and Zs with a sign, such as -XZZX. `Operator.parse` reads one.
pub type Operator = operators.Operator
pub type ParseError = operators.ParseError
pub type ParseProblem = operators.ParseProblem

// An operator in the full form has to have a letter for each of the state's qubits.
pub data WrongSize { letter_count: Size, qubit_count: Size }

WrongSize is Shown {
  fn text(self) -> Text {
    letters = @letter_count.with_noun("letter", "letters")
    "the operator has {letters} for {@qubit_count.with_noun("qubit", "qubits")}"
  }
}

// The joint state of some qubits. For n of them it takes about n²/2 bytes.
pub type State { table: Table }
  claim (@table is :small(_)) == (@qubit_count() <= small.capacity)
  claim if @table is :large(rows) { rows.is_valid() }

// `State.new` and the methods that take gates or a single qubit are inline, so that on a small
// table a circuit that's written out in the caller compiles to straight-line code.
type Table = small(Small) | large(Striped)

// Two states are equal if no experiment could tell them apart, however each was made. So signs
// count, as in |0⟩ + |1⟩ and |0⟩ - |1⟩, but a phase on the whole state doesn't.
pub State is Equal {
  fn equals(self, other: State) -> Bool {
    claim result == model.is_same_state(@model(), other.model())

    match @table {
      :small(ours) => other.table is :small(theirs) and ours.is_same_state(theirs)
      :large(ours) => other.table is :large(theirs) and ours.is_same_state(theirs)
    }
  }
}

// Every qubit starts as |0⟩.
pub inline fn State.new(qubit_count: Size) -> State {
  claim result.qubit_count() == qubit_count and result.model() == model.start(qubit_count)

  if qubit_count <= small.capacity { return State { table: :small(Small.new(qubit_count)) } }
  State { table: :large(Striped.new(qubit_count)) }
}

pub fn State.qubit_count(self) -> Size {
  match @table {
    :small(rows) => rows.qubit_count
    :large(rows) => rows.qubit_count()
  }
}

pub inline fn State.apply(edit self, gate: Gate) fails QubitError {
  claim succeeds == gate.fits((old self).qubit_count())
  claim if fails error { error.describes(gate, @qubit_count()) }
  claim if fails {
    identical(self, old self)
  } else {
    @model() == model.after_gate((old self).model(), gate)
  }

  claim @qubit_count() == (old self).qubit_count()

  @check_gate(gate)
  match edit @table {
    :small(rows) => apply_small(edit rows, gate)
    :large(rows) => rows.apply(gate)
  }
}

inline fn apply_small(edit rows: Small, gate: Gate) {
  proved require gate.fits(rows.qubit_count)
  claim rows.qubit_count == old rows.qubit_count
    and rows.model() == model.after_gate((old rows).model(), gate)

  match gate {
    :hadamard(qubit) => rows.hadamard(qubit)
    :phase(qubit) => rows.turn(qubit, 3)
    :inverse_phase(qubit) => rows.turn(qubit, 1)
    :cnot(control, target) => rows.cnot(control, target)
  }
}

// Applies the gates in order. If any of them is refused, none is applied.
pub inline fn State.run(edit self, circuit: [Gate]) fails QubitError {
  claim succeeds == every gate in circuit { gate.fits((old self).qubit_count()) }
  claim if fails error { error.describes_first_bad(circuit, @qubit_count()) }
  claim if fails { identical(self, old self) }
  claim if succeeds { @follows_gates(old self, circuit, circuit.size) }
  claim @qubit_count() == (old self).qubit_count()

  @check_circuit(circuit)
  match edit @table {
    :small(rows) => for done, gate in circuit {
      // The rows are what the gates so far have made of them.
      invariant rows.model() == model.after_gates((old self).model(), circuit, done)

      apply_small(edit rows, gate)
    }
    :large(rows) => rows.run(circuit)
  }
}

// Runs the circuit backward, with each gate inverted. If any gate is refused, none is applied.
pub inline fn State.undo(edit self, circuit: [Gate]) fails QubitError {
  claim succeeds == every gate in circuit { gate.fits((old self).qubit_count()) }
  claim if fails error { error.describes_first_bad(circuit, @qubit_count()) }
  claim if fails { identical(self, old self) }
  claim if succeeds {
    @model() == model.after_inverses((old self).model(), circuit, circuit.size)
  }

  claim @qubit_count() == (old self).qubit_count()

  @check_circuit(circuit)
  match edit @table {
    :small(rows) => for left, gate in reverse circuit {
      invariant rows.model()
        == model.after_inverses((old self).model(), circuit, circuit.size - left)

      apply_small(edit rows, gate.inverse())
    }
    :large(rows) => rows.undo(circuit)
  }
}

// Returns what measuring the qubit is certain to give, or none if 0 and 1 are equally likely, which
// is the only other possibility. It doesn't disturb the state.
pub inline fn State.peek(self, qubit: Int) -> Bit? fails QubitError {
  claim succeeds == (0 <= qubit < @qubit_count())
  claim if fails error { error == :no_such_qubit(qubit) }
  claim if succeeds { result == model.outcome_of(@model(), qubit) }

  @check_qubit(qubit)
  match @table {
    :small(rows) => rows.certain_outcome(qubit)
    :large(rows) => rows.certain_outcome(qubit)
  }
}

// Measures a qubit, and collapses the state to match. If the outcome is undetermined, it calls
// flip_coin once and returns what that gave. Otherwise it doesn't call it at all. If the coin
// fails, the state is unchanged.
pub inline fn State.measure<E>(edit self, qubit: Int, flip_coin: fn() -> Bit fails E) -> Bit
    fails QubitError | E {
  claim if not 0 <= qubit < (old self).qubit_count() { fails :no_such_qubit(qubit) }
  claim if fails { identical(self, old self) }
  claim if succeeds {
    @peek(qubit) == result and model.outcome_of(@model(), qubit) == result
  }

  claim if succeeds { model.keeps_certainties(@model(), (old self).model(), qubit) }
  claim @qubit_count() == (old self).qubit_count()
  claim if 0 <= qubit < (old self).qubit_count() and (old self).peek(qubit) is some(certain) {
    succeeds and result == certain and identical(self, old self)
  }

  @check_qubit(qubit)
  match edit @table {
    :small(rows) => {
      if rows.certain_outcome(qubit) is some(outcome) { return outcome }
      outcome = flip_coin()
      rows.collapse(qubit, outcome)
      outcome
    }
    :large(rows) => rows.measure(qubit, flip_coin)
  }
}

// Makes a qubit 0, by measuring it and then applying an X if it was 1. Returns what was measured.
//
// It uses the coin just as `measure` does. Always choosing 0 would skew the odds of any qubits that
// are entangled with this one.
pub inline fn State.reset<E>(edit self, qubit: Int, flip_coin: fn() -> Bit fails E) -> Bit
    fails QubitError | E {
  claim if not 0 <= qubit < (old self).qubit_count() { fails :no_such_qubit(qubit) }
  claim if fails { identical(self, old self) }
  claim if succeeds { model.is_reset(@model(), (old self).model(), qubit, result) }
  claim @qubit_count() == (old self).qubit_count()
  claim if (old self).peek(qubit) returns some(certain) {
    succeeds and result == certain and (certain == 1 or identical(self, old self))
  }

  outcome = @measure(qubit, flip_coin)
  if outcome == 1 {
    proof model_is_tableau(self)
    proof model.x_finishes_reset(@model(), (old self).model(), qubit)
    match edit @table {
      :small(rows) => rows.apply_term(Term { letter: :x, qubit })
      :large(rows) => rows.apply_reset_x(qubit)
    }
  }

  outcome
}

// Acts with each letter on its qubit, as an error or a correction would. The sign makes no
// difference.
pub fn State.apply_operator(edit self, operator: Operator) fails WrongSize | QubitError {
  claim succeeds == operator.fits((old self).qubit_count())
  claim if fails {
    identical(self, old self)
  } else {
    @model() == model.after_terms((old self).model(), operator.terms, operator.terms.size)
  }

  claim @qubit_count() == (old self).qubit_count()

  @check_operator(operator)
  for done, term in operator.terms {
    // The rows are what the terms so far have made of them.
    invariant @model() == model.after_terms((old self).model(), operator.terms, done)
    invariant @qubit_count() == (old self).qubit_count()

    match edit @table {
      :small(rows) => rows.apply_term(term)
      :large(rows) => rows.apply_term(term)
    }
  }
}

// Returns 0 if the operator, with its sign, is certain to be +1, and 1 if it's certain to be -1.
// Otherwise the two are equally likely, and it returns none. It doesn't disturb the state.
pub fn State.peek_operator(self, operator: Operator) -> Bit? fails WrongSize | QubitError {
  claim succeeds == operator.fits(@qubit_count())
  claim if succeeds { result == model.operator_outcome(@model(), operator) }

  @check_operator(operator)
  unsigned = match @table {
    :small(rows) => rows.operator_outcome(operator.terms)
    :large(rows) => rows.operator_outcome(operator.terms)
  }

  with_sign(try unsigned, operator.is_negative)
}

// Measures an operator, which gives 0 for +1 and 1 for -1, and collapses the state to match. It
// uses the coin just as `measure` does.
pub fn State.measure_operator<E>(
  edit self,
  operator: Operator,
  flip_coin: fn() -> Bit fails E,
) -> Bit fails WrongSize | QubitError | E {
  claim if not operator.fits((old self).qubit_count()) { fails }
  claim if fails { identical(self, old self) }
  claim @qubit_count() == (old self).qubit_count()
  claim if succeeds { model.operator_outcome(@model(), operator) == result }
  claim if succeeds {
    model.keeps_commuting(@model(), (old self).model(), operator.terms)
  }

  claim if (old self).peek_operator(operator) returns some(certain) {
    succeeds and result == certain and identical(self, old self)
  }

  if @peek_operator(operator) is some(outcome) { return outcome }
  outcome = flip_coin()
  @collapse(operator.terms, with_sign(outcome, operator.is_negative))
  outcome
}

// Leaves the state in which the terms' product, which was undetermined, has that outcome.
fn State.collapse(edit self, terms: [Term], outcome: Bit) fails QubitError {
  proved require terms_fit(terms, @qubit_count()), are_distinct(terms)
  proved require model.terms_image(@model(), terms, terms.size).outcome() is none
  claim succeeds and @qubit_count() == (old self).qubit_count()
  claim model.terms_image(@model(), terms, terms.size).outcome() == outcome
  claim model.keeps_commuting(@model(), (old self).model(), terms)

  proof model_is_tableau(self)

  // The identity is always certain.
  prove terms.size > 0
  circuit = gathering_circuit(terms, proof_only(@model()))
  @run(circuit)
  @collapse_qubit(terms[0].qubit, outcome)
  proof model.undoing_spreads_collapse((old self).model(), @model(), circuit, terms)
  @undo(circuit)
}

fn State.collapse_qubit(edit self, qubit: Int, outcome: Bit) fails QubitError {
  proved require 0 <= qubit < @qubit_count(), model.outcome_of(@model(), qubit) is none
  claim succeeds and @qubit_count() == (old self).qubit_count()
  claim model.outcome_of(@model(), qubit) == outcome
  claim model.keeps_certainties(@model(), (old self).model(), qubit)

  _ = @measure(qubit, () => outcome)
}

// Returns gates that turn the terms' product into a Z on the first term's qubit.
fn gathering_circuit(terms: [Term], rows: ProofOnly<List<Pauli>>) -> List<Gate> {
  proved require model.is_tableau(rows), terms_fit(terms, rows.size / 2), are_distinct(terms)
  claim every gate in result { gate.fits(rows.size / 2) }
  claim model.is_gathered(model.after_all(rows, result), rows, terms, terms.size)

  var circuit = List<Gate>()
  for at, term in terms {
    invariant model.is_gathered(model.after_all(rows, circuit), rows, terms, at)

    proof model.term_is_gathered(model.after_all(rows, circuit), rows, terms, at)
    proof model.gate_is_added(rows, circuit, :inverse_phase(term.qubit))
    if term.letter is :y { circuit.push(:inverse_phase(term.qubit)) }
    proof model.gate_is_added(rows, circuit, :hadamard(term.qubit))
    if term.letter.has_x { circuit.push(:hadamard(term.qubit)) }

    // The term is now a Z, which a controlled-not adds to the first qubit's.
    proof model.gate_is_added(rows, circuit, :cnot(term.qubit, terms[0].qubit))
    if at > 0 { circuit.push(:cnot(term.qubit, terms[0].qubit)) }
  }

  circuit
}

// Turns an operator's outcome into that of its unsigned letters, or back.
fn with_sign(outcome: Bit, is_negative: Bool) -> Bit {
  if is_negative { 1 - outcome } else { outcome }
}

// Returns as many operators as there are qubits, which together leave only this state unchanged.
// Each is a sign and then a letter for each qubit, from qubit 0, as in "+XX" and "+ZZ". Equal
// states can give different lists, so compare the states themselves.
pub fn State.stabilizers(self) -> List<Text> {
  claim result.size == @qubit_count()
  claim every column in 0..result.size {
    model.spells_stabilizer(result[column].bytes, @model(), column)
  }

  match @table {
    :small(rows) => rows.stabilizers()
    :large(rows) => rows.stabilizers()
  }
}

inline fn State.check_qubit(self, qubit: Int) fails QubitError {
  if not 0 <= qubit < @qubit_count() { fail :no_such_qubit(qubit) }
}

inline fn State.check_circuit(self, circuit: [Gate]) fails QubitError {
  claim succeeds == every gate in circuit { gate.fits(@qubit_count()) }
  claim if fails error { error.describes_first_bad(circuit, @qubit_count()) }

  for gate in circuit { @check_gate(gate) }
}

inline fn State.check_gate(self, gate: Gate) fails QubitError {
  match gate {
    :hadamard(qubit) | :phase(qubit) | :inverse_phase(qubit) => @check_qubit(qubit)
    :cnot(control, target) => {
      @check_qubit(control)
      @check_qubit(target)
      if control == target { fail :controls_itself(control) }
    }
  }
}

fn State.check_operator(self, operator: Operator) fails WrongSize | QubitError {
  claim succeeds == operator.fits(@qubit_count())

  if operator.letter_count is some(letter_count) and letter_count != @qubit_count() {
    fail WrongSize { letter_count, qubit_count: @qubit_count() }
  }

  for term in operator.terms { @check_qubit(term.qubit) }
}

// The tableau that the state stands for, as model.stet describes it.
internal spec fn State.model(self) -> [Pauli] {
  match @table {
    :small(rows) => rows.model()
    :large(rows) => rows.model()
  }
}

// Whether this is what the circuit's first `count` gates make of `start`, one at a time.
pub spec fn State.follows_gates(self, start: State, circuit: [Gate], count: Int) -> Bool {
  count <= circuit.size and @model() == model.after_gates(start.model(), circuit, count)
}

// The rows always form a valid tableau.
internal proof fn model_is_tableau(state: State) {
  claim model.is_tableau(state.model()) and state.model().size == 2 * state.qubit_count()

  if state.table is :small(rows) { small.model_is_tableau(rows) }
  if state.table is :large(rows) { striped.model_is_tableau(rows) }
}

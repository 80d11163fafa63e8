// Simulates circuits of Hadamard, phase and controlled-not gates exactly, on thousands of qubits.

pub module

import ./tableau { Tableau }

part proofs/stabilizer

// The outcome of a measurement, which is 0 or 1.
pub type Bit = tableau.Bit

// One step of a circuit. Qubits are numbered from 0.
pub type Gate =
  | hadamard(Int)
  | phase(Int)          // S, which multiplies |1⟩ by i.
  | inverse_phase(Int)  // S†, which multiplies |1⟩ by -i.
  | cnot(Int, Int)      // The control, and then the target.

pub fn Gate.inverse(self) -> Gate {
  match self {
    :phase(qubit) => :inverse_phase(qubit)
    :inverse_phase(qubit) => :phase(qubit)
    :hadamard(_) | :cnot(_, _) => self
  }
}

// Whether a state of that many qubits accepts the gate.
pub spec fn Gate.fits(self, qubit_count: Int) -> Bool {
  match self {
    :hadamard(qubit) | :phase(qubit) | :inverse_phase(qubit) => 0 <= qubit < qubit_count
    :cnot(control, target) =>
      0 <= control < qubit_count and 0 <= target < qubit_count and control != target
  }
}

pub type QubitError = no_such_qubit(Int) | controls_itself(Int)

QubitError is Shown {
  fn text(self) -> Text {
    match self {
      :no_such_qubit(qubit) => "there's no qubit {qubit}"
      :controls_itself(qubit) => "qubit {qubit} can't be both the control and the target"
    }
  }
}

// The joint state of some qubits. For n of them it takes about n²/2 bytes.
pub type State { table: Tableau }

// Two states are equal if no experiment could tell them apart, however each was made. So signs
// count, as in |0⟩ + |1⟩ and |0⟩ - |1⟩, but a phase on the whole state doesn't.
pub State is Equal {
  fn equals(self, other: State) -> Bool { @table.is_same_state(other.table) }
}

// Every qubit starts as |0⟩.
pub fn State.new(qubit_count: Size) -> State { State { table: Tableau.new(qubit_count) } }

pub fn State.qubit_count(self) -> Size { @table.qubit_count() }

pub fn State.apply(edit self, gate: Gate) fails QubitError {
  claim succeeds == gate.fits((old self).qubit_count())
  claim if fails { identical(self, old self) } else { @follows_gate(old self, gate) }
  claim @qubit_count() == (old self).qubit_count()

  @check_gate(gate)
  match gate {
    :hadamard(qubit) => @table.hadamard(qubit)
    :phase(qubit) => @table.phase(qubit)
    :inverse_phase(qubit) => @table.inverse_phase(qubit)
    :cnot(control, target) => @table.cnot(control, target)
  }
}

// Applies the gates in order. If any of them is refused, none is applied.
pub fn State.run(edit self, circuit: [Gate]) fails QubitError {
  claim succeeds == every gate in circuit { gate.fits((old self).qubit_count()) }
  claim if fails { identical(self, old self) }
  claim if succeeds { @follows_gates(old self, circuit, circuit.size) }
  claim @qubit_count() == (old self).qubit_count()

  @check_circuit(circuit)
  for gate in circuit { @apply(gate) }
}

// Runs the circuit backward, with each gate inverted. If any gate is refused, none is applied.
pub fn State.undo(edit self, circuit: [Gate]) fails QubitError {
  claim succeeds == every gate in circuit { gate.fits((old self).qubit_count()) }
  claim if fails { identical(self, old self) }
  claim every start: State {
    if succeeds and (old self).follows_gates(start, circuit, circuit.size) {
      identical(self, start)
    }
  }

  @check_circuit(circuit)
  for left, gate in reverse circuit {
    invariant every start: State {
      if (old self).follows_gates(start, circuit, circuit.size) {
        @follows_gates(start, circuit, left)
      }
    }

    spec before = self
    @apply(gate.inverse())
    proof inverse_steps_back(before, self, circuit, left)
  }
}

// Returns what measuring the qubit is certain to give, or none if 0 and 1 are equally likely, which
// is the only other possibility. It doesn't disturb the state.
pub fn State.peek(self, qubit: Int) -> Bit? fails QubitError {
  claim succeeds == (0 <= qubit < @qubit_count())

  @check_qubit(qubit)
  @table.certain_outcome(qubit)
}

// Measures a qubit, and collapses the state to match. If the outcome is undetermined, it calls
// flip_coin once and returns what that gave. Otherwise it doesn't call it at all. If the coin
// fails, the state is unchanged.
pub fn State.measure<E>(edit self, qubit: Int, flip_coin: fn() -> Bit fails E) -> Bit
    fails QubitError | E {
  claim if fails { identical(self, old self) }
  claim if succeeds { @peek(qubit) == result }
  claim if 0 <= qubit < (old self).qubit_count() and (old self).peek(qubit) is some(certain) {
    succeeds and result == certain and identical(self, old self)
  }

  if @peek(qubit) is some(outcome) { return outcome }
  outcome = flip_coin()
  @table.collapse(qubit, outcome)
  outcome
}

// Returns as many operators as there are qubits, which together leave only this state unchanged.
// Each is a sign and then a letter for each qubit, from qubit 0, as in "+XX" and "+ZZ". Equal
// states can give different lists, so compare the states themselves.
pub fn State.stabilizers(self) -> List<Text> {
  @table.stabilizers().map(row => row.spell(@qubit_count()))
}

fn State.check_qubit(self, qubit: Int) fails QubitError {
  if not 0 <= qubit < @qubit_count() { fail :no_such_qubit(qubit) }
}

fn State.check_circuit(self, circuit: [Gate]) fails QubitError {
  claim succeeds == every gate in circuit { gate.fits(@qubit_count()) }

  for gate in circuit { @check_gate(gate) }
}

fn State.check_gate(self, gate: Gate) fails QubitError {
  match gate {
    :hadamard(qubit) | :phase(qubit) | :inverse_phase(qubit) => @check_qubit(qubit)
    :cnot(control, target) => {
      @check_qubit(control)
      @check_qubit(target)
      if control == target { fail :controls_itself(control) }
    }
  }
}

// Whether this is what the gate makes of `before`, row for row.
spec fn State.follows_gate(self, before: State, gate: Gate) -> Bool {
  opaque

  match gate {
    :hadamard(qubit) => @table.follows_hadamard(before.table, qubit)
    :phase(qubit) => @table.follows_turn(before.table, qubit, 3)
    :inverse_phase(qubit) => @table.follows_turn(before.table, qubit, 1)
    :cnot(control, target) => @table.follows_cnot(before.table, control, target)
  }
}

// Whether this is what the circuit's first `count` gates make of `start`.
pub spec fn State.follows_gates(self, start: State, circuit: [Gate], count: Int) -> Bool {
  decreases count

  if count <= 0 { return identical(self, start) }
  count <= circuit.size and any before: State {
    before.follows_gates(start, circuit, count - 1) and @follows_gate(before, circuit[count - 1])
  }
}

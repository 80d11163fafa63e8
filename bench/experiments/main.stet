// Times a student's four experiments. Name some of them as arguments to run only those, and add
// `singly` to apply the gates of the large ones one call at a time.
//
// The coins are seeded, so two builds that give the same answers print the same digests. Times go
// to standard error.
import random
import stabilizer { Gate, State }
import ../../support/drawn { scrambling_circuit }
import ../../support/states { pauli_x }

type Experiment = surface | monitored | scrambled | teleport

type Lab { is_singly: Bool, rng: random.Rng = random.new(1), digest: u64 = 0 }

fn Lab.record(edit self, answer: Int) { @digest = @digest *% 1_000_003 +% u64(answer) +% 1 }

fn Lab.run(self, edit state: State, circuit: [Gate]) {
  if @is_singly {
    for gate in circuit { state.apply(gate) }
  } else {
    state.run(circuit)
  }
}

fn Lab.measure(edit self, edit state: State, qubit: Int) {
  outcome = state.measure(qubit, () => @rng.below(2))
  @record(outcome)
}

const distance = 51
const data_count = distance * distance

// The data qubits come first, row by row. Each check sits on a corner between up to four of them.
fn surface_code_round() -> List<Gate> {
  var circuit = List<Gate>(), check = data_count
  for row in 0..=distance {
    for column in 0..=distance {
      is_x_check = (row + column) % 2 == 0
      across = if is_x_check { column } else { row }
      if across == 0 or across == distance { continue }

      if is_x_check { circuit.push(:hadamard(check)) }
      for (y, x) in [(row - 1, column - 1), (row - 1, column), (row, column - 1), (row, column)] {
        if not (0 <= y < distance and 0 <= x < distance) { continue }
        neighbor = y * distance + x
        circuit.push(if is_x_check { :cnot(check, neighbor) } else { :cnot(neighbor, check) })
      }

      if is_x_check { circuit.push(:hadamard(check)) }
      check += 1
    }
  }

  circuit
}

fn Lab.correct_errors(edit self) {
  round = surface_code_round()
  qubit_count = 2 * data_count - 1
  for _ in 0..40 {
    var state = State.new(qubit_count)
    for _ in 0..distance {
      @run(edit state, round)
      for check in data_count..qubit_count { @measure(edit state, check) }
    }

    for qubit in 0..data_count { @measure(edit state, qubit) }
  }
}

fn Lab.monitor(edit self) {
  qubit_count = 5000
  var state = State.new(qubit_count), qubits = List.filled_by(qubit_count, qubit => qubit)
  for _ in 0..200 {
    layer = scrambling_circuit(qubit_count, 1, edit @rng)
    @run(edit state, layer)
    @rng.shuffle(edit qubits)
    for qubit in qubits[..qubit_count / 10] { @measure(edit state, qubit) }
  }
}

fn Lab.prepare(self, qubit_count: Size, prelude: [Gate], circuit: [Gate]) -> State {
  var state = State.new(qubit_count)
  @run(edit state, prelude)
  @run(edit state, circuit)
  state
}

fn Lab.scramble(edit self) {
  qubit_count = 10_000
  circuit = scrambling_circuit(qubit_count, 40, edit @rng)
  var state = timed("  gates", () => @prepare(qubit_count, [], circuit))

  // A CNOT does nothing to |0…0⟩, so these lead to the same state with other rows.
  chain = List.filled_by(qubit_count - 1, qubit => Gate.cnot(qubit, qubit + 1))
  preludes: List<List<Gate>> = [chain, chain + pauli_x(qubit_count - 1)]
  for prelude in preludes {
    other = @prepare(qubit_count, prelude, circuit)
    @record(Int(timed("  ==", () => state == other)))
  }

  for line in timed("  stabilizers", () => state.stabilizers()) {
    for at in 0..line.size by 499 { @record(line[at]) }
  }

  @record(Int(timed("  undo", () => {
    var undone = copy state
    undone.undo(circuit)
    undone == State.new(qubit_count)
  })))

  timed("  measurements", () => {
    for qubit in 0..qubit_count {
      for _ in 0..2 { @measure(edit state, qubit) }
    }
  })
}

fn Lab.teleport(edit self) {
  for _ in 0..10_000_000 {
    var state = State.new(3)
    state.run([:hadamard(0), :phase(0), :hadamard(1), :cnot(1, 2), :cnot(0, 1), :hadamard(0)])
    needs_z = state.measure(0, () => @rng.below(2))
    needs_x = state.measure(1, () => @rng.below(2))
    if needs_x == 1 { state.run(pauli_x(2)) }
    if needs_z == 1 { state.run([:phase(2), :phase(2)]) }

    state.undo([:hadamard(2), :phase(2)])
    @record(2 * needs_z + needs_x)
    @measure(edit state, 2)
  }
}

fn timed<T: Owned, E>(name: Str, work: fn() -> T fails E) -> T fails E {
  start = Clock.monotonic()
  answer = work()
  _ = Stderr.write("{name}: {(Clock.monotonic() - start).ms()} ms\n")
  answer
}

fn main() {
  words = Env.args().map(word => "{word}")
  named = words.filter_map(word => Experiment.from_name(word))
  for experiment in Experiment.all {
    if not named.is_empty() and not named.has(experiment) { continue }

    var lab = Lab { is_singly: words.has("singly") }
    timed(experiment.name, () => match experiment {
      :surface => lab.correct_errors()
      :monitored => lab.monitor()
      :scrambled => lab.scramble()
      :teleport => lab.teleport()
    })

    Console.print("{experiment.name} gave {lab.digest}")
  }
}

// Compares the package with quantum mechanics itself: a list of all 2^n amplitudes, which knows
// nothing of tableaus. It's never normalized, so its numbers stay whole and the tests are exact.
import random
import stabilizer { Bit, Gate, Operator, State }
import ../support/coins { CountingCoin, no_coin }
import ../support/drawn { random_gate }
import ../support/drawn_operators { in_either_form, random_operator }

data Complex { re: Int, im: Int }

const zero = Complex { re: 0, im: 0 }

fn Complex.plus(self, other: Complex) -> Complex {
  Complex { re: @re + other.re, im: @im + other.im }
}

fn Complex.minus(self, other: Complex) -> Complex {
  Complex { re: @re - other.re, im: @im - other.im }
}

fn Complex.times(self, other: Complex) -> Complex {
  Complex { re: @re * other.re - @im * other.im, im: @re * other.im + @im * other.re }
}

// Bit q of an amplitude's index is the value of qubit q.
type Wave { amplitudes: List<Complex> }

fn Wave.new(qubit_count: Size) -> Wave {
  Wave { amplitudes: List.filled_by(1 << qubit_count, at => Complex { re: Int(at == 0), im: 0 }) }
}

fn value_of(qubit: Int, index: Int) -> Bit { (index >> qubit) & 1 }

fn Wave.amplitude_after(self, gate: Gate, at: Size) -> Complex {
  here = @amplitudes[at]
  match gate {
    :hadamard(qubit) => {
      low = @amplitudes[at & ~(1 << qubit)]
      high = @amplitudes[at | (1 << qubit)]
      if value_of(qubit, at) == 0 { low.plus(high) } else { low.minus(high) }
    }
    :phase(qubit) | :inverse_phase(qubit) if value_of(qubit, at) == 0 => here
    :phase(_) => here.times(Complex { re: 0, im: 1 })
    :inverse_phase(_) => here.times(Complex { re: 0, im: -1 })
    :cnot(control, target) => @amplitudes[at ^ (value_of(control, at) << target)]
  }
}

fn Wave.apply(edit self, gate: Gate) {
  @amplitudes = List.filled_by(@amplitudes.size, at => @amplitude_after(gate, at))
  @shrink()
}

// This keeps a long circuit's numbers small.
fn Wave.shrink(edit self) {
  if @amplitudes.all(item => item.re % 2 == 0 and item.im % 2 == 0) {
    @amplitudes = @amplitudes.map(item => Complex { re: item.re / 2, im: item.im / 2 })
  }
}

// This is in proportion to the outcome's probability.
fn Wave.weight(self, qubit: Int, outcome: Bit) -> Int {
  var total = 0
  for at, item in @amplitudes {
    if value_of(qubit, at) == outcome { total += item.re * item.re + item.im * item.im }
  }

  total
}

fn Wave.collapse(edit self, qubit: Int, outcome: Bit) {
  for at, edit item in @amplitudes {
    if value_of(qubit, at) != outcome { item = zero }
  }
}

fn expect_same_odds(state: State, wave: Wave) {
  for qubit in 0..state.qubit_count() {
    if state.peek(qubit) is some(outcome) {
      expect wave.weight(qubit, outcome) > 0 and wave.weight(qubit, 1 - outcome) == 0
    } else {
      expect wave.weight(qubit, 0) == wave.weight(qubit, 1)
    }
  }
}

fn measure_both(edit state: State, edit wave: Wave, qubit: Int, side: Bit) {
  is_undetermined = wave.weight(qubit, 0) > 0 and wave.weight(qubit, 1) > 0
  var coin = CountingCoin.new()
  outcome = state.measure(qubit, () => coin.flip(side))
  expect coin.flip_count == Int(is_undetermined)
  expect if is_undetermined { outcome == side } else { wave.weight(qubit, outcome) > 0 }
  expect state.measure(qubit, no_coin) == outcome
  wave.collapse(qubit, outcome)
}

fn take_random_step(edit state: State, edit wave: Wave, edit rng: random.Rng) {
  if rng.below(8) == 0 {
    measure_both(edit state, edit wave, rng.below(state.qubit_count()), rng.below(2))
  } else {
    gate = random_gate(state.qubit_count(), edit rng)
    state.apply(gate)
    wave.apply(gate)
  }
}

type FewQubits = Int where 1 <= it <= 5

test "random circuits agree with the amplitudes" (qubit_count: FewQubits, seed: Int) {
  var rng = random.new(seed), state = State.new(qubit_count), wave = Wave.new(qubit_count)
  for _ in 0..100 {
    take_random_step(edit state, edit wave, edit rng)
    expect_same_odds(state, wave)
  }
}

// Two waves are the same state if one is a multiple of the other.
fn Wave.is_same_state(self, other: Wave) -> Bool {
  base = @amplitudes.find_where(item => item != zero) else panic("a wave has vanished")
  for at, item in @amplitudes {
    if item.times(other.amplitudes[base]) != other.amplitudes[at].times(@amplitudes[base]) {
      return false
    }
  }

  true
}

test "states are equal exactly when their amplitudes agree" (qubit_count: FewQubits, seed: Int) {
  var rng = random.new(seed), state = State.new(qubit_count), wave = Wave.new(qubit_count)
  var history = List<(State, Wave)>()
  for _ in 0..60 {
    history.push((state, wave))
    take_random_step(edit state, edit wave, edit rng)
    for (earlier_state, earlier_wave) in history.last_items(6) {
      expect (state == earlier_state) == wave.is_same_state(earlier_wave)
      expect (earlier_state == state) == wave.is_same_state(earlier_wave)
    }
  }
}

// Applies an operator such as "-XIZY", by the matrices of its letters.
fn Wave.after_operator(self, operator: Str) -> Wave {
  var amplitudes = List.filled(@amplitudes.size, zero)
  for from, item in @amplitudes {
    var to = from, amplitude = if operator.starts_with("-") { zero.minus(item) } else { item }
    for qubit, letter in operator.bytes[1..] {
      if letter is 'X' | 'Y' { to ^= 1 << qubit }
      if letter is 'Z' | 'Y' and value_of(qubit, from) == 1 { amplitude = zero.minus(amplitude) }
      if letter == 'Y' { amplitude = amplitude.times(Complex { re: 0, im: 1 }) }
    }

    amplitudes[to] = amplitude
  }

  Wave { amplitudes }
}

test "each stabilizer leaves the amplitudes unchanged" (qubit_count: FewQubits, seed: Int) {
  var rng = random.new(seed), state = State.new(qubit_count), wave = Wave.new(qubit_count)
  for _ in 0..60 {
    take_random_step(edit state, edit wave, edit rng)
    operators = state.stabilizers()
    expect Set.of(operators).size == qubit_count
    for operator in operators {
      expect operator.size == 1 + qubit_count and wave.after_operator(operator) == wave
    }
  }
}

// The part of the wave in which the operator gives that outcome, doubled.
fn Wave.projected(self, operator: Str, outcome: Bit) -> Wave {
  other = @after_operator(operator).amplitudes
  Wave {
    amplitudes: List.filled_by(other.size, at => {
      if outcome == 0 { @amplitudes[at].plus(other[at]) } else { @amplitudes[at].minus(other[at]) }
    }),
  }
}

fn Wave.certain_outcome(self, operator: Str) -> Bit? {
  for outcome in 0..2 {
    if @projected(operator, 1 - outcome).amplitudes.all(item => item == zero) { return outcome }
  }

  none
}

fn measure_operator_in_both(
  edit state: State,
  edit wave: Wave,
  text: Str,
  operator: Operator,
  side: Bit,
) {
  certain = wave.certain_outcome(text)
  var coin = CountingCoin.new()
  for _ in 0..2 {
    outcome = state.measure_operator(operator, () => coin.flip(side))
    expect outcome == (certain else side) and coin.flip_count == Int(certain is none)
  }

  wave = wave.projected(text, certain else side)
  wave.shrink()
}

test "operators agree with the amplitudes" (qubit_count: FewQubits, seed: Int) {
  var rng = random.new(seed), state = State.new(qubit_count), wave = Wave.new(qubit_count)
  for _ in 0..60 {
    take_random_step(edit state, edit wave, edit rng)
    text = random_operator(qubit_count, rng.below(8), edit rng)
    operator = in_either_form(text, edit rng)
    expect state.peek_operator(operator) == wave.certain_outcome(text)
    if rng.below(2) == 0 {
      state.apply_operator(operator)
      wave = wave.after_operator(text)
    } else {
      measure_operator_in_both(edit state, edit wave, text, operator, rng.below(2))
    }

    for line in state.stabilizers() { expect wave.after_operator(line) == wave }
  }
}

// Keeps the amplitudes in which the qubit has that value, and moves them to where it's 0.
fn Wave.reset(edit self, qubit: Int, outcome: Bit) {
  @amplitudes = List.filled_by(@amplitudes.size, at => {
    if value_of(qubit, at) == 0 { @amplitudes[at | (outcome << qubit)] } else { zero }
  })
}

test "resets agree with the amplitudes" (qubit_count: FewQubits, seed: Int) {
  var rng = random.new(seed), state = State.new(qubit_count), wave = Wave.new(qubit_count)
  for _ in 0..20 {
    for _ in 0..rng.below(16) { take_random_step(edit state, edit wave, edit rng) }
    (qubit, coin) = (rng.below(qubit_count), rng.below(2))
    outcome = if wave.weight(qubit, coin) > 0 { coin } else { 1 - coin }
    expect state.reset(qubit, () => coin) == outcome
    wave.reset(qubit, outcome)
    expect_same_odds(state, wave)
    for line in state.stabilizers() { expect wave.after_operator(line) == wave }
  }
}

// When the pending collapses stop waiting.

// The first qubits are random, and those up to the chain's end hold the parity of those so far.
fn chained(qubit_count: Size, random_count: Size, chain_end: Size) -> Striped {
  var table = Striped.new(qubit_count)
  for qubit in 0..random_count { table.apply(:hadamard(qubit)) }
  for qubit in 1..chain_end { table.apply(:cnot(qubit - 1, qubit)) }
  table
}

test "collapses wait until one of them decides most of the qubits" {
  random_count = each(1, 3, 50, 100)
  var table = chained(2000, random_count, 2000)
  for qubit in 0..random_count {
    expect table.pending.size == qubit
    _ = table.measure(qubit, () => 1)
  }

  expect table.pending.is_empty() and table.samples.is_empty()
}

test "Bell pairs that are measured or reset in turn share their passes" {
  is_reset = each(false, true)
  var table = Striped.new(2000), pass_count = 0
  for qubit in 0..2000 by 2 { table.run([:hadamard(qubit), :cnot(qubit, qubit + 1)]) }
  for qubit in 0..2000 {
    before = table.pending.size
    expect table.measure(qubit, () => 1) == 1
    if is_reset { table.apply_reset_x(qubit) }
    if table.pending.size != before + 1 - qubit % 2 { pass_count += 1 }
  }

  expect pass_count <= 5
}

// Each of the first ten qubits decides every tenth one after it.
test "among resets, collapses end the wait once they've decided many qubits" {
  var table = Striped.new(1000)
  table.run(List.filled_by(1000, at => if at < 10 {
    Gate.hadamard(at)
  } else {
    Gate.cnot(at - 10, at)
  }))

  for qubit in 0..1000 {
    expect table.measure(qubit, () => 1) == 1
    table.apply_reset_x(qubit)
    expect table.certain_outcome(qubit) == 0
    if qubit == 2 { expect table.pending.size == 3 }
    if qubit == 9 { expect table.pending.size < 5 }
  }

  expect table.is_same_state(Striped.new(1000))
}

test "a few costly resets end a wait that the samples have let go on" {
  var table = chained(2000, 100, 120)
  for qubit in 0..100 { _ = table.measure(qubit, () => 1) }

  // Reading them changes nothing, however slow it is.
  before = table
  for qubit in 0..120 { expect table.measure(qubit, () => 0) == 1 }
  expect table == before

  for qubit in 0..105 { table.apply_reset_x(qubit) }
  expect table.pending.size == 100
  for qubit in 105..120 { table.apply_reset_x(qubit) }
  expect table.pending.is_empty() and table.is_same_state(Striped.new(2000))
}

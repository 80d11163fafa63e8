import system { FakeLog, FakeStdout }

test "each experiment works, however the four coins fall" {
  (bell, needs_z, needs_x, cat) = (each(0, 1), each(0, 1), each(0, 1), each(0, 1))
  for coin in [bell, needs_z, needs_x, cat] { Random.below.answer_next(coin) }

  var stdout = FakeStdout.new()
  code = with Console = edit stdout, Log = FakeLog.new() { main() }
  expect code == 0 and Random.below.calls.size == 4
  expect stdout.out.utf8_lossy().lines() == [
    "A Bell pair has the stabilizers +XX +ZZ.",
    "Its qubits measure {bell} and {bell}, which leaves {["+", "-"][bell]}ZI +ZZ.",
    "Alice sends the bits {needs_z}{needs_x}, and her qubit reaches Bob intact.",
    "Of 5000 qubits that are entangled to agree, {5000 * cat} measure 1.",
    "If nobody looks, undoing their circuit restores the starting state.",
  ]
}

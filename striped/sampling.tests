import random
import ../support/drawn { random_circuit }

test "each sample is where its row's elimination would stop" (seed: Int) {
  var rng = random.new(seed)
  qubit_count = 128 + rng.below(1500)
  var table = Striped.new(qubit_count)
  table.run(random_circuit(qubit_count, qubit_count << rng.below(4), edit rng))
  for _ in 0..200 {
    _ = table.measure(rng.below(qubit_count), () => 1)
    for sample in table.samples {
      reading = table.eliminate(:stored(sample.row))
      if sample.pivot is some(pivot) {
        expect reading == :open(pivot, sample.used)
      } else {
        expect reading is :certain(_)
      }
    }
  }
}

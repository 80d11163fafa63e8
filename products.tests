import random
import ./plain/pauli { Word }

fn random_word(edit rng: random.Rng) -> u64 {
  (u64(rng.below(1 << 32)) << 32) | u64(rng.below(1 << 32))
}

// Some have no Xs or no Zs, since those take shortcuts.
fn random_cell(edit rng: random.Rng) -> Cell {
  var made = blank
  if rng.below(4) > 0 {
    for edit word in made.x { word = random_word(edit rng) }
  }

  if rng.below(4) > 0 {
    for edit word in made.z { word = random_word(edit rng) }
  }

  made
}

fn plain(bits: Cell, turns: Turns) -> pauli.Pauli {
  pauli.Pauli {
    words: List.filled_by(lanes, at => Word { x: bits.x[at], z: bits.z[at] }),
    phase: turns % 4,
  }
}

test "rows take their factors as they would one product at a time, whether many or few" (
  seed: Int,
) {
  var rng = random.new(seed)
  for factor_count in [max_factors, rng.below(max_factors)] {
    var factors = List.filled_by(factor_count, _ => random_cell(edit rng))
    if rng.below(4) == 0 {
      for edit factor in factors { factor.x = no_bits }
    }

    factor_turns = List.filled_by(factor_count, _ => Turns(rng.below(256)))
    var cells = List.filled_by(1 + rng.below(130), _ => random_cell(edit rng))

    odds = 2 << rng.below(6)
    var expected = cells.map(bits => plain(bits, 0)), takers = List.filled(factor_count, no_bits)
    for at, factor in factors {
      right = plain(factor, factor_turns[at])
      for row, edit product in expected {
        if rng.below(odds) > 0 { continue }
        takers[at][lane_of(row)] |= bit_of(row)
        product.multiply(right)
      }
    }

    bands = [Choices.new(takers)]
    var flips = [no_bits]
    multiply_chosen(edit cells, bands, factors, edit flips)
    var phases = Phases { twos: flips[0] }
    var signs = Signs.new(factor_turns, proof_only([]), proof_only(1))
    signs.add_stripe(factors)
    phases.add_chosen(bands[0], signs)
    expect List.filled_by(cells.size, row => plain(cells[row], phases.at(row))) == expected
  }
}

import random
import ./plain/pauli { Pauli, Word }

fn random_word(edit rng: random.Rng) -> u64 {
  (u64(rng.below(1 << 32)) << 32) | u64(rng.below(1 << 32))
}

// Some have no Xs or no Zs, since those take shortcuts.
fn random_cell(edit rng: random.Rng) -> Cell {
  var made = blank
  if rng.below(4) > 0 {
    for edit word in made.x { word = random_word(edit rng) }
  }

  if rng.below(4) > 0 {
    for edit word in made.z { word = random_word(edit rng) }
  }

  made
}

fn plain(bits: Cell, turns: Turns) -> Pauli {
  Pauli {
    words: List.filled_by(lanes, at => Word { x: bits.x[at], z: bits.z[at] }),
    phase: turns % 4,
  }
}

test "rows take their factors as they would one product at a time" (seed: Int) {
  var rng = random.new(seed)
  for factor_count in [max_factors, rng.below(max_factors)] {
    factors = List.filled_by(factor_count, _ => random_cell(edit rng))
    factor_turns = List.filled_by(factor_count, _ => Turns(rng.below(256)))
    var cells = List.filled_by(1 + rng.below(group_size), _ => random_cell(edit rng))
    var turns = List.filled_by(cells.size, _ => Turns(rng.below(256)))

    var expected = List.filled_by(cells.size, row => plain(cells[row], turns[row]))
    var of_row = no_words
    for at, factor in factors {
      right = plain(factor, factor_turns[at])
      for row, edit product in expected {
        if rng.below(2) == 0 { continue }
        of_row[row] |= bit_of(at)
        product.multiply(right)
      }
    }

    group = Choices.new(of_row)
    var flips = [u64(0)], rule = TurnRule.new(factor_count, at => factor_turns[at])
    multiply_chosen(edit cells, [group], factors, edit flips)
    rule.add_stripe(swaps_among(factors))
    rule.apply(edit turns, group, flips[0])
    expect List.filled_by(cells.size, row => plain(cells[row], turns[row])) == expected
  }
}

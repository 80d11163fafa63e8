// Lists a state's stabilizers, and compares states by them.
//
// Stabilizer k runs down column k of the table's X bits. It has an X on each qubit whose Z row has
// that bit, and a Z on each whose X row has it. Its image U†SU is a product of the table's rows,
// and its sign is the one that makes that image a plain +Z.

part of striped

// A state has many tableaus, so this asks whether each of its stabilizers is just as certain in the
// other state, and has the same sign there.
pub fn Striped.is_same_state(self, other: Striped) -> Bool {
  proved require @is_valid(), other.is_valid()

  if @qubit_count() != other.qubit_count() { return false }
  @when_settled(ours => other.when_settled(theirs => ours.has_same_stabilizers(theirs)))
}

fn Striped.has_same_stabilizers(self, other: Striped) -> Bool {
  if @has_same_rows(other) { return true }

  (ours, theirs) = (@blocks(), other.blocks())

  // Unequal states nearly always differ on these 64 products of stabilizers, which are quick to
  // try.
  if @stripes.size > 1 {
    probes = @operators(1, (row, _) => @folded_xs(row))
    if other.image_phases(probes, theirs) != @image_phases(probes, ours) { return false }
  }

  for first in 0..@stripes.size by stripes_per_round {
    operators = @unsigned_stabilizers(first)
    found = other.image_phases(operators, theirs) else return false
    if @known_phases is some(known) {
      if not known[first..].starts_with(found) { return false }
    } else if @image_phases(operators, ours) != found {
      return false
    }
  }

  true
}

// Undoing a circuit restores the very same rows, so that common case needs no products.
fn Striped.has_same_rows(self, other: Striped) -> Bool {
  if @is_swapped != other.is_swapped or @turns != other.turns { return false }
  not parallel.filled_by(@stripes.size, at => @stripes[at] == other.stripes[at]).has(false)
}

// A call that only reads the table has to settle a copy of it.
inline fn Striped.when_settled<T: Owned>(self, look: fn(Striped) -> T) -> T {
  if @pending.is_empty() { return look(self) }

  var table = copy self
  table.settle()
  look(table)
}

fn Striped.x_word(self, row: Size, word: Size) -> u64 {
  @stripes[word / lanes][row].x[word % lanes]
}

// Probe k is the product of stabilizers k, k + 64, k + 128 and so on.
fn Striped.folded_xs(self, row: Size) -> Bits {
  var sum = no_bits
  each_stripe(@reaches[row], @stripes.size, stripe => {
    cell.xor_into(edit sum, @stripes[stripe][row].x)
  })

  var folded = no_bits
  folded[0] = cell.xor_of_lanes(sum)
  folded
}

// This many stripes of stabilizers are worked out at a time, so that a stripe of their images stays
// in a core's cache.
const stripes_per_round = 4

fn Striped.unsigned_stabilizers(self, first_stripe: Size) -> Operators {
  band_count = min(stripes_per_round, @stripes.size - first_stripe)
  @operators(band_count, (row, band) => @stripes[first_stripe + band][row].x)
}

pub fn Striped.stabilizers(self) -> List<Text> {
  proved require @is_valid()

  @when_settled(table => table.spell_all())
}

fn Striped.spell_all(self) -> List<Text> {
  phases = @known_phases else @work_out_phases()
  var lines = List.filled(@qubit_count(), Text())
  lines.parallel_chunks(64, (first, edit chunk) => {
    @spell(edit chunk, first / 64, phases[first / band_size])
  })

  lines
}

fn Striped.work_out_phases(self) -> List<Phases> {
  blocks = @blocks()
  var phases = List<Phases>()
  for first in 0..@stripes.size by stripes_per_round {
    found = @image_phases(@unsigned_stabilizers(first), blocks)
    phases.extend(found else panic("a state's own stabilizers are certain"))
  }

  phases
}

// Writes a word of stabilizers as a textbook would, with qubit 0 first, as in "-XIZY".
simd fn Striped.spell(self, edit lines: [Text], word: Size, image_phases: Phases) {
  require lines.size <= 64

  xs = List.filled_by(@qubit_count(), qubit => @x_word(@z_row(qubit), word))
  zs = List.filled_by(@qubit_count(), qubit => @x_word(@x_row(qubit), word))
  for first in 0..lines.size by 8 {
    x_bytes = xs.map(bits => u8.wrap(bits >> first))
    z_bytes = zs.map(bits => u8.wrap(bits >> first))
    for at in first..min(first + 8, lines.size) {
      lines[at] = spell_one(x_bytes, z_bytes, u8(1) << (at % 8), image_phases.at(64 * word + at))
    }
  }
}

simd fn spell_one(xs: [u8], zs: [u8], bit: u8, image_phase: Turns) -> Text {
  require xs.size == zs.size

  // Each Y takes one factor of i back from the sign.
  var line = List.filled(1 + xs.size, u8(0)), turns = image_phase
  for qubit in 0..xs.size {
    (has_x, has_z) = ((xs[qubit] & bit) != 0, (zs[qubit] & bit) != 0)
    line[1 + qubit] = if has_x {
      if has_z { 'Y' } else { 'X' }
    } else if has_z {
      'Z'
    } else {
      'I'
    }

    turns +%= if has_x & has_z { 1 } else { 0 }
  }

  line[0] = if turns % 4 == 0 { '+' } else { '-' }
  line.into_text() else panic("the letters are ASCII")
}

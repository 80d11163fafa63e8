// Lists a state's stabilizers, and compares states by them.
//
// Stabilizer k runs down column k of the table's X bits. It has an X on each qubit whose Z row has
// that bit, and a Z on each whose X row has it. Its image U†SU is a product of the table's rows,
// and its sign is the one that makes that image a plain +Z.

part of striped

// A state has many tableaus, so this asks whether each of its stabilizers is just as certain in the
// other state, and has the same sign there.
internal fn Striped.is_same_state(self, other: Striped) -> Bool {
  proved require @is_valid(), other.is_valid()
  claim result == model.is_same_state(@model(), other.model())

  if @qubit_count() != other.qubit_count() { return false }
  @when_settled(ours => other.when_settled(theirs => ours.has_same_stabilizers(theirs)))
}

fn Striped.has_same_stabilizers(self, other: Striped) -> Bool {
  proved require @is_valid(),
    other.is_valid(),
    @pending.is_empty(),
    other.pending.is_empty(),
    @qubit_count() == other.qubit_count()
  claim result == model.is_same_state(@model(), other.model())

  proof valid_table_is_ready(self)
  proof valid_table_is_ready(other)
  if @has_same_rows(other) { return true }

  // Either state's stabilizers will do, but one's may take a hundred times as long as the other's.
  (ours, theirs) = (@blocks(), other.blocks())
  if @work_to_try(ours, theirs) <= other.work_to_try(theirs, ours) {
    @try_stabilizers(other, ours, theirs)
  } else {
    other.try_stabilizers(self, theirs, ours)
  }
}

// Returns about how many products of cells `try_stabilizers` would take.
fn Striped.work_to_try(self, ours: [Block], theirs: [Block]) -> F64 {
  require ours.size == theirs.size

  var work = 0.0
  for at, block in ours {
    var stripe_count = @stripes_within(theirs[at].reach)
    if @known_phases is none { stripe_count += @stripes_within(block.reach) }
    work += F64(block.work) * F64(stripe_count)
  }

  work
}

fn Striped.stripes_within(self, reach: Reach) -> Int {
  reach.count_ones() + max(@stripes.size - 64, 0)
}

// With this much work in each block, as on 15,000 scrambled qubits, more probes add only 3%.
const min_work_to_probe_both = 48_000

// Whether each of this table's stabilizers is certain in the other, with the same sign.
fn Striped.try_stabilizers(self, other: Striped, ours: [Block], theirs: [Block]) -> Bool {
  proved require @is_ready(),
    other.is_ready(),
    @qubit_count() == other.qubit_count(),
    @are_blocks(ours),
    other.are_blocks(theirs)
  claim result == model.is_same_state(@ordered(), other.ordered())

  if @probes_differ(other, ours, theirs) { return false }

  // Signs can cancel in one table's probes, and not in the other's.
  is_long = ours.sum(block => i128(block.work)) >= min_work_to_probe_both * ours.size
  if is_long and other.probes_differ(self, theirs, ours) { return false }

  for round in 0..@stripes.size.ceil_div(stripes_per_round) {
    invariant model.shares_stabilizers(
      @ordered(),
      other.ordered(),
      cell_width * min(round * stripes_per_round, @stripes.size),
    )

    first = round * stripes_per_round
    operators = @unsigned_stabilizers(first)
    found = other.image_phases(operators, theirs)
    expected = @stabilizer_phases(operators, ours, first)
    proof round_decides(self, other.ordered(), operators, expected, found, first)
    if found != expected { return false }
  }

  proof model.stabilizers_decide(@ordered(), other.ordered())
  true
}

// Unequal states nearly always differ on these 64 products of stabilizers, which are quick to try.
fn Striped.probes_differ(self, other: Striped, ours: [Block], theirs: [Block]) -> Bool {
  proved require @is_ready(), other.is_ready(), @qubit_count() == other.qubit_count()
  proved require @are_blocks(ours), other.are_blocks(theirs)
  claim if result { not model.is_same_state(@ordered(), other.ordered()) }

  if @stripes.size <= 1 { return false }
  probes = @operators(:probes, 1)
  (found, expected) = (other.image_phases(probes, theirs), @image_phases(probes, ours))
  proof same_states_read_off_alike(expected, found, @ordered(), other.ordered(), probes)
  found != expected
}

// Undoing a circuit restores the very same rows, so that common case needs no products.
fn Striped.has_same_rows(self, other: Striped) -> Bool {
  claim if result {
    @is_swapped == other.is_swapped and @turns == other.turns and @stripes == other.stripes
  }

  if @is_swapped != other.is_swapped or @turns != other.turns { return false }
  parallel.filled_by(@stripes.size, at => @stripes[at] == other.stripes[at]).all(is_same => is_same)
}

// A call that only reads the table has to settle a copy of it.
inline fn Striped.when_settled<T: Owned>(self, look: fn(Striped) -> T) -> T {
  if @pending.is_empty() { return look(self) }

  var table = copy self
  table.settle()
  look(table)
}

fn Striped.x_word(self, row: Size, word: Size) -> u64 {
  proved require row < @turns.size, 64 * word < @qubit_count()
  claim result == cell_in(@stripes, word / lanes, row).x[word % lanes]

  @stripes[word / lanes][row].x[word % lanes]
}

// Probe k is the product of stabilizers k, k + 64, k + 128 and so on.
fn Striped.folded_xs(self, row: Size) -> Bits {
  proved require @is_covered(), row < @turns.size

  var sum = no_bits
  each_stripe(@reaches[row], @stripes.size, stripe => {
    cell.xor_into(edit sum, @stripes[stripe][row].x)
  })

  var folded = no_bits
  folded[0] = cell.xor_of_lanes(sum)
  folded
}

// This many stripes of stabilizers are worked out at a time, so that a stripe of their images stays
// in a core's cache.
const stripes_per_round = 4

fn Striped.unsigned_stabilizers(self, first_stripe: Size) -> Operators {
  proved require @is_ready(), first_stripe < @stripes.size
  claim @are_stabilizers(result, first_stripe)

  operators =
    @operators(:stripes_from(first_stripe), min(stripes_per_round, @stripes.size - first_stripe))
  proof operators_suit(self, operators, :stripes_from(first_stripe))
  operators
}

// Returns the phases of the images of one round's unsigned stabilizers.
fn Striped.stabilizer_phases(
  self,
  operators: Operators,
  blocks: [Block],
  first: Size,
) -> List<Phases> {
  proved require @is_ready(), @are_blocks(blocks), @are_stabilizers(operators, first)
  claim result.size == operators.band_count and are_phases_from(result, @ordered(), first)

  if @known_phases is some(known) { return copy known[first..first + operators.band_count] }
  found = @image_phases(operators, blocks)
  proof own_stabilizers_are_certain(self, operators, found, first)
  found else never
}

internal fn Striped.stabilizers(self) -> List<Text> {
  proved require @is_valid()
  claim result.size == @qubit_count()
  claim every column in 0..result.size {
    model.spells_stabilizer(result[column].bytes, @model(), column)
  }

  @when_settled(table => table.spell_all())
}

fn Striped.spell_all(self) -> List<Text> {
  proved require @is_valid(), @pending.is_empty()
  claim result.size == @qubit_count()
  claim every column in 0..result.size {
    model.spells_stabilizer(result[column].bytes, @model(), column)
  }

  proof valid_table_is_ready(self)
  phases = @known_phases else @work_out_phases()
  var lines = List.filled(@qubit_count(), Text())
  lines.parallel_chunks(64, (first, edit chunk) => {
    invariant every column in 0..min(first, lines.size) {
      model.spells_stabilizer(lines[column].bytes, @ordered(), column)
    }

    @spell(edit chunk, first / 64, phases)
  })

  lines
}

fn Striped.work_out_phases(self) -> List<Phases> {
  proved require @is_ready()
  claim result.size == @stripes.size and are_phases_from(result, @ordered(), 0)

  blocks = @blocks()
  var phases = List<Phases>()
  for round in 0..@stripes.size.ceil_div(stripes_per_round) {
    invariant phases.size == min(round * stripes_per_round, @stripes.size)
      and are_phases_from(phases, @ordered(), 0)

    first = round * stripes_per_round
    found = @stabilizer_phases(@unsigned_stabilizers(first), blocks, first)
    phases.extend(found)
  }

  phases
}

// Writes a word of stabilizers as a textbook would, with qubit 0 first, as in "-XIZY".
simd fn Striped.spell(self, edit lines: [Text], word: Size, phases: [Phases]) {
  require lines.size <= 64

  proved require @is_ready(),
    64 * word < @qubit_count(),
    64 * word + lines.size <= @qubit_count(),
    phases.size == @stripes.size,
    are_phases_from(phases, @ordered(), 0)
  claim every column in 64 * word..64 * word + lines.size {
    model.spells_stabilizer(lines[column - 64 * word].bytes, @ordered(), column)
  }

  xs = List.filled_by(@qubit_count(), qubit => @x_word(@z_row(qubit), word))
  zs = List.filled_by(@qubit_count(), qubit => @x_word(@x_row(qubit), word))
  for byte in 0..lines.size.ceil_div(8) {
    invariant every at in 0..min(8 * byte, lines.size) {
      model.spells_stabilizer(lines[at].bytes, @ordered(), 64 * word + at)
    }

    first = 8 * byte
    x_bytes = xs.map(bits => u8.wrap(bits >> first))
    z_bytes = zs.map(bits => u8.wrap(bits >> first))
    for at in first..min(first + 8, lines.size) {
      invariant every done in 0..at {
        model.spells_stabilizer(lines[done].bytes, @ordered(), 64 * word + done)
      }

      column = 64 * word + at
      lines[at] =
        spell_one(x_bytes, z_bytes, u8(1) << (at - first), phases[column / band_size].at(column))
      proof bytes_hold_stabilizer(self, x_bytes, z_bytes, phases, word, first, at)
      proof model.stabilizer_is_spelled(lines[at].bytes, @ordered(), column)
    }
  }
}

simd fn spell_one(xs: [u8], zs: [u8], bit: u8, image_phase: Turns) -> Text {
  require xs.size == zs.size

  spec observable = observable_in(xs, zs, bit)

  claim model.is_written(result.bytes, observable, image_phase)

  // Each Y takes one factor of i back from the sign.
  var line = List.filled(1 + xs.size, u8(0)), turns = image_phase
  for qubit in 0..xs.size {
    invariant line.size == 1 + xs.size
      and turns % 4 == (image_phase + model.y_count(observable, qubit)) % 4

    (has_x, has_z) = ((xs[qubit] & bit) != 0, (zs[qubit] & bit) != 0)
    line[1 + qubit] = if has_x {
      if has_z { 'Y' } else { 'X' }
    } else if has_z {
      'Z'
    } else {
      'I'
    }

    turns +%= if has_x & has_z { 1 } else { 0 }
  }

  line[0] = if turns % 4 == 0 { '+' } else { '-' }
  line.into_text() else never
}

// Runs a circuit on all of the cores, each of which takes a stripe at a time through it.

part of striped

type Step { action: Action, row: u32, factor: u32 }

// `reaches` has each step's factor's reach, and is padded to a multiple of 64.
type Plan { steps: List<Step> = [], reaches: List<Reach> = [] }

// A longer circuit is planned in pieces, to save memory.
const gates_per_plan = 1 << 16
const steps_prefetched = 12

// Sharing moves the table between the cores' caches, and planning a product takes about as long as
// doing it in a few stripes. So it only pays if the circuit is long, or the rows are dense.
fn Striped.is_worth_sharing(self, gate_count: Size) -> Bool {
  if @stripes.size < 4 or gate_count < @qubit_count() { return false }
  @is_long(gate_count) or @mean_reach() >= 8
}

fn Striped.is_long(self, gate_count: Size) -> Bool { gate_count >= 8 * @qubit_count() }

// It's estimated from a sample of the rows.
fn Striped.mean_reach(self) -> Int {
  gap = 63
  var total = 0
  for row in 0..@reaches.size by gap { total += @reaches[row].count_ones() }
  total * gap / @reaches.size + max(0, @stripes.size - 64)
}

inline fn Striped.share_among_cores(edit self, gate_count: Size, gate_at: fn(Size) -> Gate) {
  if @is_long(gate_count) { @touch_pages() }

  var plan = Plan {}
  plan.steps.reserve(2 * min(gate_count, gates_per_plan))
  plan.reaches.reserve(2 * min(gate_count, gates_per_plan))
  for first in 0..gate_count by gates_per_plan {
    plan.steps.clear()
    plan.reaches.clear()
    for at in first..min(first + gates_per_plan, gate_count) {
      @break_down(gate_at(at), (edit table, action, row, factor) => {
        if action is :hadamard and table.known_phases is none { return }
        plan.steps.push(Step { action, row: u32(row), factor: u32(factor) })
        plan.reaches.push(table.reaches[factor])
        if action is not :hadamard { table.note_product(row, factor, action.turns) }
      })
    }

    plan.reaches.grow_to(plan.steps.size.round_up(64), 0)
    @carry_out(plan)
  }
}

// A page of zeros takes no memory until it's used. If a product then reads it before writing it, it
// faults twice and interrupts the other cores, so this writes first.
fn Striped.touch_pages(edit self) {
  cells_per_page = 32
  reaches = @reaches[..]
  @stripes.parallel_each((stripe, edit cells) => {
    for row in 0..cells.size by cells_per_page {
      if not is_within(reaches[row], stripe) { cells[row] = blank }
    }
  })
}

fn Striped.carry_out(edit self, plan: Plan) {
  var flips = List.filled(@stripes.size, List<u8>())
  edit stripes = @stripes[..]
  if edit @known_phases is some(known) {
    parallel.each_index(stripes.size, at => {
      flips[at] = follow_carrying(edit stripes[at], at, plan, edit known[at])
    })
  } else {
    parallel.each_index(stripes.size, at => { flips[at] = follow(edit stripes[at], at, plan) })
  }

  for counts in flips { add_flips(edit @turns, counts) }
}

simd fn add_flips(edit turns: [Turns], flips: [u8]) {
  require flips.size == turns.size

  for row, count in flips { cell.add_turns(edit turns[row], count +% count) }
}

// These two return 1 for each row whose sign this stripe flips.
simd fn follow(edit cells: [Cell], stripe: Size, plan: Plan) -> List<u8> {
  var flips = List.filled(cells.size, u8(0))
  each_step(edit cells, stripe, plan, (step, edit left, right) => {
    var swaps = no_bits
    left.multiply(right, edit swaps)
    flips[step.row] ^= flips[step.factor] ^ parity(swaps)
  })

  flips
}

simd fn follow_carrying(
  edit cells: [Cell],
  stripe: Size,
  plan: Plan,
  edit known: Phases,
) -> List<u8> {
  var flips = List.filled(cells.size, u8(0)), carried = known
  each_step(edit cells, stripe, plan, (step, edit left, right) => {
    carry(edit carried, step.action, left, right)

    multiplies = all_if(step.action is not :hadamard)
    var factor = right, swaps = no_bits
    for lane in 0..lanes { factor.x[lane] &= multiplies }
    for lane in 0..lanes { factor.z[lane] &= multiplies }
    left.multiply(factor, edit swaps)
    flips[step.row] ^= (flips[step.factor] & u8.wrap(multiplies)) ^ parity(swaps)
  })

  known = carried
  flips
}

// Visits the steps whose factors reach the stripe, with the row's cell and the factor's.
inline fn each_step(
  edit cells: [Cell],
  stripe: Size,
  plan: Plan,
  visit: fn(Step, edit Cell, Cell),
) {
  needed = reach_of(stripe)
  for first in 0..plan.steps.size by 64 {
    reaches = plan.reaches[first..first + 64]
    within = masks.bitmask_x64(at => (reaches[at] & needed) == needed)
    each_set_bit(within & (u64.max_value() >> max(0, first + 64 - plan.steps.size)), at => {
      if plan.steps.get(first + at + steps_prefetched) is some(ahead) {
        cells[ahead.row].prefetch()
        cells[ahead.factor].prefetch()
      }

      step = plan.steps[first + at]
      right = cells[step.factor]
      visit(step, edit cells[step.row], right)
    })
  }
}

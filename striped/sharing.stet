// Runs a circuit on all of the cores, each of which takes a stripe at a time through it.

part of striped

type Step { action: Action, row: u32, factor: u32 }

// `reaches` has each step's factor's reach, and is padded to a multiple of 64. `start` has the
// stored rows as they were before the steps.
type Plan {
  steps: List<Step> = [],
  reaches: List<Reach> = [],
  start: ProofOnly<List<Pauli>> = proof_only([]),
}

// A longer circuit is planned in pieces, to save memory.
const gates_per_plan = 1 << 16
const steps_prefetched = 12

// Sharing moves the table between the cores' caches, and planning a product takes about as long as
// doing it in a few stripes. So it only pays if the circuit is long, or the rows are dense.
fn Striped.is_worth_sharing(self, gate_count: Size) -> Bool {
  if @stripes.size < 4 or gate_count < @qubit_count() { return false }
  @is_long(gate_count) or @mean_reach() >= 8
}

fn Striped.is_long(self, gate_count: Size) -> Bool { gate_count >= 8 * @qubit_count() }

// It's estimated from a sample of the rows.
fn Striped.mean_reach(self) -> Int {
  require @reaches.size > 0

  // One row in about 64 is quick to count. Each qubit has two rows, so the gap is odd to take in
  // both, and to stay out of step with a circuit whose pattern repeats at a power of two.
  gap = 63
  var total = 0
  for row in 0..@reaches.size by gap { total += @reaches[row].count_ones() }
  total * gap / @reaches.size + max(0, @stripes.size - 64)
}

inline fn Striped.share_among_cores(edit self, circuit: [Gate], direction: Direction) {
  proved require @is_ready(), all_fit(circuit, @qubit_count())
  claim @is_ready() and @qubit_count() == (old self).qubit_count()
  claim @ordered() == after_some((old self).ordered(), circuit, direction, circuit.size)

  if @is_long(circuit.size) { @touch_pages() }

  spec start = @ordered()
  var plan = Plan {}
  plan.steps.reserve(2 * min(circuit.size, gates_per_plan))
  plan.reaches.reserve(2 * min(circuit.size, gates_per_plan))
  for piece in 0..circuit.size.ceil_div(gates_per_plan) {
    invariant @ordered()
      == after_some(start, circuit, direction, min(piece * gates_per_plan, circuit.size))

    first = piece * gates_per_plan
    @run_piece(
      edit plan,
      circuit,
      direction,
      first,
      min(first + gates_per_plan, circuit.size),
      proof_only(start),
    )
  }
}

inline fn Striped.run_piece(
  edit self,
  edit plan: Plan,
  circuit: [Gate],
  direction: Direction,
  first: Size,
  end: Size,
  start: ProofOnly<List<Pauli>>,
) {
  proved require @is_ready(), all_fit(circuit, @qubit_count()), first <= end <= circuit.size
  proved require @ordered() == after_some(start, circuit, direction, first)
  claim @is_ready() and @qubit_count() == (old self).qubit_count()
  claim @ordered() == after_some(start, circuit, direction, end)

  plan.steps.clear()
  plan.reaches.clear()
  plan.start = proof_only(@stored())
  for at in first..end { @plan_gate(edit plan, gate_at(circuit, direction, at)) }

  plan.reaches.grow_to(plan.steps.size.round_up(64), 0)
  @carry_out(plan)
}

inline fn Striped.plan_gate(edit self, edit plan: Plan, gate: Gate) {
  proved require @is_planning(plan), plan.reaches.size == plan.steps.size, gate.fits(@qubit_count())
  claim @is_planning(plan)
    and plan.reaches.size == plan.steps.size
    and @qubit_count() == (old self).qubit_count()
  claim @planned(plan) == model.after_gate((old self).planned(old plan), gate)

  @break_down(gate, (edit table, action, row, factor) => {
    if action is :hadamard and table.known_phases is none { return }
    table.plan_step(edit plan, Step { action, row: u32(row), factor: u32(factor) })
  })

  proof gate_is_planned(plan, old plan, old @is_swapped, @known_phases, gate)
}

inline fn Striped.plan_step(edit self, edit plan: Plan, step: Step) {
  proved require is_tracked(plan, @turns, @reaches, @stripes.size),
    plan.reaches.size == plan.steps.size,
    step.fits(@turns.size)
  claim is_tracked(plan, @turns, @reaches, @stripes.size) and plan.reaches.size == plan.steps.size
  claim plan.steps == old plan.steps + [step] and plan.start == old plan.start

  plan.steps.push(step)
  plan.reaches.push(@reaches[step.factor])
  if step.action is not :hadamard { @note_product(step.row, step.factor, step.action.turns) }
  proof step_is_tracked(
    plan,
    @turns,
    @reaches,
    old plan,
    old @turns,
    old @reaches,
    step,
    @stripes.size,
  )
}

// A page of zeros takes no memory until it's used. If a product then reads it before writing it, it
// faults twice and interrupts the other cores, so this writes first.
fn Striped.touch_pages(edit self) {
  proved require @is_covered()
  claim @stripes == old @stripes

  reaches = @reaches[..]
  proof unreached_cells_are_blank(self)
  @stripes.parallel_each((stripe, edit cells) => { touch_stripe(edit cells, stripe, reaches) })
}

fn touch_stripe(edit cells: [Cell], stripe: Size, reaches: [Reach]) {
  proved require reaches.size == cells.size,
    every row in 0..cells.size { reaches_to(reaches[row], stripe) or cells[row] == blank }
  claim cells == old cells

  cells_per_page = 32
  for row in 0..cells.size by cells_per_page {
    if not is_within(reaches[row], stripe) { cells[row] = blank }
  }
}

fn Striped.carry_out(edit self, plan: Plan) {
  proved require @is_planning(plan), plan.reaches.size == plan.steps.size.round_up(64)
  claim @is_ready() and @ordered() == @planned(plan)

  var flips = List.filled(@stripes.size, List<u8>())
  proof table_has_shape(self)
  proof plan_can_be_followed(self, plan)
  spec before = @stripes
  edit stripes = @stripes[..]
  if edit @known_phases is some(known) {
    spec known_before = known
    parallel.each_index(stripes.size, at => {
      invariant are_followed_up_to(at, stripes, before, flips, plan)
      invariant known.size == stripes.size and every stripe in 0..known.size {
        if stripe < at {
          has_carried_steps(known[stripe], known_before[stripe], plan, stripe, plan.steps.size)
        } else {
          known[stripe] == known_before[stripe]
        }
      }

      flips[at] = follow_carrying(edit stripes[at], at, plan, edit known[at])
    })
  } else {
    parallel.each_index(stripes.size, at => {
      invariant are_followed_up_to(at, stripes, before, flips, plan)

      flips[at] = follow(edit stripes[at], at, plan)
    })
  }

  for stripe, counts in flips {
    invariant has_flips_up_to(stripe, @turns, old @turns, plan)

    spec turns_before = @turns
    add_flips(edit @turns, counts)
    proof stripe_flips_are_added(@turns, turns_before, old @turns, counts, plan, stripe)
  }

  proof plan_is_carried_out(self, old self, plan, flips)
}

simd fn add_flips(edit turns: [Turns], flips: [u8]) {
  require flips.size == turns.size

  claim every row in 0..turns.size { turns[row] == ((old turns)[row] + 2 * flips[row]) % 4 }

  for row, count in flips { cell.add_turns(edit turns[row], count +% count) }
}

// These two return 1 for each row whose sign this stripe flips.
simd fn follow(edit cells: [Cell], stripe: Size, plan: Plan) -> List<u8> {
  proved require can_follow(cells, stripe, plan), has_only_products(plan.steps)
  claim is_followed(cells, result, stripe, plan, plan.steps.size)

  var unused = Phases {}
  follow_steps(edit cells, stripe, plan, edit unused, is_carrying: false)
}

simd fn follow_carrying(
  edit cells: [Cell],
  stripe: Size,
  plan: Plan,
  edit known: Phases,
) -> List<u8> {
  proved require can_follow(cells, stripe, plan)
  claim is_followed(cells, result, stripe, plan, plan.steps.size)
  claim has_carried_steps(known, old known, plan, stripe, plan.steps.size)

  var carried = known
  flips = follow_steps(edit cells, stripe, plan, edit carried, is_carrying: true)
  known = carried
  flips
}

// Takes the steps whose factors reach the stripe.
inline fn follow_steps(
  edit cells: [Cell],
  stripe: Size,
  plan: Plan,
  edit known: Phases,
  is_carrying: Bool,
) -> List<u8> {
  proved require can_follow(cells, stripe, plan), is_carrying or has_only_products(plan.steps)
  claim is_followed(cells, result, stripe, plan, plan.steps.size)
  claim if is_carrying {
    has_carried_steps(known, old known, plan, stripe, plan.steps.size)
  }

  var flips = List.filled(cells.size, u8(0))
  spec var done = 0
  for group in 0..plan.steps.size.ceil_div(64) {
    invariant done == min(64 * group, plan.steps.size)
      and is_followed(cells, flips, stripe, plan, done)
    invariant if is_carrying { has_carried_steps(known, old known, plan, stripe, done) }

    first = 64 * group
    needed = needed_steps(plan, stripe, first)
    each_set_bit(needed, at => {
      invariant skips_bits(needed, done - first, at)
        and done <= plan.steps.size
        and is_followed(cells, flips, stripe, plan, done)

      if plan.steps.get(first + at + steps_prefetched) is some(ahead) {
        cells[ahead.row].prefetch()
        cells[ahead.factor].prefetch()
      }

      proof idle_steps_change_nothing(
        cells,
        flips,
        known,
        old known,
        stripe,
        plan,
        done,
        first + at,
      )
      spec (cells_before, flips_before, known_before) = (cells, flips, known)
      take_step(edit cells, edit flips, edit known, plan.steps[first + at], is_carrying)
      proof step_is_followed(cells, flips, cells_before, flips_before, stripe, plan, first + at)
      proof if is_carrying {
        step_is_carried(
          known,
          known_before,
          old known,
          cells_before,
          flips_before,
          stripe,
          plan,
          first + at,
        )
      }

      spec done = first + at + 1
    })

    proof idle_steps_change_nothing(
      cells,
      flips,
      known,
      old known,
      stripe,
      plan,
      done,
      min(first + 64, plan.steps.size),
    )
    spec done = min(first + 64, plan.steps.size)
  }

  flips
}

// Returns a mask of the 64 steps from `first`.
inline fn needed_steps(plan: Plan, stripe: Size, first: Size) -> u64 {
  proved require first < plan.steps.size, first + 64 <= plan.reaches.size
  claim every at in first..first + 64 {
    has_bit(result, at - first) == (at < plan.steps.size and reaches_to(plan.reaches[at], stripe))
  }

  claim every at in 0..64 {
    if has_bit(result, at) { first + at < plan.steps.size }
  }

  needed = reach_of(stripe)
  reaches = plan.reaches[first..first + 64]
  within = masks.bitmask_x64(at => (reaches[at] & needed) == needed)
  prove every at in 0..64 {
    has_bit(within, at) == reaches_to(plan.reaches[first + at], stripe)
  } by {
    has_all_of_reach(reaches[at], stripe)
  }

  within & (u64.max_value() >> max(0, first + 64 - plan.steps.size))
}

inline fn take_step(
  edit cells: [Cell],
  edit flips: [u8],
  edit known: Phases,
  step: Step,
  is_carrying: Bool,
) {
  proved require step.fits(cells.size),
    flips.size == cells.size,
    is_carrying or step.action is not :hadamard
  claim is_stepped(cells, flips, old cells, old flips, step)
  claim if is_carrying {
    has_carried(known, old known, step.action, (old cells)[step.row], (old cells)[step.factor])
  }

  var factor = copy cells[step.factor], swaps = no_bits
  edit left = cells[step.row]
  multiplies = all_if(not is_carrying or step.action is not :hadamard)
  if is_carrying {
    carry(edit known, step.action, left, factor)
    for lane in 0..lanes { factor.x[lane] &= multiplies }
    for lane in 0..lanes { factor.z[lane] &= multiplies }
  }

  prove factor == if step.action is :hadamard { blank } else { (old cells)[step.factor] }
  proof cell.no_bits_are_set()
  proof cell.blank_adds_nothing(left)
  left.multiply(factor, edit swaps)
  flips[step.row] ^= (flips[step.factor] & u8.wrap(multiplies)) ^ parity(swaps)
}

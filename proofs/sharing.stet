// Why a plan that's followed a stripe at a time does what its steps would do in turn. A product
// never mixes columns, and its sign is the parity of its flips in each stripe.

part of striped

spec fn Step.fits(self, row_count: Int) -> Bool {
  @row < row_count and @factor < row_count and @row != @factor
}

spec fn has_only_products(steps: [Step]) -> Bool {
  every step in steps { step.action is not :hadamard }
}

spec fn after_step(rows: [Pauli], step: Step) -> [Pauli] {
  if step.action is :hadamard {
    rows
  } else {
    model.multiplied(rows, step.row, step.factor, step.action.turns)
  }
}

spec fn after_steps(rows: [Pauli], steps: [Step], count: Int) -> [Pauli] {
  decreases count
  claim result.size == rows.size

  if not 0 < count <= steps.size { return rows }
  after_step(after_steps(rows, steps, count - 1), steps[count - 1])
}

// Whether the first `count` steps flip a row's sign, going by the stripes before `end`.
spec fn flips_after(rows: [Pauli], steps: [Step], count: Int, row: Int, end: Int) -> Bool {
  decreases count
  claim if end == 0 { not result }

  if not 0 < count <= steps.size { return false }
  (step, earlier) = (steps[count - 1], flips_after(rows, steps, count - 1, row, end))
  if step.action is :hadamard or step.row != row or not step.fits(rows.size) { return earlier }
  before = after_steps(rows, steps, count - 1)
  (earlier != flips_after(rows, steps, count - 1, step.factor, end))
    != model.flips_up_to(before[row].cells, before[step.factor].cells, end)
}

spec fn flips_in(rows: [Pauli], steps: [Step], count: Int, row: Int, stripe: Int) -> Bool {
  flips_after(rows, steps, count, row, stripe + 1) != flips_after(rows, steps, count, row, stripe)
}

spec fn cell_after(rows: [Pauli], steps: [Step], count: Int, row: Int, stripe: Int) -> Cell {
  found = after_steps(rows, steps, count).get(row) else return blank
  found.cell(stripe)
}

spec fn carried_after(rows: [Pauli], steps: [Step], count: Int, stripe: Int, at: Int) -> Int {
  decreases count
  claim result >= 0

  if not 0 < count <= steps.size { return 0 }
  step = steps[count - 1]
  carried_after(rows, steps, count - 1, stripe, at) + carried_turns(
    step.action,
    cell_after(rows, steps, count - 1, step.row, stripe),
    cell_after(rows, steps, count - 1, step.factor, stripe),
    at,
  )
}

proof fn later_steps_are_ignored(rows: [Pauli], longer: [Step], steps: [Step], count: Int) {
  require count <= steps.size <= longer.size, every at in 0..steps.size { longer[at] == steps[at] }
  decreases count

  claim after_steps(rows, longer, count) == after_steps(rows, steps, count)

  if count > 0 { later_steps_are_ignored(rows, longer, steps, count - 1) }
}

proof fn later_flips_are_ignored(
  rows: [Pauli],
  longer: [Step],
  steps: [Step],
  count: Int,
  row: Int,
  end: Int,
) {
  require count <= steps.size <= longer.size, every at in 0..steps.size { longer[at] == steps[at] }
  decreases count

  claim flips_after(rows, longer, count, row, end) == flips_after(rows, steps, count, row, end)

  if count > 0 {
    later_flips_are_ignored(rows, longer, steps, count - 1, row, end)
    later_flips_are_ignored(rows, longer, steps, count - 1, steps[count - 1].factor, end)
  }
}

proof fn later_carries_are_ignored(
  rows: [Pauli],
  longer: [Step],
  steps: [Step],
  count: Int,
  stripe: Int,
  at: Int,
) {
  require count <= steps.size <= longer.size,
    every each in 0..steps.size { longer[each] == steps[each] }
  decreases count

  claim carried_after(rows, longer, count, stripe, at)
    == carried_after(rows, steps, count, stripe, at)

  if count > 0 {
    later_carries_are_ignored(rows, longer, steps, count - 1, stripe, at)
  }
}

proof fn steps_keep_width(rows: [Pauli], steps: [Step], count: Int, width: Int) {
  require model.have_width(rows, width)
  decreases count

  claim model.have_width(after_steps(rows, steps, count), width)

  if count > 0 { steps_keep_width(rows, steps, count - 1, width) }
}

// What one step does to a row, in one stripe.
proof fn step_in_stripe(
  rows: [Pauli],
  steps: [Step],
  count: Int,
  row: Int,
  stripe: Int,
  width: Int,
) {
  require model.have_width(rows, width),
    0 <= stripe < width,
    0 <= row < rows.size,
    0 <= count < steps.size,
    steps[count].fits(rows.size)

  spec step = steps[count]
  spec is_changed = step.action is not :hadamard and step.row == row
  spec (left, right) = (
    cell_after(rows, steps, count, row, stripe),
    cell_after(rows, steps, count, step.factor, stripe),
  )

  claim cell_after(rows, steps, count + 1, row, stripe)
    == if is_changed { left.plus(right) } else { left }
  claim flips_in(rows, steps, count + 1, row, stripe)
    == (flips_in(rows, steps, count, row, stripe)
      != (is_changed and flips_in(rows, steps, count, step.factor, stripe) != left.flips(right)))

  steps_keep_width(rows, steps, count, width)
}

// A step that a stripe skips has a factor with no bits there, and no flips to pass on.
spec fn is_idle(rows: [Pauli], steps: [Step], count: Int, row: Int, stripe: Int) -> Bool {
  cell_after(rows, steps, count, row, stripe) == blank
    and not flips_in(rows, steps, count, row, stripe)
}

spec fn is_sound_plan(plan: Plan, width: Int) -> Bool {
  opaque

  model.have_width(plan.start, width)
    and plan.steps.size <= plan.reaches.size
    and every at in 0..plan.steps.size {
      plan.steps[at].fits(plan.start.size) and every stripe in 0..width {
        reaches_to(plan.reaches[at], stripe)
          or is_idle(plan.start, plan.steps, at, plan.steps[at].factor, stripe)
      }
    }
}

spec fn Plan.rows(self) -> [Pauli] { after_steps(@start, @steps, @steps.size) }

spec fn is_row_tracked(plan: Plan, row: Int, turns: Turns, reach: Reach, width: Int) -> Bool {
  0 <= row < plan.start.size
    and plan.rows()[row].phase
      == (turns + 2 * Int(flips_after(plan.start, plan.steps, plan.steps.size, row, width))) % 4
    and every stripe in 0..width {
      reaches_to(reach, stripe)
        or not flips_in(plan.start, plan.steps, plan.steps.size, row, stripe)
    }
}

// While a plan is made, the reaches run ahead of the stripes, and so do the turns but for the
// flips.
spec fn is_tracked(plan: Plan, turns: [Turns], reaches: [Reach], width: Int) -> Bool {
  opaque

  is_sound_plan(plan, width)
    and are_covered(plan.rows(), reaches, width)
    and turns.size == plan.start.size
    and reaches.size == turns.size
    and every row in 0..turns.size {
      turns[row] < 4 and is_row_tracked(plan, row, turns[row], reaches[row], width)
    }
}

spec fn will_be_known(known_phases: List<Phases>?, plan: Plan, rows: [Pauli]) -> Bool {
  opaque

  known = known_phases else return has_only_products(plan.steps)
  every stripe in 0..known.size {
    every at in 0..cell_width {
      (known[stripe].value(at) + carried_after(plan.start, plan.steps, plan.steps.size, stripe, at))
          % 4
        == model.stabilizer_phase(rows, cell_width * stripe + at)
    }
  }
}

spec fn have_cells(stripes: [Stripe], rows: [Pauli]) -> Bool {
  opaque

  every stripe in 0..stripes.size {
    every row in 0..rows.size { cell_in(stripes, stripe, row) == rows[row].cell(stripe) }
  }
}

spec fn Striped.planned(self, plan: Plan) -> [Pauli] { in_order(plan.rows(), @is_swapped) }

spec fn Striped.is_planning(self, plan: Plan) -> Bool {
  plan.start.size == @turns.size
    and is_tracked(plan, @turns, @reaches, @stripes.size)
    and have_cells(@stripes, plan.start)
    and model.is_tableau(@planned(plan))
    and will_be_known(@known_phases, plan, @planned(plan))
}

spec fn adds_step(plan: Plan, before: Plan, step: Step, reaches: [Reach]) -> Bool {
  step.fits(reaches.size)
    and before.reaches.size == before.steps.size
    and plan.start == before.start
    and plan.steps == before.steps + [step]
    and plan.reaches == before.reaches + [reaches[step.factor]]
}

proof fn step_keeps_plan_sound(
  plan: Plan,
  before: Plan,
  turns: [Turns],
  reaches: [Reach],
  step: Step,
  width: Int,
) {
  require is_tracked(before, turns, reaches, width), adds_step(plan, before, step, reaches)

  claim is_sound_plan(plan, width)

  prove every at in 0..plan.steps.size {
    every stripe in 0..width {
      reaches_to(plan.reaches[at], stripe)
        or is_idle(plan.start, plan.steps, at, plan.steps[at].factor, stripe)
    }
  } by {
    factor = plan.steps[at].factor
    later_flips_are_ignored(plan.start, plan.steps, before.steps, at, factor, stripe)
    prove reaches_to(plan.reaches[at], stripe)
      or is_idle(plan.start, before.steps, at, factor, stripe)
  }
}

proof fn step_keeps_row_tracked(
  plan: Plan,
  before: Plan,
  turns: [Turns],
  reaches: [Reach],
  step: Step,
  row: Int,
  new_turns: Turns,
  new_reach: Reach,
  width: Int,
) {
  require is_tracked(before, turns, reaches, width),
    adds_step(plan, before, step, reaches),
    0 <= row < turns.size,
    turns.size == reaches.size
  require if step.action is not :hadamard and step.row == row {
    new_turns == (turns[row] + turns[step.factor] + step.action.turns) % 4
      and new_reach == reaches[row] | reaches[step.factor]
  } else {
    new_turns == turns[row] and new_reach == reaches[row]
  }

  claim is_row_tracked(plan, row, new_turns, new_reach, width)

  (count, rows, factor) = (before.steps.size, before.rows(), Int(step.factor))
  prove is_row_tracked(before, row, turns[row], reaches[row], width)
    and is_row_tracked(before, factor, turns[factor], reaches[factor], width)
  row_is_covered(rows, reaches, width, row)
  row_is_covered(rows, reaches, width, factor)
  later_steps_are_ignored(plan.start, plan.steps, before.steps, count)
  prove plan.rows() == after_step(rows, step)
  prove plan.rows()[row].phase
      == (new_turns + 2 * Int(flips_after(plan.start, plan.steps, count + 1, row, width))) % 4 by {
    later_flips_are_ignored(plan.start, plan.steps, before.steps, count, row, width)
    later_flips_are_ignored(plan.start, plan.steps, before.steps, count, factor, width)
    model.product_parts(rows[row], rows[factor])
    prove model.flips(rows[row].cells, rows[factor].cells)
      == model.flips_up_to(rows[row].cells, rows[factor].cells, width)
  }

  prove every stripe in 0..width {
    reaches_to(new_reach, stripe) or not flips_in(plan.start, plan.steps, count + 1, row, stripe)
  } by {
    step_in_stripe(plan.start, plan.steps, count, row, stripe, width)
    later_flips_are_ignored(plan.start, plan.steps, before.steps, count, row, stripe)
    later_flips_are_ignored(plan.start, plan.steps, before.steps, count, row, stripe + 1)
    later_flips_are_ignored(plan.start, plan.steps, before.steps, count, factor, stripe)
    later_flips_are_ignored(plan.start, plan.steps, before.steps, count, factor, stripe + 1)
    cell.blank_adds_nothing(rows[row].cell(stripe))
  }
}

proof fn step_is_tracked(
  plan: Plan,
  turns: [Turns],
  reaches: [Reach],
  before: Plan,
  old_turns: [Turns],
  old_reaches: [Reach],
  step: Step,
  width: Int,
) {
  require is_tracked(before, old_turns, old_reaches, width),
    adds_step(plan, before, step, old_reaches),
    old_turns.size == old_reaches.size
  require if step.action is :hadamard {
    turns == old_turns and reaches == old_reaches
  } else {
    turns == old_turns.with_item_at(
      step.row,
      u8((old_turns[step.row] + old_turns[step.factor] + step.action.turns) % 4),
    )
      and reaches
        == old_reaches.with_item_at(step.row, old_reaches[step.row] | old_reaches[step.factor])
  }

  claim is_tracked(plan, turns, reaches, width)

  step_keeps_plan_sound(plan, before, old_turns, old_reaches, step, width)
  later_steps_are_ignored(plan.start, plan.steps, before.steps, before.steps.size)
  product_is_covered(before.rows(), old_reaches, width, step.row, step.factor, step.action.turns)
  prove every row in 0..turns.size {
    turns[row] < 4 and is_row_tracked(plan, row, turns[row], reaches[row], width)
  } by {
    step_keeps_row_tracked(
      plan,
      before,
      old_turns,
      old_reaches,
      step,
      row,
      turns[row],
      reaches[row],
      width,
    )
  }
}

spec fn is_step(step: Step, action: Action, row: Int, factor: Int, is_swapped: [Bool]) -> Bool {
  step.action == action
    and step.row == model.place_of(row, is_swapped)
    and step.factor == model.place_of(factor, is_swapped)
}

// Whether these are the steps that a gate adds to a plan.
spec fn are_steps_of(added: [Step], gate: Gate, is_swapped: [Bool], is_carrying: Bool) -> Bool {
  if gate is :cnot(control, target) {
    return added.size == 2
      and is_step(added[0], :product, 2 * control, 2 * target, is_swapped)
      and is_step(added[1], :product, 2 * target + 1, 2 * control + 1, is_swapped)
  }

  if gate is :hadamard(_) and not is_carrying { return added.is_empty() }
  carrying_action(gate) is some((action, qubit))
    and added.size == 1
    and is_step(added[0], action, 2 * qubit, 2 * qubit + 1, is_swapped)
}

proof fn gate_is_planned(
  plan: Plan,
  before: Plan,
  is_swapped: [Bool],
  known_phases: List<Phases>?,
  gate: Gate,
) {
  spec count = before.steps.size
  spec ordered = in_order(before.rows(), is_swapped)
  spec after = model.after_gate(ordered, gate)

  require plan.start == before.start,
    plan.start.size == 2 * is_swapped.size,
    plan.start.size <= 1 << 48,
    gate.fits(is_swapped.size)
  require count <= plan.steps.size, every at in 0..count { plan.steps[at] == before.steps[at] }
  require are_steps_of(plan.steps[count..], gate, is_swapped, known_phases is not none)
  require model.is_tableau(ordered), will_be_known(known_phases, before, ordered)
  require if known_phases is some(known) { known.size <= 1 << 48 }

  claim in_order(plan.rows(), swaps_after(is_swapped, gate)) == after
  claim model.is_tableau(after) and will_be_known(known_phases, plan, after)

  later_steps_are_ignored(plan.start, plan.steps, before.steps, count)
  prove plan.rows() == after_actions(before.rows(), is_swapped, gate)

  actions_make_gate(before.rows(), is_swapped, gate)
  model.gate_keeps_tableau(ordered, gate)
  if known_phases is some(known) {
    prove every stripe in 0..known.size {
      every at in 0..cell_width {
        (
          known[stripe].value(at)
            + carried_after(plan.start, plan.steps, plan.steps.size, stripe, at)
        ) % 4 == model.stabilizer_phase(after, cell_width * stripe + at)
      }
    } by {
      earlier = carried_after(plan.start, before.steps, count, stripe, at)
      later_carries_are_ignored(plan.start, plan.steps, before.steps, count, stripe, at)
      carrying_follows_gate(before.rows(), is_swapped, gate, stripe, at)
      prove (known[stripe].value(at) + earlier) % 4
        == model.stabilizer_phase(ordered, cell_width * stripe + at)
      prove carried_after(plan.start, plan.steps, plan.steps.size, stripe, at)
          == earlier + gate_carried(before.rows(), is_swapped, gate, stripe, at) by {
        unfold carried_after(plan.start, plan.steps, plan.steps.size, stripe, at) 2
      }
    }
  }
}

proof fn unreached_cells_are_blank(table: Striped) {
  require table.is_covered()

  claim every stripe in 0..table.stripes.size {
    every row in 0..table.turns.size {
      reaches_to(table.reaches[row], stripe) or table.stripes[stripe][row] == blank
    }
  }
}

spec fn Plan.width(self) -> Int { model.width_for(@start.size / 2) }

spec fn Plan.suits(self, stripe: Int) -> Bool {
  is_sound_plan(self, @width())
    and 0 <= stripe < @width()
    and @reaches.size % 64 == 0
    and @steps.size <= @reaches.size
}

spec fn can_follow(cells: [Cell], stripe: Int, plan: Plan) -> Bool {
  plan.suits(stripe)
    and cells.size == plan.start.size
    and every row in 0..cells.size { cells[row] == plan.start[row].cell(stripe) }
}

spec fn is_followed(cells: [Cell], flips: [u8], stripe: Int, plan: Plan, count: Int) -> Bool {
  cells.size == plan.start.size
    and flips.size == cells.size
    and are_followed(cells, flips, stripe, plan, count)
}

spec fn are_followed(cells: [Cell], flips: [u8], stripe: Int, plan: Plan, count: Int) -> Bool {
  opaque

  flips.size == cells.size and every row in 0..cells.size {
    cells[row] == cell_after(plan.start, plan.steps, count, row, stripe)
      and flips[row] == Int(flips_in(plan.start, plan.steps, count, row, stripe))
  }
}

spec fn has_carried_steps(
  after: Phases,
  before: Phases,
  plan: Plan,
  stripe: Int,
  count: Int,
) -> Bool {
  opaque

  every at in 0..cell_width {
    after.value(at)
      == (before.value(at) + carried_after(plan.start, plan.steps, count, stripe, at)) % 4
  }
}

proof fn has_all_of_reach(reach: Reach, stripe: Size) {
  claim ((reach & reach_of(stripe)) == reach_of(stripe)) == reaches_to(reach, stripe) by bits
}

proof fn idle_steps_change_nothing(
  cells: [Cell],
  flips: [u8],
  known: Phases,
  start: Phases,
  stripe: Int,
  plan: Plan,
  done: Int,
  next: Int,
) {
  require plan.suits(stripe),
    0 <= done <= next <= plan.steps.size,
    is_followed(cells, flips, stripe, plan, done)
  require every at in done..next { not reaches_to(plan.reaches[at], stripe) }
  decreases next - done

  claim is_followed(cells, flips, stripe, plan, next)
  claim if has_carried_steps(known, start, plan, stripe, done) {
    has_carried_steps(known, start, plan, stripe, next)
  }

  if next > done {
    idle_steps_change_nothing(cells, flips, known, start, stripe, plan, done, next - 1)
    prove plan.steps[next - 1].fits(cells.size)
      and is_idle(plan.start, plan.steps, next - 1, plan.steps[next - 1].factor, stripe)
    prove every row in 0..cells.size {
      cells[row] == cell_after(plan.start, plan.steps, next, row, stripe)
        and flips[row] == Int(flips_in(plan.start, plan.steps, next, row, stripe))
    } by {
      step_in_stripe(plan.start, plan.steps, next - 1, row, stripe, plan.width())
      cell.blank_adds_nothing(cells[row])
    }
  }
}

spec fn is_stepped(
  cells: [Cell],
  flips: [u8],
  old_cells: [Cell],
  old_flips: [u8],
  step: Step,
) -> Bool {
  opaque

  if not (step.fits(old_cells.size) and old_flips.size == old_cells.size) { return false }
  if step.action is :hadamard { return cells == old_cells and flips == old_flips }
  (left, right) = (old_cells[step.row], old_cells[step.factor])
  cells == old_cells.with_item_at(step.row, left.plus(right))
    and flips == old_flips.with_item_at(
      step.row,
      old_flips[step.row] ^ (old_flips[step.factor] ^ u8(Int(left.flips(right)))),
    )
}

proof fn step_is_followed(
  cells: [Cell],
  flips: [u8],
  old_cells: [Cell],
  old_flips: [u8],
  stripe: Int,
  plan: Plan,
  at: Int,
) {
  require plan.suits(stripe),
    0 <= at < plan.steps.size,
    is_followed(old_cells, old_flips, stripe, plan, at)
  require is_stepped(cells, flips, old_cells, old_flips, plan.steps[at])

  claim is_followed(cells, flips, stripe, plan, at + 1)

  factor = plan.steps[at].factor
  prove old_cells[factor] == cell_after(plan.start, plan.steps, at, factor, stripe)
    and old_flips[factor] == Int(flips_in(plan.start, plan.steps, at, factor, stripe))
  prove every row in 0..cells.size {
    cells[row] == cell_after(plan.start, plan.steps, at + 1, row, stripe)
      and flips[row] == Int(flips_in(plan.start, plan.steps, at + 1, row, stripe))
  } by {
    step_in_stripe(plan.start, plan.steps, at, row, stripe, plan.width())
    prove old_cells[row] == cell_after(plan.start, plan.steps, at, row, stripe)
      and old_flips[row] == Int(flips_in(plan.start, plan.steps, at, row, stripe))

    // The new flip is the sum of these three.
    cases old_flips[row] == 0, old_flips[factor] == 0, old_cells[row].flips(old_cells[factor])
  }
}

proof fn step_is_carried(
  known: Phases,
  before: Phases,
  start: Phases,
  cells: [Cell],
  flips: [u8],
  stripe: Int,
  plan: Plan,
  at: Int,
) {
  require 0 <= at < plan.steps.size,
    is_followed(cells, flips, stripe, plan, at),
    plan.steps[at].fits(cells.size)
  require has_carried_steps(before, start, plan, stripe, at)
  require has_carried(
    known,
    before,
    plan.steps[at].action,
    cells[plan.steps[at].row],
    cells[plan.steps[at].factor],
  )

  claim has_carried_steps(known, start, plan, stripe, at + 1)
}

spec fn are_followed_up_to(
  end: Int,
  stripes: [Stripe],
  before: [Stripe],
  flips: [List<u8>],
  plan: Plan,
) -> Bool {
  stripes.size == before.size and flips.size == before.size and every stripe in 0..stripes.size {
    if stripe < end {
      is_followed(stripes[stripe], flips[stripe], stripe, plan, plan.steps.size)
    } else {
      stripes[stripe] == before[stripe]
    }
  }
}

spec fn has_flips_up_to(end: Int, turns: [Turns], before: [Turns], plan: Plan) -> Bool {
  turns.size == before.size and every row in 0..turns.size {
    turns[row]
      == (before[row] + 2 * Int(flips_after(plan.start, plan.steps, plan.steps.size, row, end))) % 4
  }
}

proof fn stripe_flips_are_added(
  turns: [Turns],
  before: [Turns],
  start: [Turns],
  flips: [u8],
  plan: Plan,
  stripe: Int,
) {
  require has_flips_up_to(stripe, before, start, plan),
    turns.size == before.size,
    flips.size == turns.size
  require every row in 0..turns.size {
    flips[row] == Int(flips_in(plan.start, plan.steps, plan.steps.size, row, stripe))
  }

  require every row in 0..turns.size { turns[row] == (before[row] + 2 * flips[row]) % 4 }

  claim has_flips_up_to(stripe + 1, turns, start, plan)
}

proof fn plan_is_carried_out(table: Striped, before: Striped, plan: Plan, flips: [List<u8>]) {
  require before.is_planning(plan),
    table.reaches == before.reaches,
    table.is_swapped == before.is_swapped
  require are_followed_up_to(table.stripes.size, table.stripes, before.stripes, flips, plan)
  require has_flips_up_to(table.stripes.size, table.turns, before.turns, plan)
  require if before.known_phases is some(start) {
    table.known_phases is some(known) and every stripe in 0..known.size {
      has_carried_steps(known[stripe], start[stripe], plan, stripe, plan.steps.size)
    }
  } else {
    table.known_phases is none
  }

  claim table.is_ready() and table.ordered() == table.planned(plan)

  width = table.stripes.size
  prove are_covered(plan.rows(), table.reaches, width)
  prove every row in 0..table.turns.size { table.stored()[row] == plan.rows()[row] } by {
    prove every stripe in 0..width {
      table.stored()[row].cells[stripe] == plan.rows()[row].cells[stripe]
    }
  }
}

proof fn plan_can_be_followed(table: Striped, plan: Plan) {
  require table.is_planning(plan), plan.reaches.size == plan.steps.size.round_up(64)

  claim every stripe in 0..table.stripes.size { can_follow(table.stripes[stripe], stripe, plan) }
  claim table.known_phases is not none or has_only_products(plan.steps)
}

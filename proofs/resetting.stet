// What a reset's X does, and why it needn't wait for the pending collapses.

part of model

pub spec fn Pending.with_negated(self, row: Int) -> Pending {
  Pending { ..self, rows: negated(@rows, row) }
}

proof fn negation_keeps_span(before: Pending, row: Int, product: Pauli, count: Int) {
  spec after = before.with_negated(row)

  claim after.parts(product) == before.parts(product)
  claim after.spans(product, count) == before.spans(product, count)
}

proof fn negation_is_sound(before: Pending, row: Int) {
  require before.is_sound(), 0 <= row < before.rows.size

  spec after = before.with_negated(row)

  claim after.is_sound()

  pending_shape(before)
  negation_keeps_tableau(before.rows, row)
  prove every at in 0..before.count() { after.is_sound_at(at) } by {
    negation_keeps_span(before, row, before.factors[at], at + 1)
  }
}

pub proof fn settling_respects_negation(before: Pending, row: Int) {
  require before.is_sound(), 0 <= row < before.rows.size

  spec after = before.with_negated(row)

  claim after.is_sound() and after.model() == negated(before.model(), row)

  negation_is_sound(before, row)
  prove after.pivot_zs() == before.pivot_zs()
  prove every at in 0..before.rows.size {
    after.model()[at] == negated(before.model(), row)[at]
  } by {
    stored = before.rows[at]
    clearing_clears(before, stored)
    negation_keeps_span(before, row, before.clearing(stored), before.count())
    clearing_is_unique(after, stored, before.clearing(stored))
    prove after.settled(stored) == before.settled(stored)
    settling_respects_turns(after, stored, 2)
  }
}

pub proof fn x_finishes_reset(collapsed: [Pauli], before: [Pauli], qubit: Int) {
  require is_tableau(collapsed), keeps_certainties(collapsed, before, qubit)
  require outcome_of(collapsed, qubit) == 1

  spec after_x = negated(collapsed, 2 * qubit + 1)

  claim is_reset(after_x, before, qubit, 1)
}

pub proof fn other_outcome_is_kept(
  after: [Pauli],
  before: [Pauli],
  reset: Int,
  outcome: Bit,
  qubit: Int,
) {
  require is_tableau(after), is_tableau(before), after.size == before.size, after.size <= 1 << 48
  require is_reset(after, before, reset, outcome), 0 <= qubit < after.size / 2

  claim if qubit != reset and outcome_of(before, qubit) is not none {
    outcome_of(after, qubit) == outcome_of(before, qubit)
  }

  collapsed = if outcome == 1 { negated(after, 2 * reset + 1) } else { after }
  negation_keeps_tableau(after, 2 * reset + 1)
  certain_outcome_is_kept(collapsed, before, reset, qubit)
}

// Why gathering an operator onto one qubit, measuring that and undoing the gates measures just the
// operator.

part of model

pub spec fn is_gathered(now: [Pauli], start: [Pauli], terms: [Term], count: Int) -> Bool {
  opaque

  0 <= count <= terms.size
    and now.size == start.size
    and terms_fit(terms, start.size / 2)
    and (count == 0 or now[2 * terms[0].qubit + 1] == terms_image(start, terms, count))
    and every at in count..terms.size {
      now[2 * terms[at].qubit] == start[2 * terms[at].qubit]
        and now[2 * terms[at].qubit + 1] == start[2 * terms[at].qubit + 1]
    }
}

pub spec fn after_all(rows: [Pauli], circuit: [Gate]) -> [Pauli] {
  after_gates(rows, circuit, circuit.size)
}

pub proof fn gate_is_added(rows: [Pauli], circuit: [Gate], gate: Gate) {
  claim after_all(rows, circuit + [gate]) == after_gate(after_all(rows, circuit), gate)
}

pub spec fn after_gate_if(rows: [Pauli], gate: Gate, is_applied: Bool) -> [Pauli] {
  if is_applied { after_gate(rows, gate) } else { rows }
}

pub spec fn turned_to_z(rows: [Pauli], term: Term) -> [Pauli] {
  after_gate_if(
    after_gate_if(rows, :inverse_phase(term.qubit), term.letter is :y),
    :hadamard(term.qubit),
    term.letter.has_x,
  )
}

proof fn term_becomes_z(rows: [Pauli], term: Term) {
  require term.fits(rows.size / 2)

  spec after = turned_to_z(rows, term)

  claim after[2 * term.qubit + 1] == term_image(rows, term)
  claim every row in 0..rows.size { row / 2 == term.qubit or after[row] == rows[row] }
}

pub proof fn term_is_gathered(now: [Pauli], start: [Pauli], terms: [Term], count: Int) {
  require is_tableau(start),
    is_gathered(now, start, terms, count),
    are_distinct(terms),
    0 <= count < terms.size

  spec (term, target) = (terms[count], terms[0].qubit)
  spec turned = turned_to_z(now, term)
  spec after = after_gate_if(turned, :cnot(term.qubit, target), count > 0)

  claim is_gathered(after, start, terms, count + 1)

  term_becomes_z(now, term)
  prove turned[2 * term.qubit + 1] == term_image(start, term)
  if count > 0 {
    cnot_rows(turned, term.qubit, target)
  } else {
    identity_is_neutral(term_image(start, term), width_for(start.size / 2))
  }

  prove after[2 * target + 1] == terms_image(start, terms, count + 1)
}

// Two tableaus: the gathered one, before and after its qubit's collapse.
spec data Change { before: List<Pauli>, after: List<Pauli> }

spec fn Change.is_sound(self) -> Bool {
  is_tableau(@before) and is_tableau(@after) and @before.size == @after.size
}

// The observable that has this image, apart from its phase.
spec fn source_of(row: Pauli, rows: [Pauli]) -> [Bool] {
  opaque

  claim result.size == rows.size

  range_list(0, rows.size)
    .map(at => rows.get(partner_of(at)) is some(other) and anticommute(row, other))
}

// Whether they're the images of the same observable, with the same power of i.
spec fn Change.takes(self, was: Pauli, now: Pauli) -> Bool {
  opaque

  picks = source_of(was, @before)
  turns = was.phase - image(@before, picks).phase
  was == image(@before, picks).turned(turns) and now == image(@after, picks).turned(turns)
}

proof fn change_takes_images(change: Change, picks: [Bool], turns: Int) {
  require change.is_sound()

  spec (rows, was) = (change.before, image(change.before, picks).turned(turns))

  claim change.takes(was, image(change.after, picks).turned(turns))

  (found, width) = (source_of(was, rows), width_for(rows.size / 2))
  prove every at in 0..rows.size { is_picked(found, at) == is_picked(picks, at) } by {
    image_anticommutes(rows, picks, partner_of(at))
  }
}

proof fn change_takes_products(
  change: Change,
  a: Pauli,
  new_a: Pauli,
  b: Pauli,
  new_b: Pauli,
  turns: Int,
) {
  require change.is_sound(), change.takes(a, new_a), change.takes(b, new_b)

  claim change.takes(a.times(b).turned(turns), new_a.times(new_b).turned(turns))

  rows = change.before
  (a_picks, b_picks) = (source_of(a, rows), source_of(b, rows))
  (a_turns, b_turns) = (a.phase - image(rows, a_picks).phase, b.phase - image(rows, b_picks).phase)
  turned_images_multiply(rows, a_picks, a_turns, b_picks, b_turns, turns)
  turned_images_multiply(change.after, a_picks, a_turns, b_picks, b_turns, turns)
  total = merging_turns(a_picks, b_picks, rows.size) + a_turns + b_turns + turns
  change_takes_images(change, merged(a_picks, b_picks, rows.size, rows.size), total)
}

proof fn turns_add(row: Pauli, first: Int, second: Int) {
  claim row.turned(first).turned(second) == row.turned(first + second)
}

proof fn turned_images_multiply(
  rows: [Pauli],
  a: [Bool],
  a_turns: Int,
  b: [Bool],
  b_turns: Int,
  turns: Int,
) {
  require is_tableau(rows)

  spec (left, right) = (image(rows, a), image(rows, b))
  spec (product, own) =
    (image(rows, merged(a, b, rows.size, rows.size)), merging_turns(a, b, rows.size))

  claim left.turned(a_turns).times(right.turned(b_turns)).turned(turns)
    == product.turned(own + a_turns + b_turns + turns)

  images_multiply(rows, a, b, rows.size)
}

spec fn Change.takes_rows(self, was: [Pauli], now: [Pauli]) -> Bool {
  was.size == @before.size
    and now.size == was.size
    and every row in 0..was.size { @takes(was[row], now[row]) }
}

proof fn change_takes_own_rows(change: Change) {
  require change.is_sound()

  spec (before, after) = (change.before, change.after)

  claim change.takes_rows(before, after)

  prove every row in 0..before.size { change.takes(before[row], after[row]) } by {
    row_is_image(after, row)
    change_takes_images(change, only(row, before.size), 0)
  }
}

proof fn change_survives_product(
  change: Change,
  was: [Pauli],
  now: [Pauli],
  row: Int,
  factor: Int,
  turns: Int,
) {
  require change.is_sound(), change.takes_rows(was, now)

  claim change.takes_rows(multiplied(was, row, factor, turns), multiplied(now, row, factor, turns))

  if 0 <= row < was.size and 0 <= factor < was.size {
    change_takes_products(change, was[row], now[row], was[factor], now[factor], turns)
  }
}

proof fn change_survives_gate(change: Change, was: [Pauli], now: [Pauli], gate: Gate) {
  require change.is_sound(), change.takes_rows(was, now)

  claim change.takes_rows(after_gate(was, gate), after_gate(now, gate))

  if gate is :phase(qubit) {
    change_survives_product(change, was, now, 2 * qubit, 2 * qubit + 1, 3)
  }

  if gate is :inverse_phase(qubit) {
    change_survives_product(change, was, now, 2 * qubit, 2 * qubit + 1, 1)
  }

  if gate is :cnot(control, target) {
    (xc, xt) = (2 * control, 2 * target)
    change_survives_product(change, was, now, xc, xt, 0)
    change_survives_product(
      change,
      multiplied(was, xc, xt, 0),
      multiplied(now, xc, xt, 0),
      xt + 1,
      xc + 1,
      0,
    )
  }
}

proof fn change_survives_undo(change: Change, circuit: [Gate], count: Int) {
  require change.is_sound(), 0 <= count <= circuit.size
  decreases count

  claim change.takes_rows(
    after_inverses(change.before, circuit, count),
    after_inverses(change.after, circuit, count),
  )

  if count == 0 {
    change_takes_own_rows(change)
  } else {
    was = after_inverses(change.before, circuit, count - 1)
    now = after_inverses(change.after, circuit, count - 1)
    change_survives_undo(change, circuit, count - 1)
    change_survives_gate(change, was, now, circuit[circuit.size - count].inverse())
  }
}

proof fn change_takes_terms(change: Change, was: [Pauli], now: [Pauli], terms: [Term], count: Int) {
  require change.is_sound(),
    change.takes_rows(was, now),
    terms_fit(terms, was.size / 2),
    0 <= count <= terms.size
  decreases count

  claim change.takes(terms_image(was, terms, count), terms_image(now, terms, count))

  if count == 0 {
    none_picked(change.before, [], 0, 0, was.size, width_for(was.size / 2))
    none_picked(change.after, [], 0, 0, was.size, width_for(was.size / 2))
    change_takes_images(change, [], 0)
  } else {
    last = terms[count - 1]
    (x, z) = (2 * last.qubit, 2 * last.qubit + 1)
    prove change.takes(term_image(was, last), term_image(now, last)) by {
      change_takes_products(change, was[x], now[x], was[z], now[z], 1)
    }

    change_takes_terms(change, was, now, terms, count - 1)
    (earlier, new_earlier) =
      (terms_image(was, terms, count - 1), terms_image(now, terms, count - 1))
    change_takes_products(
      change,
      earlier,
      new_earlier,
      term_image(was, last),
      term_image(now, last),
      0,
    )
  }
}

proof fn clashing_images_anticommute(rows: [Pauli], terms: [Term], count: Int, others: [Term]) {
  require is_tableau(rows),
    terms_fit(terms, rows.size / 2),
    terms_fit(others, rows.size / 2),
    0 <= count <= terms.size
  decreases count

  spec other = terms_image(rows, others, others.size)

  claim anticommute(terms_image(rows, terms, count), other) == clash_oddly(terms, count, others)

  if count == 0 {
    identity_is_neutral(other, width_for(rows.size / 2))
  } else {
    last = terms[count - 1]
    clashing_images_anticommute(rows, terms, count - 1, others)
    image_anticommutes_with_term(rows, others, others.size, last)
    product_anticommutes(terms_image(rows, terms, count - 1), term_image(rows, last), other)
  }
}

proof fn change_keeps_certainty(change: Change, qubit: Int, was: Pauli, now: Pauli) {
  require change.is_sound(), change.before.size <= 1 << 48, 0 <= qubit < change.before.size / 2
  require keeps_certainties(change.after, change.before, qubit), change.takes(was, now)

  claim anticommute(was, change.before[2 * qubit + 1]) or is_kept(now, was)
}

pub proof fn undoing_spreads_collapse(
  start: [Pauli],
  collapsed: [Pauli],
  circuit: [Gate],
  terms: [Term],
) {
  spec gathered = after_all(start, circuit)
  spec end = after_inverses(collapsed, circuit, circuit.size)

  require is_tableau(start),
    is_tableau(collapsed),
    collapsed.size == start.size,
    start.size <= 1 << 48
  require terms.size > 0,
    terms_fit(terms, start.size / 2),
    is_gathered(gathered, start, terms, terms.size)
  require keeps_certainties(collapsed, gathered, terms[0].qubit)

  claim terms_image(end, terms, terms.size) == collapsed[2 * terms[0].qubit + 1]
  claim keeps_commuting(end, start, terms)

  (change, qubit) = (Change { before: gathered, after: collapsed }, terms[0].qubit)
  gates_keep_tableau(start, circuit, circuit.size)
  inverses_retrace(start, circuit, circuit.size)
  change_survives_undo(change, circuit, circuit.size)
  change_takes_own_rows(change)
  change_takes_terms(change, start, end, terms, terms.size)
  prove gathered[2 * qubit + 1] == terms_image(start, terms, terms.size)
  prove change.takes(gathered[2 * qubit + 1], collapsed[2 * qubit + 1])
  prove every other: List<Term> {
    if terms_fit(other, start.size / 2) and not clash_oddly(other, other.size, terms) {
      is_kept(terms_image(end, other, other.size), terms_image(start, other, other.size))
    }
  } by {
    // The gates turn it into an observable with no X on the qubit, which the collapse keeps.
    change_takes_terms(change, start, end, other, other.size)
    clashing_images_anticommute(start, other, other.size, terms)
    change_keeps_certainty(
      change,
      qubit,
      terms_image(start, other, other.size),
      terms_image(end, other, other.size),
    )
  }
}

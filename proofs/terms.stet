// The image of a product of terms, and what pending collapses do to it.

part of model

pub proof fn term_image_fits(rows: [Pauli], term: Term) {
  require is_tableau(rows), term.fits(rows.size / 2)

  claim term_image(rows, term).fits(rows.size / 2)

  (x, z) = (rows[2 * term.qubit], rows[2 * term.qubit + 1])
  product_fits(x, z, rows.size / 2)
}

pub proof fn terms_image_fits(rows: [Pauli], terms: [Term], count: Int) {
  require is_tableau(rows), terms_fit(terms, rows.size / 2), 0 <= count <= terms.size
  decreases count

  claim terms_image(rows, terms, count).fits(rows.size / 2)

  if count > 0 {
    terms_image_fits(rows, terms, count - 1)
    term_image_fits(rows, terms[count - 1])
    product_fits(
      terms_image(rows, terms, count - 1),
      term_image(rows, terms[count - 1]),
      rows.size / 2,
    )
  }
}

// The tables multiply by a term a row at a time.
pub proof fn term_joins_image(rows: [Pauli], terms: [Term], count: Int) {
  require is_tableau(rows), 0 <= count < terms.size, terms[count].fits(rows.size / 2)

  spec (letter, qubit) = (terms[count].letter, terms[count].qubit)
  spec before = terms_image(rows, terms, count)

  claim terms_image(rows, terms, count + 1)
    == times_if(times_if(before, rows[2 * qubit], letter.has_x), rows[2 * qubit + 1], letter.has_z)
      .turned(letter.turns)

  (x, z) = (rows[2 * qubit], rows[2 * qubit + 1])
  turn_moves_out(before, x.times(z), 1)
  products_regroup(before, x, z)
}

proof fn term_anticommutes_with_row(rows: [Pauli], term: Term, row: Int) {
  require is_tableau(rows), term.fits(rows.size / 2), 0 <= row < rows.size

  claim anticommute(term_image(rows, term), rows[row])
    == ((row == 2 * term.qubit and term.letter is not :x)
      or (row == 2 * term.qubit + 1 and term.letter is not :z))

  product_anticommutes(rows[2 * term.qubit], rows[2 * term.qubit + 1], rows[row])
}

proof fn clashing_terms_anticommute(rows: [Pauli], a: Term, b: Term) {
  require is_tableau(rows), a.fits(rows.size / 2), b.fits(rows.size / 2)

  claim anticommute(term_image(rows, a), term_image(rows, b)) == a.clashes_with(b)

  term_anticommutes_with_row(rows, a, 2 * b.qubit)
  product_anticommutes(rows[2 * b.qubit], rows[2 * b.qubit + 1], term_image(rows, a))
}

proof fn image_anticommutes_with_term(rows: [Pauli], terms: [Term], count: Int, term: Term) {
  require is_tableau(rows),
    terms_fit(terms, rows.size / 2),
    term.fits(rows.size / 2),
    0 <= count <= terms.size
  decreases count

  claim anticommute(terms_image(rows, terms, count), term_image(rows, term))
    == term.clashes_oddly(terms, count)

  if count == 0 {
    identity_is_neutral(term_image(rows, term), width_for(rows.size / 2))
  } else {
    last = terms[count - 1]
    image_anticommutes_with_term(rows, terms, count - 1, term)
    term_image_fits(rows, last)
    clashing_terms_anticommute(rows, last, term)
    product_anticommutes(
      terms_image(rows, terms, count - 1),
      term_image(rows, last),
      term_image(rows, term),
    )
  }
}

proof fn distinct_terms_clash_once(terms: [Term], count: Int, term: Term) {
  require are_distinct(terms), 0 <= count <= terms.size
  decreases count

  claim term.clashes_oddly(terms, count) == any at in 0..count { term.clashes_with(terms[at]) }

  if count > 0 { distinct_terms_clash_once(terms, count - 1, term) }
}

pub spec fn has_x_on(terms: [Term], qubit: Int) -> Bool {
  any at in 0..terms.size { terms[at].qubit == qubit and terms[at].letter is not :z }
}

pub proof fn xs_disturb_measured(pending: Pending, terms: [Term], at: Int) {
  require pending.is_sound(),
    pending.has_sizes(),
    0 <= at < pending.count(),
    pending.rows.size <= 1 << 48
  require terms_fit(terms, pending.rows.size / 2), are_distinct(terms)

  spec row = terms_image(pending.rows, terms, terms.size)

  claim anticommute(row, pending.measured[at]) == has_x_on(terms, pending.qubits[at])
  claim if anticommute(row, pending.measured[at]) { not pending.settled(row).has_no_xs() }

  collapse_facts(pending, at, at)
  z = Term { letter: :z, qubit: pending.qubits[at] }
  image_anticommutes_with_term(pending.rows, terms, terms.size, z)
  distinct_terms_clash_once(terms, terms.size, z)
  clearing_clears(pending, row)
  settled_keeps_xs(pending, row)
  if anticommute(row, pending.measured[at]) {
    x_is_inside(row.times(pending.clearing(row)), pending.pivots[at])
  }
}

proof fn settling_respects_turns(pending: Pending, row: Pauli, turns: Int) {
  require pending.is_sound(), row.has_width(pending.width())

  claim pending.settled(row.turned(turns)) == pending.settled(row).turned(turns)

  product = pending.clearing(row)
  clearing_clears(pending, row)

  turn_moves_out(row, product, turns)
}

pub proof fn settling_keeps_terms_image(pending: Pending, terms: [Term], count: Int) {
  require pending.is_sound(), terms_fit(terms, pending.rows.size / 2), 0 <= count <= terms.size
  decreases count

  claim terms_image(pending.model(), terms, count)
    == pending.settled(terms_image(pending.rows, terms, count))

  if count == 0 {
    identity_stays(pending)
  } else {
    (rows, last) = (pending.rows, terms[count - 1])
    (x, z) = (rows[2 * last.qubit], rows[2 * last.qubit + 1])
    prove term_image(pending.model(), last) == pending.settled(term_image(rows, last)) by {
      settling_respects_products(pending, x, z)
      settling_respects_turns(pending, x.times(z), 1)
    }

    settling_keeps_terms_image(pending, terms, count - 1)
    settling_respects_products(pending, terms_image(rows, terms, count - 1), term_image(rows, last))
  }
}

// Reading a stabilizer back.

proof fn later_term_is_ignored(rows: [Pauli], terms: [Term], term: Term, count: Int) {
  require 0 <= count <= terms.size
  decreases count

  claim terms_image(rows, terms + [term], count) == terms_image(rows, terms, count)

  if count > 0 { later_term_is_ignored(rows, terms, term, count - 1) }
}

proof fn letters_make_image(rows: [Pauli], line: [u8], count: Int) {
  require is_tableau(rows), line.size == 1 + rows.size / 2, 0 <= count < line.size <= 1 << 48
  decreases count

  spec (terms, observable) = (operators.terms_in(line, 1, 1 + count), observable_in(line))
  spec width = width_for(rows.size / 2)

  claim terms_fit(terms, count)
  claim terms_image(rows, terms, terms.size)
    == chosen(rows, observable, 0, 2 * count, width).turned(y_count(observable, count))

  if count > 0 {
    (qubit, earlier) = (count - 1, operators.terms_in(line, 1, count))
    (x, z) = (rows[2 * qubit], rows[2 * qubit + 1])
    (has_x, has_z) = (has_part(line[count], true), has_part(line[count], false))
    (before, turns) = (chosen(rows, observable, 0, 2 * qubit, width), y_count(observable, qubit))
    letters_make_image(rows, line, qubit)
    prove is_picked(observable, 2 * qubit) == has_x
      and is_picked(observable, 2 * qubit + 1) == has_z
    prove chosen(rows, observable, 0, 2 * qubit + 1, width) == times_if(before, x, has_x)
    if has_x or has_z {
      term = Term { letter: if not has_z { :x } else if has_x { :y } else { :z }, qubit }
      later_term_is_ignored(rows, earlier, term, earlier.size)
      term_joins_image(rows, terms, earlier.size)
      turn_moves_out(before, x, turns)
      turn_moves_out(times_if(before, x, has_x), z, turns)
      turns_add(chosen(rows, observable, 0, 2 * count, width), turns, term.letter.turns)
    }
  }
}

pub proof fn stabilizer_reads_as_zero(rows: [Pauli], line: [u8], column: Int) {
  require is_tableau(rows), spells_stabilizer(line, rows, column), line.size <= 1 << 48

  spec terms = operators.terms_in(line, 1, line.size)

  claim operators.is_sign_and_letters(line) and line.size == 1 + rows.size / 2
  claim terms_fit(terms, rows.size / 2)
  claim terms_image(rows, terms, terms.size).negated_if(line[0] == '-').outcome() == 0

  (observable, qubit_count) = (observable_in(line), rows.size / 2)
  letters_make_image(rows, line, qubit_count)
}

pub proof fn lone_term_is_image(rows: [Pauli], term: Term) {
  require is_tableau(rows), term.fits(rows.size / 2)

  claim terms_image(rows, [term], 1) == term_image(rows, term)

  identity_is_neutral(term_image(rows, term), width_for(rows.size / 2))
}

// What applying an operator does to the others.

part of model

pub proof fn negation_keeps_tableau(rows: [Pauli], row: Int) {
  require is_tableau(rows), 0 <= row < rows.size

  spec after = negated(rows, row)

  claim is_tableau(after)
}

pub proof fn negation_carries(rows: [Pauli], row: Int, column: Int) {
  require is_tableau(rows), 0 <= row < rows.size

  spec after = negated(rows, row)

  claim stabilizer_phase(after, column)
    == (stabilizer_phase(rows, column) + if rows[partner_of(row)].has_x(column) { 2 } else { 0 })
      % 4

  stabilizer_picks(rows, column)
  prove stabilizer(after, column) == stabilizer(rows, column)
  sign_moves_out(rows, row, stabilizer(rows, column), rows.size, width_for(rows.size / 2))
}

proof fn term_negates_clashing(rows: [Pauli], applied: Term, term: Term) {
  require have_width(rows, width_for(rows.size / 2)),
    applied.fits(rows.size / 2),
    term.fits(rows.size / 2)

  spec after = after_term(rows, applied)

  claim have_width(after, width_for(rows.size / 2))
  claim term_image(after, term) == term_image(rows, term).negated_if(term.clashes_with(applied))

  (x, z) = (rows[2 * term.qubit], rows[2 * term.qubit + 1])
  turn_moves_out(x, z, 2)
  turn_moves_out(x.turned(2), z, 2)
}

proof fn terms_negate_clashing(rows: [Pauli], applied: [Term], count: Int, term: Term) {
  require have_width(rows, width_for(rows.size / 2)),
    terms_fit(applied, rows.size / 2),
    term.fits(rows.size / 2),
    0 <= count <= applied.size
  decreases count

  spec after = after_terms(rows, applied, count)

  claim have_width(after, width_for(rows.size / 2))
  claim term_image(after, term)
    == term_image(rows, term).negated_if(term.clashes_oddly(applied, count))

  if count > 0 {
    terms_negate_clashing(rows, applied, count - 1, term)
    term_negates_clashing(after_terms(rows, applied, count - 1), applied[count - 1], term)
  }
}

pub proof fn terms_negate_anticommuting(rows: [Pauli], applied: [Term], terms: [Term], count: Int) {
  require is_tableau(rows),
    terms_fit(applied, rows.size / 2),
    terms_fit(terms, rows.size / 2),
    0 <= count <= terms.size
  decreases count

  spec after = after_terms(rows, applied, applied.size)

  claim terms_image(after, terms, count)
    == terms_image(rows, terms, count).negated_if(clash_oddly(terms, count, applied))

  if count > 0 {
    (earlier, last) = (terms_image(rows, terms, count - 1), term_image(rows, terms[count - 1]))
    terms_negate_anticommuting(rows, applied, terms, count - 1)
    terms_negate_clashing(rows, applied, applied.size, terms[count - 1])
    turn_moves_out(earlier, last, 2)
    turn_moves_out(earlier.turned(2), last, 2)
  }
}

pub proof fn second_application_cancels(rows: [Pauli], terms: [Term]) {
  require is_tableau(rows), rows.size <= 1 << 48, terms_fit(terms, rows.size / 2)

  spec once = after_terms(rows, terms, terms.size)
  spec twice = after_terms(once, terms, terms.size)

  claim twice == rows

  prove every row in 0..rows.size { twice[row] == rows[row] } by {
    term = Term { letter: if row % 2 == 0 { :x } else { :z }, qubit: row / 2 }
    terms_negate_clashing(rows, terms, terms.size, term)
    terms_negate_clashing(once, terms, terms.size, term)
  }
}

// Why a state's stabilizers are certain, and why they're enough to compare it with another.
//
// Both rest on counting: a tableau has as many independent rows as an operator has bits, so only
// the identity's bits commute with them all.

part of model

// A qubit's X bit comes before its Z bit.
spec fn Pauli.has_part(self, at: Int) -> Bool {
  if at % 2 == 0 { @has_x(at / 2) } else { @has_z(at / 2) }
}

spec fn Pauli.ends_at(self, end: Int) -> Bool {
  opaque

  every at in end..2 * cell_width * @cells.size { not @has_part(at) }
}

proof fn empty_row_is_blank(row: Pauli) {
  require row.ends_at(0)

  claim row.cells == identity(row.cells.size).cells

  prove every stripe in 0..row.cells.size { row.cells[stripe] == blank } by {
    prove every at in 0..cell_width {
      has(row.cells[stripe].x, at) == has(no_bits, at)
        and has(row.cells[stripe].z, at) == has(no_bits, at)
    } by {
      prove not row.has_part(2 * (cell_width * stripe + at))
        and not row.has_part(2 * (cell_width * stripe + at) + 1)
    }

    cell.bits_are_equal(row.cells[stripe].x, no_bits)
    cell.bits_are_equal(row.cells[stripe].z, no_bits)
  }
}

// Each row anticommutes with just its own dual, so none is a product of the others.
spec fn are_independent(rows: [Pauli], duals: [Pauli], width: Int) -> Bool {
  rows.size == duals.size
    and have_width(rows, width)
    and have_width(duals, width)
    and every i in 0..rows.size {
      every j in 0..rows.size { anticommute(rows[i], duals[j]) == (i == j) }
    }
}

spec fn without_part(row: Pauli, pivot: Pauli, at: Int) -> Pauli {
  if row.has_part(at) { row.times(pivot) } else { row }
}

proof fn part_is_removed(row: Pauli, pivot: Pauli, dual: Pauli, at: Int, width: Int) {
  require row.has_width(width),
    pivot.has_width(width),
    row.ends_at(at + 1),
    pivot.ends_at(at + 1),
    pivot.has_part(at),
    not anticommute(pivot, dual)

  spec after = without_part(row, pivot, at)

  claim after.has_width(width)
    and after.ends_at(at)
    and anticommute(after, dual) == anticommute(row, dual)

  product_anticommutes(row, pivot, dual)
  prove every other in at..2 * cell_width * width { not after.has_part(other) } by {
    product_has_x(row, pivot, other / 2)
  }
}

// Gaussian elimination uses up a bit for each row.
proof fn independent_rows_are_few(rows: [Pauli], duals: [Pauli], end: Int, width: Int) {
  require end >= 0,
    are_independent(rows, duals, width),
    every at in 0..rows.size { rows[at].ends_at(end) }
  decreases end

  claim rows.size <= end

  if end == 0 {
    if rows.size > 0 {
      empty_row_is_blank(rows[0])
      identity_is_neutral(duals[0], width)
    }
  } else if rows.find_where(row => row.has_part(end - 1)) is some(pivot) {
    last = rows.size - 1
    rest = range_list(0, last)
      .map(at => without_part(rows[if at == pivot { last } else { at }], rows[pivot], end - 1))
    rest_duals = range_list(0, last).map(at => duals[if at == pivot { last } else { at }])
    prove every i in 0..last {
      every j in 0..last {
        rest[i].has_width(width)
          and rest[i].ends_at(end - 1)
          and anticommute(rest[i], rest_duals[j]) == (i == j)
      }
    } by {
      (row, dual) = (if i == pivot { last } else { i }, if j == pivot { last } else { j })
      part_is_removed(rows[row], rows[pivot], duals[dual], end - 1, width)
    }

    independent_rows_are_few(rest, rest_duals, end - 1, width)
  } else {
    independent_rows_are_few(rows, duals, end - 1, width)
  }
}

spec fn commutes_with_all(operator: Pauli, rows: [Pauli]) -> Bool {
  every at in 0..rows.size { not anticommute(operator, rows[at]) }
}

proof fn tableau_is_complete(rows: [Pauli], operator: Pauli, other: Pauli) {
  spec width = width_for(rows.size / 2)

  require is_tableau(rows),
    operator.fits(rows.size / 2),
    other.has_width(width),
    commutes_with_all(operator, rows)

  claim not anticommute(operator, other)

  // Otherwise the operator would be one independent row too many.
  picks = range_list(0, rows.size)
    .map(at => rows.get(partner_of(at)) is some(row) and anticommute(other, row))
  dual = other.times(image(rows, picks))
  (more, duals) = (
    rows + [operator],
    range_list(0, rows.size).map(at => rows.get(partner_of(at)) else other) + [dual],
  )
  tableau_has_width(rows)
  choice_anticommutes(rows, picks, 0, rows.size, operator, -1, width)
  product_anticommutes(other, image(rows, picks), operator)
  prove every at in 0..rows.size {
    not anticommute(rows[at], dual) and duals[at] == rows[partner_of(at)]
  } by {
    image_anticommutes(rows, picks, at)
    product_anticommutes(other, image(rows, picks), rows[at])
    prove partner_of(partner_of(at)) == at
  }

  prove every at in 0..more.size { more[at].ends_at(rows.size) } by {
    if at < rows.size { tableau_rows(rows, at, at) }
  }

  if anticommute(operator, other) { independent_rows_are_few(more, duals, rows.size, width) }
}

pub proof fn image_fits(rows: [Pauli], observable: [Bool]) {
  require is_tableau(rows)

  claim image(rows, observable).fits(rows.size / 2)

  choice_fits(rows, observable, rows.size, rows.size / 2)
}

proof fn same_relations_mean_same_bits(rows: [Pauli], a: Pauli, b: Pauli) {
  require is_tableau(rows), a.fits(rows.size / 2), b.fits(rows.size / 2)
  require every at in 0..rows.size { anticommute(a, rows[at]) == anticommute(b, rows[at]) }

  claim a.cells == b.cells

  (gap, width) = (a.times(b), width_for(rows.size / 2))

  prove every stripe in 0..width { a.cells[stripe] == b.cells[stripe] } by {
    prove every at in 0..cell_width {
      has(a.cells[stripe].x, at) == has(b.cells[stripe].x, at)
        and has(a.cells[stripe].z, at) == has(b.cells[stripe].z, at)
    } by {
      column = cell_width * stripe + at
      tableau_is_complete(rows, gap, x_on(column, width))
      tableau_is_complete(rows, gap, z_on(column, width))
      single_flips(column, width, gap)
    }

    cell.bits_are_equal(a.cells[stripe].x, b.cells[stripe].x)
    cell.bits_are_equal(a.cells[stripe].z, b.cells[stripe].z)
  }
}

pub proof fn stabilizer_is_z(rows: [Pauli], column: Int) {
  require is_tableau(rows), 0 <= column < rows.size / 2

  spec (found, z) = (image(rows, stabilizer(rows, column)), z_on(column, width_for(rows.size / 2)))

  claim found.cells == z.cells and found.has_no_xs()

  image_fits(rows, stabilizer(rows, column))
  stabilizer_picks(rows, column)
  prove every at in 0..rows.size { anticommute(found, rows[at]) == anticommute(z, rows[at]) } by {
    image_anticommutes(rows, stabilizer(rows, column), at)
    single_flips(column, width_for(rows.size / 2), rows[at])
  }

  same_relations_mean_same_bits(rows, found, z)
}

// Past the last qubit, a column picks nothing.
pub proof fn stabilizer_is_certain(rows: [Pauli], column: Int) {
  require is_tableau(rows), column >= 0

  claim image(rows, stabilizer(rows, column)).has_no_xs()
  claim if column >= rows.size / 2 {
    every at in 0..rows.size { not stabilizer(rows, column)[at] }
  }

  if column < rows.size / 2 {
    stabilizer_is_z(rows, column)
  } else {
    none_picked(rows, stabilizer(rows, column), 0, 0, rows.size, width_for(rows.size / 2))
  }
}

// The first observable, times the first `count` parts of the second.
spec fn merged(a: [Bool], b: [Bool], count: Int, size: Int) -> [Bool] {
  opaque

  claim size < 0 or result.size == size
  claim every at in 0..size {
    result[at] == (is_picked(a, at) != (at < count and is_picked(b, at)))
  }

  range_list(0, size).map(at => is_picked(a, at) != (at < count and is_picked(b, at)))
}

// An X of the second flips the sign if it has to pass a Z of the first.
spec fn merging_turns(a: [Bool], b: [Bool], count: Int) -> Int {
  decreases count
  claim result >= 0

  if count <= 0 { return 0 }
  merging_turns(a, b, count - 1)
    + if count % 2 == 1 and is_picked(b, count - 1) and is_picked(a, count) { 2 } else { 0 }
}

proof fn row_joins_image(rows: [Pauli], before: [Bool], after: [Bool], row: Int) {
  require is_tableau(rows), 0 <= row < rows.size, differ_at(before, after, row, rows.size)

  claim image(rows, before).times(rows[row])
    == image(rows, after).turned(if row % 2 == 0 and is_picked(before, row + 1) { 2 } else { 0 })

  width = width_for(rows.size / 2)

  if row % 2 == 1 {
    toggles_on_right(rows, before, after, row, rows.size, width)
  } else {
    toggles_on_left(rows, before, after, row, rows.size, width)
    image_anticommutes(rows, before, row)
    factors_exchange(image(rows, before), rows[row])
  }
}

// The sign depends only on the observables, and so is the same in every tableau.
proof fn images_multiply(rows: [Pauli], a: [Bool], b: [Bool], count: Int) {
  require is_tableau(rows), 0 <= count <= rows.size
  decreases count

  spec width = width_for(rows.size / 2)

  claim image(rows, a).times(chosen(rows, b, 0, count, width))
    == image(rows, merged(a, b, count, rows.size)).turned(merging_turns(a, b, count))

  tableau_has_width(rows)
  now = merged(a, b, count, rows.size)
  if count == 0 {
    identity_is_neutral(image(rows, a), width)
  } else {
    was = merged(a, b, count - 1, rows.size)
    images_multiply(rows, a, b, count - 1)
    if is_picked(b, count - 1) {
      row_joins_image(rows, was, now, count - 1)
      products_regroup(image(rows, a), chosen(rows, b, 0, count - 1, width), rows[count - 1])
    }
  }
}

// Whether the first state's stabilizers before `end` are just as certain in the second.
pub spec fn shares_stabilizers(a: [Pauli], b: [Pauli], end: Int) -> Bool {
  every column in 0..end { shares_stabilizer(a, b, column) }
}

pub spec fn shares_stabilizer(a: [Pauli], b: [Pauli], column: Int) -> Bool {
  image(b, stabilizer(a, column)).has_no_xs()
    and image(b, stabilizer(a, column)).phase == stabilizer_phase(a, column)
}

proof fn certain_product(a: Pauli, b: Pauli, width: Int) {
  require a.has_width(width), b.has_width(width), b.has_no_xs()

  claim a.times(b).phase == (a.phase + b.phase) % 4 and a.times(b).has_no_xs() == a.has_no_xs()

  no_xs_flip_nothing(a, b)
  product_parts(a, b)
  xs_by_column(a)
  xs_by_column(b)
}

// What's certain in the first state is a product of its stabilizers.
proof fn stabilizers_carry_certainty(a: [Pauli], b: [Pauli], observable: [Bool], end: Int) {
  require is_tableau(a),
    is_tableau(b),
    a.size == b.size,
    0 <= end <= a.size / 2,
    shares_stabilizers(a, b, end)

  spec (ours, theirs, width) = (image(a, observable), image(b, observable), width_for(a.size / 2))

  require ours.has_no_xs(), every column in end..a.size / 2 { not ours.has_z(column) }
  decreases end

  claim theirs.has_no_xs() and theirs.phase == ours.phase

  image_fits(a, observable)
  if end == 0 {
    empty_row_is_blank(ours)
    prove every at in 0..a.size { not is_picked(observable, at) } by {
      image_anticommutes(a, observable, partner_of(at))
      identity_is_neutral(a[partner_of(at)], width)
    }
  } else if not ours.has_z(end - 1) {
    stabilizers_carry_certainty(a, b, observable, end - 1)
  } else {
    last = stabilizer(a, end - 1)
    rest = merged(observable, last, a.size, a.size)
    stabilizer_is_z(a, end - 1)
    images_multiply(a, observable, last, a.size)
    images_multiply(b, observable, last, a.size)
    certain_product(ours, image(a, last), width)
    certain_product(theirs, image(b, last), width)
    prove every column in end - 1..a.size / 2 { not image(a, rest).has_z(column) } by {
      product_has_z(ours, image(a, last), column)
      single_bits(end - 1, width, column)
    }

    stabilizers_carry_certainty(a, b, rest, end - 1)
  }
}

// What's certain in the second commutes with the first's stabilizers, so it's certain there too.
proof fn certainty_comes_back(a: [Pauli], b: [Pauli], observable: [Bool]) {
  require is_tableau(a),
    is_tableau(b),
    a.size == b.size,
    shares_stabilizers(a, b, a.size / 2),
    image(b, observable).has_no_xs()

  claim image(a, observable).has_no_xs()

  (ours, theirs, width) = (image(a, observable), image(b, observable), width_for(a.size / 2))
  image_fits(a, observable)
  prove every column in 0..a.size / 2 { not ours.has_x(column) } by {
    picks = stabilizer(a, column)
    prove every at in 0..a.size { anticommute(a[at], ours) == anticommute(b[at], theirs) } by {
      image_anticommutes(a, observable, at)
    }

    choices_anticommute_alike(a, b, picks, a.size, ours, theirs, width)
    no_xs_flip_nothing(theirs, image(b, picks))
    no_xs_flip_nothing(image(b, picks), theirs)
    stabilizer_is_z(a, column)
    single_flips(column, width, ours)
  }

  xs_by_column(ours)
}

pub proof fn stabilizers_decide(a: [Pauli], b: [Pauli]) {
  require is_tableau(a), is_tableau(b), a.size == b.size, shares_stabilizers(a, b, a.size / 2)

  claim is_same_state(a, b)

  prove every observable: List<Bool> { read_alike(image(a, observable), image(b, observable)) } by {
    if image(b, observable).has_no_xs() { certainty_comes_back(a, b, observable) }
    if image(a, observable).has_no_xs() {
      stabilizers_carry_certainty(a, b, observable, a.size / 2)
    }
  }
}

pub proof fn same_states_read_alike(a: [Pauli], b: [Pauli], observable: [Bool]) {
  require is_same_state(a, b), observable.size <= 1 << 48

  claim a.size == b.size and read_alike(image(a, observable), image(b, observable))
}

pub proof fn same_states_share(a: [Pauli], b: [Pauli], column: Int) {
  require is_tableau(a), a.size <= 1 << 48, column >= 0

  claim if is_same_state(a, b) { shares_stabilizer(a, b, column) }

  stabilizer_is_certain(a, column)
}

// Spelling a stabilizer.

proof fn ys_decide_sign(rows: [Pauli], observable: [Bool], count: Int) {
  require is_tableau(rows), 0 <= count <= rows.size / 2
  decreases count

  spec width = width_for(rows.size / 2)

  claim chosen(rows, observable, 0, 2 * count, width).is_hermitian()
    == (y_count(observable, count) % 2 == 0)

  if count > 0 {
    (x, z) = (2 * count - 2, 2 * count - 1)
    ys_decide_sign(rows, observable, count - 1)

    choice_anticommutes(rows, observable, 0, x, rows[x], -1, width)
    choice_anticommutes(rows, observable, 0, z, rows[z], x, width)
    product_is_hermitian(chosen(rows, observable, 0, x, width), rows[x], width)
    product_is_hermitian(chosen(rows, observable, 0, z, width), rows[z], width)
  }
}

pub spec fn letter_for(observable: [Bool], qubit: Int) -> u8 {
  (has_x, has_z) = (is_picked(observable, 2 * qubit), is_picked(observable, 2 * qubit + 1))
  if has_x and has_z { 'Y' } else if has_x { 'X' } else if has_z { 'Z' } else { 'I' }
}

// How the tables write an observable whose image has that phase.
pub spec fn is_written(line: [u8], observable: [Bool], phase: Int) -> Bool {
  opaque

  line.size == 1 + observable.size / 2
    and line[0]
      == (if (phase + y_count(observable, observable.size / 2)) % 4 == 0 { '+' } else { '-' })
    and every qubit in 0..observable.size / 2 { line[1 + qubit] == letter_for(observable, qubit) }
}

pub proof fn stabilizer_is_spelled(line: [u8], rows: [Pauli], column: Int) {
  require is_tableau(rows),
    0 <= column < rows.size / 2,
    is_written(line, stabilizer(rows, column), stabilizer_phase(rows, column))

  claim spells_stabilizer(line, rows, column)

  picks = stabilizer(rows, column)
  prove every at in 0..rows.size { observable_in(line)[at] == picks[at] }

  stabilizer_is_z(rows, column)
  ys_decide_sign(rows, picks, rows.size / 2)
  no_xs_flip_nothing(image(rows, picks), image(rows, picks))
}

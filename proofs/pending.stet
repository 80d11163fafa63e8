// What a table with pending collapses stands for, and why that's the tableau of the measured state.
//
// The measured rows commute, and their products are called the span. Settling multiplies a row by
// the one product in the span that clears its pivots, and then by the Zs of the same collapses'
// pivots. That respects products, so it keeps a tableau valid and takes images to images.

part of model

// Each collapse has an item in each list but `rows`. What's measured is its qubit's Z row, negated
// if the outcome was 1.
pub spec data Pending {
  rows: List<Pauli>,
  qubits: List<Int>,
  pivots: List<Int>,
  measured: List<Pauli>,
  factors: List<Pauli>,
}

pub spec fn nothing_pending(rows: [Pauli]) -> Pending {
  Pending { rows, qubits: [], pivots: [], measured: [], factors: [] }
}

pub spec fn Pending.count(self) -> Int { @qubits.size }

pub spec fn Pending.width(self) -> Int { width_for(@rows.size / 2) }

pub spec fn Pauli.starts_at(self, pivot: Int) -> Bool {
  opaque

  @has_x(pivot) and every column in 0..pivot { not @has_x(column) }
}

// Which measured rows a product in the span is made of.
pub spec fn Pending.parts(self, product: Pauli) -> [Bool] {
  opaque

  claim result.size == @count()

  @qubits.map(qubit => @rows.get(2 * qubit) is some(row) and anticommute(product, row))
}

// Whether it's a product of some of the first `count` measured rows.
pub spec fn Pending.spans(self, product: Pauli, count: Int) -> Bool {
  opaque

  product == chosen(@measured, @parts(product), 0, count, @width())
}

pub spec fn Pending.has_sizes(self) -> Bool {
  @pivots.size == @count() and @measured.size == @count() and @factors.size == @count()
}

pub spec fn Pending.is_sound_at(self, at: Int) -> Bool {
  @has_sizes()
    and 0 <= at < @count()
    and 0 <= @qubits[at] < @rows.size / 2
    and 0 <= @pivots[at] < @rows.size / 2
    and (@measured[at] == @rows[2 * @qubits[at] + 1]
      or @measured[at] == @rows[2 * @qubits[at] + 1].turned(2))
    and @factors[at].starts_at(@pivots[at])
    and @spans(@factors[at], at + 1)
    and @parts(@factors[at])[at]
}

pub spec fn Pending.is_sound(self) -> Bool {
  opaque

  is_tableau(@rows)
    and @has_sizes()
    and (every at in 0..@count() { @is_sound_at(at) })
    and every i in 0..@count() {
      every j in 0..@count() {
        i == j or (@qubits[i] != @qubits[j] and @pivots[i] != @pivots[j])
      }
    }
}

pub proof fn pending_shape(pending: Pending) {
  require pending.is_sound()

  claim is_tableau(pending.rows) and pending.has_sizes() and pending.rows.size % 2 == 0
}

pub proof fn collapse_facts(pending: Pending, i: Int, j: Int) {
  require pending.is_sound(), 0 <= i < pending.count(), 0 <= j < pending.count()

  claim pending.is_sound_at(i) and pending.is_sound_at(j)
  claim i == j
    or (pending.qubits[i] != pending.qubits[j] and pending.pivots[i] != pending.pivots[j])
}

pub proof fn measured_anticommutes(pending: Pending, at: Int, row: Int) {
  require pending.is_sound(),
    pending.has_sizes(),
    0 <= at < pending.count(),
    0 <= row < pending.rows.size

  claim anticommute(pending.measured[at], pending.rows[row]) == (row == 2 * pending.qubits[at])
  claim pending.measured[at].fits(pending.rows.size / 2) and pending.measured[at].is_hermitian()

  collapse_facts(pending, at, at)
  tableau_rows(pending.rows, 2 * pending.qubits[at] + 1, row)
}

pub proof fn measured_commute(pending: Pending) {
  require pending.is_sound()

  claim are_commuting(pending.measured, pending.width())
    and have_width(pending.measured, pending.width())
  claim every at in 0..pending.measured.size { pending.measured[at].fits(pending.rows.size / 2) }

  pending_shape(pending)
  prove every at in 0..pending.count() {
    pending.measured[at].fits(pending.rows.size / 2) and pending.measured[at].is_hermitian()
  } by {
    collapse_facts(pending, at, at)
  }
}

pub proof fn choice_is_spanned(pending: Pending, picks: [Bool], count: Int) {
  require pending.is_sound(), 0 <= count <= pending.count()

  spec product = chosen(pending.measured, picks, 0, count, pending.width())

  claim every at in 0..pending.count() {
    pending.parts(product)[at] == (at < count and is_picked(picks, at))
  }

  claim pending.spans(product, count)

  pending_shape(pending)
  prove every at in 0..pending.count() {
    pending.parts(product)[at] == (at < count and is_picked(picks, at))
  } by {
    row = 2 * pending.qubits[at]

    choice_anticommutes(pending.measured, picks, 0, count, pending.rows[row], at, pending.width())
  }
}

pub proof fn span_facts(pending: Pending, product: Pauli, count: Int, more: Int) {
  require pending.is_sound(), 0 <= count <= more <= pending.count(), pending.spans(product, count)

  claim product.fits(pending.rows.size / 2)
    and product.is_hermitian()
    and pending.spans(product, more)
  claim every at in count..pending.count() { not pending.parts(product)[at] }

  measured_commute(pending)
  choice_is_spanned(pending, pending.parts(product), count)
  choice_fits(pending.measured, pending.parts(product), count, pending.rows.size / 2)
  commuting_choice(pending.measured, pending.parts(product), count, pending.width())
}

pub proof fn parts_add(pending: Pending, a: Pauli, b: Pauli) {
  require pending.is_sound(), a.cells.size == b.cells.size

  claim every at in 0..pending.count() {
    pending.parts(a.times(b))[at] == (pending.parts(a)[at] != pending.parts(b)[at])
  }
}

pub proof fn span_is_closed(pending: Pending, a: Pauli, b: Pauli, count: Int) {
  require pending.is_sound(),
    0 <= count <= pending.count(),
    pending.spans(a, count),
    pending.spans(b, count)

  claim pending.spans(a.times(b), count) and not anticommute(a, b)
  claim a.has_width(pending.width()) and b.has_width(pending.width())

  measured_commute(pending)
  span_facts(pending, a, count, count)
  span_facts(pending, b, count, count)
  choices_add(
    pending.measured,
    pending.parts(a),
    pending.parts(b),
    pending.parts(a.times(b)),
    count,
    pending.width(),
  )
  span_facts(pending, a.times(b), count, count)
}

pub proof fn identity_is_spanned(pending: Pending, count: Int) {
  require pending.is_sound(), 0 <= count <= pending.count()

  claim pending.spans(identity(pending.width()), count)

  choice_is_spanned(pending, [], 0)
}

pub proof fn factor_is_spanned(pending: Pending, at: Int, count: Int) {
  require pending.is_sound(), pending.has_sizes(), 0 <= at < count <= pending.count()

  claim pending.spans(pending.factors[at], count)
    and pending.factors[at].fits(pending.rows.size / 2)
    and pending.factors[at].is_hermitian()

  span_facts(pending, pending.factors[at], at + 1, count)
}

pub proof fn measured_is_spanned(pending: Pending, at: Int) {
  require pending.is_sound(), pending.has_sizes(), 0 <= at < pending.count()

  claim pending.spans(pending.measured[at], at + 1)
  claim every other in 0..pending.count() {
    pending.parts(pending.measured[at])[other] == (other == at)
  }

  picks = only(at, pending.count())
  none_picked(pending.measured, picks, 0, 0, at, pending.width())
  identity_is_neutral(pending.measured[at], pending.width())
  choice_is_spanned(pending, picks, at + 1)
}

pub proof fn factors_commute(pending: Pending) {
  require pending.is_sound()

  claim are_commuting(pending.factors, pending.width())
    and have_width(pending.factors, pending.width())

  prove every at in 0..pending.count() {
    pending.spans(pending.factors[at], pending.count())
      and pending.factors[at].has_width(pending.width())
      and pending.factors[at].is_hermitian()
  } by {
    factor_is_spanned(pending, at, pending.count())
  }

  prove every i in 0..pending.count() {
    every j in 0..pending.count() { not anticommute(pending.factors[i], pending.factors[j]) }
  } by {
    span_is_closed(pending, pending.factors[i], pending.factors[j], pending.count())
  }
}

pub proof fn factors_span(pending: Pending, picks: [Bool], count: Int) {
  require pending.is_sound(), 0 <= count <= pending.count()
  decreases count

  claim pending.spans(chosen(pending.factors, picks, 0, count, pending.width()), count)

  if count > 0 {
    before = chosen(pending.factors, picks, 0, count - 1, pending.width())
    factors_span(pending, picks, count - 1)
    span_facts(pending, before, count - 1, count)
    span_is_closed(pending, before, pending.factors[count - 1], count)
  }
}

// The collapse on whose pivot a product in the span has its lowest X, or -1 for the identity.
spec fn Pending.leader(self, product: Pauli, count: Int) -> Int {
  decreases count
  claim -1 <= result and (result == -1 or result < count)

  if not (@has_sizes() and 0 < count <= @count()) { return -1 }
  if not @parts(product)[count - 1] { return @leader(product, count - 1) }
  earlier = @leader(product.times(@factors[count - 1]), count - 1)
  if earlier >= 0 and @pivots[earlier] < @pivots[count - 1] { earlier } else { count - 1 }
}

proof fn lower_start_wins(a: Pauli, b: Pauli, a_start: Int, b_start: Int) {
  require a.cells.size == b.cells.size,
    a.starts_at(a_start),
    b.starts_at(b_start),
    a_start != b_start

  claim a.times(b).starts_at(min(a_start, b_start))
}

proof fn span_starts_on_pivot(pending: Pending, product: Pauli, count: Int) {
  require pending.is_sound(),
    pending.has_sizes(),
    0 <= count <= pending.count(),
    pending.spans(product, count)
  decreases count

  spec leader = pending.leader(product, count)

  claim if leader < 0 {
    product == identity(pending.width())
  } else {
    product.starts_at(pending.pivots[leader])
  }

  if count > 0 and not pending.parts(product)[count - 1] {
    span_starts_on_pivot(pending, product, count - 1)
  } else if count > 0 {
    last = pending.factors[count - 1]
    rest = product.times(last)
    earlier = pending.leader(rest, count - 1)
    collapse_facts(pending, count - 1, max(earlier, 0))
    factor_is_spanned(pending, count - 1, count)
    span_is_closed(pending, product, last, count)
    span_starts_on_pivot(pending, rest, count - 1)
    second_product_cancels(product, last, pending.width())
    if earlier < 0 {
      identity_is_neutral(last, pending.width())
    } else {
      lower_start_wins(rest, last, pending.pivots[earlier], pending.pivots[count - 1])
    }
  }
}

// Whether the product leaves an X on a pivot below the limit only where the row anticommutes with
// what was measured.
pub spec fn Pending.clears(self, row: Pauli, product: Pauli, limit: Int) -> Bool {
  opaque

  @has_sizes() and @spans(product, @count()) and every at in 0..@count() {
    @pivots[at] >= limit
      or (row.has_x(@pivots[at]) != product.has_x(@pivots[at])) == anticommute(row, @measured[at])
  }
}

spec fn Pending.clearing_up_to(self, row: Pauli, limit: Int) -> Pauli {
  decreases limit

  if limit <= 0 or not @has_sizes() { return identity(@width()) }
  before = @clearing_up_to(row, limit - 1)
  at = @pivots.find(limit - 1) else return before
  is_clear = (row.has_x(limit - 1) != before.has_x(limit - 1)) == anticommute(row, @measured[at])
  if is_clear { before } else { before.times(@factors[at]) }
}

pub spec fn Pending.clearing(self, row: Pauli) -> Pauli {
  opaque

  @clearing_up_to(row, @rows.size / 2)
}

proof fn clearing_clears_up_to(pending: Pending, row: Pauli, limit: Int) {
  require pending.is_sound()
  decreases limit

  spec product = pending.clearing_up_to(row, limit)

  claim pending.clears(row, product, limit)

  if limit <= 0 {
    identity_is_spanned(pending, pending.count())
  } else {
    before = pending.clearing_up_to(row, limit - 1)
    clearing_clears_up_to(pending, row, limit - 1)
    if pending.pivots.find(limit - 1) is some(found) {
      factor_is_spanned(pending, found, pending.count())
      span_is_closed(pending, before, pending.factors[found], pending.count())
      prove every at in 0..pending.count() {
        pending.pivots[at] >= limit
          or (row.has_x(pending.pivots[at]) != product.has_x(pending.pivots[at]))
            == anticommute(row, pending.measured[at])
      } by {
        product_has_x(before, pending.factors[found], pending.pivots[at])
      }
    }
  }
}

pub proof fn clearing_clears(pending: Pending, row: Pauli) {
  require pending.is_sound(), pending.has_sizes()

  spec product = pending.clearing(row)

  claim pending.spans(product, pending.count())
    and product.fits(pending.rows.size / 2)
    and product.is_hermitian()
  claim every at in 0..pending.count() {
    (row.has_x(pending.pivots[at]) != product.has_x(pending.pivots[at]))
      == anticommute(row, pending.measured[at])
  }

  clearing_clears_up_to(pending, row, pending.rows.size / 2)
  span_facts(pending, product, pending.count(), pending.count())
}

pub proof fn clearing_is_unique(pending: Pending, row: Pauli, product: Pauli) {
  require pending.is_sound(), pending.has_sizes(), pending.spans(product, pending.count())
  require every at in 0..pending.count() {
    (row.has_x(pending.pivots[at]) != product.has_x(pending.pivots[at]))
      == anticommute(row, pending.measured[at])
  }

  claim product == pending.clearing(row)

  other = pending.clearing(row)
  clearing_clears(pending, row)
  span_is_closed(pending, product, other, pending.count())
  span_starts_on_pivot(pending, product.times(other), pending.count())
  second_product_cancels(product, other, pending.width())
  identity_is_neutral(other, pending.width())
}

pub spec fn Pending.pivot_zs(self) -> [Pauli] {
  opaque

  claim result.size == @pivots.size

  @pivots.map(pivot => z_on(pivot, @width()))
}

// The Zs that go with a product in the span.
pub spec fn Pending.zs_for(self, product: Pauli) -> Pauli {
  chosen(@pivot_zs(), @parts(product), 0, @count(), @width())
}

pub spec fn Pending.settled(self, row: Pauli) -> Pauli {
  opaque

  claim result.has_width(row.cells.size)

  row.times(@clearing(row)).times(@zs_for(@clearing(row)))
}

pub spec fn Pending.model(self) -> [Pauli] {
  opaque

  claim result.size == @rows.size
  claim every row in 0..@rows.size { result[row] == @settled(@rows[row]) }

  @rows.map(row => @settled(row))
}

pub proof fn zs_commute(pending: Pending) {
  require pending.is_sound()

  spec zs = pending.pivot_zs()

  claim are_commuting(zs, pending.width()) and have_width(zs, pending.width())
  claim every at in 0..zs.size {
    zs[at] == z_on(pending.pivots[at], pending.width())
      and zs[at].fits(pending.rows.size / 2)
      and zs[at].has_no_xs()
  }

  prove every i in 0..zs.size {
    every j in 0..zs.size { not flips(zs[i].cells, zs[j].cells) }
  } by {
    no_xs_flip_nothing(zs[i], zs[j])
  }
}

pub proof fn zs_change_no_sign(left: Pauli, zs: Pauli, width: Int) {
  require left.has_width(width), zs.has_width(width), zs.has_no_xs(), zs.phase == 0

  claim left.times(zs).phase == left.phase and left.times(zs).has_no_xs() == left.has_no_xs()

  no_xs_flip_nothing(left, zs)
  xs_by_column(left)
  xs_by_column(zs)
}

pub proof fn chosen_zs_are_plain(pending: Pending, picks: [Bool], count: Int) {
  require pending.is_sound(), count <= pending.count()
  decreases count

  spec zs = chosen(pending.pivot_zs(), picks, 0, count, pending.width())

  claim zs.has_no_xs() and zs.phase == 0 and zs.fits(pending.rows.size / 2) and zs.is_hermitian()

  zs_commute(pending)
  choice_fits(pending.pivot_zs(), picks, count, pending.rows.size / 2)
  commuting_choice(pending.pivot_zs(), picks, count, pending.width())
  if count > 0 {
    chosen_zs_are_plain(pending, picks, count - 1)
    zs_change_no_sign(
      chosen(pending.pivot_zs(), picks, 0, count - 1, pending.width()),
      pending.pivot_zs()[count - 1],
      pending.width(),
    )
  }
}

// A cleared row has Xs on just the pivots of the measured rows that it anticommutes with.
proof fn zs_mirror_product(pending: Pending, product: Pauli, row: Pauli) {
  require pending.is_sound(),
    pending.spans(product, pending.count()),
    row.has_width(pending.width())

  spec cleared = row.times(pending.clearing(row))

  claim anticommute(pending.zs_for(product), cleared) == anticommute(product, row)

  pending_shape(pending)
  clearing_clears(pending, row)
  prove every at in 0..pending.count() {
    anticommute(pending.pivot_zs()[at], cleared) == anticommute(pending.measured[at], row)
  } by {
    single_flips(pending.pivots[at], pending.width(), cleared)
  }

  choices_anticommute_alike(
    pending.pivot_zs(),
    pending.measured,
    pending.parts(product),
    pending.count(),
    cleared,
    row,
    pending.width(),
  )
}

proof fn settled_is_sound(pending: Pending, row: Pauli) {
  require pending.is_sound(), row.fits(pending.rows.size / 2)

  claim pending.settled(row).fits(pending.rows.size / 2)
    and pending.settled(row).is_hermitian() == row.is_hermitian()

  product = pending.clearing(row)
  clearing_clears(pending, row)
  chosen_zs_are_plain(pending, pending.parts(product), pending.count())
  zs_mirror_product(pending, product, row)
  product_fits(row.times(product), pending.zs_for(product), pending.rows.size / 2)
  product_is_hermitian(row.times(product), pending.zs_for(product), pending.width())
}

// Each letter stands for a row, the product that clears it and that product's Zs.
proof fn triples_multiply(
  a: Pauli,
  ap: Pauli,
  az: Pauli,
  b: Pauli,
  bp: Pauli,
  bz: Pauli,
  width: Int,
) {
  require a.has_width(width),
    ap.has_width(width),
    az.has_width(width),
    b.has_width(width),
    bp.has_width(width),
    bz.has_width(width)
  require anticommute(az, b.times(bp)) == anticommute(ap, b)

  spec apart = a.times(ap).times(az).times(b.times(bp).times(bz))
  spec together = a.times(b).times(ap.times(bp)).times(az.times(bz))

  claim apart == together

  (left, right) = (a.times(ap), b.times(bp))
  middles_exchange(left, az, right, bz, width)
  middles_exchange(a, ap, b, bp, width)
}

proof fn factors_exchange(a: Pauli, b: Pauli) {
  require a.cells.size == b.cells.size

  claim a.times(b) == b.times(a).turned(if anticommute(a, b) { 2 } else { 0 })

  product_parts(a, b)
  product_parts(b, a)
}

proof fn middles_exchange(a: Pauli, b: Pauli, c: Pauli, d: Pauli, width: Int) {
  require a.has_width(width), b.has_width(width), c.has_width(width), d.has_width(width)

  spec turns = if anticommute(b, c) { 2 } else { 0 }

  claim a.times(b).times(c.times(d)) == a.times(c).times(b.times(d)).turned(turns)

  factors_exchange(b, c)
  products_regroup(a, b, c)
  products_regroup(a, c, b)
  turn_moves_out(a, c.times(b), turns)
  turn_moves_out(a.times(c).times(b), d, turns)
}

proof fn settling_respects_products(pending: Pending, a: Pauli, b: Pauli) {
  require pending.is_sound(), a.has_width(pending.width()), b.has_width(pending.width())

  claim pending.settled(a.times(b)) == pending.settled(a).times(pending.settled(b))

  (ap, bp) = (pending.clearing(a), pending.clearing(b))
  clearing_clears(pending, a)
  span_is_closed(pending, ap, bp, pending.count())

  clearing_is_unique(pending, a.times(b), ap.times(bp))
  zs_commute(pending)
  parts_add(pending, ap, bp)
  choices_add(
    pending.pivot_zs(),
    pending.parts(ap),
    pending.parts(bp),
    pending.parts(ap.times(bp)),
    pending.count(),
    pending.width(),
  )
  zs_mirror_product(pending, ap, b)
  triples_multiply(a, ap, pending.zs_for(ap), b, bp, pending.zs_for(bp), pending.width())
}

pub proof fn settling_keeps_tableau(pending: Pending) {
  require pending.is_sound()

  spec rows = pending.model()

  claim is_tableau(rows)

  pending_shape(pending)

  // Two rows with real signs commute exactly when their product has a real sign too.
  prove every i in 0..rows.size {
    every j in 0..rows.size { anticommute(rows[i], rows[j]) == (j == partner_of(i)) }
  } by {
    (a, b) = (pending.rows[i], pending.rows[j])
    settling_respects_products(pending, a, b)
    settled_is_sound(pending, a.times(b))
    product_is_hermitian(a, b, pending.width())
    product_is_hermitian(rows[i], rows[j], pending.width())
  }
}

// A row that commutes with what's measured is certain if a product in the span takes all of its Xs.
pub proof fn settled_is_certain(pending: Pending, row: Pauli, product: Pauli) {
  require pending.is_sound(),
    pending.has_sizes(),
    row.has_width(pending.width()),
    pending.spans(product, pending.count())
  require row.times(product).has_no_xs(),
    every at in 0..pending.count() { not anticommute(row, pending.measured[at]) }

  claim pending.settled(row).has_no_xs() and pending.settled(row).phase == row.times(product).phase

  span_facts(pending, product, pending.count(), pending.count())
  prove every at in 0..pending.count() {
    row.has_x(pending.pivots[at]) == product.has_x(pending.pivots[at])
  } by {
    product_has_x(row, product, pending.pivots[at])
    if row.times(product).has_x(pending.pivots[at]) {
      x_is_inside(row.times(product), pending.pivots[at])
    }
  }

  clearing_is_unique(pending, row, product)
  settled_keeps_xs(pending, row)
}

proof fn settled_keeps_xs(pending: Pending, row: Pauli) {
  require pending.is_sound(), row.has_width(pending.width())

  spec cleared = row.times(pending.clearing(row))

  claim pending.settled(row).has_no_xs() == cleared.has_no_xs()
    and pending.settled(row).phase == cleared.phase

  chosen_zs_are_plain(pending, pending.parts(pending.clearing(row)), pending.count())
  zs_change_no_sign(cleared, pending.zs_for(pending.clearing(row)), pending.width())
}

// It isn't if a product in the span leaves its lowest X off the pivots.
pub proof fn settled_is_open(pending: Pending, row: Pauli, product: Pauli, column: Int) {
  require pending.is_sound(),
    row.has_width(pending.width()),
    pending.spans(product, pending.count())
  require row.times(product).starts_at(column), not pending.pivots.has(column)

  claim not pending.settled(row).has_no_xs()

  other = pending.clearing(row)
  (cleared, gap) = (row.times(other), product.times(other))
  clearing_clears(pending, row)
  settled_keeps_xs(pending, row)
  span_is_closed(pending, product, other, pending.count())
  span_starts_on_pivot(pending, gap, pending.count())
  leader = pending.leader(gap, pending.count())
  products_regroup(row.times(product), product, other)
  span_facts(pending, product, pending.count(), pending.count())
  second_product_cancels(row, product, pending.width())
  if leader < 0 {
    identity_is_neutral(row.times(product), pending.width())
    x_is_inside(cleared, column)
  } else {
    lower_start_wins(row.times(product), gap, column, pending.pivots[leader])
    x_is_inside(cleared, min(column, pending.pivots[leader]))
  }
}

pub proof fn measured_row_is_certain(pending: Pending, at: Int) {
  require pending.is_sound(),
    pending.has_sizes(),
    0 <= at < pending.count(),
    0 <= pending.qubits[at] < pending.rows.size / 2

  spec row = pending.rows[2 * pending.qubits[at] + 1]

  claim pending.settled(row).has_no_xs()
    and pending.settled(row).phase == if pending.measured[at] == row { 0 } else { 2 }

  collapse_facts(pending, at, at)
  measured_is_spanned(pending, at)
  span_facts(pending, pending.measured[at], at + 1, pending.count())
  second_product_cancels(row, row, pending.width())
  settled_is_certain(pending, row, pending.measured[at])
}

proof fn identity_stays(pending: Pending) {
  require pending.is_sound()

  spec one = identity(pending.width())

  claim pending.settled(one) == one

  identity_is_neutral(one, pending.width())
  settling_respects_products(pending, one, one)
  settled_is_sound(pending, one)
  second_product_cancels(one, pending.settled(one), pending.width())
}

proof fn settling_keeps_images(pending: Pending, picks: [Bool], count: Int) {
  require pending.is_sound(), count <= pending.rows.size
  decreases count

  claim chosen(pending.model(), picks, 0, count, pending.width())
    == pending.settled(chosen(pending.rows, picks, 0, count, pending.width()))

  if count <= 0 {
    identity_stays(pending)
  } else {
    settling_keeps_images(pending, picks, count - 1)
    settling_respects_products(
      pending,
      chosen(pending.rows, picks, 0, count - 1, pending.width()),
      pending.rows[count - 1],
    )
  }
}

pub proof fn nothing_to_settle(rows: [Pauli]) {
  require is_tableau(rows)

  spec pending = nothing_pending(rows)

  claim pending.is_sound() and pending.model() == rows

  prove every at in 0..rows.size { pending.model()[at] == rows[at] } by {
    clearing_clears(pending, rows[at])
    identity_is_neutral(rows[at], pending.width())
  }
}

// Adds a collapse whose factor is what's measured times a product in the span.
pub spec fn Pending.and_collapse(
  self,
  qubit: Int,
  outcome: Bit,
  pivot: Int,
  product: Pauli,
) -> Pending {
  measured = (@rows.get(2 * qubit + 1) else identity(0)).turned(2 * outcome)
  Pending {
    rows: @rows,
    qubits: @qubits + [qubit],
    pivots: @pivots + [pivot],
    measured: @measured + [measured],
    factors: @factors + [measured.times(product)],
  }
}

pub spec fn Pending.is_open(self, qubit: Int, pivot: Int, product: Pauli) -> Bool {
  0 <= qubit < @rows.size / 2
    and @spans(product, @count())
    and @rows[2 * qubit + 1].times(product).starts_at(pivot)
    and not @pivots.has(pivot)
}

proof fn span_stays(after: Pending, before: Pending, product: Pauli, count: Int) {
  require before.has_sizes(),
    after.has_sizes(),
    after.rows == before.rows,
    0 <= count <= before.count() <= after.count()
  require every at in 0..before.count() {
    after.qubits[at] == before.qubits[at] and after.measured[at] == before.measured[at]
  }

  require before.spans(product, count)

  claim after.spans(product, count)
  claim every at in 0..before.count() { after.parts(product)[at] == before.parts(product)[at] }

  same_choice(
    before.measured,
    before.parts(product),
    0,
    count,
    after.measured,
    after.parts(product),
    0,
    before.width(),
  )
}

pub proof fn open_pivot_is_inside(pending: Pending, qubit: Int, pivot: Int, product: Pauli) {
  require pending.is_sound(), pending.is_open(qubit, pivot, product)

  claim 0 <= pivot < pending.rows.size / 2 and not pending.qubits.has(qubit)

  row = pending.rows[2 * qubit + 1]
  pending_shape(pending)
  span_facts(pending, product, pending.count(), pending.count())
  settled_is_open(pending, row, product, pivot)
  if pending.qubits.find(qubit) is some(at) { measured_row_is_certain(pending, at) }
}

proof fn new_factor_is_spanned(
  before: Pending,
  qubit: Int,
  outcome: Bit,
  pivot: Int,
  product: Pauli,
) {
  require before.is_sound(), before.is_open(qubit, pivot, product)

  spec after = before.and_collapse(qubit, outcome, pivot, product)

  claim after.is_sound_at(before.count())

  (count, width, row) = (before.count(), before.width(), before.rows[2 * qubit + 1])
  measured = row.turned(2 * outcome)
  factor = measured.times(product)
  pending_shape(before)
  tableau_rows(before.rows, 2 * qubit + 1, 2 * qubit)
  open_pivot_is_inside(before, qubit, pivot, product)
  prove factor.starts_at(pivot)
  prove every at in 0..count {
    not anticommute(before.measured[at], row)
      and not anticommute(before.measured[at], before.rows[2 * qubit])
      and after.parts(factor)[at] == before.parts(product)[at]
  } by {
    product_anticommutes(measured, product, before.rows[2 * before.qubits[at]])
  }

  choice_anticommutes(before.measured, before.parts(product), 0, count, row, -1, width)
  choice_anticommutes(
    before.measured,
    before.parts(product),
    0,
    count,
    before.rows[2 * qubit],
    -1,
    width,
  )
  product_anticommutes(measured, product, before.rows[2 * qubit])
  same_choice(
    before.measured,
    before.parts(product),
    0,
    count,
    after.measured,
    after.parts(factor),
    0,
    width,
  )
  products_commute(measured, product)
  prove after.spans(factor, count + 1)
}

pub proof fn collapse_is_sound(
  before: Pending,
  qubit: Int,
  outcome: Bit,
  pivot: Int,
  product: Pauli,
) {
  require before.is_sound(), before.is_open(qubit, pivot, product)

  spec after = before.and_collapse(qubit, outcome, pivot, product)

  claim after.is_sound()

  open_pivot_is_inside(before, qubit, pivot, product)
  new_factor_is_spanned(before, qubit, outcome, pivot, product)
  prove every at in 0..before.count() { after.is_sound_at(at) } by {
    span_stays(after, before, before.factors[at], at + 1)
  }
}

proof fn collapse_keeps_certainty(
  before: Pending,
  qubit: Int,
  outcome: Bit,
  pivot: Int,
  product: Pauli,
  row: Pauli,
) {
  require before.is_sound(), before.is_open(qubit, pivot, product), row.has_width(before.width())
  require not anticommute(row, before.rows[2 * qubit + 1]), before.settled(row).has_no_xs()

  spec after = before.and_collapse(qubit, outcome, pivot, product)

  claim is_kept(after.settled(row), before.settled(row))

  clearing = before.clearing(row)
  collapse_is_sound(before, qubit, outcome, pivot, product)
  clearing_clears(before, row)
  settled_keeps_xs(before, row)
  span_stays(after, before, clearing, before.count())
  span_facts(after, clearing, before.count(), after.count())
  prove every at in 0..before.count() { not anticommute(row, before.measured[at]) } by {
    if row.times(clearing).has_x(before.pivots[at]) {
      x_is_inside(row.times(clearing), before.pivots[at])
    }
  }

  settled_is_certain(after, row, clearing)
}

pub proof fn collapse_follows_model(
  before: Pending,
  qubit: Int,
  outcome: Bit,
  pivot: Int,
  product: Pauli,
) {
  require before.is_sound(), before.is_open(qubit, pivot, product)

  spec after = before.and_collapse(qubit, outcome, pivot, product)

  claim after.is_sound() and after.model()[2 * qubit + 1].outcome() == outcome
  claim keeps_certainties(after.model(), before.model(), qubit)

  tableau_rows(before.rows, 2 * qubit + 1, 0)
  collapse_is_sound(before, qubit, outcome, pivot, product)
  measured_row_is_certain(after, before.count())
  prove every observable: List<Bool> {
    is_picked(observable, 2 * qubit)
      or is_kept(image(after.model(), observable), image(before.model(), observable))
  } by {
    row = image(before.rows, observable)
    settling_keeps_images(before, observable, before.rows.size)
    settling_keeps_images(after, observable, before.rows.size)
    image_anticommutes(before.rows, observable, 2 * qubit + 1)
    if not is_picked(observable, 2 * qubit) and before.settled(row).has_no_xs() {
      collapse_keeps_certainty(before, qubit, outcome, pivot, product, row)
    }
  }
}

// With one collapse, a row takes either nothing, or the factor and the pivot's Z.
pub proof fn lone_collapse(pending: Pending, row: Pauli) {
  require pending.is_sound(),
    pending.has_sizes(),
    pending.count() == 1,
    row.has_width(pending.width())

  spec (factor, pivot) = (pending.factors[0], pending.pivots[0])

  claim pending.settled(row)
    == if row.has_x(pivot) != anticommute(row, pending.measured[0]) {
      row.times(factor.times(z_on(pivot, pending.width())))
    } else {
      row
    }

  one = identity(pending.width())
  if row.has_x(pivot) != anticommute(row, pending.measured[0]) {
    clearing_is_unique(pending, row, factor)
    identity_is_neutral(z_on(pivot, pending.width()), pending.width())
    prove pending.zs_for(factor) == z_on(pivot, pending.width())

    products_regroup(row, factor, z_on(pivot, pending.width()))
  } else {
    identity_is_spanned(pending, 1)
    clearing_is_unique(pending, row, one)
    none_picked(pending.pivot_zs(), pending.parts(one), 0, 0, 1, pending.width())
    identity_is_neutral(row, pending.width())
  }
}

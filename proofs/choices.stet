// Products of a choice of factors.

part of model

pub spec fn have_width(factors: [Pauli], width: Int) -> Bool {
  width >= 0 and every at in 0..factors.size { factors[at].has_width(width) }
}

// Their products have real signs, and don't depend on the order.
pub spec fn are_commuting(factors: [Pauli], width: Int) -> Bool {
  opaque

  have_width(factors, width)
    and (every i in 0..factors.size { factors[i].is_hermitian() })
    and every i in 0..factors.size {
      every j in 0..factors.size { not anticommute(factors[i], factors[j]) }
    }
}

pub proof fn commuting_have_width(factors: [Pauli], width: Int) {
  require are_commuting(factors, width)

  claim have_width(factors, width)
}

pub proof fn same_choice(
  a: [Pauli],
  a_picks: [Bool],
  from: Int,
  to: Int,
  b: [Pauli],
  b_picks: [Bool],
  shift: Int,
  width: Int,
) {
  require 0 <= from, to <= a.size, 0 <= from + shift, to + shift <= b.size
  require every at in from..to {
    is_picked(a_picks, at) == is_picked(b_picks, at + shift)
      and (not is_picked(a_picks, at) or a[at] == b[at + shift])
  }

  decreases to - from

  claim chosen(a, a_picks, from, to, width) == chosen(b, b_picks, from + shift, to + shift, width)

  if to > from {
    same_choice(a, a_picks, from, to - 1, b, b_picks, shift, width)
  }
}

pub proof fn none_picked(
  factors: [Pauli],
  picks: [Bool],
  from: Int,
  middle: Int,
  to: Int,
  width: Int,
) {
  require from <= middle <= to, every at in middle..to { not is_picked(picks, at) }
  decreases to - middle

  claim chosen(factors, picks, from, to, width) == chosen(factors, picks, from, middle, width)

  if to > middle { none_picked(factors, picks, from, middle, to - 1, width) }
}

pub proof fn choice_splits(
  factors: [Pauli],
  picks: [Bool],
  from: Int,
  middle: Int,
  to: Int,
  width: Int,
) {
  require have_width(factors, width), 0 <= from <= middle <= to <= factors.size
  decreases to - middle

  spec first = chosen(factors, picks, from, middle, width)

  claim chosen(factors, picks, from, to, width)
    == first.times(chosen(factors, picks, middle, to, width))

  if to == middle {
    identity_is_neutral(first, width)
  } else {
    choice_splits(factors, picks, from, middle, to - 1, width)
    products_regroup(first, chosen(factors, picks, middle, to - 1, width), factors[to - 1])
  }
}

pub proof fn first_factor_splits(factors: [Pauli], picks: [Bool], from: Int, to: Int, width: Int) {
  require have_width(factors, width), 0 <= from < to <= factors.size

  spec rest = chosen(factors, picks, from + 1, to, width)

  claim chosen(factors, picks, from, to, width)
    == if is_picked(picks, from) { factors[from].times(rest) } else { rest }

  choice_splits(factors, picks, from, from + 1, to, width)
  identity_is_neutral(factors[from], width)
}

// If just the factor at `place` anticommutes with the other, that says whether it was picked.
pub proof fn choice_anticommutes(
  factors: [Pauli],
  picks: [Bool],
  from: Int,
  to: Int,
  other: Pauli,
  place: Int,
  width: Int,
) {
  require have_width(factors, width), other.has_width(width), 0 <= from, to <= factors.size
  require every at in from..to {
    not is_picked(picks, at) or anticommute(factors[at], other) == (at == place)
  }

  decreases to - from

  claim anticommute(chosen(factors, picks, from, to, width), other)
    == (from <= place < to and is_picked(picks, place))

  if to <= from {
    identity_is_neutral(other, width)
  } else {
    choice_anticommutes(factors, picks, from, to - 1, other, place, width)
    product_anticommutes(chosen(factors, picks, from, to - 1, width), factors[to - 1], other)
  }
}

pub proof fn choices_anticommute_alike(
  a: [Pauli],
  b: [Pauli],
  picks: [Bool],
  to: Int,
  a_other: Pauli,
  b_other: Pauli,
  width: Int,
) {
  require have_width(a, width),
    have_width(b, width),
    a_other.has_width(width),
    b_other.has_width(width),
    to <= a.size,
    to <= b.size
  require every at in 0..to { anticommute(a[at], a_other) == anticommute(b[at], b_other) }
  decreases to

  claim anticommute(chosen(a, picks, 0, to, width), a_other)
    == anticommute(chosen(b, picks, 0, to, width), b_other)

  if to <= 0 {
    identity_is_neutral(a_other, width)
    identity_is_neutral(b_other, width)
  } else {
    choices_anticommute_alike(a, b, picks, to - 1, a_other, b_other, width)
    product_anticommutes(chosen(a, picks, 0, to - 1, width), a[to - 1], a_other)
    product_anticommutes(chosen(b, picks, 0, to - 1, width), b[to - 1], b_other)
  }
}

pub proof fn choice_fits(factors: [Pauli], picks: [Bool], to: Int, qubit_count: Int) {
  require qubit_count >= 0, to <= factors.size, every at in 0..to { factors[at].fits(qubit_count) }
  decreases to

  claim chosen(factors, picks, 0, to, width_for(qubit_count)).fits(qubit_count)

  if to > 0 {
    choice_fits(factors, picks, to - 1, qubit_count)
    product_fits(
      chosen(factors, picks, 0, to - 1, width_for(qubit_count)),
      factors[to - 1],
      qubit_count,
    )
  }
}

pub proof fn commuting_choice(factors: [Pauli], picks: [Bool], to: Int, width: Int) {
  require are_commuting(factors, width), to <= factors.size
  decreases to

  spec product = chosen(factors, picks, 0, to, width)

  claim product.is_hermitian()
  claim every at in 0..factors.size { not anticommute(product, factors[at]) } by {
    choice_anticommutes(factors, picks, 0, to, factors[at], -1, width)
  }

  if to <= 0 {
    identity_is_neutral(identity(width), width)
  } else {
    commuting_choice(factors, picks, to - 1, width)
    product_is_hermitian(chosen(factors, picks, 0, to - 1, width), factors[to - 1], width)
  }
}

pub proof fn last_factors_commute(a: Pauli, b: Pauli, c: Pauli) {
  require a.cells.size == b.cells.size, b.cells.size == c.cells.size, not anticommute(b, c)

  claim a.times(b).times(c) == a.times(c).times(b)

  products_regroup(a, b, c)
  products_commute(b, c)
}

// A factor that's picked twice drops out.
pub proof fn choices_add(factors: [Pauli], a: [Bool], b: [Bool], sum: [Bool], to: Int, width: Int) {
  require are_commuting(factors, width), to <= factors.size
  require every at in 0..to { is_picked(sum, at) == (is_picked(a, at) != is_picked(b, at)) }
  decreases to

  claim chosen(factors, sum, 0, to, width)
    == chosen(factors, a, 0, to, width).times(chosen(factors, b, 0, to, width))

  commuting_have_width(factors, width)
  if to <= 0 {
    identity_is_neutral(identity(width), width)
  } else {
    (left, right, last) =
      (chosen(factors, a, 0, to - 1, width), chosen(factors, b, 0, to - 1, width), factors[to - 1])
    choices_add(factors, a, b, sum, to - 1, width)
    commuting_choice(factors, b, to - 1, width)
    last_factors_commute(left, right, last)
    products_regroup(left, right, last)
    products_regroup(left.times(last), right, last)
    second_product_cancels(left.times(right), last, width)
  }
}

pub spec fn differ_at(a: [Bool], b: [Bool], place: Int, count: Int) -> Bool {
  every at in 0..count { (is_picked(a, at) != is_picked(b, at)) == (at == place) }
}

// One factor can be moved to the end if it commutes with those after it.
pub proof fn toggles_on_right(
  factors: [Pauli],
  before: [Bool],
  after: [Bool],
  place: Int,
  to: Int,
  width: Int,
) {
  require have_width(factors, width),
    0 <= place < to <= factors.size,
    differ_at(before, after, place, to)
  require factors[place].is_hermitian(),
    every at in place + 1..to { not anticommute(factors[at], factors[place]) }
  decreases to

  claim chosen(factors, after, 0, to, width)
    == chosen(factors, before, 0, to, width).times(factors[place])

  earlier = chosen(factors, before, 0, to - 1, width)
  if to - 1 == place {
    second_product_cancels(earlier, factors[place], width)
  } else {
    toggles_on_right(factors, before, after, place, to - 1, width)
    last_factors_commute(earlier, factors[to - 1], factors[place])
  }
}

// It can be moved to the front if it commutes with those before it.
pub proof fn toggles_on_left(
  factors: [Pauli],
  before: [Bool],
  after: [Bool],
  place: Int,
  to: Int,
  width: Int,
) {
  require have_width(factors, width),
    0 <= place < to <= factors.size,
    differ_at(before, after, place, to)
  require factors[place].is_hermitian(),
    every at in 0..place { not anticommute(factors[at], factors[place]) }
  decreases to

  claim chosen(factors, after, 0, to, width)
    == factors[place].times(chosen(factors, before, 0, to, width))

  earlier = chosen(factors, before, 0, to - 1, width)
  if to - 1 == place {
    toggles_on_right(factors, before, after, place, to, width)
    choice_anticommutes(factors, before, 0, to, factors[place], -1, width)
    products_commute(chosen(factors, before, 0, to, width), factors[place])
  } else {
    toggles_on_left(factors, before, after, place, to - 1, width)
    products_regroup(factors[place], earlier, factors[to - 1])
  }
}

pub proof fn pick_toggles(
  factors: [Pauli],
  before: [Bool],
  after: [Bool],
  place: Int,
  to: Int,
  width: Int,
) {
  require are_commuting(factors, width),
    0 <= place < to <= factors.size,
    differ_at(before, after, place, to)

  claim chosen(factors, after, 0, to, width)
    == chosen(factors, before, 0, to, width).times(factors[place])

  toggles_on_right(factors, before, after, place, to, width)
}

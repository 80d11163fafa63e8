// Step 5 of a pass widens the reaches of a band's rows, to cover the factors that they took.

part of striped

// Adds each factor's reach to those of the band's rows that took it.
simd fn widen(edit reaches: [Reach], takers: [Bits], factor_reaches: [Reach]) {
  proved require takers.size == factor_reaches.size,
    reaches.size <= band_size,
    products.stay_within(takers, reaches.size)
  claim every row in 0..reaches.size {
    is_widened(reaches[row], (old reaches)[row], takers, factor_reaches, row, 64)
  }

  var common = Reach.max_value(), gained: Reach = 0, gainers = [no_bits; 64]
  for reach in reaches { common &= reach }

  for at, rows in takers {
    added = factor_reaches[at] & ~common
    spec (gainers_before, gained_before) = (gainers, gained)
    if added != 0 and has_any(rows) {
      gained |= added
      add_gainers(edit gainers, added, rows)
    }

    proof gainers_are_added(
      gainers, gained, gainers_before, gained_before, takers, factor_reaches, common, at,
      reaches.size,
    )
  }

  spec var done = 0
  var left = gained
  while left != 0 {
    invariant cell.are_left(left, gained, done)
      and are_widened(reaches, old reaches, takers, factor_reaches, done)
    decreases left

    stripe = masks.first_set_bit(left)
    left = masks.clear_first_set_bit(left)
    proof idle_stripes_are_widened(
      reaches,
      old reaches,
      gainers,
      gained,
      takers,
      factor_reaches,
      common,
      done,
      stripe,
    )
    spec before = reaches
    add_to_reaches(edit reaches, gainers[stripe], reach_of(stripe))
    proof stripe_is_widened(
      reaches,
      before,
      old reaches,
      gainers,
      gained,
      takers,
      factor_reaches,
      common,
      stripe,
    )
    spec done = stripe + 1
  }

  proof idle_stripes_are_widened(
    reaches,
    old reaches,
    gainers,
    gained,
    takers,
    factor_reaches,
    common,
    done,
    64,
  )
}

inline fn add_gainers(edit gainers: [Bits; 64], stripes: Reach, rows: Bits) {
  claim every stripe in 0..64 {
    gainers[stripe]
      == if has_bit(stripes, stripe) {
        cell.either((old gainers)[stripe], rows)
      } else {
        (old gainers)[stripe]
      }
  }

  each_set_bit(stripes, next => {
    invariant every stripe in 0..64 {
      gainers[stripe]
        == if stripe < next and has_bit(stripes, stripe) {
          cell.either((old gainers)[stripe], rows)
        } else {
          (old gainers)[stripe]
        }
    }

    cell.or_into(edit gainers[next], rows)
  })
}

inline fn add_to_reaches(edit reaches: [Reach], rows: Bits, added: Reach) {
  proved require reaches.size <= band_size,
    every row in reaches.size..band_size { not cell.has(rows, row) }
  claim every row in 0..reaches.size {
    reaches[row]
      == if cell.has(rows, row) { (old reaches)[row] | added } else { (old reaches)[row] }
  }

  for lane in 0..lanes {
    invariant every row in 0..reaches.size {
      reaches[row]
        == if row < 64 * lane and cell.has(rows, row) {
          (old reaches)[row] | added
        } else {
          (old reaches)[row]
        }
    }

    proof cell.lane_is_within(rows, lane, reaches.size)
    each_set_bit(rows[lane], bit => {
      invariant every row in 0..reaches.size {
        reaches[row]
          == if row < 64 * lane + bit and cell.has(rows, row) {
            (old reaches)[row] | added
          } else {
            (old reaches)[row]
          }
      }

      reaches[64 * lane + bit] |= added
    })
  }
}

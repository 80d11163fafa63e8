// Coins for the tests and benchmarks to measure with.
import stabilizer { Bit }

// The coin for a call that mustn't flip one.
pub fn no_coin() -> Bit {
  panic("the coin was flipped, though no outcome was undetermined")
}

// What a coin that fails fails with.
pub data OutOfCoins {}

// Counts a coin's flips, as in `state.measure(qubit, () => coin.flip(1))`.
pub type CountingCoin { pub readonly flip_count: Int }

pub fn CountingCoin.new() -> CountingCoin { CountingCoin { flip_count: 0 } }

// The caller chooses the side that it lands on.
pub fn CountingCoin.flip(edit self, side: Bit) -> Bit {
  @flip_count += 1
  side
}

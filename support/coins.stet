// Coins for the tests and benchmarks to measure with.
import stabilizer { Bit }

pub data NeedlessFlip {}

// The coin for a call that mustn't flip one. No test catches its failure.
pub fn no_coin() -> Bit { fail NeedlessFlip {} }

// The failure of a coin that's meant to fail.
pub data OutOfCoins {}

// Counts a coin's flips, as in `state.measure(qubit, () => coin.flip(1))`.
pub type CountingCoin { pub readonly flip_count: Int }

pub fn CountingCoin.new() -> CountingCoin { CountingCoin { flip_count: 0 } }

// The caller chooses the side that it lands on.
pub fn CountingCoin.flip(edit self, side: Bit) -> Bit {
  @flip_count += 1
  side
}

# Reviews

## 2027-01-08, at 133c815
I found no wrong answer, and two bugs of speed. I tried the package from a built program that had
added it, on four cores.
- 4.1 million mixed calls agreed with a separately written simulator, at 22 sizes from 1 to 4,100
  qubits. They were gates, circuits, undoing, measurements, resets, operators, copies, `==` and
  `stabilizers()`, with refused circuits and failed coins among them. Each coin flip was counted.
- Operator text read, printed and was refused as NOTES.md says, for every text of up to six
  characters from `+-IXY01 é`, and for numbers around 2³¹, 2⁶³ and 2⁶⁴, with leading zeros or not.
- A state of no qubits, extreme qubit numbers, 32 copies reset in parallel and the demo were right.
- I timed resets against doing them by hand, on ten kinds of state, in three orders, with four coins.

### Bugs
Both use this state, in which every tenth qubit is random, and the others hold the parity so far.
It takes about half a second to make for n = 60,000. The coin is `() => rng.below(2)`.

```stet
var state = State.new(n), rng = random.new(1)
for q in 0..n {
  if q % 10 == 0 { state.apply(:hadamard(q)) } else { state.apply(:cnot(q - 1, q)) }
  if q % 10 == 1 and q > 1 { state.apply(:cnot(q - 2, q)) }
}
```

Each time below includes one gate at the end, which pays for any collapses that are still waiting.

**1. Measuring every qubit takes minutes where seconds would do.** Measure each qubit once, in
order. That should be no slower than the same loop with a needless `:phase(0)` after every 640th
measurement, which gives the same outcomes. It's over 100 times slower on 60,000 qubits.

| | 5,000 qubits | 10,000 | 30,000 | 60,000 |
|-|-:|-:|-:|-:|
| Just measuring | 26 ms | 163 ms | 6.9 s | 173 s |
| With the needless gates | 7 ms | 20 ms | 0.12 s | 1.5 s |

README.md does warn of a row product for each waiting collapse, and NOTES.md lets a certain
measurement be slower. But a tenth of these measurements are undetermined, and README.md tells
users that it's fastest to take measurements together, and that a certain one takes n/64 operations.

**2. Resets can be 60 times slower than doing them by hand.** Measure qubits 0, 10, 20 and so on,
and then reset every qubit in order. The ticket says that a reset "is no slower than doing the same
by hand". Here that's `measure`, and then reading and applying `X{q}` if it gave 1.

| | 5,000 qubits | 10,000 | 30,000 | 60,000 |
|-|-:|-:|-:|-:|
| `reset` | 6.9 ms | 35 ms | 758 ms | 29 s |
| By hand | 2.3 ms | 9 ms | 54 ms | 0.48 s |

The gap can be wide on 5,000 qubits too. Apply Hadamards to the first 500, and a controlled-not from
each qubit to the next. Measure those 500, with a coin from `random.new(2)`, so that the last gives
0. Resetting every qubit in order then takes 12.7 ms, against 0.4 ms by hand.

### For the owner to decide
README.md names each of these costs, but a user may not expect their size.
- Should `==` copy a state whose collapses are waiting? On 100,000 qubits, a Hadamard, a reset with
  a coin that gives 1 and `== State.new(n)` peak at 5.5 GiB. With that reset done by hand, they peak
  at 0.8 GiB. On a laptop, the first could run out of memory.
- Should measurements of a lone X share passes, as those of a lone Z do? Measuring `X{q}` on each of
  10,000 scrambled qubits takes 5.4 s. Hadamards, `measure` on each and Hadamards again leave an
  equal state in 0.2 s.

## 2027-01-08, a second review, at e58b8fb
The code is the same, so I looked where the first review didn't. I found no wrong answer, and one
more bug of speed, which only matters on tens of thousands of qubits.
- On five sizes from 32,768 to 66,000 qubits, I scattered the qubits into groups, each of which also
  had a small state of its own. 1.4 million measurements and resets agreed, as did their coin flips,
  peeks at operators and the final stabilizers, with long circuits run and undone between them.
  Resetting a third of the qubits in opposite orders, with the same outcomes, left equal states.
- On 16 to 2,100 qubits, that trial gave the same answers in a release, a development build and
  JavaScript, on one core and under Valgrind. It also did in eight tasks at once.
- A state made as a constant, a coin that's itself a reset of another state, and resets in a
  recursion 5,000 deep were right. A caller with 400 calls written out builds in 5 to 13 s.
- In surface codes of distance 51 and 101, with one helper or one for each check, resets were as
  fast as by hand, or faster. The four experiments give the answers that they did before resets were
  added, and their best times are within a tenth of what they were.
- On ten kinds of state of 5,000 qubits, I timed reading back the stabilizers, measuring them on a
  new state, `==` in both orders, and measuring every qubit in two bases and three orders.

### Bug
**`a == b` can take minutes where `b == a` takes a second.** Make the cat state in two ways.

```stet
var built = State.new(n), measured = State.new(n)
built.apply(:hadamard(0))
for q in 1..n { built.apply(:cnot(q - 1, q)) }
_ = measured.measure_operator(Operator.parse("X".repeat(n)), () => 0)
```

Both orders rightly give true. They ask the same question, so they should take about as long, but
one is up to 190 times slower.

| | 5,000 qubits | 10,000 | 30,000 | 60,000 | 100,000 |
|-|-:|-:|-:|-:|-:|
| `built == measured` | 2 ms | 12 ms | 84 ms | 0.35 s | 0.92 s |
| `measured == built` | 28 ms | 164 ms | 4.1 s | 36 s | 173 s |

README.md does say that `==` takes longer once a state has collapsed, by about this much. It doesn't
say that the order matters, so a user can't know that the wait is needless.

### For the owner to decide
- Should one measurement make `stabilizers()` over 50 times slower on a simple state? On 60,000
  qubits, it takes 25 s for `measured` above, and 0.44 s for `built`. README.md names this cost.
- NOTES.md says that memory "is only taken as it's used". Should a simple state then stay small?
  These two don't, though both are within README.md's n²/2 bytes.
  - Eight rounds of a Hadamard on each of 100,000 qubits peak at 4.7 GiB in one `run`, and at
    0.4 GiB by `apply`.
  - Making a Bell pair of each two neighbors peaks at 0.1 GiB on 30,000 qubits, 0.9 GiB on 60,000
    and 3.3 GiB on 100,000.

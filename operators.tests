// Reading operators from text, and printing them.
import random

fn reprint(text: Str) -> Text {
  operator = Operator.parse(text) catch error { return "{error}" }
  "{operator}"
}

test reprint {
  "XX"                         => "+XX"
  "+IXYZI"                     => "+IXYZI"
  "-II"                        => "-II"
  "+"                          => "+"
  "-"                          => "-"
  "-Z1 Z0"                     => "-Z1 Z0"
  "X3 Z4000 Y17"               => "+X3 Z4000 Y17"
  "Y0000000000000000000000007" => "+Y0000000000000000000000007"
  "X9223372036854775807"       => "+X9223372036854775807"

  ""                           => "expected an operator at position 0"
  "xz"                         => "expected I, X, Y or Z at position 0"
  "iXX"                        => "expected I, X, Y or Z at position 0"
  "+-X"                        => "expected I, X, Y or Z at position 1"
  "X Z"                        => "expected I, X, Y or Z at position 1"
  "XZ1"                        => "expected I, X, Y or Z at position 2"
  "X-1"                        => "expected I, X, Y or Z at position 1"
  "- X0"                       => "expected I, X, Y or Z at position 1"
  "XX\n"                       => "expected I, X, Y or Z at position 2"
  "X⊗Z"                        => "expected I, X, Y or Z at position 1"
  "I0"                         => "expected X, Y or Z at position 0"
  "X0  Z1"                     => "expected X, Y or Z at position 3"
  "X0 "                        => "expected X, Y or Z at position 3"
  "X0 Z"                       => "expected a qubit's number at position 4"
  "X0 Z+1"                     => "expected a qubit's number at position 4"
  "X0Z1"                       => "expected a space at position 2"
  "X0\tZ1"                     => "expected a space at position 2"
  "X0 Z0"                      => "a qubit is named for the second time at position 4"
  "-X7 Y1 X07 ?"               => "a qubit is named for the second time at position 8"
  "X9223372036854775808"       => "a qubit's number is too large at position 1"
  "X99999999999999999999"      => "a qubit's number is too large at position 1"
}

test "both forms give a term for each X, Y and Z" {
  (y, z) = (Term { letter: :y, qubit: 1 }, Term { letter: :z, qubit: 3 })
  (full, short) = (Operator.parse("-IYIZI"), Operator.parse("Z3 Y1"))
  expect full.terms == [y, z] and full.is_negative and full.letter_count == 5
  expect short.terms == [z, y] and not short.is_negative and short.letter_count is none
}

// The two forms, described a word at a time.
fn is_operator(text: Str) -> Bool {
  body = text.strip_prefix("+") else text.strip_prefix("-") else text
  if body.bytes.all(byte => "IXYZ".has(byte)) { return not text.is_empty() }

  var qubits = List<Int>()
  for word in body.bytes.split(' ') {
    if word.is_empty() or word[0] is not 'X' | 'Y' | 'Z' { return false }
    qubit = word[1..].parse_digits(10) else return false
    if qubits.has(qubit) { return false }
    qubits.push(qubit)
  }

  true
}

fn expect_read_or_refused(text: Str) {
  if is_operator(text) {
    expect reprint(text) == if text[0] is '+' | '-' { "{text}" } else { "+{text}" }
  } else {
    expect Operator.parse(text) fails ParseError { position, .. } and position <= text.size
  }
}

test "any text is read or refused" (text: Text) { expect_read_or_refused(text) }

test "text that's nearly an operator is read only if it is one" (seed: Int) {
  pieces = ["X0", " Y1", " Z2", " X10", "X", "Y", "Z", "I", " ", "+", "-", "0", "9999999999", "é"]
  var rng = random.new(seed)
  for _ in 0..50 {
    expect_read_or_refused(
      List.filled_by(rng.below(6), _ => pieces[rng.below(pieces.size)]).join("")
    )
  }
}

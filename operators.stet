// Reads products of Xs, Ys and Zs, such as "-XZZX" and "X3 Z4000", from text.

// Each letter is i^turns X^has_x Z^has_z.
pub table Letter | has_x: Bool | has_z: Bool | turns: u8 {
  x              | true        | false       | 0
  y              | true        | true        | 1
  z              | false       | true        | 0
}

pub data Term { letter: Letter, qubit: Int }

pub type Operator {
  written: Text,  // It always has its sign.
  internal readonly is_negative: Bool,
  internal readonly letter_count: Size?,  // Only the full form has one.

  // They're in the order written. An I has no term, so that it costs nothing to use.
  internal readonly terms: List<Term>,
}
  claim are_distinct(@terms)

pub Operator is Shown {
  fn text(self) -> Text { @written }
}

// The text's first fault. Its position counts from 0, and is the text's size if it ended too soon.
pub data ParseError { problem: ParseProblem, position: Size }

pub table ParseProblem | message: Str {
  empty                | "expected an operator"
  expected_letter      | "expected I, X, Y or Z"
  expected_term        | "expected X, Y or Z"
  expected_number      | "expected a qubit's number"
  expected_space       | "expected a space"
  number_too_large     | "a qubit's number is too large"
  repeated_qubit       | "a qubit is named for the second time"
}

pub ParseError is Shown {
  fn text(self) -> Text { "{@problem.message} at position {@position}" }
}

// Reads an optional + or -, and then either a letter for every qubit, as in "-XZZXI", or terms with
// single spaces between them, as in "-X3 Z4000 Y17".
pub fn Operator.parse(text: Str) -> Operator fails ParseError {
  claim if is_sign_and_letters(text.bytes) {
    succeeds
      and result.is_negative == (text[0] == '-')
      and result.letter_count == text.size - 1
      and result.terms == terms_in(text.bytes, 1, text.size)
  }

  if text.is_empty() { fail ParseError { problem: :empty, position: 0 } }

  start = Int(text[0] is '+' | '-')
  is_short = text.get(start + 1) is some(second) and second.is_digit()
  terms = if is_short { read_short(text.bytes, start) } else { read_full(text.bytes, start) }
  Operator {
    written: if start == 0 { "+{text}" } else { text },
    is_negative: text[0] == '-',
    letter_count: if is_short { none } else { text.size - start },
    terms,
  }
}

table letter_of(byte: u8) -> Letter? {
  'X'  => :x
  'Y'  => :y
  'Z'  => :z
  else => none
}

fn read_full(text: [u8], start: Size) -> List<Term> fails ParseError {
  claim succeeds == every at in start..text.size { text[at] is 'I' | 'X' | 'Y' | 'Z' }
  claim if succeeds {
    are_distinct(result) and result == terms_in(text, start, text.size)
  }

  var terms = List<Term>()
  for position in start..text.size {
    invariant are_distinct(terms) and terms_fit(terms, position - start)

    if text[position] == 'I' { continue }
    letter = letter_of(text[position]) else fail ParseError { problem: :expected_letter, position }
    terms.push(Term { letter, qubit: position - start })
  }

  terms
}

fn read_short(text: [u8], start: Size) -> List<Term> fails ParseError {
  claim if succeeds { are_distinct(result) }

  var terms = List<Term>(), named = Set<Int>(), position = start
  loop {
    invariant are_distinct(terms) and every earlier in terms { named.has(earlier.qubit) }
    decreases text.size - position

    (term, end) = read_term(text, position)
    if not named.add(term.qubit) {
      fail ParseError { problem: :repeated_qubit, position: position + 1 }
    }

    terms.push(term)
    if end == text.size { return terms }
    if text[end] != ' ' { fail ParseError { problem: :expected_space, position: end } }
    position = end + 1
  }
}

const digits = ascii_set("0123456789")

// Returns the term that starts there, and where it ends.
fn read_term(text: [u8], start: Size) -> (Term, Size) fails ParseError {
  claim if succeeds { start < result.1 <= text.size }

  letter = (if start < text.size { letter_of(text[start]) } else { none })
    else fail ParseError { problem: :expected_term, position: start }

  position = start + 1
  end = text.skip(position, digits)
  if end == position { fail ParseError { problem: :expected_number, position } }
  qubit = text[position..end].parse_digits(10)
    else fail ParseError { problem: :number_too_large, position }
  (Term { letter, qubit }, end)
}

// The claims are written in these terms.

// Whether a state of that many qubits accepts the operator.
pub spec fn Operator.fits(self, qubit_count: Int) -> Bool {
  (@letter_count else qubit_count) == qubit_count and terms_fit(@terms, qubit_count)
}

pub spec fn terms_fit(terms: [Term], qubit_count: Int) -> Bool {
  every at in 0..terms.size { terms[at].fits(qubit_count) }
}

pub spec fn Term.fits(self, qubit_count: Int) -> Bool { 0 <= @qubit < qubit_count }

pub spec fn are_distinct(terms: [Term]) -> Bool {
  every later in 0..terms.size {
    every at in 0..later { terms[at].qubit != terms[later].qubit }
  }
}

pub spec fn is_sign_and_letters(text: [u8]) -> Bool {
  text.size > 0
    and text[0] is '+' | '-'
    and every at in 1..text.size { text[at] is 'I' | 'X' | 'Y' | 'Z' }
}

// The terms that the letters in `start..end` stand for.
pub spec fn terms_in(text: [u8], start: Size, end: Size) -> [Term] {
  if not start < end <= text.size { return [] }
  (earlier, qubit) = (terms_in(text, start, end - 1), end - 1 - start)
  match text[end - 1] {
    'X' => earlier + [Term { letter: :x, qubit }]
    'Y' => earlier + [Term { letter: :y, qubit }]
    'Z' => earlier + [Term { letter: :z, qubit }]
    else => earlier
  }
}

// Different letters on the same qubit anticommute.
pub spec fn Term.clashes_with(self, other: Term) -> Bool {
  @qubit == other.qubit and @letter != other.letter
}

// Whether it clashes with an odd number of the first `count` terms.
pub spec fn Term.clashes_oddly(self, terms: [Term], count: Int) -> Bool {
  0 < count <= terms.size and @clashes_oddly(terms, count - 1) != @clashes_with(terms[count - 1])
}

// Whether the first `count` terms have an odd number of clashes with the others.
pub spec fn clash_oddly(terms: [Term], count: Int, others: [Term]) -> Bool {
  0 < count <= terms.size
    and clash_oddly(terms, count - 1, others) != terms[count - 1].clashes_oddly(others, others.size)
}

pub spec fn Operator.commutes_with(self, other: Operator) -> Bool {
  not clash_oddly(@terms, @terms.size, other.terms)
}

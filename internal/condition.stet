// The condition of a plural rule, such as "v = 0 and i % 10 = 2..4". The syntax is that of
// Unicode's CLDR, so that a real language's rules can be copied from there.

import scan
import ./number { Number, Digit, value_of, to_int, without_trailing_zeros }

// It holds if all the relations in one of the alternatives do.
pub type Condition { alternatives: List<List<Relation>> }

type Relation { operand: Operand, modulus: Modulus?, is_negated: Bool, ranges: List<Range> }
type Modulus = Int where it > 0
type Range { low: Int, high: Int }

// For -1.50, these are 1.5, 1, 2, 1, 50, 5 and 0.
table Operand    | letters: Str {
  size           | "n"
  whole          | "i"
  places         | "v"
  trimmed_places | "w"
  fraction       | "f"
  trimmed        | "t"
  exponent       | "ce"  // It's only for short forms such as "1.2M", which are never displayed.
}

pub fn Condition.parse(text: Str) -> Condition fails scan.ParseError {
  var input = scan.new(text.cut('@').0)  // CLDR puts sample numbers after an @.
  var alternatives = List<List<Relation>>(), relations = List<Relation>()
  loop {
    relations.push(parse_relation(edit input))
    if input.eat_keyword("and", letters) { continue }

    alternatives.push(replace(edit relations, []))
    if not input.eat_keyword("or", letters) { break }
  }

  if input.skip_to_token() is not none { fail input.error("expected \"and\", \"or\" or the end") }
  Condition { alternatives }
}

pub fn Condition.holds(self, number: Number) -> Bool {
  claim result == @is_true_of(number)

  @alternatives.any(relations => relations.all(relation => relation.holds(number)))
}

// What a condition means, in exact arithmetic on a number of any size.
pub spec fn Condition.is_true_of(self, number: Number) -> Bool {
  any relations in @alternatives {
    every relation in relations { relation.is_true_of(number) }
  }
}

spec fn Relation.is_true_of(self, number: Number) -> Bool {
  whole_part = match @operand {
    :size | :whole => value_of(number.whole)
    :places => number.fraction.size
    :trimmed_places => without_trailing_zeros(number.fraction).size
    :fraction => value_of(number.fraction)
    :trimmed => value_of(without_trailing_zeros(number.fraction))
    :exponent => 0
  }

  value = if @modulus is some(modulus) { whole_part % modulus } else { whole_part }

  // A range has only whole numbers in it, so 1.5 isn't in 1..2.
  is_whole = @operand != :size or every digit in number.fraction { digit == 0 }
  @is_negated != (is_whole and any range in @ranges { range.low <= value <= range.high })
}

fn Relation.holds(self, number: Number) -> Bool {
  claim result == @is_true_of(number)

  if @operand == :size and number.fraction.any(digit => digit != 0) { return @is_negated }

  value = match @operand {
    :size | :whole => @reduce_digits(number.whole)
    :places => @reduce(number.fraction.size)
    :trimmed_places => @reduce(without_trailing_zeros(number.fraction).size)
    :fraction => @reduce_digits(number.fraction)
    :trimmed => @reduce_digits(without_trailing_zeros(number.fraction))
    :exponent => @reduce(0)
  }

  @is_negated != (value is some(n) and @ranges.any(range => range.low <= n <= range.high))
}

fn Relation.reduce(self, n: Size) -> Int? {
  if @modulus is some(modulus) { n % modulus } else { n }
}

// Returns none if there's no modulus and the value is too large to be in any range.
fn Relation.reduce_digits(self, digits: [Digit]) -> Int? {
  if @modulus is some(modulus) { remainder(digits, modulus) } else { to_int(digits) }
}

fn remainder(digits: [Digit], modulus: Modulus) -> Int {
  claim result == value_of(digits) % modulus

  var left = 0
  for digit in digits { left = Int((i128(left) * 10 + digit) % modulus) }

  left
}

const letters = ascii_set_where(c => c is 'a'..='z')
const numerals = ascii_set("0123456789")

fn parse_relation(edit input: scan.Scanner) -> Relation {
  claim input.remaining() <= (old input).remaining()

  _ = input.skip_to_token()
  start = input.offset()
  word = input.eat_word(letters)
  operand = Operand.all.first_where(known => word.size == 1 and known.letters.contains(word))
    else fail input.error_at(start, "expected n, i, v, w, f, t, c or e")

  modulus = if input.eat_token("%") { parse_modulus(edit input) } else { none }
  is_negated = input.eat_token("!=")
  if not is_negated and not input.eat_token("=") { fail input.error("expected = or !=") }

  var ranges: List<Range> = [parse_range(edit input)]
  while input.eat_token(",") { ranges.push(parse_range(edit input)) }
  Relation { operand, modulus, is_negated, ranges }
}

fn parse_modulus(edit input: scan.Scanner) -> Modulus {
  Modulus.of(parse_integer(edit input)) else fail input.error("can't divide by 0")
}

fn parse_range(edit input: scan.Scanner) -> Range {
  low = parse_integer(edit input)
  high = if input.eat_token("..") { parse_integer(edit input) } else { low }
  if high < low { fail input.error("the range {low}..{high} is backward") }
  Range { low, high }
}

fn parse_integer(edit input: scan.Scanner) -> Int {
  written = input.eat_word(numerals)
  if written.is_empty() { fail input.error("expected a whole number") }
  written.to_int() else fail input.error("{written} is too large")
}

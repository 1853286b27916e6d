fn holds(condition: Str, number: Str) -> Bool {
  Condition.parse(condition).holds(Number.parse(number) else panic("not a number"))
}

fn complaint(condition: Str) -> Text {
  _ = Condition.parse(condition) catch e { return "{e.column}: {e.message}" }
  "accepted"
}

test "each operand has CLDR's meaning" {
  expect holds("i = 12 and v = 4 and w = 3 and f = 340 and t = 34 and c = 0 and e = 0", "-12.0340")
  expect holds("n = 1 and i = 1 and v = 2 and w = 0 and f = 0 and t = 0", "1.00")
}

test "a number with a fraction is in no range" {
  expect not holds("n = 1..2", "1.5")
  expect holds("n != 1..2", "1.5")
  expect not holds("n % 10 = 1", "21.5")
  expect holds("n % 10 = 1", "21.0")
}

test "'and' binds more tightly than 'or'" (n: u8) {
  expected = (n % 10 is 2..=4 | 7 and n % 100 is not 12..=14) or n == 0
  expect holds("n % 10 = 2..4, 7 and n%100!=12..14 or n = 0", "{n}") == expected
}

test "a number that's too large for an Int still gets the right answer" {
  huge = "18446744073709551617"  // This is 1 more than 2 to the 64th.
  expect not holds("i = 1", huge)
  expect holds("i != 0..9223372036854775807", huge)
  expect holds("i % 100 = 17", huge)
  expect holds("i % 9223372036854775807 = 3", huge)
}

test "CLDR's samples are ignored" {
  expect holds("i = 1 and v = 0 @integer 1 @decimal 1.0~1.5, …", "1")
}

test "a bad condition is refused, with the place and the reason" {
  expect complaint("") == "1: expected n, i, v, w, f, t, c or e"
  expect complaint("n = 1 or ce = 2") == "10: expected n, i, v, w, f, t, c or e"
  expect complaint("n > 1") == "3: expected = or !="
  expect complaint("n = -1") == "5: expected a whole number"
  expect complaint("n = 1.5") == "6: expected \"and\", \"or\" or the end"
  expect complaint("n % 0 = 1") == "6: can't divide by 0"
  expect complaint("n = 4..2") == "9: the range 4..2 is backward"
  expect complaint("n = 9223372036854775808") == "24: 9223372036854775808 is too large"
}

// Reading a condition isn't proved, so these write one out, and work out its meaning separately.
type Letter = n | i | v | w | f | t | c | e
type Small = Int where 0 <= it <= 12
type Places = Int where 0 <= it <= 2
type Span { low: Small, extra: Small }
type Term { letter: Letter, modulus: Small, is_negated: Bool, first: Span, more: List<Span> }
type Joined { is_or: Bool, term: Term }

fn Term.written(self, space: Str) -> Text {
  spans = ([@first] + @more).map(span => {
    if span.extra == 0 { "{span.low}" } else { "{span.low}..{span.low + span.extra}" }
  })

  remainder = if @modulus == 0 { "" } else { "{space}%{space}{@modulus}" }
  sign = if @is_negated { "!=" } else { "=" }
  "{@letter.name}{remainder}{space}{sign}{space}{spans.join(",{space}")}"
}

fn Term.is_met(self, whole: Int, fraction: Int, places: Int) -> Bool {
  var trimmed = fraction, trimmed_places = places
  while trimmed_places > 0 and trimmed % 10 == 0 {
    trimmed /= 10
    trimmed_places -= 1
  }

  operand = match @letter {
    :n | :i => whole
    :v => places
    :w => trimmed_places
    :f => fraction
    :t => trimmed
    :c | :e => 0
  }

  value = if @modulus == 0 { operand } else { operand % @modulus }
  is_listed = ([@first] + @more).any(span => span.low <= value <= span.low + span.extra)
  @is_negated != (is_listed and (@letter != :n or fraction == 0))
}

test "a generated condition means what it says" (first: Term, rest: List<Joined>, places: Places) {
  space = each("", " ")
  terms = rest.first_items(3)
  written = first.written(space)
    + terms
      .map(next => " {if next.is_or { "or" } else { "and" }} {next.term.written(space)}")
      .join("")

  for whole in 0..26 {
    for hundredths in [0, 1, 10, 12, 50] {
      fraction = hundredths / 10.pow(2 - places)
      var earlier_holds = false, latest_holds = first.is_met(whole, fraction, places)
      for next in terms {
        if next.is_or { earlier_holds = earlier_holds or latest_holds }
        latest_holds = (next.is_or or latest_holds) and next.term.is_met(whole, fraction, places)
      }

      number = if places == 0 { "{whole}" } else { "{whole}.{fraction.zero_pad(places)}" }
      expect holds(written, number) == (earlier_holds or latest_holds)
    }
  }
}

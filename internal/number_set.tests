import ./fixtures { number }

fn exactly(text: Str) -> Displayed { Displayed { number: number(text) } }
fn capped(text: Str) -> Displayed { Displayed { number: number(text), is_capped: true } }

fn any_set() -> NumberSet {
  numbers = each("", "1", "2", "1 2").words().map(number)
  if each(false, true) { NumberSet.all_but(numbers) } else { NumberSet.only(numbers) }
}

test "a set has the numbers that it's given, or all of the others" {
  (only, all_but) = (NumberSet.only([number("1")]), NumberSet.all_but([number("1")]))
  expect only.has(exactly("1")) and not all_but.has(exactly("1"))

  other = each(exactly("2"), exactly("1.0"), capped("1"))
  expect all_but.has(other) and not only.has(other)
}

test "two sets give their union and their intersection" {
  (first, second) = (any_set(), any_set())
  var either = copy first, both = copy first
  either.add_all(second)
  both.retain_all(second)

  tried = each(exactly("1"), exactly("2"), exactly("3"), capped("2"))
  expect either.has(tried) == (first.has(tried) or second.has(tried))
  expect both.has(tried) == (first.has(tried) and second.has(tried))
}

import ./fixtures { number }

fn any_set() -> NumberSet {
  numbers = each("", "1", "2", "1 2").words().map(number)
  if each(false, true) { NumberSet.all_but(numbers) } else { NumberSet.only(numbers) }
}

test "a set has the numbers that it's given, or all of the others" {
  (only, all_but) = (NumberSet.only([number("1")]), NumberSet.all_but([number("1")]))
  expect only.has(number("1")) and not all_but.has(number("1"))

  other: Number? = each(number("2"), number("1.0"), none)
  expect all_but.has(other) and not only.has(other)
}

test "two sets give their union and their intersection" {
  (first, second) = (any_set(), any_set())
  var either = copy first, both = copy first
  either.add_all(second)
  both.retain_all(second)

  tried: Number? = each(number("1"), number("2"), number("3"), none)
  expect either.has(tried) == (first.has(tried) or second.has(tried))
  expect both.has(tried) == (first.has(tried) and second.has(tried))
}

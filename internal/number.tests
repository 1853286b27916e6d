fn rounded(text: Str, min: u8, max: u8) -> Text {
  number = Number.parse(text) else panic("not a number")
  "{number.rounded(Decimals { min, max })}"
}

test "only plain decimal numbers are read" {
  expect Number.parse("-012.50") == Number { is_negative: true, whole: [1, 2], fraction: [5, 0] }

  bad = each("", "-", ".", "1.", ".5", "1.2.3", "--1", "+1", " 1", "1,000", "1e3", "NaN", "+Inf")
  expect Number.parse(bad) is none
}

test "a half rounds away from zero, and may carry into a new digit" {
  expect rounded("2.5", 0, 0) == "3"
  expect rounded("-2.5", 0, 0) == "-3"
  expect rounded("2.4999", 0, 0) == "2"
  expect rounded("1.005", 2, 2) == "1.01"
  expect rounded("999.995", 2, 2) == "1000.00"
}

test "zeros at the end are shown only up to the minimum" {
  expect rounded("1", 1, 3) == "1.0"
  expect rounded("1.2500", 1, 3) == "1.25"
  expect rounded("0.96", 0, 1) == "1"
}

test "a number that rounds to zero has no minus sign" {
  expect rounded("-0.04", 1, 1) == "0.0"
  expect rounded("-0", 0, 0) == "0"
  expect rounded("-0.05", 1, 1) == "-0.1"
}

test "no number is too large" {
  expect rounded("9".repeat(400) + ".5", 0, 0) == "1" + "0".repeat(400)
}

type Places = u8 where it <= 4

test "rounding agrees with integer arithmetic" (thousandths: i32, a: Places, b: Places) {
  (fewest, most) = (min(a, b), max(a, b))
  size = Int(thousandths).abs()
  sign = if thousandths < 0 { "-" } else { "" }

  var units = (size * 10.pow(most) + 500) / 1000, places = Int(most)
  while places > fewest and units % 10 == 0 {
    units /= 10
    places -= 1
  }

  var expected = "{if units == 0 { "" } else { sign }}{units / 10.pow(places)}"
  if places > 0 { expected.add(".{(units % 10.pow(places)).zero_pad(places)}") }
  expect rounded("{sign}{size / 1000}.{(size % 1000).zero_pad(3)}", fewest, most) == expected
}

test "a count has the digits that it's written with" (drawn: Size) {
  count = each(drawn, 0, 9, 10, Int.max_value())
  expect Number.of_count(count) == Number.parse("{count}")
}

// Lemmas about the values of decimal digits.

part of number

proof fn zeros_in_front_add_nothing(digits: [Digit], count: Int) {
  require 0 <= count <= digits.size, is_zero(digits[..count])

  claim value_of(digits[count..]) == value_of(digits)
}

proof fn later_digits_are_dropped(whole: [Digit], a: [Digit], b: [Digit], places: Int) {
  require every at in 0..places { decimal(a, at) == decimal(b, at) }

  claim units_of(value_of(whole), a, places) == units_of(value_of(whole), b, places)
}

proof fn no_units_in_zero(whole: [Digit], fraction: [Digit], places: Int) {
  claim (units_of(value_of(whole), fraction, places) == 0)
    == (is_zero(whole) and every at in 0..places { decimal(fraction, at) == 0 })
}

proof fn units_of_all_digits(whole: [Digit], fraction: [Digit], places: Int) {
  require 0 <= places <= fraction.size

  claim units_of(value_of(whole), fraction, places) == value_of(whole + fraction[..places])
}

// The decimals only settle a comparison if the whole part is the limit itself.
proof fn units_against_a_limit(whole: Int, fraction: [Digit], places: Int, limit: Int) {
  require places >= 0

  claim (units_of(whole, fraction, places) >= limit * 10.power(places)) == (whole >= limit)
  claim (units_of(whole, fraction, places) > limit * 10.power(places))
    == (whole > limit or (whole == limit and any at in 0..places { decimal(fraction, at) != 0 }))

  if places > 0 { units_against_a_limit(whole, fraction, places - 1, limit) }
}

proof fn value_of_joined(front: [Digit], back: [Digit]) {
  claim value_of(front + back) == value_of(front) * 10.power(back.size) + value_of(back)
}

proof fn nines(digits: [Digit]) {
  require every digit in digits { digit == 9 }

  claim value_of(digits) + 1 == 10.power(digits.size)
}

proof fn carries(before: [Digit], after: [Digit], at: Int) {
  require 0 <= at < before.size, before.size == after.size
  require after[..at] == before[..at], after[at] == before[at] + 1
  require every i in at + 1..before.size { before[i] == 9 and after[i] == 0 }

  claim value_of(after) == value_of(before) + 1

  if at < before.size - 1 {
    carries(before[..before.size - 1], after[..after.size - 1], at)
  }
}

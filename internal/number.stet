// Numbers as a reader sees them. They're kept as decimal digits, since 1 and 1.0 can take different
// wording, and so that no number is too large or is changed by a conversion to binary.

part proofs/number

pub type Digit = u8 where it <= 9

pub type Number {
  pub readonly is_negative: Bool,
  pub readonly whole: List<Digit>,
  pub readonly fraction: List<Digit>,
}
  // `whole` has at least one digit, and no zeros in front. Zero is never negative.
  claim @whole == [0] or (@whole.size > 0 and @whole[0] != 0)
  claim not (@is_negative and is_zero(@whole) and is_zero(@fraction))

// How many decimals are shown. Zeros at the end are dropped, down to `min`.
pub data Decimals { min: u8, max: u8 }

pub const zero = Number.of_count(0)

// Reads digits with an optional minus sign and decimal point, as in "-12.50".
pub fn Number.parse(text: Str) -> Number? {
  claim (result is not none) == is_plain_number(text.bytes)

  // All that's lost is any zeros in front, and the sign of a zero.
  claim if result is some(number) {
    value_of(number.whole) == value_of(as_digits(whole_of(text.bytes)))
      and number.fraction == as_digits(fraction_of(text.bytes) else [])
      and number.is_negative
        == (text.starts_with("-") and not (is_zero(number.whole) and is_zero(number.fraction)))
  }

  (whole, fraction) = text.trim_prefix("-").cut('.')
  fraction_digits = if fraction is some(written) { try parse_digits(written) } else { [] }
  normalized(text.starts_with("-"), try parse_digits(whole), fraction_digits)
}

pub fn Number.of_count(count: Int) -> Number {
  proved require count >= 0

  claim result.is_exactly(count)

  normalized(false, digits_of(count), [])
}

pub spec fn Number.is_exactly(self, count: Int) -> Bool {
  value_of(@whole) == count and @fraction.size == 0 and not @is_negative
}

// Returns the number that's displayed for this one. A half rounds away from zero.
pub fn Number.rounded(self, decimals: Decimals) -> Number {
  claim result.fraction.size >= decimals.min
  claim result.fraction.size <= max(decimals.min, decimals.max)
  claim result.fraction.size == decimals.min or result.fraction.last() != 0

  // It's the nearest number that has `max` decimals.
  claim result.units(decimals.max) == (@units(Int(decimals.max) + 1) + 5) / 10
  claim result.is_negative == (@is_negative and result.units(decimals.max) > 0)

  claim (result == self) == @can_be_shown(decimals)

  // No reader is misled by more than half of the last place.
  claim -5 < result.units(Int(decimals.max) + 1) - @units(Int(decimals.max) + 1) <= 5

  var whole = @whole, fraction = copy @fraction.first_items(decimals.max)
  spec cut = fraction
  proof later_digits_are_dropped(@whole, @fraction, cut, decimals.max)
  if @fraction.get(decimals.max) is some(next) and next >= 5 {
    if increment(edit fraction) and increment(edit whole) { whole.insert(0, 1) }
    proof units_of_all_digits(@whole, cut, cut.size)
    prove value_of(whole + fraction) == value_of(@whole + cut) + 1 by {
      value_of_joined(whole, fraction)
      value_of_joined(@whole, cut)
      value_of_joined([1], whole[1..])
    }
  }

  prove units_of(value_of(whole), fraction, decimals.max)
    == (@units(Int(decimals.max) + 1) + 5) / 10
  fraction.truncate(without_trailing_zeros(fraction).size)
  fraction.grow_to(decimals.min, 0)
  proof no_units_in_zero(whole, fraction, decimals.max)
  normalized(@is_negative, whole, fraction)
}

pub spec fn Number.can_be_shown(self, decimals: Decimals) -> Bool {
  (@fraction.size == decimals.min or (@fraction.size > decimals.min and @fraction.last() != 0))
    and every at in Int(decimals.max)..@fraction.size { @fraction[at] == 0 }
}

pub fn Number.is_above(self, limit: Int) -> Bool {
  proved require limit >= 0

  claim result == @exceeds(limit)

  proof units_against_a_limit(value_of(@whole), @fraction, @fraction.size, limit)
  if @is_negative { return false }

  whole = to_int(@whole) else return true  // It's too large for any limit.
  whole > limit or (whole == limit and @fraction.any(digit => digit != 0))
}

// With two decimals, this compares whole hundredths.
pub spec fn Number.exceeds(self, limit: Int) -> Bool {
  (if @is_negative { -1 } else { 1 }) * @units(@fraction.size) > limit * 10.power(@fraction.size)
}

// Nobody reads "99+" unless the real number is above 99, however it was rounded.
pub proof fn rounding_never_passes_a_cap(given: Number, decimals: Decimals, cap: Int) {
  require cap > 0, decimals.min <= decimals.max

  claim if given.rounded(decimals).exceeds(cap) { given.exceeds(cap) }

  rounded = given.rounded(decimals)
  units_against_a_limit(value_of(rounded.whole), rounded.fraction, rounded.fraction.size, cap)
  units_against_a_limit(value_of(rounded.whole), rounded.fraction, decimals.max, cap)
  units_against_a_limit(value_of(given.whole), given.fraction, Int(decimals.max) + 1, cap)
  units_against_a_limit(value_of(given.whole), given.fraction, given.fraction.size, cap)
}

// The number without its sign, in whole hundredths if `places` is 2. Later decimals are dropped.
pub spec fn Number.units(self, places: Int) -> Int { units_of(value_of(@whole), @fraction, places) }

spec fn units_of(whole: Int, fraction: [Digit], places: Int) -> Int {
  claim if whole >= 0 { result >= 0 }

  if places <= 0 { return whole }
  units_of(whole, fraction, places - 1) * 10 + decimal(fraction, places - 1)
}

spec fn decimal(fraction: [Digit], at: Int) -> Int {
  if 0 <= at < fraction.size { fraction[at] } else { 0 }
}

pub spec fn value_of(digits: [Digit]) -> Int {
  claim result >= 0
  claim (result == 0) == is_zero(digits)

  last = digits.last() else return 0
  value_of(digits[..digits.size - 1]) * 10 + last
}

pub spec fn is_zero(digits: [Digit]) -> Bool {
  every digit in digits { digit == 0 }
}

pub spec fn is_plain_number(text: [u8]) -> Bool {
  are_digits(whole_of(text)) and if fraction_of(text) is some(fraction) { are_digits(fraction) }
}

spec fn whole_of(text: [u8]) -> [u8] {
  text[if text.first() == '-' { 1 } else { 0 }..text.find('.') else text.size]
}

spec fn fraction_of(text: [u8]) -> [u8]? { text[try text.find('.') + 1..] }

spec fn are_digits(text: [u8]) -> Bool {
  text.size > 0 and every byte in text { '0' <= byte <= '9' }
}

spec fn as_digits(text: [u8]) -> [Digit] {
  text.map(byte => Digit(if '0' <= byte <= '9' { byte - '0' } else { 0 }))
}

Number is Shown {
  // Writes the number as `parse` reads it.
  fn text(self) -> Text {
    var text: Text = if @is_negative { "-" } else { "" }
    add_digits(edit text, @whole)
    if not @fraction.is_empty() { text.push('.') }
    add_digits(edit text, @fraction)
    text
  }
}

fn add_digits(edit text: Text, digits: [Digit]) {
  for digit in digits { text.push('0' + digit) }
}

pub fn without_trailing_zeros(digits: [Digit]) -> [Digit] {
  claim result.size <= digits.size and result == digits[..result.size]
  claim result.last() != 0 and every digit in digits[result.size..] { digit == 0 }

  last = digits.find_last_where(digit => digit != 0) else return []
  digits[..last + 1]
}

pub fn to_int(digits: [Digit]) -> Int? {
  claim if result is some(n) { n == value_of(digits) } else { value_of(digits) > Int.max_value() }

  var value: Int? = 0
  for digit in digits { value = value?.checked_mul(10)?.checked_add(digit) }

  value
}

fn parse_digits(text: Str) -> List<Digit>? {
  claim (result is not none) == are_digits(text.bytes)
  claim if result is some(digits) { digits == as_digits(text.bytes) }

  if text.is_empty() { return none }

  var digits = List<Digit>()
  for byte in text.bytes {
    if not byte.is_digit() { return none }
    digits.push(byte - '0')
  }

  digits
}

fn digits_of(count: Int) -> List<Digit> {
  proved require count >= 0

  claim value_of(result) == count
  decreases count

  var digits = if count < 10 { List<Digit>() } else { digits_of(count / 10) }
  digits.push(Digit(count % 10))
  digits
}

fn normalized(is_negative: Bool, take whole: List<Digit>, take fraction: List<Digit>) -> Number {
  claim value_of(result.whole) == value_of(old whole) and result.fraction == old fraction
  claim result.is_negative == (is_negative and not (is_zero(old whole) and is_zero(old fraction)))

  if whole.find_where(digit => digit != 0) is some(first) {
    proof zeros_in_front_add_nothing(whole, first)
    whole.remove_range(0, first)
    return Number { is_negative, whole, fraction }
  }

  Number { is_negative: is_negative and fraction.any(digit => digit != 0), whole: [0], fraction }
}

// Adds one to the last digit, and returns whether that carries out of the first.
fn increment(edit digits: [Digit]) -> Bool {
  claim value_of(digits) + (if result { 10.power(digits.size) } else { 0 })
    == value_of(old digits) + 1

  for at in reverse 0..digits.size {
    if digits[at] < 9 {
      digits[at] += 1
      proof carries(old digits, digits, at)
      return false
    }

    digits[at] = 0
  }

  proof nines(old digits)
  true
}

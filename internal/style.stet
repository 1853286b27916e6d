// How a language writes numbers: its digit grouping, separators and minus sign.

import ./number { Number, Digit }

pub data NumberStyle {
  decimal_separator: Text,
  group_separator: Text,
  // The sizes of the groups, going left from the decimal separator. The last size repeats, so [3]
  // gives 1,234,567 and [3, 2] gives 12,34,567. With no sizes, digits aren't grouped.
  group_sizes: List<u8>,
  // A number with fewer whole digits than this isn't grouped. With 5, it's 1234 but 12,345.
  min_digits_to_group: u8,
  minus_sign: Text,
}

// Says why numbers in this style could be misread, if they could.
pub fn NumberStyle.flaw(self) -> Str? {
  claim if result is none { not @has_digits() }

  if @decimal_separator.is_empty() { return "The decimal separator is empty." }
  if @minus_sign.is_empty() { return "The minus sign is empty." }
  if @group_sizes.has(0) { return "A group of digits has the size 0." }
  if @group_separator.is_empty() != @group_sizes.is_empty() {
    return "Digit grouping needs both a group separator and group sizes."
  }

  if @group_separator == @decimal_separator {
    return "The group separator is the same as the decimal separator."
  }

  if @has_digits() { return "A separator or the minus sign contains a digit." }
  none
}

pub fn NumberStyle.display(self, number: Number) -> Text {
  // Grouping never drops, adds or reorders a digit.
  claim if not @has_digits() {
    digits_in(result.bytes) == in_ascii(number.whole + number.fraction)
  }

  var text: Text = if number.is_negative { @minus_sign } else { "" }
  for at, digit in number.whole {
    invariant if not @has_digits() { digits_in(text.bytes) == in_ascii(number.whole[..at]) }

    if at > 0 and @has_separator(number.whole.size, number.whole.size - at) {
      text.add(@group_separator)
    }

    text.push('0' + digit)
  }

  if not number.fraction.is_empty() { text.add(@decimal_separator) }
  for at, digit in number.fraction {
    invariant if not @has_digits() {
      digits_in(text.bytes) == in_ascii(number.whole + number.fraction[..at])
    }

    text.push('0' + digit)
  }

  text
}

spec fn digits_in(text: [u8]) -> [u8] { text.filter(byte => '0' <= byte <= '9') }

spec fn in_ascii(digits: [Digit]) -> [u8] { digits.map(digit => u8('0' + digit)) }

// Returns whether a whole part of `size` digits has a separator before its last `digits_after`.
fn NumberStyle.has_separator(self, size: Size, digits_after: Size) -> Bool {
  if size < @min_digits_to_group { return false }

  var left: Int = digits_after
  for group_size in @group_sizes {
    if left <= group_size { return left == group_size }
    left -= group_size
  }

  @group_sizes.last() is some(repeated) and repeated > 0 and left % repeated == 0
}

fn NumberStyle.has_digits(self) -> Bool {
  has_digit(@decimal_separator) or has_digit(@group_separator) or has_digit(@minus_sign)
}

fn has_digit(text: Str) -> Bool { text.bytes.any(byte => byte.is_digit()) }

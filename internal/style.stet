// How a language writes numbers: its digit grouping, separators and minus sign.

part proofs/style

import ./number { Number, Digit }

pub data NumberStyle {
  decimal_separator: Text,
  group_separator: Text,
  // The sizes of the groups, going left from the decimal separator. The last size repeats, so [3]
  // gives 1,234,567 and [3, 2] gives 12,34,567. With no sizes, digits aren't grouped.
  group_sizes: List<u8>,
  // A number with fewer whole digits than this isn't grouped. With 5, it's 1234 but 12,345.
  min_digits_to_group: u8,
  minus_sign: Text,
}

// Says why numbers in this style could be misread, if they could.
pub fn NumberStyle.flaw(self) -> Str? {
  claim (result is none) == @is_clear()

  if @decimal_separator.is_empty() { return "The decimal separator is empty." }
  if @minus_sign.is_empty() { return "The minus sign is empty." }
  if @group_sizes.has(0) { return "A group of digits has the size 0." }
  if @group_separator.is_empty() != @group_sizes.is_empty() {
    return "Digit grouping needs both a group separator and group sizes."
  }

  if @group_separator == @decimal_separator {
    return "The group separator is the same as the decimal separator."
  }

  if @has_digits() { return "A separator or the minus sign contains a digit." }
  if @minus_sign == @decimal_separator {
    return "The minus sign is the same as the decimal separator."
  }

  if @minus_sign == @group_separator { return "The minus sign is the same as the group separator." }
  none
}

pub spec fn NumberStyle.is_clear(self) -> Bool {
  @decimal_separator.size > 0
    and @minus_sign.size > 0
    and not @group_sizes.has(0)
    and (@group_separator.size > 0) == (@group_sizes.size > 0)
    and are_distinct([@decimal_separator, @group_separator, @minus_sign])
    and digits_in(@decimal_separator.bytes + @group_separator.bytes + @minus_sign.bytes).size == 0
}

spec fn are_distinct(marks: [Text]) -> Bool {
  every at, mark in marks { not marks[..at].has(mark) }
}

pub fn NumberStyle.display(self, number: Number) -> Text {
  claim if @is_clear() { result.bytes == @written(number) }

  // Grouping never drops, adds or reorders a digit.
  claim if not @has_digits() {
    digits_in(result.bytes) == in_ascii(number.whole + number.fraction)
  }

  var text: Text = if number.is_negative { @minus_sign } else { "" }
  for at, digit in number.whole {
    invariant if not @has_digits() { digits_in(text.bytes) == in_ascii(number.whole[..at]) }
    invariant if @is_clear() {
      text.bytes
        == @sign(number)
          + from_left(in_ascii(number.whole), at, @sizes_for(number), @group_separator.bytes)
    }

    if at > 0 and @has_separator(number.whole.size, number.whole.size - at) {
      text.add(@group_separator)
    }

    text.push('0' + digit)
  }

  proof either_direction_will_do(in_ascii(number.whole), @sizes_for(number), @group_separator.bytes)
  if not number.fraction.is_empty() { text.add(@decimal_separator) }
  spec start = text.bytes
  for at, digit in number.fraction {
    invariant text.bytes == start + in_ascii(number.fraction[..at])
    invariant if not @has_digits() {
      digits_in(text.bytes) == in_ascii(number.whole + number.fraction[..at])
    }

    text.push('0' + digit)
  }

  text
}

// What a reader sees of a number.
pub spec fn NumberStyle.written(self, number: Number) -> [u8] {
  whole = grouped(in_ascii(number.whole), @sizes_for(number), @group_separator.bytes)
  if number.fraction.size == 0 { return @sign(number) + whole }
  @sign(number) + whole + @decimal_separator.bytes + in_ascii(number.fraction)
}

spec fn NumberStyle.sign(self, number: Number) -> [u8] {
  if number.is_negative { @minus_sign.bytes } else { [] }
}

spec fn NumberStyle.sizes_for(self, number: Number) -> [u8] {
  if number.whole.size < @min_digits_to_group { [] } else { @group_sizes }
}

// Cuts groups off the right end, as a person would.
spec fn grouped(digits: [u8], sizes: [u8], separator: [u8]) -> [u8] {
  if sizes.size == 0 or not 0 < sizes[0] < digits.size { return digits }

  at = digits.size - sizes[0]
  grouped(digits[..at], later(sizes), separator) + separator + digits[at..]
}

// The last size repeats.
spec fn later(sizes: [u8]) -> [u8] {
  if sizes.size > 1 { sizes[1..] } else { sizes }
}

spec fn digits_in(text: [u8]) -> [u8] { text.filter(byte => '0' <= byte <= '9') }

spec fn in_ascii(digits: [Digit]) -> [u8] { digits.map(digit => u8('0' + digit)) }

// Returns whether a whole part of `size` digits has a separator before its last `digits_after`.
fn NumberStyle.has_separator(self, size: Size, digits_after: Size) -> Bool {
  claim if digits_after > 0 and not @group_sizes.has(0) {
    result == (size >= @min_digits_to_group and ends_a_group(digits_after, @group_sizes))
  }

  if size < @min_digits_to_group { return false }

  var left: Int = digits_after
  for at, group_size in @group_sizes {
    invariant if digits_after > 0 and not @group_sizes.has(0) {
      left > 0
        and ends_a_group(digits_after, @group_sizes)
          == ends_a_group(left, @group_sizes[max(0, min(at, @group_sizes.size - 1))..])
    }

    if left <= group_size { return left == group_size }
    left -= group_size
  }

  proof one_size_repeats(left, @group_sizes[max(0, @group_sizes.size - 1)..])
  @group_sizes.last() is some(repeated) and repeated > 0 and left % repeated == 0
}

fn NumberStyle.has_digits(self) -> Bool {
  has_digit(@decimal_separator) or has_digit(@group_separator) or has_digit(@minus_sign)
}

fn has_digit(text: Str) -> Bool { text.bytes.any(byte => byte.is_digit()) }

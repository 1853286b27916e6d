// `display` writes from the left, and groups are counted from the right. These show that they
// agree.

part of style

spec fn ends_a_group(count: Int, sizes: [u8]) -> Bool {
  decreases max(count, 0)

  if sizes.size == 0 or not 0 < sizes[0] <= count { return false }
  count == sizes[0] or ends_a_group(count - sizes[0], later(sizes))
}

// The first `count` digits, with the separators among them.
spec fn from_left(digits: [u8], count: Int, sizes: [u8], separator: [u8]) -> [u8] {
  if not 0 < count <= digits.size { return [] }

  at = count - 1
  gap = if at > 0 and ends_a_group(digits.size - at, sizes) { separator } else { [] }
  from_left(digits, at, sizes, separator) + gap + [digits[at]]
}

proof fn one_size_repeats(count: Int, sizes: [u8]) {
  claim if sizes.size == 1 and sizes[0] > 0 and count > 0 {
    ends_a_group(count, sizes) == (count % sizes[0] == 0)
  }

  if sizes.size == 1 and 0 < sizes[0] < count { one_size_repeats(count - sizes[0], sizes) }
}

proof fn either_direction_will_do(digits: [u8], sizes: [u8], separator: [u8]) {
  claim from_left(digits, digits.size, sizes, separator) == grouped(digits, sizes, separator)

  if sizes.size == 0 or not 0 < sizes[0] < digits.size {
    one_group(digits, digits.size, sizes, separator)
  } else {
    either_direction_will_do(digits[..digits.size - sizes[0]], later(sizes), separator)
    before_last_group(digits, digits.size - sizes[0], sizes, separator)
    in_last_group(digits, digits.size, sizes, separator)
  }
}

proof fn one_group(digits: [u8], count: Int, sizes: [u8], separator: [u8]) {
  require 0 <= count <= digits.size, sizes.size == 0 or not 0 < sizes[0] < digits.size

  claim from_left(digits, count, sizes, separator) == digits[..count]
}

proof fn before_last_group(digits: [u8], count: Int, sizes: [u8], separator: [u8]) {
  require sizes.size > 0, sizes[0] > 0, 0 <= count <= digits.size - sizes[0]

  claim from_left(digits, count, sizes, separator)
    == from_left(digits[..digits.size - sizes[0]], count, later(sizes), separator)
}

proof fn in_last_group(digits: [u8], count: Int, sizes: [u8], separator: [u8]) {
  require sizes.size > 0, 0 < digits.size - sizes[0] < count <= digits.size

  claim from_left(digits, count, sizes, separator)
    == from_left(digits, digits.size - sizes[0], sizes, separator)
      + separator
      + digits[digits.size - sizes[0]..count]
}

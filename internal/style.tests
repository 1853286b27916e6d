const english = NumberStyle {
  decimal_separator: ".",
  group_separator: ",",
  group_sizes: [3],
  min_digits_to_group: 0,
  minus_sign: "-",
}

fn shown(style: NumberStyle, text: Str) -> Text {
  style.display(Number.parse(text) else panic("not a number"))
}

test "English groups by thousands, and leaves decimals alone" (n: Int) {
  expect shown(english, "{n}") == n.with_commas()
  expect shown(english, "{n}.12345") == "{n.with_commas()}.12345"
}

test "groups may differ in size, and the last size repeats" {
  expect shown(NumberStyle { ..english, group_sizes: [3, 2] }, "1234567890") == "1,23,45,67,890"
  expect shown(NumberStyle { ..english, group_sizes: [1, 4, 2] }, "123456789") == "12,34,5678,9"
  expect shown(NumberStyle { ..english, group_sizes: [4] }, "1234") == "1234"
  expect shown(NumberStyle { ..english, group_sizes: [], group_separator: "" }, "1234") == "1234"
}

test "short numbers can be left ungrouped" {
  style = NumberStyle { ..english, min_digits_to_group: 5 }
  expect shown(style, "-1234.56") == "-1234.56"
  expect shown(style, "12345") == "12,345"
}

test "separators and the minus sign can be any text" {
  style = NumberStyle { ..english, decimal_separator: "٫", group_separator: "’ ", minus_sign: "−" }
  expect style.flaw() is none
  expect shown(style, "-123456.7") == "−123’ 456٫7"
}

test "a style whose numbers could be misread has a flaw" {
  expect english.flaw() is none

  style = each(
    NumberStyle { ..english, decimal_separator: "" },
    NumberStyle { ..english, decimal_separator: "," },
    NumberStyle { ..english, minus_sign: "" },
    NumberStyle { ..english, minus_sign: "." },
    NumberStyle { ..english, minus_sign: "," },
    NumberStyle { ..english, group_separator: "" },
    NumberStyle { ..english, group_separator: "0" },
    NumberStyle { ..english, group_sizes: [] },
    NumberStyle { ..english, group_sizes: [3, 0] },
  )
  expect style.flaw() is not none
}

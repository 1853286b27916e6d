// Pieces of the English sentences that explain a mistake.

import ./precision { Displayed }

pub fn listed(items: [Text]) -> Text {
  last = items.last() else return ""
  if items.size == 1 { last } else { "{items[..items.size - 1].join(", ")} and {last}" }
}

pub fn quoted_list(items: [Text]) -> Text { listed(items.map(item => "\"{item}\"")) }

pub fn listed_numbers(numbers: [Displayed]) -> Text { listed(numbers.map(number => "{number}")) }

expect listed(["a"]) == "a"
expect quoted_list(["a", "b", "c"]) == `"a", "b" and "c"`

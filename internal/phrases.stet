// Pieces of the English sentences that explain a mistake.

pub fn listed(items: [Text]) -> Text {
  last = items.last() else return ""
  if items.size == 1 { last } else { "{items[..items.size - 1].join(", ")} and {last}" }
}

pub fn quoted_list(items: [Text]) -> Text { listed(items.map(item => "\"{item}\"")) }

expect listed(["a"]) == "a"
expect quoted_list(["a", "b", "c"]) == `"a", "b" and "c"`

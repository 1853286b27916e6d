import ./fixtures { english, parameters }

// Returns whether the template can be used, and where its mistakes are.
fn verdict(source: [u8]) -> (Bool, List<(Int, Int)>) {
  var problems = List<Problem>()
  language = Language.new(english)
  brief = Brief { message: "hello", parameters, language, original: none }
  parts = review(source, brief, edit problems)
  expect problems.all(problem => problem.message == "hello" and problem.language == "en")
  problems.retain(problem => not problem.is_warning)
  (parts is not none, problems.map(problem => (problem.line, problem.column)))
}

test "a good template has no problems" {
  expect verdict(`é \{ {who: female, male {{who}} neutral {{km: =1.0 {a} one, other {{km}}}}}`)
    == (true, [])
}

test "problems are in reading order, with columns that count characters" {
  expect verdict("éé\{n: one \{\{x}}\r\n  öther \{b}}\n\{y}")
    == (false, [(1, 3), (1, 12), (2, 3), (3, 1)])
  expect verdict("a\n日本}") == (false, [(2, 3)])
}

test "a template in another encoding is a problem" {
  expect verdict(['c', 'a', 'f', 0xe9]) == (false, [(0, 0)])
}

const tokens: List<Text> = [
  `{`,
  `}`,
  `{n:`,
  `{who:`,
  `{km}`,
  `one {`,
  `other {`,
  `neutral`,
  `=1`,
  `=`,
  `,`,
  `\`,
  "é",
  "\n",
]

type Token = u8 where it < 14

test "any jumble of syntax is either usable or has a problem" (jumble: List<Token>) {
  (is_usable, places) = verdict(jumble.map(token => tokens[token]).join(""))
  expect is_usable == places.is_empty()
}

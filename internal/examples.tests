import ./fixtures { english, zorvan }
import ./language { Definition, PluralRule }
import ./number { Decimals }

fn examples(definition: Definition, form: Str, min: u8 = 0, max: u8 = 2, cap: Int = 0) -> Text {
  precision = Precision { decimals: Decimals { min, max }, cap }
  found = examples_of(form, precision, Language.new(definition), _ => true)
  "[{found.map(example => "{example}").join(", ")}]"
}

fn with_rule(form: Str, condition: Str) -> Definition {
  Definition { ..english, plural_rules: english.plural_rules + [PluralRule { form, condition }] }
}

test "a form's examples start with whole numbers if it has any" {
  expect examples(zorvan, "lone") == "[1, 21, 31, 41]"
  expect examples(zorvan, "part") == "[0.1, 0.2, 0.3, 0.4]"
  expect examples(with_rule("two", "n = 2"), "two") == "[2]"
  expect examples(with_rule("many", "i = 1000000"), "many") == "[1000000]"
  expect examples(with_rule("rare", "n = 777"), "rare") == "[]"
}

test "examples have the decimals that are displayed" {
  expect examples(english, "other", min: 2) == "[0.00, 1.00, 2.00, 3.00]"
  expect examples(english, "one", min: 1) == "[]"
  expect examples(zorvan, "part", max: 0) == "[]"
}

test "examples keep to the cap, and end with it if it has the form" {
  expect examples(zorvan, "lone", cap: 30) == "[1, 21]"
  expect examples(zorvan, "lone", cap: 101) == "[1, 21, 31, 41, 101+]"
}

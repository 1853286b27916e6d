import ./fixtures { english, zorvan, mimi, number }

fn forms(definition: Definition, numbers: Str) -> Text {
  language = Language.new(definition)
  numbers.words().map(text => "{language.plural_form(number(text))}").join(" ")
}

fn complaint(definition: Definition) -> Text {
  _ = Language.new(definition) catch e { return e.explanation }
  "accepted"
}

fn with_rule(form: Str, condition: Str) -> Definition {
  Definition { ..english, plural_rules: english.plural_rules + [PluralRule { form, condition }] }
}

test "a number gets the form of the first rule that holds" {
  expect forms(english, "0 1 -1 1.0 2 21") == "other one one other other other"
  expect forms(zorvan, "1 21 11 1.0 1.5 4 5 0.0") == "lone lone few few part few other other"
  expect forms(mimi, "0 1 1.5") == "other other other"
}

test "a gender that the language doesn't have is neutral" {
  expect Language.new(zorvan).gender_form("elder") == "elder"
  expect Language.new(english).gender_form(each("elder", "", "neutral", "other")) == "neutral"
  expect Language.new(mimi).gender_form("female") == "neutral"
}

test "listing 'other' or 'neutral' changes nothing" {
  expect Language.new(with_rule("other", " @integer 0, 2~16")).plural_forms == ["one", "other"]
  expect Language.new(Definition { ..mimi, genders: ["neutral"] }).gender_forms == ["neutral"]
}

test "a bad definition is refused, with the reason" {
  expect complaint(Definition { ..english, tag: "" }) == "The language has no tag."
  expect complaint(Definition { ..english, genders: ["a b"] })
    == "The gender \"a b\" needs a name made of ASCII letters, digits, _ and -."
  expect complaint(Definition { ..mimi, style: NumberStyle { ..mimi.style, minus_sign: "" } })
    == "The minus sign is empty."
  expect complaint(with_rule("", "n = 2"))
    == "The plural form \"\" needs a name made of ASCII letters, digits, _ and -."
  expect complaint(with_rule("one", "n = 2"))
    == "The plural form \"one\" has two rules. Join them with \"or\"."
  expect complaint(with_rule("other", "n = 2"))
    == "The plural form \"other\" can't have a condition. It takes every number that's left."
  expect complaint(with_rule("two", "n is 2"))
    == "The rule for \"two\" can't be read at column 3: expected = or !=."
}

test "a language has all three joiners, or none" {
  joiners = Joiners { pair: each("", "+"), middle: each("", ";"), last: each("", "&") }
  expect complaint(Definition { ..mimi, joiners })
    == if joiners.pair + joiners.middle + joiners.last is "" | "+;&" {
      "accepted"
    } else {
      "Joining names needs all three joiners: for a pair, the middle and the last name."
    }
}

// The claims about definitions and messages rely on `is_name`, so they'd share a slip in it.
test "a name has only ASCII letters, digits, _ and -" {
  allowed = "abcdefghijklmnopqrstuvwxyzABCDEFGHIJKLMNOPQRSTUVWXYZ0123456789_-"
  for code in 0..=255 {
    c = "{Char(u8(code))}"
    expect [c, "a{c}", "{c}a"].all(name => is_name(name) == allowed.contains(c))
  }
}

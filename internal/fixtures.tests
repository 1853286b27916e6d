// Languages and values for the tests.

import ./argument { Argument, Person }
import ./joiners { Joiners }
import ./language { Definition, PluralRule }
import ./number { Number, Decimals }
import ./parameter { Parameters }
import ./precision { Precision }
import ./style { NumberStyle }

pub const english = Definition {
  tag: "en",
  plural_rules: [PluralRule { form: "one", condition: "i = 1 and v = 0" }],
  genders: ["female", "male"],
  style: NumberStyle {
    decimal_separator: ".",
    group_separator: ",",
    group_sizes: [3],
    min_digits_to_group: 0,
    minus_sign: "-",
  },
  joiners: Joiners { pair: " and ", middle: ", ", last: " and " },
}

pub const german = Definition {
  ..english,
  tag: "de",
  style: NumberStyle { ..english.style, decimal_separator: ",", group_separator: "." },
}

pub const french = Definition {
  ..english,
  tag: "fr",
  plural_rules: [PluralRule { form: "one", condition: "i = 0, 1" }],
  joiners: Joiners { pair: " et ", middle: ", ", last: " et " },
}

// This has all of CLDR's rules for French, which gives round millions a form.
pub const full_french = Definition {
  ..french,
  plural_rules: french.plural_rules
    + [PluralRule { form: "many", condition: "i != 0 and i % 1000000 = 0 and v = 0" }],
}

pub const russian = Definition {
  ..english,
  tag: "ru",
  plural_rules: [
    PluralRule { form: "one", condition: "v = 0 and i % 10 = 1 and i % 100 != 11" },
    PluralRule { form: "few", condition: "v = 0 and i % 10 = 2..4 and i % 100 != 12..14" },
    PluralRule {
      form: "many",
      condition: "v = 0 and i % 10 = 0, 5..9 or v = 0 and i % 100 = 11..14",
    },
  ],
  joiners: Joiners { pair: " и ", middle: ", ", last: " и " },
}

// An invented language, whose rules overlap and look at last digits and decimals.
pub const zorvan = Definition {
  tag: "zv",
  plural_rules: [
    PluralRule { form: "part", condition: "f != 0" },
    PluralRule { form: "lone", condition: "v = 0 and i % 10 = 1 and i % 100 != 11" },
    PluralRule { form: "few", condition: "n % 10 = 1..4" },
  ],
  genders: ["female", "male", "elder"],
  style: NumberStyle {
    decimal_separator: ",",
    group_separator: "'",
    group_sizes: [3, 2],
    min_digits_to_group: 5,
    minus_sign: "−",
  },
  joiners: Joiners { pair: "+", middle: ";", last: "&" },
}

// An invented language with no plurals, genders, digit grouping or joiners.
pub const mimi = Definition {
  tag: "mm",
  plural_rules: [],
  genders: [],
  style: NumberStyle {
    decimal_separator: "·",
    group_separator: "",
    group_sizes: [],
    min_digits_to_group: 0,
    minus_sign: "~",
  },
}

pub const parameters: Parameters = Map.of_pairs([
  ("who", :person),
  ("album", :text),
  ("n", :number(Precision { decimals: Decimals { min: 0, max: 0 } })),
  ("km", :number(Precision { decimals: Decimals { min: 1, max: 2 } })),
])

pub fn sample_arguments(
  who: Str = "Ann",
  gender: Str = "female",
  album: Str = "Spring",
  n: Str = "3",
  km: Str = "1.5",
) -> List<Argument> {
  [
    Argument { name: "who", value: :person(Person { name: who, gender }) },
    Argument { name: "album", value: :text(album) },
    Argument { name: "n", value: :number(n) },
    Argument { name: "km", value: :number(km) },
  ]
}

pub fn number(text: Str) -> Number { Number.parse(text) else panic("not a number") }

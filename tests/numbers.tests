// Judges the checks on loading by what readers are sent, however a template is written.

import /phrasebook { Catalog, Parameter }
import /internal/fixtures { english, zorvan, mimi, sample_arguments }
import /internal/language { Definition, PluralRule }
import /internal/number { Decimals }
import ./helpers { Sample, number_called, sent }

fn message(fallback: Definition, decimals: Decimals, original: Str, cap: Int = 0) -> Sample {
  n = number_called("n", cap, decimals.min, decimals.max)
  Sample { original, parameters: [Parameter { name: "who", kind: :person }, n], fallback }
}

// Labels that are given the same words share a wording.
type Words = a | b | c
type Layout { zero: Words?, exactly_one: Words?, seven: Words?, one: Words, other: Words }

fn Layout.written(self, has_one: Bool, point: Str) -> Text {
  labels: List<(Text, Words?)> = [
    ("=0{point}", @zero),
    ("=1{point}", @exactly_one),
    ("=7{point}", @seven),
    ("one", if has_one { @one } else { none }),
    ("other", @other),
  ]

  wordings = Words.all.filter_map(words => {
    sharing = labels.filter(label => label.1 == words).map(label => label.0)
    if sharing.is_empty() { none } else { "{sharing.join(", ")} \{{words.name}}" }
  })

  "\{n: {wordings.join(" ")}}"
}

test "if the original's words for 1 aren't those for 5, a bare number isn't sent" (layout: Layout) {
  (fallback, has_one) = each((english, true), (mimi, false))
  (places, point) = each((u8(0), ""), (u8(1), ".0"))
  choice = layout.written(has_one, point)
  original =
    each(choice, "\{who: neutral{if has_one { ", female, male" } else { "" }} \{{choice}}}")

  catalog = message(fallback, Decimals { min: places, max: places }, original)
    .translated(zorvan, `{n} pikov`)
  is_sent = catalog.format("m", "zv", sample_arguments()).language == "zv"
  (one, five) = (sample_arguments(gender: "", n: "1"), sample_arguments(gender: "", n: "5"))
  if sent(catalog, "", one) != sent(catalog, "", five) {
    expect not is_sent
  } else if not has_one or layout.one == layout.other {
    // Special words for 0 or 7 ask nothing of translators.
    expect is_sent
  }
}

test "special words for an exact number ask for a choice just when that number is 1" {
  exact = each("", "-") + each("0", "1", "2", "10", "11", "21") + each("", ".0", ".00", ".1", ".01")
  places = u8(exact.cut('.').1?.size else 0)
  original = "\{n: ={exact} \{special} one, other \{\{n}}}"

  catalog = message(english, Decimals { min: places, max: places }, original)
    .translated(zorvan, `{n} pikov`)
  is_sent = catalog.format("m", "zv", sample_arguments()).language == "zv"
  expect is_sent == (exact.to_float() != 1.0)
}

// These are CLDR's rules for "one" in English, French, Danish, Russian, Lithuanian, Icelandic and
// Slovenian, and then some invented ones.
const conditions: List<Text> = [
  "i = 1 and v = 0",
  "i = 0, 1",
  "n = 1 or t != 0 and i = 0, 1",
  "v = 0 and i % 10 = 1 and i % 100 != 11",
  "n % 10 = 1 and n % 100 != 11..19",
  "t = 0 and i % 10 = 1 and i % 100 != 11 or t % 10 = 1 and t % 100 != 11",
  "v = 0 and i % 100 = 1",
  "n = 1",
  "n = 1..5",
  "i % 1000 = 1",
  "w = 2",
]

// Returns the numbers that get the form "one", as they're displayed.
fn singular_numbers(language: Definition, decimals: Decimals, cap: Int = 0) -> List<Text> {
  catalog = message(language, decimals, `{n: one {{n}} other {-}}`, cap: cap).load()
  hundredths = List.filled_by(300, n => "{n / 100}.{(n % 100).zero_pad(2)}")
  given = List.filled_by(700, n => "{n}") + List.filled_by(9, n => "{n}001") + hundredths
  texts = given.map(n => catalog.format("m", "", sample_arguments(gender: "", n: n)).text)
  Set.of(texts.filter(text => text != "-")).keys()
}

test "there's a warning just when two numbers would get the same words, and neither is shown" {
  rule = PluralRule { form: "one", condition: each(conditions) }
  language = Definition { ..english, plural_rules: [rule] }
  (min, max) = each((0, 0), (0, 1), (0, 2), (1, 1), (2, 2), (6, 8))
  decimals = Decimals { min: u8(min), max: u8(max) }
  numbers = singular_numbers(language, decimals).map(text => text.replace(",", ""))

  for taken in [0, 1, 4] {
    exacts = numbers.first_items(taken).map(number => "={number} \{\{n}}").join(" ")
    for (wording, hides) in [
      (`a mile`, true),
      (`{who: female, male {{n} mile} neutral {a mile}}`, true),
      (`{who: female, male {{n} mile} neutral {mile {n}}}`, false),
      (`{n: one {{n} mile} other {{n} miles}}`, false),
    ] {
      catalog =
        message(language, decimals, "\{n: {exacts} one \{{wording}} other \{\{n} miles}}").load()
      expect catalog.problems().size == if hides and numbers.size - taken > 1 { 1 } else { 0 }
    }
  }
}

test "under a cap, there's a warning just when a wording that hides the number is for several" {
  rule = PluralRule { form: "one", condition: each(conditions) }
  language = Definition { ..english, plural_rules: [rule] }
  (min, max) = each((0, 0), (0, 1), (1, 1))
  decimals = Decimals { min: u8(min), max: u8(max) }
  cap = each(2, 20, 21, 101)
  shown = singular_numbers(language, decimals, cap)

  catalog = message(language, decimals, `{n: one {a mile} other {{n} miles}}`, cap: cap).load()
  expect catalog.problems().size == if shown.size > 1 or shown.has("{cap}+") { 1 } else { 0 }

  // Each of its examples is something that a reader can be shown.
  for problem in catalog.problems() {
    words = problem.explanation.replace(",", "").words().list()
    expect words.all(word => not word[0].is_digit() or shown.has(word))
  }
}

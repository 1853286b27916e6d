// Messages that show a big number as "99+".

import /phrasebook { Catalog, Source, Message, Parameter }
import /internal/argument { Argument, BadArgument }
import /internal/fixtures { english, german, russian }
import /internal/language { Definition, PluralRule }
import /internal/number { Decimals, Precision }
import ./sources { translation_of }

const photos = `{n} new {n: one {photo} other {photos}}`
const forms_in_russian = `{n} {n: one {one} few {few} many {many} other {other}}`

fn capped(name: Str, cap: Int, places: u8 = 0) -> Parameter {
  decimals = Decimals { min: places, max: places }
  Parameter { name, kind: :number(Precision { decimals, cap }) }
}

fn source(parameters: [Parameter], original: Str) -> Source {
  Source {
    fallback: "en",
    languages: [english, german, russian],
    messages: [Message { name: "m", parameters, template: copy original.bytes }],
    translations: [],
  }
}

fn load(cap: Int, original: Str = photos, places: u8 = 0) -> Catalog {
  Catalog.load(source([capped("n", cap, places)], original))
}

fn translated(cap: Int, language: Str, template: Str, places: u8 = 0) -> Catalog {
  translations = [translation_of("m", language, template)]
  Catalog.load(Source { ..source([capped("n", cap, places)], photos), translations })
}

fn refusal(cap: Int, original: Str = photos) -> List<Text> {
  _ = load(cap, original) catch e {
    return e.problems.map(problem => "{problem.message}: {problem.explanation}")
  }

  []
}

fn Catalog.sent(self, n: Str, tag: Str = "en") -> Text {
  @format("m", tag, [Argument { name: "n", value: :number(n) }]).text
}

test "a number above its cap is shown as the cap and a plus" {
  catalog = load(99)
  expect catalog.problems().is_empty()
  expect catalog.sent("0") == "0 new photos"
  expect catalog.sent("1") == "1 new photo"
  expect catalog.sent("99") == "99 new photos"
  expect catalog.sent(each("100", "1482", "7" + "0".repeat(40))) == "99+ new photos"
}

test "a number is rounded before it's capped, and a negative or bad one is as before" {
  catalog = load(99)
  expect catalog.sent("99.4") == "99 new photos"
  expect catalog.sent("99.5") == "99+ new photos"
  expect catalog.sent("-1500") == "-1,500 new photos"
  expect catalog.sent("150x") fails :bad_argument(BadArgument { name: "n", reason: :not_a_number })
}

test "a cap has no decimals" {
  catalog = Catalog.load(source([capped("d", 50, places: 1)], `{d} km to go`))
  for (d, expected) in [("49.96", "50.0"), ("50.04", "50.0"), ("50.05", "50+"), ("812.3", "50+")] {
    sent = catalog.format("m", "en", [Argument { name: "d", value: :number(d) }])
    expect sent.text == "{expected} km to go"
  }
}

test "a cap is grouped in the language that's sent" {
  catalog = translated(9999, "de", `{n} {n: one {neues Foto} other {neue Fotos}}`)
  expect catalog.sent("9999", "de") == "9.999 neue Fotos"
  expect catalog.sent("25000", "de") == "9.999+ neue Fotos"
  expect catalog.sent("25000", "xx") == "9,999+ new photos"
}

test "a cap applies wherever its own number is shown, and to nothing else" {
  parameters = [capped("a", 9), capped("b", 0), Parameter { name: "album", kind: :text }]
  catalog = Catalog.load(source(parameters, `{a} of {b} in {album} ({a} unseen)`))
  arguments = [
    Argument { name: "a", value: :number("12") },
    Argument { name: "b", value: :number("1500") },
    Argument { name: "album", value: :text("2027") },
  ]

  expect catalog.format("m", "en", arguments).text == "9+ of 1,500 in 2027 (9+ unseen)"
}

test "a cap is at least 2, or 0 for none" {
  expect load(2).sent("3") == "2+ new photos"
  expect load(0).sent("1482") == "1,482 new photos"
  expect refusal(each(1, -5)) == [`m: The value "n" needs a cap of at least 2, or 0 for no cap.`]
}

test "the largest cap is compared exactly" {
  catalog = load(Int.max_value(), `{n}`, places: 1)
  expect catalog.sent("9223372036854775807") == "9,223,372,036,854,775,807.0"
  expect catalog.sent(each("9223372036854775807.1", "9223372036854775808"))
    == "9,223,372,036,854,775,807+"
}

test "the wording agrees with the cap, and not with the number behind it" {
  n = each("101", "102", "105", "101.5")
  places = each(u8(0), u8(1))
  expect translated(99, "ru", forms_in_russian, places).sent(n, "ru") == "99+ many"
  expect translated(21, "ru", forms_in_russian, places).sent(n, "ru") == "21+ one"
}

test "wording for exactly the cap isn't used above it" {
  catalog = load(12, `{n: =12 {a dozen eggs} one {an egg} other {{n} eggs}}`)
  expect catalog.sent("12") == "a dozen eggs"
  expect catalog.sent("13") == "12+ eggs"
}

fn Catalog.explanations(self) -> List<Text> { @problems().map(problem => problem.explanation) }

test "an exact number above the cap is a mistake, since it's never shown" {
  hundred = `{n: =100 {a hundred} one, other {{n}}}`
  explanation = `"n" is never shown as 100, but as 99+. Remove =100.`
  expect refusal(99, hundred) == ["m: {explanation}"]
  expect load(each(0, 100), hundred).sent("100") == "a hundred"
  expect load(99, hundred.replace("=", "=-")).sent("-100") == "a hundred"

  catalog = translated(99, "de", hundred)
  expect catalog.explanations() == [explanation]
  expect catalog.sent("100", "de") == "99+ new photos"
}

fn never_matches(exact: Str) -> Text {
  "\"n\" is shown with 1 decimal, so the exact number {exact} never matches. "
    + `Exact numbers are in plain digits, with no grouping and "." before decimals. `
}

test "a translator is only told to write an exact number that the cap allows" {
  for (exact, explanation) in [
    ("50", never_matches("50") + "Write =50.0."),
    ("50.04", never_matches("50.04") + "Remove this one if it can't be written that way."),
    ("50.1", `"n" is never shown as 50.1, but as 50+. Remove =50.1.`),
    ("60", `"n" is never shown as 60, but as 50+. Remove =60.`),
  ] {
    template = "\{n: ={exact}, one, other \{\{n}}}"
    expect translated(50, "de", template, places: 1).explanations() == [explanation]
  }
}

test "a missing form's examples are numbers that a reader can be shown, if it has any" {
  for (form, cap, places, examples) in [
    ("few", 9, 0, "2, 3 and 4"),
    ("one", 21, 0, "1, 21 and 21+"),
    ("many", 99, 1, "99+"),
    ("few", 0, 0, "2, 3, 4 and 22"),
    ("other", 9, 0, "0.1, 0.2, 0.3 and 0.4"),
  ] {
    template = forms_in_russian.replace("{form} \{{form}}", "")
    expect translated(cap, "ru", template, u8(places)).explanations() == [
      "The choice by \"n\" has no wording for \"{form}\". "
        + "Add {form} \{…}, for numbers such as {examples}.",
    ]
  }
}

fn hides(numbers: Str) -> Text {
  "This wording is used for {numbers}, but doesn't show the number. To show it, write \{n}."
}

test "no warning rests on a number that's above the cap" {
  template = `{n: one {a photo} few, many, other {{n} photos}}`
  expect translated(20, "ru", template).problems().is_empty()
  expect translated(25, "ru", template).explanations() == [hides("1 and 21")]
}

test "a wording that hides the number is pointed out if the numbers above the cap get it" {
  // Without a cap, no number with a decimal would get "one".
  template = `{n: one {a photo} few, many, other {{n} photos}}`
  expect translated(21, "ru", template, places: 1).explanations() == [hides("21+")]

  dual = Definition { ..english, plural_rules: [PluralRule { form: "two", condition: "n = 2" }] }
  pair = source([capped("n", 2)], `{n: two {a pair of socks} other {{n} socks}}`)
  expect Catalog.load(Source { ..pair, languages: [dual] }).explanations() == [hides("2 and 2+")]
}

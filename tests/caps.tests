// Messages that show a big number as "99+".

import /internal/argument { Argument, BadArgument }
import /internal/fixtures { german, russian }
import /internal/parameter { Parameter }
import ./helpers { Sample, number_called, with_n, n_is, sent, explanations, refusal }

const photos = `{n} new {n: one {photo} other {photos}}`
const forms_in_russian = `{n} {n: one {one} few {few} many {many} other {other}}`

test "a number above its cap is shown as the cap and a plus" {
  catalog = with_n(photos, cap: 99).load()
  expect catalog.problems().is_empty()
  expect sent(catalog, "en", n_is("0")) == "en: 0 new photos"
  expect sent(catalog, "en", n_is("1")) == "en: 1 new photo"
  expect sent(catalog, "en", n_is("99")) == "en: 99 new photos"
  expect sent(catalog, "en", n_is(each("100", "1482", "7" + "0".repeat(40))))
    == "en: 99+ new photos"
}

test "a number is rounded before it's capped, and a negative or bad one is as before" {
  catalog = with_n(photos, cap: 99).load()
  expect sent(catalog, "en", n_is("99.4")) == "en: 99 new photos"
  expect sent(catalog, "en", n_is("99.5")) == "en: 99+ new photos"
  expect sent(catalog, "en", n_is("-1500")) == "en: -1,500 new photos"
  expect sent(catalog, "en", n_is("150x")) fails :bad_argument(BadArgument {
    name: "n",
    reason: :not_a_number,
  })
}

test "a cap has no decimals" {
  catalog = with_n(`{n} km to go`, cap: 50, min: 1, max: 1).load()
  for (n, expected) in [("49.96", "50.0"), ("50.04", "50.0"), ("50.05", "50+"), ("812.3", "50+")] {
    expect sent(catalog, "en", n_is(n)) == "en: {expected} km to go"
  }
}

test "a cap is grouped in the language that's sent" {
  catalog =
    with_n(photos, cap: 9999).translated(german, `{n} {n: one {neues Foto} other {neue Fotos}}`)
  expect sent(catalog, "de", n_is("9999")) == "de: 9.999 neue Fotos"
  expect sent(catalog, "de", n_is("25000")) == "de: 9.999+ neue Fotos"
  expect sent(catalog, "xx", n_is("25000")) == "en: 9,999+ new photos"
}

test "a cap applies wherever its own number is shown, and to nothing else" {
  parameters = [
    number_called("a", cap: 9),
    number_called("b"),
    Parameter { name: "album", kind: :text },
  ]
  catalog = Sample { original: `{a} of {b} in {album} ({a} unseen)`, parameters }.load()
  arguments = [
    Argument { name: "a", value: :number("12") },
    Argument { name: "b", value: :number("1500") },
    Argument { name: "album", value: :text("2027") },
  ]

  expect sent(catalog, "en", arguments) == "en: 9+ of 1,500 in 2027 (9+ unseen)"
}

test "a cap is at least 2, or 0 for none" {
  expect sent(with_n(photos, cap: 2).load(), "en", n_is("3")) == "en: 2+ new photos"
  expect sent(with_n(photos, cap: 0).load(), "en", n_is("1482")) == "en: 1,482 new photos"
  expect refusal(with_n(photos, cap: each(1, -5)).source())
    == [`m/: The value "n" needs a cap of at least 2, or 0 for no cap.`]
}

test "the largest cap is compared exactly" {
  catalog = with_n(`{n}`, cap: Int.max_value(), min: 1, max: 1).load()
  expect sent(catalog, "en", n_is("9223372036854775807")) == "en: 9,223,372,036,854,775,807.0"
  expect sent(catalog, "en", n_is(each("9223372036854775807.1", "9223372036854775808")))
    == "en: 9,223,372,036,854,775,807+"
}

test "the wording agrees with the cap, and not with the number behind it" {
  n = each("101", "102", "105", "101.5")
  places = each(u8(0), u8(1))
  (cap, expected) = each((99, "ru: 99+ many"), (21, "ru: 21+ one"))
  catalog = with_n(photos, cap, places, places).translated(russian, forms_in_russian)
  expect sent(catalog, "ru", n_is(n)) == expected
}

test "wording for exactly the cap isn't used above it" {
  catalog = with_n(`{n: =12 {a dozen eggs} one {an egg} other {{n} eggs}}`, cap: 12).load()
  expect sent(catalog, "en", n_is("12")) == "en: a dozen eggs"
  expect sent(catalog, "en", n_is("13")) == "en: 12+ eggs"
}

test "an exact number above the cap is a mistake, since it's never shown" {
  hundred = `{n: =100 {a hundred} one, other {{n}}}`
  explanation = `"n" is never shown as 100, but as 99+. Remove =100.`
  expect refusal(with_n(hundred, cap: 99).source()) == ["m/en: {explanation}"]
  expect sent(with_n(hundred, cap: each(0, 100)).load(), "en", n_is("100")) == "en: a hundred"
  expect sent(with_n(hundred.replace("=", "=-"), cap: 99).load(), "en", n_is("-100"))
    == "en: a hundred"

  catalog = with_n(photos, cap: 99).translated(german, hundred)
  expect explanations(catalog) == ["mistake at 5: {explanation}"]
  expect sent(catalog, "de", n_is("100")) == "en: 99+ new photos"
}

fn never_matches(exact: Str) -> Text {
  "\"n\" is shown with 1 decimal, so the exact number {exact} never matches. "
    + `Exact numbers are in plain digits, with no grouping and "." before decimals. `
}

test "a translator is only told to write an exact number that the cap allows" {
  for (exact, explanation) in [
    ("50", never_matches("50") + "Write =50.0."),
    ("50.04", never_matches("50.04") + "Remove this one if it can't be written that way."),
    ("50.1", `"n" is never shown as 50.1, but as 50+. Remove =50.1.`),
    ("60", `"n" is never shown as 60, but as 50+. Remove =60.`),
  ] {
    template = "\{n: ={exact}, one, other \{\{n}}}"
    expect explanations(with_n(photos, cap: 50, min: 1, max: 1).translated(german, template))
      == ["mistake at 5: {explanation}"]
  }
}

test "a missing form's examples are numbers that a reader can be shown, if it has any" {
  for (form, cap, places, examples) in [
    ("few", 9, 0, "2, 3 and 4"),
    ("one", 21, 0, "1, 21 and 21+"),
    ("many", 99, 1, "99+"),
    ("few", 0, 0, "2, 3, 4 and 22"),
    ("other", 9, 0, "0.1, 0.2, 0.3 and 0.4"),
  ] {
    template = forms_in_russian.replace("{form} \{{form}}", "")
    catalog = with_n(photos, cap, u8(places), u8(places)).translated(russian, template)
    expect explanations(catalog) == [
      "mistake at 5: The choice by \"n\" has no wording for \"{form}\". "
        + "Add {form} \{…}, for numbers such as {examples}.",
    ]
  }
}

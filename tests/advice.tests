// Following a problem's advice mustn't make a translation worse.

import /phrasebook { Catalog }
import /internal/fixtures { english, german, full_french, russian, mimi }
import /internal/language { Definition, PluralRule }
import /internal/parameter { Parameter }
import /internal/review { Problem }
import ./helpers { Sample, number_called, with_n, n_is, sent }

const british = Definition { ..english, tag: "en-GB" }
const photos = `{n: one {a photo} other {{n} photos}}`

fn Catalog.mistakes(self) -> List<Text> {
  @problems().filter(problem => not problem.is_warning).map(problem => problem.explanation)
}

const plain_digits = `Exact numbers are in plain digits, with no grouping and "." before decimals.`
const or_remove = "Remove this one if it can't be written that way."

fn with_exact(written: Str) -> Text {
  "\{n: ={written} " + `{tausend Fotos} one {ein Foto} other {{n} Fotos}}`
}

test "an exact number that its decimals rule out isn't to be changed to another" {
  exact = each("1.000", "0.5")
  catalog = with_n(photos).translated(german, with_exact(exact))
  expect catalog.mistakes() == [
    "\"n\" is shown with no decimals, so the exact number {exact} never matches. "
      + "{plain_digits} {or_remove}",
  ]
  expect sent(catalog, "de", n_is("1")) == "en: a photo"
}

test "a thousand is written in plain digits, and with three decimals =1.000 is one" {
  catalog = with_n(photos).translated(german, with_exact("1000"))
  expect catalog.problems().is_empty()
  expect sent(catalog, "de", n_is("1000")) == "de: tausend Fotos"
  expect sent(catalog, "de", n_is("1")) == "de: ein Foto"

  precise = with_n(photos, min: 3, max: 3).translated(german, with_exact("1.000"))
  expect sent(precise, "de", n_is("1")) == "de: tausend Fotos"
}

test "an exact number with the wrong decimals is offered another spelling of its value" {
  for (language, exact, min, max, decimals, advice) in [
    (british, "1", 1, 1, "1 decimal", "Write =1.0."),
    (german, "1", 2, 2, "2 decimals", "Write =1.00."),
    (british, "1.000", 0, 0, "no decimals", "Write =1."),
    (british, "-1.50", 0, 2, "0 to 2 decimals, and no more than it needs", "Write =-1.5."),
    (german, "1.50", 0, 2, "0 to 2 decimals, and no more than it needs", or_remove),
  ] {
    message = with_n(photos, min: u8(min), max: u8(max))
    expect message.translated(language, with_exact(exact)).mistakes() == [
      "\"n\" is shown with {decimals}, so the exact number {exact} never matches. "
        + "{plain_digits} {advice}",
    ]
  }
}

test "a comma in an exact number is explained, unless what follows it is a form" {
  not_a_form = `"5" isn't a form for "n" in this language, which has "one" and "other".`
  expect with_n(photos).translated(german, with_exact("1,5")).mistakes()
    == ["{not_a_form} {plain_digits}"]
  expect with_n(photos).translated(german, `{n: 5 {fünf} one, other {{n}}}`).mistakes()
    == [not_a_form]

  five = Definition { ..german, plural_rules: [PluralRule { form: "5", condition: "n = 5" }] }
  catalog = with_n(photos).translated(five, `{n: =1,5 {eins oder fünf} other {{n}}}`)
  expect sent(catalog, "de", n_is("5")) == "de: eins oder fünf"
}

test "a space in an exact number is explained" {
  expect with_n(photos).translated(german, with_exact(each("1 000", "1\u{202f}000"))).mistakes()
    == ["This exact number has a space in it. {plain_digits}"]
}

// Returns the exact numbers that these problems hold up as something to write.
fn offers(mistakes: [Text]) -> List<Text> {
  mistakes.flat_map(mistake => {
    words = mistake.replace("Remove =", "").words().filter(word => word.starts_with("="))
    words.map(word => word[1..].trim_suffix(".") + "")
  })
}

test "however an exact number is spelled, only its own value is offered, and that works" {
  language = each(british, german)
  (min, max) = each((0, 0), (0, 2), (1, 1), (1, 2), (3, 3))
  message = with_n(photos, cap: each(0, 9), min: u8(min), max: u8(max))
  (whole, mark) = (each("0", "1", "-1", "9"), each(".", ",", " "))
  for digits in ["", "0", "000", "04", "5", "50", "996"] {
    exact: Text = if digits.is_empty() { whole } else { "{whole}{mark}{digits}" }
    for offer in offers(message.translated(language, with_exact(exact)).mistakes()) {
      // With any other mark, there's no telling which value was meant.
      expect digits.is_empty() or (mark == "." and language.style.group_separator != ".")
      expect offer.to_float() == exact.to_float()
      expect message.translated(language, with_exact(offer)).problems().is_empty()
    }
  }
}

const lacks_one = `The choice by "n" has no wording for "one". Add one {…}`

test "a missing form's examples leave out the numbers that its choice words exactly" {
  in_french = with_n(photos).translated(full_french, `{n: =1 {une photo} many, other {{n} photos}}`)
  expect in_french.mistakes() == ["{lacks_one}, for numbers such as 0."]

  in_russian =
    with_n(photos, cap: 41).translated(russian, `{n: =1 {a} =21, few, many, other {{n}}}`)
  expect in_russian.mistakes() == ["{lacks_one}, for numbers such as 31, 41 and 41+."]
}

test "a missing form has no examples if its choice words all of its numbers exactly" {
  (language, template) = each(
    (german, `{n: =1 {ein Foto} other {{n} Fotos}}`),
    (full_french, `{n: =0 {aucune photo} =1 {une photo} many, other {{n} photos}}`),
  )
  expect with_n(photos).translated(language, template).mistakes() == ["{lacks_one}."]
}

test "a missing form's examples are the first numbers that are sent it once it's added" {
  (language, rest) =
    each((german, "other"), (full_french, "many, other"), (russian, "few, many, other"))
  exacts = [each("", "=0 \{x}"), each("", "=1 \{x}"), each("", "=21 \{x}", "=21,")].join(" ")
  cap = each(21, 30, 60)
  mistakes = with_n(photos, cap).translated(language, "\{n: {exacts} {rest} \{x}}").mistakes()

  mended = with_n(photos, cap).translated(language, "\{n: one \{\{n}} {exacts} {rest} \{x}}")
  numbers = List.filled_by(cap + 2, n => n_is("{n}"))
  texts = numbers.map(n => mended.format("m", language.tag, n).text).filter(text => text != "x")
  expected = texts.filter(text => not text.ends_with("+")).first_items(4)
    + texts.filter(text => text.ends_with("+"))
  examples = mistakes[0].replace(",", "").words().filter(word => word[0].is_digit())
  expect mistakes.size == 1 and examples.map(word => word.trim_suffix(".") + "") == expected
}

fn problems_showing(names: [Text], language: Definition) -> List<Problem> {
  parameters = [
    Parameter { name: "album", kind: :text },
    Parameter { name: "who", kind: :person },
    number_called("n"),
    Parameter { name: "g", kind: :group(2) },
  ]

  original = `{album} {who} {n} {g} {g.count}`
  template = `{g.count}` + names.map(name => " \{{name}}").join("")
  copy Sample { original, parameters }.translated(language, template).problems()
}

test "a warning says to write a value that's left out just when the language can show it" {
  language = each(german, russian, mimi, Definition { ..russian, joiners: mimi.joiners })
  name = each("album", "who", "n", "g")
  can_be_shown = problems_showing([name], language).all(problem => problem.is_warning)

  warnings = problems_showing([], language)
  expect warnings.count(warning => warning.explanation.contains("\"{name}\"")) == 1
  expect warnings.any(warning => warning.explanation.contains("\{{name}}")) == can_be_shown
}

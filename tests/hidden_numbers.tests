// The warning about a wording that stands for several numbers, and doesn't show which.

import /phrasebook { Catalog, Source, Message, Parameter, Translation }
import /internal/argument { Argument }
import /internal/fixtures { english, german, full_french, russian }
import /internal/language { Definition }
import /internal/number { Precision, whole_numbers }

const photos = `{n: one {a photo} other {{n} photos}}`

fn load(language: Definition, template: Str, cap: Int = 0) -> Catalog {
  parameters = [Parameter { name: "n", kind: :number(Precision { ..whole_numbers, cap }) }]
  Catalog.load(Source {
    fallback: "en",
    languages: [english, language],
    messages: [Message { name: "m", parameters, template: copy photos.bytes }],
    translations: [
      Translation { message: "m", language: language.tag, template: copy template.bytes },
    ],
  })
}

fn Catalog.sent(self, tag: Str, n: Str) -> Text {
  @format("m", tag, [Argument { name: "n", value: :number(n) }]).text
}

// Gives each warning's column and the numbers that it names. There may be no other problems.
fn Catalog.warnings(self) -> List<(Int, Text)> {
  @problems().map(problem => {
    numbers = problem.explanation.trim_prefix("This wording is used for ").cut_text(", but").0
    expect problem.is_warning
    expect problem.explanation
      == "This wording is used for {numbers}, but doesn't show the number. To show it, write \{n}."
    (problem.column, numbers + "")
  })
}

test "a wording that has a form is used for its exact numbers too" {
  catalog = load(full_french, `{n: =1, one {une photo} many, other {{n} photos}}`)
  expect catalog.warnings() == [(5, "0 and 1")]
  expect catalog.sent("fr", "1") == "une photo"

  in_russian = `{n: =1, one {одна фотография} few {{n} фотографии} many, other {{n} фотографий}}`
  expect load(russian, in_russian, cap: 30).warnings() == [(5, "1 and 21")]
}

test "even for one that has another form, or that wouldn't otherwise be tried" {
  exact = each("0", "777", "-1")
  expect load(german, "\{n: ={exact}, one \{ein Foto} other \{\{n} Fotos}}").warnings()
    == [(5, "{exact} and 1")]
}

test "it's left alone if that's still one number, or it's only for exact numbers" {
  (language, template) = each(
    (full_french, `{n: =0 {aucune photo} =1, one {une photo} many, other {{n} photos}}`),
    (german, `{n: =1, one {ein Foto} other {{n} Fotos}}`),
    (german, `{n: =2, =3 {ein paar Fotos} one {ein Foto} other {{n} Fotos}}`),
  )
  expect load(language, template).problems().is_empty()
}

test "a number that another choice shows isn't hidden" {
  catalog = load(
    russian,
    `{n: one, few, many, other {{n} фото}}{n: one {!} few, many, other { (всего {n})}}`,
  )
  expect catalog.problems().is_empty()
  expect catalog.sent("ru", "21") == "21 фото!"
}

test "a number that an outer choice keeps from a wording doesn't count" {
  inner = `{n: one {une photo} many, other {{n} photos}}`
  expect load(full_french, "\{n: =0 \{aucune photo} one, many, other \{{inner}}}")
    .problems()
    .is_empty()
  expect load(full_french, "\{n: one, many, other \{{inner}}}").warnings() == [(27, "0 and 1")]
}

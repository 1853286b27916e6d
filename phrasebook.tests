import ./internal/fixtures { english, zorvan, mimi, parameters, sample_arguments }
import ./internal/number { Decimals }
import ./internal/precision { Precision }
import ./tests/helpers { translation_of, sent, refusal, with_owners }

const added_in_english =
  `{who: female {She} male {He} neutral {They}} added {n} ` + `{n: one {photo} other {photos}}`

const added_in_zorvan = `{n} {n: lone {pik} few {pika} part, other {pikov}} `
  + `{who: female {sela} male, elder {selo} neutral {sel}}`

fn message(name: Str, template: Str) -> Message {
  Message {
    name,
    parameters: parameters.map((value, kind) => Parameter { name: value, kind }),
    template: copy template.bytes,
  }
}

fn source(translations: [Translation] = []) -> Source {
  Source {
    fallback: "en",
    languages: [english, zorvan, mimi],
    messages: [message("m", added_in_english)],
    translations,
  }
}

test "a reader gets their own language" {
  catalog = Catalog.load(source([translation_of("m", "zv", added_in_zorvan)]))
  expect catalog.problems().is_empty()
  expect sent(catalog, "en", sample_arguments(n: "3")) == "en: She added 3 photos"
  expect sent(catalog, "zv", sample_arguments(n: "100021")) == "zv: 1'00'021 pik sela"
}

test "a missing form means the whole message falls back, with the fallback's rules and grouping" {
  catalog =
    Catalog.load(source([translation_of("m", "zv", added_in_zorvan.replace("few \{pika}", ""))]))
  expect catalog.problems().map(problem => (problem.message, problem.language)) == [("m", "zv")]

  // The translation does have wording for this number.
  expect sent(catalog, "zv", sample_arguments(n: "100021")) == "en: She added 100,021 photos"
}

test "a translation with no plural forms falls back, unless its language has none" {
  bare = `{n} pikov {who: female, male, elder, neutral {sel}}`
  catalog =
    Catalog.load(source([translation_of("m", "zv", bare), translation_of("m", "mm", `{n} mi`)]))
  expect catalog.problems().map(problem => problem.language) == ["zv"]
  expect sent(catalog, "zv", sample_arguments(n: "1")) == "en: She added 1 photo"
  expect sent(catalog, "mm", sample_arguments(n: "1000")) == "mm: 1000 mi"
}

test "a translation with no plural forms falls back if the original words 1 as an exact number" {
  messages = [message("m", `{n: =1 {a photo} one, other {{n} photos}}`)]
  catalog = Catalog.load(Source { ..source([translation_of("m", "zv", `{n} pikov`)]), messages })
  expect sent(catalog, "zv", sample_arguments(n: "1")) == "en: a photo"
}

test "a template with a warning is still used, even the fallback's" {
  messages = [message("m", `{n: one {{n}} other {some}}`)]
  catalog = Catalog.load(Source { ..source([translation_of("m", "mm", "mi")]), messages })
  expect catalog.problems().map(problem => (problem.language, problem.is_warning))
    == [("en", true), ("mm", true)]
  expect sent(catalog, "mm", sample_arguments(n: "1")) == "mm: mi"
}

test "a language that's unknown or has no translation falls back" {
  expect sent(Catalog.load(source()), each("mm", "xx", ""), sample_arguments(n: "1"))
    == "en: She added 1 photo"
}

test "a translation that has no place is reported, and spoils no other" {
  catalog = Catalog.load(source([
    translation_of("m", "xx", "a"),
    translation_of("removed", "zv", "a"),
    translation_of("m", "zv", added_in_zorvan),
    translation_of("m", "zv", "again"),
    translation_of("m", "en", "again"),
  ]))
  expect with_owners(catalog.problems()) == [
    "m/xx: There's no such language.",
    "removed/zv: There's no such message.",
    "m/zv: The message already has a template in this language.",
    "m/en: The message already has a template in this language.",
  ]
  expect sent(catalog, "zv", sample_arguments(n: "2")) == "zv: 2 pika sela"
  expect sent(catalog, "en", sample_arguments(n: "2")) == "en: She added 2 photos"
}

test "a caller's mistake fails in every language" {
  catalog = Catalog.load(source([translation_of("m", "zv", added_in_zorvan)]))
  language = each("en", "zv", "xx")
  expect catalog.format("removed", language, sample_arguments()) fails :unknown_message
  expect catalog.format("m", language, sample_arguments(km: "far")) fails :bad_argument(
    BadArgument { name: "km", reason: :not_a_number }
  )
}

test "every bad fallback template is reported, and nothing is loaded" {
  messages = [message("a", ""), message("b", "fine"), message("c", `{n: other {x}}`)]
  expect refusal(Source { ..source(), messages }).map(line => line.first_bytes(4) + "")
    == ["a/en", "c/en"]
}

test "bad languages are refused" {
  expect refusal(Source { ..source(), fallback: "fr" })
    == ["/fr: The fallback language isn't defined."]
  expect refusal(Source { ..source(), languages: [english, english] })
    == ["/en: The language is defined twice."]
  expect refusal(Source { ..source(), languages: [english, Definition { ..mimi, tag: "" }] })
    == ["/: The language has no tag."]
}

fn taking(values: [Parameter]) -> Source {
  Source { ..source(), messages: [Message { ..message("a", "hi"), parameters: values }] }
}

test "bad messages are refused" {
  expect refusal(Source { ..source(), messages: [message("a", "x"), message("a", "y")] })
    == ["a/: The message is defined twice."]
  expect refusal(taking([Parameter { name: "x y", kind: :text }]))
    == [`a/: The value "x y" needs a name made of ASCII letters, digits, _ and -.`]
  expect refusal(taking([
    Parameter { name: "x", kind: :text },
    Parameter { name: "x", kind: :person },
  ])) == [`a/: The value "x" is listed twice.`]
  expect refusal(taking([
    Parameter { name: "x", kind: :number(Precision { decimals: Decimals { min: 2, max: 1 } }) },
  ])) == [`a/: The value "x" has a minimum of decimals that's above its maximum.`]
}

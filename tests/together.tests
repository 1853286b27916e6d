// Whole messages in which several rules meet, with each problem's exact words, place and order.

import /internal/argument { Argument, Person }
import /internal/fixtures { german, mimi, sample_arguments }
import /internal/parameter { Parameter }
import ./helpers { Sample, number_called, with_n, n_is, group_of, sent, explanations }

const photos = `{n: one {a photo} other {{n} photos}}`
const g = Parameter { name: "g", kind: :group(2) }

fn g_is(people: Str, size: Int? = none) -> List<Argument> {
  [Argument { name: "g", value: group_of(people, size) }]
}

test "a message can have both a group and a cap" {
  original = `{g}{g.others: =0 {} one, other { and {g.others} more}} added {n} `
    + `{n: one {photo} other {photos}}`
  catalog = Sample { original, parameters: [g, number_called("n", cap: 99)] }.load()
  expect catalog.problems().is_empty()
  expect sent(catalog, "en", g_is("Ann Bob", 1236) + n_is("1482"))
    == "en: Ann, Bob and 1,234 more added 99+ photos"
  expect sent(catalog, "en", g_is("Ann") + n_is("1")) == "en: Ann added 1 photo"
}

test "an exact number that a comma splits gets two problems, and neither offers a spelling" {
  catalog = with_n(photos, min: 1, max: 1)
    .translated(german, `{n: =1,5 {anderthalb} one, other {{n} Fotos}}`)
  plain_digits = `Exact numbers are in plain digits, with no grouping and "." before decimals.`
  expect explanations(catalog) == [
    `mistake at 5: "n" is shown with 1 decimal, so the exact number 1 never matches. `
      + "{plain_digits} Remove this one if it can't be written that way.",
    `mistake at 5: "5" isn't a form for "n" in this language, which has "one" and "other". `
      + plain_digits,
  ]
  expect sent(catalog, "de", n_is("1.5")) == "en: 1.5 photos"
}

test "one gender's wording can leave out the values that another's shows, with no warning" {
  parameters = [Parameter { name: "w", kind: :person }, number_called("n")]
  catalog = Sample { original: `{w} added {n} photos`, parameters }.translated(
    german,
    `{w: female, male {{w} hat {n} Fotos} neutral {Neue Fotos}}`,
  )
  expect catalog.problems().is_empty()

  (gender, expected) = each(("female", "de: Ann hat 3 Fotos"), ("", "de: Neue Fotos"))
  w = Argument { name: "w", value: :person(Person { name: "Ann", gender }) }
  expect sent(catalog, "de", n_is("3") + [w]) == expected
}

test "a wording for exact numbers of others is trusted, even if it loses a person" {
  original = `{g}{g.others: =0, =1 {} one, other { and {g.others} more}}`
  catalog = Sample { original, parameters: [g] }.load()
  expect catalog.problems().is_empty()
  expect sent(catalog, "en", g_is("Ann Bob Cy")) == "en: Ann, Bob"
  expect sent(catalog, "en", g_is("Ann Bob", 4)) == "en: Ann, Bob and 2 more"
}

test "two choices that each have a blank wording are refused, though no reader gets both" {
  catalog =
    with_n(photos).translated(german, `{n: one {Ein Foto} other {}}{n: one {} other {{n} Fotos}}`)
  expect explanations(catalog)
    == ["mistake at 1: This can come out blank. Write the whole message."]
  expect sent(catalog, "de", n_is("5")) == "en: 5 photos"
}

test "a message that's only an empty text is sent blank" {
  catalog =
    Sample { original: `{album}`, parameters: [Parameter { name: "album", kind: :text }] }.load()
  expect catalog.problems().is_empty()
  expect sent(catalog, "en", sample_arguments(album: "")) == "en: "
}

test "each of a group's mistakes is reported once, at the first place that has it" {
  liked = Sample { original: "Liked", parameters: [g] }
  expect explanations(liked.translated(mimi, `{g} {g.others} {g} {g.others}`)) == [
    `mistake at 1: This language has no joiners, so it can't show the names in "g". `
      + `Write {g.count} in their place, or ask for the language to be given joiners.`,
    `mistake at 5: "g.others" can be 0 here. Give 0 a wording that doesn't show it, `
      + `as in {g.others: =0 {} other {… {g.others} …}}.`,
  ]
  expect explanations(liked.translated(german, `{g}, {g}`)) == [
    `mistake at 1: This can show some of the names in "g" with no sign of the rest. `
      + `Show {g.count}, or write {g.others: =0 {} one, other {… {g.others} …}}. `
      + `Only a wording that's just for a size of 1, or for exact numbers of "g.others", `
      + `can do without. A larger size doesn't say how many are named.`,
  ]
}

// Messages that name a group of people.

import /phrasebook { Catalog, Source, Message, Parameter, Translation }
import /internal/argument { Argument, BadArgument, Group, Person, Reason, Value }
import /internal/fixtures { english, french, russian, mimi }
import /internal/joiners { Joiners }
import /internal/language { Definition, PluralRule }
import ./helpers { translation_of }

const zed = Definition {
  ..mimi,
  tag: "zed",
  joiners: Joiners { pair: "+", middle: ";", last: "&" },
}

const likes = `{likers}{likers.others: =0 {} one { and {likers.others} other} `
  + `other { and {likers.others} others}} {likers.count: one {likes} other {like}} your photo`

const in_zed = `{likers}{likers.others: =0 {} other {/{likers.others}}}`

const in_russian = `{likers}{likers.others: =0 {} one, many { и ещё {likers.others} человек} `
  + `few, other { и ещё {likers.others} человека}} {likers.count: =1 {{likers: female {оценила} `
  + `male {оценил} neutral {оценил(а)}}} one, few, many, other {оценили}} фото`

const in_french = `{likers}{likers.others: =0 {} one, other { (+{likers.others})}} : `
  + `{likers.count: one {{likers: female {ravie} male {ravi} neutral {ravi·e}}} `
  + `other {{likers: female {ravies} male {ravis} neutral {ravi·es}}}}`

// There's no translation if it's left empty.
fn load(
  language: Definition = french,
  translation: Str = "",
  original: Str = likes,
  max_names: Int = 2,
  fallback: Definition = english,
) -> Catalog {
  parameters = [Parameter { name: "likers", kind: :group(max_names) }]
  var translations = List<Translation>()
  if not translation.is_empty() {
    translations.push(translation_of("m", language.tag, translation))
  }

  Catalog.load(Source {
    fallback: "en",
    languages: [fallback, language],
    messages: [Message { name: "m", parameters, template: copy original.bytes }],
    translations,
  })
}

fn refusal(original: Str, max_names: Int = 2) -> List<Text> {
  _ = load(original: original, max_names: max_names) catch e {
    return e.problems.map(problem => problem.explanation)
  }

  []
}

// Each word of `people` is a name, which may have a slash and a gender after it.
fn group(people: Str, size: Int? = none) -> Value {
  given = people.words().map(word => {
    (name, gender) = word.cut('/')
    Person { name, gender: gender else "" }
  })

  :group(Group { people: given, size })
}

fn Catalog.sent(self, tag: Str, likers: Value) -> Text {
  formatted = @format("m", tag, [Argument { name: "likers", value: likers }])
  "{formatted.language}: {formatted.text}"
}

fn Catalog.explanations(self) -> List<Text> {
  @problems().map(problem => {
    "{if problem.is_warning { "warning" } else { "mistake" }} at {problem.column}: "
      + problem.explanation
  })
}

test "the first people are named, and the rest are counted" {
  catalog = load()
  expect catalog.problems().is_empty()
  expect catalog.sent("en", group("Ann")) == "en: Ann likes your photo"
  expect catalog.sent("en", group("Ann Bob", each(none, 2))) == "en: Ann and Bob like your photo"
  expect catalog.sent("en", group("Ann Bob Cy")) == "en: Ann, Bob and 1 other like your photo"
  expect catalog.sent("en", group("Ann Bob Cy", 1236))
    == "en: Ann, Bob and 1,234 others like your photo"
  expect catalog.sent("en", group("Ann", 3)) == "en: Ann and 2 others like your photo"
}

test "a size and a limit can be as large as an Int" {
  expect load(max_names: Int.max_value()).sent("en", group("A B C", Int.max_value()))
    == "en: A, B, C and 9,223,372,036,854,775,804 others like your photo"
}

test "names are joined in the reader's language, exactly as they were typed" {
  catalog = load(zed, in_zed, max_names: 4)
  expect catalog.problems().is_empty()
  expect catalog.sent("zed", group("A B")) == "zed: A+B"
  expect catalog.sent("zed", group("A B C")) == "zed: A;B&C"
  expect catalog.sent("zed", group("A B C D")) == "zed: A;B;C&D"
  expect catalog.sent("zed", group("A B C D E")) == "zed: A;B;C;D/1"
  expect catalog.sent("zed", group(`{likers} B;C`)) == `zed: {likers}+B;C`
}

test "a language with only one joiner fails the load" {
  expect load(Definition { ..zed, joiners: Joiners { pair: "+" } }, in_zed) fails _
}

test "each of a group's numbers has its own form" {
  catalog = load(russian, in_russian)
  expect catalog.problems().is_empty()
  expect catalog.sent("ru", group("Аня/female")) == "ru: Аня оценила фото"
  expect catalog.sent("ru", group("Аня Боря", 21)) == "ru: Аня, Боря и ещё 19 человек оценили фото"
  expect catalog.sent("ru", group("Аня Боря", 24)) == "ru: Аня, Боря и ещё 22 человека оценили фото"
}

test "a group has a gender only if everyone in it is known to have it, named or not" {
  catalog = load(french, in_french)
  expect catalog.problems().is_empty()
  expect catalog.sent("fr", group("Ann/female Bea/female Cat/female", each(none, 3)))
    == "fr: Ann, Bea (+1) : ravies"

  likers = each(
    group("Ann/female Bea/female Cat/male"),
    group("Ann/female Bea/female Cat"),
    group("Ann/female Bea/female", 3),
    group("Ann/elder Bea/elder Cat/elder"),
  )
  expect catalog.sent("fr", likers) == "fr: Ann, Bea (+1) : ravi·es"
}

test "a group has to show at least one name" {
  expect refusal(likes, max_names: each(0, -1, Int.min_value()))
    == [`The group "likers" has to show at least 1 name.`]
  expect load(max_names: 1).sent("en", group("Ann Bob")) == "en: Ann and 1 other like your photo"
}

test "a group that can't be is the caller's mistake in every language" {
  (likers, reason) = each(
    (group(""), Reason.no_people),
    (group("", 5), Reason.no_people),
    (group("", 0), Reason.no_people),
    (group("Ann Bob", 1), Reason.size_too_small),
    (group("Ann Bob Cy", 2), Reason.size_too_small),
    (group("Ann", 0), Reason.size_too_small),
    (group("Ann", Int.min_value()), Reason.size_too_small),
    (:person(Person { name: "Ann", gender: "" }), :wrong_kind),
  )
  expect load(french, in_french).sent(each("en", "fr"), likers) fails :bad_argument(BadArgument {
    name: "likers",
    reason,
  })
}

test "a caller can't set a group's numbers by name" {
  arguments = [
    Argument { name: "likers.count", value: :number("7") },
    Argument { name: "likers", value: group("Ann") },
    Argument { name: "likers.others", value: :number("7") },
  ]
  expect load().format("m", "en", arguments).text == "Ann likes your photo"
}

test "a group and its numbers are checked as separate values" {
  end = in_french.char_count() + 1
  (translation, expected) = each(
    (
      `{likers}{likers.others: =0 {} one, other { (+{likers.others})}} aiment votre photo`,
      `mistake at 1: The original's words depend on "likers.count", so write `
        + `{likers.count: one {…} other {…}}. If they don't here, write {likers.count: one, other {…}}.`,
    ),
    (
      in_french + ` {likers.size}`,
      "mistake at {end + 1}: "
        + `This message has no value called "likers.size". It has "likers", `
        + `"likers.count" and "likers.others". Leave these names untranslated.`,
    ),
    (
      in_french + `{likers: female, male {}}`,
      "mistake at {end}: "
        + `The choice by "likers" has no wording for "neutral". `
        + `Add neutral {…}, for a group whose genders are mixed or aren't all known.`,
    ),
  )
  catalog = load(french, translation)
  expect catalog.explanations() == [expected]
  expect catalog.sent("fr", group("Ann Bob")) == "en: Ann and Bob like your photo"
}

test "a language with no joiners can't show names, but can show the numbers" {
  catalog = load(mimi, in_zed, max_names: 4)
  expect catalog.explanations() == [
    `mistake at 1: This language has no joiners, so it can't show the names in "likers". `
      + `Write {likers.count} in their place, or ask for the language to be given joiners.`,
  ]
  expect catalog.sent("mm", group("A B")) == "en: A and B like your photo"
  expect load(mimi, `{likers: neutral {{likers.count} mi}}`).sent("mm", group("A B")) == "mm: 2 mi"
}

test "its translator isn't told to write the names" {
  catalog = load(mimi, `Likes: {likers.count}`, original: `{likers} ({likers.count})`)
  expect catalog.explanations() == [
    `warning at 1: The original shows "likers", but this never does. `
      + `This language needs joiners before it can show names, so ask for it to be given them.`,
  ]
  expect catalog.sent("mm", group("A B")) == "mm: Likes: 2"
}

const verb = ` {likers.count: one {aime} other {aiment}} votre photo`

test "a translation in which people can vanish falls back" {
  catalog = load(
    french,
    each(
      `{likers}{likers.others: one, other {}}` + verb,
      `{likers}{likers.others: =0, one {} other { et {likers.others} autres}}` + verb,
    ),
  )
  expect catalog.explanations() == [
    `mistake at 1: This can show some of the names in "likers" with no sign of the rest. `
      + `Show {likers.count}, or write {likers.others: =0 {} one, other {… {likers.others} …}}. `
      + `Only a wording that's just for a size of 1, or for exact numbers of "likers.others", `
      + `can do without. A larger size doesn't say how many are named.`,
  ]
  expect catalog.sent("fr", group("Ann Bob")) == "en: Ann and Bob like your photo"
}

test "a translation that can say '0 others' falls back" {
  catalog =
    load(french, `{likers} et {likers.others} {likers.others: one {autre} other {autres}}` + verb)
  expect catalog.explanations() == [
    `mistake at 13: "likers.others" can be 0 here. Give 0 a wording that doesn't show it, `
      + `as in {likers.others: =0 {} one, other {… {likers.others} …}}.`,
  ]
  expect catalog.sent("fr", group("Ann Bob")) == "en: Ann and Bob like your photo"
}

test "wording for a size of 1 accounts for everyone" {
  catalog = load(
    original: `{likers.count: =1 {{likers} likes it} one, other {{likers.count} people like it}}`
  )
  expect catalog.problems().is_empty()
  expect catalog.sent("en", group("Ann")) == "en: Ann likes it"
  expect catalog.sent("en", group("Ann", 21)) == "en: 21 people like it"
}

fn with_pair(wording: Str) -> Text {
  `{likers.count: =1 {{likers} likes} ` + wording + ` one, other {{likers.count} people like}} it`
}

test "wording for a size above 1 doesn't, since only some of the people may be given" {
  template = with_pair(`=2 {{likers} like}`)
  expect refusal(template).map(explanation => explanation.contains("no sign of the rest")) == [true]
  expect load(french, template).sent("fr", group("Ann", 2)) == "en: Ann and 1 other like your photo"
}

test "it does once it chooses by the others" {
  catalog = load(
    original: with_pair(
      `=2 {{likers}{likers.others: =0 {} one, other { and {likers.others} more}} like}`
    )
  )
  expect catalog.problems().is_empty()
  expect catalog.sent("en", group("Ann")) == "en: Ann likes it"
  expect catalog.sent("en", group("Ann Bob")) == "en: Ann and Bob like it"
  expect catalog.sent("en", group("Ann", 2)) == "en: Ann and 1 more like it"
}

test "an original in which people can vanish fails the load" {
  original = each(
    `{likers} liked it`,
    `{likers.count: one {{likers}} other {{likers.count}}}`,
    `{likers}{likers: female, male { ({likers.count})} neutral {}}`,
    // No reader gets both of the empty wordings, but each choice is taken separately.
    `{likers}{likers: female {{likers.count}} male, neutral {}}`
      + `{likers: female {} male, neutral {{likers.count}}}`,
  )
  expect refusal(original).map(explanation => explanation.contains("no sign of the rest")) == [true]
}

test "only a choice by 'others' that sets 0 apart keeps it from being shown as 0" {
  original = each(
    `{likers.others}`,
    `{likers.others: =0, one {{likers.others}} other {-}}`,
    `{likers.others: =1 {-} one, other {{likers.others}}}`,
    `{likers.others: =0 {} one, other {+}}{likers.others}`,
    `{likers.count: =0 {-} one, other {{likers.others}}}`,
  )
  expect refusal(original).map(explanation => explanation.contains("can be 0 here")) == [true]
  expect refusal(
    `{likers.others: =0 {-} one, other {{likers: female, male, neutral {{likers.others}}}}}`
  ).is_empty()
}

const someone = `{likers.count: one {Someone likes it} other {{likers.count} people like it}}`

test "a form that means 0 and 1 hides no size" {
  catalog = load(
    french,
    `{likers.count: one {Une personne aime} other {{likers.count} personnes aiment}}`,
    original: someone,
  )
  expect catalog.problems().is_empty()
}

test "a form that means several sizes does, and 0 isn't given as one of them" {
  catalog = load(russian, `{likers.count: many {много} one, few, other {{likers.count}}}`, someone)
  expect catalog.explanations() == [
    `warning at 16: This wording is used for 5, 6, 7 and 8, but doesn't show the number. `
      + `To show it, write {likers.count}.`,
  ]
}

test "nor is an exact number that no group can have" {
  template = each(
    `{likers.count: =0, =-1, one {Une personne} other {{likers.count}}}`,
    `{likers.others: =0 {-} =-1, one {Une personne} other {{likers.others}}}`,
  )
  expect load(french, template, original: "Liked").problems().is_empty()
}

test "0 does count as a number of others" {
  catalog = load(
    french,
    `{likers.others: one {-} other {{likers.others: =0 {-} one, other {{likers.others}}}}}`,
    original: "Liked",
  )
  expect catalog.explanations().map(text => text.contains("is used for 0 and 1,")) == [true]
}

test "no warning comes from a wording that's only for a size of 0" {
  rules = [PluralRule { form: "zero", condition: "n = 0" }] + english.plural_rules
  fallback = Definition { ..english, plural_rules: rules }
  (only_zero, rest) =
    each(("=0", "zero, one, other"), ("zero", "one, other"), ("=0, zero", "one, other"))

  // Otherwise the original would be warned that it hides the size, and the French that it never
  // shows it.
  original = "\{likers.count: {only_zero} \{\{likers.count} likes} {rest} \{Liked}}"
  expect load(french, `{likers.count: one, other {Aimée}}`, original, fallback: fallback)
    .problems()
    .is_empty()
}

test "a verb that would be singular for 21 people is warned of, and still sent" {
  translation = in_russian.replace("=1", "one").replace("one, few, many, other", "few, many, other")
  catalog = load(russian, translation)
  column = translation.cut_text(`{likers.count`).0.char_count() + 1
  expect catalog.explanations() == [
    "warning at {column}: "
      + `"likers.count" has the form "one" for 21 people as well as for 1. `
      + `Add =1 {…} for one person, and word "one" for several.`,
  ]
  expect catalog.sent("ru", group("Аня/female")) == "ru: Аня оценила фото"
}

test "an =1 in the same wording doesn't silence that warning, and is to be set apart" {
  names = `{likers}{likers.others: =0 {} one, few, many, other { и ещё {likers.others}}} `
  catalog = load(russian, names + `{likers.count: =1, one {оценил} few, many, other {оценили}}`)
  expect catalog.explanations() == [
    "warning at {names.char_count() + 1}: "
      + `"likers.count" has the form "one" for 21 people as well as for 1. `
      + `Move =1 to a wording of its own for one person, and word "one" for several.`,
  ]
  expect catalog.sent("ru", group("Аня")) == "ru: Аня оценил"

  mended = names + `{likers.count: =1 {оценил} one, few, many, other {оценили}}`
  expect load(russian, mended).problems().is_empty()
}

test "that warning needs a hidden size, separate wordings for forms, and no =1 that's apart" {
  (translation, warnings) = each(
    (`{likers: female, male, neutral {{likers.count: one {a} few, many, other {b}}}}`, 1),
    (`{likers.count: =2 {c} one {a} few, many, other {b}}`, 1),
    (`{likers.count: one {a} few, many, other {b}} {likers.count}`, 0),
    (`{likers.count: =2 {a} one, few, many, other {b}}`, 0),
    (`{likers.count: =1 {c} one {a} few, many, other {b}}`, 0),
    (`{likers.others: one {a} few, many, other {b}}`, 0),
  )
  problems = load(russian, translation, original: "Liked").problems().map(found => found.is_warning)
  expect problems == List.filled(warnings, true)
}

test "it's given just when a size from 2 to 200 has the form of 1, even in an original" {
  (condition, warnings) =
    each(("n = 0, 1", 0), ("n = 1, 2", 1), ("n = 1, 200", 1), ("n = 1, 201", 0), ("n = 2", 1))
  fallback = Definition { ..english, plural_rules: [PluralRule { form: "one", condition }] }
  catalog = load(original: `{likers.count: one {a} other {b}}`, fallback: fallback)
  expect catalog.problems().size == warnings
}

test "however the labels are shared out, it's given just when 1 and 21 people get one verb" {
  verbs = ["a", "b", "c"]
  labels: List<(Text, Str)> = [
    ("=1", each("", "a", "b", "c")),
    ("=2", each("", "a", "c")),
    ("one", "a"),
    ("few", each("a", "b")),
    ("many, other", each("a", "b")),
  ]

  wordings = verbs.filter_map(words => {
    sharing = labels.filter(label => label.1 == words).map(label => label.0)
    if sharing.is_empty() { none } else { "{sharing.join(", ")} \{{words}}" }
  })

  catalog = load(russian, "\{likers.count: {wordings.join(" ")}}", original: "Liked")
  has_separate_forms = labels[2..].any(label => label.1 != "a")
  is_shared = catalog.sent("ru", group("Аня")) == catalog.sent("ru", group("Аня", 21))
  expect catalog.problems().size == if has_separate_forms and is_shared { 1 } else { 0 }

  // A second =1 would get the template refused.
  for problem in catalog.problems() {
    expect problem.is_warning and problem.explanation.contains("Add =1") == labels[0].1.is_empty()
  }
}

// Messages that name a group of people.

import /internal/argument { Argument, BadArgument, Person, Reason }
import /internal/fixtures { english, french, russian, mimi }
import /internal/joiners { Joiners }
import /internal/language { Definition, PluralRule }
import ./helpers { Sample, with_likers, likers_are, sent, explanations, refusal }

const zed = Definition {
  ..mimi,
  tag: "zed",
  joiners: Joiners { pair: "+", middle: ";", last: "&" },
}

const likes = `{likers}{likers.others: =0 {} one { and {likers.others} other} `
  + `other { and {likers.others} others}} {likers.count: one {likes} other {like}} your photo`

const in_zed = `{likers}{likers.others: =0 {} other {/{likers.others}}}`

const in_russian = `{likers}{likers.others: =0 {} one, many { и ещё {likers.others} человек} `
  + `few, other { и ещё {likers.others} человека}} {likers.count: =1 {{likers: female {оценила} `
  + `male {оценил} neutral {оценил(а)}}} one, few, many, other {оценили}} фото`

const in_french = `{likers}{likers.others: =0 {} one, other { (+{likers.others})}} : `
  + `{likers.count: one {{likers: female {ravie} male {ravi} neutral {ravi·e}}} `
  + `other {{likers: female {ravies} male {ravis} neutral {ravi·es}}}}`

test "the first people are named, and the rest are counted" {
  catalog = with_likers(likes).load()
  expect catalog.problems().is_empty()
  expect sent(catalog, "en", likers_are("Ann")) == "en: Ann likes your photo"
  expect sent(catalog, "en", likers_are("Ann Bob", each(none, 2)))
    == "en: Ann and Bob like your photo"
  expect sent(catalog, "en", likers_are("Ann Bob Cy")) == "en: Ann, Bob and 1 other like your photo"
  expect sent(catalog, "en", likers_are("Ann Bob Cy", 1236))
    == "en: Ann, Bob and 1,234 others like your photo"
  expect sent(catalog, "en", likers_are("Ann", 3)) == "en: Ann and 2 others like your photo"
}

test "a size and a limit can be as large as an Int" {
  catalog = with_likers(likes, max_names: Int.max_value()).load()
  expect sent(catalog, "en", likers_are("A B C", Int.max_value()))
    == "en: A, B, C and 9,223,372,036,854,775,804 others like your photo"
}

test "names are joined in the reader's language, exactly as they were typed" {
  catalog = with_likers(likes, max_names: 4).translated(zed, in_zed)
  expect catalog.problems().is_empty()
  expect sent(catalog, "zed", likers_are("A B")) == "zed: A+B"
  expect sent(catalog, "zed", likers_are("A B C")) == "zed: A;B&C"
  expect sent(catalog, "zed", likers_are("A B C D")) == "zed: A;B;C&D"
  expect sent(catalog, "zed", likers_are("A B C D E")) == "zed: A;B;C;D/1"
  expect sent(catalog, "zed", likers_are(`{likers} B;C`)) == `zed: {likers}+B;C`
}

test "a language with only one joiner fails the load" {
  language = Definition { ..zed, joiners: Joiners { pair: "+" } }
  expect with_likers(likes).translated(language, in_zed) fails _
}

test "each of a group's numbers has its own form" {
  catalog = with_likers(likes).translated(russian, in_russian)
  expect catalog.problems().is_empty()
  expect sent(catalog, "ru", likers_are("Аня/female")) == "ru: Аня оценила фото"
  expect sent(catalog, "ru", likers_are("Аня Боря", 21))
    == "ru: Аня, Боря и ещё 19 человек оценили фото"
  expect sent(catalog, "ru", likers_are("Аня Боря", 24))
    == "ru: Аня, Боря и ещё 22 человека оценили фото"
}

test "a group has a gender only if everyone in it is known to have it, named or not" {
  catalog = with_likers(likes).translated(french, in_french)
  expect catalog.problems().is_empty()
  expect sent(catalog, "fr", likers_are("Ann/female Bea/female Cat/female", each(none, 3)))
    == "fr: Ann, Bea (+1) : ravies"

  likers = each(
    likers_are("Ann/female Bea/female Cat/male"),
    likers_are("Ann/female Bea/female Cat"),
    likers_are("Ann/female Bea/female", 3),
    likers_are("Ann/elder Bea/elder Cat/elder"),
  )
  expect sent(catalog, "fr", likers) == "fr: Ann, Bea (+1) : ravi·es"
}

test "a group has to show at least one name" {
  expect refusal(with_likers(likes, max_names: each(0, -1, Int.min_value())).source())
    == [`m/: The group "likers" has to show at least 1 name.`]

  catalog = with_likers(likes, max_names: 1).load()
  expect sent(catalog, "en", likers_are("Ann Bob")) == "en: Ann and 1 other like your photo"
}

test "a group that can't be is the caller's mistake in every language" {
  person: List<Argument> = [
    Argument { name: "likers", value: :person(Person { name: "Ann", gender: "" }) },
  ]
  (likers, reason) = each(
    (likers_are(""), Reason.no_people),
    (likers_are("", 5), Reason.no_people),
    (likers_are("", 0), Reason.no_people),
    (likers_are("Ann Bob", 1), Reason.size_too_small),
    (likers_are("Ann Bob Cy", 2), Reason.size_too_small),
    (likers_are("Ann", 0), Reason.size_too_small),
    (likers_are("Ann", Int.min_value()), Reason.size_too_small),
    (person, Reason.wrong_kind),
  )
  catalog = with_likers(likes).translated(french, in_french)
  expect sent(catalog, each("en", "fr"), likers) fails :bad_argument(BadArgument {
    name: "likers",
    reason,
  })
}

test "a caller can't set a group's numbers by name" {
  arguments = [Argument { name: "likers.count", value: :number("7") }]
    + likers_are("Ann")
    + [Argument { name: "likers.others", value: :number("7") }]
  expect sent(with_likers(likes).load(), "en", arguments) == "en: Ann likes your photo"
}

test "a group and its numbers are checked as separate values" {
  end = in_french.char_count() + 1
  (translation, expected) = each(
    (
      `{likers}{likers.others: =0 {} one, other { (+{likers.others})}} aiment votre photo`,
      `mistake at 1: The original's words depend on "likers.count", so write `
        + `{likers.count: one {…} other {…}}. If they don't here, write {likers.count: one, other {…}}.`,
    ),
    (
      in_french + ` {likers.size}`,
      "mistake at {end + 1}: "
        + `This message has no value called "likers.size". It has "likers", `
        + `"likers.count" and "likers.others". Leave these names untranslated.`,
    ),
    (
      in_french + `{likers: female, male {}}`,
      "mistake at {end}: "
        + `The choice by "likers" has no wording for "neutral". `
        + `Add neutral {…}, for a group whose genders are mixed or aren't all known.`,
    ),
  )
  catalog = with_likers(likes).translated(french, translation)
  expect explanations(catalog) == [expected]
  expect sent(catalog, "fr", likers_are("Ann Bob")) == "en: Ann and Bob like your photo"
}

test "a language with no joiners can't show names, but can show the numbers" {
  catalog = with_likers(likes, max_names: 4).translated(mimi, in_zed)
  expect explanations(catalog) == [
    `mistake at 1: This language has no joiners, so it can't show the names in "likers". `
      + `Write {likers.count} in their place, or ask for the language to be given joiners.`,
  ]
  expect sent(catalog, "mm", likers_are("A B")) == "en: A and B like your photo"

  counted = with_likers(likes).translated(mimi, `{likers: neutral {{likers.count} mi}}`)
  expect sent(counted, "mm", likers_are("A B")) == "mm: 2 mi"
}

test "a translator whose language has no joiners isn't told to write the names" {
  catalog = with_likers(`{likers} ({likers.count})`).translated(mimi, `Likes: {likers.count}`)
  expect explanations(catalog) == [
    `warning at 1: The original shows "likers", but this never does. `
      + `This language needs joiners before it can show names, so ask for it to be given them.`,
  ]
  expect sent(catalog, "mm", likers_are("A B")) == "mm: Likes: 2"
}

const verb = ` {likers.count: one {aime} other {aiment}} votre photo`

test "a translation in which people can vanish falls back" {
  translation = each(
    `{likers}{likers.others: one, other {}}` + verb,
    `{likers}{likers.others: =0, one {} other { et {likers.others} autres}}` + verb,
  )
  catalog = with_likers(likes).translated(french, translation)
  expect explanations(catalog) == [
    `mistake at 1: This can show some of the names in "likers" with no sign of the rest. `
      + `Show {likers.count}, or write {likers.others: =0 {} one, other {… {likers.others} …}}. `
      + `Only a wording that's just for a size of 1, or for exact numbers of "likers.others", `
      + `can do without. A larger size doesn't say how many are named.`,
  ]
  expect sent(catalog, "fr", likers_are("Ann Bob")) == "en: Ann and Bob like your photo"
}

test "a translation that can say '0 others' falls back" {
  translation = `{likers} et {likers.others} {likers.others: one {autre} other {autres}}` + verb
  catalog = with_likers(likes).translated(french, translation)
  expect explanations(catalog) == [
    `mistake at 13: "likers.others" can be 0 here. Give 0 a wording that doesn't show it, `
      + `as in {likers.others: =0 {} one, other {… {likers.others} …}}.`,
  ]
  expect sent(catalog, "fr", likers_are("Ann Bob")) == "en: Ann and Bob like your photo"
}

test "wording for a size of 1 accounts for everyone" {
  original = `{likers.count: =1 {{likers} likes it} one, other {{likers.count} people like it}}`
  catalog = with_likers(original).load()
  expect catalog.problems().is_empty()
  expect sent(catalog, "en", likers_are("Ann")) == "en: Ann likes it"
  expect sent(catalog, "en", likers_are("Ann", 21)) == "en: 21 people like it"
}

fn with_pair(wording: Str) -> Text {
  `{likers.count: =1 {{likers} likes} ` + wording + ` one, other {{likers.count} people like}} it`
}

test "wording for a size above 1 can lose people, since only some of them may be given" {
  template = with_pair(`=2 {{likers} like}`)
  mistakes = refusal(with_likers(template).source())
  expect mistakes.map(explanation => explanation.contains("no sign of the rest")) == [true]

  catalog = with_likers(likes).translated(french, template)
  expect sent(catalog, "fr", likers_are("Ann", 2)) == "en: Ann and 1 other like your photo"
}

test "wording for a size above 1 accounts for everyone if it chooses by the others" {
  original =
    with_pair(`=2 {{likers}{likers.others: =0 {} one, other { and {likers.others} more}} like}`)
  catalog = with_likers(original).load()
  expect catalog.problems().is_empty()
  expect sent(catalog, "en", likers_are("Ann")) == "en: Ann likes it"
  expect sent(catalog, "en", likers_are("Ann Bob")) == "en: Ann and Bob like it"
  expect sent(catalog, "en", likers_are("Ann", 2)) == "en: Ann and 1 more like it"
}

test "an original in which people can vanish fails the load" {
  original = each(
    `{likers} liked it`,
    `{likers.count: one {{likers}} other {{likers.count}}}`,
    `{likers}{likers: female, male { ({likers.count})} neutral {}}`,
    // No reader gets both of the empty wordings, but each choice is taken separately.
    `{likers}{likers: female {{likers.count}} male, neutral {}}`
      + `{likers: female {} male, neutral {{likers.count}}}`,
  )
  mistakes = refusal(with_likers(original).source())
  expect mistakes.map(explanation => explanation.contains("no sign of the rest")) == [true]
}

test "only a choice by 'others' that sets 0 apart keeps it from being shown as 0" {
  original = each(
    `{likers.others}`,
    `{likers.others: =0, one {{likers.others}} other {-}}`,
    `{likers.others: =1 {-} one, other {{likers.others}}}`,
    `{likers.others: =0 {} one, other {+}}{likers.others}`,
    `{likers.count: =0 {-} one, other {{likers.others}}}`,
  )
  mistakes = refusal(with_likers(original).source())
  expect mistakes.map(explanation => explanation.contains("can be 0 here")) == [true]

  safe = `{likers.others: =0 {-} one, other {{likers: female, male, neutral {{likers.others}}}}}`
  expect refusal(with_likers(safe).source()).is_empty()
}

test "a verb that would be singular for 21 people is warned of, and still sent" {
  translation = in_russian.replace("=1", "one").replace("one, few, many, other", "few, many, other")
  catalog = with_likers(likes).translated(russian, translation)
  column = translation.cut_text(`{likers.count`).0.char_count() + 1
  expect explanations(catalog) == [
    "warning at {column}: "
      + `"likers.count" has the form "one" for 21 people as well as for 1. `
      + `Add =1 {…} for one person, and word "one" for several.`,
  ]
  expect sent(catalog, "ru", likers_are("Аня/female")) == "ru: Аня оценила фото"
}

test "an =1 beside the form of 1 still gets the warning about 21 people, and is to be set apart" {
  names = `{likers}{likers.others: =0 {} one, few, many, other { и ещё {likers.others}}} `
  translation = names + `{likers.count: =1, one {оценил} few, many, other {оценили}}`
  catalog = with_likers(likes).translated(russian, translation)
  expect explanations(catalog) == [
    "warning at {names.char_count() + 1}: "
      + `"likers.count" has the form "one" for 21 people as well as for 1. `
      + `Move =1 to a wording of its own for one person, and word "one" for several.`,
  ]
  expect sent(catalog, "ru", likers_are("Аня")) == "ru: Аня оценил"

  mended = names + `{likers.count: =1 {оценил} one, few, many, other {оценили}}`
  expect with_likers(likes).translated(russian, mended).problems().is_empty()
}

test "the warning about 21 people needs a hidden size, separate wordings, and no =1 that's apart" {
  (translation, warnings) = each(
    (`{likers: female, male, neutral {{likers.count: one {a} few, many, other {b}}}}`, 1),
    (`{likers.count: =2 {c} one {a} few, many, other {b}}`, 1),
    (`{likers.count: one {a} few, many, other {b}} {likers.count}`, 0),
    (`{likers.count: =2 {a} one, few, many, other {b}}`, 0),
    (`{likers.count: =1 {c} one {a} few, many, other {b}}`, 0),
    (`{likers.others: one {a} few, many, other {b}}`, 0),
  )
  catalog = with_likers("Liked").translated(russian, translation)
  expect catalog.problems().map(problem => problem.is_warning) == List.filled(warnings, true)
}

test "a singular verb is warned of just when a size from 2 to 200 gets it, even in an original" {
  (condition, warnings) =
    each(("n = 0, 1", 0), ("n = 1, 2", 1), ("n = 1, 200", 1), ("n = 1, 201", 0), ("n = 2", 1))
  fallback = Definition { ..english, plural_rules: [PluralRule { form: "one", condition }] }
  catalog = Sample { ..with_likers(`{likers.count: one {a} other {b}}`), fallback }.load()
  expect catalog.problems().size == warnings
}

test "however the labels are shared out, there's a warning just when 1 and 21 people get one verb" {
  verbs = ["a", "b", "c"]
  labels: List<(Text, Str)> = [
    ("=1", each("", "a", "b", "c")),
    ("=2", each("", "a", "c")),
    ("one", "a"),
    ("few", each("a", "b")),
    ("many, other", each("a", "b")),
  ]

  wordings = verbs.filter_map(words => {
    sharing = labels.filter(label => label.1 == words).map(label => label.0)
    if sharing.is_empty() { none } else { "{sharing.join(", ")} \{{words}}" }
  })

  catalog = with_likers("Liked").translated(russian, "\{likers.count: {wordings.join(" ")}}")
  has_separate_forms = labels[2..].any(label => label.1 != "a")
  is_shared = sent(catalog, "ru", likers_are("Аня")) == sent(catalog, "ru", likers_are("Аня", 21))
  expect catalog.problems().size == if has_separate_forms and is_shared { 1 } else { 0 }

  // A second =1 would get the template refused.
  for problem in catalog.problems() {
    expect problem.is_warning and problem.explanation.contains("Add =1") == labels[0].1.is_empty()
  }
}

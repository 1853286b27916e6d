// A translation has to choose by whatever the original's words vary with.

import /phrasebook { Catalog }
import /internal/argument { Argument, Person }
import /internal/fixtures { english, german, french, russian, zorvan, mimi }
import /internal/language { Definition }
import /internal/parameter { Parameter }
import ./helpers { Sample, number_called, sent }

const japanese = Definition { ..mimi, tag: "ja" }

// `places` is how many decimals "n" is shown with.
fn message(original: Str, places: u8 = 0) -> Sample {
  parameters = [
    Parameter { name: "who", kind: :person },
    Parameter { name: "owner", kind: :person },
    number_called("n", min: places, max: places),
  ]

  Sample { original, parameters }
}

// `who` and `owner` are those people's genders.
fn values(who: Str = "", owner: Str = "", n: Str = "5") -> List<Argument> {
  [
    Argument { name: "who", value: :person(Person { name: "Sam", gender: who }) },
    Argument { name: "owner", value: :person(Person { name: "Kim", gender: owner }) },
    Argument { name: "n", value: :number(n) },
  ]
}

// Gives each problem's kind, its language and the first value that it names.
fn summaries(catalog: Catalog) -> List<Text> {
  catalog.problems().map(problem => {
    value = problem.explanation.split('"').get(1) else "nothing"
    "{if problem.is_warning { "warning" } else { "mistake" }} in {problem.language}: {value}"
  })
}

const added = `{who: female {She} male {He} neutral {They}} added a photo`

test "a translation that says 'she' for everyone falls back" {
  catalog = message(added).translated(russian, "Она добавила фотографию")
  expect sent(catalog, "ru", values()) == "en: They added a photo"
  expect sent(catalog, "ru", values(who: "male")) == "en: He added a photo"
  expect summaries(catalog) == ["mistake in ru: who"]
}

test "one wording for all genders will do, and a language with none needs no choice" {
  (language, translation, expected) = each(
    (french, `{who: female, male, neutral {Photo ajoutée}}`, "fr: Photo ajoutée"),
    (japanese, "写真が追加されました", "ja: 写真が追加されました"),
  )
  catalog = message(added).translated(language, translation)
  expect catalog.problems().is_empty()
  expect sent(catalog, language.tag, values(who: each("female", "male", ""))) == expected
}

test "a choice by one person doesn't do for another" {
  original = `{who: female {She} male {He} neutral {They}} liked `
    + `{owner: female {her} male {his} neutral {their}} photo`
  translation = `{who: female {Ей} male {Ему} neutral {Кому-то}} нравится её фото`
  catalog = message(original).translated(russian, translation)
  expect sent(catalog, "ru", values(who: "female", owner: "male")) == "en: She liked his photo"
  expect summaries(catalog) == ["mistake in ru: owner"]
}

test "a choice that only some readers reach is enough" {
  original = `{n: =0 {Nothing new} one, other {{who: female {She} male {He} neutral {They}} wrote}}`
  translation = `{n: =0 {Ничего нового} one, few, many, other `
    + `{{who: female {Она написала} male {Он написал} neutral {Вам написали}}}}`
  catalog = message(original).translated(russian, translation)
  expect catalog.problems().is_empty()
  expect sent(catalog, "ru", values(n: "0")) == "ru: Ничего нового"
  expect sent(catalog, "ru", values(n: "2")) == "ru: Вам написали"
}

test "an original that only shows a person asks for no choice" {
  catalog = message(`{who} added a photo`).translated(french, `{who} a ajouté une photo`)
  expect catalog.problems().is_empty()
  expect sent(catalog, "fr", values()) == "fr: Sam a ajouté une photo"
}

const new_messages = `You have {n: one {a new message} other {new messages}}`
const photos = `{n} {n: one {photo} other {photos}}`

test "a translation with one number's wording for all falls back" {
  catalog = message(new_messages).translated(russian, "У вас новое сообщение")
  expect sent(catalog, "ru", values(n: "5")) == "en: You have new messages"
  expect summaries(catalog) == ["mistake in ru: n"]
}

test "a language with only 'other' needs no choice by a number" {
  catalog = message(new_messages).translated(japanese, "新着メッセージがあります")
  expect catalog.problems().is_empty()
  expect sent(catalog, "ja", values()) == "ja: 新着メッセージがあります"
}

test "an original that only words 0 specially asks for no choice" {
  catalog =
    message(`{n: =0 {No mail} one, other {You have mail}}`).translated(russian, "Проверьте почту")
  expect catalog.problems().is_empty()
  expect sent(catalog, "ru", values()) == "ru: Проверьте почту"
}

const floor = `{n: =-1 {Basement} one, other {Floor {n}}}`

test "an original that only words -1 specially asks for no choice" {
  catalog = message(floor).translated(german, `Etage {n}`)
  expect catalog.problems().is_empty()
  expect sent(catalog, "de", values(n: "3")) == "de: Etage 3"
}

test "an original that only words -1 specially may show the number elsewhere with no choice" {
  original = "\{who: female \{{floor}} male, neutral \{Floor \{n}}}"
  catalog = message(original).translated(japanese, `{n}階`)
  expect sent(catalog, "en", values(who: "female", n: "-1")) == "en: Basement"
}

test "leaving out a number as well as its choice is a mistake, and not just a warning" {
  catalog = message(photos).translated(russian, "Новые фото")
  expect sent(catalog, "ru", values(n: "5")) == "en: 5 photos"
  expect summaries(catalog) == ["mistake in ru: n"]
}

test "a number that's shown with no choice gets just one problem" {
  catalog = message(photos).translated(russian, `{n} фото`)
  expect summaries(catalog) == ["mistake in ru: n"]
  expect catalog.problems()[0].explanation.starts_with(`The words around "n" depend on the number`)
}

test "separate wordings ask for a choice even if only -1 reaches them, or no number does" {
  outer = each("=1 \{a} one, other", "one \{a} other")
  original = "\{n: {outer} " + `{{n: other {b} one {{who: female, male {c} neutral {d}}}}}}`
  catalog = message(original).translated(russian, `{n: one, few, many, other {Она}}`)
  expect summaries(catalog) == ["mistake in ru: who"]
}

// Labels that are given the same words share a wording.
type Words = a | b | c
type Layout { zero: Words?, exactly_one: Words?, seven: Words?, one: Words, other: Words }

fn Layout.written(self, has_one: Bool, point: Str) -> Text {
  labels: List<(Text, Words?)> = [
    ("=0{point}", @zero),
    ("=1{point}", @exactly_one),
    ("=7{point}", @seven),
    ("one", if has_one { @one } else { none }),
    ("other", @other),
  ]

  wordings = Words.all.filter_map(words => {
    sharing = labels.filter(label => label.1 == words).map(label => label.0)
    if sharing.is_empty() { none } else { "{sharing.join(", ")} \{{words.name}}" }
  })

  "\{n: {wordings.join(" ")}}"
}

test "if the original's words for 1 aren't those for 5, a bare number isn't sent" (layout: Layout) {
  (fallback, has_one) = each((english, true), (mimi, false))
  (places, point) = each((u8(0), ""), (u8(1), ".0"))
  choice = layout.written(has_one, point)
  original =
    each(choice, "\{who: neutral{if has_one { ", female, male" } else { "" }} \{{choice}}}")

  catalog = Sample { ..message(original, places), fallback }.translated(zorvan, `{n} pikov`)
  is_sent = sent(catalog, "zv", values()).starts_with("zv:")
  if sent(catalog, "", values(n: "1")) != sent(catalog, "", values(n: "5")) {
    expect not is_sent
  } else if not has_one or layout.one == layout.other {
    // Special words for 0 or 7 ask nothing of translators.
    expect is_sent
  }
}

test "special words for an exact number ask for a choice just when that number is 1" {
  exact = each("", "-") + each("0", "1", "2", "10", "11", "21") + each("", ".0", ".00", ".1", ".01")
  places = u8(exact.cut('.').1?.size else 0)
  original = "\{n: ={exact} \{special} one, other \{\{n}}}"

  catalog = message(original, places).translated(zorvan, `{n} pikov`)
  is_sent = sent(catalog, "zv", values()).starts_with("zv:")
  expect is_sent == (exact.to_float() != 1.0)
}

type Subject = who | owner | n

// Which of a choice's labels has a wording of its own. The rest share one, which holds `inner`.
type Apart = nothing | first_form | last_form | zero | exactly_one
type Choice { subject: Subject, apart: Apart, inner: List<Piece> }
type Piece = name | choice(Choice)

fn forms(subject: Subject, language: Definition) -> List<Text> {
  if subject != :n { return language.genders + ["neutral"] }
  language.plural_rules.map(rule => rule.form) + ["other"]
}

fn written(pieces: [Piece], language: Definition) -> Text {
  each_piece = pieces.map(piece => {
    :choice(choice) = piece else return `{who}` + ""
    labels = forms(choice.subject, language)
    apart: Text = match choice.apart {
      :first_form if labels.size > 1 => labels[0]
      :last_form if labels.size > 1 => labels[labels.size - 1]
      :zero if choice.subject == :n => "=0"
      :exactly_one if choice.subject == :n => "=1"
      else => ""
    }

    own: Text = if apart.is_empty() { "" } else { "{apart} \{own}" }
    rest = labels.filter(label => label != apart).join(", ")
    "\{{choice.subject.name}: {own} {rest} \{{written(choice.inner, language)}}}"
  })

  "({each_piece.join("")})"
}

fn has_choice(subject: Subject, pieces: [Piece]) -> Bool {
  pieces.any(piece => {
    piece is :choice(choice) and (choice.subject == subject or has_choice(subject, choice.inner))
  })
}

fn has_separate_wordings(subject: Subject, pieces: [Piece]) -> Bool {
  pieces.any(piece => {
    :choice(choice) = piece else return false
    is_split =
      choice.apart is :first_form | :last_form or (choice.apart == :exactly_one and subject == :n)
    (choice.subject == subject and is_split) or has_separate_wordings(subject, choice.inner)
  })
}

// Whether English readers' words ever change with only this value. Special words for 0 don't count.
fn words_vary(subject: Subject, catalog: Catalog) -> Bool {
  for who in ["female", "male", ""] {
    for owner in ["female", "male", ""] {
      for n in ["1", "-1", "5"] {
        changed = match subject {
          :who => sent(catalog, "en", values("", owner, n))
          :owner => sent(catalog, "en", values(who, "", n))
          :n => sent(catalog, "en", values(who, owner, "5"))
        }

        if sent(catalog, "en", values(who, owner, n)) != changed { return true }
      }
    }
  }

  false
}

test "a translation is sent just when it chooses by all that the original words separately" (
  original: List<Piece>,
  translation: List<Piece>,
) {
  language = each(
    russian,
    japanese,
    Definition { ..russian, genders: [] },
    Definition { ..japanese, genders: ["female"] },
  )
  catalog = message(written(original, english)).translated(language, written(translation, language))
  for subject in Subject.all {
    if words_vary(subject, catalog) { expect has_separate_wordings(subject, original) }
  }

  missing = Subject.all.filter(subject => {
    forms(subject, language).size > 1
      and has_separate_wordings(subject, original)
      and not has_choice(subject, translation)
  })

  mistakes = summaries(catalog).filter(summary => summary.starts_with("mistake"))
  expect mistakes == missing.map(subject => "mistake in {language.tag}: {subject.name}")
  if missing.is_empty() {
    expect sent(catalog, language.tag, values()).starts_with(language.tag)
  } else {
    expect sent(catalog, language.tag, values()) == sent(catalog, "en", values())
  }
}

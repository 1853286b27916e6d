// The warning about a wording that stands for several numbers, and doesn't show which.

import /phrasebook { Catalog }
import /internal/argument { Argument, Person }
import /internal/fixtures { english, german, french, full_french, russian, zorvan }
import /internal/language { Definition, PluralRule }
import /internal/parameter { Parameter }
import ./helpers { Sample, number_called, with_n, n_is, with_likers, group_of, sent }

const photos = `{n: one {a photo} other {{n} photos}}`

// Gives each warning's column and the numbers that it names. There may be no other problems.
fn Catalog.warnings(self, name: Str = "n") -> List<(Int, Text)> {
  @problems().map(problem => {
    numbers = problem.explanation.trim_prefix("This wording is used for ").cut_text(", but").0
    expect problem.is_warning
    expect problem.explanation
      == "This wording is used for {numbers}, but doesn't show the number. "
        + "To show it, write \{{name}}."
    (problem.column, numbers + "")
  })
}

// Loads a template as the original of a message that takes "n" and the person "who".
fn written_in(
  fallback: Definition,
  original: Str,
  cap: Int = 0,
  min: u8 = 0,
  max: u8 = 0,
) -> Catalog {
  parameters = [Parameter { name: "who", kind: :person }, number_called("n", cap, min, max)]
  Sample { original, parameters, fallback }.load()
}

fn with_rule(form: Str, condition: Str) -> Definition {
  Definition { ..english, plural_rules: [PluralRule { form, condition }] }
}

test "a wording that hides the number is warned of if it stands for several" {
  template = `{who: female, male, elder, neutral {{n: lone {a pik} part, few, other {{n} pikov}}}}`
  expect written_in(zorvan, template).warnings() == [(41, "1, 21, 31 and 41")]
}

test "a wording that hides several numbers with decimals is warned of" {
  (language, template) = each(
    (
      with_rule("one", "n = 1 or t != 0 and i = 0, 1"),
      `{n: one {a kilometer} other {{n} kilometers}}`,
    ),
    (zorvan, `{n: few {some} part, lone, other {{n}}}`),
  )
  expect written_in(language, template, min: 1, max: 2).warnings().size == 1
}

test "a form's wording is warned of even if its first few numbers have their own" {
  template = `{n: =21, =31, =41 {{n}} lone {a} part, few, other {{n}}}`
  expect written_in(zorvan, template).warnings().size == 1
}

test "a wording is warned of if only some genders show the number" {
  template =
    `{n: lone {{who: female, male, elder {{n} pik} neutral {a pik}}} part, few, other {{n}}}`
  expect written_in(zorvan, template).warnings().size == 1
}

test "a wording that stands for one number, or for none that can be shown, gets no warning" {
  (language, template) = each(
    (english, `{n: =0 {none} one {a photo} other {{n} photos}}`),
    (zorvan, `{n: part {a bit} lone, few, other {{n} pikov}}`),
    (with_rule("one", "n = 0, 1"), `{n: =0 {none} one {a} other {{n}}}`),
  )
  expect written_in(language, template).problems().is_empty()
}

test "a number that's shown beside its choice, or in none of it, gets no warning" {
  template = each(
    `{n}: {n: lone {it} part, few, other {all {n}}}`,
    `{n: lone {pik} part, few, other {pikov}}`,
  )
  expect written_in(zorvan, template).problems().is_empty()
}

test "a wording that has a form is used for its exact numbers too" {
  in_french = `{n: =1, one {une photo} many, other {{n} photos}}`
  catalog = with_n(photos).translated(full_french, in_french)
  expect catalog.warnings() == [(5, "0 and 1")]
  expect sent(catalog, "fr", n_is("1")) == "fr: une photo"

  in_russian = `{n: =1, one {одна фотография} few {{n} фотографии} many, other {{n} фотографий}}`
  expect with_n(photos, cap: 30).translated(russian, in_russian).warnings() == [(5, "1 and 21")]
}

test "a wording's exact number counts even if it has another form, or isn't otherwise tried" {
  exact = each("0", "777", "-1")
  template = "\{n: ={exact}, one \{ein Foto} other \{\{n} Fotos}}"
  expect with_n(photos).translated(german, template).warnings() == [(5, "{exact} and 1")]
}

test "a wording whose labels all mean one number, or are all exact, gets no warning" {
  (language, template) = each(
    (full_french, `{n: =0 {aucune photo} =1, one {une photo} many, other {{n} photos}}`),
    (german, `{n: =1, one {ein Foto} other {{n} Fotos}}`),
    (german, `{n: =2, =3 {ein paar Fotos} one {ein Foto} other {{n} Fotos}}`),
  )
  expect with_n(photos).translated(language, template).problems().is_empty()
}

test "a number that another choice shows isn't hidden" {
  template = `{n: one, few, many, other {{n} фото}}{n: one {!} few, many, other { (всего {n})}}`
  catalog = with_n(photos).translated(russian, template)
  expect catalog.problems().is_empty()
  expect sent(catalog, "ru", n_is("21")) == "ru: 21 фото!"
}

test "a number that an outer choice keeps from a wording doesn't count" {
  inner = `{n: one {une photo} many, other {{n} photos}}`
  without_zero = "\{n: =0 \{aucune photo} one, many, other \{{inner}}}"
  expect with_n(photos).translated(full_french, without_zero).problems().is_empty()

  with_zero = "\{n: one, many, other \{{inner}}}"
  expect with_n(photos).translated(full_french, with_zero).warnings() == [(27, "0 and 1")]
}

// These have a cap.

const counted_photos = `{n} new {n: one {photo} other {photos}}`
const a_photo_in_russian = `{n: one {a photo} few, many, other {{n} photos}}`

test "no warning rests on a number that's above the cap" {
  expect with_n(counted_photos, cap: 20)
    .translated(russian, a_photo_in_russian)
    .problems()
    .is_empty()
  expect with_n(counted_photos, cap: 25).translated(russian, a_photo_in_russian).warnings()
    == [(5, "1 and 21")]
}

test "a wording that hides the number is warned of if the numbers above the cap get it" {
  // Without a cap, no number with a decimal would get "one".
  catalog = with_n(counted_photos, cap: 21, min: 1, max: 1).translated(russian, a_photo_in_russian)
  expect catalog.warnings() == [(5, "21+")]

  pair = `{n: two {a pair of socks} other {{n} socks}}`
  expect written_in(with_rule("two", "n = 2"), pair, cap: 2).warnings() == [(5, "2 and 2+")]
}

test "a wording that only the numbers above the cap get is warned of, and still sent" {
  translation = `{n: =1, =21 {{n} фото} one {много фото} few, many, other {{n} фото}}`
  catalog = with_n(photos, cap: 21).translated(russian, translation)
  expect catalog.warnings() == [(24, "21+")]
  expect sent(catalog, "ru", n_is("21")) == "ru: 21 фото"
  expect sent(catalog, "ru", n_is("500")) == "ru: много фото"
}

test "a capped number is warned of in a message that also has a group" {
  parameters = [Parameter { name: "g", kind: :group(2) }, number_called("n", cap: 21)]
  catalog = Sample { original: `{g.count}: ` + photos, parameters }.translated(
    russian,
    `{g.count}: {n: one {фото} few, many, other {{n} фото}}`,
  )
  expect catalog.warnings() == [(16, "1, 21 and 21+")]

  g = Argument { name: "g", value: group_of("Аня") }
  expect sent(catalog, "ru", n_is("21") + [g]) == "ru: 1: фото"
}

// These hide one of a group's numbers.

const someone = `{likers.count: one {Someone likes it} other {{likers.count} people like it}}`

test "a form that means 0 and 1 hides no size" {
  translation = `{likers.count: one {Une personne aime} other {{likers.count} personnes aiment}}`
  expect with_likers(someone).translated(french, translation).problems().is_empty()
}

test "a form that means several sizes hides the size, and 0 isn't given as one of them" {
  translation = `{likers.count: many {много} one, few, other {{likers.count}}}`
  catalog = with_likers(someone).translated(russian, translation)
  expect catalog.warnings("likers.count") == [(16, "5, 6, 7 and 8")]
}

test "an exact number that no group can have isn't counted as hidden" {
  template = each(
    `{likers.count: =0, =-1, one {Une personne} other {{likers.count}}}`,
    `{likers.others: =0 {-} =-1, one {Une personne} other {{likers.others}}}`,
  )
  expect with_likers("Liked").translated(french, template).problems().is_empty()
}

test "0 counts as a number of others that a wording can hide" {
  translation =
    `{likers.others: one {-} other {{likers.others: =0 {-} one, other {{likers.others}}}}}`
  catalog = with_likers("Liked").translated(french, translation)
  expect catalog.warnings("likers.others") == [(17, "0 and 1")]
}

test "no warning comes from a wording that's only for a size of 0" {
  rules = [PluralRule { form: "zero", condition: "n = 0" }] + english.plural_rules
  fallback = Definition { ..english, plural_rules: rules }
  (only_zero, rest) =
    each(("=0", "zero, one, other"), ("zero", "one, other"), ("=0, zero", "one, other"))

  // Otherwise the original would be warned that it hides the size, and the French that it never
  // shows it.
  original = "\{likers.count: {only_zero} \{\{likers.count} likes} {rest} \{Liked}}"
  message = Sample { ..with_likers(original), fallback }
  expect message.translated(french, `{likers.count: one, other {Aimée}}`).problems().is_empty()
}

// These judge the warning by what readers are sent, under many plural rules.

// These are CLDR's rules for "one" in English, French, Danish, Russian, Lithuanian, Icelandic and
// Slovenian, and then some invented ones.
const conditions: List<Text> = [
  "i = 1 and v = 0",
  "i = 0, 1",
  "n = 1 or t != 0 and i = 0, 1",
  "v = 0 and i % 10 = 1 and i % 100 != 11",
  "n % 10 = 1 and n % 100 != 11..19",
  "t = 0 and i % 10 = 1 and i % 100 != 11 or t % 10 = 1 and t % 100 != 11",
  "v = 0 and i % 100 = 1",
  "n = 1",
  "n = 1..5",
  "i % 1000 = 1",
  "w = 2",
]

// Returns the numbers that get the form "one", as they're displayed.
fn singular_numbers(language: Definition, cap: Int, min: u8, max: u8) -> List<Text> {
  catalog =
    Sample { ..with_n(`{n: one {{n}} other {-}}`, cap, min, max), fallback: language }.load()
  hundredths = List.filled_by(300, n => "{n / 100}.{(n % 100).zero_pad(2)}")
  given = List.filled_by(700, n => "{n}") + List.filled_by(9, n => "{n}001") + hundredths
  texts = given.map(n => catalog.format("m", "", n_is(n)).text)
  Set.of(texts.filter(text => text != "-")).keys()
}

test "there's a warning just when two numbers would get the same words, and neither is shown" {
  language = with_rule("one", each(conditions))
  (min, max) = each((0, 0), (0, 1), (0, 2), (1, 1), (2, 2), (6, 8))
  numbers = singular_numbers(language, 0, u8(min), u8(max)).map(text => text.replace(",", ""))

  for taken in [0, 1, 4] {
    exacts = numbers.first_items(taken).map(number => "={number} \{\{n}}").join(" ")
    for (wording, hides) in [
      (`a mile`, true),
      (`{who: female, male {{n} mile} neutral {a mile}}`, true),
      (`{who: female, male {{n} mile} neutral {mile {n}}}`, false),
      (`{n: one {{n} mile} other {{n} miles}}`, false),
    ] {
      template = "\{n: {exacts} one \{{wording}} other \{\{n} miles}}"
      catalog = written_in(language, template, min: u8(min), max: u8(max))
      expect catalog.problems().size == if hides and numbers.size - taken > 1 { 1 } else { 0 }
    }
  }
}

test "under a cap, there's a warning just when a wording that hides the number is for several" {
  language = with_rule("one", each(conditions))
  (min, max) = each((0, 0), (0, 1), (1, 1))
  cap = each(2, 20, 21, 101)
  shown = singular_numbers(language, cap, u8(min), u8(max))

  catalog = written_in(language, `{n: one {a mile} other {{n} miles}}`, cap, u8(min), u8(max))
  expect catalog.problems().size == if shown.size > 1 or shown.has("{cap}+") { 1 } else { 0 }

  // Each of its examples is something that a reader can be shown.
  for problem in catalog.problems() {
    words = problem.explanation.replace(",", "").words().list()
    expect words.all(word => not word[0].is_digit() or shown.has(word))
  }
}

// The rest of this file judges the warning by what readers are sent, on generated templates.

type Piece = shown | by_number(NumberChoice) | by_person(PersonChoice)
type PersonChoice { female: List<Piece>, rest: List<Piece> }

// Labels that are given the same slot share a wording, which holds that slot's pieces.
type Slot = a | b | c
type Slots { minus_one: Slot?, zero: Slot?, exactly_one: Slot?, one: Slot, few: Slot, other: Slot }
type NumberChoice { slots: Slots, a: List<Piece>, b: List<Piece>, c: List<Piece> }

// Each choice by a person has its own, so that a reader can get any mix of their wordings. Any
// choices after these are left out.
const people: List<Text> = ["p", "q"]

// `judged` has the labels of each wording that the warning applies to, by its column.
type Draft { text: Text, people_used: Size = 0, judged: Map<Int, List<Text>> = Map() }

// `shows` is whether any wording has the number. `always_defers` is whether every way through has
// the number, or a choice by it that has it somewhere and so gets warnings of its own.
type Outline { shows: Bool = false, always_defers: Bool = false }

fn Draft.write(edit self, pieces: [Piece], forms: [Text]) -> Outline {
  var outlines = List<Outline>()
  for piece in pieces {
    match piece {
      :shown => {
        @text.add(`<{n}>`)
        outlines.push(Outline { shows: true, always_defers: true })
      }
      :by_number(choice) => outlines.push(@write_by_number(choice, forms))
      :by_person(choice) => {
        person = people.get(@people_used) else continue
        @people_used += 1
        @text.add("\{{person}: female \{")
        female = @write(choice.female, forms)
        @text.add(`} male, neutral {`)
        rest = @write(choice.rest, forms)
        @text.add(`}}`)
        outlines.push(Outline {
          shows: female.shows or rest.shows,
          always_defers: female.always_defers and rest.always_defers,
        })
      }
    }
  }

  Outline {
    shows: outlines.any(outline => outline.shows),
    always_defers: outlines.any(outline => outline.always_defers),
  }
}

// Each wording starts with its column in brackets, so a message says which ones its reader got.
fn Draft.write_by_number(edit self, choice: NumberChoice, forms: [Text]) -> Outline {
  slots = choice.slots
  var labels: List<(Text, Slot?)> = [
    ("=-1", slots.minus_one),
    ("=0", slots.zero),
    ("=1", slots.exactly_one),
  ]
  for form in forms {
    slot = if form == "one" { slots.one } else if form == "few" { slots.few } else { slots.other }
    labels.push((form, slot))
  }

  var shows = false, judged = List<(Int, List<Text>)>()
  @text.add(`{n:`)
  for slot, pieces in [choice.a, choice.b, choice.c] {
    sharing = labels.filter(label => label.1 == Slot.all[slot]).map(label => label.0)
    if sharing.is_empty() { continue }

    column = @text.size + 1
    @text.add("{sharing.join(",")}\{[{column}]")
    outline = @write(pieces, forms)
    @text.add(`}`)
    shows = shows or outline.shows
    if not outline.always_defers and sharing.any(label => forms.has(label)) {
      judged.push((column, sharing))
    }
  }

  @text.add(`}`)
  if shows {
    for (column, sharing) in judged { @judged[column] = sharing }
  }

  Outline { shows, always_defers: shows }
}

// The cap keeps the numbers few enough to send them all.
fn compare(pieces: [Piece], language: Definition, cap: Int) {
  forms = language.plural_rules.map(rule => rule.form) + ["other"]

  // With this start, nothing is refused for being blank or for having no choice.
  var draft = Draft { text: "-\{n: {forms.join(", ")} \{}}" }
  _ = draft.write(pieces, forms)
  parameters = people.map(name => Parameter { name, kind: :person }) + [number_called("n", cap)]
  catalog = Sample { original: draft.text, parameters, fallback: language }.load()

  var hidden = Map<Int, Set<Text>>()
  for n in -1..=cap + 1 {
    for (p, q) in [("", ""), ("female", ""), ("", "female"), ("female", "female")] {
      text = catalog.format("m", "", [
        Argument { name: "n", value: :number("{n}") },
        Argument { name: "p", value: :person(Person { name: "P", gender: p }) },
        Argument { name: "q", value: :person(Person { name: "Q", gender: q }) },
      ]).text

      for column, labels in draft.judged {
        is_tried = n >= 0 or labels.has("={n}")
        if is_tried and text.contains("[{column}]") and not text.contains("<") {
          hidden.get_or_insert(column, Set()).add(if n > cap { "{cap}+" } else { "{n}" })
        }
      }
    }
  }

  hidden.retain((_, numbers) => numbers.size > 1 or numbers.has("{cap}+"))
  warnings = catalog.warnings()
  expect warnings.map(warning => warning.0) == hidden.keys().sorted()
  for (column, listed) in warnings {
    named = listed.replace(" and ", ", ").split_text(", ").map(number => number + "")
    expect named.all(number => hidden[column].has(number))
    expect Set.of(named).size == named.size >= min(hidden[column].size, 4)
  }
}

test "a wording is warned of just when several numbers get it and are never shown" (
  pieces: List<Piece>,
) {
  (language, cap) = each((full_french, 3), (russian, 22))
  compare(pieces, language, cap)
}

// Few generated choices show the number in just some of their wordings, so here both do.
test "the warnings match what's sent for any two choices, side by side or nested" (
  first: Slots,
  second: Slots,
) {
  (language, cap) = each((full_french, 3), (russian, 22))
  inner = Piece.by_number(NumberChoice { slots: second, a: [], b: [:shown], c: [] })
  outer = NumberChoice { slots: first, a: [], b: [:shown], c: [] }
  compare([:by_number(outer), inner], language, cap)
  compare([:by_number(NumberChoice { ..outer, a: [inner] })], language, cap)
  for rest in [List<Piece>(), [:shown]] {
    compare([:by_person(PersonChoice { female: [inner], rest }), :by_number(outer)], language, cap)
  }
}

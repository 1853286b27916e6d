// The warning about a wording that stands for several numbers, and doesn't show which.

import /phrasebook { Catalog, Parameter }
import /internal/argument { Argument, Person }
import /internal/fixtures { english, german, full_french, russian }
import /internal/language { Definition }
import ./helpers { Sample, number_called, with_n, n_is, sent }

const photos = `{n: one {a photo} other {{n} photos}}`

// Gives each warning's column and the numbers that it names. There may be no other problems.
fn Catalog.warnings(self) -> List<(Int, Text)> {
  @problems().map(problem => {
    numbers = problem.explanation.trim_prefix("This wording is used for ").cut_text(", but").0
    expect problem.is_warning
    expect problem.explanation
      == "This wording is used for {numbers}, but doesn't show the number. To show it, write \{n}."
    (problem.column, numbers + "")
  })
}

test "a wording that has a form is used for its exact numbers too" {
  in_french = `{n: =1, one {une photo} many, other {{n} photos}}`
  catalog = with_n(photos).translated(full_french, in_french)
  expect catalog.warnings() == [(5, "0 and 1")]
  expect sent(catalog, "fr", n_is("1")) == "fr: une photo"

  in_russian = `{n: =1, one {одна фотография} few {{n} фотографии} many, other {{n} фотографий}}`
  expect with_n(photos, cap: 30).translated(russian, in_russian).warnings() == [(5, "1 and 21")]
}

test "even for one that has another form, or that wouldn't otherwise be tried" {
  exact = each("0", "777", "-1")
  template = "\{n: ={exact}, one \{ein Foto} other \{\{n} Fotos}}"
  expect with_n(photos).translated(german, template).warnings() == [(5, "{exact} and 1")]
}

test "it's left alone if that's still one number, or it's only for exact numbers" {
  (language, template) = each(
    (full_french, `{n: =0 {aucune photo} =1, one {une photo} many, other {{n} photos}}`),
    (german, `{n: =1, one {ein Foto} other {{n} Fotos}}`),
    (german, `{n: =2, =3 {ein paar Fotos} one {ein Foto} other {{n} Fotos}}`),
  )
  expect with_n(photos).translated(language, template).problems().is_empty()
}

test "a number that another choice shows isn't hidden" {
  template = `{n: one, few, many, other {{n} фото}}{n: one {!} few, many, other { (всего {n})}}`
  catalog = with_n(photos).translated(russian, template)
  expect catalog.problems().is_empty()
  expect sent(catalog, "ru", n_is("21")) == "ru: 21 фото!"
}

test "a number that an outer choice keeps from a wording doesn't count" {
  inner = `{n: one {une photo} many, other {{n} photos}}`
  without_zero = "\{n: =0 \{aucune photo} one, many, other \{{inner}}}"
  expect with_n(photos).translated(full_french, without_zero).problems().is_empty()

  with_zero = "\{n: one, many, other \{{inner}}}"
  expect with_n(photos).translated(full_french, with_zero).warnings() == [(27, "0 and 1")]
}

// The rest of this file judges the warnings by what readers are sent, on generated templates.

type Piece = shown | by_number(NumberChoice) | by_person(PersonChoice)
type PersonChoice { female: List<Piece>, rest: List<Piece> }

// Labels that are given the same slot share a wording, which holds that slot's pieces.
type Slot = a | b | c
type Slots { minus_one: Slot?, zero: Slot?, exactly_one: Slot?, one: Slot, few: Slot, other: Slot }
type NumberChoice { slots: Slots, a: List<Piece>, b: List<Piece>, c: List<Piece> }

// Each choice by a person has its own, so that a reader can get any mix of their wordings. Any
// choices after these are left out.
const people: List<Text> = ["p", "q"]

// `judged` has the labels of each wording that the warning applies to, by its column.
type Draft { text: Text, people_used: Size = 0, judged: Map<Int, List<Text>> = Map() }

// `shows` is whether any wording has the number. `always_defers` is whether every way through has
// the number, or a choice by it that has it somewhere and so gets warnings of its own.
type Outline { shows: Bool = false, always_defers: Bool = false }

fn Draft.write(edit self, pieces: [Piece], forms: [Text]) -> Outline {
  var outlines = List<Outline>()
  for piece in pieces {
    match piece {
      :shown => {
        @text.add(`<{n}>`)
        outlines.push(Outline { shows: true, always_defers: true })
      }
      :by_number(choice) => outlines.push(@write_by_number(choice, forms))
      :by_person(choice) => {
        person = people.get(@people_used) else continue
        @people_used += 1
        @text.add("\{{person}: female \{")
        female = @write(choice.female, forms)
        @text.add(`} male, neutral {`)
        rest = @write(choice.rest, forms)
        @text.add(`}}`)
        outlines.push(Outline {
          shows: female.shows or rest.shows,
          always_defers: female.always_defers and rest.always_defers,
        })
      }
    }
  }

  Outline {
    shows: outlines.any(outline => outline.shows),
    always_defers: outlines.any(outline => outline.always_defers),
  }
}

// Each wording starts with its column in brackets, so a message says which ones its reader got.
fn Draft.write_by_number(edit self, choice: NumberChoice, forms: [Text]) -> Outline {
  slots = choice.slots
  var labels: List<(Text, Slot?)> = [
    ("=-1", slots.minus_one),
    ("=0", slots.zero),
    ("=1", slots.exactly_one),
  ]
  for form in forms {
    slot = if form == "one" { slots.one } else if form == "few" { slots.few } else { slots.other }
    labels.push((form, slot))
  }

  var shows = false, judged = List<(Int, List<Text>)>()
  @text.add(`{n:`)
  for slot, pieces in [choice.a, choice.b, choice.c] {
    sharing = labels.filter(label => label.1 == Slot.all[slot]).map(label => label.0)
    if sharing.is_empty() { continue }

    column = @text.size + 1
    @text.add("{sharing.join(",")}\{[{column}]")
    outline = @write(pieces, forms)
    @text.add(`}`)
    shows = shows or outline.shows
    if not outline.always_defers and sharing.any(label => forms.has(label)) {
      judged.push((column, sharing))
    }
  }

  @text.add(`}`)
  if shows {
    for (column, sharing) in judged { @judged[column] = sharing }
  }

  Outline { shows, always_defers: shows }
}

// The cap keeps the numbers few enough to send them all.
fn compare(pieces: [Piece], language: Definition, cap: Int) {
  forms = language.plural_rules.map(rule => rule.form) + ["other"]

  // With this start, nothing is refused for being blank or for having no choice.
  var draft = Draft { text: "-\{n: {forms.join(", ")} \{}}" }
  _ = draft.write(pieces, forms)
  parameters = people.map(name => Parameter { name, kind: :person }) + [number_called("n", cap)]
  catalog = Sample { original: draft.text, parameters, fallback: language }.load()

  var hidden = Map<Int, Set<Text>>()
  for n in -1..=cap + 1 {
    for (p, q) in [("", ""), ("female", ""), ("", "female"), ("female", "female")] {
      text = catalog.format("m", "", [
        Argument { name: "n", value: :number("{n}") },
        Argument { name: "p", value: :person(Person { name: "P", gender: p }) },
        Argument { name: "q", value: :person(Person { name: "Q", gender: q }) },
      ]).text

      for column, labels in draft.judged {
        is_tried = n >= 0 or labels.has("={n}")
        if is_tried and text.contains("[{column}]") and not text.contains("<") {
          hidden.get_or_insert(column, Set()).add(if n > cap { "{cap}+" } else { "{n}" })
        }
      }
    }
  }

  hidden.retain((_, numbers) => numbers.size > 1 or numbers.has("{cap}+"))
  warnings = catalog.warnings()
  expect warnings.map(warning => warning.0) == hidden.keys().sorted()
  for (column, listed) in warnings {
    named = listed.replace(" and ", ", ").split_text(", ").map(number => number + "")
    expect named.all(number => hidden[column].has(number))
    expect Set.of(named).size == named.size >= min(hidden[column].size, 4)
  }
}

test "a wording is warned of just when several numbers get it and are never shown" (
  pieces: List<Piece>,
) {
  (language, cap) = each((full_french, 3), (russian, 22))
  compare(pieces, language, cap)
}

// Few generated choices show the number in just some of their wordings, so here both do.
test "that holds for any two choices, side by side or one inside the other" (
  first: Slots,
  second: Slots,
) {
  (language, cap) = each((full_french, 3), (russian, 22))
  inner = Piece.by_number(NumberChoice { slots: second, a: [], b: [:shown], c: [] })
  outer = NumberChoice { slots: first, a: [], b: [:shown], c: [] }
  compare([:by_number(outer), inner], language, cap)
  compare([:by_number(NumberChoice { ..outer, a: [inner] })], language, cap)
  for rest in [List<Piece>(), [:shown]] {
    compare([:by_person(PersonChoice { female: [inner], rest }), :by_number(outer)], language, cap)
  }
}

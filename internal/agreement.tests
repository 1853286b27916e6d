import ./fixtures { english, zorvan, mimi, parameters }
import ./language { Definition }
import ./template { parse }

const photos = `{n} {n: one {photo} other {photos}}`

fn mistakes(definition: Definition, source: Str, original: Str = photos) -> List<Mistake> {
  find_missing_choices(parse(source), parse(original), parameters, Language.new(definition))
}

test "a translation with no forms is caught if the original has them" {
  expect mistakes(zorvan, `sel {n} pikov`) == [
    Mistake {
      at: 4,
      explanation: `The words around "n" depend on the number, so write `
        + `{n: part {…} lone {…} few {…} other {…}}. `
        + `If they don't here, write {n: part, lone, few, other {…}}.`,
    },
  ]
}

test "a choice that's left out is explained with the language's own genders or forms" {
  expect mistakes(zorvan, `sela {who}`, original: `{who: female, male {a} neutral {b}}`) == [
    Mistake {
      at: 0,
      explanation: `The original's words depend on "who", so write `
        + `{who: female {…} male {…} elder {…} neutral {…}}. `
        + `If they don't here, write {who: female, male, elder, neutral {…}}.`,
    },
  ]
  expect mistakes(zorvan, `pikov`) == [
    Mistake {
      at: 0,
      explanation: `The original's words depend on "n", so write `
        + `{n: part {…} lone {…} few {…} other {…}}. `
        + `If they don't here, write {n: part, lone, few, other {…}}.`,
    },
  ]
}

test "forms under one gender don't excuse another" {
  source = `{who: female, male {{n} {n: one {photo} other {photos}}} neutral {{n} photos}}`
  expect mistakes(english, source, original: "").map(mistake => mistake.at) == [66]
}

test "a shown number's choice can be anywhere that every reader passes" {
  source = each(
    `{n: one, other {Photos}}: {n}`,
    `{n} {who: female, male {{n: one {a} other {b}}} neutral {{n: one {c} other {d}}}}`,
    `{who: female, male {{n} {n: one {a} other {b}}} neutral {some photos}}`,
  )
  expect mistakes(english, source).is_empty()
}

test "no choice is needed if the language or the original has no use for one" {
  expect mistakes(mimi, `{n} pik`).is_empty()
  expect mistakes(zorvan, `{n} pik`, original: each(`Page {n}`, `{n: =0 {-} one, other {#{n}}}`))
    .is_empty()
  expect mistakes(zorvan, `{who}`, original: `{who: female, male, neutral {a}}`).is_empty()
  expect mistakes(mimi, `{who}`, original: `{who: female, male {a} neutral {b}}`).is_empty()
}

test "an original can ask for a choice by giving the same words twice" {
  original = each(
    `{n} {n: one {sheep} other {sheep}}`,
    `{n} {n: =1 {mi} other {mi}}`,
    `{who} {who: female, male {added} neutral {added}} a photo`,
  )
  expect mistakes(zorvan, `{who} {n} pik`, original).size == 1
}

import ./fixtures { english, zorvan, mimi, parameters }
import ./language { Definition }
import ./template { parse }

fn mistakes(definition: Definition, source: Str) -> List<Text> {
  found = find_mistakes(parse(source), parameters, Language.new(definition))
  found.map(mistake => "{mistake.at}: {mistake.explanation}")
}

test "a template with all of its language's forms has no mistakes" {
  expect mistakes(english, `{who} added {n} photo{n: one {} other {s}} to {album}`).is_empty()
  expect mistakes(zorvan, `{who: female, elder {a} male {b} neutral {c}}`).is_empty()
  expect mistakes(zorvan, `{km: =0.0, =-1.25 {a} part, lone, few, other {b}}`).is_empty()
  expect mistakes(mimi, `{n: other {a}} {who: neutral {b}}`).is_empty()
}

test "each missing form is reported, however deep it is" {
  expect mistakes(zorvan, `{who: female, male, elder {a} neutral {{n: lone {b} other {c}}}}`) == [
    `39: The choice by "n" has no wording for "part". `
      + `Add part {…}, for numbers such as 0.1, 0.2, 0.3 and 0.4.`,
    `39: The choice by "n" has no wording for "few". Add few {…}, for numbers such as 2, 3, 4 and 11.`,
  ]
}

test "an exact number doesn't stand in for a form" {
  expect mistakes(english, `{n: =1 {a} other {b}}`)
    == [`0: The choice by "n" has no wording for "one". Add one {…}.`]
}

test "neutral wording is always needed" {
  expect mistakes(english, `{who: female {a} male {b}}`) == [
    `0: The choice by "who" has no wording for "neutral". `
      + `Add neutral {…}, for someone whose gender isn't known.`,
  ]
}

test "wording that could never be chosen is reported" {
  expect mistakes(english, `{n: one {a} few {b} other {c}}`)
    == [`12: "few" isn't a form for "n" in this language, which has "one" and "other".`]
  expect mistakes(mimi, `{who: =1 {a} neutral {b}}`)
    == [`6: "=1" isn't a form for "who" in this language, which has "neutral".`]
  expect mistakes(mimi, `{km: =0 {a} other {b}}`) == [
    `5: "km" is shown with 1 to 2 decimals, and no more than it needs, so the exact number 0 never `
      + `matches. Exact numbers are in plain digits, with no grouping and "." before decimals. `
      + `Write =0.0.`,
  ]
  expect mistakes(mimi, `{n: =1 {a} =01, other {b}}`)
    == [`11: "=1" already has wording in this choice. Remove one of the two.`]
}

test "a value that the message doesn't have is reported" {
  expect mistakes(mimi, each(`a {qui}`, `a {qui: neutral {b}}`)) == [
    `2: This message has no value called "qui". It has "who", "album", "n" and "km". `
      + `Leave these names untranslated.`,
  ]
  expect find_mistakes(parse(`{a}`), Map(), Language.new(mimi)).map(mistake => mistake.explanation)
    == [`This message has no value called "a". It has no values. To show a brace, write \{.`]
}

test "wording can't depend on plain text" {
  expect mistakes(mimi, `{album: other {a}}`)
    == [`0: "album" is plain text, so wording can't depend on it. Write {album} to show it.`]
}

test "a template that could come out blank is reported" {
  expect mistakes(english, each("", " \n\u{a0}", `{n: one {} other {a}} `))
    == ["0: This can come out blank. Write the whole message."]
}

import ./fixtures { english, zorvan, parameters }
import ./language { Definition, PluralRule }
import ./template { parse }

fn warnings(definition: Definition, source: Str, original: Str = "") -> List<Text> {
  language = Language.new(definition)
  found = find_warnings(parse(source), parse(original), parameters, language, language)
  found.map(warning => "{warning.at}: {warning.explanation}")
}

test "a value that the original shows is missed" {
  expect warnings(english, `{who} {n: one, other {# photos}}`, original: `{who}: {n}`)
    == [`0: The original shows "n", but this never does. To show it, write {n}.`]
}

test "wording that hides a number is pointed out if it stands for several" {
  expect warnings(zorvan, `{who: neutral {{n: lone {a pik} part, few, other {{n} pikov}}}}`) == [
    `19: This wording is used for 1, 21, 31 and 41, but doesn't show the number. `
      + `To show it, write {n}.`,
  ]
}

test "it's pointed out if the several have decimals" {
  rule = PluralRule { form: "one", condition: "n = 1 or t != 0 and i = 0, 1" }
  danish = Definition { ..english, plural_rules: [rule] }
  expect warnings(danish, `{km: one {a kilometer} other {{km} kilometers}}`).size == 1
  expect warnings(zorvan, `{km: few {some} part, lone, other {{km}}}`).size == 1
}

test "it's pointed out if the first few have wording of their own" {
  expect warnings(zorvan, `{n: =21, =31, =41 {{n}} lone {a} part, few, other {{n}}}`).size == 1
}

test "it's pointed out if only some genders show the number" {
  source = `{n: lone {{who: female, male, elder {{n} pik} neutral {a pik}}} part, few, other {{n}}}`
  expect warnings(zorvan, source).size == 1
}

test "it's left alone if it stands for one number, or for none that can be shown" {
  expect warnings(english, `{n: =0 {none} one {a photo} other {{n} photos}}`).is_empty()
  expect warnings(zorvan, `{n: part {a bit} lone, few, other {{n} pikov}}`).is_empty()

  pair = Definition { ..english, plural_rules: [PluralRule { form: "one", condition: "n = 0, 1" }] }
  expect warnings(pair, `{n: =0 {none} one {a} other {{n}}}`).is_empty()
}

test "it's left alone if the number is shown beside the choice, or in none of it" {
  expect warnings(zorvan, `{n}: {n: lone {it} part, few, other {all {n}}}`).is_empty()
  expect warnings(zorvan, `{n: lone {pik} part, few, other {pikov}}`).is_empty()
}

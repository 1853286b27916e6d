import ./argument { Argument, present_all }
import ./checking { find_mistakes }
import ./fixtures { english, zorvan, parameters, sample_arguments }
import ./language { Definition }
import ./template { parse }

fn send(definition: Definition, source: Str, arguments: [Argument]) -> Text {
  (language, parts) = (Language.new(definition), parse(source))
  expect find_mistakes(parts, parameters, language).is_empty()

  var text = ""
  fill(edit text, parts, present_all(arguments, parameters, language))
  text
}

test "a verb can agree with both the person and the number" {
  source = `{who} {who: female {{n: lone {sela} part, few, other {selai}}} male, elder {selo} `
    + `neutral {{n: lone {sel} part, few, other {seli}}}} {n} {n: lone {pik} few {pika} `
    + `part, other {pikov}}`
  expect send(zorvan, source, sample_arguments(n: "21")) == "Ann sela 21 pik"
  expect send(zorvan, source, sample_arguments(n: "11")) == "Ann selai 11 pika"
  expect send(zorvan, source, sample_arguments(gender: "elder", n: "5")) == "Ann selo 5 pikov"
  expect send(zorvan, source, sample_arguments(gender: "", n: "100001")) == "Ann sel 1'00'001 pik"
}

test "an exact number comes before a form, wherever it's written" {
  source = `{n: one {{n} photo} other {{n} photos} =0 {no photos} =-1 {a debt}}`
  expect send(english, source, sample_arguments(n: each("0", "-0.4"))) == "no photos"
  expect send(english, source, sample_arguments(n: "-1")) == "a debt"
  expect send(english, source, sample_arguments(n: "1")) == "1 photo"
}

test "an exact number has to match the decimals that are shown" {
  source = `{km: =1.0 {just {km}} one, other {about {km}}}`
  expect send(english, source, sample_arguments(km: "0.999")) == "just 1.0"
  expect send(english, source, sample_arguments(km: "1.01")) == "about 1.01"
}

test "a name is never read as a template" (extra: Text) {
  name = each(`{n}`, `{n: other {x}}`, `}`, `\{`, " \n\u{0}e\u{301} ", "") + extra
  expect send(english, `<{who}|{album}>`, sample_arguments(who: name, album: name))
    == "<{name}|{name}>"
}

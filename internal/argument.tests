import ./fixtures { english, zorvan, parameters, sample_arguments }
import ./language { Definition }

// Gives one of the sample arguments another value, and returns its text and form.
fn presented(definition: Definition, name: Str, value: Value) -> Text {
  arguments = sample_arguments().filter(other => other.name != name) + [Argument { name, value }]
  filler = present_all(arguments, parameters, Language.new(definition))[name]
  "{filler.text} {filler.form else "-"}"
}

test "a number's form is that of its rounded digits" {
  expect presented(english, "n", :number("0.5")) == "1 one"
  expect presented(english, "n", :number("1.5")) == "2 other"
  expect presented(english, "km", :number("1")) == "1.0 other"
  expect presented(zorvan, "km", :number("1.996")) == "2,0 few"
  expect presented(zorvan, "km", :number("1.994")) == "1,99 part"
  expect presented(zorvan, "n", :number("-1234520.7")) == "−12'34'521 lone"
}

test "a person's form is their gender, if the language has it" {
  elder: Value = :person(Person { name: "Oru", gender: "elder" })
  expect presented(zorvan, "who", elder) == "Oru elder"
  expect presented(english, "who", elder) == "Oru neutral"
}

test "a missing or unsuitable value is refused, by name" {
  expect present_all([], parameters, Language.new(english)) fails BadArgument {
    name: "who",
    reason: :missing,
  }

  expect presented(english, "n", :text("3")) fails BadArgument { name: "n", reason: :wrong_kind }
  expect presented(english, "n", :number("NaN")) fails BadArgument {
    name: "n",
    reason: :not_a_number,
  }
}

test "an argument that the message doesn't take is ignored" {
  expect present_all(sample_arguments(), Map(), Language.new(english)).is_empty()
}

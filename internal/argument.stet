// The values that are given at sending time, and how a language presents them.

import ./language { Language, neutral_form }
import ./number { Number }
import ./parameter { Kind, Parameters }

pub data Argument { name: Text, value: Value }

// A number is in plain digits, as in "-1234.5", so that it arrives exactly.
pub type Value = text(Text) | person(Person) | number(Text)
pub data Person { name: Text, gender: Text }

// `name` is the value's name, and never its contents, so this is safe to log.
pub data BadArgument { name: Text, reason: Reason }
pub type Reason = missing | wrong_kind | not_a_number

// All that a template can learn of a value: the text to show, and what to choose wording by.
pub data Filler { text: Text, form: Text?, number: Number? }
pub type Fillers = Map<Text, Filler>

// Every value is tested, even one that the reader's template leaves out, so that a caller's mistake
// shows up in any language. Arguments that the message doesn't take are ignored.
pub fn present_all(arguments: [Argument], parameters: Parameters, language: Language) -> Fillers
    fails BadArgument {
  claim succeeds == are_valid(arguments, parameters)
  claim if succeeds { can_fill(result, parameters, language) }
  claim if succeeds {
    every name, kind in parameters {
      value_named(name, arguments) is some(value) and presents(result[name], value, kind, language)
    }
  }

  var fillers = Fillers()
  for name, kind in parameters {
    argument = arguments.first_where(given => given.name == name)
      else fail BadArgument { name, reason: :missing }

    fillers[name] = present(argument.value, kind, language) catch reason {
      fail BadArgument { name, reason }
    }
  }

  fillers
}

pub spec fn are_valid(arguments: [Argument], parameters: Parameters) -> Bool {
  every name, kind in parameters {
    value_named(name, arguments) is some(value) and fits(value, kind)
  }
}

// Each value is there, with a form that a complete template has wording for.
pub spec fn can_fill(fillers: Fillers, parameters: Parameters, language: Language) -> Bool {
  every name, kind in parameters {
    fillers.get(name) is some(filler)
      and (kind == :text or (filler.form is some(form) and kind.forms(language).has(form)))
  }
}

spec fn value_named(name: Str, arguments: [Argument]) -> Value? {
  arguments[try arguments.find_where(argument => argument.name == name)].value
}

spec fn fits(value: Value, kind: Kind) -> Bool {
  match value {
    :text(_) => kind == :text
    :person(_) => kind == :person
    :number(digits) => kind is :number(_) and Number.parse(digits) is not none
  }
}

// Names are untouched, a gender is never guessed, and a number's text and form both come from the
// same rounded number.
spec fn presents(filler: Filler, value: Value, kind: Kind, language: Language) -> Bool {
  match value {
    :text(text) => filler.text == text
    :person(person) => filler.text == person.name
      and filler.number is none
      and filler.form
        == if language.gender_forms.has(person.gender) { person.gender } else { neutral_form }
    :number(digits) => kind is :number(decimals)
      and Number.parse(digits) is some(given)
      and filler.number is some(displayed)
      and displayed == given.rounded(decimals)
      and filler.text == language.style.display(displayed)
      and filler.form == language.plural_form(displayed)
  }
}

fn present(value: Value, kind: Kind, language: Language) -> Filler fails Reason {
  claim succeeds == fits(value, kind)
  claim if succeeds { presents(result, value, kind, language) }
  claim if succeeds and kind != :text {
    result.form is some(form) and kind.forms(language).has(form)
  }

  match (value, kind) {
    (:text(text), :text) => Filler { text, form: none, number: none }
    (:person(person), :person) => {
      Filler { text: person.name, form: language.gender_form(person.gender), number: none }
    }
    (:number(digits), :number(decimals)) => {
      displayed = (Number.parse(digits) else fail Reason.not_a_number).rounded(decimals)
      Filler {
        text: language.style.display(displayed),
        form: language.plural_form(displayed),
        number: displayed,
      }
    }
    else => fail Reason.wrong_kind
  }
}

// The values that a message takes.

import ./language { Language, is_name, name_rule }
import ./precision { Precision, whole_numbers }

// A value, as the service lists it.
pub data Parameter { name: Text, kind: Kind }

// A number's precision belongs to the message, so every place that shows it or chooses wording by
// it sees the same digits. A group has the most names that the message shows.
pub type Kind = text | person | number(Precision) | group(Int)

// The values that a message's templates can use, by name. A group's two numbers are values of their
// own here, so that they get every check that other numbers do.
pub type Parameters = Map<Text, Kind>

pub data BadParameter { explanation: Text }

pub fn load_parameters(listed: [Parameter]) -> Parameters fails BadParameter {
  claim succeeds == are_valid_parameters(listed)
  claim if succeeds { are_listed_in(result, listed) and have_whole_groups(result) }

  var parameters = Parameters()
  for at, parameter in listed {
    invariant are_listed_in(parameters, listed[..at])
    invariant have_whole_groups(parameters)

    name = parameter.name
    if not is_name(name) { refuse("The value \"{name}\" {name_rule}") }
    if parameters.has(name) { refuse("The value \"{name}\" is listed twice.") }
    if parameter.kind is :number(precision) and precision.flaw() is some(flaw) {
      refuse("The value \"{name}\" {flaw}")
    }

    parameters[name] = parameter.kind
    if parameter.kind is :group(max_names) {
      if max_names < 1 { refuse("The group \"{name}\" has to show at least 1 name.") }

      parameters[count_name(name)] = :number(whole_numbers)
      parameters[others_name(name)] = :number(whole_numbers)
    }
  }

  parameters
}

fn refuse(explanation: Str) -> never fails BadParameter { fail BadParameter { explanation } }

spec fn are_valid_parameters(listed: [Parameter]) -> Bool {
  every at, parameter in listed {
    is_name(parameter.name)
      and (if parameter.kind is :number(precision) {
        precision.decimals.min <= precision.decimals.max
          and (precision.cap == 0 or precision.cap >= 2)
      })
      and (if parameter.kind is :group(max_names) { max_names >= 1 })
      and every earlier in listed[..at] { earlier.name != parameter.name }
  }
}

pub spec fn are_listed_in(parameters: Parameters, listed: [Parameter]) -> Bool {
  (every parameter in listed { parameters.get(parameter.name) == parameter.kind })
    and every name, _ in parameters {
      any parameter in listed {
        parameter.name == name
          or (parameter.kind is :group(_) and is_number_of(parameter.name, name))
      }
    }
}

// The names of a group's two numbers: its size, and how many of its people aren't named.
pub data GroupNumbers { count: Text, others: Text }

pub fn numbers_of(group: Str) -> GroupNumbers {
  claim is_count_of(group, result.count) and is_others_of(group, result.others)

  GroupNumbers { count: count_name(group), others: others_name(group) }
}

pub fn count_name(group: Str) -> Text {
  claim is_count_of(group, result) and is_count_name(result)

  group + ".count"
}

pub fn others_name(group: Str) -> Text {
  claim is_others_of(group, result)

  group + ".others"
}

pub spec fn is_count_of(group: Str, name: Str) -> Bool {
  name.bytes == group.bytes + ".count".bytes
}

pub spec fn is_others_of(group: Str, name: Str) -> Bool {
  name.bytes == group.bytes + ".others".bytes
}

pub spec fn is_number_of(group: Str, name: Str) -> Bool {
  is_count_of(group, name) or is_others_of(group, name)
}

// No name that a message lists has a dot in it.
pub fn is_groups_number(name: Str) -> Bool { name.has('.') }
pub fn is_count_name(name: Str) -> Bool { name.ends_with(".count") }

// Each group shows a name and has both of its numbers, and nothing else has a dot in its name.
pub spec fn have_whole_groups(parameters: Parameters) -> Bool {
  every name, kind in parameters {
    if is_groups_number(name) {
      kind == :number(whole_numbers) and any group, its_kind in parameters {
        its_kind is :group(_) and is_number_of(group, name)
      }
    } else {
      if kind is :group(max_names) {
        max_names >= 1 and every key: Text {
          if is_number_of(name, key) { parameters.has(key) }
        }
      }
    }
  }
}

// Returns the forms that a choice by this kind of value has to have wording for.
pub fn Kind.forms(self, language: Language) -> [Text] {
  from language

  match self {
    :text => []
    :person | :group(_) => language.gender_forms
    :number(_) => language.plural_forms
  }
}

// The values that a message takes.

import ./language { Language }
import ./precision { Precision, whole_numbers }

// A number's precision belongs to the message, so every place that shows it or chooses wording by
// it sees the same digits. A group has the most names that the message shows.
pub type Kind = text | person | number(Precision) | group(Int)

// The values that a message's templates can use, by name. A group's two numbers are values of their
// own here, so that they get every check that other numbers do.
pub type Parameters = Map<Text, Kind>

// The names of a group's two numbers: its size, and how many of its people aren't named.
pub data GroupNumbers { count: Text, others: Text }

pub fn numbers_of(group: Str) -> GroupNumbers {
  claim is_count_of(group, result.count) and is_others_of(group, result.others)

  GroupNumbers { count: count_name(group), others: others_name(group) }
}

pub fn count_name(group: Str) -> Text {
  claim is_count_of(group, result) and is_count_name(result)

  group + ".count"
}

pub fn others_name(group: Str) -> Text {
  claim is_others_of(group, result)

  group + ".others"
}

pub spec fn is_count_of(group: Str, name: Str) -> Bool {
  name.bytes == group.bytes + ".count".bytes
}

pub spec fn is_others_of(group: Str, name: Str) -> Bool {
  name.bytes == group.bytes + ".others".bytes
}

pub spec fn is_number_of(group: Str, name: Str) -> Bool {
  is_count_of(group, name) or is_others_of(group, name)
}

// No name that a message lists has a dot in it.
pub fn is_groups_number(name: Str) -> Bool { name.has('.') }
pub fn is_count_name(name: Str) -> Bool { name.ends_with(".count") }

// Each group shows a name and has both of its numbers, and nothing else has a dot in its name.
pub spec fn have_whole_groups(parameters: Parameters) -> Bool {
  every name, kind in parameters {
    if is_groups_number(name) {
      kind == :number(whole_numbers) and any group, its_kind in parameters {
        its_kind is :group(_) and is_number_of(group, name)
      }
    } else {
      if kind is :group(max_names) {
        max_names >= 1 and every key: Text {
          if is_number_of(name, key) { parameters.has(key) }
        }
      }
    }
  }
}

// Returns the forms that a choice by this kind of value has to have wording for.
pub fn Kind.forms(self, language: Language) -> [Text] {
  from language

  match self {
    :text => []
    :person | :group(_) => language.gender_forms
    :number(_) => language.plural_forms
  }
}

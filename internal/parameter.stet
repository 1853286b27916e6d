// The values that a message takes.

import ./language { Language }
import ./number { Decimals }

// A number's decimals belong to the message, so every place that shows it or chooses wording by it
// sees the same digits. A group has the most names that the message shows.
pub type Kind = text | person | number(Decimals) | group(Int)

// The values that a message's templates can use, by name. A group's two numbers are values of their
// own here, so that they get every check that other numbers do.
pub type Parameters = Map<Text, Kind>

pub fn count_name(group: Str) -> Text { group + ".count" }
pub fn others_name(group: Str) -> Text { group + ".others" }

// No name that a message lists has a dot in it.
pub fn is_groups_number(name: Str) -> Bool { name.has('.') }
pub fn is_count(name: Str) -> Bool { name.ends_with(".count") }

// Returns the forms that a choice by this kind of value has to have wording for.
pub fn Kind.forms(self, language: Language) -> [Text] {
  from language

  match self {
    :text => []
    :person | :group(_) => language.gender_forms
    :number(_) => language.plural_forms
  }
}

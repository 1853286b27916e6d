// The values that a message takes.

import ./language { Language }
import ./number { Decimals }

// A number's decimals belong to the message, so every place that shows it or chooses wording by it
// sees the same digits.
pub type Kind = text | person | number(Decimals)

// A message's values, by name.
pub type Parameters = Map<Text, Kind>

// Returns the forms that a choice by this kind of value has to have wording for.
pub fn Kind.forms(self, language: Language) -> [Text] {
  from language

  match self {
    :text => []
    :person => language.gender_forms
    :number(_) => language.plural_forms
  }
}

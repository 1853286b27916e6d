// What a group's numbers can really be, so that no warning rests on a number that they can't.

import ./examples { examples_of }
import ./language { Language }
import ./number { Number, zero }
import ./parameter { is_count_name, is_groups_number }
import ./precision { whole_numbers }
import ./template { Part, Choice, Wording, has_place }

// Whether the value with this name can be this number. A group's numbers are never negative, and no
// group is empty.
pub fn is_possible(name: Str, number: Number) -> Bool {
  if not is_groups_number(name) { return true }
  not number.is_negative and not (is_count_name(name) and number == zero)
}

// Leaves out each wording that's only for 0, in a choice by a value that's never 0.
pub fn without_empty_groups(parts: [Part], language: Language) -> List<Part> {
  claim every at: Size {
    if has_place(result, at) { has_place(parts, at) }
  }

  var kept = List<Part>()
  for part in parts {
    :choice(choice) = part else {
      kept.push(part)
      continue
    }

    var wordings = List<Wording>()
    for wording in choice.wordings {
      if not is_possible(choice.name, zero) and is_only_for_zero(wording, language) { continue }
      wordings.push(Wording { ..wording, parts: without_empty_groups(wording.parts, language) })
    }

    kept.push(:choice(Choice { ..choice, wordings }))
  }

  kept
}

fn is_only_for_zero(wording: Wording, language: Language) -> Bool {
  wording.labels.all(label => match label {
    :exact(number) => number == zero
    :form(form) => form == language.plural_form(zero)
      and examples_of(form, whole_numbers, language, size => size.number != zero).is_empty()
  })
}

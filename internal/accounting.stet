// Catches a template that would misreport a group, such as "Ann, Bob like it" for a thousand
// people, or "Ann and 0 others".

import ./argument { Fillers, is_nobody, is_named_if_alone, lone_people_are_named }
import ./filling { has_all_it_needs, index_for, is_shown }
import ./language { Language }
import ./number { Number, zero }
import ./parameter { Parameters, GroupNumbers, numbers_of }
import ./template { Part, Choice, Wording, Mistake, find_shown, can_show, has_place, point_into }

pub fn find_group_mistakes(
  parts: [Part],
  parameters: Parameters,
  language: Language,
) -> List<Mistake> {
  claim point_into(result, parts)
  claim result.is_empty() == accounts_for_groups(parts, parameters, language)

  var mistakes = List<Mistake>()
  for name, kind in parameters {
    if kind is :group(_) { mistakes.append(check_group(name, parts, language)) }
  }

  mistakes
}

fn check_group(group: Str, parts: [Part], language: Language) -> List<Mistake> {
  claim point_into(result, parts)
  claim result.is_empty() == accounts_for(group, parts, language)

  numbers = numbers_of(group)
  (count, others) = (numbers.count, numbers.others)
  var mistakes = List<Mistake>()
  if language.joiners.middle.is_empty() and find_shown(group, parts) is some(at) {
    explanation = "This language has no joiners, so it can't show the names in \"{group}\". "
      + "Write \{{count}} in their place, or ask for the language to be given joiners."
    mistakes.push(Mistake { at, explanation })
  }

  if find_vanishing(group, numbers, parts) is some(at) {
    explanation = "This can show some of the names in \"{group}\" with no sign of the rest. "
      + "Show \{{count}}, or write {sample(others, language)}. "
      + "Only a wording that's just for a size of 1, or for exact numbers of \"{others}\", "
      + "can do without. A larger size doesn't say how many are named."
    mistakes.push(Mistake { at, explanation })
  }

  if find_possible_zero(others, parts) is some(at) {
    explanation = "\"{others}\" can be 0 here. "
      + "Give 0 a wording that doesn't show it, as in {sample(others, language)}."
    mistakes.push(Mistake { at, explanation })
  }

  mistakes
}

fn sample(others: Str, language: Language) -> Text {
  "\{{others}: =0 \{} {language.plural_forms.join(", ")} \{… \{{others}} …}}"
}

// Finds the group's names on a way through the template that says nothing of its `numbers`.
fn find_vanishing(group: Str, numbers: GroupNumbers, parts: [Part]) -> Size? {
  claim (result is not none) == can_vanish(group, numbers, parts)
  claim if result is some(at) { has_place(parts, at) }

  if not can_omit(numbers, parts) { return none }

  for part in parts {
    if part is :value(reference) and reference.name == group { return reference.at }
    :choice(choice) = part else continue
    for wording in choice.wordings {
      if implies_one_of(numbers, choice, wording) { continue }
      if find_vanishing(group, numbers, wording.parts) is some(at) { return at }
    }
  }

  none
}

fn can_omit(numbers: GroupNumbers, parts: [Part]) -> Bool {
  claim result == can_be_silent_on(numbers, parts)

  parts.all(part => match part {
    :text(_) => true
    :value(reference) => reference.name != numbers.count and reference.name != numbers.others
    :choice(choice) => has_silent_wording(numbers, choice)
  })
}

fn has_silent_wording(numbers: GroupNumbers, choice: Choice) -> Bool {
  claim result == any wording in choice.wordings {
    not is_exact_about(numbers, choice, wording) and can_be_silent_on(numbers, wording.parts)
  }

  for wording in choice.wordings {
    if implies_one_of(numbers, choice, wording) { continue }
    if can_omit(numbers, wording.parts) { return true }
  }

  false
}

// Wording for =1 can say "one other" in words, but a form may stand for any number of people. Nor
// does a size above 1 say how many are left out, since the caller may give just the first person.
fn implies_one_of(numbers: GroupNumbers, choice: Choice, wording: Wording) -> Bool {
  claim result == is_exact_about(numbers, choice, wording)

  if choice.name == numbers.count {
    return wording.labels.all(label => label is :exact(size) and not size.is_above(1))
  }

  choice.name == numbers.others and not wording.has_any_form()
}

fn find_possible_zero(name: Str, parts: [Part]) -> Size? {
  claim (result is not none) == can_show_zero(name, parts)
  claim if result is some(at) { has_place(parts, at) }

  for part in parts {
    if part is :value(reference) and reference.name == name { return reference.at }
    :choice(choice) = part else continue
    sets_zero_apart =
      choice.name == name and choice.wordings.any(wording => wording.has_exact(zero))
    for wording in choice.wordings {
      if sets_zero_apart and not wording.has_exact(zero) { continue }
      if find_possible_zero(name, wording.parts) is some(at) { return at }
    }
  }

  none
}

// These are the only grounds on which this module refuses a template.
pub spec fn accounts_for_groups(parts: [Part], parameters: Parameters, language: Language) -> Bool {
  every name, kind in parameters {
    if kind is :group(_) { accounts_for(name, parts, language) }
  }
}

spec fn accounts_for(group: Str, parts: [Part], language: Language) -> Bool {
  (if can_show(group, parts) { language.joiners.middle.size > 0 })
    and not can_vanish(group, numbers_of(group), parts)
    and not can_show_zero(numbers_of(group).others, parts)
}

// There's a way through the template that shows the names, and is silent on both numbers.
spec fn can_vanish(group: Str, numbers: GroupNumbers, parts: [Part]) -> Bool {
  can_be_silent_on(numbers, parts) and any part in parts {
    match part {
      :text(_) => false
      :value(reference) => reference.name == group
      :choice(choice) => any wording in choice.wordings {
        not is_exact_about(numbers, choice, wording) and can_vanish(group, numbers, wording.parts)
      }
    }
  }
}

spec fn can_be_silent_on(numbers: GroupNumbers, parts: [Part]) -> Bool {
  every part in parts {
    match part {
      :text(_) => true
      :value(reference) => reference.name != numbers.count and reference.name != numbers.others
      :choice(choice) => any wording in choice.wordings {
        not is_exact_about(numbers, choice, wording) and can_be_silent_on(numbers, wording.parts)
      }
    }
  }
}

spec fn is_exact_about(numbers: GroupNumbers, choice: Choice, wording: Wording) -> Bool {
  (choice.name == numbers.count or choice.name == numbers.others)
    and every label in wording.labels {
      label is :exact(number) and if choice.name == numbers.count { not number.exceeds(1) }
    }
}

// The number is shown somewhere that no enclosing choice keeps 0 from.
spec fn can_show_zero(name: Str, parts: [Part]) -> Bool {
  any part in parts {
    match part {
      :text(_) => false
      :value(reference) => reference.name == name
      :choice(choice) => any wording in choice.wordings {
        not rules_out_zero(name, choice, wording) and can_show_zero(name, wording.parts)
      }
    }
  }
}

spec fn rules_out_zero(name: Str, choice: Choice, wording: Wording) -> Bool {
  choice.name == name
    and not wording.labels.has(:exact(zero))
    and any other in choice.wordings { other.labels.has(:exact(zero)) }
}

// A reader who's shown a group's names also learns of anyone who's left out, and none is shown that
// it has 0 others.
//
// `numbers_of` builds new names, which could run out of memory, and a proof knows nothing of a call
// that doesn't return. So `returns` leaves out just that case.
pub spec fn misleads_nobody(parts: [Part], parameters: Parameters, fillers: Fillers) -> Bool {
  every name, kind in parameters {
    if kind is :group(_) and numbers_of(name) returns numbers {
      (if is_shown(name, parts, fillers) { is_told(numbers, parts, fillers) })
        and if is_shown(numbers.others, parts, fillers) { not is_nobody(numbers.others, fillers) }
    }
  }
}

// The reader is shown one of the numbers, or gets a wording for exactly as many as are left out. A
// wording for the exact size will only do if nobody is.
spec fn is_told(numbers: GroupNumbers, parts: [Part], fillers: Fillers) -> Bool {
  any part in parts {
    match part {
      :text(_) => false
      :value(reference) => reference.name == numbers.count or reference.name == numbers.others
      :choice(choice) => index_for(choice, fillers) is some(index)
        and (is_told(numbers, choice.wordings[index].parts, fillers)
          or ((choice.name == numbers.others
              or (choice.name == numbers.count and is_nobody(numbers.others, fillers)))
            and fillers[choice.name].number is some(number)
            and is_worded_exactly(number, choice.wordings[index])))
    }
  }
}

spec fn is_worded_exactly(number: Number, wording: Wording) -> Bool {
  wording.labels.has(:exact(number)) and every label in wording.labels { label is not :form(_) }
}

pub proof fn accounting_misleads_nobody(
  parts: [Part],
  parameters: Parameters,
  language: Language,
  fillers: Fillers,
) {
  require accounts_for_groups(parts, parameters, language), has_all_it_needs(parts, fillers)
  require lone_people_are_named(fillers, parameters)

  claim misleads_nobody(parts, parameters, fillers)

  prove every name, kind in parameters {
    if kind is :group(_) and numbers_of(name) returns numbers {
      (if is_shown(name, parts, fillers) { is_told(numbers, parts, fillers) })
        and if is_shown(numbers.others, parts, fillers) { not is_nobody(numbers.others, fillers) }
    }
  } by {
    nobody_vanishes(name, numbers_of(name), parts, fillers)
    nobody_reads_zero(numbers_of(name).others, parts, fillers)
  }
}

proof fn nobody_vanishes(group: Str, numbers: GroupNumbers, parts: [Part], fillers: Fillers) {
  require has_all_it_needs(parts, fillers)
  require is_named_if_alone(numbers, fillers)

  claim if not is_told(numbers, parts, fillers) {
    can_be_silent_on(numbers, parts)
      and if is_shown(group, parts, fillers) { can_vanish(group, numbers, parts) }
  }

  prove every part in parts {
    if part is :choice(choice)
        and index_for(choice, fillers) is some(index)
        and not is_told(numbers, choice.wordings[index].parts, fillers) {
      can_be_silent_on(numbers, choice.wordings[index].parts)
        and if is_shown(group, choice.wordings[index].parts, fillers) {
          can_vanish(group, numbers, choice.wordings[index].parts)
        }
    }
  } by {
    if part is :choice(choice) and index_for(choice, fillers) is some(index) {
      nobody_vanishes(group, numbers, choice.wordings[index].parts, fillers)
    }
  }
}

proof fn nobody_reads_zero(name: Str, parts: [Part], fillers: Fillers) {
  claim if is_nobody(name, fillers) and is_shown(name, parts, fillers) {
    can_show_zero(name, parts)
  }

  prove every part in parts {
    if part is :choice(choice)
        and index_for(choice, fillers) is some(index)
        and is_nobody(name, fillers)
        and is_shown(name, choice.wordings[index].parts, fillers) {
      can_show_zero(name, choice.wordings[index].parts)
    }
  } by {
    if part is :choice(choice) and index_for(choice, fillers) is some(index) {
      nobody_reads_zero(name, choice.wordings[index].parts, fillers)
    }
  }
}

// Catches a template that would misreport a group, such as "Ann, Bob like it" for a thousand
// people, or "Ann and 0 others".

import ./language { Language }
import ./number { zero }
import ./parameter { Parameters, count_name, others_name }
import ./template { Part, Choice, Wording, Mistake, has_place, point_into }

pub fn find_group_mistakes(
  parts: [Part],
  parameters: Parameters,
  language: Language,
) -> List<Mistake> {
  claim point_into(result, parts)
  claim result.is_empty() == accounts_for_groups(parts, parameters, language)

  var mistakes = List<Mistake>()
  for name, kind in parameters {
    if kind is :group(_) { mistakes.append(check_group(name, parts, language)) }
  }

  mistakes
}

fn check_group(group: Str, parts: [Part], language: Language) -> List<Mistake> {
  claim point_into(result, parts)
  claim result.is_empty() == accounts_for(group, parts, language)

  (count, others) = (count_name(group), others_name(group))
  var mistakes = List<Mistake>()
  if language.joiners.middle.is_empty() and find_shown(group, parts) is some(at) {
    explanation = "This language has no joiners, so it can't show the names in \"{group}\". "
      + "Write \{{count}} in their place, or ask for the language to be given joiners."
    mistakes.push(Mistake { at, explanation })
  }

  if find_vanishing(group, [count, others], parts) is some(at) {
    explanation = "This can show some of the names in \"{group}\" with no sign of the rest. "
      + "Show \{{count}}, or write {sample(others, language)}. "
      + "Only a wording that's just for exact numbers, such as =1, can do without."
    mistakes.push(Mistake { at, explanation })
  }

  if find_possible_zero(others, parts) is some(at) {
    explanation = "\"{others}\" can be 0 here. "
      + "Give 0 a wording that doesn't show it, as in {sample(others, language)}."
    mistakes.push(Mistake { at, explanation })
  }

  mistakes
}

fn sample(others: Str, language: Language) -> Text {
  "\{{others}: =0 \{} {language.plural_forms.join(", ")} \{… \{{others}} …}}"
}

fn find_shown(name: Str, parts: [Part]) -> Size? {
  claim (result is not none) == can_show(name, parts)
  claim if result is some(at) { has_place(parts, at) }

  for part in parts {
    if part is :value(reference) and reference.name == name { return reference.at }
    :choice(choice) = part else continue
    for wording in choice.wordings {
      if find_shown(name, wording.parts) is some(at) { return at }
    }
  }

  none
}

// Finds the group's names on a way through the template that says nothing of its `numbers`.
fn find_vanishing(group: Str, numbers: [Text], parts: [Part]) -> Size? {
  claim (result is not none) == can_vanish(group, numbers, parts)
  claim if result is some(at) { has_place(parts, at) }

  if not can_omit(numbers, parts) { return none }

  for part in parts {
    if part is :value(reference) and reference.name == group { return reference.at }
    :choice(choice) = part else continue
    for wording in choice.wordings {
      if implies_one_of(numbers, choice, wording) { continue }
      if find_vanishing(group, numbers, wording.parts) is some(at) { return at }
    }
  }

  none
}

fn can_omit(numbers: [Text], parts: [Part]) -> Bool {
  claim result == can_be_silent_on(numbers, parts)

  parts.all(part => match part {
    :text(_) => true
    :value(reference) => not numbers.has(reference.name)
    :choice(choice) => choice.wordings.any(wording => {
      not implies_one_of(numbers, choice, wording) and can_omit(numbers, wording.parts)
    })
  })
}

// Wording for =1 can say "one other" in words, but a form may stand for any number of people.
fn implies_one_of(numbers: [Text], choice: Choice, wording: Wording) -> Bool {
  numbers.has(choice.name) and wording.labels.all(label => label is :exact(_))
}

fn find_possible_zero(name: Str, parts: [Part]) -> Size? {
  claim (result is not none) == can_show_zero(name, parts)
  claim if result is some(at) { has_place(parts, at) }

  for part in parts {
    if part is :value(reference) and reference.name == name { return reference.at }
    :choice(choice) = part else continue
    sets_zero_apart =
      choice.name == name and choice.wordings.any(wording => wording.has_exact(zero))
    for wording in choice.wordings {
      if sets_zero_apart and not wording.has_exact(zero) { continue }
      if find_possible_zero(name, wording.parts) is some(at) { return at }
    }
  }

  none
}

// These are the only grounds on which this module refuses a template.
pub spec fn accounts_for_groups(parts: [Part], parameters: Parameters, language: Language) -> Bool {
  every name, kind in parameters {
    if kind is :group(_) { accounts_for(name, parts, language) }
  }
}

spec fn accounts_for(group: Str, parts: [Part], language: Language) -> Bool {
  (if can_show(group, parts) { language.joiners.middle.size > 0 })
    and not can_vanish(group, [count_name(group), others_name(group)], parts)
    and not can_show_zero(others_name(group), parts)
}

spec fn can_show(name: Str, parts: [Part]) -> Bool {
  any part in parts {
    match part {
      :text(_) => false
      :value(reference) => reference.name == name
      :choice(choice) => any wording in choice.wordings { can_show(name, wording.parts) }
    }
  }
}

// There's a way through the template that shows the names, and is silent on both numbers.
spec fn can_vanish(group: Str, numbers: [Text], parts: [Part]) -> Bool {
  can_be_silent_on(numbers, parts) and any part in parts {
    match part {
      :text(_) => false
      :value(reference) => reference.name == group
      :choice(choice) => any wording in choice.wordings {
        not is_exact_about(numbers, choice, wording) and can_vanish(group, numbers, wording.parts)
      }
    }
  }
}

spec fn can_be_silent_on(numbers: [Text], parts: [Part]) -> Bool {
  every part in parts {
    match part {
      :text(_) => true
      :value(reference) => not numbers.has(reference.name)
      :choice(choice) => any wording in choice.wordings {
        not is_exact_about(numbers, choice, wording) and can_be_silent_on(numbers, wording.parts)
      }
    }
  }
}

spec fn is_exact_about(numbers: [Text], choice: Choice, wording: Wording) -> Bool {
  numbers.has(choice.name) and every label in wording.labels { label is not :form(_) }
}

// The number is shown somewhere that no enclosing choice keeps 0 from.
spec fn can_show_zero(name: Str, parts: [Part]) -> Bool {
  any part in parts {
    match part {
      :text(_) => false
      :value(reference) => reference.name == name
      :choice(choice) => any wording in choice.wordings {
        not rules_out_zero(name, choice, wording) and can_show_zero(name, wording.parts)
      }
    }
  }
}

spec fn rules_out_zero(name: Str, choice: Choice, wording: Wording) -> Bool {
  choice.name == name
    and not wording.labels.has(:exact(zero))
    and any other in choice.wordings { other.labels.has(:exact(zero)) }
}

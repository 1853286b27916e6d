// Points out what's probably a slip, but may be meant, so it doesn't keep a template from being
// used.

import ./language { Language }
import ./number { Number, Precision, whole_numbers, zero }
import ./parameter { Parameters, is_count }
import ./phrases { listed }
import ./template { Part, Choice, Wording, Mistake, has_place, point_into }

// `fallback` is the language that `original` is in.
pub fn find_warnings(
  parts: [Part],
  original: [Part],
  parameters: Parameters,
  language: Language,
  fallback: Language,
) -> List<Mistake> {
  claim point_into(result, parts)

  // This saves copying the templates.
  if not parameters.any((_, kind) => kind is :group(_)) {
    return check_values(parts, original, parameters, language)
  }

  reachable = without_empty_groups(parts, language)
  check_values(reachable, without_empty_groups(original, fallback), parameters, language)
}

// No group is empty, so no reader gets a wording that's only for a size of 0.
fn without_empty_groups(parts: [Part], language: Language) -> List<Part> {
  claim every at: Size {
    if has_place(result, at) { has_place(parts, at) }
  }

  var kept = List<Part>()
  for part in parts {
    :choice(choice) = part else {
      kept.push(part)
      continue
    }

    var wordings = List<Wording>()
    for wording in choice.wordings {
      if is_count(choice.name) and is_only_for_zero(wording, language) { continue }
      wordings.push(Wording { ..wording, parts: without_empty_groups(wording.parts, language) })
    }

    kept.push(:choice(Choice { ..choice, wordings }))
  }

  kept
}

fn is_only_for_zero(wording: Wording, language: Language) -> Bool {
  wording.labels.all(label => match label {
    :exact(number) => number == zero
    :form(form) => form == language.plural_form(zero)
      and language.examples_of(form, whole_numbers, except: [zero]).is_empty()
  })
}

fn check_values(
  parts: [Part],
  original: [Part],
  parameters: Parameters,
  language: Language,
) -> List<Mistake> {
  claim point_into(result, parts)

  var warnings = List<Mistake>()
  for name, kind in parameters {
    if shows(name, original) and not shows(name, parts) {
      explanation =
        "The original shows \"{name}\", but this never does. To show it, write \{{name}}."
      warnings.push(Mistake { at: 0, explanation })
    }

    if kind is :number(precision) {
      warnings.append(find_hidden_numbers(name, precision, parts, language))
    }

    if is_count(name) and not shows(name, parts) {
      warnings.append(find_false_singulars(name, parts, language))
    }
  }

  warnings
}

const largest_size_tried = 200
const sizes_above_one = List.filled_by(largest_size_tried - 1, n => Number.of_count(n + 2))
const one = Number.of_count(1)

// A form agrees with a number that's shown. Russian's "one" also means 21, but "Ann, Bob and 19
// others" need a plural verb.
fn find_false_singulars(count: Str, parts: [Part], language: Language) -> List<Mistake> {
  claim point_into(result, parts)

  var warnings = List<Mistake>()
  for part in parts {
    :choice(choice) = part else continue
    if choice.name == count and leaves_one_to_its_form(choice) {
      form = language.plural_form(one)
      if sizes_above_one.first_where(size => language.plural_form(size) == form) is some(size) {
        explanation = "\"{count}\" has the form \"{form}\" for {size} people as well as for 1. "
          + "Add =1 \{…} for one person, and word \"{form}\" for several."
        warnings.push(Mistake { at: choice.at, explanation })
      }
    }

    for wording in choice.wordings {
      warnings.append(find_false_singulars(count, wording.parts, language))
    }
  }

  warnings
}

fn leaves_one_to_its_form(choice: Choice) -> Bool {
  choice.wordings.count(wording => wording.labels.any(label => label is :form(_))) > 1
    and not choice.wordings.any(wording => wording.has_exact(one))
}

// In English, "one" only means 1, so "a photo" will do. In other languages it may mean 21 too.
fn find_hidden_numbers(
  name: Str,
  precision: Precision,
  parts: [Part],
  language: Language,
) -> List<Mistake> {
  claim point_into(result, parts)

  var warnings = List<Mistake>()
  if parts.any(part => part is :value(reference) and reference.name == name) { return warnings }

  for part in parts {
    :choice(choice) = part else continue
    is_shown_in_some = choice.name == name and shows_in_any(name, choice)
    for wording in choice.wordings {
      if shows(name, wording.parts) {
        warnings.append(find_hidden_numbers(name, precision, wording.parts, language))
      }

      if is_shown_in_some and can_hide(name, wording.parts) {
        numbers = examples_for(wording, choice, precision, language)
        explanation = "This wording is used for {listed(numbers)}, but doesn't show the number. "
          + "To show it, write \{{name}}."
        is_for_several = numbers.size > 1 or numbers.any(number => number.ends_with("+"))
        if is_for_several { warnings.push(Mistake { at: wording.at, explanation }) }
      }
    }
  }

  warnings
}

// Returns some numbers that would get this wording by their form.
fn examples_for(
  wording: Wording,
  choice: Choice,
  precision: Precision,
  language: Language,
) -> List<Text> {
  var numbers = List<Text>()
  for label in wording.labels {
    :form(form) = label else continue
    var except = exact_numbers(choice)
    if is_count(choice.name) { except.push(zero) }
    numbers.append(language.examples_of(form, precision, except))
  }

  numbers
}

fn exact_numbers(choice: Choice) -> List<Number> {
  labels = choice.wordings.flat_map(wording => wording.labels)
  labels.filter_map(label => if label is :exact(number) { number } else { none })
}

// Whether some reader isn't shown the number. A choice by it that shows it somewhere doesn't count,
// since that gets warnings of its own.
fn can_hide(name: Str, parts: [Part]) -> Bool {
  parts.all(part => match part {
    :text(_) => true
    :value(reference) => reference.name != name
    :choice(choice) if choice.name == name => not shows_in_any(name, choice)
    :choice(choice) => choice.wordings.any(wording => can_hide(name, wording.parts))
  })
}

fn shows(name: Str, parts: [Part]) -> Bool {
  parts.any(part => match part {
    :text(_) => false
    :value(reference) => reference.name == name
    :choice(choice) => shows_in_any(name, choice)
  })
}

fn shows_in_any(name: Str, choice: Choice) -> Bool {
  choice.wordings.any(wording => shows(name, wording.parts))
}

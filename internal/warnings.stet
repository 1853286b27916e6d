// Points out what's probably a slip, but may be meant, so it doesn't keep a template from being
// used.

import ./examples { examples_of }
import ./language { Language }
import ./number { Number, zero }
import ./number_set { NumberSet }
import ./parameter { Parameters, is_count, is_groups_number }
import ./phrases { listed_numbers }
import ./precision { Precision, Displayed, whole_numbers }
import ./template { Part, Choice, Wording, Mistake, has_place, point_into }

// `fallback` is the language that `original` is in.
pub fn find_warnings(
  parts: [Part],
  original: [Part],
  parameters: Parameters,
  language: Language,
  fallback: Language,
) -> List<Mistake> {
  claim point_into(result, parts)

  // This saves copying the templates.
  if not parameters.any((_, kind) => kind is :group(_)) {
    return check_values(parts, original, parameters, language)
  }

  reachable = without_empty_groups(parts, language)
  check_values(reachable, without_empty_groups(original, fallback), parameters, language)
}

// No group is empty, so no reader gets a wording that's only for a size of 0.
fn without_empty_groups(parts: [Part], language: Language) -> List<Part> {
  claim every at: Size {
    if has_place(result, at) { has_place(parts, at) }
  }

  var kept = List<Part>()
  for part in parts {
    :choice(choice) = part else {
      kept.push(part)
      continue
    }

    var wordings = List<Wording>()
    for wording in choice.wordings {
      if is_count(choice.name) and is_only_for_zero(wording, language) { continue }
      wordings.push(Wording { ..wording, parts: without_empty_groups(wording.parts, language) })
    }

    kept.push(:choice(Choice { ..choice, wordings }))
  }

  kept
}

fn is_only_for_zero(wording: Wording, language: Language) -> Bool {
  wording.labels.all(label => match label {
    :exact(number) => number == zero
    :form(form) => form == language.plural_form(zero)
      and examples_of(form, whole_numbers, language, size => size.number != zero).is_empty()
  })
}

fn check_values(
  parts: [Part],
  original: [Part],
  parameters: Parameters,
  language: Language,
) -> List<Mistake> {
  claim point_into(result, parts)

  var warnings = List<Mistake>()
  for name, kind in parameters {
    if shows(name, original) and not shows(name, parts) {
      advice: Text = if kind is :group(_) and language.joiners.middle.is_empty() {
        "This language needs joiners before it can show names, so ask for it to be given them."
      } else {
        "To show it, write \{{name}}."
      }

      explanation = "The original shows \"{name}\", but this never does. {advice}"
      warnings.push(Mistake { at: 0, explanation })
    }

    if kind is :number(precision) and shows_only_in_choices(name, parts) {
      var filters = List<Filter>()
      warnings.append(find_hidden_numbers(name, precision, parts, language, edit filters))
    }

    if is_count(name) and not shows(name, parts) {
      warnings.append(find_false_singulars(name, parts, language))
    }
  }

  warnings
}

const largest_size_tried = 200
const sizes_above_one = List.filled_by(largest_size_tried - 1, n => Number.of_count(n + 2))
const one = Number.of_count(1)

// A form agrees with a number that's shown. Russian's "one" also means 21, but "Ann, Bob and 19
// others" need a plural verb.
fn find_false_singulars(count: Str, parts: [Part], language: Language) -> List<Mistake> {
  claim point_into(result, parts)

  var warnings = List<Mistake>()
  for part in parts {
    :choice(choice) = part else continue
    if choice.name == count and words_one_as_its_form(choice, language) {
      form = language.plural_form(one)
      if sizes_above_one.first_where(size => language.plural_form(size) == form) is some(size) {
        has_one = choice.wordings.any(wording => wording.has_exact(one))
        advice = if has_one { "Move =1 to a wording of its own" } else { "Add =1 \{…}" }
        explanation = "\"{count}\" has the form \"{form}\" for {size} people as well as for 1. "
          + "{advice} for one person, and word \"{form}\" for several."
        warnings.push(Mistake { at: choice.at, explanation })
      }
    }

    for wording in choice.wordings {
      warnings.append(find_false_singulars(count, wording.parts, language))
    }
  }

  warnings
}

fn words_one_as_its_form(choice: Choice, language: Language) -> Bool {
  form = language.plural_form(one)
  choice.wordings.count(has_a_form) > 1
    and choice.wordings.all(wording => not wording.has_exact(one) or wording.has_form(form))
}

// Of the numbers that have `form`, only `numbers` get past this.
type Filter { form: Text, numbers: NumberSet }

// In English, "one" only means 1, so "a photo" will do. In other languages it may mean 21 too.
// `filters` keep out the numbers that don't reach these parts, or that are shown outside them.
fn find_hidden_numbers(
  name: Str,
  precision: Precision,
  parts: [Part],
  language: Language,
  edit filters: List<Filter>,
) -> List<Mistake> {
  claim point_into(result, parts)

  var warnings = List<Mistake>()

  // With just one part that shows the number, the filters for its own wordings are enough.
  from_outside = filters.size
  if parts.count(part => shows_in(name, part)) > 1 {
    for form in language.plural_forms {
      filters.push(Filter { form, numbers: never_shown(name, form, parts) })
    }
  }

  in_common = filters.size
  for part in parts {
    :choice(choice) = part else continue
    if not shows_in_any(name, choice) { continue }

    for wording in choice.wordings {
      is_suspect = choice.name == name and has_a_form(wording) and can_hide(name, wording.parts)
      has_choices_to_check = shows_only_in_choices(name, wording.parts)
      if choice.name == name and (is_suspect or has_choices_to_check) {
        for form in language.plural_forms {
          filters.push(Filter { form, numbers: getting(wording, choice, form) })
        }
      }

      if has_choices_to_check {
        warnings.append(find_hidden_numbers(name, precision, wording.parts, language, edit filters))
      }

      if is_suspect {
        numbers = examples_for(wording, name, precision, language, filters)
        explanation =
          "This wording is used for {listed_numbers(numbers)}, but doesn't show the number. "
            + "To show it, write \{{name}}."
        is_for_several = numbers.size > 1 or numbers.any(number => number.is_capped)
        if is_for_several { warnings.push(Mistake { at: wording.at, explanation }) }
      }

      filters.truncate(in_common)
    }
  }

  filters.truncate(from_outside)
  warnings
}

// Returns those of this wording's exact numbers that get past the filters, and some that have its
// forms.
fn examples_for(
  wording: Wording,
  name: Str,
  precision: Precision,
  language: Language,
  filters: [Filter],
) -> List<Displayed> {
  by_form = wording.labels.flat_map(label => match label {
    :form(form) =>
      examples_of(form, precision, language, number => gets_past(filters, name, form, number))
    :exact(_) => []
  })

  exact = wording.exact_numbers()
    .map(number => Displayed { number })
    .filter(shown => gets_past(filters, name, language.plural_form(shown.number), shown))
  exact.filter(shown => not by_form.has(shown)) + by_form
}

// A group's numbers are never negative, and its size is never 0.
fn gets_past(filters: [Filter], name: Str, form: Str, shown: Displayed) -> Bool {
  if is_groups_number(name) {
    if shown.number.is_negative or (is_count(name) and shown.number == zero) { return false }
  }

  filters.all(filter => filter.form != form or filter.numbers.has(shown))
}

// Returns the numbers with this form that have a way through these parts on which they aren't
// shown.
fn never_shown(name: Str, form: Str, parts: [Part]) -> NumberSet {
  var numbers = NumberSet.all_but([])
  for part in parts {
    if part is :value(reference) and reference.name == name { return NumberSet.only([]) }
    :choice(choice) = part else continue

    var through_any = NumberSet.only([])
    for wording in choice.wordings {
      var through = never_shown(name, form, wording.parts)
      if choice.name == name { through.retain_all(getting(wording, choice, form)) }
      through_any.add_all(through)
    }

    numbers.retain_all(through_any)
  }

  numbers
}

// Returns the numbers with this form that a choice gives this wording to.
fn getting(wording: Wording, choice: Choice, form: Str) -> NumberSet {
  var numbers = NumberSet.only(wording.exact_numbers())
  if wording.has_form(form) { numbers.add_all(NumberSet.all_but(choice.exact_numbers())) }
  numbers
}

fn has_a_form(wording: Wording) -> Bool { wording.labels.any(label => label is :form(_)) }

// Whether some reader isn't shown the number. A choice by it that shows it somewhere doesn't count,
// since that gets warnings of its own.
fn can_hide(name: Str, parts: [Part]) -> Bool {
  parts.all(part => match part {
    :text(_) => true
    :value(reference) => reference.name != name
    :choice(choice) if choice.name == name => not shows_in_any(name, choice)
    :choice(choice) => choice.wordings.any(wording => can_hide(name, wording.parts))
  })
}

fn shows(name: Str, parts: [Part]) -> Bool { parts.any(part => shows_in(name, part)) }

fn shows_in(name: Str, part: Part) -> Bool {
  match part {
    :text(_) => false
    :value(reference) => reference.name == name
    :choice(choice) => shows_in_any(name, choice)
  }
}

fn shows_only_in_choices(name: Str, parts: [Part]) -> Bool {
  shows(name, parts) and not parts.any(part => part is :value(reference) and reference.name == name)
}

fn shows_in_any(name: Str, choice: Choice) -> Bool {
  choice.wordings.any(wording => shows(name, wording.parts))
}

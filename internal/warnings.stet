// Points out what's probably a slip, but may be meant, so it doesn't keep a template from being
// used.

import ./hidden_numbers { find_hidden_numbers }
import ./language { Language }
import ./number { Number }
import ./parameter { Kind, Parameters, is_count_name }
import ./phrases { listed_numbers }
import ./possible { without_empty_groups }
import ./precision { Precision }
import ./template { Part, Choice, Mistake, shows, point_into }

// `fallback` is the language that `original` is in.
pub fn find_warnings(
  parts: [Part],
  original: [Part],
  parameters: Parameters,
  language: Language,
  fallback: Language,
) -> List<Mistake> {
  claim point_into(result, parts)

  // This saves copying the templates.
  if not parameters.any((_, kind) => kind is :group(_)) {
    return warn_of_each_value(parts, original, parameters, language)
  }

  reachable = without_empty_groups(parts, language)
  warn_of_each_value(reachable, without_empty_groups(original, fallback), parameters, language)
}

// Warnings about the same place come in the order of their values.
fn warn_of_each_value(
  parts: [Part],
  original: [Part],
  parameters: Parameters,
  language: Language,
) -> List<Mistake> {
  claim point_into(result, parts)

  var warnings = List<Mistake>()
  for name, kind in parameters {
    if shows(name, original) and not shows(name, parts) {
      warnings.push(dropped_value(name, kind, language))
    }

    if kind is :number(precision) {
      warnings.append(hidden_numbers(name, precision, parts, language))
    }

    if is_count_name(name) and not shows(name, parts) {
      warnings.append(false_singulars(name, parts, language))
    }
  }

  warnings
}

fn dropped_value(name: Str, kind: Kind, language: Language) -> Mistake {
  advice: Text = if kind is :group(_) and language.joiners.middle.is_empty() {
    "This language needs joiners before it can show names, so ask for it to be given them."
  } else {
    "To show it, write \{{name}}."
  }

  Mistake { at: 0, explanation: "The original shows \"{name}\", but this never does. {advice}" }
}

fn hidden_numbers(
  name: Str,
  precision: Precision,
  parts: [Part],
  language: Language,
) -> List<Mistake> {
  claim point_into(result, parts)

  find_hidden_numbers(name, precision, parts, language).map(hidden => Mistake {
    at: hidden.at,
    explanation: "This wording is used for {listed_numbers(hidden.examples)}, "
      + "but doesn't show the number. To show it, write \{{name}}.",
  })
}

const largest_size_tried = 200
const sizes_above_one = List.filled_by(largest_size_tried - 1, n => Number.of_count(n + 2))
const one = Number.of_count(1)

// A form agrees with a number that's shown. Russian's "one" also means 21, but "Ann, Bob and 19
// others" need a plural verb.
fn false_singulars(count: Str, parts: [Part], language: Language) -> List<Mistake> {
  claim point_into(result, parts)

  var warnings = List<Mistake>()
  for part in parts {
    :choice(choice) = part else continue
    if choice.name == count and words_one_as_its_form(choice, language) {
      form = language.plural_form(one)
      if sizes_above_one.first_where(size => language.plural_form(size) == form) is some(size) {
        has_one = choice.wordings.any(wording => wording.has_exact(one))
        advice = if has_one { "Move =1 to a wording of its own" } else { "Add =1 \{…}" }
        explanation = "\"{count}\" has the form \"{form}\" for {size} people as well as for 1. "
          + "{advice} for one person, and word \"{form}\" for several."
        warnings.push(Mistake { at: choice.at, explanation })
      }
    }

    for wording in choice.wordings {
      warnings.append(false_singulars(count, wording.parts, language))
    }
  }

  warnings
}

fn words_one_as_its_form(choice: Choice, language: Language) -> Bool {
  form = language.plural_form(one)
  choice.wordings.count(wording => wording.has_any_form()) > 1
    and choice.wordings.all(wording => not wording.has_exact(one) or wording.has_form(form))
}

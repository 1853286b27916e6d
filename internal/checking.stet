// Finds the mistakes that keep a template from being used.

import ./examples { examples_of }
import ./language { Language, neutral_form }
import ./number { Number, Decimals, without_trailing_zeros }
import ./number_set { NumberSet }
import ./parameter { Kind, Parameters }
import ./phrases { listed_numbers, quoted_list }
import ./precision { Precision }
import ./template { Part, Choice, Wording, Label, Mistake, is_space, plain_digits_rule, point_into }

// A complete template has wording for whatever values it's given.
pub spec fn is_complete(parts: [Part], parameters: Parameters, language: Language) -> Bool {
  every part in parts {
    match part {
      :text(_) => true
      :value(reference) => parameters.has(reference.name)
      :choice(choice) => parameters.get(choice.name) is some(kind)
        and has_every_form(choice, kind, language)
        and every wording in choice.wordings { is_complete(wording.parts, parameters, language) }
    }
  }
}

pub spec fn has_every_form(choice: Choice, kind: Kind, language: Language) -> Bool {
  match kind {
    :text => false
    :person | :group(_) => every form in language.gender_forms { has_wording(choice, form) }
    :number(_) => every form in language.plural_forms { has_wording(choice, form) }
  }
}

pub spec fn has_wording(choice: Choice, form: Text) -> Bool {
  any wording in choice.wordings { wording.labels.has(:form(form)) }
}

// These are the only grounds on which this module refuses a template.
pub spec fn is_correct(parts: [Part], parameters: Parameters, language: Language) -> Bool {
  claim if result { is_complete(parts, parameters, language) }

  are_right(parts, parameters, language) and not may_be_blank(parts)
}

spec fn are_right(parts: [Part], parameters: Parameters, language: Language) -> Bool {
  claim if result { is_complete(parts, parameters, language) }

  every part in parts {
    match part {
      :text(_) => true
      :value(reference) => parameters.has(reference.name)
      :choice(choice) => has_right_labels(choice, parameters, language)
        and every wording in choice.wordings { are_right(wording.parts, parameters, language) }
    }
  }
}

// No form is missing, and no label is repeated or could never be chosen.
spec fn has_right_labels(choice: Choice, parameters: Parameters, language: Language) -> Bool {
  parameters.get(choice.name) is some(kind)
    and has_every_form(choice, kind, language)
    and are_live(labels_of(choice.wordings), kind, language)
}

spec fn labels_of(wordings: [Wording]) -> [Label] { wordings.flat_map(wording => wording.labels) }

spec fn are_live(labels: [Label], kind: Kind, language: Language) -> Bool {
  every at, label in labels {
    can_be_chosen(label, kind, language) and not labels[..at].has(label)
  }
}

spec fn can_be_chosen(label: Label, kind: Kind, language: Language) -> Bool {
  match label {
    :form(form) => kind.forms(language).has(form)
    :exact(number) => kind is :number(precision)
      and number.can_be_shown(precision.decimals)
      and not (precision.cap > 0 and number.exceeds(precision.cap))
  }
}

spec fn may_be_blank(parts: [Part]) -> Bool {
  every part in parts {
    match part {
      :text(text) => every c in text.chars { is_space(c) }
      :value(_) => false
      :choice(choice) => any wording in choice.wordings { may_be_blank(wording.parts) }
    }
  }
}

pub fn find_mistakes(parts: [Part], parameters: Parameters, language: Language) -> List<Mistake> {
  claim point_into(result, parts)
  claim result.is_empty() == is_correct(parts, parameters, language)

  var mistakes = check_parts(parts, parameters, language)
  if can_be_blank(parts) {
    mistakes.push(Mistake {
      at: 0,
      explanation: "This can come out blank. Write the whole message.",
    })
  }

  mistakes
}

fn check_parts(parts: [Part], parameters: Parameters, language: Language) -> List<Mistake> {
  claim point_into(result, parts)
  claim result.is_empty() == are_right(parts, parameters, language)

  var mistakes = List<Mistake>()
  for part in parts {
    match part {
      :text(_) => {}
      :value(reference) => {
        if not parameters.has(reference.name) {
          mistakes.push(unknown_value(reference.name, reference.at, parameters))
        }
      }
      :choice(choice) => {
        mistakes.append(check_choice(choice, parameters, language))
        spec had_none = mistakes.is_empty()
        for index, wording in choice.wordings {
          invariant mistakes.is_empty()
            == (had_none and every done in choice.wordings[..index] {
              are_right(done.parts, parameters, language)
            })

          mistakes.append(check_parts(wording.parts, parameters, language))
        }
      }
    }
  }

  mistakes
}

fn check_choice(choice: Choice, parameters: Parameters, language: Language) -> List<Mistake> {
  claim every mistake in result {
    mistake.at == choice.at or choice.wordings.any(wording => wording.at == mistake.at)
  }

  claim result.is_empty() == has_right_labels(choice, parameters, language)

  (name, at) = (choice.name, choice.at)
  kind = parameters.get(name) else return [unknown_value(name, at, parameters)]
  if kind == :text {
    explanation =
      "\"{name}\" is plain text, so wording can't depend on it. Write \{{name}} to show it."
    return [Mistake { at, explanation }]
  }

  missing_forms(choice, kind, language) + check_labels(choice, kind, language)
}

fn missing_forms(choice: Choice, kind: Kind, language: Language) -> List<Mistake> {
  claim result.is_empty() == every form in kind.forms(language) { has_wording(choice, form) }

  var mistakes = List<Mistake>()
  for form in kind.forms(language) {
    if not choice.wordings.any(wording => wording.has_form(form)) {
      explanation = "The choice by \"{choice.name}\" has no wording for \"{form}\". "
        + "Add {form} \{…}{purpose(form, choice, kind, language)}."
      mistakes.push(Mistake { at: choice.at, explanation })
    }
  }

  mistakes
}

// Says when a form is used, since its name may not tell a translator much.
fn purpose(form: Str, choice: Choice, kind: Kind, language: Language) -> Text {
  :number(precision) = kind else {
    if form != neutral_form { return "" }
    if kind is :group(_) {
      return ", for a group whose genders are mixed or aren't all known"
    }

    return ", for someone whose gender isn't known"
  }

  // A choice needs even the forms that its own decimals or cap rule out.
  is_ruled_out = examples_of(form, precision, language, _ => true).is_empty()
  tried = if is_ruled_out { Precision { decimals: Decimals { min: 0, max: 2 } } } else { precision }

  left = NumberSet.all_but(choice.exact_numbers())
  examples = examples_of(form, tried, language, number => left.has(number))
  if examples.is_empty() { "" } else { ", for numbers such as {listed_numbers(examples)}" }
}

fn check_labels(choice: Choice, kind: Kind, language: Language) -> List<Mistake> {
  claim result.is_empty() == are_live(labels_of(choice.wordings), kind, language)

  var mistakes = List<Mistake>(), seen = Set<Label>()
  spec var done: [Label] = []
  for at, wording in choice.wordings {
    invariant done == labels_of(choice.wordings[..at])
    invariant mistakes.is_empty() == are_live(done, kind, language)
    invariant every other: Label { seen.has(other) == done.has(other) }

    is_split = has_split_number(wording, kind, language)
    for label in wording.labels {
      invariant mistakes.is_empty() == are_live(done, kind, language)

      if why_never_chosen(label, choice.name, kind, language, is_split) is some(explanation) {
        mistakes.push(Mistake { at: wording.at, explanation })
      } else if seen.has(label) {
        explanation = "\"{label}\" already has wording in this choice. Remove one of the two."
        mistakes.push(Mistake { at: wording.at, explanation })
      }

      seen.add(label)
      spec done = done + [label]
    }
  }

  mistakes
}

// "=1,5" is read as two labels: the exact number 1, and a form called "5".
fn has_split_number(wording: Wording, kind: Kind, language: Language) -> Bool {
  kind is :number(_)
    and wording.labels.any(label => label is :exact(_))
    and wording.labels.any(label => {
      label is :form(form)
        and Number.parse(form) is not none
        and not language.plural_forms.has(form)
    })
}

// `is_split` is whether the label's wording has a number that a comma has split.
fn why_never_chosen(
  label: Label,
  name: Str,
  kind: Kind,
  language: Language,
  is_split: Bool,
) -> Text? {
  claim (result is none) == can_be_chosen(label, kind, language)

  if label is :exact(number) and kind is :number(precision) {
    displayed = precision.display(number)
    if displayed.is_capped {
      return "\"{name}\" is never shown as {number}, but as {displayed}. Remove ={number}."
    }

    if displayed.number == number { return none }

    // A German's 1.000 may well be a thousand.
    may_mean_another =
      is_split or (number.fraction.size > 0 and language.style.group_separator == ".")
    is_same_value = without_trailing_zeros(number.fraction).size <= precision.decimals.max
    advice: Text = if is_same_value and not may_mean_another {
      "Write ={displayed}."
    } else {
      "Remove this one if it can't be written that way."
    }

    return "\"{name}\" is shown with {described(precision.decimals)}, "
      + "so the exact number {number} never matches. {plain_digits_rule} {advice}"
  }

  forms = kind.forms(language)
  if label is :form(form) and forms.has(form) { return none }

  explanation =
    "\"{label}\" isn't a form for \"{name}\" in this language, which has {quoted_list(forms)}."
  if is_split { "{explanation} {plain_digits_rule}" } else { explanation }
}

fn described(decimals: Decimals) -> Text {
  if decimals.min != decimals.max {
    return "{decimals.min} to {decimals.max} decimals, and no more than it needs"
  }

  if decimals.max == 0 { "no decimals" } else { Int(decimals.max).with_noun("decimal", "decimals") }
}

fn unknown_value(name: Str, at: Size, parameters: Parameters) -> Mistake {
  advice: Text = if parameters.is_empty() {
    `It has no values. To show a brace, write \{.`
  } else {
    "It has {quoted_list(parameters.keys())}. Leave these names untranslated."
  }

  Mistake { at, explanation: "This message has no value called \"{name}\". {advice}" }
}

fn can_be_blank(parts: [Part]) -> Bool {
  claim result == may_be_blank(parts)

  parts.all(part => match part {
    :text(text) => text.chars.all(is_space)
    :value(_) => false
    :choice(choice) => choice.wordings.any(wording => can_be_blank(wording.parts))
  })
}

// Finds the mistakes that keep a template from being used. advice.stet puts them into words.

import ./advice { BadLabel, Mismatch }
import ./language { Language }
import ./parameter { Kind, Parameters }
import ./template { Part, Choice, Wording, Label, Mistake, is_space, point_into }

// A complete template has wording for whatever values it's given.
pub spec fn is_complete(parts: [Part], parameters: Parameters, language: Language) -> Bool {
  every part in parts {
    match part {
      :text(_) => true
      :value(reference) => parameters.has(reference.name)
      :choice(choice) => parameters.get(choice.name) is some(kind)
        and has_every_form(choice, kind, language)
        and every wording in choice.wordings { is_complete(wording.parts, parameters, language) }
    }
  }
}

pub spec fn has_every_form(choice: Choice, kind: Kind, language: Language) -> Bool {
  match kind {
    :text => false
    :person | :group(_) => every form in language.gender_forms { has_wording(choice, form) }
    :number(_) => every form in language.plural_forms { has_wording(choice, form) }
  }
}

pub spec fn has_wording(choice: Choice, form: Text) -> Bool {
  any wording in choice.wordings { wording.labels.has(:form(form)) }
}

// These are the only grounds on which this module refuses a template.
pub spec fn is_correct(parts: [Part], parameters: Parameters, language: Language) -> Bool {
  claim if result { is_complete(parts, parameters, language) }

  are_right(parts, parameters, language) and not may_be_blank(parts)
}

spec fn are_right(parts: [Part], parameters: Parameters, language: Language) -> Bool {
  claim if result { is_complete(parts, parameters, language) }

  every part in parts {
    match part {
      :text(_) => true
      :value(reference) => parameters.has(reference.name)
      :choice(choice) => has_right_labels(choice, parameters, language)
        and every wording in choice.wordings { are_right(wording.parts, parameters, language) }
    }
  }
}

// No form is missing, and no label is repeated or could never be chosen.
spec fn has_right_labels(choice: Choice, parameters: Parameters, language: Language) -> Bool {
  parameters.get(choice.name) is some(kind)
    and has_every_form(choice, kind, language)
    and are_live(labels_of(choice.wordings), kind, language)
}

spec fn labels_of(wordings: [Wording]) -> [Label] { wordings.flat_map(wording => wording.labels) }

spec fn are_live(labels: [Label], kind: Kind, language: Language) -> Bool {
  every at, label in labels {
    can_be_chosen(label, kind, language) and not labels[..at].has(label)
  }
}

spec fn can_be_chosen(label: Label, kind: Kind, language: Language) -> Bool {
  match label {
    :form(form) => kind.forms(language).has(form)
    :exact(number) => kind is :number(precision)
      and number.can_be_shown(precision.decimals)
      and not (precision.cap > 0 and number.exceeds(precision.cap))
  }
}

spec fn may_be_blank(parts: [Part]) -> Bool {
  every part in parts {
    match part {
      :text(text) => every c in text.chars { is_space(c) }
      :value(_) => false
      :choice(choice) => any wording in choice.wordings { may_be_blank(wording.parts) }
    }
  }
}

pub fn find_mistakes(parts: [Part], parameters: Parameters, language: Language) -> List<Mistake> {
  claim point_into(result, parts)
  claim result.is_empty() == is_correct(parts, parameters, language)

  var mistakes = check_parts(parts, parameters, language)
  if can_be_blank(parts) { mistakes.push(advice.blank_message()) }
  mistakes
}

fn check_parts(parts: [Part], parameters: Parameters, language: Language) -> List<Mistake> {
  claim point_into(result, parts)
  claim result.is_empty() == are_right(parts, parameters, language)

  var mistakes = List<Mistake>()
  for part in parts {
    match part {
      :text(_) => {}
      :value(reference) => {
        if not parameters.has(reference.name) {
          mistakes.push(advice.unknown_value(reference.name, reference.at, parameters))
        }
      }
      :choice(choice) => {
        mistakes.append(check_choice(choice, parameters, language))
        spec had_none = mistakes.is_empty()
        for index, wording in choice.wordings {
          invariant mistakes.is_empty()
            == (had_none and every done in choice.wordings[..index] {
              are_right(done.parts, parameters, language)
            })

          mistakes.append(check_parts(wording.parts, parameters, language))
        }
      }
    }
  }

  mistakes
}

fn check_choice(choice: Choice, parameters: Parameters, language: Language) -> List<Mistake> {
  claim every mistake in result {
    mistake.at == choice.at or choice.wordings.any(wording => wording.at == mistake.at)
  }

  claim result.is_empty() == has_right_labels(choice, parameters, language)

  kind = parameters.get(choice.name)
    else return [advice.unknown_value(choice.name, choice.at, parameters)]
  if kind == :text { return [advice.choice_by_text(choice)] }

  missing_forms(choice, kind, language) + check_labels(choice, kind, language)
}

fn missing_forms(choice: Choice, kind: Kind, language: Language) -> List<Mistake> {
  claim result.is_empty() == every form in kind.forms(language) { has_wording(choice, form) }

  var mistakes = List<Mistake>()
  for form in kind.forms(language) {
    if not choice.wordings.any(wording => wording.has_form(form)) {
      mistakes.push(advice.missing_form(form, choice, kind, language))
    }
  }

  mistakes
}

fn check_labels(choice: Choice, kind: Kind, language: Language) -> List<Mistake> {
  claim result.is_empty() == are_live(labels_of(choice.wordings), kind, language)

  var mistakes = List<Mistake>(), seen = Set<Label>()
  spec var done: [Label] = []
  for at, wording in choice.wordings {
    invariant done == labels_of(choice.wordings[..at])
    invariant mistakes.is_empty() == are_live(done, kind, language)
    invariant every other: Label { seen.has(other) == done.has(other) }

    var bad = List<BadLabel>()
    for label in wording.labels {
      invariant (mistakes.is_empty() and bad.is_empty()) == are_live(done, kind, language)

      if why_never_chosen(label, kind, language) is some(reason) {
        bad.push(reason)
      } else if seen.has(label) {
        bad.push(:repeated(label))
      }

      seen.add(label)
      spec done = done + [label]
    }

    if not bad.is_empty() {
      mistakes.append(advice.bad_labels(bad, wording, choice.name, kind, language))
    }
  }

  mistakes
}

fn why_never_chosen(label: Label, kind: Kind, language: Language) -> BadLabel? {
  from label

  claim (result is none) == can_be_chosen(label, kind, language)

  if label is :exact(number) and kind is :number(precision) {
    displayed = precision.display(number)
    if not displayed.is_capped and displayed.number == number { return none }
    return :never_shown(Mismatch { written: number, displayed, decimals: precision.decimals })
  }

  if label is :form(form) and kind.forms(language).has(form) { return none }
  :not_a_form(label)
}

fn can_be_blank(parts: [Part]) -> Bool {
  claim result == may_be_blank(parts)

  parts.all(part => match part {
    :text(text) => text.chars.all(is_space)
    :value(_) => false
    :choice(choice) => choice.wordings.any(wording => can_be_blank(wording.parts))
  })
}

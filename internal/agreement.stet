// Catches a template that has no choice where it needs one, such as "{n} photos" or "She wrote".

import ./argument { Fillers }
import ./filling { filled, has_all_it_needs, index_for, is_shown }
import ./language { Language }
import ./number { is_zero }
import ./parameter { Parameters }
import ./template { Part, Choice, Wording, Label, Mistake, has_place, point_into }

// A template can't show whether its words ought to vary, so this goes by `original`, which is the
// fallback language's. A value that its wording varies with needs a choice somewhere. A number
// needs one wherever it's shown, if wording varies with it in either template. Nothing else tells
// "{n} photos" from "Page {n}".
pub fn find_missing_choices(
  parts: [Part],
  original: [Part],
  parameters: Parameters,
  language: Language,
) -> List<Mistake> {
  claim point_into(result, parts)
  claim result.is_empty() == has_needed_choices(parts, original, parameters, language)

  var mistakes = List<Mistake>()
  for name, kind in parameters {
    forms = kind.forms(language)
    if forms.size <= 1 { continue }

    original_varies = varies_with(name, original)
    needs_forms = kind is :number(_) and (original_varies or varies_with(name, parts))
    if needs_forms and use_of(name, parts) is :shown_without_choice(at) {
      explanation = "The words around \"{name}\" depend on the number, {advice(name, forms)}"
      mistakes.push(Mistake { at, explanation })
    } else if original_varies and not chooses_by(name, parts) {
      explanation = "The original's words depend on \"{name}\", {advice(name, forms)}"
      mistakes.push(Mistake { at: 0, explanation })
    }
  }

  mistakes
}

fn advice(name: Str, forms: [Text]) -> Text {
  "so write \{{name}: {forms.map(form => "{form} \{…}").join(" ")}}. "
    + "If they don't here, write \{{name}: {forms.join(", ")} \{…}}."
}

pub spec fn has_needed_choices(
  parts: [Part],
  original: [Part],
  parameters: Parameters,
  language: Language,
) -> Bool {
  keeps_choices(parts, original, parameters, language) and every name, kind in parameters {
    if kind is :number(_) and needs_choice(name, parts, original, language) {
      not can_be_bare(name, parts)
    }
  }
}

pub spec fn needs_choice(name: Str, parts: [Part], original: [Part], language: Language) -> Bool {
  language.plural_forms.size != 1
    and (tells_forms_apart(name, original) or tells_forms_apart(name, parts))
}

// The template chooses by each person and number that the original's words vary with, unless its
// language has nothing to choose between.
pub spec fn keeps_choices(
  parts: [Part],
  original: [Part],
  parameters: Parameters,
  language: Language,
) -> Bool {
  every name, kind in parameters {
    if kind.forms(language).size > 1 and tells_forms_apart(name, original) {
      has_choice(name, parts)
    }
  }
}

spec fn has_choice(name: Str, parts: [Part]) -> Bool {
  any part in parts {
    part is :choice(choice)
      and (choice.name == name
        or any wording in choice.wordings { has_choice(name, wording.parts) })
  }
}

// Somewhere, a choice by this value has separate wordings for two forms, counting =1 as one.
spec fn tells_forms_apart(name: Str, parts: [Part]) -> Bool {
  claim if result { has_choice(name, parts) }

  any part in parts {
    part is :choice(choice)
      and ((choice.name == name and choice.wordings.count(wording => is_for_a_form(wording)) >= 2)
        or any wording in choice.wordings { tells_forms_apart(name, wording.parts) })
  }
}

spec fn is_for_a_form(wording: Wording) -> Bool {
  any label in wording.labels {
    if label is :exact(number) {
      not number.is_negative and number.whole == [1] and is_zero(number.fraction)
    }
  }
}

// There's a way through the template that shows the number, and meets no choice by it.
pub spec fn can_be_bare(name: Str, parts: [Part]) -> Bool {
  can_avoid_choice(name, parts) and any part in parts {
    match part {
      :text(_) => false
      :value(reference) => reference.name == name
      :choice(choice) => any wording in choice.wordings { can_be_bare(name, wording.parts) }
    }
  }
}

pub spec fn can_avoid_choice(name: Str, parts: [Part]) -> Bool {
  every part in parts {
    if part is :choice(choice) {
      choice.name != name
        and any wording in choice.wordings { can_avoid_choice(name, wording.parts) }
    }
  }
}

fn chooses_by(name: Str, parts: [Part]) -> Bool {
  claim result == has_choice(name, parts)

  parts.any(part => {
    :choice(choice) = part else return false
    choice.name == name or choice.wordings.any(wording => chooses_by(name, wording.parts))
  })
}

fn varies_with(name: Str, parts: [Part]) -> Bool {
  claim result == tells_forms_apart(name, parts)

  parts.any(part => {
    :choice(choice) = part else return false
    with_forms = choice.wordings.count(wording => wording.labels.any(acts_as_form))
    (choice.name == name and with_forms > 1)
      or choice.wordings.any(wording => varies_with(name, wording.parts))
  })
}

// Wording for exactly 1 is a singular by another name. Wording for 0, 100 or -1 says nothing of
// grammar.
fn acts_as_form(label: Label) -> Bool {
  match label {
    :form(_) => true
    :exact(number) =>
      not number.is_negative and number.whole == [1] and number.fraction.all(digit => digit == 0)
  }
}

// How a number is used, in the worst of the ways that other choices could go.
type Use = always_chosen_by | shown_without_choice(Size) | neither

fn use_of(name: Str, parts: [Part]) -> Use {
  claim if result is :shown_without_choice(at) { has_place(parts, at) }
  claim (result != :always_chosen_by) == can_avoid_choice(name, parts)
  claim (result is :shown_without_choice(_)) == can_be_bare(name, parts)

  uses = parts.map(part => use_in_part(name, part))
  if uses.has(:always_chosen_by) { return :always_chosen_by }
  uses.first_where(use => use is :shown_without_choice(_)) else :neither
}

fn use_in_part(name: Str, part: Part) -> Use {
  claim if result is :shown_without_choice(at) { has_place([part], at) }
  claim (result != :always_chosen_by) == can_avoid_choice(name, [part])
  claim (result is :shown_without_choice(_)) == can_be_bare(name, [part])

  match part {
    :text(_) => :neither
    :value(reference) => if reference.name == name {
      :shown_without_choice(reference.at)
    } else {
      :neither
    }
    :choice(choice) if choice.name == name => :always_chosen_by
    :choice(choice) => {
      uses = choice.wordings.map(wording => use_of(name, wording.parts))
      if uses.all(use => use == :always_chosen_by) { return :always_chosen_by }
      uses.first_where(use => use is :shown_without_choice(_)) else :neither
    }
  }
}

// Whatever the values, a reader who's shown the number also gets wording that was chosen by it.
pub proof fn no_reader_sees_it_bare(name: Str, parts: [Part], fillers: Fillers) {
  require has_all_it_needs(parts, fillers)

  claim if not is_chosen_by(name, parts, fillers) {
    can_avoid_choice(name, parts) and if is_shown(name, parts, fillers) { can_be_bare(name, parts) }
  }

  prove every part in parts {
    if part is :choice(choice)
        and index_for(choice, fillers) is some(index)
        and not is_chosen_by(name, choice.wordings[index].parts, fillers) {
      can_avoid_choice(name, choice.wordings[index].parts)
        and if is_shown(name, choice.wordings[index].parts, fillers) {
          can_be_bare(name, choice.wordings[index].parts)
        }
    }
  } by {
    if part is :choice(choice) and index_for(choice, fillers) is some(index) {
      no_reader_sees_it_bare(name, choice.wordings[index].parts, fillers)
    }
  }
}

// If a template's words can change with nothing but a value's gender or plural form, then
// translators are asked for a choice by it.
pub proof fn varying_words_ask_for_a_choice(
  name: Text,
  parts: [Part],
  one: Fillers,
  another: Fillers,
) {
  require has_all_it_needs(parts, one), has_all_it_needs(parts, another)
  require differ_only_in_form(name, one, another)

  claim if filled(parts, one) != filled(parts, another) { tells_forms_apart(name, parts) }

  last = parts.last() else return
  varying_words_ask_for_a_choice(name, parts[..parts.size - 1], one, another)
  if last is :choice(choice) and index_for(choice, one) is some(index) {
    varying_words_ask_for_a_choice(name, choice.wordings[index].parts, one, another)
  }
}

spec fn differ_only_in_form(name: Text, one: Fillers, another: Fillers) -> Bool {
  every key, filler in one {
    another.get(key) is some(other)
      and other.text == filler.text
      and other.number == filler.number
      and (key == name or other.form == filler.form)
  }
}

spec fn is_chosen_by(name: Str, parts: [Part], fillers: Fillers) -> Bool {
  any part in parts {
    part is :choice(choice)
      and index_for(choice, fillers) is some(index)
      and (choice.name == name or is_chosen_by(name, choice.wordings[index].parts, fillers))
  }
}

// Catches a template that has no plural forms at all where it needs them, such as "{n} photos".

import ./language { Language }
import ./parameter { Parameters }
import ./template { Part, Mistake }

// A number needs forms if wording varies with it, in this template or in `original`, which is the
// fallback language's. Nothing else tells "{n} photos" from "Page {n}".
pub fn find_missing_choices(
  parts: [Part],
  original: [Part],
  parameters: Parameters,
  language: Language,
) -> List<Mistake> {
  var mistakes = List<Mistake>()
  if language.plural_forms.size == 1 { return mistakes }

  for name, kind in parameters {
    needs_forms = kind is :number(_) and (varies_with(name, original) or varies_with(name, parts))
    if needs_forms and use_of(name, parts) is :shown_without_choice(at) {
      each_form = language.plural_forms.map(form => "{form} \{…}").join(" ")
      explanation =
        "The words around \"{name}\" depend on the number, so write \{{name}: {each_form}}. "
          + "If they don't here, write \{{name}: {language.plural_forms.join(", ")} \{…}}."
      mistakes.push(Mistake { at, explanation })
    }
  }

  mistakes
}

fn varies_with(name: Str, parts: [Part]) -> Bool {
  parts.any(part => {
    :choice(choice) = part else return false
    with_forms = choice.wordings.count(wording => wording.labels.any(label => label is :form(_)))
    (choice.name == name and with_forms > 1)
      or choice.wordings.any(wording => varies_with(name, wording.parts))
  })
}

// How a number is used, in the worst of the ways that other choices could go.
type Use = always_chosen_by | shown_without_choice(Size) | neither

fn use_of(name: Str, parts: [Part]) -> Use {
  uses = parts.map(part => use_in_part(name, part))
  if uses.has(:always_chosen_by) { return :always_chosen_by }
  uses.first_where(use => use is :shown_without_choice(_)) else :neither
}

fn use_in_part(name: Str, part: Part) -> Use {
  match part {
    :text(_) => :neither
    :value(reference) => if reference.name == name {
      :shown_without_choice(reference.at)
    } else {
      :neither
    }
    :choice(choice) if choice.name == name => :always_chosen_by
    :choice(choice) => {
      uses = choice.wordings.map(wording => use_of(name, wording.parts))
      if uses.all(use => use == :always_chosen_by) { return :always_chosen_by }
      uses.first_where(use => use is :shown_without_choice(_)) else :neither
    }
  }
}

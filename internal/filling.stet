// Fills in a template that has been checked.

import ./argument { Filler, Fillers, can_fill }
import ./checking { is_complete, has_wording }
import ./language { Language }
import ./parameter { Parameters }
import ./template { Part, Choice, Wording }

// The finished text. A value's text is put in as it is, and is never read as a template.
pub spec fn filled(parts: [Part], fillers: Fillers) -> [u8] {
  last = parts.last() else return []
  filled(parts[..parts.size - 1], fillers) + match last {
    :text(text) => text.bytes
    :value(reference) => if fillers.get(reference.name) is some(filler) {
      filler.text.bytes
    } else {
      []
    }
    :choice(choice) => {
      if fillers.get(choice.name) is some(filler) and chosen(choice, filler) is some(index) {
        filled(choice.wordings[index].parts, fillers)
      } else {
        []
      }
    }
  }
}

// Wording for the exact number comes before wording for its form.
pub spec fn chosen(choice: Choice, filler: Filler) -> Int? {
  if filler.number is some(number)
      and choice.wordings.find_where(wording => wording.labels.has(:exact(number))) is some(index) {
    return index
  }

  form = try filler.form
  choice.wordings.find_where(wording => wording.labels.has(:form(form)))
}

pub spec fn index_for(choice: Choice, fillers: Fillers) -> Int? {
  chosen(choice, try fillers.get(choice.name))
}

pub spec fn is_shown(name: Str, parts: [Part], fillers: Fillers) -> Bool {
  any part in parts {
    match part {
      :text(_) => false
      :value(reference) => reference.name == name
      :choice(choice) => index_for(choice, fillers) is some(index)
        and is_shown(name, choice.wordings[index].parts, fillers)
    }
  }
}

pub fn fill(edit out: Text, parts: [Part], fillers: Fillers) {
  proved require has_all_it_needs(parts, fillers)

  claim out.bytes == (old out).bytes + filled(parts, fillers)
  claim never panics except ["deep recursion"]

  for part in parts {
    match part {
      :text(text) => out.add(text)
      :value(reference) => out.add(fillers[reference.name].text)
      :choice(choice) => {
        index = choose(choice, fillers[choice.name]) else never
        fill(edit out, choice.wordings[index].parts, fillers)
      }
    }
  }
}

fn choose(choice: Choice, filler: Filler) -> Int? {
  claim result == chosen(choice, filler)

  if filler.number is some(number)
      and choice.wordings.find_where(wording => wording.has_exact(number)) is some(index) {
    return index
  }

  form = try filler.form
  choice.wordings.find_where(wording => wording.has_form(form))
}

// No value is missing, and no choice is left without wording.
pub spec fn has_all_it_needs(parts: [Part], fillers: Fillers) -> Bool {
  every part in parts {
    match part {
      :text(_) => true
      :value(reference) => fillers.has(reference.name)
      :choice(choice) => fillers.get(choice.name) is some(filler)
        and filler.form is some(form)
        and has_wording(choice, form)
        and every wording in choice.wordings { has_all_it_needs(wording.parts, fillers) }
    }
  }
}

pub proof fn complete_templates_can_be_filled(
  parts: [Part],
  fillers: Fillers,
  parameters: Parameters,
  language: Language,
) {
  require is_complete(parts, parameters, language), can_fill(fillers, parameters, language)

  claim has_all_it_needs(parts, fillers)

  prove every part in parts {
    if part is :choice(choice) {
      every wording in choice.wordings { has_all_it_needs(wording.parts, fillers) }
    }
  } by {
    if part is :choice(choice) {
      prove every wording in choice.wordings { has_all_it_needs(wording.parts, fillers) } by {
        complete_templates_can_be_filled(wording.parts, fillers, parameters, language)
      }
    }
  }
}

// The terms in the claims about a catalog and its loading. None of this is run.

part of phrasebook

spec fn Entry.is_sound(self, fallback: Text, languages: Map<Text, Language>) -> Bool {
  have_whole_groups(@parameters) and @templates.has(fallback) and every tag, parts in @templates {
    languages.get(tag) is some(language)
      and is_complete(parts, @parameters, language)
      and keeps_choices(parts, @templates[fallback], @parameters, language)
      and accounts_for_groups(parts, @parameters, language)
  }
}

spec fn are_valid_languages(definitions: [Definition]) -> Bool {
  every at, definition in definitions {
    definition.is_valid() and every earlier in definitions[..at] { earlier.tag != definition.tag }
  }
}

spec fn are_loaded_from(languages: Map<Text, Language>, definitions: [Definition]) -> Bool {
  (every definition in definitions {
    languages.get(definition.tag) is some(language) and language.follows(definition)
  })
    and every tag, language in languages {
      language.tag == tag and any definition in definitions { definition.tag == tag }
    }
}

spec fn are_valid_messages(
  messages: [Message],
  fallback: Text,
  languages: Map<Text, Language>,
) -> Bool {
  languages.get(fallback) is some(language) and every at, message in messages {
    is_valid_message(message, language)
      and every earlier in messages[..at] { earlier.name != message.name }
  }
}

spec fn is_valid_message(message: Message, fallback: Language) -> Bool {
  load_parameters(message.parameters) returns parameters
    and usable(message.template, none, parameters, fallback) is not none
}

// Each message is under its own name, with its own values and fallback template, and there are no
// others.
spec fn has_messages(
  entries: Map<Text, Entry>,
  messages: [Message],
  fallback: Text,
  languages: Map<Text, Language>,
) -> Bool {
  languages.get(fallback) is some(language)
    and (every message in messages {
      entries.get(message.name) is some(entry)
        and are_listed_in(entry.parameters, message.parameters)
        and entry.templates.get(fallback)
          == usable(message.template, none, entry.parameters, language)
    })
    and every name, _ in entries {
      any message in messages { message.name == name }
    }
}

// A translation fills its own place, if that's empty, and touches nothing else.
spec fn Catalog.comes_from(self, before: Catalog, translation: Translation) -> Bool {
  @fallback == before.fallback
    and identical(@languages, before.languages)
    and (every name, _ in @entries { before.entries.has(name) })
    and (every name, entry in before.entries {
      @entries.has(name)
        and identical(@entries[name].parameters, entry.parameters)
        and every tag: Text {
          @entries[name].templates.get(tag)
            == if translation.is_for(name, tag) and not entry.templates.has(tag) {
              before.parts_of(translation)
            } else {
              entry.templates.get(tag)
            }
        }
    })
    and before.problems.is_prefix_of(@problems)
    and (before.parts_of(translation) is not none or @reports(translation))
}

spec fn Catalog.has_translations(self, translations: [Translation]) -> Bool {
  every name, entry in @entries {
    every tag: Text {
      tag == @fallback or entry.templates.get(tag) == @first_good(translations, name, tag)
    }
  }
}

// Of the translations of one message into one language, this is the first that has no mistakes.
spec fn Catalog.first_good(
  self,
  translations: [Translation],
  message: Text,
  language: Text,
) -> List<Part>? {
  claim (result is not none) == any translation in translations {
    translation.is_for(message, language) and @parts_of(translation) is not none
  }

  last = try translations.last()
  if @first_good(translations[..translations.size - 1], message, language) is some(parts) {
    return parts
  }

  if last.is_for(message, language) { @parts_of(last) } else { none }
}

spec fn Translation.is_for(self, message: Text, language: Text) -> Bool {
  @message == message.bytes and @language == language.bytes
}

// This is none if the translation has a mistake, or its message or its language is unknown.
spec fn Catalog.parts_of(self, translation: Translation) -> List<Part>? {
  opaque

  entry = try @entries.get(try translation.message.utf8())
  language = try @languages.get(try translation.language.utf8())
  usable(translation.template, try entry.templates.get(@fallback), entry.parameters, language)
}

spec fn Catalog.reports_all(self, translations: [Translation]) -> Bool {
  every translation in translations { @parts_of(translation) is not none or @reports(translation) }
}

spec fn Catalog.reports(self, translation: Translation) -> Bool {
  any problem in @problems {
    problem.message == readable(translation.message)
      and problem.language == readable(translation.language)
      and not problem.is_warning
  }
}

// The steps of loading a catalog: its languages, then its messages, and then each translation.

part of phrasebook

fn load_languages(definitions: [Definition]) -> Map<Text, Language> fails BadSource {
  claim succeeds == are_valid_languages(definitions)
  claim if succeeds { are_loaded_from(result, definitions) }

  var languages = Map<Text, Language>()
  for at, definition in definitions {
    invariant are_loaded_from(languages, definitions[..at])

    tag = definition.tag
    if languages.has(tag) { refuse("The language is defined twice.", language: tag) }
    languages[tag] = Language.new(definition) catch e { refuse(e.explanation, language: tag) }
  }

  languages
}

fn load_messages(
  messages: [Message],
  fallback: Text,
  languages: Map<Text, Language>,
  edit problems: List<Problem>,
) -> Map<Text, Entry> fails BadSource {
  claim if succeeds {
    every _, entry in result { entry.is_sound(fallback, languages) }
  }

  claim succeeds == are_valid_messages(messages, fallback, languages)
  claim if succeeds { has_messages(result, messages, fallback, languages) }
  claim if succeeds {
    every _, entry in result {
      every tag, _ in entry.templates { tag == fallback }
    }
  }

  language = languages.get(fallback) else {
    refuse("The fallback language isn't defined.", language: fallback)
  }

  var entries = Map<Text, Entry>()
  for at, message in messages {
    invariant entries.size <= at
    invariant (entries.size == at) == are_valid_messages(messages[..at], fallback, languages)
    invariant if entries.size == at { has_messages(entries, messages[..at], fallback, languages) }

    name = message.name
    if entries.has(name) { refuse("The message is defined twice.", message: name) }

    parameters = load_parameters(message.parameters) catch e {
      refuse(e.explanation, message: name)
    }

    brief = Brief { message: name, parameters, language, original: none }
    if review(message.template, brief, edit problems) is some(parts) {
      entries[name] = Entry { parameters, templates: Map.of_pairs([(fallback, parts)]) }
    }
  }

  if entries.size < messages.size { fail BadSource { problems } }
  entries
}

fn refuse(explanation: Str, message: Str = "", language: Str = "") -> never fails BadSource {
  fail BadSource { problems: [Problem { message, language, explanation }] }
}

fn Catalog.add(edit self, translation: Translation) {
  claim @comes_from(old self, translation)

  (no_language, no_message) = ("There's no such language.", "There's no such message.")
  tag = translation.language.utf8() else return @leave_out(translation, no_language)
  language = @languages.get(tag) else return @leave_out(translation, no_language)
  message = translation.message.utf8() else return @leave_out(translation, no_message)
  edit entry = @entries.get(message) else return @leave_out(translation, no_message)
  if entry.templates.has(tag) {
    return @leave_out(translation, "The message already has a template in this language.")
  }

  original = Original { parts: entry.templates[@fallback], language: @languages[@fallback] }
  brief = Brief { message, parameters: entry.parameters, language, original }
  parts = review(translation.template, brief, edit @problems)

  // A copy has none of the spare room that the parser's lists grew with.
  if parts is some(usable) { entry.templates[tag] = copy usable }
}

fn Catalog.leave_out(edit self, translation: Translation, explanation: Str) {
  @problems.push(Problem {
    message: readable(translation.message),
    language: readable(translation.language),
    explanation,
  })
}

// `utf8_lossy` alone gives the same text. But it doesn't claim to leave good UTF-8 as it is, which
// the proof that every refused translation is reported under its own name needs to know.
fn readable(spelling: [u8]) -> Text { spelling.utf8() else spelling.utf8_lossy() }

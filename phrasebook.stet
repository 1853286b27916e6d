// Checks translators' templates, and fills them in.

part proofs/phrasebook

// A panic while loading would cost the service every template, and not just the one at fault.
must only panic explicitly

import ./internal/accounting { accounts_for_groups, misleads_nobody, accounting_misleads_nobody }
import ./internal/agreement { keeps_choices }
import ./internal/argument { Argument, BadArgument, are_valid, keep_to_caps, present_all }
import ./internal/checking { is_complete }
import ./internal/filling { fill, filled, complete_templates_can_be_filled }
import ./internal/language { Definition, Language }
import ./internal/parameter {
  Parameter, Parameters, load_parameters, are_listed_in, have_whole_groups,
}
import ./internal/review { Problem, review, usable }
import ./internal/template { Part }

pub data Source {
  // The tag of the language that each message's own template is in.
  fallback: Text,
  languages: List<Definition>,
  messages: List<Message>,
  translations: List<Translation>,
}

// Templates are bytes, so that one in the wrong encoding is a problem with only that template.
pub data Message { name: Text, parameters: List<Parameter>, template: List<u8> }

// The name and the tag are bytes too, so that one in the wrong encoding is just unknown.
pub data Translation { message: List<u8>, language: List<u8>, template: List<u8> }

// A language, a message or a fallback template is wrong.
pub data BadSource { problems: List<Problem> }

pub type Catalog {
  fallback: Text,
  languages: Map<Text, Language>,
  entries: Map<Text, Entry>,
  problems: List<Problem>,
}
  // Every message can be sent, and no template is ever kept that lacks a form, drops a choice
  // that the original's words depend on, or misreports a group.
  claim every _, entry in @entries { entry.is_sound(@fallback, @languages) }
  claim every tag, language in @languages { language.tag == tag }

// A message's templates, by their languages' tags.
type Entry { parameters: Parameters, templates: Map<Text, List<Part>> }

spec fn Entry.is_sound(self, fallback: Text, languages: Map<Text, Language>) -> Bool {
  have_whole_groups(@parameters) and @templates.has(fallback) and every tag, parts in @templates {
    languages.get(tag) is some(language)
      and is_complete(parts, @parameters, language)
      and keeps_choices(parts, @templates[fallback], @parameters, language)
      and accounts_for_groups(parts, @parameters, language)
  }
}

// A translation with a mistake doesn't make this fail. It's left out, and is listed in `problems`.
export fn Catalog.load(source: Source) -> Catalog fails BadSource {
  claim terminates
  claim never panics except ["deep recursion"]

  // Whether a source loads never depends on its translations.
  claim succeeds
    == (are_valid_languages(source.languages)
      and are_valid_messages(source.messages, source.fallback, load_languages(source.languages)))

  claim if succeeds {
    result.fallback == source.fallback
      and are_loaded_from(result.languages, source.languages)
      and has_messages(result.entries, source.messages, source.fallback, result.languages)
  }

  // Each good translation is kept under its own message and language, and nothing else is.
  claim if succeeds { result.has_translations(source.translations) }

  // No translation is refused in silence.
  claim if succeeds { result.reports_all(source.translations) }

  languages = load_languages(source.languages)
  var problems = List<Problem>()
  entries = load_messages(source.messages, source.fallback, languages, edit problems)

  var catalog = Catalog { fallback: source.fallback, languages, entries, problems }
  for at, translation in source.translations {
    spec before = catalog
    catalog.add(translation)
    proof one_more_translation(before, catalog, source.translations[..at], translation)
  }

  catalog
}

export fn Catalog.problems(self) -> [Problem] {
  claim result == @problems

  @problems
}

// `language` is the one that the text is in.
pub data Formatted { text: Text, language: Text }
pub type FormatError = unknown_message | bad_argument(BadArgument)

export fn Catalog.format(self, message: Str, language: Str, arguments: [Argument]) -> Formatted
    fails FormatError {
  claim terminates
  claim never panics except ["deep recursion"]

  // Whether a message can be sent never depends on the language, or on its translator.
  claim succeeds
    == (@entries.get(message) is some(entry) and are_valid(arguments, entry.parameters))
  claim if succeeds {
    result.language == if @entries[message].templates.has(language) { language } else { @fallback }
  }

  // All of the text comes from one language's template, rules and number style.
  claim if succeeds {
    result.text.bytes == filled(
      @entries[message].templates[result.language],
      present_all(arguments, @entries[message].parameters, @languages[result.language]),
    )
  }

  // Nobody in a group vanishes, and nobody reads "and 0 others".
  claim if succeeds {
    misleads_nobody(
      @entries[message].templates[result.language],
      @entries[message].parameters,
      present_all(arguments, @entries[message].parameters, @languages[result.language]),
    )
  }

  // Nobody is shown a number that's above its cap, or gets wording that was chosen by one.
  claim if succeeds {
    keep_to_caps(
      present_all(arguments, @entries[message].parameters, @languages[result.language]),
      @entries[message].parameters,
      @languages[result.language],
    )
  }

  entry = @entries.get(message) else fail :unknown_message
  tag: Str = if entry.templates.has(language) { language } else { @fallback }
  fillers = present_all(arguments, entry.parameters, @languages[tag]) catch e {
    fail :bad_argument(e)
  }

  var text = ""
  proof complete_templates_can_be_filled(
    entry.templates[tag],
    fillers,
    entry.parameters,
    @languages[tag],
  )
  proof accounting_misleads_nobody(entry.templates[tag], entry.parameters, @languages[tag], fillers)
  fill(edit text, entry.templates[tag], fillers)
  Formatted { text, language: tag }
}

fn Catalog.add(edit self, translation: Translation) {
  claim @comes_from(old self, translation)

  (no_language, no_message) = ("There's no such language.", "There's no such message.")
  tag = translation.language.utf8() else return @leave_out(translation, no_language)
  language = @languages.get(tag) else return @leave_out(translation, no_language)
  message = translation.message.utf8() else return @leave_out(translation, no_message)
  edit entry = @entries.get(message) else return @leave_out(translation, no_message)
  if entry.templates.has(tag) {
    return @leave_out(translation, "The message already has a template in this language.")
  }

  original = entry.templates[@fallback]
  fallback = @languages[@fallback]
  parts = review(
    translation.template,
    original,
    message,
    entry.parameters,
    language,
    fallback,
    edit @problems,
  )

  // A copy has none of the spare room that the parser's lists grew with.
  if parts is some(usable) { entry.templates[tag] = copy usable }
}

// A translation fills its own place, if that's empty, and touches nothing else.
spec fn Catalog.comes_from(self, before: Catalog, translation: Translation) -> Bool {
  @fallback == before.fallback
    and identical(@languages, before.languages)
    and (every name, _ in @entries { before.entries.has(name) })
    and (every name, entry in before.entries {
      @entries.has(name)
        and identical(@entries[name].parameters, entry.parameters)
        and every tag: Text {
          @entries[name].templates.get(tag)
            == if translation.is_for(name, tag) and not entry.templates.has(tag) {
              before.parts_of(translation)
            } else {
              entry.templates.get(tag)
            }
        }
    })
    and before.problems.is_prefix_of(@problems)
    and (before.parts_of(translation) is not none or @reports(translation))
}

fn Catalog.leave_out(edit self, translation: Translation, explanation: Str) {
  @problems.push(Problem {
    message: readable(translation.message),
    language: readable(translation.language),
    explanation,
  })
}

fn readable(spelling: [u8]) -> Text { spelling.utf8() else spelling.utf8_lossy() }

fn load_languages(definitions: [Definition]) -> Map<Text, Language> fails BadSource {
  claim succeeds == are_valid_languages(definitions)
  claim if succeeds { are_loaded_from(result, definitions) }

  var languages = Map<Text, Language>()
  for at, definition in definitions {
    invariant are_loaded_from(languages, definitions[..at])

    tag = definition.tag
    if languages.has(tag) { refuse("The language is defined twice.", language: tag) }
    languages[tag] = Language.new(definition) catch e { refuse(e.explanation, language: tag) }
  }

  languages
}

fn load_messages(
  messages: [Message],
  fallback: Text,
  languages: Map<Text, Language>,
  edit problems: List<Problem>,
) -> Map<Text, Entry> fails BadSource {
  claim if succeeds {
    every _, entry in result { entry.is_sound(fallback, languages) }
  }

  claim succeeds == are_valid_messages(messages, fallback, languages)
  claim if succeeds { has_messages(result, messages, fallback, languages) }
  claim if succeeds {
    every _, entry in result {
      every tag, _ in entry.templates { tag == fallback }
    }
  }

  language = languages.get(fallback) else {
    refuse("The fallback language isn't defined.", language: fallback)
  }

  var entries = Map<Text, Entry>()
  for at, message in messages {
    invariant entries.size <= at
    invariant (entries.size == at) == are_valid_messages(messages[..at], fallback, languages)
    invariant if entries.size == at { has_messages(entries, messages[..at], fallback, languages) }

    name = message.name
    if entries.has(name) { refuse("The message is defined twice.", message: name) }

    parameters = load_parameters(message.parameters) catch e {
      refuse(e.explanation, message: name)
    }

    if review(message.template, [], name, parameters, language, language, edit problems)
        is some(parts) {
      entries[name] = Entry { parameters, templates: Map.of_pairs([(fallback, parts)]) }
    }
  }

  if entries.size < messages.size { fail BadSource { problems } }
  entries
}

fn refuse(explanation: Str, message: Str = "", language: Str = "") -> never fails BadSource {
  fail BadSource { problems: [Problem { message, language, explanation }] }
}

// A reader gets their own language just when someone wrote a good translation of that message into
// it.
pub proof fn readers_get_what_was_written(
  source: Source,
  message: Text,
  language: Text,
  arguments: [Argument],
) {
  claim if Catalog.load(source) returns catalog
      and catalog.format(message, language, arguments) returns sent {
    sent.language
      == if (any translation in source.translations {
        translation.is_for(message, language) and catalog.parts_of(translation) is not none
      }) {
        language
      } else {
        source.fallback
      }
  }
}

// The rest of this file defines the terms in the claims about loading.

spec fn are_valid_languages(definitions: [Definition]) -> Bool {
  every at, definition in definitions {
    definition.is_valid() and every earlier in definitions[..at] { earlier.tag != definition.tag }
  }
}

spec fn are_loaded_from(languages: Map<Text, Language>, definitions: [Definition]) -> Bool {
  (every definition in definitions {
    languages.get(definition.tag) is some(language) and language.follows(definition)
  })
    and every tag, language in languages {
      language.tag == tag and any definition in definitions { definition.tag == tag }
    }
}

spec fn are_valid_messages(
  messages: [Message],
  fallback: Text,
  languages: Map<Text, Language>,
) -> Bool {
  languages.get(fallback) is some(language) and every at, message in messages {
    is_valid_message(message, language)
      and every earlier in messages[..at] { earlier.name != message.name }
  }
}

spec fn is_valid_message(message: Message, fallback: Language) -> Bool {
  load_parameters(message.parameters) returns parameters
    and usable(message.template, [], parameters, fallback) is not none
}

// Each message is under its own name, with its own values and fallback template, and there are no
// others.
spec fn has_messages(
  entries: Map<Text, Entry>,
  messages: [Message],
  fallback: Text,
  languages: Map<Text, Language>,
) -> Bool {
  languages.get(fallback) is some(language)
    and (every message in messages {
      entries.get(message.name) is some(entry)
        and are_listed_in(entry.parameters, message.parameters)
        and entry.templates.get(fallback)
          == usable(message.template, [], entry.parameters, language)
    })
    and every name, _ in entries {
      any message in messages { message.name == name }
    }
}

spec fn Catalog.has_translations(self, translations: [Translation]) -> Bool {
  every name, entry in @entries {
    every tag: Text {
      tag == @fallback or entry.templates.get(tag) == @first_good(translations, name, tag)
    }
  }
}

// Of the translations of one message into one language, this is the first that has no mistakes.
spec fn Catalog.first_good(
  self,
  translations: [Translation],
  message: Text,
  language: Text,
) -> List<Part>? {
  claim (result is not none) == any translation in translations {
    translation.is_for(message, language) and @parts_of(translation) is not none
  }

  last = try translations.last()
  if @first_good(translations[..translations.size - 1], message, language) is some(parts) {
    return parts
  }

  if last.is_for(message, language) { @parts_of(last) } else { none }
}

spec fn Translation.is_for(self, message: Text, language: Text) -> Bool {
  @message == message.bytes and @language == language.bytes
}

// This is none if the translation has a mistake, or its message or its language is unknown.
spec fn Catalog.parts_of(self, translation: Translation) -> List<Part>? {
  opaque

  entry = try @entries.get(try translation.message.utf8())
  language = try @languages.get(try translation.language.utf8())
  usable(translation.template, try entry.templates.get(@fallback), entry.parameters, language)
}

spec fn Catalog.reports_all(self, translations: [Translation]) -> Bool {
  every translation in translations { @parts_of(translation) is not none or @reports(translation) }
}

spec fn Catalog.reports(self, translation: Translation) -> Bool {
  any problem in @problems {
    problem.message == readable(translation.message)
      and problem.language == readable(translation.language)
      and not problem.is_warning
  }
}

// Checks translators' templates, and fills them in. This file has the exports and their claims.
// loading.stet has the steps of a load, and terms.stet defines the terms in the claims.

part loading, terms, proofs/phrasebook

// A panic while loading would cost the service every template, and not just the one at fault.
must only panic explicitly

import ./internal/accounting { accounts_for_groups, misleads_nobody, accounting_misleads_nobody }
import ./internal/agreement { keeps_choices }
import ./internal/argument { Argument, BadArgument, are_valid, keep_to_caps, present_all }
import ./internal/checking { is_complete }
import ./internal/filling { fill, filled, complete_templates_can_be_filled }
import ./internal/language { Definition, Language }
import ./internal/parameter {
  Parameter, Parameters, load_parameters, are_listed_in, have_whole_groups,
}
import ./internal/review { Problem, Brief, Original, review, usable }
import ./internal/template { Part }

pub data Source {
  // The tag of the language that each message's own template is in.
  fallback: Text,
  languages: List<Definition>,
  messages: List<Message>,
  translations: List<Translation>,
}

// Templates are bytes, so that one in the wrong encoding is a problem with only that template.
pub data Message { name: Text, parameters: List<Parameter>, template: List<u8> }

// The name and the tag are bytes too, so that one in the wrong encoding is just unknown.
pub data Translation { message: List<u8>, language: List<u8>, template: List<u8> }

// A language, a message or a fallback template is wrong.
pub data BadSource { problems: List<Problem> }

pub type Catalog {
  fallback: Text,
  languages: Map<Text, Language>,
  entries: Map<Text, Entry>,
  problems: List<Problem>,
}
  // Every message can be sent, and no template is ever kept that lacks a form, drops a choice
  // that the original's words depend on, or misreports a group.
  claim every _, entry in @entries { entry.is_sound(@fallback, @languages) }
  claim every tag, language in @languages { language.tag == tag }

// A message's templates, by their languages' tags.
type Entry { parameters: Parameters, templates: Map<Text, List<Part>> }

// A translation with a mistake doesn't make this fail. It's left out, and is listed in `problems`.
export fn Catalog.load(source: Source) -> Catalog fails BadSource {
  claim terminates
  claim never panics except ["deep recursion"]

  // Whether a source loads never depends on its translations.
  claim succeeds
    == (are_valid_languages(source.languages)
      and are_valid_messages(source.messages, source.fallback, load_languages(source.languages)))

  claim if succeeds {
    result.fallback == source.fallback
      and are_loaded_from(result.languages, source.languages)
      and has_messages(result.entries, source.messages, source.fallback, result.languages)
  }

  // Each good translation is kept under its own message and language, and nothing else is.
  claim if succeeds { result.has_translations(source.translations) }

  // No translation is refused in silence.
  claim if succeeds { result.reports_all(source.translations) }

  languages = load_languages(source.languages)
  var problems = List<Problem>()
  entries = load_messages(source.messages, source.fallback, languages, edit problems)

  var catalog = Catalog { fallback: source.fallback, languages, entries, problems }
  for at, translation in source.translations {
    spec before = catalog
    catalog.add(translation)
    proof one_more_translation(before, catalog, source.translations[..at], translation)
  }

  catalog
}

export fn Catalog.problems(self) -> [Problem] {
  claim result == @problems

  @problems
}

// `language` is the one that the text is in.
pub data Formatted { text: Text, language: Text }
pub type FormatError = unknown_message | bad_argument(BadArgument)

export fn Catalog.format(self, message: Str, language: Str, arguments: [Argument]) -> Formatted
    fails FormatError {
  claim terminates
  claim never panics except ["deep recursion"]

  // Whether a message can be sent never depends on the language, or on its translator.
  claim succeeds
    == (@entries.get(message) is some(entry) and are_valid(arguments, entry.parameters))
  claim if succeeds {
    result.language == if @entries[message].templates.has(language) { language } else { @fallback }
  }

  // All of the text comes from one language's template, rules and number style.
  claim if succeeds {
    result.text.bytes == filled(
      @entries[message].templates[result.language],
      present_all(arguments, @entries[message].parameters, @languages[result.language]),
    )
  }

  // Nobody in a group vanishes, and nobody reads "and 0 others".
  claim if succeeds {
    misleads_nobody(
      @entries[message].templates[result.language],
      @entries[message].parameters,
      present_all(arguments, @entries[message].parameters, @languages[result.language]),
    )
  }

  // Nobody is shown a number that's above its cap, or gets wording that was chosen by one.
  claim if succeeds {
    keep_to_caps(
      present_all(arguments, @entries[message].parameters, @languages[result.language]),
      @entries[message].parameters,
      @languages[result.language],
    )
  }

  entry = @entries.get(message) else fail :unknown_message
  tag: Str = if entry.templates.has(language) { language } else { @fallback }
  fillers = present_all(arguments, entry.parameters, @languages[tag]) catch e {
    fail :bad_argument(e)
  }

  var text = ""
  proof complete_templates_can_be_filled(
    entry.templates[tag],
    fillers,
    entry.parameters,
    @languages[tag],
  )
  proof accounting_misleads_nobody(entry.templates[tag], entry.parameters, @languages[tag], fillers)
  fill(edit text, entry.templates[tag], fillers)
  Formatted { text, language: tag }
}

// A reader gets their own language just when someone wrote a good translation of that message into
// it.
pub proof fn readers_get_what_was_written(
  source: Source,
  message: Text,
  language: Text,
  arguments: [Argument],
) {
  claim if Catalog.load(source) returns catalog
      and catalog.format(message, language, arguments) returns sent {
    sent.language
      == if (any translation in source.translations {
        translation.is_for(message, language) and catalog.parts_of(translation) is not none
      }) {
        language
      } else {
        source.fallback
      }
  }
}

// Helpers for the tests that load a whole catalog.

import /phrasebook { Catalog, Source, Message, Translation }
import /internal/argument { Argument, Group, Person, Value }
import /internal/fixtures { english }
import /internal/language { Definition }
import /internal/number { Decimals }
import /internal/parameter { Parameter }
import /internal/precision { Precision }
import /internal/review { Problem }

pub fn translation_of(message: [u8], language: [u8], template: [u8]) -> Translation {
  Translation { message: copy message, language: copy language, template: copy template }
}

// The only message in a catalog. It's called "m".
pub data Sample { original: Text, parameters: List<Parameter>, fallback: Definition = english }

pub fn Sample.source(self) -> Source {
  Source {
    fallback: @fallback.tag,
    languages: [@fallback],
    messages: [Message { name: "m", parameters: @parameters, template: copy @original.bytes }],
    translations: [],
  }
}

pub fn Sample.load(self) -> Catalog { Catalog.load(@source()) }

pub fn Sample.translated(self, language: Definition, template: Str) -> Catalog {
  translations = [translation_of("m", language.tag, template)]
  Catalog.load(Source { ..@source(), languages: [@fallback, language], translations })
}

// `min` and `max` are how many decimals it's shown with.
pub fn number_called(name: Str, cap: Int = 0, min: u8 = 0, max: u8 = 0) -> Parameter {
  Parameter { name, kind: :number(Precision { decimals: Decimals { min, max }, cap }) }
}

// A message whose only value is the number "n".
pub fn with_n(original: Str, cap: Int = 0, min: u8 = 0, max: u8 = 0) -> Sample {
  Sample { original, parameters: [number_called("n", cap, min, max)] }
}

pub fn n_is(digits: Str) -> List<Argument> { [Argument { name: "n", value: :number(digits) }] }

// A message whose only value is the group "likers".
pub fn with_likers(original: Str, max_names: Int = 2) -> Sample {
  Sample { original, parameters: [Parameter { name: "likers", kind: :group(max_names) }] }
}

// Each word of `people` is a name, which may have a slash and a gender after it.
pub fn group_of(people: Str, size: Int? = none) -> Value {
  given = people.words().map(word => {
    (name, gender) = word.cut('/')
    Person { name, gender: gender else "" }
  })

  :group(Group { people: given, size })
}

pub fn likers_are(people: Str, size: Int? = none) -> List<Argument> {
  [Argument { name: "likers", value: group_of(people, size) }]
}

// Returns what a reader of `tag` gets, after the tag of the language that it's in.
pub fn sent(catalog: Catalog, tag: Str, arguments: [Argument]) -> Text {
  formatted = catalog.format("m", tag, arguments)
  "{formatted.language}: {formatted.text}"
}

// Gives each problem's kind, its column and its words.
pub fn explanations(catalog: Catalog) -> List<Text> {
  catalog.problems().map(problem => {
    "{if problem.is_warning { "warning" } else { "mistake" }} at {problem.column}: "
      + problem.explanation
  })
}

// Gives each problem's message, its language and its words.
pub fn with_owners(problems: [Problem]) -> List<Text> {
  problems.map(problem => "{problem.message}/{problem.language}: {problem.explanation}")
}

// This is empty if the source loads.
pub fn refusal(source: Source) -> List<Text> {
  _ = Catalog.load(source) catch e { return with_owners(e.problems) }
  []
}

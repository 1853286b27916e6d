import ./fixtures { english, parameters }
import ./language { Definition }
import ./template { parse }

fn warnings(definition: Definition, source: Str, original: Str = "") -> List<Text> {
  language = Language.new(definition)
  found = find_warnings(parse(source), parse(original), parameters, language, language)
  found.map(warning => "{warning.at}: {warning.explanation}")
}

test "a translation that never shows one of the original's values is warned of" {
  expect warnings(english, `{who} {n: one, other {# photos}}`, original: `{who}: {n}`)
    == [`0: The original shows "n", but this never does. To show it, write {n}.`]
}

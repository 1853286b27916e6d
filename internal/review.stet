// Takes one template from its bytes to either usable parts or a list of problems.

import ./accounting { find_group_mistakes, accounts_for_groups }
import ./agreement { find_missing_choices, has_needed_choices }
import ./checking { find_mistakes, is_correct }
import ./language { Language }
import ./parameter { Parameters }
import ./template { Part, Mistake, parse, places_are_characters }
import ./warnings { find_warnings }

// `message` or `language` is empty if the problem isn't about one. `line` and `column` count from
// 1, in characters, and are 0 if the problem isn't at a place in a template.
pub data Problem {
  message: Text,
  language: Text,
  line: Int = 0,
  column: Int = 0,
  explanation: Text,
  // A warning doesn't keep its template from being used.
  is_warning: Bool = false,
}

// What a template is written for. Only a translation has an `original`.
pub data Brief {
  message: Str,
  parameters: read Parameters,
  language: read Language,
  original: Original?,
}

// A message's template in the fallback language.
pub data Original { parts: [Part], language: read Language }

// Returns the template's parts if it can be used, and adds what it finds to `problems`.
pub fn review(source: [u8], brief: Brief, edit problems: List<Problem>) -> List<Part>? {
  claim result == usable(source, brief.original?.parts, brief.parameters, brief.language)
  claim if result is none { problems.size > (old problems).size }

  // Earlier problems stay, and the new ones say whose they are and whether the template is used.
  claim (old problems).is_prefix_of(problems)
  claim every problem in problems[(old problems).size..] {
    problem.message == brief.message
      and problem.language == brief.language.tag
      and problem.is_warning == (result is not none)
  }

  (parameters, language) = (brief.parameters, brief.language)
  origin = Problem { message: brief.message, language: language.tag, explanation: "" }
  text = source.utf8() else {
    problems.push(Problem { ..origin, explanation: "This isn't UTF-8. Save it in that encoding." })
    return none
  }

  parts = parse(text) catch mistake {
    problems.append(locate([mistake], text, origin))
    return none
  }

  // An empty original asks nothing of a template.
  original = brief.original else Original { parts: [], language }
  mistakes = find_mistakes(parts, parameters, language)
    + find_missing_choices(parts, original.parts, parameters, language)
    + find_group_mistakes(parts, parameters, language)
  if not mistakes.is_empty() {
    proof places_are_characters(mistakes, parts, text)
    problems.append(locate(mistakes, text, origin))
    return none
  }

  warnings = find_warnings(parts, original.parts, parameters, language, original.language)
  problems.append(locate(warnings, text, Problem { ..origin, is_warning: true }))
  parts
}

// A template's parts, if it has no mistakes.
pub spec fn usable(
  source: [u8],
  original: [Part]?,
  parameters: Parameters,
  language: Language,
) -> List<Part>? {
  text = try source.utf8()
  if parse(text) returns parts
      and is_correct(parts, parameters, language)
      and has_needed_choices(parts, original else [], parameters, language)
      and accounts_for_groups(parts, parameters, language) {
    parts
  } else {
    none
  }
}

// Puts mistakes in reading order, and finds their lines and columns in one pass over the text.
fn locate(take mistakes: List<Mistake>, text: Str, origin: Problem) -> List<Problem> {
  proved require every mistake in mistakes { text.bytes.is_boundary(mistake.at) }

  claim result.size == (old mistakes).size
  claim every problem in result {
    problem.message == origin.message
      and problem.language == origin.language
      and problem.is_warning == origin.is_warning
  }

  var problems = List<Problem>(), line = 1, column = 1, done: Size = 0
  mistakes.sort_by(mistake => mistake.at)
  prove every mistake in mistakes { text.bytes.is_boundary(mistake.at) }
  for index, mistake in mistakes {
    invariant done == if index == 0 { 0 } else { mistakes[index - 1].at }
    invariant line <= done + 1 and column <= done + 1

    passed = text.slice(done, mistake.at) else never
    for c in passed.chars {
      invariant line + _rest.size <= mistake.at + 1 and column + _rest.size <= mistake.at + 1

      column += 1
      if c == '\n' {
        line += 1
        column = 1
      }
    }

    done = mistake.at
    problems.push(Problem { ..origin, line, column, explanation: mistake.explanation })
  }

  problems
}

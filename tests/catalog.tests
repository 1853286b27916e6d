// Compares whole catalogs with a plain model: several messages and languages, either language as
// the fallback, and good and bad translations in any order. The model calls none of the library.

import /phrasebook { Catalog, Source, Message, Translation }
import /internal/fixtures { english, zorvan, mimi, sample_arguments }
import /internal/number { Decimals }
import /internal/parameter { Parameter }
import /internal/precision { Precision }
import ./helpers { translation_of }

// The catalog has no language "xx", and no message "gone".
type Tag = en | zv | mm | xx

// `has_forms` is whether the wording of its fallback template varies with the number. It always
// varies with the person.
table Name | places: u8 | has_forms: Bool {
  photos   | 0          | true
  miles    | 1          | true
  page     | 0          | false
  gone     | 0          | false
}

type Draft =
  | complete
  | same_for_all_forms
  | bare_number
  | bare_for_neutral
  | one_gender
  | lacks_other
  | lacks_neutral
  | unclosed
  | not_utf8

type Submission { name: Name, tag: Tag, draft: Draft }

fn plurals(tag: Tag) -> List<Text> {
  match tag {
    :en => ["one", "other"]
    :zv => ["part", "lone", "few", "other"]
    :mm | :xx => ["other"]
  }
}

fn genders(tag: Tag) -> List<Text> {
  match tag {
    :en => ["female", "male", "neutral"]
    :zv => ["female", "male", "elder", "neutral"]
    :mm | :xx => ["neutral"]
  }
}

fn choice(value: Str, forms: [Text]) -> Text {
  "\{{value}: {forms.map(form => "{form} \{{form}}").join(" ")}}"
}

// Each template starts with its own mark, which shows if it's sent in another's place.
fn written(mark: Str, tag: Tag, draft: Draft) -> List<u8> {
  (by_number, by_gender) = (choice("n", plurals(tag)), choice("who", genders(tag)))
  rest: Text = match draft {
    :complete | :not_utf8 => "{by_number} {by_gender}"
    :same_for_all_forms => "\{n: {plurals(tag).join(", ")} \{same}} {by_gender}"
    :bare_number => "same {by_gender}"
    :bare_for_neutral =>
      by_gender.replace("\{female}", "\{{by_number}}").replace("\{neutral}", "\{same neutral}")
    :one_gender => "{by_number} neutral"
    :lacks_other => "{by_number.replace(`other {other}`, "")} {by_gender}"
    :lacks_neutral => "{by_number} {by_gender.replace(`neutral {neutral}`, "")}"
    :unclosed => "{by_number} \{who"
  }

  var bytes = concat(["{mark} \{who} \{n} {rest}"])
  if draft == :not_utf8 { bytes.push(0xe9) }
  bytes
}

fn is_good(submission: Submission) -> Bool {
  if submission.tag == :xx or submission.name == :gone { return false }

  match submission.draft {
    :complete | :same_for_all_forms => true
    :bare_number => submission.tag == :mm or not submission.name.has_forms
    :bare_for_neutral | :one_gender => submission.tag == :mm
    :lacks_other | :lacks_neutral | :unclosed | :not_utf8 => false
  }
}

fn original_draft(name: Name) -> Draft {
  if name.has_forms { :complete } else { :bare_number }
}

// Each of these is a number, its text and form with no decimals, and its text and form with one.
fn samples(tag: Tag) -> List<Text> {
  match tag {
    :en => ["0.96 1 one 1.0 other", "-123420.54 -123,421 other -123,420.5 other"]
    :zv => ["0.96 1 lone 1,0 few", "-123420.54 −1'23'421 lone −1'23'420,5 part"]
    :mm | :xx => ["0.96 1 other 1·0 other", "-123420.54 ~123421 other ~123420·5 other"]
  }
}

fn expected(mark: Str, submission: Submission, sample: Size, gender: Text) -> Text {
  words = samples(submission.tag)[sample].words().list()
  at = 1 + 2 * Int(submission.name.places)
  plural: Str = if submission.draft is :complete | :one_gender { words[at + 1] } else { "same" }
  form: Str = if genders(submission.tag).has(gender) { gender } else { "neutral" }
  "{mark} \{n} {words[at]} {plural} {form}"
}

fn message(name: Name, fallback: Tag) -> Message {
  Message {
    name: name.name,
    parameters: [
      Parameter { name: "who", kind: :person },
      Parameter {
        name: "n",
        kind: :number(Precision { decimals: Decimals { min: name.places, max: name.places } }),
      },
    ],
    template: written(name.name, fallback, original_draft(name)),
  }
}

fn compare(fallback: Tag, submissions: [Submission]) {
  var translations = List<Translation>(), refused = List<Text>()
  var kept = Map<(Name, Tag), Size>()
  for at, submission in submissions {
    (name, tag) = (submission.name, submission.tag)
    template = written("#{at}", tag, submission.draft)
    translations.push(translation_of(name.name, tag.name, template))
    if is_good(submission) and tag != fallback and not kept.has((name, tag)) {
      kept[(name, tag)] = at
    } else {
      refused.push("{name.name}/{tag.name}")
    }
  }

  names = Name.all.filter(name => name != :gone)
  catalog = Catalog.load(Source {
    fallback: fallback.name,
    languages: [mimi, english, zorvan],
    messages: names.map(name => message(name, fallback)),
    translations,
  })

  // Each draft has at most one mistake.
  expect catalog.problems().map(problem => "{problem.message}/{problem.language}") == refused
  expect catalog.problems().all(problem => not problem.is_warning)
  expect catalog.format("gone", fallback.name, sample_arguments()) fails :unknown_message

  for name in names {
    for tag in Tag.all {
      original = Submission { name, tag: fallback, draft: original_draft(name) }
      (mark, used) = if kept.get((name, tag)) is some(at) {
        ("#{at}", submissions[at])
      } else {
        ("{name.name}", original)
      }

      for sample, gender in ["elder", "female"] {
        n = samples(tag)[sample].cut(' ').0
        sent = catalog.format(name.name, tag.name, sample_arguments(who: `{n}`, gender, n: n))
        expect sent.language == used.tag.name
        expect sent.text == expected(mark, used, sample, gender)
      }
    }
  }
}

test "each reader gets the first good translation, or the fallback" (
  submissions: List<Submission>,
) {
  compare(each(Tag.en, :zv), submissions)
}

test "every two drafts for one place are dealt with in order" {
  (name, tag) = (each(Name.all), each(Tag.all))
  compare(:en, [
    Submission { name, tag, draft: each(Draft.all) },
    Submission { name, tag, draft: each(Draft.all) },
  ])
}

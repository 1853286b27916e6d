// Judges the checks on loading by what readers are sent, however a template is written.

import /phrasebook { Catalog, Source, Message, Parameter, Translation }
import /internal/fixtures { english, zorvan, mimi, sample_arguments }
import /internal/language { Definition }
import /internal/number { Decimals }

fn load(
  fallback: Definition,
  decimals: Decimals,
  template: Str,
  in_zorvan: [Text] = [],
) -> Catalog {
  parameters = [
    Parameter { name: "who", kind: :person },
    Parameter { name: "n", kind: :number(decimals) },
  ]

  Catalog.load(Source {
    fallback: fallback.tag,
    languages: [fallback, zorvan],
    messages: [Message { name: "m", parameters, template: copy template.bytes }],
    translations: in_zorvan.map(text => {
      Translation { message: "m", language: "zv", template: copy text.bytes }
    }),
  })
}

fn text_for(catalog: Catalog, n: Str, gender: Str = "") -> Text {
  catalog.format("m", "", sample_arguments(gender: gender, n: n)).text
}

// Labels that are given the same words share a wording.
type Words = a | b | c
type Layout { zero: Words?, exactly_one: Words?, seven: Words?, one: Words, other: Words }

fn Layout.written(self, has_one: Bool, point: Str) -> Text {
  labels: List<(Text, Words?)> = [
    ("=0{point}", @zero),
    ("=1{point}", @exactly_one),
    ("=7{point}", @seven),
    ("one", if has_one { @one } else { none }),
    ("other", @other),
  ]

  wordings = Words.all.filter_map(words => {
    sharing = labels.filter(label => label.1 == words).map(label => label.0)
    if sharing.is_empty() { none } else { "{sharing.join(", ")} \{{words.name}}" }
  })

  "\{n: {wordings.join(" ")}}"
}

test "if the original's words for 1 aren't those for 5, a bare number isn't sent" (layout: Layout) {
  (fallback, has_one) = each((english, true), (mimi, false))
  (places, point) = each((u8(0), ""), (u8(1), ".0"))
  choice = layout.written(has_one, point)
  original =
    each(choice, "\{who: neutral{if has_one { ", female, male" } else { "" }} \{{choice}}}")

  catalog = load(fallback, Decimals { min: places, max: places }, original, [`{n} pikov`])
  is_sent = catalog.format("m", "zv", sample_arguments()).language == "zv"
  if text_for(catalog, "1") != text_for(catalog, "5") {
    expect not is_sent
  } else if not has_one or layout.one == layout.other {
    // Special words for 0 or 7 ask nothing of translators.
    expect is_sent
  }
}

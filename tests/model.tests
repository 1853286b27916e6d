// Compares the whole library with a plain model, on generated templates and values. The model knows
// only Zorvan, uses integer arithmetic, and calls none of the library.

import /internal/fixtures { zorvan, parameters, sample_arguments }
import /internal/parameter { Parameter }
import /internal/precision { Precision }
import ./helpers { Sample }

type Plural = part | lone | few | other
type Gender = female | male | elder | neutral

// A choice has wording for each form but `lacks`. That's the form's name, and then `inner`.
type Piece = literal(Text) | name | by_distance(DistanceChoice) | by_gender(GenderChoice)

type DistanceChoice { lacks: Plural?, has_zero: Bool, inner: List<Piece> }
type GenderChoice { lacks: Gender?, inner: List<Piece> }
type Case { name: Text, gender: Gender?, meters: Int, cap: Int }

fn written(pieces: [Piece]) -> Text {
  each_piece = pieces.map(piece => match piece {
    :literal(text) => text.replace(`\`, `\\`).replace(`{`, `\{`).replace(`}`, `\}`)
    :name => `{who}`
    :by_distance(choice) => {
      forms = Plural.all.filter(form => form != choice.lacks).map(form => form.name + "")
      labels = if choice.has_zero { forms + ["=0.0"] } else { forms }
      inner = written(choice.inner)
      "\{km: {labels.map(label => "{label} \{\{km} {label}{inner}}").join(" ")}}"
    }
    :by_gender(choice) => {
      forms = Gender.all.filter(form => form != choice.lacks)
      inner = written(choice.inner)
      "\{who: {forms.map(form => "{form.name} \{{form.name}{inner}}").join(" ")}}"
    }
  })

  each_piece.join("")
}

fn lacks_a_form(pieces: [Piece]) -> Bool {
  pieces.any(piece => match piece {
    :literal(_) | :name => false
    :by_distance(choice) => choice.lacks is not none or lacks_a_form(choice.inner)
    :by_gender(choice) => choice.lacks is not none or lacks_a_form(choice.inner)
  })
}

fn completed(pieces: [Piece]) -> List<Piece> {
  pieces.map(piece => match piece {
    :literal(_) | :name => piece
    :by_distance(choice) =>
      Piece.by_distance(DistanceChoice { ..choice, lacks: none, inner: completed(choice.inner) })
    :by_gender(choice) =>
      Piece.by_gender(GenderChoice { lacks: none, inner: completed(choice.inner) })
  })
}

// Returns the distance as it's shown, and its form. Kilometers have one or two decimals.
fn shown(case: Case) -> (Text, Text) {
  (hundredths, cap) = ((case.meters.abs() + 5) / 10, case.cap)
  if cap != 0 and case.meters > 0 and hundredths > cap * 100 {
    is_lone = cap % 10 == 1 and cap % 100 != 11
    form = if is_lone { "lone" } else if cap % 10 is 1..=4 { "few" } else { "other" }
    return ("{grouped(cap)}+", form)
  }

  (whole, fraction) = (hundredths / 100, hundredths % 100)
  decimals = if fraction % 10 == 0 { "{fraction / 10}" } else { fraction.zero_pad(2) }
  sign = if case.meters < 0 and hundredths > 0 { "−" } else { "" }
  form = if fraction != 0 { "part" } else if whole % 10 is 1..=4 { "few" } else { "other" }
  ("{sign}{grouped(whole)},{decimals}", form)
}

fn expected(pieces: [Piece], case: Case) -> Text {
  (distance, form) = shown(case)
  each_piece = pieces.map(piece => match piece {
    :literal(text) => text
    :name => case.name
    :by_distance(choice) => {
      label = if choice.has_zero and distance == "0,0" { "=0.0" } else { form }
      "{distance} {label}{expected(choice.inner, case)}"
    }
    :by_gender(choice) => "{case.gender?.name else "neutral"}{expected(choice.inner, case)}"
  })

  each_piece.join("")
}

fn grouped(whole: Int) -> Text {
  if whole < 10_000 { return "{whole}" }

  var text = (whole % 1000).zero_pad(3), left = whole / 1000
  while left >= 100 {
    text = "{(left % 100).zero_pad(2)}'{text}"
    left /= 100
  }

  "{left}'{text}"
}

type Offset = Int where -15 <= it <= 15

test "a translation is sent as the model says, or falls back if it lacks a form" (
  draft: List<Piece>,
  name: Text,
  gender: Gender?,
  tenths_of_km: i32,
  offset: Offset,
) {
  pieces = if each(false, true) { completed(draft) } else { draft }

  // Rounding is hardest near a round number.
  meters = Int(tenths_of_km) * each(100, 1000) + offset
  km =
    "{if meters < 0 { "-" } else { "" }}{meters.abs() / 1000}.{(meters.abs() % 1000).zero_pad(3)}"

  // So is capping, near the cap.
  nearest = (meters.abs() + 500) / 1000
  cap = each(0, max(2, nearest), max(2, nearest / 3))
  values = parameters.map((value, kind) => Parameter {
    name: value,
    kind: if value == "km" and kind is :number(precision) {
      :number(Precision { ..precision, cap })
    } else {
      kind
    },
  })

  template = ">{written(pieces)}"
  catalog = Sample { original: "fallback", parameters: values }.translated(zorvan, template)
  sent = catalog.format("m", "zv", sample_arguments(name, gender?.name else "unknown", km: km))

  expect catalog.problems().is_empty() != lacks_a_form(pieces)
  if lacks_a_form(pieces) {
    expect sent.language == "en" and sent.text == "fallback"
  } else {
    expect sent.language == "zv"
    expect sent.text == ">{expected(pieces, Case { name, gender, meters, cap })}"
  }
}

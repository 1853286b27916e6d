// Finds numbers that have a plural form, for a problem to show a translator.

import ./language { Language }
import ./number { Number }
import ./precision { Precision, Displayed }

// Returns a few wanted numbers that take this form when they're displayed with this precision, and
// then the capped one if it does too. A form for rare numbers may have none.
pub fn examples_of(
  form: Str,
  precision: Precision,
  language: Language,
  is_wanted: pure fn(Displayed) -> Bool,
) -> List<Displayed> {
  decimals = precision.decimals
  var examples = List<Displayed>()
  for candidate in candidates {
    number = candidate.number
    if examples.size == max_examples or number.fraction.size > decimals.max { break }
    if precision.is_above_cap(number) { continue }

    // Rounding adds the zeros. It also makes a copy, which would slow down loading if all had one.
    if number.fraction.size < decimals.min {
      padded = Displayed { number: number.rounded(decimals) }
      if language.plural_form(padded.number) == form and is_wanted(padded) { examples.push(padded) }
    } else if language.plural_form(number) == form and is_wanted(candidate) {
      examples.push(candidate)
    }
  }

  if precision.capped() is some(capped)
      and language.plural_form(capped.number) == form
      and is_wanted(capped) {
    examples.push(capped)
  }

  examples
}

const max_examples = 4

// Those with fewer decimals come first, and none has a zero at the end of its decimals.
const candidates: List<Displayed> = list_candidates().map(number => Displayed { number })

fn list_candidates() -> List<Number> {
  large = List.filled_by(7, n => "100{"0".repeat(n)}").flat_map(start => ["{start}0", "{start}1"])
  tenths = List.filled_by(200, n => "{n / 10}.{n % 10}")
  hundredths = List.filled_by(200, n => "{n / 100}.{(n % 100).zero_pad(2)}")
  fractions = (tenths + hundredths).filter(written => not written.ends_with("0"))
  (List.filled_by(201, n => "{n}") + large + fractions).map(
    written => Number.parse(written) else panic("these are all plain digits")
  )
}

// The syntax of templates, as in
// `{actor} added {count: =0 {nothing} one {a photo} other {photos}}`.

part proofs/template

import scan
import unicode
import ./number { Number }

pub type Part = text(Text) | value(Reference) | choice(Choice)

// Each `at` is an offset in the template's bytes.
pub data Reference { name: Text, at: Size }
pub data Choice { name: Text, at: Size, wordings: List<Wording> }
pub data Wording { labels: List<Label>, at: Size, parts: List<Part> }
pub type Label = form(Text) | exact(Number)

// The explanation is for a translator, so it says what to write.
pub data Mistake { at: Size, explanation: Text }

pub const plain_digits_rule =
  `Exact numbers are in plain digits, with no grouping and "." before decimals.`

// Templates are walked by recursion, on the caller's stack.
const max_nesting = 32

pub fn Wording.has_form(self, form: Str) -> Bool {
  @labels.any(label => label is :form(name) and name == form)
}

pub fn Wording.has_any_form(self) -> Bool { @labels.any(label => label is :form(_)) }

pub fn Wording.has_exact(self, number: Number) -> Bool {
  @labels.any(label => label is :exact(exact) and exact == number)
}

pub fn Wording.exact_numbers(self) -> List<Number> {
  @labels.filter_map(label => if label is :exact(number) { number } else { none })
}

pub fn Choice.exact_numbers(self) -> List<Number> {
  @wordings.flat_map(wording => wording.exact_numbers())
}

// Finds the first place that shows this value, in any wording.
pub fn find_shown(name: Str, parts: [Part]) -> Size? {
  claim (result is not none) == can_show(name, parts)
  claim if result is some(at) { has_place(parts, at) }

  for part in parts {
    if part is :value(reference) and reference.name == name { return reference.at }
    :choice(choice) = part else continue
    for wording in choice.wordings {
      if find_shown(name, wording.parts) is some(at) { return at }
    }
  }

  none
}

pub spec fn can_show(name: Str, parts: [Part]) -> Bool {
  any part in parts {
    match part {
      :text(_) => false
      :value(reference) => reference.name == name
      :choice(choice) => any wording in choice.wordings { can_show(name, wording.parts) }
    }
  }
}

pub fn shows(name: Str, parts: [Part]) -> Bool { find_shown(name, parts) is not none }

pub fn Choice.shows(self, name: Str) -> Bool {
  @wordings.any(wording => shows(name, wording.parts))
}

Label is Shown {
  fn text(self) -> Text {
    match self {
      :form(form) => form
      :exact(number) => "={number}"
    }
  }
}

// Whether a value, a choice or a wording starts at this offset.
pub spec fn has_place(parts: [Part], at: Size) -> Bool {
  any part in parts {
    match part {
      :text(_) => false
      :value(reference) => reference.at == at
      :choice(choice) => choice.at == at
        or any wording in choice.wordings { wording.at == at or has_place(wording.parts, at) }
    }
  }
}

pub spec fn point_into(mistakes: [Mistake], parts: [Part]) -> Bool {
  every mistake in mistakes { mistake.at == 0 or has_place(parts, mistake.at) }
}

// Every offset is at a character of the source.
pub spec fn fit(parts: [Part], source: [u8]) -> Bool {
  every part in parts {
    match part {
      :text(_) => true
      :value(reference) => source.is_boundary(reference.at)
      :choice(choice) => source.is_boundary(choice.at) and every wording in choice.wordings {
        source.is_boundary(wording.at) and fit(wording.parts, source)
      }
    }
  }
}

spec fn reads(input: scan.Scanner, source: [u8]) -> Bool {
  input.text.bytes == source and input.rest.bytes == source[source.size - input.rest.size..]
}

// Stops at the first mistake, since what follows a misplaced brace can only be guessed at.
pub fn parse(source: Str) -> List<Part> fails Mistake {
  claim if succeeds { fit(result, source.bytes) }
  claim if fails mistake { source.bytes.is_boundary(mistake.at) }

  var input = scan.new(source)
  parts = parse_parts(edit input, max_nesting)
  if not input.is_at_end() {
    refuse(input.offset(), `This } has no { before it. Remove it, or write \} to show a brace.`)
  }

  parts
}

const special = ascii_set(`{}\`)

// Reads up to a } or the end. `room` is how many more choices may be put inside one another.
fn parse_parts(edit input: scan.Scanner, room: Size) -> List<Part> fails Mistake {
  spec source = (old input).text.bytes
  proved require reads(input, input.text.bytes)
  claim reads(input, source)
  claim if fails mistake { source.is_boundary(mistake.at) }
  claim if succeeds { fit(result, source) }
  claim if succeeds { input.remaining() <= (old input).remaining() }

  var parts = List<Part>()
  loop {
    text = parse_text(edit input)
    if not text.is_empty() { parts.push(:text(text)) }

    at = input.offset()
    if not input.eat("\{") { return parts }
    parts.push(parse_braces(edit input, at, room))
  }
}

fn parse_text(edit input: scan.Scanner) -> Text fails Mistake {
  spec source = (old input).text.bytes
  proved require reads(input, input.text.bytes)
  claim reads(input, source)
  claim if fails mistake { source.is_boundary(mistake.at) }
  claim if succeeds { input.remaining() <= (old input).remaining() }

  var text = ""
  loop {
    text.add(input.eat_until_one_of(special))

    at = input.offset()
    if not input.eat(`\`) { return text }
    if input.next() is some(escaped) and escaped is '{' | '}' | '\\' {
      text.push_char(escaped)
    } else {
      refuse(at, `A backslash can only come before {, } or \. To show one, write \\.`)
    }
  }
}

// Reads a value or a choice, after the { that's at `at`.
fn parse_braces(edit input: scan.Scanner, at: Size, room: Size) -> Part fails Mistake {
  spec source = (old input).text.bytes
  proved require reads(input, input.text.bytes)
  claim reads(input, source)
  proved require input.text.bytes.is_boundary(at)
  claim if fails mistake { source.is_boundary(mistake.at) }
  claim if succeeds { fit([result], source) }
  claim if succeeds { input.remaining() <= (old input).remaining() }

  name = parse_word(edit input)
  if name.is_empty() {
    refuse(at, `A value's name has to follow this {. To show a brace, write \{.`)
  }

  if input.eat("}") { return :value(Reference { name, at }) }
  if not input.eat(":") {
    refuse(at, "After \{{name}, write } to show the value, or a colon to choose wording by it.")
  }

  if room == 0 {
    refuse(at, "At most {max_nesting} choices can be inside one another.")
  }

  var wordings = List<Wording>()
  loop {
    skip_spaces(edit input)
    if input.eat("}") { return :choice(Choice { name, at, wordings }) }
    if input.is_at_end() {
      refuse(
        at,
        "This choice isn't closed. It needs a } after each wording, and one more to end it.",
      )
    }

    wordings.push(parse_wording(edit input, room - 1))
    skip_spaces(edit input)
    _ = input.eat(",")
  }
}

fn parse_wording(edit input: scan.Scanner, room: Size) -> Wording fails Mistake {
  spec source = (old input).text.bytes
  proved require reads(input, input.text.bytes)
  claim reads(input, source)
  claim if fails mistake { source.is_boundary(mistake.at) }
  claim if succeeds { source.is_boundary(result.at) and fit(result.parts, source) }
  claim if succeeds { input.remaining() < (old input).remaining() }

  at = input.offset()
  var label = parse_label(edit input), labels = List<Label>()
  while input.eat(",") { labels.push(replace(edit label, parse_label(edit input))) }

  brace_at = input.offset()
  if not input.eat("\{") {
    refuse(
      at,
      "\"{label}\" needs its wording in braces, as in {label} \{…}. "
        + "If the choice should have ended before here, add a }.",
    )
  }

  parts = parse_parts(edit input, room)
  if not input.eat("}") {
    refuse(brace_at, "The wording for \"{label}\" needs a } at its end.")
  }

  Wording { labels: labels + [label], at, parts }
}

fn parse_label(edit input: scan.Scanner) -> Label fails Mistake {
  spec source = (old input).text.bytes
  proved require reads(input, input.text.bytes)
  claim reads(input, source)
  claim if fails mistake { source.is_boundary(mistake.at) }
  claim if succeeds { input.remaining() <= (old input).remaining() }

  skip_spaces(edit input)
  at = input.offset()
  if input.eat("=") {
    number = Number.parse(parse_word(edit input)) else {
      refuse(at, "After =, write a number in plain digits, as in =0 or =1.5.")
    }

    if input.peek_byte() is some(next) and next.is_digit() {
      refuse(at, "This exact number has a space in it. {plain_digits_rule}")
    }

    return :exact(number)
  }

  form = parse_word(edit input)
  if form.is_empty() {
    refuse(at, "A form's name is missing here. Put one before each wording, as in other \{…}.")
  }

  :form(form)
}

// Accepts more than a name can have in it, so that a wrong name is reported whole.
fn parse_word(edit input: scan.Scanner) -> Text {
  skip_spaces(edit input)
  word: Text = input.eat_chars_while(c => not is_space(c) and c is not '{' | '}' | ':' | ',' | '=')
  skip_spaces(edit input)
  word
}

fn skip_spaces(edit input: scan.Scanner) { _ = input.eat_chars_while(is_space) }

// Translators' editors add no-break spaces and invisible direction marks around punctuation.
pub fn is_space(c: Char) -> Bool { c.is_space() or unicode.is_default_ignorable(c) }

fn refuse(at: Size, explanation: Str) -> never fails Mistake { fail Mistake { at, explanation } }

// Writes a template's structure in a notation that has no braces.
fn outline(parts: [Part]) -> Text {
  pieces = parts.map(part => match part {
    :text(text) => "<{text}>"
    :value(reference) => reference.name
    :choice(choice) => "{choice.name}({choice.wordings.map(outline_wording).join("; ")})"
  })

  pieces.join(" ")
}

fn outline_wording(wording: Wording) -> Text {
  "{wording.labels.map(label => "{label}").join("|")}: {outline(wording.parts)}"
}

fn complaint(source: Str) -> Text {
  _ = parse(source) catch e { return "{e.at}: {e.explanation}" }
  "accepted"
}

test "a template has text, values and choices, which may be nested" {
  source = `Hi {who}! {n: =0, =1.50 {none} one, few {{who: neutral { a }}} other {}}`
  expect outline(parse(source))
    == "<Hi > who <! > n(=0|=1.50: <none>; one|few: who(neutral: < a >); other: )"
}

test "spaces and invisible marks around names are ignored, as is a comma between wordings" {
  source = "\{ n\u{a0}:\n  \u{200f}one\{a},\n  = 2 , other \{b}\n}"
  expect outline(parse(source)) == "n(one: <a>; =2|other: <b>)"
}

test "any text can be written, by escaping its braces and backslashes" (text: Text) {
  escaped = text.replace(`\`, `\\`).replace(`{`, `\{`).replace(`}`, `\}`)
  expect outline(parse("'#{escaped}")) == "<'#{text}>"
}

test "a mistake in the syntax is placed and explained" {
  expect complaint(`a} b`)
    == `1: This } has no { before it. Remove it, or write \} to show a brace.`
  expect complaint(each(`a\n`, `a\`))
    == `1: A backslash can only come before {, } or \. To show one, write \\.`
  expect complaint(each(`a{}`, `a{`, `a{{n}}`))
    == `1: A value's name has to follow this {. To show a brace, write \{.`
  expect complaint(each(`{n`, `{n photos`, `{n, plural, one {a}}`))
    == `0: After {n, write } to show the value, or a colon to choose wording by it.`
  expect complaint(`{n: one {a other {b}}`)
    == `0: This choice isn't closed. It needs a } after each wording, and one more to end it.`
  expect complaint(`{n: one {a`) == `8: The wording for "one" needs a } at its end.`
  expect complaint(`{n: one {a} to the album`)
    == `12: "to" needs its wording in braces, as in to {…}. `
      + `If the choice should have ended before here, add a }.`
  expect complaint(`{n: =one {a}}`)
    == `4: After =, write a number in plain digits, as in =0 or =1.5.`
  expect complaint(`{n: {a}}`)
    == `4: A form's name is missing here. Put one before each wording, as in other {…}.`
}

test "choices can be 32 deep, and no deeper" {
  expect complaint(`{n:x{`.repeat(32) + `}}`.repeat(32)) == "accepted"
  expect complaint(`{n:x{`.repeat(each(33, 100_000)))
    == "160: At most 32 choices can be inside one another."
}

// What the parser makes of a template isn't proved, so these write one out and read it back.
type Word = n | who | a_2
type Tag = word(Word) | exact(i8)
type Sketch = plain(Text) | shown(Word) | chosen(SketchedChoice)
type SketchedChoice { name: Word, wordings: List<SketchedWording> }
type SketchedWording { first: Tag, more: List<Tag>, has_comma: Bool, inner: List<Sketch> }

fn SketchedWording.labels(self, space: Str) -> List<Text> {
  ([@first] + @more).map(tag => match tag {
    :word(word) => "{space}{word.name}{space}"
    :exact(n) => "{space}={space}{n}{space}"
  })
}

// Text ends with an empty choice, since two texts side by side would be read as one.
fn written(sketches: [Sketch], space: Str) -> Text {
  pieces = sketches.map(sketch => match sketch {
    :plain(text) => " {text.replace(`\`, `\\`).replace(`{`, `\{`).replace(`}`, `\}`)} \{end:}"
    :shown(name) => "\{{space}{name.name}{space}}"
    :chosen(choice) => {
      wordings = choice.wordings.map(wording => {
        comma = if wording.has_comma { "," } else { "" }
        "{wording.labels(space).join(",")}\{{written(wording.inner, space)}}{space}{comma}"
      })

      "\{{space}{choice.name.name}{space}:{wordings.join("")}{space}}"
    }
  })

  pieces.join("")
}

fn expected_outline(sketches: [Sketch]) -> Text {
  pieces = sketches.map(sketch => match sketch {
    :plain(text) => "< {text} > end()"
    :shown(name) => "{name.name}"
    :chosen(choice) => {
      wordings = choice.wordings.map(wording => {
        "{wording.labels("").join("|")}: {expected_outline(wording.inner)}"
      })

      "{choice.name.name}({wordings.join("; ")})"
    }
  })

  pieces.join(" ")
}

test "a generated template is read as it was written" (sketches: List<Sketch>) {
  space = each("", " ", "\r\n\t\u{a0}\u{200f}")
  expect outline(parse(written(sketches, space))) == expected_outline(sketches)
}

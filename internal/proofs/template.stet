// Lemmas that let a mistake be given its line and column.

part of template

pub proof fn places_are_characters(mistakes: [Mistake], parts: [Part], source: Str) {
  require point_into(mistakes, parts), fit(parts, source.bytes)

  claim every mistake in mistakes { source.bytes.is_boundary(mistake.at) }

  prove every mistake in mistakes { source.bytes.is_boundary(mistake.at) } by {
    place_is_a_character(mistake.at, parts, source.bytes)
  }
}

proof fn place_is_a_character(at: Size, parts: [Part], source: [u8]) {
  claim if has_place(parts, at) and fit(parts, source) { source.is_boundary(at) }

  prove every part in parts {
    if part is :choice(choice) {
      every wording in choice.wordings {
        if has_place(wording.parts, at) and fit(wording.parts, source) { source.is_boundary(at) }
      }
    }
  } by {
    if part is :choice(choice) {
      prove every wording in choice.wordings {
        if has_place(wording.parts, at) and fit(wording.parts, source) { source.is_boundary(at) }
      } by {
        place_is_a_character(at, wording.parts, source)
      }
    }
  }
}

// Lemmas for loading a catalog one translation at a time.

part of phrasebook

proof fn one_more_translation(
  before: Catalog,
  after: Catalog,
  done: [Translation],
  next: Translation,
) {
  require after.comes_from(before, next)

  claim if before.has_translations(done) { after.has_translations(done + [next]) }
  claim if before.reports_all(done) { after.reports_all(done + [next]) }

  prove every translation: Translation {
    after.parts_of(translation) == before.parts_of(translation)
  }

  prove every name: Text {
    every tag: Text {
      after.first_good(done, name, tag) == before.first_good(done, name, tag)
    }
  } by {
    same_first_good(before, after, done, name, tag)
  }
}

proof fn same_first_good(
  before: Catalog,
  after: Catalog,
  done: [Translation],
  name: Text,
  tag: Text,
) {
  require every translation in done { after.parts_of(translation) == before.parts_of(translation) }

  claim after.first_good(done, name, tag) == before.first_good(done, name, tag)
}

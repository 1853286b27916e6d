// Sets of the numbers that have one plural form. There may be no end to those, but a template can
// only tell apart the ones that it names, so a set lists just its exceptions.

import ./number { Number }
import ./precision { Displayed }

pub type NumberSet { has_the_rest: Bool, exceptions: Set<Number> }

pub fn NumberSet.only(numbers: [Number]) -> NumberSet {
  NumberSet { has_the_rest: false, exceptions: Set.of(numbers) }
}

pub fn NumberSet.all_but(numbers: [Number]) -> NumberSet {
  NumberSet { has_the_rest: true, exceptions: Set.of(numbers) }
}

// No template can name "99+", so it's never an exception.
pub fn NumberSet.has(self, displayed: Displayed) -> Bool {
  if displayed.is_capped { @has_the_rest } else { @has_exactly(displayed.number) }
}

fn NumberSet.has_exactly(self, number: Number) -> Bool { @has_the_rest != @exceptions.has(number) }

pub fn NumberSet.add_all(edit self, other: NumberSet) { @copy_where(true, other) }
pub fn NumberSet.retain_all(edit self, other: NumberSet) { @copy_where(false, other) }

// Makes `has` give `answer` wherever `other` does. This only loops over `other`, so that a template
// with many choices isn't slow to load.
fn NumberSet.copy_where(edit self, answer: Bool, other: NumberSet) {
  if other.has_the_rest == answer {
    @exceptions = other.exceptions.filter(number => @has_exactly(number) != answer)
    @has_the_rest = answer
  } else if @has_the_rest == answer {
    for number in other.exceptions { @exceptions.swap_remove(number) }
  } else {
    @exceptions.add_all(other.exceptions)
  }
}

// Finds the wordings that stand for several numbers, and don't show which. In English, "one" only
// means 1, so "a photo" will do. In other languages it may mean 21 too.

import ./examples { examples_of }
import ./language { Language }
import ./number_set { NumberSet }
import ./possible { is_possible }
import ./precision { Precision, Displayed }
import ./template { Part, Choice, Wording, shows, has_place }

// A wording's place, and some of the numbers that get it without being shown.
pub data Hidden { at: Size, examples: List<Displayed> }

pub fn find_hidden_numbers(
  name: Str,
  precision: Precision,
  parts: [Part],
  language: Language,
) -> List<Hidden> {
  claim every hidden in result { has_place(parts, hidden.at) }

  Search { name, precision, language }.in_parts(parts, Reach {})
}

// The number that's looked for, and the language of the template.
type Search { name: Str, precision: Precision, language: read Language }

// Some of the numbers of each plural form.
type Numbers { by_form: List<(Str, NumberSet)> }

fn Numbers.has(self, form: Str, displayed: Displayed) -> Bool {
  @by_form.first_where(entry => entry.0 == form) is some((_, set)) and set.has(displayed)
}

// The numbers that get to some place in a template, and aren't shown outside it. It borrows the
// sets that they're all in, since an intersection for each wording would make a template with many
// choices slow to load.
type Reach { limits: List<read Numbers> = [] }

fn Reach.has(self, form: Str, displayed: Displayed) -> Bool {
  @limits.all(numbers => numbers.has(form, displayed))
}

fn Reach.limited_to(self, numbers: Numbers) -> Reach {
  var limits = copy @limits
  limits.push(numbers)
  Reach { limits }
}

fn Search.in_parts(self, parts: [Part], outer: Reach) -> List<Hidden> {
  claim every hidden in result { has_place(parts, hidden.at) }

  if is_shown_outside_choices(@name, parts) { return [] }

  // A number that one choice hides may be shown by another beside it.
  if parts.size > 1 and parts.count(part => part is :choice(choice) and choice.shows(@name)) > 1 {
    unshown = @for_each_form(form => numbers_left_unshown(@name, form, parts))
    return @in_choices(parts, outer.limited_to(unshown))
  }

  @in_choices(parts, outer)
}

// A choice that never shows the number is taken to have no need of it.
fn Search.in_choices(self, parts: [Part], reach: Reach) -> List<Hidden> {
  claim every hidden in result { has_place(parts, hidden.at) }

  var found = List<Hidden>()
  for part in parts {
    :choice(choice) = part else continue
    if not choice.shows(@name) { continue }

    for wording in choice.wordings {
      if choice.name == @name {
        found.append(@in_wording(wording, choice, reach))
      } else {
        found.append(@in_parts(wording.parts, reach))
      }
    }
  }

  found
}

// `choice` is by the number itself, so only some numbers get this wording.
fn Search.in_wording(self, wording: Wording, choice: Choice, outer: Reach) -> List<Hidden> {
  claim every hidden in result {
    hidden.at == wording.at or has_place(wording.parts, hidden.at)
  }

  if is_shown_outside_choices(@name, wording.parts) { return [] }

  // A wording that's only for exact numbers is trusted to say them in words.
  is_suspect = wording.has_any_form() and is_to_blame_for_hiding(@name, wording.parts)
  if not is_suspect and not shows(@name, wording.parts) { return [] }

  own = @for_each_form(form => numbers_that_get(wording, choice, form))
  reach = outer.limited_to(own)
  var found = @in_parts(wording.parts, reach)
  if is_suspect {
    examples = @examples_for(wording, reach)
    if are_several(examples) { found.push(Hidden { at: wording.at, examples }) }
  }

  found
}

fn Search.for_each_form(self, numbers_with: pure fn(Str) -> NumberSet) -> Numbers {
  Numbers { by_form: @language.plural_forms.map(form => (form[..], numbers_with(form))) }
}

// Of the numbers that reach this wording, returns those that it names and some that have its forms.
fn Search.examples_for(self, wording: Wording, reach: Reach) -> List<Displayed> {
  by_form = wording.labels.flat_map(label => match label {
    :form(form) => examples_of(form, @precision, @language, displayed => {
      reach.has(form, displayed) and is_possible(@name, displayed.number)
    })
    :exact(_) => []
  })

  var examples = List<Displayed>()
  for number in take wording.exact_numbers() {
    if not is_possible(@name, number) { continue }

    form = @language.plural_form(number)
    named = Displayed { number }
    if reach.has(form, named) and not by_form.has(named) { examples.push(named) }
  }

  examples + by_form
}

// "99+" stands for many numbers by itself.
fn are_several(examples: [Displayed]) -> Bool {
  examples.size > 1 or examples.any(example => example.is_capped)
}

fn is_shown_outside_choices(name: Str, parts: [Part]) -> Bool {
  parts.any(part => part is :value(reference) and reference.name == name)
}

// Whether some way through a wording's parts doesn't show the number. If that way has another
// choice by the number that shows it somewhere, that choice's wordings take the blame.
fn is_to_blame_for_hiding(name: Str, parts: [Part]) -> Bool {
  parts.all(part => match part {
    :text(_) => true
    :value(reference) => reference.name != name
    :choice(choice) if choice.name == name => not choice.shows(name)
    :choice(choice) => choice.wordings.any(wording => is_to_blame_for_hiding(name, wording.parts))
  })
}

// Of the numbers with this form, returns those that have a way through these parts on which they
// aren't shown.
fn numbers_left_unshown(name: Str, form: Str, parts: [Part]) -> NumberSet {
  var numbers = NumberSet.all_but([])
  for part in parts {
    if part is :value(reference) and reference.name == name { return NumberSet.only([]) }
    :choice(choice) = part else continue

    var through_any = NumberSet.only([])
    for wording in choice.wordings {
      var through = numbers_left_unshown(name, form, wording.parts)
      if choice.name == name { through.retain_all(numbers_that_get(wording, choice, form)) }
      through_any.add_all(through)
    }

    numbers.retain_all(through_any)
  }

  numbers
}

// Of the numbers with this form, returns those that a choice gives this wording to.
fn numbers_that_get(wording: Wording, choice: Choice, form: Str) -> NumberSet {
  var numbers = NumberSet.only(wording.exact_numbers())
  if wording.has_form(form) { numbers.add_all(NumberSet.all_but(choice.exact_numbers())) }
  numbers
}

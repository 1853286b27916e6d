// The values that are given at sending time, and how a language presents them.

import ./language { Language, neutral_form }
import ./number { Number }
import ./parameter {
  Kind, Parameters, GroupNumbers, count_name, others_name, is_groups_number, is_count_of,
  is_others_of, have_whole_groups,
}
import ./precision { Displayed, cap_mark }

pub data Argument { name: Text, value: Value }

// A number is in plain digits, as in "-1234.5", so that it arrives exactly.
pub type Value = text(Text) | person(Person) | number(Text) | group(Group)
pub data Person { name: Text, gender: Text }

// `people` may be just the first few. With no size, they're everyone.
pub data Group { people: List<Person>, size: Int? }

// `name` is the value's name, and never its contents, so this is safe to log.
pub data BadArgument { name: Text, reason: Reason }
pub type Reason = missing | wrong_kind | not_a_number | no_people | size_too_small

// All that a template can learn of a value: the text to show, and what to choose wording by. "99+"
// has no `number`, since it isn't exactly anything.
pub data Filler { text: Text, form: Text?, number: Number? }
pub type Fillers = Map<Text, Filler>

// Every value is tested, even one that the reader's template leaves out, so that a caller's mistake
// shows up in any language. Arguments that the message doesn't take are ignored.
pub fn present_all(arguments: [Argument], parameters: Parameters, language: Language) -> Fillers
    fails BadArgument {
  proved require have_whole_groups(parameters)

  claim succeeds == are_valid(arguments, parameters)
  claim if succeeds { can_fill(result, parameters, language) }
  claim if succeeds { keep_to_caps(result, parameters, language) }
  claim if succeeds { lone_people_are_named(result, parameters) }
  claim if succeeds {
    every name, kind in parameters {
      is_groups_number(name) or is_presented(name, kind, result, arguments, language)
    }
  }

  var fillers = Fillers()
  for name, kind in parameters {
    invariant every done, its_kind in parameters {
      _rest.has(done)
        or is_groups_number(done)
        or is_presented(done, its_kind, fillers, arguments, language)
    }

    if is_groups_number(name) { continue }  // It's presented along with its group.

    argument = arguments.first_where(given => given.name == name)
      else fail BadArgument { name, reason: :missing }

    fillers[name] = present(argument.value, kind, language) catch reason {
      fail BadArgument { name, reason }
    }

    if argument.value is :group(group) and kind is :group(max_names) {
      others = group.count() - group.named(max_names).size
      fillers[count_name(name)] = present_count(group.count(), language)
      fillers[others_name(name)] = present_count(others, language)
    }
  }

  fillers
}

pub spec fn are_valid(arguments: [Argument], parameters: Parameters) -> Bool {
  every name, kind in parameters {
    is_groups_number(name) or (value_named(name, arguments) is some(value) and fits(value, kind))
  }
}

// Each value is there, with a form that a complete template has wording for.
pub spec fn can_fill(fillers: Fillers, parameters: Parameters, language: Language) -> Bool {
  every name, kind in parameters {
    fillers.get(name) is some(filler)
      and (kind == :text or (filler.form is some(form) and kind.forms(language).has(form)))
  }
}

// Whatever was given, a capped value's text and form are those of a number that's at most the cap.
pub spec fn keep_to_caps(fillers: Fillers, parameters: Parameters, language: Language) -> Bool {
  every name, kind in parameters {
    if kind is :number(precision) and precision.cap > 0 {
      fillers.get(name) is some(filler) and keeps_to(precision.cap, filler, language)
    }
  }
}

spec fn keeps_to(cap: Int, filler: Filler, language: Language) -> Bool {
  seen = filler.number else Number.of_count(max(cap, 0))
  mark: Str = if filler.number is none { "+" } else { "" }
  not seen.exceeds(cap)
    and filler.text.bytes == language.style.display(seen).bytes + mark.bytes
    and filler.form == language.plural_form(seen)
}

// A group of one leaves nobody out.
pub spec fn lone_people_are_named(fillers: Fillers, parameters: Parameters) -> Bool {
  every name, kind in parameters {
    every numbers: GroupNumbers {
      if kind is :group(_)
          and is_count_of(name, numbers.count)
          and is_others_of(name, numbers.others) {
        is_named_if_alone(numbers, fillers)
      }
    }
  }
}

pub spec fn is_named_if_alone(numbers: GroupNumbers, fillers: Fillers) -> Bool {
  if fillers.get(numbers.count) is some(filler)
      and filler.number is some(size)
      and not size.exceeds(1) {
    is_nobody(numbers.others, fillers)
  }
}

pub spec fn is_nobody(name: Str, fillers: Fillers) -> Bool {
  fillers.get(name) is some(filler) and filler.number is some(number) and number.is_exactly(0)
}

// A group comes with its size, and with the number that its names fall short of that by.
spec fn is_presented(
  name: Text,
  kind: Kind,
  fillers: Fillers,
  arguments: [Argument],
  language: Language,
) -> Bool {
  value_named(name, arguments) is some(value)
    and fits(value, kind)
    and fillers.get(name) is some(filler)
    and presents(filler, value, kind, language)
    and if kind is :group(max_names) and value is :group(group) {
      others = size_of(group) - names_shown(group, max_names).size
      every key: Text {
        (if is_count_of(name, key) { presents_count(fillers.get(key), size_of(group), language) })
          and if is_others_of(name, key) { presents_count(fillers.get(key), others, language) }
      }
    }
}

spec fn value_named(name: Str, arguments: [Argument]) -> Value? {
  arguments[try arguments.find_where(argument => argument.name == name)].value
}

spec fn fits(value: Value, kind: Kind) -> Bool {
  match value {
    :text(_) => kind == :text
    :person(_) => kind == :person
    :number(digits) => kind is :number(_) and Number.parse(digits) is not none
    :group(group) => kind is :group(_) and 1 <= group.people.size <= size_of(group)
  }
}

// Names are untouched, and a gender is never guessed.
spec fn presents(filler: Filler, value: Value, kind: Kind, language: Language) -> Bool {
  match value {
    :text(text) => filler.text == text
    :person(person) => filler.text == person.name
      and filler.number is none
      and filler.form
        == if language.gender_forms.has(person.gender) { person.gender } else { neutral_form }
    :number(digits) => kind is :number(precision)
      and Number.parse(digits) is some(given)
      and presents_number(filler, given.rounded(precision.decimals), precision.cap, language)
    :group(group) =>
      kind is :group(max_names) and presents_group(filler, group, max_names, language)
  }
}

// The text and the form both come from the same number: the rounded one, or the cap if that's less.
spec fn presents_number(filler: Filler, rounded: Number, cap: Int, language: Language) -> Bool {
  if cap > 0 and rounded.exceeds(cap) {
    filler.text.bytes == language.style.display(Number.of_count(cap)).bytes + "+".bytes
      and filler.form == language.plural_form(Number.of_count(cap))
      and filler.number is none
  } else {
    filler.text == language.style.display(rounded)
      and filler.form == language.plural_form(rounded)
      and filler.number == rounded
  }
}

// The first people are named, and the group has a gender just when all of it is known to.
spec fn presents_group(filler: Filler, group: Group, max_names: Int, language: Language) -> Bool {
  names = names_shown(group, max_names)
  filler.text.bytes == language.joiners.joined(names, names.size == size_of(group))
    and filler.number is none
    and filler.form is some(form)
    and language.gender_forms.has(form)
    and (form == neutral_form or is_known_to_be(form, group))
    and every gender in language.gender_forms {
      if is_known_to_be(gender, group) { form == gender }
    }
}

spec fn presents_count(found: Filler?, count: Int, language: Language) -> Bool {
  found is some(filler)
    and filler.number is some(displayed)
    and displayed.is_exactly(count)
    and filler.text == language.style.display(displayed)
    and filler.form == language.plural_form(displayed)
}

spec fn size_of(group: Group) -> Int { group.size else group.people.size }

spec fn names_shown(group: Group, max_names: Int) -> [Text] {
  group.people[..max(0, min(max_names, group.people.size))].map(person => person.name)
}

spec fn is_known_to_be(gender: Text, group: Group) -> Bool {
  group.people.size == size_of(group) and every person in group.people { person.gender == gender }
}

fn present(value: Value, kind: Kind, language: Language) -> Filler fails Reason {
  proved require if kind is :group(max_names) { max_names >= 1 }

  claim succeeds == fits(value, kind)
  claim if succeeds { presents(result, value, kind, language) }
  claim if succeeds and kind != :text {
    result.form is some(form) and kind.forms(language).has(form)
  }

  match (value, kind) {
    (:text(text), :text) => Filler { text, form: none, number: none }
    (:person(person), :person) => {
      Filler { text: person.name, form: language.gender_form(person.gender), number: none }
    }
    (:number(digits), :number(precision)) => {
      given = Number.parse(digits) else fail Reason.not_a_number
      present_number(precision.display(given), language)
    }
    (:group(group), :group(max_names)) => present_group(group, max_names, language)
    else => fail Reason.wrong_kind
  }
}

fn present_number(take displayed: Displayed, language: Language) -> Filler {
  text = language.style.display(displayed.number)
  form = language.plural_form(displayed.number)
  if displayed.is_capped { return Filler { text: text + cap_mark, form, number: none } }
  Filler { text, form, number: take displayed.number }
}

fn present_count(count: Int, language: Language) -> Filler {
  proved require count >= 0

  present_number(Displayed { number: Number.of_count(count) }, language)
}

fn present_group(group: Group, max_names: Int, language: Language) -> Filler fails Reason {
  proved require max_names >= 1

  first = group.people.first() else fail Reason.no_people
  if group.count() < group.people.size { fail Reason.size_too_small }

  names = group.named(max_names).map(person => person.name)
  has_one_gender =
    group.count() == group.people.size and group.people.all(person => person.gender == first.gender)

  Filler {
    text: language.joiners.join(names, is_whole: names.size == group.count()),
    form: if has_one_gender { language.gender_form(first.gender) } else { neutral_form },
    number: none,
  }
}

fn Group.count(self) -> Int { @size else @people.size }

fn Group.named(self, max_names: Int) -> [Person] {
  proved require max_names >= 1

  @people.first_items(max_names)
}

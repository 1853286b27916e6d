// A language's grammar: which forms of wording it needs, and which one a number or a person gets.

import ./condition { Condition }
import ./number { Number }
import ./style { NumberStyle }

// Every language has these two forms, which are used when no other applies.
pub const other_form = "other"
pub const neutral_form = "neutral"

// A language, as the service describes it.
pub data Definition {
  tag: Text,
  // A number gets the form of the first rule whose condition holds, or else "other".
  plural_rules: List<PluralRule>,
  // The genders that have wording of their own, apart from "neutral".
  genders: List<Text>,
  style: NumberStyle,
}

pub data PluralRule { form: Text, condition: Text }

pub type Language {
  pub readonly tag: Text,
  pub readonly plural_forms: List<Text>,
  pub readonly gender_forms: List<Text>,
  pub readonly style: NumberStyle,
  rules: List<Rule>,
  examples: Map<Text, List<Number>> = Map(),
}
  claim @plural_forms.has(other_form) and @gender_forms.has(neutral_form)
  claim every rule in @rules { @plural_forms.has(rule.form) }

type Rule { form: Text, condition: Condition }

pub data BadDefinition { explanation: Text }

pub fn Language.new(definition: Definition) -> Language fails BadDefinition {
  claim if succeeds { result.tag == definition.tag }

  if definition.tag.is_empty() { refuse("The language has no tag.") }
  if definition.style.flaw() is some(flaw) { refuse(flaw) }

  var gender_forms = List<Text>()
  for gender in definition.genders {
    if not is_name(gender) { refuse("The gender \"{gender}\" {name_rule}") }
    gender_forms.push_unique(gender)
  }

  gender_forms.push_unique(neutral_form)

  rules = parse_rules(definition.plural_rules)
  plural_forms = rules.map(rule => rule.form) + [other_form]
  (tag, style) = (definition.tag, definition.style)
  language = Language { tag, plural_forms, gender_forms, style, rules }
  Language { ..language, examples: language.find_examples() }
}

// `displayed` has to be the number as the reader will see it.
pub fn Language.plural_form(self, displayed: Number) -> Str {
  from self

  claim @plural_forms.has(result)
  claim if @rules.find_where(rule => rule.condition.is_true_of(displayed)) is some(first) {
    result == @rules[first].form
  } else {
    result == other_form
  }

  for rule in @rules {
    if rule.condition.holds(displayed) { return rule.form }
  }

  other_form
}

pub fn Language.gender_form(self, gender: Str) -> Str {
  claim @gender_forms.has(result)
  claim result == if @gender_forms.has(gender) { gender } else { neutral_form }

  if @gender_forms.has(gender) { gender } else { neutral_form }
}

// Returns a few numbers that take this plural form. A form for rare numbers may have none.
pub fn Language.examples_of(self, form: Str) -> [Number] {
  from self

  if @examples.get(form) is some(numbers) { numbers } else { [] }
}

// Values, forms and genders have names that a template can spell.
pub fn is_name(text: Str) -> Bool {
  not text.is_empty()
    and text.bytes.all(byte => byte.is_letter() or byte.is_digit() or byte is '_' | '-')
}

pub const name_rule = "needs a name made of ASCII letters, digits, _ and -."

const max_examples = 4

// Decimals are only used for a form that no whole number takes.
fn Language.find_examples(self) -> Map<Text, List<Number>> {
  wholes = List.filled_by(201, n => "{n}") + List.filled_by(7, n => "1000{"0".repeat(n)}")
  tenths = List.filled_by(200, n => "{n / 10}.{n % 10}")

  var examples = Map<Text, List<Number>>()
  for written in wholes + tenths {
    number = Number.parse(written) else panic("these are all plain digits")
    edit found = examples.get_or_insert(@plural_form(number), [])
    is_like_the_rest = found.all(earlier => earlier.fraction.size == number.fraction.size)
    if found.size < max_examples and is_like_the_rest { found.push(number) }
  }

  examples
}

fn parse_rules(written: [PluralRule]) -> List<Rule> fails BadDefinition {
  var rules = List<Rule>()
  for rule in written {
    form = rule.form
    if not is_name(form) { refuse("The plural form \"{form}\" {name_rule}") }
    if rules.any(earlier => earlier.form == form) {
      refuse("The plural form \"{form}\" has two rules. Join them with \"or\".")
    }

    if form == other_form {
      // CLDR lists this form too, with nothing but samples.
      if rule.condition.cut('@').0.is_blank() { continue }
      refuse("The plural form \"other\" can't have a condition. It takes every number that's left.")
    }

    condition = Condition.parse(rule.condition) catch e {
      refuse("The rule for \"{form}\" can't be read at column {e.column}: {e.message}.")
    }

    rules.push(Rule { form, condition })
  }

  rules
}

fn refuse(explanation: Str) -> never fails BadDefinition { fail BadDefinition { explanation } }

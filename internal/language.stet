// A language's grammar: which forms of wording it needs, and which one a number or a person gets.

import ./condition { Condition }
import ./joiners { Joiners }
import ./number { Number }
import ./style { NumberStyle }

// Every language has these two forms, which are used when no other applies.
pub const other_form = "other"
pub const neutral_form = "neutral"

// A language, as the service describes it.
pub data Definition {
  tag: Text,
  // A number gets the form of the first rule whose condition holds, or else "other".
  plural_rules: List<PluralRule>,
  // The genders that have wording of their own, apart from "neutral".
  genders: List<Text>,
  style: NumberStyle,
  joiners: Joiners = Joiners {},
}

pub data PluralRule { form: Text, condition: Text }

pub type Language {
  pub readonly tag: Text,
  pub readonly plural_forms: List<Text>,
  pub readonly gender_forms: List<Text>,
  pub readonly style: NumberStyle,
  pub readonly joiners: Joiners,
  rules: List<Rule>,
}
  claim @plural_forms.has(other_form) and @gender_forms.has(neutral_form)
  claim every rule in @rules { @plural_forms.has(rule.form) }
  claim @style.is_clear()
  claim @joiners.are_all_or_none()

type Rule { form: Text, condition: Condition }

pub data BadDefinition { explanation: Text }

pub fn Language.new(definition: Definition) -> Language fails BadDefinition {
  claim succeeds == definition.is_valid()
  claim if succeeds { result.follows(definition) }

  if definition.tag.is_empty() { refuse("The language has no tag.") }
  if definition.style.flaw() is some(flaw) { refuse(flaw) }
  if not definition.joiners.are_all_or_none() {
    refuse("Joining names needs all three joiners: for a pair, the middle and the last name.")
  }

  var gender_forms = List<Text>()
  for gender in definition.genders {
    if not is_name(gender) { refuse("The gender \"{gender}\" {name_rule}") }
    gender_forms.push_unique(gender)
  }

  gender_forms.push_unique(neutral_form)

  rules = parse_rules(definition.plural_rules)
  plural_forms = rules.map(rule => rule.form) + [other_form]
  (tag, style, joiners) = (definition.tag, definition.style, definition.joiners)
  Language { tag, plural_forms, gender_forms, style, joiners, rules }
}

pub spec fn Definition.is_valid(self) -> Bool {
  @tag.size > 0
    and @style.is_clear()
    and [@joiners.pair, @joiners.middle, @joiners.last].count(joiner => joiner.size > 0) is 0 | 3
    and (every gender in @genders { is_name(gender) })
    and are_valid(@plural_rules)
}

spec fn are_valid(rules: [PluralRule]) -> Bool {
  every at, rule in rules {
    is_name(rule.form)
      and if rule.form == other_form {
        has_no_condition(rule)
      } else {
        condition_of(rule) is not none
          and every earlier in rules[..at] { earlier.form != rule.form }
      }
  }
}

// The language has just the forms, rules, number style and joiners that the service gave it.
pub spec fn Language.follows(self, definition: Definition) -> Bool {
  @tag == definition.tag
    and @style == definition.style
    and @joiners == definition.joiners
    and (every gender in definition.genders { @gender_forms.has(gender) })
    and (every form in @gender_forms { form == neutral_form or definition.genders.has(form) })
    and @plural_forms
      == with_conditions(definition.plural_rules).map(rule => rule.form) + [other_form]
    and are_read_from(@rules, definition.plural_rules)
}

spec fn with_conditions(written: [PluralRule]) -> [PluralRule] {
  written.filter(rule => rule.form != other_form)
}

spec fn are_read_from(rules: [Rule], written: [PluralRule]) -> Bool {
  rules.size == with_conditions(written).size and every at, rule in with_conditions(written) {
    rules[at].form == rule.form and condition_of(rule) == rules[at].condition
  }
}

spec fn condition_of(rule: PluralRule) -> Condition? {
  if Condition.parse(rule.condition) returns condition { condition } else { none }
}

// CLDR lists "other" too, with nothing but samples.
fn has_no_condition(rule: PluralRule) -> Bool { rule.condition.cut('@').0.is_blank() }

// `displayed` has to be the number as the reader will see it.
pub fn Language.plural_form(self, displayed: Number) -> Str {
  from self

  claim @plural_forms.has(result)
  claim if @rules.find_where(rule => rule.condition.is_true_of(displayed)) is some(first) {
    result == @rules[first].form
  } else {
    result == other_form
  }

  for rule in @rules {
    if rule.condition.holds(displayed) { return rule.form }
  }

  other_form
}

pub fn Language.gender_form(self, gender: Str) -> Str {
  claim @gender_forms.has(result)
  claim result == if @gender_forms.has(gender) { gender } else { neutral_form }

  if @gender_forms.has(gender) { gender } else { neutral_form }
}

// A number's form and a person's, in terms of what the service wrote.
pub proof fn forms_are_as_defined(
  language: Language,
  definition: Definition,
  displayed: Number,
  gender: Str,
) {
  require language.follows(definition)

  claim language.plural_form(displayed) == definition.form_of(displayed)
  claim language.gender_form(gender)
    == if definition.genders.has(gender) { gender } else { neutral_form }
}

spec fn Definition.form_of(self, displayed: Number) -> Text {
  rules = with_conditions(@plural_rules)
  first = rules.find_where(
    rule => condition_of(rule) is some(condition) and condition.is_true_of(displayed)
  )
  if first is some(at) { rules[at].form } else { other_form }
}

// Values, forms and genders have names that a template can spell.
pub fn is_name(text: Str) -> Bool {
  not text.is_empty()
    and text.bytes.all(byte => byte.is_letter() or byte.is_digit() or byte is '_' | '-')
}

pub const name_rule = "needs a name made of ASCII letters, digits, _ and -."

fn parse_rules(written: [PluralRule]) -> List<Rule> fails BadDefinition {
  claim succeeds == are_valid(written)
  claim if succeeds { are_read_from(result, written) }

  var rules = List<Rule>()
  for at, rule in written {
    invariant are_valid(written[..at]) and are_read_from(rules, written[..at])

    form = rule.form
    if not is_name(form) { refuse("The plural form \"{form}\" {name_rule}") }
    if rules.any(earlier => earlier.form == form) {
      refuse("The plural form \"{form}\" has two rules. Join them with \"or\".")
    }

    if form == other_form {
      if has_no_condition(rule) { continue }
      refuse("The plural form \"other\" can't have a condition. It takes every number that's left.")
    }

    condition = Condition.parse(rule.condition) catch e {
      refuse("The rule for \"{form}\" can't be read at column {e.column}: {e.message}.")
    }

    rules.push(Rule { form, condition })
  }

  rules
}

fn refuse(explanation: Str) -> never fails BadDefinition { fail BadDefinition { explanation } }

// Tells a translator what to do about the mistakes that checking.stet finds. Nothing here decides
// whether a template is used.

import ./examples { examples_of }
import ./language { Language, neutral_form }
import ./number { Number, Decimals, without_trailing_zeros }
import ./number_set { NumberSet }
import ./parameter { Kind, Parameters }
import ./phrases { listed_numbers, quoted_list }
import ./precision { Precision, Displayed }
import ./template { Choice, Wording, Label, Mistake, plain_digits_rule }

pub fn blank_message() -> Mistake {
  Mistake { at: 0, explanation: "This can come out blank. Write the whole message." }
}

pub fn unknown_value(name: Str, at: Size, parameters: Parameters) -> Mistake {
  advice: Text = if parameters.is_empty() {
    `It has no values. To show a brace, write \{.`
  } else {
    "It has {quoted_list(parameters.keys())}. Leave these names untranslated."
  }

  Mistake { at, explanation: "This message has no value called \"{name}\". {advice}" }
}

pub fn choice_by_text(choice: Choice) -> Mistake {
  explanation = "\"{choice.name}\" is plain text, so wording can't depend on it. "
    + "Write \{{choice.name}} to show it."
  Mistake { at: choice.at, explanation }
}

pub fn missing_form(form: Str, choice: Choice, kind: Kind, language: Language) -> Mistake {
  explanation = "The choice by \"{choice.name}\" has no wording for \"{form}\". "
    + "Add {form} \{…}{purpose(form, choice, kind, language)}."
  Mistake { at: choice.at, explanation }
}

// Says when a form is used, since its name may not tell a translator much.
fn purpose(form: Str, choice: Choice, kind: Kind, language: Language) -> Text {
  :number(precision) = kind else {
    if form != neutral_form { return "" }
    if kind is :group(_) {
      return ", for a group whose genders are mixed or aren't all known"
    }

    return ", for someone whose gender isn't known"
  }

  // A choice needs even the forms that its own decimals or cap rule out.
  is_ruled_out = examples_of(form, precision, language, _ => true).is_empty()
  tried = if is_ruled_out { Precision { decimals: Decimals { min: 0, max: 2 } } } else { precision }

  left = NumberSet.all_but(choice.exact_numbers())
  examples = examples_of(form, tried, language, number => left.has(number))
  if examples.is_empty() { "" } else { ", for numbers such as {listed_numbers(examples)}" }
}

pub type BadLabel = repeated(read Label) | not_a_form(read Label) | never_shown(Mismatch)

// An exact number, and what a reader is shown in its place.
pub data Mismatch { written: read Number, displayed: Displayed, decimals: Decimals }

// A wording's labels are explained together, since a comma may have split one number into two of
// them. `name` is the value that its choice is by.
pub fn bad_labels(
  bad: [BadLabel],
  wording: Wording,
  name: Str,
  kind: Kind,
  language: Language,
) -> List<Mistake> {
  claim result.size == bad.size and every mistake in result { mistake.at == wording.at }

  is_split = has_split_number(wording, kind, language)
  bad.map(reason => {
    explanation = match reason {
      :repeated(label) => "\"{label}\" already has wording in this choice. Remove one of the two."
      :not_a_form(label) if is_split =>
        "{not_a_form(label, name, kind, language)} {plain_digits_rule}"
      :not_a_form(label) => not_a_form(label, name, kind, language)
      :never_shown(exact) if exact.displayed.is_capped => above_cap(exact, name)
      :never_shown(exact) if not is_split and is_only_misspelled(exact, language) =>
        wrong_decimals(exact, name, "Write ={exact.displayed}.")
      :never_shown(exact) =>
        wrong_decimals(exact, name, "Remove this one if it can't be written that way.")
    }

    Mistake { at: wording.at, explanation }
  })
}

// "=1,5" is read as two labels: the exact number 1, and a form called "5".
fn has_split_number(wording: Wording, kind: Kind, language: Language) -> Bool {
  kind is :number(_)
    and wording.labels.any(label => label is :exact(_))
    and wording.labels.any(label => {
      label is :form(form)
        and Number.parse(form) is not none
        and not language.plural_forms.has(form)
    })
}

// Whether what's displayed is surely the value that the translator meant.
fn is_only_misspelled(exact: Mismatch, language: Language) -> Bool {
  fraction = exact.written.fraction

  // A German's 1.000 may well be a thousand.
  may_be_grouped = fraction.size > 0 and language.style.group_separator == "."
  not may_be_grouped and without_trailing_zeros(fraction).size <= exact.decimals.max
}

fn not_a_form(label: Label, name: Str, kind: Kind, language: Language) -> Text {
  forms = quoted_list(kind.forms(language))
  "\"{label}\" isn't a form for \"{name}\" in this language, which has {forms}."
}

fn above_cap(exact: Mismatch, name: Str) -> Text {
  "\"{name}\" is never shown as {exact.written}, but as {exact.displayed}. Remove ={exact.written}."
}

fn wrong_decimals(exact: Mismatch, name: Str, remedy: Str) -> Text {
  "\"{name}\" is shown with {described(exact.decimals)}, "
    + "so the exact number {exact.written} never matches. {plain_digits_rule} {remedy}"
}

fn described(decimals: Decimals) -> Text {
  if decimals.min != decimals.max {
    return "{decimals.min} to {decimals.max} decimals, and no more than it needs"
  }

  if decimals.max == 0 { "no decimals" } else { Int(decimals.max).with_noun("decimal", "decimals") }
}

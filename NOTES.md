# Notes

## Open questions
None.

## Rules that must always hold
1. The wording agrees with the number that the reader sees, after rounding and with its decimals. So
   "99+" gets the form of 99, whatever the real number is, and no wording for an exact number.
2. Someone whose gender isn't known gets the translator's neutral wording, and never a guess.
3. A template that lacks a form its language needs is reported on loading, and is never sent.
4. A reader always gets a whole message in one language: their own, or else the fallback language
   with its own plural rules and digit grouping.
5. A name appears exactly as it was typed, even if it looks like template syntax.
6. Nothing that a translator writes can crash the service or spoil another template.
7. If the original's words vary with a person, a group or a number, no translation is sent that never
   chooses by it, unless its language has only one gender or form to choose. Words for an exact number
   other than 1 don't count as varying.
8. A translation that's refused is reported on loading, and its readers get the whole message in the
   fallback language.
9. Everyone in a group is accounted for. The names and `others` add up to its size, and a reader who's
   shown only some names is also shown one of its two numbers, or gets wording for exactly that many left
   out.
10. A group never gets a gender's wording unless everyone in it is known to have that gender.
11. Nobody is shown a group's `others` when it's 0.
12. Groups make no difference to a catalog that has none: to its text, or to which translations it refuses.
13. No reader is shown a number that's above its cap, and the cap gets a "+" just when the rounded number
    is above it.
14. Caps make no difference to a catalog that has none: to its text, or to its problems.
15. A change to the checks never changes the text of a template that's used both before and after it.
16. No problem tells a translator to change an exact number's value.

## Other rules
- A wrong template in the fallback language fails the whole load, since there'd be nothing to fall back
  on. The service can keep the catalog that it had.
- A half rounds away from zero, and a number that rounds to zero has no minus sign.
- Tags, genders and names are compared exactly. So "pt-BR" doesn't find "pt", and "Female" is neutral.
  One that isn't UTF-8 is unknown. A translation's problem shows U+FFFD in place of such bytes.
- The names of values, forms and genders are made of ASCII letters, digits, `_` and `-`.
- A choice needs all of its language's forms, even one that the message's decimals or cap rule out.
- If an exact number's decimals rule it out, the problem says how many the value has, and explains plain
  digits. It offers only another spelling of the same value, and none if the number may have been meant as
  another: one with a comma, or with a "." in a language that groups digits with ".".
- `=1 000` gets the words about plain digits too, and so does `=1,5` unless "5" is one of the language's forms.
- An exact number that's above its cap after rounding is only told to go, whatever its decimals.
- The examples in a problem keep to the number's cap, and may include "99+". Only a missing form that the
  decimals or cap rule out has examples that can't be shown.
- A missing form's examples leave out the numbers that its own choice words exactly, even if none is left.
- A wording that "99+" gets stands for many numbers, so it's warned of hiding the number even if it's
  used for nothing else.
- The warning about a hidden number takes choices by other values separately, and a group's two numbers
  are separate values. It never counts a negative size or number of others.
- If a wording holds a choice that shows the number somewhere, that choice's wordings are warned of in its
  place.
- The checks for a blank message, for a number with no choice and for people who vanish take each choice
  separately. So they may refuse a template for a mix of wordings that no reader gets, from two choices
  by the same value or group.
- Separate wordings in the original ask for a choice even if they're nested where no reader gets them.
- A choice that's missing altogether is reported at line 1, column 1. If it's by a number that's shown,
  the only problem is at the place that shows it.
- Of two translations of a message into one language, the first that has no mistakes is used, and any
  after it is reported. One into the fallback language is reported too.
- Only the first mistake in a template's syntax is reported, and warnings wait until it has no mistakes.
- Explanations are in English.
- A value may be empty, so a message that's only `{album}` can be sent blank.
- Every value that a message takes has to be given, even if the reader's template doesn't use it.
  Other values are ignored, unless they're a zero `Value` or aren't UTF-8. So a value that's called
  `likers.count` doesn't change the group's size.
- A name or a text that isn't UTF-8 is an error, since it couldn't be shown as it was typed. That goes
  for a name that its group leaves out too.
- Nothing is escaped for HTML or isolated for right-to-left text. That's left to delivery.
- A language is refused if any two of its separators and its minus sign are the same, one of them has an
  ASCII digit, its decimal separator is empty, a group's size is 0, or it has only one of a group
  separator and sizes. A minus sign that's left empty counts as "-".
- A joiner that's empty counts as missing, so names are never run together.
- People in a group aren't compared, so someone who's given twice is named and counted twice.
- A choice by a group's `count` needs all of its language's forms and may have `=0`, though no group is
  empty, and 0 may be a missing form's example. Warnings take no notice of a wording that's only for a size
  of 0.
- A translation into a language with no joiners is still warned that it never shows the original's names.
  The warning says that the language needs joiners first.
- Each of a group's three mistakes is reported once for a template, at the first place that has it.

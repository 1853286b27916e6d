# Notes

## Open questions
None.

## Rules that must always hold
1. The wording agrees with the number that the reader sees, after rounding and with its decimals. So
   "99+" gets the form of 99, whatever the real number is, and no wording for an exact number.
2. No reader is shown a number that's above its cap, and the cap gets a "+" just when the rounded number
   is above it.
3. A gender is never guessed. Someone whose gender isn't known gets the translator's neutral wording, and
   so does a group, unless everyone in it is known to have the same gender.
4. A template with a mistake, such as a missing form, is reported on loading and is never sent. A reader
   always gets a whole message in one language: their own, or else the fallback language with its own
   plural rules and digit grouping.
5. A name appears exactly as it was typed, even if it looks like template syntax.
6. Nothing that a translator writes can crash the service or spoil another template.
7. If the original's words vary with a person, a group or a number, no translation is sent that never
   chooses by it, unless its language has only one gender or form to choose. Words for an exact number
   other than 1 don't count as varying.
8. Everyone in a group is accounted for. The names and `others` add up to its size, and a reader who's
   shown only some names is also shown one of its two numbers, or gets wording for exactly that many left
   out. Nobody is shown `others` when it's 0.
9. No problem tells a translator to change an exact number's value.

## Other rules
Languages and messages:
- Tags, genders and names are compared exactly. So "pt-BR" doesn't find "pt", and "Female" is neutral.
  One that isn't UTF-8 is unknown. A translation's problem shows U+FFFD in place of such bytes.
- The names of values, forms and genders are made of ASCII letters, digits, `_` and `-`.
- A language is refused if any two of its separators and its minus sign are the same, one of them has an
  ASCII digit, its decimal separator is empty, a group's size is 0, or it has only one of a group
  separator and sizes. A minus sign that's left empty counts as "-".
- A joiner that's empty counts as missing, so names are never run together.
- A translation is reported if its message already has a template in that language, whether that's an
  earlier translation or the original.

Mistakes:
- Explanations are in English.
- Only the first mistake in a template's syntax is reported, and warnings wait until it has no mistakes.
- A choice needs all of its language's forms, even one that its number can never have. A choice by a
  group's `count` may also have `=0`, though no group is empty.
- The examples in a problem keep to the number's cap, and may include "99+". Only a missing form that the
  decimals or cap rule out has examples that they don't allow. A missing form of a group's size may have 0
  as its example.
- A missing form's examples leave out the numbers that its own choice words exactly, even if none is left.
- If an exact number's decimals rule it out, the problem says how many the value has, and explains plain
  digits. It offers only another spelling of the same value, and none if the number may have been meant as
  another: one with a comma, or with a "." in a language that groups digits with ".".
- `=1 000` gets the words about plain digits too, and so does `=1,5` unless "5" is one of the language's forms.
- An exact number that's above its cap after rounding is only told to go, whatever its decimals.
- Separate wordings in the original ask for a choice even if they're nested where no reader gets them.
- A choice that's missing altogether is reported at line 1, column 1. If it's by a number that's shown,
  the only problem is at the place that shows it.
- Each of a group's three mistakes is reported once for a template, at the first place that has it.

Warnings:
- A wording that "99+" gets stands for many numbers, so it's warned of hiding the number even if it's
  used for nothing else.
- The warning about a hidden number takes choices by other values separately, and a group's two numbers
  are separate values. It never counts a negative size or number of others.
- If a wording holds a choice that shows the number somewhere, that choice's wordings are warned of in its
  place.
- A translation into a language with no joiners is still warned that it never shows the original's names.
  The warning says that the language needs joiners first.
- The warning about a value that's never shown advises writing just `{g.others}`. Doing so leads to a second
  problem, since `others` can be 0, and that one says what to write. A bare `{g}` or `{n}` can do the same.

Sending:
- Every value that a message takes has to be given, even if the reader's template doesn't use it.
  Other values are ignored, unless they're a zero `Value` or aren't UTF-8. So a value that's called
  `likers.count` doesn't change the group's size.
- A value may be empty, so a message that's only `{album}` can be sent blank.
- A name or a text that isn't UTF-8 is an error, since it couldn't be shown as it was typed. That goes
  for a name that its group leaves out too.
- People in a group aren't compared, so someone who's given twice is named and counted twice.
- Nothing is escaped for HTML or isolated for right-to-left text. That's left to delivery.

# Reviews

## 2027-01-06, at 76e6082

### What was tried
Everything went through the Go package, on a release build, from a caller that isn't committed.
- 300,000 numbers in eight languages' CLDR rules, at the edges of rounding and of caps, against a separate
  model in exact fractions. Every text and form agreed.
- 100,000 randomly damaged translations. Each fell back just when it had a mistake reported.
- By hand: ICU syntax, invisible characters, bad UTF-8, names that look like templates, odd floats, exact
  numbers beside a cap, and groups that are given only in part.
- 64 goroutines formatting during reloads, 15,000 short-lived threads, 20,000 live catalogs, and
  overwriting a template's memory after loading it. Nothing went wrong.
- A number of 11 million digits, a group of a million and 50,000 languages each took under a second. One
  message with 5,000 values took 10 s to load, but no real message has that many.

### Bugs
English is the fallback. German has "." between groups of three and "," before its decimals. Both have
the form `one` for 1 and the genders `female` and `male`. `n` is a whole number with no cap.

**1. `=-1` counts as a plural form, so good templates are refused.**
- Input: the original `{n: =-1 {Basement} one, other {Floor {n}}}`, and the German `Etage {n}`.
- Right answer: no problems, and "Etage 3" for 3, as with `=-2` or `=0`. README.md says that `=1` counts as
  a form "but other exact numbers don't", and so does rule 7 of NOTES.md.
- What happened: the German is refused with `The words around "n" depend on the number`, and German
  readers get "Floor 3".
- It can fail the whole load too. With a person `who`, this original gives a `SourceError`, though it loads
  with `=-2`: `{who: female {{n: =-1 {Basement} one, other {Floor {n}}}} male, neutral {Floor {n}}}`

**2. A translator who writes a thousand as their language does is told to change it to 1.**
- Input: the original `{n} {n: one {photo} other {photos}}`, and the German
  `{n: =1.000 {tausend Fotos} one {ein Foto} other {{n} Fotos}}`. README.md says that an exact number "has
  to match what's shown", and German readers are shown "1.000".
- Right answer: a problem that's true and leads to `=1000`, such as by saying that exact numbers are in
  plain digits. SPEC.md asks for words that a translator can act on.
- What happened: `"n" is never shown as 1.000, but as 1. Write =1.` That's false in German. A translator who
  does as it says gets no more problems, and a reader with one photo is sent "tausend Fotos".
- `=1,5` for one and a half gets only `"5" isn't a form for "n"`, which doesn't say what to write.

### For the owner to decide
These follow from limits that README.md or NOTES.md gives, or from their rules as written. Each was seen
with no problem or warning reported.
1. **A person can vanish from a template that looks right.** With at most 2 names,
   `{g.count: =1 {{g} likes} =2 {{g} like} one, other {{g.count} people like}} your photo` sends "Ann like
   your photo" for `GroupOfSize(2, ann)`. No words for `=2` suit both that and `Group(ann, bob)`. And
   `=0, =1 {}` in a choice by `others` loses the third of three people.
2. **A choice that never shows its number can say the wrong amount.** For the original
   `{n: one {A new photo} other {New photos}}`, Russian's `one {Новая фотография}` is sent for 21 and 101. A
   group's `count` gets a warning for this, but a number doesn't. A cap widens it: under a cap of 21 that
   wording is sent for 500, and under a cap of 2 Arabic's `two {two photos}` is sent for 300.
3. **"She" can still go to everyone.** `Sie hat ein Foto zu {w: female {ihrem} male {seinem} neutral {dem}}
   Album hinzugefügt` is sent for a man. So is any gendered translation of `{w} added a photo`, even when
   the gender isn't known. Likewise `{n} sheep` lets "1 Schafe" through.
4. **The sample numbers miss some hidden numbers.** `{n: one {ein Foto} other {{n} Fotos}}` sends "ein Foto"
   for -1. Under a cap of 2,500,000, French's `many {un million de photos}` is sent for 2,000,000.
5. **"+" is allowed as a minus sign,** which shows -500 as "+500" in a message that also says "99+".

One more is reported, but costs readers their language. The checks take each choice separately, so
`{n: one {Ein Foto} other {}}{n: one {} other {{n} Fotos}}` is refused as blank, though it never is.

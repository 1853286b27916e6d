# Reviews
Each review describes the commit that it names. The four bugs below have since been fixed. So have the first
review's point 1 for the owner, apart from `=0, =1 {}`, and the second's points 1, 2 and 4.

## 2027-01-06, at 76e6082

### What was tried
Everything went through the Go package, on a release build, from a caller that isn't committed.
- 300,000 numbers in eight languages' CLDR rules, at the edges of rounding and of caps, against a separate
  model in exact fractions. Every text and form agreed.
- 100,000 randomly damaged translations. Each fell back just when it had a mistake reported.
- By hand: ICU syntax, invisible characters, bad UTF-8, names that look like templates, odd floats, exact
  numbers beside a cap, and groups that are given only in part.
- 64 goroutines formatting during reloads, 15,000 short-lived threads, 20,000 live catalogs, and
  overwriting a template's memory after loading it. Nothing went wrong.
- A number of 11 million digits, a group of a million and 50,000 languages each took under a second. One
  message with 5,000 values took 10 s to load, but no real message has that many.

### Bugs
English is the fallback. German has "." between groups of three and "," before its decimals. Both have
the form `one` for 1 and the genders `female` and `male`. `n` is a whole number with no cap.

**1. `=-1` counts as a plural form, so good templates are refused.**
- Input: the original `{n: =-1 {Basement} one, other {Floor {n}}}`, and the German `Etage {n}`.
- Right answer: no problems, and "Etage 3" for 3, as with `=-2` or `=0`. README.md says that `=1` counts as
  a form "but other exact numbers don't", and so does rule 7 of NOTES.md.
- What happened: the German is refused with `The words around "n" depend on the number`, and German
  readers get "Floor 3".
- It can fail the whole load too. With a person `who`, this original gives a `SourceError`, though it loads
  with `=-2`: `{who: female {{n: =-1 {Basement} one, other {Floor {n}}}} male, neutral {Floor {n}}}`

**2. A translator who writes a thousand as their language does is told to change it to 1.**
- Input: the original `{n} {n: one {photo} other {photos}}`, and the German
  `{n: =1.000 {tausend Fotos} one {ein Foto} other {{n} Fotos}}`. README.md says that an exact number "has
  to match what's shown", and German readers are shown "1.000".
- Right answer: a problem that's true and leads to `=1000`, such as by saying that exact numbers are in
  plain digits. SPEC.md asks for words that a translator can act on.
- What happened: `"n" is never shown as 1.000, but as 1. Write =1.` That's false in German. A translator who
  does as it says gets no more problems, and a reader with one photo is sent "tausend Fotos".
- `=1,5` for one and a half gets only `"5" isn't a form for "n"`, which doesn't say what to write.

### For the owner to decide
These follow from limits that README.md or NOTES.md gives, or from their rules as written. Each was seen
with no problem or warning reported.
1. **A person can vanish from a template that looks right.** With at most 2 names,
   `{g.count: =1 {{g} likes} =2 {{g} like} one, other {{g.count} people like}} your photo` sends "Ann like
   your photo" for `GroupOfSize(2, ann)`. No words for `=2` suit both that and `Group(ann, bob)`. And
   `=0, =1 {}` in a choice by `others` loses the third of three people.
2. **A choice that never shows its number can say the wrong amount.** For the original
   `{n: one {A new photo} other {New photos}}`, Russian's `one {Новая фотография}` is sent for 21 and 101. A
   group's `count` gets a warning for this, but a number doesn't. A cap widens it: under a cap of 21 that
   wording is sent for 500, and under a cap of 2 Arabic's `two {two photos}` is sent for 300.
3. **"She" can still go to everyone.** `Sie hat ein Foto zu {w: female {ihrem} male {seinem} neutral {dem}}
   Album hinzugefügt` is sent for a man. So is any gendered translation of `{w} added a photo`, even when
   the gender isn't known. Likewise `{n} sheep` lets "1 Schafe" through.
4. **The sample numbers miss some hidden numbers.** `{n: one {ein Foto} other {{n} Fotos}}` sends "ein Foto"
   for -1. Under a cap of 2,500,000, French's `many {un million de photos}` is sent for 2,000,000.
5. **"+" is allowed as a minus sign,** which shows -500 as "+500" in a message that also says "99+".

One more is reported, but costs readers their language. The checks take each choice separately, so
`{n: one {Ein Foto} other {}}{n: one {} other {{n} Fotos}}` is refused as blank, though it never is.

## 2027-01-06, a second review, at e5bb71f

### What was tried
This looked where the first review didn't: at the warnings, at older versions, and at how the library lives
in a Go process. Everything went through the Go package, on a release build, from callers that aren't committed.
- All 63 sets of plural rules in ICU 72, cardinal and ordinal, copied in with their samples. Each loaded, and
  389,000 numbers got the same digits and form as ICU gives them.
- 5,000 generated choices, comparing each warning of a hidden number with what readers are sent. The only
  differences were bug 1. Nested choices, groups' warnings and the advice in problems were tried by hand.
- Rules 12 and 14 of NOTES.md: 25,000 generated catalogs each against builds from before groups (eb09cbe) and
  before caps (5ddf4a4). Every text and problem was the same.
- The race detector, `cgocheck2`, `checkptr`, CPU profiling, recovered nil pointers, a static link, 32 nested
  choices on a 128 KB stack, and unmapping all of a source's text after loading it. Nothing went wrong.
- Memory stayed level over 4.5 million calls to `Format`, 9,000 failed loads and 30 reloads. 100,000 broken
  translations loaded in under a second.

### Bugs
Both are in the warnings, and neither changes which wording a reader gets. The first review's two are still open.

English is the fallback, and the original is `{n: one {a photo} other {{n} photos}}`, with no decimals. French
and Russian have CLDR's rules, so French's `one` is for 0 and 1.

**1. Putting `=1` beside `one` silences the warning, and "une photo" is sent for 0.**
- Input: the French `{n: =1, one {une photo} many, other {{n} photos}}`.
- Right answer: `This wording is used for 0 and 1, but doesn't show the number`, as it is without the `=1,`.
  The two templates send the same text for every number. README.md promises a warning for "a photo" in a form
  that also means another number, and neither of its exceptions applies.
- What happened: no problem or warning, and a reader with no photos is sent "une photo".
- Likewise under a cap of 30, the Russian
  `{n: =1, one {одна фотография} few {{n} фотографии} many, other {{n} фотографий}}` sends "одна фотография"
  for 21 with no warning. Without the `=1,` it gets one.

**2. A good template gets a warning that isn't true.** This one is minor.
- Input: the French `{n: =0 {aucune photo} one, many, other {{n: one {une photo} many, other {{n} photos}}}}`.
- Right answer: no warning, since only 1 gets "une photo". The same wordings in a single choice get none.
- What happened: `This wording is used for 0 and 1, but doesn't show the number`, at column 45. But 0 is sent
  "aucune photo".

### For the owner to decide
These follow the rules as they're written. Each was seen.
1. **Following a problem's advice can send "une photo" for 0.** The French
   `{n: =1 {une photo} many, other {{n} photos}}` is told to add `one {…}`, "for numbers such as 0 and 1". But
   there it's for 0 alone, so `one {une photo}` loads with no warning, and goes only to readers with no photos.
2. **`=1, one` also silences the warning about 21 people.** Russian's
   `{g.count: =1, one {оценил} few, many, other {оценили}}` has an `=1`, so it sends the singular in
   "Ann, Bob и ещё 19 оценил" with no warning.
3. **One gender's wording can lose a name or a number.** A value only has to be shown somewhere. For
   `{w} added {n} photos`, the German `{w: female, male {{w} hat {n} Fotos} neutral {Neue Fotos}}` gets no
   warning. And where the original has forms, one gender's choice by `n` is enough, so another gender's
   "добавил одно фото" is sent for 5 with no warning.
4. **The first review's bug 2 isn't only about thousands.** With no decimals, `=0.5 {ein halbes}` is told
   `Write =1`, which would send "a half" for 1.
5. **A service that uses `go mod vendor` doesn't build.** It stops at `phrasebook.h: No such file or directory`.
   README.md's `require` and `replace` work without vendoring, and it doesn't mention this.

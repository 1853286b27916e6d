# Notes

## Open questions
- **What if a template in the fallback language is itself wrong?** There's then nothing to fall back
  on, so the whole load fails, and the service can keep the catalog that it had. The other choice
  would be to load the rest, and fail each time that message is sent.
- **Does `{n} photos`, with no choice at all, count as missing its forms?** It does if the fallback
  template's wording varies with `n`. If it doesn't, as in `{n} sheep`, nothing tells that from
  `Page {n}`, so a translation with no choice is accepted.

## Rules that must always hold
1. The wording agrees with the number that the reader sees, after rounding and with its decimals.
2. Someone whose gender isn't known gets the translator's neutral wording, and never a guess.
3. A template that lacks a form its language needs is reported on loading, and is never sent.
4. A reader always gets a whole message in one language: their own, or else the fallback language
   with its own plural rules and digit grouping.
5. A name appears exactly as it was typed, even if it looks like template syntax.
6. Nothing that a translator writes can crash the service or spoil another template.

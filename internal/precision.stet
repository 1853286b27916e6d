// How closely a message shows a number, and what its reader then sees.

import ./number { Number, Decimals }

// A number that's above `cap` is shown as the cap and a "+". The service gives 0 for no cap, and
// the methods below spare other code from knowing that.
pub data Precision { decimals: Decimals, cap: Int = 0 }

pub const whole_numbers = Precision { decimals: Decimals { min: 0, max: 0 } }

// A number as it's displayed. "99+" is a capped 99. It takes the form of 99, but it stands for
// every number above that, so it isn't exactly anything.
pub data Displayed { number: Number, is_capped: Bool = false }

// This follows a capped number's digits, in every language.
pub const cap_mark = "+"

Displayed is Shown {
  // Writes it in plain digits, as a problem does.
  fn text(self) -> Text {
    if @is_capped { "{@number}{cap_mark}" } else { "{@number}" }
  }
}

pub fn Precision.display(self, given: Number) -> Displayed {
  rounded = given.rounded(@decimals)
  if @is_above_cap(rounded) and @capped() is some(capped) { return capped }
  Displayed { number: rounded }
}

// What's displayed for all of the numbers above the cap, if there is one.
pub fn Precision.capped(self) -> Displayed? {
  Displayed { number: Number.of_count(try @cap_if_any()), is_capped: true }
}

pub fn Precision.is_above_cap(self, rounded: Number) -> Bool {
  @cap_if_any() is some(cap) and rounded.is_above(cap)
}

fn Precision.cap_if_any(self) -> Int? {
  if @cap > 0 { @cap } else { none }
}

// Says what's wrong with it, if anything, in words that follow the value's name.
pub fn Precision.flaw(self) -> Str? {
  if @decimals.min > @decimals.max { return "has a minimum of decimals that's above its maximum." }
  if @cap != 0 and @cap < 2 { return "needs a cap of at least 2, or 0 for no cap." }
  none
}

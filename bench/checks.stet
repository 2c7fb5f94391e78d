// Helpers for the programs that check their own answers at full size.

import bloom { Filter }

pub type Broken { rule: Text }

pub Broken is Shown {
  fn text(self) -> Text { @rule }
}

pub fn check(holds: Bool, rule: Str) {
  if not holds { fail Broken { rule } }
}

pub fn label(number: Int) -> Text { "RR{number.zero_pad(9)}GB" }

pub fn add_singly(edit filter: Filter, first: Int, last: Int) {
  for number in first..=last { filter.add(label(number)) }
}

// The programs in this folder check the package at full size, and exit with 1 if a rule is broken.

pub type Broken { rule: Text }

pub Broken is Shown {
  fn text(self) -> Text { @rule }
}

pub fn check(holds: Bool, rule: Str) {
  if not holds { fail Broken { rule } }
}

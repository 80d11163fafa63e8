// The tests that are programs can't use `expect`, so they use this.

pub data Broken { rule: Text }

pub Broken is Shown {
  fn text(self) -> Text { "broken: {@rule}" }
}

pub fn check(holds: Bool, rule: Str) {
  if not holds { fail Broken { rule } }
}

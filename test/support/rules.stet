// How a script reports that the package has broken a rule.

// The rule is logged, since an isolated task's panic doesn't print its message.
pub fn check(holds: Bool, rule: Str) {
  if holds { return }
  Log.line("broken: {rule}")
  panic("a rule is broken")
}

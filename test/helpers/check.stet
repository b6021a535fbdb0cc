// A script in test/ can't use expect, so it fails by a panic that names the broken rule.
pub fn check(holds: Bool, rule: Str) {
  if not holds { panic("broken: {rule}") }
}

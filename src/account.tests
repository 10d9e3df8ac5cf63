const tenth = Policy { nightly_capacity: 0, fade_percent: 10 }

test "usage fades day by day, in whole units" {
  var account = Account.new()
  account.charge(1000)
  account.advance(tenth, 0, 0)
  expect account.usage == 1000
  account.advance(tenth, 0, 7)
  expect account.usage == 477  // 900, 810, 729, 656, 590, 531, 477. Rounding once would give 478.
}

test "any usage fades to nothing" (policy: Policy, units: Units) {
  var account = Account.new()
  account.charge(units)
  account.advance(policy, 0, 2_000_000)
  expect account.usage == 0
}

// Lemmas that carry facts about one account over to a team's balance.
part of recovery

// Advancing the accounts doesn't change where they are heading.
pub proof fn same_future(
  day: Int,
  before: [Account],
  after: [Account],
  policy: Policy,
  from: Int,
  to: Int,
) {
  require from <= to <= day and before.size == after.size
  require every at in 0..before.size { before[at].becomes(after[at], policy, from, to) }
  claim balance_on(day, after, policy, to) == balance_on(day, before, policy, from)

  if before.size > 0 {
    spec last = before.size - 1
    same_future(day, before[..last], after[..last], policy, from, to)
    account.resumes(
      day,
      to,
      before[last].usage - before[last].credit,
      before[last].debts,
      policy,
      from,
    )
  }
}

// The team's usage on `day`, if its accounts are left alone from `today` on.
pub spec fn usage_on(day: Int, accounts: [Account], policy: Policy, today: Int) -> Int {
  claim result >= 0

  accounts.sum(member => total_on(day, member.usage, member.debts, policy, today))
}

// Whether none of the accounts has anything due after day `after`, up to and including `through`.
pub spec fn nothing_is_due_between(accounts: [Account], after: Int, through: Int) -> Bool {
  every member in accounts {
    every between in after + 1..through + 1 { account.nothing_is_due(member.debts, between) }
  }
}

// From day `from` until the next instalment, usage that's within an allowance fades at least as
// fast as it does. So each later day starts with room for that day's share.
pub proof fn usage_stays_within(
  day: Int,
  accounts: [Account],
  policy: Policy,
  today: Int,
  from: Int,
  allowance: Int,
  nightly_share: Int,
) {
  require today <= from <= day
    and nightly_share >= 0
    and nothing_is_due_between(accounts, from, day)
  require usage_on(from, accounts, policy, today)
    <= allowance_on(from, allowance, nightly_share, policy, today)
  claim usage_on(day, accounts, policy, today)
    <= allowance_on(day, allowance, nightly_share, policy, today)
  claim day == from
    or usage_on(day, accounts, policy, today)
      <= allowance_on(day - 1, allowance, nightly_share, policy, today)
        * (100 - policy.fade_percent) / 100
  decreases day - from

  if from < day {
    usage_stays_within(day - 1, accounts, policy, today, from, allowance, nightly_share)
    usage_fades(day, accounts, policy, today)
  }
}

// Each member's usage is rounded down, so a team's fades no slower than one number would.
proof fn usage_fades(day: Int, accounts: [Account], policy: Policy, today: Int) {
  require today < day and every member in accounts { account.nothing_is_due(member.debts, day) }
  claim usage_on(day, accounts, policy, today) * 100
    <= usage_on(day - 1, accounts, policy, today) * (100 - policy.fade_percent)

  if accounts.size > 0 {
    usage_fades(day, accounts[..accounts.size - 1], policy, today)
  }
}

proof fn balance_is_within_usage(day: Int, accounts: [Account], policy: Policy, today: Int) {
  claim balance_on(day, accounts, policy, today) <= usage_on(day, accounts, policy, today)

  if accounts.size > 0 {
    spec last = accounts[accounts.size - 1]
    balance_is_within_usage(day, accounts[..accounts.size - 1], policy, today)
    account.lower_stays_lower(
      day,
      last.usage - last.credit,
      last.debts,
      last.usage,
      last.debts,
      policy,
      today,
    )
  }
}

// From day `from` until the next instalment, a team whose usage is within its allowance can't go
// over it.
proof fn safe_while_nothing_is_due(
  accounts: [Account],
  policy: Policy,
  today: Int,
  from: Int,
  allowance: Int,
  nightly_share: Int,
) {
  require today <= from and nightly_share >= 0
  require usage_on(from, accounts, policy, today)
    <= allowance_on(from, allowance, nightly_share, policy, today)
  claim every day: Int {
    if from <= day and nothing_is_due_between(accounts, from, day) {
      not is_over_on(day, accounts, policy, today, allowance, nightly_share)
    }
  } by {
    if from <= day and nothing_is_due_between(accounts, from, day) {
      usage_stays_within(day, accounts, policy, today, from, allowance, nightly_share)
      balance_is_within_usage(day, accounts, policy, today)
    }
  }
}

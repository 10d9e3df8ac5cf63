// Lemmas that carry facts about one account over to a team's balance.
part of recovery

// Advancing the accounts doesn't change where they are heading.
pub proof fn same_future(
  day: Int,
  before: [Account],
  after: [Account],
  policy: Policy,
  from: Int,
  to: Int,
) {
  require from <= to <= day and before.size == after.size
  require every at in 0..before.size { before[at].becomes(after[at], policy, from, to) }
  claim balance_on(day, after, policy, to) == balance_on(day, before, policy, from)

  if before.size > 0 {
    spec last = before.size - 1
    same_future(day, before[..last], after[..last], policy, from, to)
    account.resumes(
      day,
      to,
      before[last].usage - before[last].credit,
      before[last].debts,
      policy,
      from,
    )
  }
}

// Until the next instalment, the balance can't rise above today's usage.
proof fn quiet_days_add_nothing(day: Int, accounts: [Account], policy: Policy, today: Int) {
  require today <= day
  require every member in accounts {
    every between in today + 1..day + 1 { account.is_quiet(member.debts, between) }
  }

  claim balance_on(day, accounts, policy, today) <= accounts.sum(member => member.usage)

  if accounts.size > 0 {
    spec last = accounts[accounts.size - 1]
    quiet_days_add_nothing(day, accounts[..accounts.size - 1], policy, today)
    account.lower_stays_lower(
      day,
      last.usage - last.credit,
      last.debts,
      last.usage,
      last.debts,
      policy,
      today,
    )
    account.usage_falls(day, today, last.usage, last.debts, policy, today)
  }
}

// Lemmas about how an account changes while nobody renders.
part of account

import ./lists { filter_twice }

// With no instalments, usage never rises.
pub proof fn usage_falls(
  late: Int,
  early: Int,
  usage: Int,
  debts: [Debt],
  policy: Policy,
  from: Int,
) {
  require usage >= 0 and from <= early <= late
  require every day in early + 1..late + 1 { is_quiet(debts, day) }
  claim usage_on(late, usage, debts, policy, from) <= usage_on(early, usage, debts, policy, from)
  decreases late - early

  if early < late { usage_falls(late - 1, early, usage, debts, policy, from) }
}

proof fn credit_falls(late: Int, early: Int, credit: Int, policy: Policy, from: Int) {
  require credit >= 0 and from <= early <= late
  claim credit_on(late, credit, policy, from) <= credit_on(early, credit, policy, from)
  decreases late - early

  if early < late { credit_falls(late - 1, early, credit, policy, from) }
}

// Stopping on the day `stop`, and dropping the debts that are settled by then, changes nothing
// later.
pub proof fn resumes(day: Int, stop: Int, account: Account, policy: Policy, from: Int) {
  require from <= stop <= day

  spec usage = usage_on(stop, account.usage, account.debts, policy, from)
  spec credit = credit_on(stop, account.credit, policy, from)
  spec debts = unsettled(account.debts, stop)
  claim usage_on(day, usage, debts, policy, stop)
    == usage_on(day, account.usage, account.debts, policy, from)
  claim credit_on(day, credit, policy, stop) == credit_on(day, account.credit, policy, from)

  decreases day - stop

  if stop < day { resumes(day - 1, stop, account, policy, from) }
}

// Two stretches of days, one after the other, have the same effect as one.
pub proof fn stretches_join(
  first: Account,
  second: Account,
  third: Account,
  policy: Policy,
  from: Int,
  stop: Int,
  to: Int,
) {
  require from <= stop <= to
  require first.becomes(second, policy, from, stop), second.becomes(third, policy, stop, to)
  claim first.becomes(third, policy, from, to)

  resumes(to, stop, first, policy, from)
  filter_twice(
    first.debts,
    debt => debt.deadline + debt.repay_days >= stop,
    debt => debt.deadline + debt.repay_days >= to,
  )
}

// Instalments only move units from debt to usage, so waiting never adds to what's answered for.
proof fn waiting_adds_nothing(day: Int, account: Account, policy: Policy, from: Int) {
  require from <= day
  claim usage_on(day, account.usage, account.debts, policy, from)
      + account.debts.sum(debt => debt.units - debt.due_by(day))
    <= account.liability(from)
  claim credit_on(day, account.credit, policy, from) <= account.credit
  decreases day - from

  if from < day { waiting_adds_nothing(day - 1, account, policy, from) }
}

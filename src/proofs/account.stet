// Lemmas about how an account changes while nobody renders.
part of account

import ./lists { filter_twice }

pub proof fn zero_stays_zero(
  late: Int,
  early: Int,
  total: Int,
  debts: [Debt],
  policy: Policy,
  from: Int,
) {
  require from <= early <= late and total_on(early, total, debts, policy, from) == 0
  require every day in early + 1..late + 1 { nothing_is_due(debts, day) }
  claim total_on(late, total, debts, policy, from) == 0
  decreases late - early

  if early < late { zero_stays_zero(late - 1, early, total, debts, policy, from) }
}

// A total that starts no higher, and has no larger instalments, never gets higher.
pub proof fn lower_stays_lower(
  day: Int,
  low: Int,
  low_debts: [Debt],
  high: Int,
  high_debts: [Debt],
  policy: Policy,
  from: Int,
) {
  require low <= high
  require every later: Int {
    instalments_on(low_debts, later) <= instalments_on(high_debts, later)
  }

  claim total_on(day, low, low_debts, policy, from) <= total_on(day, high, high_debts, policy, from)
  decreases max(day - from, 0)

  if from < day {
    lower_stays_lower(day - 1, low, low_debts, high, high_debts, policy, from)
  }
}

// Stopping on the day `stop`, and dropping the debts that are settled by then, changes nothing
// later.
pub proof fn resumes(day: Int, stop: Int, total: Int, debts: [Debt], policy: Policy, from: Int) {
  require from <= stop <= day

  spec at_stop = total_on(stop, total, debts, policy, from)
  claim total_on(day, at_stop, unsettled(debts, stop), policy, stop)
    == total_on(day, total, debts, policy, from)

  decreases day - stop

  if stop < day { resumes(day - 1, stop, total, debts, policy, from) }
}

// Two stretches of days, one after the other, have the same effect as one.
pub proof fn stretches_join(
  first: Account,
  second: Account,
  third: Account,
  policy: Policy,
  from: Int,
  stop: Int,
  to: Int,
) {
  require from <= stop <= to
  require first.becomes(second, policy, from, stop), second.becomes(third, policy, stop, to)
  claim first.becomes(third, policy, from, to)

  resumes(to, stop, first.usage, first.debts, policy, from)
  resumes(to, stop, first.usage - first.credit, first.debts, policy, from)
  filter_twice(
    first.debts,
    debt => debt.deadline + debt.repay_days >= stop,
    debt => debt.deadline + debt.repay_days >= to,
  )
}

// Instalments only move units from debt to usage, so waiting never adds to what's answered for.
proof fn waiting_adds_nothing(day: Int, account: Account, policy: Policy, from: Int) {
  require from <= day
  claim total_on(day, account.usage, account.debts, policy, from) + owed_on(account.debts, day)
    <= account.liability(from)
  claim total_on(day, account.usage, account.debts, policy, from)
      - total_on(day, account.usage - account.credit, account.debts, policy, from)
    <= account.credit
  decreases day - from

  if from < day { waiting_adds_nothing(day - 1, account, policy, from) }
}

// What's owed for `other`'s boosts against `day`, once the holder's are put off to `deadline`.
spec fn owed_once_put_off(
  debts: [Debt],
  other: Str,
  day: Int,
  holder: Str,
  today: Int,
  deadline: Int,
) -> Int {
  claim result
    == if other != holder or not today <= day <= deadline {
      owed_for(debts, other, day)
    } else if day == deadline {
      owed_for(debts, other, day) + owed_between(debts, holder, today, deadline)
    } else {
      0
    }

  debts.sum(debt => {
    is_moved = other == holder and today <= debt.deadline < deadline
    if day == (if is_moved { deadline } else { debt.deadline }) { debt.lent_by(other) } else { 0 }
  })
}

proof fn one_more_put_off(
  debts: [Debt],
  at: Int,
  other: Str,
  day: Int,
  holder: Str,
  today: Int,
  deadline: Int,
) {
  require 0 <= at < debts.size
  claim owed_once_put_off(debts[..at + 1], other, day, holder, today, deadline)
    == owed_once_put_off(debts[..at], other, day, holder, today, deadline)
      + owed_once_put_off([debts[at]], other, day, holder, today, deadline)
}

// When a throttled team would recover, if it neither rendered nor lent anything more.
part proofs/recovery

import ./account { Account, Totals, total_on }
import ./policy { Allowance, Capacity, Policy, allowance_on, allowance_resumes }

// The two days differ if the team would go over its allowance again, as a later repayment can make
// it do. They aren't Days, since they may lie past the end of the calendar.
pub data Recovery {
  first_day: Int,    // The first day on which it's within its allowance.
  lasting_day: Int,  // The day from which it stays so.
}

// The team's usage less its credit on `day`, if its accounts are left alone from `today` on.
pub spec fn balance_on(day: Int, accounts: [Account], policy: Policy, today: Int) -> Int {
  accounts.sum(
    account => total_on(day, account.usage - account.credit, account.debts, policy, today)
  )
}

// Whether the team is over its allowance on `day`, if its share stays as it is too.
pub spec fn is_over_on(
  day: Int,
  accounts: [Account],
  policy: Policy,
  today: Int,
  allowance: Int,
  nightly_share: Int,
) -> Bool {
  balance_on(day, accounts, policy, today)
    > allowance_on(day, allowance, nightly_share, policy, today)
}

// Whether the team is over its allowance until `first_day` but not on it, and is over it on the
// day before `lasting_day` but never again.
internal spec fn Recovery.is_exact(
  self,
  accounts: [Account],
  policy: Policy,
  today: Int,
  allowance: Int,
  nightly_share: Int,
) -> Bool {
  today <= @first_day <= @lasting_day
    and (every day in today..@first_day {
      is_over_on(day, accounts, policy, today, allowance, nightly_share)
    })
    and not is_over_on(@first_day, accounts, policy, today, allowance, nightly_share)
    and (@lasting_day == today
      or is_over_on(@lasting_day - 1, accounts, policy, today, allowance, nightly_share))
    and every day: Int {
      day < @lasting_day or not is_over_on(day, accounts, policy, today, allowance, nightly_share)
    }
}

// Runs the team's accounts and its allowance forward. Each one is rounded by itself, so no formula
// on the team's total would give the right day.
pub fn forecast(
  take accounts: List<Account>,
  policy: Policy,
  today: Int,
  allowance: Allowance,
  nightly_share: Capacity,
) -> Recovery {
  claim result.is_exact(old accounts, policy, today, allowance, nightly_share)

  spec start = accounts
  var day = today, first_day = today, lasting_day = today, limit = allowance
  loop {
    invariant today <= first_day <= lasting_day <= day
    invariant every later: Int {
      later < day
        or balance_on(later, accounts, policy, day) == balance_on(later, start, policy, today)
    }

    invariant limit == allowance_on(day, allowance, nightly_share, policy, today)

    // `first_day` and `lasting_day` are right for the days so far.
    invariant every past in today..first_day {
      is_over_on(past, start, policy, today, allowance, nightly_share)
    }

    invariant first_day == day
      or not is_over_on(first_day, start, policy, today, allowance, nightly_share)
    invariant lasting_day == today
      or is_over_on(lasting_day - 1, start, policy, today, allowance, nightly_share)
    invariant every past in lasting_day..day {
      not is_over_on(past, start, policy, today, allowance, nightly_share)
    }

    prove every later: Int {
      later < day
        or allowance_on(later, limit, nightly_share, policy, day)
          == allowance_on(later, allowance, nightly_share, policy, today)
    } by {
      if day <= later {
        allowance_resumes(later, day, allowance, nightly_share, policy, today)
      }
    }

    totals = Totals.sum(accounts.map(account => account.totals(day)))
    prove totals.usage - totals.credit == balance_on(day, accounts, policy, day)
    if totals.is_over(limit) {
      if first_day == day { first_day = day + 1 }
      lasting_day = day + 1
    }

    // Once the usage is within the allowance without any credit, only an instalment can take it
    // over, since an allowance falls no faster than usage fades.
    next_day = if totals.usage > limit {
      day + 1
    } else {
      proof quiet_days_are_safe(accounts, policy, day, limit, nightly_share)
      next_instalment_day(accounts, day) else break
    }

    advance_all(edit accounts, policy, day, next_day)
    limit = policy.later_allowance(limit, nightly_share, day, next_day)
    day = next_day
  }

  Recovery { first_day, lasting_day }
}

fn next_instalment_day(accounts: [Account], today: Int) -> Int? {
  claim if result is some(next) { next > today }
  claim every day: Int {
    if day < (result else day + 1) { all_quiet(accounts, today, day) }
  }

  accounts.filter_map(account => account.next_instalment_day(today)).min()
}

fn advance_all(edit accounts: List<Account>, policy: Policy, from: Int, to: Int) {
  require from <= to
  claim every day: Int {
    day < to or balance_on(day, accounts, policy, to) == balance_on(day, old accounts, policy, from)
  }

  for edit account in accounts { account.advance(policy, from, to) }
  prove every day: Int {
    day < to or balance_on(day, accounts, policy, to) == balance_on(day, old accounts, policy, from)
  } by {
    if day >= to { same_future(day, old accounts, accounts, policy, from, to) }
  }
}

// When a throttled team would recover, if it neither rendered nor lent anything more.
part proofs/recovery

import ./account { Account, total_on }
import ./course { Course }
import ./policy { Allowance, Capacity, Policy, allowance_on, allowance_resumes }

// The two days differ if the team would go over its allowance again, as a later repayment can make
// it do. They aren't Days, since they may lie past the end of the calendar.
pub data Recovery {
  first_day: Int,    // The first day on which it's within its allowance.
  lasting_day: Int,  // The day from which it stays so.
}

// The team's usage less its credit on `day`, if its accounts are left alone from `today` on.
pub spec fn balance_on(day: Int, accounts: [Account], policy: Policy, today: Int) -> Int {
  accounts.sum(
    account => total_on(day, account.usage - account.credit, account.debts, policy, today)
  )
}

// Whether the team is over its allowance on `day`, if its share stays as it is too.
pub spec fn is_over_on(
  day: Int,
  accounts: [Account],
  policy: Policy,
  today: Int,
  allowance: Int,
  nightly_share: Int,
) -> Bool {
  balance_on(day, accounts, policy, today)
    > allowance_on(day, allowance, nightly_share, policy, today)
}

// Whether the team is over its allowance until `first_day` but not on it, and is over it on the
// day before `lasting_day` but never again.
internal spec fn Recovery.is_exact(
  self,
  accounts: [Account],
  policy: Policy,
  today: Int,
  allowance: Int,
  nightly_share: Int,
) -> Bool {
  today <= @first_day <= @lasting_day
    and (every day in today..@first_day {
      is_over_on(day, accounts, policy, today, allowance, nightly_share)
    })
    and not is_over_on(@first_day, accounts, policy, today, allowance, nightly_share)
    and (@lasting_day == today
      or is_over_on(@lasting_day - 1, accounts, policy, today, allowance, nightly_share))
    and every day: Int {
      day < @lasting_day or not is_over_on(day, accounts, policy, today, allowance, nightly_share)
    }
}

// Runs the team's accounts and its allowance forward. Each one is rounded by itself, so no formula
// on the team's total would give the right day.
pub fn forecast(
  accounts: [Account],
  policy: Policy,
  today: Int,
  allowance: Allowance,
  nightly_share: Capacity,
) -> Recovery {
  claim result.is_exact(accounts, policy, today, allowance, nightly_share)

  var courses = accounts.map(account => Course.of(account, today))
  var day = today, first_day = today, lasting_day = today, limit = allowance
  loop {
    invariant today <= first_day <= lasting_day <= day
    invariant all_follow(courses, accounts, policy, today, day)
    invariant limit == allowance_on(day, allowance, nightly_share, policy, today)

    // `first_day` and `lasting_day` are right for the days so far.
    invariant every past in today..first_day {
      is_over_on(past, accounts, policy, today, allowance, nightly_share)
    }

    invariant first_day == day
      or not is_over_on(first_day, accounts, policy, today, allowance, nightly_share)
    invariant lasting_day == today
      or is_over_on(lasting_day - 1, accounts, policy, today, allowance, nightly_share)
    invariant every past in lasting_day..day {
      not is_over_on(past, accounts, policy, today, allowance, nightly_share)
    }

    prove every later: Int {
      later < day
        or allowance_on(later, limit, nightly_share, policy, day)
          == allowance_on(later, allowance, nightly_share, policy, today)
    } by {
      if day <= later {
        allowance_resumes(later, day, allowance, nightly_share, policy, today)
      }
    }

    usage = courses.sum(course => course.usage)
    balance = usage - courses.sum(course => course.credit)
    prove usage == usage_on(day, accounts, policy, today)
    prove balance == balance_on(day, accounts, policy, today)
    if balance > limit {
      if first_day == day { first_day = day + 1 }
      lasting_day = day + 1
    }

    // Once the usage is within the allowance without any credit, only an instalment can take it
    // over, since an allowance falls no faster than usage fades.
    next_day = if usage > limit {
      day + 1
    } else {
      proof safe_while_nothing_is_due(accounts, policy, today, day, allowance, nightly_share)
      next = earliest_due_day(courses, day)
      prove every later: Int {
        if later < (next else later + 1) { nothing_is_due_between(accounts, day, later) }
      }

      next else break
    }

    for at, edit course in courses {
      course.advance(
        policy,
        day,
        next_day,
        proof_only(accounts[at]),
        proof_only(today),
        proof_only(none),
      )
    }

    limit = policy.later_allowance(limit, nightly_share, day, next_day)
    day = next_day
  }

  Recovery { first_day, lasting_day }
}

// The earliest of the courses' next due days.
fn earliest_due_day(courses: [Course], today: Int) -> Int? {
  claim if result is some(next) { next > today }
  claim every course in courses {
    every day: Int {
      if today < day < (result else day + 1) { course.instalments.on(day) == 0 }
    }
  }

  courses.filter_map(course => course.instalments.next_due_day(today)).min()
}

spec fn all_follow(
  courses: [Course],
  accounts: [Account],
  policy: Policy,
  start: Int,
  day: Int,
) -> Bool {
  courses.size == accounts.size
    and every at, course in courses { course.follows(accounts[at], policy, start, day, none) }
}

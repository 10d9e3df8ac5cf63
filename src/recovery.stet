// When a throttled team would recover, if it neither rendered nor lent anything more.
import ./account { Account, Totals }
import ./policy { Policy, Units }

// The two days differ if the team would go over its allowance again, as a later repayment can make
// it do. They aren't Days, since they may lie past the end of the calendar.
pub data Recovery {
  first_day: Int,    // The first day on which it's within its allowance.
  lasting_day: Int,  // The day from which it stays so.
}

// Runs the team's accounts forward. Each one is rounded by itself, so no formula on the team's
// total would give the right day.
pub fn forecast(
  take accounts: List<Account>,
  policy: Policy,
  today: Int,
  allowance: Units,
) -> Recovery {
  var day = today, first_day = today, lasting_day = today
  loop {
    totals = Totals.sum(accounts.map(account => account.totals(day)))
    if totals.is_over(allowance) {
      if first_day == day { first_day = day + 1 }
      lasting_day = day + 1
    }

    // Once the usage is within the allowance without any credit, only an instalment can take it
    // over.
    next_day = if totals.usage > allowance {
      day + 1
    } else {
      accounts.filter_map(account => account.next_instalment_day(day)).min() else break
    }

    for edit account in accounts { account.advance(policy, day, next_day) }
    day = next_day
  }

  Recovery { first_day, lasting_day }
}

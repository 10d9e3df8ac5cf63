import ./account { Account }
import ./policy { Policy }

// What an account with this loan is charged on each of the days from `first` through `last`. All
// of its usage fades overnight, so each day's is just that day's instalment.
fn charges(loan: Loan, repay_days: RepayDays, first: Int, last: Int) -> List<Int> {
  overnight = Policy { nightly_capacity: 0, fade_percent: 100 }
  var account = Account.new(), charged = List<Int>()
  account.borrow(loan, repay_days)
  for day in first..=last {
    account.advance(overnight, day - 1, day)
    charged.push(account.usage)
  }

  charged
}

test "a debt is collected evenly, from the day after its deadline" {
  loan = Loan { holder: "fx", units: 10, deadline: 2 }
  expect charges(loan, repay_days: 4, first: 1, last: 7) == [0, 0, 2, 2, 3, 3, 0]

  debt = Debt.of(loan, repay_days: 4)
  expect [0, 1, 2, 3, 4, 5, 6, 7].map(day => debt.owed(day)) == [10, 10, 10, 8, 6, 3, 0, 0]
}

test "the instalments add up to the debt" (loan: Loan, repay_days: RepayDays) {
  debt = Debt.of(loan, repay_days)
  var collected = 0
  for at, instalment in charges(loan, repay_days, debt.deadline + 1, debt.last_day()) {
    collected += instalment
    expect debt.collected_by(debt.deadline + 1 + at) == collected
  }

  expect collected == loan.units
}

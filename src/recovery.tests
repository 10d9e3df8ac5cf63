import ./debt { Loan }
import ./fixtures { tenth }
import ./policy { Units }

fn account_with(usage: Units, credit: Units = 0) -> Account {
  var account = Account.new()
  account.charge(usage, on_loan: [], repay_days: 7)
  account.reward(credit)
  account
}

fn on(day: Int) -> Recovery { Recovery { first_day: day, lasting_day: day } }

test "a team recovers on the day that it fades to its allowance" {
  expect forecast([account_with(1000)], tenth, 50, allowance: 810, nightly_share: 81) == on(52)

  // 902 811
  expect forecast([account_with(1003)], tenth, 50, allowance: 810, nightly_share: 81) == on(53)
  expect forecast([account_with(1000, credit: 100)], tenth, 50, allowance: 810, nightly_share: 81)
    == on(51)
}

test "each member's usage is rounded by itself" {
  expect forecast(List.filled(100, account_with(1)), tenth, 0, allowance: 0, nightly_share: 0)
    == on(1)
}

test "a repayment that's under way delays the recovery" {
  var account = account_with(1100)
  account.borrow(Loan { holder: "fx", units: 600, deadline: 0 }, repay_days: 3)

  // 1190 1271 1343 1208 1087 978
  expect forecast([account], tenth, 0, allowance: 1000, nightly_share: 100) == on(6)
}

test "a later repayment is reported as a relapse, however far off it is" {
  deadline = each(20, 2_932_896)
  var account = account_with(1100)
  account.borrow(Loan { holder: "fx", units: 1050, deadline }, repay_days: 1)
  lasting_day = if deadline == 20 { 23 } else { deadline + 2 }
  expect forecast([account], tenth, 0, allowance: 1000, nightly_share: 100)
    == Recovery { first_day: 1, lasting_day }
}

test "a forecast follows the allowance as it falls" {
  expect forecast([account_with(1350)], tenth, 2, allowance: 925, nightly_share: 25) == on(12)
}

test "a later repayment is judged by the allowance of its own day" {
  var account = account_with(0)
  account.borrow(Loan { holder: "fx", units: 600, deadline: 1000 }, repay_days: 1)
  expect forecast([account], tenth, 0, allowance: 1000, nightly_share: 50)
    == Recovery { first_day: 0, lasting_day: 1003 }
}

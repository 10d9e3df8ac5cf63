import ./fixtures { tenth }

test "usage fades day by day, in whole units" {
  var account = Account.new()
  account.charge(1000, on_loan: [], repay_days: 7)
  account.advance(tenth, 0, 0)
  expect account.usage == 1000
  account.advance(tenth, 0, 7)
  expect account.usage == 477  // 900, 810, 729, 656, 590, 531, 477. Rounding once would give 478.
}

test "any usage fades to nothing" (policy: Policy, units: Units) {
  var account = Account.new()
  account.charge(units, on_loan: [], repay_days: 7)
  account.advance(policy, 0, 2_000_000)
  expect account.usage == 0
}

test "credit fades at the policy's rate to within a unit, and ends at nothing" (
  policy: Policy,
  usage: Units,
  credit: Units,
) {
  var account = Account.new()
  account.charge(usage, on_loan: [], repay_days: 7)
  account.reward(credit)
  account.advance(policy, 0, 1)
  expect (account.credit - policy.faded(credit)).abs() <= 1
  account.advance(policy, 1, 2_000_000)
  expect account == Account.new()
}

test "instalments become usage, and then fade" {
  var account = Account.new()
  account.borrow(Loan { holder: "fx", units: 300, deadline: 1 }, repay_days: 2)
  var seen = List<(Int, Int, Bool)>()
  for day in 1..=4 {
    account.advance(tenth, day - 1, day)
    seen.push((account.usage, account.totals(day).owed, account.is_repaying(day)))
  }

  expect seen == [(0, 300, false), (150, 150, true), (285, 0, true), (256, 0, false)]
  expect account.debts.is_empty()
}

test "small debts with one deadline are repaid as one" {
  var account = Account.new()
  for _ in 0..70 {
    account.borrow(Loan { holder: "fx", units: 1, deadline: 0 }, repay_days: 7)
  }

  account.advance(tenth, 0, 1)
  expect account.usage == 10
}

test "a long quiet stretch doesn't skip an instalment" {
  var account = Account.new()
  account.borrow(Loan { holder: "fx", units: 300, deadline: 2_000_000 }, repay_days: 2)
  account.borrow(Loan { holder: "fx", units: 50, deadline: 5 }, repay_days: 2)
  account.advance(tenth, 0, 2_000_001)
  expect account.totals(2_000_001) == Totals { usage: 150, credit: 0, owed: 150 }
}

// Each row is a loan's units and the days until its deadline, and then how many days go by.
type Term = Int where 0 <= it <= 40
type Repay = RepayDays where it <= 90
type Loans = List<(u16, Term, Term)> where it.size <= 30

test "many loans are each collected on their own days, however the days are grouped" (
  loans: Loans,
  repay_days: Repay,
) {
  var account = Account.new(), debts = List<Debt>(), usage = 0, today = 0
  for (units, days, wait) in loans + [(0, 0, 40), (0, 0, 40), (0, 0, 40), (0, 0, 40)] {
    if units > 0 {
      batch = debt.Batch { extension: debts.size, first_deadline: today }
      account.borrow(Loan { holder: "fx", units, deadline: today + days, batch }, repay_days)
      debts.push(Debt { units, deadline: today + days, repay_days })
    }

    var singly = copy account
    account.advance(tenth, today, today + wait)
    for _ in 0..wait {
      singly.advance(tenth, today, today + 1)
      today += 1
      usage = usage * 90 / 100 + debts.sum(owing => owing.owed(today - 1) - owing.owed(today))
      expect singly.usage == usage
    }

    expect account.usage == usage and (wait == 0 or account == singly)
  }

  expect account.debts.is_empty()
}

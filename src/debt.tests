fn Debt.instalment(self, day: Int) -> Int { @collected_by(day) - @collected_by(day - 1) }

test "a debt is collected evenly, from the day after its deadline" {
  debt = Debt { units: 10, deadline: 2, repay_days: 4 }
  expect [1, 2, 3, 4, 5, 6, 7].map(day => debt.instalment(day)) == [0, 0, 2, 2, 3, 3, 0]
  expect [2, 3, 6].map(day => debt.owed(day)) == [10, 8, 0]
}

test "the instalments add up to the debt" (debt: Debt) {
  var collected = 0
  for day in debt.deadline + 1..=debt.last_day() { collected += debt.instalment(day) }
  expect collected == debt.units
}

// Lemmas about the schedule of a debt.
part of debt

// Splitting a debt, and putting off a part of it, collects no unit sooner.
proof fn apart_is_no_sooner(whole: Debt, rest: Debt, moved: Debt, day: Int) {
  require rest.units + moved.units == whole.units
  require rest.repay_days == whole.repay_days and moved.repay_days == whole.repay_days
  require rest.deadline == whole.deadline and moved.deadline >= whole.deadline
  claim rest.due_by(day) + moved.due_by(day) <= whole.due_by(day)

  prove moved.due_by(day) <= Debt { ..moved, deadline: whole.deadline }.due_by(day)

  odd_units_carry(
    rest.units,
    moved.units,
    whole.repay_days,
    (day - whole.deadline).clamp(0, whole.repay_days),
  )
}

// If two debts' odd units make up a whole one for each day, joining them collects it from the
// first.
proof fn odd_units_carry(a: Int, b: Int, repay_days: Int, days: Int) {
  require a >= 0 and b >= 0 and repay_days > 0 and 0 <= days <= repay_days

  spec carry = if a % repay_days + b % repay_days >= repay_days { 1 } else { 0 }
  claim (a + b) / repay_days * days == a / repay_days * days + b / repay_days * days + carry * days
  claim (a + b) % repay_days == a % repay_days + b % repay_days - carry * repay_days
}

// One person's usage, credit and debts in one department.
import ./debt { Debt }
import ./policy { Day, Policy, Units }

pub type Account {
  pub readonly usage: Units = 0,
  pub readonly credit: Units = 0,
  pub readonly debts: List<Debt> = [],
}

// The figures of one account, or the sums of a team's.
pub data Totals { usage: Units, credit: Units, owed: Units }

pub fn Totals.is_over(self, allowance: Units) -> Bool { @usage - @credit > allowance }

pub fn Totals.sum(parts: [Totals]) -> Totals {
  Totals {
    usage: parts.sum(part => part.usage),
    credit: parts.sum(part => part.credit),
    owed: parts.sum(part => part.owed),
  }
}

pub fn Account.new() -> Account { Account {} }

pub fn Account.totals(self, today: Int) -> Totals {
  Totals { usage: @usage, credit: @credit, owed: @debts.sum(debt => debt.owed(today)) }
}

pub fn Account.is_repaying(self, today: Day) -> Bool {
  @debts.any(debt => debt.is_being_repaid(today))
}

// How much of a job of this size would be above the allowance.
pub fn Account.excess(self, units: Units, allowance: Units) -> Units {
  claim result == (@usage + units - @credit - allowance).clamp(0, units)

  balance = @usage + units - @credit
  if balance <= allowance { 0 } else { min(balance - allowance, units) }
}

pub fn Account.reward(edit self, credit: Units) { @credit += credit }

pub fn Account.charge(edit self, units: Units) { @usage += units }

// Debts on the same terms are joined, so that many small jobs are repaid as evenly as one large
// one.
pub fn Account.borrow(edit self, loan: Debt) {
  match @debts.find_where(
    debt => debt.deadline == loan.deadline and debt.repay_days == loan.repay_days
  ) {
    some(at) => @debts[at].units += loan.units
    none => @debts.push(loan)
  }
}

// Moves the account from day `from` to day `to`. Each day is rounded by itself, so the result
// doesn't depend on how the days are grouped into calls.
pub fn Account.advance(edit self, policy: Policy, from: Int, to: Int) {
  var day = from
  while day < to {
    // An empty account stays empty until its next instalment, however far off that is.
    day = if @usage == 0 and @credit == 0 { @next_instalment_day(day) else break } else { day + 1 }
    if day > to { break }
    @usage = policy.faded(@usage) + @debts.sum(debt => debt.instalment(day))
    @credit = policy.faded(@credit)
  }

  // A debt is kept through the day of its last instalment, which still counts as repaying.
  @debts.retain(debt => debt.last_day() >= to)
}

// The first day after this one on which a debt is being repaid.
pub fn Account.next_instalment_day(self, day: Int) -> Int? {
  @debts.filter(debt => debt.last_day() > day).map(debt => max(debt.deadline, day) + 1).min()
}

// One person's usage in one department.
import ./policy { Day, Policy, Units }

pub type Account { pub readonly usage: Units = 0, pub readonly credit: Units = 0 }

// The figures of one account, or the sums of a team's.
pub data Totals { usage: Units, credit: Units }

pub fn Totals.is_over(self, allowance: Units) -> Bool { @usage - @credit > allowance }

pub fn Totals.sum(parts: [Totals]) -> Totals {
  Totals { usage: parts.sum(part => part.usage), credit: parts.sum(part => part.credit) }
}

pub fn Account.new() -> Account { Account {} }

pub fn Account.totals(self) -> Totals { Totals { usage: @usage, credit: @credit } }

pub fn Account.reward(edit self, credit: Units) { @credit += credit }

pub fn Account.charge(edit self, units: Units) { @usage += units }

// Moves the account from day `from` to day `to`. Each day is rounded by itself, so the result
// doesn't depend on how the days are grouped into calls.
pub fn Account.advance(edit self, policy: Policy, from: Day, to: Day) {
  var day = from
  while day < to and (@usage > 0 or @credit > 0) {
    day += 1
    @usage = policy.faded(@usage)
    @credit = policy.faded(@credit)
  }
}

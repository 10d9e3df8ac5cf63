// One person's usage in one department.
import ./policy { Day, Policy, Units }

pub type Account { pub readonly usage: Units = 0 }

pub fn Account.new() -> Account { Account {} }

pub fn Account.charge(edit self, units: Units) { @usage += units }

// Moves the account from day `from` to day `to`. Each day is rounded by itself, so the result
// doesn't depend on how the days are grouped into calls.
pub fn Account.advance(edit self, policy: Policy, from: Day, to: Day) {
  var day = from
  while day < to and @usage > 0 {
    day += 1
    @usage = policy.faded(@usage)
  }
}

// One person's usage, credit and debts in one department.
part proofs/account

import ./course { Course }
import ./debt {
  Debt, Loan, instalments_on, lent_until, loans_from, loans_until, owed_between, owed_for, owed_on,
}
import ./instalments { Instalments, Steady, stays_steady, steady_until }
import ./policy { Day, Policy, RepayDays, Units }

pub type Account {
  pub readonly usage: Units = 0,
  pub readonly credit: Units = 0,
  pub readonly debts: List<Debt> = [],
  pub readonly steady: Steady? = none,  // Spares most days a pass over the debts.
}
  // Every unit of a debt was lent by some holder's boost.
  claim every debt in @debts { debt.units == debt.parts.sum(lent => lent.units) }
  claim @steady is not some(known) or known.is_of(@debts)

// The figures of one account, or the sums of a team's.
pub data Totals { usage: Units, credit: Units, owed: Units }

// Whether these are the sums of the accounts' figures.
internal spec fn Totals.are_of(self, accounts: [Account], today: Int) -> Bool {
  @usage == accounts.sum(account => account.usage)
    and @credit == accounts.sum(account => account.credit)
    and @owed == accounts.sum(account => owed_on(account.debts, today))
}

pub fn Totals.is_over(self, allowance: Units) -> Bool { @usage - @credit > allowance }

pub fn Totals.sum(parts: [Totals]) -> Totals {
  Totals {
    usage: parts.sum(part => part.usage),
    credit: parts.sum(part => part.credit),
    owed: parts.sum(part => part.owed),
  }
}

pub fn Account.new() -> Account {
  claim result.usage == 0 and result.credit == 0 and result.debts.is_empty()

  Account {}
}

pub fn Account.totals(self, today: Int) -> Totals {
  claim result.usage == @usage and result.credit == @credit
  claim result.owed == owed_on(@debts, today)

  Totals { usage: @usage, credit: @credit, owed: @debts.sum(debt => debt.owed(today)) }
}

pub fn Account.is_repaying(self, today: Day) -> Bool {
  @debts.any(debt => debt.is_being_repaid(today))
}

// How much of a job of this size would be above the allowance.
pub fn Account.excess(self, units: Units, allowance: Units) -> Units {
  claim result == (@usage + units - @credit - allowance).clamp(0, units)

  balance = @usage + units - @credit
  if balance <= allowance { 0 } else { min(balance - allowance, units) }
}

pub fn Account.reward(edit self, credit: Units) { @credit += credit }

// Charges for a job. The part of it that's on loan becomes debt, and the rest becomes usage.
pub fn Account.charge(edit self, units: Units, on_loan: [Loan], repay_days: RepayDays) {
  require on_loan.sum(loan => loan.units) <= units
  claim @credit == old @credit
  claim @usage == old @usage + units - on_loan.sum(loan => loan.units)
  claim if on_loan.is_empty() { @debts == old @debts }
  claim every day: Int {
    lent_until(@debts, day) == lent_until(old @debts, day) + loans_until(on_loan, day)
  }

  claim every holder: Text, day: Int {
    owed_for(@debts, holder, day)
      == owed_for(old @debts, holder, day) + loans_from(on_loan, holder, day)
  }

  claim every debt in @debts {
    debt.repay_days == repay_days or any other in old @debts { other.repay_days == debt.repay_days }
  }

  claim every day: Int {
    on_loan.any(loan => loan.deadline < day) or @liability(day) == (old self).liability(day) + units
  }

  for at, loan in on_loan {
    invariant every day: Int {
      lent_until(@debts, day) == lent_until(old @debts, day) + loans_until(on_loan[..at], day)
    }

    invariant every holder: Text, day: Int {
      owed_for(@debts, holder, day)
        == owed_for(old @debts, holder, day) + loans_from(on_loan[..at], holder, day)
    }

    invariant every day: Int {
      on_loan.any(other => other.deadline < day)
        or @liability(day) == (old self).liability(day) + on_loan[..at].sum(other => other.units)
    }

    @borrow(loan, repay_days)
  }

  @usage += units - on_loan.sum(loan => loan.units)
}

// Debts on the same terms are joined, so that many small jobs are repaid as evenly as one large
// one.
pub fn Account.borrow(edit self, loan: Loan, repay_days: RepayDays) {
  claim @usage == old @usage and @credit == old @credit
  claim every day: Int {
    lent_until(@debts, day) == lent_until(old @debts, day) + loans_until([loan], day)
  }

  claim every holder: Text, day: Int {
    owed_for(@debts, holder, day)
      == owed_for(old @debts, holder, day) + loans_from([loan], holder, day)
  }

  claim every debt in @debts {
    debt.repay_days == repay_days or any other in old @debts { other.repay_days == debt.repay_days }
  }

  claim every day: Int {
    day > loan.deadline or @liability(day) == (old self).liability(day) + loan.units
  }

  @steady = none
  match @debts.find_where(
    debt => debt.deadline == loan.deadline
      and debt.batch == loan.batch
      and debt.repay_days == repay_days
  ) {
    some(at) => @debts[at].add(loan.holder, loan.units)
    none => @debts.push(Debt.of(loan, repay_days))
  }
}

// What's owed for this holder's boosts follows them to their new deadline. A debt whose deadline
// has passed stays as it is. None is joined with another, since that would bring odd units forward.
pub fn Account.put_off(edit self, holder: Str, today: Day, deadline: Day, extension: Size) {
  proved require today <= deadline
  claim (old self).puts_off(self, holder, today, deadline)
  claim (old self).is_repaid_no_later_than(self)
  claim every debt in @debts {
    any other in old @debts { other.repay_days == debt.repay_days }
  }

  @steady = none
  var split_off = List<Debt>()
  for at, edit debt in @debts {
    invariant every other in @debts + split_off {
      other.units == other.parts.sum(lent => lent.units)
        and any was in old @debts { was.repay_days == other.repay_days }
    }

    invariant @debts.size == old @debts.size and @debts[at..] == (old @debts)[at..]
    invariant owed_on(@debts, today) + owed_on(split_off, today) == owed_on(old @debts, today)
    invariant every day: Int {
      owed_on(old @debts, day) <= owed_on(@debts, day) + owed_on(split_off, day)
    }

    invariant every other: Text, day: Int {
      owed_for(@debts[..at], other, day) + owed_for(split_off, other, day)
        == owed_once_put_off((old @debts)[..at], other, day, holder, today, deadline)
    }

    spec was = debt
    spec earlier = split_off
    if today <= debt.deadline < deadline
        and debt.put_off(holder, deadline, extension) is some(moved) {
      split_off.push(moved)
    }

    prove every other: Text, day: Int {
      owed_for([debt], other, day) + owed_for(split_off, other, day)
        == owed_for(earlier, other, day)
          + owed_once_put_off([was], other, day, holder, today, deadline)
    }

    prove was == (old @debts)[at]
    prove every other: Text, day: Int {
      owed_once_put_off((old @debts)[..at + 1], other, day, holder, today, deadline)
        == owed_once_put_off((old @debts)[..at], other, day, holder, today, deadline)
          + owed_once_put_off([was], other, day, holder, today, deadline)
    } by {
      one_more_put_off(old @debts, at, other, day, holder, today, deadline)
    }
  }

  @debts.append(split_off)
  prove every other: Text, day: Int {
    owed_for(@debts, other, day)
      == owed_once_put_off(old @debts, other, day, holder, today, deadline)
  }
}

// Whether `later` differs only in that what's owed for this holder's boosts, against deadlines from
// today until before `deadline`, is now owed against that.
pub spec fn Account.puts_off(self, later: Account, holder: Str, today: Int, deadline: Int) -> Bool {
  opaque

  later.usage == @usage
    and (not @debts.is_empty() or later.debts.is_empty())
    and later.credit == @credit
    and later.liability(today) == @liability(today)
    and every other: Text, day: Int {
      before = owed_for(@debts, other, day)
      owed_for(later.debts, other, day)
        == if other != holder or not today <= day <= deadline {
          before
        } else if day == deadline {
          before + owed_between(@debts, holder, today, deadline)
        } else {
          0
        }
    }
}

// Whether `other` has at least as much left to repay, on every day.
pub spec fn Account.is_repaid_no_later_than(self, other: Account) -> Bool {
  every day: Int { owed_on(@debts, day) <= owed_on(other.debts, day) }
}

// All that this account has to answer for: its usage, and what's still to be collected.
pub spec fn Account.liability(self, today: Int) -> Int { @usage + owed_on(@debts, today) }

// A usage or a balance on `day`, if it was `total` on day `from` and nothing was recorded since.
// Each day it fades, and then that day's instalments are added.
pub spec fn total_on(day: Int, total: Int, debts: [Debt], policy: Policy, from: Int) -> Int {
  claim total < 0 or result >= 0
  decreases max(day - from, 0)

  if day <= from { return total }
  kept = total_on(day - 1, total, debts, policy, from) * (100 - policy.fade_percent) / 100
  kept + instalments_on(debts, day)
}

pub spec fn unsettled(debts: [Debt], day: Int) -> [Debt] {
  debts.filter(debt => debt.deadline + debt.repay_days >= day)
}

// Whether `later` is this account on day `to`, if it has been left alone since day `from`.
pub spec fn Account.becomes(self, later: Account, policy: Policy, from: Int, to: Int) -> Bool {
  later.usage == total_on(to, @usage, @debts, policy, from)
    and later.usage - later.credit == total_on(to, @usage - @credit, @debts, policy, from)
    and later.debts == unsettled(@debts, to)
    and later.steady?.day == if later.debts.is_empty() { none } else { some(to) }
}

// Whether none of the debts takes anything on this day.
pub spec fn nothing_is_due(debts: [Debt], day: Int) -> Bool { instalments_on(debts, day) == 0 }

// A debt can be being repaid on a day when nothing is due, since a small one's first instalments
// are 0.
pub spec fn any_is_being_repaid(debts: [Debt], day: Int) -> Bool {
  any debt in debts { debt.deadline < day <= debt.deadline + debt.repay_days }
}

// Moves the account from day `from` to day `to`. Each day is rounded by itself, so the result
// doesn't depend on how the days are grouped into calls. course.stet says how the parts fit.
pub fn Account.advance(edit self, policy: Policy, from: Int, to: Int) {
  require from <= to
  claim (old self).becomes(self, policy, from, to)
  claim @liability(to) <= (old self).liability(from) and @credit <= old @credit

  proof waiting_adds_nothing(to, self, policy, from)
  if @debts.is_empty() {
    _ = @fade_and_collect(Instalments.even(0), policy, from, to)
  } else if @steady is some(known) and known.lasts(from, to) {
    proof stays_steady(known, @debts, to)
    _ = @fade_and_collect(Instalments.even(known.amount), policy, from, to)
    @steady = Steady { ..known, day: to }
  } else {
    amount = @fade_and_collect(Instalments.of(@debts, from, last: to), policy, from, to)
    @drop_settled_debts(to)
    @steady = steady_until(@debts, to).map(until => Steady { day: to, amount, until })
  }
}

// Runs the usage and the credit on to day `to`, and returns what the debts take on that day.
inline fn Account.fade_and_collect(
  edit self,
  take instalments: Instalments,
  policy: Policy,
  from: Int,
  to: Int,
) -> Int {
  proved require from <= to and instalments.are_of(@debts, from, to)

  var course = Course { usage: @usage, credit: @credit, instalments }
  course.advance(policy, from, to, proof_only(self), proof_only(from), proof_only(to))
  @usage = course.usage
  @credit = course.credit
  course.instalments.amount
}

// A debt is kept through the day of its last instalment, which still counts as repaying.
fn Account.drop_settled_debts(edit self, today: Int) {
  @steady = none
  @debts.retain(debt => debt.last_day() >= today)
}

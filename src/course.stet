// An account as it runs on by itself. A day takes no longer with many debts than with one.
//
// Three types move an account through time:
// - `Instalments` says what its debts take on each day to come. Making one goes through them all.
// - A `Course` is its usage and credit with those instalments, and is where each day is worked out.
//   `Account.advance` runs one and keeps the result. A forecast runs one and throws it away.
// - `Steady` is all that the account remembers between advances: the daily instalment, and how long
//   that stays the same. Until then, `Instalments.even` stands in for going through the debts.
import ./account { Account, total_on, zero_stays_zero }
import ./instalments { Instalments }
import ./policy { Policy, Units }

pub data Course { usage: Units, credit: Units, instalments: Instalments }

// Whether this is the account on `day`, if it has been left alone since day `start`. The
// instalments have to be right through day `last`, or to the end.
pub spec fn Course.follows(
  self,
  account: Account,
  policy: Policy,
  start: Int,
  day: Int,
  last: Int?,
) -> Bool {
  @usage == total_on(day, account.usage, account.debts, policy, start)
    and @usage - @credit
      == total_on(day, account.usage - account.credit, account.debts, policy, start)
    and @instalments.are_of(account.debts, day, last)
}

// The account from today on.
pub fn Course.of(account: Account, today: Int) -> Course {
  instalments = Instalments.of(account.debts, today, last: none)
  Course { usage: account.usage, credit: account.credit, instalments }
}

// Each day the totals fade, and then that day's instalments are added. The last three parameters
// are those of `follows`, and only the proof has them.
//
// It's inline for speed. A daily log runs it for every account on every day, mostly for one day of
// even instalments, and as a call it makes such a log take about a sixth longer.
pub inline fn Course.advance(
  edit self,
  policy: Policy,
  from: Int,
  to: Int,
  account: ProofOnly<Account>,
  start: ProofOnly<Int>,
  last: ProofOnly<Int?>,
) {
  proved require start <= from <= to <= (last else to)
  proved require @follows(account, policy, start, from, last)
  claim @follows(account, policy, start, to, last)

  var day = from
  while day < to {
    decreases to - day
    invariant from <= day <= to and @follows(account, policy, start, day, last)

    // An empty account stays empty until its next instalment, however far off that is.
    if @usage == 0 and @credit == 0 {
      next_day = min(@instalments.next_due_day(day) else to, to)
      spec balance = account.usage - account.credit
      proof zero_stays_zero(next_day - 1, day, account.usage, account.debts, policy, start)
      proof zero_stays_zero(next_day - 1, day, balance, account.debts, policy, start)
      day = next_day
    } else {
      day += 1
    }

    // The balance is rounded as one number, and credit makes up the difference. Rounding credit by
    // itself could leave a lender above someone who had the same balance without lending.
    kept = policy.faded(@usage)
    @credit = kept - policy.faded_balance(@usage, @credit)
    @instalments.move_to(day)
    @usage = kept + @instalments.amount
  }
}

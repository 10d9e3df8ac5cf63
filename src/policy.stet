// The studio's settings, and the arithmetic that follows from them alone.
part proofs/allowance

import time

// An amount of rendering, in whatever whole unit the studio meters, such as core-minutes.
pub type Units = Int where it >= 0

// Days are numbered as by `time.Date.day_number`.
pub type Day = time.DayNumber

// An allowance is up to 100 times the capacity, and has to fit in an Int.
pub const max_capacity = 92_233_720_368_547_758
pub type Capacity = Int where 0 <= it <= max_capacity

// No allowance is larger than the largest capacity gives, however shares have changed.
pub type Allowance = Int where 0 <= it <= 100 * max_capacity

// If nothing faded, nobody would ever recover.
pub type FadePercent = Int where 1 <= it <= 100

// Above 100, two artists could gain credit just by rendering on each other's machines.
pub type RewardPercent = Int where 0 <= it <= 100

// A forecast steps through each day of a repayment, so one can take at most ten years.
pub type RepayDays = Int where 1 <= it <= 3650

pub data Policy {
  nightly_capacity: Capacity,          // What the whole studio can render in one night.
  fade_percent: FadePercent = 10,      // How much of a total is forgotten each day.
  reward_percent: RewardPercent = 50,  // How much of what one lends is given as credit.
  repay_days: RepayDays = 7,           // Over how many days a boost is collected back.
}

// Rounds down, so that every total reaches 0 in the end.
pub fn Policy.faded(self, units: Units) -> Units {
  claim result == units * (100 - @fade_percent) / 100
  claim units == 0 or result < units

  percent_of(units, 100 - @fade_percent)
}

// A balance is usage less credit. One that's below 0 rounds toward 0 too.
internal fn Policy.faded_balance(self, usage: Units, credit: Units) -> Int {
  claim result == (usage - credit) * (100 - @fade_percent) / 100

  if usage >= credit { @faded(usage - credit) } else { -@faded(credit - usage) }
}

// The credit for letting others render this much on one's workstation.
pub fn Policy.reward(self, lent: Units) -> Units {
  claim result == lent * @reward_percent / 100

  percent_of(lent, @reward_percent)
}

// The fading total at which rendering `nightly_share` every night levels off.
pub fn Policy.allowance(self, nightly_share: Capacity) -> Allowance {
  // Someone at or below the allowance can render their share again tomorrow, and still be.
  claim every usage in 0..=result { @faded(usage) + nightly_share <= result }

  // It is no more generous than that needs.
  claim result * @fade_percent <= nightly_share * 100

  nightly_share * 100 / @fade_percent
}

// A raise counts at once. After a cut, the allowance falls just as the usage of someone who was at
// it would, if they rendered their new share every night.
internal fn Policy.next_allowance(
  self,
  yesterday: Allowance,
  nightly_share: Capacity,
) -> Allowance {
  claim result == @allowance_after(yesterday, nightly_share)

  max(@allowance(nightly_share), @faded(yesterday) + nightly_share)
}

// Where an allowance is on day `to`, if the share stays as it is.
internal fn Policy.later_allowance(
  self,
  start: Allowance,
  nightly_share: Capacity,
  from: Int,
  to: Int,
) -> Allowance {
  claim result == allowance_on(to, start, nightly_share, self, from)

  var allowance = start
  for day in from..to {
    invariant allowance == allowance_on(day, start, nightly_share, self, from)

    next = @next_allowance(allowance, nightly_share)
    if next == allowance {  // It has levelled off, however many days are left.
      proof stays_level(to, day, start, nightly_share, self, from)
      break
    }

    allowance = next
  }

  allowance
}

pub spec fn Policy.allowance_after(self, yesterday: Int, nightly_share: Int) -> Int {
  max(nightly_share * 100 / @fade_percent, yesterday * (100 - @fade_percent) / 100 + nightly_share)
}

// An allowance on `day`, if it was `start` on day `from` and the share has stayed as it is.
pub spec fn allowance_on(
  day: Int,
  start: Int,
  nightly_share: Int,
  policy: Policy,
  from: Int,
) -> Int {
  claim start < 0 or nightly_share < 0 or result >= 0
  decreases max(day - from, 0)

  if day <= from { return start }
  policy.allowance_after(allowance_on(day - 1, start, nightly_share, policy, from), nightly_share)
}

fn percent_of(units: Units, percent: Int) -> Units {
  require 0 <= percent <= 100
  claim result == units * percent / 100

  // The hundreds are taken separately, since `units * percent` may not fit in an Int.
  units / 100 * percent + units % 100 * percent / 100
}

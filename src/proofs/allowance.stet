// Lemmas about how an allowance moves while its share stays as it is.
part of policy

// An allowance that a day leaves alone has levelled off for good.
pub proof fn stays_level(late: Int, early: Int, start: Int, share: Int, policy: Policy, from: Int) {
  spec level = allowance_on(early, start, share, policy, from)

  require from <= early <= late and policy.allowance_after(level, share) == level

  claim allowance_on(late, start, share, policy, from) == level

  decreases late - early

  if early < late { stays_level(late - 1, early, start, share, policy, from) }
}

// So a studio that never changes keeps the allowances that its plan gives.
pub proof fn a_share_keeps_its_allowance(day: Int, share: Capacity, policy: Policy, from: Int) {
  spec level = share * 100 / policy.fade_percent
  claim policy.allowance_after(level, share) == level
  claim allowance_on(day, level, share, policy, from) == level
}

// Stopping on the day `stop` changes nothing later.
pub proof fn allowance_resumes(
  day: Int,
  stop: Int,
  start: Int,
  share: Int,
  policy: Policy,
  from: Int,
) {
  require from <= stop <= day
  claim allowance_on(day, allowance_on(stop, start, share, policy, from), share, policy, stop)
    == allowance_on(day, start, share, policy, from)
  decreases day - stop

  if stop < day { allowance_resumes(day - 1, stop, start, share, policy, from) }
}

// Running yesterday's allowance forward stays one day behind running today's.
pub proof fn a_day_behind(day: Int, yesterday: Int, share: Int, policy: Policy, from: Int) {
  require from <= day
  claim allowance_on(day + 1, yesterday, share, policy, from)
    == allowance_on(day, policy.allowance_after(yesterday, share), share, policy, from)
  decreases day - from

  if from < day { a_day_behind(day - 1, yesterday, share, policy, from) }
}

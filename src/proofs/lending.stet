// Lending does no harm. Nothing runs this function: it makes the call for a proof.
part of standing

import ../account { credit_on }

// Lending raises no show's, department's or person's balance, today or on any later day that their
// forecast covers. So it can't throttle anyone, or put off their recovery.
pub fn lending_raises_no_balance(
  start: Ledger,
  lender: Str,
  units: Units,
  id: PartyId,
  day: Int,
) -> ProofOnly<Bool> {
  claim if succeeds { result }

  var next = copy start
  next.record_lending(lender, units)
  spec policy = start.studio.policy
  proof credit_lowers_balance(
    day,
    start.accounts_below(id),
    next.accounts_below(id),
    policy,
    start.today,
  )
  proof_only(
    balance_on(day, next.accounts_below(id), policy, next.today)
      <= balance_on(day, start.accounts_below(id), policy, start.today)
  )
}

proof fn credit_lowers_balance(
  day: Int,
  before: [Account],
  after: [Account],
  policy: Policy,
  today: Int,
) {
  require before.size == after.size
  require every at, was in before {
    after[at].usage == was.usage and after[at].debts == was.debts and after[at].credit >= was.credit
  }

  claim balance_on(day, after, policy, today) <= balance_on(day, before, policy, today)

  if before.size > 0 {
    spec last = before.size - 1
    credit_lowers_balance(day, before[..last], after[..last], policy, today)
    more_credit_stays_more(day, before[last].credit, after[last].credit, policy, today)
  }
}

proof fn more_credit_stays_more(day: Int, less: Int, more: Int, policy: Policy, from: Int) {
  require 0 <= less <= more
  claim credit_on(day, less, policy, from) <= credit_on(day, more, policy, from)
  decreases max(day - from, 0)

  if from < day { more_credit_stays_more(day - 1, less, more, policy, from) }
}

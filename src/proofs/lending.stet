// Lending does no harm. Nothing runs these functions: they make the calls for a proof.
part of standing

import ../account { lower_stays_lower }
import ../debt { Debt, instalments_on }

// Lending raises no show's, department's or person's balance, today or on any later day that their
// forecast covers. So it can't throttle anyone, or put off their recovery.
pub fn lending_raises_no_balance(
  start: Ledger,
  lender: Str,
  units: Units,
  id: PartyId,
  day: Int,
) -> ProofOnly<Bool> {
  claim if succeeds { result }

  var next = copy start
  next.record_lending(lender, units)
  spec policy = start.studio.policy
  proof credit_lowers_balance(
    day,
    start.accounts_below(id),
    next.accounts_below(id),
    policy,
    start.today,
  )
  proof_only(
    balance_on(day, next.accounts_below(id), policy, next.today)
      <= balance_on(day, start.accounts_below(id), policy, start.today)
  )
}

// Under a boost, credit makes a loan smaller. That raises no day's instalment.
pub proof fn a_smaller_loan_is_never_dearer(loan: Debt, fewer: Units, day: Day) {
  require fewer <= loan.units
  claim Debt { ..loan, units: fewer }.due_on(day) <= loan.due_on(day)
}

// Whoever has the lower balance and no larger instalments keeps the lower balance, however it's
// split into usage and credit.
pub fn fading_keeps_a_lender_ahead(
  take lender: Account,
  take other: Account,
  policy: Policy,
  from: Day,
  to: Day,
) -> ProofOnly<Bool> {
  proved require from <= to and lender.usage - lender.credit <= other.usage - other.credit
  proved require every day: Int {
    instalments_on(lender.debts, day) <= instalments_on(other.debts, day)
  }

  claim result

  proof lower_stays_lower(
    to,
    lender.usage - lender.credit,
    lender.debts,
    other.usage - other.credit,
    other.debts,
    policy,
    from,
  )
  lender.advance(policy, from, to)
  other.advance(policy, from, to)
  proof_only(lender.usage - lender.credit <= other.usage - other.credit)
}

proof fn credit_lowers_balance(
  day: Int,
  before: [Account],
  after: [Account],
  policy: Policy,
  today: Int,
) {
  require before.size == after.size
  require every at, was in before {
    after[at].usage == was.usage and after[at].debts == was.debts and after[at].credit >= was.credit
  }

  claim balance_on(day, after, policy, today) <= balance_on(day, before, policy, today)

  if before.size > 0 {
    spec last = before.size - 1
    credit_lowers_balance(day, before[..last], after[..last], policy, today)
    spec was = before[last]
    lower_stays_lower(
      day,
      was.usage - after[last].credit,
      was.debts,
      was.usage - was.credit,
      was.debts,
      policy,
      today,
    )
  }
}

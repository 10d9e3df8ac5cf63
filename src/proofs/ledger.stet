// Rules that span several calls. Nothing runs these functions: they make the calls for a proof.
part of ledger

import ./lists { filter_twice }

// Advancing a week, or any number of days, at once matches advancing that many single days.
pub fn at_once_matches_day_by_day(start: Ledger, days: Size) -> ProofOnly<Bool> {
  require Day.of(start.today + days) is not none
  claim succeeds and result

  var at_once = copy start, singly = copy start
  at_once.advance(days)
  for done in 0..days {
    invariant singly.today == start.today + done
    invariant if done == 0 { identical(singly, start) } else { start.becomes(singly) }

    spec before = singly
    singly.advance(1)
    proof if done > 0 { stretches_join(start, before, singly) }
  }

  proof_only(identical(at_once, singly))
}

proof fn stretches_join(first: Ledger, second: Ledger, third: Ledger) {
  require first.today <= second.today <= third.today
  require first.becomes(second), second.becomes(third)
  claim first.becomes(third)

  filter_twice(
    first.boosts.open,
    boost => boost.deadline >= second.today,
    boost => boost.deadline >= third.today,
  )
  prove every seat in 0..first.accounts.size {
    first.accounts[seat].becomes(
      third.accounts[seat],
      first.studio.policy,
      first.today,
      third.today,
    )
  } by {
    account.stretches_join(
      first.accounts[seat],
      second.accounts[seat],
      third.accounts[seat],
      first.studio.policy,
      first.today,
      second.today,
      third.today,
    )
  }
}

// Someone within their allowance and free of debt stays so through a day on which they render at
// most their nightly share, whatever boosts are open. Everyone starts out that way.
pub fn a_nightly_share_is_safe(
  start: Ledger,
  path: Str,
  id: PartyId,
  seat: SeatId,
  allowance: Units,
  units: Units,
) -> ProofOnly<Bool> {
  require start.studio.find(path) == id and id < start.studio.parties.size
  require start.studio.parties[id].role == :seat(seat) and seat < start.accounts.size
  require units <= start.allowances.nightly_shares[id]
  require allowance == start.allowance(id)
  require start.accounts[seat].usage <= allowance and start.accounts[seat].debts.is_empty()
  claim if succeeds { result }

  var next = copy start
  next.advance(1)
  next.record_job(path, units, :finished)
  proof_only(
    next.accounts[seat].usage <= next.allowance(id) and next.accounts[seat].debts.is_empty()
  )
}

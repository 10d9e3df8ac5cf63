// A team recovers on the day that its standing gave. Nothing runs these functions: they make the
// calls for a proof.
part of standing

import ../ledger { allowance_follows }
import ../policy { Policy, allowance_on, allowance_resumes }
import ../recovery { balance_on, is_over_on, same_future }
import ../studio { Studio, lies_in }

// A throttled show, department or person that stops rendering is throttled until the day it was
// told and not on it, whatever everyone else renders, lends or is granted meanwhile, and however
// its allowance is falling. It's throttled on the eve of its lasting day, and never again.
pub fn recovers_on_the_day_it_was_told(
  start: Ledger,
  path: Str,
  id: PartyId,
  calls: [Call],
) -> ProofOnly<Bool> {
  proved require start.studio.find(path) == id
  proved require every call in calls { call.leaves_alone(start.studio, id, path) }
  claim if succeeds { result }

  told = of(start, path).recovery else return proof_only(true)
  spec accounts = start.accounts_below(id)
  spec policy = start.studio.policy
  spec allowance = start.due_allowance(id)
  spec nightly_share = start.allowances.nightly_shares[id]
  proof balance_today(accounts, policy, start.today)
  prove told.is_exact(accounts, policy, start.today, allowance, nightly_share)
  prove balance_on(start.today, accounts, policy, start.today) > allowance

  var later = copy start
  for call in calls {
    invariant is_on_course(later, start, id, path)

    stay_on_course(edit later, call, start, id, path)
  }

  is_throttled = of(later, path).tier == :throttled
  proof balance_today(later.accounts_below(id), later.studio.policy, later.today)
  prove available(later.boosts.open, path) == 0
  prove is_throttled == (due_tier(later, id) == :throttled)
  prove is_throttled
    == is_over_on(later.today, accounts, policy, start.today, allowance, nightly_share)
  proof_only(
    start.today < told.first_day <= told.lasting_day
      and (is_throttled or later.today >= told.first_day and later.today != told.lasting_day - 1)
      and (not is_throttled or later.today != told.first_day and later.today < told.lasting_day)
  )
}

// Nobody in the party finishes a job, lends or is under a holder whose boosts are extended. No new
// boost covers the party as a whole, and the studio stays as it is.
pub spec fn Call.leaves_alone(self, studio: Studio, id: Int, path: Str) -> Bool {
  match self {
    :job(_, _, :killed_by_owner) | :wait(_) => true
    :job(who, _, :finished) | :lending(who, _) => every seat in studio.seats_below(id) {
      not studio.is_seat(who, seat)
    }
    :boost(holder, _, _) => not lies_in(path, holder)
    :extension(holder, _) => studio.find(holder) is not some(held)
      or every seat in studio.seats_below(id) { not studio.seats_below(held).has(seat) }
    :share(_, _) | :join(_, _) | :leave(_) | :capacity(_) => false
  }
}

// The party has no boost, and its balance and its allowance are heading where they were at the
// start.
spec fn is_on_course(later: Ledger, start: Ledger, id: Int, path: Str) -> Bool {
  policy = start.studio.policy
  identical(later.studio, start.studio)
    and later.today >= start.today
    and later.due_share(id) == start.due_share(id)
    and later.due_allowance(id) == allowance_on(
      later.today,
      start.due_allowance(id),
      start.due_share(id),
      policy,
      start.today,
    )
    and (every boost in later.boosts.open { boost.left == 0 or not lies_in(path, boost.holder) })
    and every day: Int {
      day < later.today
        or balance_on(day, later.accounts_below(id), policy, later.today)
          == balance_on(day, start.accounts_below(id), policy, start.today)
    }
}

fn stay_on_course(edit later: Ledger, call: Call, start: Ledger, id: PartyId, path: Str) {
  proved require is_on_course(later, start, id, path) and call.leaves_alone(start.studio, id, path)
  proved require id < start.studio.parties.size
  claim if succeeds { is_on_course(later, start, id, path) }

  spec before = later
  call.make(edit later)
  proof if before.today < later.today {
    allowance_follows(before, later, id)
    allowance_resumes(
      later.today,
      before.today,
      start.due_allowance(id),
      start.due_share(id),
      start.studio.policy,
      start.today,
    )
  }

  prove if later.today == before.today { later.accounts_below(id) == before.accounts_below(id) }
  prove every day: Int {
    if before.today < later.today <= day {
      balance_on(day, later.accounts_below(id), start.studio.policy, later.today)
        == balance_on(day, before.accounts_below(id), start.studio.policy, before.today)
    }
  } by {
    same_future(
      day,
      before.accounts_below(id),
      later.accounts_below(id),
      start.studio.policy,
      before.today,
      later.today,
    )
  }
}

proof fn balance_today(accounts: [Account], policy: Policy, today: Int) {
  claim balance_on(today, accounts, policy, today)
    == accounts.sum(account => account.usage) - accounts.sum(account => account.credit)
}

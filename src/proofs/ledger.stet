// Rules that span several calls. Nothing runs these functions: they make the calls for a proof.
part of ledger

import ../policy { a_day_behind, allowance_on, allowance_resumes }
import ../studio {
  counted_once_after_any_change, lies_in, no_seat_twice, paths_nest_after_any_change,
}
import ./lists { filter_twice }

// Advancing a week, or any number of days, at once matches advancing that many single days.
pub fn at_once_matches_day_by_day(start: Ledger, days: Size) -> ProofOnly<Bool> {
  require Day.of(start.today + days) is not none
  claim succeeds and result

  var at_once = copy start, singly = copy start
  at_once.advance(days)
  for done in 0..days {
    invariant singly.today == start.today + done
    invariant if done == 0 { identical(singly, start) } else { start.becomes(singly) }

    spec before = singly
    singly.advance(1)
    proof if done > 0 { stretches_join(start, before, singly) }
  }

  proof_only(identical(at_once, singly))
}

proof fn stretches_join(first: Ledger, second: Ledger, third: Ledger) {
  require first.today <= second.today <= third.today
  require first.becomes(second), second.becomes(third)
  claim first.becomes(third)

  filter_twice(
    first.boosts.open,
    boost => boost.deadline >= second.today,
    boost => boost.deadline >= third.today,
  )
  prove every id, allowance in first.allowances.yesterday {
    third.allowances.yesterday[id]
      == allowance_on(third.today, allowance, first.due_share(id), first.studio.policy, first.today)
  } by {
    allowance_resumes(
      third.today,
      second.today,
      allowance,
      first.due_share(id),
      first.studio.policy,
      first.today,
    )
  }

  prove every seat in 0..first.accounts.size {
    first.accounts[seat].becomes(
      third.accounts[seat],
      first.studio.policy,
      first.today,
      third.today,
    )
  } by {
    account.stretches_join(
      first.accounts[seat],
      second.accounts[seat],
      third.accounts[seat],
      first.studio.policy,
      first.today,
      second.today,
      third.today,
    )
  }
}

// Extending a holder's boosts, and putting off the debts of everyone under it, keeps the two in
// step.
proof fn loans_follow_their_boosts(
  boosts: Boosts,
  extended: Boosts,
  before: Account,
  after: Account,
  path: Str,
  holder: Str,
  today: Day,
  deadline: Day,
) {
  require is_permutation(
    extended.open,
    boosts.open.map(boost => boost.extended(holder, deadline, extended.extensions)),
  )
  require any boost in boosts.open { boost.holder == holder and boost.deadline < deadline }
  require if lies_in(path, holder) {
    before.puts_off(after, holder, today, deadline)
  } else {
    after == before
  }

  require boosts.stand_behind(before.debts, path, today)
  claim extended.stand_behind(after.debts, path, today)
}

// While nothing changes, an allowance goes where a forecast says that it will.
internal proof fn allowance_follows(before: Ledger, after: Ledger, id: PartyId) {
  require before.today < after.today and before.becomes(after) and id < before.studio.parties.size

  spec policy = before.studio.policy
  spec share = before.due_share(id)
  claim after.allowances.yesterday[id]
    == allowance_on(after.today - 1, before.due_allowance(id), share, policy, before.today)
  claim after.due_allowance(id)
    == allowance_on(after.today, before.due_allowance(id), share, policy, before.today)

  a_day_behind(after.today - 1, before.allowances.yesterday[id], share, policy, before.today)
}

// Keeping to a nightly share is safe. Nothing runs these functions: they make the calls for a
// proof.
part of standing

import ../studio { shared_out }

// A person who keeps to their nightly share, or a team whose people all do, is never throttled and
// never owes anything, however the share is split into jobs and whatever everyone else does. They
// have to start with room for today's share, as everyone does in a new ledger.
pub fn nightly_shares_are_safe(
  start: Ledger,
  path: Str,
  id: PartyId,
  calls: [Call],
) -> ProofOnly<Bool> {
  proved require start.studio.find(path) == id and all_have_room(start, id, [])
  proved require every made in 0..=calls.size { all_keep_to_their_shares(start, id, calls[..made]) }

  claim if succeeds { result }

  var later = copy start
  for made, call in calls {
    // This is the heart of the proof: no call takes anyone's room away.
    invariant all_have_room(later, id, calls[..made])

    keep_room(edit later, call, id, proof_only(calls[..made]))
  }

  proof team_is_clear(later, id, calls)
  found = of(later, path)
  proof clear_is_untroubled(found, later, id)
  proof_only(found.tier != :throttled and found.tier != :repaying and found.totals.owed == 0)
}

pub proof fn a_new_ledger_has_room(studio: Studio, today: Day, id: Int) {
  claim all_have_room(Ledger.new(studio, today), id, [])
}

// What this person's finished jobs add up to, since the day last changed.
pub spec fn rendered_today(calls: [Call], path: Str) -> Int {
  claim result >= 0

  last = calls.last() else return 0
  before = rendered_today(calls[..calls.size - 1], path)
  match last {
    :job(who, units, :finished) if who == path => before + units
    :wait(days) if days > 0 => 0
    else => before
  }
}

pub spec fn all_keep_to_their_shares(ledger: Ledger, id: Int, calls: [Call]) -> Bool {
  every at, person in ledger.studio.parties {
    if person.role is :seat(seat) and ledger.studio.seats_below(id).has(seat) {
      rendered_today(calls, person.path) <= ledger.allowances.nightly_shares[at]
    }
  }
}

// Each of the party's people is free of debt, and can render the rest of today's share without
// going over their allowance.
pub spec fn all_have_room(ledger: Ledger, id: Int, calls: [Call]) -> Bool {
  every at, person in ledger.studio.parties {
    if person.role is :seat(seat) and ledger.studio.seats_below(id).has(seat) {
      has_room(
        ledger.accounts[seat],
        ledger.allowances.nightly_shares[at],
        rendered_today(calls, person.path),
        ledger.studio.policy,
      )
    }
  }
}

pub spec fn has_room(account: Account, share: Int, rendered: Int, policy: Policy) -> Bool {
  account.debts.is_empty() and account.usage + share - rendered <= share * 100 / policy.fade_percent
}

fn keep_room(edit ledger: Ledger, call: Call, id: PartyId, earlier: ProofOnly<[Call]>) {
  spec calls = earlier + [call]
  proved require all_have_room(ledger, id, earlier)
  proved require all_keep_to_their_shares(ledger, id, earlier)
  proved require all_keep_to_their_shares(ledger, id, calls)
  claim if succeeds {
    identical(ledger.studio, old ledger.studio) and all_have_room(ledger, id, calls)
  }

  spec before = ledger
  call.make(edit ledger)
  prove every at, person in ledger.studio.parties {
    if person.role is :seat(seat) and ledger.studio.seats_below(id).has(seat) {
      has_room(
        ledger.accounts[seat],
        ledger.allowances.nightly_shares[at],
        rendered_today(calls, person.path),
        ledger.studio.policy,
      )
    }
  } by {
    if person.role is :seat(seat) and ledger.today > before.today {
      a_night_makes_room(
        before.accounts[seat],
        ledger.accounts[seat],
        ledger.allowances.nightly_shares[at],
        ledger.studio.policy,
        before.today,
        ledger.today,
      )
    }
  }
}

proof fn a_night_makes_room(
  before: Account,
  after: Account,
  share: Int,
  policy: Policy,
  from: Int,
  to: Int,
) {
  require from < to and before.becomes(after, policy, from, to)
  require share >= 0 and has_room(before, share, share, policy)
  claim has_room(after, share, 0, policy)

  account.usage_falls(to, from + 1, before.usage, before.debts, policy, from)
}

// The party is free of debt, and its usage is within its allowance even without any credit.
spec fn is_clear(ledger: Ledger, id: Int) -> Bool {
  nightly_share = ledger.allowances.nightly_shares.get(id) else return false
  accounts = ledger.accounts_below(id)
  accounts.all(account => account.debts.is_empty())
    and accounts.sum(account => account.usage) * ledger.studio.policy.fade_percent
      <= nightly_share * 100
}

proof fn clear_is_untroubled(found: Standing, ledger: Ledger, id: Int) {
  require found.is_of(ledger, id) and is_clear(ledger, id)
  claim found.tier != :throttled and found.tier != :repaying and found.totals.owed == 0

  spec accounts = ledger.accounts_below(id)
  prove found.totals.credit >= 0 and found.totals.usage <= found.allowance
  prove every account in accounts {
    account.liability(ledger.today) == account.usage and is_quiet(account.debts, ledger.today)
  }
}

// A team's share is at least the sum of its members', so its allowance is too.
proof fn team_is_clear(ledger: Ledger, id: Int, calls: [Call]) {
  require 0 <= id < ledger.studio.parties.size
  require all_have_room(ledger, id, calls), all_keep_to_their_shares(ledger, id, calls)
  claim is_clear(ledger, id)
  decreases ledger.studio.parties.size - id

  if ledger.studio.parties[id].role is :team(members) {
    studio.team_seats(ledger.studio, id)
    team_sums(ledger, id, account => account.usage)
    prove every member in members { is_clear(ledger, member) } by {
      prove every seat in ledger.studio.seats_below(member) {
        ledger.studio.seats_below(id).has(seat)
      }

      team_is_clear(ledger, member, calls)
    }

    allowances_add_up(ledger, members)
    studio.members_fit(ledger.studio, ledger.allowances.nightly_shares, id)
  }
}

proof fn allowances_add_up(ledger: Ledger, members: [PartyId]) {
  require every member in members { is_clear(ledger, member) }

  spec usage = members.sum(member => ledger.accounts_below(member).sum(account => account.usage))
  claim usage * ledger.studio.policy.fade_percent
    <= shared_out(ledger.allowances.nightly_shares, members) * 100
  claim every seat in members.flat_map(member => ledger.studio.seats_below(member)) {
    ledger.accounts[seat].debts.is_empty()
  }

  if members.size > 0 { allowances_add_up(ledger, members[..members.size - 1]) }
}

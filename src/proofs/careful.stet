// Keeping to a nightly share is safe. Nothing runs these functions: they make the calls for a
// proof.
part of standing

import ../recovery { usage_on, usage_stays_within }
import ../studio { SeatId, newcomers_add_nothing, old_seats_stay, seats_fit }

// A person who keeps to their nightly share, or a team whose people all do, is never throttled and
// never owes anything, however the share is split into jobs, whatever everyone else does and
// however the studio changes. They have to start with room for today's share, as everyone does in a
// new ledger and every newcomer does.
pub fn nightly_shares_are_safe(
  start: Ledger,
  path: Str,
  id: PartyId,
  calls: [Call],
) -> ProofOnly<Bool> {
  proved require start.studio.find(path) == id and all_have_room(start, id, start.accounts, [])
  claim if succeeds { result }

  var later = copy start
  spec var morning = start.accounts
  spec var have_kept = true
  for made, call in calls {
    invariant later.studio.parties.get(id)?.path == path

    // This is the heart of the proof: no call takes anyone's room away.
    invariant not have_kept
      or all_have_room(later, id, morning, calls[..made])
        and all_keep_to_their_shares(later, id, calls[..made])

    spec day = later.today
    keep_room(edit later, call, id, proof_only(morning), proof_only(calls[..made]))
    spec morning = if later.today == day { morning } else { later.accounts }
    spec have_kept = have_kept and all_keep_to_their_shares(later, id, calls[..made + 1])
  }

  found = of(later, path)
  proof if have_kept {
    team_is_clear(later, id, morning, calls)
    clear_is_untroubled(found, later, id)
  }

  proof_only(
    not have_kept or found.tier != :throttled and found.tier != :repaying and found.totals.owed == 0
  )
}

pub proof fn a_new_ledger_has_room(studio: Studio, today: Day, id: Int) {
  claim if Ledger.new(studio, today) returns ledger {
    all_have_room(ledger, id, ledger.accounts, [])
  }
}

pub proof fn a_newcomer_has_room(before: Ledger, after: Ledger, id: PartyId) {
  require before.keeps_its_past(after) and id >= before.studio.parties.size
  claim all_have_room(after, id, after.accounts, [])

  old_seats_stay(before.studio, after.studio, id)
}

// A person who ends a day free of debt, with usage within their allowance, is so again after a day
// on which they render at most their nightly share. For that one day, this says two things that
// `nightly_shares_are_safe` doesn't. It needs no `all_have_room`, so they may have gone over their
// share until now. And their usage itself fits, where credit or a boost could also avert a
// throttle.
pub fn usage_alone_stays_within_the_allowance(
  start: Ledger,
  path: Str,
  id: PartyId,
  seat: SeatId,
  allowance: Units,
  units: Units,
) -> ProofOnly<Bool> {
  require start.studio.find(path) == id and id < start.studio.parties.size
  require start.studio.parties[id].role == :seat(seat) and seat < start.accounts.size
  require units <= start.allowances.nightly_shares[id]
  require allowance == start.allowance(id)
  require start.accounts[seat].usage <= allowance and start.accounts[seat].debts.is_empty()
  claim if succeeds { result }

  var next = copy start
  next.advance(1)
  prove next.allowances.yesterday[id] == allowance
  prove next.accounts[seat].usage <= allowance * (100 - start.studio.policy.fade_percent) / 100
  next.record_job(path, units, :finished)
  proof_only(
    next.accounts[seat].usage <= next.due_allowance(id) and next.accounts[seat].debts.is_empty()
  )
}

// What this person's finished jobs add up to, since the day last changed.
pub spec fn rendered_today(calls: [Call], path: Str) -> Int {
  claim result >= 0

  last = calls.last() else return 0
  before = rendered_today(calls[..calls.size - 1], path)
  match last {
    :job(who, units, :finished) if who == path => before + units
    :wait(days) if days > 0 => 0
    else => before
  }
}

// Today's jobs are within the nightly shares as they now stand.
pub spec fn all_keep_to_their_shares(ledger: Ledger, id: Int, calls: [Call]) -> Bool {
  every at, person in ledger.studio.parties {
    if person.role is :seat(seat) and ledger.studio.seats_below(id).has(seat) {
      rendered_today(calls, person.path) <= ledger.due_share(at)
    }
  }
}

// The party and each of its people are free of debt, and began the day, with the accounts in
// `morning`, a whole nightly share below their allowance. Since then they've added only today's
// jobs.
pub spec fn all_have_room(ledger: Ledger, id: Int, morning: [Account], calls: [Call]) -> Bool {
  seats = ledger.studio.seats_below(id)
  morning.size <= ledger.accounts.size
    and (every seat in seats { ledger.accounts[seat].debts.is_empty() })
    and seats.sum(seat => usage_in(morning, seat)) <= carried_over(ledger, id)
    and every at, person in ledger.studio.parties {
      if person.role is :seat(seat) and seats.has(seat) {
        usage_in(morning, seat) <= carried_over(ledger, at)
          and ledger.accounts[seat].usage
            <= usage_in(morning, seat) + rendered_today(calls, person.path)
      }
    }
}

// Someone who joined today had no account this morning.
pub spec fn usage_in(accounts: [Account], seat: Int) -> Int { accounts.get(seat)?.usage else 0 }

// Today's allowance is at least this plus the nightly share, whatever that's changed to.
pub spec fn carried_over(ledger: Ledger, id: Int) -> Int {
  claim result >= 0

  (ledger.allowances.yesterday.get(id) else 0) * (100 - ledger.studio.policy.fade_percent) / 100
}

fn keep_room(
  edit ledger: Ledger,
  call: Call,
  id: PartyId,
  morning: ProofOnly<[Account]>,
  earlier: ProofOnly<[Call]>,
) {
  proved require id < ledger.studio.parties.size

  spec before = old ledger
  spec calls = earlier + [call]
  spec had_room =
    all_have_room(before, id, morning, earlier) and all_keep_to_their_shares(before, id, earlier)
  claim if succeeds {
    ledger.studio.parties.get(id)?.path == before.studio.parties[id].path
  }

  claim if succeeds and had_room and all_keep_to_their_shares(ledger, id, calls) {
    all_have_room(
      ledger,
      id,
      if ledger.today == before.today { morning } else { ledger.accounts },
      calls,
    )
  }

  call.make(edit ledger)
  prove if had_room and call.is_change() { all_have_room(ledger, id, morning, calls) } by {
    a_change_leaves_room(before, ledger, id, morning, earlier, call)
  }

  prove if had_room and ledger.today != before.today {
    all_have_room(ledger, id, ledger.accounts, calls)
  } by {
    a_night_makes_room(before, ledger, id, morning, earlier, calls)
  }
}

proof fn a_change_leaves_room(
  before: Ledger,
  after: Ledger,
  id: PartyId,
  morning: [Account],
  earlier: [Call],
  call: Call,
) {
  require before.keeps_its_past(after)
    and call.is_change()
    and all_have_room(before, id, morning, earlier)
  claim all_have_room(after, id, morning, earlier + [call])

  old_seats_stay(before.studio, after.studio, id)
  newcomers_add_nothing(before.studio, after.studio, id, seat => usage_in(morning, seat))
  prove every seat in after.studio.seats_below(id) {
    seat >= before.studio.seat_count or before.studio.seats_below(id).has(seat)
  }
}

proof fn a_night_makes_room(
  before: Ledger,
  after: Ledger,
  id: PartyId,
  morning: [Account],
  earlier: [Call],
  calls: [Call],
) {
  require before.today < after.today and before.becomes(after) and id < before.studio.parties.size
  require all_have_room(before, id, morning, earlier), all_keep_to_their_shares(before, id, earlier)
  claim all_have_room(after, id, after.accounts, calls)

  team_is_clear(before, id, morning, earlier)
  clear_wakes_with_room(before, after, id)
  prove every at, person in after.studio.parties {
    if person.role is :seat(seat) and after.studio.seats_below(id).has(seat) {
      usage_in(after.accounts, seat) <= carried_over(after, at)
    }
  } by {
    if person.role is :seat(seat) and after.studio.seats_below(id).has(seat) {
      prove before.accounts_below(at) == [before.accounts[seat]]
      clear_wakes_with_room(before, after, at)
    }
  }
}

// The party is free of debt, and its usage is within its allowance even without any credit.
spec fn is_clear(ledger: Ledger, id: Int) -> Bool {
  accounts = ledger.accounts_below(id)
  accounts.all(account => account.debts.is_empty())
    and accounts.sum(account => account.usage) <= ledger.due_allowance(id)
}

proof fn clear_wakes_with_room(before: Ledger, after: Ledger, id: PartyId) {
  require before.today < after.today and before.becomes(after)
  require id < before.studio.parties.size and is_clear(before, id)
  claim after.studio.seats_below(id).sum(seat => usage_in(after.accounts, seat))
    <= carried_over(after, id)

  spec accounts = before.accounts_below(id)
  spec policy = before.studio.policy
  allowance_follows(before, after, id)
  usage_stays_within(
    after.today,
    accounts,
    policy,
    before.today,
    before.today,
    before.due_allowance(id),
    before.due_share(id),
  )
  prove after.studio.seats_below(id).sum(seat => usage_in(after.accounts, seat))
    == usage_on(after.today, accounts, policy, before.today)
}

proof fn clear_is_untroubled(found: Standing, ledger: Ledger, id: Int) {
  require found.is_of(ledger, id) and is_clear(ledger, id)
  claim found.tier != :throttled and found.tier != :repaying and found.totals.owed == 0

  spec accounts = ledger.accounts_below(id)
  prove found.totals.credit >= 0 and found.totals.usage <= found.allowance
  prove every account in accounts {
    owed_on(account.debts, ledger.today) == 0
      and not any_is_being_repaid(account.debts, ledger.today)
  }
}

// A team's share is at least the sum of its members', so their jobs fit in its room.
proof fn team_is_clear(ledger: Ledger, id: PartyId, morning: [Account], calls: [Call]) {
  require id < ledger.studio.parties.size
  require all_have_room(ledger, id, morning, calls), all_keep_to_their_shares(ledger, id, calls)
  claim is_clear(ledger, id)

  spec seats = ledger.studio.seats_below(id)
  seats_fit(
    ledger.studio,
    ledger.allowances.nightly_shares,
    id,
    seat => usage_in(ledger.accounts, seat) - usage_in(morning, seat),
  )
  prove ledger.accounts_below(id).sum(account => account.usage)
    == seats.sum(seat => usage_in(ledger.accounts, seat))
}

// The library's entry point. A Ledger is told what happens today, and is moved on to later days.
part proofs/ledger

import ./account { Account }
import ./allowances { Allowances }
import ./boosts { Boost, Boosts, available }
import ./debt { lent_until, owed_for }
import ./policy { Allowance, Capacity, Day, Units }
import ./studio { Party, PartyId, SeatId, Share, Studio, has_padded_name, is_padded, team_path }

pub type Ledger {
  pub readonly studio: Studio,
  pub readonly today: Day,
  internal readonly accounts: List<Account>,  // One for each seat. A team has no total of its own.
  internal readonly allowances: Allowances,
  internal readonly boosts: Boosts = Boosts.new(),
  ever_rendered: Units = 0,  // No total of usage or debt can exceed this, so none can overflow.
  ever_credited: Units = 0,  // The same, for credit.
}
  claim @accounts.size == @studio.seat_count
  claim @allowances.suit(@studio)
  claim every boost in @boosts.open { boost.deadline >= @today }
  claim every boost in @boosts.open { boost.granted < (@today, @boosts.open.size) }
  claim every account in @accounts {
    account.liability(@today) <= @ever_rendered and account.credit <= @ever_credited
  }
  claim every account in @accounts {
    every debt in account.debts { debt.repay_days == @studio.policy.repay_days }
  }

  // A debt that isn't due yet has the deadline of an open boost of the holder that lent it, however
  // that has been extended. So no extension leaves a loan behind.
  claim every party in @studio.parties {
    if party.role is :seat(seat) {
      @boosts.stand_behind(@accounts[seat].debts, party.path, @today)
    }
  }

pub type Outcome = finished | killed_by_owner

// Why a call was refused. A refused call changes nothing.
pub type Refusal =
  | unknown(Text)
  | has_left(Text)
  | already_present(Text)
  | not_a_person(Text)
  | not_a_team(Text)
  | empty_name
  | padded_name
  | deadline_passed
  | nothing_to_extend(Text)
  | too_many_units
  | outside_calendar

Refusal is Shown {
  fn text(self) -> LogLine {
    match self {
      :unknown(path) => "{path} isn't in the studio"
      :has_left(path) => "{path} has left"
      :already_present(path) => "{path} is already in the studio"
      :not_a_person(path) => "{path} is a team, and a show/department/person is needed"
      :not_a_team(path) => "{path} is a person, and only a show or a department can be joined"
      :empty_name => "a name can't be empty"
      :padded_name => "a name can't begin or end with a space or a tab"
      :deadline_passed => "a boost's deadline can't be before the day it's granted"
      :nothing_to_extend(path) => "{path} has no open boost of its own with an earlier deadline"
      :too_many_units => "the studio's units add up to more than can be counted"
      :outside_calendar => "the calendar ends with the year 9999"
    }
  }
}

// Starts with no usage.
pub fn Ledger.new(take studio: Studio, today: Day) -> Ledger {
  claim identical(result.studio, old studio) and result.today == today
  claim result.ever_rendered == 0 and result.ever_credited == 0 and result.boosts.open.is_empty()
  claim every account in result.accounts {
    account.usage == 0 and account.credit == 0 and account.debts.is_empty()
  }

  claim every id, nightly_share in result.allowances.nightly_shares {
    result.allowances.yesterday[id] == nightly_share * 100 / result.studio.policy.fade_percent
  }

  accounts = List.filled(studio.seat_count, Account.new())
  allowances = Allowances.new(studio)
  Ledger { studio, today, accounts, allowances }
}

// Records a job that ended today. `submitter` is a path such as "aurora/lighting/ann".
pub fn Ledger.record_job(edit self, submitter: Str, units: Units, outcome: Outcome) fails Refusal {
  // Anyone in the studio can submit any job, as long as the studio's lifetime usage can be counted.
  spec charged = if outcome == :finished { units } else { 0 }
  claim succeeds == (@studio.has_person(submitter) and old @ever_rendered + charged < 1 << 63)
  claim (fails Refusal.unknown(_)) == not @studio.has_party(submitter)
  claim (fails Refusal.not_a_person(_)) == @studio.has_team(submitter)
  claim if fails and @studio.has_person(submitter) { fails Refusal.too_many_units }
  claim never panics
  claim if succeeds { @ever_rendered == old @ever_rendered + charged }

  claim if outcome == :killed_by_owner { identical(self, old self) }
  claim if fails { identical(self, old self) }
  claim @today == old @today and identical(@studio, old @studio)
  claim @ever_credited == old @ever_credited and @allowances == old @allowances

  // A finished job is charged in full, as usage or as debt, and to nobody else.
  claim if succeeds and outcome == :finished {
    @accounts.size == old @accounts.size and every seat in 0..@accounts.size {
      if @studio.is_seat(submitter, seat) {
        @accounts[seat].liability(@today) == (old @accounts)[seat].liability(@today) + units
      } else {
        @accounts[seat] == (old @accounts)[seat]
      }
    }
  }

  // Boosts cover all they can of the part above the allowance, and none of the rest. What they
  // lose is owed by the submitter, with the same deadlines. They cover nobody who has left.
  claim (old @boosts).lends_to(submitter, @boosts)
  claim if succeeds and outcome == :finished {
    every id, party in @studio.parties {
      if party.path == submitter and party.role is :seat(seat) {
        before = (old @accounts)[seat]
        after = @accounts[seat]
        above = before.usage + units - before.credit - @due_allowance(id)
        lent = if party.has_left {
          0
        } else {
          min(above.clamp(0, units), available(old @boosts.open, submitter))
        }

        after.usage == before.usage + units - lent
          and after.credit == before.credit
          and (lent > 0 or after.debts == before.debts)
          and every day: Int {
            lent_until(after.debts, day) - lent_until(before.debts, day)
              == (old @boosts).left_until(day) - @boosts.left_until(day)
          }
      }
    }
  }

  // It's owed for the boosts of the holder that lent it, so that an extension can find it.
  claim if succeeds {
    every seat, after in @accounts {
      if @studio.is_seat(submitter, seat) {
        every holder: Text, day: Int {
          owed_for(after.debts, holder, day) - owed_for((old @accounts)[seat].debts, holder, day)
            == (old @boosts).left_with(holder, day) - @boosts.left_with(holder, day)
        }
      }
    }
  }

  id = @find(submitter)
  seat = seat_of(@studio.parties[id])
  if outcome == :killed_by_owner { return }

  @ever_rendered = @ever_rendered.checked_add(units) else fail Refusal.too_many_units
  allowance = @allowance(id)
  edit account = @accounts[seat]

  // A boost covers only what's above the allowance, so a careful artist never runs up a debt.
  excess = if @studio.parties[id].has_left { 0 } else { account.excess(units, allowance) }
  loans = @boosts.draw(submitter, excess)
  account.charge(units, on_loan: loans, repay_days: @studio.policy.repay_days)
}

// Records that others rendered this much on the lender's workstation today.
pub fn Ledger.record_lending(edit self, lender: Str, units: Units) fails Refusal {
  // Anyone in the studio can lend, as long as the studio's lifetime credit can be counted.
  spec reward = units * (old @studio).policy.reward_percent / 100
  claim succeeds == (@studio.has_person(lender) and old @ever_credited + reward < 1 << 63)
  claim (fails Refusal.unknown(_)) == not @studio.has_party(lender)
  claim (fails Refusal.not_a_person(_)) == @studio.has_team(lender)
  claim if fails and @studio.has_person(lender) { fails Refusal.too_many_units }
  claim never panics
  claim if succeeds { @ever_credited == old @ever_credited + reward }

  claim if fails { identical(self, old self) }
  claim @today == old @today and identical(@studio, old @studio)
  claim @boosts == old @boosts
    and @ever_rendered == old @ever_rendered
    and @allowances == old @allowances

  // Lending adds to the lender's credit, and to nobody's usage or debts.
  claim if succeeds {
    @accounts.size == old @accounts.size and every seat, before in old @accounts {
      @accounts[seat].usage == before.usage
        and @accounts[seat].debts == before.debts
        and @accounts[seat].credit
          == before.credit + if @studio.is_seat(lender, seat) { reward } else { 0 }
    }
  }

  seat = seat_of(@studio.parties[@find(lender)])
  credit = @studio.policy.reward(units)
  @ever_credited = @ever_credited.checked_add(credit) else fail Refusal.too_many_units
  @accounts[seat].reward(credit)
}

// Lets a show, a department or a person borrow up to this much, from now through the deadline.
pub fn Ledger.grant_boost(edit self, holder: Str, units: Units, deadline: Day) fails Refusal {
  claim succeeds == (@studio.has_present(holder) and deadline >= @today)
  claim (fails Refusal.unknown(_)) == not @studio.has_party(holder)
  claim (fails Refusal.has_left(_)) == @studio.has_leaver(holder)
  claim if fails and @studio.has_present(holder) { fails Refusal.deadline_passed }
  claim never panics
  claim if fails { identical(self, old self) }

  // It adds this one boost, and leaves everyone's usage, credit and debts alone.
  spec place = (old @boosts).open.count(other => other.deadline <= deadline)
  claim identical(self, Ledger { ..old self, boosts: @boosts })
  claim if succeeds {
    @boosts.open.get(place) is some(boost)
      and boost.holder == holder
      and boost.left == units
      and boost.deadline == deadline
      and @boosts.open.without(place) == old @boosts.open
      and every other in old @boosts.open { other.granted < boost.granted }
  }

  _ = @find_present(holder)
  if deadline < @today { fail Refusal.deadline_passed }
  @boosts.grant(Boost { holder, left: units, deadline, granted: (@today, @boosts.open.size) })
}

// Gives a later deadline to each of the holder's own boosts whose deadline hasn't passed and is
// earlier. What they have already lent isn't collected until the new one has passed.
pub fn Ledger.extend_boosts(edit self, holder: Str, deadline: Day) fails Refusal {
  claim succeeds
    == (@studio.has_present(holder)
      and any boost in old @boosts.open { boost.holder == holder and boost.deadline < deadline })
  claim (fails Refusal.unknown(_)) == not @studio.has_party(holder)
  claim (fails Refusal.has_left(_)) == @studio.has_leaver(holder)
  claim if fails and @studio.has_present(holder) { fails Refusal.nothing_to_extend(_) }
  claim if fails { identical(self, old self) }
  claim identical(self, Ledger { ..old self, boosts: @boosts, accounts: @accounts })

  // They're still the same boosts, and nobody can borrow more than before.
  claim if succeeds {
    is_permutation(
      @boosts.open,
      (old @boosts.open).map(boost => boost.extended(holder, deadline, @boosts.extensions)),
    )
  }

  claim every path: Text {
    available(@boosts.open, path) == available(old @boosts.open, path)
  }

  // No repayment comes forward.
  claim every seat, before in old @accounts { before.is_repaid_no_later_than(@accounts[seat]) }

  // What they've lent moves with them, for everyone under the holder.
  claim if succeeds {
    @studio.find(holder) is some(id) and every seat, before in old @accounts {
      if @studio.seats_below(id).has(seat) {
        before.puts_off(@accounts[seat], holder, @today, deadline)
      } else {
        @accounts[seat] == before
      }
    }
  }

  id = @find_present(holder)
  if not @boosts.open.any(boost => boost.is_moved_by(holder, deadline)) {
    fail Refusal.nothing_to_extend(holder)
  }

  @boosts.extend(holder, deadline)
  seats = @studio.seats_in(id)
  for done, seat in seats {
    invariant every other, before in old @accounts {
      if seats[..done].has(other) {
        before.puts_off(@accounts[other], holder, @today, deadline)
          and before.is_repaid_no_later_than(@accounts[other])
      } else {
        @accounts[other] == before
      }
    }

    proof no_seat_twice(@studio, id, seat)
    prove not seats[..done].has(seat)
    prove @accounts[seat] == (old @accounts)[seat]
    @accounts[seat].put_off(holder, @today, deadline, @boosts.extensions)
  }

  prove every person, party in @studio.parties {
    if party.role is :seat(seat) {
      @boosts.stand_behind(@accounts[seat].debts, party.path, @today)
    }
  } by {
    if party.role is :seat(seat) {
      counted_once_after_any_change(@studio, person, seat, id)
      paths_nest_after_any_change(@studio, person, id)
      loans_follow_their_boosts(
        old @boosts,
        @boosts,
        (old @accounts)[seat],
        @accounts[seat],
        party.path,
        holder,
        @today,
        deadline,
      )
    }
  }
}

// Gives a show, a department or a person a new share, from now on.
pub fn Ledger.set_share(edit self, path: Str, share: Share) fails Refusal {
  claim succeeds == (old @studio).has_present(path)
  claim (fails Refusal.unknown(_)) == not (old @studio).has_party(path)
  claim (fails Refusal.has_left(_)) == (old @studio).has_leaver(path)
  claim if fails {
    identical(self, old self)
  } else {
    (old @studio).gives_share(@studio, path, share)
  }

  claim (old self).keeps_its_past(self)

  @studio.set_share(@find_present(path), share)
  @allowances.divide(@studio)
}

// Adds a show, a department or a person, who starts empty. Whoever has left comes back with their
// totals and allowance as those now stand, but without their members.
pub fn Ledger.join(edit self, path: Str, share: Share) fails Refusal {
  // It needs a name with no stray space, a team that's present unless it's a show, and not to be
  // present itself.
  spec before = old @studio
  spec is_named = path.size > 0 and path[path.size - 1] != '/'
  claim succeeds
    == (is_named
      and not has_padded_name(path)
      and not before.has_present(path)
      and (team_path(path) is not some(team) or before.has_present(team) and before.has_team(team)))
  claim (fails Refusal.empty_name) == not is_named
  claim (fails Refusal.padded_name) == has_padded_name(path)
  claim if fails Refusal.already_present(_) { before.has_present(path) }
  claim if fails Refusal.unknown(_) { team_path(path) is some(team) and not before.has_party(team) }
  claim if fails Refusal.has_left(_) { team_path(path) is some(team) and before.has_leaver(team) }
  claim if fails Refusal.not_a_team(_) { team_path(path) is some(team) and before.has_person(team) }
  claim never (fails Refusal.not_a_person(_)
    | Refusal.deadline_passed
    | Refusal.nothing_to_extend(_)
    | Refusal.too_many_units
    | Refusal.outside_calendar)
  claim if fails { identical(self, old self) } else { before.gives_share(@studio, path, share) }
  claim (old self).keeps_its_past(self)

  team = @team_to_join(path)
  if @studio.find(path) is some(id) and not @studio.parties[id].has_left {
    fail Refusal.already_present(path)
  }

  @studio.join(path, team, share)
  @accounts.grow_to(@studio.seat_count, Account.new())
  @allowances.divide(@studio)
}

// Takes a show, a department or a person out of the studio, along with everyone in it. Their totals
// go on fading, and their debts are still collected.
pub fn Ledger.leave(edit self, path: Str) fails Refusal {
  claim succeeds == (old @studio).has_present(path)
  claim (fails Refusal.unknown(_)) == not (old @studio).has_party(path)
  claim (fails Refusal.has_left(_)) == (old @studio).has_leaver(path)
  claim if fails { identical(self, old self) } else { (old @studio).sees_off(@studio, path) }
  claim (old self).keeps_its_past(self)

  _ = @find_present(path)
  @studio.leave(path)
  @allowances.divide(@studio)
}

// Changes what the whole studio can render in one night, from now on.
pub fn Ledger.set_capacity(edit self, capacity: Capacity) {
  claim @studio.policy.nightly_capacity == capacity and @studio.parties == old @studio.parties
  claim (old self).keeps_its_past(self)

  @studio.set_capacity(capacity)
  @allowances.divide(@studio)
}

// Whether `later` differs only by changes to the studio. Everyone has the account that they had,
// and the allowance that they ended yesterday with. A newcomer's are both empty.
internal spec fn Ledger.keeps_its_past(self, later: Ledger) -> Bool {
  @studio.grows_into(later.studio)
    and later.today == @today
    and later.boosts == @boosts
    and later.ever_rendered == @ever_rendered
    and later.ever_credited == @ever_credited
    and (every seat, account in later.accounts {
      account == (@accounts.get(seat) else Account.new())
    })
    and every id, allowance in later.allowances.yesterday {
      allowance == (@allowances.yesterday.get(id) else 0)
    }
}

// Moves on by this many days.
pub fn Ledger.advance(edit self, days: Size) fails Refusal {
  claim fails == (Day.of(old @today + days) is none)
  claim terminates
  claim if fails or days == 0 {
    identical(self, old self)
  } else {
    @today == old @today + days and (old self).becomes(self)
  }

  // A caller may do this before each event, which mustn't cost a pass over every account.
  if days == 0 { return }

  later = Day.of(@today + days) else fail Refusal.outside_calendar
  for edit account in @accounts { account.advance(@studio.policy, @today, later) }
  @allowances.advance(@studio, @today, later)
  @boosts.expire(later)
  @today = later
}

// Whether `later` is what this ledger turns into, if nothing is recorded in between.
internal spec fn Ledger.becomes(self, later: Ledger) -> Bool {
  identical(later, Ledger {
    ..self,
    today: later.today,
    accounts: later.accounts,
    boosts: later.boosts,
    allowances: later.allowances,
  })
    and later.boosts.open == @boosts.open.filter(boost => boost.deadline >= later.today)
    and @allowances.become(later.allowances, @studio.policy, @today, later.today)
    and later.accounts.size == @accounts.size
    and every seat in 0..@accounts.size {
      @accounts[seat].becomes(later.accounts[seat], @studio.policy, @today, later.today)
    }
}

internal fn Ledger.allowance(self, id: PartyId) -> Allowance {
  claim result == @due_allowance(id)

  @allowances.today(id, @studio.policy)
}

internal spec fn Ledger.due_allowance(self, id: Int) -> Int {
  @studio.policy.allowance_after(@allowances.yesterday.get(id) else 0, @due_share(id))
}

internal spec fn Ledger.due_share(self, id: Int) -> Int {
  @allowances.nightly_shares.get(id) else 0
}

// A person's account, or those of everyone in a team.
internal spec fn Ledger.accounts_below(self, id: Int) -> [Account] {
  @studio.seats_below(id).map(seat => @accounts[seat])
}

internal fn Ledger.find(self, path: Str) -> PartyId {
  @studio.find(path) else fail Refusal.unknown(path)
}

fn Ledger.find_present(self, path: Str) -> PartyId {
  id = @find(path)
  if @studio.parties[id].has_left { fail Refusal.has_left(path) }
  id
}

// A show joins no team.
fn Ledger.team_to_join(self, path: Str) -> PartyId? {
  (before, after) = path.cut_last('/')
  name = after else before
  if name.is_empty() { fail Refusal.empty_name }
  if is_padded(name) { fail Refusal.padded_name }
  if after is none { return none }
  team = @find_present(before)
  if @studio.parties[team].role is :seat(_) { fail Refusal.not_a_team(before) }
  team
}

fn seat_of(party: Party) -> SeatId {
  :seat(seat) = party.role else fail Refusal.not_a_person(party.path)
  seat
}

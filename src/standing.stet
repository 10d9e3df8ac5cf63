// Where each show, department and person stands today.
part proofs/calls, proofs/careful, proofs/lending, proofs/past, proofs/standing, proofs/told

import ./account { Account, Totals, any_is_being_repaid }
import ./boosts { available }
import ./debt { owed_on }
import ./ledger { Ledger }
import ./policy { Units }
import ./recovery { Recovery }
import ./studio { Party, PartyId }

// The first of these that applies.
pub type Tier =
  | left       // It has left the studio.
  | boosted    // A boost with units left covers it.
  | throttled  // Its usage, less its credit, is above its allowance.
  | repaying   // A boost is being collected back from it.
  | in_credit  // Its credit is above its usage.
  | normal

pub type Standing {
  pub readonly path: Text,
  pub readonly tier: Tier,
  pub readonly totals: Totals,
  pub readonly allowance: Units,
  pub readonly recovery: Recovery?,      // When it would recover, if it stopped rendering.
  pub readonly members: List<Standing>,  // A show's departments, or a department's people.
}
  // Exactly those above their allowance are throttled, unless they've left or are boosted.
  claim @tier is :left | :boosted
    or (@tier == :throttled) == (@totals.usage - @totals.credit > @allowance)

  // Whoever is throttled is told when it would end.
  claim (@tier == :throttled) == (@recovery is not none)

  // A team's totals are the sums of its members'.
  claim @members.is_empty() or @totals.usage == @members.sum(member => member.totals.usage)
  claim @members.is_empty() or @totals.credit == @members.sum(member => member.totals.credit)
  claim @members.is_empty() or @totals.owed == @members.sum(member => member.totals.owed)

// The tier that the rules give a party, worked out from the ledger alone.
pub spec fn due_tier(ledger: Ledger, id: Int) -> Tier {
  party = ledger.studio.parties.get(id) else return :normal
  accounts = ledger.accounts_below(id)
  balance = accounts.sum(account => account.usage) - accounts.sum(account => account.credit)
  if party.has_left { return :left }
  if available(ledger.boosts.open, party.path) > 0 { return :boosted }
  if balance > ledger.due_allowance(id) { return :throttled }

  if accounts.any(account => any_is_being_repaid(account.debts, ledger.today)) { return :repaying }
  if balance < 0 { :in_credit } else { :normal }
}

// Whether this is where the party stands, by the accounts of the people in it and no others.
pub spec fn Standing.is_of(self, ledger: Ledger, id: Int) -> Bool {
  party = ledger.studio.parties.get(id) else return false
  policy = ledger.studio.policy
  accounts = ledger.accounts_below(id)
  @path == party.path
    and @allowance == ledger.due_allowance(id)
    and @totals.are_of(accounts, ledger.today)
    and @tier == due_tier(ledger, id)
    and (@recovery is not some(days)
      or days.is_exact(
        accounts,
        policy,
        ledger.today,
        @allowance,
        ledger.allowances.nightly_shares[id],
      ))
}

// The same, of this standing and all that it lists. A team lists each of its members, in order.
pub spec fn Standing.is_wholly_of(self, ledger: Ledger, id: Int) -> Bool {
  party = ledger.studio.parties.get(id) else return false
  @is_of(ledger, id) and match party.role {
    :seat(_) => @members.is_empty()
    :team(member_ids) => @members.size == member_ids.size
      and every at, member in @members { member.is_wholly_of(ledger, member_ids[at]) }
  }
}

// The standing of every show, in the order that they joined.
pub fn all(ledger: Ledger) -> List<Standing> {
  claim result.size == ledger.studio.shows.size
  claim every at, show in result { show.is_wholly_of(ledger, ledger.studio.shows[at]) }

  ledger.studio.shows.map(show => of_party(ledger, show))
}

// The standing of one show, department or person, such as "aurora/lighting".
pub fn of(ledger: Ledger, path: Str) -> Standing {
  claim succeeds == ledger.studio.has_party(path)
  claim if succeeds {
    ledger.studio.find(path) is some(id) and result.is_wholly_of(ledger, id)
  }

  of_party(ledger, ledger.find(path))
}

fn of_party(ledger: Ledger, id: PartyId) -> Standing {
  claim result.is_wholly_of(ledger, id)

  party = ledger.studio.parties[id]
  var members = List<Standing>()
  totals = match party.role {
    :seat(seat) => ledger.accounts[seat].totals(ledger.today)
    :team(member_ids) => {
      // allow(may-not-terminate): A studio has three levels.
      members = member_ids.map(member => of_party(ledger, member))
      proof members_add_up(ledger, id, members)
      Totals.sum(members.map(member => member.totals))
    }
  }

  allowance = ledger.allowance(id)
  accounts = ledger.studio.seats_in(id).map(seat => ledger.accounts[seat])
  prove accounts == ledger.accounts_below(id)
  prove totals.are_of(accounts, ledger.today)
  tier = tier_of(ledger, party, accounts, totals, allowance)
  prove tier == due_tier(ledger, id)
  outlook = if tier == :throttled {
    some(
      recovery.forecast(
        accounts,
        ledger.studio.policy,
        ledger.today,
        allowance,
        ledger.allowances.nightly_shares[id],
      )
    )
  } else {
    none
  }

  Standing { path: party.path, tier, totals, allowance, recovery: outlook, members }
}

fn tier_of(
  ledger: Ledger,
  party: Party,
  accounts: [Account],
  totals: Totals,
  allowance: Units,
) -> Tier {
  if party.has_left { return :left }
  if ledger.boosts.covers(party.path) { return :boosted }
  if totals.is_over(allowance) { return :throttled }
  if accounts.any(account => account.is_repaying(ledger.today)) { return :repaying }
  if totals.credit > totals.usage { :in_credit } else { :normal }
}

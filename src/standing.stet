// Where each show, department and person stands today.
import ./account { Totals }
import ./ledger { Ledger }
import ./policy { Units }
import ./recovery { Recovery }
import ./studio { PartyId }

// The first of these that applies.
pub type Tier =
  | boosted    // A boost with units left covers it.
  | throttled  // Its usage, less its credit, is above its allowance.
  | repaying   // A boost is being collected back from it.
  | in_credit  // Its credit is above its usage.
  | normal

pub type Standing {
  pub readonly path: Text,
  pub readonly tier: Tier,
  pub readonly totals: Totals,
  pub readonly allowance: Units,
  pub readonly recovery: Recovery?,      // When it would recover, if it stopped rendering.
  pub readonly members: List<Standing>,  // A show's departments, or a department's people.
}
  // Exactly those above their allowance are throttled, unless they're boosted.
  claim @tier == :boosted or (@tier == :throttled) == (@totals.usage - @totals.credit > @allowance)

  // Whoever is throttled is told when it would end.
  claim (@tier == :throttled) == (@recovery is not none)

  // A team's totals are the sums of its members'.
  claim @members.is_empty() or @totals.usage == @members.sum(member => member.totals.usage)
  claim @members.is_empty() or @totals.credit == @members.sum(member => member.totals.credit)
  claim @members.is_empty() or @totals.owed == @members.sum(member => member.totals.owed)

// The standing of every show, in the plan's order.
pub fn all(ledger: Ledger) -> List<Standing> {
  ledger.studio.shows.map(show => of_party(ledger, show))
}

// The standing of one show, department or person, such as "aurora/lighting".
pub fn of(ledger: Ledger, path: Str) -> Standing { of_party(ledger, ledger.find(path)) }

fn of_party(ledger: Ledger, id: PartyId) -> Standing {
  // A person's figures are their account's, and a team lists all its members and no others.
  claim result.path == ledger.studio.parties[id].path
  claim result.allowance == ledger.studio.policy.allowance(ledger.studio.parties[id].nightly_share)
  claim match ledger.studio.parties[id].role {
    :seat(seat) => result.totals == ledger.accounts[seat].totals(ledger.today)
    :team(member_ids) => result.members.size == member_ids.size
      and result.totals.usage == result.members.sum(member => member.totals.usage)
      and every at, member in member_ids {
        ledger.studio.parties.get(member)?.path == result.members[at].path
      }
  }

  party = ledger.studio.parties[id]
  var members = List<Standing>()
  totals = match party.role {
    :seat(seat) => ledger.accounts[seat].totals(ledger.today)
    :team(member_ids) => {
      members = member_ids.map(member => of_party(ledger, member))
      Totals.sum(members.map(member => member.totals))
    }
  }

  allowance = ledger.studio.policy.allowance(party.nightly_share)
  accounts = ledger.studio.seats_in(id).map(seat => ledger.accounts[seat])
  is_repaying = accounts.any(account => account.is_repaying(ledger.today))
  tier = tier_of(totals, allowance, ledger.boosts.covers(party.path), is_repaying)
  outlook = if tier == :throttled {
    some(recovery.forecast(accounts, ledger.studio.policy, ledger.today, allowance))
  } else {
    none
  }

  Standing { path: party.path, tier, totals, allowance, recovery: outlook, members }
}

fn tier_of(totals: Totals, allowance: Units, is_boosted: Bool, is_repaying: Bool) -> Tier {
  if is_boosted { return :boosted }
  if totals.is_over(allowance) { return :throttled }
  if is_repaying { return :repaying }
  if totals.credit > totals.usage { :in_credit } else { :normal }
}

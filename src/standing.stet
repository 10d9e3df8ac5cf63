// Where each show, department and person stands today.
import ./ledger { Ledger }
import ./policy { Units }
import ./studio { PartyId }

pub type Tier = normal | throttled

pub type Standing {
  pub readonly path: Text,
  pub readonly tier: Tier,
  pub readonly usage: Units,
  pub readonly allowance: Units,
  pub readonly members: List<Standing>,  // A show's departments, or a department's people.
}
  // A team's total is the sum of its members'.
  claim @members.is_empty() or @usage == @members.sum(member => member.usage)

// The standing of every show, in the plan's order.
pub fn all(ledger: Ledger) -> List<Standing> {
  ledger.studio.shows.map(show => of_party(ledger, show))
}

// The standing of one show, department or person, such as "aurora/lighting".
pub fn of(ledger: Ledger, path: Str) -> Standing { of_party(ledger, ledger.find(path)) }

fn of_party(ledger: Ledger, id: PartyId) -> Standing {
  party = ledger.studio.parties[id]
  var members = List<Standing>()
  usage = match party.role {
    :seat(seat) => ledger.accounts[seat].usage
    :team(member_ids) => {
      for member in member_ids { members.push(of_party(ledger, member)) }
      members.sum(member => member.usage)
    }
  }

  allowance = ledger.studio.policy.allowance(party.nightly_share)
  tier: Tier = if usage > allowance { :throttled } else { :normal }
  Standing { path: party.path, tier, usage, allowance, members }
}

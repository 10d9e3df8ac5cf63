// All that can be done to a ledger, so that a proof can cover every history. A refused call
// changes nothing, so the proofs need only follow those that are accepted.
part of standing

import ../ledger { Outcome }
import ../policy { Capacity, Day }
import ../studio { Share }

pub type Call =
  | job(who: Text, units: Units, outcome: Outcome)
  | lending(who: Text, units: Units)
  | boost(holder: Text, units: Units, deadline: Day)
  | extension(holder: Text, deadline: Day)
  | share(path: Text, share: Share)
  | join(path: Text, share: Share)
  | leave(path: Text)
  | capacity(Capacity)
  | wait(days: Size)

pub spec fn Call.is_change(self) -> Bool {
  self is :share(_, _) | :join(_, _) | :leave(_) | :capacity(_)
}

fn Call.make(self, edit ledger: Ledger) {
  match self {
    :job(who, units, outcome) => ledger.record_job(who, units, outcome)
    :lending(who, units) => ledger.record_lending(who, units)
    :boost(holder, units, deadline) => ledger.grant_boost(holder, units, deadline)
    :extension(holder, deadline) => ledger.extend_boosts(holder, deadline)
    :share(path, share) => ledger.set_share(path, share)
    :join(path, share) => ledger.join(path, share)
    :leave(path) => ledger.leave(path)
    :capacity(capacity) => ledger.set_capacity(capacity)
    :wait(days) => ledger.advance(days)
  }
}

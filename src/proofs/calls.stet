// All that can be done to a ledger, so that a proof can cover every history. A refused call
// changes nothing, so the proofs need only follow those that are accepted.
part of standing

import ../ledger { Outcome }
import ../policy { Day }

pub type Call =
  | job(who: Text, units: Units, outcome: Outcome)
  | lending(who: Text, units: Units)
  | boost(holder: Text, units: Units, deadline: Day)
  | wait(days: Size)

fn Call.make(self, edit ledger: Ledger) {
  match self {
    :job(who, units, outcome) => ledger.record_job(who, units, outcome)
    :lending(who, units) => ledger.record_lending(who, units)
    :boost(holder, units, deadline) => ledger.grant_boost(holder, units, deadline)
    :wait(days) => ledger.advance(days)
  }
}

// Folds overnight rendering into fading totals, and says where each show, department and person
// stands. Build a Studio from a Plan, tell a Ledger what happens, and ask it for standings.

pub module

import ./src/account
import ./src/ledger
import ./src/policy
import ./src/recovery
import ./src/standing
import ./src/studio

pub type Allowance = policy.Allowance

pub type Units = policy.Units
pub type Day = policy.Day
pub type Policy = policy.Policy
pub type Capacity = policy.Capacity
pub type FadePercent = policy.FadePercent
pub type RewardPercent = policy.RewardPercent
pub type RepayDays = policy.RepayDays

pub const max_capacity = policy.max_capacity

pub type Plan = studio.Plan
pub type Show = studio.Show
pub type Department = studio.Department
pub type Person = studio.Person
pub type Name = studio.Name
pub type Share = studio.Share
pub type Studio = studio.Studio
pub type ListedTwice = studio.ListedTwice

pub type Ledger = ledger.Ledger
pub type Outcome = ledger.Outcome
pub type Refusal = ledger.Refusal

pub type Standing = standing.Standing
pub type Tier = standing.Tier
pub type Totals = account.Totals
pub type Recovery = recovery.Recovery

// The standing of every show: the plan's in its order, and then those that joined.
pub fn standings(ledger: Ledger) -> List<Standing> { standing.all(ledger) }

// The standing of one show, department or person, such as "aurora/lighting".
pub fn standing_of(ledger: Ledger, path: Str) -> Standing fails Refusal {
  standing.of(ledger, path)
}

// A small studio for the tests. Ann works in two departments.
import ./ledger { Ledger }
import ./policy { Policy }
import ./studio { Department, Person, Plan, Show, Studio }

pub const ann = "aurora/lighting/ann"
pub const bo = "aurora/lighting/bo"
pub const lighting = "aurora/lighting"

// For an account by itself, which loses a tenth each day.
pub const tenth = Policy { nightly_capacity: 0, fade_percent: 10 }

// Ann's seat in lighting gets 100 a night, and so has an allowance of 1,000.
pub fn small_plan() -> Plan {
  lighters = Department {
    name: "lighting",
    share: 2,
    people: [Person { name: "ann", share: 1 }, Person { name: "bo", share: 1 }],
  }

  fx = Department { name: "fx", share: 1, people: [Person { name: "ann", share: 1 }] }
  comp = Department { name: "comp", share: 1, people: [Person { name: "cy", share: 1 }] }
  Plan {
    policy: Policy { nightly_capacity: 400, fade_percent: 10 },
    shows: [
      Show { name: "aurora", share: 3, departments: [lighters, fx] },
      Show { name: "brine", share: 1, departments: [comp] },
    ],
  }
}

pub fn small_ledger() -> Ledger { Ledger.new(Studio.new(small_plan()), today: 0) }

// A small studio for the tests. Ann works in two departments.
import ./policy { Policy }
import ./studio { Department, Person, Plan, Show }

// Ann's seat in lighting gets 100 a night, and so has an allowance of 1,000.
pub fn small_plan() -> Plan {
  lighting = Department {
    name: "lighting",
    share: 2,
    people: [Person { name: "ann", share: 1 }, Person { name: "bo", share: 1 }],
  }

  fx = Department { name: "fx", share: 1, people: [Person { name: "ann", share: 1 }] }
  comp = Department { name: "comp", share: 1, people: [Person { name: "cy", share: 1 }] }
  Plan {
    policy: Policy { nightly_capacity: 400, fade_percent: 10 },
    shows: [
      Show { name: "aurora", share: 3, departments: [lighting, fx] },
      Show { name: "brine", share: 1, departments: [comp] },
    ],
  }
}
